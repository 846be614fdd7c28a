// Estimates demand from the days that had stock, and works out a resupply from it.
//
// The window is counted in days with stock, and not in weeks. Otherwise a long stock-out would push
// the weeks that show real demand out of it.
must not panic

import ./figures { Count, Days, Figures, max_count }

const window = 28

// This much was used in this many days with stock.
pub data Demand { used: Int, days: Int } where 1 <= days <= window and 0 <= used <= days * max_count

pub type CoverWeeks = Int where 1 <= it <= 52

// Where the counts contradict the days without stock, the counts are believed.
fn stocked_days(week: Figures) -> Days {
  claim result == days_with_stock(week)

  if week.used > 0 { return max(7 - week.days_out, 1) }
  if week.remaining == 0 { 0 } else { 7 - week.days_out }
}

// `history` has the newest week first. Returns none if no day in it had stock.
pub fn estimate(history: [Figures]) -> Demand? {
  // **Demand** is what was used on the latest 28 days that had stock, or on as many as there were.
  claim (result?.days else 0) == days_in(history, 28)
  claim (result?.used else 0) == used_in(history, 28)

  var used = 0, days = 0
  for at, week in history {
    invariant 0 <= days <= window and 0 <= used <= days * max_count
    invariant days + days_in(history[at..], window - days) == days_in(history, window)
    invariant used + used_in(history[at..], window - days) == used_in(history, window)

    stocked = stocked_days(week)
    room = window - days
    if stocked > room {
      return Demand { used: used + (week.used * room).ceil_div(stocked), days: window }
    }

    used += week.used
    days += stocked
  }

  if days == 0 { none } else { Demand { used, days } }
}

// Rounds up, so that a small demand isn't shown as zero.
pub fn Demand.tenths_per_week(self) -> Int {
  claim (result - 1) * @days < 70 * @used <= result * @days

  (70 * @used).ceil_div(@days)
}

pub fn Demand.resupply(self, on_hand: Count, cover: CoverWeeks) -> Int {
  // **Resupply.** It's enough to last that long at this rate, and one fewer wouldn't be.
  claim result >= 0
  claim (on_hand + result) * @days >= 7 * cover * @used
  claim result == 0 or (on_hand + result - 1) * @days < 7 * cover * @used

  // A worker who has run out of something that people use is always sent some.
  claim if on_hand == 0 and @used > 0 { result > 0 }

  max((7 * cover * @used).ceil_div(@days) - on_hand, 0)
}

// ## What the estimate means

spec fn days_with_stock(week: Figures) -> Int {
  if week.used == 0 and week.remaining == 0 {
    0
  } else if week.used > 0 and week.days_out == 7 {
    1
  } else {
    7 - week.days_out
  }
}

// The days with stock in `history`, up to `room` of them.
spec fn days_in(history: [Figures], room: Int) -> Int {
  claim 0 <= result <= max(room, 0)

  week = history.first() else return 0
  stocked = days_with_stock(week)
  if stocked > room { max(room, 0) } else { stocked + days_in(history[1..], room - stocked) }
}

// What was used on those days. A week that only partly fits counts in proportion, rounded up.
spec fn used_in(history: [Figures], room: Int) -> Int {
  claim result >= 0

  week = history.first() else return 0
  stocked = days_with_stock(week)
  if room <= 0 { return 0 }
  if stocked > room { return (week.used * room).ceil_div(stocked) }
  week.used + used_in(history[1..], room - stocked)
}
