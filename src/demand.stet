// Estimates demand from the days that had stock, and works out a resupply from it.
//
// The window is counted in days with stock, and not in weeks. Otherwise a long stock-out would push
// the weeks that show real demand out of it.
must not panic

import ./figures { Days, Figures, max_count }

const window = 28

// This much was used in this many days with stock.
pub data Demand { used: Int, days: Int } where 1 <= days <= window and 0 <= used <= days * max_count

pub type CoverWeeks = Int where 1 <= it <= 52

// With what's on its way, this can be more than one report could count.
pub type Stock = Int where it >= 0

// The days without stock are believed, except that any use takes a day with stock, and that a shelf
// with nothing used and nothing left had none.
fn stocked_days(week: Figures) -> Days {
  claim result == days_with_stock(week)

  if week.used > 0 { return max(7 - week.days_out, 1) }
  if week.remaining == 0 { 0 } else { 7 - week.days_out }
}

// `history` has the newest week first. Returns none if no day in it had stock.
pub fn estimate(history: [Figures]) -> Demand? {
  // **Demand** is what was used on the latest 28 days that had stock, or on as many as there were.
  claim (result?.days else 0) == days_in(history, 28)
  claim (result?.used else 0) == used_in(history, 28)

  var used = 0, days = 0
  for at, week in history {
    invariant 0 <= days <= window and 0 <= used <= days * max_count
    invariant days + days_in(history[at..], window - days) == days_in(history, window)
    invariant used + used_in(history[at..], window - days) == used_in(history, window)

    stocked = stocked_days(week)
    room = window - days
    if stocked > room {
      return Demand { used: used + (week.used * room).ceil_div(stocked), days: window }
    }

    used += week.used
    days += stocked
  }

  if days == 0 { none } else { Demand { used, days } }
}

// Rounds up, so that a small demand isn't shown as zero.
pub fn Demand.tenths_per_week(self) -> Int {
  claim (result - 1) * @days < 70 * @used <= result * @days

  (70 * @used).ceil_div(@days)
}

// Returns none if there's no stock, and no use to go by. An empty shelf can't show any use, so
// someone has to choose an amount.
pub fn Demand.resupply(self, stock: Stock, cover: CoverWeeks) -> Int? {
  claim (result is none) == (stock == 0 and @used == 0)

  // **Resupply.** It's enough to last that long at this rate, and one fewer wouldn't be.
  claim if result is some(send) {
    send >= 0
      and (stock + send) * @days >= 7 * cover * @used
      and (send == 0 or (stock + send - 1) * @days < 7 * cover * @used)
  }

  // A worker who has none, and none coming, is never said to need none.
  claim stock > 0 or result != some(0)

  if stock == 0 and @used == 0 { return none }
  max((7 * cover * @used).ceil_div(@days) - stock, 0)
}

// ## What the estimate means

spec fn days_with_stock(week: Figures) -> Int {
  if week.used == 0 and week.remaining == 0 {
    0
  } else if week.used > 0 and week.days_out == 7 {
    1
  } else {
    7 - week.days_out
  }
}

// The days with stock in `history`, up to `room` of them.
spec fn days_in(history: [Figures], room: Int) -> Int {
  claim 0 <= result <= max(room, 0)

  week = history.first() else return 0
  stocked = days_with_stock(week)
  if stocked > room { max(room, 0) } else { stocked + days_in(history[1..], room - stocked) }
}

// What was used on those days. A week that only partly fits counts in proportion, rounded up.
spec fn used_in(history: [Figures], room: Int) -> Int {
  claim result >= 0

  week = history.first() else return 0
  stocked = days_with_stock(week)
  if room <= 0 { return 0 }
  if stocked > room { return (week.used * room).ceil_div(stocked) }
  week.used + used_in(history[1..], room - stocked)
}

// ## Empty shelves never lower demand

// Whether `b` is at least as high a rate as `a`. An unknown demand counts as zero.
spec fn is_no_lower(b: Demand?, a: Demand?) -> Bool {
  (b?.used else 0) * (a?.days else 1) >= (a?.used else 0) * (b?.days else 1)
}

// Whether the two have the same counts, and each week of `emptier` has at least as many days out.
spec fn has_more_days_out(emptier: [Figures], history: [Figures]) -> Bool {
  emptier.size == history.size and every i in 0..history.size {
    emptier[i].used == history[i].used
      and emptier[i].remaining == history[i].remaining
      and emptier[i].days_out >= history[i].days_out
  }
}

pub proof fn more_days_out_never_lower_demand(history: [Figures], emptier: [Figures]) {
  require has_more_days_out(emptier, history)
  claim is_no_lower(estimate(emptier), estimate(history))

  window_reaches_further(history, emptier, 28, 28)
}

// A week with nothing on the shelf can go anywhere in a history, and the estimate stays the same.
pub proof fn an_empty_week_changes_nothing(history: [Figures], longer: [Figures], at: Size) {
  require at < longer.size and history == longer[..at] + longer[at + 1..]
  require longer[at].used == 0 and (longer[at].days_out == 7 or longer[at].remaining == 0)
  claim estimate(longer) == estimate(history)

  empty_week_is_skipped(history, longer, at, 28)
}

// So the coordinator never sees a lower figure, or sends less, because of empty shelves. An unknown
// resupply counts as zero. forecast.stet shows that the higher demand leaves no more stock.
pub proof fn more_demand_never_gets_less(
  a: Demand,
  b: Demand,
  stock: Stock,
  less: Stock,
  cover: CoverWeeks,
) {
  require is_no_lower(b, a) and less <= stock
  claim b.tenths_per_week() >= a.tenths_per_week()
  claim (b.resupply(less, cover) else 0) >= (a.resupply(stock, cover) else 0)
}

// Each week takes up no more of the window than it did, so at least as much use falls inside it.
proof fn window_reaches_further(history: [Figures], emptier: [Figures], room: Int, more_room: Int) {
  require has_more_days_out(emptier, history) and room <= more_room
  claim used_in(emptier, more_room) >= used_in(history, room)
  claim if room >= 0 {
    days_in(emptier, more_room) - days_in(history, room) <= more_room - room
  }

  if history.size > 0 {
    window_reaches_further(
      history[1..],
      emptier[1..],
      room - days_with_stock(history[0]),
      more_room - days_with_stock(emptier[0]),
    )
  }
}

proof fn empty_week_is_skipped(history: [Figures], longer: [Figures], at: Size, room: Int) {
  require at < longer.size and history == longer[..at] + longer[at + 1..]
  require longer[at].used == 0 and days_with_stock(longer[at]) == 0 and room >= 0
  claim days_in(longer, room) == days_in(history, room)
  claim used_in(longer, room) == used_in(history, room)

  if at > 0 and days_with_stock(longer[0]) <= room {
    empty_week_is_skipped(history[1..], longer[1..], at - 1, room - days_with_stock(longer[0]))
  }
}
