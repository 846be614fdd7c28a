// Works out the stock that a worker can be expected to have, from their latest report, what they've
// probably used since, and what's on its way.
import ./demand { Demand, Stock }
import ./figures { Count }
import ./weeks { Week }

pub data Shelf { as_of: Week, on_hand: Count }
pub data Incoming { due: Week, amount: Count }

// `through` is the last week to have ended.
//
// Stock is counted in parts, `rate.days` to a unit, so that a week's demand isn't rounded. It goes
// from one delivery to the next, since a report may be any number of weeks old.
pub fn expected(shelf: Shelf, rate: Demand, coming: [Incoming], through: Week) -> Stock {
  proved require every entry in coming { entry.due > shelf.as_of }
  proved require every j in 0..coming.size {
    every i in 0..j { coming[i].due <= coming[j].due }
  }

  claim result == week_by_week(shelf, rate, coming, through)

  // No stock is made up, and none that's still to come is used up.
  claim due_after(coming, Int(through))
    <= result
    <= shelf.on_hand + coming.sum(entry => entry.amount)

  var parts = shelf.on_hand * rate.days, week = shelf.as_of, later = 0
  for at, Incoming { due, amount } in coming {
    invariant week == shelf.as_of or shelf.as_of < week < through
    invariant every entry in coming[at..] { entry.due > week }
    invariant later == due_after(coming[..at], Int(through))

    // `parts` is the stock at the end of `week`, and what's been added so far for the week after.
    invariant parts
      == parts_at(shelf, rate, coming, Int(week))
        + if week < through { due_in(coming[..at], Int(week) + 1) * rate.days } else { 0 }
    invariant 0
      <= parts
      <= (shelf.on_hand + coming[..at].sum(entry => entry.amount) - later) * rate.days

    if due > through {
      later += amount
    } else {
      proof if Int(due) > Int(week) + 1 {
        prove due_in(coming, Int(week) + 1) == due_in(coming[..at], Int(week) + 1)
        prove due_in(coming[..at], Int(due)) == 0
        weeks_with_nothing_due(shelf, rate, coming, Int(week), Int(due) - 1)
      }

      parts = left_after(parts, rate, Int(due - 1 - week)) + amount * rate.days
      week = due - 1
    }
  }

  if through > week {
    proof weeks_with_nothing_due(shelf, rate, coming, Int(week), Int(through))
    parts = left_after(parts, rate, Int(through - week))
  }

  parts / rate.days + later
}

fn left_after(parts: Int, rate: Demand, weeks: Int) -> Int { max(parts - weeks * 7 * rate.used, 0) }

// ## What the expected stock means

// The stock at the end of the last week, rounded down, and the rest of what's on its way.
pub spec fn week_by_week(shelf: Shelf, rate: Demand, coming: [Incoming], through: Week) -> Int {
  parts_at(shelf, rate, coming, Int(through)) / rate.days + due_after(coming, Int(through))
}

// Each week after the report adds what's due, and then takes off a week's demand, stopping at zero.
spec fn parts_at(shelf: Shelf, rate: Demand, coming: [Incoming], week: Int) -> Int {
  claim result >= 0
  decreases max(week - Int(shelf.as_of), 0)

  if week <= Int(shelf.as_of) { return shelf.on_hand * rate.days }
  max(parts_at(shelf, rate, coming, week - 1) + due_in(coming, week) * rate.days - 7 * rate.used, 0)
}

spec fn due_in(coming: [Incoming], week: Int) -> Int {
  coming.sum(entry => if Int(entry.due) == week { entry.amount } else { 0 })
}

spec fn due_after(coming: [Incoming], week: Int) -> Int {
  coming.sum(entry => if Int(entry.due) > week { entry.amount } else { 0 })
}

// If nothing is due after the first of these weeks, their demand can be taken off all at once.
proof fn weeks_with_nothing_due(
  shelf: Shelf,
  rate: Demand,
  coming: [Incoming],
  after: Int,
  last: Int,
) {
  require Int(shelf.as_of) <= after < last
  require every entry in coming { not (after + 1 < Int(entry.due) <= last) }
  claim parts_at(shelf, rate, coming, last) == max(
    parts_at(shelf, rate, coming, after)
      + due_in(coming, after + 1) * rate.days
      - (last - after) * 7 * rate.used,
    0,
  )
  decreases last - after

  if last > after + 1 { weeks_with_nothing_due(shelf, rate, coming, after, last - 1) }
}

// ## Empty shelves never lower a resupply

// A higher demand leaves no more stock. demand.stet shows that it then never gets less.
pub proof fn more_demand_leaves_no_more(
  shelf: Shelf,
  a: Demand,
  b: Demand,
  coming: [Incoming],
  through: Week,
) {
  require b.used * a.days >= a.used * b.days
  claim week_by_week(shelf, b, coming, through) <= week_by_week(shelf, a, coming, through)

  more_demand_leaves_no_more_parts(shelf, a, b, coming, Int(through))
  rounding_keeps_order(
    parts_at(shelf, b, coming, Int(through)),
    b.days,
    parts_at(shelf, a, coming, Int(through)),
    a.days,
  )
}

proof fn rounding_keeps_order(less: Int, less_divisor: Int, more: Int, more_divisor: Int) {
  require less >= 0 and more >= 0 and less_divisor > 0 and more_divisor > 0
  require less * more_divisor <= more * less_divisor
  claim less / less_divisor <= more / more_divisor
}

proof fn more_demand_leaves_no_more_parts(
  shelf: Shelf,
  a: Demand,
  b: Demand,
  coming: [Incoming],
  week: Int,
) {
  require b.used * a.days >= a.used * b.days
  claim parts_at(shelf, b, coming, week) * a.days <= parts_at(shelf, a, coming, week) * b.days
  decreases max(week - Int(shelf.as_of), 0)

  if week > Int(shelf.as_of) {
    more_demand_leaves_no_more_parts(shelf, a, b, coming, week - 1)
  }
}
