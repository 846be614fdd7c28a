// Works out the stock that a worker can be expected to have, from their latest report, what they've
// probably used since, and what's on its way.
import ./demand { Demand, Stock }
import ./figures { Count }
import ./weeks { Week }

pub data Shelf { as_of: Week, on_hand: Count }
pub data Incoming { due: Week, amount: Count }

// `through` is the last week to have ended. `coming` is in order, and all due after the report.
//
// Stock is counted in parts, `rate.days` to a unit, so that a week's demand isn't rounded. It goes
// from one delivery to the next, since a report may be any number of weeks old.
pub fn expected(shelf: Shelf, rate: Demand, coming: [Incoming], through: Week) -> Stock {
  var parts = shelf.on_hand * rate.days, week = shelf.as_of, later = 0
  for Incoming { due, amount } in coming {
    if due > through {
      later += amount
    } else {
      parts = left_after(parts, rate, Int(due - 1 - week)) + amount * rate.days
      week = due - 1
    }
  }

  if through > week { parts = left_after(parts, rate, Int(through - week)) }
  parts / rate.days + later
}

fn left_after(parts: Int, rate: Demand, weeks: Int) -> Int { max(parts - weeks * 7 * rate.used, 0) }
