// What the store has sent to a worker.
import ./figures { Count, max_count }
import ./names { Ref, Supply }
import ./weeks { Week }

pub const max_weeks_on_road = 12

pub type Amount = Int where 1 <= it <= max_count

// The weeks when a delivery left the store and should arrive.
pub data Trip { left: Week, due: Week } where is_trip(left, due)

pub fn is_trip(left: Week, due: Week) -> Bool {
  0 <= i128(Int(due)) - Int(left) <= max_weeks_on_road
}

pub data Waybill { ref: Ref, trip: Trip, amounts: Map<Supply, Amount> }

// One supply on a waybill. What has arrived isn't stored. It's worked out from the reports on each
// read, so it can't go stale when one is corrected.
pub data Delivery {
  trip: Trip,
  amount: Amount,
  written_off: Count,
  arrived_in: Week? = none,  // A coordinator ticked it off, as having come in this week.
} where written_off <= amount
