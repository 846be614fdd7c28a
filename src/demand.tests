import ./figures { Count }

fn week(used: Count, days_out: Days = 0, remaining: Count = 5) -> Figures {
  Figures { received: 0, used, remaining, days_out }
}

fn empty_week() -> Figures { week(0, days_out: 7, remaining: 0) }

test "demand allows for the days without stock" {
  expect estimate([week(12, days_out: 4)]) == Demand { used: 12, days: 3 }
  expect Demand { used: 12, days: 3 }.tenths_per_week() == 280
  expect Demand { used: 1, days: 28 }.tenths_per_week() == 3
}

test "demand follows the latest 28 days with stock" {
  expect estimate([week(1), week(2), week(3), week(4), week(900)]) == Demand { used: 10, days: 28 }
  expect estimate([week(1, days_out: 2), week(2), week(3), week(4), week(70), week(900)])
    == Demand { used: 30, days: 28 }
}

test "a year of empty shelves leaves demand as it was" {
  expect estimate(List.filled(52, empty_week()) + [week(14)]) == Demand { used: 14, days: 7 }
}

test "a shelf that was plainly empty counts as empty, even if the worker wrote 0 days" {
  expect estimate([week(0, remaining: 0), week(14)]) == Demand { used: 14, days: 7 }
}

test "stock that nobody asked for does lower demand" {
  expect estimate([week(0), week(14)]) == Demand { used: 14, days: 14 }
}

test "stock that was used up on the day it came counts as one day" {
  expect estimate([week(6, days_out: 7, remaining: 0)]) == Demand { used: 6, days: 1 }
}

test "demand is unknown, and not zero, if there has never been stock" {
  expect estimate([]) is none
  expect estimate([empty_week(), empty_week()]) is none
}

test "a resupply tops up to the weeks of cover" {
  demand = Demand { used: 10, days: 21 }
  expect demand.resupply(0, 4) == 14
  expect demand.resupply(9, 4) == 5
  expect demand.resupply(99, 4) == 0
  expect Demand { used: max_count, days: 1 }.resupply(0, 52) == 364_000_000
}
