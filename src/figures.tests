fn week(received: Count, used: Count, remaining: Count, days_out: Days = 0) -> Figures {
  Figures { received, used, remaining, days_out }
}

test "a difference is negative when stock is missing" {
  expect Tally { opening: 20, figures: week(10, 4, 26) }.balance() == :balanced
  expect Tally { opening: 20, figures: week(10, 4, 23) }.balance() == :off(-3)
  expect Tally { opening: 20, figures: week(10, 4, 27) }.balance() == :off(1)
  expect Tally { opening: 0, figures: week(0, 5, 0) }.balance() == :off(5)
}

test "with no opening stock, only figures that can't add up are flagged" {
  expect not Tally { opening: none, figures: week(10, 4, 6) }.is_flagged()
  expect Tally { opening: none, figures: week(10, 4, 5) }.is_flagged()
  expect Tally { opening: none, figures: week(10, 4, 5) }.balance() == :short_by_at_least(1)
}

test "days without stock that contradict the counts are odd" {
  expect week(5, 5, 0, days_out: 7).oddity() == :used_without_stock
  expect week(0, 0, 0, days_out: 6).oddity() == :never_had_stock
  expect week(2, 1, 3, days_out: 1).oddity() == :never_ran_out
}

// Each day has a delivery and then some people who ask. They're served while there's stock.
type Few = Int where 0 <= it <= 3

test "a week that really happened is never flagged" (opening: Few, days: [(Few, Few); 7]) {
  var stock: Int = opening, received = 0, used = 0, days_out = 0
  for (delivered, asked) in days {
    received += delivered
    stock += delivered
    if stock == 0 { days_out += 1 }
    served = min(asked, stock)
    used += served
    stock -= served
  }

  figures = week(received, used, stock, days_out)
  expect not Tally { opening, figures }.is_flagged()
  expect not Tally { opening: none, figures }.is_flagged()
}
