import ./state { Amount, Trip }

fn delivery(
  ref: Ref,
  left: Int,
  due: Int,
  amount: Amount,
  written_off: Count = 0,
) -> (Ref, Delivery) {
  (ref, Delivery { trip: Trip { left: Week(left), due: Week(due) }, amount, written_off })
}

fn came_in(week: Int, waybill: (Ref, Delivery)) -> (Ref, Delivery) {
  (waybill.0, Delivery { ..waybill.1, arrived_in: Week(week) })
}

// Each report is a week and what was received in it.
fn arrived(waybills: [(Ref, Delivery)], reports: [(Int, Count)]) -> Text {
  intakes = reports.map(((week, received)) => Intake { week: Week(week), received })
  allocate(waybills, intakes).map(entry => "{entry.ref}={entry.arrived}").join(" ")
}

test "a report fills what's due that week, and then the rest by due week" {
  waybills = [
    delivery("A", 1, 6, 10),
    delivery("B", 1, 4, 10),
    delivery("C", 1, 3, 10),
    delivery("D", 1, 2, 10),
  ]
  expect arrived(waybills, [(4, 5)]) == "D=0 C=0 B=5 A=0"
  expect arrived(waybills, [(4, 25)]) == "D=10 C=5 B=10 A=0"
  expect arrived(waybills, [(4, 35)]) == "D=10 C=10 B=10 A=5"
}

test "ties go by ref, in byte order" {
  waybills = ["B", "A9", "A10", "A-", "A", "9"].map(ref => delivery(ref, 1, 2, 2))
  expect arrived(waybills, [(each(1, 2, 3), 7)]) == "9=2 A=2 A-=2 A10=1 A9=0 B=0"
}

test "a delivery can come twelve weeks early, but not before it left" {
  waybills = [delivery("A", 2, 2, 10), delivery("B", 1, 13, 10), delivery("C", 2, 14, 10)]
  expect arrived(waybills, [(1, 99)]) == "A=0 B=10 C=0"
}

test "a surplus isn't carried forward" {
  expect arrived([delivery("A", 1, 1, 10), delivery("B", 2, 2, 10)], [(1, 99), (2, 3)])
    == "A=10 B=3"
}

test "a delivery can come in parts, and years late" {
  expect arrived([delivery("A", 1, 2, 10)], [(1, 1), (2, 2), (500, 4)]) == "A=7"
}

test "what's written off can't arrive" {
  waybills = [delivery("A", 1, 1, 10, 10), delivery("B", 1, 1, 10, 6), delivery("C", 1, 2, 10)]
  expect arrived(waybills, [(1, 9)]) == "A=0 B=4 C=5"
}

test "a delivery that's ticked off takes receipts before its week, and none after" {
  waybills = [came_in(3, delivery("A", 1, 2, 10)), delivery("B", 1, 4, 10)]
  expect arrived(waybills, [(2, 6), (4, 3), (5, 1)]) == "A=10 B=4"
  expect arrived(waybills, [(2, 12), (4, 3)]) == "A=10 B=5"
  expect arrived(waybills, []) == "A=10 B=0"
}

test "deliveries are ticked off by when they came, and not by when they were due" {
  waybills = [
    came_in(5, delivery("A", 1, 1, 10)),
    came_in(2, delivery("B", 1, 3, 10)),
    delivery("C", 1, 6, 10),
  ]
  expect arrived(waybills, [(3, 12), (6, 1)]) == "A=10 B=10 C=3"
}

test "what's written off can't be ticked off" {
  waybills = [came_in(2, delivery("A", 1, 1, 10, 10)), came_in(2, delivery("B", 1, 1, 10, 6))]
  expect arrived(waybills, [(3, 9)]) == "A=0 B=4"
}

test "a week's ticks need what earlier reports and earlier ticks left outstanding" {
  waybills = [
    came_in(1, delivery("A", 1, 1, 10)),
    came_in(4, delivery("B", 1, 2, 10)),
    came_in(3, delivery("C", 1, 3, 10, 2)),
    delivery("D", 1, 4, 10),
    delivery("E", 1, 5, 10),
  ]

  // In week 2, B takes 10 and C takes 3. Later reports make no difference.
  intakes = [(2, 13), (3, 99), (4, 99)].map(((week, n)) => Intake { week: Week(week), received: n })
  expect needed_in(Week(3), "D", waybills, intakes) == 5 + 10
}

test "a report of a week that was ticked off only shares out what those deliveries didn't take" {
  waybills = [
    came_in(2, delivery("A", 1, 1, 10)),
    delivery("B", 1, 2, 10),
    came_in(2, delivery("C", 1, 3, 5)),
  ]
  expect arrived(waybills, [(2, each(0, 7, 15))]) == "A=10 B=0 C=5"
  expect arrived(waybills, [(2, 18)]) == "A=10 B=3 C=5"
  expect arrived(waybills, [(1, 4), (2, 18)]) == "A=10 B=7 C=5"
}
