// These break the rules in `State.rules` on purpose, which the commands never do.

fn key() -> ReportKey { ("+254711000000", "SOAP", Week(1)) }

fn report(used: Int, second: Int) -> Report {
  Report {
    figures: Figures { received: 0, used, remaining: 0, days_out: 0 },
    sent: Moment.from_seconds(second),
  }
}

fn stopped_card() -> Card { Card { first_week: Week(1), is_tracked: false } }

fn delivery_key() -> DeliveryKey { ("+254711000000", "SOAP", "A1") }

fn delivery() -> Delivery {
  Delivery { trip: Trip { left: Week(1), due: Week(2) }, amount: 9, written_off: 4 }
}

fn is_allowed(make_edit: fn(edit State), saved: Delivery = delivery()) -> Bool {
  var before = State {}
  before.enroll("+254711000000", "Achieng")
  before.track("+254711000000", "SOAP", Week(1))
  before.reports.put(key(), report(1, 10))
  before.deliveries.put(delivery_key(), saved)

  var after = copy before, tx = saved_state.fake_tx("", Moment.epoch())
  make_edit(edit after)
  saved_state.run_rules(before, after, edit tx)
  tx.broken_rule is none
}

test "a report can't be removed, or replaced by one that isn't later" {
  expect is_allowed(state => state.reports.put(key(), report(2, 11)))
  expect not is_allowed(state => state.reports.put(key(), report(2, each(9, 10))))
  expect not is_allowed(state => state.reports.remove(key()))
}

test "a report's worker or card can't be removed" {
  expect is_allowed(state => state.cards.put(("+254711000000", "SOAP"), stopped_card()))
  expect not is_allowed(state => state.cards.remove(("+254711000000", "SOAP")))
  expect not is_allowed(state => state.workers.remove("+254711000000"))
}

test "a card or a report can't be saved where no list would find it" {
  expect is_allowed(state => state.cards.put(("+254711000000", "NETS"), stopped_card()))
  expect not is_allowed(state => state.cards.put(("+254722000000", "SOAP"), stopped_card()))
  expect is_allowed(state => state.reports.put(("+254711000000", "SOAP", Week(2)), report(1, 10)))
  expect not is_allowed(
    state => state.reports.put(("+254711000000", "NETS", Week(2)), report(1, 10))
  )
}

test "a delivery can't be removed or changed, except to write off more" {
  expect is_allowed(state => state.deliveries.put(delivery_key(), Delivery {
    ..delivery(),
    written_off: 5,
  }))

  expect not is_allowed(state => state.deliveries.remove(delivery_key()))
  changed = each(
    Delivery { ..delivery(), written_off: 3 },
    Delivery { ..delivery(), amount: 8 },
    Delivery { ..delivery(), trip: Trip { left: Week(1), due: Week(3) } },
  )
  expect not is_allowed(state => state.deliveries.put(delivery_key(), changed))
}

test "the week that a delivery came in can be set, but not changed or cleared" {
  ticked = Delivery { ..delivery(), arrived_in: Week(2) }
  expect is_allowed(state => state.deliveries.put(delivery_key(), ticked))
  expect is_allowed(
    state => state.deliveries.put(delivery_key(), Delivery { ..ticked, written_off: 5 }),
    ticked,
  )

  changed = each(delivery(), Delivery { ..ticked, arrived_in: Week(3) })
  expect not is_allowed(state => state.deliveries.put(delivery_key(), changed), ticked)
}

test "a delivery can't be saved where no list would find it" {
  expect is_allowed(state => state.deliveries.put(("+254711000000", "SOAP", "B2"), delivery()))
  expect not is_allowed(state => state.deliveries.put(("+254711000000", "NETS", "B2"), delivery()))
}
