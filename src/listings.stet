// The lists that a coordinator reads. Each line ends with the worker's name, which may have spaces.
import ./demand { CoverWeeks }
import ./figures { Balance, Figures }
import ./findings { Resupply, Shipment, Suggestion }
import ./forecast { Shelf }
import ./names { Phone, Supply }
import ./state { Delivery, Standing, State }
import ./weeks { Week }

pub type Listing =
  | roster
  | resupply(cover: CoverWeeks, through: Week)
  | missing(since: Week?, through: Week)
  | calls
  | history(phone: Phone, supply: Supply)
  | outstanding
  | deliveries(phone: Phone)

// Returns the workers that a list is about.
pub fn workers_in(state: State, listing: Listing) -> List<Phone> {
  match listing {
    :roster | :resupply(..) | :missing(..) | :calls | :outstanding => state.workers.all().keys()
    :history(phone, supply) => {
      _ = state.card(phone, supply)
      [phone]
    }
    :deliveries(phone) => {
      _ = state.worker(phone)
      [phone]
    }
  }
}

// Returns one worker's part of a list.
pub fn lines(state: State, listing: Listing, phone: Phone) -> List<Text> {
  name = state.worker(phone).name
  entries = match listing {
    :roster => [roster_entry(state, phone)]
    :resupply(cover, through) =>
      findings.resupplies(state, phone, cover, through).map(resupply_entry)
    :missing(since, through) =>
      findings.missing(state, phone, since, through).map(entry => "{entry.supply} {entry.gap}")
    :calls =>
      findings.open_calls(state, phone).map(entry => report_entry(entry.supply, entry.report))
    :history(_, supply) => state.history(phone, supply).map(report => report_entry(supply, report))
    :outstanding => findings.shipments(state, phone)
      .filter(entry => entry.status is not :done)
      .map(delivery_entry)
    :deliveries(_) => findings.shipments(state, phone).map(delivery_entry)
  }

  entries.map(entry => "{phone} {entry} name={name}")
}

fn roster_entry(state: State, phone: Phone) -> Text {
  supplies = state.tracked_cards(phone).map(((supply, card)) => "{supply}:{card.first_week}")
  "supplies={supplies.join(",")}"
}

fn resupply_entry(entry: Resupply) -> Text {
  suggestion: Text = match entry.suggestion {
    some(Suggestion { demand: rate, send, .. }) => {
      tenths = rate.tenths_per_week()
      amount: Text = if send is some(count) { "{count}" } else { "unknown" }
      "send={amount} per_week={tenths / 10}.{tenths % 10} stocked_days={rate.days}"
    }
    none => "send=unknown per_week=unknown stocked_days=0"
  }

  shelf: Text = match entry.shelf {
    some(Shelf { as_of, on_hand }) => "on_hand={on_hand} as_of={as_of}"
    none => "on_hand=unknown as_of=never"
  }

  expected: Text = if entry.suggestion is some(known) { "{known.expected}" } else { "unknown" }
  outlook = "on_way={entry.on_way} expected={expected}"
  "{entry.supply} {suggestion} {shelf} {outlook} calls={entry.open_calls}"
}

fn delivery_entry(entry: Shipment) -> Text {
  progress = entry.progress
  Delivery { trip, amount, written_off, arrived_in: _ } = progress.delivery
  waybill = "ref={progress.ref} left={trip.left} due={trip.due}"
  counts = "amount={amount} arrived={progress.arrived} written_off={written_off}"
  "{entry.supply} {waybill} {counts} state={entry.status.name}"
}

pub fn report_entry(supply: Supply, report: Standing) -> Text {
  tally = report.tally
  Figures { received, used, remaining, days_out } = tally.figures
  opening: Text = if tally.opening is some(count) { "{count}" } else { "unknown" }
  counts =
    "opening={opening} received={received} used={used} remaining={remaining} days_out={days_out}"
  checks =
    "balance={balance_word(tally.balance())} oddity={tally.figures.oddity()?.name else "none"}"
  "{supply} {report.week} {counts} {checks} call={report.call.name}"
}

fn balance_word(balance: Balance) -> Text {
  match balance {
    :balanced => "ok"
    :unchecked => "unchecked"
    :off(difference) if difference < 0 => "short:{-difference}"
    :off(difference) => "over:{difference}"
    :short_by_at_least(lost) => "short_at_least:{lost}"
  }
}
