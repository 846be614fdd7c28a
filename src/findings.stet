// What the coordinator's lists have to say about one worker. listings.stet words it.
import ./arrivals { Progress }
import ./demand { CoverWeeks, Demand, Stock }
import ./forecast { Incoming, Shelf }
import ./gaps { Gap }
import ./names { Phone, Ref, Supply }
import ./state { Standing, State, Status }
import ./weeks { Week }

// ## Resupplies

// `send` is none if someone has to choose the amount.
pub data Suggestion { demand: Demand, expected: Stock, send: Int? }

// `shelf` is none if there's no report, and `suggestion` is none if no day has had stock.
pub data Resupply {
  supply: Supply,
  shelf: Shelf?,
  suggestion: Suggestion?,
  on_way: Int,
  open_calls: Size,
}

// `through` is the last week to have ended.
pub fn resupplies(state: State, phone: Phone, cover: CoverWeeks, through: Week) -> List<Resupply> {
  // There's an entry for each supply that's tracked, and for no other.
  claim every supply: Supply {
    (any entry in result { entry.supply == supply })
      == (state.cards.row((phone, supply))?.is_tracked == true)
  }

  claim every entry in result {
    entry == resupply(state, phone, entry.supply, cover, through)
  }

  // **No shelf is left empty.** A worker who's expected to have none is never said to need none.
  claim every entry in result {
    if entry.suggestion?.expected == some(0) { entry.suggestion?.send != some(0) }
  }

  state.tracked_cards(phone).map(((supply, _)) => resupply(state, phone, supply, cover, through))
}

fn resupply(
  state: State,
  phone: Phone,
  supply: Supply,
  cover: CoverWeeks,
  through: Week,
) -> Resupply {
  claim result.supply == supply

  // **Demand** is estimated from all of the card's reports, however far back they go.
  claim result.suggestion?.demand == demand.estimate(state.figures_newest_first(phone, supply))

  // The stock on hand is what the latest week's report says was left.
  claim every week: Week {
    if state.reports.row((phone, supply, week)) is some(report) {
      result.shelf is some(shelf)
        and week <= shelf.as_of
        and if week == shelf.as_of { shelf.on_hand == report.figures.remaining }
    }
  }

  claim if result.shelf is some(shelf) {
    state.reports.row((phone, supply, shelf.as_of)) is not none
  }

  // **Expected stock** goes week by week from that report, with nothing but what's on its way.
  claim result.on_way
    == on_its_way(state, phone, supply, result.shelf?.as_of).sum(entry => entry.amount)
  claim if result.suggestion is some(Suggestion { demand: rate, expected, .. }) {
    result.shelf is some(shelf)
      and expected == forecast.week_by_week(
        shelf,
        rate,
        on_its_way(state, phone, supply, shelf.as_of),
        through,
      )
      and expected <= shelf.on_hand + result.on_way
  }

  // **Resupply.** With the expected stock it lasts the weeks of cover, and one fewer wouldn't.
  claim if result.suggestion is some(Suggestion { demand: rate, expected, send: some(send) }) {
    send >= 0
      and (expected + send) * rate.days >= 7 * cover * rate.used
      and (send == 0 or (expected + send - 1) * rate.days < 7 * cover * rate.used)
  }

  // With a known demand, the amount is only left open if that and the expected stock are zero.
  claim if result.suggestion is some(Suggestion { demand: rate, expected, send }) {
    (send is none) == (rate.used == 0 and expected == 0)
  }

  history = state.history(phone, supply)
  coming = on_its_way(state, phone, supply, history.last()?.week)
  on_way = coming.sum(entry => entry.amount)
  latest = history.last()
    else return Resupply { supply, shelf: none, suggestion: none, on_way, open_calls: 0 }
  shelf = Shelf { as_of: latest.week, on_hand: latest.tally.figures.remaining }
  newest_first = history.map(report => report.tally.figures).reversed()

  // Without this step, the proof of demand needs a long search.
  prove identical(newest_first[..], state.figures_newest_first(phone, supply))
  estimate = demand.estimate(newest_first)
  Resupply {
    supply,
    shelf,
    suggestion: estimate.map(rate => {
      expected = forecast.expected(shelf, rate, coming, through)
      Suggestion { demand: rate, expected, send: rate.resupply(expected, cover) }
    }),
    on_way,
    open_calls: history.count(report => report.call is :needed),
  }
}

// `as_of` is the week of the card's latest report.
fn on_its_way(state: State, phone: Phone, supply: Supply, as_of: Week?) -> List<Incoming> {
  proved require state.is_latest(phone, supply, as_of)

  // **On its way.** Nothing that's short, unconfirmed or written off is counted, and all the rest
  // is.
  claim result
    == state.progress(phone, supply)
      .filter(entry => state.has_status(phone, supply, entry, :on_way))
      .map(entry => Incoming {
        due: entry.due(),
        amount: entry.delivery.amount - entry.arrived - entry.delivery.written_off,
      })

  claim every entry in result { as_of is not some(week) or entry.due > week }
  claim every j in 0..result.size {
    every i in 0..j { result[i].due <= result[j].due }
  }

  state.progress(phone, supply)
    .filter(entry => entry.is_on_way(as_of))
    .map(entry => Incoming { due: entry.due(), amount: entry.outstanding() })
}

// **Empty shelves.** Storing a report of a week with nothing on the shelf leaves demand as it was,
// wherever the week falls and however many there have been.
pub proof fn an_empty_report_leaves_demand(
  before: State,
  after: State,
  phone: Phone,
  supply: Supply,
  week: Week,
  cover: CoverWeeks,
  through: Week,
) {
  require after.reports.differs_only_at(before.reports, (phone, supply, week))
  require before.reports.row((phone, supply, week)) is none
  require after.reports.row((phone, supply, week))?.figures is some(empty)
    and empty.used == 0
    and (empty.days_out == 7 or empty.remaining == 0)
  claim resupply(after, phone, supply, cover, through).suggestion?.demand
    == resupply(before, phone, supply, cover, through).suggestion?.demand

  spec earlier = before.reported_weeks(phone, supply)
  spec later = after.reported_weeks(phone, supply)
  if later.find(week) is some(at) {
    one_week_more(earlier, later, at)
    spec shorter = before.figures_newest_first(phone, supply)
    spec longer = after.figures_newest_first(phone, supply)
    spec back = later.size - 1 - at
    demand.an_empty_week_changes_nothing(shorter, longer, back)
  }
}

proof fn one_week_more(earlier: [Week], later: [Week], at: Size) {
  require earlier.strictly_sorted((a, b) => a < b), later.strictly_sorted((a, b) => a < b)
  require at < later.size
  require every week: Week { earlier.has(week) == (later.has(week) and week != later[at]) }
  claim identical(earlier, later.without(at))

  same_members_sorted(earlier, later.without(at), (a, b) => a < b)
}

// ## Missing reports

pub data Overdue { supply: Supply, gap: Gap }

pub fn missing(state: State, phone: Phone, since: Week?, through: Week) -> List<Overdue> {
  // **Missing reports.** A week is listed exactly when it needs a report and has none.
  claim every supply: Supply {
    every week: Week {
      is_listed(result, supply, week)
        == (is_missing(state, phone, supply, week) and (since else week) <= week <= through)
    }
  }

  var entries = List<Overdue>()
  cards = state.tracked_cards(phone)
  for done, (supply, card) in cards {
    invariant every other: Supply {
      every week: Week {
        is_listed(entries, other, week)
          == ((any i in 0..done { cards[i].0 == other })
            and is_missing(state, phone, other, week)
            and (since else week) <= week <= through)
      }
    }

    first = max(card.first_week, since else card.first_week)
    entries.append(missing_from_card(state, phone, supply, first, through))
  }

  entries
}

fn missing_from_card(
  state: State,
  phone: Phone,
  supply: Supply,
  first: Week,
  last: Week,
) -> List<Overdue> {
  claim every entry in result { entry.supply == supply }
  claim every week: Week {
    is_listed(result, supply, week)
      == (first <= week <= last and state.reports.row((phone, supply, week)) is none)
  }

  gaps.find(state.reported_weeks(phone, supply), first, last).map(gap => Overdue { supply, gap })
}

spec fn is_missing(state: State, phone: Phone, supply: Supply, week: Week) -> Bool {
  state.needs_report((phone, supply, week)) and state.reports.row((phone, supply, week)) is none
}

spec fn is_listed(entries: [Overdue], supply: Supply, week: Week) -> Bool {
  any entry in entries {
    entry.supply == supply and entry.gap.first <= week <= entry.gap.last
  }
}

// ## Phone calls

pub data OpenCall { supply: Supply, report: Standing }

// Stopping a supply doesn't settle what went wrong with it, so this covers every card.
pub fn open_calls(state: State, phone: Phone) -> List<OpenCall> {
  // **Calls.** Each entry is a report as it now stands, and needs a call.
  claim every entry in result {
    entry.report.call is :needed and state.is_standing(phone, entry.supply, entry.report)
  }

  // A flagged report is never left out, unless a call was made about exactly those figures.
  claim every supply: Supply {
    if state.cards.row((phone, supply)) is not none { has_calls(result, state, phone, supply) }
  }

  var entries = List<OpenCall>()
  cards = state.all_cards(phone)
  for done, (supply, _) in cards {
    invariant every i in 0..done { has_calls(entries, state, phone, cards[i].0) }

    entries.append(calls_from_card(state, phone, supply))
  }

  entries
}

fn calls_from_card(state: State, phone: Phone, supply: Supply) -> List<OpenCall> {
  claim every entry in result {
    entry.report.call is :needed and state.is_standing(phone, entry.supply, entry.report)
  }

  claim has_calls(result, state, phone, supply)

  state.history(phone, supply)
    .filter(report => report.call is :needed)
    .map(report => OpenCall { supply, report })
}

spec fn has_calls(entries: [OpenCall], state: State, phone: Phone, supply: Supply) -> Bool {
  every week: Week {
    if state.tally_in(phone, supply, Int(week)) is some(tally)
        and tally.is_flagged()
        and state.calls_made.row((phone, supply, week)) != some(tally) {
      entries.has(OpenCall { supply, report: Standing { week, tally, call: :needed } })
    }
  }
}

// ## Deliveries

pub data Shipment { supply: Supply, progress: Progress, status: Status }

// Returns all of a worker's deliveries, including those of stopped supplies.
pub fn shipments(state: State, phone: Phone) -> List<Shipment> {
  // Each entry is a delivery as it now stands, and none is left out.
  claim every entry in result { is_current(state, phone, entry) }
  claim every supply: Supply {
    if state.cards.row((phone, supply)) is not none { has_shipments(result, state, phone, supply) }
  }

  var entries = List<Shipment>()
  cards = state.all_cards(phone)
  for done, (supply, _) in cards {
    invariant every i in 0..done { has_shipments(entries, state, phone, cards[i].0) }

    entries.append(shipments_from_card(state, phone, supply))
  }

  entries
}

fn shipments_from_card(state: State, phone: Phone, supply: Supply) -> List<Shipment> {
  claim every entry in result { is_current(state, phone, entry) }
  claim has_shipments(result, state, phone, supply)

  as_of = state.reported_weeks(phone, supply).last()
  state.progress(phone, supply).map(progress => {
    Shipment { supply, progress, status: state.status(phone, supply, progress, as_of) }
  })
}

spec fn is_current(state: State, phone: Phone, entry: Shipment) -> Bool {
  state.progress(phone, entry.supply).has(entry.progress)
    and state.has_status(phone, entry.supply, entry.progress, entry.status)
}

spec fn has_shipments(entries: [Shipment], state: State, phone: Phone, supply: Supply) -> Bool {
  every ref: Ref {
    if state.deliveries.row((phone, supply, ref)) is not none {
      any entry in entries { entry.supply == supply and entry.progress.ref == ref }
    }
  }
}
