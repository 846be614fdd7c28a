// What the coordinator's lists have to say about one worker. listings.stet words it.
import ./demand { CoverWeeks, Demand }
import ./figures { Count }
import ./names { Phone, Supply }
import ./state { State }
import ./weeks { Week }

// ## Resupplies

pub data Shelf { as_of: Week, on_hand: Count }
pub data Suggestion { demand: Demand, send: Int }

// `shelf` is none if there's no report, and `suggestion` is none if no day has had stock.
pub data Resupply { supply: Supply, shelf: Shelf?, suggestion: Suggestion?, open_calls: Size }

pub fn resupplies(state: State, phone: Phone, cover: CoverWeeks) -> List<Resupply> {
  // There's an entry for each supply that's tracked, and for no other.
  claim every supply: Supply {
    (any entry in result { entry.supply == supply })
      == (state.cards.row((phone, supply))?.is_tracked == true)
  }

  claim every entry in result { entry == resupply(state, phone, entry.supply, cover) }

  state.tracked_cards(phone).map(((supply, _)) => resupply(state, phone, supply, cover))
}

fn resupply(state: State, phone: Phone, supply: Supply, cover: CoverWeeks) -> Resupply {
  claim result.supply == supply

  // **Demand** is estimated from all of the card's reports, however far back they go.
  claim result.suggestion?.demand == demand.estimate(state.figures_newest_first(phone, supply))

  // The stock on hand is what the latest week's report says was left.
  claim every week: Week {
    if state.reports.row((phone, supply, week)) is some(report) {
      result.shelf is some(shelf)
        and week <= shelf.as_of
        and if week == shelf.as_of { shelf.on_hand == report.figures.remaining }
    }
  }

  claim if result.shelf is some(shelf) {
    state.reports.row((phone, supply, shelf.as_of)) is not none
  }

  // **Resupply.** With that stock it lasts the weeks of cover, and one fewer wouldn't.
  claim if result.suggestion is some(Suggestion { demand: rate, send }) {
    result.shelf is some(shelf)
      and send >= 0
      and (shelf.on_hand + send) * rate.days >= 7 * cover * rate.used
      and (send == 0 or (shelf.on_hand + send - 1) * rate.days < 7 * cover * rate.used)
  }

  history = state.history(phone, supply)
  latest = history.last()
    else return Resupply { supply, shelf: none, suggestion: none, open_calls: 0 }
  on_hand = latest.tally.figures.remaining
  estimate = demand.estimate(history.map(report => report.tally.figures).reversed())
  Resupply {
    supply,
    shelf: Shelf { as_of: latest.week, on_hand },
    suggestion: estimate.map(rate => Suggestion {
      demand: rate,
      send: rate.resupply(on_hand, cover),
    }),
    open_calls: history.count(report => report.call is :needed),
  }
}
