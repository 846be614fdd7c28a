// The stored data, and the rules that every change to it has to follow. Each subject's rows and
// commands are in a part of their own.
part roster, reports, filing, calls, deliveries

import server/saved_state
import server/store
import ./arrivals { Intake, Progress }
import ./figures { Count, Figures, Tally, max_count }
import ./names { Phone, Ref, Supply, WorkerName }
import ./rejection { Rejection }
import ./texts { Item, Message, Origin }
import ./weeks { Week }

pub type State {
  pub readonly workers: store.Table<Phone, Worker> = store.Table(),
  pub readonly cards: store.Table<(Phone, Supply), Card> = store.Table(),
  pub readonly reports: store.Table<ReportKey, Report> = store.Table(),

  // What a flagged report looked like when the coordinator phoned about it, until that changes.
  pub readonly calls_made: store.Table<ReportKey, Tally> = store.Table(),

  pub readonly deliveries: store.Table<DeliveryKey, Delivery> = store.Table(),
}

pub State is store.Tables

pub const database = saved_state.Database<State>.new()

pub fn State.new() -> State { State {} }

pub State is saved_state.Stored {
  fn rules(before: State, after: State, edit tx: saved_state.Tx) {
    only_corrected =
      after.reports.all_changes(before.reports, (_, earlier, later) => may_become(earlier, later))
    kept_reports = tx.keeps_rule("a report is only ever replaced by a later one", only_corrected)
    proved require kept_reports

    // The lists reach a report through its worker and its card, so without them it would be lost.
    none_removed = after.workers.all_changes(before.workers, (_, _, later) => later is not none)
      and after.cards.all_changes(before.cards, (_, _, later) => later is not none)
    kept_roster = tx.keeps_rule("a worker or a card is never removed", none_removed)
    proved require kept_roster

    has_owners = after.cards.all_changes(
      before.cards,
      (key, earlier, _) => earlier is not none or after.workers.has(key.0),
    )
      and after.reports.all_changes(
        before.reports,
        (key, earlier, _) => earlier is not none or after.cards.has((key.0, key.1)),
      )
    kept_owners = tx.keeps_rule("a new card has a worker, and a new report has a card", has_owners)
    proved require kept_owners

    // The lists, and the search for a ref that's in use, reach a delivery through its card.
    deliveries_stay = after.deliveries.all_changes(before.deliveries, (key, earlier, later) => {
      if earlier is some(original) {
        keeps_delivery(original, later)
      } else {
        after.cards.has((key.0, key.1))
      }
    })

    kept_deliveries =
      tx.keeps_rule("a delivery has a card, and nothing in it is taken back", deliveries_stay)
    proved require kept_deliveries
  }
}

fn may_become(before: Report?, after: Report?) -> Bool {
  original = before else return true
  after is some(report) and (report == original or report.sent > original.sent)
}
