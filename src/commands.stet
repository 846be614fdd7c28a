// The commands that write. Each edits a draft of the State, which is discarded if it's rejected.
part privacy

import ./listings
import ./names { Phone, Supply, WorkerName }
import ./protocol { Command }
import ./rejection { Rejection }
import ./replies
import ./state { Card, Delivery, DeliveryKey, ReportKey, State, Worker, keeps_delivery }
import ./texts { Message, Origin }
import ./weeks { Week }

// Returns the reply.
pub fn run(edit state: State, command: Command) -> Text {
  // A text is only rejected if it's from a stranger.
  claim if command is :text(phone, _, _) {
    if (old state).workers.row(phone) is none { fails :unknown_worker } else { succeeds }
  }

  // **Texts.** Every supply in a text is filed, however many it has, and the reply tells of each.
  claim if succeeds
      and command is :text(phone, origin, text)
      and texts.parse(text, origin) returns message {
    state.has_filed(old state, phone, message, message.items)
      and result
        == "REPLY {replies.for_receipts(message.week, state.receipts_to_give(phone, message))}"
  }

  // **Corrections by hand** are never refused, whatever the clocks say. The exception is a report
  // dated at the very end of time, which nothing can follow.
  claim if succeeds
      and command is :text(phone, :entered(now), text)
      and texts.parse(text, :entered(now)) returns message
      and message.is_correction {
    every item in message.items {
      spec key = (phone, item.supply, message.week)
      if (old state).reports.row(key) is some(original) and original.sent < original.sent + 1us {
        state.reports.row(key)?.figures == some(item.figures)
      }
    }
  }

  // **Stopped supplies.** No forwarded text changes one's reports, or ends a call about them.
  claim if command is :text(_, :forwarded(_), _) {
    every key: ReportKey {
      if (old state).cards.row((key.0, key.1))?.is_tracked == false {
        state.reports.row(key) == (old state).reports.row(key)
          and state.calls_made.row(key) == (old state).calls_made.row(key)
      }
    }
  }

  // A text with a mistake changes nothing, and no other command touches a report.
  claim if command is :text(_, origin, text) {
    if texts.parse(text, origin) fails _ { identical(state, old state) }
  } else {
    identical(state.reports, (old state).reports)
  }

  // **Calls.** A call never outlasts a change to its report's figures or opening stock.
  claim every key: ReportKey {
    state.stands_as_in(old state, key) or state.calls_made.row(key) is none
  }

  // Nothing else ends a call, and only CALLED records one.
  claim command is :called(..) or state.keeps_calls_of(old state)

  // **Weeks that need a report** go on needing one until a STOP. So each stays on MISSING while it
  // has no report, and its report is saved.
  claim if succeeds and command is not :stop(..) {
    every key: ReportKey {
      if (old state).needs_report(key) { state.needs_report(key) }
    }
  }

  // TRACK gets already_tracked exactly when one of its supplies is tracked from an earlier week.
  claim if command is :track(phone, first_week, supplies) {
    (fails :already_tracked) == any supply in supplies {
      (old state).cards.row((phone, supply)) is some(card)
        and card.is_tracked
        and card.first_week < first_week
    }
  }

  // **New workers.** No command adds one whose number can't exist.
  claim every phone: Phone {
    if (old state).workers.row(phone) is none and state.workers.row(phone) is not none {
      names.can_exist(phone)
    }
  }

  // A saved worker can always be renamed, and a number that can exist never gets bad_phone.
  claim if command is :enroll(phone, _) {
    if (old state).workers.row(phone) is none {
      (fails :bad_phone) == not names.can_exist(phone)
    } else {
      succeeds
    }
  }

  // **Deliveries.** None is ever lost or altered, and what's written off or ticked off stays so.
  claim every key: DeliveryKey {
    match (old state).deliveries.row(key) {
      some(original) => keeps_delivery(original, state.deliveries.row(key))
      none => state.deliveries.row(key) is none
        or (command is :sent(..) and state.cards.row((key.0, key.1)) is not none)
    }
  }

  claim command is :sent(..) | :write_off(..) | :arrived(..)
    or identical(state.deliveries, (old state).deliveries)

  // A SENT whose ref has been used changes nothing. Any other that's accepted is saved in full.
  claim if command is :sent(phone, waybill) {
    succeeds == (old state).may_record(phone, waybill)
      and if (old state).has_used(phone, waybill.ref) {
        identical(state, old state)
      } else {
        fails or state.has_recorded(old state, phone, waybill)
      }
  }

  // A WRITEOFF of a delivery that exists writes off just what's outstanding.
  claim if command is :write_off(phone, ref, supply) {
    if (old state).workers.row(phone) is none {
      fails :unknown_worker
    } else if (old state).deliveries.row((phone, supply, ref)) is none {
      fails :no_delivery
    } else {
      succeeds and state.has_written_off(old state, phone, supply, ref)
    }
  }

  // An ARRIVED is saved exactly when its delivery has no week yet, and could have come in this one.
  // It leaves the write-off as it was, and a repeat changes nothing at all.
  claim if command is :arrived(phone, ref, supply, week) {
    spec key = (phone, supply, ref)
    match (old state).deliveries.row(key) {
      _ if (old state).workers.row(phone) is none => fails :unknown_worker
      none => fails :no_delivery
      some(original) if original.arrived_in is some(recorded) => identical(state, old state)
        and if recorded == week { succeeds } else { fails :already_arrived }
      some(original) if original.trip.left <= week and (old state).may_have_come(key, week) =>
        succeeds and state.deliveries.row(key) == some(Delivery { ..original, arrived_in: week })
      else => fails :bad_week
    }
  }

  // **The coordinator's commands** change what they name, and no other worker, card or call.
  claim if succeeds {
    match command {
      :text(..) => state.has_same_roster(old state)
      :enroll(phone, name) => has_enrolled(state, old state, phone, name)
      :track(phone, first_week, supplies) => state.differs_only_in_cards(old state)
        and has_tracked(state, old state, phone, first_week, supplies)
      :stop(phone, supplies) =>
        state.differs_only_in_cards(old state) and has_stopped(state, old state, phone, supplies)
      :called(phone, supply, week) => has_called(state, old state, (phone, supply, week))
      :sent(..) => state.differs_only_in_deliveries(old state)
      :write_off(phone, ref, supply) | :arrived(phone, ref, supply, _) =>
        state.differs_only_in_deliveries(old state)
          and state.deliveries.differs_only_at((old state).deliveries, (phone, supply, ref))
    }
  }

  match command {
    :text(phone, origin, text) => "REPLY {receive_text(edit state, phone, origin, text)}"
    :enroll(phone, name) => {
      state.enroll(phone, name)
      "OK"
    }
    :track(phone, first_week, supplies) => {
      track_all(edit state, phone, first_week, supplies)
      "OK"
    }
    :stop(phone, supplies) => {
      stop_all(edit state, phone, supplies)
      "OK"
    }
    // The reply has the figures, since the worker may have changed them during the call.
    :called(phone, supply, week) =>
      "OK {listings.report_entry(supply, state.record_call(phone, supply, week))}"
    :sent(phone, waybill) => {
      state.record_waybill(phone, waybill)
      "OK"
    }
    :write_off(phone, ref, supply) => {
      state.write_off(phone, supply, ref)
      "OK"
    }
    :arrived(phone, ref, supply, week) => {
      state.tick_off(phone, supply, ref, week)
      "OK"
    }
  }
}

fn track_all(edit state: State, phone: Phone, first_week: Week, supplies: [Supply]) {
  claim state.differs_only_in_cards(old state)
  claim if succeeds { has_tracked(state, old state, phone, first_week, supplies) }

  if supplies.any(supply => state.is_tracked_before(phone, supply, first_week)) {
    fail Rejection.already_tracked
  }

  for supply in supplies { state.track(phone, supply, first_week) }
}

fn stop_all(edit state: State, phone: Phone, supplies: [Supply]) {
  claim state.differs_only_in_cards(old state)
  claim if succeeds { has_stopped(state, old state, phone, supplies) }

  for supply in supplies { state.stop_tracking(phone, supply) }
}

// Returns the text to send back. A stranger gets none, since each one costs money.
fn receive_text(edit state: State, phone: Phone, origin: Origin, text: Str) -> Text {
  _ = state.worker(phone)
  message = texts.parse(text, origin) catch mistake { return replies.for_mistake(mistake) }

  replies.for_receipts(message.week, state.file_message(phone, message))
}

// ## What the coordinator's commands have to do

spec fn has_enrolled(after: State, before: State, phone: Phone, name: WorkerName) -> Bool {
  after.workers.row(phone) == some(Worker { name })
    and after.workers.differs_only_at(before.workers, phone)
    and identical(after.cards, before.cards)
}

spec fn has_called(after: State, before: State, key: ReportKey) -> Bool {
  after.calls_made.row(key) == before.tally_in(key.0, key.1, Int(key.2))
    and after.calls_made.differs_only_at(before.calls_made, key)
    and after.has_same_roster(before)
}

spec fn has_tracked(
  after: State,
  before: State,
  phone: Phone,
  first_week: Week,
  supplies: [Supply],
) -> Bool {
  every key: (Phone, Supply) {
    if key.0 == phone and supplies.has(key.1) {
      before.workers.row(phone) is not none
        and after.cards.row(key) == some(Card { first_week, is_tracked: true })
    } else {
      after.cards.row(key) == before.cards.row(key)
    }
  }
}

spec fn has_stopped(after: State, before: State, phone: Phone, supplies: [Supply]) -> Bool {
  every key: (Phone, Supply) {
    if key.0 == phone and supplies.has(key.1) {
      before.cards.row(key) is some(card)
        and after.cards.row(key) == some(Card { ..card, is_tracked: false })
    } else {
      after.cards.row(key) == before.cards.row(key)
    }
  }
}
