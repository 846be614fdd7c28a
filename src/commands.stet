// The commands that write. Each edits a draft of the State, which is discarded if it's rejected.
part privacy

import ./listings
import ./names { Phone, Supply }
import ./protocol { Command }
import ./rejection { Rejection }
import ./replies
import ./state { ReportKey, State }
import ./texts { Message, Origin }

// Returns the reply. The terms in these claims are defined at the end of their subject's file,
// which is roster.stet, filing.stet, calls.stet or deliveries.stet.
pub fn run(edit state: State, command: Command) -> Text {
  // **Each command** does what it has to.
  claim if succeeds { has_handled(state, old state, command, none) }
  claim if fails reason { has_handled(state, old state, command, reason) }

  // **Texts.** Every supply in a text is filed, however many it has, and the reply tells of each.
  claim if succeeds
      and command is :text(phone, origin, text)
      and texts.parse(text, origin) returns message {
    message.origin == origin
      and state.has_filed(old state, phone, message, message.items)
      and result
        == "REPLY {replies.for_receipts(message.week, state.receipts_to_give(phone, message))}"
  }

  // A text with a mistake changes nothing, and no other command touches a report.
  claim if command is :text(_, origin, text) {
    if texts.parse(text, origin) fails _ { identical(state, old state) }
  } else {
    identical(state.reports, (old state).reports)
  }

  // **The roster.** A new worker's number can exist, and only STOP ends the need for a report.
  claim state.adds_only_real_numbers(old state)
  claim if succeeds and command is not :stop(..) { state.needs_all_reports_of(old state) }

  // **Calls.** One ends exactly when its report changes, and only CALLED records one.
  claim state.has_no_stale_calls(old state)
  claim command is :called(..) or state.keeps_calls_of(old state)

  // **Deliveries.** None is lost, only SENT adds one, and only WRITEOFF and ARRIVED change one.
  claim state.keeps_deliveries_of(old state, command is :sent(..))
  claim command is :sent(..) | :write_off(..) | :arrived(..)
    or identical(state.deliveries, (old state).deliveries)

  match command {
    :text(phone, origin, text) => "REPLY {receive_text(edit state, phone, origin, text)}"
    :enroll(phone, name) => {
      state.enroll(phone, name)
      "OK"
    }
    :track(phone, first_week, supplies) => {
      state.track_all(phone, first_week, supplies)
      "OK"
    }
    :stop(phone, supplies) => {
      state.stop_all(phone, supplies)
      "OK"
    }
    // The reply has the figures, since the worker may have changed them during the call.
    :called(phone, supply, week) =>
      "OK {listings.report_entry(supply, state.record_call(phone, supply, week))}"
    :sent(phone, waybill) => {
      state.record_waybill(phone, waybill)
      "OK"
    }
    :write_off(phone, ref, supply) => {
      state.write_off(phone, supply, ref)
      "OK"
    }
    :arrived(phone, ref, supply, week) => {
      state.tick_off(phone, supply, ref, week)
      "OK"
    }
  }
}

// This is a text's whole path: it's read, filed and answered. Returns the text to send back. A
// stranger gets none, since each one costs money.
fn receive_text(edit state: State, phone: Phone, origin: Origin, text: Str) -> Text {
  _ = state.worker(phone)
  message = texts.parse(text, origin) catch mistake { return replies.for_mistake(mistake) }

  replies.for_receipts(message.week, state.file_message(phone, message))
}

// `rejection` is none if the command was accepted.
spec fn has_handled(after: State, before: State, command: Command, rejection: Rejection?) -> Bool {
  match command {
    :text(phone, _, _) => after.has_handled_text(before, phone, rejection)
    :enroll(phone, name) => after.has_handled_enroll(before, phone, name, rejection)
    :track(phone, week, supplies) =>
      after.has_handled_track(before, phone, week, supplies, rejection)
    :stop(phone, supplies) => after.has_handled_stop(before, phone, supplies, rejection)
    :called(phone, supply, week) =>
      after.has_handled_called(before, (phone, supply, week), rejection)
    :sent(phone, waybill) => after.has_handled_sent(before, phone, waybill, rejection)
    :write_off(phone, ref, supply) =>
      after.has_handled_write_off(before, (phone, supply, ref), rejection)
    :arrived(phone, ref, supply, week) =>
      after.has_handled_arrived(before, (phone, supply, ref), week, rejection)
  }
}
