// The commands that write. Each edits a draft of the State, which is discarded if it's rejected.
import ./listings
import ./names { Phone }
import ./protocol { Command }
import ./replies
import ./state { may_become, Report, ReportKey, State }
import ./texts { Item, Message }

// Returns the reply.
pub fn run(edit state: State, command: Command) -> Text {
  match command {
    :text(phone, sent, text) => "REPLY {receive_text(edit state, phone, sent, text)}"
    :enroll(phone, name) => {
      state.enroll(phone, name)
      "OK"
    }
    :track(phone, first_week, supplies) => {
      for supply in supplies { state.track(phone, supply, first_week) }
      "OK"
    }
    :stop(phone, supplies) => {
      for supply in supplies { state.stop_tracking(phone, supply) }
      "OK"
    }
    // The reply has the figures, since the worker may have changed them during the call.
    :called(phone, supply, week) =>
      "OK {listings.report_entry(supply, state.record_call(phone, supply, week))}"
  }
}

// Returns the text to send back. A stranger gets none, since each one costs money.
fn receive_text(edit state: State, phone: Phone, sent: Moment, text: Str) -> Text {
  _ = state.worker(phone)
  message = texts.parse(text, sent) catch mistake { return replies.for_mistake(mistake) }

  var reply = "{message.week}:"
  for item in message.items {
    invariant every key: ReportKey {
      may_become((old state).reports.row(key), state.reports.row(key))
    }

    reply.add(" {item.supply} {file_item(edit state, phone, message, item)}")
  }

  reply
}

// Each supply in a text is saved or refused by itself.
fn file_item(edit state: State, phone: Phone, message: Message, item: Item) -> Text {
  report = Report { figures: item.figures, sent: message.sent }
  match state.file((phone, item.supply, message.week), report, message.is_correction) {
    :saved => {
      tally = state.tally(phone, item.supply, message.week) else panic("it was just saved")
      var reply = "saved, {replies.verdict(tally)}."
      if state.tally(phone, item.supply, message.week + 1) is some(following) {
        reply.add(" {message.week + 1} now {replies.verdict(following)}.")
      }

      reply
    }
    :already_reported(kept) =>
      "NOT saved: you already sent {replies.as_texted(kept)}. To change it, start with FIX."
    :outdated(kept) => "NOT saved: your newest figures are {replies.as_texted(kept)}."
    :not_tracked => "NOT saved: it is not on your list."
    :before_first_week(first) => "NOT saved: your reports start at {first}."
  }
}
