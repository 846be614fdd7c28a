// The commands that write. Each edits a draft of the State, which is discarded if it's rejected.
import ./protocol { Command }
import ./state { State }

// Returns the reply.
pub fn run(edit state: State, command: Command) -> Text {
  match command {
    :enroll(phone, name) => {
      state.enroll(phone, name)
      "OK"
    }
    :track(phone, first_week, supplies) => {
      for supply in supplies { state.track(phone, supply, first_week) }
      "OK"
    }
    :stop(phone, supplies) => {
      for supply in supplies { state.stop_tracking(phone, supply) }
      "OK"
    }
  }
}
