// Runs lines as talk.stet does, but with no network or disk.
import time
import ./access { Role }
import ./commands
import ./listings
import ./protocol
import ./state { State }

// It's Wednesday of 2027-W10.
pub data Village {
  state: State = State.new(),
  now: Moment = time.parse("2027-03-10T09:00:00Z") else panic("not a time"),
}

// Achieng has to report soap and nets from 2027-W01 on.
pub fn with_achieng() -> Village {
  var village = Village {}
  expect village.ask("ENROLL 0711000000 Achieng") == "OK"
  expect village.ask("TRACK 0711000000 W1 SOAP NETS") == "OK"
  village
}

// It's Thursday of 2027-W01, and this worker has to report soap from 2026-W47 on.
pub fn in_january(phone: Str, name: Str) -> Village {
  var village = Village { now: time.parse("2027-01-07T09:00:00Z") else panic("not a time") }
  expect village.ask("ENROLL {phone} {name}") == "OK"
  expect village.ask("TRACK {phone} 2026-W47 SOAP") == "OK"
  village
}

// Returns the reply, without the END of a list. Each line takes a second.
pub fn Village.ask(edit self, line: Str, role: Role = :coordinator) -> Text {
  @now += 1s
  var draft = copy @state
  reply = respond(edit draft, line, role, @now) catch reason { return "ERR {reason.name}" }
  @state = draft
  reply
}

// Achieng sends a text.
pub fn Village.text(edit self, text: Str) -> Text { @ask("SMS 0711000000 {@now} {text}", :gateway) }

fn respond(edit state: State, line: Str, role: Role, now: Moment) -> Text {
  match protocol.parse(line, role, now) {
    :command(command) => commands.run(edit state, command)
    :list(listing) => listings.workers_in(state, listing)
      .flat_map(phone => listings.lines(state, listing, phone))
      .join("\n")
  }
}
