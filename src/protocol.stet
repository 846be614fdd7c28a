// Parses a line into a request. README.md lists the commands.
import time
import ./access { Role }
import ./demand { CoverWeeks }
import ./listings { Listing }
import ./names { Phone, Ref, Supply, WorkerName }
import ./rejection { Rejection }
import ./state { Amount, Trip, Waybill, is_trip }
import ./texts { Origin }
import ./weeks { Week }

// How far the gateway's clock may be ahead of ours.
const max_clock_skew = 5m

const usual_cover_weeks = 4

pub type Request = command(Command) | list(Listing)

// The requests that write.
pub type Command =
  | text(phone: Phone, origin: Origin, text: Text)
  | enroll(phone: Phone, name: WorkerName)
  | track(phone: Phone, first_week: Week, supplies: List<Supply>)
  | stop(phone: Phone, supplies: List<Supply>)
  | called(phone: Phone, supply: Supply, week: Week)
  | sent(phone: Phone, waybill: Waybill)
  | write_off(phone: Phone, ref: Ref, supply: Supply)
  | arrived(phone: Phone, ref: Ref, supply: Supply, week: Week)

// Reads a connection's first line, and returns the role that it asks for and its token.
pub fn parse_login(line: Str) -> (Role, Text) {
  [verb, role, token] = line.words().list()[..] else fail Rejection.bad_login
  if not verb.equals_no_case_ascii("login") { fail Rejection.bad_login }
  (Role.from_name(role.lower_ascii()) else fail Rejection.bad_login, token)
}

table Verb   | role: Role {
  sms        | :gateway
  enter      | :coordinator
  enroll     | :coordinator
  track      | :coordinator
  stop       | :coordinator
  roster     | :coordinator
  calls      | :coordinator
  called     | :coordinator
  history    | :coordinator
  resupply   | :coordinator
  missing    | :coordinator
  sent       | :coordinator
  writeoff   | :coordinator
  arrived    | :coordinator
  deliveries | :coordinator
}

// This is the only source of requests, so no command can skip the check of its role.
pub fn parse(line: Str, role: Role, now: Moment) -> Request {
  spec given = line.word_list()

  // **Roles.** All that the gateway can do is forward a text.
  claim if succeeds and role is :gateway { result is :command(:text(..)) }

  // **Times.** A forwarded text has the time that the gateway gave, and is never over five minutes
  // ahead. One that a coordinator enters has the time now.
  claim if succeeds and result is :command(:text(phone, origin, _)) {
    names.parse_phone(given[1]) == some(phone) and match role {
      :gateway =>
        origin is :forwarded(moment) and time.parse(given[2]) == some(moment) and moment <= now + 5m
      :coordinator => origin == :entered(now)
    }
  }

  // A text is accepted however late it is, and from a clock that's up to five minutes fast.
  claim if role is :gateway
      and given.size >= 3
      and given[0] == "SMS"
      and names.parse_phone(given[1]) is not none
      and time.parse(given[2]) is some(moment) {
    succeeds == (moment <= now + 5m)
  }

  // A coordinator can always enter a text.
  claim if role is :coordinator and given.size >= 3 and given[0] == "ENTER" {
    succeeds == (names.parse_phone(given[1]) is not none)
  }

  words = line.words().list()
  first = words.first() else fail Rejection.unknown_command
  verb = Verb.from_name(first.lower_ascii()) else fail Rejection.unknown_command
  if role != verb.role { fail Rejection.forbidden }

  match (verb, words[1..]) {
    (:sms, [phone, when, ..]) =>
      :command(:text(parse_phone(phone), :forwarded(parse_time(when, now)), words[3..].join(" ")))
    (:enter, [phone, _, ..]) =>
      :command(:text(parse_phone(phone), :entered(now), words[2..].join(" ")))
    (:enroll, [phone, ..]) => :command(:enroll(parse_phone(phone), parse_name(words[2..])))
    (:track, [phone, week, _, ..]) =>
      :command(:track(parse_phone(phone), parse_start(week, now), words[3..].map(parse_supply)))
    (:stop, [phone, _, ..]) => :command(:stop(parse_phone(phone), words[2..].map(parse_supply)))
    (:called, [phone, supply, week]) =>
      :command(:called(parse_phone(phone), parse_supply(supply), parse_week(week, now)))
    (:sent, [phone, ref, left, due, _, _, ..]) if words[5..].size % 2 == 0 => :command(
      :sent(parse_phone(phone), Waybill {
        ref: parse_ref(ref),
        trip: parse_trip(left, due, now),
        amounts: parse_amounts(words[5..]),
      })
    )
    (:writeoff, [phone, ref, supply]) =>
      :command(:write_off(parse_phone(phone), parse_ref(ref), parse_supply(supply)))
    (:arrived, [phone, ref, supply, week]) => :command(
      :arrived(parse_phone(phone), parse_ref(ref), parse_supply(supply), parse_week(week, now))
    )
    (:roster, []) => :list(:roster)
    (:resupply, []) => :list(:resupply(usual_cover_weeks, weeks.last_ended(now)))
    (:resupply, [cover]) => :list(:resupply(parse_cover(cover), weeks.last_ended(now)))
    (:missing, []) => :list(:missing(none, weeks.last_ended(now)))
    (:missing, [since]) => :list(:missing(parse_start(since, now), weeks.last_ended(now)))
    (:calls, []) => :list(:calls)
    (:history, [phone, supply]) => :list(:history(parse_phone(phone), parse_supply(supply)))
    (:deliveries, []) => :list(:outstanding)
    (:deliveries, [phone]) => :list(:deliveries(parse_phone(phone)))
    else => fail Rejection.bad_arguments
  }
}

fn parse_phone(word: Str) -> Phone { names.parse_phone(word) else fail Rejection.bad_phone }

fn parse_name(words: [Str]) -> WorkerName {
  WorkerName.of(words.join(" ")) else fail Rejection.bad_name
}

fn parse_supply(word: Str) -> Supply { names.parse_supply(word) else fail Rejection.bad_supply }

fn parse_week(word: Str, now: Moment) -> Week {
  weeks.parse(word, now) else fail Rejection.bad_week
}

fn parse_start(word: Str, now: Moment) -> Week {
  weeks.parse_start(word, now) else fail Rejection.bad_week
}

fn parse_ref(word: Str) -> Ref { names.parse_ref(word) else fail Rejection.bad_ref }

fn parse_trip(left_word: Str, due_word: Str, now: Moment) -> Trip {
  left = parse_week(left_word, now)
  due = parse_week(due_word, now)
  if left > weeks.containing(now) or not is_trip(left, due) { fail Rejection.bad_week }
  Trip { left, due }
}

// The words are pairs of a supply and its amount.
fn parse_amounts(words: [Str]) -> Map<Supply, Amount> {
  var amounts = Map<Supply, Amount>()
  for pair in words.chunks(2) {
    supply = parse_supply(pair[0])
    if amounts.has(supply) { fail Rejection.bad_arguments }
    amounts[supply] = parse_amount(pair[1])
  }

  amounts
}

fn parse_amount(word: Str) -> Amount {
  Amount.of(word.parse_digits(10) else fail Rejection.bad_amount) else fail Rejection.bad_amount
}

fn parse_time(word: Str, now: Moment) -> Moment {
  moment = time.parse(word) else fail Rejection.bad_time
  if moment > now + max_clock_skew { fail Rejection.bad_time }
  moment
}

fn parse_cover(word: Str) -> CoverWeeks {
  CoverWeeks.of(word.parse_digits(10) else fail Rejection.bad_cover) else fail Rejection.bad_cover
}
