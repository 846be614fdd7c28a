// Generates sessions of every command, and compares each whole reply with the model's.
import time
import ./access { Role }
import ./model { Counts, Few, Goods, Load, Model, Person, Texted, week_name }
import ./village { Village }

// A session starts in week 62. Most steps name one of a few weeks around New Year, so that they
// meet each other.
type AnyWeek = Int where 0 <= it <= 64
type When = new_year(Few) | recent(Few) | week(AnyWeek)

fn When.number(self) -> Int {
  match self {
    :new_year(n) => 52 + n % 3
    :recent(n) => 60 + n % 4
    :week(n) => n
  }
}

// The gateway gives a time on the half minute, from 6.5 minutes ago to 5.5 minutes ahead.
type Minutes = Int where -7 <= it <= 5
type Route = gateway(Minutes) | days_late(Few) | by_hand

type Item = (Goods, Counts)
type Cover = Int where 1 <= it <= 52

// Some of these begin others, and two differ only in case.
const refs: [Str] = ["A1", "a1", "A10", "A-", "9", "B", "A2"]

// Most deliveries take up to two weeks, and some take too long or are due before they left.
type AnySpan = Int where -1 <= it <= 13
type Road = quick(Few) | weeks(AnySpan)

fn Road.end(self, left: Int) -> Int {
  match self {
    :quick(n) => left + n % 3
    :weeks(n) => max(left + n, 0)
  }
}

type Units = Int where 1 <= it <= 9

pub type Step =
  | report(Person, Route, When, Item, others: List<Item>)
  | fix(Person, Route, When, Item, others: List<Item>)
  | same_every_week(Person, Goods, Counts, after: AnyWeek)
  | empty_every_week(Person, Goods, after: AnyWeek)
  | deliver_again(Few)
  | called(Person, Goods, When)
  | enroll(Person, Few)
  | track(Person, When, Goods, others: List<Goods>)
  | stop(Person, Goods, others: List<Goods>)
  | sent(Person, ref: Few, When, Road, (Goods, Units), others: List<(Goods, Units)>)
  | sent_again(Few)
  | write_off(Person, ref: Few, Goods)
  | arrived(Person, ref: Few, Goods, When)
  | sent_arrived(ago: Few, Road)
  | read(Cover, When)
  | wait_days(Few)

// A line to send at some moment, and the reply that it should get.
pub data Exchange { at: Moment, role: Role, line: Text, reply: Text }

data Forwarded { person: Person, text: Texted, sent: Moment }
data Dispatch { person: Person, ref: Text, load: Load }

type Session {
  model: Model = Model.new(),
  now: Moment = time.parse("2027-03-10T09:00:00Z") else panic("not a time"),
  forwarded: List<Forwarded> = [],
  dispatched: List<Dispatch> = [],
  exchanges: List<Exchange> = [],
}

// Achieng and Baraka start on the roster, and Chebet is a stranger. The lists are read after each
// step, and every history and worker's deliveries at the end.
pub fn script(steps: [Step]) -> List<Exchange> {
  var session = Session {}
  for person in [Person.achieng, :baraka] {
    session.play(:enroll(person, 0))
    session.play(:track(person, :week(1), :nets, [:nets2, :soap]))
  }

  for step in steps {
    session.now += 1m
    session.play(step)
    session.ask("CALLS", session.model.calls())
    session.ask("MISSING", session.model.missing(0, session.now))
    session.ask("RESUPPLY", session.model.resupply(4, session.now))
    session.ask("DELIVERIES", session.model.outstanding())
  }

  session.ask("ROSTER", session.model.roster())
  for person in Person.all {
    session.ask("DELIVERIES {person.phone}", session.model.deliveries(person))
    for goods in Goods.all {
      session.ask("HISTORY {person.phone} {goods.word}", session.model.history(person, goods))
    }
  }

  session.exchanges
}

fn Session.play(edit self, step: Step) {
  match step {
    :report(person, route, week, first, others) | :fix(person, route, week, first, others) => {
      items = without_repeats([first] + others)
      @send(person, route, Texted { is_fix: step is :fix(..), week: week.number(), items })
    }
    :same_every_week(person, goods, counts, after) => for week in after + 1..62 {
      @send(person, :gateway(-1), Texted { is_fix: true, week, items: [(goods, counts)] })
    }
    :empty_every_week(person, goods, after) => {
      some_use = Counts { received: 6, used: 6, left: 0, days_out: 0 }
      @send(person, :by_hand, Texted { is_fix: true, week: after, items: [(goods, some_use)] })
      @play(
        :same_every_week(
          person,
          goods,
          Counts { received: 0, used: 0, left: 0, days_out: 7 },
          after,
        )
      )
    }
    :deliver_again(ago) => if @forwarded.get(@forwarded.size - 1 - ago) is some(text) {
      @forward(text)
    }
    :called(person, goods, week) => @ask(
      "CALLED {person.phone} {goods.word} {week_name(week.number())}",
      @model.called(person, goods, week.number()),
    )
    :enroll(person, n) => {
      name = "{person.name} {n}"
      @ask("ENROLL {person.phone} {name}", @model.enroll(person, name))
    }
    :track(person, week, first, others) => {
      supplies = [first] + others.first_items(2)
      line = "TRACK {person.phone} {week_name(week.number())} {words(supplies)}"
      @ask(line, @model.track(person, week.number(), supplies))
    }
    :stop(person, first, others) => {
      supplies = [first] + others.first_items(2)
      @ask("STOP {person.phone} {words(supplies)}", @model.stop(person, supplies))
    }
    :sent(person, ref, week, road, first, others) => {
      left = week.number()
      due = road.end(left)
      items = Map.of_pairs([first] + others).map((goods, units) => (goods, Int(units)))
      @dispatch(Dispatch { person, ref: refs[ref], load: Load { left, due, items } })
    }
    :sent_again(ago) => if @dispatched.get(@dispatched.size - 1 - ago) is some(earlier) {
      @dispatch(Dispatch {
        ..earlier,
        load: Load { ..earlier.load, items: earlier.load.items.reversed() },
      })
    }
    :write_off(person, ref, goods) => @ask(
      "WRITEOFF {person.phone} {refs[ref]} {goods.word}",
      @model.write_off(person, refs[ref], goods),
    )
    :arrived(person, ref, goods, week) => @tick_off(person, refs[ref], goods, week.number())
    :sent_arrived(ago, road) => if @dispatched.get(@dispatched.size - 1 - ago) is some(earlier) {
      @tick_off(earlier.person, earlier.ref, earlier.load.items[0].0, road.end(earlier.load.left))
    }
    :read(cover, since) => {
      @ask("RESUPPLY {cover}", @model.resupply(cover, @now))
      @ask("MISSING {week_name(since.number())}", @model.missing(since.number(), @now))
      @ask("ROSTER", @model.roster())
    }
    :wait_days(days) => @now += 24h * days
  }
}

fn Session.send(edit self, person: Person, route: Route, text: Texted) {
  match route {
    :gateway(minutes) => @forward(Forwarded { person, text, sent: @now + 1m * minutes + 30s })
    :days_late(days) => @forward(Forwarded { person, text, sent: @now - 24h * days - 30s })
    :by_hand => @ask("ENTER {person.phone} {written(text)}", @model.text(person, text, none, @now))
  }
}

fn Session.forward(edit self, forwarded: Forwarded) {
  Forwarded { person, text, sent } = forwarded
  @ask("SMS {person.phone} {sent} {written(text)}", @model.text(person, text, sent, @now), :gateway)
  @forwarded.push(forwarded)
}

fn Session.dispatch(edit self, dispatch: Dispatch) {
  Dispatch { person, ref, load } = dispatch
  amounts = load.items.map(((goods, units)) => "{goods.word} {units}").join(" ")
  line = "SENT {person.phone} {ref} {week_name(load.left)} {week_name(load.due)} {amounts}"
  @ask(line, @model.sent(person, ref, load, @now))
  @dispatched.push(dispatch)
}

fn Session.tick_off(edit self, person: Person, ref: Str, goods: Goods, week: Int) {
  line = "ARRIVED {person.phone} {ref} {goods.word} {week_name(week)}"
  @ask(line, @model.arrived(person, ref, goods, week))
}

fn Session.ask(edit self, line: Str, reply: Str, role: Role = :coordinator) {
  @exchanges.push(Exchange { at: @now, role, line, reply })
}

fn without_repeats(items: [Item]) -> List<Item> {
  Map.of_pairs(items).map((goods, counts) => (goods, counts))
}

fn words(supplies: [Goods]) -> Text { supplies.map(goods => goods.word).join(" ") }

fn written(text: Texted) -> Text {
  items = text.items.map(((goods, counts)) => "{goods.word} {counts.text()}").join(", ")
  "{if text.is_fix { "FIX " } else { "" }}{week_name(text.week)} {items}"
}

fn compare(steps: [Step]) {
  var here = Village {}
  for Exchange { at, role, line, reply } in script(steps) {
    here.now = at - 1s
    expect (line, here.ask(line, role)) == (line, reply)
  }
}

test "every reply and list agrees with the model" (steps: List<Step>) {
  set_time_limit(120s)
  compare(steps)
}

// These steps are all about nine weeks of one card, so they often meet.
type NineWeeks = Int where 53 <= it <= 61
type CardStep = report(Route, NineWeeks, Counts) | fix(Route, NineWeeks, Counts) | called(NineWeeks)

test "a busy card agrees with the model" (steps: List<CardStep>) {
  compare(steps.map(step => match step {
    :report(route, week, counts) => Step.report(:achieng, route, :week(week), (:soap, counts), [])
    :fix(route, week, counts) => Step.fix(:achieng, route, :week(week), (:soap, counts), [])
    :called(week) => Step.called(:achieng, :soap, :week(week))
  }))
}

// These have so few figures that a report often goes back to what it was.
type Bit = Int where 0 <= it <= 1
type SmallStep = fix(week: Bit, used: Bit, left: Bit) | called(week: Bit)

test "a card that's corrected back and forth agrees with the model" (steps: List<SmallStep>) {
  compare(steps.map(step => match step {
    :fix(week, used, left) => {
      counts = Counts { received: 3, used, left, days_out: 0 }
      Step.fix(:achieng, :gateway(-1), :week(53 + week), (:soap, counts), [])
    }
    :called(week) => Step.called(:achieng, :soap, :week(53 + week))
  }))
}

// These are about one worker's first weeks, which only move later once a supply has been stopped.
type RosterStep = track(Few, Goods, Goods) | stop(Goods) | report(Few, Goods, Counts)

test "supplies that are often stopped and tracked agree with the model" (steps: List<RosterStep>) {
  compare(steps.map(step => match step {
    :track(week, first, second) => Step.track(:achieng, :week(50 + week), first, [second])
    :stop(goods) => Step.stop(:achieng, goods, [])
    :report(week, goods, counts) =>
      Step.report(:achieng, :by_hand, :week(50 + week), (goods, counts), [])
  }))
}

// These are about two weeks' reports, which are often sent again once their supply is stopped.
type LeaverStep =
  | report(Route, week: Bit, Item, Item)
  | fix(Route, week: Bit, Item, Item)
  | deliver_again(Few)
  | stop(Goods)
  | track(Goods, Few)

test "texts about supplies that are stopped agree with the model" (steps: List<LeaverStep>) {
  compare(steps.map(step => match step {
    :report(route, week, a, b) => Step.report(:achieng, route, :week(53 + week), a, [b])
    :fix(route, week, a, b) => Step.fix(:achieng, route, :week(53 + week), a, [b])
    :deliver_again(ago) => Step.deliver_again(ago)
    :stop(goods) => Step.stop(:achieng, goods, [])
    :track(goods, week) => Step.track(:achieng, :week(50 + week), goods, [])
  }))
}

// These are all about the latest weeks of one card, so deliveries overlap and compete for units.
type LateWeek = Int where 56 <= it <= 62

type RoadStep =
  | sent(ref: Few, LateWeek, Road, Units)
  | sent_again(Few)
  | write_off(ref: Few)
  | arrived(ref: Few, LateWeek)
  | fix(LateWeek, Counts)
  | wait_days(Few)

fn RoadStep.in_full(self) -> Step {
  match self {
    :sent(ref, week, road, units) => Step.sent(:achieng, ref, :week(week), road, (:soap, units), [])
    :sent_again(ago) => Step.sent_again(ago)
    :write_off(ref) => Step.write_off(:achieng, ref, :soap)
    :arrived(ref, week) => Step.arrived(:achieng, ref, :soap, :week(week))
    :fix(week, counts) => Step.fix(:achieng, :by_hand, :week(week), (:soap, counts), [])
    :wait_days(days) => Step.wait_days(days)
  }
}

test "a card with overlapping deliveries agrees with the model" (steps: List<RoadStep>) {
  compare(steps.map(step => step.in_full()))
}

// This starts with deliveries that came in skipped weeks, which the steps then often report.
type Came = (LateWeek, Road, Units)

test "a card with deliveries that are ticked off agrees with the model" (
  deliveries: (Came, Came, Came),
  latest: Counts,
  steps: List<RoadStep>,
) {
  var start: List<RoadStep> = [:fix(61, latest)]
  for (ref, (week, road, units)) in [(0, deliveries.0), (2, deliveries.1), (4, deliveries.2)] {
    start.push(:sent(ref, 56, road, units))
    start.push(:arrived(ref, week))
  }

  compare((start + steps).map(step => step.in_full()))
}

// Four small deliveries compete for the receipts of four weeks, one of which may have no report.
type Quarter = Int where 0 <= it <= 3
type Rival = (Quarter, Road, Quarter)

test "deliveries that are ticked off in reported weeks agree with the model" (
  rivals: [Rival; 4],
  receipts: [Few; 4],
  skipped: Few,
  ticks: [(Quarter, Quarter); 8],
  steps: List<RoadStep>,
) {
  var start = List<RoadStep>()
  for i, (left, road, units) in rivals { start.push(:sent(2 + i, 56 + left, road, 1 + units)) }
  for i, received in receipts {
    if i != skipped {
      start.push(:fix(58 + i, Counts { received, used: 1, left: 1, days_out: 0 }))
    }
  }

  for (rival, week) in ticks { start.push(:arrived(2 + rival, 58 + week)) }
  compare((start + steps).map(step => step.in_full()))
}
