// A plain model of the server, which is written from SPEC.md, README.md and NOTES.md and calls none
// of the server's code. sessions.tests compares the two.
import time

// The first number begins the second, and so does the first supply, so that a lookup by prefix
// would mix them up. Those two aren't Kenyan, since Kenyan numbers all have the same length.
pub table Person | phone: Str {
  achieng        | "+25171100000"
  baraka         | "+251711000000"
  chebet         | "+254722000000"
}

pub table Goods | word: Str {
  nets          | "NETS"
  nets2         | "NETS2"
  soap          | "SOAP"
}

pub type Few = Int where 0 <= it <= 6
pub type DaysOut = Int where 0 <= it <= 7

pub data Counts { received: Few, used: Few, left: Few, days_out: DaysOut }

pub fn Counts.text(self) -> Text { "{@received} {@used} {@left} {@days_out}" }

// Week 0 is 2026-W01.
pub fn week_name(week: Int) -> Text {
  var year = 2026, number = week + 1
  for weeks_in_year in [53, 52, 52, 52, 52, 52] {
    if number <= weeks_in_year { return "{year}-W{number.zero_pad(2)}" }
    number -= weeks_in_year
    year += 1
  }

  panic("the model's calendar ends with 2031")
}

fn week_at(moment: Moment) -> Int {
  start = time.parse("2025-12-29T00:00:00+03:00") else panic("not a time")
  (moment - start).seconds() / (7 * 86_400)
}

// ## One worker's reports and deliveries of one supply

data Kept { counts: Counts, sent: Moment }
data Parcel { ref: Text, left: Int, due: Int, amount: Int, arrived: Int = 0, written_off: Int = 0 }

type Card {
  first_week: Int = 0,
  is_tracked: Bool = false,
  reports: Map<Int, Kept> = Map(),
  called_about: Map<Int, Text> = Map(),
  parcels: List<Parcel> = [],
  came_in: Map<Text, Int> = Map(),  // The week that ARRIVED gave for a ref.
}

// What's said about a report, in a list and in a reply.
data Check { listed: Text, texted: Text, is_flagged: Bool }

fn Card.check(self, week: Int) -> Check? {
  Counts { received, used, left, days_out } = (try @reports.get(week)).counts
  opening = @reports.get(week - 1)?.counts.left
  expected = (opening else 0) + received - used
  sum = "({opening else 0}+{received}-{used} is {expected}, not {left})"
  (balance, verdict): (Text, Text) = if opening is none and left < expected {
    ("short_at_least:{expected - left}", "is at least {expected - left} short")
  } else if opening is none {
    ("unchecked", "has no week before to check against")
  } else if left < expected {
    ("short:{expected - left}", "is {expected - left} short {sum}")
  } else if left > expected {
    ("over:{left - expected}", "is {left - expected} over {sum}")
  } else {
    ("ok", "adds up")
  }

  oddity = match (used, left, days_out) {
    (1..=6, _, 7) => "used_without_stock"
    (0, 0, 0..=6) => "never_had_stock"
    (_, _, 1..=7) if left > received => "never_ran_out"
    else => "none"
  }

  shown: Text = if opening is some(count) { "{count}" } else { "unknown" }
  counts = "received={received} used={used} remaining={left} days_out={days_out}"
  Check {
    listed: "{week_name(week)} opening={shown} {counts} balance={balance} oddity={oddity}",
    texted: if oddity == "none" { verdict } else { "{verdict}, but check its days without stock" },
    is_flagged: balance is not "ok" | "unchecked" or oddity != "none",
  }
}

fn Card.file(edit self, week: Int, report: Kept, is_fix: Bool) -> Text {
  match @reports.get(week) {
    none if not @is_tracked => return "NOT saved: it is not on your list."
    none if week < @first_week =>
      return "NOT saved: your reports start at {week_name(@first_week)}."
    some(kept) if not is_fix or report.sent <= kept.sent => if kept.counts != report.counts {
      if is_fix {
        return "NOT saved: your newest figures are {kept.counts.text()}."
      }

      return "NOT saved: you already sent {kept.counts.text()}. To change it, start with FIX."
    }
    else => @reports[week] = report
  }

  // A call is forgotten as soon as its report reads differently.
  for called in @called_about.keys() {
    if @check(called)?.listed != some(@called_about[called]) { @called_about.swap_remove(called) }
  }

  reply = "saved, {@check(week)?.texted else panic("it's there")}."
  following = @check(week + 1) else return reply
  "{reply} {week_name(week + 1)} now {following.texted}."
}

fn Card.history(self) -> List<Text> {
  @reports.keys().sorted().map(week => {
    check = @check(week) else panic("it's a key")
    was_called = @called_about.get(week) == some(check.listed)
    call = if not check.is_flagged { "not_needed" } else if was_called { "made" } else { "needed" }
    "{check.listed} call={call}"
  })
}

fn Card.calls(self) -> List<Text> { @history().filter(line => line.ends_with("call=needed")) }

fn Card.missing(self, since: Int, now: Moment) -> List<Text> {
  var runs = List<(Int, Int)>()
  for week in max(since, @first_week)..week_at(now) {
    if @reports.has(week) { continue }
    if runs.last()?.1 == week - 1 { runs[runs.size - 1].1 = week } else { runs.push((week, week)) }
  }

  runs.map(((first, last)) => {
    if first == last { week_name(first) } else { "{week_name(first)}..{week_name(last)}" }
  })
}

fn Parcel.outstanding(self) -> Int { @amount - @arrived - @written_off }

// Hands out each unit that was received, one at a time. A parcel that's known to have come in a
// week has the first of that week's units, and is full by its end even if they run out.
fn Card.parcels_now(self, through: Int = Int.max_value()) -> List<Parcel> {
  var parcels = copy @parcels
  for week in Set.of(@reports.keys() + @came_in.values()).keys().sorted() {
    if week > through { break }
    parcels.sort_by(
      parcel => (@came_in.get(parcel.ref) != week, parcel.due != week, parcel.due, parcel.ref[..])
    )
    for _ in 0..(@reports.get(week)?.counts.received else 0) {
      at = parcels.find_where(parcel => parcel.left <= week and parcel.outstanding() > 0) else break
      parcels[at].arrived += 1
    }

    for edit parcel in parcels {
      if @came_in.get(parcel.ref) == week { parcel.arrived = parcel.amount - parcel.written_off }
    }
  }

  parcels.sorted_by(parcel => (parcel.due, parcel.ref[..]))
}

// What has arrived by the end of `through`, of the parcels that came in `week`.
fn Card.ticked_units(self, week: Int, through: Int) -> Int {
  @parcels_now(through)
    .filter(parcel => @came_in.get(parcel.ref) == week)
    .sum(parcel => parcel.arrived)
}

fn Card.state(self, parcel: Parcel) -> Text {
  reported = @reports.keys()
  if parcel.outstanding() == 0 { return "done" }
  if reported.all(week => week < parcel.due) { return "on_way" }
  on_the_road = reported.count(week => parcel.left <= week <= parcel.due)
  if on_the_road == parcel.due - parcel.left + 1 { "short" } else { "unconfirmed" }
}

fn Card.deliveries(self) -> List<Text> {
  @parcels_now().map(parcel => {
    Parcel { ref, left, due, amount, arrived, written_off } = parcel
    counts = "amount={amount} arrived={arrived} written_off={written_off}"
    "ref={ref} left={week_name(left)} due={week_name(due)} {counts} state={@state(parcel)}"
  })
}

// Lists each day with stock, newest first, with its share of the week's use in 420ths.
fn Card.daily_use(self) -> List<Int> {
  var days = List<Int>()
  for week in @reports.keys().sorted().reversed() {
    counts = @reports[week].counts
    var stocked: Int = 7 - counts.days_out
    if counts.used > 0 and stocked == 0 { stocked = 1 }
    if counts.used == 0 and counts.left == 0 { stocked = 0 }
    for _ in 0..stocked { days.push(420 * counts.used / stocked) }
  }

  days
}

fn Card.resupply(self, cover: Int, now: Moment) -> Text {
  coming = @parcels_now().filter(parcel => @state(parcel) == "on_way")
  on_way = "on_way={coming.sum(parcel => parcel.outstanding())}"
  calls = "calls={@calls().size}"
  unknown = "send=unknown per_week=unknown stocked_days=0"
  latest = @reports.keys().max()
    else return "{unknown} on_hand=unknown as_of=never {on_way} expected=unknown calls=0"
  left = @reports[latest].counts.left
  stock = "on_hand={left} as_of={week_name(latest)} {on_way}"
  days = copy @daily_use().first_items(28)
  if days.is_empty() { return "{unknown} {stock} expected=unknown {calls}" }

  // The shelf is followed week by week, in fractions of a unit.
  used = days.sum().ceil_div(420)
  var shelf = left * days.size, rest = coming.sum(parcel => parcel.outstanding())
  for week in latest + 1..week_at(now) {
    due = coming.filter(parcel => parcel.due == week).sum(parcel => parcel.outstanding())
    shelf = max(shelf + due * days.size - 7 * used, 0)
    rest -= due
  }

  expected = shelf / days.size + rest
  var send = 0
  while (expected + send) * days.size < 7 * cover * used { send += 1 }
  per_week = (F64((70 * used).ceil_div(days.size)) / 10.0).to_fixed(1)
  shown: Text = if per_week == "0.0" and expected == 0 { "unknown" } else { "{send}" }
  "send={shown} per_week={per_week} stocked_days={days.size} {stock} expected={expected} {calls}"
}

// ## The server. Each method returns the reply to its command.

pub type Model {
  names: Map<Person, Text> = Map(),
  cards: Map<(Person, Goods), Card> = Map(),
  waybills: Map<(Person, Text), Load> = Map(),
}

pub data Texted { is_fix: Bool, week: Int, items: List<(Goods, Counts)> }

pub data Load { left: Int, due: Int, items: List<(Goods, Int)> }

pub fn Model.new() -> Model { Model {} }

pub fn Model.enroll(edit self, person: Person, name: Str) -> Text {
  @names[person] = name
  "OK"
}

pub fn Model.track(edit self, person: Person, week: Int, supplies: [Goods]) -> Text {
  if not @names.has(person) { return "ERR unknown_worker" }
  for goods in supplies {
    card = @cards.get((person, goods)) else continue
    if card.is_tracked and card.first_week < week { return "ERR already_tracked" }
  }

  for goods in supplies {
    edit card = @cards.get_or_insert((person, goods), Card {})
    (card.first_week, card.is_tracked) = (week, true)
  }

  "OK"
}

pub fn Model.stop(edit self, person: Person, supplies: [Goods]) -> Text {
  if not @names.has(person) { return "ERR unknown_worker" }
  if not supplies.all(goods => @cards.has((person, goods))) { return "ERR unknown_supply" }
  for goods in supplies { @cards[(person, goods)].is_tracked = false }
  "OK"
}

// `given` is the gateway's time, or none if a coordinator enters the text.
pub fn Model.text(edit self, person: Person, text: Texted, given: Moment?, now: Moment) -> Text {
  sent = given else now
  if sent - now > 300s { return "ERR bad_time" }
  if not @names.has(person) { return "ERR unknown_worker" }
  week = week_name(text.week)
  if text.week >= week_at(sent + 24h) {
    return "REPLY Nothing saved. {week} is not over. Report it on its Sunday or later."
  }

  var reply = "REPLY {week}:"
  for (goods, counts) in text.items {
    outcome: Text = if edit @cards.get((person, goods)) is some(card)
        and (card.is_tracked or given is none) {
      // What's entered by hand comes after what's already there, whatever the clocks say.
      var after = sent
      if given is none and card.reports.get(text.week) is some(kept) and kept.sent >= now {
        after = kept.sent + 1us
      }

      card.file(text.week, Kept { counts, sent: after }, text.is_fix)
    } else {
      "NOT saved: it is not on your list."
    }

    reply.add(" {goods.word} {outcome}")
  }

  reply
}

pub fn Model.called(edit self, person: Person, goods: Goods, week: Int) -> Text {
  if not @names.has(person) { return "ERR unknown_worker" }
  edit card = @cards.get((person, goods)) else return "ERR unknown_supply"
  check = card.check(week) else return "ERR no_report"
  if not check.is_flagged { return "ERR not_flagged" }
  card.called_about[week] = check.listed
  "OK {goods.word} {check.listed} call=made"
}

pub fn Model.sent(edit self, person: Person, word: Str, load: Load, now: Moment) -> Text {
  Load { left, due, items } = load
  if left > week_at(now) or due < left or due > left + 12 { return "ERR bad_week" }
  if not @names.has(person) { return "ERR unknown_worker" }
  if not items.all(item => @cards.has((person, item.0))) { return "ERR unknown_supply" }

  ref = word.upper_ascii()
  in_order = Load { left, due, items: items.sorted_by(item => item.0.word) }
  if @waybills.get((person, ref)) is some(earlier) {
    return if earlier == in_order { "OK" } else { "ERR ref_used" }
  }

  @waybills[(person, ref)] = in_order
  for (goods, amount) in items {
    @cards[(person, goods)].parcels.push(Parcel { ref, left, due, amount })
  }

  "OK"
}

pub fn Model.write_off(edit self, person: Person, word: Str, goods: Goods) -> Text {
  if not @names.has(person) { return "ERR unknown_worker" }
  edit card = @cards.get((person, goods)) else return "ERR no_delivery"
  for parcel in card.parcels_now() {
    if parcel.ref != word.upper_ascii() { continue }
    for edit kept in card.parcels {
      if kept.ref == parcel.ref { kept.written_off = parcel.amount - parcel.arrived }
    }

    return "OK"
  }

  "ERR no_delivery"
}

pub fn Model.arrived(edit self, person: Person, word: Str, goods: Goods, week: Int) -> Text {
  if not @names.has(person) { return "ERR unknown_worker" }
  edit card = @cards.get((person, goods)) else return "ERR no_delivery"
  ref = word.upper_ascii()
  left = card.parcels.first_where(parcel => parcel.ref == ref)?.left else return "ERR no_delivery"
  if card.came_in.get(ref) is some(named) {
    return if named == week { "OK" } else { "ERR already_arrived" }
  }

  if week < left { return "ERR bad_week" }
  if card.reports.get(week)?.counts.received is some(received) {
    var ticked = copy card
    ticked.came_in[ref] = week
    taken = ticked.ticked_units(week, week) - ticked.ticked_units(week, week - 1)
    if received == 0 or received < taken { return "ERR bad_week" }
  } else if not card.reports.keys().any(other => other > week) {
    return "ERR bad_week"
  }

  card.came_in[ref] = week
  "OK"
}

fn Model.list(self, entries: fn(Person, Goods, Card) -> List<Text>) -> Text {
  var lines = List<Text>()
  for person in Person.all {
    for goods in Goods.all {
      card = @cards.get((person, goods)) else continue
      for entry in entries(person, goods, card) {
        lines.push("{person.phone} {goods.word} {entry} name={@names[person]}")
      }
    }
  }

  lines.join("\n")
}

pub fn Model.calls(self) -> Text { @list((_, _, card) => card.calls()) }

pub fn Model.missing(self, since: Int, now: Moment) -> Text {
  @list((_, _, card) => if card.is_tracked { card.missing(since, now) } else { [] })
}

pub fn Model.resupply(self, cover: Int, now: Moment) -> Text {
  @list((_, _, card) => if card.is_tracked { [card.resupply(cover, now)] } else { [] })
}

pub fn Model.history(self, person: Person, goods: Goods) -> Text {
  if not @names.has(person) { return "ERR unknown_worker" }
  if not @cards.has((person, goods)) { return "ERR unknown_supply" }
  @list((owner, held, card) => if (owner, held) == (person, goods) { card.history() } else { [] })
}

pub fn Model.outstanding(self) -> Text {
  @list((_, _, card) => card.deliveries().filter(line => not line.ends_with("state=done")))
}

pub fn Model.deliveries(self, person: Person) -> Text {
  if not @names.has(person) { return "ERR unknown_worker" }
  @list((owner, _, card) => if owner == person { card.deliveries() } else { [] })
}

pub fn Model.roster(self) -> Text {
  Person.all
    .filter(person => @names.has(person))
    .map(person => {
      supplies = Goods.all.filter_map(goods => {
        card = try @cards.get((person, goods))
        if card.is_tracked { some("{goods.word}:{week_name(card.first_week)}") } else { none }
      })

      "{person.phone} supplies={supplies.join(",")} name={@names[person]}"
    })
    .join("\n")
}
