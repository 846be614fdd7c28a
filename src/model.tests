// Compares the server's lists with a plain model, which is written from SPEC.md and README.md and
// calls none of the server's code.
import ./village { with_achieng }

type WeekNumber = Int where 1 <= it <= 9
type Few = Int where 0 <= it <= 6
type DaysOut = Int where 0 <= it <= 7

data Sent { minute: Few, received: Few, used: Few, left: Few, days_out: DaysOut }
type Step = report(WeekNumber, Sent) | fix(WeekNumber, Sent) | called(WeekNumber)

type Model { reports: Map<Int, Sent> = Map(), called_about: Map<Int, Text> = Map() }

fn Sent.text(self) -> Text { "{@received} {@used} {@left} {@days_out}" }

// Returns the week's line in CALLS, or none if nothing is wrong with it.
fn Model.flag(self, week: Int) -> Text? {
  report = try @reports.get(week)
  opening = @reports.get(week - 1)?.left
  expected = (opening else 0) + report.received - report.used
  balance: Text = if report.left < expected {
    "{if opening is none { "short_at_least" } else { "short" }}:{expected - report.left}"
  } else if opening is none {
    "unchecked"
  } else if report.left > expected {
    "over:{report.left - expected}"
  } else {
    "ok"
  }

  oddity = match (report.used, report.left, report.days_out) {
    (1..=6, _, 7) => "used_without_stock"
    (0, 0, 0..=6) => "never_had_stock"
    (_, left, 1..=7) if left > report.received => "never_ran_out"
    else => "none"
  }

  if balance is "ok" | "unchecked" and oddity == "none" { return none }
  shown: Text = if opening is some(count) { "{count}" } else { "unknown" }
  counts = "received={report.received} used={report.used} remaining={report.left}"
  "2027-W0{week} opening={shown} {counts} days_out={report.days_out} balance={balance} oddity={oddity}"
}

fn Model.calls(self) -> List<Text> {
  var lines = List<Text>()
  for week in 1..=9 {
    if @flag(week) is some(flag) and @called_about.get(week) != some(flag) {
      lines.push("+254711000000 SOAP {flag} call=needed name=Achieng")
    }
  }

  lines
}

fn Model.missing(self) -> List<Text> {
  var lines = List<Text>()
  for first in 1..=9 {
    if @reports.has(first) or (first > 1 and not @reports.has(first - 1)) { continue }
    var last = first
    while last < 9 and not @reports.has(last + 1) { last += 1 }
    through: Text = if last > first { "..2027-W0{last}" } else { "" }
    lines.push("+254711000000 SOAP 2027-W0{first}{through} name=Achieng")
  }

  lines
}

// Lists each day with stock, newest first, with its share of the week's use in 420ths.
fn Model.daily_use(self) -> List<Int> {
  var days = List<Int>()
  for week in reverse 1..=9 {
    report = @reports.get(week) else continue
    var stocked: Int = 7 - report.days_out
    if report.used > 0 and stocked == 0 { stocked = 1 }
    if report.used == 0 and report.left == 0 { stocked = 0 }
    for _ in 0..stocked { days.push(420 * report.used / stocked) }
  }

  days
}

fn Model.resupply(self) -> Text? {
  days = copy @daily_use().first_items(28)
  if days.is_empty() { return none }
  used = days.sum().ceil_div(420)
  left = @reports.get(try @reports.keys().max())?.left else panic("it's a key")

  var send = 0
  while (left + send) * days.size < 28 * used { send += 1 }
  per_week = (F64((70 * used).ceil_div(days.size)) / 10.0).to_fixed(1)
  "send={send} per_week={per_week} stocked_days={days.size} on_hand={left} "
}

test "the lists agree with the model after every step" (steps: List<Step>) {
  var here = with_achieng(), model = Model {}
  expect here.ask("STOP 0711000000 NETS") == "OK"
  for step in steps {
    match step {
      :report(week, sent) | :fix(week, sent) => {
        is_fix = step is :fix(_, _)
        text = "{if is_fix { "FIX" } else { "" }} W{week} SOAP {sent.text()}"
        reply = here.ask("SMS 0711000000 2027-03-10T08:0{sent.minute}:00Z {text}", :gateway)

        kept_minute = model.reports.get(week)?.minute
        if kept_minute is none or (is_fix and kept_minute is some(kept) and kept < sent.minute) {
          model.reports[week] = sent
        }

        expect reply.contains("SOAP saved") == (model.reports.get(week)?.text() == sent.text())
      }
      :called(week) => {
        flag = model.flag(week)
        expect here.ask("CALLED 0711000000 SOAP W{week}").starts_with("OK") == (flag is not none)
        if flag is some(line) { model.called_about[week] = line }
      }
    }

    expect here.ask("CALLS") == model.calls().join("\n")
    expect here.ask("MISSING") == model.missing().join("\n")
    resupply = here.ask("RESUPPLY")
    expect resupply.contains(model.resupply() else "send=unknown ")
    expect resupply.contains(" calls={model.calls().size} ")
  }
}
