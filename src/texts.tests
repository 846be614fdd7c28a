import time

// This is in 2027-W10.
fn now() -> Origin {
  :forwarded(time.parse("2027-03-10T09:00:00Z") else panic("not a time"))
}

test "case, spacing and punctuation don't matter" {
  message = parse(
    each(
      "W9 SOAP 10 4 26 0, NETS 0 2 0 3",
      " w09 soap 10,4,26,0;nets 0,2,0,3. ",
      "2027-W09  Soap 10 04 26 0 Nets 0 2 0 3",
    ),
    now(),
  )
  expect "{message.week}" == "2027-W09"
  expect message.items == [
    Item { supply: "SOAP", figures: Figures { received: 10, used: 4, remaining: 26, days_out: 0 } },
    Item { supply: "NETS", figures: Figures { received: 0, used: 2, remaining: 0, days_out: 3 } },
  ]
}

test "a correction begins with FIX" {
  expect parse(each("FIX W9 SOAP 1 1 1 0", "fix, w9 soap 1 1 1 0"), now()).is_correction
  expect not parse("W9 SOAP 1 1 1 0", now()).is_correction
}

test "a mistake is named" {
  expect parse(each("", "FIX", "habari", "SOAP 1 1 1 0", "W54 SOAP 1 1 1 0"), now()) fails :no_week
  expect parse(each("W10 SOAP 1 1 1 0", "W30 SOAP 1 1 1 0"), now()) fails :week_not_over(_)
  expect parse(each("W9", "W9 1 1 1 0"), now()) fails :no_supply
  too_large = each("1000001 1 1 0", "1 1000001 1 0", "1 1 1000001 0")
  expect parse("W9 SOAP {too_large}", now()) fails :count_too_large("SOAP")
  expect parse("W9 SOAP 1 1 1 8", now()) fails :too_many_days("SOAP")
  expect parse("W9 SOAP 1 1 1 0 soap 2 2 2 0", now()) fails :repeated("SOAP")
  expect parse("W9 SOAP 1 1 1 0 NETS 1 1 1 0 SOAP 2 2 2 0", now()) fails :repeated("SOAP")
}

test "figures are never guessed at" {
  figures = each("1 1 1", "1 1 1 0 0", "1.5 1 1 0", "-1 1 1 0", "1O 1 1 0")
  rest = each("", ", NETS 1 1 1 0")
  expect parse("W9 SOAP {figures}{rest}", now()) fails :not_four_figures("SOAP")
  expect parse("W9 SOAP 1,000 1 1 0{rest}", now()) fails :thousands_comma
}

test "a comma that can't be a thousands comma still separates figures" {
  expect parse("W9 SOAP {each("10,4 26,0", "1000,400 600 0", "1,2000 5 0")}", now()) succeeds
}

test "any figures read back as they were written" (figures: Figures) {
  text = "W9 SOAP {figures.received} {figures.used} {figures.remaining} {figures.days_out}"
  expect parse(text, now()).items == [Item { supply: "SOAP", figures }]
}

type Separator = space | comma_and_space | semicolon

fn Separator.text(self) -> Str {
  match self {
    :space => " "
    :comma_and_space => ", "
    :semicolon => ";"
  }
}

type Amount = few(Days) | many(Count)

fn Amount.number(self) -> Int {
  match self {
    :few(n) => n
    :many(n) => n
  }
}

test "however many numbers are written, with thousands commas, no others are read" (
  amounts: [(Separator, Amount); 5],
) {
  written = amounts[..each(1..=5)]
  numbers = written.map(((before, amount)) => "{before.text()}{amount.number().with_commas()}")
  text = "W9 SOAP{numbers.join("")}{each("", ".", ",NETS 1,1,1,0")}"
  message = parse(text, now()) catch _ { return }

  Figures { received, used, remaining, days_out } = message.items[0].figures
  read: List<Int> = [received, used, remaining, days_out]
  expect read == written.map(((_, amount)) => amount.number())
}

test "any figures can be separated by commas" (figures: Figures) {
  Figures { received, used, remaining, days_out } = figures
  item = ["{received}", "{used}", "{remaining}", "{days_out}"].join(each(",", ", ", " ,", ";"))
  between = each(" ", ",")
  expect parse(["W9", "SOAP", item, "NETS", item].join(between), now()).items
    == [Item { supply: "SOAP", figures }, Item { supply: "NETS", figures }]
}

expect parse("W9 SOAP 1000000 1000000 1000000 7", now()) succeeds

test "no text causes a panic" (text: Text, origin: Origin) {
  _ = parse("{each("", "W9 ", "W9 SOAP ")}{text}", origin) catch _ { return }
}
