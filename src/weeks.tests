fn at(text: Str) -> Moment { time.parse(text) else panic("not a time") }

fn named(word: Str, now: Str) -> Text {
  week = parse(word, at(now)) else return "none"
  "{week}"
}

test "a week without a year is the nearest one, even across New Year" {
  expect named("W53", "2027-01-06T09:00:00Z") == "2026-W53"
  expect named("w52", "2027-01-06T09:00:00Z") == "2026-W52"
  expect named("W1", "2027-01-06T09:00:00Z") == "2027-W01"
  expect named("W01", "2026-12-30T09:00:00Z") == "2027-W01"
  expect named("W28", "2027-01-06T09:00:00Z") == "2026-W28"
  expect named("W27", "2027-01-06T09:00:00Z") == "2027-W27"
  expect named("W53", "2028-01-05T09:00:00Z") == "none"
}

test "a week with a year has to exist" {
  now = "2027-01-06T09:00:00Z"
  for word in ["2026-W53", "2020-W01", "0000-W01", "9999-W52"] { expect named(word, now) == word }

  for word in ["2027-W53", "2027-W00", "W0", "W54", "27-W01", "2027W01", "W", "", "5", "W-1"] {
    expect named(word, now) == "none"
  }
}

test "a week can be reported from Sunday in Kenya, and has ended on Monday" {
  expect "{last_reportable(at("2027-01-09T23:59:59+03:00"))}" == "2026-W53"
  expect "{last_reportable(at("2027-01-10T00:00:00+03:00"))}" == "2027-W01"
  expect "{last_ended(at("2027-01-10T23:59:59+03:00"))}" == "2026-W53"
  expect "{last_ended(at("2027-01-11T00:00:00+03:00"))}" == "2027-W01"
}

test "every day of thirty years is in the week that the calendar gives" {
  for day in 0..30 * 365 {
    noon = at("2015-01-01T12:00:00Z") + 24h * day
    (year, number) = time.date(noon).iso_week()
    week = containing(noon)
    expect "{week}" == "{year}-W{number.zero_pad(2)}"
    expect parse("{week}", noon) == week and parse("W{number}", noon) == week
  }
}
