import ./village { Village, with_achieng }

// Returns the name of the ISO week that a moment is in, in Kenya.
fn week_name(moment: Moment) -> Text {
  (year, number) = time.date(moment + 3h).iso_week()
  "{year}-W{number.zero_pad(2)}"
}

// Returns the replies to a TRACK and a MISSING from this week, and the roster that's left.
fn start_from(week: Str, now: Moment) -> List<Text> {
  var here = with_achieng()
  ["TRACK 0711000000 {week} ZINC", "MISSING {week}", "ROSTER"].map(line => {
    here.now = now - 1s
    here.ask(line)
  })
}

// This tries the first and last second of each week, in a year of 53 weeks and in one of 52.
test "TRACK and MISSING take a week without its year exactly when it's no later than next week" {
  first_monday = time.parse("2025-12-29T00:00:00+03:00") else panic("not a time")
  week = 24h * 7
  now = first_monday + week * each(0..105) + each(0s, week - 1s)
  for ahead in -25..=25 {
    full = week_name(now + week * ahead)
    with_year = start_from(full, now)
    expect with_year[0] == "OK" and not with_year[1].starts_with("ERR")

    short = "{if ahead % 2 == 0 { "W" } else { "w" }}{full.last_bytes(2)}"
    replies = start_from(short, now)
    if ahead <= 1 {
      expect (short, replies) == (short, with_year)
    } else {
      expect (short, replies[0], replies[1]) == (short, "ERR bad_week", "ERR bad_week")
      expect not replies[2].contains("ZINC")
    }
  }
}
