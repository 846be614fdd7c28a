// Reporting weeks. These are ISO weeks, from Monday to Sunday, on Kenya's clocks.
import time

const kenya_offset = 3h  // Kenya has no summer time.
const seconds_per_day = 86_400

// The furthest that a week can be from now, and still be named without its year.
const max_weeks_away = 26

// Week 0 has January 1, 1970 in it. That was a Thursday, so week n's Thursday is day 7n.
pub type Week = distinct Int

pub Week is Shown {
  fn text(self) -> Text {
    (year, number) = time.Date.from_day_number(Int(self) * 7).iso_week()
    "{year.zero_pad(4)}-W{number.zero_pad(2)}"
  }
}

fn week_of_day(day_number: Int) -> Week { Week((day_number + 3).floor_div(7)) }

pub fn containing(moment: Moment) -> Week {
  week_of_day((moment + kenya_offset).seconds().floor_div(seconds_per_day))
}

pub fn last_ended(now: Moment) -> Week { containing(now) - 1 }

// A week can be reported from its Sunday on, when its days without stock are known.
pub fn last_reportable(now: Moment) -> Week { last_ended(now + 24h) }

// Returns none if the year has no such week.
fn numbered(year: Int, number: Int) -> Week? {
  // December 28 is always in a year's last week.
  last_day = try time.Date.of(year, 12, 28)
  (_, last_number) = last_day.iso_week()
  if not (1 <= number <= last_number) { return none }
  week_of_day(last_day.day_number()) - Week(last_number - number)
}

// Reads "2026-W52", or "W52" for the week with that number that's nearest to `now`.
pub fn parse(word: Str, now: Moment) -> Week? {
  upper = word.upper_ascii()
  (prefix, digits) = upper.cut('W')
  number = try (try digits).parse_digits(10)
  if prefix.is_empty() { return nearest(number, now) }
  if prefix.size != 5 { return none }
  numbered(try (try prefix.strip_suffix("-")).parse_digits(10), number)
}

// Reads a week that something starts from. Without its year, one that's after next week may well
// be meant as last year's, so that's none.
pub fn parse_start(word: Str, now: Moment) -> Week? {
  week = try parse(word, now)
  has_year = not word.upper_ascii().starts_with("W")
  if has_year or week <= containing(now) + 1 { week } else { none }
}

fn nearest(number: Int, now: Moment) -> Week? {
  this_year = time.date(now).year
  for year in this_year - 1..=this_year + 1 {
    week = numbered(year, number) else continue
    if Int(week - containing(now)).abs() <= max_weeks_away { return week }
  }

  none
}
