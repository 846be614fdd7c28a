// Reads what a worker texts, such as "W52 SOAP 10 4 26 0, NETS 0 2 0 3". A correction is the
// same, after the word FIX.
import ./figures { Count, Days, Figures }
import ./names { Supply }
import ./weeks { Week }

const separators = ascii_set(" \t,;")
const separators_but_comma = ascii_set(" \t;")
const words_per_item = 5

// A text comes from the gateway with the time that it gave, or a coordinator enters it now.
pub type Origin = forwarded(Moment) | entered(now: Moment)

pub fn Origin.moment(self) -> Moment {
  match self {
    :forwarded(moment) | :entered(moment) => moment
  }
}

pub data Item { supply: Supply, figures: Figures }
pub data Message { is_correction: Bool, week: Week, origin: Origin, items: List<Item> }

pub type Mistake =
  | no_week
  | week_not_over(Week)
  | no_supply
  | misplaced_fix
  | thousands_comma
  | not_four_figures(Supply)
  | count_too_large(Supply)
  | too_many_days(Supply)
  | repeated(Supply)

// A mistake anywhere refuses the whole text, since the words after it may be out of step.
pub fn parse(text: Str, origin: Origin) -> Message fails Mistake {
  claim if succeeds { result.origin == origin and has_no_repeats(result.items) }

  body = text.trim().trim_suffix(".")
  words = body.split_in(separators).filter(word => not word.is_empty())
  is_correction = words.first() is some(first) and first.equals_no_case_ascii("fix")
  rest = words[if is_correction { 1 } else { 0 }..]

  moment = origin.moment()
  week = weeks.parse(rest.first() else fail Mistake.no_week, moment) else fail Mistake.no_week
  if week > weeks.last_reportable(moment) { fail Mistake.week_not_over(week) }
  if body.split_in(separators_but_comma).any(has_thousands_comma) { fail Mistake.thousands_comma }
  Message { is_correction, week, origin, items: parse_items(rest[1..]) }
}

// "1,200" may be one figure or two. But in "1,200,300,0", the commas separate a supply's four.
fn has_thousands_comma(word: Str) -> Bool {
  parts = word.split(',').list()
  for numbers in parts.split_where(part => part.parse_digits(10) is none) {
    if numbers.size == 4 { continue }
    for i in 1..numbers.size {
      if numbers[i - 1].size <= 3 and numbers[i].size == 3 { return true }
    }
  }

  false
}

pub spec fn has_no_repeats(items: [Item]) -> Bool {
  every j in 0..items.size {
    every i in 0..j { items[i].supply != items[j].supply }
  }
}

fn parse_items(words: [Str]) -> List<Item> {
  claim if succeeds { has_no_repeats(result) }

  if words.is_empty() { fail Mistake.no_supply }

  var items = List<Item>()
  for group in words.chunks(words_per_item) {
    supply = names.parse_supply(group[0]) else {
      // This is probably one figure too many for the supply before.
      fail if items.last() is some(last) {
        Mistake.not_four_figures(last.supply)
      } else {
        Mistake.no_supply
      }
    }

    // A supply can be named FIX, but then its figures follow.
    if supply == "FIX" and (group.size == 1 or not is_number(group[1])) {
      fail Mistake.misplaced_fix
    }

    if items.any(item => item.supply == supply) { fail Mistake.repeated(supply) }
    items.push(Item { supply, figures: parse_figures(supply, group[1..]) })
  }

  items
}

// It may be one that isn't a count, such as 1.5 or -1, and may be of any size.
fn is_number(word: Str) -> Bool {
  word.to_float() is not none or word.bytes.all(c => c.is_digit())
}

fn parse_figures(supply: Supply, words: [Str]) -> Figures {
  [some(received), some(used), some(remaining), some(days_out)] =
    words.map(word => word.parse_digits(10))[..] else fail Mistake.not_four_figures(supply)

  Figures {
    received: Count.of(received) else fail Mistake.count_too_large(supply),
    used: Count.of(used) else fail Mistake.count_too_large(supply),
    remaining: Count.of(remaining) else fail Mistake.count_too_large(supply),
    days_out: Days.of(days_out) else fail Mistake.too_many_days(supply),
  }
}
