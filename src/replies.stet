// The wording of the texts that go back to workers. It's short, and keeps to the SMS alphabet.
import ./figures { Figures, Tally }
import ./state { Receipt }
import ./texts { Mistake }
import ./weeks { Week }

const example =
  "Example: W12 SOAP 10 4 26 0 (week, supply, received, used, left, days without stock)"

pub fn for_mistake(mistake: Mistake) -> Text {
  advice: Text = match mistake {
    :no_week => "Start with the week. {example}"
    :week_not_over(week) => "{week} is not over. Report it on its Sunday or later."
    :no_supply => "Name a supply after the week. {example}"
    :misplaced_fix => "Put FIX before the week. Example: FIX W12 SOAP 10 4 26 0"
    :thousands_comma => "Write 1200, not 1,200, and put a space between numbers."
    :not_four_figures(supply) => "{supply} needs 4 whole numbers. {example}"
    :count_too_large(supply) => "{supply} has a number over {figures.max_count}."
    :too_many_days(supply) => "The last number for {supply} is days without stock, from 0 to 7."
    :repeated(supply) => "{supply} is there twice."
  }

  "Nothing saved. {advice}"
}

pub fn for_receipts(week: Week, receipts: [Receipt]) -> Text {
  var reply = "{week}:"
  for receipt in receipts { reply.add(" {receipt.supply} {outcome(week, receipt)}") }
  reply
}

fn outcome(week: Week, receipt: Receipt) -> Text {
  match receipt.filing {
    :saved => {
      saved = "saved, {verdict(receipt.tally else panic("it was just saved"))}."
      following = receipt.following else return saved
      "{saved} {week + 1} now {verdict(following)}."
    }
    :already_reported(kept) =>
      "NOT saved: you already sent {as_texted(kept)}. To change it, start with FIX."
    :outdated(kept) => "NOT saved: your newest figures are {as_texted(kept)}."
    :not_tracked => "NOT saved: it is not on your list."
    :before_first_week(first) => "NOT saved: your reports start at {first}."
  }
}

// Writes figures as a worker texts them.
fn as_texted(week: Figures) -> Text {
  "{week.received} {week.used} {week.remaining} {week.days_out}"
}

// Says how a report stands, as in "is 3 short (20+10-4 is 26, not 23)".
fn verdict(tally: Tally) -> Text {
  Figures { received, used, remaining, .. } = tally.figures
  balance: Text = match tally.balance() {
    :balanced => "adds up"
    :unchecked => "has no week before to check against"
    :short_by_at_least(lost) => "is at least {lost} short"
    :off(difference) => {
      opening = tally.opening else panic("a difference needs an opening stock")
      direction = if difference < 0 { "short" } else { "over" }
      sum = "{opening}+{received}-{used} is {opening + received - used}, not {remaining}"
      "is {difference.abs()} {direction} ({sum})"
    }
  }

  if tally.figures.oddity() is none { return balance }
  "{balance}, but check its days without stock"
}
