// The reports that are kept, and how each one is read beside the week before.
part of state

pub type ReportKey = (Phone, Supply, Week)

// No verdict is stored with a report. It's worked out on each read, so it can't go stale when the
// week before changes. `sent` is the time of the text that gave these figures.
pub data Report { figures: Figures, sent: Moment }

// Returns none if that week has no report.
pub fn State.tally(self, phone: Phone, supply: Supply, week: Week) -> Tally? {
  // **Opening stock.** A week opens with what the week before now says was left.
  claim result?.figures == @reports.row((phone, supply, week))?.figures
  claim if result is some(tally) {
    match @reports.row((phone, supply, week - 1)) {
      some(earlier) => tally.opening == some(earlier.figures.remaining)
      none => tally.opening is none
    }
  }

  report = try @reports.get((phone, supply, week))
  opening = @reports.get((phone, supply, week - 1))?.figures.remaining
  Tally { opening, figures: report.figures }
}

// What `tally` has to return, for claims. Its week is a plain number, so that the next one can't
// overflow.
pub spec fn State.tally_in(self, phone: Phone, supply: Supply, week: Int) -> Tally? {
  figures = try @figures_in(phone, supply, week)
  Tally { opening: @figures_in(phone, supply, week - 1)?.remaining, figures }
}

spec fn State.figures_in(self, phone: Phone, supply: Supply, week: Int) -> Figures? {
  if not (Int.min_value() <= week <= Int.max_value()) { return none }
  @reports.row((phone, supply, Week(week)))?.figures
}

// Returns the weeks that a card has reports for, oldest first.
pub fn State.reported_weeks(self, phone: Phone, supply: Supply) -> List<Week> {
  claim every week: Week {
    result.has(week) == (@reports.row((phone, supply, week)) is not none)
  }

  claim every j in 0..result.size {
    every i in 0..j { result[i] < result[j] }
  }

  keys = @reports.keys_in(:under((phone, supply)))
  prove every key in keys { key.0 == phone and key.1 == supply }
  prove every week: Week {
    if @reports.row((phone, supply, week)) is not none { keys.has((phone, supply, week)) }
  }

  keys.map(key => key.2)
}

pub spec fn State.figures_newest_first(self, phone: Phone, supply: Supply) -> [Figures] {
  spec reported = @reported_weeks(phone, supply)
  claim result.size == reported.size
  claim every i, figures in result {
    some(figures) == @reports.row((phone, supply, reported[reported.size - 1 - i]))?.figures
  }

  @reported_weeks(phone, supply)
    .filter_map(week => @reports.row((phone, supply, week))?.figures)
    .reversed()
}

// Whether `as_of` is the week of the card's latest report, or none if it has none.
pub spec fn State.is_latest(self, phone: Phone, supply: Supply, as_of: Week?) -> Bool {
  (as_of is not some(latest) or @reports.row((phone, supply, latest)) is not none)
    and every week: Week {
      if @reports.row((phone, supply, week)) is not none {
        as_of is some(latest) and week <= latest
      }
    }
}
