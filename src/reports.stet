// The reports that are kept, and how each one is read beside the week before.
part of state

pub type ReportKey = (Phone, Supply, Week)

// No verdict is stored with a report. It's worked out on each read, so it can't go stale when the
// week before changes. `sent` is the time of the text that gave these figures.
pub data Report { figures: Figures, sent: Moment }

pub type Filing =
  | saved                      // The report now has these figures.
  | already_reported(Figures)  // It keeps these other figures, since the text isn't a correction.
  | outdated(Figures)          // It keeps these other figures, which were sent no earlier.
  | not_tracked
  | before_first_week(Week)

// The gateway may deliver texts twice, or out of order. So corrections go by when they were sent,
// and one that arrives ahead of its original stands in for it.
pub fn State.file(edit self, key: ReportKey, report: Report, is_correction: Bool) -> Filing {
  // A report that's said to be saved has the figures that were sent, and no other is touched.
  claim if result is :saved { @reports.row(key)?.figures == some(report.figures) }
  claim if result is not :saved { identical(self, old self) }
  claim @has_same_roster(old self) and @reports.differs_only_at(old @reports, key)
  claim @keeps_calls_of(old self) and identical(@deliveries, old @deliveries)

  // **Corrections.** A later correction always replaces a report, and nothing else does.
  claim if (old @reports).row(key) is some(original) {
    if is_correction and report.sent > original.sent {
      result is :saved and @reports.row(key) == some(report)
    } else {
      @reports.row(key) == some(original)
    }
  }

  // A week's first report is saved exactly when that week needs one.
  claim if (old @reports).row(key) is none { (result is :saved) == @needs_report(key) }

  if @reports.get(key) is some(original) {
    if is_correction and report.sent > original.sent {
      @save(key, report)
      return :saved
    }

    if report.figures == original.figures { return :saved }
    return if is_correction {
      :outdated(original.figures)
    } else {
      :already_reported(original.figures)
    }
  }

  (phone, supply, week) = key
  card = @cards.get((phone, supply)) else return :not_tracked
  if not card.is_tracked { return :not_tracked }
  if week < card.first_week { return :before_first_week(card.first_week) }
  @save(key, report)
  :saved
}

// A call was about the figures and the opening stock of its day, so a change to either ends it.
fn State.save(edit self, key: ReportKey, report: Report) {
  (phone, supply, week) = key
  earlier = @reports.get(key)?.figures
  if earlier != some(report.figures) { @calls_made.remove(key) }
  if earlier?.remaining != some(report.figures.remaining) {
    @calls_made.remove((phone, supply, week + 1))
  }

  @reports.put(key, report)
}

// Returns none if that week has no report.
pub fn State.tally(self, phone: Phone, supply: Supply, week: Week) -> Tally? {
  // **Opening stock.** A week opens with what the week before now says was left.
  claim result?.figures == @reports.row((phone, supply, week))?.figures
  claim if result is some(tally) {
    match @reports.row((phone, supply, week - 1)) {
      some(earlier) => tally.opening == some(earlier.figures.remaining)
      none => tally.opening is none
    }
  }

  report = try @reports.get((phone, supply, week))
  opening = @reports.get((phone, supply, week - 1))?.figures.remaining
  Tally { opening, figures: report.figures }
}

// What `tally` has to return, for claims. Its week is a plain number, so that the next one can't
// overflow.
pub spec fn State.tally_in(self, phone: Phone, supply: Supply, week: Int) -> Tally? {
  figures = try @figures_in(phone, supply, week)
  Tally { opening: @figures_in(phone, supply, week - 1)?.remaining, figures }
}

spec fn State.figures_in(self, phone: Phone, supply: Supply, week: Int) -> Figures? {
  if not (Int.min_value() <= week <= Int.max_value()) { return none }
  @reports.row((phone, supply, Week(week)))?.figures
}

// Returns the weeks that a card has reports for, oldest first.
pub fn State.reported_weeks(self, phone: Phone, supply: Supply) -> List<Week> {
  claim every week: Week {
    result.has(week) == (@reports.row((phone, supply, week)) is not none)
  }

  claim every j in 0..result.size {
    every i in 0..j { result[i] < result[j] }
  }

  keys = @reports.keys_in(:under((phone, supply)))
  prove every key in keys { key.0 == phone and key.1 == supply }
  prove every week: Week {
    if @reports.row((phone, supply, week)) is not none { keys.has((phone, supply, week)) }
  }

  keys.map(key => key.2)
}

pub spec fn State.figures_newest_first(self, phone: Phone, supply: Supply) -> [Figures] {
  spec reported = @reported_weeks(phone, supply)
  claim result.size == reported.size
  claim every i, figures in result {
    some(figures) == @reports.row((phone, supply, reported[reported.size - 1 - i]))?.figures
  }

  @reported_weeks(phone, supply)
    .filter_map(week => @reports.row((phone, supply, week))?.figures)
    .reversed()
}

// Whether `as_of` is the week of the card's latest report, or none if it has none.
pub spec fn State.is_latest(self, phone: Phone, supply: Supply, as_of: Week?) -> Bool {
  (as_of is not some(latest) or @reports.row((phone, supply, latest)) is not none)
    and every week: Week {
      if @reports.row((phone, supply, week)) is not none {
        as_of is some(latest) and week <= latest
      }
    }
}
