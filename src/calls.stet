// Which flagged reports need a phone call, and which have had one.
part of state

pub type Call = not_needed | needed | made

// A report as it now stands.
pub data Standing { week: Week, tally: Tally, call: Call }

pub fn State.standing(self, phone: Phone, supply: Supply, week: Week) -> Standing? {
  claim result?.tally == @tally(phone, supply, week)

  // **Calls.** A flagged report needs one, unless one was made about exactly these figures.
  claim if result is some(standing) {
    (standing.call is :needed)
      == (standing.tally.is_flagged()
        and @calls_made.row((phone, supply, week)) != some(standing.tally))
  }

  tally = try @tally(phone, supply, week)
  if not tally.is_flagged() { return Standing { week, tally, call: :not_needed } }
  was_called = @calls_made.get((phone, supply, week)) == some(tally)
  Standing { week, tally, call: if was_called { :made } else { :needed } }
}

// Whether `report` is how that week stands now.
pub spec fn State.is_standing(self, phone: Phone, supply: Supply, report: Standing) -> Bool {
  some(report.tally) == @tally_in(phone, supply, Int(report.week))
    and (report.call is :needed)
      == (report.tally.is_flagged()
        and @calls_made.row((phone, supply, report.week)) != some(report.tally))
}

// Returns a card's reports, oldest first.
pub fn State.history(self, phone: Phone, supply: Supply) -> List<Standing> {
  spec reported = @reported_weeks(phone, supply)
  claim result.size == reported.size
  claim every i, week in reported { result[i].week == week }
  claim every report in result { @is_standing(phone, supply, report) }
  claim every week: Week {
    if @reports.row((phone, supply, week)) is not none {
      any report in result { report.week == week }
    }
  }

  @reported_weeks(phone, supply).map(week => {
    @standing(phone, supply, week) else panic("the report was just found")
  })
}

pub fn State.record_call(edit self, phone: Phone, supply: Supply, week: Week) -> Standing {
  // A call is recorded for that report as it now stands, and for no other.
  claim if succeeds {
    @calls_made.row((phone, supply, week)) == @tally_in(phone, supply, Int(week))
  }

  claim @calls_made.differs_only_at(old @calls_made, (phone, supply, week))

  _ = @card(phone, supply)
  tally = @tally(phone, supply, week) else fail Rejection.no_report
  if not tally.is_flagged() { fail Rejection.not_flagged }
  @calls_made.put((phone, supply, week), tally)
  Standing { week, tally, call: :made }
}

// ## What the commands have to do

// CALLED records a call about the report as it stood. No other call changes, and no worker or card.
pub spec fn State.has_handled_called(
  self,
  before: State,
  key: ReportKey,
  rejection: Rejection?,
) -> Bool {
  if rejection is none {
    @calls_made.row(key) == before.tally_in(key.0, key.1, Int(key.2))
      and @calls_made.differs_only_at(before.calls_made, key)
      and @has_same_roster(before)
  }
}

// **Calls.** A call never outlasts a change to its report's figures or opening stock.
pub spec fn State.has_no_stale_calls(self, before: State) -> Bool {
  every key: ReportKey { @stands_as_in(before, key) or @calls_made.row(key) is none }
}

// Whether the calls are those of `before`, less the ones whose reports stand differently.
pub spec fn State.keeps_calls_of(self, before: State) -> Bool {
  every key: ReportKey {
    @calls_made.row(key)
      == if @stands_as_in(before, key) { before.calls_made.row(key) } else { none }
  }
}

// Whether a week has the same figures and the same opening stock in both.
spec fn State.stands_as_in(self, other: State, key: ReportKey) -> Bool {
  (phone, supply, week) = key
  @figures_in(phone, supply, Int(week)) == other.figures_in(phone, supply, Int(week))
    and @figures_in(phone, supply, Int(week) - 1)?.remaining
      == other.figures_in(phone, supply, Int(week) - 1)?.remaining
}
