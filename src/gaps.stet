// Finds the weeks that have no report.
import ./weeks { Week }

// A run of weeks, including both ends.
pub data Gap { first: Week, last: Week }

pub Gap is Shown {
  fn text(self) -> Text {
    if @first == @last { "{@first}" } else { "{@first}..{@last}" }
  }
}

// Returns the runs of weeks from `first` through `last` that aren't in `reported`.
pub fn find(reported: [Week], first: Week, last: Week) -> List<Gap> {
  require reported.is_sorted()

  // **Missing reports.** A week is listed exactly when it needs a report and has none.
  claim every week: Week {
    is_listed(result, week) == (first <= week <= last and not reported.has(week))
  }

  var gaps = List<Gap>(), next = first
  for at, week in reported {
    invariant first <= next and every earlier in reported[..at] { earlier < next or earlier > last }
    invariant every other: Week {
      is_listed(gaps, other) == (first <= other < next and not reported.has(other))
    }

    if week < next or week > last { continue }
    if week > next { gaps.push(Gap { first: next, last: week - 1 }) }
    next = week + 1
  }

  if next <= last { gaps.push(Gap { first: next, last }) }
  gaps
}

spec fn is_listed(gaps: [Gap], week: Week) -> Bool {
  any gap in gaps { gap.first <= week <= gap.last }
}
