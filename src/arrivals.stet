// Works out how much of each delivery has arrived, from what one card's reports say was received.
import ./deliveries { Delivery, max_weeks_on_road }
import ./figures { Count }
import ./names { Ref }
import ./weeks { Week }

// What one week's report says was received.
pub data Intake { week: Week, received: Count }

pub type Progress {
  pub readonly ref: Ref,
  pub readonly delivery: Delivery,
  pub readonly arrived: Count,
}

pub fn Progress.due(self) -> Week { @delivery.trip.due }

pub fn Progress.outstanding(self) -> Count { @delivery.amount - @arrived - @delivery.written_off }

// `as_of` is the week of the card's latest report.
pub fn Progress.is_on_way(self, as_of: Week?) -> Bool {
  @outstanding() > 0 and (as_of is not some(week) or week < @due())
}

// `intakes` has the oldest week first. The result is in order of due week, and then of ref.
pub fn allocate(sent: [(Ref, Delivery)], intakes: [Intake]) -> List<Progress> {
  var entries = sent.map(((ref, delivery)) => Progress { ref, delivery, arrived: 0 })
  entries.sort_by(entry => (entry.due(), entry.ref[..]))

  // Without this, each report would go through years of deliveries that are done.
  var done = 0
  for intake in intakes {
    while done < entries.size and entries[done].outstanding() == 0 { done += 1 }
    receive(edit entries, done, intake)
  }

  entries
}

// Shares out one report's units. The entries before `done` have nothing outstanding.
fn receive(edit entries: [Progress], done: Size, intake: Intake) {
  Intake { week, received } = intake
  due_now = entries.partition_point(entry => entry.due() < week)
  rest = fill(edit entries, due_now, week, week, received)

  // A delivery that's due any later than this hadn't left yet.
  _ = fill(edit entries, done, week + Week(max_weeks_on_road), week, rest)
}

// Fills the entries from `first` on that are due by `due_by` and left by `left_by`. Returns the
// units that are left over.
fn fill(edit entries: [Progress], first: Size, due_by: Week, left_by: Week, units: Count) -> Count {
  var rest = units
  for at in first..entries.size {
    if rest == 0 or entries[at].due() > due_by { break }
    if entries[at].delivery.trip.left > left_by { continue }
    share = min(rest, entries[at].outstanding())
    entries[at].arrived += share
    rest -= share
  }

  rest
}
