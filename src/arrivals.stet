// Works out how much of each delivery has arrived, from what one card's reports say was received
// and what a coordinator has ticked off.
//
// The weeks are taken oldest first. In each one, the deliveries are filled in this order:
// 1. Those that were ticked off in that week, in full, whether or not it has a report.
// 2. Those that are due that very week, from what's left of its report's receipts.
// 3. The others that had left by then, by due week, for as long as the receipts last.
import ./figures { Count }
import ./names { Ref }
import ./state { Delivery, max_weeks_on_road }
import ./weeks { Week }

// What one week's report says was received.
pub data Intake { week: Week, received: Count }

// The entry at this position was ticked off, as having come in this week.
data Tick { week: Week, at: Size }

pub type Progress {
  pub readonly ref: Ref,
  pub readonly delivery: Delivery,
  pub readonly arrived: Count,
}
  // **Nothing is counted twice.** A unit that was sent has arrived, or is written off, or neither.
  claim @arrived + @delivery.written_off <= @delivery.amount

pub fn Progress.left(self) -> Week { @delivery.trip.left }

pub fn Progress.due(self) -> Week { @delivery.trip.due }

pub fn Progress.outstanding(self) -> Count { @delivery.amount - @arrived - @delivery.written_off }

// `as_of` is the week of the card's latest report.
pub fn Progress.is_on_way(self, as_of: Week?) -> Bool {
  @outstanding() > 0 and (as_of is not some(week) or week < @due())
}

// `intakes` has the oldest week first. The result is in order of due week, and then of ref.
pub fn allocate(deliveries: [(Ref, Delivery)], intakes: [Intake]) -> List<Progress> {
  proved require every j in 0..intakes.size {
    every i in 0..j { intakes[i].week < intakes[j].week }
  }

  claim result.size == deliveries.size and is_in_order(result)
  claim every entry in result { deliveries.has((entry.ref, entry.delivery)) }
  claim every item in deliveries {
    any entry in result { (entry.ref, entry.delivery) == item }
  }

  claim if has_no_repeats(deliveries.map(item => item.0)) {
    has_no_repeats(result.map(entry => entry.ref))
  }

  // **Done for good.** Whatever the reports say, nothing's outstanding of one that's ticked off.
  claim every entry in result {
    entry.delivery.arrived_in is none or entry.outstanding() == 0
  }

  // **Nothing is counted twice.** No more has arrived than was received or ticked off.
  claim total_arrived(result) <= total_received(intakes) + total_ticked_off(result)

  // If a delivery is outstanding, as much has arrived in all as was received since it left, or
  // more.
  claim every entry in result {
    if entry.outstanding() > 0 {
      total_arrived(result) >= received_since(intakes, entry.left())
    }
  }

  var entries = deliveries.map(((ref, delivery)) => Progress { ref, delivery, arrived: 0 })
  entries.sort_by(entry => (entry.due(), entry.ref[..]))

  spec in_order = entries
  prove if has_no_repeats(deliveries.map(item => item.0)) {
    has_no_repeats(in_order.map(entry => entry.ref))
  }

  ticks = ticks_by_week(entries)
  var ticks_to_come = ticks[..], first_open = 0
  for at, intake in intakes {
    invariant has_same_deliveries(entries, in_order) and are_by_week(ticks_to_come)
    invariant every tick in ticks_to_come { is_tick_of(tick, entries) }
    invariant every i, entry in entries {
      if entry.delivery.arrived_in is some(week) {
        (any tick in ticks_to_come { tick.at == i })
          or (entry.outstanding() == 0 and at > 0 and week <= intakes[at - 1].week)
      }
    }

    invariant total_arrived(entries) <= total_received(intakes[..at]) + total_ticked_off(entries)
    invariant every entry in entries {
      if entry.outstanding() > 0 {
        total_arrived(entries) >= received_since(intakes[..at], entry.left())
      }
    }

    // The earlier ticks are of weeks with no report, so they take none of this one's receipts.
    (earlier, this_week, later) = split_at_week(ticks_to_come, intake.week)
    _ = finish_ticked_off(edit entries, earlier)
    ticks_to_come = later

    // Without this, each report would go through years of deliveries that are done.
    while first_open < entries.size and entries[first_open].outstanding() == 0 { first_open += 1 }
    apply_report(edit entries, first_open, this_week, intake)
  }

  // These were ticked off in a week after the last of the reports.
  _ = finish_ticked_off(edit entries, ticks_to_come)
  entries
}

// Returns what `ref` would take in `week` if it were ticked off in it, together with those that
// already are. That's all that the earlier weeks leave outstanding of them.
pub fn needed_in(week: Week, ref: Ref, deliveries: [(Ref, Delivery)], intakes: [Intake]) -> Int {
  proved require every j in 0..intakes.size {
    every i in 0..j { intakes[i].week < intakes[j].week }
  }

  // The week's ticks are left out, or they'd leave nothing outstanding.
  var ticked = Set.of([ref]), beforehand = copy deliveries
  for edit (other, delivery) in beforehand {
    if delivery.arrived_in != week { continue }
    ticked.add(other)
    delivery.arrived_in = none
  }

  allocate(beforehand, intakes[..intakes.partition_point(intake => intake.week < week)])
    .filter(entry => ticked.has(entry.ref))
    .sum(entry => entry.outstanding())
}

fn ticks_by_week(entries: [Progress]) -> List<Tick> {
  claim are_ticks_of(result, entries) and are_by_week(result)

  var ticks = List<Tick>()
  for at, entry in entries {
    if entry.delivery.arrived_in is some(week) { ticks.push(Tick { week, at }) }
  }

  ticks.sort_by(tick => tick.week)
  ticks
}

// Returns the ticks of the weeks before this one, of this one, and of those after it.
fn split_at_week(ticks: [Tick], week: Week) -> ([Tick], [Tick], [Tick]) {
  proved require are_by_week(ticks)

  start = ticks.partition_point(tick => tick.week < week)
  end = ticks.partition_point(tick => tick.week <= week)
  (ticks[..start], ticks[start..end], ticks[end..])
}

// Gives each of these deliveries all that's outstanding of it. Returns the units that they took.
fn finish_ticked_off(edit entries: [Progress], ticks: [Tick]) -> Int {
  proved require every tick in ticks { is_tick_of(tick, entries) }
  claim has_same_deliveries(entries, old entries)
  claim every i, entry in entries {
    if any tick in ticks { tick.at == i } {
      entry.outstanding() == 0
    } else {
      entry.arrived == (old entries)[i].arrived
    }
  }

  claim result >= 0 and total_arrived(entries) == total_arrived(old entries) + result
  claim total_ticked_off(entries) == total_ticked_off(old entries) + result

  var taken = 0
  for tick in ticks {
    share = entries[tick.at].outstanding()
    entries[tick.at].arrived += share
    taken += share
  }

  taken
}

// Takes step 1 for a week that has a report, and then steps 2 and 3. `ticks` are that week's own.
// The receipts include those deliveries, so only the rest is shared out.
fn apply_report(edit entries: [Progress], first_open: Size, ticks: [Tick], intake: Intake) {
  proved require is_in_order(entries)
  proved require first_open <= entries.size
    and every i in 0..first_open { entries[i].outstanding() == 0 }
  proved require every tick in ticks { tick.week == intake.week and is_tick_of(tick, entries) }
  proved require every i, entry in entries {
    if entry.delivery.arrived_in == some(intake.week) {
      any tick in ticks { tick.at == i }
    }
  }

  // **Later receipts go to other deliveries,** since those that came in earlier weeks are done.
  proved require every entry in entries {
    if entry.delivery.arrived_in is some(week) and week < intake.week { entry.outstanding() == 0 }
  }

  claim has_same_deliveries(entries, old entries)
  claim every i, entry in entries {
    entry.arrived >= (old entries)[i].arrived
      and if entry.delivery.arrived_in == some(intake.week) { entry.outstanding() == 0 }
  }

  // **Nothing is counted twice.** A week adds no more than was received in it, unless the
  // deliveries that were ticked off in it need more. Then it adds to nothing else.
  claim total_arrived(entries) <= total_arrived(old entries) + intake.received
    or every i, entry in entries {
      entry.delivery.arrived_in == some(intake.week) or entry.arrived == (old entries)[i].arrived
    }

  claim total_arrived(entries) - total_ticked_off(entries)
    <= total_arrived(old entries) - total_ticked_off(old entries) + intake.received

  // A delivery that had left stays outstanding only if the week's units ran out.
  claim total_arrived(entries) >= total_arrived(old entries)
  claim every entry in entries {
    if entry.left() <= intake.week and entry.outstanding() > 0 {
      total_arrived(entries) >= total_arrived(old entries) + intake.received
    }
  }

  taken = finish_ticked_off(edit entries, ticks)
  if taken < intake.received {
    share_out_receipts(edit entries, first_open, Intake {
      ..intake,
      received: intake.received - taken,
    })
  }
}

// Takes steps 2 and 3. The entries before `first_open` have nothing outstanding.
fn share_out_receipts(edit entries: [Progress], first_open: Size, intake: Intake) {
  proved require is_in_order(entries)
  proved require first_open <= entries.size
    and every i in 0..first_open { entries[i].outstanding() == 0 }
  claim has_same_deliveries(entries, old entries)

  // A report only adds to deliveries that had left by its week, and no more than it received.
  claim 0 <= total_arrived(entries) - total_arrived(old entries) <= intake.received
  claim every i, entry in entries {
    entry.arrived == (old entries)[i].arrived
      or (entry.arrived > (old entries)[i].arrived and entry.left() <= intake.week)
  }

  // **Order.** One that had left stays outstanding only if the units ran out before its turn ended.
  claim every entry in entries {
    if entry.left() <= intake.week and entry.outstanding() > 0 {
      total_arrived(entries) == total_arrived(old entries) + intake.received
        and every j, other in entries {
          if goes_before(entry, other, intake.week) { other.arrived == (old entries)[j].arrived }
        }
    }
  }

  // Those that are due this very week go first.
  first_due = entries.partition_point(entry => entry.due() < intake.week)
  rest = fill_in_turn(edit entries, first_due, intake, weeks_ahead: 0)

  // Then the others do, from the oldest. One that's due any further ahead hadn't left yet.
  leftover = Intake { ..intake, received: rest }
  _ = fill_in_turn(edit entries, first_open, leftover, weeks_ahead: max_weeks_on_road)
}

// Fills one entry after another, from `first` on, until the receipts run out. It only fills those
// that had left by the report's week, and are due at most `weeks_ahead` after it. Returns the units
// that are left over.
fn fill_in_turn(edit entries: [Progress], first: Size, intake: Intake, weeks_ahead: Int) -> Count {
  spec units = intake.received
  proved require is_in_order(entries) and first <= entries.size
  claim has_same_deliveries(entries, old entries)
  claim result <= units and total_arrived(entries) + result == total_arrived(old entries) + units
  claim every i, entry in entries {
    if i >= first and is_in_reach(entry, intake.week, weeks_ahead) {
      entry.arrived >= (old entries)[i].arrived
        and if entry.outstanding() > 0 {
          result == 0
            and every j in i + 1..entries.size { entries[j].arrived == (old entries)[j].arrived }
        }
    } else {
      entry.arrived == (old entries)[i].arrived
    }
  }

  claim if units == 0 { entries == old entries }

  due_by = intake.week + Week(weeks_ahead)
  var rest = intake.received
  for at in first..entries.size {
    // Each unit that's added to a delivery is taken from the rest.
    invariant total_arrived(entries) + rest == total_arrived(old entries) + units
    invariant every i, entry in entries {
      if first <= i < at and is_in_reach(entry, intake.week, weeks_ahead) {
        entry.arrived >= (old entries)[i].arrived
          and if entry.outstanding() > 0 { rest == 0 and i == at - 1 }
      } else {
        entry.arrived == (old entries)[i].arrived
      }
    }

    if rest == 0 or entries[at].due() > due_by { break }
    if entries[at].left() > intake.week { continue }
    share = min(rest, entries[at].outstanding())
    entries[at].arrived += share
    rest -= share
  }

  rest
}

// ## Terms for the claims

pub spec fn total_arrived(entries: [Progress]) -> Int { entries.sum(entry => entry.arrived) }

// What has arrived of the deliveries that are ticked off.
pub spec fn total_ticked_off(entries: [Progress]) -> Int {
  entries.sum(entry => if entry.delivery.arrived_in is none { 0 } else { entry.arrived })
}

pub spec fn total_received(intakes: [Intake]) -> Int { intakes.sum(intake => intake.received) }

spec fn received_since(intakes: [Intake], week: Week) -> Int {
  intakes.sum(intake => if intake.week >= week { intake.received } else { 0 })
}

pub spec fn has_no_repeats(refs: [Ref]) -> Bool {
  every j in 0..refs.size {
    every i in 0..j { refs[i] != refs[j] }
  }
}

pub spec fn is_in_order(entries: [Progress]) -> Bool {
  every j in 0..entries.size {
    every i in 0..j {
      (entries[i].due(), entries[i].ref[..]) <= (entries[j].due(), entries[j].ref[..])
    }
  }
}

spec fn has_same_deliveries(a: [Progress], b: [Progress]) -> Bool {
  a.size == b.size
    and every i in 0..a.size { a[i].ref == b[i].ref and a[i].delivery == b[i].delivery }
}

spec fn is_tick_of(tick: Tick, entries: [Progress]) -> Bool {
  tick.at < entries.size and entries[tick.at].delivery.arrived_in == some(tick.week)
}

spec fn are_ticks_of(ticks: [Tick], entries: [Progress]) -> Bool {
  (every tick in ticks { is_tick_of(tick, entries) }) and every i, entry in entries {
    entry.delivery.arrived_in is none or any tick in ticks { tick.at == i }
  }
}

spec fn is_in_reach(entry: Progress, week: Week, weeks_ahead: Int) -> Bool {
  entry.left() <= week and Int(entry.due()) <= Int(week) + weeks_ahead
}

spec fn are_by_week(ticks: [Tick]) -> Bool {
  every j in 0..ticks.size {
    every i in 0..j { ticks[i].week <= ticks[j].week }
  }
}

// A report fills what's due that very week, and then the others by due week. Ties go by ref.
spec fn goes_before(a: Progress, b: Progress, week: Week) -> Bool {
  if a.due() == b.due() { return a.ref < b.ref }
  a.due() == week or (b.due() != week and a.due() < b.due())
}
