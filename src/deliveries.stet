// What the store has sent to a worker: the commands that record it, and how each delivery stands.
// arrivals.stet does the arithmetic of sharing out what was received.
part of state

pub const max_weeks_on_road = 12

pub type Amount = Int where 1 <= it <= max_count

// The weeks when a delivery left the store and should arrive.
pub data Trip { left: Week, due: Week } where is_trip(left, due)

pub fn is_trip(left: Week, due: Week) -> Bool {
  0 <= i128(Int(due)) - Int(left) <= max_weeks_on_road
}

pub data Waybill { ref: Ref, trip: Trip, amounts: Map<Supply, Amount> }

// One supply on a waybill. How much has arrived isn't stored. It's worked out on each read, from
// the reports and from the weeks that ARRIVED gave, so it can't go stale when a report is
// corrected.
pub data Delivery {
  trip: Trip,
  amount: Amount,
  written_off: Count,
  arrived_in: Week? = none,  // ARRIVED ticked it off, as having come in this week.
} where written_off <= amount

pub type DeliveryKey = (Phone, Supply, Ref)

// ## The commands

// A repeat saves nothing, so it can't undo a write-off.
pub fn State.record_waybill(edit self, phone: Phone, waybill: Waybill) {
  claim @differs_only_in_deliveries(old self)
  claim if fails or (old self).has_used(phone, waybill.ref) { identical(self, old self) }
  claim if succeeds and not (old self).has_used(phone, waybill.ref) {
    @has_recorded(old self, phone, waybill)
  }

  // It's accepted exactly when its worker and supplies are known, and its ref is new or a repeat.
  claim succeeds == (old self).may_record(phone, waybill)

  _ = @worker(phone)
  for supply, _ in waybill.amounts { _ = @card(phone, supply) }

  cards = @all_cards(phone)
  if cards.any(((supply, _)) => @deliveries.has((phone, supply, waybill.ref))) {
    if cards.all(((supply, _)) => @agrees_with(phone, supply, waybill)) { return }
    fail Rejection.ref_used
  }

  for supply, amount in waybill.amounts {
    invariant every key: DeliveryKey {
      @deliveries.row(key)
        == if _rest.has(key.1) {
          (old @deliveries).row(key)
        } else {
          (old self).row_after(phone, waybill, key)
        }
    }

    @deliveries.put((phone, supply, waybill.ref), Delivery {
      trip: waybill.trip,
      amount,
      written_off: 0,
    })
  }
}

// Whether the waybill says the same of this supply as what's saved under its ref.
fn State.agrees_with(self, phone: Phone, supply: Supply, waybill: Waybill) -> Bool {
  saved = @deliveries.get((phone, supply, waybill.ref)) else return not waybill.amounts.has(supply)
  saved.trip == waybill.trip and waybill.amounts.get(supply) == some(saved.amount)
}

pub fn State.write_off(edit self, phone: Phone, supply: Supply, ref: Ref) {
  claim @differs_only_in_deliveries(old self)
  claim @deliveries.differs_only_at(old @deliveries, (phone, supply, ref))
  claim if fails { identical(self, old self) }
  claim succeeds
    == (@workers.row(phone) is not none and (old @deliveries).row((phone, supply, ref)) is not none)

  claim if succeeds { @has_written_off(old self, phone, supply, ref) }

  _ = @worker(phone)
  entries = @progress(phone, supply)
  entry = entries.first_where(other => other.ref == ref) else fail Rejection.no_delivery
  written_off = entry.delivery.written_off + entry.outstanding()
  @deliveries.put((phone, supply, ref), Delivery { ..entry.delivery, written_off })
}

// A repeat is accepted whatever has been reported since.
pub fn State.tick_off(edit self, phone: Phone, supply: Supply, ref: Ref, week: Week) {
  _ = @worker(phone)
  delivery = @deliveries.get((phone, supply, ref)) else fail Rejection.no_delivery
  if delivery.arrived_in is some(recorded) {
    if recorded == week { return }
    fail Rejection.already_arrived
  }

  if week < delivery.trip.left or not @reports_allow_arrival(phone, supply, ref, week) {
    fail Rejection.bad_week
  }

  @deliveries.put((phone, supply, ref), Delivery { ..delivery, arrived_in: week })
}

// Whether a card's reports allow that this delivery came in this week. Either the week's receipts
// cover it, or the week was skipped.
fn State.reports_allow_arrival(self, phone: Phone, supply: Supply, ref: Ref, week: Week) -> Bool {
  if @reports.get((phone, supply, week))?.figures.received is some(received) {
    return received > 0 and received >= @needed_in(phone, supply, ref, week)
  }

  @reported_weeks(phone, supply).last() is some(latest) and week < latest
}

// Returns what this delivery would take in that week, with the others that are ticked off in it.
fn State.needed_in(self, phone: Phone, supply: Supply, ref: Ref, week: Week) -> Int {
  arrivals.needed_in(week, ref, @card_deliveries(phone, supply), @intakes(phone, supply))
}

// ## How a delivery stands

pub type Status = done | on_way | short | unconfirmed

// `as_of` is the week of the card's latest report.
pub fn State.status(
  self,
  phone: Phone,
  supply: Supply,
  progress: Progress,
  as_of: Week?,
) -> Status {
  proved require @is_latest(phone, supply, as_of)
  claim @has_status(phone, supply, progress, result)

  if progress.outstanding() == 0 { return :done }
  if progress.is_on_way(as_of) { return :on_way }
  for week in progress.left()..=progress.due() {
    if not @reports.has((phone, supply, week)) { return :unconfirmed }
  }

  :short
}

// Returns a card's deliveries as they now stand, in order of due week and then of ref.
pub fn State.progress(self, phone: Phone, supply: Supply) -> List<Progress> {
  // It has each of the card's deliveries once, and no other.
  claim every entry in result {
    @deliveries.row((phone, supply, entry.ref)) == some(entry.delivery)
  }

  claim every ref: Ref {
    if @deliveries.row((phone, supply, ref)) is not none {
      any entry in result { entry.ref == ref }
    }
  }

  claim arrivals.is_in_order(result) and arrivals.has_no_repeats(result.map(entry => entry.ref))

  // They're filled from all of its reports, as those now stand.
  claim result == arrivals.allocate(@card_deliveries(phone, supply), @intakes(phone, supply))
  claim arrivals.total_arrived(result)
    <= arrivals.total_received(@intakes(phone, supply)) + arrivals.total_ticked_off(result)

  // One that's ticked off is done.
  claim every entry in result {
    entry.delivery.arrived_in is none or entry.outstanding() == 0
  }

  deliveries = @card_deliveries(phone, supply)
  if deliveries.is_empty() { return [] }
  arrivals.allocate(deliveries, @intakes(phone, supply))
}

fn State.card_deliveries(self, phone: Phone, supply: Supply) -> List<(Ref, Delivery)> {
  claim every item in result { @deliveries.row((phone, supply, item.0)) == some(item.1) }
  claim every ref: Ref {
    if @deliveries.row((phone, supply, ref)) is some(delivery) { result.has((ref, delivery)) }
  }

  claim arrivals.has_no_repeats(result.map(item => item.0))

  rows = @deliveries.all().under((phone, supply)).to_list()
  prove every row in rows {
    row.0.0 == phone and row.0.1 == supply and @deliveries.row(row.0) == some(row.1)
  }

  prove every ref: Ref {
    if @deliveries.row((phone, supply, ref)) is not none {
      any row in rows { row.0 == (phone, supply, ref) }
    }
  }

  rows.map(((key, delivery)) => (key.2, delivery))
}

// Returns what each of a card's reports says was received, oldest first.
fn State.intakes(self, phone: Phone, supply: Supply) -> List<Intake> {
  claim every intake in result {
    @reports.row((phone, supply, intake.week))?.figures.received == some(intake.received)
  }

  claim every week: Week {
    if @reports.row((phone, supply, week)) is not none {
      any intake in result { intake.week == week }
    }
  }

  claim every j in 0..result.size {
    every i in 0..j { result[i].week < result[j].week }
  }

  rows = @reports.all().under((phone, supply)).to_list()
  prove every row in rows {
    row.0.0 == phone and row.0.1 == supply and @reports.row(row.0) == some(row.1)
  }

  prove every week: Week {
    if @reports.row((phone, supply, week)) is not none {
      any row in rows { row.0 == (phone, supply, week) }
    }
  }

  rows.map(((key, report)) => Intake { week: key.2, received: report.figures.received })
}

// A delivery's status is the first of these that fits.
pub spec fn State.has_status(
  self,
  phone: Phone,
  supply: Supply,
  progress: Progress,
  claimed: Status,
) -> Bool {
  Delivery { trip, amount, written_off, arrived_in: _ } = progress.delivery
  if progress.arrived + written_off == amount { return claimed is :done }
  if every week: Week {
    week < trip.due or @reports.row((phone, supply, week)) is none
  } {
    return claimed is :on_way
  }

  if every week: Week {
    if trip.left <= week <= trip.due { @reports.row((phone, supply, week)) is not none }
  } {
    return claimed is :short
  }

  claimed is :unconfirmed
}

// ## What the commands have to do

// A SENT whose ref has been used changes nothing. Any other that's accepted is saved in full.
pub spec fn State.has_handled_sent(
  self,
  before: State,
  phone: Phone,
  waybill: Waybill,
  rejection: Rejection?,
) -> Bool {
  (rejection is none) == before.may_record(phone, waybill)
    and @differs_only_in_deliveries(before)
    and if before.has_used(phone, waybill.ref) {
      identical(self, before)
    } else {
      rejection is not none or @has_recorded(before, phone, waybill)
    }
}

// `State.rules` sees to it that every delivery has a card.
spec fn State.has_used(self, phone: Phone, ref: Ref) -> Bool {
  any supply: Supply {
    @cards.row((phone, supply)) is not none and @deliveries.row((phone, supply, ref)) is not none
  }
}

spec fn State.may_record(self, phone: Phone, waybill: Waybill) -> Bool {
  @workers.row(phone) is not none
    and every supply, _ in waybill.amounts { @cards.row((phone, supply)) is not none }
    and if @has_used(phone, waybill.ref) {
      every supply: Supply {
        if @cards.row((phone, supply)) is not none {
          match @deliveries.row((phone, supply, waybill.ref)) {
            some(saved) =>
              saved.trip == waybill.trip and waybill.amounts.get(supply) == some(saved.amount)
            none => not waybill.amounts.has(supply)
          }
        }
      }
    }
}

// Whether the deliveries are those of `before`, and a new one for each supply on the waybill.
spec fn State.has_recorded(self, before: State, phone: Phone, waybill: Waybill) -> Bool {
  every key: DeliveryKey {
    @deliveries.row(key) == before.row_after(phone, waybill, key)
  }
}

spec fn State.row_after(self, phone: Phone, waybill: Waybill, key: DeliveryKey) -> Delivery? {
  if key.0 == phone and key.2 == waybill.ref and waybill.amounts.get(key.1) is some(amount) {
    return Delivery { trip: waybill.trip, amount, written_off: 0 }
  }

  @deliveries.row(key)
}

// A WRITEOFF of a delivery that exists writes off just what's outstanding, and touches nothing
// else.
pub spec fn State.has_handled_write_off(
  self,
  before: State,
  key: DeliveryKey,
  rejection: Rejection?,
) -> Bool {
  (phone, supply, ref) = key
  if before.workers.row(phone) is none { return rejection is some(:unknown_worker) }
  if before.deliveries.row(key) is none { return rejection is some(:no_delivery) }
  rejection is none
    and @has_written_off(before, phone, supply, ref)
    and @differs_only_in_delivery(before, key)
}

// Whether all of the delivery that hadn't arrived in `before` is now written off.
spec fn State.has_written_off(self, before: State, phone: Phone, supply: Supply, ref: Ref) -> Bool {
  any entry in before.progress(phone, supply) {
    entry.ref == ref
      and @deliveries.row((phone, supply, ref)) is some(delivery)
      and keeps_delivery(entry.delivery, delivery)
      and delivery.arrived_in == entry.delivery.arrived_in
      and entry.arrived + delivery.written_off == delivery.amount
  }
}

// An ARRIVED is saved exactly when its delivery has no week yet, and could have come in this one.
// It leaves the write-off as it was, and a repeat changes nothing at all.
pub spec fn State.has_handled_arrived(
  self,
  before: State,
  key: DeliveryKey,
  week: Week,
  rejection: Rejection?,
) -> Bool {
  if before.workers.row(key.0) is none { return rejection is some(:unknown_worker) }
  original = before.deliveries.row(key) else return rejection is some(:no_delivery)
  if original.arrived_in is some(recorded) {
    return identical(self, before)
      and if recorded == week { rejection is none } else { rejection is some(:already_arrived) }
  }

  if week < original.trip.left or not before.may_have_come(key, week) {
    return rejection is some(:bad_week)
  }

  rejection is none
    and @deliveries.row(key) == some(Delivery { ..original, arrived_in: week })
    and @differs_only_in_delivery(before, key)
}

// A week with a report has to have received something, and enough. One with none has to be before
// the latest report.
spec fn State.may_have_come(self, key: DeliveryKey, week: Week) -> Bool {
  (phone, supply, ref) = key
  match @reports.row((phone, supply, week))?.figures.received {
    some(received) => received > 0 and received >= @needed_in(phone, supply, ref, week)
    none => any later: Week {
      later > week and @reports.row((phone, supply, later)) is not none
    }
  }
}

// **Deliveries.** None is ever lost or altered, and what's written off or ticked off stays so. If
// one may be added, it has a card.
pub spec fn State.keeps_deliveries_of(self, before: State, may_add: Bool) -> Bool {
  every key: DeliveryKey {
    match before.deliveries.row(key) {
      some(original) => keeps_delivery(original, @deliveries.row(key))
      none => @deliveries.row(key) is none or (may_add and @cards.row((key.0, key.1)) is not none)
    }
  }
}

// The store also checks this at every write, in `State.rules`.
fn keeps_delivery(original: Delivery, after: Delivery?) -> Bool {
  after is some(delivery)
    and delivery.trip == original.trip
    and delivery.amount == original.amount
    and delivery.written_off >= original.written_off
    and (original.arrived_in is none or delivery.arrived_in == original.arrived_in)
}

spec fn State.differs_only_in_deliveries(self, other: State) -> Bool {
  identical(self, State { ..other, deliveries: @deliveries })
}

spec fn State.differs_only_in_delivery(self, before: State, key: DeliveryKey) -> Bool {
  @differs_only_in_deliveries(before) and @deliveries.differs_only_at(before.deliveries, key)
}
