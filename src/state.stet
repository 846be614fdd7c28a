// The stored data, and the rules that every change to it has to follow.
import server/saved_state
import server/store
import ./arrivals { Intake, Progress }
import ./deliveries { Delivery, Waybill }
import ./figures { Figures, Tally }
import ./names { Phone, Ref, Supply, WorkerName }
import ./rejection { Rejection }
import ./weeks { Week }

const max_workers = 5_000
const max_cards_per_worker = 100

pub data Worker { name: WorkerName }

// A worker has a stock card for each supply. While it's tracked, a report is due for every week
// from the first.
pub data Card { first_week: Week, is_tracked: Bool }

pub type ReportKey = (Phone, Supply, Week)

// No verdict is stored with a report. It's worked out on each read, so it can't go stale when the
// week before changes.
pub data Report { figures: Figures, sent: Moment }

pub type DeliveryKey = (Phone, Supply, Ref)

pub type State {
  pub readonly workers: store.Table<Phone, Worker> = store.Table(),
  pub readonly cards: store.Table<(Phone, Supply), Card> = store.Table(),
  pub readonly reports: store.Table<ReportKey, Report> = store.Table(),

  // What a flagged report looked like when the coordinator phoned about it, until that changes.
  pub readonly calls_made: store.Table<ReportKey, Tally> = store.Table(),

  pub readonly deliveries: store.Table<DeliveryKey, Delivery> = store.Table(),
}

pub State is store.Tables

pub const database = saved_state.Database<State>.new()

pub fn State.new() -> State { State {} }

pub State is saved_state.Stored {
  fn rules(before: State, after: State, edit tx: saved_state.Tx) {
    only_corrected =
      after.reports.all_changes(before.reports, (_, earlier, later) => may_become(earlier, later))
    kept_reports = tx.keeps_rule("a report is only ever replaced by a later one", only_corrected)
    proved require kept_reports

    // The lists reach a report through its worker and its card, so without them it would be lost.
    none_removed = after.workers.all_changes(before.workers, (_, _, later) => later is not none)
      and after.cards.all_changes(before.cards, (_, _, later) => later is not none)
    kept_roster = tx.keeps_rule("a worker or a card is never removed", none_removed)
    proved require kept_roster

    has_owners = after.cards.all_changes(
      before.cards,
      (key, earlier, _) => earlier is not none or after.workers.has(key.0),
    )
      and after.reports.all_changes(
        before.reports,
        (key, earlier, _) => earlier is not none or after.cards.has((key.0, key.1)),
      )
    kept_owners = tx.keeps_rule("a new card has a worker, and a new report has a card", has_owners)
    proved require kept_owners

    // The lists, and the search for a ref that's in use, reach a delivery through its card.
    deliveries_stay = after.deliveries.all_changes(before.deliveries, (key, earlier, later) => {
      if earlier is some(original) {
        keeps_delivery(original, later)
      } else {
        after.cards.has((key.0, key.1))
      }
    })

    kept_deliveries =
      tx.keeps_rule("a delivery has a card, and nothing in it is taken back", deliveries_stay)
    proved require kept_deliveries
  }
}

fn may_become(before: Report?, after: Report?) -> Bool {
  original = before else return true
  after is some(report) and (report == original or report.sent > original.sent)
}

pub fn keeps_delivery(original: Delivery, after: Delivery?) -> Bool {
  after is some(delivery)
    and delivery.trip == original.trip
    and delivery.amount == original.amount
    and delivery.written_off >= original.written_off
    and (original.arrived_in is none or delivery.arrived_in == original.arrived_in)
}

pub spec fn State.has_same_roster(self, other: State) -> Bool {
  identical(@workers, other.workers) and identical(@cards, other.cards)
}

pub spec fn State.differs_only_in_cards(self, other: State) -> Bool {
  identical(self, State { ..other, cards: @cards })
}

pub spec fn State.differs_only_in_deliveries(self, other: State) -> Bool {
  identical(self, State { ..other, deliveries: @deliveries })
}

// ## The roster

// Adds a worker, or renames one.
pub fn State.enroll(edit self, phone: Phone, name: WorkerName) {
  if not @workers.has(phone) {
    if not names.can_exist(phone) { fail Rejection.bad_phone }
    if @workers.size() >= max_workers { fail Rejection.full }
  }

  @workers.put(phone, Worker { name })
}

pub fn State.worker(self, phone: Phone) -> Worker {
  @workers.get(phone) else fail Rejection.unknown_worker
}

pub fn State.track(edit self, phone: Phone, supply: Supply, first_week: Week) {
  _ = @worker(phone)
  if @cards.count_under(phone) >= max_cards_per_worker and not @cards.has((phone, supply)) {
    fail Rejection.full
  }

  @cards.put((phone, supply), Card { first_week, is_tracked: true })
}

pub fn State.is_tracked_before(self, phone: Phone, supply: Supply, week: Week) -> Bool {
  @cards.get((phone, supply)) is some(card) and card.is_tracked and card.first_week < week
}

pub fn State.is_stopped(self, phone: Phone, supply: Supply) -> Bool {
  @cards.get((phone, supply)) is some(card) and not card.is_tracked
}

pub spec fn State.is_due(self, key: ReportKey) -> Bool {
  (phone, supply, week) = key
  @cards.row((phone, supply)) is some(card) and card.is_tracked and card.first_week <= week
}

pub fn State.stop_tracking(edit self, phone: Phone, supply: Supply) {
  @cards.put((phone, supply), Card { ..@card(phone, supply), is_tracked: false })
}

pub fn State.card(self, phone: Phone, supply: Supply) -> Card {
  _ = @worker(phone)
  @cards.get((phone, supply)) else fail Rejection.unknown_supply
}

pub fn State.all_cards(self, phone: Phone) -> List<(Supply, Card)> {
  claim every entry in result { @cards.row((phone, entry.0)) == some(entry.1) }
  claim every supply: Supply {
    if @cards.row((phone, supply)) is some(card) { result.has((supply, card)) }
  }

  rows = @cards.all().under(phone).to_list()
  prove every row in rows { row.0.0 == phone and @cards.row(row.0) == some(row.1) }
  prove every supply: Supply {
    if @cards.row((phone, supply)) is not none {
      any row in rows { row.0 == (phone, supply) }
    }
  }

  rows.map(((key, card)) => (key.1, card))
}

pub fn State.tracked_cards(self, phone: Phone) -> List<(Supply, Card)> {
  @all_cards(phone).filter(((_, card)) => card.is_tracked)
}

// ## Reports

pub type Filing =
  | saved                      // The report now has these figures.
  | already_reported(Figures)  // It keeps these other figures, since the text isn't a correction.
  | outdated(Figures)          // It keeps these other figures, which were sent no earlier.
  | not_tracked
  | before_first_week(Week)

// The gateway may deliver texts twice, or out of order. So corrections go by when they were sent,
// and one that arrives ahead of its original stands in for it.
pub fn State.file(edit self, key: ReportKey, report: Report, is_correction: Bool) -> Filing {
  // A report that's said to be saved has the figures that were sent, and no other is touched.
  claim if result is :saved { @reports.row(key)?.figures == some(report.figures) }
  claim if result is not :saved { identical(self, old self) }
  claim @has_same_roster(old self) and @reports.differs_only_at(old @reports, key)
  claim @keeps_calls_of(old self) and identical(@deliveries, old @deliveries)

  // **Corrections.** A later correction always replaces a report, and nothing else does.
  claim if (old @reports).row(key) is some(original) {
    if is_correction and report.sent > original.sent {
      result is :saved and @reports.row(key) == some(report)
    } else {
      @reports.row(key) == some(original)
    }
  }

  // A week's first report is saved exactly when it's due.
  claim if (old @reports).row(key) is none { (result is :saved) == @is_due(key) }

  if @reports.get(key) is some(original) {
    if is_correction and report.sent > original.sent {
      @save(key, report)
      return :saved
    }

    if report.figures == original.figures { return :saved }
    return if is_correction {
      :outdated(original.figures)
    } else {
      :already_reported(original.figures)
    }
  }

  (phone, supply, week) = key
  card = @cards.get((phone, supply)) else return :not_tracked
  if not card.is_tracked { return :not_tracked }
  if week < card.first_week { return :before_first_week(card.first_week) }
  @save(key, report)
  :saved
}

// A call was about the figures and the opening stock of its day, so a change to either ends it.
fn State.save(edit self, key: ReportKey, report: Report) {
  (phone, supply, week) = key
  earlier = @reports.get(key)?.figures
  if earlier != some(report.figures) { @calls_made.remove(key) }
  if earlier?.remaining != some(report.figures.remaining) {
    @calls_made.remove((phone, supply, week + 1))
  }

  @reports.put(key, report)
}

// Returns none if that week has no report.
pub fn State.tally(self, phone: Phone, supply: Supply, week: Week) -> Tally? {
  // **Opening stock.** A week opens with what the week before now says was left.
  claim result?.figures == @reports.row((phone, supply, week))?.figures
  claim if result is some(tally) {
    match @reports.row((phone, supply, week - 1)) {
      some(earlier) => tally.opening == some(earlier.figures.remaining)
      none => tally.opening is none
    }
  }

  report = try @reports.get((phone, supply, week))
  opening = @reports.get((phone, supply, week - 1))?.figures.remaining
  Tally { opening, figures: report.figures }
}

// The same, for claims. Its week is a plain number, so that the next one can't overflow.
pub spec fn State.tally_due(self, phone: Phone, supply: Supply, week: Int) -> Tally? {
  figures = try @figures_in(phone, supply, week)
  Tally { opening: @figures_in(phone, supply, week - 1)?.remaining, figures }
}

spec fn State.figures_in(self, phone: Phone, supply: Supply, week: Int) -> Figures? {
  if not (Int.min_value() <= week <= Int.max_value()) { return none }
  @reports.row((phone, supply, Week(week)))?.figures
}

// Returns the weeks that a card has reports for, oldest first.
pub fn State.reported_weeks(self, phone: Phone, supply: Supply) -> List<Week> {
  claim every week: Week {
    result.has(week) == (@reports.row((phone, supply, week)) is not none)
  }

  claim every j in 0..result.size {
    every i in 0..j { result[i] < result[j] }
  }

  keys = @reports.keys_in(:under((phone, supply)))
  prove every key in keys { key.0 == phone and key.1 == supply }
  prove every week: Week {
    if @reports.row((phone, supply, week)) is not none { keys.has((phone, supply, week)) }
  }

  keys.map(key => key.2)
}

pub spec fn State.figures_newest_first(self, phone: Phone, supply: Supply) -> [Figures] {
  spec reported = @reported_weeks(phone, supply)
  claim result.size == reported.size
  claim every i, figures in result {
    some(figures) == @reports.row((phone, supply, reported[reported.size - 1 - i]))?.figures
  }

  @reported_weeks(phone, supply)
    .filter_map(week => @reports.row((phone, supply, week))?.figures)
    .reversed()
}

// ## Phone calls

pub type Call = not_needed | needed | made

// A report as it now stands.
pub data Standing { week: Week, tally: Tally, call: Call }

pub fn State.standing(self, phone: Phone, supply: Supply, week: Week) -> Standing? {
  claim result?.tally == @tally(phone, supply, week)

  // **Calls.** A flagged report needs one, unless one was made about exactly these figures.
  claim if result is some(standing) {
    (standing.call is :needed)
      == (standing.tally.is_flagged()
        and @calls_made.row((phone, supply, week)) != some(standing.tally))
  }

  tally = try @tally(phone, supply, week)
  if not tally.is_flagged() { return Standing { week, tally, call: :not_needed } }
  was_called = @calls_made.get((phone, supply, week)) == some(tally)
  Standing { week, tally, call: if was_called { :made } else { :needed } }
}

// Whether `report` is how that week stands now.
pub spec fn State.is_standing(self, phone: Phone, supply: Supply, report: Standing) -> Bool {
  some(report.tally) == @tally_due(phone, supply, Int(report.week))
    and (report.call is :needed)
      == (report.tally.is_flagged()
        and @calls_made.row((phone, supply, report.week)) != some(report.tally))
}

// Whether a week has the same figures and the same opening stock in both.
pub spec fn State.stands_as_in(self, other: State, key: ReportKey) -> Bool {
  (phone, supply, week) = key
  @figures_in(phone, supply, Int(week)) == other.figures_in(phone, supply, Int(week))
    and @figures_in(phone, supply, Int(week) - 1)?.remaining
      == other.figures_in(phone, supply, Int(week) - 1)?.remaining
}

// Whether the calls are those of `before`, less the ones whose reports stand differently.
pub spec fn State.keeps_calls_of(self, before: State) -> Bool {
  every key: ReportKey {
    @calls_made.row(key)
      == if @stands_as_in(before, key) { before.calls_made.row(key) } else { none }
  }
}

// Returns a card's reports, oldest first.
pub fn State.history(self, phone: Phone, supply: Supply) -> List<Standing> {
  spec reported = @reported_weeks(phone, supply)
  claim result.size == reported.size
  claim every i, week in reported { result[i].week == week }
  claim every report in result { @is_standing(phone, supply, report) }
  claim every week: Week {
    if @reports.row((phone, supply, week)) is not none {
      any report in result { report.week == week }
    }
  }

  @reported_weeks(phone, supply).map(week => {
    @standing(phone, supply, week) else panic("the report was just found")
  })
}

pub fn State.record_call(edit self, phone: Phone, supply: Supply, week: Week) -> Standing {
  // A call is recorded for that report as it now stands, and for no other.
  claim if succeeds {
    @calls_made.row((phone, supply, week)) == @tally_due(phone, supply, Int(week))
  }

  claim @calls_made.differs_only_at(old @calls_made, (phone, supply, week))

  _ = @card(phone, supply)
  tally = @tally(phone, supply, week) else fail Rejection.no_report
  if not tally.is_flagged() { fail Rejection.not_flagged }
  @calls_made.put((phone, supply, week), tally)
  Standing { week, tally, call: :made }
}

// ## Deliveries

// A repeat saves nothing, so it can't undo a write-off.
pub fn State.record_waybill(edit self, phone: Phone, waybill: Waybill) {
  claim @differs_only_in_deliveries(old self)
  claim if fails or (old self).has_used(phone, waybill.ref) { identical(self, old self) }
  claim if succeeds and not (old self).has_used(phone, waybill.ref) {
    @has_recorded(old self, phone, waybill)
  }

  // It's accepted exactly when its worker and supplies are known, and its ref is new or a repeat.
  claim succeeds == (old self).may_record(phone, waybill)

  _ = @worker(phone)
  for supply, _ in waybill.amounts { _ = @card(phone, supply) }

  cards = @all_cards(phone)
  if cards.any(((supply, _)) => @deliveries.has((phone, supply, waybill.ref))) {
    if cards.all(((supply, _)) => @agrees_with(phone, supply, waybill)) { return }
    fail Rejection.ref_used
  }

  for supply, amount in waybill.amounts {
    invariant every key: DeliveryKey {
      @deliveries.row(key)
        == if _rest.has(key.1) {
          (old @deliveries).row(key)
        } else {
          (old self).row_after(phone, waybill, key)
        }
    }

    @deliveries.put((phone, supply, waybill.ref), Delivery {
      trip: waybill.trip,
      amount,
      written_off: 0,
    })
  }
}

// Whether the waybill says the same of this supply as what's saved under its ref.
fn State.agrees_with(self, phone: Phone, supply: Supply, waybill: Waybill) -> Bool {
  saved = @deliveries.get((phone, supply, waybill.ref)) else return not waybill.amounts.has(supply)
  saved.trip == waybill.trip and waybill.amounts.get(supply) == some(saved.amount)
}

// `State.rules` sees to it that every delivery has a card.
pub spec fn State.has_used(self, phone: Phone, ref: Ref) -> Bool {
  any supply: Supply {
    @cards.row((phone, supply)) is not none and @deliveries.row((phone, supply, ref)) is not none
  }
}

pub spec fn State.may_record(self, phone: Phone, waybill: Waybill) -> Bool {
  @workers.row(phone) is not none
    and every supply, _ in waybill.amounts { @cards.row((phone, supply)) is not none }
    and if @has_used(phone, waybill.ref) {
      every supply: Supply {
        if @cards.row((phone, supply)) is not none {
          match @deliveries.row((phone, supply, waybill.ref)) {
            some(saved) =>
              saved.trip == waybill.trip and waybill.amounts.get(supply) == some(saved.amount)
            none => not waybill.amounts.has(supply)
          }
        }
      }
    }
}

// Whether the deliveries are those of `before`, and a new one for each supply on the waybill.
pub spec fn State.has_recorded(self, before: State, phone: Phone, waybill: Waybill) -> Bool {
  every key: DeliveryKey {
    @deliveries.row(key) == before.row_after(phone, waybill, key)
  }
}

spec fn State.row_after(self, phone: Phone, waybill: Waybill, key: DeliveryKey) -> Delivery? {
  if key.0 == phone and key.2 == waybill.ref and waybill.amounts.get(key.1) is some(amount) {
    return Delivery { trip: waybill.trip, amount, written_off: 0 }
  }

  @deliveries.row(key)
}

pub fn State.write_off(edit self, phone: Phone, supply: Supply, ref: Ref) {
  claim @differs_only_in_deliveries(old self)
  claim @deliveries.differs_only_at(old @deliveries, (phone, supply, ref))
  claim if fails { identical(self, old self) }
  claim succeeds
    == (@workers.row(phone) is not none and (old @deliveries).row((phone, supply, ref)) is not none)

  claim if succeeds { @has_written_off(old self, phone, supply, ref) }

  _ = @worker(phone)
  entries = @progress(phone, supply)
  entry = entries.first_where(other => other.ref == ref) else fail Rejection.no_delivery
  written_off = entry.delivery.written_off + entry.outstanding()
  @deliveries.put((phone, supply, ref), Delivery { ..entry.delivery, written_off })
}

// Whether all of the delivery that hadn't arrived in `before` is now written off.
pub spec fn State.has_written_off(
  self,
  before: State,
  phone: Phone,
  supply: Supply,
  ref: Ref,
) -> Bool {
  any entry in before.progress(phone, supply) {
    entry.ref == ref
      and @deliveries.row((phone, supply, ref)) is some(delivery)
      and keeps_delivery(entry.delivery, delivery)
      and delivery.arrived_in == entry.delivery.arrived_in
      and entry.arrived + delivery.written_off == delivery.amount
  }
}

// A repeat is accepted whatever has been reported since.
pub fn State.tick_off(edit self, phone: Phone, supply: Supply, ref: Ref, week: Week) {
  _ = @worker(phone)
  delivery = @deliveries.get((phone, supply, ref)) else fail Rejection.no_delivery
  if delivery.arrived_in is some(recorded) {
    if recorded == week { return }
    fail Rejection.already_arrived
  }

  if week < delivery.trip.left or not @has_room_for(phone, supply, ref, week) {
    fail Rejection.bad_week
  }

  @deliveries.put((phone, supply, ref), Delivery { ..delivery, arrived_in: week })
}

// Whether a card's reports allow that this delivery came in this week. Either the week's receipts
// cover it, or the week was skipped.
fn State.has_room_for(self, phone: Phone, supply: Supply, ref: Ref, week: Week) -> Bool {
  if @reports.get((phone, supply, week))?.figures.received is some(received) {
    return received > 0 and received >= @needed_in(phone, supply, ref, week)
  }

  @reported_weeks(phone, supply).last() is some(latest) and week < latest
}

pub fn State.needed_in(self, phone: Phone, supply: Supply, ref: Ref, week: Week) -> Int {
  arrivals.needed_in(week, ref, @sent(phone, supply), @intakes(phone, supply))
}

// Returns a card's deliveries as they now stand, in order of due week and then of ref.
pub fn State.progress(self, phone: Phone, supply: Supply) -> List<Progress> {
  // It has each of the card's deliveries once, and no other.
  claim every entry in result {
    @deliveries.row((phone, supply, entry.ref)) == some(entry.delivery)
  }

  claim every ref: Ref {
    if @deliveries.row((phone, supply, ref)) is not none {
      any entry in result { entry.ref == ref }
    }
  }

  claim arrivals.is_in_order(result) and arrivals.has_no_repeats(result.map(entry => entry.ref))

  // They're filled from all of its reports, as those now stand.
  claim result == arrivals.allocate(@sent(phone, supply), @intakes(phone, supply))
  claim arrivals.total_arrived(result)
    <= arrivals.total_received(@intakes(phone, supply)) + arrivals.total_ticked_off(result)

  // One that's ticked off is done.
  claim every entry in result {
    entry.delivery.arrived_in is none or entry.outstanding() == 0
  }

  sent = @sent(phone, supply)
  if sent.is_empty() { return [] }
  arrivals.allocate(sent, @intakes(phone, supply))
}

fn State.sent(self, phone: Phone, supply: Supply) -> List<(Ref, Delivery)> {
  claim every item in result { @deliveries.row((phone, supply, item.0)) == some(item.1) }
  claim every ref: Ref {
    if @deliveries.row((phone, supply, ref)) is some(delivery) { result.has((ref, delivery)) }
  }

  claim arrivals.has_no_repeats(result.map(item => item.0))

  rows = @deliveries.all().under((phone, supply)).to_list()
  prove every row in rows {
    row.0.0 == phone and row.0.1 == supply and @deliveries.row(row.0) == some(row.1)
  }

  prove every ref: Ref {
    if @deliveries.row((phone, supply, ref)) is not none {
      any row in rows { row.0 == (phone, supply, ref) }
    }
  }

  rows.map(((key, delivery)) => (key.2, delivery))
}

// Returns what each of a card's reports says was received, oldest first.
fn State.intakes(self, phone: Phone, supply: Supply) -> List<Intake> {
  claim every intake in result {
    @reports.row((phone, supply, intake.week))?.figures.received == some(intake.received)
  }

  claim every week: Week {
    if @reports.row((phone, supply, week)) is not none {
      any intake in result { intake.week == week }
    }
  }

  claim every j in 0..result.size {
    every i in 0..j { result[i].week < result[j].week }
  }

  rows = @reports.all().under((phone, supply)).to_list()
  prove every row in rows {
    row.0.0 == phone and row.0.1 == supply and @reports.row(row.0) == some(row.1)
  }

  prove every week: Week {
    if @reports.row((phone, supply, week)) is not none {
      any row in rows { row.0 == (phone, supply, week) }
    }
  }

  rows.map(((key, report)) => Intake { week: key.2, received: report.figures.received })
}
