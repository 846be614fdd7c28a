// The workers, and the supplies that each of them has to report.
part of state

const max_workers = 5_000
const max_cards_per_worker = 100

pub data Worker { name: WorkerName }

// A worker has a stock card for each supply. While it's tracked, every week from the first needs a
// report.
pub data Card { first_week: Week, is_tracked: Bool }

// Adds a worker, or renames one.
pub fn State.enroll(edit self, phone: Phone, name: WorkerName) {
  if not @workers.has(phone) {
    if not names.can_exist(phone) { fail Rejection.bad_phone }
    if @workers.size() >= max_workers { fail Rejection.full }
  }

  @workers.put(phone, Worker { name })
}

pub fn State.worker(self, phone: Phone) -> Worker {
  @workers.get(phone) else fail Rejection.unknown_worker
}

pub fn State.track(edit self, phone: Phone, supply: Supply, first_week: Week) {
  _ = @worker(phone)
  if @cards.count_under(phone) >= max_cards_per_worker and not @cards.has((phone, supply)) {
    fail Rejection.full
  }

  @cards.put((phone, supply), Card { first_week, is_tracked: true })
}

pub fn State.is_tracked_before(self, phone: Phone, supply: Supply, week: Week) -> Bool {
  @cards.get((phone, supply)) is some(card) and card.is_tracked and card.first_week < week
}

pub spec fn State.needs_report(self, key: ReportKey) -> Bool {
  (phone, supply, week) = key
  @cards.row((phone, supply)) is some(card) and card.is_tracked and card.first_week <= week
}

pub fn State.stop_tracking(edit self, phone: Phone, supply: Supply) {
  @cards.put((phone, supply), Card { ..@card(phone, supply), is_tracked: false })
}

pub fn State.card(self, phone: Phone, supply: Supply) -> Card {
  _ = @worker(phone)
  @cards.get((phone, supply)) else fail Rejection.unknown_supply
}

pub fn State.all_cards(self, phone: Phone) -> List<(Supply, Card)> {
  claim every entry in result { @cards.row((phone, entry.0)) == some(entry.1) }
  claim every supply: Supply {
    if @cards.row((phone, supply)) is some(card) { result.has((supply, card)) }
  }

  rows = @cards.all().under(phone).to_list()
  prove every row in rows { row.0.0 == phone and @cards.row(row.0) == some(row.1) }
  prove every supply: Supply {
    if @cards.row((phone, supply)) is not none {
      any row in rows { row.0 == (phone, supply) }
    }
  }

  rows.map(((key, card)) => (key.1, card))
}

pub fn State.tracked_cards(self, phone: Phone) -> List<(Supply, Card)> {
  @all_cards(phone).filter(((_, card)) => card.is_tracked)
}

pub spec fn State.has_same_roster(self, other: State) -> Bool {
  identical(@workers, other.workers) and identical(@cards, other.cards)
}

pub spec fn State.differs_only_in_cards(self, other: State) -> Bool {
  identical(self, State { ..other, cards: @cards })
}
