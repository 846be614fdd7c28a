// The workers, and the supplies that each of them has to report.
part of state

const max_workers = 5_000
const max_cards_per_worker = 100

pub data Worker { name: WorkerName }

// A worker has a stock card for each supply. While it's tracked, every week from the first needs a
// report.
pub data Card { first_week: Week, is_tracked: Bool }

// ## The commands

// Adds a worker, or renames one.
pub fn State.enroll(edit self, phone: Phone, name: WorkerName) {
  if not @workers.has(phone) {
    if not names.can_exist(phone) { fail Rejection.bad_phone }
    if @workers.size() >= max_workers { fail Rejection.full }
  }

  @workers.put(phone, Worker { name })
}

pub fn State.track_all(edit self, phone: Phone, first_week: Week, supplies: [Supply]) {
  claim @differs_only_in_cards(old self)
  claim if succeeds { @has_tracked(old self, phone, first_week, supplies) }

  if supplies.any(supply => @is_tracked_before(phone, supply, first_week)) {
    fail Rejection.already_tracked
  }

  for supply in supplies { @track(phone, supply, first_week) }
}

fn State.is_tracked_before(self, phone: Phone, supply: Supply, week: Week) -> Bool {
  @cards.get((phone, supply)) is some(card) and card.is_tracked and card.first_week < week
}

fn State.track(edit self, phone: Phone, supply: Supply, first_week: Week) {
  _ = @worker(phone)
  if @cards.count_under(phone) >= max_cards_per_worker and not @cards.has((phone, supply)) {
    fail Rejection.full
  }

  @cards.put((phone, supply), Card { first_week, is_tracked: true })
}

pub fn State.stop_all(edit self, phone: Phone, supplies: [Supply]) {
  claim @differs_only_in_cards(old self)
  claim if succeeds { @has_stopped(old self, phone, supplies) }

  for supply in supplies { @stop_tracking(phone, supply) }
}

fn State.stop_tracking(edit self, phone: Phone, supply: Supply) {
  @cards.put((phone, supply), Card { ..@card(phone, supply), is_tracked: false })
}

// ## Looking up workers and cards

pub fn State.worker(self, phone: Phone) -> Worker {
  @workers.get(phone) else fail Rejection.unknown_worker
}

pub fn State.card(self, phone: Phone, supply: Supply) -> Card {
  _ = @worker(phone)
  @cards.get((phone, supply)) else fail Rejection.unknown_supply
}

pub fn State.all_cards(self, phone: Phone) -> List<(Supply, Card)> {
  claim every entry in result { @cards.row((phone, entry.0)) == some(entry.1) }
  claim every supply: Supply {
    if @cards.row((phone, supply)) is some(card) { result.has((supply, card)) }
  }

  rows = @cards.all().under(phone).to_list()
  prove every row in rows { row.0.0 == phone and @cards.row(row.0) == some(row.1) }
  prove every supply: Supply {
    if @cards.row((phone, supply)) is not none {
      any row in rows { row.0 == (phone, supply) }
    }
  }

  rows.map(((key, card)) => (key.1, card))
}

pub fn State.tracked_cards(self, phone: Phone) -> List<(Supply, Card)> {
  @all_cards(phone).filter(((_, card)) => card.is_tracked)
}

// ## What the commands have to do

// A saved worker can always be renamed, and a new one gets bad_phone exactly when their number
// can't exist. No other worker changes, and no card does.
pub spec fn State.has_handled_enroll(
  self,
  before: State,
  phone: Phone,
  name: WorkerName,
  rejection: Rejection?,
) -> Bool {
  spec is_right_answer = if before.workers.row(phone) is none {
    (rejection is some(:bad_phone)) == not names.can_exist(phone)
  } else {
    rejection is none
  }

  is_right_answer
    and if rejection is none {
      @workers.row(phone) == some(Worker { name })
        and @workers.differs_only_at(before.workers, phone)
        and identical(@cards, before.cards)
    }
}

// TRACK gets already_tracked exactly when one of its supplies is tracked from an earlier week.
pub spec fn State.has_handled_track(
  self,
  before: State,
  phone: Phone,
  first_week: Week,
  supplies: [Supply],
  rejection: Rejection?,
) -> Bool {
  spec is_too_late = any supply in supplies {
    before.cards.row((phone, supply)) is some(card)
      and card.is_tracked
      and card.first_week < first_week
  }

  (rejection is some(:already_tracked)) == is_too_late
    and if rejection is none {
      @differs_only_in_cards(before) and @has_tracked(before, phone, first_week, supplies)
    }
}

spec fn State.has_tracked(
  self,
  before: State,
  phone: Phone,
  first_week: Week,
  supplies: [Supply],
) -> Bool {
  every key: (Phone, Supply) {
    if key.0 == phone and supplies.has(key.1) {
      before.workers.row(phone) is not none
        and @cards.row(key) == some(Card { first_week, is_tracked: true })
    } else {
      @cards.row(key) == before.cards.row(key)
    }
  }
}

pub spec fn State.has_handled_stop(
  self,
  before: State,
  phone: Phone,
  supplies: [Supply],
  rejection: Rejection?,
) -> Bool {
  if rejection is none {
    @differs_only_in_cards(before) and @has_stopped(before, phone, supplies)
  }
}

spec fn State.has_stopped(self, before: State, phone: Phone, supplies: [Supply]) -> Bool {
  every key: (Phone, Supply) {
    if key.0 == phone and supplies.has(key.1) {
      before.cards.row(key) is some(card)
        and @cards.row(key) == some(Card { ..card, is_tracked: false })
    } else {
      @cards.row(key) == before.cards.row(key)
    }
  }
}

// **New workers.** No command adds one whose number can't exist.
pub spec fn State.adds_only_real_numbers(self, before: State) -> Bool {
  every phone: Phone {
    if before.workers.row(phone) is none and @workers.row(phone) is not none {
      names.can_exist(phone)
    }
  }
}

// **Weeks that need a report** go on needing one until a STOP. So each stays on MISSING while it
// has no report, and its report is saved.
pub spec fn State.needs_all_reports_of(self, before: State) -> Bool {
  every key: ReportKey {
    if before.needs_report(key) { @needs_report(key) }
  }
}

pub spec fn State.needs_report(self, key: ReportKey) -> Bool {
  (phone, supply, week) = key
  @cards.row((phone, supply)) is some(card) and card.is_tracked and card.first_week <= week
}

pub spec fn State.has_same_roster(self, other: State) -> Bool {
  identical(@workers, other.workers) and identical(@cards, other.cards)
}

pub spec fn State.differs_only_in_cards(self, other: State) -> Bool {
  identical(self, State { ..other, cards: @cards })
}
