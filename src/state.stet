// The stored data, and the rules that every change to it has to follow.
import server/saved_state
import server/store
import ./names { Phone, Supply, WorkerName }
import ./rejection { Rejection }
import ./weeks { Week }

const max_workers = 5_000
const max_cards_per_worker = 100

pub data Worker { name: WorkerName }

// A worker has a stock card for each supply. While it's tracked, a report is due for every week
// from the first.
pub data Card { first_week: Week, is_tracked: Bool }

pub type State {
  pub readonly workers: store.Table<Phone, Worker> = store.Table(),
  cards: store.Table<(Phone, Supply), Card> = store.Table(),
}

pub State is store.Tables

pub const database = saved_state.Database<State>.new()

pub fn State.new() -> State { State {} }

pub State is saved_state.Stored {
  fn rules(_before: State, _after: State, edit _tx: saved_state.Tx) {}
}

// ## The roster

// Adds a worker, or renames one.
pub fn State.enroll(edit self, phone: Phone, name: WorkerName) {
  if @workers.size() >= max_workers and not @workers.has(phone) { fail Rejection.full }
  @workers.put(phone, Worker { name })
}

pub fn State.worker(self, phone: Phone) -> Worker {
  @workers.get(phone) else fail Rejection.unknown_worker
}

pub fn State.track(edit self, phone: Phone, supply: Supply, first_week: Week) {
  _ = @worker(phone)
  if @cards.count_under(phone) >= max_cards_per_worker and not @cards.has((phone, supply)) {
    fail Rejection.full
  }

  @cards.put((phone, supply), Card { first_week, is_tracked: true })
}

pub fn State.stop_tracking(edit self, phone: Phone, supply: Supply) {
  @cards.put((phone, supply), Card { ..@card(phone, supply), is_tracked: false })
}

pub fn State.card(self, phone: Phone, supply: Supply) -> Card {
  _ = @worker(phone)
  @cards.get((phone, supply)) else fail Rejection.unknown_supply
}

pub fn State.all_cards(self, phone: Phone) -> List<(Supply, Card)> {
  @cards.all().under(phone).map(row => (row.key().1, row.value()))
}

pub fn State.tracked_cards(self, phone: Phone) -> List<(Supply, Card)> {
  @all_cards(phone).filter(((_, card)) => card.is_tracked)
}
