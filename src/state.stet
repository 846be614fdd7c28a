// The stored data, and the rules that every change to it has to follow.
import server/saved_state
import server/store
import ./names { Phone, WorkerName }
import ./rejection { Rejection }

const max_workers = 5_000

pub data Worker { name: WorkerName }

pub type State { pub readonly workers: store.Table<Phone, Worker> = store.Table() }

pub State is store.Tables

pub const database = saved_state.Database<State>.new()

pub State is saved_state.Stored {
  fn rules(_before: State, _after: State, edit _tx: saved_state.Tx) {}
}

// ## The roster

// Adds a worker, or renames one.
pub fn State.enroll(edit self, phone: Phone, name: WorkerName) {
  if @workers.size() >= max_workers and not @workers.has(phone) { fail Rejection.full }
  @workers.put(phone, Worker { name })
}
