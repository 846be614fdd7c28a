// The lists that a coordinator reads. Each line ends with the worker's name, which may have spaces.
import ./names { Phone }
import ./state { State }

pub type Listing = | roster

// Returns one worker's part of a list.
pub fn lines(state: State, listing: Listing, phone: Phone) -> List<Text> {
  name = state.worker(phone).name
  entries = match listing {
    :roster => [roster_entry(state, phone)]
  }

  entries.map(entry => "{phone} {entry} name={name}")
}

fn roster_entry(state: State, phone: Phone) -> Text {
  supplies = state.tracked_cards(phone).map(((supply, card)) => "{supply}:{card.first_week}")
  "supplies={supplies.join(",")}"
}
