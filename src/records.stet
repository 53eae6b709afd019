// Reads and writes the rows of a viewer's client.
import server/private_rows { Private }
import ./access { Viewer }
import ./books { Books, check_room }
import ./journal { Ledger, Movements, Posted }
import ./state { State }

const max_entries_per_period = 1_000_000

pub fn books(state: State, viewer: Viewer) -> Books {
  viewer.open(state.books.get(viewer.client_id()) else panic("a client is created with its books"))
}

pub fn save_books(edit state: State, viewer: Viewer, take changed: Books) {
  state.books.put(viewer.client_id(), Private(viewer.client_id(), changed))
}

fn movements(state: State, viewer: Viewer, period: Size) -> Movements {
  stored = state.movements.get((viewer.client_id(), period)) else return Movements {}
  viewer.open(stored)
}

pub fn ledger(state: State, viewer: Viewer, defined: Books) -> Ledger {
  Ledger {
    periods: List.filled_by(defined.periods.size, period => movements(state, viewer, period)),
  }
}

// Adds an entry to the journal, and to its period's movements. Every entry comes through here.
pub fn post(edit state: State, viewer: Viewer, defined: Books, id: Str, posted: Posted) {
  client = viewer.client_id()
  postings = posted.entry.postings(defined)
  period = postings[0].period
  check_room(state.entries.count_under((client, period)), max_entries_per_period)

  var moved = movements(state, viewer, period)
  for posting in postings { moved.add(posting.account, posting.change) }
  state.movements.put((client, period), Private(client, moved))
  state.entries.insert((client, period, id), Private(client, posted))
}
