// Reads and writes the rows of a viewer's client.
import server/private_rows { Private }
import ./access { Viewer }
import ./books { Books }
import ./state { State }

pub fn books(state: State, viewer: Viewer) -> Books {
  viewer.open(state.books.get(viewer.client_id()) else panic("a client is created with its books"))
}

pub fn save_books(edit state: State, viewer: Viewer, take changed: Books) {
  state.books.put(viewer.client_id(), Private(viewer.client_id(), changed))
}
