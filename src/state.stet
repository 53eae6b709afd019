// The stored data, and the rules that every change to it has to pass.
import server/private_rows { Private, Reader }
import server/saved_state { Tx }
import server/store
import ./books { Books }
import ./clients { Client }

// Every key begins with a client's id, and that client is the row's `Private` owner.
pub type State {
  pub clients: store.Table<Text, Private<Client>, store.InMemory, ClientIndexes> = store.Table(),
  pub books: store.Table<Text, Private<Books>> = store.Table(),
}

pub State is store.Tables

pub data ClientIndexes { member: store.Index<Text> }

pub ClientIndexes is store.Indexes<Text, Private<Client>> {
  fn add_keys(edit self, _id: Text, stored: Private<Client>) {
    for member in stored.read_for_index(@member).people.keys() { @member.add(member) }
  }
}

pub const database = saved_state.Database<State>.new()

pub State is saved_state.Stored {
  keeps_members = true

  // The routes refuse these things themselves. This is for the day that one of them has a bug.
  fn rules(before: State, after: State, edit tx: Tx) {
    State { clients, books } = after  // A new table won't compile until it's listed here.

    by_owner = clients.all_changes(before.clients, (id, was, now) => {
      reader = private_rows.read_as(id)
      changed = was else now
      changed?.read(reader) is some(client) and client.has_role(tx.user_id, :owner)
    })

    tx.guard_rule("only an owner changes a client", by_owner)

    by_staff = books.all_changes(before.books, (id, _, _) => {
      after.employs(private_rows.read_as(id), tx.user_id)
    })

    tx.guard_rule("only a client's people change its books", by_staff)

    books_only_grow = books.all_changes(before.books, (id, was, now) => {
      reader = private_rows.read_as(id)
      now?.read(reader) is some(later) and later.extends(was?.read(reader) else Books {})
    })

    tx.guard_rule("definitions are kept, and closed periods stay closed", books_only_grow)
  }
}

fn State.employs(self, reader: Reader, member: Str) -> Bool {
  @clients.get(reader.owner) is some(stored) and stored.read(reader)?.people.has(member) == true
}
