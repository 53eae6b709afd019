// The stored data, and the rules that every change to it has to pass.
import server/private_rows { Private }
import server/saved_state { Tx }
import server/store
import ./clients { Client }

// Every key begins with a client's id, and that client is the row's `Private` owner.
pub type State {
  pub clients: store.Table<Text, Private<Client>, store.InMemory, ClientIndexes> = store.Table(),
}

pub State is store.Tables

pub data ClientIndexes { member: store.Index<Text> }

pub ClientIndexes is store.Indexes<Text, Private<Client>> {
  fn add_keys(edit self, _id: Text, stored: Private<Client>) {
    for member in stored.read_for_index(@member).people.keys() { @member.add(member) }
  }
}

pub const database = saved_state.Database<State>.new()

pub State is saved_state.Stored {
  keeps_members = true

  // The routes refuse these things themselves. This is for the day that one of them has a bug.
  fn rules(before: State, after: State, edit tx: Tx) {
    State { clients } = after  // A new table won't compile until it's listed here.

    by_owner = clients.all_changes(before.clients, (id, was, now) => {
      reader = private_rows.read_as(id)
      changed = was else now
      changed?.read(reader) is some(client) and client.has_role(tx.user_id, :owner)
    })

    tx.guard_rule("only an owner changes a client", by_owner)
  }
}
