// The stored data. rules.stet has the rules that every change to it has to pass.
import server/private_rows { Private }
import server/saved_state { Tx }
import server/store
import ./books { Books }
import ./clients { Client }
import ./corrections { Correction }
import ./journal { Movements, Posted }
import ./reports { Version }
import ./rules as checks

pub type Key = (Text, Text)
pub type Corrections = store.Table<Key, Private<Correction>, store.InMemory, CorrectionIndexes>

// Every key begins with a client's id, and that client is the row's `Private` owner.
pub type State {
  pub clients: store.Table<Text, Private<Client>, store.InMemory, ClientIndexes> = store.Table(),
  pub books: store.Table<Text, Private<Books>> = store.Table(),
  pub corrections: Corrections = store.Table(),

  // These are keyed next by a period's position.
  pub entries: store.Table<(Text, Int, Text), Private<Posted>> = store.Table(),
  pub movements: store.Table<(Text, Int), Private<Movements>> = store.Table(),

  // These are keyed next by a period's position and a report's, and then by a version's number.
  pub filings: store.Table<(Text, Int, Int), Private<Version>> = store.Table(),
  pub superseded: store.Table<(Text, Int, Int, Int), Private<Version>> = store.Table(),
}

pub State is store.Tables

pub data ClientIndexes { member: store.Index<Text> }

pub ClientIndexes is store.Indexes<Text, Private<Client>> {
  fn add_keys(edit self, _id: Text, stored: Private<Client>) {
    for member in stored.read_for_index(@member).people.keys() { @member.add(member) }
  }
}

// `unclosed` finds a client's passes whose end hasn't been recorded.
pub data CorrectionIndexes { unclosed: store.Index<Text>, expires: store.Due }

pub CorrectionIndexes is store.Indexes<Key, Private<Correction>> {
  fn add_keys(edit self, key: Key, stored: Private<Correction>) {
    claim if stored.read_for_index(old @unclosed).status is :issued(grant)
        and grant.pass.closure is none {
      @unclosed.has(key.0)
    }

    if stored.read_for_index(@unclosed).pass() is some(pass) and pass.closure is none {
      @unclosed.add(key.0)
      @expires.add(pass.expires_at)
    }
  }
}

pub const database = saved_state.Database<State>.new()

pub State is saved_state.Stored {
  keeps_members = true

  fn rules(before: State, after: State, edit tx: Tx) { checks.guard(before, after, edit tx) }
}
