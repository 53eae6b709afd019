// The stored data, and the rules that every change to it has to pass. rules.stet has their code.
import server/private_rows { Private }
import server/saved_state { Tx }
import server/store
import ./books { Books }
import ./clients { Client }
import ./corrections { Correction }
import ./journal { Movements, Posted }
import ./reports { Version }
import ./rules
import ./trails { Part, Round, Snapshot }
import ./vendor { Vendor }

pub type Key = (Text, Text)
pub type PartKey = (Text, Int, Int, Int, Text)
pub type Corrections = store.Table<Key, Private<Correction>, store.InMemory, CorrectionIndexes>

// A hash of a request, its sender and its idempotency key.
pub type Fingerprint = [u8; 32]
pub data Done {}

// Every row's `Private` owner is a client, whose id begins each key but a fingerprint.
pub type State {
  // Other modules can't edit this table, so none can add a client without the vendor's key.
  pub readonly clients: store.Table<Text, Private<Client>, store.InMemory, ClientIndexes> =
    store.Table(),
  pub books: store.Table<Text, Private<Books>> = store.Table(),
  pub corrections: Corrections = store.Table(),

  // These are keyed next by a period's position.
  pub entries: store.Table<(Text, Int, Text), Private<Posted>> = store.Table(),
  pub movements: store.Table<(Text, Int), Private<Movements>> = store.Table(),

  // These are keyed next by a period's position and a report's, and then by a version's number.
  pub filings: store.Table<(Text, Int, Int), Private<Version>> = store.Table(),
  pub rounds: store.Table<(Text, Int, Int), Private<Round>> = store.Table(),
  pub superseded: store.Table<(Text, Int, Int, Int), Private<Version>> = store.Table(),
  pub snapshots: store.Table<(Text, Int, Int, Int), Private<Snapshot>> = store.Table(),

  // This is keyed as a version is, and then by a correction's id.
  pub parts: store.Table<PartKey, Private<Part>, store.InMemory, PartIndexes> = store.Table(),

  // This has each write that was made under an idempotency key.
  pub done: store.Table<Fingerprint, Private<Done>> = store.Table(),
}

pub State is store.Tables

pub fn State.new() -> State { State {} }

pub fn State.add_client(edit self, _: Vendor, id: Str, take client: Client) {
  @clients.insert(id, Private(id, client))
  @books.insert(id, Private(id, Books {}))
}

pub fn State.replace_client(edit self, id: Str, take changed: Client) {
  claim every other: Text {
    (@clients.row(other) is none) == ((old self).clients.row(other) is none)
  }

  if not @clients.has(id) { panic("only a client that exists is changed") }
  @clients.put(id, Private(id, changed))
}

// Whether nothing but this client's corrections, entries and movements has changed.
pub spec fn State.is_kept_outside(self, earlier: State, client: Str) -> Bool {
  identical(self, State {
    ..earlier,
    corrections: @corrections,
    entries: @entries,
    movements: @movements,
  })
    and every key: Key {
      key.0 == client or identical(@corrections.row(key), earlier.corrections.row(key))
    }
    and every key: (Text, Int, Text) {
      key.0 == client or identical(@entries.row(key), earlier.entries.row(key))
    }
    and every key: (Text, Int) {
      key.0 == client or identical(@movements.row(key), earlier.movements.row(key))
    }
}

pub spec fn State.is_kept_outside_corrections(self, earlier: State) -> Bool {
  identical(self, State { ..earlier, corrections: @corrections })
}

pub spec fn State.is_kept_outside_trails(self, earlier: State) -> Bool {
  identical(self, State { ..earlier, parts: @parts, rounds: @rounds })
}

pub data ClientIndexes { member: store.Index<Text>, founder: store.Index<Text> }

pub ClientIndexes is store.Indexes<Text, Private<Client>> {
  fn add_keys(edit self, _id: Text, stored: Private<Client>) {
    for member in stored.read_for_index(@member).people.keys() { @member.add(member) }
    @founder.add(stored.read_for_index(@founder).founder)
  }
}

// `unclosed` finds a client's passes whose end hasn't been recorded.
pub data CorrectionIndexes { unclosed: store.Index<Text>, expires: store.Index<Moment> }

pub CorrectionIndexes is store.Indexes<Key, Private<Correction>> {
  fn add_keys(edit self, key: Key, stored: Private<Correction>) {
    claim if stored.read_for_index(old @unclosed).status is :issued(grant)
        and grant.pass.closure is none {
      @unclosed.has(key.0)
    }

    if stored.read_for_index(@unclosed).pass() is some(pass) and pass.closure is none {
      @unclosed.add(key.0)
      @expires.add(pass.expires_at)
    }
  }
}

// `round` is keyed as a filing is, and then by a round's number.
pub data PartIndexes { correction: store.Index<Key>, round: store.Index<(Text, Int, Int, Int)> }

pub PartIndexes is store.Indexes<PartKey, Private<Part>> {
  fn add_keys(edit self, key: PartKey, stored: Private<Part>) {
    @correction.add((key.0, key.4))
    @round.add((key.0, key.1, key.2, stored.read_for_index(@round).round))
  }
}

pub const database = saved_state.Database<State>.new()

pub State is saved_state.Stored {
  keeps_members = true

  // A `keeps_rule` is proved for every route and job. It's checked on each write too, as the others
  // are.
  fn rules(before: State, after: State, edit tx: Tx) {
    // A new table won't compile until it's listed here.
    State {
      clients: _,
      books: _,
      corrections: _,
      entries,
      movements: _,
      filings: _,
      rounds: _,
      superseded: _,
      snapshots: _,
      parts: _,
      done,
    } = after

    by_owner = tx.keeps_rule("only an owner changes a client", rules.by_owner(before, after, tx))
    proved require by_owner

    by_its_people = tx.keeps_rule(
      "only a client's people change its books",
      rules.by_its_people(before, after, tx),
    )
    proved require by_its_people

    books_only_grow = tx.keeps_rule(
      "definitions are kept, and closed periods stay closed",
      rules.books_only_grow(before, after),
    )
    proved require books_only_grow

    new_periods_are_short =
      tx.keeps_rule("a new period has at most 371 days", rules.new_periods_are_short(before, after))
    proved require new_periods_are_short

    closed_once_ended = tx.keeps_rule(
      "a period is closed only once it has ended in its client's country",
      rules.closed_once_ended(before, after, tx),
    )
    proved require closed_once_ended

    entries_kept =
      tx.keeps_rule("an entry is never changed", entries.all_old_rows(before.entries, _ => false))
    proved require entries_kept

    writes_remembered = tx.keeps_rule(
      "a write that was done is never forgotten",
      done.all_old_rows(before.done, _ => false),
    )
    proved require writes_remembered

    admitted = tx.keeps_rule(
      "nothing is posted in a closed period without a pass",
      rules.admitted(before, after, tx),
    )
    proved require admitted

    tx.guard_rule("a pass is charged for all that's posted under it", rules.charged(before, after))
    tx.guard_rule(
      "an account moves by just what's posted to it",
      rules.moved_by_entries(before, after),
    )

    versions_kept =
      tx.keeps_rule("a filed version is never lost", rules.versions_kept(before, after))
    proved require versions_kept

    trails_kept = tx.keeps_rule(
      "a trail only grows, under its latest version",
      rules.trails_kept(before, after),
    )
    proved require trails_kept

    tx.guard_rule(
      "a trail's parts move just as its figures do",
      rules.parts_match_figures(before, after),
    )

    in_order = tx.keeps_rule(
      "a correction only moves forward, by others' own approvals",
      rules.in_order(before, after, tx),
    )
    proved require in_order

    tx.guard_rule(
      "a pass is only cleared for what was approved",
      rules.cleared_by_approval(before, after),
    )

    owned_by_key = tx.keeps_rule(
      "every row is kept, for the client in its key",
      rules.owned_by_key(before, after),
    )
    proved require owned_by_key
  }
}
