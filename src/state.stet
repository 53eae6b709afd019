// The stored data, and the rules that every change to it has to pass.
import server/private_rows { Private, Reader }
import server/saved_state { Tx }
import server/store
import ./books { Books }
import ./clients { Client }
import ./corrections { Correction }
import ./journal { Movements, Posted }
import ./reports { Version }

// Every key begins with a client's id, and that client is the row's `Private` owner.
pub type State {
  pub clients: store.Table<Text, Private<Client>, store.InMemory, ClientIndexes> = store.Table(),
  pub books: store.Table<Text, Private<Books>> = store.Table(),
  pub corrections: store.Table<(
    Text,
    Text,
  ), Private<Correction>, store.InMemory, CorrectionIndexes> = store.Table(),

  // These are keyed next by a period's position.
  pub entries: store.Table<(Text, Int, Text), Private<Posted>> = store.Table(),
  pub movements: store.Table<(Text, Int), Private<Movements>> = store.Table(),

  // These are keyed next by a period's position and a report's, and then by a version's number.
  pub filings: store.Table<(Text, Int, Int), Private<Version>> = store.Table(),
  pub superseded: store.Table<(Text, Int, Int, Int), Private<Version>> = store.Table(),
}

pub State is store.Tables

pub data ClientIndexes { member: store.Index<Text> }

pub ClientIndexes is store.Indexes<Text, Private<Client>> {
  fn add_keys(edit self, _id: Text, stored: Private<Client>) {
    for member in stored.read_for_index(@member).people.keys() { @member.add(member) }
  }
}

// `unclosed` finds a client's passes whose end hasn't been recorded.
pub data CorrectionIndexes { unclosed: store.Index<Text>, expires: store.Due }

pub CorrectionIndexes is store.Indexes<(Text, Text), Private<Correction>> {
  fn add_keys(edit self, key: (Text, Text), stored: Private<Correction>) {
    if stored.read_for_index(@unclosed).pass() is some(pass) and pass.closure is none {
      @unclosed.add(key.0)
      @expires.add(pass.expires_at)
    }
  }
}

pub const database = saved_state.Database<State>.new()

pub State is saved_state.Stored {
  keeps_members = true

  // The routes refuse these things themselves. This is for the day that one of them has a bug.
  fn rules(before: State, after: State, edit tx: Tx) {
    // A new table won't compile until it's listed here.
    State { clients, books, corrections: submitted, entries, movements, filings, superseded } =
      after

    by_owner = clients.all_changes(before.clients, (id, was, now) => {
      reader = private_rows.read_as(id)
      changed = was else now
      changed?.read(reader) is some(client) and client.has_role(tx.user_id, :owner)
    })

    tx.guard_rule("only an owner changes a client", by_owner)

    by_staff = books.all_changes(
      before.books,
      (id, _, _) => after.employs(private_rows.read_as(id), tx.user_id),
    )
      and entries.all_changes(
        before.entries,
        ((id, _, _), _, _) => after.employs(private_rows.read_as(id), tx.user_id),
      )
      and movements.all_changes(
        before.movements,
        ((id, _), _, _) => after.employs(private_rows.read_as(id), tx.user_id),
      )
      and filings.all_changes(
        before.filings,
        ((id, _, _), _, _) => after.employs(private_rows.read_as(id), tx.user_id),
      )
      and submitted.all_changes(before.corrections, ((id, _), was, now) => {
        reader = private_rows.read_as(id)
        after.employs(reader, tx.user_id) or is_expiry(was?.read(reader), now?.read(reader), tx.now)
      })

    tx.guard_rule("only a client's people change its books", by_staff)

    books_only_grow = books.all_changes(before.books, (id, was, now) => {
      reader = private_rows.read_as(id)
      now?.read(reader) is some(later) and later.extends(was?.read(reader) else Books {})
    })

    tx.guard_rule("definitions are kept, and closed periods stay closed", books_only_grow)
    tx.guard_rule("an entry is never changed", entries.all_old_rows(before.entries, _ => false))

    with_entry = movements.all_changes(before.movements, (period, _, _) => {
      entries.count_under(period) > before.entries.count_under(period)
    })

    tx.guard_rule("only an entry moves an account", with_entry)

    admitted = entries.all_changes(before.entries, ((id, period, _), _, now) => {
      reader = private_rows.read_as(id)
      now?.read(reader) is some(posted) and before.admits(reader, period, posted, tx.now)
    })

    tx.guard_rule("nothing is posted in a closed period without a pass", admitted)

    charged = entries.totals_match(
      before.entries,
      key: row => (row.owner, row.read(private_rows.read_as(row.owner))?.correction else ""),
      amount: row => if row.read(private_rows.read_as(row.owner)) is some(posted)
          and posted.correction is not none {
        journal.total(posted.entry.lines, :debit).units
      } else {
        0
      },
      totals: submitted,
      totals_before: before.corrections,
      total: row => row.read(private_rows.read_as(row.owner))?.pass()?.spent.units else 0,
    )

    tx.guard_rule("a pass is charged for all that's posted under it", charged)

    versions_kept = superseded.all_old_rows(before.superseded, _ => false)
      and filings.all_changes(before.filings, (key, was, now) => {
        now is not none
          and (was is none
            or superseded.all().under(key).reversed().limit(1).values().first() == was)
      })

    tx.guard_rule("a filed version is never lost", versions_kept)

    in_order = submitted.all_changes(before.corrections, ((id, _), was, now) => {
      reader = private_rows.read_as(id)
      now?.read(reader) is some(later) and match was?.read(reader) {
        some(earlier) => later.follows(earlier, tx.user_id)
        none =>
          later.author == tx.user_id and later.status is :pending and later.approvals.is_empty()
      }
    })

    tx.guard_rule("a correction only moves forward, by others' own approvals", in_order)
  }
}

fn State.employs(self, reader: Reader, member: Str) -> Bool {
  @clients.get(reader.owner) is some(stored) and stored.read(reader)?.people.has(member) == true
}

// This is the one change that's made for nobody.
fn is_expiry(was: read Correction?, now: read Correction?, time: Moment) -> Bool {
  was is some(earlier) and now is some(later) and later == earlier.expired(time)
}

fn State.admits(self, reader: Reader, period: Int, posted: Posted, now: Moment) -> Bool {
  stored = @books.get(reader.owner) else return false
  books = stored.read(reader) else return false
  dated = books.period_on(posted.entry.date) else return false
  if dated != period { return false }
  if not books.is_closed(dated) { return true }

  row = @corrections.get((reader.owner, posted.correction else return false)) else return false
  correction = row.read(reader) else return false
  pass = correction.pass() else return false
  posted.by == correction.author and pass.refusal([posted.entry], now) is none
}
