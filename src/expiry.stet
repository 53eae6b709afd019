// Ends each pass for good once the clock has reached its end, so that setting the clock back can't
// revive it. That can't be saved while the disk is full, so it's first noted in memory. Until it's
// saved, each read and write of that client's passes applies the note to the rows that it sees.
import error
import tasks
import server/http { Request }
import server/marks
import server/private_rows { Private, Reader }
import server/rules
import ./state { Key, State, database }

pub locked port Notes = UnsavedExpiries

pub port type UnsavedExpiries { keys: Set<Key> = Set() }

pub fn UnsavedExpiries.new() -> UnsavedExpiries { UnsavedExpiries {} }

internal fn UnsavedExpiries.add(edit self, due: [Key]) { @keys.extend(due) }
internal fn UnsavedExpiries.remove(edit self, key: Key) { _ = @keys.swap_remove(key) }
internal fn UnsavedExpiries.list(self) -> List<Key> { @keys.keys() }

// Notes each pass whose time is up, and returns the time.
fn check_clock() -> Moment {
  // The rows are taken first, so that no pass is judged by a time from before it was issued.
  state = database.state()
  now = Clock.now()
  due = state.corrections.all_by(it => it.expires).through(now).keys()
  if not due.is_empty() { Notes.add(due) }
  now
}

// The time, and the ids of the client's corrections whose pass has expired, where the rows may not
// say so. Call this before reading the rows, since a note is removed once it has been saved.
pub fn unsaved(client: Str) -> (Moment, List<Text>) {
  now = check_clock()
  (now, Notes.list().filter(key => key.0 == client).map(key => key.1))
}

// Like `database.read`, for a read that depends on the client's passes. `f` is given the time too.
pub inline fn read<T: Copy + Owned>(
  request: Request,
  client: Str,
  f: pure fn(State, Moment) -> T fails error.Error allowing marks.Rows,
) -> T {
  (now, expired) = unsaved(client)
  database.read(request, saved => {
    if expired.is_empty() {
      f(saved, now)
    } else {
      f(with_expired(copy saved, client, expired), now)
    }
  })
}

fn with_expired(take state: State, client: Str, ids: [Text]) -> State {
  expire(edit state, client, ids)
  state
}

// Whether nothing has changed but that passes of the reader's client have expired.
spec fn has_only_expired(state: State, earlier: State, reader: Reader) -> Bool {
  state.is_kept_outside_corrections(earlier) and every key: Key {
    identical(state.corrections.row(key), earlier.corrections.row(key))
      or (key.0 == reader.owner
        and earlier.corrections.row(key) is some(stored_before)
        and stored_before.read(reader) is some(was)
        and was.status is :issued(grant)
        and grant.pass.closure is none
        and state.corrections.row(key) is some(stored)
        and stored.read(reader) is some(later)
        and identical(later, was.expired()))
  }
}

spec fn has_no_open_pass(state: State, reader: Reader, id: Text) -> Bool {
  state.corrections.row((reader.owner, id)) is some(stored)
    and stored.read(reader) is some(it)
    and if it.status is :issued(grant) { grant.pass.closure is not none }
}

// Ends the passes of these corrections, unless they've ended already.
pub fn expire(edit state: State, client: Str, ids: [Text]) {
  claim has_only_expired(state, old state, private_rows.read_as(client))
  claim every id in ids { has_no_open_pass(state, private_rows.read_as(client), id) }

  reader = private_rows.read_as(client)
  for done, id in ids {
    invariant has_only_expired(state, old state, reader)
    invariant every earlier in ids[..done] { has_no_open_pass(state, reader, earlier) }

    stored = state.corrections.get((client, id)) else panic("a correction is never removed")
    correction = stored.read(reader) else panic("a row belongs to the client in its key")
    if correction.pass() is some(pass) and pass.closure is none {
      state.corrections.put((client, id), Private(client, correction.expired()))
    }
  }
}

// These are two tasks, since a save may wait for the disk.
pub fn add_jobs(edit router: http.Router<Text>) {
  router.background(() => {
    while tasks.sleep(1s) is :woke { _ = check_clock() }
  })

  router.background(() => {
    while tasks.sleep(1s) is :woke { save_notes() }
  })
}

fn save_notes() {
  for key in Notes.list() {
    database.change(rules.no_caller(), (state, tx) => {
      tx.allow_when_full()
      expire(edit state, key.0, [key.1])
    }) catch _ {
      return  // The store has logged why, and the note stays for the next try.
    }

    Notes.remove(key)
  }
}
