// Reads and writes the rows of a viewer's client.
import error
import server/private_rows { Private }
import ./access { Viewer }
import ./books { Books, check_room }
import ./clients { Title }
import ./corrections { Correction }
import ./impact { Standing }
import ./journal { Batch, Ledger, Movements, Posted }
import ./passes { Pass }
import ./reports { Filing, FilingId, Version }
import ./state { State }

const max_entries_per_period = 1_000_000
const max_amendments = 100

pub fn books(state: State, viewer: Viewer) -> Books {
  viewer.open(state.books.get(viewer.client_id()) else panic("a client is created with its books"))
}

pub fn save_books(edit state: State, viewer: Viewer, take changed: Books) {
  state.books.put(viewer.client_id(), Private(viewer.client_id(), changed))
}

fn movements(state: State, viewer: Viewer, period: Size) -> Movements {
  stored = state.movements.get((viewer.client_id(), period)) else return Movements {}
  viewer.open(stored)
}

pub fn ledger(state: State, viewer: Viewer, defined: Books) -> Ledger {
  Ledger {
    periods: List.filled_by(defined.periods.size, period => movements(state, viewer, period)),
  }
}

// Adds an entry to the journal, and to its period's movements. Every entry comes through here.
pub fn post(edit state: State, viewer: Viewer, defined: Books, id: Str, posted: Posted) {
  client = viewer.client_id()
  postings = journal.postings(defined, [posted.entry])
  period = postings[0].period
  check_room(state.entries.count_under((client, period)), max_entries_per_period)

  var moved = movements(state, viewer, period)
  for posting in postings { moved.add(posting.account, posting.change) }
  state.movements.put((client, period), Private(client, moved))
  state.entries.insert((client, period, id), Private(client, posted))
}

// The latest version of everything that the client has filed, in the order of the periods.
pub fn filings(state: State, viewer: Viewer) -> List<Filing> {
  var found = List<Filing>()
  for row in state.filings.all().under(viewer.client_id()) {
    (_, period, report) = row.key()
    found.push(Filing {
      id: FilingId { period, report },
      figures: viewer.open(row.value()).figures,
    })
  }

  found
}

// Every version of one filing, oldest first.
pub fn versions(state: State, viewer: Viewer, id: FilingId) -> List<Version> {
  key: (Text, Int, Int) = (viewer.client_id(), id.period, id.report)
  var stored = state.superseded.all().under(key).values()
  if state.filings.get(key) is some(latest) { stored.push(latest) }
  stored.map(version => copy viewer.open(version))
}

pub fn file(edit state: State, viewer: Viewer, filing: Filing, receipt: Title, at: Moment) {
  client = viewer.client_id()
  FilingId { period, report } = filing.id
  var number = 1
  if state.filings.get((client, period, report)) is some(stored) {
    replaced = viewer.open(stored).number
    check_room(replaced - 1, max_amendments)
    state.superseded.insert((client, period, report, replaced), stored)
    number = replaced + 1
  }

  version = Version { number, figures: filing.figures, receipt, by: viewer.member, at }
  state.filings.put((client, period, report), Private(client, version))
}

pub fn standing(state: State, viewer: Viewer) -> Standing {
  defined = books(state, viewer)
  Standing {
    ledger: ledger(state, viewer, defined),
    filings: filings(state, viewer),
    books: defined,
  }
}

pub fn correction(state: State, viewer: Viewer, id: Str) -> Correction {
  viewer.open(error.found(state.corrections.get((viewer.client_id(), id))))
}

pub fn save_correction(edit state: State, viewer: Viewer, id: Str, take changed: Correction) {
  state.corrections.put((viewer.client_id(), id), Private(viewer.client_id(), changed))
}

// Each open pass, with its correction's id.
pub fn open_passes(state: State, viewer: Viewer, now: Moment) -> List<(Text, Pass)> {
  var open = List<(Text, Pass)>()
  for row in state.corrections.all_with_key(it => it.unclosed, viewer.client_id()) {
    if viewer.open(row.value()).pass() is some(pass) and pass.is_open(now) {
      open.push((row.key().1, pass))
    }
  }

  open
}

pub fn pending_draft(state: State, viewer: Viewer, id: Str) -> Batch {
  found = correction(state, viewer, id)
  found.check_pending()
  found.draft
}
