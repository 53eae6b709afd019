// Reads and writes the rows of a viewer's client.
import error
import server/private_rows { Private }
import ./access { Viewer }
import ./books { Books, check_room }
import ./clients { Title }
import ./corrections { Correction }
import ./figures { Values }
import ./impact { Standing, PostingFigures }
import ./journal { Batch, Ledger, Movements, Posted }
import ./passes { Pass }
import ./reports { Filing, FilingId, Version }
import ./state { PartKey, State }
import ./trails { Effect, Part, Round, Snapshot }

const max_entries_per_period = 1_000_000
const max_amendments = 100

pub fn books(state: State, viewer: Viewer) -> Books {
  viewer.open(state.books.get(viewer.client_id()) else panic("a client is created with its books"))
}

pub fn save_books(edit state: State, viewer: Viewer, take changed: Books) {
  state.books.put(viewer.client_id(), Private(viewer.client_id(), changed))
}

fn movements(state: State, viewer: Viewer, period: Size) -> Movements {
  stored = state.movements.get((viewer.client_id(), period)) else return Movements {}
  viewer.open(stored)
}

// The movements of the first `count` periods.
pub fn ledger(state: State, viewer: Viewer, count: Size) -> Ledger {
  claim result.periods.size == count
  claim every period, moved in result.periods {
    if state.movements.row((viewer.client_id(), period)) is some(stored) {
      moved == viewer.open(stored)
    } else {
      moved.by_account.is_empty()
    }
  }

  Ledger { periods: List.filled_by(count, period => movements(state, viewer, period)) }
}

// Adds an entry to the journal, and to its period's movements. Every entry comes through here.
pub fn post(edit state: State, viewer: Viewer, defined: Books, id: Str, posted: Posted) {
  claim if succeeds {
    defined.period_on(posted.entry.date) is some(dated)
      and state.entries.differs_only_at(old state.entries, (viewer.client_id(), dated, id))
      and (old state).entries.row((viewer.client_id(), dated, id)) is none
      and identical(
        state.entries.row((viewer.client_id(), dated, id)),
        some(Private(viewer.client_id(), posted)),
      )
      and state.movements.differs_only_at(old state.movements, (viewer.client_id(), dated))
      and state.movements.row((viewer.client_id(), dated))?.owner == some(viewer.client_id())
  }

  client = viewer.client_id()
  postings = posted.entry.postings(defined)
  period = postings[0].period
  check_room(state.entries.count_under((client, period)), max_entries_per_period)

  var moved = movements(state, viewer, period)
  for posting in postings { moved.add(posting.account, posting.change) }
  state.movements.put((client, period), Private(client, moved))
  state.entries.insert((client, period, id), Private(client, posted))
}

// The latest version of everything that the client has filed, in the order of the periods.
pub fn filings(state: State, viewer: Viewer) -> List<Filing> {
  claim every id: FilingId {
    if state.filings.row((viewer.client_id(), id.period, id.report)) is some(stored) {
      any filing in result {
        filing.id == id and filing.figures == viewer.open(stored).figures
      }
    }
  }

  claim every filing in result {
    state.filings.row((viewer.client_id(), filing.id.period, filing.id.report)) is some(stored)
      and filing.figures == viewer.open(stored).figures
  }

  state.filings.all().under(viewer.client_id()).to_list().map((((_, period, report), stored)) => {
    Filing { id: FilingId { period, report }, figures: viewer.open(stored).figures }
  })
}

// Every version of one filing, oldest first.
pub fn versions(state: State, viewer: Viewer, id: FilingId) -> List<Version> {
  key: (Text, Int, Int) = (viewer.client_id(), id.period, id.report)
  var stored = state.superseded.all().under(key).values()
  if state.filings.get(key) is some(latest) { stored.push(latest) }
  stored.map(version => copy viewer.open(version))
}

// `now` has the figures of the filing's period.
pub fn file(
  edit state: State,
  viewer: Viewer,
  filing: Filing,
  now: Values,
  receipt: Title,
  at: Moment,
) {
  claim if succeeds {
    state.filings.row((viewer.client_id(), filing.id.period, filing.id.report)) is some(stored)
      and viewer.sees(stored) is some(latest)
      and latest.figures == filing.figures
  }

  // The version's snapshot has today's figures, and it settles nothing unless it matches them.
  claim if succeeds {
    state.filings.row((viewer.client_id(), filing.id.period, filing.id.report)) is some(stored)
      and snapshot(state, viewer, filing.id, viewer.open(stored).number) is some(taken)
      and taken.books == trails.on_the_books(filing.figures, now)
      and (taken.settles.is_empty() or filing.matches(now))
      and round(state, viewer, filing.id)
        == round(old state, viewer, filing.id) + if taken.settles.is_empty() { 0 } else { 1 }
  }

  client = viewer.client_id()
  FilingId { period, report } = filing.id
  var number = 1
  if state.filings.get((client, period, report)) is some(stored) {
    replaced = viewer.open(stored).number
    check_room(replaced - 1, max_amendments)
    state.superseded.insert((client, period, report, replaced), stored)
    number = replaced + 1
  }

  version = Version { number, figures: filing.figures, receipt, by: viewer.member, at }
  state.filings.put((client, period, report), Private(client, version))

  settles: List<Text> = if filing.matches(now) { outstanding(state, viewer, filing.id) } else { [] }
  if not settles.is_empty() { settle(edit state, viewer, filing.id) }
  taken = Snapshot { books: trails.on_the_books(filing.figures, now), settles }
  state.snapshots.insert((client, period, report, number), Private(client, taken))
}

// Older data: a version that was filed before there were trails has none.
pub fn snapshot(state: State, viewer: Viewer, id: FilingId, number: Int) -> Snapshot? {
  viewer.open(try state.snapshots.get((viewer.client_id(), id.period, id.report, number)))
}

// Whether nothing has changed but the client's rounds, and the parts of its latest versions.
spec fn has_only_added_to_trails(state: State, earlier: State, viewer: Viewer) -> Bool {
  state.is_kept_outside_trails(earlier)
    and every key: PartKey {
      identical(state.parts.row(key), earlier.parts.row(key))
        or (key.0 == viewer.client_id()
          and state.parts.row(key)?.owner == some(key.0)
          and state.filings.row((key.0, key.1, key.2)) is some(stored)
          and viewer.sees(stored) is some(latest)
          and latest.number == key.3)
    }
    and every key: (Text, Int, Int) {
      identical(state.rounds.row(key), earlier.rounds.row(key))
        or (key.0 == viewer.client_id() and state.rounds.row(key)?.owner == some(key.0))
    }
}

// Records what a correction's posting did to each of these filed reports.
pub fn add_to_trails(
  edit state: State,
  viewer: Viewer,
  id: Str,
  filed: [Filing],
  figures: PostingFigures,
) {
  claim has_only_added_to_trails(state, old state, viewer)
  claim add_to_trail.calls.size == filed.size
  claim before add_to_trail(_, _, whose, filing, given) {
    whose == id and given == figures and filed.get(add_to_trail.calls.size) == some(filing)
  }

  for filing in filed { add_to_trail(edit state, viewer, id, filing, figures) }
}

// The changes, if there are any, count under the report's latest version.
fn add_to_trail(
  edit state: State,
  viewer: Viewer,
  id: Str,
  filing: Filing,
  figures: PostingFigures,
) {
  spec is_changed = impact.tells_apart(filing, figures.before, figures.after)
  claim has_only_added_to_trails(state, old state, viewer)
  claim if not is_changed { identical(state, old state) }

  // The correction has a part in the round that was current, which ends if the report now matches.
  claim if is_changed {
    state.filings.row((viewer.client_id(), filing.id.period, filing.id.report)) is some(latest)
      and state.parts.row(
        (viewer.client_id(), filing.id.period, filing.id.report, viewer.open(latest).number, id)
      ) is some(stored)
      and viewer.open(stored).round == round(old state, viewer, filing.id)
      and round(state, viewer, filing.id)
        == round(old state, viewer, filing.id)
          + if filing.matches(figures.after[filing.id.period]) { 1 } else { 0 }
  }

  if not impact.tells_apart(filing, figures.before, figures.after) { return }

  client = viewer.client_id()
  FilingId { period, report } = filing.id
  latest = state.filings.get((client, period, report)) else panic("the report has been filed")
  key: PartKey = (client, period, report, viewer.open(latest).number, id)
  var changes = trails.changes(filing, figures.before[period], figures.after[period])
  if state.parts.get(key) is some(stored) {
    changes = trails.sum(viewer.open(stored).changes, changes)
  }

  state.parts.put(key, Private(client, Part { changes, round: round(state, viewer, filing.id) }))
  if filing.matches(figures.after[period]) { settle(edit state, viewer, filing.id) }
}

fn round(state: State, viewer: Viewer, id: FilingId) -> Int {
  stored = state.rounds.get((viewer.client_id(), id.period, id.report)) else return 0
  viewer.open(stored).number
}

fn settle(edit state: State, viewer: Viewer, id: FilingId) {
  next = Round { number: round(state, viewer, id) + 1 }
  state.rounds.put((viewer.client_id(), id.period, id.report), Private(viewer.client_id(), next))
}

// The ids of the corrections that are outstanding on a report, in the order they were submitted.
pub fn outstanding(state: State, viewer: Viewer, id: FilingId) -> List<Text> {
  current: (Text, Int, Int, Int) =
    (viewer.client_id(), id.period, id.report, round(state, viewer, id))
  var ids = List<Text>()
  state.parts.scan_ids_by(it => it.round, current, key => ids.push(key.4))
  ids.sort()
  ids.dedup()  // A round can last for several versions.
  ids
}

// Each comes with its correction's id. Ids sort in the order that they were made.
pub fn parts_of_version(
  state: State,
  viewer: Viewer,
  id: FilingId,
  number: Int,
) -> List<(Text, Part)> {
  rows = state.parts.all().under((viewer.client_id(), id.period, id.report, number))
  rows.map(row => (row.key().4, copy viewer.open(row.value())))
}

// A correction's effect on each report that it has changed, in the order of `filings`.
pub fn effects(state: State, viewer: Viewer, correction: Str) -> List<Effect> {
  var found = List<Effect>()
  for row in state.parts.all_with_key(it => it.correction, (viewer.client_id(), correction)) {
    (_, period, report, _, _) = row.key()
    id = FilingId { period: Size(period), report: Size(report) }
    stored = row.value()
    part = viewer.open(stored)

    // A report's parts come together, and the last is for the correction's latest posting.
    is_outstanding = part.round == round(state, viewer, id)
    if edit found.last() is some(earlier) and earlier.id == id {
      earlier = Effect { id, changes: trails.sum(earlier.changes, part.changes), is_outstanding }
    } else {
      found.push(Effect { id, changes: part.changes, is_outstanding })
    }
  }

  found
}

pub fn standing(state: State, viewer: Viewer) -> Standing {
  claim result.books == books(state, viewer) and result.filings == filings(state, viewer)
  claim result.ledger == ledger(state, viewer, result.books.closed)

  defined = books(state, viewer)
  Standing {
    ledger: ledger(state, viewer, defined.closed),
    filings: filings(state, viewer),
    books: defined,
  }
}

pub fn correction(state: State, viewer: Viewer, id: Str) -> Correction {
  viewer.open(error.found(state.corrections.get((viewer.client_id(), id))))
}

pub fn add_correction(edit state: State, viewer: Viewer, id: Str, take new: Correction) {
  claim state.corrections.differs_only_at(old state.corrections, (viewer.client_id(), id))
  claim (old state).corrections.row((viewer.client_id(), id)) is none
  claim state.corrections.row((viewer.client_id(), id)) is some(stored)
    and viewer.sees(stored) is some(saved)
    and identical(saved, new)

  state.corrections.insert((viewer.client_id(), id), Private(viewer.client_id(), new))
}

pub fn save_correction(edit state: State, viewer: Viewer, id: Str, take changed: Correction) {
  claim state.corrections.differs_only_at(old state.corrections, (viewer.client_id(), id))
  claim state.corrections.row((viewer.client_id(), id)) is some(stored)
    and viewer.sees(stored) is some(saved)
    and identical(saved, changed)

  state.corrections.put((viewer.client_id(), id), Private(viewer.client_id(), changed))
}

// Each open pass, with its correction's id.
pub fn open_passes(state: State, viewer: Viewer, now: Moment) -> List<(Text, Pass)> {
  // None is missed that's in the index, and state.stet claims that each is put there.
  claim every id: Text {
    if state.corrections.row((viewer.client_id(), id)) is some(stored)
        and viewer.open(stored).status is :issued(grant)
        and grant.pass.closure is none
        and now < grant.pass.expires_at
        and state.corrections
          .rows_with(it => it.unclosed, viewer.client_id())
          .has((viewer.client_id(), id)) {
      any open in result { open.0 == id and open.1 == grant.pass }
    }
  }

  claim every open in result {
    state.corrections.row((viewer.client_id(), open.0)) is some(stored)
      and viewer.sees(stored) is some(found)
      and found.status is :issued(grant)
      and grant.pass == open.1
      and grant.pass.is_open(now)
  }

  rows = state.corrections.all_with_key(it => it.unclosed, viewer.client_id()).to_list()
  rows.filter_map((((_, id), stored)) => {
    if viewer.open(stored).pass() is some(pass) and pass.is_open(now) {
      (id, copy pass)
    } else {
      none
    }
  })
}

pub fn pending_draft(state: State, viewer: Viewer, id: Str) -> Batch {
  found = correction(state, viewer, id)
  found.check_pending()
  found.draft
}
