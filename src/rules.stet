// The rules that every change to the store has to pass, which state.stet lists. The routes refuse
// these things themselves, so this is for the day that one of them has a bug.
import server/private_rows { Private }
import server/saved_state { Tx }
import ./books { Books, Period }
import ./clients { Country }
import ./corrections { Approval, Correction, Grant }
import ./figures { Calculator, Values }
import ./journal { Ledger, Movements, Posted }
import ./money { Money }
import ./reports { FilingId, Report }
import ./state { State }
import ./trails { Part }

// The rules read every client's rows. main.stet claims that no route can reach this.
fn inside<T>(stored: Private<T>) -> read T {
  stored.read(private_rows.read_as(stored.owner)) else panic("a row's owner can read it")
}

pub fn by_owner(before: State, after: State, tx: Tx) -> Bool {
  after.clients.all_changes(before.clients, (_, was, now) => {
    (was else now) is some(stored) and inside(stored).has_role(tx.user_id, :owner)
  })
}

pub fn by_its_people(before: State, after: State, tx: Tx) -> Bool {
  after.books.all_changes(before.books, (id, _, _) => works_at(after, tx, id))
    and after.entries.all_changes(before.entries, (key, _, _) => works_at(after, tx, key.0))
    and after.movements.all_changes(before.movements, (key, _, _) => works_at(after, tx, key.0))
    and after.filings.all_changes(before.filings, (key, _, _) => works_at(after, tx, key.0))
    and after.superseded.all_changes(before.superseded, (key, _, _) => works_at(after, tx, key.0))
    and after.rounds.all_changes(before.rounds, (key, _, _) => works_at(after, tx, key.0))
    and after.snapshots.all_changes(before.snapshots, (key, _, _) => works_at(after, tx, key.0))
    and after.parts.all_changes(before.parts, (key, _, _) => works_at(after, tx, key.0))
    and after.corrections.all_changes(before.corrections, (key, was, now) => {
      // An expiry is the one change that's made for nobody. The clock may since have been set back.
      works_at(after, tx, key.0)
        or (was is some(earlier)
          and now is some(later)
          and inside(later) == inside(earlier).expired())
    })
}

// One posting can change thousands of parts, so this doesn't copy the client for each.
fn works_at(state: State, tx: Tx, client: Str) -> Bool {
  state.clients.read(client, stored => inside(stored).people.has(tx.user_id)) == some(true)
}

pub fn books_only_grow(before: State, after: State) -> Bool {
  after.books.all_changes(before.books, (_, was, now) => {
    later = now else return false
    earlier = was else return true
    inside(later).extends(inside(earlier))
  })
}

// Older data: periods that were saved before there was this rule may be longer.
pub fn new_periods_are_short(before: State, after: State) -> Bool {
  after.books.all_changes(before.books, (_, was, now) => {
    periods = inside(now else return true).periods
    known = if was is some(earlier) { inside(earlier).periods.size } else { 0 }
    periods.last_items(max(periods.size - known, 0)).all(is_within_53_weeks)
  })
}

fn is_within_53_weeks(period: Period) -> Bool {
  period.last_day.start_of_day() < period.first_day.start_of_day() + 53 * 7 * 24h
}

pub fn closed_once_ended(before: State, after: State, tx: Tx) -> Bool {
  after.books.all_changes(before.books, (id, was, now) => {
    later = inside(now else return false)
    closed_before = if was is some(earlier) { inside(earlier).closed } else { 0 }
    if later.closed <= closed_before { return true }

    country = inside(after.clients.get(id) else return false).country
    later.closed <= later.periods.size
      and later.periods[closed_before..later.closed].all(it => has_ended(it, country, tx.now))
  })
}

// This doesn't use Country's own offsets, since a slip there would then be in the rule too.
fn has_ended(period: Period, country: Country, now: Moment) -> Bool {
  midnight_in_utc = match country {
    :brazil => 3h
    :mexico => 6h
  }

  now >= period.last_day.start_of_day() + 24h + midnight_in_utc
}

data Added { client: Text, period: Int, posted: Posted }

fn added_entries(before: State, after: State) -> List<Added> {
  var added = List<Added>()
  _ = after.entries.all_changes(before.entries, ((client, period, _), _, now) => {
    if now is some(stored) { added.push(Added { client, period, posted: inside(stored) }) }
    true
  })

  added
}

// Every figure comes from the movements, so a flag is only right if they agree with the journal.
pub fn moved_by_entries(before: State, after: State) -> Bool {
  added = added_entries(before, after)
  periods = Set.of(added.map(it => (it.client, it.period)))
  after.movements.all_changes(before.movements, (key, _, _) => periods.has(key))
    and periods.all(
      key => adds_up(before, after, key, added.filter(it => (it.client, it.period) == key))
    )
}

// This doesn't use journal.postings, since a bug there would then be in the rule too.
fn adds_up(before: State, after: State, key: (Text, Int), added: [Added]) -> Bool {
  stored_books = after.books.get(key.0) else return false
  var entered = Map<Text, Money>()
  for it in added {
    for line in it.posted.entry.lines {
      entered.get_or_insert(line.account, 0) += if line.side is :debit {
        line.amount
      } else {
        -line.amount
      }
    }
  }

  was = movements_in(before, key)
  now = movements_in(after, key)
  accounts = inside(stored_books).accounts
  for at, account in accounts {
    if now.of(at) - was.of(at) != (entered.swap_remove(account.code) else 0) { return false }
  }

  entered.is_empty() and now.by_account.size <= accounts.size
}

fn movements_in(state: State, key: (Text, Int)) -> Movements {
  inside(state.movements.get(key) else return Movements {})
}

pub fn admitted(before: State, after: State, tx: Tx) -> Bool {
  after.entries.all_changes(before.entries, ((client, period, _), _, now) => {
    now is some(stored) and admits(before, client, period, inside(stored), tx.now)
  })
}

fn admits(state: State, client: Str, period: Int, posted: Posted, now: Moment) -> Bool {
  stored_books = state.books.get(client) else return false
  defined = inside(stored_books)
  dated = defined.period_on(posted.entry.date) else return false
  if dated != period { return false }
  if not defined.is_closed(dated) { return true }

  id = posted.correction else return false
  stored = state.corrections.get((client, id)) else return false
  pass = inside(stored).pass() else return false
  posted.by == inside(stored).author and pass.refusal([posted.entry], now) is none
}

pub fn charged(before: State, after: State) -> Bool {
  totals_charged(before, after) and allowances_charged(before, after)
}

// `admitted` tries each entry alone, so it's this that keeps several within one allowance.
fn allowances_charged(before: State, after: State) -> Bool {
  added = added_entries(before, after)
  after.corrections.all_changes(before.corrections, ((client, id), was, now) => {
    earlier = inside(was else return true).pass() else return true
    pass = inside(now else return false).pass() else return false
    under_it = added.filter(it => it.client == client and it.posted.correction == some(id))
    pass.is_charged(under_it.map(it => it.posted.entry), earlier)
  })
}

fn totals_charged(before: State, after: State) -> Bool {
  after.entries.totals_match(
    before.entries,
    key: stored => (stored.owner, inside(stored).correction else ""),
    amount: stored => cents_under_a_pass(inside(stored)),
    totals: after.corrections,
    totals_before: before.corrections,
    total: stored => inside(stored).pass()?.spent.units else 0,
  )
}

fn cents_under_a_pass(posted: Posted) -> Int {
  if posted.correction is none { 0 } else { journal.total(posted.entry.lines, :debit).units }
}

pub fn versions_kept(before: State, after: State) -> Bool {
  after.superseded.all_old_rows(before.superseded, _ => false)
    and after.filings.all_changes(before.filings, ((client, period, report), was, now) => {
      replaced = was else return true
      now is not none
        and after.superseded.get((client, period, report, inside(replaced).number)) == was
    })
}

// A snapshot is taken only as its version is filed, so no `unexplained` can change.
pub fn trails_kept(before: State, after: State) -> Bool {
  after.snapshots.all_changes(before.snapshots, ((client, period, report, number), was, _) => {
    was is none and number > latest_number(before, (client, period, report))
  })
    and after.parts.all_changes(before.parts, ((client, period, report, number, _), _, now) => {
      now is not none and number == latest_number(after, (client, period, report))
    })
}

fn latest_number(state: State, key: (Text, Int, Int)) -> Int {
  inside(state.filings.get(key) else return 0).number
}

// So a trail that added up still does. This works the figures out again from the stored movements.
pub fn parts_match_figures(before: State, after: State) -> Bool {
  var clients = Set<Text>(), added = Map<(Text, Int, Int), List<Money>>()
  _ = after.movements.all_changes(before.movements, ((client, period), _, _) => {
    if before.books.read(client, stored => period < inside(stored).closed) == some(true) {
      clients.add(client)
    }

    true
  })

  _ = after.parts.all_changes(before.parts, ((client, period, report, _, _), was, now) => {
    clients.add(client)
    edit sums = added.get_or_insert((client, period, report), [])
    add_part(edit sums, was, -1)
    add_part(edit sums, now, 1)
    true
  })

  for client in clients {
    defined = before.books.get(client) else return false
    earlier = closed_figures(before, client, inside(defined)) else return false
    later = closed_figures(after, client, inside(defined)) else return false
    for row in before.filings.all().under(client) {
      (key, stored) = (row.key(), row.value())
      figures = inside(stored).figures
      moved = figures.map(it => later[key.1][it.figure] - earlier[key.1][it.figure])
      if moved != (added.swap_remove(key) else List.filled(moved.size, Money(0))) { return false }
    }
  }

  added.is_empty()
}

fn add_part(edit sums: List<Money>, row: Private<Part>?, sign: Int) {
  changes = inside(row else return).changes
  sums.grow_to(changes.size, 0)
  for at, change in changes {
    if change is some(amount) { sums[at] += amount * sign }
  }
}

fn closed_figures(state: State, client: Str, defined: Books) -> List<Values>? {
  ledger = Ledger {
    periods: List.filled_by(defined.closed, at => movements_in(state, (client, at))),
  }

  Calculator(defined).values(ledger, defined.closed) catch _ { return none }
}

pub fn in_order(before: State, after: State, tx: Tx) -> Bool {
  after.corrections.all_changes(before.corrections, (_, was, now) => {
    stored = now else return false
    later = inside(stored)
    if was is some(earlier) { return later.follows(inside(earlier), tx.user_id, tx.now) }
    later.author == tx.user_id
      and later.status is :pending
      and later.approvals.is_empty()
      and later.hand_overs.is_empty()
  })
}

data Issued { client: Text, cleared: Map<FilingId, Money>, approvals: List<Approval> }

// A new pass's limits were approved for it, and an older one's rise only to a new one's. Either
// way, the approvals of the pass's own author and submitter don't count.
pub fn cleared_by_approval(before: State, after: State) -> Bool {
  var issued = List<Issued>()
  _ = after.corrections.all_changes(before.corrections, ((client, _), was, now) => {
    if grant_in(was) is none and grant_in(now) is some(grant) {
      issued.push(Issued { client, cleared: grant.cleared, approvals: approvals_in(was) })
    }

    true
  })

  after.corrections.all_changes(before.corrections, ((client, _), was, now) => {
    grant = grant_in(now) else return true
    correction = inside(now else return false)
    reports = inside(after.books.get(client) else return false).reports
    if grant_in(was) is some(earlier) {
      return grant.own == earlier.own and grant.cleared.all((id, limit) => {
        is_within(earlier.cleared, id, limit) or issued.any(it => {
          it.client == client
            and is_within(it.cleared, id, limit)
            and is_approved(it.approvals, correction, reports, id, limit)
        })
      })
    }

    approvals = approvals_in(was)
    grant.own == grant.cleared
      and grant.cleared.all((id, limit) => is_approved(approvals, correction, reports, id, limit))
  })
}

// Whether a controller, and each role that the report calls for, has been shown this shift.
fn is_approved(
  approvals: [Approval],
  correction: Correction,
  reports: [Report],
  id: FilingId,
  shift: Money,
) -> Bool {
  report = reports.get(id.report) else return false
  var roles = report.approvals.filter(rule => shift >= rule.from).map(rule => rule.role)
  roles.push(:controller)
  roles.all(role => {
    approvals.any(
      it => it.role == role and not correction.is_own(it.by) and is_within(it.shown, id, shift)
    )
  })
}

fn approvals_in(row: Private<Correction>?) -> List<Approval> {
  inside(row else return []).approvals
}

fn grant_in(row: Private<Correction>?) -> Grant? {
  if inside(try row).status is :issued(grant) { grant } else { none }
}

fn is_within(limits: Map<FilingId, Money>, id: FilingId, shift: Money) -> Bool {
  limits.get(id) is some(limit) and shift <= limit
}

// A row that was saved for another owner would be lost to its client, as would a removed client's.
pub fn owned_by_key(before: State, after: State) -> Bool {
  after.clients.all_changes(before.clients, (id, _, now) => is_kept_for(now, id))
    and after.books.all_changes(before.books, (id, _, now) => is_kept_for(now, id))
    and after.corrections.all_changes(before.corrections, (key, _, now) => is_kept_for(now, key.0))
    and after.entries.all_changes(before.entries, (key, _, now) => is_kept_for(now, key.0))
    and after.movements.all_changes(before.movements, (key, _, now) => is_kept_for(now, key.0))
    and after.filings.all_changes(before.filings, (key, _, now) => is_kept_for(now, key.0))
    and after.superseded.all_changes(before.superseded, (key, _, now) => is_kept_for(now, key.0))
    and after.rounds.all_changes(before.rounds, (key, _, now) => is_kept_for(now, key.0))
    and after.snapshots.all_changes(before.snapshots, (key, _, now) => is_kept_for(now, key.0))
    and after.parts.all_changes(before.parts, (key, _, now) => is_kept_for(now, key.0))
}

fn is_kept_for<T>(row: Private<T>?, client: Str) -> Bool {
  row is some(stored) and stored.owner == client
}
