// Whole runs of corrections on drawn books, compared step by step with a plain model. They call
// what the routes call and pass the store's rules, but start no server, so hundreds are cheap.
import error
import random { Rng }
import server/private_rows { Private }
import server/saved_state { Tx }
import ./access { Viewer }
import ./books { Books }
import ./clients { Client, Person, Role }
import ./corrections { Correction }
import ./drawn {
  Plain, Sheet, Transfer, amount, as_entries, draw_transfers, one_in, period_count, pick, said,
}
import ./expiry
import ./figures
import ./history { History }
import ./journal { Posted }
import ./judging
import ./model { gap }
import ./money { Amount }
import ./records
import ./reports { Filing, FilingId }
import ./routes/correction_reply { CorrectionReply }
import ./routes/filings
import ./routes/trail
import ./state { State }
import ./vendor

type Shifts = Map<FilingId, Int>

// There's one person for each role, who is named after it, and a deputy who has them all.
const deputy = "deputy"

data Given { role: Role, by: Text, shifts: Shifts }

// `authors` has everyone who has held the correction, and `given` every approval, both in order.
data Pending { id: Text, authors: List<Text>, transfers: List<Transfer>, given: List<Given> = [] }

// Each person's latest approval in each role, oldest first.
fn Pending.approvals(self) -> List<Given> {
  var latest = List<Given>()
  for it in reverse @given {
    if not latest.any(later => (later.by, later.role) == (it.by, it.role)) { latest.push(it) }
  }

  latest.reversed()
}

fn holder(authors: [Text]) -> Text { authors[authors.size - 1] }

fn is_theirs(authors: [Text], member: Str) -> Bool {
  member == authors[0] or member == holder(authors)
}

// `is_as_judged` is false once something has happened that no approver was shown, and `is_alone`
// once anything has been filed, or posted under another pass. `later_approvers` approved the passes
// that it was combined with.
data Open {
  id: Text,
  authors: List<Text>,
  approvers: List<Text>,
  later_approvers: List<Text> = [],
  is_older_than_upgrade: Bool = false,
  left: List<Transfer>,
  posted: List<Transfer> = [],
  ends: Moment,
  own: Shifts,
  cleared: Shifts,
  is_as_judged: Bool = true,
  is_alone: Bool = true,
}

// `seen` has each step and how it ended, as in "post beyond_approval".
type Run {
  rng: Rng,
  state: State = State(),
  now: Moment = model.day(11, 31).start_of_day(),  // Every period has ended, and can be closed.
  plain: Plain,
  history: History,
  pending: List<Pending> = [],
  open: List<Open> = [],
  ended: List<Open> = [],
  seen: Set<Text> = Set(),
}

// Makes a change as this person, and returns "ok" or the refusal's code.
fn Run.change(
  edit self,
  member: Str,
  work: fn(edit State, edit Tx, Viewer) fails error.Error,
) -> Text {
  @now += 1ms  // A fake Tx makes its ids from the time.
  var after = copy @state, tx = saved_state.fake_tx(member, @now)
  viewer = access.for_change(after, tx, "acme", :take_part)
  work(edit after, edit tx, viewer) catch e { return e.client_code() }
  saved_state.run_rules(@state, after, edit tx)
  expect tx.broken_rule.map(broken => "{broken.text()}") == none
  @state = after
  "ok"
}

fn viewer_of(state: State) -> Viewer {
  access.for_change(state, saved_state.fake_tx("owner", Moment.epoch()), "acme", :take_part)
}

// The run begins with every period closed but the last, and most of their reports filed.
fn Run.new(seed: u64) -> Run {
  var rng = random.new(seed), state = State()
  books = drawn.draw_books(edit rng, period_count - 1)
  posted = draw_transfers(edit rng, 6)
  var people =
    Map.of(Role.all, role => (Text(role.name), Person { name: role.name, roles: [role] }))
  people[deputy] = Person { name: deputy, roles: Role.all }
  state.add_client(vendor.the_vendor(), "acme", Client { name: "Acme", country: :brazil, people })
  state.books.put("acme", Private("acme", books))
  for at, entry in as_entries(posted) {
    records.post(edit state, viewer_of(state), books, "e{at}", Posted {
      entry,
      by: "bookkeeper",
      at: Moment.epoch(),
    })
  }

  var run = Run { rng, state, plain: Plain { books, posted }, history: History(books) }
  for _ in 0..10 { run.file() }
  run
}

// Files or amends a report, now and then with a wrong figure.
fn Run.file(edit self) {
  books = copy @plain.books
  id = FilingId { period: @rng.below(books.closed), report: @rng.below(2) }
  var values = said(books, @plain.after([]), id), sent = Map<Text, Amount>()
  if one_in(edit @rng, 8) { values[0] += 4 }
  for at, name in books.reports[id.report].figures { sent[name] = amount(values[at]) }
  filing = Filing { id, figures: reports.filed_figures(books, books.reports[id.report], sent) }
  expect @change("tax_officer", (state, tx, viewer) => {
    now = filings.closed_values(state, viewer, books)[id.period]
    records.file(edit state, viewer, filing, now, "r", tx.now)
  }) == "ok"

  @plain.filed[id] = values
  @history.file(id, values, @plain.after([]))
  for edit pass in @open { (pass.is_as_judged, pass.is_alone) = (false, false) }
}

// Revises a formula for the open period, and sometimes closes that.
fn Run.revise(edit self) {
  own = @rng.below(@plain.books.figures.size)
  formula = drawn.draw_formula(edit @rng, own)
  closed = if one_in(edit @rng, 2) { period_count } else { @plain.books.closed }
  expect @change("owner", (state, _, viewer) => {
    var books = records.books(state, viewer)
    figures.revise(edit books, own, formula)
    records.save_books(edit state, viewer, Books { ..books, closed })
  }) == "ok"

  @plain.books.figures[own].revisions.push(figures.Revision { from: @plain.books.closed, formula })
  @plain.books.closed = closed
}

// One draft in three reverses an entry and posts nearly the same one, so its halves offset.
fn Run.submit(edit self) {
  var transfers = draw_transfers(edit @rng, 2, @plain.books.closed)
  if one_in(edit @rng, 3) {
    first = copy transfers[0]
    transfers.push(Transfer {
      ..first,
      debit: first.credit,
      credit: first.debit,
      cents: first.cents + 1,
    })
  }

  id = "c{(@pending.size + @open.size + @ended.size).zero_pad(2)}"
  author: Text = if one_in(edit @rng, 4) { deputy } else { "bookkeeper" }
  correction = Correction { author, submitted_at: @now, reason: "r", draft: as_entries(transfers) }

  expect @change(
    author,
    (state, _, viewer) => records.add_correction(edit state, viewer, id, correction),
  ) == "ok"
  @pending.push(Pending { id, authors: [author], transfers })
}

fn Run.shifts(self, draft: Pending) -> Shifts {
  @plain.shifts(draft.transfers, @open.map(it => it.left))
}

fn Run.is_needed(self, role: Role, shifts: Shifts) -> Bool {
  role is :controller or shifts.any((id, cents) => {
    @plain.books.reports[id.report].approvals.any(
      rule => rule.role == role and cents >= rule.from.units
    )
  })
}

// An open pass shares in a report's shift if it would disturb that report after this draft.
fn Run.shared_shifts(self, draft: Pending, position: Size) -> Shifts {
  later = Plain { ..@plain, posted: @plain.posted + draft.transfers }
  passes = @open.map(it => it.left)
  disturbed = later.shifts(passes[position], passes[..position] + passes[position + 1..])
  var shifts = @shifts(draft)
  shifts.retain((id, _) => disturbed.has(id))
  shifts
}

// Whether the member wrote or holds the draft, or an open pass that shares in its shifts.
fn Run.is_author(self, member: Str, draft: Pending) -> Bool {
  for position, pass in @open {
    if is_theirs(pass.authors, member) and not @shared_shifts(draft, position).is_empty() {
      return true
    }
  }

  is_theirs(draft.authors, member)
}

fn Run.approve(edit self, at: Size, member: Str) {
  id = copy @pending[at].id
  shifts = @shifts(@pending[at])
  code = @change(member, (state, tx, viewer) => {
    case = judging.judge(state, viewer, records.pending_draft(state, viewer, id), tx.now)
    expect Map.of(case.found, it => (it.id, it.shift.units)) == shifts
    _ = judging.approve(
      edit state,
      viewer,
      id,
      corrections.stamp(case.found),
      tx.now,
      :judged(case),
    )
  })

  roles =
    Role.all.filter(role => (member == deputy or member == role.name) and @is_needed(role, shifts))
  is_own = @is_author(member, @pending[at])
  expect code
    == if is_own { "own_correction" } else if roles.is_empty() { "not_needed" } else { "ok" }
  @seen.add("approve {code}")
  if code != "ok" { return }

  for role in roles { @pending[at].given.push(Given { role, by: member, shifts }) }
  saved = records.correction(@state, viewer_of(@state), id).approvals
  expect saved.map(it => (it.by, it.role)) == @pending[at].approvals().map(it => (it.by, it.role))
}

fn Run.issue(edit self, at: Size) {
  draft = copy @pending[at]
  shifts = @shifts(draft)
  is_approved = Role.all.filter(role => @is_needed(role, shifts)).all(role => {
    draft.approvals().any(given => {
      given.role == role
        and not @is_author(given.by, draft)
        and shifts.all((id, cents) => (given.shifts.get(id) else -1) >= cents)
    })
  })

  code = @change(holder(draft.authors), (state, tx, viewer) => {
    case = judging.judge(state, viewer, records.pending_draft(state, viewer, draft.id), tx.now)
    judging.issue(edit state, viewer, draft.id, tx.now, :judged(case))
  })

  expect code
    == if @open.size == 6 { "over_quota" } else if is_approved { "ok" } else { "needs_approval" }
  @seen.add("issue {code}")
  if code != "ok" { return }

  approvers = draft.given.map(given => given.by)
  for position in 0..@open.size {
    for id, cents in @shared_shifts(draft, position) {
      for member in approvers { @open[position].later_approvers.push_unique(member) }
      @open[position].cleared[id] = max(cents, @open[position].cleared.get(id) else 0)
    }
  }

  _ = @pending.remove(at)
  @open.push(Open {
    id: draft.id,
    authors: draft.authors,
    approvers,
    left: draft.transfers,
    ends: @now + 1h,
    own: shifts,
    cleared: shifts,
  })
}

fn Run.try_posting(edit self, pass: Open, transfers: [Transfer]) -> Text {
  code = @change(
    holder(pass.authors),
    (state, tx, viewer) => judging.post(
      edit state,
      edit tx,
      viewer,
      pass.id,
      as_entries(transfers),
    ),
  )
  @seen.add("post {code}")
  code
}

// The figures as they would be if the pass had posted nothing.
fn Run.without(self, pass: Open) -> Sheet {
  @plain.after(pass.posted.map(it => Transfer { ..it, debit: it.credit, credit: it.debit }))
}

// Whether the pass's parts add up to no more than its own approvers were shown, or its draft does.
fn Run.is_within_reach(self, pass: Open, part: [Transfer]) -> Bool {
  (unused, today) = (@without(pass), @plain.after([]))
  (later, used_up) = (@plain.after(part), @plain.after(pass.left))
  for id in @plain.filed.keys() {
    (start, was) = (said(@plain.books, unused, id), said(@plain.books, today, id))
    limit = max(pass.own.get(id) else 0, gap(said(@plain.books, used_up, id), start))
    for at, cents in said(@plain.books, later, id) {
      if cents != was[at] and (cents - start[at]).abs() > limit { return false }
    }
  }

  true
}

fn Run.may_post(self, pass: Open, part: [Transfer]) -> Bool {
  (today, later, used_up) = (@plain.after([]), @plain.after(part), @plain.after(pass.left))
  @plain.filed.all((id, filed) => {
    (was, after) = (said(@plain.books, today, id), said(@plain.books, later, id))
    cleared = pass.cleared.get(id) else return was == after
    room = min(cleared, max(pass.own.get(id) else 0, gap(said(@plain.books, used_up, id), filed)))
    List
      .filled_by(
        filed.size,
        at => (after[at] - filed[at]).abs() <= max(room, (was[at] - filed[at]).abs()),
      )
      .all(it => it)
  })
}

// Posts all that's left of a pass, or all or some of one of its transfers.
fn Run.post(edit self, at: Size, is_whole: Bool) {
  pass = copy @open[at]
  which = @rng.below(pass.left.size)
  var part = copy pass.left, left = List<Transfer>()
  if not is_whole {
    (part, left) = ([pass.left[which]], pass.left)
    if one_in(edit @rng, 3) { part[0].cents = 1 + @rng.below(part[0].cents) }
    left[which].cents -= part[0].cents
    left.retain(it => it.cents > 0)
  }

  code = @try_posting(pass, part)
  is_allowed = @may_post(pass, part) and @is_within_reach(pass, part)
  expect code == if is_allowed { "ok" } else { "beyond_approval" }

  // What was approved is never refused, in whatever order the passes are used.
  if left.is_empty() and pass.is_as_judged { expect code == "ok" }
  if code != "ok" { return }

  // And by itself, no pass takes a report further off than its own approvers were shown.
  (today, later) = (@plain.after([]), @plain.after(part))
  for id, filed in @plain.filed {
    (was, after) =
      (gap(said(@plain.books, today, id), filed), gap(said(@plain.books, later, id), filed))
    if after <= max(was, pass.own.get(id) else 0) { continue }
    expect not pass.is_alone
    @seen.add("post a combined effect")
  }

  @plain.posted += part
  @history.post(pass.id, later)
  @open[at].posted += part
  for edit other in @open {
    if other.id != pass.id { other.is_alone = false }
    if not left.is_empty() { other.is_as_judged = false }
  }

  if left.is_empty() { @ended.push(@open.remove(at)) } else { @open[at].left = left }
}

fn Run.overdraw(edit self, at: Size) {
  var part = copy @open[at].left
  part[0].cents += 1
  expect @try_posting(copy @open[at], part) == "over_total"
}

fn Run.close(edit self, at: Size) {
  id = copy @open[at].id
  expect @change("controller", (state, tx, viewer) => {
    var correction = records.correction(state, viewer, id)
    correction.close(viewer.member, tx.now)
    records.save_correction(edit state, viewer, id, correction)
  }) == "ok"

  @ended.push(@open.remove(at))
}

// Only the bookkeeper and the deputy keep books. Returns the correction's authors afterwards.
fn Run.hand_over(edit self, id: Str, authors: [Text], is_barred: fn(Str) -> Bool) -> List<Text> {
  from = holder(authors)
  other: Text = if from == deputy { "bookkeeper" } else { deputy }
  senders: List<Text> = [from, "controller", other, "director"]
  sender = pick(edit @rng, senders)
  recipients: List<Text> = [other, other, other, other, from, "controller"]
  to = pick(edit @rng, recipients)
  code =
    @change(sender, (state, tx, viewer) => judging.hand_over(edit state, viewer, id, to, tx.now))
  expect code
    == if sender != from and sender != "controller" and sender != deputy {
      "wrong_role"
    } else if to == "controller" {
      "not_bookkeeper"
    } else if to == from {
      "same_author"
    } else if is_barred(to) {
      "own_correction"
    } else {
      "ok"
    }

  @seen.add("hand over {code}")
  if code == "ok" { authors + [to] } else { authors }
}

fn Run.hand_over_draft(edit self, at: Size) {
  draft = copy @pending[at]
  @pending[at].authors = @hand_over(draft.id, draft.authors, _ => false)
}

fn Run.hand_over_pass(edit self, at: Size) {
  pass = copy @open[at]
  var barred = pass.approvers + pass.later_approvers
  if pass.is_older_than_upgrade {
    for other in @open + @ended {
      if other.ends > pass.ends
          and other.own.any((id, cents) => (pass.cleared.get(id) else -1) >= cents) {
        barred += other.approvers
      }
    }
  }

  authors = @hand_over(pass.id, pass.authors, to => barred.has(to))
  @open[at].authors = authors
  if authors == pass.authors { return }
  if pass.is_older_than_upgrade { @seen.add("hand over across an upgrade") }

  // Whoever had it can't use it now.
  expect @try_posting(pass, pass.left) == "not_author"
}

// A pass is over at the end of its hour, even before the job has recorded that.
fn Run.wait(edit self) {
  @now += 20m
  for pass in @open.filter(it => it.ends <= @now) {
    expect @try_posting(pass, pass.left) == "pass_closed"
    expect @change("owner", (state, _, _) => expiry.expire(edit state, "acme", [pass.id])) == "ok"
    @ended.push(pass)
    @seen.add("expire ok")
  }

  @open.retain(it => it.ends > @now)
}

fn Run.check_flags(self) {
  var wanted = List<Text>()
  today = @plain.after([])
  for id, filed in @plain.filed {
    report = @plain.books.reports[id.report]
    for at, cents in said(@plain.books, today, id) {
      if cents != filed[at] {
        wanted.push("p{id.period} {report.name} {report.figures[at]} {filed[at]} {cents}")
      }
    }
  }

  listed = filings.amendments(@state, viewer_of(@state)).flat_map(it => {
    it.differences.map(
      one => "{it.period} {it.report} {one.figure} {one.filed.units} {one.now.units}"
    )
  })

  expect listed.sorted() == wanted.sorted()
}

// Leaves no more of trails and later approvers than the last release without trails would have
// saved.
fn Run.upgrade(edit self) {
  @state.parts.clear()
  @state.rounds.clear()
  @state.snapshots.clear()
  for pass in @open + @ended {
    viewer = viewer_of(@state)
    var correction = records.correction(@state, viewer, pass.id)
    if edit correction.status is :issued(grant) {
      grant.is_in_trails = false
      grant.later_approvers = none
    }

    records.save_correction(edit @state, viewer, pass.id, correction)
  }

  for edit pass in @open { pass.is_older_than_upgrade = true }
  @history.upgrade()
}

fn Run.filed_in_order(self) -> List<FilingId> {
  @plain.filed.keys().sorted_by(id => (id.period, id.report))
}

fn Run.name(self, id: FilingId) -> Text { "p{id.period} {@plain.books.reports[id.report].name}" }

fn trail_lines(state: State, id: FilingId) -> List<Text> {
  trail.trail(state, viewer_of(state), id).versions.flat_map(version => version.figures.map(it => {
    start = "{version.number} {it.figure} {it.filed.units}"
    match (it.unexplained, it.parts, it.books) {
      (none, none, none) => start
      (some(unexplained), some(parts), some(books)) => {
        expect it.filed + unexplained + parts.sum(part => part.change) == books
        listed = parts.map(part => (part.correction, part.change.units))
        "{start} {unexplained.units} {listed} {books.units}"
      }
      _ => panic("a figure has all three or none")
    }
  }))
}

fn Run.check_trails(edit self) {
  viewer = viewer_of(@state)
  for id in @plain.filed.keys() {
    expect trail_lines(@state, id) == @history.trail(id)
    for at, settled in @history.settles(id) {
      expect (records.snapshot(@state, viewer, id, at + 1)?.settles else []) == settled
      if settled.size > 1 { @seen.add("file to settle several") }
    }
  }
}

fn amendment_lines(listed: [filings.Amendment]) -> List<Text> {
  listed.map(it => "{it.period} {it.report} {it.corrections}")
}

fn Run.check_corrections(edit self) {
  viewer = viewer_of(@state)
  today = @plain.after([])
  outstanding = Map.of(@filed_in_order(), id => (id, @history.outstanding(id)))
  flagged = outstanding.keys().filter(id => said(@plain.books, today, id) != @plain.filed[id])
  expect amendment_lines(filings.amendments(@state, viewer))
    == flagged.map(id => "{@name(id)} {outstanding[id]}")

  for pass in @open + @ended {
    correction = records.correction(@state, viewer, pass.id)
    reply = CorrectionReply(@state, viewer, pass.id, correction, @now)
    expect reply.hand_overs.map(it => it.from) + [reply.author] == pass.authors
    expect reply.hand_overs.map(it => it.to) == pass.authors[1..]

    disturbed = (reply.disturbed else panic("it has a pass")).map(it => {
      changes = it.changes.map(one => (Text(one.figure), one.change.units))
      ("{it.period} {it.report}", it.outstanding, changes)
    })

    effects =
      outstanding.map((id, ids) => (@name(id), ids.has(pass.id), @history.effect(id, pass.id)))
    expect disturbed == effects.filter(it => not it.2.is_empty())

    listed = reply.to_amend else continue
    is_before_trails = @history.has_postings_before_trails(pass.id)
    if is_before_trails and not disturbed.is_empty() { @seen.add("post across an upgrade") }
    wanted = if is_before_trails {
      flagged
    } else {
      outstanding.keys().filter(id => outstanding[id].has(pass.id))
    }

    expect amendment_lines(listed) == wanted.map(id => "{@name(id)} {outstanding[id]}")
  }
}

fn Run.check(edit self) {
  @check_flags()
  @check_trails()
  @check_corrections()
}

// Most drafts are approved and issued at once. The rest wait while the books move on.
fn Run.decide(edit self) {
  if @pending.is_empty() or one_in(edit @rng, 2) { @submit() }
  at = @rng.below(@pending.size)
  for role in [Role.controller, :tax_officer, :director] {
    if not one_in(edit @rng, 5) { @approve(at, role.name) }
  }

  if one_in(edit @rng, 5) { @hand_over_draft(at) }
  if one_in(edit @rng, 5) { @approve(at, deputy) }
  if one_in(edit @rng, 5) { @hand_over_draft(at) }

  if not one_in(edit @rng, 5) { @issue(at) }
}

fn Run.step(edit self) {
  roll = @rng.below(20)
  if roll < 8 or @open.is_empty() { return @decide() }
  at = @rng.below(@open.size)
  if one_in(edit @rng, 3) { @hand_over_pass(at) }
  match roll {
    8..=10 => @post(at, is_whole: false)
    11..=13 => @post(at, is_whole: true)
    14 => @overdraw(at)
    15 => @close(at)
    16 => @wait()
    17 => @file()
    18 => @revise()
    else => if not @ended.is_empty() {
      pass = pick(edit @rng, @ended)
      expect @try_posting(pass, pass.left) == "pass_closed"
    }
  }
}

// Takes 30 steps, tries to use up the passes that are left, and files again. Half of the runs are
// upgraded on the way. Returns what it has seen.
fn play(seed: u64) -> Set<Text> {
  var run = Run(seed)
  for step in 0..30 {
    if seed % 60 == step { run.upgrade() }
    run.step()
    run.check()
  }

  for at in reverse 0..run.open.size {
    run.post(at, is_whole: true)
    run.check()
  }

  for _ in 0..4 {
    run.file()
    run.check()
  }

  run.seen
}

// These are run in full even without --thorough.
test "300 runs agree with the model, and reach every kind of ending" {
  set_time_limit(5m)
  var seen = Set<Text>()
  for seed in 0..300 { seen.add_all(play(u64(seed))) }
  expect seen.keys().sorted() == [
    "approve not_needed",
    "approve ok",
    "approve own_correction",
    "expire ok",
    "file to settle several",
    "hand over across an upgrade",
    "hand over not_bookkeeper",
    "hand over ok",
    "hand over own_correction",
    "hand over same_author",
    "hand over wrong_role",
    "issue needs_approval",
    "issue ok",
    "issue over_quota",
    "post a combined effect",
    "post across an upgrade",
    "post beyond_approval",
    "post not_author",
    "post ok",
    "post over_total",
    "post pass_closed",
  ]
}

test "any run agrees with the model" (seed: u64) {
  set_time_limit(5m)
  _ = play(seed)
}
