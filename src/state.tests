// These tests break each rule in rules.stet on purpose. The routes never do, so nothing else
// would notice if a rule were weakened or removed.
import time { Date }
import ./books { Account, Period }
import ./clients { Country, Person }
import ./corrections { Approval, Decline, Grant, HandOver }
import ./figures { Figure, Formula, Revision, Term }
import ./journal { Entry, Line }
import ./money { Amount, Money }
import ./passes { Pass }
import ./reports { ApprovalRule, FiledFigure, FilingId, Report }

// Ann owns the client "acme", and Bo keeps its books.
fn acme() -> Client {
  people: Map<Text, Person> = Map.of_pairs([
    ("ann", Person { name: "ann", roles: [:owner] }),
    ("bo", Person { name: "bo", roles: [:bookkeeper] }),
  ])

  Client { name: "Acme", country: :brazil, people }
}

fn day(text: Str) -> Date { Date.parse(text) else panic("that's a date") }

// January is closed, and February is open.
fn acme_books() -> Books {
  Books {
    accounts: [Account { code: "cash", name: "Cash" }, Account { code: "sales", name: "Sales" }],
    periods: [
      Period { name: "jan", first_day: day("2026-01-01"), last_day: day("2026-01-31") },
      Period { name: "feb", first_day: day("2026-02-01"), last_day: day("2026-02-28") },
    ],
    closed: 1,
    figures: [Figure { name: "tax", formula: Formula { terms: [] } }],
    reports: [
      Report {
        name: "a",
        figures: ["tax"],
        approvals: [ApprovalRule { role: :director, from: 9 }],
      },
      Report { name: "b", figures: ["tax"], approvals: [] },
    ],
  }
}

fn with_acme() -> State {
  var state = State {}
  state.clients.put("acme", Private("acme", acme()))
  state.books.put("acme", Private("acme", acme_books()))
  state
}

// Returns the name of the rule that this edit breaks, or "" if it's allowed.
fn broken_rule(
  before: State,
  user_id: Str,
  now: Moment = Moment.epoch(),
  make_edit: fn(edit State),
) -> Text {
  var after = copy before, tx = saved_state.fake_tx(user_id, now)
  make_edit(edit after)
  saved_state.run_rules(before, after, edit tx)
  if tx.broken_rule is some(broken) { "{broken.text()}" } else { "" }
}

test "only an owner changes a client" {
  renamed = Private("acme", Client { ..acme(), name: "Other" })
  expect broken_rule(with_acme(), "ann", state => state.clients.put("acme", renamed)) == ""
  expect broken_rule(with_acme(), "bo", state => state.clients.put("acme", renamed))
    == "only an owner changes a client"
}

fn rule_broken_by_books(user_id: Str, changed: Books) -> Text {
  in_march = day("2026-03-15").start_of_day()
  broken_rule(
    with_acme(),
    user_id,
    in_march,
    state => state.books.put("acme", Private("acme", changed)),
  )
}

test "only a client's people change its books" {
  changed = Books { ..acme_books(), closed: 2 }
  expect rule_broken_by_books("bo", changed) == ""
  expect rule_broken_by_books("cy", changed) == "only a client's people change its books"
}

fn revised_from(from: Size) -> Books {
  var changed = acme_books()
  changed.figures[0].revisions.push(Revision { from, formula: Formula { terms: [], plus: 1 } })
  changed
}

test "definitions are kept, and closed periods stay closed" {
  expect rule_broken_by_books("ann", revised_from(1)) == ""

  changed = each(
    Books { ..acme_books(), closed: 0 },
    Books { ..acme_books(), accounts: acme_books().accounts.reversed() },
    Books { ..acme_books(), periods: [] },
    Books { ..acme_books(), figures: [] },
    revised_from(0),
  )

  expect rule_broken_by_books("ann", changed)
    == "definitions are kept, and closed periods stay closed"
}

fn with_march(last_day: Str) -> Books {
  var changed = acme_books()
  changed.periods.push(Period {
    name: "mar",
    first_day: day("2026-03-01"),
    last_day: day(last_day),
  })

  changed
}

test "a new period has at most 371 days, and an older one may have more" {
  expect rule_broken_by_books("ann", with_march("2027-03-06")) == ""
  expect rule_broken_by_books("ann", with_march(each("2027-03-07", "9999-12-31")))
    == "a new period has at most 371 days"

  var before = with_acme(), changed = with_march("2027-12-31")
  before.books.put("acme", Private("acme", changed))
  now = day("2028-02-15").start_of_day()
  changed.add_period(Period {
    name: "next",
    first_day: day("2028-01-01"),
    last_day: day("2028-01-31"),
  })

  for at in 1..4 { changed.close(at, :brazil, now) }
  expect broken_rule(before, "ann", now, state => state.books.put("acme", Private("acme", changed)))
    == ""
}

const closed_early = "a period is closed only once it has ended in its client's country"

test "a period is closed only once it has ended in its client's country" {
  (country, ends): (Country, Str) =
    each((:brazil, "2026-03-01T03:00:00Z"), (:mexico, "2026-03-01T06:00:00Z"))
  end = time.parse(ends) else panic("that's a time")
  var before = with_acme()
  before.clients.put("acme", Private("acme", Client { ..acme(), country }))

  // February is closed alone, along with January, or in books that are new.
  match each(0..3) {
    0 => {}
    1 => before.books.put("acme", Private("acme", Books { ..acme_books(), closed: 0 }))
    else => before.books.clear()
  }

  closed = Private("acme", Books { ..acme_books(), closed: 2 })
  for (now, broken) in [(end - 1ms, closed_early), (end, "")] {
    expect broken_rule(before, "ann", now, state => state.books.put("acme", closed)) == broken
  }
}

fn sale(date: Str) -> Posted {
  lines: List<Line> = [
    Line { account: "cash", side: :debit, amount: 5 },
    Line { account: "sales", side: :credit, amount: 5 },
  ]

  Posted { entry: Entry { date: day(date), memo: "A sale", lines }, by: "bo", at: Moment.epoch() }
}

fn set_movements(edit state: State, period: Int, by_account: [Amount]) {
  state.movements.put(("acme", period), Private("acme", Movements { by_account }))
}

fn add_entry(edit state: State, period: Int, posted: Posted) {
  state.entries.put(("acme", period, "e"), Private("acme", posted))
  set_movements(edit state, period, [5, -5])
}

test "nothing is posted in a closed period, or by a stranger" {
  expect broken_rule(with_acme(), "bo", state => add_entry(edit state, 1, sale("2026-02-01"))) == ""
  expect broken_rule(with_acme(), "cy", state => add_entry(edit state, 1, sale("2026-02-01")))
    == "only a client's people change its books"

  (period, date) = each((0, "2026-01-31"), (0, "2026-02-01"), (1, "2026-01-31"))
  expect broken_rule(with_acme(), "bo", state => add_entry(edit state, period, sale(date)))
    == "nothing is posted in a closed period without a pass"
}

test "an entry is never changed" {
  var before = with_acme()
  add_entry(edit before, 1, sale("2026-02-01"))
  expect broken_rule(before, "bo", state => add_entry(edit state, 1, sale("2026-02-02")))
    == "an entry is never changed"
  expect broken_rule(before, "bo", state => state.entries.clear()) == "an entry is never changed"
}

test "a write that was done is never forgotten" {
  var before = with_acme()
  before.done.put([1; 32], Private("acme", Done {}))
  expect broken_rule(before, "bo", state => state.done.put([2; 32], Private("acme", Done {}))) == ""

  forgotten = "a write that was done is never forgotten"
  expect broken_rule(before, "bo", state => state.done.clear()) == forgotten
  expect broken_rule(before, "bo", state => state.done.put([1; 32], Private("other", Done {})))
    == forgotten
}

const misposted = "an account moves by just what's posted to it"

test "only an entry moves an account" {
  var before = with_acme()
  add_entry(edit before, 1, sale("2026-02-01"))
  expect broken_rule(before, "bo", state => set_movements(edit state, each(0, 1), [6, -6]))
    == misposted
  expect broken_rule(before, "bo", state => state.movements.clear()) == misposted
}

// A second sale of 5 is posted in February, and then a period's movements are set.
fn rule_broken_by_moving(
  period: Int,
  by_account: [Amount],
  posted: Posted = sale("2026-02-02"),
) -> Text {
  var before = with_acme()
  add_entry(edit before, 1, sale("2026-02-01"))
  broken_rule(before, "bo", state => {
    state.entries.put(("acme", 1, "second"), Private("acme", posted))
    set_movements(edit state, period, by_account)
  })
}

test "an entry moves its own accounts, in its own period, by its own amounts" {
  expect rule_broken_by_moving(1, [10, -10]) == ""
  expect rule_broken_by_moving(0, [5, -5]) == misposted

  wrong: List<List<Amount>> = [
    [5, -5],
    [0, 0],
    [10.01, -10.01],
    [15, -15],
    [10, -5],
    [10],
    [10, -10, 1],
  ]
  for by_account in wrong { expect rule_broken_by_moving(1, by_account) == misposted }

  lines: List<Line> = [
    Line { account: "cash", side: :debit, amount: 5 },
    Line { account: "gold", side: :credit, amount: 5 },
  ]

  posted = sale("2026-02-02")
  unknown = Posted { ..posted, entry: Entry { ..posted.entry, lines } }
  expect rule_broken_by_moving(1, [10, -5], unknown) == misposted
}

fn version(number: Int) -> Private<Version> {
  Private("acme", Version { number, figures: [], receipt: "r", by: "bo", at: Moment.epoch() })
}

test "a filed version is never lost" {
  var before = with_acme()
  before.superseded.put(("acme", 0, 0, 1), version(1))
  before.filings.put(("acme", 0, 0), version(2))
  expect broken_rule(before, "bo", state => {
    state.superseded.put(("acme", 0, 0, 2), version(2))
    state.filings.put(("acme", 0, 0), version(3))
  }) == ""

  lost = "a filed version is never lost"
  expect broken_rule(before, "bo", state => state.filings.put(("acme", 0, 0), version(3))) == lost
  expect broken_rule(before, "bo", state => state.filings.clear()) == lost
  expect broken_rule(before, "bo", state => state.superseded.clear()) == lost
}

fn drafted() -> Correction {
  Correction {
    author: "bo",
    submitted_at: Moment.epoch(),
    reason: "r",
    draft: [sale("2026-01-31").entry],
  }
}

fn approved_by(member: Str) -> Correction {
  approval = Approval { role: :controller, by: member, at: Moment.epoch(), shown: Frozen.of(Map()) }
  Correction { ..drafted(), approvals: [approval] }
}

fn put_correction(edit state: State, correction: Correction) {
  state.corrections.put(("acme", "c"), Private("acme", correction))
}

fn may_move(user_id: Str, from: Correction?, to: Correction) -> Bool {
  var before = with_acme()
  if from is some(earlier) { put_correction(edit before, earlier) }
  broken_rule(before, user_id, state => put_correction(edit state, to)) == ""
}

test "a correction only moves forward, by others' own approvals" {
  expect may_move("bo", none, drafted()) and may_move("ann", drafted(), approved_by("ann"))
  expect not may_move("ann", none, drafted()) and not may_move("bo", none, approved_by("ann"))
  expect not may_move("bo", drafted(), approved_by(each("ann", "bo")))
  expect not may_move("bo", drafted(), Correction {
    ..drafted(),
    draft: [sale("2026-01-30").entry],
  })

  declined = Correction {
    ..drafted(),
    status: :declined(Decline { by: "bo", at: Moment.epoch(), reason: "r" }),
  }

  expect may_move("bo", drafted(), declined) and not may_move("bo", declined, drafted())
}

test "an approval is only replaced by its own giver, in the same role" {
  first = approved_by("cy")
  both = Correction { ..first, approvals: first.approvals + approved_by("ann").approvals }
  expect may_move("ann", first, both) and not may_move("ann", first, approved_by("ann"))
  expect not may_move("ann", both, first)

  var changed = copy both
  changed.approvals[1].at += 1ms
  expect may_move("ann", both, changed)
  if each(false, true) {
    changed.approvals[0].at += 1ms
  } else {
    changed.approvals[1].role = :director
  }

  expect not may_move("ann", both, changed)
}

fn with_pass(pass: Pass) -> Correction {
  Correction { ..approved_by("ann"), status: :issued(Grant { pass, cleared: Map() }) }
}

test "a pass keeps its list of approvers" {
  approved = Correction {
    ..drafted(),
    approvals: approved_by("cy").approvals + approved_by("ann").approvals,
  }

  issued = Correction { ..with_pass(new_pass()), approvals: approved.approvals }
  expect may_move("bo", approved, issued)
  expect not may_move(each("bo", "ann"), each(approved, issued), with_pass(new_pass()))
}

fn new_pass(at: Moment = Moment.epoch()) -> Pass { Pass(drafted().draft, at) }

test "a pass needs an approval, and can't be widened, prolonged or opened again" {
  issued = with_pass(new_pass())
  expect may_move("bo", approved_by("ann"), issued)
  expect not may_move("bo", drafted(), Correction { ..issued, approvals: [] })
  expect not may_move("bo", issued, with_pass(new_pass(Moment.epoch() + 1m)))
  expect not may_move("bo", issued, with_pass(Pass([sale("2026-01-30").entry], Moment.epoch())))
  expect not may_move("bo", issued, approved_by("ann"))

  var closed = new_pass()
  closed.close("bo", Moment.epoch())
  expect may_move("bo", issued, with_pass(closed)) and not may_move("bo", with_pass(closed), issued)
}

// Posts a sale under the pass, and charges the pass for the drafted one if `is_charged`.
fn rule_broken_under(pass: Pass, date: Str, is_charged: Bool) -> Text {
  var before = with_acme(), after = copy pass
  put_correction(edit before, with_pass(pass))
  if is_charged { after.admit(drafted().draft, pass.expires_at - 1m) }
  broken_rule(before, "bo", state => {
    put_correction(edit state, with_pass(after))
    add_entry(edit state, 0, Posted { ..sale(date), correction: "c" })
  })
}

test "an entry in a closed period fits an open pass, and is charged to it" {
  no_pass = "nothing is posted in a closed period without a pass"
  expect rule_broken_under(new_pass(), "2026-01-31", true) == ""
  expect rule_broken_under(new_pass(), "2026-01-30", true) == no_pass
  expect rule_broken_under(new_pass(Moment.epoch() - 1h), "2026-01-31", true) == no_pass
  expect rule_broken_under(new_pass(), "2026-01-31", false)
    == "a pass is charged for all that's posted under it"
}

test "a change that's made for nobody can only record an expiry" {
  late = with_pass(new_pass(Moment.epoch() - 1h))
  expect may_move("", late, late.expired())

  in_time = with_pass(new_pass())
  expect may_move("", in_time, in_time.expired())  // The clock may have been set back.

  var closed = copy in_time
  closed.close("bo", Moment.epoch())
  expect not may_move("", in_time, closed)
  expect not may_move("", approved_by("ann"), in_time)
}

test "a pass is for its own draft, and its hour starts when it's issued" {
  other = each(Pass([sale("2026-01-30").entry], Moment.epoch()), new_pass(Moment.epoch() + 1m))
  expect not may_move("bo", approved_by("ann"), with_pass(other))
}

test "two entries can't share one allowance by being charged to another" {
  draft = [sale("2026-01-30").entry, sale("2026-01-31").entry]
  var before = with_acme(), pass = Pass(draft, Moment.epoch())
  put_correction(edit before, with_pass(pass))
  pass.admit(draft, Moment.epoch())

  (date, broken) =
    each(("2026-01-30", ""), ("2026-01-31", "a pass is charged for all that's posted under it"))
  expect broken_rule(before, "bo", state => {
    put_correction(edit state, with_pass(pass))
    add_entry(edit state, 0, Posted { ..sale("2026-01-31"), correction: "c" })
    state.entries.put(("acme", 0, "second"), Private("acme", Posted {
      ..sale(date),
      correction: "c",
    }))

    set_movements(edit state, 0, [10, -10])
  }) == broken
}

// Ann hands the correction over.
fn handed(correction: Correction, to: Str = "cy") -> Correction {
  added = HandOver { from: correction.author, to, by: "ann", at: Moment.epoch() }
  Correction { ..correction, author: to, hand_overs: correction.hand_overs + [added] }
}

test "an author changes only by a hand-over, whose record is true and is kept" {
  once = handed(each(drafted(), with_pass(new_pass())))
  twice = handed(once, "di")
  expect may_move("ann", once, twice) and not may_move("bo", once, twice)
  expect not may_move("bo", none, handed(handed(drafted()), "bo"))

  var wrong = copy twice
  match each(0..8) {
    0 => wrong.hand_overs.truncate(1)
    1 => _ = wrong.hand_overs.remove(0)
    2 => wrong.hand_overs[0].by = "bo"
    3 => wrong.hand_overs[1].from = "bo"
    4 => wrong.hand_overs[1].to = "bo"
    5 => wrong.hand_overs[1].at += 1ms
    6 => wrong.author = "cy"
    else => wrong = Correction { ..once, hand_overs: [] }
  }

  expect not may_move("ann", once, wrong)
}

test "a hand-over changes nothing else, and is only for a correction that's live" {
  expect not may_move("ann", drafted(), handed(approved_by("ann")))
  expect not may_move("ann", approved_by("ann"), handed(with_pass(new_pass())))
  expect not may_move(
    "ann",
    with_pass(new_pass()),
    handed(with_pass(new_pass(Moment.epoch() + 1m))),
  )

  var closed = new_pass(), declined = drafted()
  closed.close("bo", Moment.epoch())
  declined.decline(Decline { by: "bo", at: Moment.epoch(), reason: "r" })
  ended = each(declined, with_pass(closed), with_pass(new_pass(Moment.epoch() - 1h)))
  expect not may_move("ann", ended, handed(ended))
}

test "a pass isn't handed to its approver, and a draft's submitter doesn't approve it" {
  expect may_move("ann", approved_by("ann"), handed(approved_by("ann"), "ann"))
  expect not may_move("ann", with_pass(new_pass()), handed(with_pass(new_pass()), "ann"))

  earlier = handed(handed(drafted()), "di")
  for (member, may) in [("ann", true), ("bo", false)] {
    expect may_move(member, earlier, Correction {
      ..earlier,
      approvals: approved_by(member).approvals,
    }) == may
  }
}

fn combined_by(later_approvers: List<Text>?) -> Correction {
  Correction {
    ..approved_by("ann"),
    status: :issued(Grant { pass: new_pass(), cleared: Map(), later_approvers }),
  }
}

test "a pass neither forgets who approved its combined effects, nor goes to one of them" {
  earlier = combined_by(["cy"])
  expect may_move("ann", earlier, combined_by(["cy", "di"]))
  expect not may_move("ann", earlier, each(combined_by(["di"]), combined_by(none)))
  expect not may_move("ann", combined_by(none), combined_by([]))
  expect may_move("ann", earlier, handed(earlier, "di"))
  expect not may_move("ann", earlier, handed(earlier, "cy"))
}

const unapproved = "a pass is only cleared for what was approved"

fn shift_of(amount: Money, report: Size = 0) -> Map<FilingId, Money> {
  Map.of_pairs([(FilingId { period: 0, report }, amount)])
}

// A controller has been shown a shift of 5.
fn shown_five() -> Correction {
  var correction = approved_by("ann")
  correction.approvals[0].shown = Frozen.of(shift_of(5))
  correction
}

fn cleared_for(cleared: Map<FilingId, Money>, own: Map<FilingId, Money>) -> Correction {
  Correction { ..shown_five(), status: :issued(Grant { pass: new_pass(), cleared, own }) }
}

test "a new pass is cleared for no more than a controller was shown" {
  var before = with_acme()
  put_correction(edit before, shown_five())
  for (cleared, own, broken) in [
    (shift_of(5), shift_of(5), ""),
    (shift_of(5.01), shift_of(5.01), unapproved),
    (shift_of(5), shift_of(6), unapproved),
    (shift_of(1, report: 1), shift_of(1, report: 1), unapproved),
  ] {
    expect broken_rule(before, "bo", state => put_correction(edit state, cleared_for(cleared, own)))
      == broken
  }
}

test "an open pass's limit rises only to that of one that's being issued" {
  var before = with_acme()
  put_correction(edit before, cleared_for(shift_of(1), shift_of(1)))
  before.corrections.put(("acme", "later"), Private("acme", shown_five()))
  later = Private("acme", cleared_for(shift_of(5), shift_of(5)))
  for (is_issued, cleared, own, broken) in [
    (true, shift_of(5), shift_of(1), ""),
    (false, shift_of(5), shift_of(1), unapproved),
    (true, shift_of(5.01), shift_of(1), unapproved),
    (true, shift_of(5), shift_of(5), unapproved),
  ] {
    expect broken_rule(before, "bo", state => {
      if is_issued { state.corrections.put(("acme", "later"), later) }
      put_correction(edit state, cleared_for(cleared, own))
    }) == broken
  }
}

// Cy's correction, for which Ann as a controller, and perhaps a director, were shown a shift of 9.
fn shown_nine(director: Str?) -> Correction {
  approval = Approval {
    role: :controller,
    by: "ann",
    at: Moment.epoch(),
    shown: Frozen.of(shift_of(9)),
  }

  var correction = Correction { ..drafted(), author: "cy", approvals: [approval] }
  if director is some(by) {
    correction.approvals.push(Approval { ..approval, role: :director, by })
  }

  correction
}

test "a limit needs each role that its report calls for, in someone other than the pass's author" {
  (director, is_raised, broken): (Str?, Bool, Str) = each(
    (some("di"), true, ""),
    (some("bo"), false, ""),
    (some("bo"), true, unapproved),
    (none, false, unapproved),
  )

  // Bo submitted the earlier one, and may have handed it over.
  var before = with_acme(), earlier = cleared_for(shift_of(1), shift_of(1))
  if each(false, true) { earlier = handed(earlier, "ed") }
  put_correction(edit before, earlier)
  before.corrections.put(("acme", "later"), Private("acme", shown_nine(director)))
  grant = Grant { pass: new_pass(), cleared: shift_of(9), own: shift_of(9) }
  later = Private("acme", Correction { ..shown_nine(director), status: :issued(grant) })
  expect broken_rule(before, "bo", state => {
    state.corrections.put(("acme", "later"), later)
    if is_raised {
      put_correction(edit state, Correction {
        ..earlier,
        status: cleared_for(shift_of(9), shift_of(1)).status,
      })
    }
  }) == broken
}

test "every row is kept, for the client in its key" {
  expect broken_rule(with_acme(), "ann", state => match each(0..5) {
    0 => state.clients.clear()
    1 => state.clients.put("acme", Private("other", acme()))
    2 => state.books.put("acme", Private("other", acme_books()))
    3 => state.corrections.put(("acme", "c"), Private("other", Correction {
      ..drafted(),
      author: "ann",
    }))
    else => state.filings.put(("acme", 0, 0), Private("other", Version {
      number: 1,
      figures: [],
      receipt: "r",
      by: "ann",
      at: Moment.epoch(),
    }))
  }) == "every row is kept, for the client in its key"
}

fn put_part(edit state: State, number: Int, change: Money, report: Int = 0, owner: Str = "acme") {
  state.parts.put(("acme", 0, report, number, "c"), Private(owner, Part {
    changes: [change],
    round: 0,
  }))
}

fn put_snapshot(edit state: State, number: Int, value: Amount, owner: Str = "acme") {
  state.snapshots.put(("acme", 0, 0, number), Private(owner, Snapshot {
    books: [value],
    settles: [],
  }))
}

// January's report shows the movement of cash, and has been amended. Only that version has a
// snapshot, and each has a part of 0.
fn with_trail() -> State {
  var state = with_acme(), defined = acme_books()
  defined.figures[0].formula.terms.push(Term { kind: :movement, of: "cash" })
  state.books.put("acme", Private("acme", defined))
  state.superseded.put(("acme", 0, 0, 1), version(1))
  state.filings.put(("acme", 0, 0), Private("acme", Version {
    number: 2,
    figures: [FiledFigure { figure: 0, value: 0 }],
    receipt: "r",
    by: "bo",
    at: Moment.epoch(),
  }))

  put_snapshot(edit state, 2, 0)
  for number in [1, 2] { put_part(edit state, number, 0) }
  state
}

test "a trail only grows, under its latest version" {
  expect broken_rule(with_trail(), "bo", state => match each(0..6) {
    0 => put_snapshot(edit state, 1, 0)
    1 => put_snapshot(edit state, 2, 1)
    2 => state.snapshots.clear()
    3 => put_part(edit state, 1, 1)
    4 => put_part(edit state, 1, 0, report: 1)
    else => state.parts.remove(("acme", 0, 0, 2, "c"))
  }) == "a trail only grows, under its latest version"
}

const unmatched = "a trail's parts move just as its figures do"

test "a trail's parts move just as its figures do" {
  expect broken_rule(with_trail(), "bo", state => put_part(edit state, 2, 5)) == unmatched

  var before = with_trail(), pass = new_pass()
  put_correction(edit before, with_pass(pass))
  pass.admit(drafted().draft, Moment.epoch())
  changes: List<(Money, Text)> = [(5, ""), (0, unmatched), (5.01, unmatched), (-5, unmatched)]
  for (change, broken) in changes {
    expect broken_rule(before, "bo", state => {
      put_correction(edit state, with_pass(pass))
      add_entry(edit state, 0, Posted { ..sale("2026-01-31"), correction: "c" })
      put_part(edit state, 2, change)
    }) == broken
  }
}

test "a trail's rows are changed by their client's people, and kept for that client" {
  (member, owner, broken) = each(
    ("bo", "acme", ""),
    ("cy", "acme", "only a client's people change its books"),
    ("bo", "other", "every row is kept, for the client in its key"),
  )

  var before = with_trail()
  before.parts.clear()
  expect broken_rule(before, member, state => match each(0..3) {
    0 => put_part(edit state, 2, 0, owner: owner)
    1 => put_snapshot(edit state, 3, 0, owner)
    else => state.rounds.put(("acme", 0, 0), Private(owner, Round { number: 1 }))
  }) == broken
}
