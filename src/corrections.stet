// A correction, from its draft to the end of its pass.
import codec
import error
import sha256
import ./books { Books }
import ./clients { Client, Role }
import ./impact { Disturbance, Standing, Trace, cents, cents_apart, cents_off, trace_posting }
import ./journal { Batch, Entry, Memo }
import ./money { Money }
import ./passes { Pass, Refusal }
import ./reports { Filing, FilingId, Report }

const max_approvers = 20
const max_hand_overs = 20

// An approval covers the shifts that its giver was shown, and no more. There can be thousands, so
// `shown` is shared between copies, and emptied once the pass has its limits.
pub data Approval { role: Role, by: Text, at: Moment, shown: Frozen<Map<FilingId, Money>> }

pub data Decline { by: Text, at: Moment, reason: Memo }

// `cleared` is how far the pass may take each report from its filed version. It starts as `own`,
// which its approvers were shown, and rises when a combined effect is approved for a later pass.
// `is_traced` is set by the pass's first posting, unless that was before there were trails.
// `later_approvers` approved the later passes that this one was combined with. It's none if the
// pass was issued before there were hand-overs.
pub data Grant {
  pass: Pass,
  cleared: Map<FilingId, Money>,
  own: Map<FilingId, Money> = Map(),
  is_traced: Bool = false,
  later_approvers: List<Text>? = none,
}

pub fn Grant.has_untraced_postings(self) -> Bool { @pass.spent > 0 and not @is_traced }

pub fn Grant.has_later_approver(self, member: Str) -> Bool {
  @later_approvers is some(members) and members.has(member)
}

fn Grant.keeps_approvers_of(self, was: Grant) -> Bool {
  match was.later_approvers {
    none => @later_approvers is none
    some(earlier) => @later_approvers is some(members) and earlier.all(it => members.has(it))
  }
}

pub type Status = pending | declined(Decline) | issued(Grant)

pub data HandOver { from: Text, to: Text, by: Text, at: Moment }

// `approvals` has each person's latest in each role. That and `hand_overs` have the oldest first.
pub data Correction {
  author: Text,
  submitted_at: Moment,
  reason: Memo,
  draft: Batch,
  approvals: List<Approval> = [],
  status: Status = :pending,
  hand_overs: List<HandOver> = [],
}

// Who approved it, in which role and when.
fn Correction.signatures(self) -> List<(Text, Role, Moment)> {
  @approvals.map(it => (it.by, it.role, it.at))
}

pub fn Correction.submitter(self) -> Str {
  if @hand_overs.is_empty() { @author } else { @hand_overs[0].from }
}

// A correction that's been handed over is still the work of whoever submitted it.
pub fn Correction.is_own(self, member: Str) -> Bool { member == @author or member == @submitter() }

// Who may approve a draft: the client's people, apart from its author, its submitter and
// `co_authors`. Those hold or submitted the open passes that have a part in its shifts, and that
// its approval will clear for them.
pub data Panel { client: Client, co_authors: List<Text> }

// Whether this role has to approve a correction that shifts the report by so much.
pub fn needs(report: Report, shift: Money, role: Role) -> Bool {
  role is :controller or report.approvals.any(rule => rule.role == role and shift >= rule.from)
}

spec fn is_needed(books: Books, it: Disturbance, role: Role) -> Bool {
  role is :controller
    or (books.reports.get(it.id.report) is some(report)
      and any rule in report.approvals { rule.role == role and it.shift >= rule.from })
}

spec fn is_called_for(books: Books, found: [Disturbance], role: Role) -> Bool {
  role is :controller or any it in found { is_needed(books, it, role) }
}

// A controller approves every correction, even one that disturbs no report.
pub fn approvers(books: Books, found: [Disturbance]) -> List<Role> {
  claim every role: Role { result.has(role) == is_called_for(books, found, role) }

  Role.all.filter(role => {
    role is :controller or found.any(it => needs(books.reports[it.id.report], it.shift, role))
  })
}

pub fn shifts(found: [Disturbance]) -> Map<FilingId, Money> {
  claim every id, shift in result {
    any it in found { it.id == id and it.shift == shift }
  }

  claim every it in found { result.has(it.id) }

  Map.of(found, it => (it.id, it.shift))
}

// An approver sends this back, so that they can't approve an effect that has changed since they
// looked at it.
pub fn stamp(found: [Disturbance]) -> Text {
  effect = found.map(it => "{it.id.period} {it.id.report} {it.shift}").join("\n")
  codec.hex(sha256.sha256(effect))
}

pub fn Correction.check_pending(self) {
  if @status is not :pending {
    fail error.conflict("that correction has been decided", code: "not_pending")
  }
}

// Approves in each of the member's roles that's needed.
pub fn Correction.approve(
  edit self,
  panel: Panel,
  member: Str,
  books: Books,
  found: [Disturbance],
  now: Moment,
) {
  // An approval records the shifts that were found, for someone who has the role and isn't an
  // author.
  claim every approval in @approvals {
    (old @approvals).has(approval)
      or (approval.by == member
        and @is_vouched_for(approval, panel, approval.role)
        and approval.shown == shifts(found))
  }

  claim if succeeds {
    any approval in @approvals { approval.by == member and approval.shown == shifts(found) }
  }

  claim identical(self, Correction { ..old self, approvals: @approvals })
  claim if (old @status) is :pending { @is_after(old self, member, now) }

  if @is_own(member) {
    fail error.forbidden("nobody approves their own correction", code: "own_correction")
  }

  if panel.co_authors.has(member) {
    fail error.forbidden(
      "your own pass has a part in this, so use or close it first",
      code: "own_correction",
    )
  }

  roles = approvers(books, found).filter(role => panel.client.has_role(member, role))
  if roles.is_empty() {
    fail error.conflict("your approval isn't needed", code: "not_needed")
  }

  others = Set.of(@approvals.filter(it => it.by != member).map(it => it.by))
  if others.size >= max_approvers {
    fail error.conflict("at most {max_approvers} people approve a correction", code: "over_quota")
  }

  @approvals.retain(it => it.by != member or not roles.has(it.role))
  shown = Frozen.of(shifts(found))
  @approvals += roles.map(role => Approval { role, by: member, at: now, shown })
}

// The roles whose approval is needed, and is missing or no longer enough.
pub fn Correction.waiting_for(
  self,
  panel: Panel,
  books: Books,
  found: [Disturbance],
) -> List<Role> {
  claim result.is_empty() == @is_approved(panel, books, found)

  approvers(books, found).filter(role => {
    not @approvals.any(
      approval => approval.role == role and @is_standing(approval, panel) and approval.covers(found)
    )
  })
}

// An approval lapses if its giver loses the role, is handed the draft, or gets a pass that has a
// part in the shifts.
fn Correction.is_standing(self, approval: Approval, panel: Panel) -> Bool {
  not @is_own(approval.by)
    and not panel.co_authors.has(approval.by)
    and panel.client.has_role(approval.by, approval.role)
}

// Its giver weighed the whole impact, so this counts the reports that didn't call for their role
// too.
fn Approval.covers(self, found: [Disturbance]) -> Bool {
  found.all(it => @shown.get(it.id) is some(seen) and it.shift <= seen)
}

pub fn Correction.decline(edit self, take decline: Decline) {
  @check_pending()
  @status = :declined(decline)
}

// Whether the member is its author, or was before the first hand-over.
pub spec fn Correction.belongs_to(self, member: Str) -> Bool {
  member == @author or (@hand_overs.first() is some(first) and member == first.from)
}

spec fn Correction.is_vouched_for(self, approval: Approval, panel: Panel, role: Role) -> Bool {
  approval.role == role
    and not @belongs_to(approval.by)
    and not panel.co_authors.has(approval.by)
    and panel.client.people.get(approval.by) is some(person)
    and person.roles.has(role)
}

// Someone other than an author, who has this role now, has approved at least these shifts.
spec fn Correction.has_approval(self, panel: Panel, role: Role, found: [Disturbance]) -> Bool {
  any approval in @approvals {
    @is_vouched_for(approval, panel, role)
      and every it in found { approval.shown.get(it.id) is some(seen) and seen >= it.shift }
  }
}

spec fn Correction.is_approved(self, panel: Panel, books: Books, found: [Disturbance]) -> Bool {
  every role: Role {
    if is_called_for(books, found, role) { @has_approval(panel, role, found) }
  }
}

spec fn Approval.was_shown(self, cleared: Map<FilingId, Money>) -> Bool {
  every id, limit in cleared { @shown.get(id) is some(seen) and limit <= seen }
}

pub fn Correction.issue(edit self, panel: Panel, books: Books, found: [Disturbance], now: Moment) {
  claim if succeeds {
    any approval in (old self).approvals { (old self).is_vouched_for(approval, panel, :controller) }
  }

  claim succeeds == ((old @status) is :pending and (old self).is_approved(panel, books, found))
  claim if succeeds {
    @status is :issued(grant) and grant.pass == Pass(@draft, now)
  }

  // The pass is cleared for no more than each role that's needed was shown.
  claim if succeeds {
    @status is :issued(grant)
      and grant.cleared == shifts(found)
      and grant.own == shifts(found)
      and grant.later_approvers is not none
      and every role: Role {
        if is_called_for(books, found, role) {
          any approval in (old @approvals) {
            @is_vouched_for(approval, panel, role) and approval.was_shown(grant.cleared)
          }
        }
      }
  }

  claim identical(self, Correction { ..old self, status: @status, approvals: @approvals })
  claim @signatures() == (old self).signatures()
  claim if fails { identical(self, old self) }
  claim if succeeds { @is_after(old self, @author, now) }

  @check_pending()
  if @waiting_for(panel, books, found).first() is some(role) {
    fail error.conflict("a {role} has to approve this", code: "needs_approval")
  }

  approved = shifts(found)
  @status = :issued(Grant {
    pass: Pass(@draft, now),
    cleared: approved,
    own: approved,
    later_approvers: [],
  })

  @approvals = @approvals.map(it => Approval { ..it, shown: Frozen.of(Map()) })
}

pub fn Correction.pass(self) -> read Pass? {
  if @status is :issued(grant) { grant.pass } else { none }
}

// Whether each limit is the greater of what it was and what has now been approved.
pub spec fn Grant.is_raised(self, was: Grant, approved: [Disturbance]) -> Bool {
  every id, limit in @cleared {
    was.cleared.get(id) == some(limit) or any it in approved { it.id == id and it.shift == limit }
  }
    and every id, earlier in was.cleared { @cleared.get(id) is some(limit) and limit >= earlier }
    and every it in approved { @cleared.get(it.id) is some(limit) and limit >= it.shift }
}

// Lets the pass take part in effects that were approved for a later one, by these approvals.
pub fn Correction.clear(edit self, approved: [Disturbance], approvals: [Approval]) {
  claim identical(self, Correction { ..old self, status: @status })
  claim if (old @status) is :issued(was) {
    @status is :issued(grant)
      and identical(grant, Grant {
        ..was,
        cleared: grant.cleared,
        later_approvers: grant.later_approvers,
      })
      and grant.is_raised(was, approved)
      and grant.keeps_approvers_of(was)
      and (approved.is_empty() or every it in approvals {
        grant.later_approvers is none or grant.has_later_approver(it.by)
      })
  } else {
    identical(self, old self)
  }

  if edit @status is :issued(grant) {
    for it in approved {
      grant.cleared[it.id] = max(it.shift, grant.cleared.get(it.id) else it.shift)
    }

    if not approved.is_empty() and edit grant.later_approvers is some(members) {
      for approval in approvals { members.push_unique(approval.by) }
    }
  }
}

// Whether the posting leaves the filing's figures alone, or each ends up no further from what was
// filed than it is today, or than this grant allows.
spec fn Grant.keeps_within_approval(self, filing: Filing, traced: Trace) -> Bool {
  every filed in filing.figures {
    off = cents_off(traced.after, filing.id, filed)
    match @cleared.get(filing.id) {
      none => cents(traced.after, filing.id, filed.figure)
        == cents(traced.before, filing.id, filed.figure)
      some(cleared) => off <= cents_off(traced.before, filing.id, filed)
        or (off <= cleared.units
          and (off <= (@own.get(filing.id)?.units else 0)
            or any other in filing.figures { off <= cents_off(traced.used_up, filing.id, other) }))
    }
  }
}

fn Grant.allows(self, filing: Filing, traced: Trace) -> Bool {
  claim result == @keeps_within_approval(filing, traced)

  if not impact.tells_apart(filing, traced.before, traced.after) { return true }
  cleared = @cleared.get(filing.id) else return false

  // A later pass may go unused, so what was approved for it is no room for half of this one's
  // draft.
  room = min(cleared, max(@own.get(filing.id) else 0, impact.distance(filing, traced.used_up)))
  filing.figures.all(filed => {
    was = (traced.before[filing.id.period][filed.figure] - filed.value).abs()
    (traced.after[filing.id.period][filed.figure] - filed.value).abs() <= max(room, was)
  })
}

// Whether each figure that the posting changes ends up no further from where it would be without
// the pass than the pass's own shift, or than the whole pass would move the report.
spec fn Grant.keeps_within_reach(self, filing: Filing, traced: Trace) -> Bool {
  every filed in filing.figures {
    moved = cents_apart(traced.after, traced.unused, filing.id, filed.figure)
    cents_apart(traced.after, traced.before, filing.id, filed.figure) == 0
      or moved <= (@own.get(filing.id)?.units else 0)
      or any other in filing.figures {
        moved <= cents_apart(traced.used_up, traced.unused, filing.id, other.figure)
      }
  }
}

// `allows` measures from the filed version, which may be amended or already far from the books.
fn Grant.reaches(self, filing: Filing, traced: Trace) -> Bool {
  claim result == @keeps_within_reach(filing, traced)

  period = filing.id.period
  reach = max(@own.get(filing.id) else 0, impact.gap(filing, traced.used_up, traced.unused))
  filing.figures.all(filed => {
    after = traced.after[period][filed.figure]
    after == traced.before[period][filed.figure]
      or (after - traced.unused[period][filed.figure]).abs() <= reach
  })
}

// Part of a draft can do more than the whole would, as when a wrong entry is reversed and the right
// one is never posted. So entries that fit the pass are traced too, and that trace is returned.
pub fn Correction.admit(edit self, entries: [Entry], standing: Standing, now: Moment) -> Trace {
  claim if fails { identical(self, old self) }
  claim identical(self, Correction { ..old self, status: @status })

  // The pass has room for the entries, and is charged for them. Its limits stay as they were.
  claim if succeeds {
    (old @status) is :issued(was)
      and @status is :issued(grant)
      and was.pass.has_room_for(entries, now)
      and grant.pass.is_charged_for(entries, was.pass)
      and identical(grant, Grant { ..was, pass: grant.pass, is_traced: grant.is_traced })
      and grant.has_untraced_postings() == was.has_untraced_postings()
  }

  // Such entries are admitted exactly when they keep every filing within what was approved.
  claim if (old @status) is :issued(was) and was.pass.has_room_for(entries, now) {
    if trace_posting(standing, entries, was.pass) returns traced {
      succeeds == every filing in standing.filings {
        was.keeps_within_approval(filing, traced) and was.keeps_within_reach(filing, traced)
      }
    } else {
      fails
    }
  }

  claim if succeeds {
    (old @status) is :issued(was)
      and trace_posting(standing, entries, was.pass) returns traced
      and result == traced
  }

  // So no filed figure gets further off, except to within a limit that was approved.
  claim if succeeds {
    (old @status) is :issued(was)
      and trace_posting(standing, entries, was.pass) returns traced
      and every filing in standing.filings {
        every filed in filing.figures {
          off = cents_off(traced.after, filing.id, filed)
          off <= cents_off(traced.before, filing.id, filed)
            or (was.cleared.get(filing.id) is some(limit) and off <= limit.units)
        }
      }
  }

  // And whatever has been filed or posted since, the parts of a pass add up to no more than its own
  // approvers were shown, or than its whole draft would do.
  claim if succeeds {
    (old @status) is :issued(was)
      and trace_posting(standing, entries, was.pass) returns traced
      and every filing in standing.filings { was.keeps_within_reach(filing, traced) }
  }

  :issued(granted) = @status else fail no_pass()
  var grant = copy granted
  grant.pass.admit(entries, now) catch refusal { fail refused(refusal) }

  books = standing.books
  traced = trace_posting(standing, entries, granted.pass)
  beyond = standing.filings.first_where(
    it => not granted.allows(it, traced) or not granted.reaches(it, traced)
  )
  if beyond is some(filing) {
    failure =
      error.conflict("this would shift the report more than was approved", code: "beyond_approval")
    fail error.with_field(
      failure,
      "{books.periods[filing.id.period].name}/{books.reports[filing.id.report].name}",
    )
  }

  if not granted.has_untraced_postings() { grant.is_traced = true }
  @status = :issued(grant)
  traced
}

pub fn Correction.close(edit self, member: Str, now: Moment) {
  :issued(granted) = @status else fail no_pass()
  var grant = copy granted
  grant.pass.close(member, now) catch refusal { fail refused(refusal) }
  @status = :issued(grant)
}

// Whether this correction's pass may have raised that one's limits as it was issued. That leaves
// each limit that they share at no less than this pass's own shift.
pub fn Correction.may_have_cleared(self, earlier: Grant) -> Bool {
  @status is :issued(grant)
    and grant.pass.expires_at >= earlier.pass.expires_at
    and grant.own.any((id, shift) => earlier.cleared.get(id) is some(limit) and limit >= shift)
}

fn Correction.is_pass_approved_by(self, member: Str) -> Bool {
  @status is :issued(grant)
    and (@approvals.any(approval => approval.by == member) or grant.has_later_approver(member))
}

pub fn Correction.hand_over(edit self, client: Client, to: Str, member: Str, now: Moment) {
  claim succeeds
    == ((old self).may_go_to(to, now)
      and client.people.get(to) is some(person)
      and person.roles.has(:bookkeeper)
      and to != old @author
      and (old @hand_overs).size < 20)

  claim if succeeds { @author == to and @is_after(old self, member, now) }

  // A pass gets no more amount or time, and keeps its approvals and limits.
  claim identical(self, Correction { ..old self, author: @author, hand_overs: @hand_overs })

  // Nor does handing a draft over stop it from being its submitter's.
  claim @submitter() == (old self).submitter()

  if @pass() is some(pass) {
    if not pass.is_open(now) { fail refused(:pass_closed) }
  } else {
    @check_pending()
  }

  if not client.has_role(to, :bookkeeper) {
    fail error.conflict("that isn't one of this client's bookkeepers", code: "not_bookkeeper")
  }

  if to == @author {
    fail error.conflict("that's already its author", code: "same_author")
  }

  if @hand_overs.size >= max_hand_overs {
    fail error.conflict(
      "a correction is handed over at most {max_hand_overs} times",
      code: "over_quota",
    )
  }

  // A draft can go to an approver and wait for another, but a pass can't be approved again.
  if @is_pass_approved_by(to) { fail approved_by_recipient() }

  @hand_overs.push(HandOver { from: @author, to, by: member, at: now })
  @author = to
}

// The correction as it is once its pass has run out of time.
pub fn Correction.expired(self) -> Correction {
  var later = copy self
  if edit later.status is :issued(grant) { grant.pass.expire() }
  later
}

pub fn approved_by_recipient() -> error.Error {
  error.conflict("nobody takes over a pass that they approved", code: "own_correction")
}

fn no_pass() -> error.Error {
  error.conflict("that correction has no pass", code: "no_pass")
}

fn refused(refusal: Refusal) -> error.Error {
  match refusal {
    :pass_closed => error.conflict("the pass has ended", code: "pass_closed")
    :outside_dates => error.conflict("the pass isn't for that date", code: "outside_dates")
    :outside_accounts =>
      error.conflict("the pass isn't for that side of that account", code: "outside_accounts")
    :over_total => error.conflict("that's over what's left of the pass's total", code: "over_total")
    :over_allowance =>
      error.conflict("that's over what's left for an account", code: "over_allowance")
  }
}

// Whether it's pending, or has an open pass that the member didn't approve, alone or combined.
spec fn Correction.may_go_to(self, member: Str, now: Moment) -> Bool {
  match @status {
    :pending => true
    :declined(_) => false
    :issued(grant) => grant.pass.closure is none
      and now < grant.pass.expires_at
      and every it in @approvals { it.by != member }
      and not grant.has_later_approver(member)
  }
}

// Whether `member` has just handed it over and recorded that, and changed nothing else.
spec fn Correction.is_handed_over(self, earlier: Correction, member: Str, now: Moment) -> Bool {
  earlier.may_go_to(@author, now)
    and @hand_overs
      == earlier.hand_overs + [HandOver { from: earlier.author, to: @author, by: member, at: now }]
    and Correction { ..self, author: earlier.author, hand_overs: earlier.hand_overs } == earlier
}

// Whether each new approval is by `member`, who is neither the author nor the submitter, and an
// approval has only been lost to that member's next in the same role.
spec fn Correction.has_approvals_after(self, earlier: Correction, member: Str) -> Bool {
  every it in @approvals {
    earlier.approvals.has(it) or (it.by == member and not @belongs_to(member))
  }
    and every was in earlier.approvals {
      @approvals.has(was)
        or (was.by == member and any it in @approvals { it.by == member and it.role == was.role })
    }
}

fn Correction.approvals_follow(self, earlier: Correction, member: Str) -> Bool {
  claim result == @has_approvals_after(earlier, member)

  @approvals.all(it => earlier.approvals.has(it) or (it.by == member and not @is_own(member)))
    and earlier.approvals.all(was => {
      @approvals.has(was)
        or (was.by == member and @approvals.any(it => it.by == member and it.role == was.role))
    })
}

// One step in a correction's life: it's decided once, its draft is fixed, a pass that has ended
// stays so, and it's only approved while it's pending. A hand-over is a step of its own.
pub spec fn Correction.is_after(self, earlier: Correction, member: Str, now: Moment) -> Bool {
  if @author != earlier.author { return @is_handed_over(earlier, member, now) }

  is_next = match (earlier.status, @status) {
    (:pending, :issued(grant)) => grant.pass.is_new_for(@draft, now)
      and @signatures() == earlier.signatures()
      and any it in earlier.approvals { it.role is :controller }
    (:pending, _) => @has_approvals_after(earlier, member)
    (:issued(was), :issued(grant)) => grant.pass.follows(was.pass)
      and grant.keeps_approvers_of(was)
      and @approvals == earlier.approvals
    (:issued(_) | :declined(_), _) => false
  }

  is_next
    and @hand_overs == earlier.hand_overs
    and @submitted_at == earlier.submitted_at
    and @reason == earlier.reason
    and @draft == earlier.draft
}

// Returns whether `member` could have brought the correction from `earlier` to here.
pub fn Correction.follows(self, earlier: Correction, member: Str, now: Moment) -> Bool {
  claim result == @is_after(earlier, member, now)

  if @author != earlier.author {
    added = HandOver { from: earlier.author, to: @author, by: member, at: now }
    return (earlier.status is :pending or (earlier.pass() is some(pass) and pass.is_open(now)))
      and not earlier.is_pass_approved_by(@author)
      and self
        == Correction { ..earlier, author: @author, hand_overs: earlier.hand_overs + [added] }
  }

  is_next = match (earlier.status, @status) {
    (:pending, :issued(grant)) => grant.pass.is_new(@draft, now)
      and @signatures() == earlier.signatures()
      and earlier.approvals.any(approval => approval.role is :controller)
    (:pending, _) => @approvals_follow(earlier, member)
    (:issued(was), :issued(grant)) => grant.pass.follows(was.pass)
      and grant.keeps_approvers_of(was)
      and @approvals == earlier.approvals
    (:issued(_) | :declined(_), _) => false
  }

  is_next and Correction { ..self, approvals: earlier.approvals, status: earlier.status } == earlier
}
