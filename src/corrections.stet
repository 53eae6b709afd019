// A correction, from its draft to the end of its pass. Its parts have the approvals, a pass's
// limits, hand-overs, and the store's check of each step.
part corrections/approvals, corrections/grants, corrections/hand_overs, corrections/steps

import codec
import error
import sha256
import server/store
import ./books { Books }
import ./clients { Client, Role }
import ./impact {
  Disturbance, Standing, PostingFigures, cents, cents_apart, cents_off, posting_figures,
}
import ./journal { Batch, Entry, Memo }
import ./money { Money }
import ./passes { Pass, Refusal }
import ./reports { Filing, FilingId, Report }

pub data Decline { by: Text, at: Moment, reason: Memo }

pub type Status = pending | declined(Decline) | issued(Grant)

// `approvals` has each person's latest in each role. That and `hand_overs` have the oldest first.
pub data Correction {
  author: Text,
  submitted_at: Moment,
  reason: Memo,
  draft: Batch,
  approvals: List<Approval> = [],
  status: Status = :pending,
  hand_overs: List<HandOver> = [],
}

pub fn Correction.submitter(self) -> Str {
  if @hand_overs.is_empty() { @author } else { @hand_overs[0].from }
}

// A correction that's been handed over is still the work of whoever submitted it.
pub fn Correction.is_own(self, member: Str) -> Bool {
  claim result == @is_own_spec(member)

  member == @author or member == @submitter()
}

// Whether the member is its author, or was before the first hand-over.
pub spec fn Correction.is_own_spec(self, member: Str) -> Bool {
  member == @author or (@hand_overs.first() is some(first) and member == first.from)
}

pub fn Correction.pass(self) -> read Pass? {
  if @status is :issued(grant) { grant.pass } else { none }
}

pub fn Correction.check_pending(self) {
  if @status is not :pending {
    fail error.conflict("that correction has been decided", code: "not_pending")
  }
}

pub fn Correction.decline(edit self, take decline: Decline) {
  @check_pending()
  @status = :declined(decline)
}

pub fn Correction.issue(edit self, panel: Panel, books: Books, found: [Disturbance], now: Moment) {
  claim succeeds == ((old @status) is :pending and (old self).is_approved(panel, books, found))
  claim if succeeds {
    @status is :issued(grant) and grant.pass == Pass(@draft, now)
  }

  // The pass is cleared for no more than each role that's needed was shown.
  claim if succeeds {
    @status is :issued(grant)
      and grant.cleared == shifts(found)
      and grant.own == shifts(found)
      and grant.later_approvers is not none
      and every role: Role {
        if is_called_for(books, found, role) {
          any approval in (old @approvals) {
            approval.role == role
              and @counts_spec(approval, panel)
              and approval.was_shown(grant.cleared)
          }
        }
      }
  }

  claim identical(self, Correction { ..old self, status: @status, approvals: @approvals })
  claim @signatures() == (old self).signatures()
  claim if fails { identical(self, old self) }
  claim if succeeds { @follows_spec(old self, @author, now) }

  @check_pending()
  if @waiting_for(panel, books, found).first() is some(role) {
    fail error.conflict("a {role} has to approve this", code: "needs_approval")
  }

  approved = shifts(found)
  @status = :issued(Grant {
    pass: Pass(@draft, now),
    cleared: approved,
    own: approved,
    later_approvers: [],
  })

  @approvals = @approvals.map(it => Approval { ..it, shown: Frozen.of(Map()) })
}

// Lets the pass take part in effects that were approved for a later one, by these approvals.
pub fn Correction.clear(edit self, approved: [Disturbance], approvals: [Approval]) {
  claim identical(self, Correction { ..old self, status: @status })
  claim if (old @status) is :issued(was) {
    @status is :issued(grant)
      and identical(grant, Grant {
        ..was,
        cleared: grant.cleared,
        later_approvers: grant.later_approvers,
      })
      and grant.is_raised(was, approved)
      and grant.keeps_approvers_of(was)
      and (approved.is_empty() or every it in approvals {
        grant.later_approvers is none or grant.has_later_approver(it.by)
      })
  } else {
    identical(self, old self)
  }

  if edit @status is :issued(grant) {
    for it in approved {
      grant.cleared[it.id] = max(it.shift, grant.cleared.get(it.id) else it.shift)
    }

    if not approved.is_empty() and edit grant.later_approvers is some(members) {
      for approval in approvals { members.push_unique(approval.by) }
    }
  }
}

// Part of a draft can do more than the whole would, as when a wrong entry is reversed and the right
// one is never posted. So entries that fit the pass are judged by their figures too, and those are
// returned.
pub fn Correction.admit(
  edit self,
  entries: [Entry],
  standing: Standing,
  now: Moment,
) -> PostingFigures {
  claim if fails { identical(self, old self) }
  claim identical(self, Correction { ..old self, status: @status })

  // The pass has room for the entries, and is charged for them. Its limits stay as they were.
  claim if succeeds {
    (old @status) is :issued(was)
      and @status is :issued(grant)
      and was.pass.has_room_for(entries, now)
      and grant.pass.is_charged_spec(entries, was.pass)
      and identical(grant, Grant { ..was, pass: grant.pass, is_in_trails: grant.is_in_trails })
      and grant.has_postings_before_trails() == was.has_postings_before_trails()
  }

  // Such entries are admitted exactly when they keep every filing within what was approved.
  claim if (old @status) is :issued(was) and was.pass.has_room_for(entries, now) {
    if posting_figures(standing, entries, was.pass) returns figures {
      succeeds == every filing in standing.filings {
        was.keeps_within_approval_spec(filing, figures)
          and was.keeps_within_reach_spec(filing, figures)
      }
    } else {
      fails
    }
  }

  claim if succeeds {
    (old @status) is :issued(was)
      and posting_figures(standing, entries, was.pass) returns figures
      and result == figures
  }

  // So no filed figure gets further off, except to within a limit that was approved.
  claim if succeeds {
    (old @status) is :issued(was)
      and posting_figures(standing, entries, was.pass) returns figures
      and every filing in standing.filings {
        every filed in filing.figures {
          off = cents_off(figures.after, filing.id, filed)
          off <= cents_off(figures.before, filing.id, filed)
            or (was.cleared.get(filing.id) is some(limit) and off <= limit.units)
        }
      }
  }

  :issued(granted) = @status else fail no_pass()
  var grant = copy granted
  grant.pass.admit(entries, now) catch refusal { fail refused(refusal) }

  books = standing.books
  figures = posting_figures(standing, entries, granted.pass)
  beyond = standing.filings.first_where(
    it => not granted.keeps_within_approval(it, figures)
      or not granted.keeps_within_reach(it, figures)
  )
  if beyond is some(filing) {
    failure =
      error.conflict("this would shift the report more than was approved", code: "beyond_approval")
    fail error.with_field(
      failure,
      "{books.periods[filing.id.period].name}/{books.reports[filing.id.report].name}",
    )
  }

  // Older data: a pass that had posted before there were trails has to go on saying so.
  if not granted.has_postings_before_trails() { grant.is_in_trails = true }
  @status = :issued(grant)
  figures
}

pub fn Correction.close(edit self, member: Str, now: Moment) {
  :issued(granted) = @status else fail no_pass()
  var grant = copy granted
  grant.pass.close(member, now) catch refusal { fail refused(refusal) }
  @status = :issued(grant)
}

// The correction as it is once its pass has run out of time.
pub fn Correction.expired(self) -> Correction {
  var later = copy self
  if edit later.status is :issued(grant) { grant.pass.expire() }
  later
}

fn no_pass() -> error.Error {
  error.conflict("that correction has no pass", code: "no_pass")
}

fn refused(refusal: Refusal) -> error.Error {
  match refusal {
    :pass_closed => error.conflict("the pass has ended", code: "pass_closed")
    :outside_dates => error.conflict("the pass isn't for that date", code: "outside_dates")
    :outside_accounts =>
      error.conflict("the pass isn't for that side of that account", code: "outside_accounts")
    :over_total => error.conflict("that's over what's left of the pass's total", code: "over_total")
    :over_allowance =>
      error.conflict("that's over what's left for an account", code: "over_allowance")
  }
}
