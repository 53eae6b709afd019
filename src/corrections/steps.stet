// The store's check of each step in a correction's life, which `rules.in_order` makes on every
// write. It says again what the other parts do, so that a slip in one of them is caught.
part of corrections

// Returns whether `member` could have brought the correction from `earlier` to here.
pub fn Correction.follows(self, earlier: Correction, member: Str, now: Moment) -> Bool {
  claim result == @follows_spec(earlier, member, now)

  if @author != earlier.author {
    added = HandOver { from: earlier.author, to: @author, by: member, at: now }
    return (earlier.status is :pending or (earlier.pass() is some(pass) and pass.is_open(now)))
      and not earlier.is_pass_approved_by(@author)
      and self
        == Correction { ..earlier, author: @author, hand_overs: earlier.hand_overs + [added] }
  }

  is_next = match (earlier.status, @status) {
    (:pending, :issued(grant)) => grant.pass.is_new(@draft, now)
      and @signatures() == earlier.signatures()
      and earlier.approvals.any(approval => approval.role is :controller)
    (:pending, _) => @approvals_follow(earlier, member)
    (:issued(was), :issued(grant)) => grant.pass.follows(was.pass)
      and grant.keeps_approvers_of(was)
      and @approvals == earlier.approvals
    (:issued(_) | :declined(_), _) => false
  }

  is_next and Correction { ..self, approvals: earlier.approvals, status: earlier.status } == earlier
}

// One step in a correction's life: it's decided once, its draft is fixed, a pass that has ended
// stays so, and it's only approved while it's pending. A hand-over is a step of its own.
pub spec fn Correction.follows_spec(self, earlier: Correction, member: Str, now: Moment) -> Bool {
  if @author != earlier.author { return @is_handed_over(earlier, member, now) }

  is_next = match (earlier.status, @status) {
    (:pending, :issued(grant)) => grant.pass.is_new_spec(@draft, now)
      and @signatures() == earlier.signatures()
      and any it in earlier.approvals { it.role is :controller }
    (:pending, _) => @approvals_follow_spec(earlier, member)
    (:issued(was), :issued(grant)) => grant.pass.follows(was.pass)
      and grant.keeps_approvers_of(was)
      and @approvals == earlier.approvals
    (:issued(_) | :declined(_), _) => false
  }

  is_next
    and @hand_overs == earlier.hand_overs
    and @submitted_at == earlier.submitted_at
    and @reason == earlier.reason
    and @draft == earlier.draft
}

fn Correction.approvals_follow(self, earlier: Correction, member: Str) -> Bool {
  claim result == @approvals_follow_spec(earlier, member)

  @approvals.all(it => earlier.approvals.has(it) or (it.by == member and not @is_own(member)))
    and earlier.approvals.all(was => {
      @approvals.has(was)
        or (was.by == member and @approvals.any(it => it.by == member and it.role == was.role))
    })
}

// Whether each new approval is by `member`, who is neither the author nor the submitter, and an
// approval has only been lost to that member's next in the same role.
spec fn Correction.approvals_follow_spec(self, earlier: Correction, member: Str) -> Bool {
  every it in @approvals {
    earlier.approvals.has(it) or (it.by == member and not @is_own_spec(member))
  }
    and every was in earlier.approvals {
      @approvals.has(was)
        or (was.by == member and any it in @approvals { it.by == member and it.role == was.role })
    }
}

// Whether `member` has just handed it over and recorded that, and changed nothing else.
spec fn Correction.is_handed_over(self, earlier: Correction, member: Str, now: Moment) -> Bool {
  earlier.may_go_to(@author, now)
    and @hand_overs
      == earlier.hand_overs + [HandOver { from: earlier.author, to: @author, by: member, at: now }]
    and Correction { ..self, author: earlier.author, hand_overs: earlier.hand_overs } == earlier
}

// Who approved it, in which role and when.
fn Correction.signatures(self) -> List<(Text, Role, Moment)> {
  @approvals.map(it => (it.by, it.role, it.at))
}
