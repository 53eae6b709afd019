// Handing a correction over to another bookkeeper.
part of corrections

const max_hand_overs = 20

pub data HandOver { from: Text, to: Text, by: Text, at: Moment }

// `may_have_approved_later` is only for older data. It's asked about `to` if the pass has no list
// of its later approvers.
pub fn Correction.hand_over(
  edit self,
  client: Client,
  to: Str,
  member: Str,
  now: Moment,
  may_have_approved_later: pure fn(Grant) -> Bool,
) {
  claim succeeds
    == ((old self).may_go_to(to, now)
      and client.people.get(to) is some(person)
      and person.roles.has(:bookkeeper)
      and to != old @author
      and (old @hand_overs).size < 20
      and not ((old @status) is :issued(grant)
        and grant.later_approvers is none
        and may_have_approved_later(grant)))

  claim if succeeds { @author == to and @follows_spec(old self, member, now) }

  // A pass gets no more amount or time, and keeps its approvals and limits.
  claim identical(self, Correction { ..old self, author: @author, hand_overs: @hand_overs })

  // Nor does handing a draft over stop it from being its submitter's.
  claim @submitter() == (old self).submitter()

  if @pass() is some(pass) {
    if not pass.is_open(now) { fail refused(:pass_closed) }
  } else {
    @check_pending()
  }

  if not client.has_role(to, :bookkeeper) {
    fail error.conflict("that isn't one of this client's bookkeepers", code: "not_bookkeeper")
  }

  if to == @author {
    fail error.conflict("that's already its author", code: "same_author")
  }

  if @hand_overs.size >= max_hand_overs {
    fail error.conflict(
      "a correction is handed over at most {max_hand_overs} times",
      code: "over_quota",
    )
  }

  // A draft can go to an approver and wait for another, but a pass can't be approved again.
  if @is_pass_approved_by(to)
      or (@status is :issued(grant)
        and grant.later_approvers is none
        and may_have_approved_later(grant)) {
    fail error.conflict("nobody takes over a pass that they approved", code: "own_correction")
  }

  @hand_overs.push(HandOver { from: @author, to, by: member, at: now })
  @author = to
}

// Whether it's pending, or has an open pass that the member didn't approve, alone or combined.
spec fn Correction.may_go_to(self, member: Str, now: Moment) -> Bool {
  match @status {
    :pending => true
    :declined(_) => false
    :issued(grant) => grant.pass.closure is none
      and now < grant.pass.expires_at
      and every it in @approvals { it.by != member }
      and not grant.has_later_approver(member)
  }
}

fn Correction.is_pass_approved_by(self, member: Str) -> Bool {
  @status is :issued(grant)
    and (@approvals.any(approval => approval.by == member) or grant.has_later_approver(member))
}
