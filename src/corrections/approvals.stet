// Who has to approve a draft, who may, and whether they have.
part of corrections

const max_approvers = 20

// An approval covers the shifts that its giver was shown, and no more. There can be thousands, so
// `shown` is shared between copies, and emptied once the pass has its limits.
pub data Approval { role: Role, by: Text, at: Moment, shown: Frozen<Map<FilingId, Money>> }

// Its giver weighed the whole impact, so this counts the reports that didn't call for their role
// too.
fn Approval.covers(self, found: [Disturbance]) -> Bool {
  found.all(it => @shown.get(it.id) is some(seen) and it.shift <= seen)
}

spec fn Approval.was_shown(self, cleared: Map<FilingId, Money>) -> Bool {
  every id, limit in cleared { @shown.get(id) is some(seen) and limit <= seen }
}

// Who may approve a draft: the client's people, apart from its author, its submitter and
// `co_authors`. Those hold or submitted the open passes that have a part in its shifts, and that
// its approval will clear for them.
pub data Panel { client: Client, co_authors: List<Text> }

// Whether this role has to approve a correction that shifts the report by so much.
pub fn needs(report: Report, shift: Money, role: Role) -> Bool {
  role is :controller or report.approvals.any(rule => rule.role == role and shift >= rule.from)
}

spec fn is_needed(books: Books, it: Disturbance, role: Role) -> Bool {
  role is :controller
    or (books.reports.get(it.id.report) is some(report)
      and any rule in report.approvals { rule.role == role and it.shift >= rule.from })
}

spec fn is_called_for(books: Books, found: [Disturbance], role: Role) -> Bool {
  role is :controller or any it in found { is_needed(books, it, role) }
}

// A controller approves every correction, even one that disturbs no report.
pub fn approvers(books: Books, found: [Disturbance]) -> List<Role> {
  claim every role: Role { result.has(role) == is_called_for(books, found, role) }

  Role.all.filter(role => {
    role is :controller or found.any(it => needs(books.reports[it.id.report], it.shift, role))
  })
}

pub fn shifts(found: [Disturbance]) -> Map<FilingId, Money> {
  claim every id, shift in result {
    any it in found { it.id == id and it.shift == shift }
  }

  claim every it in found { result.has(it.id) }

  Map.of(found, it => (it.id, it.shift))
}

// An approver sends this back, so that they can't approve an effect that has changed since they
// looked at it.
pub fn stamp(found: [Disturbance]) -> Text {
  effect = found.map(it => "{it.id.period} {it.id.report} {it.shift}").join("\n")
  codec.hex(sha256.sha256(effect))
}

// Approves in each of the member's roles that's needed.
pub fn Correction.approve(
  edit self,
  panel: Panel,
  member: Str,
  books: Books,
  found: [Disturbance],
  now: Moment,
) {
  // An approval records the shifts that were found, for someone who has the role and isn't an
  // author.
  claim every approval in @approvals {
    (old @approvals).has(approval)
      or (approval.by == member
        and @counts_spec(approval, panel)
        and approval.shown == shifts(found))
  }

  claim if succeeds {
    any approval in @approvals { approval.by == member and approval.shown == shifts(found) }
  }

  claim identical(self, Correction { ..old self, approvals: @approvals })
  claim if (old @status) is :pending { @follows_spec(old self, member, now) }

  if @is_own(member) {
    fail error.forbidden("nobody approves their own correction", code: "own_correction")
  }

  if panel.co_authors.has(member) {
    fail error.forbidden(
      "your own pass has a part in this, so use or close it first",
      code: "own_correction",
    )
  }

  roles = approvers(books, found).filter(role => panel.client.has_role(member, role))
  if roles.is_empty() {
    fail error.conflict("your approval isn't needed", code: "not_needed")
  }

  others = Set.of(@approvals.filter(it => it.by != member).map(it => it.by))
  if others.size >= max_approvers {
    fail error.conflict("at most {max_approvers} people approve a correction", code: "over_quota")
  }

  @approvals.retain(it => it.by != member or not roles.has(it.role))
  shown = Frozen.of(shifts(found))
  @approvals += roles.map(role => Approval { role, by: member, at: now, shown })
}

// The roles whose approval is needed, and is missing or no longer enough.
pub fn Correction.waiting_for(
  self,
  panel: Panel,
  books: Books,
  found: [Disturbance],
) -> List<Role> {
  claim result.is_empty() == @is_approved(panel, books, found)

  approvers(books, found).filter(role => not @has_approval(panel, role, found))
}

// An approval lapses if its giver loses the role, is handed the draft, or gets a pass that has a
// part in the shifts.
fn Correction.counts(self, approval: Approval, panel: Panel) -> Bool {
  claim result == @counts_spec(approval, panel)

  not @is_own(approval.by)
    and not panel.co_authors.has(approval.by)
    and panel.client.has_role(approval.by, approval.role)
}

spec fn Correction.counts_spec(self, approval: Approval, panel: Panel) -> Bool {
  not @is_own_spec(approval.by)
    and not panel.co_authors.has(approval.by)
    and panel.client.people.get(approval.by) is some(person)
    and person.roles.has(approval.role)
}

fn Correction.has_approval(self, panel: Panel, role: Role, found: [Disturbance]) -> Bool {
  claim result == @has_approval_spec(panel, role, found)

  @approvals.any(it => it.role == role and @counts(it, panel) and it.covers(found))
}

// Someone other than an author, who has this role now, has approved at least these shifts.
spec fn Correction.has_approval_spec(self, panel: Panel, role: Role, found: [Disturbance]) -> Bool {
  any approval in @approvals {
    approval.role == role
      and @counts_spec(approval, panel)
      and every it in found { approval.shown.get(it.id) is some(seen) and seen >= it.shift }
  }
}

spec fn Correction.is_approved(self, panel: Panel, books: Books, found: [Disturbance]) -> Bool {
  every role: Role {
    if is_called_for(books, found, role) { @has_approval_spec(panel, role, found) }
  }
}
