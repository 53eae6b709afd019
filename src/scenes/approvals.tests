// Scenes about who has to approve a draft, what an approval covers, and declining.
import server/scenarios
import ./firm { Firm, sale }
import ./office { User, entry, office_after_filing, refusal, sign_up, with_server }

with scenarios

test "who has to approve depends on the reports, and on how far they shift" {
  with_server(() => {
    office = office_after_filing("ann")
    for (credit, amount, roles) in [
      ("cash", "9999.99", `["controller"]`),
      ("cash", "10000", `["controller","director"]`),
      ("travel", "500000", `["controller"]`),
      ("iva_charged", "10000", `["controller","tax_officer","director"]`),
    ] {
      submitted = office.submit([entry("2025-12-31", "rent", credit, amount)])
      expect submitted.json_at("waiting_for") == roles
    }
  })
}

test "each role that's needed approves, and nobody approves their own correction" {
  with_server(() => {
    office = office_after_filing("ann")
    id = office.submit([entry("2025-11-20", "cash", "iva_charged", "900")]).text_at("id")
    expect refusal(office.approve(office.owner, id)) == "403 wrong_role"
    expect refusal(office.approve(office.director, id)) == "409 not_needed"
    expect office.set_roles(office.bookkeeper, `["bookkeeper","controller"]`).status() == 200
    expect refusal(office.approve(office.bookkeeper, id)) == "403 own_correction"

    expect office.approve(office.controller, id).json_at("waiting_for") == `["tax_officer"]`
    expect office.approve(office.tax_officer, id).json_at("waiting_for") == "[]"

    expect office.set_roles(office.controller, `["director"]`).status() == 200
    expect office.waiting_for(id) == `["controller"]`
  })
}

test "an approval covers only the impact that was shown" {
  with_server(() => {
    office = office_after_filing("ann")
    id = office.submit([entry("2026-01-20", "rent", "cash", "900")]).text_at("id")
    stamp = office.impact(id).text_at("stamp")
    expect office.approve_stamp(office.controller, id, stamp).json_at("waiting_for") == "[]"

    expect office.close("feb").status() == 200
    expect office.file("feb", "income", `{"profit":0}`).status() == 201
    expect office.waiting_for(id) == `["controller"]`
    expect refusal(office.approve_stamp(office.controller, id, stamp)) == "409 impact_changed"
    expect office.approve(office.controller, id).json_at("waiting_for") == "[]"
  })
}

test "an approval lapses when any report shifts further, even one that didn't call for it" {
  with_server(() => {
    office = office_after_filing("ann")
    id = office.submit([entry("2025-12-20", "rent", "iva_charged", "900")]).text_at("id")
    expect office.approve(office.tax_officer, id).json_at("waiting_for") == `["controller"]`

    // The tax officer was shown 900 for the income report, which has no rule for that role.
    _ = office.reopen([entry("2025-12-20", "rent", "cash", "5000")])
    expect office.approve(office.controller, id).json_at("waiting_for") == `["tax_officer"]`
    expect refusal(office.issue(id)) == "409 needs_approval"
  })
}

test "a draft is withdrawn by its author or rejected by an approver, for good" {
  with_server(() => {
    office = office_after_filing("ann")
    for user in [office.bookkeeper, office.director] {
      id = office.submit([entry("2026-01-20", "rent", "cash", "900")]).text_at("id")
      stamp = office.impact(id).text_at("stamp")
      expect refusal(office.decline(office.owner, id)) == "403 wrong_role"
      expect office.decline(user, id).text_at("declined.by") == user.id
      expect refusal(office.approve_stamp(office.controller, id, stamp)) == "409 not_pending"
      expect refusal(office.decline(user, id)) == "409 not_pending"
    }
  })
}

fn Firm.approve(self, id: Str, users: [User]) {
  for user in users { expect @office.approve(user, id).status() == 200 }
}

fn Firm.approvals(self, id: Str) -> List<(Text, Text)> {
  reply = @show(id)
  List.filled_by(reply.int_at("approvals.size"), at => {
    (reply.text_at("approvals.{at}.by"), reply.text_at("approvals.{at}.role"))
  })
}

fn as_controllers(users: [User]) -> List<(Text, Text)> { users.map(it => (it.id, "controller")) }

test "a second approval in a role leaves the first, whose giver can't be handed the pass" {
  with_server(() => {
    firm = Firm()
    (office, id) = (firm.office, firm.draft())
    firm.approve(id, [firm.xavi, firm.ana])
    expect firm.approvals(id) == as_controllers([firm.xavi, firm.ana])
    firm.approve(id, [firm.xavi])
    expect firm.approvals(id) == as_controllers([firm.ana, firm.xavi])

    firm.approve(id, [firm.ana])
    expect office.issue(id).status() == 201
    expect refusal(office.hand_over(firm.beto, id, firm.xavi.id)) == "409 own_correction"
    expect office.hand_over(firm.beto, id, firm.carla.id).status() == 200
  })
}

test "a draft that's handed to one of two approvers gets its pass on the other's approval" {
  with_server(() => {
    firm = Firm()
    id = firm.draft()
    firm.approve(id, [firm.ana, firm.xavi])
    expect firm.office.hand_over(firm.beto, id, firm.xavi.id).json_at("waiting_for") == "[]"
    expect firm.at_desk(firm.xavi).issue(id).status() == 201
  })
}

test "an open pass isn't handed to any approver of a later one that was combined with it" {
  with_server(() => {
    firm = Firm()
    office = firm.office
    earlier = office.reopen([sale(900)])
    later = office.submit([sale(50)]).text_at("id")
    firm.approve(later, [firm.xavi, firm.ana])
    expect office.issue(later).status() == 201
    handed = office.hand_over(firm.beto, earlier, firm.xavi.id)
    expect handed.status() == 409 and handed.text_at("error") == "own_correction"
  })
}

test "20 people may approve a correction, and any one of them is enough" {
  with_server(() => {
    firm = Firm()
    (office, id) = (firm.office, firm.draft())
    twenty = List.filled_by(20, at => sign_up("controller-{at}"))
    for user in twenty {
      expect office.set_roles(user, `["controller"]`).status() == 200
    }

    firm.approve(id, twenty)
    refused = office.approve(firm.xavi, id)
    expect refused.status() == 409 and refused.text_at("error") == "over_quota"

    // The other refusals come first.
    expect office.set_roles(firm.beto, `["bookkeeper","controller"]`).status() == 200
    expect refusal(office.approve(firm.beto, id)) == "403 own_correction"
    expect refusal(office.approve(office.director, id)) == "409 not_needed"
    expect refusal(office.approve_stamp(firm.xavi, id, "stale")) == "409 impact_changed"

    firm.approve(id, [twenty[19]])
    expect firm.approvals(id) == as_controllers(twenty)
    for user in twenty[1..] { expect office.set_roles(user, "[]").status() == 200 }
    expect office.waiting_for(id) == "[]"
    expect refusal(office.approve(firm.xavi, id)) == "409 over_quota"
  })
}

test "an approval stays listed when its giver is removed, and counts again when they're back" {
  with_server(() => {
    firm = Firm()
    (office, id) = (firm.office, firm.draft())
    firm.approve(id, [firm.xavi])
    expect office.set_roles(firm.xavi, "[]").status() == 200
    expect firm.approvals(id) == as_controllers([firm.xavi])
    expect office.waiting_for(id) == `["controller"]`

    expect office.set_roles(firm.xavi, `["controller"]`).status() == 200
    expect office.waiting_for(id) == "[]"
    expect office.issue(id).status() == 201
  })
}
