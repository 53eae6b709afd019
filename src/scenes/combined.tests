// Scenes about several open passes, which are judged by their combined effect.
import tasks
import server/scenarios { Reply }
import ./office { Office, entry, filings_in, office_after_filing, refusal, sign_up, with_server }

with scenarios

test "two passes that are small apart need a director together, and go in either order" {
  with_server(() => {
    office = office_after_filing("ann")
    drafts = [
      [entry("2025-11-10", "rent", "cash", "6000")],
      [entry("2025-12-10", "travel", "cash", "6000")],
    ]
    second = office.submit(drafts[1]).text_at("id")
    expect office.approve(office.controller, second).json_at("waiting_for") == "[]"

    first = office.reopen(drafts[0])
    expect refusal(office.issue(second)) == "409 needs_approval"
    expect office.waiting_for(second) == `["controller","director"]`
    impact = office.impact(second)
    expect filings_in(impact, "reports") == "dec/income"
    expect impact.text_at("reports.0.combined_with.0") == first
    expect impact.json_at("reports.0.figures.0")
      == `{"figure":"profit","filed":100000.00,"now":100000.00,"after":94000.00,"combined":88000.00}`

    for user in [office.controller, office.director] {
      expect office.approve(user, second).status() == 200
    }

    expect office.issue(second).status() == 201
    expect office.get("/corrections/{first}").json_at("pass.cleared") == `
      [{"report":"income","period":"nov","shift":6000.00},{"report":"income","period":"dec","shift":12000.00}]
      `

    for at in each([0, 1], [1, 0]) {
      expect office.correct([first, second][at], drafts[at]).status() == 201
    }

    expect office.get("/amendments").json_at("to_amend.1.differences.0.now") == "88000.00"
  })
}

test "nobody widens their own pass by approving someone else's draft" {
  with_server(() => {
    office = office_after_filing("ann")
    (eve, theirs) = (office.bookkeeper, office.at_desk(sign_up("bob")))
    expect office.set_roles(eve, `["bookkeeper","director"]`).status() == 200
    expect office.set_roles(theirs.bookkeeper, `["bookkeeper"]`).status() == 200

    // Eve's pass needs no director, since February's report hasn't been filed yet.
    expect office.close("feb").status() == 200
    draft = [entry("2026-02-10", "rent", "cash", "1000000")]
    own = office.reopen(draft)
    expect office.file("feb", "income", `{"profit":0}`).status() == 201
    expect refusal(office.correct(own, draft)) == "409 beyond_approval"

    cent = theirs.submit([entry("2026-02-10", "rent", "cash", "0.01")]).text_at("id")
    expect office.approve(office.controller, cent).json_at("waiting_for") == `["director"]`
    approval = office.approve(eve, cent)
    expect approval.status() == 403 and approval.text_at("error") == "own_correction"
    expect refusal(theirs.issue(cent)) == "409 needs_approval"
    expect refusal(office.correct(own, draft)) == "409 beyond_approval"

    // She may approve a draft that her pass has no part in, and any once that has ended.
    apart = theirs.submit([entry("2025-12-10", "rent", "cash", "10000")]).text_at("id")
    expect office.approve(eve, apart).json_at("waiting_for") == `["controller"]`
    expect office.close_pass(eve, own).status() == 200
    large = theirs.submit([entry("2026-02-10", "rent", "cash", "10000")]).text_at("id")
    expect office.approve(eve, large).json_at("waiting_for") == `["controller"]`
  })
}

test "a pass counts toward a combined effect until it's closed, and what it posted counts after" {
  with_server(() => {
    office = office_after_filing("ann")
    first = office.reopen([entry("2025-11-10", "cash", "iva_charged", "500")])
    second = office.submit([entry("2025-12-10", "cash", "iva_charged", "500")]).text_at("id")
    expect office.impact(second).json_at("reports.0.shift") == "300.00"

    expect office.correct(first, [entry("2025-11-10", "cash", "iva_charged", "250")]).status()
      == 201
    expect office.impact(second).json_at("reports.0.shift") == "300.00"
    expect office.close_pass(office.bookkeeper, first).status() == 200
    expect office.impact(second).json_at("reports.0.shift") == "50.00"
  })
}

test "of two passes asked for at once, the later is judged with the earlier" {
  with_server(() => {
    office = office_after_filing("ann")
    ids = List.filled_by(
      2,
      _ => office.submit([entry("2026-01-10", "rent", "cash", "6000")]).text_at("id"),
    )
    for id in ids {
      expect office.approve(office.controller, id).json_at("waiting_for") == "[]"
    }

    statuses = simulate(only: [], () => tasks.map_index(2, at => office.issue(ids[at]).status()))
    expect statuses.sorted() == [201, 409]
  })
}

test "six unrelated passes asked for at once are all issued, and a repeat gets the same reply" {
  with_server(() => {
    office = office_after_filing("ann")
    draft = [entry("2026-01-10", "rent", "travel", "1")]
    ids = List.filled_by(6, _ => office.submit(draft).text_at("id"))
    for id in ids { expect office.approve(office.controller, id).status() == 200 }

    replies = simulate(only: [], () => tasks.map_index(6, at => issue_once(office, ids[at])))
    for at, reply in replies {
      expect reply.status() == 201 and issue_once(office, ids[at]).body == reply.body
    }
  })
}

fn issue_once(office: Office, id: Str) -> Reply {
  office.at_desk(office.bookkeeper.with_key("pass-{id}")).issue(id)
}

test "a client has at most six passes open" {
  with_server(() => {
    office = office_after_filing("ann")
    draft = [entry("2026-01-10", "rent", "travel", "1")]
    ids = List.filled_by(6, _ => office.reopen(draft))
    seventh = office.submit(draft).text_at("id")
    expect office.approve(office.controller, seventh).status() == 200
    expect refusal(office.issue(seventh)) == "409 over_quota"
    expect office.correct(ids[0], draft).status() == 201
    expect office.issue(seventh).status() == 201
  })
}

test "half of a draft can't use the room that was approved for a later pass" {
  with_server(() => {
    office = office_after_filing("ann")
    draft = [
      entry("2025-12-10", "sales", "cash", "50000"),
      entry("2025-12-10", "cash", "sales", "49000"),
    ]
    id = office.reopen(draft)

    // A director approves a shift of 61,000 for the two together, and the later one goes unused.
    later = office.reopen([entry("2025-12-10", "rent", "cash", "60000")])
    if each(false, true) {
      expect office.close_pass(office.controller, later).status() == 200
    }

    half = office.correct(id, draft[..1])
    expect half.status() == 409 and half.text_at("error") == "beyond_approval"
    expect office.correct(id, draft).status() == 201
  })
}

test "half of a draft can't undo a later correction by more than was approved for it" {
  with_server(() => {
    office = office_after_filing("ann")
    draft = [
      entry("2025-12-10", "sales", "cash", "121000"),
      entry("2025-12-10", "cash", "sales", "120000"),
    ]
    id = office.reopen(draft)
    later = [entry("2025-12-10", "rent", "cash", "60000")]
    expect office.correct(office.reopen(later), later).status() == 201

    // The profit would go from 60,000 under what was filed to 60,000 over it.
    half = office.correct(id, draft[1..])
    expect half.status() == 409 and half.text_at("error") == "beyond_approval"
    expect office.correct(id, draft).status() == 201
  })
}

test "an earlier pass can still be used in parts once a later one has been" {
  with_server(() => {
    office = office_after_filing("ann")
    id = office.reopen([entry("2025-12-10", "rent", "cash", "6000")])
    draft = [entry("2025-12-10", "travel", "cash", "7000")]
    expect office.correct(office.reopen(draft), draft).status() == 201
    for _ in 0..3 {
      expect office.correct(id, [entry("2025-12-10", "rent", "cash", "2000")]).status() == 201
    }
  })
}
