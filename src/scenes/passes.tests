// Scenes about getting a pass, and about what it admits.
import tasks
import server/scenarios { Reply }
import ./firm { Firm, transfer }
import ./office { Office, batch, entry, filings_in, office_after_filing, refusal, with_server }

with scenarios

test "a correction is approved and posted, and then its reports are listed for amending" {
  with_server(() => {
    office = office_after_filing("ann")
    draft = [entry("2025-11-20", "cash", "iva_charged", "900")]
    id = office.submit(draft).text_at("id")
    expect refusal(office.correct(id, draft)) == "409 no_pass"
    expect office.approve(office.controller, id).status() == 200
    expect refusal(office.issue(id)) == "409 needs_approval"
    expect office.approve(office.tax_officer, id).status() == 200
    expect office.issue(id).json_at("pass.total") == "900.00"
    expect refusal(office.issue(id)) == "409 not_pending"
    expect refusal(office.post(draft[0])) == "409 period_closed"

    done = office.correct(id, draft)
    expect done.text_at("status") == "closed" and done.text_at("pass.ended.how") == "used_up"
    expect filings_in(done, "to_amend") == "dec/iva"
    expect done.json_at("to_amend.0.differences")
      == `[{"figure":"iva_due","filed":0.00,"now":200.00}]`
    expect office.get("/periods/nov/entries").text_at("entries.2.correction") == id
    expect refusal(office.correct(id, draft)) == "409 pass_closed"

    expect office.file("dec", "iva", `{"iva_due":200}`).status() == 201
    expect office.flagged() == ""
  })
}

test "a pass admits only its own entries, from its own bookkeeper" {
  with_server(() => {
    office = office_after_filing("ann")
    id = office.reopen([entry("2025-11-20", "rent", "cash", "100")])
    part = entry("2025-11-20", "rent", "cash", "60")
    for (other, code) in [
      (entry("2025-11-21", "rent", "cash", "1"), "outside_dates"),
      (entry("2025-11-20", "travel", "cash", "1"), "outside_accounts"),
      (entry("2025-11-20", "cash", "rent", "1"), "outside_accounts"),
      (entry("2025-11-20", "rent", "cash", "40.01"), "over_total"),
    ] {
      expect refusal(office.correct(id, [part, other])) == "409 {code}"
    }

    expect office.set_roles(office.director, `["bookkeeper"]`).status() == 200
    borrowed = office.director.api.post("{office.path}/corrections/{id}/entries", batch([part]))
    expect refusal(borrowed) == "403 not_author"
    expect office.flagged() == ""

    expect office.correct(id, [part]).json_at("pass.spent") == "60.00"
    expect office.close_pass(office.director, id).status() == 403
    expect filings_in(office.close_pass(office.controller, id), "to_amend")
      == "nov/income dec/income"
    expect refusal(office.correct(id, [entry("2025-11-20", "rent", "cash", "1")]))
      == "409 pass_closed"
  })
}

test "half of a draft can't shift a report further than the whole would" {
  with_server(() => {
    office = office_after_filing("ann")
    draft = [
      entry("2025-12-10", "sales", "cash", "50000"),
      entry("2025-12-10", "cash", "sales", "49000"),
    ]
    id = office.reopen(draft)
    half = office.correct(id, draft[..1])
    expect refusal(half) == "409 beyond_approval" and half.text_at("field") == "dec/income"
    expect filings_in(office.correct(id, draft), "to_amend") == "dec/income"
  })
}

test "amending a report makes no room for half of a draft" {
  with_server(() => {
    office = office_after_filing("ann")
    id = office.reopen([
      entry("2026-01-10", "rent", "cash", "1000000"),
      entry("2026-01-10", "cash", "rent", "991000"),
    ])

    // The amendment either follows a first part, or says beforehand what the half will come to.
    (filed, amount) = each(("-9000", "9000"), ("-1000000", "991000"))
    expect office.correct(id, [entry("2026-01-10", "rent", "cash", "9000")]).status() == 201
    expect office.file("jan", "income", "\{\"profit\":{filed}}").status() == 201
    more = office.correct(id, [entry("2026-01-10", "rent", "cash", amount)])
    expect more.status() == 409 and more.text_at("error") == "beyond_approval"
  })
}

test "a pass can't disturb a report that was filed after it was issued" {
  with_server(() => {
    office = office_after_filing("ann")
    draft = [entry("2026-01-10", "rent", "cash", "5")]
    id = office.reopen(draft)
    expect office.close("feb").status() == 200
    expect office.file("feb", "income", `{"profit":0}`).status() == 201
    expect refusal(office.correct(id, draft)) == "409 beyond_approval"
  })
}

test "part of a draft may bring a report closer to what was filed" {
  with_server(() => {
    office = office_after_filing("ann")
    expect office.file("jan", "income", `{"profit":-100}`).status() == 201
    id = office.reopen([entry("2026-01-10", "rent", "cash", "3")])
    expect office.correct(id, [entry("2026-01-10", "rent", "cash", "1")]).status() == 201
  })
}

test "a correction that's undone leaves no report flagged" {
  with_server(() => {
    office = office_after_filing("ann")
    for (debit, credit, flagged) in [("rent", "cash", "jan/income"), ("cash", "rent", "")] {
      draft = [entry("2026-01-10", debit, credit, "5")]
      expect filings_in(office.correct(office.reopen(draft), draft), "to_amend") == flagged
    }
  })
}

test "two requests that each fit a pass can't both use what's left of it" {
  with_server(() => {
    office = office_after_filing("ann")
    id = office.reopen([entry("2026-01-10", "rent", "cash", "100")])
    part = [entry("2026-01-10", "rent", "cash", "60")]
    statuses = simulate(only: [], () => tasks.map_index(2, _ => office.correct(id, part).status()))
    expect statuses.sorted() == [201, 409]
    expect office.get("/periods/jan/figures").json_at("figures.profit") == "-60.00"
  })
}

fn post_part(office: Office, id: Str, number: Int) -> Reply {
  once = office.at_desk(office.bookkeeper.with_key("part-{number}"))
  once.correct(id, [entry("2026-01-10", "rent", "cash", "10")])
}

test "whatever fails, the pass and the books agree, and a retry isn't posted twice" {
  set_time_limit(5m)
  with_server(() => {
    office = office_after_filing("ann")
    id = office.reopen([entry("2026-01-10", "rent", "cash", "100")])
    replies = simulate(() => tasks.map_index(2, number => post_part(office, id, number)))

    saved = office.get("/periods/jan/entries").int_at("entries.size")
    expect saved >= replies.count(reply => reply.end is :status(201))
    expect office.get("/corrections/{id}").json_at("pass.spent") == "{saved * 10}.00"
    expect office.get("/periods/jan/figures").json_at("figures.profit") == "{saved * -10}.00"

    for number in 0..2 { expect post_part(office, id, number).status() == 201 }
    expect office.get("/periods/jan/entries").int_at("entries.size") == 2
    expect office.get("/corrections/{id}").json_at("pass.spent") == "20.00"
    expect office.get("/periods/jan/filings/income/trail").json_at("versions.0.figures.0.parts")
      == "[\{\"correction\":\"{id}\",\"change\":-20.00}]"
  })
}

test "an author who is no longer a bookkeeper can't take or use a pass" {
  with_server(() => {
    office = office_after_filing("ann")
    draft = [entry("2026-01-10", "rent", "cash", "5")]
    open = office.reopen(draft)
    approved = office.submit(draft).text_at("id")
    expect office.approve(office.controller, approved).json_at("waiting_for") == "[]"
    expect office.set_roles(office.bookkeeper, `["director"]`).status() == 200
    expect refusal(office.issue(approved)) == "403 wrong_role"
    expect refusal(office.correct(open, draft)) == "403 wrong_role"

    // Nor does the pass end when its approver leaves.
    expect office.set_roles(office.bookkeeper, `["bookkeeper"]`).status() == 200
    expect office.set_roles(office.controller, "[]").status() == 200
    expect refusal(office.issue(approved)) == "409 needs_approval"
    expect office.correct(open, draft).status() == 201
  })
}

test "a pass has an allowance for each date, and says who closed it" {
  with_server(() => {
    firm = Firm()
    office = firm.office
    id = office.submit([transfer(), entry("2026-01-21", "bank", "cash", "100")]).text_at("id")
    expect refusal(office.close_pass(firm.beto, id)) == "409 no_pass"
    expect office.approve(firm.ana, id).status() == 200 and office.issue(id).status() == 201
    expect refusal(office.impact(id)) == "409 not_pending"
    expect refusal(office.correct(id, [entry("2026-01-21", "bank", "cash", "100.01")]))
      == "409 over_allowance"

    closed = office.close_pass(firm.ana, id)
    expect closed.json_at("pass.spent") == "0.00"
    expect closed.text_at("pass.ended.how") == "closed"
      and closed.text_at("pass.ended.by") == firm.ana.id
  })
}
