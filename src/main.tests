// These tests run the real server on a simulated network, disk and clock.
import json
import tasks
import server/scenarios { Reply }
import ./model { Model, Move }
import ./scenes/office {
  Office, staffed_office, batch, entry, filings_in, office_after_filing, refusal, sign_up,
  with_server,
}

with scenarios

test "a draft is traced through later periods, and changes nothing" {
  with_server(() => {
    office = office_after_filing("ann")
    submitted = office.submit([entry("2025-11-20", "cash", "iva_charged", "900")])
    expect submitted.json_at("waiting_for") == `["controller","tax_officer"]`

    // November's credit absorbs it, but then runs out in December.
    impact = office.impact(submitted.text_at("id"))
    expect filings_in(impact, "reports") == "dec/iva"
    expect impact.json_at("reports.0.shift") == "200.00"
    expect impact.json_at("reports.0.figures.0.after") == "200.00"
    expect impact.json_at("periods.0.figures.1")
      == `{"name":"iva_credit","now":1000.00,"after":100.00}`
    expect impact.text_at("periods.3.period") == "feb"
    expect impact.json_at("periods.3.balances.0")
      == `{"name":"cash","now":99300.00,"after":100200.00,"lowest":99300.00,"highest":100200.00}`

    expect office.flagged() == ""
    expect office.get("/corrections").int_at("corrections.size") == 1
  })
}

test "a draft is only for closed periods" {
  with_server(() => {
    office = office_after_filing("ann")
    mixed = [entry("2026-01-31", "rent", "cash", "1"), entry("2026-02-01", "rent", "cash", "1")]
    expect refusal(office.submit(mixed)) == "409 period_open"
    expect office.submit([]).status() == 400
  })
}

test "a correction is approved and posted, and then its reports are listed for amending" {
  with_server(() => {
    office = office_after_filing("ann")
    draft = [entry("2025-11-20", "cash", "iva_charged", "900")]
    id = office.submit(draft).text_at("id")
    expect refusal(office.correct(id, draft)) == "409 no_pass"
    expect office.approve(office.controller, id).status() == 200
    expect refusal(office.issue(id)) == "409 needs_approval"
    expect office.approve(office.tax_officer, id).status() == 200
    expect office.issue(id).json_at("pass.total") == "900.00"
    expect refusal(office.issue(id)) == "409 not_pending"
    expect refusal(office.post(draft[0])) == "409 period_closed"

    done = office.correct(id, draft)
    expect done.text_at("status") == "closed" and done.text_at("pass.ended.how") == "used_up"
    expect filings_in(done, "to_amend") == "dec/iva"
    expect done.json_at("to_amend.0.differences")
      == `[{"figure":"iva_due","filed":0.00,"now":200.00}]`
    expect office.get("/periods/nov/entries").text_at("entries.2.correction") == id
    expect refusal(office.correct(id, draft)) == "409 pass_closed"

    expect office.file("dec", "iva", `{"iva_due":200}`).status() == 201
    expect office.flagged() == ""
  })
}

test "a pass admits only its own entries, from its own bookkeeper" {
  with_server(() => {
    office = office_after_filing("ann")
    id = office.reopen([entry("2025-11-20", "rent", "cash", "100")])
    part = entry("2025-11-20", "rent", "cash", "60")
    for (other, code) in [
      (entry("2025-11-21", "rent", "cash", "1"), "outside_dates"),
      (entry("2025-11-20", "travel", "cash", "1"), "outside_accounts"),
      (entry("2025-11-20", "cash", "rent", "1"), "outside_accounts"),
      (entry("2025-11-20", "rent", "cash", "40.01"), "over_total"),
    ] {
      expect refusal(office.correct(id, [part, other])) == "409 {code}"
    }

    expect office.set_roles(office.director, `["bookkeeper"]`).status() == 200
    borrowed = office.director.api.post("{office.path}/corrections/{id}/entries", batch([part]))
    expect refusal(borrowed) == "403 not_author"
    expect office.flagged() == ""

    expect office.correct(id, [part]).json_at("pass.spent") == "60.00"
    expect office.close_pass(office.director, id).status() == 403
    expect filings_in(office.close_pass(office.controller, id), "to_amend")
      == "nov/income dec/income"
    expect refusal(office.correct(id, [entry("2025-11-20", "rent", "cash", "1")]))
      == "409 pass_closed"
  })
}

test "half of a draft can't shift a report further than the whole would" {
  with_server(() => {
    office = office_after_filing("ann")
    draft = [
      entry("2025-12-10", "sales", "cash", "50000"),
      entry("2025-12-10", "cash", "sales", "49000"),
    ]
    id = office.reopen(draft)
    half = office.correct(id, draft[..1])
    expect refusal(half) == "409 beyond_approval" and half.text_at("field") == "dec/income"
    expect filings_in(office.correct(id, draft), "to_amend") == "dec/income"
  })
}

test "half of a draft can't use the room that was approved for a later pass" {
  with_server(() => {
    office = office_after_filing("ann")
    draft = [
      entry("2025-12-10", "sales", "cash", "50000"),
      entry("2025-12-10", "cash", "sales", "49000"),
    ]
    id = office.reopen(draft)

    // A director approves a shift of 61,000 for the two together, and the later one goes unused.
    later = office.reopen([entry("2025-12-10", "rent", "cash", "60000")])
    if each(false, true) {
      expect office.close_pass(office.controller, later).status() == 200
    }

    half = office.correct(id, draft[..1])
    expect half.status() == 409 and half.text_at("error") == "beyond_approval"
    expect office.correct(id, draft).status() == 201
  })
}

test "half of a draft can't undo a later correction by more than was approved for it" {
  with_server(() => {
    office = office_after_filing("ann")
    draft = [
      entry("2025-12-10", "sales", "cash", "121000"),
      entry("2025-12-10", "cash", "sales", "120000"),
    ]
    id = office.reopen(draft)
    later = [entry("2025-12-10", "rent", "cash", "60000")]
    expect office.correct(office.reopen(later), later).status() == 201

    // The profit would go from 60,000 under what was filed to 60,000 over it.
    half = office.correct(id, draft[1..])
    expect half.status() == 409 and half.text_at("error") == "beyond_approval"
    expect office.correct(id, draft).status() == 201
  })
}

test "amending a report makes no room for half of a draft" {
  with_server(() => {
    office = office_after_filing("ann")
    id = office.reopen([
      entry("2026-01-10", "rent", "cash", "1000000"),
      entry("2026-01-10", "cash", "rent", "991000"),
    ])

    // The amendment either follows a first part, or says beforehand what the half will come to.
    (filed, amount) = each(("-9000", "9000"), ("-1000000", "991000"))
    expect office.correct(id, [entry("2026-01-10", "rent", "cash", "9000")]).status() == 201
    expect office.file("jan", "income", "\{\"profit\":{filed}}").status() == 201
    more = office.correct(id, [entry("2026-01-10", "rent", "cash", amount)])
    expect more.status() == 409 and more.text_at("error") == "beyond_approval"
  })
}

test "an earlier pass can still be used in parts once a later one has been" {
  with_server(() => {
    office = office_after_filing("ann")
    id = office.reopen([entry("2025-12-10", "rent", "cash", "6000")])
    draft = [entry("2025-12-10", "travel", "cash", "7000")]
    expect office.correct(office.reopen(draft), draft).status() == 201
    for _ in 0..3 {
      expect office.correct(id, [entry("2025-12-10", "rent", "cash", "2000")]).status() == 201
    }
  })
}

test "a pass can't disturb a report that was filed after it was issued" {
  with_server(() => {
    office = office_after_filing("ann")
    draft = [entry("2026-01-10", "rent", "cash", "5")]
    id = office.reopen(draft)
    expect office.close("feb").status() == 200
    expect office.file("feb", "income", `{"profit":0}`).status() == 201
    expect refusal(office.correct(id, draft)) == "409 beyond_approval"
  })
}

test "part of a draft may bring a report closer to what was filed" {
  with_server(() => {
    office = office_after_filing("ann")
    expect office.file("jan", "income", `{"profit":-100}`).status() == 201
    id = office.reopen([entry("2026-01-10", "rent", "cash", "3")])
    expect office.correct(id, [entry("2026-01-10", "rent", "cash", "1")]).status() == 201
  })
}

test "a correction that's undone leaves no report flagged" {
  with_server(() => {
    office = office_after_filing("ann")
    for (debit, credit, flagged) in [("rent", "cash", "jan/income"), ("cash", "rent", "")] {
      draft = [entry("2026-01-10", debit, credit, "5")]
      expect filings_in(office.correct(office.reopen(draft), draft), "to_amend") == flagged
    }
  })
}

test "two passes that are small apart need a director together, and go in either order" {
  with_server(() => {
    office = office_after_filing("ann")
    drafts = [
      [entry("2025-11-10", "rent", "cash", "6000")],
      [entry("2025-12-10", "travel", "cash", "6000")],
    ]
    second = office.submit(drafts[1]).text_at("id")
    expect office.approve(office.controller, second).json_at("waiting_for") == "[]"

    first = office.reopen(drafts[0])
    expect refusal(office.issue(second)) == "409 needs_approval"
    expect office.waiting_for(second) == `["controller","director"]`
    impact = office.impact(second)
    expect filings_in(impact, "reports") == "dec/income"
    expect impact.text_at("reports.0.combined_with.0") == first
    expect impact.json_at("reports.0.figures.0")
      == `{"figure":"profit","filed":100000.00,"now":100000.00,"after":94000.00,"combined":88000.00}`

    for user in [office.controller, office.director] {
      expect office.approve(user, second).status() == 200
    }

    expect office.issue(second).status() == 201
    expect office.get("/corrections/{first}").json_at("pass.cleared") == `
      [{"report":"income","period":"nov","shift":6000.00},{"report":"income","period":"dec","shift":12000.00}]
      `

    for at in each([0, 1], [1, 0]) {
      expect office.correct([first, second][at], drafts[at]).status() == 201
    }

    expect office.get("/amendments").json_at("to_amend.1.differences.0.now") == "88000.00"
  })
}

test "nobody widens their own pass by approving someone else's draft" {
  with_server(() => {
    office = office_after_filing("ann")
    (eve, theirs) = (office.bookkeeper, office.at_desk(sign_up("bob")))
    expect office.set_roles(eve, `["bookkeeper","director"]`).status() == 200
    expect office.set_roles(theirs.bookkeeper, `["bookkeeper"]`).status() == 200

    // Eve's pass needs no director, since February's report hasn't been filed yet.
    expect office.close("feb").status() == 200
    draft = [entry("2026-02-10", "rent", "cash", "1000000")]
    own = office.reopen(draft)
    expect office.file("feb", "income", `{"profit":0}`).status() == 201
    expect refusal(office.correct(own, draft)) == "409 beyond_approval"

    cent = theirs.submit([entry("2026-02-10", "rent", "cash", "0.01")]).text_at("id")
    expect office.approve(office.controller, cent).json_at("waiting_for") == `["director"]`
    approval = office.approve(eve, cent)
    expect approval.status() == 403 and approval.text_at("error") == "own_correction"
    expect refusal(theirs.issue(cent)) == "409 needs_approval"
    expect refusal(office.correct(own, draft)) == "409 beyond_approval"

    // She may approve a draft that her pass has no part in, and any once that has ended.
    apart = theirs.submit([entry("2025-12-10", "rent", "cash", "10000")]).text_at("id")
    expect office.approve(eve, apart).json_at("waiting_for") == `["controller"]`
    expect office.close_pass(eve, own).status() == 200
    large = theirs.submit([entry("2026-02-10", "rent", "cash", "10000")]).text_at("id")
    expect office.approve(eve, large).json_at("waiting_for") == `["controller"]`
  })
}

test "a pass counts toward a combined effect until it's closed, and what it posted counts after" {
  with_server(() => {
    office = office_after_filing("ann")
    first = office.reopen([entry("2025-11-10", "cash", "iva_charged", "500")])
    second = office.submit([entry("2025-12-10", "cash", "iva_charged", "500")]).text_at("id")
    expect office.impact(second).json_at("reports.0.shift") == "300.00"

    expect office.correct(first, [entry("2025-11-10", "cash", "iva_charged", "250")]).status()
      == 201
    expect office.impact(second).json_at("reports.0.shift") == "300.00"
    expect office.close_pass(office.bookkeeper, first).status() == 200
    expect office.impact(second).json_at("reports.0.shift") == "50.00"
  })
}

test "of two passes asked for at once, the later is judged with the earlier" {
  with_server(() => {
    office = office_after_filing("ann")
    ids = List.filled_by(
      2,
      _ => office.submit([entry("2026-01-10", "rent", "cash", "6000")]).text_at("id"),
    )
    for id in ids {
      expect office.approve(office.controller, id).json_at("waiting_for") == "[]"
    }

    statuses = simulate(only: [], () => tasks.map_index(2, at => office.issue(ids[at]).status()))
    expect statuses.sorted() == [201, 409]
  })
}

test "six unrelated passes asked for at once are all issued, and a repeat gets the same reply" {
  with_server(() => {
    office = office_after_filing("ann")
    draft = [entry("2026-01-10", "rent", "travel", "1")]
    ids = List.filled_by(6, _ => office.submit(draft).text_at("id"))
    for id in ids { expect office.approve(office.controller, id).status() == 200 }

    replies = simulate(only: [], () => tasks.map_index(6, at => issue_once(office, ids[at])))
    for at, reply in replies {
      expect reply.status() == 201 and issue_once(office, ids[at]).body == reply.body
    }
  })
}

fn issue_once(office: Office, id: Str) -> Reply {
  office.at_desk(office.bookkeeper.with_key("pass-{id}")).issue(id)
}

test "a client has at most six passes open" {
  with_server(() => {
    office = office_after_filing("ann")
    draft = [entry("2026-01-10", "rent", "travel", "1")]
    ids = List.filled_by(6, _ => office.reopen(draft))
    seventh = office.submit(draft).text_at("id")
    expect office.approve(office.controller, seventh).status() == 200
    expect refusal(office.issue(seventh)) == "409 over_quota"
    expect office.correct(ids[0], draft).status() == 201
    expect office.issue(seventh).status() == 201
  })
}

test "two requests that each fit a pass can't both use what's left of it" {
  with_server(() => {
    office = office_after_filing("ann")
    id = office.reopen([entry("2026-01-10", "rent", "cash", "100")])
    part = [entry("2026-01-10", "rent", "cash", "60")]
    statuses = simulate(only: [], () => tasks.map_index(2, _ => office.correct(id, part).status()))
    expect statuses.sorted() == [201, 409]
    expect office.get("/periods/jan/figures").json_at("figures.profit") == "-60.00"
  })
}

fn post_part(office: Office, id: Str, number: Int) -> Reply {
  once = office.at_desk(office.bookkeeper.with_key("part-{number}"))
  once.correct(id, [entry("2026-01-10", "rent", "cash", "10")])
}

test "whatever fails, the pass and the books agree, and a retry isn't posted twice" {
  set_time_limit(5m)
  with_server(() => {
    office = office_after_filing("ann")
    id = office.reopen([entry("2026-01-10", "rent", "cash", "100")])
    replies = simulate(() => tasks.map_index(2, number => post_part(office, id, number)))

    saved = office.get("/periods/jan/entries").int_at("entries.size")
    expect saved >= replies.count(reply => reply.end is :status(201))
    expect office.get("/corrections/{id}").json_at("pass.spent") == "{saved * 10}.00"
    expect office.get("/periods/jan/figures").json_at("figures.profit") == "{saved * -10}.00"

    for number in 0..2 { expect post_part(office, id, number).status() == 201 }
    expect office.get("/periods/jan/entries").int_at("entries.size") == 2
    expect office.get("/corrections/{id}").json_at("pass.spent") == "20.00"
    expect office.get("/periods/jan/filings/income/trail").json_at("versions.0.figures.0.parts")
      == "[\{\"correction\":\"{id}\",\"change\":-20.00}]"
  })
}

test "an author who is no longer a bookkeeper can't take or use a pass" {
  with_server(() => {
    office = office_after_filing("ann")
    draft = [entry("2026-01-10", "rent", "cash", "5")]
    open = office.reopen(draft)
    approved = office.submit(draft).text_at("id")
    expect office.approve(office.controller, approved).json_at("waiting_for") == "[]"
    expect office.set_roles(office.bookkeeper, `["director"]`).status() == 200
    expect refusal(office.issue(approved)) == "403 wrong_role"
    expect refusal(office.correct(open, draft)) == "403 wrong_role"

    // Nor does the pass end when its approver leaves.
    expect office.set_roles(office.bookkeeper, `["bookkeeper"]`).status() == 200
    expect office.set_roles(office.controller, "[]").status() == 200
    expect refusal(office.issue(approved)) == "409 needs_approval"
    expect office.correct(open, draft).status() == 201
  })
}

type Draft = List<Move> where 1 <= it.size <= 3
type Drafts = List<Draft> where 3 <= it.size <= 5
type Step = reopen(Draft) | post_first(u8) | post_rest(u8) | close(u8) | amend
type Steps = List<Step> where it.size <= 16

fn bodies(moves: [Move]) -> List<Text> { model.entries(moves).map(it => json.encode(it)) }

fn file_as_modeled(office: Office, edit plain: Model, key: (Int, Int)) {
  books = model.small_books()
  report = books.reports[key.1]
  plain.filed[key] = model.expected(plain.posted)[key]
  var values = json.object()
  for at, name in report.figures { values = values.put(name, plain.filed[key][at]) }
  expect office.file(books.periods[key.0].name, report.name, values.finish()).status() == 201
}

fn modeled_office(edit plain: Model) -> Office {
  office = staffed_office("ann")
  books = model.small_books()
  figures =
    books.figures.map(it => json.object().put("name", it.name).put("formula", it.formula).finish())
  for (path, body) in [
    ("accounts", json.object().put("accounts", books.accounts).finish()),
    ("periods", json.object().put("periods", books.periods).finish()),
    ("figures", "\{\"figures\":[{figures.join(",")}]}"),
    ("reports", json.encode(books.reports[0])),
    ("reports", json.encode(books.reports[1])),
  ] {
    expect office.owner.api.post("{office.path}/{path}", body).status() == 201
  }

  for body in bodies(plain.posted) { expect office.post(body).status() == 201 }
  for period in books.periods { expect office.close(period.name).status() == 200 }
  for key in model.expected([]).keys() { file_as_modeled(office, edit plain, key) }
  office
}

// `is_as_judged` is false once something has happened that its approvers weren't shown.
data OpenPass { id: Text, is_as_judged: Bool = true }

// Each run begins with several passes open, and ends by using those that are left, newest first.
test "any run of corrections agrees with a plain model" (
  first: Draft,
  drafts: Drafts,
  steps: Steps,
) {
  set_time_limit(5m)
  with_server(() => {
    var plain = Model { posted: first, filed: Map() }, open = List<OpenPass>()
    var approved = Map<(Int, Int), Int>()  // the largest shift of each report that anyone was shown
    office = modeled_office(edit plain)
    ending = List.filled(6, Step.post_rest(0))
    for step in drafts.map(draft => Step.reopen(draft)) + steps + ending {
      match step {
        :reopen(draft) => {
          if open.size == 6 { continue }
          shifts = plain.shifts(draft)
          id = office.reopen(bodies(draft))
          approvals = office.get("/corrections/{id}").json_at("approvals")
          expect approvals.contains("tax_officer") == shifts.any((key, _) => key.1 == 0)
          expect approvals.contains("director")
            == shifts.any((key, pesos) => key.1 == 1 and pesos >= 8)
          for key, pesos in shifts { approved[key] = max(pesos, approved.get(key) else 0) }
          open.push(OpenPass { id })
          plain.open.push(draft)
        }
        :post_first(choice) | :post_rest(choice) => {
          if open.is_empty() { continue }
          at = open.size - 1 - choice % open.size
          moves = copy plain.open[at].first_items(if step is :post_first(_) { 1 } else { 3 })
          is_all = moves.size == plain.open[at].size
          reply = office.correct(open[at].id, bodies(moves))
          if reply.status() != 201 {
            // What was approved is never refused, in whatever order the passes are used.
            expect refusal(reply) == "409 beyond_approval"
              and not (is_all and open[at].is_as_judged)
            continue
          }

          was = model.expected(plain.posted)
          plain.posted += moves
          for key, values in model.expected(plain.posted) {
            limit = max(approved.get(key) else 0, model.gap(was[key], plain.filed[key]))
            expect model.gap(values, plain.filed[key]) <= limit
          }

          plain.open[at].remove_range(0, moves.size)
          if is_all {
            _ = open.remove(at)
            _ = plain.open.remove(at)
          } else {
            for edit pass in open { pass.is_as_judged = false }
          }
        }
        :close(choice) => {
          if open.is_empty() { continue }
          at = choice % open.size
          expect office.close_pass(office.controller, open.remove(at).id).status() == 200
          _ = plain.open.remove(at)
        }
        :amend => {
          for key in plain.flagged() { file_as_modeled(office, edit plain, key) }
          for edit pass in open { pass.is_as_judged = false }
        }
      }

      books = model.small_books()
      names = plain.flagged().map(key => "{books.periods[key.0].name}/{books.reports[key.1].name}")
      expect office.flagged() == names.join(" ")
    }
  })
}
