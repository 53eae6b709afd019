// Scenes about handing a correction over, on the books of README.md's example.
import tasks
import time
import server/scenarios { Reply, start, wait }
import ./firm { Firm, due, feb, flagged, sale }
import ./office { User, entry, refusal, sign_up, staffed_office, with_server }

with scenarios

// Beto has submitted A, a sale of 900. The methods below act on that correction.
fn firm_with_draft() -> (Firm, Text) {
  var firm = Firm()
  a = firm.office.submit([sale(900)]).text_at("id")
  firm.ids =
    Map.of_pairs([("A", a), ("Ana", firm.ana.id), ("Beto", firm.beto.id), ("Carla", firm.carla.id)])
  (firm, a)
}

fn Firm.hand(self, by: User, to: User) -> Reply { @office.hand_over(by, @ids["A"], to.id) }
fn Firm.approve(self, by: User) -> Reply { @at_desk(@ana).approve(by, @ids["A"]) }
fn Firm.issue(self, by: User) -> Reply { @at_desk(by).issue(@ids["A"]) }
fn Firm.post(self, by: User, pesos: Int) -> Reply { @at_desk(by).correct(@ids["A"], [sale(pesos)]) }

fn Firm.open_pass(self) {
  expect @approve(@ana).status() == 200
  expect @issue(@beto).status() == 201
}

fn Firm.hand_overs(self) -> List<Text> {
  reply = @show(@ids["A"])
  List.filled_by(reply.int_at("hand_overs.size"), at => {
    [from, to, by] = ["from", "to", "by"].map(it => reply.text_at("hand_overs.{at}.{it}"))
      else panic("there are three")
    @plain("{from} to {to} by {by}")
  })
}

test "a colleague takes over an approved draft, gets its pass and posts it" {
  with_server(() => {
    (firm, a) = firm_with_draft()
    expect firm.show(a).json_at("hand_overs") == "[]"
    approved = firm.approve(firm.ana)
    wait(1m)
    earliest = Clock.now()
    handed = firm.hand(firm.beto, firm.carla)
    expect handed.status() == 200 and handed.body == firm.show(a).body
    expect handed.text_at("author") == firm.carla.id and handed.json_at("waiting_for") == "[]"
    expect firm.hand_overs() == ["Beto to Carla by Beto"]
    expect time.parse(handed.text_at("hand_overs.0.at")) is some(at)
      and earliest.ms() <= at.ms() <= Clock.now().ms()
    for field in ["id", "submitted_at", "reason", "entries", "approvals"] {
      expect handed.json_at(field) == approved.json_at(field)
    }

    listed = firm.office.get("/corrections")
    expect listed.text_at("corrections.0.author") == firm.carla.id
      and not listed.contains("hand_overs")
    expect refusal(firm.issue(firm.beto)) == "403 not_author"
    expect firm.issue(firm.carla).status() == 201
    expect firm.post(firm.carla, 900).status() == 201
    expect firm.to_amend("A") == [flagged(feb, 0, 200, "A")]
  })
}

test "a controller hands over what's left of the pass of someone who has left" {
  with_server(() => {
    (firm, a) = firm_with_draft()
    firm.open_pass()
    posted = firm.post(firm.beto, 800)
    expect firm.office.set_roles(firm.beto, "[]").status() == 200
    wait(10m)
    handed = firm.hand(firm.ana, firm.carla)
    expect handed.status() == 200 and handed.body == firm.show(a).body
    expect firm.hand_overs() == ["Beto to Carla by Ana"]
    expect handed.json_at("pass") == posted.json_at("pass")
    expect handed.json_at("pass.total") == "900.00" and handed.json_at("pass.spent") == "800.00"

    expect refusal(firm.post(firm.carla, 101)) == "409 over_total"
    expect firm.post(firm.carla, 100).text_at("pass.ended.how") == "used_up"
    entries = firm.at_desk(firm.ana).get("/periods/2026-01/entries")
    for (at, amount, user) in [(1, "800.00", firm.beto), (2, "100.00", firm.carla)] {
      expect entries.json_at("entries.{at}.lines.0.amount") == amount
      expect entries.text_at("entries.{at}.by") == user.id
    }

    read_by_ana = Firm { ..firm, office: firm.at_desk(firm.ana) }
    expect read_by_ana.trail(feb) == [due(0, 0, [("A", 200)], 200)]
  })
}

test "a correction can be handed back, and its record outlasts a restart" {
  with_server(() => {
    (firm, a) = firm_with_draft()
    expect firm.hand(firm.beto, firm.carla).json_at("waiting_for") == `["controller","tax_officer"]`
    expect refusal(firm.office.decline(firm.beto, a)) == "403 wrong_role"
    expect firm.hand(firm.carla, firm.beto).status() == 200
    start([])
    expect firm.show(a).text_at("author") == firm.beto.id
    expect firm.hand_overs() == ["Beto to Carla by Beto", "Carla to Beto by Carla"]
    firm.open_pass()
  })
}

test "only the author or a controller hands over, and only to another of the client's bookkeepers" {
  with_server(() => {
    (firm, a) = firm_with_draft()
    (office, dora) = (firm.office, staffed_office("dora").bookkeeper)
    expect refusal(firm.hand(firm.carla, firm.carla)) == "403 wrong_role"
    expect firm.hand(dora, firm.carla).status() == 404
    expect office.hand_over(firm.ana, "made-up", firm.carla.id).status() == 404

    refused = firm.hand(firm.beto, firm.ana)
    expect refusal(refused) == "409 not_bookkeeper"
    for to in [dora.id, "made-up", ""] {
      expect office.hand_over(firm.beto, a, to).body == refused.body
    }

    expect refusal(firm.hand(firm.beto, firm.beto)) == "409 same_author"
    expect firm.beto.api.post("{office.path}/corrections/{a}/hand-over", "\{}").status() == 400
    expect firm.hand_overs().is_empty()

    // An author needn't still be a bookkeeper to send it.
    expect office.set_roles(firm.beto, `["director"]`).status() == 200
    expect refusal(firm.hand(firm.beto, firm.beto)) == "409 not_bookkeeper"
    expect firm.hand(firm.beto, firm.carla).status() == 200
  })
}

test "a correction that was declined, or whose pass has ended, isn't handed over" {
  with_server(() => {
    (firm, a) = firm_with_draft()
    office = firm.office
    expect office.decline(firm.beto, a).status() == 200
    b = office.reopen([sale(900)])
    match each(0..3) {
      0 => expect office.close_pass(firm.beto, b).status() == 200
      1 => expect office.correct(b, [sale(900)]).status() == 201
      else => wait(1h)
    }

    for (id, code) in [(a, "not_pending"), (b, "pass_closed")] {
      expect refusal(office.hand_over(firm.carla, id, firm.carla.id)) == "403 wrong_role"
      for to in [firm.carla, firm.beto, firm.ana] {
        expect refusal(office.hand_over(firm.beto, id, to.id)) == "409 {code}"
      }
    }
  })
}

test "a repeat isn't handed over again, and there are at most 20 hand-overs" {
  with_server(() => {
    (firm, a) = firm_with_draft()
    once = firm.beto.with_key("hand")
    first = firm.hand(once, firm.carla)
    expect firm.hand(firm.carla, firm.beto).status() == 200
    again = firm.hand(once, firm.carla)
    expect again.status() == 200 and again.body == first.body
    expect firm.show(a).text_at("author") == firm.beto.id and firm.hand_overs().size == 2

    for _ in 0..9 {
      expect firm.hand(firm.beto, firm.carla).status() == 200
      expect firm.hand(firm.carla, firm.beto).status() == 200
    }

    expect refusal(firm.hand(firm.beto, firm.carla)) == "409 over_quota"
    expect refusal(firm.hand(firm.beto, firm.beto)) == "409 same_author"
    expect firm.hand_overs().size == 20
  })
}

test "a pass that's handed over is only its new author's, and still ends on time" {
  with_server(() => {
    (firm, a) = firm_with_draft()
    office = firm.office
    firm.open_pass()
    wait(59m)
    expect firm.hand(firm.beto, firm.carla).status() == 200
    expect refusal(firm.post(firm.beto, 1)) == "403 not_author"
    expect refusal(office.close_pass(firm.beto, a)) == "403 wrong_role"
    expect refusal(firm.hand(firm.beto, firm.beto)) == "403 wrong_role"
    expect refusal(firm.issue(firm.carla)) == "409 not_pending"
    expect firm.post(firm.carla, 1).status() == 201

    if each(false, true) {
      wait(1m)
    } else {
      expect office.close_pass(firm.carla, a).status() == 200
    }

    expect refusal(firm.post(firm.carla, 1)) == "409 pass_closed"
    expect firm.hand_overs() == ["Beto to Carla by Beto"]
  })
}

test "a draft's new author may withdraw it" {
  with_server(() => {
    (firm, a) = firm_with_draft()
    expect firm.hand(firm.ana, firm.carla).status() == 200
    expect firm.office.decline(firm.carla, a).text_at("declined.by") == firm.carla.id
    expect firm.hand_overs() == ["Beto to Carla by Ana"]
  })
}

test "a draft that can't be shown isn't handed over, and the other refusals come first" {
  with_server(() => {
    (firm, _) = firm_with_draft()
    office = firm.office
    huge = [entry("2026-01-20", "cash", "bank", "9000000000000")]
    b = office.submit(huge).text_at("id")
    expect office.correct(office.reopen(huge), huge).status() == 201
    expect office.get("/corrections/{b}").status() == 422

    expect refusal(office.hand_over(firm.beto, b, firm.beto.id)) == "409 same_author"
    expect office.hand_over(firm.beto, b, firm.carla.id).status() == 422
    expect office.decline(firm.beto, b).json_at("hand_overs") == "[]"
  })
}

const every_role = `["owner","bookkeeper","controller","tax_officer"]`

fn Firm.give_every_role(self, user: User) {
  expect @office.set_roles(user, every_role).status() == 200
}

test "whoever submitted a draft can't approve it by handing it over first" {
  with_server(() => {
    (firm, _) = firm_with_draft()
    for user in [firm.beto, firm.carla, firm.ana] { firm.give_every_role(user) }
    expect firm.hand(firm.beto, firm.carla).status() == 200
    for user in [firm.beto, firm.carla] {
      expect refusal(firm.approve(user)) == "403 own_correction"
    }

    // Carla neither wrote it nor holds it any longer.
    expect firm.hand(firm.carla, firm.ana).status() == 200
    expect refusal(firm.approve(firm.beto)) == "403 own_correction"
    expect firm.approve(firm.carla).json_at("waiting_for") == "[]"
  })
}

test "an approval doesn't count while its giver is the draft's author" {
  with_server(() => {
    (firm, _) = firm_with_draft()
    firm.give_every_role(firm.ana)
    expect firm.approve(firm.ana).json_at("waiting_for") == "[]"
    expect firm.hand(firm.ana, firm.ana).json_at("waiting_for") == `["controller","tax_officer"]`
    expect refusal(firm.issue(firm.ana)) == "409 needs_approval"
    expect firm.hand(firm.ana, firm.carla).json_at("waiting_for") == "[]"
  })
}

test "an open pass isn't handed to someone who approved it, whatever their roles are now" {
  with_server(() => {
    (firm, _) = firm_with_draft()
    office = firm.office
    firm.open_pass()
    expect refusal(firm.hand(firm.beto, firm.ana)) == "409 not_bookkeeper"
    expect office.set_roles(firm.ana, each(every_role, `["owner","bookkeeper"]`)).status() == 200
    expect refusal(firm.hand(firm.beto, firm.ana)) == "409 own_correction"
    expect refusal(firm.post(firm.ana, 900)) == "403 not_author"
    expect firm.hand_overs().is_empty()

    // Someone who could have approved it, but didn't, may take it.
    firm.give_every_role(firm.carla)
    expect firm.hand(firm.beto, firm.carla).status() == 200
    expect firm.post(firm.carla, 900).status() == 201
  })
}

test "neither the holder of an open pass nor its submitter approves an effect that it has a part in" {
  with_server(() => {
    (firm, _) = firm_with_draft()
    (office, dora) = (firm.office, sign_up("dora"))
    for user in [firm.beto, firm.carla, dora] { firm.give_every_role(user) }
    firm.open_pass()
    b = firm.at_desk(dora).submit([sale(50)]).text_at("id")
    expect office.approve(firm.carla, b).json_at("waiting_for") == "[]"

    expect firm.hand(firm.beto, firm.carla).status() == 200
    expect refusal(firm.at_desk(dora).issue(b)) == "409 needs_approval"
    for user in [firm.beto, firm.carla] {
      expect refusal(office.approve(user, b)) == "403 own_correction"
    }
  })
}

test "an open pass isn't handed to someone who approved a later pass that was combined with it" {
  with_server(() => {
    (firm, _) = firm_with_draft()
    office = firm.office
    firm.give_every_role(firm.carla)
    firm.open_pass()

    // The second draft disturbs no report, so the pass has no part in its effect.
    is_combined = each(true, false)
    draft = if is_combined { sale(50) } else { entry("2026-01-20", "cash", "bank", "50") }
    b = office.submit([draft]).text_at("id")
    expect office.approve(firm.carla, b).json_at("waiting_for") == "[]"
    expect office.issue(b).status() == 201
    expect office.correct(b, [draft]).text_at("status") == "closed"
    start([])

    handed = firm.hand(firm.beto, firm.carla)
    if is_combined {
      expect refusal(handed) == "409 own_correction"
    } else {
      expect handed.status() == 200
    }
  })
}

test "of two hand-overs at once only one is the author's to make, and a posting is by the author" {
  with_server(() => {
    (firm, a) = firm_with_draft()
    dora = sign_up("dora")
    expect firm.office.set_roles(dora, `["bookkeeper"]`).status() == 200
    firm.open_pass()
    replies = simulate(only: [], () => tasks.map_index(5, at => match at {
      0 => firm.hand(firm.beto, firm.carla)
      1 => firm.hand(firm.beto, dora)
      2 => firm.post(firm.beto, 100)
      3 => firm.post(firm.carla, 100)
      else => firm.post(dora, 100)
    }))

    expect [replies[0].status(), replies[1].status()].sorted() == [200, 403]
    (handed, winner, loser) = if replies[0].status() == 200 { (0, 3, 4) } else { (1, 4, 3) }
    expect refusal(replies[loser]) == "403 not_author"

    // Beto's posting counts only if it came before the hand-over, and the new author's only after.
    (early, late) = (replies[2].status() == 201, replies[winner].status() == 201)
    expect replies[handed].json_at("pass.spent") == if early { "100.00" } else { "0.00" }
    expect firm.show(a).json_at("pass.spent") == "{[early, late].count(it => it) * 100}.00"
    expect firm.hand_overs().size == 1
  })
}

test "a draft that's handed over as both bookkeepers ask for its pass gets one pass at most" {
  with_server(() => {
    (firm, _) = firm_with_draft()
    expect firm.approve(firm.ana).status() == 200
    replies = simulate(only: [], () => tasks.map_index(3, at => match at {
      0 => firm.hand(firm.ana, firm.carla)
      1 => firm.issue(firm.beto)
      else => firm.issue(firm.carla)
    }))

    was_issued_first = replies[1].status() == 201
    expect replies[0].text_at("status") == if was_issued_first { "open" } else { "pending" }
    expect not (was_issued_first and replies[2].status() == 201)
    expect firm.hand_overs() == ["Beto to Carla by Ana"]
  })
}

test "whatever fails, a hand-over that was confirmed is kept, and a retry isn't recorded twice" {
  set_time_limit(5m)
  with_server(() => {
    (firm, a) = firm_with_draft()
    if each(false, true) { firm.open_pass() }
    once = firm.ana.with_key("hand")
    reply = simulate(() => firm.hand(once, firm.carla))

    saved = firm.hand_overs().size
    if reply.end is :status(200) { expect saved == 1 }
    expect firm.show(a).text_at("author") == [firm.beto.id, firm.carla.id][saved]
    expect firm.hand(once, firm.carla).status() == 200
    expect firm.hand_overs() == ["Beto to Carla by Ana"]
  })
}
