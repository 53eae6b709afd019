// Scenes about handing a correction over, on the books of README.md's example.
import tasks
import time
import server/scenarios { Reply, start, wait }
import ./trails { Audit, due, feb, flagged, sale, with_server }
import ./office { Office, User, entry, refusal, sign_up, staffed_office }

with scenarios

// `a` is the id of Beto's pending sale of 900. Carla is a second bookkeeper.
type Team { audit: Audit, ana: User, beto: User, carla: User, a: Text }

fn Team.new() -> Team {
  var audit = Audit()
  (ana, beto, carla) = (copy audit.office.owner, copy audit.office.bookkeeper, sign_up("carla"))
  expect audit.office.set_roles(ana, `["owner","controller","tax_officer"]`).status() == 200
  expect audit.office.set_roles(carla, `["bookkeeper"]`).status() == 200
  a = audit.office.submit([sale(900)]).text_at("id")
  audit.ids = Map.of_pairs([("A", a), ("Ana", ana.id), ("Beto", beto.id), ("Carla", carla.id)])
  Team { audit, ana, beto, carla, a }
}

// The office, with this person submitting, taking passes, posting and reading.
fn Team.at_desk(self, user: User) -> Office { Office { ..@audit.office, bookkeeper: user } }

fn Team.show(self) -> Reply { @at_desk(@ana).get("/corrections/{@a}") }
fn Team.hand(self, by: User, to: User) -> Reply { @audit.office.hand_over(by, @a, to.id) }
fn Team.approve(self, by: User) -> Reply { @at_desk(@ana).approve(by, @a) }
fn Team.issue(self, by: User) -> Reply { @at_desk(by).issue(@a) }
fn Team.post(self, by: User, pesos: Int) -> Reply { @at_desk(by).correct(@a, [sale(pesos)]) }

fn Team.open_pass(self) {
  expect @approve(@ana).status() == 200
  expect @issue(@beto).status() == 201
}

fn Team.hand_overs(self) -> List<Text> {
  reply = @show()
  List.filled_by(reply.int_at("hand_overs.size"), at => {
    [from, to, by] = ["from", "to", "by"].map(it => reply.text_at("hand_overs.{at}.{it}"))
      else panic("there are three")
    @audit.plain("{from} to {to} by {by}")
  })
}

test "a colleague takes over an approved draft, gets its pass and posts it" {
  with_server(() => {
    team = Team()
    expect team.show().json_at("hand_overs") == "[]"
    approved = team.approve(team.ana)
    wait(1m)
    earliest = Clock.now()
    handed = team.hand(team.beto, team.carla)
    expect handed.status() == 200 and handed.body == team.show().body
    expect handed.text_at("author") == team.carla.id and handed.json_at("waiting_for") == "[]"
    expect team.hand_overs() == ["Beto to Carla by Beto"]
    expect time.parse(handed.text_at("hand_overs.0.at")) is some(at)
      and earliest.ms() <= at.ms() <= Clock.now().ms()
    for field in ["id", "submitted_at", "reason", "entries", "approvals"] {
      expect handed.json_at(field) == approved.json_at(field)
    }

    listed = team.audit.office.get("/corrections")
    expect listed.text_at("corrections.0.author") == team.carla.id
      and not listed.contains("hand_overs")
    expect refusal(team.issue(team.beto)) == "403 not_author"
    expect team.issue(team.carla).status() == 201
    expect team.post(team.carla, 900).status() == 201
    expect team.audit.to_amend("A") == [flagged(feb, 0, 200, "A")]
  })
}

test "a controller hands over what's left of the pass of someone who has left" {
  with_server(() => {
    team = Team()
    team.open_pass()
    posted = team.post(team.beto, 800)
    expect team.audit.office.set_roles(team.beto, "[]").status() == 200
    wait(10m)
    handed = team.hand(team.ana, team.carla)
    expect handed.status() == 200 and handed.body == team.show().body
    expect team.hand_overs() == ["Beto to Carla by Ana"]
    expect handed.json_at("pass") == posted.json_at("pass")
    expect handed.json_at("pass.total") == "900.00" and handed.json_at("pass.spent") == "800.00"

    expect refusal(team.post(team.carla, 101)) == "409 over_total"
    expect team.post(team.carla, 100).text_at("pass.ended.how") == "used_up"
    entries = team.at_desk(team.ana).get("/periods/2026-01/entries")
    for (at, amount, user) in [(1, "800.00", team.beto), (2, "100.00", team.carla)] {
      expect entries.json_at("entries.{at}.lines.0.amount") == amount
      expect entries.text_at("entries.{at}.by") == user.id
    }

    audit = Audit { ..team.audit, office: team.at_desk(team.ana) }
    expect audit.trail(feb) == [due(0, 0, [("A", 200)], 200)]
  })
}

test "a correction can be handed back, and its record outlasts a restart" {
  with_server(() => {
    team = Team()
    expect team.hand(team.beto, team.carla).json_at("waiting_for") == `["controller","tax_officer"]`
    expect refusal(team.audit.office.decline(team.beto, team.a)) == "403 wrong_role"
    expect team.hand(team.carla, team.beto).status() == 200
    start([])
    expect team.show().text_at("author") == team.beto.id
    expect team.hand_overs() == ["Beto to Carla by Beto", "Carla to Beto by Carla"]
    team.open_pass()
  })
}

test "only the author or a controller hands over, and only to another of the client's bookkeepers" {
  with_server(() => {
    team = Team()
    (office, dora) = (team.audit.office, staffed_office("dora").bookkeeper)
    expect refusal(team.hand(team.carla, team.carla)) == "403 wrong_role"
    expect team.hand(dora, team.carla).status() == 404
    expect office.hand_over(team.ana, "made-up", team.carla.id).status() == 404

    refused = team.hand(team.beto, team.ana)
    expect refusal(refused) == "409 not_bookkeeper"
    for to in [dora.id, "made-up", ""] {
      expect office.hand_over(team.beto, team.a, to).body == refused.body
    }

    expect refusal(team.hand(team.beto, team.beto)) == "409 same_author"
    expect team.beto.api.post("{office.path}/corrections/{team.a}/hand-over", "\{}").status() == 400
    expect team.hand_overs().is_empty()

    // An author needn't still be a bookkeeper to send it.
    expect office.set_roles(team.beto, `["director"]`).status() == 200
    expect refusal(team.hand(team.beto, team.beto)) == "409 not_bookkeeper"
    expect team.hand(team.beto, team.carla).status() == 200
  })
}

test "a correction that was declined, or whose pass has ended, isn't handed over" {
  with_server(() => {
    team = Team()
    office = team.audit.office
    expect office.decline(team.beto, team.a).status() == 200
    b = office.reopen([sale(900)])
    match each(0..3) {
      0 => expect office.close_pass(team.beto, b).status() == 200
      1 => expect office.correct(b, [sale(900)]).status() == 201
      else => wait(1h)
    }

    for (id, code) in [(team.a, "not_pending"), (b, "pass_closed")] {
      expect refusal(office.hand_over(team.carla, id, team.carla.id)) == "403 wrong_role"
      for to in [team.carla, team.beto, team.ana] {
        expect refusal(office.hand_over(team.beto, id, to.id)) == "409 {code}"
      }
    }
  })
}

test "a repeat isn't handed over again, and there are at most 20 hand-overs" {
  with_server(() => {
    team = Team()
    once = User { ..team.beto, api: team.beto.api.with_header("idempotency-key", "hand") }
    first = team.hand(once, team.carla)
    expect team.hand(team.carla, team.beto).status() == 200
    again = team.hand(once, team.carla)
    expect again.status() == 200 and again.body == first.body
    expect team.show().text_at("author") == team.beto.id and team.hand_overs().size == 2

    for _ in 0..9 {
      expect team.hand(team.beto, team.carla).status() == 200
      expect team.hand(team.carla, team.beto).status() == 200
    }

    expect refusal(team.hand(team.beto, team.carla)) == "409 over_quota"
    expect refusal(team.hand(team.beto, team.beto)) == "409 same_author"
    expect team.hand_overs().size == 20
  })
}

test "a pass that's handed over is only its new author's, and still ends on time" {
  with_server(() => {
    team = Team()
    office = team.audit.office
    team.open_pass()
    wait(59m)
    expect team.hand(team.beto, team.carla).status() == 200
    expect refusal(team.post(team.beto, 1)) == "403 not_author"
    expect refusal(office.close_pass(team.beto, team.a)) == "403 wrong_role"
    expect refusal(team.hand(team.beto, team.beto)) == "403 wrong_role"
    expect refusal(team.issue(team.carla)) == "409 not_pending"
    expect team.post(team.carla, 1).status() == 201

    if each(false, true) {
      wait(1m)
    } else {
      expect office.close_pass(team.carla, team.a).status() == 200
    }

    expect refusal(team.post(team.carla, 1)) == "409 pass_closed"
    expect team.hand_overs() == ["Beto to Carla by Beto"]
  })
}

test "a draft's new author may withdraw it" {
  with_server(() => {
    team = Team()
    expect team.hand(team.ana, team.carla).status() == 200
    expect team.audit.office.decline(team.carla, team.a).text_at("declined.by") == team.carla.id
    expect team.hand_overs() == ["Beto to Carla by Ana"]
  })
}

test "a draft that can't be shown isn't handed over, and the other refusals come first" {
  with_server(() => {
    team = Team()
    office = team.audit.office
    huge = [entry("2026-01-20", "cash", "bank", "9000000000000")]
    b = office.submit(huge).text_at("id")
    expect office.correct(office.reopen(huge), huge).status() == 201
    expect office.get("/corrections/{b}").status() == 422

    expect refusal(office.hand_over(team.beto, b, team.beto.id)) == "409 same_author"
    expect office.hand_over(team.beto, b, team.carla.id).status() == 422
    expect office.decline(team.beto, b).json_at("hand_overs") == "[]"
  })
}

const every_role = `["owner","bookkeeper","controller","tax_officer"]`

fn Team.give_every_role(self, user: User) {
  expect @audit.office.set_roles(user, every_role).status() == 200
}

test "whoever submitted a draft can't approve it by handing it over first" {
  with_server(() => {
    team = Team()
    for user in [team.beto, team.carla, team.ana] { team.give_every_role(user) }
    expect team.hand(team.beto, team.carla).status() == 200
    for user in [team.beto, team.carla] {
      expect refusal(team.approve(user)) == "403 own_correction"
    }

    // Carla neither wrote it nor holds it any longer.
    expect team.hand(team.carla, team.ana).status() == 200
    expect refusal(team.approve(team.beto)) == "403 own_correction"
    expect team.approve(team.carla).json_at("waiting_for") == "[]"
  })
}

test "an approval doesn't count while its giver is the draft's author" {
  with_server(() => {
    team = Team()
    team.give_every_role(team.ana)
    expect team.approve(team.ana).json_at("waiting_for") == "[]"
    expect team.hand(team.ana, team.ana).json_at("waiting_for") == `["controller","tax_officer"]`
    expect refusal(team.issue(team.ana)) == "409 needs_approval"
    expect team.hand(team.ana, team.carla).json_at("waiting_for") == "[]"
  })
}

test "an open pass isn't handed to someone who approved it, whatever their roles are now" {
  with_server(() => {
    team = Team()
    office = team.audit.office
    team.open_pass()
    expect refusal(team.hand(team.beto, team.ana)) == "409 not_bookkeeper"
    expect office.set_roles(team.ana, each(every_role, `["owner","bookkeeper"]`)).status() == 200
    expect refusal(team.hand(team.beto, team.ana)) == "409 own_correction"
    expect refusal(team.post(team.ana, 900)) == "403 not_author"
    expect team.hand_overs().is_empty()

    // Someone who could have approved it, but didn't, may take it.
    team.give_every_role(team.carla)
    expect team.hand(team.beto, team.carla).status() == 200
    expect team.post(team.carla, 900).status() == 201
  })
}

test "neither the holder of an open pass nor its submitter approves an effect that it has a part in" {
  with_server(() => {
    team = Team()
    (office, dora) = (team.audit.office, sign_up("dora"))
    for user in [team.beto, team.carla, dora] { team.give_every_role(user) }
    team.open_pass()
    b = team.at_desk(dora).submit([sale(50)]).text_at("id")
    expect office.approve(team.carla, b).json_at("waiting_for") == "[]"

    expect team.hand(team.beto, team.carla).status() == 200
    expect refusal(team.at_desk(dora).issue(b)) == "409 needs_approval"
    for user in [team.beto, team.carla] {
      expect refusal(office.approve(user, b)) == "403 own_correction"
    }
  })
}

test "an open pass isn't handed to someone who approved a later pass that was combined with it" {
  with_server(() => {
    team = Team()
    office = team.audit.office
    team.give_every_role(team.carla)
    team.open_pass()

    // The second draft disturbs no report, so the pass has no part in its effect.
    is_combined = each(true, false)
    draft = if is_combined { sale(50) } else { entry("2026-01-20", "cash", "bank", "50") }
    b = office.submit([draft]).text_at("id")
    expect office.approve(team.carla, b).json_at("waiting_for") == "[]"
    expect office.issue(b).status() == 201
    expect office.correct(b, [draft]).text_at("status") == "closed"
    start([])

    handed = team.hand(team.beto, team.carla)
    if is_combined {
      expect refusal(handed) == "409 own_correction"
    } else {
      expect handed.status() == 200
    }
  })
}

test "of two hand-overs at once only one is the author's to make, and a posting is by the author" {
  with_server(() => {
    team = Team()
    dora = sign_up("dora")
    expect team.audit.office.set_roles(dora, `["bookkeeper"]`).status() == 200
    team.open_pass()
    replies = simulate(only: [], () => tasks.map_index(5, at => match at {
      0 => team.hand(team.beto, team.carla)
      1 => team.hand(team.beto, dora)
      2 => team.post(team.beto, 100)
      3 => team.post(team.carla, 100)
      else => team.post(dora, 100)
    }))

    expect [replies[0].status(), replies[1].status()].sorted() == [200, 403]
    (handed, winner, loser) = if replies[0].status() == 200 { (0, 3, 4) } else { (1, 4, 3) }
    expect refusal(replies[loser]) == "403 not_author"

    // Beto's posting counts only if it came before the hand-over, and the new author's only after.
    (early, late) = (replies[2].status() == 201, replies[winner].status() == 201)
    expect replies[handed].json_at("pass.spent") == if early { "100.00" } else { "0.00" }
    expect team.show().json_at("pass.spent") == "{[early, late].count(it => it) * 100}.00"
    expect team.hand_overs().size == 1
  })
}

test "a draft that's handed over as both bookkeepers ask for its pass gets one pass at most" {
  with_server(() => {
    team = Team()
    expect team.approve(team.ana).status() == 200
    replies = simulate(only: [], () => tasks.map_index(3, at => match at {
      0 => team.hand(team.ana, team.carla)
      1 => team.issue(team.beto)
      else => team.issue(team.carla)
    }))

    was_issued_first = replies[1].status() == 201
    expect replies[0].text_at("status") == if was_issued_first { "open" } else { "pending" }
    expect not (was_issued_first and replies[2].status() == 201)
    expect team.hand_overs() == ["Beto to Carla by Ana"]
  })
}

test "whatever fails, a hand-over that was confirmed is kept, and a retry isn't recorded twice" {
  set_time_limit(5m)
  with_server(() => {
    team = Team()
    if each(false, true) { team.open_pass() }
    once = User { ..team.ana, api: team.ana.api.with_header("idempotency-key", "hand") }
    reply = simulate(() => team.hand(once, team.carla))

    saved = team.hand_overs().size
    if reply.end is :status(200) { expect saved == 1 }
    expect team.show().text_at("author") == [team.beto.id, team.carla.id][saved]
    expect team.hand(once, team.carla).status() == 200
    expect team.hand_overs() == ["Beto to Carla by Ana"]
  })
}
