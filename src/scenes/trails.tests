// Scenes about trails. Replies are compared whole, with each correction's id replaced by a letter.
import tasks
import server/scenarios
import ./firm { Firm, due, feb, flagged, jan, purchase, sale }
import ./office { entry, sign_up, with_server }

with scenarios

fn Firm.reopen(edit self, letter: Str, draft: [Text]) { @ids[letter] = @office.reopen(draft) }

fn Firm.post(self, letter: Str, body: Text) {
  expect @office.correct(@ids[letter], [body]).status() == 201
}

fn Firm.correct(edit self, letter: Str, body: Text) {
  @reopen(letter, [body])
  @post(letter, body)
}

fn Firm.amendments(self) -> List<Text> { @listed("/amendments", "to_amend") }

fn Firm.disturbed(self, letter: Str) -> List<Text> {
  @listed("/corrections/{@ids[letter]}", "disturbed")
}

fn changed(month: Str, change: Int, outstanding: Bool) -> Text {
  changes = "[\{figure:due,change:{change}}]"
  "\{report:iva,period:{month},outstanding:{outstanding},changes:{changes}}"
}

// What each version settled.
fn Firm.settled(self, month: Str) -> List<Text> {
  reply = @office.get("/periods/{month}/filings")
  List.filled_by(reply.int_at("filings.0.versions.size"), at => {
    @plain(reply.json_at("filings.0.versions.{at}.settles"))
  })
}

fn after_one_sale() -> Firm {
  var firm = Firm()
  firm.correct("A", sale(900))
  firm
}

test "a trail shows what a correction did to a later month" {
  with_server(() => {
    firm = after_one_sale()
    expect firm.get_trail(feb).body.replace(firm.ids["A"], "A") == `
      {"versions":[{"number":1,"figures":[{"figure":"due","filed":0.00,"unexplained":0.00,"parts":[{"correction":"A","change":200.00}],"books":200.00}]}]}
      `
    expect firm.trail(jan) == [due(0, 0, [], 0)]
    expect firm.office.get("/corrections/{firm.ids["A"]}").json_at("disturbed") == `
      [{"report":"iva","period":"2026-02","outstanding":true,"changes":[{"figure":"due","change":200.00}]}]
      `
  })
}

fn after_three_corrections() -> Firm {
  var firm = after_one_sale()
  firm.correct("B", sale(250))
  firm.correct("C", entry("2026-01-20", "bank", "cash", "50"))
  firm
}

test "each correction has its own part in a report" {
  with_server(() => {
    firm = after_three_corrections()
    expect firm.trail(jan) == [due(0, 0, [("B", 150)], 150)]
    expect firm.trail(feb) == [due(0, 0, [("A", 200), ("B", 100)], 300)]
    expect firm.amendments() == [flagged(jan, 0, 150, "B"), flagged(feb, 0, 300, "A,B")]
    expect firm.to_amend("A") == [flagged(feb, 0, 300, "A,B")]
    expect firm.to_amend("B") == firm.amendments()
    expect firm.to_amend("C") == [] and firm.disturbed("C") == []
  })
}

fn after_two_amendments() -> Firm {
  firm = after_three_corrections()
  firm.file(feb, 200)
  expect firm.trail(feb)[1] == due(200, 100, [], 300)
  expect firm.amendments()[1] == flagged(feb, 200, 300, "A,B")
  expect firm.disturbed("A") == [changed(feb, 200, outstanding: true)]
  amended = firm.office.file(feb, "iva", `{"due":300}`)
  expect firm.plain(amended.json_at("versions.2.settles")) == "[A,B]"
  firm
}

test "only an amendment that matches the books settles the corrections" {
  with_server(() => {
    firm = after_two_amendments()
    expect firm.trail(feb)
      == [due(0, 0, [("A", 200), ("B", 100)], 300), due(200, 100, [], 300), due(300, 0, [], 300)]
    expect firm.settled(feb) == ["[]", "[]", "[A,B]"]
    expect firm.amendments() == [flagged(jan, 0, 150, "B")]
    expect firm.to_amend("A") == []
    expect firm.disturbed("A") == [changed(feb, 200, outstanding: false)]
    expect firm.to_amend("B") == [flagged(jan, 0, 150, "B")]
  })
}

test "a posting that brings a report back settles it, and a later one doesn't undo that" {
  with_server(() => {
    var firm = after_two_amendments()
    firm.correct("D", purchase(150))
    expect firm.trail(jan) == [due(0, 0, [("B", 150), ("D", -150)], 0)]
    expect firm.amendments() == []
    expect firm.disturbed("D") == [changed(jan, -150, outstanding: false)]
    expect firm.disturbed("B")
      == [changed(jan, 150, outstanding: false), changed(feb, 100, outstanding: false)]

    firm.correct("E", sale(40, "2026-02-20"))
    expect firm.trail(feb)[2] == due(300, 0, [("E", 40)], 340)
    expect firm.amendments() == [flagged(feb, 300, 340, "E")]
    expect firm.to_amend("A") == [] and firm.to_amend("B") == []

    // Nor does a wrong filing, or the one that puts it right.
    firm.file(jan, 7)
    expect firm.amendments()[0] == flagged(jan, 7, 0, "")
    expect firm.to_amend("B") == [] and firm.to_amend("D") == []
    firm.file(jan, 0)
    expect firm.settled(jan) == ["[]", "[]", "[]"]
  })
}

fn with_two_passes() -> Firm {
  var firm = Firm()
  for letter in ["P", "Q"] { firm.reopen(letter, [sale(600)]) }
  firm
}

test "the correction that's posted last bears the change once a credit has run out" {
  with_server(() => {
    firm = with_two_passes()
    for letter in ["P", "Q"] { firm.post(letter, sale(600)) }
    expect firm.trail(jan) == [due(0, 0, [("Q", 200)], 200)]
    expect firm.trail(feb) == [due(0, 0, [("Q", 300)], 300)]
    expect firm.disturbed("P") == []
    expect firm.disturbed("Q")
      == [changed(jan, 200, outstanding: true), changed(feb, 300, outstanding: true)]
  })
}

test "parts go in the order that their corrections were submitted" {
  with_server(() => {
    firm = with_two_passes()
    for (letter, pesos) in [("P", 300), ("Q", 600), ("P", 300)] { firm.post(letter, sale(pesos)) }
    expect firm.trail(jan) == [due(0, 0, [("P", 200)], 200)]
    expect firm.trail(feb) == [due(0, 0, [("P", 100), ("Q", 200)], 300)]
    expect firm.amendments() == [flagged(jan, 0, 200, "P"), flagged(feb, 0, 300, "P,Q")]
  })
}

test "a posting counts once, under the version that was latest" {
  with_server(() => {
    var firm = Firm()
    firm.reopen("A", [sale(900)])
    firm.post("A", sale(800))
    firm.file(feb, 100)
    expect firm.disturbed("A") == [changed(feb, 100, outstanding: false)]

    once = firm.at_desk(firm.beto.with_key("rest"))
    first = once.correct(firm.ids["A"], [sale(100)])
    expect first.status() == 201 and once.correct(firm.ids["A"], [sale(100)]).body == first.body

    scenarios.kill()
    scenarios.start([])
    expect firm.trail(feb) == [due(0, 0, [("A", 100)], 100), due(100, 0, [("A", 100)], 200)]
    expect firm.settled(feb) == ["[]", "[A]"]
    expect firm.amendments() == [flagged(feb, 100, 200, "A")]
    expect firm.disturbed("A") == [changed(feb, 200, outstanding: true)]
  })
}

test "what was posted before a report was first filed is unexplained" {
  with_server(() => {
    var firm = Firm([jan])
    expect firm.get_trail(feb).status() == 404
    firm.correct("A", sale(900))
    firm.file(feb, 0)
    expect firm.disturbed("A") == [] and firm.to_amend("A") == []
    expect firm.trail(feb) == [due(0, 200, [], 200)]
    expect firm.amendments() == [flagged(feb, 0, 200, "")]

    path = "{firm.office.path}/periods/{feb}/filings/iva/trail"
    expect sign_up("eva").api.get(path).status() == 404
    expect firm.office.director.api.get(path).status() == 200
    for other in [path.replace(feb, "2026-03"), path.replace("/iva/", "/isr/")] {
      expect firm.office.director.api.get(other).status() == 404
    }
  })
}

test "a figure that a correction changes back has a part of 0" {
  with_server(() => {
    var firm = Firm()
    draft = [sale(50, "2026-02-20"), purchase(50, "2026-02-20")]
    firm.correct("A", sale(900))
    for letter in ["B", "C"] { firm.reopen(letter, draft + [sale(60, "2026-02-21")]) }
    for body in draft { firm.post("B", body) }

    // Entries that cancel out in one request change nothing.
    expect firm.office.correct(firm.ids["C"], draft).status() == 201
    expect firm.trail(feb) == [due(0, 0, [("A", 200), ("B", 0)], 200)]
    expect firm.amendments() == [flagged(feb, 0, 200, "A,B")]
    expect firm.disturbed("B") == [changed(feb, 0, outstanding: true)]
    expect firm.disturbed("C") == []
  })
}

test "corrections that are outstanding under several versions are listed once each, in order" {
  with_server(() => {
    var firm = Firm()
    for letter in ["P", "Q"] { firm.reopen(letter, [sale(800)]) }
    firm.post("Q", sale(750))
    firm.file(feb, 49)
    firm.post("P", sale(10))
    firm.post("Q", sale(10))
    expect firm.amendments() == [flagged(feb, 49, 70, "P,Q")]
    firm.file(feb, 70)
    expect firm.settled(feb) == ["[]", "[]", "[P,Q]"]
  })
}

test "a correction has `disturbed` once it has a pass, and `to_amend` once that has ended" {
  with_server(() => {
    office = Firm().office
    pending = office.submit([sale(900)])
    for reply in [pending, office.decline(office.controller, pending.text_at("id"))] {
      expect not reply.contains("disturbed") and not reply.contains("to_amend")
    }

    id = office.reopen([sale(900)])
    open = office.get("/corrections/{id}")
    expect open.json_at("disturbed") == "[]" and not open.contains("to_amend")
    ended = office.close_pass(office.bookkeeper, id)
    expect ended.json_at("disturbed") == "[]" and ended.json_at("to_amend") == "[]"
  })
}

test "a posting that races with a filing counts under one version, and is settled only if it's first" {
  with_server(() => {
    var firm = Firm()
    firm.reopen("A", [sale(900)])
    _ = simulate(
      only: [],
      () => tasks.all(() => firm.post("A", sale(900)), () => firm.file(feb, 200)),
    )

    if firm.settled(feb) == ["[]", "[A]"] {
      expect firm.trail(feb) == [due(0, 0, [("A", 200)], 200), due(200, 0, [], 200)]
    } else {
      expect firm.settled(feb) == ["[]", "[]"]
      expect firm.trail(feb) == [due(0, 0, [], 0), due(200, -200, [("A", 200)], 200)]
    }

    expect firm.disturbed("A") == [changed(feb, 200, outstanding: false)]
  })
}

test "a change and what's unexplained may be larger than any amount" {
  with_server(() => {
    var firm = Firm([])
    office = copy firm.office
    for (path, body) in [
      (
        "figures",
        `{"figures":[{"name":"net","formula":{"terms":[{"kind":"movement","of":"bank","times":2}]}}]}`,
      ),
      ("reports", `{"name":"net","figures":["due","net"],"approvals":[]}`),
    ] {
      expect office.owner.api.post("{office.path}/{path}", body).status() == 201
    }

    firm.correct("A", entry("2026-01-20", "bank", "cash", "4999999999999.99"))
    expect office.file(jan, "net", `{"due":0,"net":-9999999999999.98}`).status() == 201
    firm.correct("B", entry("2026-01-20", "cash", "bank", "9999999999999.98"))
    trail = office.get("/periods/{jan}/filings/net/trail")
    expect firm.plain(trail.json_at("versions.0.figures.1")) == `
      {figure:net,filed:-9999999999999.98,unexplained:19999999999999.96,parts:[{correction:B,change:-19999999999999.96}],books:-9999999999999.98}
      `
    expect firm.disturbed("B") == [
      `{report:net,period:2026-01,outstanding:false,changes:[{figure:net,change:-19999999999999.96}]}`,
    ]
  })
}
