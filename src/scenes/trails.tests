// Scenes about trails, on the books of README.md's example. Replies are compared whole, with each
// correction's id replaced by a letter.
import tasks
import server/scenarios { Reply }
import /src/main
import ./office { Office, entry, sign_up, staffed_office, vendor_key }

with scenarios

pub fn with_server(scene: fn()) {
  scenarios.run(main.main, settings: ["VENDOR_KEY={vendor_key}"], scene)
}

const accounts = `
  {"accounts":[
    {"code":"cash","name":"Bancos"}, {"code":"iva","name":"IVA"}, {"code":"bank","name":"Otro"}]}
  `

const periods = `
  {"periods":[
    {"name":"2026-01","first_day":"2026-01-01","last_day":"2026-01-31","opens":["year"]},
    {"name":"2026-02","first_day":"2026-02-01","last_day":"2026-02-28"}]}
  `

const figures = `
  {"figures":[
    {"name":"credit","formula":{"never_negative":true,"terms":[
      {"kind":"movement","of":"iva"},{"kind":"previous","of":"credit"}]}},
    {"name":"due","formula":{"never_negative":true,"terms":[
      {"kind":"movement","of":"iva","times":-1},{"kind":"previous","of":"credit","times":-1}]}}]}
  `

const report = `
  {"name":"iva","figures":["due"],
    "approvals":[{"role":"tax_officer","from":0},{"role":"director","from":10000}]}
  `

const jan = "2026-01"
pub const feb = "2026-02"

// `ids` has each correction's id, under its letter.
pub data Audit { office: Office, ids: Map<Text, Text> = Map() }

// Both months are closed, and these are filed with 0.
pub fn Audit.new(filed: [Str] = [jan, feb]) -> Audit {
  office = staffed_office("ann")
  for (path, body) in [
    ("accounts", accounts),
    ("periods", periods),
    ("figures", figures),
    ("reports", report),
  ] {
    expect office.owner.api.post("{office.path}/{path}", body).status() == 201
  }

  expect office.post(purchase(1000, "2026-01-10")).status() == 201
  expect office.post(sale(300, "2026-02-10")).status() == 201
  for month in [jan, feb] { expect office.close(month).status() == 200 }
  audit = Audit { office }
  for month in filed { audit.file(month, 0) }
  audit
}

pub fn sale(pesos: Int, date: Str = "2026-01-20") -> Text { entry(date, "cash", "iva", "{pesos}") }
fn purchase(pesos: Int, date: Str = "2026-01-20") -> Text { entry(date, "iva", "cash", "{pesos}") }

fn Audit.file(self, month: Str, due: Int) {
  expect @office.file(month, "iva", "\{\"due\":{due}}").status() == 201
}

fn Audit.reopen(edit self, letter: Str, draft: [Text]) { @ids[letter] = @office.reopen(draft) }

fn Audit.post(self, letter: Str, body: Text) {
  expect @office.correct(@ids[letter], [body]).status() == 201
}

fn Audit.correct(edit self, letter: Str, body: Text) {
  @reopen(letter, [body])
  @post(letter, body)
}

// JSON without its quotes or whole amounts' cents, and with letters for ids.
pub fn Audit.plain(self, json: Str) -> Text {
  var text = json.replace("\"", "").replace(".00", "")
  for letter, id in @ids { text = text.replace(id, letter) }
  text
}

fn Audit.get_trail(self, month: Str) -> Reply { @office.get("/periods/{month}/filings/iva/trail") }

// Each version's figures.
pub fn Audit.trail(self, month: Str) -> List<Text> {
  reply = @get_trail(month)
  List.filled_by(reply.int_at("versions.size"), at => {
    expect reply.int_at("versions.{at}.number") == at + 1
    @plain(reply.json_at("versions.{at}.figures"))
  })
}

// A version's figures, if its only one is `due`.
pub fn due(filed: Int, unexplained: Int, parts: [(Str, Int)], books: Int) -> Text {
  listed = parts.map(((letter, change)) => "\{correction:{letter},change:{change}}").join(",")
  "[\{figure:due,filed:{filed},unexplained:{unexplained},parts:[{listed}],books:{books}}]"
}

fn Audit.listed(self, path: Str, list: Str) -> List<Text> {
  reply = @office.get(path)
  List.filled_by(reply.int_at("{list}.size"), at => @plain(reply.json_at("{list}.{at}")))
}

fn Audit.amendments(self) -> List<Text> { @listed("/amendments", "to_amend") }

pub fn Audit.to_amend(self, letter: Str) -> List<Text> {
  @listed("/corrections/{@ids[letter]}", "to_amend")
}

fn Audit.disturbed(self, letter: Str) -> List<Text> {
  @listed("/corrections/{@ids[letter]}", "disturbed")
}

fn changed(month: Str, change: Int, outstanding: Bool) -> Text {
  changes = "[\{figure:due,change:{change}}]"
  "\{report:iva,period:{month},outstanding:{outstanding},changes:{changes}}"
}

pub fn flagged(month: Str, filed: Int, now: Int, letters: Str) -> Text {
  differences = "[\{figure:due,filed:{filed},now:{now}}]"
  "\{report:iva,period:{month},differences:{differences},corrections:[{letters}]}"
}

// What each version settled.
fn Audit.settled(self, month: Str) -> List<Text> {
  reply = @office.get("/periods/{month}/filings")
  List.filled_by(reply.int_at("filings.0.versions.size"), at => {
    @plain(reply.json_at("filings.0.versions.{at}.settles"))
  })
}

fn after_one_sale() -> Audit {
  var audit = Audit()
  audit.correct("A", sale(900))
  audit
}

test "a trail shows what a correction did to a later month" {
  with_server(() => {
    audit = after_one_sale()
    expect audit.get_trail(feb).body.replace(audit.ids["A"], "A") == `
      {"versions":[{"number":1,"figures":[{"figure":"due","filed":0.00,"unexplained":0.00,"parts":[{"correction":"A","change":200.00}],"books":200.00}]}]}
      `
    expect audit.trail(jan) == [due(0, 0, [], 0)]
    expect audit.office.get("/corrections/{audit.ids["A"]}").json_at("disturbed") == `
      [{"report":"iva","period":"2026-02","outstanding":true,"changes":[{"figure":"due","change":200.00}]}]
      `
  })
}

fn after_three_corrections() -> Audit {
  var audit = after_one_sale()
  audit.correct("B", sale(250))
  audit.correct("C", entry("2026-01-20", "bank", "cash", "50"))
  audit
}

test "each correction has its own part in a report" {
  with_server(() => {
    audit = after_three_corrections()
    expect audit.trail(jan) == [due(0, 0, [("B", 150)], 150)]
    expect audit.trail(feb) == [due(0, 0, [("A", 200), ("B", 100)], 300)]
    expect audit.amendments() == [flagged(jan, 0, 150, "B"), flagged(feb, 0, 300, "A,B")]
    expect audit.to_amend("A") == [flagged(feb, 0, 300, "A,B")]
    expect audit.to_amend("B") == audit.amendments()
    expect audit.to_amend("C") == [] and audit.disturbed("C") == []
  })
}

fn after_two_amendments() -> Audit {
  audit = after_three_corrections()
  audit.file(feb, 200)
  expect audit.trail(feb)[1] == due(200, 100, [], 300)
  expect audit.amendments()[1] == flagged(feb, 200, 300, "A,B")
  expect audit.disturbed("A") == [changed(feb, 200, outstanding: true)]
  amended = audit.office.file(feb, "iva", `{"due":300}`)
  expect audit.plain(amended.json_at("versions.2.settles")) == "[A,B]"
  audit
}

test "only an amendment that matches the books settles the corrections" {
  with_server(() => {
    audit = after_two_amendments()
    expect audit.trail(feb)
      == [due(0, 0, [("A", 200), ("B", 100)], 300), due(200, 100, [], 300), due(300, 0, [], 300)]
    expect audit.settled(feb) == ["[]", "[]", "[A,B]"]
    expect audit.amendments() == [flagged(jan, 0, 150, "B")]
    expect audit.to_amend("A") == []
    expect audit.disturbed("A") == [changed(feb, 200, outstanding: false)]
    expect audit.to_amend("B") == [flagged(jan, 0, 150, "B")]
  })
}

test "a posting that brings a report back settles it, and a later one doesn't undo that" {
  with_server(() => {
    var audit = after_two_amendments()
    audit.correct("D", purchase(150))
    expect audit.trail(jan) == [due(0, 0, [("B", 150), ("D", -150)], 0)]
    expect audit.amendments() == []
    expect audit.disturbed("D") == [changed(jan, -150, outstanding: false)]
    expect audit.disturbed("B")
      == [changed(jan, 150, outstanding: false), changed(feb, 100, outstanding: false)]

    audit.correct("E", sale(40, "2026-02-20"))
    expect audit.trail(feb)[2] == due(300, 0, [("E", 40)], 340)
    expect audit.amendments() == [flagged(feb, 300, 340, "E")]
    expect audit.to_amend("A") == [] and audit.to_amend("B") == []

    // Nor does a wrong filing, or the one that puts it right.
    audit.file(jan, 7)
    expect audit.amendments()[0] == flagged(jan, 7, 0, "")
    expect audit.to_amend("B") == [] and audit.to_amend("D") == []
    audit.file(jan, 0)
    expect audit.settled(jan) == ["[]", "[]", "[]"]
  })
}

fn with_two_passes() -> Audit {
  var audit = Audit()
  for letter in ["P", "Q"] { audit.reopen(letter, [sale(600)]) }
  audit
}

test "the correction that's posted last bears the change once a credit has run out" {
  with_server(() => {
    audit = with_two_passes()
    for letter in ["P", "Q"] { audit.post(letter, sale(600)) }
    expect audit.trail(jan) == [due(0, 0, [("Q", 200)], 200)]
    expect audit.trail(feb) == [due(0, 0, [("Q", 300)], 300)]
    expect audit.disturbed("P") == []
    expect audit.disturbed("Q")
      == [changed(jan, 200, outstanding: true), changed(feb, 300, outstanding: true)]
  })
}

test "parts go in the order that their corrections were submitted" {
  with_server(() => {
    audit = with_two_passes()
    for (letter, pesos) in [("P", 300), ("Q", 600), ("P", 300)] { audit.post(letter, sale(pesos)) }
    expect audit.trail(jan) == [due(0, 0, [("P", 200)], 200)]
    expect audit.trail(feb) == [due(0, 0, [("P", 100), ("Q", 200)], 300)]
    expect audit.amendments() == [flagged(jan, 0, 200, "P"), flagged(feb, 0, 300, "P,Q")]
  })
}

test "a posting counts once, under the version that was latest" {
  with_server(() => {
    var audit = Audit()
    audit.reopen("A", [sale(900)])
    audit.post("A", sale(800))
    audit.file(feb, 100)
    expect audit.disturbed("A") == [changed(feb, 100, outstanding: false)]

    once = audit.office.bookkeeper.api.with_header("idempotency-key", "rest")
    path = "{audit.office.path}/corrections/{audit.ids["A"]}/entries"
    first = once.post(path, office.batch([sale(100)]))
    expect first.status() == 201 and once.post(path, office.batch([sale(100)])).body == first.body

    scenarios.kill()
    scenarios.start([])
    expect audit.trail(feb) == [due(0, 0, [("A", 100)], 100), due(100, 0, [("A", 100)], 200)]
    expect audit.settled(feb) == ["[]", "[A]"]
    expect audit.amendments() == [flagged(feb, 100, 200, "A")]
    expect audit.disturbed("A") == [changed(feb, 200, outstanding: true)]
  })
}

test "what was posted before a report was first filed is unexplained" {
  with_server(() => {
    var audit = Audit([jan])
    expect audit.get_trail(feb).status() == 404
    audit.correct("A", sale(900))
    audit.file(feb, 0)
    expect audit.disturbed("A") == [] and audit.to_amend("A") == []
    expect audit.trail(feb) == [due(0, 200, [], 200)]
    expect audit.amendments() == [flagged(feb, 0, 200, "")]

    path = "{audit.office.path}/periods/{feb}/filings/iva/trail"
    expect sign_up("eva").api.get(path).status() == 404
    expect audit.office.director.api.get(path).status() == 200
    for other in [path.replace(feb, "2026-03"), path.replace("/iva/", "/isr/")] {
      expect audit.office.director.api.get(other).status() == 404
    }
  })
}

test "a figure that a correction changes back has a part of 0" {
  with_server(() => {
    var audit = Audit()
    draft = [sale(50, "2026-02-20"), purchase(50, "2026-02-20")]
    audit.correct("A", sale(900))
    for letter in ["B", "C"] { audit.reopen(letter, draft + [sale(60, "2026-02-21")]) }
    for body in draft { audit.post("B", body) }

    // Entries that cancel out in one request change nothing.
    expect audit.office.correct(audit.ids["C"], draft).status() == 201
    expect audit.trail(feb) == [due(0, 0, [("A", 200), ("B", 0)], 200)]
    expect audit.amendments() == [flagged(feb, 0, 200, "A,B")]
    expect audit.disturbed("B") == [changed(feb, 0, outstanding: true)]
    expect audit.disturbed("C") == []
  })
}

test "corrections that are outstanding under several versions are listed once each, in order" {
  with_server(() => {
    var audit = Audit()
    for letter in ["P", "Q"] { audit.reopen(letter, [sale(800)]) }
    audit.post("Q", sale(750))
    audit.file(feb, 49)
    audit.post("P", sale(10))
    audit.post("Q", sale(10))
    expect audit.amendments() == [flagged(feb, 49, 70, "P,Q")]
    audit.file(feb, 70)
    expect audit.settled(feb) == ["[]", "[]", "[P,Q]"]
  })
}

test "a correction has `disturbed` once it has a pass, and `to_amend` once that has ended" {
  with_server(() => {
    office = Audit().office
    pending = office.submit([sale(900)])
    for reply in [pending, office.decline(office.controller, pending.text_at("id"))] {
      expect not reply.contains("disturbed") and not reply.contains("to_amend")
    }

    id = office.reopen([sale(900)])
    open = office.get("/corrections/{id}")
    expect open.json_at("disturbed") == "[]" and not open.contains("to_amend")
    ended = office.close_pass(office.bookkeeper, id)
    expect ended.json_at("disturbed") == "[]" and ended.json_at("to_amend") == "[]"
  })
}

test "a posting that races with a filing counts under one version, and is settled only if it's first" {
  with_server(() => {
    var audit = Audit()
    audit.reopen("A", [sale(900)])
    _ = simulate(
      only: [],
      () => tasks.all(() => audit.post("A", sale(900)), () => audit.file(feb, 200)),
    )

    if audit.settled(feb) == ["[]", "[A]"] {
      expect audit.trail(feb) == [due(0, 0, [("A", 200)], 200), due(200, 0, [], 200)]
    } else {
      expect audit.settled(feb) == ["[]", "[]"]
      expect audit.trail(feb) == [due(0, 0, [], 0), due(200, -200, [("A", 200)], 200)]
    }

    expect audit.disturbed("A") == [changed(feb, 200, outstanding: false)]
  })
}

test "a change and what's unexplained may be larger than any amount" {
  with_server(() => {
    var audit = Audit([])
    office = copy audit.office
    for (path, body) in [
      (
        "figures",
        `{"figures":[{"name":"net","formula":{"terms":[{"kind":"movement","of":"bank","times":2}]}}]}`,
      ),
      ("reports", `{"name":"net","figures":["due","net"],"approvals":[]}`),
    ] {
      expect office.owner.api.post("{office.path}/{path}", body).status() == 201
    }

    audit.correct("A", entry("2026-01-20", "bank", "cash", "4999999999999.99"))
    expect office.file(jan, "net", `{"due":0,"net":-9999999999999.98}`).status() == 201
    audit.correct("B", entry("2026-01-20", "cash", "bank", "9999999999999.98"))
    trail = office.get("/periods/{jan}/filings/net/trail")
    expect audit.plain(trail.json_at("versions.0.figures.1")) == `
      {figure:net,filed:-9999999999999.98,unexplained:19999999999999.96,parts:[{correction:B,change:-19999999999999.96}],books:-9999999999999.98}
      `
    expect audit.disturbed("B") == [
      `{report:net,period:2026-01,outstanding:false,changes:[{figure:net,change:-19999999999999.96}]}`,
    ]
  })
}
