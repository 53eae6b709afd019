// The books of README.md's example, with a third account, `bank`, and four people.
import server/scenarios { Reply }
import ./office { Office, User, entry, sign_up, staffed_office }

const accounts = `
  {"accounts":[
    {"code":"cash","name":"Bancos"}, {"code":"iva","name":"IVA"}, {"code":"bank","name":"Otro"}]}
  `

const periods = `
  {"periods":[
    {"name":"2026-01","first_day":"2026-01-01","last_day":"2026-01-31","opens":["year"]},
    {"name":"2026-02","first_day":"2026-02-01","last_day":"2026-02-28"}]}
  `

const figures = `
  {"figures":[
    {"name":"credit","formula":{"never_negative":true,"terms":[
      {"kind":"movement","of":"iva"},{"kind":"previous","of":"credit"}]}},
    {"name":"due","formula":{"never_negative":true,"terms":[
      {"kind":"movement","of":"iva","times":-1},{"kind":"previous","of":"credit","times":-1}]}}]}
  `

const report = `
  {"name":"iva","figures":["due"],
    "approvals":[{"role":"tax_officer","from":0},{"role":"director","from":10000}]}
  `

pub const jan = "2026-01"
pub const feb = "2026-02"

// Ana is the owner, a controller and a tax officer. The others keep the books, and Xavi is a
// controller too. `ids` has the ids that a scene has given names, such as a letter for a
// correction.
pub data Firm {
  office: Office,
  ana: User,
  beto: User,
  carla: User,
  xavi: User,
  ids: Map<Text, Text> = Map(),
}

// Both months are closed, and these are filed with 0.
pub fn Firm.new(filed: [Str] = [jan, feb]) -> Firm {
  office = staffed_office("ann")
  (carla, xavi) = (sign_up("carla"), sign_up("xavi"))
  expect office.set_roles(office.owner, `["owner","controller","tax_officer"]`).status() == 200
  expect office.set_roles(carla, `["bookkeeper"]`).status() == 200
  expect office.set_roles(xavi, `["bookkeeper","controller"]`).status() == 200
  for (path, body) in [
    ("accounts", accounts),
    ("periods", periods),
    ("figures", figures),
    ("reports", report),
  ] {
    expect office.owner.api.post("{office.path}/{path}", body).status() == 201
  }

  expect office.post(purchase(1000, "2026-01-10")).status() == 201
  expect office.post(sale(300, "2026-02-10")).status() == 201
  for month in [jan, feb] { expect office.close(month).status() == 200 }
  firm = Firm { ana: office.owner, beto: office.bookkeeper, carla, xavi, office }
  for month in filed { firm.file(month, 0) }
  firm
}

// A body for `POST /periods`.
pub const march =
  `{"periods":[{"name":"2026-03","first_day":"2026-03-01","last_day":"2026-03-31"}]}`

// March has been added, and is open.
pub fn firm_in_march() -> Firm {
  firm = Firm()
  expect firm.ana.api.post("{firm.office.path}/periods", march).status() == 201
  firm
}

pub fn sale(pesos: Int, date: Str = "2026-01-20") -> Text { entry(date, "cash", "iva", "{pesos}") }

pub fn purchase(pesos: Int, date: Str = "2026-01-20") -> Text {
  entry(date, "iva", "cash", "{pesos}")
}

// It disturbs no report, so it needs only a controller.
pub fn transfer() -> Text { entry("2026-01-20", "bank", "cash", "500") }

// Beto submits the transfer. Returns the correction's id.
pub fn Firm.draft(self) -> Text { @office.submit([transfer()]).text_at("id") }

pub fn Firm.at_desk(self, user: User) -> Office { @office.at_desk(user) }

pub fn Firm.show(self, id: Str) -> Reply { @at_desk(@ana).get("/corrections/{id}") }

pub fn Firm.file(self, month: Str, due: Int) {
  expect @office.file(month, "iva", "\{\"due\":{due}}").status() == 201
}

// JSON without its quotes or whole amounts' cents, and with names for ids.
pub fn Firm.plain(self, json: Str) -> Text {
  var text = json.replace("\"", "").replace(".00", "")
  for letter, id in @ids { text = text.replace(id, letter) }
  text
}

pub fn Firm.get_trail(self, month: Str) -> Reply {
  @office.get("/periods/{month}/filings/iva/trail")
}

// Each version's figures.
pub fn Firm.trail(self, month: Str) -> List<Text> {
  reply = @get_trail(month)
  List.filled_by(reply.int_at("versions.size"), at => {
    expect reply.int_at("versions.{at}.number") == at + 1
    @plain(reply.json_at("versions.{at}.figures"))
  })
}

// A version's figures, if its only one is `due`.
pub fn due(filed: Int, unexplained: Int, parts: [(Str, Int)], books: Int) -> Text {
  listed = parts.map(((letter, change)) => "\{correction:{letter},change:{change}}").join(",")
  "[\{figure:due,filed:{filed},unexplained:{unexplained},parts:[{listed}],books:{books}}]"
}

pub fn Firm.listed(self, path: Str, list: Str) -> List<Text> {
  reply = @office.get(path)
  List.filled_by(reply.int_at("{list}.size"), at => @plain(reply.json_at("{list}.{at}")))
}

pub fn Firm.to_amend(self, letter: Str) -> List<Text> {
  @listed("/corrections/{@ids[letter]}", "to_amend")
}

pub fn flagged(month: Str, filed: Int, now: Int, letters: Str) -> Text {
  differences = "[\{figure:due,filed:{filed},now:{now}}]"
  "\{report:iva,period:{month},differences:{differences},corrections:[{letters}]}"
}
