// What every scene shares: the server, its users, and a client with one person in each role. A
// scene runs the real server on a simulated network, disk and clock. `open_office` and
// `office_after_filing` give that client four months of books, and firm.tests has README.md's.
import server/scenarios { Reply, TestClient, anonymous, as_user }
import /src/main

pub const vendor_key = "a-long-vendor-secret-0001"

pub fn with_server(scene: fn()) {
  scenarios.run(main.main, settings: ["VENDOR_KEY={vendor_key}"], scene)
}

pub data User { id: Text, api: TestClient }

fn sign_in(path: Str, name: Str) -> (Reply, TestClient) {
  reply = anonymous().post(path, "name={name}&password={name}+password", :form)
  (reply, as_user(name).with_login(reply))
}

pub fn sign_up(name: Str) -> User {
  (joined, api) = sign_in("/join", name)
  User { id: joined.text_at("id"), api }
}

pub fn User.signed_in_again(self) -> User { User { ..self, api: sign_in("/login", @api.name).1 } }

pub fn User.with_key(self, key: Str) -> User {
  User { ..self, api: @api.with_header("idempotency-key", key) }
}

pub fn User.as_vendor(self) -> TestClient { @api.with_header("vendor-key", vendor_key) }

// A body for `POST /clients`.
pub const tacos = `{"name":"Tacos SA","country":"mexico"}`

// Vera creates a client, makes Ana its owner and leaves. Returns its path.
pub fn create_and_leave(vera: User, ana: User) -> Text {
  created = vera.as_vendor().post("/clients", tacos)
  expect created.status() == 201 and not created.contains(vendor_key)
  path = "/clients/{created.text_at("id")}"
  expect vera.api.put("{path}/people/{ana.id}", `{"roles":["owner"]}`).status() == 200
  expect vera.api.put("{path}/people/{vera.id}", `{"roles":[]}`).status() == 200
  path
}

// `path` is the client's, as in /clients/ID.
pub data Office {
  path: Text,
  owner: User,
  bookkeeper: User,
  controller: User,
  tax_officer: User,
  director: User,
}

pub fn staffed_office(name: Str, country: Str = "mexico") -> Office {
  owner = sign_up(name)
  id = owner.as_vendor()
    .post("/clients", "\{\"name\":\"{name} SA\",\"country\":\"{country}\"}")
    .text_at("id")
  office = Office {
    path: "/clients/{id}",
    owner,
    bookkeeper: sign_up("{name}-books"),
    controller: sign_up("{name}-control"),
    tax_officer: sign_up("{name}-tax"),
    director: sign_up("{name}-director"),
  }

  expect office.set_roles(office.bookkeeper, `["bookkeeper"]`).status() == 200
  expect office.set_roles(office.controller, `["controller"]`).status() == 200
  expect office.set_roles(office.tax_officer, `["tax_officer"]`).status() == 200
  expect office.set_roles(office.director, `["director"]`).status() == 200
  office
}

pub fn open_office(name: Str) -> Office {
  office = staffed_office(name)
  owner = office.owner
  expect owner.api.post("{office.path}/accounts", accounts).status() == 201
  expect owner.api.post("{office.path}/periods", periods).status() == 201
  expect owner.api.post("{office.path}/figures", figures).status() == 201
  for report in [iva_report, income_report] {
    expect owner.api.post("{office.path}/reports", report).status() == 201
  }

  office
}

const accounts = `
  {"accounts":[
    {"code":"cash","name":"Bancos"}, {"code":"sales","name":"Ventas"},
    {"code":"rent","name":"Renta"}, {"code":"travel","name":"Viajes"},
    {"code":"iva_paid","name":"IVA acreditable"}, {"code":"iva_charged","name":"IVA trasladado"}
  ]}
  `

const periods = `
  {"periods":[
    {"name":"nov","first_day":"2025-11-01","last_day":"2025-11-30"},
    {"name":"dec","first_day":"2025-12-01","last_day":"2025-12-31"},
    {"name":"jan","first_day":"2026-01-01","last_day":"2026-01-31","opens":["year"]},
    {"name":"feb","first_day":"2026-02-01","last_day":"2026-02-28"}
  ]}
  `

// Mexico's IVA is what was charged, less what was paid and any credit from the month before.
const figures = `
  {"figures":[
    {"name":"iva_net","formula":{"terms":[
      {"kind":"movement","of":"iva_charged","times":-1},
      {"kind":"movement","of":"iva_paid","times":-1},
      {"kind":"previous","of":"iva_credit","times":-1}]}},
    {"name":"iva_due","formula":{"never_negative":true,"terms":[{"kind":"figure","of":"iva_net"}]}},
    {"name":"iva_credit","formula":{"never_negative":true,"terms":[
      {"kind":"figure","of":"iva_net","times":-1}]}},
    {"name":"profit","formula":{"restarts":"year","terms":[
      {"kind":"previous","of":"profit"},
      {"kind":"movement","of":"sales","times":-1},
      {"kind":"movement","of":"rent","times":-1},
      {"kind":"movement","of":"travel","times":-1}]}}
  ]}
  `

const iva_report = `
  {"name":"iva","figures":["iva_due"],"approvals":[{"role":"tax_officer","from":0}]}
  `

const income_report = `
  {"name":"income","figures":["profit"],"approvals":[{"role":"director","from":10000}]}
  `

// The office, with this person submitting, taking passes, posting and reading.
pub fn Office.at_desk(self, user: User) -> Office { Office { ..self, bookkeeper: user } }

pub fn Office.close(self, period: Str) -> Reply {
  @controller.api.post("{@path}/periods/{period}/close", "")
}

pub fn Office.set_roles(self, user: User, roles: Str) -> Reply {
  @owner.api.put("{@path}/people/{user.id}", "\{\"roles\":{roles}}")
}

pub fn Office.get(self, rest: Str) -> Reply { @bookkeeper.api.get("{@path}{rest}") }

// A refusal's status and code, as in "409 last_owner".
pub fn refusal(reply: Reply) -> Text { "{reply.status()} {reply.text_at("error")}" }

pub fn entry(date: Str, debit: Str, credit: Str, amount: Str) -> Text {
  """
    \{"date":"{date}","memo":"{debit} to {credit}","lines":[
      \{"account":"{debit}","side":"debit","amount":{amount}},
      \{"account":"{credit}","side":"credit","amount":{amount}}]}
    """
}

pub fn Office.post(self, body: Str) -> Reply { @bookkeeper.api.post("{@path}/entries", body) }

pub fn Office.file(self, period: Str, report: Str, values: Str) -> Reply {
  body = "\{\"receipt\":\"to {@owner.api.name}\",\"figures\":{values}}"
  @tax_officer.api.post("{@path}/periods/{period}/filings/{report}", body)
}

// The names of the filings in one of a reply's lists, as in "dec/iva jan/iva".
pub fn filings_in(reply: Reply, list: Str) -> Text {
  List
    .filled_by(reply.int_at("{list}.size"), i => {
      "{reply.text_at("{list}.{i}.period")}/{reply.text_at("{list}.{i}.report")}"
    })
    .join(" ")
}

pub fn Office.flagged(self) -> Text { filings_in(@get("/amendments"), "to_amend") }

// An office that has closed November to January, and filed both reports for each. November left an
// IVA credit of 1,000, of which December used 300. Each of those two made a profit of 50,000.
pub fn office_after_filing(name: Str) -> Office {
  office = open_office(name)
  for body in [
    entry("2025-11-10", "iva_paid", "cash", "1000"),
    entry("2025-12-10", "cash", "iva_charged", "300"),
    entry("2025-11-10", "cash", "sales", "50000"),
    entry("2025-12-10", "cash", "sales", "50000"),
  ] {
    expect office.post(body).status() == 201
  }

  for (period, profit) in [("nov", 50_000), ("dec", 100_000), ("jan", 0)] {
    expect office.close(period).status() == 200
    expect office.file(period, "iva", `{"iva_due":0}`).status() == 201
    expect office.file(period, "income", "\{\"profit\":{profit}}").status() == 201
  }

  expect office.flagged() == ""
  office
}

pub fn Office.submit(self, entries: [Text]) -> Reply {
  body = "\{\"reason\":\"{@owner.api.name} found a slip\",\"entries\":[{entries.join(",")}]}"
  @bookkeeper.api.post("{@path}/corrections", body)
}

pub fn Office.impact(self, id: Str) -> Reply { @get("/corrections/{id}/impact") }

// Looks at a correction's impact, and approves that.
pub fn Office.approve(self, user: User, id: Str) -> Reply {
  @approve_stamp(user, id, @impact(id).text_at("stamp"))
}

pub fn Office.approve_stamp(self, user: User, id: Str, stamp: Str) -> Reply {
  user.api.post("{@path}/corrections/{id}/approve", "\{\"stamp\":\"{stamp}\"}")
}

pub fn Office.decline(self, user: User, id: Str) -> Reply {
  user.api.post("{@path}/corrections/{id}/decline", `{"reason":"No"}`)
}

pub fn Office.waiting_for(self, id: Str) -> Text {
  @get("/corrections/{id}").json_at("waiting_for")
}

pub fn Office.issue(self, id: Str) -> Reply {
  @bookkeeper.api.post("{@path}/corrections/{id}/pass", "")
}

// Submits a draft, has it approved by whoever is needed, and takes its pass. Returns its id.
pub fn Office.reopen(self, entries: [Text]) -> Text {
  submitted = @submit(entries)
  id = submitted.text_at("id")
  for (role, user) in [
    ("controller", @controller),
    ("tax_officer", @tax_officer),
    ("director", @director),
  ] {
    if submitted.json_at("waiting_for").contains(role) { expect @approve(user, id).status() == 200 }
  }

  expect @issue(id).status() == 201
  id
}

pub fn batch(entries: [Text]) -> Text { "\{\"entries\":[{entries.join(",")}]}" }

pub fn Office.correct(self, id: Str, entries: [Text]) -> Reply {
  @bookkeeper.api.post("{@path}/corrections/{id}/entries", batch(entries))
}

pub fn Office.close_pass(self, user: User, id: Str) -> Reply {
  user.api.post("{@path}/corrections/{id}/close", "")
}

pub fn Office.hand_over(self, user: User, id: Str, to: Str) -> Reply {
  user.api.post("{@path}/corrections/{id}/hand-over", "\{\"to\":\"{to}\"}")
}

// All that a client's people can read about December and a pending draft.
pub fn Office.everything_read(self, id: Str) -> List<Text> {
  paths: List<Text> = [
    "",
    "/periods",
    "/amendments",
    "/corrections",
    "/corrections/{id}",
    "/corrections/{id}/impact",
  ]
  in_december = ["entries", "balances", "figures", "filings", "filings/income/trail"].map(
    it => "/periods/dec/{it}"
  )
  (paths + in_december).map(path => {
    reply = @get(path)
    expect reply.status() == 200
    reply.body
  })
}
