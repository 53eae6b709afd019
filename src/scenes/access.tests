// Scenes about who may use each route, and about keeping clients apart.
import server/access_test { Customer }
import server/request_search
import server/scenarios { anonymous }
import server/two_worlds
import ./firm { Firm }
import ./office {
  Office, batch, entry, office_after_filing, open_office, refusal, sign_up, with_server,
}

with scenarios

test "logging out ends a session, and the health check needs none" {
  with_server(() => {
    firm = Firm()
    expect firm.beto.api.post("/logout", "").status() == 204
    expect firm.beto.api.get(firm.office.path).status() == 401
    expect firm.beto.signed_in_again().api.get(firm.office.path).status() == 200
    expect anonymous().get("/healthz").status() == 200
  })
}

test "each route that writes is for just its own roles" {
  with_server(() => {
    office = office_after_filing("ann")
    draft = [entry("2026-01-10", "rent", "cash", "5")]
    pending = office.submit(draft).text_at("id")
    open = office.reopen(draft)
    (handed, colleague) = (office.submit(draft).text_at("id"), sign_up("colleague"))
    expect office.set_roles(colleague, `["bookkeeper"]`).status() == 200
    approvers = "controller tax_officer director"
    role = each("owner", "bookkeeper", "controller", "tax_officer", "director")
    other = sign_up("other")
    expect office.set_roles(other, "[\"{role}\"]").status() == 200

    // The caller isn't the author, so even a bookkeeper is refused the last two.
    stamp = office.impact(pending).text_at("stamp")
    for (method, path, body, roles) in [
      ("PUT", "people/{office.director.id}", `{"roles":["director"]}`, "owner"),
      ("POST", "accounts", `{"accounts":[]}`, "owner"),
      ("POST", "periods", `{"periods":[]}`, "owner"),
      ("POST", "figures", `{"figures":[]}`, "owner"),
      ("PUT", "figures/profit/formula", `{"terms":[]}`, "owner"),
      ("POST", "reports", `{"name":"new","figures":["profit"],"approvals":[]}`, "owner"),
      ("POST", "entries", entry("2026-02-10", "rent", "cash", "5"), "bookkeeper"),
      ("POST", "periods/feb/close", "", "controller"),
      (
        "POST",
        "periods/jan/filings/iva",
        `{"receipt":"r","figures":{"iva_due":0}}`,
        "controller tax_officer",
      ),
      ("POST", "corrections", "\{\"reason\":\"r\",\"entries\":[{draft[0]}]}", "bookkeeper"),
      ("POST", "corrections/{pending}/approve", "\{\"stamp\":\"{stamp}\"}", approvers),
      ("POST", "corrections/{handed}/hand-over", "\{\"to\":\"{colleague.id}\"}", "controller"),
      ("POST", "corrections/{pending}/decline", `{"reason":"No"}`, approvers),
      ("POST", "corrections/{open}/close", "", approvers),
      ("POST", "corrections/{pending}/pass", "", ""),
      ("POST", "corrections/{open}/entries", batch(draft), ""),
    ] {
      url = "{office.path}/{path}"
      reply = if method == "PUT" { other.api.put(url, body) } else { other.api.post(url, body) }
      if not roles.contains(role) {
        expect reply.status() == 403
      } else if path.ends_with("approve") and role != "controller" {
        expect refusal(reply) == "409 not_needed"
      } else {
        expect reply.status() is 200 | 201
      }
    }
  })
}

// The next two tests find each route by themselves, and copy the requests that are sent here.
fn set_up_customer(name: Str) -> Customer {
  office = open_office(name)
  sale = entry("2025-11-05", "cash", "sales", "{100 + name.size}").replace("cash to", name)
  expect office.post(sale).status() == 201
  expect office.close("nov").status() == 200
  march = "\{\"name\":\"{name}-mar\",\"first_day\":\"2026-03-01\",\"last_day\":\"2026-03-31\"}"
  expect office.owner.api.post("{office.path}/periods", "\{\"periods\":[{march}]}").status() == 201
  formula = `
    {"plus":1,"at_most":"iva_due","terms":[
      {"kind":"balance","of":"cash"}, {"kind":"figure","of":"iva_due"}, {"kind":"previous","of":"profit"}]}
    `

  expect office.owner.api.put("{office.path}/figures/profit/formula", formula).status() == 200
  own_figure = "\{\"figures\":[\{\"name\":\"{name}\",\"opening\":1,\"formula\":{formula}}]}"
  expect office.owner.api.post("{office.path}/figures", own_figure).status() == 201
  rules =
    `[{"role":"director","from":5},{"role":"tax_officer","from":9},{"role":"controller","from":0}]`
  own_report = "\{\"name\":\"{name}\",\"figures\":[\"profit\",\"iva_due\"],\"approvals\":{rules}}"
  expect office.owner.api.post("{office.path}/reports", own_report).status() == 201
  expect office.file("nov", name, `{"profit":1,"iva_due":0}`).status() == 201
  ids = List.filled_by(
    2,
    _ => office.submit([entry("2025-11-20", "rent", "cash", "7")]).text_at("id"),
  )
  expect office.decline(office.controller, ids[0]).status() == 200
  expect office.approve(office.controller, ids[1]).status() == 200
  expect office.close_pass(office.bookkeeper, office.reopen([
    entry("2025-11-20", "rent", "cash", "1"),
  ])).status() == 200
  reopened = office.reopen([entry("2025-11-20", "rent", "cash", "3")])
  expect office.correct(reopened, [entry("2025-11-20", "rent", "cash", "1")]).status() == 201
  spare = sign_up("{name}-spare")
  expect office.set_roles(spare, `["owner","bookkeeper","controller"]`).status() == 200
  handed = office.submit([entry("2025-11-20", "rent", "cash", "2")]).text_at("id")
  expect office.hand_over(office.controller, handed, spare.id).status() == 200
  dismissal = office.owner.api.new_request("PUT", "{office.path}/people/{spare.id}", `{"roles":[]}`)
  Customer {
    people: [
      office.owner.as_vendor(),  // The key mustn't open the other customer's books.
      office.controller.api,
      office.bookkeeper.api,
      office.tax_officer.api,
    ],
    leavers: [(spare.api, dismissal)],
  }
}

test "each route keeps clients apart" {
  set_time_limit(10m)

  access_test.run(with_server, set_up_customer, [
    // An owner may take on anyone who gives them the id of their account.
    :shared_input("PUT /clients/:client/people/:id", "id"),
    // Two clients may each define something of their own under the same name.
    :shared_input("POST /clients/:client/figures", "name"),
    :shared_input("POST /clients/:client/reports", "name"),
  ])
}

test "no sequence of requests breaks a rule" (seed: request_search.Seed) {
  set_time_limit(10m)
  request_search.run(with_server, seed, set_up_customer)
}

// Outsiders try every word of a scene in every input, so the next test needs very small books.
fn tiny_office(name: Str) -> Office {
  (chief, clerk) = (sign_up(name), sign_up("{name}-books"))
  id = chief.as_vendor().post("/clients", `{"name":"a","country":"mexico"}`).text_at("id")
  office = Office {
    path: "/clients/{id}",
    owner: chief,
    bookkeeper: clerk,
    controller: chief,
    tax_officer: chief,
    director: chief,
  }

  expect office.set_roles(chief, `["owner","controller"]`).status() == 200
  expect office.set_roles(clerk, `["bookkeeper"]`).status() == 200
  for (path, body) in [
    ("accounts", `{"accounts":[{"code":"a","name":"a"},{"code":"b","name":"b"}]}`),
    ("periods", `{"periods":[{"name":"a","first_day":"2026-01-01","last_day":"2026-01-01"}]}`),
    ("figures", `{"figures":[{"name":"a","formula":{"terms":[{"kind":"movement","of":"a"}]}}]}`),
    ("reports", `{"name":"a","figures":["a"],"approvals":[]}`),
  ] {
    expect chief.api.post("{office.path}/{path}", body).status() == 201
  }

  expect office.close("a").status() == 200
  expect office.file("a", "a", `{"a":0}`).status() == 201
  office
}

test "a stranger can't tell that a correction was made" {
  set_time_limit(10m)
  two_worlds.run(with_server, worlds => {
    (ann, bob) = (tiny_office("ann"), sign_up("bob"))
    draft = [entry("2026-01-01", "a", "b", "2")]
    id = worlds
      .secretly(owner: ann.bookkeeper.api, outsiders: [bob.api], () => ann.submit(draft))
      .text_at("id")
    for (path, body) in [
      ("entries", draft[0]),
      ("corrections/{id}/pass", ""),
      ("corrections/{id}/entries", batch(draft)),
    ] {
      expect bob.api.post("{ann.path}/{path}", body).status() == 404
    }
  })
}

test "one client's passes and corrections change nothing that another sees" {
  with_server(() => {
    offices = [office_after_filing("ann"), office_after_filing("bob")]
    (busy, quiet) = each((offices[0], offices[1]), (offices[1], offices[0]))
    draft = [entry("2025-12-10", "rent", "cash", "9000")]
    id = quiet.submit(draft).text_at("id")
    seen = quiet.everything_read(id)

    expect busy.correct(busy.reopen(draft), draft).status() == 201
    expect busy.file("dec", "income", `{"profit":1}`).status() == 201
    for _ in 0..6 { _ = busy.reopen(draft) }
    expect quiet.everything_read(id) == seen

    // Nor do its six passes count against the other's.
    expect quiet.approve(quiet.controller, id).json_at("waiting_for") == "[]"
    expect quiet.issue(id).status() == 201
  })
}
