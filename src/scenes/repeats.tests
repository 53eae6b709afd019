// Scenes about a write that's sent again under the same idempotency key.
import tasks
import server/scenarios { Call, Reply, served_routes, set_disk_fault, start, stored_rows, wait }
import /src/clients { Role }
import ./firm { Firm, firm_in_march, march, sale }
import ./office {
  Office, User, batch, create_and_leave, entry, office_after_filing, open_office, refusal, sign_up,
  staffed_office, tacos, with_server,
}

with scenarios

test "a repeat gets its first reply until its sender is removed from that very client" {
  with_server(() => {
    (a, b) = (open_office("ann"), staffed_office("bob"))
    beto = a.bookkeeper
    once = beto.with_key("sale").api
    (path, body) = ("{a.path}/entries", entry("2026-01-10", "cash", "sales", "7.00"))
    first = once.post(path, body)
    expect first.status() == 201

    for roles in ["[]", `["bookkeeper"]`, "[]"] {
      expect b.set_roles(beto, roles).status() == 200
      for restarts in [false, true] {
        if restarts { start([]) }
        again = once.post(path, body)
        expect again.status() == 201 and again.body == first.body
      }
    }

    expect a.get("/periods/jan/entries").int_at("entries.size") == 1

    expect a.set_roles(beto, "[]").status() == 200
    removed = once.post(path, body)
    expect removed.status() == 404 and removed.body == b.owner.api.post(path, body).body
    expect a.owner.api.get("{a.path}/periods/jan/entries").int_at("entries.size") == 1
  })
}

test "repeats that race with removals are done once, and only their own client's removal shows" {
  with_server(() => {
    (a, b) = (open_office("ann"), staffed_office("bob"))
    once = a.bookkeeper.with_key("sale").api
    body = entry("2026-01-10", "cash", "sales", "7.00")
    is_own = each(false, true)
    replies = simulate(only: [], () => tasks.map_index(3, at => {
      if at == 1 {
        (if is_own { a } else { b }).set_roles(a.bookkeeper, "[]")
      } else {
        once.post("{a.path}/entries", body)
      }
    }))

    expect replies[1].status() == 200
    posted = [replies[0], replies[2]].filter(reply => not (is_own and reply.status() == 404))
    expect posted.all(reply => reply.status() == 201 and reply.body == posted[0].body)
    expect a.owner.api.get("{a.path}/periods/jan/entries").int_at("entries.size")
      == min(posted.size, 1)
  })
}

test "a repeat needs the vendor's key too, and creates no second client" {
  with_server(() => {
    vera = sign_up("vera")
    once = vera.with_key("tacos").as_vendor()
    created = once.post("/clients", tacos)
    expect created.status() == 201 and once.post("/clients", tacos).body == created.body

    without_key = vera.with_key("tacos").api
    expect refusal(without_key.post("/clients", tacos)) == "403 not_vendor"
    expect vera.api.get("/clients").int_at("clients.size") == 1
  })
}

test "a repeat of creating a client doesn't show it to a creator who has left" {
  with_server(() => {
    (vera, ana) = (sign_up("vera"), sign_up("ana"))
    once = vera.with_key("tacos").as_vendor()
    created = once.post("/clients", tacos)
    path = "/clients/{created.text_at("id")}"
    _ = create_and_leave(vera, ana)  // This is another client.
    expect once.post("/clients", tacos).body == created.body

    expect vera.api.put("{path}/people/{ana.id}", `{"roles":["owner"]}`).status() == 200
    expect ana.api.put("{path}/people/{vera.id}", `{"roles":[]}`).status() == 200
    again = once.post("/clients", tacos)
    expect again.status() == 404 and again.body == vera.api.get(path).body
    expect stored_rows("clients").size == 2
  })
}

fn Firm.sell(self, user: User, pesos: Int) -> Reply {
  @at_desk(user.with_key("sale-1")).post(sale(pesos, "2026-03-05"))
}

fn Firm.count_sales(self, user: User) -> Int {
  @at_desk(user).get("/periods/2026-03/entries").int_at("entries.size")
}

fn expect_already_done(reply: Reply) {
  expect reply.status() == 409 and refusal(reply) == "409 already_done"
  expect reply.header("x-already-done") == "1"
}

test "a sale isn't posted twice, however late its repeat comes" {
  with_server(() => {
    firm = firm_in_march()
    first = firm.sell(firm.beto, 7)
    wait(23h)
    expect first.status() == 201 and firm.sell(firm.beto, 7).body == first.body
    expect refusal(firm.sell(firm.beto, 8)) == "409 key_reused"

    wait(2h)
    expect_already_done(firm.sell(firm.beto, 7))
    start([])
    expect_already_done(firm.sell(firm.beto, 7))
    wait(400 * 24h)
    beto = firm.beto.signed_in_again()
    expect_already_done(firm.sell(beto, 7))
    expect firm.count_sales(beto) == 1

    // Another request under that key is a new one, and so is that request from someone else.
    second = firm.sell(beto, 8)
    expect second.status() == 201 and firm.sell(firm.carla.signed_in_again(), 7).status() == 201
    expect_already_done(firm.sell(beto, 7))
    expect firm.sell(beto, 8).body == second.body
    expect firm.count_sales(beto) == 3
  })
}

test "a late repeat neither hands a correction over again nor creates another client" {
  with_server(() => {
    firm = Firm()
    (office, id) = (firm.office, firm.draft())
    (beto, vendor) = (firm.beto.with_key("hand"), firm.ana.with_key("tacos").as_vendor())
    expect office.hand_over(beto, id, firm.carla.id).status() == 200
    expect office.hand_over(firm.carla, id, firm.beto.id).status() == 200
    created = vendor.post("/clients", tacos)
    expect created.status() == 201

    wait(25h)
    expect_already_done(office.hand_over(beto, id, firm.carla.id))
    expect_already_done(vendor.post("/clients", tacos))
    expect firm.show(id).text_at("author") == firm.beto.id
    expect firm.show(id).int_at("hand_overs.size") == 2
    expect firm.ana.api.get("/clients").int_at("clients.size") == 2

    // Neither is told even that much once they've left that client.
    expect office.set_roles(firm.beto, "[]").status() == 200
    expect office.hand_over(beto, id, firm.carla.id).status() == 404
    people = "/clients/{created.text_at("id")}/people"
    expect firm.ana.api.put("{people}/{firm.carla.id}", `{"roles":["owner"]}`).status() == 200
    expect firm.ana.api.put("{people}/{firm.ana.id}", `{"roles":[]}`).status() == 200
    expect vendor.post("/clients", tacos).status() == 404
  })
}

test "a request that differs in any way is a new one after a day, and so is one that was refused" {
  with_server(() => {
    firm = Firm()
    (office, ids) = (firm.office, [firm.draft(), firm.draft()])
    expect refusal(firm.sell(firm.beto, 7)) == "422 no_period"
    expect firm.ana.api.post("{office.path}/periods", march).status() == 201
    expect firm.sell(firm.beto, 7).status() == 201
    for id in ids {
      wait(25h)
      expect office.decline(firm.beto.with_key("sale-1"), id).status() == 200
    }

    body = sale(7, "2026-03-05")
    for user in [firm.beto.with_key("sale-2"), firm.beto, firm.beto] {
      expect firm.at_desk(user).post(body).status() == 201
    }

    expect firm.count_sales(firm.beto) == 4
  })
}

test "a late repeat is told that it was done, even while the disk is full" {
  with_server(() => {
    firm = firm_in_march()
    expect firm.sell(firm.beto, 7).status() == 201
    wait(25h)
    set_disk_fault(:full)
    expect firm.sell(firm.carla, 7).status() == 507
    expect_already_done(firm.sell(firm.beto, 7))
  })
}

test "whatever fails, a sale that's sent twice at once and again a day later is posted once" {
  set_time_limit(5m)
  with_server(() => {
    firm = firm_in_march()
    _ = simulate(() => tasks.map_index(2, _ => firm.sell(firm.beto, 7)))
    was_saved = firm.count_sales(firm.beto) > 0
    wait(25h)
    again = firm.sell(firm.beto, 7)
    if was_saved { expect_already_done(again) } else { expect again.status() == 201 }
    expect firm.count_sales(firm.beto) == 1
  })
}

// A write that had an idempotency key, and its reply.
data Written { route: Text, call: Call, first: Reply }

// Has the user make a write on each of a client's routes, which takes three roles. Their keys are
// write-0, write-1 and so on.
fn write_everywhere(office: Office, user: User) -> List<Written> {
  draft = [entry("2026-01-10", "rent", "cash", "5")]
  (approved, declined) = (office.submit(draft).text_at("id"), office.submit(draft).text_at("id"))
  stamp = office.impact(approved).text_at("stamp")
  theirs = office.at_desk(user)
  own = theirs.submit(draft).text_at("id")
  expect office.approve(office.controller, own).status() == 200

  writes: List<(Text, Text, Text)> = [
    ("PUT people/:id", office.director.id, `{"roles":["director"]}`),
    ("POST accounts", "", `{"accounts":[{"code":"new","name":"New"}]}`),
    ("POST periods", "", march),
    ("POST figures", "", `{"figures":[{"name":"new","formula":{"terms":[]}}]}`),
    ("PUT figures/:figure/formula", "", `{"terms":[],"plus":1}`),
    ("POST reports", "", `{"name":"new","figures":["new"],"approvals":[]}`),
    ("POST entries", "", entry("2026-02-10", "rent", "cash", "5")),
    ("POST periods/:period/close", "", ""),
    ("POST periods/:period/filings/:report", "", `{"receipt":"r","figures":{"iva_due":0}}`),
    ("POST corrections", "", "\{\"reason\":\"r\",\"entries\":[{draft[0]}]}"),
    ("POST corrections/:id/approve", approved, "\{\"stamp\":\"{stamp}\"}"),
    ("POST corrections/:id/hand-over", declined, "\{\"to\":\"{user.id}\"}"),
    ("POST corrections/:id/decline", declined, `{"reason":"No"}`),
    ("POST corrections/:id/pass", own, ""),
    ("POST corrections/:id/entries", own, batch([entry("2026-01-10", "rent", "cash", "1")])),
    ("POST corrections/:id/close", own, ""),
  ]

  // A route that's added later has to be listed too.
  served = served_routes()
    .filter(((method, path)) => method != "GET" and path.starts_with("/clients/"))
    .map(((method, path)) => "{method} {path.trim_prefix("/clients/:client/")}")
  expect served.sorted() == writes.map(it => it.0).sorted()

  var written = List<Written>()
  for at, (route, id, body) in writes {
    words = route.words().list()
    path = words[1]
      .replace(":id", id)
      .replace(":figure", "new")
      .replace(":period", "feb")
      .replace(":report", "iva")
    api = user.with_key("write-{at}").api
    call = api.new_request(words[0], "{office.path}/{path}", body)
    first = call.send()
    expect first.status() is 200 | 201
    written.push(Written { route, call, first })
  }

  written
}

// Beto is given a role, or is removed, at his own client or at another. Or the server restarts, a
// day goes by, or he sends other requests under all of his keys.
type Event = here(Role?) | elsewhere(Role?) | restart | next_day | reuse_keys
type Events = List<Event> where it.size <= 6

fn role_list(role: Role?) -> Text {
  if role is some(one) { "[\"{one.name}\"]" } else { "[]" }
}

test "a repeat changes nothing, and its reply depends only on its age and on its sender's client" (
  steps: Events,
) {
  set_time_limit(5m)
  with_server(() => {
    (here, elsewhere) = (office_after_filing("ann"), staffed_office("bob"))
    beto = sign_up("beto")
    expect here.set_roles(beto, `["owner","bookkeeper","controller"]`).status() == 200
    written = write_everywhere(here, beto)
    pending = here.submit([entry("2025-12-10", "rent", "cash", "1")]).text_at("id")
    strangers = elsewhere.owner.api.get(here.path)

    var belongs = true, is_late = false, are_keys_free = false
    ending: List<Event> = [:elsewhere(none), :next_day, :reuse_keys, :here(none)]
    for number, step in steps + ending {
      if step is :here(role) {
        expect here.set_roles(beto, role_list(role)).status() == 200
        belongs = role is not none
      }

      seen = here.everything_read(pending)
      rows = stored_rows("entries").size
      if step is :elsewhere(role) {
        expect elsewhere.set_roles(beto, role_list(role)).status() == 200
      }

      if step is :restart { start([]) }
      if step is :next_day {
        wait(25h)
        (is_late, are_keys_free) = (true, true)
      }

      if step is :reuse_keys {
        for at in 0..written.size {
          api = beto.with_key("write-{at}").as_vendor()
          reply = api.post("/clients", tacos.replace("SA", "{number}"))
          expect if are_keys_free {
            reply.status() == 201
          } else {
            refusal(reply) == "409 key_reused"
          }
        }

        are_keys_free = false
      }

      for it in written {
        (again, expected) = (it.call.send(), if belongs { it.first } else { strangers })
        if belongs and is_late {
          expect (it.route, again.status()) == (it.route, 409)
          expect (it.route, again.text_at("error")) == (it.route, "already_done")
        } else {
          expect (it.route, again.status(), again.body)
            == (it.route, expected.status(), expected.body)
        }
      }

      expect here.everything_read(pending) == seen and stored_rows("entries").size == rows
    }
  })
}
