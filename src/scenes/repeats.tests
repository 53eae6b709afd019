// Scenes about a write that's sent again under the same idempotency key, over a day later.
import tasks
import server/scenarios { Reply, set_disk_fault, start, wait }
import ./firm { Firm, sale }
import ./office { User, refusal, tacos, with_server }

with scenarios

const march = `{"periods":[{"name":"2026-03","first_day":"2026-03-01","last_day":"2026-03-31"}]}`

fn firm_in_march() -> Firm {
  firm = Firm()
  expect firm.ana.api.post("{firm.office.path}/periods", march).status() == 201
  firm
}

fn Firm.sell(self, user: User, pesos: Int) -> Reply {
  @at_desk(user.with_key("sale-1")).post(sale(pesos, "2026-03-05"))
}

fn Firm.count_sales(self, user: User) -> Int {
  @at_desk(user).get("/periods/2026-03/entries").int_at("entries.size")
}

fn expect_already_done(reply: Reply) {
  expect reply.status() == 409 and refusal(reply) == "409 already_done"
  expect reply.header("x-already-done") == "1"
}

test "a sale isn't posted twice, however late its repeat comes" {
  with_server(() => {
    firm = firm_in_march()
    first = firm.sell(firm.beto, 7)
    wait(23h)
    expect first.status() == 201 and firm.sell(firm.beto, 7).body == first.body
    expect refusal(firm.sell(firm.beto, 8)) == "409 key_reused"

    wait(2h)
    expect_already_done(firm.sell(firm.beto, 7))
    start([])
    expect_already_done(firm.sell(firm.beto, 7))
    wait(400 * 24h)
    beto = firm.beto.signed_in_again()
    expect_already_done(firm.sell(beto, 7))
    expect firm.count_sales(beto) == 1

    // Another request under that key is a new one, and so is that request from someone else.
    second = firm.sell(beto, 8)
    expect second.status() == 201 and firm.sell(firm.carla.signed_in_again(), 7).status() == 201
    expect_already_done(firm.sell(beto, 7))
    expect firm.sell(beto, 8).body == second.body
    expect firm.count_sales(beto) == 3
  })
}

test "a late repeat neither hands a correction over again nor creates another client" {
  with_server(() => {
    firm = Firm()
    (office, id) = (firm.office, firm.draft())
    (beto, vendor) = (firm.beto.with_key("hand"), firm.ana.with_key("tacos").as_vendor())
    expect office.hand_over(beto, id, firm.carla.id).status() == 200
    expect office.hand_over(firm.carla, id, firm.beto.id).status() == 200
    created = vendor.post("/clients", tacos)
    expect created.status() == 201

    wait(25h)
    expect_already_done(office.hand_over(beto, id, firm.carla.id))
    expect_already_done(vendor.post("/clients", tacos))
    expect firm.show(id).text_at("author") == firm.beto.id
    expect firm.show(id).int_at("hand_overs.size") == 2
    expect firm.ana.api.get("/clients").int_at("clients.size") == 2

    // Neither is told even that much once they've left that client.
    expect office.set_roles(firm.beto, "[]").status() == 200
    expect office.hand_over(beto, id, firm.carla.id).status() == 404
    people = "/clients/{created.text_at("id")}/people"
    expect firm.ana.api.put("{people}/{firm.carla.id}", `{"roles":["owner"]}`).status() == 200
    expect firm.ana.api.put("{people}/{firm.ana.id}", `{"roles":[]}`).status() == 200
    expect vendor.post("/clients", tacos).status() == 404
  })
}

test "a request that differs in any way is a new one after a day, and so is one that was refused" {
  with_server(() => {
    firm = Firm()
    (office, ids) = (firm.office, [firm.draft(), firm.draft()])
    expect refusal(firm.sell(firm.beto, 7)) == "422 no_period"
    expect firm.ana.api.post("{office.path}/periods", march).status() == 201
    expect firm.sell(firm.beto, 7).status() == 201
    for id in ids {
      wait(25h)
      expect office.decline(firm.beto.with_key("sale-1"), id).status() == 200
    }

    body = sale(7, "2026-03-05")
    for user in [firm.beto.with_key("sale-2"), firm.beto, firm.beto] {
      expect firm.at_desk(user).post(body).status() == 201
    }

    expect firm.count_sales(firm.beto) == 4
  })
}

test "a late repeat is told that it was done, even while the disk is full" {
  with_server(() => {
    firm = firm_in_march()
    expect firm.sell(firm.beto, 7).status() == 201
    wait(25h)
    set_disk_fault(:full)
    expect firm.sell(firm.carla, 7).status() == 507
    expect_already_done(firm.sell(firm.beto, 7))
  })
}

test "whatever fails, a sale that's sent twice at once and again a day later is posted once" {
  set_time_limit(5m)
  with_server(() => {
    firm = firm_in_march()
    _ = simulate(() => tasks.map_index(2, _ => firm.sell(firm.beto, 7)))
    was_saved = firm.count_sales(firm.beto) > 0
    wait(25h)
    again = firm.sell(firm.beto, 7)
    if was_saved { expect_already_done(again) } else { expect again.status() == 201 }
    expect firm.count_sales(firm.beto) == 1
  })
}
