// Scenes about ordinary bookkeeping: accounts, periods, entries and figures.
import json
import time
import server/scenarios { Reply, checkpoint, move_clock }
import ./firm { Firm, jan }
import ./office { entry, open_office, refusal, staffed_office, with_server }

with scenarios

test "a list of accounts with one that's taken adds none of them" {
  with_server(() => {
    office = open_office("ann")
    body = `{"accounts":[{"code":"new","name":"New"},{"code":"cash","name":"Again"}]}`
    expect refusal(office.owner.api.post("{office.path}/accounts", body)) == "409 taken"
    expect office.get("/accounts").int_at("accounts.size") == 6
  })
}

// Each period is its first and last days, and is named after the first.
fn Firm.add_periods(self, periods: [(Str, Str)]) -> Reply {
  listed = periods.map(((first, last)) => {
    json.object().put("name", first).put("first_day", first).put("last_day", last).finish()
  })

  @ana.api.post("{@office.path}/periods", "\{\"periods\":[{listed.join(",")}]}")
}

test "a period of more than 371 days is refused, along with the rest of its request" {
  with_server(() => {
    firm = Firm()
    for last_day in ["9999-12-31", "2062-03-31", "2027-03-07"] {
      reply = firm.add_periods([("2026-03-01", last_day)])
      expect reply.status() == 422 and reply.text_at("error") == "period_too_long"
    }

    both = firm.add_periods([("2026-03-01", "2026-03-31"), ("2026-04-01", "2062-04-30")])
    expect refusal(both) == "422 period_too_long"
    expect firm.office.get("/periods").int_at("periods.size") == 2

    expect refusal(firm.add_periods([("2026-03-02", "2062-03-31")])) == "422 not_next_day"
    expect firm.add_periods([("2026-03-01", "2027-03-06")]).status() == 201
    expect refusal(firm.add_periods([("2026-03-01", "2062-03-31")])) == "409 taken"
  })
}

test "a controller closes periods" {
  with_server(() => {
    office = open_office("ann")
    expect office.get("/accounts").text_at("accounts.1.name") == "Ventas"
    expect office.bookkeeper.api.post("{office.path}/periods/nov/close", "").status() == 403
    expect office.close("may").status() == 404
    expect office.close("nov").text_at("status") == "closed"

    periods = office.get("/periods")
    expect periods.text_at("periods.0.status") == "closed"
    expect periods.text_at("periods.1.status") == "open"
  })
}

fn set_clock(to: Str) {
  move_clock((time.parse(to) else panic("that's a time")) - Moment.from_ms(checkpoint().at))
}

test "a Mexican period is closed only once its last day has ended in Mexico" {
  with_server(() => {
    set_clock("2026-01-30T12:00:00Z")
    office = open_office("ann")
    for period in ["nov", "dec"] { expect office.close(period).status() == 200 }
    for now in ["2026-01-31T00:00:00Z", "2026-02-01T05:59:59Z"] {
      set_clock(now)
      early = office.close("jan")
      expect early.status() == 409 and early.text_at("error") == "period_running"
      expect office.post(entry("2026-01-31", "cash", "sales", "1")).status() == 201
    }

    set_clock("2026-02-01T06:00:00Z")
    expect office.close("jan").status() == 200

    // A period that's closed stays so, even at a time when it couldn't be closed.
    set_clock("2026-01-31T12:00:00Z")
    expect refusal(office.close("jan")) == "409 period_closed"
    expect refusal(office.post(entry("2026-01-31", "cash", "sales", "1"))) == "409 period_closed"
    expect office.owner.api.post(
      "{office.path}/accounts",
      `{"accounts":[{"code":"new","name":"New"}]}`,
    ).status() == 201
  })
}

test "a Brazilian period is closed only once its last day has ended in Brazil" {
  with_server(() => {
    set_clock("2026-12-31T12:00:00Z")
    office = staffed_office("ann", "brazil")
    periods = `{"periods":[{"name":"dec","first_day":"2026-12-01","last_day":"2026-12-31"}]}`
    expect office.owner.api.post("{office.path}/periods", periods).status() == 201

    set_clock("2027-01-01T02:59:59Z")
    early = office.close("dec")
    expect early.status() == 409 and early.text_at("error") == "period_running"
    set_clock("2027-01-01T03:00:00Z")
    expect office.close("dec").status() == 200
  })
}

test "entries add up to balances that carry forward" {
  with_server(() => {
    office = open_office("ann")
    expect office.post(entry("2025-11-30", "cash", "sales", "100.10")).status() == 201
    expect office.post(entry("2026-01-01", "rent", "cash", "30")).status() == 201
    expect office.get("/periods/jan/balances").json_at("balances.0")
      == `{"account":"cash","movement":-30.00,"balance":70.10}`
    expect office.get("/periods/nov/entries").int_at("entries.size") == 1
    expect office.get("/periods/dec/entries").int_at("entries.size") == 0
  })
}

test "an entry has to balance, and be in an open period" {
  with_server(() => {
    office = open_office("ann")
    expect office.close("nov").status() == 200
    expect refusal(office.post(entry("2025-11-30", "cash", "sales", "1"))) == "409 period_closed"
    expect refusal(office.post(entry("2026-03-01", "cash", "sales", "1"))) == "422 no_period"
    expect refusal(office.post(entry("2025-12-01", "cash", "gold", "1"))) == "422 unknown_name"
    for amount in ["0", "-1", "0.001", "10000000000000"] {
      expect office.post(entry("2025-12-01", "cash", "sales", amount)).status() == 400
    }

    largest = entry("2025-12-01", "cash", "sales", "9999999999999.99")
    expect office.post(largest.replace("credit", "debit")).status() == 400
    expect office.controller.api.post("{office.path}/entries", largest).status() == 403
    expect office.post(largest).status() == 201
    expect refusal(office.post(largest)) == "422 out_of_range"
  })
}

test "a credit carries into the next month, and profit starts over each year" {
  with_server(() => {
    office = open_office("ann")
    expect office.post(entry("2025-12-10", "iva_paid", "sales", "500")).status() == 201
    expect office.post(entry("2026-01-10", "cash", "iva_charged", "800")).status() == 201
    expect office.get("/periods/dec/figures").json_at("figures")
      == `{"iva_net":-500.00,"iva_due":0.00,"iva_credit":500.00,"profit":500.00}`
    expect office.get("/periods/jan/figures").json_at("figures")
      == `{"iva_net":300.00,"iva_due":300.00,"iva_credit":0.00,"profit":0.00}`
  })
}

test "a period can't be closed while one of its figures is too large" {
  with_server(() => {
    office = open_office("ann")
    expect office.post(entry("2025-11-10", "rent", "cash", "9000000000000")).status() == 201
    expect office.post(entry("2025-11-10", "travel", "sales", "1")).status() == 201
    expect office.post(entry("2025-11-10", "travel", "iva_paid", "2000000000000")).status() == 201
    expect refusal(office.close("nov")) == "422 out_of_range"
  })
}

test "a new formula applies to the open periods, and leaves the closed ones alone" {
  with_server(() => {
    office = open_office("ann")
    expect office.post(entry("2025-11-10", "cash", "sales", "100")).status() == 201
    expect office.close("nov").status() == 200

    path = "{office.path}/figures/profit/formula"
    expect office.owner.api.put(path, `{"terms":[],"plus":1}`).status() == 200
    revised = office.owner.api.put(path, `{"terms":[{"kind":"previous","of":"profit","times":2}]}`)
    expect revised.int_at("revisions.size") == 1 and revised.text_at("revisions.0.after") == "nov"
    expect office.get("/periods/nov/figures").json_at("figures.profit") == "100.00"
    expect office.get("/periods/dec/figures").json_at("figures.profit") == "200.00"
    expect office.get("/periods/jan/figures").json_at("figures.profit") == "400.00"

    circular = `{"terms":[{"kind":"figure","of":"profit"}]}`
    expect refusal(office.owner.api.put(path, circular)) == "422 not_earlier"
  })
}

// A formula that adds up the balance of cash so many times.
fn cash_times(terms: Size) -> Text {
  "\{\"terms\":[{List.filled(terms, `{"kind":"balance","of":"cash"}`).join(",")}]}"
}

fn Firm.add_figure(self, name: Str, formula: Str) -> Reply {
  body = "\{\"figures\":[\{\"name\":\"{name}\",\"formula\":{formula}}]}"
  @ana.api.post("{@office.path}/figures", body)
}

test "a formula that's been replaced still counts toward the 2,000 terms" {
  with_server(() => {
    firm = Firm()
    office = firm.office
    expect firm.add_figure("wide", cash_times(1500)).status() == 201
    expect office.get("/periods/{jan}/figures").json_at("figures.wide") == "-1500000.00"
    expect firm.ana.api.put("{office.path}/figures/wide/formula", cash_times(100)).status() == 200
    expect office.get("/periods/{jan}/figures").json_at("figures.wide") == "-1500000.00"

    // The books began with four terms.
    expect refusal(firm.add_figure("next", cash_times(497))) == "409 over_quota"
    expect firm.add_figure("next", cash_times(496)).status() == 201
  })
}
