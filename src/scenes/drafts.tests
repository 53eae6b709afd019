// Scenes about submitting a draft, and about what its impact shows.
import server/scenarios { Reply }
import ./firm { Firm, firm_in_march, sale, transfer }
import ./office { entry, filings_in, office_after_filing, refusal, with_server }

with scenarios

test "a draft is traced through later periods, and changes nothing" {
  with_server(() => {
    office = office_after_filing("ann")
    submitted = office.submit([entry("2025-11-20", "cash", "iva_charged", "900")])
    expect submitted.json_at("waiting_for") == `["controller","tax_officer"]`

    // November's credit absorbs it, but then runs out in December.
    impact = office.impact(submitted.text_at("id"))
    expect filings_in(impact, "reports") == "dec/iva"
    expect impact.json_at("reports.0.shift") == "200.00"
    expect impact.json_at("reports.0.figures.0.after") == "200.00"
    expect impact.json_at("periods.0.figures.1")
      == `{"name":"iva_credit","now":1000.00,"after":100.00}`
    expect impact.text_at("periods.3.period") == "feb"
    expect impact.json_at("periods.3.balances.0")
      == `{"name":"cash","now":99300.00,"after":100200.00,"lowest":99300.00,"highest":100200.00}`

    expect office.flagged() == ""
    expect office.get("/corrections").int_at("corrections.size") == 1
  })
}

test "a draft is only for closed periods" {
  with_server(() => {
    office = office_after_filing("ann")
    mixed = [entry("2026-01-31", "rent", "cash", "1"), entry("2026-02-01", "rent", "cash", "1")]
    expect refusal(office.submit(mixed)) == "409 period_open"
    expect office.submit([]).status() == 400
  })
}

// Each is a period, an account, and its `now`, `after`, `lowest` and `highest`.
fn balances(impact: Reply) -> List<Text> {
  var rows = List<Text>()
  for period in 0..impact.int_at("periods.size") {
    for at in 0..impact.int_at("periods.{period}.balances.size") {
      path = "periods.{period}.balances.{at}"
      amounts = ["now", "after", "lowest", "highest"].map(it => impact.json_at("{path}.{it}"))
      names = "{impact.text_at("periods.{period}.period")} {impact.text_at("{path}.name")}"
      rows.push("{names} {amounts.join(" ").replace(".00", "")}")
    }
  }

  rows
}

test "an impact shows how far half of a draft can move balances that the whole leaves alone" {
  with_server(() => {
    firm = Firm()
    draft = [
      entry("2026-01-20", "bank", "cash", "1000000"),
      entry("2026-01-21", "cash", "bank", "1000000"),
    ]
    id = firm.office.submit(draft).text_at("id")
    impact = firm.office.impact(id)
    expect impact.json_at("reports") == "[]" and impact.json_at("approvers") == `["controller"]`
    expect balances(impact) == [
      "2026-01 cash -1000 -1000 -1001000 999000",
      "2026-01 bank 0 0 -1000000 1000000",
      "2026-02 cash -700 -700 -1000700 999300",
      "2026-02 bank 0 0 -1000000 1000000",
    ]

    for period in 0..2 { expect impact.json_at("periods.{period}.figures") == "[]" }
    expect firm.office.approve(firm.ana, id).status() == 200
    expect firm.office.issue(id).status() == 201
    expect firm.office.correct(id, draft[..1]).status() == 201
  })
}

test "an impact lists each account from the period of its earliest line on" {
  with_server(() => {
    office = Firm().office
    draft = [sale(900), entry("2026-02-20", "bank", "cash", "100")]
    impact = office.impact(office.submit(each(draft, draft.reversed())).text_at("id"))
    expect balances(impact) == [
      "2026-01 cash -1000 -100 -1000 -100",
      "2026-01 iva 1000 100 100 1000",
      "2026-02 cash -700 100 -800 200",
      "2026-02 iva 700 -200 -200 700",
      "2026-02 bank 0 100 0 100",
    ]

    expect impact.json_at("periods.0.figures") == `[{"name":"credit","now":1000.00,"after":100.00}]`
  })
}

test "corrections are listed in pages, newest first" {
  with_server(() => {
    firm = Firm()
    (office, ids) = (firm.office, [firm.draft(), firm.draft(), firm.draft()])
    first = office.get("/corrections?limit=2")
    expect first.int_at("corrections.size") == 2
    expect first.text_at("corrections.0.id") == ids[2]
      and first.text_at("corrections.1.id") == ids[1]

    last = office.get("/corrections?limit=2&from={first.text_at("next")}")
    expect last.int_at("corrections.size") == 1 and last.text_at("corrections.0.id") == ids[0]
    expect not last.body.contains("\"next\"")
    for limit in [0, 201] {
      expect office.get("/corrections?limit={limit}").status() == 400
    }
  })
}

test "an impact has each report's own approvers, and all of them together" {
  with_server(() => {
    office = Firm().office
    (two, three) = (`["controller","tax_officer"]`, `["controller","tax_officer","director"]`)
    for (pesos, shift, approvers) in [(11_000, "10000.00", three), (10_900, "9900.00", two)] {
      impact = office.impact(office.submit([sale(pesos)]).text_at("id"))
      expect filings_in(impact, "reports") == "2026-01/iva 2026-02/iva"
      expect impact.json_at("reports.0.shift") == shift
      expect impact.json_at("reports.0.approvers") == approvers
      expect impact.json_at("reports.1.shift") == "300.00"
      expect impact.json_at("reports.1.approvers") == two
      expect impact.json_at("approvers") == approvers
    }
  })
}

test "a figure that's too large in an open period blocks an impact, until that's mended" {
  with_server(() => {
    office = firm_in_march().office
    expect office.post(entry("2026-03-10", "iva", "cash", "9999999999999.99")).status() == 201
    submitted = office.submit([transfer()])
    expect submitted.status() == 201
    id = submitted.text_at("id")
    blocked = office.impact(id)
    expect refusal(blocked) == "422 out_of_range" and blocked.text_at("field") == "2026-03/credit"

    expect office.post(entry("2026-03-10", "cash", "iva", "9999999999999.99")).status() == 201
    expect office.impact(id).status() == 200
  })
}
