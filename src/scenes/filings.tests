// Scenes about reports, filing them, and flagging those that need amending.
import server/scenarios
import ./firm { Firm, feb, jan }
import ./office { Office, entry, open_office, refusal, with_server }

with scenarios

test "a report is flagged while what was filed differs from the books" {
  with_server(() => {
    office = open_office("ann")
    expect office.post(entry("2025-11-10", "cash", "sales", "100")).status() == 201
    expect refusal(office.file("nov", "income", `{"profit":100}`)) == "409 period_open"
    expect office.close("nov").status() == 200
    for values in ["\{}", `{"iva_due":100}`, `{"profit":100,"iva_due":0}`] {
      expect refusal(office.file("nov", "income", values)) == "422 wrong_figures"
    }

    expect office.file("nov", "iva", `{"iva_due":0}`).json_at("needs_amending") == "false"
    expect office.file("nov", "income", `{"profit":99.99}`).json_at("needs_amending") == "true"
    expect office.get("/amendments").json_at("to_amend")
      == `[{"report":"income","period":"nov","differences":[{"figure":"profit","filed":99.99,"now":100.00}],"corrections":[]}]`

    expect office.file("nov", "income", `{"profit":100}`).status() == 201
    expect office.flagged() == ""
    history = office.get("/periods/nov/filings")
    expect history.json_at("filings.1.versions.0.figures") == `{"profit":99.99}`
    expect history.int_at("filings.1.versions.1.number") == 2
  })
}

test "a report has different figures, all of them defined" {
  with_server(() => {
    office = open_office("ann")
    report = `{"name":"new","figures":FIGURES,"approvals":[]}`
    for (figures, status) in [("[]", 400), (`["profit","profit"]`, 400), (`["gold"]`, 422)] {
      reply = office.owner.api.post("{office.path}/reports", report.replace("FIGURES", figures))
      expect reply.status() == status
    }
  })
}

test "a filing may be amended 100 times" {
  with_server(() => {
    firm = Firm()
    office = Office { ..firm.office, tax_officer: firm.ana }
    for _ in 0..100 { expect office.file(jan, "iva", `{"due":0}`).status() == 201 }
    expect office.get("/periods/{jan}/filings").int_at("filings.0.versions.size") == 101
    expect refusal(office.file(jan, "iva", `{"due":0}`)) == "409 over_quota"
    expect office.file(feb, "iva", `{"due":0}`).status() == 201
  })
}
