// Scenes about the balances that a draft's impact shows.
import random
import server/scenarios { Reply }
import /src/drawn { Transfer, as_entries, draw_transfers, period_count }
import /src/impact { Standing }
import /src/journal { Movements }
import /src/scenes/firm { Firm, sale }
import /src/scenes/office { entry, with_server }

with scenarios

// Each is a period, an account, and its `now`, `after`, `lowest` and `highest`.
fn balances(impact: Reply) -> List<Text> {
  var rows = List<Text>()
  for period in 0..impact.int_at("periods.size") {
    for at in 0..impact.int_at("periods.{period}.balances.size") {
      path = "periods.{period}.balances.{at}"
      amounts = ["now", "after", "lowest", "highest"].map(it => impact.json_at("{path}.{it}"))
      names = "{impact.text_at("periods.{period}.period")} {impact.text_at("{path}.name")}"
      rows.push("{names} {amounts.join(" ").replace(".00", "")}")
    }
  }

  rows
}

test "an impact shows how far half of a draft can move balances that the whole leaves alone" {
  with_server(() => {
    firm = Firm()
    draft = [
      entry("2026-01-20", "bank", "cash", "1000000"),
      entry("2026-01-21", "cash", "bank", "1000000"),
    ]
    id = firm.office.submit(draft).text_at("id")
    impact = firm.office.impact(id)
    expect impact.json_at("reports") == "[]" and impact.json_at("approvers") == `["controller"]`
    expect balances(impact) == [
      "2026-01 cash -1000 -1000 -1001000 999000",
      "2026-01 bank 0 0 -1000000 1000000",
      "2026-02 cash -700 -700 -1000700 999300",
      "2026-02 bank 0 0 -1000000 1000000",
    ]

    for period in 0..2 { expect impact.json_at("periods.{period}.figures") == "[]" }
    expect firm.office.approve(firm.ana, id).status() == 200
    expect firm.office.issue(id).status() == 201
    expect firm.office.correct(id, draft[..1]).status() == 201
  })
}

test "an impact lists each account from the period of its earliest line on" {
  with_server(() => {
    office = Firm().office
    draft = [sale(900), entry("2026-02-20", "bank", "cash", "100")]
    impact = office.impact(office.submit(each(draft, draft.reversed())).text_at("id"))
    expect balances(impact) == [
      "2026-01 cash -1000 -100 -1000 -100",
      "2026-01 iva 1000 100 100 1000",
      "2026-02 cash -700 100 -800 200",
      "2026-02 iva 700 -200 -200 700",
      "2026-02 bank 0 100 0 100",
    ]

    expect impact.json_at("periods.0.figures") == `[{"name":"credit","now":1000.00,"after":100.00}]`
  })
}

test "the parts of a draft take each balance just as low and as high as its impact shows" (
  seed: u64,
) {
  var rng = random.new(seed)
  books = drawn.draw_books(edit rng)
  (posted, draft) = (draw_transfers(edit rng, 6), draw_transfers(edit rng, 5))
  empty = Ledger { periods: List.filled(period_count, Movements {}) }
  ledger = empty.plus(journal.postings(books, as_entries(posted)))
  facts = Facts {
    standing: Standing { books, ledger, filings: [] },
    draft: journal.postings(books, as_entries(draft)),
    passes: [],
    open_ids: [],
  }

  seen = period_changes(facts, ledger)
  var parts: List<List<Transfer>> = [[]]
  for transfer in draft { parts += parts.map(part => part + [transfer]) }
  for at, period in books.periods {
    listed = seen.filter(it => it.period == period.name).flat_map(it => it.balances)
    for account in books.accounts {
      reached = parts.map(part => drawn.moved(posted + part, account.code, 0, at))
      if listed.first_where(it => it.name == account.code) is some(it) {
        expect reached.any(cents => cents != it.now.units) and it.now.units == reached[0]
        expect (it.lowest.units, it.highest.units)
          == (reached.sorted()[0], reached.sorted()[reached.size - 1])
      } else {
        expect reached.all(cents => cents == reached[0])
      }
    }
  }
}
