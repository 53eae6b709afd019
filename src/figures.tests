import random
import time { Date }
import ./books { Account, Period }
import ./drawn { as_entries, draw_books, draw_transfers, period_count, worked_out }
import ./journal { Movements }

// Books with one account, which moves by these amounts on successive days. The third opens a year.
fn run(figures: [Figure], moves: [Amount]) -> List<Values> {
  var books = Books { accounts: [Account { code: "a", name: "A" }] }
  var ledger = Ledger { periods: [] }
  for at, moved in moves {
    day = Date.of(2026, 1, at + 1) else panic("that's a date")
    opens: List<Code> = if at == 2 { ["year"] } else { [] }
    books.add_period(Period { name: "p{at}", first_day: day, last_day: day, opens })
    ledger.periods.push(Movements { by_account: [moved] })
  }

  add(edit books, figures)
  Calculator(books).values(ledger, moves.size)
}

fn last_figure(figures: [Figure], moves: [Amount]) -> Text {
  run(figures, moves).map(values => "{values[values.size - 1]}").join(" ")
}

fn refusal(figures: [Figure], moves: [Amount] = []) -> Text {
  _ = run(figures, moves) catch e { return "{e.client_code()} {error.field_of(e)}" }
  "none"
}

fn term(kind: Source, of: Code, times: Factor = 1) -> Term { Term { kind, of, times } }
fn sum_of(name: Code, terms: [Term]) -> Figure { Figure { name, formula: Formula { terms } } }

fn floored(name: Code, terms: [Term], at_most: Code? = none) -> Figure {
  Figure { name, formula: Formula { terms, at_most, never_negative: true } }
}

test "a balance runs on, and a total for the year starts over" {
  expect last_figure([sum_of("b", [term(:balance, "a")])], [1, 2, 4, 8]) == "1.00 3.00 7.00 15.00"

  formula = Formula { terms: [term(:previous, "ytd"), term(:movement, "a")], restarts: "year" }
  expect last_figure([Figure { name: "ytd", opening: 100, formula }], [1, 2, 4, 8])
    == "101.00 103.00 4.00 12.00"
}

// In Brazil, earlier losses may offset at most 30% of a period's profit.
test "a tax loss carries forward, and is used a little at a time" {
  figures = [
    floored("profit", [term(:movement, "a", -1)]),
    floored("loss", [term(:movement, "a")]),
    floored("cap", [term(:figure, "profit", 0.3)]),
    floored("used", [term(:previous, "carried")], at_most: "cap"),
    floored("carried", [
      term(:previous, "carried"),
      term(:figure, "loss"),
      term(:figure, "used", -1),
    ]),
    floored("tax", [term(:figure, "profit", 0.15), term(:figure, "used", -0.15)]),
  ]

  expect last_figure(figures, [400, -1000, -1000, -1000]) == "0.00 105.00 135.00 150.00"
}

test "a figure is rounded once, with half a cent going away from zero" {
  half = term(:movement, "a", 0.5)
  expect last_figure([sum_of("f", [half])], [0.01, -0.01, 0.05]) == "0.01 -0.01 0.03"
  expect last_figure([sum_of("f", [half, half])], [0.01]) == "0.01"
  expect last_figure([sum_of("f", [term(:movement, "a", 0.499999)])], [0.01, -0.01]) == "0.00 0.00"
}

test "the largest amounts and factors are worked out to the cent" {
  largest: List<Amount> = [9_999_999_999_999.99, -9_999_999_999_999.99]
  offset = sum_of("f", [term(:movement, "a", 1000), term(:movement, "a", -999.999999)])
  expect last_figure([offset], largest) == "10000000.00 -10000000.00"
  expect last_figure([sum_of("f", [term(:movement, "a", 0.5)])], largest)
    == "5000000000000.00 -5000000000000.00"
  expect last_figure([sum_of("f", [term(:balance, "a")])], largest) == "9999999999999.99 0.00"
  expect refusal([sum_of("f", [term(:balance, "a")])], [largest[0], 0.01]) == "out_of_range p1/f"
}

test "a constant is added before the limits, of which zero wins" {
  limit = Figure { name: "limit", formula: Formula { terms: [term(:movement, "a")] } }
  formula = Formula { terms: [], plus: 5, at_most: "limit", never_negative: true }
  expect last_figure([limit, Figure { name: "f", formula }], [9, 3, -3]) == "5.00 3.00 0.00"
}

test "a formula can't name what's undefined, or go round in a circle" {
  expect refusal([sum_of("f", [term(each(Source.all), "x")])]) == "unknown_name x"
  expect refusal([sum_of("f", [term(:figure, "f")])]) == "not_earlier f"
  expect refusal([floored("f", [], at_most: "g"), sum_of("g", [])]) == "not_earlier g"
  expect refusal([sum_of("f", []), sum_of("f", [])]) == "taken f"
}

test "a figure that grows too large is named" {
  growing = sum_of("f", [term(:previous, "f", 1000), term(:movement, "a")])
  expect refusal([growing], [1_000_000, 0, 0, 0]) == "out_of_range p3/f"
}

test "any formulas agree with a plain model" (seed: u64) {
  var rng = random.new(seed)
  books = draw_books(edit rng)
  posted = draw_transfers(edit rng, 8)
  empty = Ledger { periods: List.filled(period_count, Movements {}) }
  values =
    Calculator(books).values(empty.plus(journal.postings(books, as_entries(posted))), period_count)
  expect values.map(period => period.map(it => it.units))
    == worked_out(books, posted).map(period => period.values())
}
