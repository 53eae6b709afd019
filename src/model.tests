// A small client's books, and a plain model of its figures that shares no code with the service.
// The client has three closed months, each with an IVA report and an income report.
import time { Date }
import ./books { Account, Books, Code, Period }
import ./figures { Factor, Figure, Formula, Source, Term }
import ./impact { Standing }
import ./journal { Entry, Ledger, Line, Movements, Posting }
import ./money { Amount, Money, Positive }
import ./reports { ApprovalRule, FiledFigure, Filing, FilingId, Report }

pub type Head = cash | iva | sales
pub type Month = Int where 0 <= it <= 2
pub type Pesos = Int where 1 <= it <= 5

// An entry of two lines.
pub data Move { month: Month, debit: Head, credit: Head, pesos: Pesos }

// What each report should say after these moves. The key is the month and the report's position.
pub fn expected(moves: [Move]) -> Map<(Int, Int), List<Int>> {
  var said = Map<(Int, Int), List<Int>>(), credit = 0, profit = 0
  for month in 0..3 {
    owed = credited(moves, month, :iva) - credit
    credit = max(-owed, 0)
    profit = credited(moves, month, :sales) + if month == 2 { 0 } else { profit }
    said[(month, 0)] = [max(owed, 0)]
    said[(month, 1)] = [profit, max(profit, 0) * 2]
  }

  said
}

fn credited(moves: [Move], month: Int, head: Head) -> Int {
  in_month = moves.filter(move => move.month == month)
  in_month.sum(move => if move.credit == head { Int(move.pesos) } else { 0 })
    - in_month.sum(move => if move.debit == head { Int(move.pesos) } else { 0 })
}

pub fn day(month: Int, of_month: Int) -> Date {
  Date.of(2026, month + 1, of_month) else panic("that's a date")
}

fn figure(
  name: Code,
  terms: [Term],
  never_negative: Bool = true,
  restarts: Code? = none,
) -> Figure {
  Figure { name, formula: Formula { terms, never_negative, restarts } }
}

fn term(kind: Source, of: Code, times: Factor) -> Term { Term { kind, of, times } }

pub fn small_books() -> Books {
  Books {
    accounts: Head.all.map(head => Account { code: head.name, name: head.name }),
    periods: [
      Period { name: "jan", first_day: day(0, 1), last_day: day(0, 31) },
      Period { name: "feb", first_day: day(1, 1), last_day: day(1, 28) },
      Period { name: "mar", first_day: day(2, 1), last_day: day(2, 31), opens: ["year"] },
    ],
    closed: 3,
    figures: [
      figure("due", [term(:movement, "iva", -1), term(:previous, "credit", -1)]),
      figure("credit", [term(:movement, "iva", 1), term(:previous, "credit", 1)]),
      figure("profit", [term(:movement, "sales", -1), term(:previous, "profit", 1)], false, "year"),
      figure("tax", [term(:figure, "profit", 2)]),
    ],
    reports: [
      Report {
        name: "iva",
        figures: ["due"],
        approvals: [ApprovalRule { role: :tax_officer, from: 0 }],
      },
      Report {
        name: "income",
        figures: ["profit", "tax"],
        approvals: [ApprovalRule { role: :director, from: 8 }],
      },
    ],
  }
}

pub fn entries(moves: [Move]) -> List<Entry> {
  moves.map(move => {
    amount = Positive(Money(move.pesos))
    lines: List<Line> = [
      Line { account: move.debit.name, side: :debit, amount },
      Line { account: move.credit.name, side: :credit, amount },
    ]

    Entry { date: day(move.month, 15), memo: "A move", lines }
  })
}

pub fn postings(moves: [Move]) -> List<Posting> { journal.postings(small_books(), entries(moves)) }

// Every report was filed after the moves in `filed`, and those in `since` were posted later.
pub fn standing_after(filed: [Move], since: [Move] = []) -> Standing {
  var ledger = Ledger { periods: List.filled(3, Movements {}) }, filings = List<Filing>()
  ledger.post(postings(filed + since))
  for (period, report), values in expected(filed) {
    figures = List.filled_by(values.size, at => {
      FiledFigure { figure: 2 * report + at, value: Amount(Money(values[at])) }
    })

    filings.push(Filing { id: FilingId { period, report }, figures })
  }

  Standing { books: small_books(), ledger, filings }
}

// The state of a run of corrections. `open` has what's left of each open pass's draft.
pub data Model {
  posted: List<Move>,
  filed: Map<(Int, Int), List<Int>>,
  open: List<List<Move>> = [],
}

pub fn Model.flagged(self) -> List<(Int, Int)> {
  @filed.keys().filter(key => @filed[key] != expected(@posted)[key])
}

// How far each report that the draft could disturb might go, whichever open passes are used.
pub fn Model.shifts(self, draft: [Move]) -> Map<(Int, Int), Int> {
  var worlds: List<List<Move>> = [@posted], shifts = Map<(Int, Int), Int>()
  for pass in @open { worlds += worlds.map(world => world + pass) }
  for key, as_filed in @filed {
    if worlds.all(world => expected(world)[key] == expected(world + draft)[key]) { continue }
    shifts[key] = 0
    for world in worlds {
      after = expected(world + draft)[key]
      shifts[key] = max(shifts[key], max(gap(after, as_filed), gap(after, expected(@posted)[key])))
    }
  }

  shifts
}

pub fn gap(one: [Int], other: [Int]) -> Int {
  List.filled_by(one.size, at => (one[at] - other[at]).abs()).max()
    else panic("a report has figures")
}
