// Books whose formulas are drawn at random, and a plain model of any such books. The model is
// written from README.md and NOTES.md, and calls none of the service's functions.
import random { Rng }
import ./books { Account, Books, Code, Period }
import ./clients { Role }
import ./figures { Factor, Figure, Formula, Revision, Source, Term }
import ./journal { Entry, Line }
import ./model { day }
import ./money { Amount, Money, Positive, Threshold }
import ./reports { ApprovalRule, FilingId, Report }

pub const period_count = 4
const accounts: List<Code> = ["a", "b", "c"]
const names: List<Code> = ["f", "g", "h", "i"]
const factors: List<Factor> = [1, 1, -1, -1, 2, 0.5, -0.5, 0.16, -0.333333]

pub fn pick<T: Copy>(edit rng: Rng, choices: [T]) -> T { choices[rng.below(choices.size)] }
pub fn one_in(edit rng: Rng, n: Size) -> Bool { rng.below(n) == 0 }
pub fn amount(cents: Int) -> Amount { Amount(Money.units(cents)) }

// Amounts are a few cents, so that ties, roundings and limits are often met.
fn few_cents(edit rng: Rng) -> Amount { amount(Int(rng.below(21)) - 10) }

fn draw_term(edit rng: Rng, own: Size) -> Term {
  kind = pick(edit rng, Source.all.filter(source => own > 0 or source is not :figure))
  of = match kind {
    :movement | :balance => pick(edit rng, accounts)
    :figure => pick(edit rng, names[..own])
    :previous => pick(edit rng, names)
  }

  Term { kind, of, times: pick(edit rng, factors) }
}

// A formula for the figure at the position `own`.
pub fn draw_formula(edit rng: Rng, own: Size) -> Formula {
  var formula = Formula { terms: [], never_negative: one_in(edit rng, 3) }
  for _ in 0..=rng.below(3) { formula.terms.push(draw_term(edit rng, own)) }
  if one_in(edit rng, 3) { formula.plus = few_cents(edit rng) }
  if own > 0 and one_in(edit rng, 4) { formula.at_most = pick(edit rng, names[..own]) }
  if one_in(edit rng, 3) {
    formula.restarts = if one_in(edit rng, 2) { "year" } else { "quarter" }
  }

  formula
}

fn draw_report(edit rng: Rng, name: Code) -> Report {
  var shuffled = copy names, approvals = List<ApprovalRule>()
  rng.shuffle(edit shuffled)
  for role in [Role.tax_officer, :director] {
    if one_in(edit rng, 4) { continue }
    approvals.push(ApprovalRule { role, from: Threshold(Money.units(rng.below(16))) })
  }

  Report { name, figures: copy shuffled[..1 + rng.below(2)], approvals }
}

// The first `closed` periods are closed, and a formula may have been revised in any of them.
pub fn draw_books(edit rng: Rng, closed: Size = period_count) -> Books {
  var books = Books { accounts: accounts.map(code => Account { code, name: code }), closed }
  for at in 0..period_count {
    var opens = List<Code>()
    if one_in(edit rng, 3) { opens.push("quarter") }
    if one_in(edit rng, 4) { opens.push("year") }
    last_day = day(at + 1, 1).plus_days(-1) else panic("that's a date")
    books.periods.push(Period { name: "p{at}", first_day: day(at, 1), last_day, opens })
  }

  for own, name in names {
    var figure = Figure { name, opening: few_cents(edit rng), formula: draw_formula(edit rng, own) }
    for from in 0..closed {
      if one_in(edit rng, 6) {
        figure.revisions.push(Revision { from, formula: draw_formula(edit rng, own) })
      }
    }

    books.figures.push(figure)
  }

  books.reports = [draw_report(edit rng, "r"), draw_report(edit rng, "s")]
  books
}

// An entry of two lines.
pub data Transfer { period: Size, debit: Code, credit: Code, cents: Int }

// One to `most` transfers, in the first `periods` periods.
pub fn draw_transfers(edit rng: Rng, most: Size, periods: Size = period_count) -> List<Transfer> {
  var transfers = List<Transfer>()
  for _ in 0..=rng.below(most) {
    (period, debit, cents) = (rng.below(periods), pick(edit rng, accounts), 1 + rng.below(12))
    credit = pick(edit rng, accounts.filter(code => code != debit))
    transfers.push(Transfer { period, debit, credit, cents })
  }

  transfers
}

pub fn as_entries(transfers: [Transfer]) -> List<Entry> {
  transfers.map(it => {
    moved = Positive(Money.units(it.cents))
    lines: List<Line> = [
      Line { account: it.debit, side: :debit, amount: moved },
      Line { account: it.credit, side: :credit, amount: moved },
    ]

    Entry { date: day(it.period, 1), memo: "A transfer", lines }
  })
}

pub fn moved(transfers: [Transfer], account: Str, from: Int, through: Int) -> Int {
  transfers.sum(it => {
    if it.period < from or it.period > through { return 0 }
    if it.debit == account { it.cents } else if it.credit == account { -it.cents } else { 0 }
  })
}

// Each figure's cents in each period, by its name.
pub type Sheet = List<Map<Text, Int>>

pub fn worked_out(books: Books, transfers: [Transfer]) -> Sheet {
  var sheet: Sheet = [], previous = Map.of(books.figures, it => (Text(it.name), it.opening.units))
  for at, period in books.periods {
    var now = Map<Text, Int>()
    for figure in books.figures {
      formula = figure.revisions.last_where(it => it.from <= at)?.formula else figure.formula
      restarts = period.opens.any(cycle => formula.restarts == some(cycle))
      millionths = formula.plus.units * 1_000_000 + formula.terms.sum(
        term => term.times.units * match term.kind {
          :movement => moved(transfers, term.of, at, at)
          :balance => moved(transfers, term.of, 0, at)
          :figure => now[term.of]
          :previous => if restarts { 0 } else { previous[term.of] }
        }
      )

      var cents = millionths.sign() * ((millionths.abs() + 500_000) / 1_000_000)
      if formula.at_most is some(limit) and cents > now[limit] { cents = now[limit] }
      if formula.never_negative and cents < 0 { cents = 0 }
      now[figure.name] = cents
    }

    sheet.push(now)
    previous = now
  }

  sheet
}

// What a report would say, in the order of its figures.
pub fn said(books: Books, sheet: Sheet, id: FilingId) -> List<Int> {
  books.reports[id.report].figures.map(name => sheet[id.period][name])
}

// What has been posted and filed.
pub data Plain { books: Books, posted: List<Transfer>, filed: Map<FilingId, List<Int>> = Map() }

pub fn Plain.after(self, transfers: [Transfer]) -> Sheet { worked_out(@books, @posted + transfers) }

// How far each report that the draft could disturb might go, whichever of the passes are used.
pub fn Plain.shifts(self, draft: [Transfer], passes: [List<Transfer>]) -> Map<FilingId, Int> {
  var worlds: List<List<Transfer>> = [[]], shifts = Map<FilingId, Int>()
  for pass in passes { worlds += worlds.map(world => world + pass) }
  sheets = worlds.map(world => (@after(world), @after(world + draft)))
  for id, as_filed in @filed {
    pairs = sheets.map(it => (said(@books, it.0, id), said(@books, it.1, id)))
    if pairs.all(it => it.0 == it.1) { continue }
    shifts[id] = 0
    for (_, after) in pairs {
      shifts[id] = max(shifts[id], max(model.gap(after, as_filed), model.gap(after, pairs[0].0)))
    }
  }

  shifts
}
