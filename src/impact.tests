import random
import ./drawn { Plain, amount, as_entries, draw_books, draw_transfers, period_count, said }
import ./journal { Movements }
import ./model { Head, Model, Move, expected, postings, standing_after }
import ./reports

fn judged(standing: Standing, draft: [Move], passes: [List<Move>]) -> List<Disturbance> {
  tried = outcomes(standing, postings(draft), passes.map(moves => postings(moves)))
  disturbances(standing.filings, tried)
}

// As in "feb/iva 2.00 [0]", which is a filing, its shift and the passes that affect it too.
fn summary(standing: Standing, draft: [Move], passes: [List<Move>] = []) -> Text {
  books = standing.books
  judged(standing, draft, passes)
    .map(it => {
      "{books.periods[it.id.period].name}/{books.reports[it.id.report].name} {it.shift} {it.combined_with}"
    })
    .join(", ")
}

fn credit(month: Int, head: Head, pesos: Int) -> Move {
  Move { month, debit: :cash, credit: head, pesos }
}

fn debit(month: Int, head: Head, pesos: Int) -> Move {
  Move { month, debit: head, credit: :cash, pesos }
}

test "a correction reaches later reports through what carries forward, and no further" {
  standing = standing_after([debit(0, :iva, 3), credit(2, :iva, 5)])
  expect summary(standing, [debit(0, :iva, 1)]) == "mar/iva 1.00 []"
  expect summary(standing, [credit(0, :sales, 1)]) == "jan/income 2.00 [], feb/income 2.00 []"
  expect summary(standing, [credit(0, :sales, 1), debit(0, :sales, 1)]) == ""
}

test "two corrections that a credit would absorb one at a time disturb a report together" {
  standing = standing_after([debit(2, :iva, 5)])
  expect summary(standing, [credit(2, :iva, 4)]) == ""
  expect summary(standing, [credit(2, :iva, 4)], [[credit(0, :sales, 1)], [credit(2, :iva, 3)]])
    == "mar/iva 2.00 [1]"
}

test "a pass in the opposite direction doesn't hide a combined effect" {
  passes: List<List<Move>> = [[credit(2, :iva, 4)], [debit(2, :iva, 5)]]
  expect summary(standing_after([]), [credit(2, :iva, 4)], passes) == "mar/iva 8.00 [0, 1]"
}

test "earlier corrections count until the report is amended, and so does undoing one" {
  standing = standing_after([], since: [credit(2, :iva, 5)])
  expect summary(standing, [credit(2, :iva, 1)]) == "mar/iva 6.00 []"
  expect summary(standing, [debit(2, :iva, 5)]) == "mar/iva 5.00 []"
}

type Few = List<Move> where it.size <= 3
type Passes = List<Few> where it.size <= 4

test "a draft's disturbances agree with a plain model" (
  filed: Few,
  since: Few,
  draft: Few,
  passes: Passes,
) {
  plain = Model { posted: filed + since, filed: expected(filed), open: passes }
  wanted = plain.shifts(draft).map((key, pesos) => (key.0, key.1, Money(pesos)))
  found = judged(standing_after(filed, since), draft, passes)
  expect found.map(it => (Int(it.id.period), Int(it.id.report), it.shift)) == wanted
}

test "the flagged reports agree with a plain model" (filed: List<Move>, since: Few) {
  standing = standing_after(filed, since)
  now = Calculator(standing.books).values(standing.ledger, 3)
  wanted =
    expected(filed).keys().filter(key => expected(filed)[key] != expected(filed + since)[key])
  expect reports.flagged(standing.filings, now).map(it => (Int(it.id.period), Int(it.id.report)))
    == wanted
}

// Each report was filed from the books, and then more was posted.
fn draw_standing(edit rng: random.Rng) -> (Plain, Standing) {
  books = draw_books(edit rng)
  var plain = Plain { books, posted: draw_transfers(edit rng, 6) }, filings = List<Filing>()
  for period in 0..period_count {
    for report, defined in books.reports {
      id = FilingId { period, report }
      plain.filed[id] = said(books, plain.after([]), id)
      sent = Map.of(defined.figures, name => (Text(name), amount(plain.after([])[period][name])))
      filings.push(Filing { id, figures: reports.filed_figures(books, defined, sent) })
    }
  }

  if rng.below(2) == 0 { plain.posted += draw_transfers(edit rng, 2) }
  empty = Ledger { periods: List.filled(period_count, Movements {}) }
  ledger = empty.plus(journal.postings(books, as_entries(plain.posted)))
  (plain, Standing { books, ledger, filings })
}

test "under any formulas, a draft's disturbances with open passes agree with a plain model" (
  seed: u64,
) {
  var rng = random.new(seed), passes = List<List<drawn.Transfer>>()
  (plain, standing) = draw_standing(edit rng)
  draft = draw_transfers(edit rng, 3)
  for _ in 0..rng.below(max_open_passes + 1) { passes.push(draw_transfers(edit rng, 2)) }

  books = standing.books
  left = passes.map(it => Pass(as_entries(it), Moment.epoch()).remaining(books))
  tried = outcomes(standing, journal.postings(books, as_entries(draft)), left)
  found = disturbances(standing.filings, tried)
  expect Map.of(found, it => (it.id, it.shift.units)) == plain.shifts(draft, passes)
}
