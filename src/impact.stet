// Works out beforehand which filed reports a draft would disturb, and by how much.
//
// Figures aren't linear: a credit can absorb either of two corrections but not both. And an open
// pass may never be used, so two that cancel out can't be relied on to. A draft is therefore tried
// with every combination of the open passes, by working out all of the figures again.
import ./books { Books }
import ./figures { Calculator, Values }
import ./journal { Entry, Ledger, Posting, cents_posted }
import ./money { Money }
import ./passes { Pass }
import ./reports { FiledFigure, Filing, FilingId }

// Each one doubles the work of judging a draft.
pub const max_open_passes = 6

// What a client's books and filings are now. `ledger` has just the closed periods, since no other
// can reach a filed report. `filings` is in the order of their periods, and then of their reports.
pub data Standing { books: Books, ledger: Ledger, filings: List<Filing> }

pub fn Standing.filing(self, id: FilingId) -> read Filing {
  @filings[@filings.partition_point(it => (it.id.period, it.id.report) < (id.period, id.report))]
}

spec fn Standing.has_figures(self, ledger: Ledger, figures: [Values]) -> Bool {
  Calculator(@books) returns calculator
    and calculator.values(ledger, @books.closed) returns values
    and values == figures
}

// The closed periods' figures once some of the open passes are used up, before and after the draft.
pub data Outcome { before: List<Values>, after: List<Values> }

// Whether the outcome has the figures of the books with `used` posted, and then with the draft too.
pub spec fn Outcome.is_of(self, standing: Standing, used: [Posting], draft: [Posting]) -> Bool {
  standing.ledger.plus(used) returns earlier
    and earlier.plus(draft) returns later
    and standing.has_figures(earlier, @before)
    and standing.has_figures(later, @after)
}

pub spec fn is_used(combination: Int, pass: Size) -> Bool { (combination >> pass) % 2 == 1 }

// However the passes are divided into used and unused, that's one of the combinations.
pub proof fn every_choice_is_a_combination(choice: [Bool]) {
  require choice.size <= max_open_passes
  claim any combination in 0..(1 << choice.size) {
    every pass, is_chosen in choice { is_used(combination, pass) == is_chosen }
  }

  // The combination is the number that has the choices as its bits.
  n = bit(choice, 0)
    + 2 * bit(choice, 1)
    + 4 * bit(choice, 2)
    + 8 * bit(choice, 3)
    + 16 * bit(choice, 4)
    + 32 * bit(choice, 5)
  prove every pass, is_chosen in choice { is_used(n, pass) == is_chosen }
}

spec fn bit(choice: [Bool], at: Int) -> Int {
  if choice.get(at) == some(true) { 1 } else { 0 }
}

// `passes` has what each open pass may still post. Outcome n uses the passes whose bits are set in
// n, so the first is today's books and the draft alone, and the last has everything.
pub fn outcomes(standing: Standing, draft: [Posting], passes: [List<Posting>]) -> List<Outcome> {
  require passes.size <= max_open_passes
  claim if succeeds { result.size == 1 << passes.size }
  claim if succeeds {
    every combination, outcome in result {
      outcome.is_of(standing, combined(passes, combination), draft)
    }
  }

  calculator = Calculator(standing.books)
  var found = List<Outcome>()
  for combination in 0..(1 << passes.size) {
    invariant found.size == combination
    invariant every at, outcome in found { outcome.is_of(standing, combined(passes, at), draft) }

    ledger = standing.ledger.plus(combined(passes, combination))
    before = calculator.values(ledger, standing.books.closed)
    found.push(Outcome {
      before,
      after: calculator.values(ledger.plus(draft), standing.books.closed),
    })
  }

  found
}

fn combined(passes: [List<Posting>], combination: Size) -> List<Posting> {
  require passes.size <= max_open_passes
  claim every period: Size {
    every account: Size {
      cents_posted(result, period, account)
        == range_list(0, passes.size).sum(pass => if is_used(combination, pass) {
          cents_posted(passes[pass], period, account)
        } else {
          0
        })
    }
  }

  var used = List<Posting>()
  for pass, postings in passes {
    invariant every period: Size {
      every account: Size {
        cents_posted(used, period, account)
          == range_list(0, pass).sum(at => if is_used(combination, at) {
            cents_posted(passes[at], period, account)
          } else {
            0
          })
      }
    }

    if (combination >> pass) % 2 == 1 { used.extend(postings) }
  }

  used
}

// `combined_with` has the positions of the open passes that affect this filing too.
pub data Disturbance { id: FilingId, shift: Money, combined_with: List<Size> }

pub fn disturbances(filings: [Filing], tried: [Outcome]) -> List<Disturbance> {
  claim every filing in filings {
    if is_disturbed(filing, tried) {
      any found in result {
        found.id == filing.id and found.shift == shift(filing, tried)
      }
    }
  }

  claim every found in result {
    any filing in filings {
      found.id == filing.id
        and is_disturbed(filing, tried)
        and found.shift == shift(filing, tried)
        and found.combined_with == passes_affecting(filing, tried)
    }
  }

  filings.filter(filing => is_disturbed(filing, tried)).map(filing => {
    Disturbance {
      id: filing.id,
      shift: shift(filing, tried),
      combined_with: passes_affecting(filing, tried),
    }
  })
}

pub fn is_disturbed(filing: Filing, tried: [Outcome]) -> Bool {
  claim result == any outcome in tried {
    any filed in filing.figures {
      cents(outcome.before, filing.id, filed.figure)
        != cents(outcome.after, filing.id, filed.figure)
    }
  }

  tried.any(outcome => tells_apart(filing, outcome.before, outcome.after))
}

pub spec fn cents(periods: [Values], id: FilingId, figure: Size) -> Int {
  values = periods.get(id.period) else return 0
  value = values.get(figure) else return 0
  value.units
}

pub spec fn cents_off(periods: [Values], id: FilingId, filed: FiledFigure) -> Int {
  (cents(periods, id, filed.figure) - filed.value.units).abs()
}

pub spec fn cents_apart(one: [Values], other: [Values], id: FilingId, figure: Size) -> Int {
  (cents(one, id, figure) - cents(other, id, figure)).abs()
}

pub fn tells_apart(filing: Filing, one: [Values], other: [Values]) -> Bool {
  period = filing.id.period
  filing.figures.any(filed => one[period][filed.figure] != other[period][filed.figure])
}

// The furthest that one of the filing's figures could end up from what was filed, or from what it
// is today. The first makes small corrections add up, and the second makes undoing a large one as
// serious as making it was.
fn shift(filing: Filing, tried: [Outcome]) -> Money {
  claim every outcome in tried {
    every filed in filing.figures {
      (cents(outcome.after, filing.id, filed.figure) - filed.value.units).abs() <= result.units
    }
  }

  claim every outcome in tried {
    every filed in filing.figures {
      today = cents(tried[0].before, filing.id, filed.figure)
      (cents(outcome.after, filing.id, filed.figure) - today).abs() <= result.units
    }
  }

  // It isn't overstated either, since it's also the room that the pass is given.
  claim result == 0 or any outcome in tried {
    any filed in filing.figures {
      after = cents(outcome.after, filing.id, filed.figure)
      result.units == (after - filed.value.units).abs()
        or result.units == (after - cents(tried[0].before, filing.id, filed.figure)).abs()
    }
  }

  var furthest: Money = 0
  for outcome in tried {
    after = outcome.after[filing.id.period]
    today = tried[0].before[filing.id.period]
    for filed in filing.figures {
      furthest = max(furthest, (after[filed.figure] - filed.value).abs())
      furthest = max(furthest, (after[filed.figure] - today[filed.figure]).abs())
    }
  }

  furthest
}

// Whether using the pass changes one of the filing's figures, with the draft and some of the
// others.
spec fn affects(pass: Size, filing: Filing, tried: [Outcome]) -> Bool {
  any combination, outcome in tried {
    is_used(combination, pass)
      and tried.get(combination - (1 << pass)) is some(without)
      and any filed in filing.figures {
        cents(outcome.after, filing.id, filed.figure)
          != cents(without.after, filing.id, filed.figure)
      }
  }
}

fn passes_affecting(filing: Filing, tried: [Outcome]) -> List<Size> {
  claim every pass in 0..max_open_passes { result.has(pass) == affects(pass, filing, tried) }

  var found = List<Size>()
  for pass in 0..max_open_passes {
    for with_pass, outcome in tried {
      if (with_pass >> pass) % 2 == 0 { continue }
      if tells_apart(filing, outcome.after, tried[with_pass - (1 << pass)].after) {
        found.push(pass)
        break
      }
    }
  }

  found
}

// How far the filing's furthest figure is from what was filed.
pub fn distance(filing: Filing, periods: [Values]) -> Money {
  claim every filed in filing.figures { cents_off(periods, filing.id, filed) <= result.units }
  claim result == 0
    or any filed in filing.figures { cents_off(periods, filing.id, filed) == result.units }

  var furthest: Money = 0
  for filed in filing.figures {
    furthest = max(furthest, (periods[filing.id.period][filed.figure] - filed.value).abs())
  }

  furthest
}

// The largest difference in one of the filing's figures between two sets of books.
pub fn gap(filing: Filing, one: [Values], other: [Values]) -> Money {
  claim every filed in filing.figures {
    cents_apart(one, other, filing.id, filed.figure) <= result.units
  }

  claim result == 0 or any filed in filing.figures {
    cents_apart(one, other, filing.id, filed.figure) == result.units
  }

  period = filing.id.period
  var largest: Money = 0
  for filed in filing.figures {
    largest = max(largest, (one[period][filed.figure] - other[period][filed.figure]).abs())
  }

  largest
}

// The closed periods' figures today, after some entries, with none of their pass posted, and with
// all of it.
pub data PostingFigures {
  before: List<Values>,
  after: List<Values>,
  unused: List<Values>,
  used_up: List<Values>,
}

pub fn posting_figures(standing: Standing, entries: [Entry], pass: Pass) -> PostingFigures {
  claim if succeeds {
    journal.postings(standing.books, entries) returns posted
      and pass.remaining(standing.books) returns left
      and standing.has_figures(standing.ledger, result.before)
      and standing.ledger.plus(posted) returns later
      and standing.has_figures(later, result.after)
      and standing.ledger.plus(left) returns last
      and standing.has_figures(last, result.used_up)
  }

  claim if succeeds {
    pass.reversal(standing.books) returns taken_back
      and standing.ledger.plus(taken_back) returns first
      and standing.has_figures(first, result.unused)
  }

  Standing { books, ledger, .. } = standing
  calculator = Calculator(books)
  PostingFigures {
    before: calculator.values(ledger, books.closed),
    after: calculator.values(ledger.plus(journal.postings(books, entries)), books.closed),
    unused: calculator.values(ledger.plus(pass.reversal(books)), books.closed),
    used_up: calculator.values(ledger.plus(pass.remaining(books)), books.closed),
  }
}
