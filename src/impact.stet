// Works out beforehand which filed reports a draft would disturb, and by how much.
//
// Figures aren't linear: a credit can absorb either of two corrections but not both. And an open
// pass may never be used, so two that cancel out can't be relied on to. A draft is therefore tried
// with every combination of the open passes, by working out all of the figures again.
import ./books { Books }
import ./figures { Calculator, Values }
import ./journal { Ledger, Posting }
import ./money { Money }
import ./reports { Filing, FilingId }

// Each one doubles the work of judging a draft.
pub const max_open_passes = 6

// What a client's books and filings are now. `filings` is in the order of their periods, and then
// of their reports.
pub data Standing { books: Books, ledger: Ledger, filings: List<Filing> }

pub fn Standing.filing(self, id: FilingId) -> read Filing {
  @filings[@filings.partition_point(it => (it.id.period, it.id.report) < (id.period, id.report))]
}

// The closed periods' figures once some of the open passes are used up, before and after the draft.
pub data Outcome { before: List<Values>, after: List<Values> }

// `passes` has what each open pass may still post. Outcome n uses the passes whose bits are set in
// n, so the first is today's books and the draft alone, and the last has everything.
pub fn outcomes(standing: Standing, draft: [Posting], passes: [List<Posting>]) -> List<Outcome> {
  require passes.size <= max_open_passes

  calculator = Calculator(standing.books)
  var found = List<Outcome>()
  for combination in 0..(1 << passes.size) {
    var ledger = copy standing.ledger
    for pass, postings in passes {
      if (combination >> pass) % 2 == 1 { ledger.post(postings) }
    }

    before = calculator.values(ledger, standing.books.closed)
    ledger.post(draft)
    found.push(Outcome { before, after: calculator.values(ledger, standing.books.closed) })
  }

  found
}

// `combined_with` has the positions of the open passes that affect this filing too.
pub data Disturbance { id: FilingId, shift: Money, combined_with: List<Size> }

pub fn disturbances(filings: [Filing], tried: [Outcome]) -> List<Disturbance> {
  claim every filing in filings {
    if is_disturbed(filing, tried) {
      any found in result {
        found.id == filing.id and found.shift == shift(filing, tried)
      }
    }
  }

  filings.filter(filing => is_disturbed(filing, tried)).map(filing => {
    Disturbance {
      id: filing.id,
      shift: shift(filing, tried),
      combined_with: passes_affecting(filing, tried),
    }
  })
}

pub fn is_disturbed(filing: Filing, tried: [Outcome]) -> Bool {
  claim result == any outcome in tried {
    any filed in filing.figures {
      cents(outcome.before, filing.id, filed.figure)
        != cents(outcome.after, filing.id, filed.figure)
    }
  }

  tried.any(outcome => tells_apart(filing, outcome.before, outcome.after))
}

spec fn cents(periods: [Values], id: FilingId, figure: Size) -> Int {
  values = periods.get(id.period) else return 0
  value = values.get(figure) else return 0
  value.units
}

fn tells_apart(filing: Filing, one: [Values], other: [Values]) -> Bool {
  period = filing.id.period
  filing.figures.any(filed => one[period][filed.figure] != other[period][filed.figure])
}

// The furthest that one of the filing's figures could end up from what was filed, or from what it
// is today. The first makes small corrections add up, and the second makes undoing a large one as
// serious as making it was.
fn shift(filing: Filing, tried: [Outcome]) -> Money {
  claim every outcome in tried {
    every filed in filing.figures {
      (cents(outcome.after, filing.id, filed.figure) - filed.value.units).abs() <= result.units
    }
  }

  claim every outcome in tried {
    every filed in filing.figures {
      today = cents(tried[0].before, filing.id, filed.figure)
      (cents(outcome.after, filing.id, filed.figure) - today).abs() <= result.units
    }
  }

  var furthest: Money = 0
  for outcome in tried {
    after = outcome.after[filing.id.period]
    today = tried[0].before[filing.id.period]
    for filed in filing.figures {
      furthest = max(furthest, (after[filed.figure] - filed.value).abs())
      furthest = max(furthest, (after[filed.figure] - today[filed.figure]).abs())
    }
  }

  furthest
}

fn passes_affecting(filing: Filing, tried: [Outcome]) -> List<Size> {
  var found = List<Size>()
  for pass in 0..max_open_passes {
    for with_pass, outcome in tried {
      if (with_pass >> pass) % 2 == 0 { continue }
      if tells_apart(filing, outcome.after, tried[with_pass - (1 << pass)].after) {
        found.push(pass)
        break
      }
    }
  }

  found
}

// How far the filing's furthest figure is from what was filed.
pub fn distance(filing: Filing, periods: [Values]) -> Money {
  var furthest: Money = 0
  for filed in filing.figures {
    furthest = max(furthest, (periods[filing.id.period][filed.figure] - filed.value).abs())
  }

  furthest
}

// Returns whether the outcome leaves the filing's figures alone, or keeps each one within what was
// approved. One that was already further than that from the filed version may come closer.
pub fn is_cleared(filing: Filing, outcome: Outcome, room: Money?) -> Bool {
  claim if result {
    every filed in filing.figures {
      was = cents(outcome.before, filing.id, filed.figure)
      will_be = cents(outcome.after, filing.id, filed.figure)
      will_be == was
        or (room is some(limit)
          and (will_be - filed.value.units).abs()
            <= max(limit.units, (was - filed.value.units).abs()))
    }
  }

  if not tells_apart(filing, outcome.before, outcome.after) { return true }
  limit = room else return false
  filing.figures.all(filed => {
    was = (outcome.before[filing.id.period][filed.figure] - filed.value).abs()
    (outcome.after[filing.id.period][filed.figure] - filed.value).abs() <= max(limit, was)
  })
}
