// Which corrections changed a filed report, and by how much.
import ./figures { Values }
import ./money { Amount, Money }
import ./reports { FiledFigure, Filing, FilingId }

// What was done to each of a report's figures, in the report's order. One that was left alone has
// none, which tells it from one that was changed and changed back.
pub type Changes = List<Money?>

pub spec fn cents(change: Money?) -> Int { change?.units else 0 }

// `before` and `after` have the figures of the filing's period.
pub fn changes(filing: Filing, before: Values, after: Values) -> Changes {
  claim result.size == filing.figures.size
  claim every at, filed in filing.figures {
    (result[at] is none) == (after[filed.figure] == before[filed.figure])
      and before[filed.figure].units + cents(result[at]) == after[filed.figure].units
  }

  filing.figures.map(filed => {
    change = after[filed.figure] - before[filed.figure]
    if change == 0 { none } else { some(change) }
  })
}

pub fn sum(one: Changes, other: Changes) -> Changes {
  require one.size == other.size
  claim result.size == one.size
  claim every at, change in result {
    (change is none) == (one[at] is none and other[at] is none)
      and cents(change) == cents(one[at]) + cents(other[at])
  }

  List.filled_by(one.size, at => match (one[at], other[at]) {
    (some(first), some(second)) => some(first + second)
    _ => one[at] else other[at]
  })
}

// A report begins a new round each time that its corrections are settled, so those that are
// outstanding are the ones with a part in its current round. Settling any number is then one write.
pub data Round { number: Int }

// What one correction's postings did to a report while one version of it was the latest. `round` is
// that of the last of them.
pub data Part { changes: Changes, round: Int }

// What one correction's postings did to a report, over all of its versions.
pub data Effect { id: FilingId, changes: Changes, is_outstanding: Bool }

// The report's figures on the books when a version was filed, and the corrections that it settled.
pub data Snapshot { books: List<Amount>, settles: List<Text> }

pub fn on_the_books(figures: [FiledFigure], now: Values) -> List<Amount> {
  claim result.size == figures.size
    and every at, filed in figures { result[at] == now[filed.figure] }

  figures.map(filed => now[filed.figure])
}
