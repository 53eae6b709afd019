import random
import /src/drawn { Transfer, as_entries, draw_transfers, period_count }
import /src/impact { Standing }
import /src/journal { Movements }

test "the parts of a draft take each balance just as low and as high as its impact shows" (
  seed: u64,
) {
  var rng = random.new(seed)
  books = drawn.draw_books(edit rng)
  (posted, draft) = (draw_transfers(edit rng, 6), draw_transfers(edit rng, 5))
  empty = Ledger { periods: List.filled(period_count, Movements {}) }
  ledger = empty.plus(journal.postings(books, as_entries(posted)))
  facts = Facts {
    standing: Standing { books, ledger, filings: [] },
    draft: journal.postings(books, as_entries(draft)),
    passes: [],
    open_ids: [],
  }

  seen = period_changes(facts, ledger)
  var parts: List<List<Transfer>> = [[]]
  for transfer in draft { parts += parts.map(part => part + [transfer]) }
  for at, period in books.periods {
    listed = seen.filter(it => it.period == period.name).flat_map(it => it.balances)
    for account in books.accounts {
      reached = parts.map(part => drawn.moved(posted + part, account.code, 0, at))
      if listed.first_where(it => it.name == account.code) is some(it) {
        expect reached.any(cents => cents != it.now.units) and it.now.units == reached[0]
        expect (it.lowest.units, it.highest.units)
          == (reached.sorted()[0], reached.sorted()[reached.size - 1])
      } else {
        expect reached.all(cents => cents == reached[0])
      }
    }
  }
}
