// Journal entries, and what they add up to in each period.
import error
import json { Json }
import time { Date }
import ./books { Books, Code, unknown }
import ./money { Amount, Money, Positive }

pub const max_lines = 200

pub type Memo = Text where 1 <= it.size <= 1_000

pub type Side = debit | credit
pub Side is Json

pub data Line { account: Code, side: Side, amount: Positive }
pub Line is Json

pub type Lines = List<Line>
  where 2 <= it.size <= max_lines and total(it, :debit) == total(it, :credit),
    "must be 2 to 200 lines whose debits equal their credits"

pub fn total(lines: [Line], side: Side) -> Money {
  lines.sum(line => if line.side == side { Money(line.amount) } else { 0 })
}

pub data Entry { date: Date, memo: Memo, lines: Lines }
pub Entry is Json

// Entries that are drafted or posted together.
pub type Batch = List<Entry>
  where 1 <= it.sum(entry => entry.lines.size) <= max_lines, "must have 1 to 200 lines in all"

// An entry that's in the books. `correction` is the id of the one whose pass admitted it.
pub data Posted { entry: Entry, by: Text, at: Moment, correction: Text? = none }

// A line whose period and account have been looked up. A debit is positive, and a credit negative.
pub data Posting { period: Size, account: Size, change: Money }

// Whether this is the posting of so many cents on one side of an account.
pub spec fn Posting.is_for(
  self,
  books: Books,
  date: Date,
  account: Str,
  side: Side,
  cents: Int,
) -> Bool {
  books.period_on(date) == some(@period)
    and books.accounts.get(@account) is some(found)
    and found.code == account
    and @change.units == if side is :debit { cents } else { -cents }
}

pub fn posting(books: Books, date: Date, account: Str, side: Side, amount: Money) -> Posting {
  claim if succeeds { result.is_for(books, date, account, side, amount.units) }

  Posting {
    period: books.period_on(date)
      else fail error.new(422, "no period has that date", code: "no_period"),
    account: books.find_account(account) else fail unknown(account),
    change: if side is :debit { amount } else { -amount },
  }
}

// What the entry adds to one account in one period.
pub spec fn Entry.cents(self, books: Books, period: Size, account: Size) -> Int {
  @lines.sum(line => line.cents(books, @date, period, account))
}

spec fn Line.cents(self, books: Books, date: Date, period: Size, account: Size) -> Int {
  if books.period_on(date) != some(period) or books.find_account(@account) != some(account) {
    return 0
  }

  if @side is :debit { @amount.units } else { -@amount.units }
}

pub spec fn cents_posted(postings: [Posting], period: Size, account: Size) -> Int {
  postings.sum(it => if it.period == period and it.account == account {
    it.change.units
  } else {
    0
  })
}

pub fn postings(books: Books, entries: [Entry]) -> List<Posting> {
  claim every period: Size {
    every account: Size {
      if succeeds {
        cents_posted(result, period, account)
          == entries.sum(entry => entry.cents(books, period, account))
      }
    }
  }

  var all = List<Posting>()
  for entry in entries { all.append(entry.postings(books)) }
  all
}

pub fn Entry.postings(self, books: Books) -> List<Posting> {
  claim if succeeds {
    result.size > 0 and books.period_on(@date) == some(result[0].period)
  }

  claim every period: Size {
    every account: Size {
      if succeeds {
        cents_posted(result, period, account) == @cents(books, period, account)
      }
    }
  }

  @lines.map(line => posting(books, @date, line.account, line.side, line.amount))
}

// One period's debits less its credits, for each account. The list stops at the last one in use.
pub data Movements { by_account: List<Amount> = [] }

pub fn Movements.of(self, account: Size) -> Amount { @by_account.get(account) else 0 }

pub fn Movements.add(edit self, account: Size, change: Money) {
  claim every other: Size {
    if succeeds {
      @of(other).units
        == (old self).of(other).units + if other == account { change.units } else { 0 }
    }
  }

  moved = Amount.of(@of(account) + change)
    else fail error.new(422, "an account would move too far in one period", code: "out_of_range")
  @by_account.grow_to(account + 1, 0)
  @by_account[account] = moved
}

// The movements of each of a client's periods.
pub data Ledger { periods: List<Movements> }

pub fn Ledger.balance(self, period: Size, account: Size) -> Money {
  @periods[..period + 1].sum(movements => Money(movements.of(account)))
}

pub spec fn Ledger.cents(self, period: Size, account: Size) -> Int {
  movements = @periods.get(period) else return 0
  movements.of(account).units
}

pub fn Ledger.post(edit self, postings: [Posting]) {
  claim @periods.size == old @periods.size
  claim every period: Size {
    every account: Size {
      if succeeds {
        @cents(period, account)
          == (old self).cents(period, account) + cents_posted(postings, period, account)
      }
    }
  }

  for it in postings { @periods[it.period].add(it.account, it.change) }
}

pub fn Ledger.plus(take self, postings: [Posting]) -> Ledger {
  claim every period: Size {
    every account: Size {
      if succeeds {
        result.cents(period, account)
          == (old self).cents(period, account) + cents_posted(postings, period, account)
      }
    }
  }

  @post(postings)
  self
}
