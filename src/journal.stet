// Journal entries, and what they add up to in each period.
import error
import json { Json }
import time { Date }
import ./books { Books, Code, unknown }
import ./money { Amount, Money, Positive }

pub const max_lines = 200

pub type Memo = Text where 1 <= it.size <= 1_000

pub type Side = debit | credit
pub Side is Json

pub data Line { account: Code, side: Side, amount: Positive }
pub Line is Json

pub type Lines = List<Line>
  where 2 <= it.size <= max_lines and total(it, :debit) == total(it, :credit),
    "must be 2 to 200 lines whose debits equal their credits"

pub fn total(lines: [Line], side: Side) -> Money {
  lines.sum(line => if line.side == side { Money(line.amount) } else { 0 })
}

pub data Entry { date: Date, memo: Memo, lines: Lines }
pub Entry is Json

// Entries that are drafted or posted together.
pub type Batch = List<Entry>
  where 1 <= it.sum(entry => entry.lines.size) <= max_lines, "must have 1 to 200 lines in all"

// An entry that's in the books. `correction` is the id of the one whose pass admitted it.
pub data Posted { entry: Entry, by: Text, at: Moment, correction: Text? = none }

// A line whose period and account have been looked up. A debit is positive, and a credit negative.
pub data Posting { period: Size, account: Size, change: Money }

pub fn posting(books: Books, date: Date, account: Str, side: Side, amount: Money) -> Posting {
  Posting {
    period: books.period_on(date)
      else fail error.new(422, "no period has that date", code: "no_period"),
    account: books.find_account(account) else fail unknown(account),
    change: if side is :debit { amount } else { -amount },
  }
}

pub fn postings(books: Books, entries: [Entry]) -> List<Posting> {
  entries.flat_map(
    entry => entry.lines.map(
      line => posting(books, entry.date, line.account, line.side, line.amount)
    )
  )
}

// One period's debits less its credits, for each account. The list stops at the last one in use.
pub data Movements { by_account: List<Amount> = [] }

pub fn Movements.of(self, account: Size) -> Amount { @by_account.get(account) else 0 }

pub fn Movements.add(edit self, account: Size, change: Money) {
  moved = Amount.of(@of(account) + change)
    else fail error.new(422, "an account would move too far in one period", code: "out_of_range")
  @by_account.grow_to(account + 1, 0)
  @by_account[account] = moved
}

// The movements of each of a client's periods.
pub data Ledger { periods: List<Movements> }

pub fn Ledger.balance(self, period: Size, account: Size) -> Money {
  @periods[..period + 1].sum(movements => Money(movements.of(account)))
}

pub fn Ledger.post(edit self, postings: [Posting]) {
  for it in postings { @periods[it.period].add(it.account, it.change) }
}
