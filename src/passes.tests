import ./model { Head, Move, entries }

const issued = Moment.epoch()

fn sale(month: Int, pesos: Int, credit: Head = :sales) -> Move {
  Move { month, debit: :cash, credit, pesos }
}

// It allows 5 of sales and 2 of IVA in January, and 3 of sales in March.
fn sample() -> Pass {
  Pass(entries([sale(0, 4), sale(0, 1), sale(0, 2, :iva), sale(2, 3)]), issued)
}

test "a pass refuses what's outside its dates, accounts, direction or amounts" {
  var pass = sample()
  expect pass.admit(entries([sale(1, 1)]), issued) fails :outside_dates
  expect pass.admit(
    [Entry { ..entries([sale(0, 1)])[0], date: model.day(0, 16) }],
    issued,
  ) fails :outside_dates
  expect pass.admit(entries([sale(2, 1, :iva)]), issued) fails :outside_accounts

  refund = Move { month: 0, debit: :sales, credit: :cash, pesos: 1 }
  expect pass.admit(entries([sale(0, 1), refund]), issued) fails :outside_accounts
  expect pass.admit(entries([sale(0, 3, :iva)]), issued) fails :over_allowance
  expect pass.admit(entries([sale(0, 5), sale(0, 5), sale(0, 1)]), issued) fails :over_total
  expect pass == sample()
}

test "a pass can be used in parts, and closes when it's used up" {
  var pass = sample()
  pass.admit(entries([sale(0, 5), sale(2, 1)]), issued)
  expect pass.admit(entries([sale(0, 1)]), issued) fails :over_allowance
  expect pass.remaining(model.small_books()).map(it => "{it.change}").join(" ")
    == "2.00 0.00 -2.00 2.00 -2.00"

  pass.admit(entries([sale(0, 2, :iva), sale(2, 2)]), issued)
  expect pass.closure?.ending == some(Ending.used_up)
}

test "a pass lasts an hour, unless it's closed first" {
  var pass = sample()
  expect pass.admit(entries([sale(0, 1)]), issued + 1h) fails :pass_closed
  pass.admit(entries([sale(0, 1)]), issued + 1h - 1ms)
  pass.close("ann", issued)
  expect pass.admit(entries([sale(0, 1)]), issued) fails :pass_closed
  expect pass.close("bo", issued) fails :pass_closed
}

fn pesos_on(moves: [Move], month: Int, head: Head, side: Side) -> Int {
  moves
    .filter(
      move => move.month == month and head == if side is :debit { move.debit } else { move.credit }
    )
    .sum(move => Int(move.pesos))
}

test "whatever is tried, a pass admits just what still fits in its draft" (
  draft: List<Move>,
  tries: List<Move>,
) {
  var pass = Pass(entries(draft), issued), admitted = List<Move>()
  for move in tries + draft {
    together = admitted + [move]
    fits = pesos_on(together, move.month, move.debit, :debit)
        <= pesos_on(draft, move.month, move.debit, :debit)
      and pesos_on(together, move.month, move.credit, :credit)
        <= pesos_on(draft, move.month, move.credit, :credit)

    if fits {
      pass.admit(entries([move]), issued)
      admitted.push(move)
    } else {
      expect pass.admit(entries([move]), issued) fails _
    }
  }
}
