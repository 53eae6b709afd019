import ./model { Move, postings, standing_after }

test "a prepared answer is thrown away if anything that it depends on has changed" {
  sale = [Move { month: 0, debit: :cash, credit: :sales, pesos: 1 }]
  earlier = Facts { standing: standing_after([]), draft: postings(sale), passes: [], open_ids: [] }
  expect earlier.are_judged_as(earlier)

  var later = copy earlier
  match each(0..5) {
    0 => later.draft.clear()
    1 => later.passes.push(postings(sale))
    2 => later.standing.ledger.post(postings(sale))
    3 => later.standing.filings.clear()
    else => later.standing.books.figures[0].opening = 1
  }

  expect not later.are_judged_as(earlier)
}
