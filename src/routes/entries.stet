// The routes for ordinary bookkeeping, in periods that are open.
import error
import json { Json }
import time { Date }
import server/http { Created, Reply, Request, Response, SignedIn }
import server/verbs { Verbs }
import /src/access
import /src/books { Code }
import /src/journal { Entry, Line, Posted }
import /src/money { Money }
import /src/records
import /src/state { database }
import /src/writes
import ./paging { Paging }

pub fn add_routes(edit router: http.Router<Text>) {
  router.write("POST /clients/:client/entries", post)
  router.read("GET /clients/:client/periods/:period/entries", list)
  router.read("GET /clients/:client/periods/:period/balances", balances)
}

data EntryReply is Json {
  id: Text,
  date: Date,
  memo: Text,
  lines: List<Line>,
  by: Text,
  at: Moment,
  correction: Text?,
}

fn entry_reply(id: Str, posted: Posted) -> EntryReply {
  Entry { date, memo, lines } = posted.entry
  EntryReply { id, date, memo, lines, by: posted.by, at: posted.at, correction: posted.correction }
}

fn post(caller: SignedIn<Text>, request: Request, client: Str, entry: Entry) -> Response {
  writes.to_client(request, caller, client, (state, tx) => {
    viewer = access.for_change(state, tx, client, :keep_books)
    books = records.books(state, viewer)
    if books.period_on(entry.date) is some(period) and books.is_closed(period) {
      fail error.conflict("that period is closed, so submit a correction", code: "period_closed")
    }

    id = tx.new_id()
    posted = Posted { entry, by: viewer.member, at: tx.now }
    records.post(edit state, viewer, books, id, posted)
    Created(entry_reply(id, posted)).respond()
  })
}

data EntryList is Json { entries: List<EntryReply>, next: Text? }

fn list(
  caller: SignedIn<Text>,
  request: Request,
  client: Str,
  period: Str,
  wanted: Paging,
) -> EntryList {
  database.read(request, state => {
    viewer = access.for_read(state, caller, client)
    at = error.found(records.books(state, viewer).find_period(period))
    rows = state.entries.all().under((client, at))
    page = rows.page(
      wanted.from,
      wanted.limit,
      ((_, _, id), stored) => entry_reply(id, viewer.open(stored)),
    )
    EntryList { entries: page.items, next: page.next }
  })
}

data Balance is Json { account: Code, movement: Money, balance: Money }
data Balances is Json { balances: List<Balance> }

fn balances(caller: SignedIn<Text>, request: Request, client: Str, period: Str) -> Balances {
  database.read(request, state => {
    viewer = access.for_read(state, caller, client)
    books = records.books(state, viewer)
    at = error.found(books.find_period(period))
    ledger = records.ledger(state, viewer, at + 1)
    Balances {
      balances: List.filled_by(books.accounts.size, account => Balance {
        account: books.accounts[account].code,
        movement: ledger.periods[at].of(account),
        balance: ledger.balance(at, account),
      }),
    }
  })
}
