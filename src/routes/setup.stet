// The routes by which a client defines its books, and closes its periods.
import error
import json { Json }
import time { Date }
import server/http { Created, Reply, Request, Response, SignedIn }
import server/verbs { Verbs }
import /src/access
import /src/books { Account, Books, Code, Period, max_period_days }
import /src/expiry
import /src/figures
import /src/passes { Pass }
import /src/records
import /src/state { database }
import /src/writes

pub fn add_routes(edit router: http.Router<Text>) {
  router.write("POST /clients/:client/accounts", add_accounts)
  router.read("GET /clients/:client/accounts", list_accounts)
  router.write("POST /clients/:client/periods", add_periods)
  router.read("GET /clients/:client/periods", list_periods)
  router.write("POST /clients/:client/periods/:period/close", close_period)
}

data Accounts is Json { accounts: List<Account> }

fn add_accounts(caller: SignedIn<Text>, request: Request, client: Str, new: Accounts) -> Response {
  writes.to_client(request, caller, client, (state, tx) => {
    viewer = access.for_change(state, tx, client, :set_up)
    var books = records.books(state, viewer)
    for account in new.accounts { books.add_account(account) }
    records.save_books(edit state, viewer, books)
    Created(new).respond()
  })
}

fn list_accounts(caller: SignedIn<Text>, request: Request, client: Str) -> Accounts {
  database.read(request, state => {
    Accounts { accounts: records.books(state, access.for_read(state, caller, client)).accounts }
  })
}

data NewPeriods is Json { periods: List<Period> }

fn add_periods(caller: SignedIn<Text>, request: Request, client: Str, new: NewPeriods) -> Response {
  writes.to_client(request, caller, client, (state, tx) => {
    viewer = access.for_change(state, tx, client, :set_up)
    var books = records.books(state, viewer)
    spec known = books.periods.size
    for period in new.periods {
      // The proof of the store's rule on a new period's length needs this of each one that's added.
      invariant every at in known..books.periods.size {
        books.periods[at].last_day.day_number() - books.periods[at].first_day.day_number()
          < max_period_days
      }

      books.add_period(period)
    }

    records.save_books(edit state, viewer, books)
    Created(new).respond()
  })
}

type PeriodStatus = open | closed | reopened

data PeriodReply is Json {
  name: Code,
  first_day: Date,
  last_day: Date,
  opens: List<Code>,
  status: PeriodStatus,
}

// `passes` are those that are open.
fn period_reply(books: Books, at: Size, passes: [Pass]) -> PeriodReply {
  Period { name, first_day, last_day, opens } = books.periods[at]
  has_pass = passes.any(pass => pass.allowances.any(it => first_day <= it.slot.date <= last_day))
  status: PeriodStatus = if has_pass {
    :reopened
  } else if books.is_closed(at) {
    :closed
  } else {
    :open
  }

  PeriodReply { name, first_day, last_day, opens, status }
}

data PeriodList is Json { periods: List<PeriodReply> }

fn list_periods(caller: SignedIn<Text>, request: Request, client: Str) -> PeriodList {
  expiry.read(request, client, (state, now) => {
    viewer = access.for_read(state, caller, client)
    books = records.books(state, viewer)
    open = records.open_passes(state, viewer, now).map(((_, pass)) => pass)
    PeriodList { periods: List.filled_by(books.periods.size, at => period_reply(books, at, open)) }
  })
}

fn close_period(caller: SignedIn<Text>, request: Request, client: Str, period: Str) -> Response {
  writes.to_client(request, caller, client, (state, tx) => {
    viewer = access.for_change(state, tx, client, :close)
    var books = records.books(state, viewer)
    at = error.found(books.find_period(period))
    books.close(at, viewer.client.country, tx.now)
    figures.check_closed(books, records.ledger(state, viewer, books.closed))
    records.save_books(edit state, viewer, books)
    http.json_of(200, period_reply(books, at, []))
  })
}
