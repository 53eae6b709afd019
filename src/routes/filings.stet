// The routes that define reports, record what was filed, and list what needs amending.
import error
import json { Json }
import system
import server/http { Created, Reply, Request, Response, SignedIn }
import server/verbs { Verbs }
import /src/access { Viewer }
import /src/books { Books, Code }
import /src/clients { Title }
import /src/figures { Calculator, Values }
import /src/money { Amount }
import /src/records
import /src/reports { Filing, FilingId, Report, Version }
import /src/state { State, database }
import /src/trails { Effect }
import /src/writes

// A list of amendments has an id for each correction that's outstanding on each report, so no quota
// keeps it within a request's usual limits. A change that went over one would be undone.
pub const lists_amendments = http.Options { memory: system.no_limit, cpu: 60s }

pub fn add_routes(edit router: http.Router<Text>) {
  router.write("POST /clients/:client/reports", add_report)
  router.read("GET /clients/:client/reports", list_reports)
  router.write("POST /clients/:client/periods/:period/filings/:report", file)
  router.read("GET /clients/:client/periods/:period/filings", list_filings)
  router.with(
    lists_amendments,
    group => group.read("GET /clients/:client/amendments", list_amendments),
  )
}

fn add_report(caller: SignedIn<Text>, request: Request, client: Str, report: Report) -> Response {
  writes.to_client(request, caller, client, (state, tx) => {
    viewer = access.for_change(state, tx, client, :set_up)
    var books = records.books(state, viewer)
    reports.add(edit books, report)
    records.save_books(edit state, viewer, books)
    Created(report).respond()
  })
}

data ReportList is Json { reports: List<Report> }

fn list_reports(caller: SignedIn<Text>, request: Request, client: Str) -> ReportList {
  database.read(request, state => {
    ReportList { reports: records.books(state, access.for_read(state, caller, client)).reports }
  })
}

pub data DifferenceReply is Json { figure: Code, filed: Amount, now: Amount }

fn differences(books: Books, filing: Filing, now: [Values]) -> List<DifferenceReply> {
  claim every filed in filing.figures {
    if now[filing.id.period][filed.figure] != filed.value {
      any it in result {
        it.figure == books.figures[filed.figure].name
          and it.filed == filed.value
          and it.now == now[filing.id.period][filed.figure]
      }
    }
  }

  claim result.size
    == filing.figures.count(filed => now[filing.id.period][filed.figure] != filed.value)

  filing.differences(now[filing.id.period]).map(it => {
    DifferenceReply { figure: books.figures[it.figure].name, filed: it.filed, now: it.now }
  })
}

data VersionReply is Json {
  number: Int,
  figures: Map<Text, Amount>,
  receipt: Text,
  by: Text,
  at: Moment,
  settles: List<Text>,
}

fn version_reply(books: Books, version: Version, take settles: List<Text>) -> VersionReply {
  var named = Map<Text, Amount>()
  for filed in version.figures { named[books.figures[filed.figure].name] = filed.value }
  Version { number, receipt, by, at, .. } = version
  VersionReply { number, figures: named, receipt, by, at, settles }
}

data FilingReply is Json {
  report: Code,
  needs_amending: Bool,
  differences: List<DifferenceReply>,
  versions: List<VersionReply>,
}

fn filing_reply(
  state: State,
  viewer: Viewer,
  books: Books,
  filing: Filing,
  now: [Values],
) -> FilingReply {
  claim result.needs_amending == reports.differs(filing, now)

  found = differences(books, filing, now)
  FilingReply {
    report: books.reports[filing.id.report].name,
    needs_amending: not found.is_empty(),
    differences: found,
    versions: records.versions(state, viewer, filing.id).map(it => {
      version_reply(
        books,
        it,
        records.snapshot(state, viewer, filing.id, it.number)?.settles else [],
      )
    }),
  }
}

pub fn closed_values(state: State, viewer: Viewer, books: Books) -> List<Values> {
  Calculator(books).values(records.ledger(state, viewer, books.closed), books.closed)
}

pub fn filing_id(books: Books, period: Str, report: Str) -> FilingId {
  FilingId {
    period: error.found(books.find_period(period)),
    report: error.found(books.find_report(report)),
  }
}

data Sent is Json { receipt: Title, figures: Map<Text, Amount> }

// Filing a report again amends it.
fn file(
  caller: SignedIn<Text>,
  request: Request,
  client: Str,
  period: Str,
  report: Str,
  sent: Sent,
) -> Response {
  writes.to_client(request, caller, client, (state, tx) => {
    viewer = access.for_change(state, tx, client, :file)
    books = records.books(state, viewer)
    id = filing_id(books, period, report)
    if not books.is_closed(id.period) {
      fail error.conflict("close the period first", code: "period_open")
    }

    filing = Filing {
      id,
      figures: reports.filed_figures(books, books.reports[id.report], sent.figures),
    }

    now = closed_values(state, viewer, books)
    records.file(edit state, viewer, filing, now[id.period], sent.receipt, tx.now)
    Created(filing_reply(state, viewer, books, filing, now)).respond()
  })
}

data FilingList is Json { filings: List<FilingReply> }

fn list_filings(caller: SignedIn<Text>, request: Request, client: Str, period: Str) -> FilingList {
  database.read(request, state => {
    viewer = access.for_read(state, caller, client)
    books = records.books(state, viewer)
    at = error.found(books.find_period(period))
    now = closed_values(state, viewer, books)
    filings = records.filings(state, viewer).filter(filing => filing.id.period == at)
    FilingList { filings: filings.map(filing => filing_reply(state, viewer, books, filing, now)) }
  })
}

pub data Amendment is Json {
  report: Code,
  period: Code,
  differences: List<DifferenceReply>,
  corrections: List<Text>,
}

// Every report of the client's that needs amending.
pub fn amendments(state: State, viewer: Viewer) -> List<Amendment> {
  claim if succeeds {
    defined = records.books(state, viewer)
    closed_values(state, viewer, defined) returns values
      and result.size
        == records.filings(state, viewer).count(filing => reports.differs(filing, values))
      and every filing in records.filings(state, viewer) {
        if reports.differs(filing, values) {
          any it in result {
            it.report == defined.reports[filing.id.report].name
              and it.period == defined.periods[filing.id.period].name
              and it.differences == differences(defined, filing, values)
          }
        }
      }
  }

  amendments_among(state, viewer, records.filings(state, viewer))
}

// The reports on which a correction with these effects is outstanding.
pub fn to_amend(state: State, viewer: Viewer, effects: [Effect]) -> List<Amendment> {
  outstanding = Set.of(effects.filter(it => it.is_outstanding).map(it => it.id))
  amendments_among(
    state,
    viewer,
    records.filings(state, viewer).filter(it => outstanding.has(it.id)),
  )
}

fn amendments_among(state: State, viewer: Viewer, filings: [Filing]) -> List<Amendment> {
  books = records.books(state, viewer)
  now = closed_values(state, viewer, books)
  reports.flagged(filings, now).map(filing => Amendment {
    report: books.reports[filing.id.report].name,
    period: books.periods[filing.id.period].name,
    differences: differences(books, filing, now),
    corrections: records.outstanding(state, viewer, filing.id),
  })
}

data AmendmentList is Json { to_amend: List<Amendment> }

fn list_amendments(caller: SignedIn<Text>, request: Request, client: Str) -> AmendmentList {
  database.read(request, state => {
    AmendmentList { to_amend: amendments(state, access.for_read(state, caller, client)) }
  })
}
