// The route that shows which corrections changed each version of a filed report.
import error
import json { Json }
import server/http { Request, SignedIn }
import server/verbs { Verbs }
import /src/access { Viewer }
import /src/books { Code }
import /src/money { Amount, Money }
import /src/records
import /src/reports { FiledFigure, FilingId }
import /src/state { State, database }
import /src/trails { Part }
import ./filings

pub fn add_routes(edit router: http.Router<Text>) {
  router.read("GET /clients/:client/periods/:period/filings/:report/trail", show)
}

pub data PartReply is Json { correction: Text, change: Money }

// The optional fields are left out of a version that was replaced before there were trails.
pub data FigureTrail is Json {
  figure: Code,
  filed: Amount,
  unexplained: Money? = none,
  parts: List<PartReply>? = none,
  books: Amount? = none,
}

pub data VersionTrail is Json { number: Int, figures: List<FigureTrail> }
pub data Trail is Json { versions: List<VersionTrail> }

// `began` and `ended` have the report's figures on the books at the two ends of a version's time,
// where they're known, and `parts` has what was done in between.
data Span { began: List<Amount>?, parts: List<(Text, Part)>, ended: List<Amount>? }

fn figure_trail(name: Code, filed: Amount, span: Span, at: Size) -> FigureTrail {
  parts = span.parts.filter_map(((correction, part)) => {
    PartReply { correction, change: try part.changes[at] }
  })

  (start, end): (Money, Amount) = match (span.began, span.ended) {
    (some(began), some(ended)) => (began[at], ended[at])

    // Older data: the version that was latest at the upgrade to trails starts from the books as
    // they were then, and one that had already been replaced has no trail.
    (none, some(ended)) => (ended[at] - parts.sum(it => it.change), ended[at])
    (_, none) => return FigureTrail { figure: name, filed }
  }

  FigureTrail { figure: name, filed, unexplained: start - filed, parts, books: end }
}

pub fn trail(state: State, viewer: Viewer, id: FilingId) -> Trail {
  books = records.books(state, viewer)
  versions = records.versions(state, viewer, id)
  latest = error.found(versions.last())
  now = filings.closed_values(state, viewer, books)[id.period]
  Trail {
    versions: versions.map(version => {
      span = Span {
        began: records.snapshot(state, viewer, id, version.number)?.books,
        parts: records.parts_of_version(state, viewer, id, version.number),
        ended: if version.number == latest.number {
          trails.on_the_books(latest.figures, now)
        } else {
          records.snapshot(state, viewer, id, version.number + 1)?.books
        },
      }

      VersionTrail {
        number: version.number,
        figures: List.filled_by(version.figures.size, at => {
          FiledFigure { figure, value } = version.figures[at]
          figure_trail(books.figures[figure].name, value, span, at)
        }),
      }
    }),
  }
}

fn show(caller: SignedIn<Text>, request: Request, client: Str, period: Str, report: Str) -> Trail {
  database.read(request, state => {
    viewer = access.for_read(state, caller, client)
    trail(state, viewer, filings.filing_id(records.books(state, viewer), period, report))
  })
}
