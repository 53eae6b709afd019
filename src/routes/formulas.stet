// The routes that define figures, and show their values.
import error
import json { Json }
import server/http { Created, Reply, Request, Response, SignedIn }
import server/verbs { Verbs }
import /src/access
import /src/books { Books, Code }
import /src/figures { Calculator, Figure, Formula }
import /src/money { Amount }
import /src/records
import /src/state { database }
import /src/writes

pub fn add_routes(edit router: http.Router<Text>) {
  router.write("POST /clients/:client/figures", add)
  router.read("GET /clients/:client/figures", list)
  router.read("GET /clients/:client/periods/:period/figures", show_values)
  router.write("PUT /clients/:client/figures/:figure/formula", revise)
}

data NewFigure is Json { name: Code, opening: Amount = 0, formula: Formula }
data NewFigures is Json { figures: List<NewFigure> }

fn add(caller: SignedIn<Text>, request: Request, client: Str, new: NewFigures) -> Response {
  writes.to_client(request, caller, client, (state, tx) => {
    viewer = access.for_change(state, tx, client, :set_up)
    var books = records.books(state, viewer)
    added =
      new.figures.map(it => Figure { name: it.name, opening: it.opening, formula: it.formula })
    figures.add(edit books, added)
    figures.check_closed(books, records.ledger(state, viewer, books.closed))
    records.save_books(edit state, viewer, books)
    Created(new).respond()
  })
}

// `after` is the last period that keeps the formula before this one.
data RevisionReply is Json { after: Code?, formula: Formula }

data FigureReply is Json {
  name: Code,
  opening: Amount,
  formula: Formula,
  revisions: List<RevisionReply>,
}

data FigureList is Json { figures: List<FigureReply> }

fn figure_reply(books: Books, figure: Figure) -> FigureReply {
  revisions = figure.revisions.map(revision => {
    RevisionReply { after: books.periods.get(revision.from - 1)?.name, formula: revision.formula }
  })

  FigureReply { name: figure.name, opening: figure.opening, formula: figure.formula, revisions }
}

fn revise(
  caller: SignedIn<Text>,
  request: Request,
  client: Str,
  figure: Str,
  formula: Formula,
) -> Response {
  writes.to_client(request, caller, client, (state, tx) => {
    viewer = access.for_change(state, tx, client, :set_up)
    var books = records.books(state, viewer)
    at = error.found(books.find_figure(figure))
    figures.revise(edit books, at, formula)
    records.save_books(edit state, viewer, books)
    http.json_of(200, figure_reply(books, books.figures[at]))
  })
}

fn list(caller: SignedIn<Text>, request: Request, client: Str) -> FigureList {
  database.read(request, state => {
    books = records.books(state, access.for_read(state, caller, client))
    FigureList { figures: books.figures.map(figure => figure_reply(books, figure)) }
  })
}

data FigureValues is Json { figures: Map<Text, Amount> }

fn show_values(caller: SignedIn<Text>, request: Request, client: Str, period: Str) -> FigureValues {
  database.read(request, state => {
    viewer = access.for_read(state, caller, client)
    books = records.books(state, viewer)
    at = error.found(books.find_period(period))
    periods = Calculator(books).values(records.ledger(state, viewer, at + 1), at + 1)
    var named = Map<Text, Amount>()
    for figure, value in periods[at] { named[books.figures[figure].name] = value }
    FigureValues { figures: named }
  })
}
