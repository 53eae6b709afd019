// The figures that a client defines, such as tax due or a credit that carries forward, and how
// they're worked out from the ledger.
import error
import json { Json }
import ./books { Books, Code, check_room, taken, unknown }
import ./journal { Ledger }
import ./money { Amount, Money }

pub const max_figures = 200
const max_terms = 2_000  // counting each figure's longest formula
const max_terms_ever = 20_000

pub type Rate = Decimal(6)
pub type Factor = Rate where -1_000 <= it <= 1_000

// What a term reads: an account's movement in this period or its balance at the end, an earlier
// figure in this period, or any figure in the period before.
pub type Source = movement | balance | figure | previous
pub Source is Json

pub data Term { kind: Source, of: Code, times: Factor = 1 }
pub Term is Json

// The sum of the terms and `plus`, rounded once, and then held to the two limits. In a period that
// opens the cycle named by `restarts`, each `previous` term is 0.
pub data Formula {
  terms: List<Term>,
  plus: Amount = 0,
  at_most: Code? = none,
  never_negative: Bool = false,
  restarts: Code? = none,
}

pub Formula is Json

// `opening` is what `previous` reads in the first period.
pub data Figure {
  name: Code,
  opening: Amount = 0,
  formula: Formula,
  revisions: List<Revision> = [],
}

// A formula that takes over from the period `from`, as when a tax rate changes.
pub data Revision { from: Size, formula: Formula }

// Returns the figure as it applies to the first `count` periods.
pub fn Figure.before(self, count: Size) -> Figure {
  Figure { ..self, revisions: @revisions.filter(revision => revision.from < count) }
}

fn Figure.formulas(self) -> List<Revision> {
  var all: List<Revision> = [Revision { from: 0, formula: @formula }]
  all.extend(@revisions)
  all
}

// The value of each figure in one period.
pub type Values = List<Amount>

// A formula whose names have been looked up, since a correction is traced many times over.
data Step { kind: Source, position: Size, times: Factor }

data Recipe {
  from: Size,
  steps: List<Step>,
  plus: Amount,
  at_most: Size?,
  never_negative: Bool,
  restarts: Code?,
}

// `recipes` has each figure's formulas, in the order that they take over.
pub type Calculator { books: read Books, recipes: List<List<Recipe>> }

// Fails if a formula names something that it can't use.
pub fn Calculator.new(books: Books) -> Calculator {
  var accounts = Map<Text, Size>(), figures = Map<Text, Size>()
  for at, account in books.accounts { accounts[account.code] = at }
  for at, figure in books.figures { figures[figure.name] = at }

  var recipes = List<List<Recipe>>()
  for at, figure in books.figures {
    recipes.push(figure.formulas().map(revision => recipe(revision, at, accounts, figures)))
  }

  Calculator { books, recipes }
}

fn recipe(
  revision: Revision,
  own: Size,
  accounts: Map<Text, Size>,
  figures: Map<Text, Size>,
) -> Recipe {
  Formula { terms, plus, at_most, never_negative, restarts } = revision.formula
  steps = terms.map(term => {
    position = match term.kind {
      :movement | :balance => accounts.get(term.of) else fail unknown(term.of)
      :figure => earlier_figure(term.of, own, figures)
      :previous => figures.get(term.of) else fail unknown(term.of)
    }

    Step { kind: term.kind, position, times: term.times }
  })

  limit: Size? = if at_most is some(name) { earlier_figure(name, own, figures) } else { none }
  Recipe { from: revision.from, steps, plus, at_most: limit, never_negative, restarts }
}

// Within a period, a figure reads only those that were defined before it, so there are no cycles.
fn earlier_figure(name: Str, own: Size, figures: Map<Text, Size>) -> Size {
  position = figures.get(name) else fail unknown(name)
  if position >= own {
    fail error.with_field(
      error.new(422, "that has to be defined earlier", code: "not_earlier"),
      name,
    )
  }

  position
}

// Returns the figures of each of the first `count` periods. Fails if one isn't an Amount.
pub fn Calculator.values(self, ledger: Ledger, count: Size) -> List<Values> {
  var periods = List<Values>(), balances = List.filled(@books.accounts.size, Money(0))
  openings = @books.figures.map(figure => figure.opening)
  for period in 0..count {
    movements = ledger.periods[period]
    for account, moved in movements.by_account { balances[account] += moved }

    previous = periods.last() else openings
    var values: Values = []
    for figure, versions in @recipes {
      recipe = versions[versions.partition_point(version => version.from <= period) - 1]
      starts_over = recipe.restarts is some(cycle) and @books.periods[period].opens.has(cycle)
      var exact = i128(recipe.plus.units) * rate_scale
      for step in recipe.steps {
        amount: Money = match step.kind {
          :movement => movements.of(step.position)
          :balance => balances[step.position]
          :figure => values[step.position]
          :previous => if starts_over { 0 } else { previous[step.position] }
        }

        exact += i128(amount.units) * i128(step.times.units)
      }

      var cents = round_to_cents(exact)
      if recipe.at_most is some(limit) { cents = min(cents, i128(values[limit].units)) }
      if recipe.never_negative { cents = max(cents, 0) }
      values.push(to_amount(cents) else fail too_large(@books, period, figure))
    }

    periods.push(values)
  }

  periods
}

const rate_scale: i128 = 1_000_000

// Half a cent rounds away from zero.
fn round_to_cents(exact: i128) -> i128 {
  half = if exact < 0 { -rate_scale / 2 } else { rate_scale / 2 }
  (exact + half) / rate_scale
}

fn to_amount(cents: i128) -> Amount? { Amount.of(Money.units(try Int.of(cents))) }

fn too_large(books: Books, period: Size, figure: Size) -> error.Error {
  failure = error.new(422, "that figure would be too large", code: "out_of_range")
  error.with_field(failure, "{books.periods[period].name}/{books.figures[figure].name}")
}

// Figures that carry forward often refer to one another, so they're added together.
pub fn add(edit books: Books, added: [Figure]) {
  for figure in added {
    check_room(books.figures.size, max_figures)
    if books.find_figure(figure.name) is not none { fail taken(figure.name) }
    books.figures.push(figure)
  }

  check_formulas(books)
}

// The new formula applies from the first open period, so it can't disturb a closed one.
pub fn revise(edit books: Books, figure: Size, formula: Formula) {
  claim books.extends(old books)

  var revised = books.figures[figure].before(books.closed)
  revised.revisions.push(Revision { from: books.closed, formula })
  books.figures[figure] = revised
  check_formulas(books)
}

fn check_formulas(books: Books) {
  var longest = 0, ever = 0
  for figure in books.figures {
    sizes = figure.formulas().map(revision => revision.formula.terms.size)
    longest += sizes.max() else panic("a figure has a formula")
    ever += sizes.sum(size => max(size, 1))
  }

  if longest > max_terms or ever > max_terms_ever {
    fail error.conflict("the formulas have too many terms", code: "over_quota")
  }

  _ = Calculator(books)
}

// Fails unless every figure of every closed period has a value. A change to the figures, or to what
// is closed, has to pass this, so that filed reports can always be compared with the books.
pub fn check_closed(books: Books, ledger: Ledger) {
  _ = Calculator(books).values(ledger, books.closed)
}
