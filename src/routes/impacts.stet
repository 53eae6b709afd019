// The route that shows what a draft would do to later balances, figures and filed reports.
import json { Json }
import server/http { Request, SignedIn }
import server/verbs { Verbs }
import /src/access
import /src/books { Code }
import /src/clients { Role }
import /src/corrections
import /src/expiry
import /src/figures { Calculator }
import /src/impact { Disturbance, Outcome }
import /src/journal { Ledger, Posting }
import /src/judging { Facts }
import /src/money { Amount, Money }
import /src/records

pub fn add_routes(edit router: http.Router<Text>) {
  // The largest impact has over 70 MB, which can take more than a request's usual 250 ms to write.
  router.with(
    http.Options { cpu: 10s },
    group => group.read("GET /clients/:client/corrections/:id/impact", show),
  )
}

data Change is Json { name: Code, now: Money, after: Money }

// `lowest` and `highest` are as far as any part of the draft can take the balance.
data BalanceChange is Json { name: Code, now: Money, after: Money, lowest: Money, highest: Money }

// Whether `part` has some, all or none of each of the draft's lines.
spec fn is_part_of(part: [Posting], draft: [Posting]) -> Bool {
  part.size == draft.size and every at, line in draft {
    part[at].period == line.period
      and part[at].account == line.account
      and (0 <= part[at].change <= line.change or line.change <= part[at].change <= 0)
  }
}

spec fn cents_by_end(postings: [Posting], period: Size, account: Size) -> Int {
  postings.sum(it => if it.period <= period and it.account == account {
    it.change.units
  } else {
    0
  })
}

// It's none if the draft has no line for the account by the end of the period.
fn balance_change(
  name: Code,
  ledger: Ledger,
  draft: [Posting],
  period: Size,
  account: Size,
) -> BalanceChange? {
  claim if result is some(it) {
    it.now == ledger.balance(period, account)
      and it.after.units == it.now.units + cents_by_end(draft, period, account)
  }

  claim every part: List<Posting> {
    if is_part_of(part, draft) {
      moved = cents_by_end(part, period, account)
      if result is some(it) {
        it.lowest.units <= it.now.units + moved <= it.highest.units
      } else {
        moved == 0
      }
    }
  }

  var debits: Money = 0, credits: Money = 0
  for it in draft {
    if it.period > period or it.account != account { continue }
    if it.change > 0 { debits += it.change } else { credits -= it.change }
  }

  if debits == 0 and credits == 0 { return none }
  now = ledger.balance(period, account)
  BalanceChange {
    name,
    now,
    after: now + debits - credits,
    lowest: now - credits,
    highest: now + debits,
  }
}

// What the draft alone could change in one period, whether that's closed or open.
data PeriodChanges is Json { period: Code, balances: List<BalanceChange>, figures: List<Change> }

fn period_changes(facts: Facts, ledger: Ledger) -> List<PeriodChanges> {
  books = facts.standing.books
  calculator = Calculator(books)
  figures_now = calculator.values(ledger, books.periods.size)
  figures_after = calculator.values(ledger.plus(facts.draft), books.periods.size)
  accounts = Set.of(facts.draft.map(posting => posting.account)).keys().sorted()

  var changed = List<PeriodChanges>()
  for at, period in books.periods {
    balances = accounts.filter_map(
      account => balance_change(books.accounts[account].code, ledger, facts.draft, at, account)
    )

    all_figures = List.filled_by(books.figures.size, figure => Change {
      name: books.figures[figure].name,
      now: figures_now[at][figure],
      after: figures_after[at][figure],
    })

    changed.push(PeriodChanges {
      period: period.name,
      balances,
      figures: all_figures.filter(it => it.now != it.after),
    })
  }

  changed.filter(it => not it.balances.is_empty() or not it.figures.is_empty())
}

// `after` is for the draft alone, and `combined` for the draft and every open pass.
data FigureEffect is Json {
  figure: Code,
  filed: Amount,
  now: Amount,
  after: Amount,
  combined: Amount,
}

data ReportEffect is Json {
  report: Code,
  period: Code,
  shift: Money,
  combined_with: List<Text>,
  approvers: List<Role>,
  figures: List<FigureEffect>,
}

fn report_effect(facts: Facts, tried: [Outcome], disturbance: Disturbance) -> ReportEffect {
  books = facts.standing.books
  period = disturbance.id.period
  ReportEffect {
    report: books.reports[disturbance.id.report].name,
    period: books.periods[period].name,
    shift: disturbance.shift,
    combined_with: disturbance.combined_with.map(position => facts.open_ids[position]),
    approvers: corrections.approvers(books, [disturbance]),
    figures: facts.standing.filing(disturbance.id).figures.map(filed => FigureEffect {
      figure: books.figures[filed.figure].name,
      filed: filed.value,
      now: tried[0].before[period][filed.figure],
      after: tried[0].after[period][filed.figure],
      combined: tried[tried.size - 1].after[period][filed.figure],
    }),
  }
}

data Impact is Json {
  stamp: Text,
  approvers: List<Role>,
  reports: List<ReportEffect>,
  periods: List<PeriodChanges>,
}

fn show(caller: SignedIn<Text>, request: Request, client: Str, id: Str) -> Impact {
  expiry.read(request, client, (state, now) => {
    viewer = access.for_read(state, caller, client)
    facts = judging.facts(state, viewer, records.pending_draft(state, viewer, id), now)
    tried = facts.outcomes()
    found = impact.disturbances(facts.standing.filings, tried)
    Impact {
      stamp: corrections.stamp(found),
      approvers: corrections.approvers(facts.standing.books, found),
      reports: found.map(disturbance => report_effect(facts, tried, disturbance)),
      periods: period_changes(
        facts,
        records.ledger(state, viewer, facts.standing.books.periods.size),
      ),
    }
  })
}
