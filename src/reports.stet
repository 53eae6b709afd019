// The reports that a client defines, the versions that it has filed, and which need amending.
import error
import json { Json }
import ./books { Books, Code, check_room, taken, unknown }
import ./clients { Role, Title }
import ./figures { Values }
import ./money { Amount, Threshold }

const max_reports = 32

// This role has to approve a correction that shifts the report by `from` or more.
pub data ApprovalRule { role: Role, from: Threshold }
  where role is :controller | :tax_officer | :director

pub ApprovalRule is Json

pub type FigureNames = List<Code>
  where 1 <= it.size <= 32 and Set.of(it).size == it.size, "must be 1 to 32 different figures"

pub type ApprovalRules = List<ApprovalRule> where it.size <= 8

pub data Report { name: Code, figures: FigureNames, approvals: ApprovalRules }
pub Report is Json

pub fn add(edit books: Books, take report: Report) {
  check_room(books.reports.size, max_reports)
  if books.find_report(report.name) is not none { fail taken(report.name) }
  for name in report.figures {
    if books.find_figure(name) is none { fail unknown(name) }
  }

  books.reports.push(report)
}

pub data FiledFigure { figure: Size, value: Amount }

// What was sent to the authority. Version 1 is the original, and each amendment adds one.
pub data Version { number: Int, figures: List<FiledFigure>, receipt: Title, by: Text, at: Moment }

// The filer says what they sent. If it were copied from the books, a correction made between
// sending a report and recording it would never be flagged.
pub fn filed_figures(books: Books, report: Report, sent: Map<Text, Amount>) -> List<FiledFigure> {
  claim if succeeds {
    result.size == report.figures.size and every at, name in report.figures {
      books.figures.get(result[at].figure) is some(figure)
        and figure.name == name
        and sent.get(name) == some(result[at].value)
    }
  }

  if sent.size != report.figures.size { fail wrong_figures() }
  report.figures.map(name => FiledFigure {
    figure: books.find_figure(name) else panic("a report's figures are defined"),
    value: sent.get(name) else fail wrong_figures(),
  })
}

fn wrong_figures() -> error.Error {
  error.new(422, "send each of the report's figures, and no others", code: "wrong_figures")
}

// One report for one period.
pub data FilingId { period: Size, report: Size }

// The figures of its latest version.
pub data Filing { id: FilingId, figures: List<FiledFigure> }

pub data Difference { figure: Size, filed: Amount, now: Amount }

pub fn Filing.differences(self, now: Values) -> List<Difference> {
  claim result.is_empty() == every filed in @figures { now[filed.figure] == filed.value }
  claim every found in result { found.now == now[found.figure] and found.now != found.filed }
  claim every found in result {
    @figures.has(FiledFigure { figure: found.figure, value: found.filed })
  }

  claim every filed in @figures {
    if now[filed.figure] != filed.value {
      any found in result { found.figure == filed.figure and found.filed == filed.value }
    }
  }

  claim result.size == @figures.count(filed => now[filed.figure] != filed.value)

  @figures
    .filter(filed => now[filed.figure] != filed.value)
    .map(filed => Difference { figure: filed.figure, filed: filed.value, now: now[filed.figure] })
}

pub fn Filing.matches(self, now: Values) -> Bool {
  claim result == every filed in @figures { now.get(filed.figure) == some(filed.value) }

  @figures.all(filed => now[filed.figure] == filed.value)
}

// A flag is never stored, so it can't be stale. `now` has each closed period's figures.
pub fn flagged(filings: [Filing], now: [Values]) -> List<Filing> {
  claim every filing in filings { result.has(filing) == differs(filing, now) }
  claim every filing in result { filings.has(filing) }
  claim result.size == filings.count(filing => differs(filing, now))

  filings.filter(filing => not filing.differences(now[filing.id.period]).is_empty())
}

pub spec fn differs(filing: Filing, now: [Values]) -> Bool {
  any filed in filing.figures {
    now.get(filing.id.period) is some(values) and values.get(filed.figure) != some(filed.value)
  }
}
