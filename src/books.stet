// What a client defines. Nothing here is ever removed or reordered, so other rows refer to an
// account, a period, a figure or a report by its position.
import error
import json { Json }
import time { Date }
import ./clients { Country, Title }
import ./figures { Figure }
import ./reports { Report }

pub const max_accounts = 2_000
pub const max_periods = 360
pub const max_period_days = 371  // a year of 53 weeks

const code_characters =
  ascii_set_where(c => c is 'a'..='z' | 'A'..='Z' | '0'..='9' | '.' | '-' | '_')

// A name that can be part of a path, such as 1.1.02, 2026-03 or iva_due.
pub type Code = Text
  where is_code(it),
    "must be 1 to 40 letters, digits, dots, dashes and underscores, and not begin with a dot"

fn is_code(text: Str) -> Bool {
  1 <= text.size <= 40 and not text.starts_with(".") and text.bytes.all(c => code_characters.has(c))
}

pub data Account { code: Code, name: Title }
pub Account is Json

pub type Cycles = List<Code> where it.size <= 8

// `opens` names the longer cycles that begin with this period, such as "quarter" and "year".
pub data Period { name: Code, first_day: Date, last_day: Date, opens: Cycles = [] }
  where first_day <= last_day

pub Period is Json

// Periods follow one another without a gap, and are closed in order. `closed` counts those that
// are.
pub data Books {
  accounts: List<Account> = [],
  periods: List<Period> = [],
  closed: Size = 0,
  figures: List<Figure> = [],
  reports: List<Report> = [],
}

pub fn Books.find_account(self, code: Str) -> Size? { @accounts.find_where(it => it.code == code) }
pub fn Books.find_period(self, name: Str) -> Size? { @periods.find_where(it => it.name == name) }
pub fn Books.find_figure(self, name: Str) -> Size? { @figures.find_where(it => it.name == name) }
pub fn Books.find_report(self, name: Str) -> Size? { @reports.find_where(it => it.name == name) }

pub fn Books.period_on(self, date: Date) -> Size? {
  claim if result is some(at) {
    @periods.get(at) is some(period) and period.first_day <= date <= period.last_day
  }

  claim (result is none)
    == every period in @periods { date < period.first_day or date > period.last_day }

  @periods.find_where(period => period.first_day <= date <= period.last_day)
}

pub fn Books.is_closed(self, period: Size) -> Bool { period < @closed }

pub fn Books.add_account(edit self, take account: Account) {
  check_room(@accounts.size, max_accounts)
  if @find_account(account.code) is not none { fail taken(account.code) }
  @accounts.push(account)
}

pub fn Books.add_period(edit self, take period: Period) {
  check_room(@periods.size, max_periods)
  if @find_period(period.name) is not none { fail taken(period.name) }
  if @periods.last() is some(last) and last.last_day.plus_days(1) != some(period.first_day) {
    fail error.new(422, "a period begins the day after the last one", code: "not_next_day")
  }

  if period.last_day.day_number() - period.first_day.day_number() >= max_period_days {
    fail error.new(422, "a period has at most {max_period_days} days", code: "period_too_long")
  }

  @periods.push(period)
}

// Closing can't be undone, so a period that's still running is refused.
pub fn Books.close(edit self, period: Size, country: Country, now: Moment) {
  require period < @periods.size

  // The next period can be closed from 03:00 or 06:00 UTC on the day after its last.
  spec delay = match country {
    :brazil => 27h
    :mexico => 30h
  }

  claim succeeds
    == (period == old @closed and now >= @periods[period].last_day.start_of_day() + delay)

  if @is_closed(period) {
    fail error.conflict("that period is closed", code: "period_closed")
  }

  if period > @closed {
    fail error.conflict("an earlier period is open", code: "out_of_order")
  }

  if now < country.end_of_day(@periods[period].last_day) {
    fail error.conflict("that period hasn't ended", code: "period_running")
  }

  @closed += 1
}

// Returns whether these books keep everything that `earlier` had settled.
pub fn Books.extends(self, earlier: Books) -> Bool {
  @closed >= earlier.closed
    and @accounts.first_items(earlier.accounts.size) == earlier.accounts
    and @periods.first_items(earlier.periods.size) == earlier.periods
    and @reports.first_items(earlier.reports.size) == earlier.reports
    and @figures.first_items(earlier.figures.size).map(figure => figure.before(earlier.closed))
      == earlier.figures.map(figure => figure.before(earlier.closed))
}

pub fn check_room(count: Int, limit: Int) {
  if count >= limit {
    fail error.conflict("a client may have {limit} of these", code: "over_quota")
  }
}

pub fn taken(name: Str) -> error.Error {
  error.with_field(error.conflict("that name is in use", code: "taken"), name)
}

pub fn unknown(name: Str) -> error.Error {
  error.with_field(error.new(422, "that isn't defined", code: "unknown_name"), name)
}
