fn day(text: Str) -> Date { Date.parse(text) else panic("that's a date") }

fn period(name: Code, first_day: Str, last_day: Str) -> Period {
  Period { name, first_day: day(first_day), last_day: day(last_day) }
}

fn two_months() -> Books {
  var books = Books {}
  books.add_period(period("jan", "2026-01-01", "2026-01-31"))
  books.add_period(period("feb", "2026-02-01", "2026-02-28"))
  books
}

fn code_of(attempt: fn() fails error.Error) -> Text {
  attempt() catch e { return e.client_code() }
  "ok"
}

test "periods leave no gap and don't overlap" {
  var books = two_months()
  first_day = each("2026-02-28", "2026-03-02", "2025-12-01")
  expect code_of(() => books.add_period(period("mar", first_day, "2026-03-31"))) == "not_next_day"
  expect code_of(() => books.add_period(period("feb", "2026-03-01", "2026-03-31"))) == "taken"
  expect code_of(() => books.add_period(period("mar", "2026-03-01", "2026-03-01"))) == "ok"
}

test "a period has its first and last days" {
  books = two_months()
  dates = ["2025-12-31", "2026-01-01", "2026-01-31", "2026-02-01", "2026-02-28", "2026-03-01"]
  expect dates.map(date => books.period_on(day(date)) else -1) == [-1, 0, 0, 1, 1, -1]
}

fn closing(edit books: Books, at: Size, country: Country, now: Str) -> Text {
  code_of(() => books.close(at, country, time.parse(now) else panic("that's a time")))
}

test "periods are closed once, in order, after their last day" {
  var books = two_months()
  (country, hour): (Country, Int) = each((:brazil, 3), (:mexico, 6))
  expect closing(edit books, 1, country, "2026-03-02T00:00:00Z") == "out_of_order"
  for now in ["2026-01-30T00:00:00Z", "2026-01-31T12:00:00Z", "2026-02-01T0{hour - 1}:59:59.999Z"] {
    expect closing(edit books, 0, country, now) == "period_running"
  }

  expect closing(edit books, 0, country, "2026-02-01T0{hour}:00:00Z") == "ok"
  expect closing(edit books, 0, country, "2026-03-02T00:00:00Z") == "period_closed"
  expect books.is_closed(0) and not books.is_closed(1)
}

test "a period may end on the last day that there is" {
  var books = Books {}
  all = period("all", "0000-01-01", "9999-12-31")
  expect code_of(() => books.add_period(all)) == "period_too_long"

  // One that long may have been saved before there was a limit.
  if each(false, true) {
    books.periods.push(all)
  } else {
    books.add_period(period("last", "9999-12-01", "9999-12-31"))
  }

  expect closing(edit books, 0, each(Country.all), "9999-12-31T23:59:59Z") == "period_running"
}

expect is_code("1.1.02") and is_code("iva_due") and is_code("2026-03")
expect not is_code(each("", "..", "a/b", "a b", "mês"))
