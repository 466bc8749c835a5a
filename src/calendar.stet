// Which month a document lands in, and which days have come.
must not panic

import error
import time { Date, YearMonth }

// Postgres has no year 0.
pub type Day = Date where it.year >= 1

// Months close in order, so those before `first_open` are the closed ones.
pub fn landing_month(dated: Date, first_open: YearMonth) -> YearMonth {
  claim (result.year, result.month) >= (first_open.year, first_open.month)
  claim if (dated.year, dated.month) < (first_open.year, first_open.month) {
    result == first_open
  } else {
    result.year == dated.year and result.month == dated.month
  }

  if dated.year_month() < first_open { first_open } else { dated.year_month() }
}

// The date in the world's earliest time zone, so that nobody's own date counts as the future.
pub fn today() -> Date { time.date(Clock.now() + 14h) }

// A mistyped year would otherwise hide a document in a month that's never reached.
pub fn refuse_future(field: Literal, day: Date) {
  if day > today() {
    fail error.with_field(error.bad_request("can't be in the future"), field)
  }
}
