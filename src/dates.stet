// Stretches of days as the API writes them, with both ends included.
import error
import json { Json }
import time
import server/http
import ./days { CalendarDate, CalendarSpan, date_of, day_of, Span }

pub data Dates { first_day: time.Date, last_day: time.Date }
pub Dates is Json

pub fn dates_of(span: Span) -> Dates {
  Dates { first_day: date_of(span.start), last_day: date_of(span.end - 1) }
}

// Fails with 400 unless the dates are in order and cover at most `max_days`.
pub fn span_between(first: CalendarDate, last: CalendarDate, max_days: Int) -> CalendarSpan {
  (start, end) = (day_of(first), day_of(last) + 1)
  error.check(start < end, "the last day is before the first", code: "bad_dates")
  error.check(end - start <= max_days, "that's more than {max_days} days", code: "bad_dates")
  Span { start, end }
}

// Patterns needn't end, so a request that lists days says which ones it wants.
pub data Window { from: CalendarDate, to: CalendarDate }
pub Window is http.Query

const two_years = 731

pub fn Window.span(self) -> CalendarSpan { span_between(@from, @to, two_years) }
