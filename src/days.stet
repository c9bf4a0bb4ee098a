// Calendar days as plain numbers, and stretches of them. A day has no time or zone.
import time

// A count of days from 1970-01-01. Shifts can carry a trip past the calendar's end, but by at most
// a year for each of a rotation's 5,000 revisions.
pub type Day = Int where 0 <= it <= 2_000_000

// Dates are accepted from 2000-01-01 to 2199-12-31.
pub const earliest_day = 10_957
pub const latest_day = 84_005
pub type CalendarDay = Int where earliest_day <= it <= latest_day

pub type CalendarDate = time.Date where 2000 <= it.year <= 2199, "must be in the years 2000 to 2199"

pub fn day_of(date: CalendarDate) -> CalendarDay { date.day_number() }

pub fn date_of(day: Day) -> time.Date { time.Date.from_day_number(day) }

// The days from `start` up to but not including `end`.
pub data Span { start: Int, end: Int } where 0 <= start < end <= 1_000_000_000

pub type CalendarSpan = Span where it.end <= latest_day + 1

pub fn Span.has(self, day: Int) -> Bool { @start <= day < @end }

pub fn Span.length(self) -> Int { @end - @start }

pub fn Span.overlaps(self, other: Span) -> Bool {
  claim result == any day: Int { @has(day) and other.has(day) }

  @start < other.end and other.start < @end
}

expect "{date_of(earliest_day)} {date_of(latest_day)}" == "2000-01-01 2199-12-31"
