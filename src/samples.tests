// Values that the tests of the rules share.
import ./days { CalendarDay, Span }
import ./pattern { Change, Length, Pattern, Rhythm }

// The tests count their days from this one, which is 2027-01-01.
pub const new_year = 20_819

pub fn day(offset: Int) -> CalendarDay { new_year + offset }

pub fn span(start: Int, end: Int) -> Span { Span { start: day(start), end: day(end) } }

pub fn rhythm(days_at_sea: Length, days_at_home: Length) -> Rhythm {
  Rhythm { days_at_sea, days_at_home }
}

pub fn turn(days_at_sea: Length, days_at_home: Length, start: Int) -> Change {
  :turn(rhythm(days_at_sea, days_at_home), day(start))
}

// Two weeks on and two weeks off, so trips start on days 0, 28, 56 and so on.
pub fn fortnights() -> Pattern { Pattern(day(0), rhythm(14, 14)) }
