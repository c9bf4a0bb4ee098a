// Values that the tests of the rules share.
import ./days { CalendarDay, Span }
import ./duty { Duty }
import ./pattern { Change, Length, Pattern, Rhythm, TripNumber }
import ./schedule { Exception, Override, Schedule }

// The tests count their days from this one, which is 2027-01-01.
pub const new_year = 20_819

pub fn day(offset: Int) -> CalendarDay { new_year + offset }

pub fn span(start: Int, end: Int) -> Span { Span { start: day(start), end: day(end) } }

pub fn rhythm(days_at_sea: Length, days_at_home: Length) -> Rhythm {
  Rhythm { days_at_sea, days_at_home }
}

pub fn turn(days_at_sea: Length, days_at_home: Length, start: Int) -> Change {
  :turn(rhythm(days_at_sea, days_at_home), day(start))
}

// Two weeks on and two weeks off, so trips start on days 0, 28, 56 and so on.
pub fn fortnights() -> Pattern { Pattern(day(0), rhythm(14, 14)) }

// A medic's rotation, with two weeks on and two weeks off from this day.
pub fn medic(worker: Str, first_day: Int, overrides: [(TripNumber, Override)] = []) -> Duty {
  var schedule = Schedule(Pattern(day(first_day), rhythm(14, 14)))
  for (trip, override) in overrides {
    schedule = schedule.with_exception(trip, Exception { override, revision: trip })
  }

  Duty { rotation: "{worker} {first_day}", job: "medic", worker, schedule }
}

// Ann's rotation in this job.
pub fn duty_in(job: Str, schedule: Schedule) -> Duty {
  Duty { rotation: job, job, worker: "ann", schedule }
}

pub fn one_trip(job: Str, start: Int, end: Int) -> Duty {
  duty_in(job, Schedule(Pattern(day(start), rhythm(end - start, 1), trips: 1)))
}
