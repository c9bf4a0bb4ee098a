// The days on which a worker is at sea in two jobs at once.
import ./days { CalendarSpan, Day, Span }
import ./duty { Duty }
import ./runs { runs_in }

pub data DoubleBooking { other_job: Text, span: Span }

spec fn works(duties: [Duty], job: Str, day: Day) -> Bool {
  any duty in duties { duty.job == job and duty.schedule.is_at_sea(day) }
}

spec fn works_both(duties: [Duty], job: Str, other: Str, day: Day) -> Bool {
  other != job and works(duties, job, day) and works(duties, other, day)
}

spec fn lists(bookings: [DoubleBooking], other: Str, day: Day) -> Bool {
  any booking in bookings { booking.other_job == other and booking.span.has(day) }
}

// Whether no two stretches with the same job touch or overlap.
spec fn are_apart(bookings: [DoubleBooking]) -> Bool {
  every j in 0..bookings.size {
    every i in 0..j {
      (a, b) = (bookings[i], bookings[j])
      a.other_job != b.other_job or a.span.end < b.span.start or b.span.end < a.span.start
    }
  }
}

// Returns the stretches of the window on which a worker is at sea in both this job and another, by
// first day and then by that job. `duties` is all of their rotations.
pub fn double_bookings(duties: [Duty], job: Str, window: CalendarSpan) -> List<DoubleBooking> {
  // It misses no such day, and invents none.
  claim every other: Text, day: Day {
    lists(result, other, day) == (window.has(day) and works_both(duties, job, other, day))
  }

  // Each stretch is cut to the window, and none is cut in two or listed twice.
  claim every booking in result {
    window.start <= booking.span.start and booking.span.end <= window.end
  }

  claim are_apart(result)

  here = days_at_sea(duties, job, window)
  other_jobs = Set.of(duties.map(duty => duty.job).filter(other => other != job))
  var bookings = List<DoubleBooking>()
  for other_job in other_jobs {
    invariant every booking in bookings { not _rest.has(booking.other_job) }
    invariant every other: Text, day: Day {
      if not _rest.has(other) {
        lists(bookings, other, day) == (window.has(day) and works_both(duties, job, other, day))
      }
    }

    invariant are_apart(bookings)

    there = days_at_sea(duties, other_job, window)
    runs = runs_in(window, day => here[day - window.start] and there[day - window.start])
    bookings += runs
      .filter(run => run.value)
      .map(run => DoubleBooking { other_job, span: run.span })
  }

  bookings.sort_by(booking => (booking.span.start, booking.other_job[..]))
  bookings
}

// Returns whether the worker is at sea in this job, for each day of the window.
fn days_at_sea(duties: [Duty], job: Str, window: CalendarSpan) -> List<Bool> {
  claim result.size == window.length()
  claim every day: Day {
    if window.has(day) { result[day - window.start] == works(duties, job, day) }
  }

  in_job = duties.filter(duty => duty.job == job)
  List.filled_by(
    window.length(),
    i => in_job.any(duty => duty.schedule.is_at_sea(window.start + i)),
  )
}
