// The days on which a worker leaves too soon after another trip.
import ./coverage { Duty }
import ./days { CalendarSpan, Day, Span }

pub type RestDays = Int where 1 <= it <= 365

// `days_at_home` is 0 if the trips touch or overlap.
pub data ShortRest { departs: Day, days_at_home: Int }

// A worker's trip, in the job that's being reported on or in another.
data Tour { span: Span, is_in_job: Bool }

// Returns a worker's short rests that end in the window, and that come before or after a trip in
// this job. `duties` is all of their rotations, since time at sea in another job isn't rest.
pub fn short_rests(
  duties: [Duty],
  job: Str,
  min_rest: RestDays,
  window: CalendarSpan,
) -> List<ShortRest> {
  reach = Span { ..window, start: max(window.start - min_rest, 0) }
  var tours = List<Tour>()
  for duty in duties {
    is_in_job = duty.job == job
    for trip in duty.schedule.trips_in(reach) { tours.push(Tour { span: trip.span, is_in_job }) }
  }

  tours.sort_by_int(tour => tour.span.start)
  rests_between(tours, min_rest, window)
}

spec fn is_too_soon(earlier: Tour, later: Tour, min_rest: Int) -> Bool {
  (earlier.is_in_job or later.is_in_job) and later.span.start - earlier.span.end < min_rest
}

spec fn leaves_too_soon(tours: [Tour], at: Int, min_rest: Int) -> Bool {
  0 <= at < tours.size and any before in 0..at { is_too_soon(tours[before], tours[at], min_rest) }
}

// `tours` is in the order that they start. Those that start on one day make one short rest.
fn rests_between(tours: [Tour], min_rest: RestDays, window: CalendarSpan) -> List<ShortRest> {
  // It misses no short rest, and invents none.
  claim every at, tour in tours {
    if window.has(tour.span.start) and leaves_too_soon(tours, at, min_rest) {
      result.any(rest => rest.departs == tour.span.start)
    }
  }

  claim every rest in result {
    window.has(rest.departs) and any at, tour in tours {
      tour.span.start == rest.departs and leaves_too_soon(tours, at, min_rest)
    }
  }

  // The first day at home after all of the tours so far, and after those that are in the job.
  var home: Int? = none, home_from_job: Int? = none
  var rests = List<ShortRest>()
  for at, tour in tours {
    invariant every i in 0..at { home is some(day) and tours[i].span.end <= day }
    invariant every i in 0..at {
      if tours[i].is_in_job { home_from_job is some(day) and tours[i].span.end <= day }
    }

    invariant if home is some(day) {
      any i in 0..at { tours[i].span.end == day }
    }

    invariant if home_from_job is some(day) {
      any i in 0..at { tours[i].is_in_job and tours[i].span.end == day }
    }

    Span { start, end } = tour.span
    since = if tour.is_in_job { home } else { home_from_job }
    if window.has(start) and since is some(day) and start - day < min_rest {
      if rests.last()?.departs == start { _ = rests.pop() }
      last_return = home else panic("there's an earlier tour")
      rests.push(ShortRest { departs: start, days_at_home: max(start - last_return, 0) })
    }

    home = max(home else end, end)
    if tour.is_in_job { home_from_job = max(home_from_job else end, end) }
  }

  rests
}
