// The days on which a worker leaves too soon after another trip.
import ./days { CalendarSpan, Day, Span }
import ./duty { Duty }
import ./pattern { TripNumber }

pub type RestDays = Int where 1 <= it <= 365

// `days_at_home` is 0 if the trips touch or overlap.
pub data ShortRest { departs: Day, days_at_home: Int }

// A worker's trip, in the job that's being reported on or in another. `duty` is a position in the
// list of their rotations.
data Tour { duty: Size, trip: TripNumber, span: Span, is_in_job: Bool }

// Whether the worker really makes this trip.
spec fn is_real(tour: Tour, duties: [Duty], job: Str) -> Bool {
  tour.duty < duties.size
    and duties[tour.duty].schedule.span_of(tour.trip) == tour.span
    and tour.is_in_job == (duties[tour.duty].job == job)
}

// Two trips that start on one day each follow the other.
spec fn follows(earlier: Tour, later: Tour) -> Bool {
  earlier != later and earlier.span.start <= later.span.start
}

spec fn is_too_soon(earlier: Tour, later: Tour, min_rest: Int) -> Bool {
  (earlier.is_in_job or later.is_in_job) and days_between(earlier, later) < min_rest
}

spec fn days_between(earlier: Tour, later: Tour) -> Int {
  max(later.span.start - earlier.span.end, 0)
}

spec fn ends_short_rest(tour: Tour, duties: [Duty], job: Str, min_rest: Int) -> Bool {
  is_real(tour, duties, job) and any earlier: Tour {
    is_real(earlier, duties, job)
      and follows(earlier, tour)
      and is_too_soon(earlier, tour, min_rest)
  }
}

// A rest counts from the latest return, in any job.
spec fn is_rest_before(days: Int, tour: Tour, duties: [Duty], job: Str) -> Bool {
  (every earlier: Tour {
    if is_real(earlier, duties, job) and follows(earlier, tour) {
      days <= days_between(earlier, tour)
    }
  })
    and any earlier: Tour {
      is_real(earlier, duties, job)
        and follows(earlier, tour)
        and days == days_between(earlier, tour)
    }
}

// Returns a worker's short rests that end in the window, and that come before or after a trip in
// this job. `duties` is all of their rotations, since time at sea in another job isn't rest.
pub fn short_rests(
  duties: [Duty],
  job: Str,
  min_rest: RestDays,
  window: CalendarSpan,
) -> List<ShortRest> {
  // It misses no short rest, even after a trip that ended before the window.
  claim every tour: Tour {
    if window.has(tour.span.start) and ends_short_rest(tour, duties, job, min_rest) {
      result.any(rest => rest.departs == tour.span.start)
    }
  }

  // It invents none, and gives each its true length.
  claim every rest in result {
    window.has(rest.departs) and any tour: Tour {
      tour.span.start == rest.departs
        and ends_short_rest(tour, duties, job, min_rest)
        and is_rest_before(rest.days_at_home, tour, duties, job)
    }
  }

  claim result.strictly_sorted((a, b) => a.departs < b.departs)

  reach = Span { ..window, start: max(window.start - min_rest, 0) }
  tours = tours_in(duties, job, reach)
  prove every i, earlier in tours {
    every j, later in tours {
      if follows(earlier, later) and is_too_soon(earlier, later, min_rest) {
        leaves_too_soon(tours, max(i, j), min_rest)
          and tours[max(i, j)].span.start == later.span.start
      }
    }
  }

  rests = rests_between(tours, min_rest, window)
  prove every rest in rests {
    every at, tour in tours {
      if is_rest_at(rest, tours, at, min_rest) and tours.get(at + 1)?.span.start != rest.departs {
        ends_short_rest(tour, duties, job, min_rest)
          and is_rest_before(rest.days_at_home, tour, duties, job)
      }
    }
  }

  rests
}

// Returns the trips that have a day in the window, each once, in the order that they start.
fn tours_in(duties: [Duty], job: Str, window: Span) -> List<Tour> {
  claim every tour in result { is_real(tour, duties, job) }
  claim every tour: Tour {
    if is_real(tour, duties, job) and tour.span.overlaps(window) { result.has(tour) }
  }

  claim every j in 0..result.size {
    every i in 0..j { follows(result[i], result[j]) }
  }

  var tours = List<Tour>()
  for at, duty in duties {
    invariant every tour in tours { tour.duty < at and is_real(tour, duties, job) }
    invariant every tour: Tour {
      if tour.duty < at and is_real(tour, duties, job) and tour.span.overlaps(window) {
        tours.has(tour)
      }
    }

    invariant every j in 0..tours.size {
      every i in 0..j { tours[i] != tours[j] }
    }

    is_in_job = duty.job == job
    trips = duty.schedule.trips_in(window)
    tours.append(trips.map(trip => Tour {
      duty: at,
      trip: trip.number,
      span: trip.span,
      is_in_job,
    }))
  }

  tours.sort_by_int(tour => tour.span.start)
  tours
}

spec fn leaves_too_soon(tours: [Tour], at: Int, min_rest: Int) -> Bool {
  0 <= at < tours.size and any before in 0..at { is_too_soon(tours[before], tours[at], min_rest) }
}

spec fn is_rest_at(rest: ShortRest, tours: [Tour], at: Int, min_rest: Int) -> Bool {
  leaves_too_soon(tours, at, min_rest)
    and rest.departs == tours[at].span.start
    and (every before in 0..at { rest.days_at_home <= days_between(tours[before], tours[at]) })
    and any before in 0..at { rest.days_at_home == days_between(tours[before], tours[at]) }
}

// Tours that start on one day make one short rest, which is that of the last of them.
fn rests_between(tours: [Tour], min_rest: RestDays, window: CalendarSpan) -> List<ShortRest> {
  proved require every j in 0..tours.size {
    every i in 0..j { follows(tours[i], tours[j]) }
  }

  // It misses no short rest, and invents none.
  claim every at, tour in tours {
    if window.has(tour.span.start) and leaves_too_soon(tours, at, min_rest) {
      result.any(rest => rest.departs == tour.span.start)
    }
  }

  claim every rest in result {
    window.has(rest.departs) and any at in 0..tours.size {
      is_rest_at(rest, tours, at, min_rest) and tours.get(at + 1)?.span.start != rest.departs
    }
  }

  claim result.strictly_sorted((a, b) => a.departs < b.departs)

  // The first day at home after all of the tours so far, and after those that are in the job.
  var home: Int? = none, home_from_job: Int? = none
  var rests = List<ShortRest>()
  for at, tour in tours {
    invariant every i in 0..at { home is some(day) and tours[i].span.end <= day }
    invariant every i in 0..at {
      if tours[i].is_in_job { home_from_job is some(day) and tours[i].span.end <= day }
    }

    invariant if home is some(day) {
      any i in 0..at { tours[i].span.end == day }
    }

    invariant if home_from_job is some(day) {
      any i in 0..at { tours[i].is_in_job and tours[i].span.end == day }
    }

    // Each rest is that of the last tour so far to start on its day.
    invariant every rest in rests {
      any i in 0..at {
        is_rest_at(rest, tours, i, min_rest)
          and (i + 1 == at or tours[i + 1].span.start != rest.departs)
      }
    }

    invariant rests.strictly_sorted((a, b) => a.departs < b.departs)
    invariant every rest in rests { at > 0 and rest.departs <= tours[at - 1].span.start }

    Span { start, end } = tour.span
    since = if tour.is_in_job { home } else { home_from_job }
    if window.has(start) and since is some(day) and start - day < min_rest {
      if rests.last()?.departs == start { _ = rests.pop() }
      last_return = home else panic("there's an earlier tour")
      rests.push(ShortRest { departs: start, days_at_home: max(start - last_return, 0) })
    }

    home = max(home else end, end)
    if tour.is_in_job { home_from_job = max(home_from_job else end, end) }
  }

  rests
}
