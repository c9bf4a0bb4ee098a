import ./samples { day, duty_in, fortnights, one_trip, span }
import ./schedule { Exception, Schedule }

// Returns each departure and the days at home before it, for a medic who needs a week of rest.
fn rests(duties: [Duty], window: CalendarSpan = span(0, 200)) -> List<(Int, Int)> {
  short_rests(duties, "medic", 7, window).map(rest => (rest.departs - day(0), rest.days_at_home))
}

test "a rest is short if it's under the job's minimum" {
  shifted = Schedule(fortnights()).changed(day(15), :shift(-7)).schedule
  expect rests([duty_in("medic", shifted)]) == []
  expect rests([duty_in("medic", shifted.changed(day(15), :shift(-1)).schedule)]) == [(20, 6)]
}

test "a moved trip can squeeze the rests on both sides" {
  moved = Exception { override: :moved(span(16, 53)), revision: 1 }
  expect rests([duty_in("medic", Schedule(fortnights()).with_exception(2, moved))])
    == [(16, 2), (56, 3)]
}

test "trips that touch or overlap leave no rest" {
  start = each(14, 10, 0)
  expect rests([one_trip("medic", 0, 14), one_trip("medic", start, 20)]) == [(start, 0)]
}

test "a rest counts from the latest return, and not from the latest trip's" {
  trips = [one_trip("medic", 0, 40), one_trip("medic", 5, 10), one_trip("medic", 43, 50)]
  expect rests(trips) == [(5, 0), (43, 3)]
}

test "time at sea in another job isn't rest" {
  expect rests([one_trip("cook", 0, 14), one_trip("medic", 16, 20)]) == [(16, 2)]
  expect rests([one_trip("medic", 0, 14), one_trip("cook", 16, 20)]) == [(16, 2)]
  expect rests([one_trip("cook", 0, 14), one_trip("cook", 16, 20)]) == []
}

test "a short rest is in the window if the departure after it is" {
  trips = [one_trip("medic", 0, 14), one_trip("medic", 20, 30)]
  expect rests(trips, span(20, 21)) == [(20, 6)]
  expect rests(trips, span(0, 20)) == [] and rests(trips, span(21, 40)) == []
}

test "trips that start on one day make one short rest" {
  trips = [one_trip("medic", 0, 14), one_trip("medic", 16, 20), one_trip("cook", 16, 18)]
  expect rests(trips) == [(16, 0)]
}
