import ./samples { day, fortnights, rhythm, span }

test "a pattern repeats from its first day" {
  trips = [-1, 0, 13, 14, 27, 28].map(offset => fortnights().trip_on(day(offset)) else 0)
  expect trips == [0, 1, 1, 0, 0, 2]
  expect fortnights().span_of(3) == span(56, 70)
}

test "a pattern stops after its last trip" {
  pattern = Pattern(day(0), rhythm(14, 14), trips: 2)
  expect pattern.trip_on(day(56)) is none and pattern.span_of(3) is none
  expect pattern.trips_in(span(0, 365)).size == 2
}

test "an endless pattern outlasts the calendar" {
  expect Pattern(days.earliest_day, rhythm(1, 1)).trip_on(days.latest_day) is not none
}

test "a window has the trips that are at sea during it" (beat: Rhythm, start: i8, length: u8) {
  pattern = Pattern(day(0), beat, trips: 5)
  window = span(start, Int(start) + length + 1)
  var expected = List<TripNumber>()
  for each_day in window.start..window.end {
    if pattern.trip_on(each_day) is some(trip) { _ = expected.push_unique(trip) }
  }

  expect pattern.trips_in(window).map(trip => trip.number) == expected
}
