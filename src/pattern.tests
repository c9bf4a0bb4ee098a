import ./samples { day, fortnights, rhythm, span, turn }

test "a pattern repeats from its first day" {
  trips = [-1, 0, 13, 14, 27, 28].map(offset => fortnights().trip_on(day(offset)) else 0)
  expect trips == [0, 1, 1, 0, 0, 2]
  expect fortnights().span_of(3) == span(56, 70)
}

test "a pattern stops after its last trip" {
  pattern = Pattern(day(0), rhythm(14, 14), trips: 2)
  expect pattern.trip_on(day(56)) is none and pattern.span_of(3) is none
  expect pattern.trips_in(span(0, 365)).size == 2
}

test "an endless pattern outlasts the calendar" {
  expect Pattern(days.earliest_day, rhythm(1, 1)).trip_on(days.latest_day) is not none
}

test "a window has the trips that are at sea during it" (beat: Rhythm, start: i8, length: u8) {
  pattern = Pattern(day(0), beat, trips: 5)
  window = span(start, Int(start) + length + 1)
  var expected = List<TripNumber>()
  for each_day in window.start..window.end {
    if pattern.trip_on(each_day) is some(trip) { _ = expected.push_unique(trip) }
  }

  expect pattern.trips_in(window).map(trip => trip.number) == expected
}

fn starts(pattern: Pattern) -> List<Int> {
  pattern.trips_in(span(-100, 120)).map(trip => trip.span.start - day(0))
}

test "a shift moves the trips that start on or after its date" {
  expect starts(fortnights().changed(day(28), :shift(2))) == [0, 30, 58, 86, 114]
  expect starts(fortnights().changed(day(29), :shift(2))) == [0, 28, 58, 86, 114]
  expect starts(fortnights().changed(days.earliest_day, :shift(-3))) == [-3, 25, 53, 81, 109]
}

test "a shift carries later shifts along" {
  pattern = fortnights().changed(day(80), :shift(3)).changed(day(20), :shift(1))
  expect starts(pattern) == [0, 29, 57, 88, 116]
}

test "a shift backward stops at its date, at the trip before, and at the calendar's edge" {
  expect fortnights().changed(day(26), :shift(-2)).span_of(2) == span(26, 40)
  expect fortnights().changed(day(26), :shift(-3)) fails :changes_earlier_day
  expect fortnights().changed(day(1), :shift(-14)).span_of(2) == span(14, 28)
  expect fortnights().changed(day(1), :shift(-15)) fails :overlaps_previous_trip
  expect Pattern(days.earliest_day, rhythm(7, 7))
    .changed(days.earliest_day, :shift(-1)) fails :outside_calendar
}

test "a new rhythm starts with the first trip that it reaches, and replaces later shifts" {
  pattern = fortnights().changed(day(80), :shift(3)).changed(day(20), :rhythm(rhythm(21, 21)))
  expect starts(pattern) == [0, 28, 70, 112]
  expect pattern.span_of(1) == span(0, 14) and pattern.span_of(2) == span(28, 49)
}

test "restating the rhythm keeps later shifts" {
  shifted = fortnights().changed(day(80), :shift(3))
  expect starts(shifted.changed(day(20), :rhythm(rhythm(14, 14)))) == starts(shifted)
}

test "an ended pattern finishes the trip that's under way" {
  ended = fortnights().changed(day(60), :end)
  expect starts(ended) == [0, 28, 56] and ended.span_of(3) == span(56, 70)
  expect ended.changed(day(60), :split) fails :no_trips
  expect starts(ended.changed(day(0), :shift(10))) == [10, 38, 66]
}

test "a new rhythm doesn't start trips after a pattern's end" {
  ended = fortnights().changed(day(60), :end)
  expect starts(ended.changed(day(0), :rhythm(rhythm(7, 7)))) == [0, 14, 28, 42, 56]
  expect starts(ended.changed(day(0), :rhythm(rhythm(35, 35)))) == [0]
}

test "a turn starts on its own day, and replaces later shifts even in the same rhythm" {
  shifted = fortnights().changed(day(80), :shift(3))
  expect starts(shifted.changed(day(20), turn(14, 14, 28))) == starts(fortnights())
  expect starts(shifted.changed(day(20), turn(21, 21, 35))) == [0, 35, 77, 119]
}

test "a turn starts after the trip before it, and within the calendar" {
  expect fortnights().changed(day(1), turn(7, 7, 14)).span_of(2) == span(14, 21)
  expect fortnights().changed(day(1), turn(7, 7, 13)) fails :overlaps_previous_trip

  last = days.latest_day
  expect fortnights().changed(day(1), :turn(rhythm(7, 7), last)).trip_on(last) == 2
  expect fortnights().changed(day(1), :turn(rhythm(7, 7), last + 1)) fails :outside_calendar
}

test "a turn that comes after a pattern's end has no trips, and doesn't move the end" {
  ended = fortnights().changed(day(60), :end)
  expect starts(ended.changed(day(30), turn(21, 21, 59))) == [0, 28, 59]

  missed = ended.changed(day(30), turn(21, 21, 60))
  expect starts(missed) == [0, 28] and missed.end() == day(60)
  expect ended.changed(day(0), turn(21, 21, 60)).parts.is_empty()
}

type Date = Int where 0 <= it <= 100
type Days = Int where 1 <= it <= 30

test "no series of rhythms moves a pattern's end" (
  ended_from: Date,
  edits: List<(Date, Days, Days)>,
) {
  (finite, end) = each(
    (fortnights().changed(day(ended_from), :end), Int(ended_from)),
    (Pattern(day(0), rhythm(14, 14), trips: 3), 70),
  )

  // It always has the trips that an endless pattern would start before that day.
  var ended = finite, open = fortnights()
  for (from, at_sea, at_home) in edits {
    change = Change.rhythm(rhythm(at_sea, at_home))
    open = open.changed(day(from), change)
    ended = ended.changed(day(from), change) catch :no_trips { ended }
    expect ended.trips_in(span(-1, 9_999)) == open.trips_in(span(-1, end))
  }
}

test "splitting twice in one place makes one split" {
  split = fortnights().changed(day(30), :split)
  expect split.parts.size == 2 and split.changed(day(40), :split) == split
}
