import ./samples { day, fortnights, rhythm, span }

// The exception's revision is its trip's number, so that a test can tell where it came from.
fn Schedule.overriding(self, trip: TripNumber, override: Override) -> Schedule {
  @with_exception(trip, Exception { override, revision: trip })
}

fn spans(schedule: Schedule) -> List<Span> {
  schedule.trips_in(span(0, 100)).map(trip => trip.span)
}

test "a canceled trip has no days at sea until it's restored" {
  canceled = Schedule(fortnights()).overriding(2, :canceled)
  expect spans(canceled) == [span(0, 14), span(56, 70), span(84, 98)]
  expect not canceled.is_at_sea(day(28))
  expect canceled.with_exception(2, none) == Schedule(fortnights())
}

test "a moved trip is at sea on its own dates, even out of order" {
  moved = Schedule(fortnights()).overriding(1, :moved(span(72, 75)))
  expect spans(moved) == [span(28, 42), span(56, 70), span(72, 75), span(84, 98)]
  expect [0, 71, 72, 74, 75].filter(offset => moved.is_at_sea(day(offset))) == [72, 74]
}

test "a canceled trip stays canceled, however far its pattern shifts" {
  shift = each(-10, 3, 28)
  Changed { schedule, orphans, .. } =
    Schedule(fortnights()).overriding(3, :canceled).changed(day(15), :shift(shift))
  expect orphans.is_empty() and schedule.exceptions.keys() == [3]
  expect not schedule.is_at_sea(day(56 + shift)) and schedule.is_at_sea(day(28 + shift))
}

test "a moved trip keeps its dates when its pattern shifts" {
  moved = Schedule(fortnights()).overriding(2, :moved(span(30, 40)))
  expect spans(moved.changed(day(0), :shift(5)).schedule)
    == [span(5, 19), span(30, 40), span(61, 75), span(89, 103)]
}

test "after a new rhythm, an exception goes by its dates and not its number" {
  // Trip 4 was days 84 to 97. With three weeks on and off, that's within trip 3.
  Changed { schedule, orphans, .. } =
    Schedule(fortnights()).overriding(4, :canceled).changed(day(0), :rhythm(rhythm(21, 21)))
  expect orphans.is_empty() and schedule.exceptions.keys() == [3]
  expect spans(schedule) == [span(0, 21), span(42, 63)]
}

test "an exception that shares under half of a new trip is an orphan" {
  // Trip 3 was days 56 to 69, and the new trip 2 is days 42 to 62.
  Changed { schedule, orphans, .. } =
    Schedule(fortnights()).overriding(3, :canceled).changed(day(0), :rhythm(rhythm(21, 21)))
  expect schedule.exceptions.is_empty()
  expect orphans
    == [Orphan { exception: Exception { override: :canceled, revision: 3 }, meant: span(56, 70) }]
}

test "sharing exactly half is enough" {
  canceled = Schedule(fortnights()).overriding(1, :canceled)
  expect canceled.changed(day(0), :rhythm(rhythm(28, 28))).orphans.is_empty()
  expect canceled.changed(day(0), :rhythm(rhythm(29, 28))).orphans.size == 1
  expect canceled.changed(day(0), :rhythm(rhythm(7, 7))).orphans.is_empty()
  expect canceled.changed(day(0), :rhythm(rhythm(6, 7))).orphans.size == 1
}

test "when two trips become one, the second exception is an orphan" {
  back_to_back = fortnights().changed(day(1), :shift(-14))
  Changed { schedule, orphans, .. } = Schedule(back_to_back)
    .overriding(1, :canceled)
    .overriding(2, :canceled)
    .changed(day(0), :rhythm(rhythm(28, 28)))
  expect schedule.exceptions.keys() == [1]
    and orphans.map(orphan => orphan.exception.revision) == [2]
}

test "ending a pattern orphans only the exceptions of the trips that it drops" {
  Changed { schedule, orphans, .. } =
    Schedule(fortnights()).overriding(1, :canceled).overriding(3, :canceled).changed(day(30), :end)
  expect schedule.exceptions.keys() == [1] and orphans.map(orphan => orphan.meant) == [span(56, 70)]
}

test "an edit can't drop a trip that was moved to before its date" {
  early = Schedule(fortnights()).overriding(3, :moved(span(50, 64)))
  expect early.changed(day(51), :end) fails :changes_earlier_day
  expect early.changed(day(50), :end).orphans.size == 1
}

test "an end names the lowest trip that would outlast it, unless it's refused for another reason" {
  late =
    Schedule(fortnights()).overriding(2, :moved(span(50, 55))).overriding(1, :moved(span(51, 54)))
  expect late.changed(day(50), :end) fails :trip_after_end(1)
  expect late.with_exception(1, none).changed(day(50), :end) fails :trip_after_end(2)
  expect spans(late.changed(day(52), :end).schedule) == [span(50, 55), span(51, 54)]
  expect late.overriding(3, :moved(span(45, 48))).changed(day(50), :end) fails :changes_earlier_day
}
