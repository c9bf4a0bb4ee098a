import ./samples { day, fortnights, span }

// The exception's revision is its trip's number, so that a test can tell where it came from.
fn Schedule.overriding(self, trip: TripNumber, override: Override) -> Schedule {
  @with_exception(trip, Exception { override, revision: trip })
}

fn spans(schedule: Schedule) -> List<Span> {
  schedule.trips_in(span(0, 100)).map(trip => trip.span)
}

test "a canceled trip has no days at sea until it's restored" {
  canceled = Schedule(fortnights()).overriding(2, :canceled)
  expect spans(canceled) == [span(0, 14), span(56, 70), span(84, 98)]
  expect not canceled.is_at_sea(day(28))
  expect canceled.with_exception(2, none) == Schedule(fortnights())
}

test "a moved trip is at sea on its own dates, even out of order" {
  moved = Schedule(fortnights()).overriding(1, :moved(span(72, 75)))
  expect spans(moved) == [span(28, 42), span(56, 70), span(72, 75), span(84, 98)]
  expect [0, 71, 72, 74, 75].filter(offset => moved.is_at_sea(day(offset))) == [72, 74]
}
