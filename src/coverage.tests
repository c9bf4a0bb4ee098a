import ./samples { medic, span }

const covered = Coverage { gaps: [], doubles: [] }

test "partners who alternate cover every day once" {
  expect coverage_of([medic("ann", 0), medic("bo", 14)], span(0, 731)) == covered
}

test "shifting one partner leaves a gap before each trip, and double coverage after it" {
  coverage = coverage_of([medic("ann", 0), medic("bo", 16)], span(0, 57))
  expect coverage.gaps == [span(14, 16), span(42, 44)]
  expect coverage.doubles.map(run => run.span) == [span(28, 30), span(56, 57)]
  expect coverage.doubles[0].value == ["ann", "bo"]
}

test "a canceled trip is a gap, and a moved one counts on its own dates" {
  bo = medic("bo", 14)
  canceled = coverage_of([medic("ann", 0, [(2, :canceled)]), bo], span(0, 100))
  expect canceled == Coverage { gaps: [span(28, 42)], doubles: [] }

  moved = coverage_of([medic("ann", 0, [(2, :moved(span(31, 45)))]), bo], span(0, 100))
  expect moved.gaps == [span(28, 31)] and moved.doubles.map(run => run.span) == [span(42, 45)]
}

test "a run of double coverage ends when its crew changes" {
  doubles = coverage_of([medic("ann", 0), medic("bo", 4), medic("cy", 10)], span(0, 20)).doubles
  expect doubles.map(run => (run.span, run.value.join(" ")))
    == [(span(4, 10), "ann bo"), (span(10, 14), "ann bo cy"), (span(14, 18), "bo cy")]
}

test "a run of double coverage goes on when a worker passes from one rotation to another" {
  doubles = coverage_of([medic("ann", 0), medic("bo", 7), medic("ann", 14)], span(0, 28)).doubles
  expect doubles.map(run => (run.span, run.value.join(" "))) == [(span(7, 21), "ann bo")]
}

test "one worker with two rotations isn't double coverage" {
  expect coverage_of([medic("ann", 0), medic("ann", 7)], span(0, 21)) == covered
}

test "a job with no rotations is one gap" {
  expect coverage_of([], span(0, 100)).gaps == [span(0, 100)]
}
