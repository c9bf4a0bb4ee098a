import ./samples { day, fortnights, rhythm, span, turn }

fn cancel(trip: TripNumber) -> Edit { :trip(TripEdit { trip, override: :canceled }) }

fn restore(trip: TripNumber) -> Edit { :trip(TripEdit { trip, override: none }) }

fn move(trip: TripNumber, to: Span) -> Edit { :trip(TripEdit { trip, override: :moved(to) }) }

fn onward(from: Int, change: Change) -> Edit { :pattern(PatternEdit { from: day(from), change }) }

const three_weeks = Change.rhythm(rhythm(21, 21))

// Makes the edits in order. None of their authors has seen any of the others. The orphans are those
// of all the edits.
fn race(edits: [Edit], seen: Schedule = Schedule(fortnights())) -> Changed {
  var timeline = Timeline { seen, unseen: [], now: seen }, orphans = List<Orphan>()
  for at, wanted in edits {
    changed = merge(timeline, wanted, at + 1)
    if wanted is :pattern(made) {
      timeline.unseen.push(Step { made, after: changed.schedule.pattern })
    }

    timeline.now = changed.schedule
    orphans += changed.orphans
  }

  Changed { schedule: timeline.now, orphans }
}

fn starts(changed: Changed) -> List<Int> {
  changed.schedule.trips_in(span(-20, 120)).map(trip => trip.span.start - day(0))
}

test "a cancellation and an edit of the pattern give the same result in either order" {
  trip_edit = cancel(each(1..=6))
  pattern_edit = onward(
    each(-5, 20, 50),
    each(:split, :shift(28), :shift(-3), three_weeks, turn(21, 21, 63), :end),
  )
  first = race([trip_edit, pattern_edit])
  second = race([pattern_edit, trip_edit])
  expect first.schedule.trips_in(span(0, 400)) == second.schedule.trips_in(span(0, 400))
  expect first.orphans.map(orphan => orphan.meant) == second.orphans.map(orphan => orphan.meant)
}

test "a late cancellation finds its trip after a shift and a new rhythm" {
  // Trip 4 moves to days 86 to 99, and is then within trip 3.
  expect starts(race([onward(0, :shift(2)), onward(0, three_weeks), cancel(4)])) == [2, 44]
}

test "a late edit of a trip that's gone goes back to its author" {
  expect race([onward(30, :end), move(3, span(60, 70))]).orphans.map(orphan => orphan.meant)
    == [span(56, 70)]
  expect race([onward(30, :end), restore(3)]) fails :trip_gone
}

test "edits of different trips merge, and so do equal edits of one" {
  expect starts(race([cancel(1), move(2, span(30, 40)), cancel(1)])) == [30, 56, 84, 112]
  expect race([cancel(1), cancel(1)]).schedule.exceptions[1].revision == 1
}

test "an exception is only replaced by someone who has seen it" {
  late = each(move(4, span(90, 99)), restore(4))
  expect race([cancel(4), late]) fails :trip_edited
  expect race([cancel(4), onward(0, three_weeks), late]) fails :trip_edited

  seen = race([cancel(4)]).schedule
  expect starts(race([onward(0, three_weeks), late], seen)).size == 3
}

test "shifts from different trips add up, but not two from the same one" {
  expect starts(race([onward(70, :shift(3)), onward(20, :shift(1))])) == [0, 29, 57, 88, 116]
  expect starts(race([onward(20, :shift(1)), onward(70, :shift(3))])) == [0, 29, 57, 88, 116]
  expect race([onward(20, :shift(1)), onward(25, :shift(1))]) fails :pattern_edited
}

test "an edit is refused once a trip has been shifted across its date" {
  change = each(:shift(2), three_weeks, :end)
  expect race([onward(-10, :shift(-1)), onward(56, change)]) fails :pattern_edited
  expect starts(race([onward(-10, :shift(-1)), onward(50, change)]))[..2] == [-1, 27]
}

test "a shift is refused if it takes a trip past an end that its author hasn't seen" {
  expect race([onward(31, :end), onward(0, :shift(3))]) fails :pattern_edited
  expect starts(race([onward(31, :end), onward(0, :shift(2))])) == [2, 30]

  // Neither of these would alone.
  expect race([onward(31, :end), onward(0, :shift(2)), onward(20, :shift(2))]) fails :pattern_edited
}

test "a late shift takes the pattern's end as far as the first unseen end, and no further" {
  // Its second trip starts on day 28, and it ends on day 42.
  seen = Schedule(Pattern(day(0), rhythm(14, 14), trips: 2))
  ends = each([50, 46], [46, 50]).map(from => onward(from, :end))
  for (days, end) in [(-3, 39), (0, 42), (3, 45), (4, 46), (10, 46)] {
    expect race(ends + [onward(20, :shift(days))], seen).schedule.pattern.end() == day(end)
  }

  there_and_back = [onward(20, :shift(10)), onward(-10, :shift(-10))]
  expect race(ends + there_and_back, seen).schedule.pattern.end() == day(46)
}

test "a late shift moves an end that has already been taken past the unseen one" {
  made = PatternEdit { from: day(31), change: :end }
  ended = fortnights().changed(made.from, made.change)
  timeline = Timeline {
    seen: Schedule(fortnights()),
    unseen: [Step { made, after: ended }],
    now: Schedule(ended.changed(day(20), :shift(1))),
  }

  days = each(-5, 1)
  expect merge(timeline, onward(-10, :shift(days)), 4).schedule.pattern.end() == day(32 + days)
}

test "a move is refused if it takes a trip past an end that its author hasn't seen" {
  (end, late) = (onward(31, :end), move(2, span(31, 45)))
  expect race([end, late]) fails :moved_past_end
  expect starts(race([end, move(2, span(30, 45))])) == [0, 30]
  expect race([end, cancel(2), late]) fails :trip_edited
  expect race([end, onward(20, :end), late]).orphans.size == 1
}

test "a new rhythm doesn't erase an edit that its author hasn't seen" {
  for unseen in [
    onward(70, :shift(3)),
    onward(70, :rhythm(rhythm(7, 7))),
    onward(20, :rhythm(rhythm(7, 7))),
  ] {
    expect race([unseen, onward(20, three_weeks)]) fails :pattern_edited
  }

  expect starts(race([onward(20, :shift(3)), onward(20, three_weeks)])) == [0, 31, 73, 115]
  expect starts(race([onward(20, three_weeks), onward(28, :shift(3))])) == [0, 31, 73, 115]
  expect starts(race([onward(20, three_weeks), onward(70, :rhythm(rhythm(14, 14)))]))
    == [0, 28, 70, 98]
}

test "an end or a shift is refused once a rhythm has changed the last trip before its date" {
  change = each(Change.shift(3), :end)

  // Trip 2 was days 28 to 41, and is now a week longer. Trip 3 has left day 56 for day 70.
  for from in [29, 56, 70] {
    expect race([onward(20, three_weeks), onward(from, change)]) fails :pattern_edited
    expect starts(race([onward(20, three_weeks), onward(from, :split)])) == [0, 28, 70, 112]
  }

  // Days 84 to 97 were trip 4, and are now trip 3.
  expect starts(race([onward(0, :rhythm(rhythm(14, 28))), onward(100, change)])) == [0, 42, 84]
}

test "a turn collides with what a rhythm does, and with a shift from its own trip" {
  late = onward(20, turn(21, 21, 35))
  expect starts(race([onward(-5, :shift(1)), late])) == [1, 35, 77, 119]

  unseen = onward(each(20, 70), each(:shift(3), three_weeks, turn(7, 7, 90)))
  expect race([unseen, late]) fails :pattern_edited
}

test "an unseen turn counts as a rhythm, and not as a shift" {
  unseen = onward(20, turn(21, 21, 35))
  expect starts(race([unseen, onward(20, :shift(2))])) == [0, 37, 79]
  expect race([unseen, onward(30, each(:shift(2), :end))]) fails :pattern_edited
}

test "a late rhythm doesn't replace a turn that was taken past its date" {
  // Trip 2 has left day 28 for day 35.
  (unseen, weekly) = (onward(20, turn(21, 21, 35)), Change.rhythm(rhythm(7, 7)))
  expect race([unseen, onward(each(28, 29, 35), weekly)]) fails :pattern_edited
  expect starts(race([unseen, onward(36, weekly)])) == [0, 35, 77, 91, 105, 119]
}

test "a rhythm is compared with the pattern just before it, and not with the author's" {
  edits = [onward(0, :shift(2)), onward(50, three_weeks), onward(50, :end)]
  expect starts(race(edits)) == [2, 30]
}

test "a trip has to be in the pattern, and within the calendar" {
  expect race([cancel(3)], Schedule(Pattern(day(0), rhythm(7, 7), trips: 2))) fails :no_such_trip
  expect race([cancel(99_999)]) fails :outside_calendar
}
