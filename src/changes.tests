import ./pattern { Change }
import ./samples { day, fortnights, span }
import ./schedule { Exception }

fn after(from: Int, change: Change) -> Difference {
  was = Schedule(fortnights())
  difference(was, was.changed(day(from), change).schedule, span(0, 71))
}

test "a shift changes only the ends of each trip" {
  expect after(20, :shift(2))
    == Difference { added: [span(42, 44), span(70, 71)], removed: [span(28, 30), span(56, 58)] }
}

test "a split changes nothing" { expect after(20, :split).is_empty() }

test "a shift by a whole cycle changes one trip, and the one that's canceled" {
  expect after(0, :shift(28)) == Difference { added: [], removed: [span(0, 14)] }

  was = Schedule(fortnights()).with_exception(2, Exception { override: :canceled, revision: 1 })
  expect difference(was, was.changed(day(0), :shift(28)).schedule, span(0, 200))
    == Difference { added: [span(28, 42)], removed: [span(0, 14), span(56, 70)] }
}

test "all the days of a new rotation are added" {
  expect difference(none, Schedule(fortnights()), span(7, 50))
    == Difference { added: [span(7, 14), span(28, 42)], removed: [] }
}
