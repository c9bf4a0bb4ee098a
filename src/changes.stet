// What a worker is told when their schedule has changed.
import ./days { CalendarSpan, Day, Span }
import ./runs { runs_in }
import ./schedule { Schedule }

// The days that are now at sea and weren't, and those that were and no longer are.
pub data Difference { added: List<Span>, removed: List<Span> }

pub fn Difference.is_empty(self) -> Bool { @added.is_empty() and @removed.is_empty() }

// `was` is none for a rotation that didn't exist yet.
pub fn difference(was: Schedule?, now: Schedule, window: CalendarSpan) -> Difference {
  // It has every day that changed, and no other.
  claim every day: Day {
    result.added.any(span => span.has(day))
      == (window.has(day) and now.is_at_sea(day) and not was_at_sea(was, day))
  }

  claim every day: Day {
    result.removed.any(span => span.has(day))
      == (window.has(day) and was_at_sea(was, day) and not now.is_at_sea(day))
  }

  runs = runs_in(window, day => (was_at_sea(was, day), now.is_at_sea(day)))
  Difference {
    added: runs.filter(run => run.value == (false, true)).map(run => run.span),
    removed: runs.filter(run => run.value == (true, false)).map(run => run.span),
  }
}

fn was_at_sea(was: Schedule?, day: Day) -> Bool {
  claim result == (was is some(schedule) and schedule.is_at_sea(day))

  was?.is_at_sea(day) else false
}
