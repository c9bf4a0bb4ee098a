// The days on which a job has nobody at sea, or more than one person.
import ./days { CalendarSpan, Day, Span }
import ./duty { Duty }
import ./runs { Run, runs_in }

spec fn is_gap(duties: [Duty], day: Day) -> Bool {
  every duty in duties { not duty.schedule.is_at_sea(day) }
}

// Someone with two overlapping rotations is still one person.
spec fn is_double(duties: [Duty], day: Day) -> Bool {
  any a in duties {
    any b in duties {
      a.worker != b.worker and a.schedule.is_at_sea(day) and b.schedule.is_at_sea(day)
    }
  }
}

spec fn is_aboard(duties: [Duty], worker: Text, day: Day) -> Bool {
  any duty in duties { duty.worker == worker and duty.schedule.is_at_sea(day) }
}

// Returns who is at sea. They're sorted, so that the same people always make the same list,
// whichever of their rotations they're on.
fn crew_on(duties: [Duty], day: Day) -> List<Text> {
  claim result.strictly_sorted((a, b) => a < b)
  claim every worker: Text { result.has(worker) == is_aboard(duties, worker, day) }
  claim (result.size == 0) == is_gap(duties, day)
  claim (result.size > 1) == is_double(duties, day)

  var crew = List<Text>()
  for duty in duties {
    if duty.schedule.is_at_sea(day) { crew.push(duty.worker) }
  }

  crew.sort()
  crew.dedup()
  prove every duty in duties {
    if duty.schedule.is_at_sea(day) { crew.has(duty.worker) }
  }

  crew
}

spec fn same_people(a: [Text], b: [Text]) -> Bool {
  (every worker in a { b.has(worker) }) and every worker in b { a.has(worker) }
}

// Each run of double coverage has the workers who are at sea for all of it.
pub data Coverage { gaps: List<Span>, doubles: List<Run<List<Text>>> }

pub fn coverage_of(duties: [Duty], window: CalendarSpan) -> Coverage {
  // It misses no day of a gap or of double coverage, and invents none.
  claim every day: Day {
    result.gaps.any(gap => gap.has(day)) == (window.has(day) and is_gap(duties, day))
  }

  claim every day: Day {
    result.doubles.any(run => run.span.has(day)) == (window.has(day) and is_double(duties, day))
  }

  // A run names just the people who are at sea on each of its days, once each.
  claim every run in result.doubles {
    run.value.strictly_sorted((a, b) => a < b) and every day: Day, worker: Text {
      if run.span.has(day) { run.value.has(worker) == is_aboard(duties, worker, day) }
    }
  }

  // Runs are in order, and one follows straight on from another only if someone joins or leaves.
  claim every j, later in result.doubles {
    every earlier in result.doubles[..j] {
      earlier.span.end < later.span.start
        or (earlier.span.end == later.span.start and not same_people(earlier.value, later.value))
    }
  }

  // Gaps are in order, and none is cut in two.
  claim every j in 0..result.gaps.size {
    every i in 0..j { result.gaps[i].end < result.gaps[j].start }
  }

  runs = runs_in(window, day => crew_on(duties, day))
  prove every run in runs { run.span.has(run.span.start) and window.has(run.span.start) }
  prove every run in runs { run.value == crew_on(duties, run.span.start) }
  prove every a in runs {
    every b in runs {
      if same_people(a.value, b.value) { a.value == b.value }
    }
  } by {
    same_members_sorted(a.value, b.value, (x, y) => x < y)
  }

  Coverage {
    gaps: runs.filter(run => run.value.is_empty()).map(run => run.span),
    doubles: runs.filter(run => run.value.size > 1),
  }
}
