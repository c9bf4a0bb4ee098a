// The days on which a job has nobody at sea, or more than one person.
import ./days { CalendarSpan, Day, Span }
import ./runs { Run, runs_in }
import ./schedule { Schedule }

// A rotation as it stands. `worker` is a name, and no two members have the same one.
pub data Duty { rotation: Text, job: Text, worker: Text, schedule: Schedule }

spec fn is_gap(duties: [Duty], day: Day) -> Bool {
  every duty in duties { not duty.schedule.is_at_sea(day) }
}

// Someone with two overlapping rotations is still one person.
spec fn is_double(duties: [Duty], day: Day) -> Bool {
  any a in duties {
    any b in duties {
      a.worker != b.worker and a.schedule.is_at_sea(day) and b.schedule.is_at_sea(day)
    }
  }
}

// Returns who is at sea.
fn crew_on(duties: [Duty], day: Day) -> List<Text> {
  claim every j in 0..result.size {
    every i in 0..j { result[i] != result[j] }
  }

  claim every worker: Text {
    result.has(worker)
      == any duty in duties { duty.worker == worker and duty.schedule.is_at_sea(day) }
  }

  claim (result.size == 0) == is_gap(duties, day)
  claim (result.size > 1) == is_double(duties, day)

  var crew = List<Text>()
  for duty in duties {
    if duty.schedule.is_at_sea(day) { crew.push_unique(duty.worker) }
  }

  crew
}

// Each run of double coverage has the workers who are at sea for all of it.
pub data Coverage { gaps: List<Span>, doubles: List<Run<List<Text>>> }

pub fn coverage_of(duties: [Duty], window: CalendarSpan) -> Coverage {
  // It misses no day of a gap or of double coverage, and invents none.
  claim every day: Day {
    result.gaps.any(gap => gap.has(day)) == (window.has(day) and is_gap(duties, day))
  }

  claim every day: Day {
    result.doubles.any(run => run.span.has(day)) == (window.has(day) and is_double(duties, day))
  }

  runs = runs_in(window, day => crew_on(duties, day))
  Coverage {
    gaps: runs.filter(run => run.value.is_empty()).map(run => run.span),
    doubles: runs.filter(run => run.value.size > 1),
  }
}
