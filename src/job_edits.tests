import ./pattern { Pattern }
import ./samples { day, rhythm, span }
import ./schedule { Schedule }
import ./state { empty_state, Job, Person, Revision, Rotation }

// The inputs are small, so that starts often tie, and turns often meet an end or an earlier trip.
type Date = Int where 0 <= it <= 20
type Days = Int where 1 <= it <= 6
type Handover = Int where 0 <= it <= 2

data Hired { first_day: Date, at_sea: Days, at_home: Days, trips: Days }

// Returns the start and the end of each trip.
fn Hired.dates(self) -> List<(Int, Int)> {
  starts = List.filled_by(@trips, i => @first_day + i * (@at_sea + @at_home))
  starts.map(start => (start, start + @at_sea))
}

// A rotation's id is its position.
fn state_with(crew: [Hired], author: Person) -> State {
  var state = empty_state()
  state.jobs.insert("medic", Job { name: "Medic", min_rest_days: 7 })
  for at, Hired { first_day, at_sea, at_home, trips } in crew {
    state.rotations.insert("{at}", Rotation { job: "medic", worker: author })
    schedule = Schedule(Pattern(day(first_day), rhythm(at_sea, at_home), trips))
    _ = state.add_revision("{at}", Revision { author, at: Moment.epoch(), schedule })
  }

  state
}

// The expected trips are worked out from NOTES.md, by dealing them to the partners one at a time.
test "a job's rhythm deals trips to its partners in turn" (
  crew: [Hired; 4],
  from: Date,
  step: Days,
  handover: Handover,
) {
  var order = List<(Int, Int)>()
  for at, hired in crew {
    if hired.dates().first_where(((start, _)) => start >= from) is some(next) {
      order.push((next.0, at))
    }
  }

  order.sort()
  (at_sea, at_home) = (step + handover, step * (order.size - 1) - handover)
  if at_home < 1 { return }

  var expected = crew.map(hired => hired.dates().filter(((start, _)) => start < from))
  var refusing = List<Text>()
  for nth in 0..100 {
    (at, start) = (order[nth % order.size].1, order[0].0 + nth * step)
    if expected[at].any(((_, end)) => start < end) { refusing.push("{at}") }
    if crew[at].dates().any(((_, end)) => start < end) {
      expected[at].push((start, start + at_sea))
    }
  }

  cora = Person { id: "cora", name: "cora" }
  var state = state_with(crew, cora)
  wanted = PatternEdit { from: day(from), change: :rhythm(rhythm(at_sea, at_home)) }
  shares = plan(state, JobEdit {
    job: "medic",
    base: 4,
    wanted,
    rotations: none,
  }) catch RefusedBy(by) {
    expect refusing.sorted().first() == by.rotation
      and by.reason is :pattern(:overlaps_previous_trip)
    return
  }

  expect refusing.is_empty()
  expect state.save_together(shares, cora, Moment.epoch(), "").revision == 4 + order.size
  for at, dates in expected {
    trips = state.current("{at}").schedule.trips_in(span(0, 200))
    expect trips.map(trip => trip.span) == dates.map(((start, end)) => span(start, end))
  }
}
