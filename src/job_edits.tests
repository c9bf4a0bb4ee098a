import ./edits { Edit, TripEdit }
import ./pattern { Pattern }
import ./samples { day, rhythm, span }
import ./schedule { Schedule }
import ./state { empty_state, Job, Person, Returned, Revision, Rotation, stamp_of }

// The inputs are small, so that starts often tie, and turns often meet an end or an earlier trip.
type Date = Int where 0 <= it <= 20
type Days = Int where 1 <= it <= 6
type Handover = Int where 0 <= it <= 2

data Hired { first_day: Date, at_sea: Days, at_home: Days, trips: Days }

// Returns the start and the end of each trip.
fn Hired.dates(self) -> List<(Int, Int)> {
  starts = List.filled_by(@trips, i => @first_day + i * (@at_sea + @at_home))
  starts.map(start => (start, start + @at_sea))
}

// A rotation's id is its position.
fn state_with(crew: [Hired]) -> State {
  author = Person { id: "cora", name: "cora" }
  var state = empty_state()
  state.jobs.insert("medic", Job { name: "Medic", min_rest_days: 7 })
  for at, Hired { first_day, at_sea, at_home, trips } in crew {
    state.rotations.insert("{at}", Rotation { job: "medic", worker: author })
    schedule = Schedule(Pattern(day(first_day), rhythm(at_sea, at_home), trips))
    _ = state.add_revision("{at}", Revision { author, at: Moment.epoch(), schedule })
  }

  state
}

// The expected trips are worked out from NOTES.md, by dealing them to the partners one at a time.
test "a job's rhythm deals trips to its partners in turn" (
  crew: [Hired; 4],
  from: Date,
  step: Days,
  handover: Handover,
) {
  var order = List<(Int, Int)>()
  for at, hired in crew {
    if hired.dates().first_where(((start, _)) => start >= from) is some(next) {
      order.push((next.0, at))
    }
  }

  order.sort()
  (at_sea, at_home) = (step + handover, step * (order.size - 1) - handover)
  if at_home < 1 { return }

  var expected = crew.map(hired => hired.dates().filter(((start, _)) => start < from))
  var refusing = List<Text>()
  for nth in 0..100 {
    (at, start) = (order[nth % order.size].1, order[0].0 + nth * step)
    if expected[at].any(((_, end)) => start < end) { refusing.push("{at}") }
    if crew[at].dates().any(((_, end)) => start < end) {
      expected[at].push((start, start + at_sea))
    }
  }

  var state = state_with(crew)
  wanted = PatternEdit { from: day(from), change: :rhythm(rhythm(at_sea, at_home)) }
  shares = plan(state, JobEdit {
    job: "medic",
    base: 4,
    wanted,
    rotations: none,
  }) catch RefusedBy(by) {
    expect refusing.sorted().first() == by.rotation and by.reason is :overlaps_previous_trip
    return
  }

  expect refusing.is_empty()
  expect state.save_together(shares, stamp_of("cora")).revision == 4 + order.size
  for at, dates in expected {
    trips = state.current("{at}").schedule.trips_in(span(0, 200))
    expect trips.map(trip => trip.span) == dates.map(((start, end)) => span(start, end))
  }
}

type Position = Int where 0 <= it <= 3
type Delay = Int where -4 <= it <= 4

// With no dates, the trip is canceled.
data Excepted { at: Position, trip: Days, dates: (Date, Days)? }
data Sailing { at: Int, trip: Int, start: Int, end: Int }

// Returns every trip as workers see it, by rotation and then number.
fn sailings(state: State) -> List<Sailing> {
  var all = List<Sailing>()
  for at in 0..4 {
    for trip in state.current("{at}").schedule.trips_in(span(0, 200)) {
      all.push(Sailing { at, trip: trip.number, start: trip.span.start, end: trip.span.end })
    }
  }

  all.sorted_by(sailing => (sailing.at, sailing.trip))
}

// The expected trips are worked out from NOTES.md, starting with those of the plain shift.
test "until_relieved changes just the outgoing trip's last day" (
  crew: [Hired; 4],
  exceptions: [Excepted; 3],
  left_out: Position?,
  from: Date,
  days: Delay,
) {
  var state = state_with(crew)
  for Excepted { at, trip, dates } in exceptions {
    if trip > crew[at].trips { continue }
    made = match dates {
      some((start, length)) => TripEdit { trip, override: :moved(span(start, start + length)) }
      none => TripEdit { trip, override: :canceled }
    }

    base = state.current("{at}").revision
    _ = state.save_edit("{at}", base, :trip(made), stamp_of("cora"))
  }

  plain = JobEdit {
    job: "medic",
    base: state.last_revision,
    wanted: PatternEdit { from: day(from), change: :shift(days) },
    rotations: [0, 1, 2, 3].filter(at => at != left_out).map(at => "{at}"),
  }

  relieved = JobEdit { ..plain, until_relieved: true }
  shares = plan(state, plain) catch _ {
    expect plan(state, relieved) fails _
    return
  }

  var shifted = copy state
  var revision = shifted.save_together(shares, stamp_of("cora")).revision
  var expected = sailings(shifted)
  aboard = expected.filter(sailing => sailing.at != left_out and sailing.start < day(from))
  outgoing = aboard.first_where(sailing => aboard.all(other => other.end <= sailing.end))
  if days != 0 and outgoing is some(was) {
    end = was.end + days
    if end <= was.start {
      expect plan(state, relieved) fails RefusedBy { reason: :trip_length, .. }
      return
    }

    if List.filled_by(from, i => day(i)).any(date => (date < was.end) != (date < end)) {
      expect plan(state, relieved) fails RefusedBy { reason: :changes_earlier_day, .. }
      return
    }

    expected =
      expected.map(sailing => if sailing == was { Sailing { ..was, end } } else { sailing })
    revision += 1
  }

  expect state.save_together(plan(state, relieved), stamp_of("cora")).revision == revision
  expect sailings(state) == expected
}

type Lag = Int where 0 <= it <= 6

data DrawnEdit =
  | cancel(Days)
  | move(Days, Date)
  | restore(Days)
  | shift(Date, Delay)
  | rhythm(Date, Days)
  | split(Date)
  | end(Date)

// With no `partner`, an edit of the pattern is the job's. `lag` is how many revisions are unseen.
data LateEdit { partner: Bool?, lag: Lag, drawn: DrawnEdit, until_relieved: Bool }

fn DrawnEdit.to_edit(self) -> Edit {
  match self {
    :cancel(trip) => :trip(TripEdit { trip, override: :canceled })
    :move(trip, start) => :trip(TripEdit { trip, override: :moved(span(start, start + 4)) })
    :restore(trip) => :trip(TripEdit { trip, override: none })
    :shift(from, days) => :pattern(PatternEdit { from: day(from - 4), change: :shift(days) })
    :rhythm(from, days) =>
      :pattern(PatternEdit { from: day(from), change: :rhythm(rhythm(days, days)) })
    :split(from) => :pattern(PatternEdit { from: day(from), change: :split })
    :end(from) => :pattern(PatternEdit { from: day(from + 10), change: :end })
  }
}

// Sends an edit to a job of two rotations. Returns its base and the rotations that it was for.
fn send(edit state: State, sent: LateEdit, author: Str) -> (Int, List<Text>) {
  (wanted, stamp) = (sent.drawn.to_edit(), stamp_of(author))
  seen = max(state.last_revision - sent.lag, 2)
  if sent.partner is none and wanted is :pattern(made) {
    until_relieved = sent.until_relieved and made.change is :shift(_)
    whole = JobEdit { job: "medic", base: seen, wanted: made, rotations: none, until_relieved }
    _ = state.save_together(plan(state, whole), stamp)
    return (seen, ["0", "1"])
  }

  id: Text = if sent.partner == true { "1" } else { "0" }
  base = state.as_of(id, seen)?.revision else panic("both were created by then")
  _ = state.save_edit(id, base, wanted, stamp)
  (base, [id])
}

data Ended { rotation: Text, from: Int, revision: Int }

test "nobody leaves after an end, until someone who has seen it moves or shifts their trips" (
  crew: [Hired; 2],
  edits: [LateEdit; 12],
) {
  var state = state_with(crew), ends = List<Ended>()
  for sent in edits {
    (base, rotations) = send(edit state, sent, "cora") catch _ { continue }
    if sent.drawn is :move(_, _) | :shift(_, _) {
      ends.retain(end => base < end.revision or not rotations.has(end.rotation))
    }

    if sent.drawn.to_edit() is :pattern(PatternEdit { from, change: :end }) {
      for rotation in rotations {
        ends.push(Ended { rotation, from, revision: state.current(rotation).revision })
      }
    }

    // The densest rhythm shows what a later one could add.
    for Ended { rotation, from, .. } in ends {
      now = state.current(rotation).schedule
      dense = now.changed(day(-60), :rhythm(rhythm(1, 1))).schedule catch _ { now }
      for schedule in [now, dense] {
        expect schedule.trips_in(span(0, 200)).all(trip => trip.span.start < from)
      }
    }
  }
}

// Returns the trip that each edit's exception is on, by that edit's revision.
fn attached(state: State, rotation: Str) -> Map<Int, TripNumber> {
  var trips = Map<Int, TripNumber>()
  for trip, exception in state.current(rotation).schedule.exceptions {
    for made_at in [exception.revision] + exception.repeats { trips[made_at] = trip }
  }

  trips
}

type Author = cora | dev | eve

test "an exception that comes off its trip is returned, unless its own author replaced it" (
  crew: [Hired; 2],
  edits: [(Author, LateEdit); 20],
) {
  var state = state_with(crew), authors = Map<Int, Text>()
  for (sender, sent) in edits {
    before = copy state
    _ = send(edit state, sent, sender.name) catch _ { continue }
    authors[state.last_revision] = sender.name
    for rotation in ["0", "1"] {
      (was, now) = (before.current(rotation), state.current(rotation))
      is_replaced = sent.drawn is not :rhythm(_, _) | :end(_)
      planned = if is_replaced { now.schedule.pattern } else { was.schedule.pattern }
      for made_at, trip in attached(before, rotation) {
        waiting = state.returned.get((authors[made_at], made_at))
        if attached(state, rotation).has(made_at)
            or (is_replaced and authors[made_at] == sender.name) {
          expect waiting is none
        } else {
          meant = planned.span_of(trip) else panic("every exception has a trip")
          expect waiting == Returned { rotation, meant, lost_at: now.revision }
        }
      }
    }
  }
}
