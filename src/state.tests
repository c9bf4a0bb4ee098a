// These tests break each rule in `State.rules` on purpose. The routes never do, so nothing else
// would notice if a rule were weakened or removed.
import ./edits { PatternEdit }
import ./samples { day, fortnights, span }

fn person(name: Str) -> Person { Person { id: name, name } }

fn revision() -> Revision {
  Revision { author: person("cora"), at: Moment.epoch(), schedule: Schedule(fortnights()) }
}

fn lost() -> Returned {
  Returned { rotation: "medic ann", meant: span(0, 14), lost_at: 2 }
}

fn add_rotation(edit state: State, job: Str, worker: Str) {
  id = "{job} {worker}"
  state.rotations.insert(id, Rotation { job, worker: person(worker) })
  _ = state.add_revision(id, revision())
}

// Returns whether the rules let Cora make the change in this role, when Ann has one rotation,
// and Cora and Dev each have a returned exception.
fn is_allowed(role: Int = coordinator_role, change: fn(edit State)) -> Bool {
  var before = State {}
  add_rotation(edit before, "medic", "ann")
  for author in ["cora", "dev"] { before.returned.insert((author, 1), lost()) }
  var after = copy before, tx = saved_state.fake_tx("cora", Moment.epoch(), role)
  change(edit after)
  saved_state.run_rules(before, after, edit tx)
  tx.broken_rule is none
}

test "only coordinators make changes" {
  role = each(0, coordinator_role)
  job = Job { name: "Medic", min_rest_days: 7 }
  rotation = Rotation { job: "medic", worker: person("bo") }
  expect is_allowed(role, state => state.jobs.insert("medic", job)) == (role > 0)
  expect is_allowed(role, state => state.rotations.insert("new", rotation)) == (role > 0)
  expect is_allowed(role, state => { _ = state.add_revision("medic ann", revision()) })
    == (role > 0)
}

test "only its author dismisses a returned exception" {
  expect is_allowed(state => state.returned.remove(("cora", 1)))
  expect not is_allowed(state => state.returned.remove(("dev", 1)))
  expect is_allowed(state => state.returned.insert(("dev", 2), lost()))
  expect not is_allowed(role: 0, state => state.returned.insert(("dev", 2), lost()))
}

test "history is never rewritten" {
  expect not is_allowed(state => state.history.remove(("medic ann", 1)))
  expect not is_allowed(state => state.rotations.remove("medic ann"))
}

const end_all = Edit.pattern(PatternEdit { from: day(0), change: :end })

// Each pair is a canceled trip, and the revision that canceled it.
fn canceled(trips: [(TripNumber, Int)]) -> Schedule {
  var schedule = Schedule(fortnights())
  for (trip, made_at) in trips {
    schedule = schedule.with_exception(trip, Exception { override: :canceled, revision: made_at })
  }

  schedule
}

// Dev canceled Ann's trips 1 and 2, at revisions 2 and 3. Returns the rule that Cora would break by
// saving this as revision 4, and returning exceptions under these authors and revisions.
fn broken_by(
  made_by: Edit?,
  schedule: Schedule,
  returned: [(Text, Int)] = [],
  row: Returned = lost(),
) -> Text? {
  var before = State {}
  add_rotation(edit before, "medic", "ann")
  for so_far in [canceled([(1, 2)]), canceled([(1, 2), (2, 3)])] {
    _ = before.add_revision("medic ann", Revision {
      ..revision(),
      author: person("dev"),
      schedule: so_far,
    })
  }

  var after = copy before, tx = saved_state.fake_tx("cora", Moment.epoch(), coordinator_role)
  _ = after.add_revision("medic ann", Revision { ..revision(), made_by, schedule })
  for key in returned { after.returned.insert(key, row) }
  saved_state.run_rules(before, after, edit tx)
  tx.broken_rule.map(failure => "{failure}")
}

test "an exception that loses its trip goes back to its author" {
  rule = "an exception that loses its trip goes back to its author"
  one_left = canceled([(1, 2)])
  expect broken_by(end_all, one_left, [("dev", 3)]) is none
  expect broken_by(end_all, canceled([(1, 2), (7, 3)])) is none

  expect broken_by(end_all, one_left) == rule
  expect broken_by(none, one_left) == rule
  expect broken_by(end_all, one_left, [("cora", 3)]) == rule
  expect broken_by(end_all, one_left, [("dev", 2)]) == rule
  expect broken_by(end_all, one_left, [("dev", 3)], Returned { ..lost(), rotation: "cook bo" })
    == rule
  expect broken_by(end_all, canceled([]), [("dev", 3)]) == rule

  restore = Edit.trip(TripEdit { trip: 2, override: none })
  expect broken_by(restore, one_left) is none
  expect broken_by(restore, canceled([])) == rule
}

test "a new exception is attached or returned" {
  rule = "a new exception is attached or returned"
  unchanged = canceled([(1, 2), (2, 3)])
  moved = Exception { override: :moved(span(60, 70)), revision: 4 }
  move = Edit.trip(TripEdit { trip: 3, override: moved.override })
  expect broken_by(move, unchanged.with_exception(3, moved)) is none
  expect broken_by(move, unchanged, [("cora", 4)]) is none

  expect broken_by(move, unchanged) == rule
  expect broken_by(move, unchanged, [("dev", 4)]) == rule
}

test "a job or a worker has at most 200 rotations" {
  count = each(200, 201)
  expect is_allowed(state => for i in 1..count { add_rotation(edit state, "medic", "{i}") })
    == (count == 200)
  expect is_allowed(state => for i in 1..count { add_rotation(edit state, "{i}", "ann") })
    == (count == 200)
}

test "a rotation stays within its limits" {
  extra = each(0, 1)
  var excepted = Schedule(fortnights()), split = fortnights()
  for trip in 1..=500 + extra {
    excepted = excepted.with_exception(trip, Exception { override: :canceled, revision: 1 })
  }

  for part in 1..100 + extra { split = split.changed(day(28 * part), :split) }

  for schedule in [excepted, Schedule(split)] {
    large = Revision { ..revision(), schedule }
    expect is_allowed(state => { _ = state.add_revision("medic ann", large) }) == (extra == 0)
  }

  expect (extra == 0) == is_allowed(state => {
    for _ in 1..5_000 + extra { _ = state.add_revision("medic ann", revision()) }
  })
}
