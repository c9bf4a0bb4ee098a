// The first tests break each rule in `State.rules` on purpose. The routes never do, so nothing else
// would notice if a rule were weakened or removed.
import ./edits { PatternEdit }
import ./pattern { Change }
import ./samples { day, fortnights, rhythm, span, turn }

pub fn empty_state() -> State { State {} }

fn person(name: Str) -> Person { Person { id: name, name } }

pub fn stamp_of(name: Str) -> Stamp { Stamp { author: person(name), at: Moment.epoch(), note: "" } }

fn revision() -> Revision {
  Revision { author: person("cora"), at: Moment.epoch(), schedule: Schedule(fortnights()) }
}

fn lost() -> Returned {
  Returned { rotation: "medic ann", meant: span(0, 14), lost_at: 2 }
}

fn add_rotation(edit state: State, job: Str, worker: Str) {
  id = "{job} {worker}"
  state.rotations.insert(id, Rotation { job, worker: person(worker) })
  _ = state.add_revision(id, revision())
}

// Returns whether the rules let Cora make the change in this role, when Ann has one rotation,
// and Cora and Dev each have a returned exception.
fn is_allowed(role: Int = coordinator_role, change: fn(edit State)) -> Bool {
  var before = State {}
  add_rotation(edit before, "medic", "ann")
  for author in ["cora", "dev"] { before.returned.insert((author, 1), lost()) }
  var after = copy before, tx = saved_state.fake_tx("cora", Moment.epoch(), role)
  change(edit after)
  saved_state.run_rules(before, after, edit tx)
  tx.broken_rule is none
}

test "only coordinators make changes" {
  role = each(0, coordinator_role)
  job = Job { name: "Medic", min_rest_days: 7 }
  rotation = Rotation { job: "medic", worker: person("bo") }
  expect is_allowed(role, state => state.jobs.insert("medic", job)) == (role > 0)
  expect is_allowed(role, state => state.rotations.insert("new", rotation)) == (role > 0)
  expect is_allowed(role, state => { _ = state.add_revision("medic ann", revision()) })
    == (role > 0)
}

test "a coordinator dismisses only their own returned exceptions" {
  expect is_allowed(state => state.returned.remove(("cora", 1)))
  expect not is_allowed(state => state.returned.remove(("dev", 1)))
  expect is_allowed(state => state.returned.insert(("dev", 2), lost()))
  expect not is_allowed(role: 0, state => state.returned.insert(("dev", 2), lost()))
}

test "the admin dismisses another's returned exception only if they're a worker" {
  (role, authors_role) = (each(0..=admin_role), each(0..=admin_role))
  var before = State {}, tx = saved_state.fake_tx("cora", Moment.epoch(), role)
  author = members.add_account(edit tx, "dev", members.no_password(), database).id
  members.set_role(edit tx, author, authors_role, members.allowed_by_app(), database)
  before.returned.insert((author, 1), lost())

  var after = copy before
  after.returned.remove((author, 1))
  saved_state.run_rules(before, after, edit tx)
  expect (tx.broken_rule is none) == (role == admin_role and authors_role == 0)
}

test "history is never rewritten" {
  expect not is_allowed(state => state.history.remove(("medic ann", 1)))
  expect not is_allowed(state => state.rotations.remove("medic ann"))
}

const end_all = Edit.pattern(PatternEdit { from: day(0), change: :end })

// Each pair is a canceled trip, and the revision that canceled it.
fn canceled(trips: [(TripNumber, Int)]) -> Schedule {
  var schedule = Schedule(fortnights())
  for (trip, made_at) in trips {
    schedule = schedule.with_exception(trip, Exception { override: :canceled, revision: made_at })
  }

  schedule
}

// Dev canceled Ann's trips 1 and 2, at revisions 2 and 3. Returns the rule that `sender` would
// break by saving this as revision 4, and returning exceptions under these authors and revisions.
fn broken_by(
  made_by: Edit?,
  schedule: Schedule,
  returned: [(Text, Int)] = [],
  row: Returned = lost(),
  sender: Str = "cora",
) -> Text? {
  var before = State {}
  add_rotation(edit before, "medic", "ann")
  for so_far in [canceled([(1, 2)]), canceled([(1, 2), (2, 3)])] {
    _ = before.add_revision("medic ann", Revision {
      ..revision(),
      author: person("dev"),
      schedule: so_far,
    })
  }

  var after = copy before, tx = saved_state.fake_tx(sender, Moment.epoch(), coordinator_role)
  _ = after.add_revision("medic ann", Revision {
    ..revision(),
    author: person(sender),
    made_by,
    schedule,
  })

  for key in returned { after.returned.insert(key, row) }
  saved_state.run_rules(before, after, edit tx)
  tx.broken_rule.map(failure => "{failure}")
}

test "an exception that loses its trip or is replaced goes back to its authors" {
  rule = "an exception that loses its trip or is replaced goes back to its authors"
  one_left = canceled([(1, 2)])
  expect broken_by(end_all, one_left, [("dev", 3)]) is none
  expect broken_by(end_all, canceled([(1, 2), (7, 3)])) is none

  expect broken_by(end_all, one_left) == rule
  expect broken_by(none, one_left) == rule
  expect broken_by(end_all, one_left, [("cora", 3)]) == rule
  expect broken_by(end_all, one_left, [("dev", 2)]) == rule
  expect broken_by(end_all, one_left, [("dev", 3)], Returned { ..lost(), rotation: "cook bo" })
    == rule
  expect broken_by(end_all, canceled([]), [("dev", 3)]) == rule

  restore = Edit.trip(TripEdit { trip: 2, override: none })
  expect broken_by(restore, one_left, [("dev", 3)]) is none
  expect broken_by(restore, one_left, sender: "dev") is none
  expect broken_by(restore, one_left) == rule
  expect broken_by(restore, one_left, [("cora", 3)]) == rule
  expect broken_by(restore, canceled([]), sender: each("cora", "dev")) == rule
}

test "a new exception is attached or returned" {
  rule = "a new exception is attached or returned"
  unchanged = canceled([(1, 2), (2, 3)])
  moved = Exception { override: :moved(span(60, 70)), revision: 4 }
  move = Edit.trip(TripEdit { trip: 3, override: moved.override })
  expect broken_by(move, unchanged.with_exception(3, moved)) is none
  expect broken_by(move, unchanged, [("cora", 4)]) is none

  expect broken_by(move, unchanged) == rule
  expect broken_by(move, unchanged, [("dev", 4)]) == rule

  // Dev's cancellation can't stand in for Cora's.
  cancel = Edit.trip(TripEdit { trip: 2, override: :canceled })
  shared = Exception { override: :canceled, revision: 3, repeats: [4] }
  expect broken_by(cancel, unchanged.with_exception(2, shared)) is none
  expect broken_by(cancel, unchanged) == rule
}

test "a job or a worker has at most 200 rotations" {
  count = each(200, 201)
  expect is_allowed(state => for i in 1..count { add_rotation(edit state, "medic", "{i}") })
    == (count == 200)
  expect is_allowed(state => for i in 1..count { add_rotation(edit state, "{i}", "ann") })
    == (count == 200)
}

test "a rotation stays within its limits" {
  extra = each(0, 1)
  var excepted = Schedule(fortnights()), split = fortnights()
  for trip in 1..=500 + extra {
    excepted = excepted.with_exception(trip, Exception { override: :canceled, revision: 1 })
  }

  for part in 1..100 + extra { split = split.changed(day(28 * part), :split) }

  repeated = Schedule(fortnights()).with_exception(1, Exception {
    override: :canceled,
    revision: 1,
    repeats: List.filled(499 + extra, 1),
  })

  for schedule in [excepted, repeated, Schedule(split)] {
    large = Revision { ..revision(), schedule }
    expect is_allowed(state => { _ = state.add_revision("medic ann", large) }) == (extra == 0)
  }

  expect (extra == 0) == is_allowed(state => {
    for _ in 1..5_000 + extra { _ = state.add_revision("medic ann", revision()) }
  })
}

// The next test sends random edits from old revisions, and keeps a plain log of what happened. It
// checks what the claims of `merge` take on trust: that it's given the right revision and the right
// unseen edits, in order, and that it doesn't panic on them.

// There are few of each, so that edits often meet.
type Worker = ann | bo
type Author = cora | dev
type Number = Int where 1 <= it <= 4
type Week = Int where -1 <= it <= 12
type Weeks = Int where 1 <= it <= 4
type Days = Int where -14 <= it <= 14
type Lag = Int where 0 <= it <= 6

data DrawnEdit =
  | cancel(Number)
  | move(Number, Week)
  | restore(Number)
  | shift(Week, Days)
  | rhythm(Week, Weeks, Weeks)
  | turn(Week, Weeks, Week)
  | split(Week)
  | end(Week)

// `lag` is how many of the rotation's revisions its author hasn't seen.
data LateEdit { worker: Worker, author: Author, lag: Lag, drawn: DrawnEdit }

fn edit_for(drawn: DrawnEdit) -> Edit {
  match drawn {
    :cancel(trip) => :trip(TripEdit { trip, override: :canceled })
    :move(trip, week) => :trip(TripEdit { trip, override: :moved(span(7 * week, 7 * week + 7)) })
    :restore(trip) => :trip(TripEdit { trip, override: none })
    :shift(week, days) => onward(week, :shift(days))
    :rhythm(week, at_sea, at_home) => onward(week, :rhythm(rhythm(7 * at_sea, 7 * at_home)))
    :turn(week, length, start) => onward(week, turn(7 * length, 7 * length, 7 * start))
    :split(week) => onward(week, :split)
    :end(week) => onward(week, :end)
  }
}

fn onward(week: Week, change: Change) -> Edit {
  :pattern(PatternEdit { from: day(7 * week), change })
}

// Revision n is at position n - 1 of the log.
data Entry { revision: Int, worker: Worker, author: Author, made_by: Edit?, schedule: Schedule }

// `entries` is one rotation's revisions, from the edit's base on.
fn timeline_of(entries: [Entry]) -> Timeline {
  unseen = entries[1..].filter_map(entry => {
    some(:pattern(made)) = entry.made_by else return none
    some(Step { made, after: entry.schedule.pattern })
  })

  Timeline { seen: entries[0].schedule, unseen, now: entries[entries.size - 1].schedule }
}

test "late edits are merged with their own rotation's history, and orphans reach their authors" (
  edits: List<LateEdit>,
) {
  var state = State {}, log = List<Entry>(), returned = Map<(Text, Int), Returned>()
  (at, start) = (Moment.epoch(), Schedule(fortnights()))
  for worker in Worker.all {
    state.rotations.insert(worker.name, Rotation { job: "medic", worker: person(worker.name) })
    number = state.add_revision(worker.name, revision())
    log.push(Entry { revision: number, worker, author: :cora, made_by: none, schedule: start })
  }

  for LateEdit { worker, author, lag, drawn } in edits {
    own = log.filter(entry => entry.worker == worker)
    since_base = own.last_items(lag + 1)
    (wanted, number) = (edit_for(drawn), log.size + 1)
    (base, stamp) = (since_base[0].revision, stamp_of(author.name))
    timeline = timeline_of(since_base)
    expect state.timeline(worker.name, base) == timeline

    changed = merge(timeline, wanted, number) catch _ {
      expect state.save_edit(worker.name, base, wanted, stamp) fails _
      continue
    }

    before = copy state
    expect state.save_edit(worker.name, base, wanted, stamp).revision == number
    expect state.current(worker.name).schedule == changed.schedule

    var tx = saved_state.fake_tx(author.name, at, coordinator_role)
    saved_state.run_rules(before, state, edit tx)
    expect tx.broken_rule is none

    log.push(Entry {
      revision: number,
      worker,
      author,
      made_by: wanted,
      schedule: changed.schedule,
    })

    var set_aside = changed.orphans
    if changed.replaced is some(replaced) { set_aside.push(replaced) }
    for orphan in set_aside {
      for made_at in [orphan.exception.revision] + orphan.exception.repeats {
        if changed.replaced == orphan and log[made_at - 1].author == author { continue }
        returned[(log[made_at - 1].author.name, made_at)] = Returned {
          rotation: worker.name,
          meant: orphan.meant,
          lost_at: number,
        }
      }
    }

    expect state.returned.all().to_map() == returned
  }
}

// Nobody here has seen anyone's exception, so nobody may replace one.
test "every accepted cancel or move comes back to its author in the end" (
  edits: List<(Author, DrawnEdit)>,
) {
  var state = State {}, accepted = List<(Text, Int)>()
  add_rotation(edit state, "medic", "ann")
  for (author, drawn) in edits + [(Author.cora, DrawnEdit.end(-1))] {
    wanted = edit_for(drawn)
    base = if wanted is :trip(_) { 1 } else { state.last_revision }
    saved = state.save_edit("medic ann", base, wanted, stamp_of(author.name)) catch _ { continue }
    if drawn is :cancel(_) | :move(_, _) { accepted.push((author.name, saved.revision)) }
  }

  expect state.returned.all().keys() == accepted.sorted()
}
