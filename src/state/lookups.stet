// Finding rotations and their revisions.
part of state

pub data Current { revision: Int, schedule: Schedule }

// Whether `found` is the last of the rotation's revisions up to `limit`. None means that it has
// none.
spec fn State.is_last_by(self, limit: Int, rotation: Str, found: Current?) -> Bool {
  is_saved = if found is some(current) {
    current.revision <= limit
      and @history.row((rotation, current.revision)) is some(row)
      and identical(row.schedule, current.schedule)
  } else {
    true
  }

  is_saved and every number: Int {
    if number <= limit and @history.row((rotation, number)) is not none {
      found is some(current) and number <= current.revision
    }
  }
}

fn State.latest(self, rotation: Str) -> Current? {
  claim @is_last_by(Int.max_value(), rotation, result)

  ((_, revision), row) = try @history.all().under(rotation).reversed().limit(1).to_list().first()
  Current { revision, schedule: row.schedule }
}

// Fails with 404 if there's no such rotation.
pub fn State.current(self, rotation: Str) -> Current { error.found(@latest(rotation)) }

// Returns the rotation as it was at any revision in the series, or none if that's before it was
// created.
pub fn State.as_of(self, rotation: Str, revision: Size) -> Current? {
  claim @is_last_by(revision, rotation, result)

  so_far = @history.all().under(rotation).before((rotation, revision + 1))
  ((_, number), row) = try so_far.reversed().limit(1).to_list().first()
  Current { revision: number, schedule: row.schedule }
}

pub spec fn State.pattern_of(self, rotation: Str) -> Pattern? {
  @latest(rotation)?.schedule.pattern
}

pub spec fn State.schedule_of(self, rotation: Str) -> Schedule? { @latest(rotation)?.schedule }

// Returns what has happened to a rotation since revision `base`. Fails with 404 if there's no such
// rotation, and with 400 if `base` isn't one of its revisions.
pub fn State.timeline(self, rotation: Str, base: Int) -> Timeline {
  claim if succeeds {
    @latest(rotation) is some(current) and identical(result.now, current.schedule)
  }

  now = @current(rotation).schedule
  seen = @history.read((rotation, base), row => row.schedule)
    else fail error.bad_request("base isn't a revision of this rotation", code: "no_such_revision")
  var unseen = List<Step>()
  for row in @history.all().under(rotation).after((rotation, base)) {
    revision = row.value()
    if revision.made_by is some(:pattern(made)) {
      unseen.push(Step { made, after: revision.schedule.pattern })
    }
  }

  Timeline { seen, unseen, now }
}

// A rotation as its worker sees it. `job` is a name, and `was` is none if it didn't exist yet.
pub data OwnRotation { id: Text, job: Text, was: Current?, now: Current }

// Returns all that a worker may see: their rotations, now and as of revision `since`.
pub fn State.seen_by(self, worker: Str, since: Size) -> List<OwnRotation> {
  claim every id: Text {
    result.any(seen => seen.id == id) == (@rotations.row(id)?.worker.id == worker)
  }

  claim every seen in result {
    @is_last_by(since, seen.id, seen.was) and @is_last_by(Int.max_value(), seen.id, seen.now)
  }

  own = @rotations.all_with_key(it => it.worker, worker).to_list()
  own.map(((id, rotation)) => OwnRotation {
    id,
    job: @jobs.get(rotation.job)?.name else panic("jobs are never removed"),
    was: @as_of(id, since),
    now: @latest(id) else panic("a rotation is created with a revision"),
  })
}

// Whether two states have the same jobs and rotations, and the same history for this worker's. A
// rotation's row has no dates, so everyone else's may differ in any way.
pub spec fn State.agrees_on(self, worker: Str, other: State) -> Bool {
  identical(@jobs, other.jobs)
    and identical(@rotations, other.rotations)
    and every id: Text, number: Int {
      if @rotations.row(id) is some(rotation) and rotation.worker.id == worker {
        identical(@history.row((id, number)), other.history.row((id, number)))
      }
    }
}

fn State.duty(self, id: Str, rotation: Rotation) -> Duty {
  claim if succeeds and @rotations.row(id) == rotation {
    result.rotation == id and @has_duty(result)
  }

  Duty {
    rotation: id,
    job: rotation.job,
    worker: rotation.worker.name,
    schedule: @current(id).schedule,
  }
}

// Whether a duty is a saved rotation, at its latest revision.
spec fn State.has_duty(self, duty: Duty) -> Bool {
  @rotations.row(duty.rotation) is some(row)
    and row.job == duty.job
    and row.worker.name == duty.worker
    and any current: Current {
      @is_last_by(Int.max_value(), duty.rotation, current)
        and identical(current.schedule, duty.schedule)
    }
}

pub fn State.duties_in(self, job: Str) -> List<Duty> {
  claim if succeeds { result.strictly_sorted((a, b) => a.rotation < b.rotation) }
  claim if succeeds {
    (every duty in result { @has_duty(duty) }) and every id: Text {
      result.any(duty => duty.rotation == id) == (@rotations.row(id)?.job == job)
    }
  }

  @rotations.all_with_key(it => it.job, job).to_list().map(((id, row)) => @duty(id, row))
}

// `worker` is a member's id.
pub fn State.duties_of(self, worker: Str) -> List<Duty> {
  claim if succeeds {
    (every duty in result { @has_duty(duty) }) and every id: Text {
      result.any(duty => duty.rotation == id) == (@rotations.row(id)?.worker.id == worker)
    }
  }

  @rotations.all_with_key(it => it.worker, worker).to_list().map(((id, row)) => @duty(id, row))
}

pub fn State.workers_in(self, job: Str) -> List<Person> {
  claim every id: Text {
    if @rotations.row(id) is some(rotation) and rotation.job == job { result.has(rotation.worker) }
  }

  var workers = List<Person>()
  for row in @rotations.all_with_key(it => it.job, job) { workers.push_unique(row.value().worker) }
  workers
}
