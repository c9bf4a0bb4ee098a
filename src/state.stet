// The stored data, and the rules that every change to it follows.
import error
import server/members { Members }
import server/saved_state { Tx }
import server/store
import ./days { Span }
import ./duty { Duty }
import ./edits { Edit, merge, Step, Timeline, TripEdit }
import ./limits { is_within_limits }
import ./pattern { Pattern, TripNumber }
import ./refusals { Refusal, rotation_limits }
import ./rests { RestDays }
import ./schedule { Changed, Exception, Orphan, Schedule }

// A member's role is 0 for a worker. A higher role includes the lower ones.
pub const coordinator_role = 1
pub const admin_role = 2

// The admin looks after the returned exceptions of such a member, who can't see them.
pub fn is_only_worker(members: Members, id: Str) -> Bool {
  member = members.get(id) else panic("accounts are never removed")
  member.role < coordinator_role
}

pub type JobName = Text where 1 <= it.size <= 200

// A position that needs exactly one person at sea each day.
pub data Job { name: JobName, min_rest_days: RestDays }

// A member. Names can't be changed, so a row can keep one beside the id.
pub data Person { id: Text, name: Text }

// One worker's trips in one job. Its schedule is in its latest revision.
pub data Rotation { job: Text, worker: Person }

pub data RotationIndexes { job: store.Index<Text>, worker: store.Index<Text> }

pub RotationIndexes is store.Indexes<Text, Rotation> {
  fn add_keys(edit self, _id: Text, rotation: Rotation) {
    @job.add(rotation.job)
    @worker.add(rotation.worker.id)
  }
}

pub type Note = Text where it.size <= 1_000

// A rotation as it was created, or as an edit left it.
pub data Revision {
  author: Person,
  at: Moment,
  made_by: Edit? = none,
  note: Note = "",
  schedule: Schedule,
}

// An exception that lost its trip or was replaced, and waits to be dismissed.
pub data Returned { rotation: Text, meant: Span, lost_at: Int }

// A returned exception's id is the revision that made it.
pub data ReturnedIndexes { id: store.Index<Int> }

pub ReturnedIndexes is store.Indexes<(Text, Int), Returned> {
  fn add_keys(edit self, key: (Text, Int), _returned: Returned) { @id.add(key.1) }
}

pub type State {
  pub jobs: store.Table<Text, Job> = store.Table(),
  pub rotations: store.Table<Text, Rotation, store.InMemory, RotationIndexes> = store.Table(),

  // By rotation and revision number. All rotations draw on one series of numbers, so a number also
  // marks a point in time for a worker who has several.
  pub readonly history: store.Table<(Text, Int), Revision> = store.Table(),
  pub readonly last_revision: Int = 0,

  // By the exception's author and the revision that made it.
  pub returned: store.Table<(Text, Int), Returned, store.InMemory, ReturnedIndexes> = store.Table(),
}

pub State is store.Tables

// The member that a change is made for.
pub fn author_of(tx: Tx) -> Person { caller_in(tx.members, tx.user_id) }

pub fn caller_in(members: Members, id: Str) -> Person {
  member = members.get(id) else panic("the caller is a member")
  Person { id: member.id, name: member.name }
}

// Whether the limits would let this schedule be saved as the last of this many new revisions.
pub fn State.has_room_for(self, rotation: Str, schedule: Schedule, revisions: Size = 1) -> Bool {
  is_within_limits(@history.count_under(rotation) + revisions, schedule)
}

pub fn State.next_revision(self) -> Int { @last_revision + 1 }

// Returns the new revision's number.
pub fn State.add_revision(edit self, rotation: Str, take revision: Revision) -> Int {
  @last_revision = @next_revision()
  @history.insert((rotation, @last_revision), revision)
  @last_revision
}

// Sends back the exceptions that an edit by `sender` set aside. `lost_at` is that edit's revision.
fn State.give_back(
  edit self,
  rotation: Str,
  changed: Changed,
  sender: Str,
  lost_at: Int,
) -> List<(Int, Returned)> {
  claim every orphan in changed.orphans { @is_with_authors(rotation, orphan.exception) }
  claim if changed.replaced is some(orphan) { @is_with_others(rotation, orphan.exception, sender) }
  claim @only_returned_more(old self)

  var sent = List<(Int, Returned)>()
  for orphan in changed.orphans { sent += @give_to_authors(rotation, orphan, lost_at) }
  if changed.replaced is some(orphan) {
    sent += @give_to_authors(rotation, orphan, lost_at, left_out: sender)
  }

  sent
}

fn State.give_to_authors(
  edit self,
  rotation: Str,
  orphan: Orphan,
  lost_at: Int,
  left_out: Str? = none,
) -> List<(Int, Returned)> {
  claim match left_out {
    none => @is_with_authors(rotation, orphan.exception)
    some(sender) => @is_with_others(rotation, orphan.exception, sender)
  }

  claim @only_returned_more(old self)

  var sent = List<(Int, Returned)>()
  returned = Returned { rotation, meant: orphan.meant, lost_at }
  revisions = [orphan.exception.revision] + orphan.exception.repeats
  for at, made_at in revisions {
    invariant every done in revisions[..at] {
      @is_with_author(rotation, done)
        or (left_out is some(sender) and @author_at(rotation, done) == sender)
    }

    author = @author_at(rotation, made_at) else panic("history is never removed")
    if author == left_out { continue }
    @returned.insert((author, made_at), returned)
    sent.push((made_at, returned))
  }

  sent
}

// Whether it's the same as `was`, except perhaps for more returned exceptions.
spec fn State.only_returned_more(self, was: State) -> Bool {
  identical(self, State { ..was, returned: @returned }) and every key: (Text, Int) {
    if was.returned.row(key) is some(row) { @returned.row(key) == row }
  }
}

pub data Current { revision: Int, schedule: Schedule }

// Whether `found` is the last of the rotation's revisions up to `limit`. None means that it has
// none.
spec fn State.is_last_by(self, limit: Int, rotation: Str, found: Current?) -> Bool {
  is_saved = if found is some(current) {
    current.revision <= limit
      and @history.row((rotation, current.revision)) is some(row)
      and identical(row.schedule, current.schedule)
  } else {
    true
  }

  is_saved and every number: Int {
    if number <= limit and @history.row((rotation, number)) is not none {
      found is some(current) and number <= current.revision
    }
  }
}

fn State.latest(self, rotation: Str) -> Current? {
  claim @is_last_by(Int.max_value(), rotation, result)

  ((_, revision), row) = try @history.all().under(rotation).reversed().limit(1).to_list().first()
  Current { revision, schedule: row.schedule }
}

pub spec fn State.pattern_of(self, rotation: Str) -> Pattern? {
  @latest(rotation)?.schedule.pattern
}

pub spec fn State.schedule_of(self, rotation: Str) -> Schedule? { @latest(rotation)?.schedule }

// Fails with 404 if there's no such rotation.
pub fn State.current(self, rotation: Str) -> Current { error.found(@latest(rotation)) }

fn State.author_at(self, rotation: Str, revision: Int) -> Text? {
  @history.read((rotation, revision), row => row.author.id)
}

// Whether the exception that was made at this revision is waiting for the member who made it.
fn State.is_with_author(self, rotation: Str, made_at: Int) -> Bool {
  author = @author_at(rotation, made_at) else return false
  @returned.get((author, made_at)) is some(row) and row.rotation == rotation
}

fn State.is_with_authors(self, rotation: Str, exception: Exception) -> Bool {
  @is_with_author(rotation, exception.revision)
    and exception.repeats.all(made_at => @is_with_author(rotation, made_at))
}

// Whether it's waiting for each of its authors but `sender`, who is a member's id.
fn State.is_with_others(self, rotation: Str, exception: Exception, sender: Str) -> Bool {
  ([exception.revision] + exception.repeats).all(made_at => {
    @author_at(rotation, made_at) == sender or @is_with_author(rotation, made_at)
  })
}

// Counts the exceptions in `was` that are neither in `now` nor back with their authors. Most keep
// their trip's number, so that's tried first.
fn State.count_lost(self, rotation: Str, was: Schedule, now: Schedule) -> Int {
  claim (result == 0) == every _, exception in was.exceptions {
    now.has_exception(exception) or @is_with_authors(rotation, exception)
  }

  claim every edited: TripNumber {
    if now.keeps_all_but(edited, was) { result <= 1 }
  }

  var lost = 0
  for trip, exception in was.exceptions {
    is_kept = now.exceptions.get(trip) == exception or now.has_exception(exception)
    if not is_kept and not @is_with_authors(rotation, exception) { lost += 1 }
  }

  lost
}

// Returns the rotation as it was at any revision in the series, or none if that's before it was
// created.
pub fn State.as_of(self, rotation: Str, revision: Size) -> Current? {
  claim @is_last_by(revision, rotation, result)

  so_far = @history.all().under(rotation).before((rotation, revision + 1))
  ((_, number), row) = try so_far.reversed().limit(1).to_list().first()
  Current { revision: number, schedule: row.schedule }
}

// A rotation as its worker sees it. `job` is a name, and `was` is none if it didn't exist yet.
pub data OwnRotation { id: Text, job: Text, was: Current?, now: Current }

// Returns all that a worker may see: their rotations, now and as of revision `since`.
pub fn State.seen_by(self, worker: Str, since: Size) -> List<OwnRotation> {
  claim every id: Text {
    result.any(seen => seen.id == id) == (@rotations.row(id)?.worker.id == worker)
  }

  claim every seen in result {
    @is_last_by(since, seen.id, seen.was) and @is_last_by(Int.max_value(), seen.id, seen.now)
  }

  own = @rotations.all_with_key(it => it.worker, worker).to_list()
  own.map(((id, rotation)) => OwnRotation {
    id,
    job: @jobs.get(rotation.job)?.name else panic("jobs are never removed"),
    was: @as_of(id, since),
    now: @latest(id) else panic("a rotation is created with a revision"),
  })
}

fn State.duty(self, id: Str, rotation: Rotation) -> Duty {
  claim if succeeds and @rotations.row(id) == rotation {
    result.rotation == id and @has_duty(result)
  }

  Duty {
    rotation: id,
    job: rotation.job,
    worker: rotation.worker.name,
    schedule: @current(id).schedule,
  }
}

// Whether a duty is a saved rotation, at its latest revision.
spec fn State.has_duty(self, duty: Duty) -> Bool {
  @rotations.row(duty.rotation) is some(row)
    and row.job == duty.job
    and row.worker.name == duty.worker
    and any current: Current {
      @is_last_by(Int.max_value(), duty.rotation, current)
        and identical(current.schedule, duty.schedule)
    }
}

pub fn State.duties_in(self, job: Str) -> List<Duty> {
  claim if succeeds { result.strictly_sorted((a, b) => a.rotation < b.rotation) }
  claim if succeeds {
    (every duty in result { @has_duty(duty) }) and every id: Text {
      result.any(duty => duty.rotation == id) == (@rotations.row(id)?.job == job)
    }
  }

  @rotations.all_with_key(it => it.job, job).to_list().map(((id, row)) => @duty(id, row))
}

// `worker` is a member's id.
pub fn State.duties_of(self, worker: Str) -> List<Duty> {
  claim if succeeds {
    (every duty in result { @has_duty(duty) }) and every id: Text {
      result.any(duty => duty.rotation == id) == (@rotations.row(id)?.worker.id == worker)
    }
  }

  @rotations.all_with_key(it => it.worker, worker).to_list().map(((id, row)) => @duty(id, row))
}

pub fn State.workers_in(self, job: Str) -> List<Person> {
  claim every id: Text {
    if @rotations.row(id) is some(rotation) and rotation.job == job { result.has(rotation.worker) }
  }

  var workers = List<Person>()
  for row in @rotations.all_with_key(it => it.job, job) { workers.push_unique(row.value().worker) }
  workers
}

// Returns what has happened to a rotation since revision `base`. Fails with 404 if there's no such
// rotation, and with 400 if `base` isn't one of its revisions.
pub fn State.timeline(self, rotation: Str, base: Int) -> Timeline {
  claim if succeeds {
    @latest(rotation) is some(current) and identical(result.now, current.schedule)
  }

  now = @current(rotation).schedule
  seen = @history.read((rotation, base), row => row.schedule)
    else fail error.bad_request("base isn't a revision of this rotation", code: "no_such_revision")
  var unseen = List<Step>()
  for row in @history.all().under(rotation).after((rotation, base)) {
    revision = row.value()
    if revision.made_by is some(:pattern(made)) {
      unseen.push(Step { made, after: revision.schedule.pattern })
    }
  }

  Timeline { seen, unseen, now }
}

// Returns what an edit from `base` would make of a rotation. Fails as `timeline` does, or with the
// refusal that its author is to be given.
pub fn State.merged(self, rotation: Str, base: Int, wanted: Edit) -> Changed {
  timeline = @timeline(rotation, base)
  merge(timeline, wanted, @next_revision()) catch refusal {
    // A rotation's limits come before these two refusals, and after all of the others.
    if refusal is :moved_past_end | :trip_after_end(_)
        and not @has_room_for(rotation, timeline.now) {
      fail Refusal.over_limits
    }

    fail refusal
  }
}

// `base` is the revision that its author was looking at.
pub data SentEdit { author: Person, at: Moment, base: Int, wanted: Edit, note: Note }

// Each returned exception comes with its id, which is the revision that made it.
pub type SavedEdit { pub readonly revision: Int, pub readonly returned: List<(Int, Returned)> }
  // They're listed by id.
  claim every j in 0..@returned.size {
    every i in 0..j { @returned[i].0 <= @returned[j].0 }
  }

fn SavedEdit.new(revision: Int, take returned: List<(Int, Returned)>) -> SavedEdit {
  returned.sort_by_int(((made_at, _)) => made_at)
  SavedEdit { revision, returned }
}

// Merges an edit, adds the result to the history, and returns the exceptions that it sets aside.
pub fn State.save_edit(edit self, rotation: Str, sent: SentEdit) -> SavedEdit {
  // What's saved is what `merge` made, under the number that it was given.
  claim if succeeds {
    @history.row((rotation, result.revision)) is some(row)
      and row.author == sent.author
      and row.made_by == sent.wanted
      and identical(
        row.schedule,
        merge((old self).timeline(rotation, sent.base), sent.wanted, result.revision).schedule,
      )
  }

  // A cancel or a move is on a trip in its author's name, or is back with them.
  claim if succeeds and sent.wanted is :trip(TripEdit { override: some(override), .. }) {
    @is_with_author(rotation, result.revision)
      or (@history.row((rotation, result.revision)) is some(row)
        and any _, exception in row.schedule.exceptions {
          exception.override == override and exception.is_from(result.revision)
        })
  }

  SentEdit { author, at, base, wanted, note } = sent
  changed = @merged(rotation, base, wanted)
  spec was = @current(rotation).schedule
  spec merged = changed.schedule
  revision = @add_revision(rotation, Revision {
    author,
    at,
    made_by: wanted,
    note,
    schedule: changed.schedule,
  })

  returned = @give_back(rotation, changed, author.id, lost_at: revision)

  // The rule that no exception is lost has two cases. An edit of the pattern loses none.
  prove if wanted is :pattern(_) { @count_lost(rotation, was, merged) == 0 }

  // An edit of a trip replaces at most one.
  prove @count_lost(rotation, was, merged) <= 1
  SavedEdit(revision, returned)
}

// One of the revisions that an edit of a job makes.
pub data Share { rotation: Text, made: Edit, changed: Changed }

// Whether each of the rotation's exceptions is still on a trip in the share, or is one of its
// orphans.
pub spec fn State.loses_nothing_in(self, rotation: Str, changed: Changed) -> Bool {
  current = @latest(rotation) else return false
  every _, exception in current.schedule.exceptions {
    changed.schedule.has_exception(exception)
      or changed.orphans.any(orphan => orphan.exception == exception)
  }
}

// Gives each share the next revision. Returns the last of those, and the returned exceptions by id.
pub fn State.save_together(
  edit self,
  shares: [Share],
  author: Person,
  at: Moment,
  note: Note,
) -> SavedEdit {
  // Every share is saved as it was planned, in order, in its author's name.
  spec before = old @last_revision
  claim result.revision == before + shares.size and @last_revision == result.revision
  claim every i, share in shares {
    @history.row((share.rotation, before + 1 + i)) is some(row)
      and row.author == author
      and row.note == note
      and row.made_by == share.made
      and identical(row.schedule, share.changed.schedule)
  }

  // No other revision is added or changed.
  claim every id: Text, number: Int {
    identical(@history.row((id, number)), (old @history).row((id, number)))
      or ((old @history).row((id, number)) is none
        and before < number <= before + shares.size
        and shares[number - before - 1].rotation == id)
  }

  // Nor is anything else, except that each orphan goes back to its authors.
  claim identical(@jobs, old @jobs) and identical(@rotations, old @rotations)
  claim every key: (Text, Int) {
    if (old @returned).row(key) is some(row) { @returned.row(key) == row }
  }

  claim every share in shares {
    every orphan in share.changed.orphans { @is_with_authors(share.rotation, orphan.exception) }
  }

  claim every share in shares {
    if share.changed.replaced is some(orphan) {
      @is_with_others(share.rotation, orphan.exception, author.id)
    }
  }

  var returned = List<(Int, Returned)>()
  for Share { rotation, made, changed } in shares {
    spec earlier = self
    revision = @add_revision(rotation, Revision {
      author,
      at,
      made_by: made,
      note,
      schedule: changed.schedule,
    })

    returned += @give_back(rotation, changed, author.id, lost_at: revision)
    prove every id: Text, exception: Exception {
      if earlier.is_with_authors(id, exception) { @is_with_authors(id, exception) }
    } by {
      stays_with_authors(earlier, self, id, exception)
    }

    prove every id: Text, exception: Exception {
      if earlier.is_with_others(id, exception, author.id) {
        @is_with_others(id, exception, author.id)
      }
    } by {
      stays_with_authors(earlier, self, id, exception)
    }
  }

  SavedEdit(@last_revision, returned)
}

// Adding rows takes no returned exception from its authors.
proof fn stays_with_authors(before: State, after: State, rotation: Str, exception: Exception) {
  require every key: (Text, Int) {
    if before.history.row(key) is some(row) { after.history.row(key)?.author == row.author }
  }

  require every key: (Text, Int) {
    if before.returned.row(key) is some(row) { after.returned.row(key) == row }
  }

  claim if before.is_with_authors(rotation, exception) {
    after.is_with_authors(rotation, exception)
  }

  claim every sender: Text {
    if before.is_with_others(rotation, exception, sender) {
      after.is_with_others(rotation, exception, sender)
    }
  }
}

// Whether two states have the same jobs and rotations, and the same history for this worker's. A
// rotation's row has no dates, so everyone else's may differ in any way.
pub spec fn State.agrees_on(self, worker: Str, other: State) -> Bool {
  identical(@jobs, other.jobs)
    and identical(@rotations, other.rotations)
    and every id: Text, number: Int {
      if @rotations.row(id) is some(rotation) and rotation.worker.id == worker {
        identical(@history.row((id, number)), other.history.row((id, number)))
      }
    }
}

pub const database = saved_state.Database<State>.new()

pub State is saved_state.Stored {
  keeps_members = true

  fn rules(before: State, after: State, edit tx: Tx) {
    // A new table won't compile until it's listed here.
    State { jobs, rotations, history, last_revision: _, returned } = after

    is_coordinator = tx.role >= coordinator_role
    only_coordinators = jobs.all_changes(before.jobs, (_, _, _) => is_coordinator)
      and rotations.all_changes(before.rotations, (_, _, _) => is_coordinator)
      and history.all_changes(before.history, (_, _, _) => is_coordinator)
      and returned.all_changes(before.returned, (_, _, _) => is_coordinator)
    kept_roles = tx.keeps_rule("only coordinators make changes", only_coordinators)
    proved require kept_roles

    // Merges and workers' changed dates are worked out from the past, so it has to stay put.
    past_is_fixed = history.all_old_rows(before.history, _ => false)
      and rotations.all_old_rows(before.rotations, _ => false)
    kept_past = tx.keeps_rule("history is never rewritten", past_is_fixed)
    proved require kept_past

    // Only an edit of a trip may replace an exception, and then only one. That goes back too, to
    // everyone but the edit's own author.
    none_lost = history.all_changes(before.history, ((id, _), _, added) => {
      if not before.rotations.has(id) { return true }
      revision = added else return true
      was = before.latest(id) else return true
      lost = after.count_lost(id, was.schedule, revision.schedule)
      if revision.made_by is not some(:trip(_)) { return lost == 0 }
      lost <= 1 and was.schedule.exceptions.all((trip, exception) => {
        exception.is_kept_in(revision.schedule.exceptions.get(trip))
          or after.is_with_others(id, exception, revision.author.id)
      })
    })

    kept_exceptions =
      tx.keeps_rule("an exception that loses its trip goes back to its author", none_lost)
    proved require kept_exceptions

    // A cancel or a move is kept in its author's name, even if it comes too late for its trip, or
    // someone else has made the same one.
    none_dropped = history.all_changes(before.history, ((id, number), _, added) => {
      revision = added else return true
      some(:trip(TripEdit { override: some(override), .. })) = revision.made_by else return true
      revision.schedule.exceptions.any(
        (_, exception) => exception.override == override and exception.is_from(number)
      ) or after.is_with_author(id, number)
    })

    kept_new = tx.keeps_rule("a new exception is attached or returned", none_dropped)
    proved require kept_new

    only_authors = returned.all_changes(before.returned, ((author, _), was, _) => {
      was is none
        or author == tx.user_id
        or (tx.role >= admin_role and is_only_worker(tx.members, author))
    })

    kept_returned = tx.keeps_rule(
      "only its author, or the admin for a worker, dismisses a returned exception",
      only_authors,
    )
    proved require kept_returned

    few_rotations = rotations.all_new_values(
      before.rotations,
      row => (row.job, row.worker.id),
      ((job, worker)) => {
        rotations.count_by(it => it.job, job) <= 200
          and rotations.count_by(it => it.worker, worker) <= 200
      },
    )
    tx.guard_rule(
      "a job or a worker has at most 200 rotations",
      few_rotations,
      message: "A job or a worker can have at most 200 rotations.",
    )

    small_rotations = history.all_changes(before.history, ((id, _), _, added) => {
      revision = added else return true
      is_within_limits(history.count_under(id), revision.schedule)
    })

    tx.guard_rule("a rotation stays within its limits", small_rotations, message: rotation_limits)
  }
}
