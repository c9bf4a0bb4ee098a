// The stored data. This file has the tables, and its parts read them, change them and check them.
import error
import server/members { Members }
import server/saved_state { Tx }
import server/store
import ./days { Span }
import ./duty { Duty }
import ./edits { Edit, merge, Step, Timeline, TripEdit }
import ./limits { is_within_limits }
import ./pattern { Pattern, TripNumber }
import ./refusals { Refusal, rotation_limits }
import ./rests { RestDays }
import ./schedule { Changed, Exception, Orphan, Schedule }

part state/lookups, state/saving, state/returning, state/rules

// A member's role is 0 for a worker. A higher role includes the lower ones.
pub const coordinator_role = 1
pub const admin_role = 2

// The admin looks after the returned exceptions of such a member, who can't see them.
pub fn is_only_worker(members: Members, id: Str) -> Bool {
  member = members.get(id) else panic("accounts are never removed")
  member.role < coordinator_role
}

pub type JobName = Text where 1 <= it.size <= 200

// A position that needs exactly one person at sea each day.
pub data Job { name: JobName, min_rest_days: RestDays }

// A member. Names can't be changed, so a row can keep one beside the id.
pub data Person { id: Text, name: Text }

// One worker's trips in one job. Its schedule is in its latest revision.
pub data Rotation { job: Text, worker: Person }

pub data RotationIndexes { job: store.Index<Text>, worker: store.Index<Text> }

pub RotationIndexes is store.Indexes<Text, Rotation> {
  fn add_keys(edit self, _id: Text, rotation: Rotation) {
    @job.add(rotation.job)
    @worker.add(rotation.worker.id)
  }
}

pub type Note = Text where it.size <= 1_000

// A rotation as it was created, or as an edit left it.
pub data Revision {
  author: Person,
  at: Moment,
  made_by: Edit? = none,
  note: Note = "",
  schedule: Schedule,
}

// An exception that lost its trip or was replaced, and waits to be dismissed.
pub data Returned { rotation: Text, meant: Span, lost_at: Int }

// A returned exception's id is the revision that made it.
pub data ReturnedIndexes { id: store.Index<Int> }

pub ReturnedIndexes is store.Indexes<(Text, Int), Returned> {
  fn add_keys(edit self, key: (Text, Int), _returned: Returned) { @id.add(key.1) }
}

pub type State {
  pub jobs: store.Table<Text, Job> = store.Table(),
  pub rotations: store.Table<Text, Rotation, store.InMemory, RotationIndexes> = store.Table(),

  // By rotation and revision number. All rotations draw on one series of numbers, so a number also
  // marks a point in time for a worker who has several.
  pub readonly history: store.Table<(Text, Int), Revision> = store.Table(),
  pub readonly last_revision: Int = 0,

  // By the exception's author and the revision that made it.
  pub returned: store.Table<(Text, Int), Returned, store.InMemory, ReturnedIndexes> = store.Table(),
}

pub State is store.Tables

// The member that a change is made for.
pub fn author_of(tx: Tx) -> Person { caller_in(tx.members, tx.user_id) }

pub fn caller_in(members: Members, id: Str) -> Person {
  member = members.get(id) else panic("the caller is a member")
  Person { id: member.id, name: member.name }
}

pub const database = saved_state.Database<State>.new()
