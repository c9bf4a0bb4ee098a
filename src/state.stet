// The stored data, and the rules that every change to it follows.
import server/saved_state { Tx }
import server/store

// A member's role is 0 for a worker. A higher role includes the lower ones.
pub const coordinator_role = 1
pub const admin_role = 2

pub type JobName = Text where 1 <= it.size <= 200
pub type RestDays = Int where 1 <= it <= 365

// A position that needs exactly one person at sea each day.
pub data Job { name: JobName, min_rest_days: RestDays }

pub type State { pub jobs: store.Table<Text, Job> = store.Table() }
pub State is store.Tables

pub const database = saved_state.Database<State>.new()

pub State is saved_state.Stored {
  keeps_members = true

  fn rules(before: State, after: State, edit tx: Tx) {
    State { jobs } = after  // A new table won't compile until it's listed here.

    is_coordinator = tx.role >= coordinator_role
    only_coordinators = jobs.all_changes(before.jobs, (_, _, _) => is_coordinator)
    tx.guard_rule("only coordinators make changes", only_coordinators)
  }
}
