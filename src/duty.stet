// A rotation as the reports and a job's edits see it.
import ./schedule { Schedule }

// A rotation as it stands. `worker` is a name, and no two members have the same one.
pub data Duty { rotation: Text, job: Text, worker: Text, schedule: Schedule }
