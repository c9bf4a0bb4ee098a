// One edit of the pattern, made in several of a job's rotations at once.
import error
import ./coverage { Duty }
import ./edits { merge, MergeRefusal, PatternEdit }
import ./pattern { Refusal }
import ./refusals { first_reason, Reason }
import ./schedule { Changed }
import ./state { Share, State }
import ./turns { changes_for }

// `base` is a revision of any of the job's rotations. With no `rotations`, they're all chosen.
pub data JobEdit { job: Text, base: Int, wanted: PatternEdit, rotations: List<Text>? }

// `worker` is a name.
pub data RefusedBy { rotation: Text, worker: Text, reason: Reason }

// Returns what the edit makes of each rotation that isn't skipped, oldest first. Every refusal
// comes from here, before anything is saved.
pub fn plan(state: State, sent: JobEdit) -> List<Share> {
  in_job = state.duties_in(sent.job)
  if not state.jobs.has(sent.job) { fail error.not_found() }
  duties = chosen(in_job, sent.rotations)
  if not in_job.any(duty => state.history.has((duty.rotation, sent.base))) {
    fail error.bad_request("base isn't a revision of this job", code: "no_such_revision")
  }

  PatternEdit { from, change } = sent.wanted
  changes = changes_for(duties.map(duty => duty.schedule.pattern), from, change)
  var shares = List<Share>()
  for at, Duty { rotation, worker, .. } in duties {
    made = PatternEdit { from, change: changes[at] }
    match outcome(state, rotation, sent.base, made) {
      :edited(changed) => shares.push(Share { rotation, made, changed })
      :skipped => {}
      :refused(reason) => fail RefusedBy { rotation, worker, reason }
    }
  }

  if shares.is_empty() { fail Refusal.no_trips }
  shares
}

// They stay in the job's order, which is oldest first, since later ids sort after earlier ones.
fn chosen(in_job: [Duty], rotations: List<Text>?) -> List<Duty> {
  ids = rotations else return in_job
  duties = in_job.filter(duty => ids.has(duty.rotation))
  if ids.is_empty() or duties.size != ids.size {
    why = error.bad_request("must list one or more of this job's rotations, once each")
    fail error.with_field(why, "rotations")
  }

  duties
}

type Outcome = edited(Changed) | skipped | refused(Reason)

fn outcome(state: State, rotation: Str, base: Size, made: PatternEdit) -> Outcome {
  seen = state.as_of(rotation, base) else return :refused(:merge(:pattern_edited))
  timeline = state.timeline(rotation, seen.revision)
  changed = merge(timeline, :pattern(made), state.next_revision()) catch e {
    return match e {
      Refusal(:no_trips) => :skipped
      Refusal(refusal) => :refused(first_reason(state, rotation, :pattern(refusal)))
      MergeRefusal(refusal) => :refused(first_reason(state, rotation, :merge(refusal)))
    }
  }

  if state.has_room_for(rotation, changed.schedule) {
    :edited(changed)
  } else {
    :refused(:over_limits)
  }
}
