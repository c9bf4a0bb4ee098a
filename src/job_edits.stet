// One edit of the pattern, made in several of a job's rotations at once.
import error
import ./days { CalendarDay, Day, latest_day, Span }
import ./duty { Duty }
import ./edits { is_merge_of, PatternEdit, TripEdit }
import ./pattern { goes_on_until, Length, Shift, Trip, TripNumber, turn_is_taken }
import ./refusals { Refusal, RefusedBy }
import ./schedule { Changed, Exception, Schedule }
import ./state { Share, State }
import ./turns { changes_for, has_left_by }

part job_edits/relief, job_edits/relief_proofs

// `base` is a revision of any of the job's rotations. With no `rotations`, they're all chosen.
pub data JobEdit {
  job: Text,
  base: Int,
  wanted: PatternEdit,
  rotations: List<Text>?,
  until_relieved: Bool = false,
}

spec fn JobEdit.chooses(self, state: State, id: Text) -> Bool {
  state.rotations.row(id)?.job == @job and (@rotations?.has(id) else true)
}

// Returns the revisions that the edit makes, in order. Every refusal comes from here, before
// anything is saved.
pub fn plan(state: State, sent: JobEdit) -> List<Share> {
  // It has the action's shares and then any move, and never one without the other.
  claim if succeeds {
    plan_patterns(state, sent) returns shares
      and plan_move(state, sent, shares) returns move
      and if move is some(last) {
        identical(result, shares + [last])
      } else {
        identical(result, shares)
      }
  }

  // An edit from a given date onward never changes an earlier day, even by its move.
  claim if succeeds {
    every share in result { keeps_days_before(sent.wanted.from, state, share) }
  }

  var shares = plan_patterns(state, sent)
  if plan_move(state, sent, shares) is some(move) { shares.push(move) }
  shares
}

spec fn keeps_days_before(from: Int, state: State, share: Share) -> Bool {
  state.schedule_of(share.rotation) is some(was) and every day: Day {
    if day < from { share.changed.schedule.is_at_sea(day) == was.is_at_sea(day) }
  }
}

// Returns what the action makes of each rotation that isn't skipped, oldest first.
fn plan_patterns(state: State, sent: JobEdit) -> List<Share> {
  // It's all or nothing: each chosen rotation has a share, unless it would answer `no_trips`.
  claim if succeeds {
    not result.is_empty() and every id: Text {
      if sent.chooses(state, id) {
        (any share in result { share.rotation == id })
          or outcome(state, id, sent.base, sent.wanted) returns :skipped
      }
    }
  }

  // An end ends every chosen rotation, whatever trips it has.
  claim if succeeds and sent.wanted.change is :end {
    every id: Text {
      if sent.chooses(state, id) {
        any share in result {
          share.rotation == id and share.changed.schedule.ends_by(sent.wanted.from)
        }
      }
    }
  }

  // No other has one, and each is what that rotation would make of the edit alone.
  claim if succeeds {
    every share in result {
      sent.chooses(state, share.rotation)
        and share.made is :pattern(made)
        and made.from == sent.wanted.from
        and (made == sent.wanted or sent.wanted.change is :rhythm(_))
        and outcome(state, share.rotation, sent.base, made) returns :edited(changed)
        and identical(changed, share.changed)
    }
  }

  claim if succeeds {
    every share in result { state.loses_nothing_in(share.rotation, share.changed) }
  }

  claim if succeeds { result.strictly_sorted((a, b) => a.rotation < b.rotation) }
  claim if succeeds {
    every share in result { keeps_days_before(sent.wanted.from, state, share) }
  }

  claim if succeeds { shifts_all_chosen(state, sent, result) }

  // After a job's rhythm, its planned trips leave no day uncovered, from the first partner's start
  // until one of those patterns ends.
  claim if succeeds and sent.wanted.change is :rhythm(_) {
    every day: CalendarDay {
      if needs_cover(day, state, result) {
        any share in result { share.changed.schedule.pattern.trip_on(day) is not none }
      }
    }
  }

  if not state.jobs.has(sent.job) { fail error.not_found() }
  in_job = state.duties_in(sent.job)
  duties = chosen(in_job, sent.rotations)
  if not in_job.any(duty => state.history.has((duty.rotation, sent.base))) {
    fail error.bad_request("base isn't a revision of this job", code: "no_such_revision")
  }

  PatternEdit { from, change } = sent.wanted
  patterns = duties.map(duty => duty.schedule.pattern)
  prove every i, duty in duties { state.pattern_of(duty.rotation) == patterns[i] }
  changes = changes_for(patterns, from, change)
  var shares = List<Share>()
  for at, Duty { rotation, worker, .. } in duties {
    invariant every i in 0..at {
      (any share in shares { share.rotation == duties[i].rotation })
        or outcome(state, duties[i].rotation, sent.base, sent.wanted) returns :skipped
    }

    invariant every share in shares {
      any i in 0..at {
        share.rotation == duties[i].rotation
          and share.made == :pattern(PatternEdit { from, change: changes[i] })
      }
    }

    invariant every share in shares {
      share.made is :pattern(its_edit)
        and outcome(state, share.rotation, sent.base, its_edit) returns :edited(changed)
        and identical(changed, share.changed)
    }

    invariant every i in 0..at {
      changes[i] == change or any share in shares {
        share.made == :pattern(PatternEdit { from, change: changes[i] })
      }
    }

    made = PatternEdit { from, change: changes[at] }
    match outcome(state, rotation, sent.base, made) {
      :edited(changed) => shares.push(Share { rotation, made: :pattern(made), changed })
      :skipped => {}
      :refused(reason) => fail RefusedBy { rotation, worker, reason }
    }
  }

  if shares.is_empty() { fail Refusal.no_trips }

  // An end skips no rotation.
  prove every id: Text {
    if change is :end and sent.chooses(state, id) {
      any share in shares { share.rotation == id }
    }
  }

  prove shifts_all_chosen(state, sent, shares) by {
    prove every id: Text {
      if sent.chooses(state, id) and state.schedule_of(id) is some(was) {
        was.pattern.first_trip_from(from) is none or any share in shares { share.rotation == id }
      }
    }
  }

  prove every day: CalendarDay {
    every share in shares {
      if needs_cover(day, state, shares)
          and share.made is :pattern(made)
          and made.change.is_turn_on(day) {
        share.changed.schedule.pattern.trip_on(day) is not none
      }
    }
  } by {
    if state.pattern_of(share.rotation) is some(was) and share.made is :pattern(its_edit) {
      turn_is_taken(was, from, its_edit.change, share.changed.schedule.pattern, day)
    }
  }

  shares
}

// Whether a partner was to have left by this day, and none of their patterns has ended.
spec fn needs_cover(day: Int, before: State, shares: [Share]) -> Bool {
  (any share in shares {
    before.pattern_of(share.rotation) is some(was)
      and share.made is :pattern(made)
      and has_left_by(day, was, made.from)
  })
    and every share in shares {
      before.pattern_of(share.rotation) is some(was)
        and goes_on_until(day, was, share.changed.schedule.pattern)
    }
}

// They stay in the job's order, which is oldest first, since later ids sort after earlier ones.
fn chosen(in_job: [Duty], rotations: List<Text>?) -> List<Duty> {
  claim if succeeds {
    every duty in result {
      any other in in_job { identical(duty, other) }
    }
  }

  claim if succeeds {
    every id: Text {
      result.any(duty => duty.rotation == id)
        == (in_job.any(duty => duty.rotation == id) and (rotations?.has(id) else true))
    }
  }

  claim if succeeds and in_job.strictly_sorted((a, b) => a.rotation < b.rotation) {
    result.strictly_sorted((a, b) => a.rotation < b.rotation)
  }

  ids = rotations else return in_job
  duties = in_job.filter(duty => ids.has(duty.rotation))
  if ids.is_empty() or duties.size != ids.size {
    why = error.bad_request("must list one or more of this job's rotations, once each")
    fail error.with_field(why, "rotations")
  }

  duties
}

type Outcome = edited(Changed) | skipped | refused(Refusal)

fn outcome(state: State, rotation: Str, base: Size, made: PatternEdit) -> Outcome {
  claim if succeeds and result is :edited(changed) {
    state.current(rotation).schedule.changed(made.from, made.change) returns alone
      and is_merge_of(made, alone, changed)
      and state.has_room_for(rotation, changed.schedule)
      and state.loses_nothing_in(rotation, changed)
  }

  claim if succeeds and result is :edited(changed) {
    was = state.current(rotation).schedule
    if made.change is :shift(days) {
      changed.schedule.is_shift_of(was, made.from, days) and every day: Day {
        if day < made.from { changed.schedule.is_at_sea(day) == was.is_at_sea(day) }
      }
    } else {
      was.changed(made.from, made.change) returns alone and identical(changed, alone)
    }
  }

  claim if succeeds and result is :edited(changed) and made.change is :end {
    changed.schedule.ends_by(made.from)
  }

  claim if succeeds and result is :skipped {
    state.current(rotation).schedule.pattern.first_trip_from(made.from) is none
      and made.change is not :end
  }

  seen = state.as_of(rotation, base) else return :refused(:pattern_edited)
  changed = state.merged(rotation, seen.revision, :pattern(made)) catch Refusal(reason) {
    return if reason is :no_trips { :skipped } else { :refused(reason) }
  }

  if state.has_room_for(rotation, changed.schedule) {
    :edited(changed)
  } else {
    :refused(:over_limits)
  }
}
