// One edit of the pattern, made in several of a job's rotations at once.
import error
import ./coverage { Duty }
import ./days { CalendarDay }
import ./edits { merge, MergeRefusal, PatternEdit }
import ./pattern { goes_on_until, Refusal, turn_is_taken }
import ./refusals { first_reason, Reason }
import ./relief { move_after, Outgoing, outgoing_among, PlannedShift }
import ./schedule { Changed }
import ./state { Share, State }
import ./turns { changes_for, has_left_by }

// `base` is a revision of any of the job's rotations. With no `rotations`, they're all chosen.
pub data JobEdit {
  job: Text,
  base: Int,
  wanted: PatternEdit,
  rotations: List<Text>?,
  until_relieved: Bool = false,
}

spec fn JobEdit.chooses(self, state: State, id: Text) -> Bool {
  state.rotations.row(id)?.job == @job and (@rotations?.has(id) else true)
}

// `worker` is a name.
pub data RefusedBy { rotation: Text, worker: Text, reason: Reason }

// Returns the revisions that the edit makes, in order. Every refusal comes from here, before
// anything is saved.
pub fn plan(state: State, sent: JobEdit) -> List<Share> {
  var shares = plan_patterns(state, sent)
  if plan_move(state, sent, shares) is some(move) { shares.push(move) }
  shares
}

// Returns the move that keeps the outgoing worker aboard until relieved, if the edit has one.
fn plan_move(state: State, sent: JobEdit, shares: [Share]) -> Share? {
  PatternEdit { from, change: :shift(days) } = sent.wanted else return none
  if not sent.until_relieved or days == 0 { return none }
  duties = chosen(state.duties_in(sent.job), sent.rotations)
  Outgoing { at, trip } = try outgoing_among(duties, from)
  Duty { rotation, worker, .. } = duties[at]
  shift = PlannedShift { base: sent.base, from, days, shares }
  move_after(state, shift, rotation, trip) catch Reason(reason) {
    fail RefusedBy { rotation, worker, reason }
  }
}

// Returns what the action makes of each rotation that isn't skipped, oldest first.
fn plan_patterns(state: State, sent: JobEdit) -> List<Share> {
  // It's all or nothing: each chosen rotation has a share, unless it would answer `no_trips`.
  claim if succeeds {
    not result.is_empty() and every id: Text {
      if sent.chooses(state, id) {
        (any share in result { share.rotation == id })
          or outcome(state, id, sent.base, sent.wanted) returns :skipped
      }
    }
  }

  // No other has one, and each is what that rotation would make of the edit alone.
  claim if succeeds {
    every share in result {
      sent.chooses(state, share.rotation)
        and share.made is :pattern(made)
        and made.from == sent.wanted.from
        and (made == sent.wanted or sent.wanted.change is :rhythm(_))
        and outcome(state, share.rotation, sent.base, made) returns :edited(changed)
        and identical(changed, share.changed)
    }
  }

  claim if succeeds {
    every share in result { state.loses_nothing_in(share.rotation, share.changed) }
  }

  claim if succeeds { result.strictly_sorted((a, b) => a.rotation < b.rotation) }

  // After a job's rhythm, its planned trips leave no day uncovered, from the first partner's start
  // until one of those patterns ends.
  claim if succeeds and sent.wanted.change is :rhythm(_) {
    every day: CalendarDay {
      if needs_cover(day, state, result) {
        any share in result { share.changed.schedule.pattern.trip_on(day) is not none }
      }
    }
  }

  if not state.jobs.has(sent.job) { fail error.not_found() }
  in_job = state.duties_in(sent.job)
  duties = chosen(in_job, sent.rotations)
  if not in_job.any(duty => state.history.has((duty.rotation, sent.base))) {
    fail error.bad_request("base isn't a revision of this job", code: "no_such_revision")
  }

  PatternEdit { from, change } = sent.wanted
  patterns = duties.map(duty => duty.schedule.pattern)
  prove every i, duty in duties { state.pattern_of(duty.rotation) == patterns[i] }
  changes = changes_for(patterns, from, change)
  var shares = List<Share>()
  for at, Duty { rotation, worker, .. } in duties {
    invariant every i in 0..at {
      (any share in shares { share.rotation == duties[i].rotation })
        or outcome(state, duties[i].rotation, sent.base, sent.wanted) returns :skipped
    }

    invariant every share in shares {
      any i in 0..at {
        share.rotation == duties[i].rotation
          and share.made == :pattern(PatternEdit { from, change: changes[i] })
      }
    }

    invariant every share in shares {
      share.made is :pattern(its_edit)
        and outcome(state, share.rotation, sent.base, its_edit) returns :edited(changed)
        and identical(changed, share.changed)
    }

    invariant every i in 0..at {
      changes[i] == change or any share in shares {
        share.made == :pattern(PatternEdit { from, change: changes[i] })
      }
    }

    invariant shares.strictly_sorted((a, b) => a.rotation < b.rotation)

    made = PatternEdit { from, change: changes[at] }
    match outcome(state, rotation, sent.base, made) {
      :edited(changed) => shares.push(Share { rotation, made: :pattern(made), changed })
      :skipped => {}
      :refused(reason) => fail RefusedBy { rotation, worker, reason }
    }
  }

  if shares.is_empty() { fail Refusal.no_trips }

  prove every day: CalendarDay {
    every share in shares {
      if needs_cover(day, state, shares)
          and share.made is :pattern(made)
          and made.change.is_turn_on(day) {
        share.changed.schedule.pattern.trip_on(day) is not none
      }
    }
  } by {
    if state.pattern_of(share.rotation) is some(was) and share.made is :pattern(its_edit) {
      turn_is_taken(was, from, its_edit.change, share.changed.schedule.pattern, day)
    }
  }

  prove every day: CalendarDay {
    if needs_cover(day, state, shares) {
      any pattern in patterns { has_left_by(day, pattern, from) }
    }
  }

  shares
}

// Whether a partner was to have left by this day, and none of their patterns has ended.
spec fn needs_cover(day: Int, before: State, shares: [Share]) -> Bool {
  (any share in shares {
    before.pattern_of(share.rotation) is some(was)
      and share.made is :pattern(made)
      and has_left_by(day, was, made.from)
  })
    and every share in shares {
      before.pattern_of(share.rotation) is some(was)
        and goes_on_until(day, was, share.changed.schedule.pattern)
    }
}

// They stay in the job's order, which is oldest first, since later ids sort after earlier ones.
fn chosen(in_job: [Duty], rotations: List<Text>?) -> List<Duty> {
  claim if succeeds {
    every duty in result {
      any other in in_job { identical(duty, other) }
    }
  }

  claim if succeeds {
    every id: Text {
      result.any(duty => duty.rotation == id)
        == (in_job.any(duty => duty.rotation == id) and (rotations?.has(id) else true))
    }
  }

  claim if succeeds and in_job.strictly_sorted((a, b) => a.rotation < b.rotation) {
    result.strictly_sorted((a, b) => a.rotation < b.rotation)
  }

  ids = rotations else return in_job
  duties = in_job.filter(duty => ids.has(duty.rotation))
  if ids.is_empty() or duties.size != ids.size {
    why = error.bad_request("must list one or more of this job's rotations, once each")
    fail error.with_field(why, "rotations")
  }

  duties
}

type Outcome = edited(Changed) | skipped | refused(Reason)

fn outcome(state: State, rotation: Str, base: Size, made: PatternEdit) -> Outcome {
  claim if succeeds and result is :edited(changed) {
    state.current(rotation).schedule.changed(made.from, made.change) returns alone
      and identical(changed, alone)
      and state.has_room_for(rotation, changed.schedule)
      and state.loses_nothing_in(rotation, changed)
  }

  claim if succeeds and result is :skipped {
    state.current(rotation).schedule.pattern.first_trip_from(made.from) is none
  }

  seen = state.as_of(rotation, base) else return :refused(:merge(:pattern_edited))
  timeline = state.timeline(rotation, seen.revision)
  changed = merge(timeline, :pattern(made), state.next_revision()) catch e {
    return match e {
      Refusal(:no_trips) => :skipped
      Refusal(refusal) => :refused(first_reason(state, rotation, :pattern(refusal)))
      MergeRefusal(refusal) => :refused(first_reason(state, rotation, :merge(refusal)))
    }
  }

  if state.has_room_for(rotation, changed.schedule) {
    :edited(changed)
  } else {
    :refused(:over_limits)
  }
}
