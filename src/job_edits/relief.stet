// How a job's shift with `until_relieved` keeps the outgoing worker aboard until their relief
// arrives.
part of job_edits

// Returns the move that keeps the outgoing worker aboard until relieved, if the edit has one.
fn plan_move(state: State, sent: JobEdit, shares: [Share]) -> Share? {
  proved require shifts_all_chosen(state, sent, shares)
  proved require every share in shares { keeps_days_before(sent.wanted.from, state, share) }

  // There's a move just if it's asked for, the shift has some days, and a chosen trip is outgoing.
  claim if succeeds {
    if sent.until_relieved and sent.wanted.change is :shift(days) and days != 0 {
      state.duties_in(sent.job) returns in_job
        and chosen(in_job, sent.rotations) returns duties
        and match outgoing_among(duties, sent.wanted.from) {
          none => result is none
          some(outgoing) => result is some(move)
            and move.rotation == duties[outgoing.at].rotation
            and is_move_of(outgoing.trip, move, state, PlannedShift {
              base: sent.base,
              from: sent.wanted.from,
              days,
              shares,
            })
        }
    } else {
      result is none
    }
  }

  claim if succeeds and result is some(move) { keeps_days_before(sent.wanted.from, state, move) }
  claim if succeeds and result is some(move) and state.schedule_of(move.rotation) is some(was) {
    move.made is :trip(made)
      and move.changed.schedule.keeps_all_but(made.trip, was)
      and move.changed.accounts_for(was)
  }

  PatternEdit { from, change: :shift(days) } = sent.wanted else return none
  if not sent.until_relieved or days == 0 { return none }
  duties = chosen(state.duties_in(sent.job), sent.rotations)
  Outgoing { at, trip } = try outgoing_among(duties, from)
  Duty { rotation, worker, .. } = duties[at]
  shift = PlannedShift { base: sent.base, from, days, shares }
  move = move_after(state, shift, rotation, trip) catch Refusal(reason) {
    fail RefusedBy { rotation, worker, reason }
  }

  prove state.schedule_of(rotation) is some(was) and identical(was, duties[at].schedule)
  proof move_changes_one_trip(trip, move, state, shift, duties[at].schedule)
  move
}

// A rotation that a shift skips counts as shifted, since it has no trips to move.
spec fn shifts_all_chosen(state: State, sent: JobEdit, shares: [Share]) -> Bool {
  PatternEdit { from, change: :shift(days) } = sent.wanted else return true
  every id: Text {
    if sent.chooses(state, id) and state.schedule_of(id) is some(was) {
      schedule_after(state, shares, id) is some(now) and now.is_shift_of(was, from, days)
    }
  }
}

// `at` is the position of the trip's rotation.
data Outgoing { at: Size, trip: Trip }

// Of the trips that leave before `from`, returns the last to come home. The duties are oldest
// first.
fn outgoing_among(duties: [Duty], from: CalendarDay) -> Outgoing? {
  claim if result is some(found) {
    found.at < duties.size
      and duties[found.at].schedule.span_of(found.trip.number) == found.trip.span
      and found.trip.span.start < from
  }

  claim every at, duty in duties { is_ahead_of_all(result, at, duty.schedule, from) }

  var last: Outgoing? = none
  for at, duty in duties {
    invariant if last is some(found) { found.at < at }

    trip = last_home(duty.schedule, from) else continue
    if last is some(older) and older.trip.span.end >= trip.span.end { continue }
    last = Outgoing { at, trip }
  }

  last
}

// Whether none of a rotation's trips that leave before `from` comes home after `outgoing`. A tie
// goes to the oldest rotation, and then the lowest trip.
spec fn is_ahead_of_all(outgoing: Outgoing?, at: Int, schedule: Schedule, from: Int) -> Bool {
  every number: TripNumber {
    if schedule.span_of(number) is some(span) and span.start < from {
      outgoing is some(found)
        and span.end <= found.trip.span.end
        and if span.end == found.trip.span.end {
          found.at < at or (found.at == at and found.trip.number <= number)
        }
    }
  }
}

fn last_home(schedule: Schedule, from: CalendarDay) -> Trip? {
  claim if result is some(last) {
    schedule.span_of(last.number) == last.span and last.span.start < from
  }

  claim every number: TripNumber {
    if schedule.span_of(number) is some(span) and span.start < from {
      result is some(last)
        and (span.end < last.span.end or (span.end == last.span.end and last.number <= number))
    }
  }

  schedule.trips_in(Span { start: 0, end: from }).max_by(trip => (trip.span.end, -trip.number))
}

// A job's shift that hasn't been saved yet.
data PlannedShift { base: Int, from: CalendarDay, days: Shift, shares: [Share] }

// A rotation's schedule once these shares are saved.
spec fn schedule_after(state: State, shares: [Share], rotation: Str) -> Schedule? {
  last =
    shares.last_where(share => share.rotation == rotation) else return state.schedule_of(rotation)
  last.changed.schedule
}

// Whether the share moves the trip's last day by the shift's days, under the next revision, and
// changes no other trip and no day before the shift's date. It sets aside any exception that it
// replaces.
spec fn is_move_of(trip: Trip, share: Share, state: State, shift: PlannedShift) -> Bool {
  :trip(TripEdit { trip: number, override: some(:moved(span)) }) = share.made else return false
  shifted = schedule_after(state, shift.shares, share.rotation) else return false
  Changed { schedule, orphans, replaced } = share.changed
  number == trip.number
    and span.start == trip.span.start
    and span.end == trip.span.end + shift.days
    and shift.from <= trip.span.end
    and shift.from <= span.end
    and schedule.exceptions.get(number) is some(move)
    and move.override == :moved(span)
    and move.revision == state.last_revision + shift.shares.size + 1
    and orphans.is_empty()
    and replaced == shifted.as_orphan(number)
    and schedule.pattern == shifted.pattern
    and every other: TripNumber {
      other == number or schedule.exceptions.get(other) == shifted.exceptions.get(other)
    }
}

// Returns the move of the outgoing trip's last day, which is saved straight after the shift.
fn move_after(state: State, shift: PlannedShift, rotation: Str, trip: Trip) -> Share {
  claim if succeeds {
    result.rotation == rotation and is_move_of(trip, result, state, shift)
  }

  // The trip keeps 1 to 365 days, and ends within the calendar.
  spec last_day = trip.span.end - 1 + shift.days
  claim (fails Refusal(:trip_length))
    == not (trip.span.start <= last_day < trip.span.start + 365 and last_day <= latest_day)

  // Nobody replaces an exception without having seen it.
  claim if succeeds
      and state.schedule_of(rotation) is some(now)
      and now.exceptions.get(trip.number) is some(replaced) {
    state.as_of(rotation, shift.base) is some(seen) and seen.schedule.has_exception(replaced)
  }

  span = relieved(trip.span, shift.days) else fail Refusal.trip_length
  seen = state.as_of(rotation, shift.base) else panic("an unseen rotation refuses the shift")
  timeline = state.timeline(rotation, seen.revision)

  // An unseen rhythm may have renumbered the trip, so its exception is looked for on any.
  if timeline.now.exceptions.get(trip.number) is some(theirs)
      and not timeline.seen.has_exception(theirs) {
    fail Refusal.trip_edited
  }

  if min(trip.span.end, span.end) < shift.from { fail Refusal.changes_earlier_day }

  (shifted, revisions) = match shift.shares.last_where(share => share.rotation == rotation) {
    some(own) => (own.changed.schedule, 2)
    none => (timeline.now, 1)
  }

  move = Exception { override: :moved(span), revision: state.next_revision() + shift.shares.size }
  schedule = shifted.with_exception(trip.number, move)
  if not state.has_room_for(rotation, schedule, revisions) { fail Refusal.over_limits }
  if timeline.has_unseen_end_by(span.start) { fail Refusal.pattern_edited }
  Share {
    rotation,
    made: :trip(TripEdit { trip: trip.number, override: move.override }),
    changed: Changed { schedule, orphans: [], replaced: shifted.as_orphan(trip.number) },
  }
}

// Moves a trip's last day. Returns none if no trip may have those dates.
fn relieved(was: Span, days: Shift) -> Span? {
  end = was.end + days
  if Length.of(end - was.start) is none or end - 1 > latest_day { return none }
  Span { ..was, end }
}
