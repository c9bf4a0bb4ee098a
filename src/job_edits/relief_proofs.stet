// Proofs about `until_relieved`. None of this runs.
part of job_edits

// Whether the trip is at sea on the day before `from`, shares no day with another, and nobody has
// an exception.
spec fn is_alone_aboard(aboard: Outgoing, duties: [Duty], from: Int) -> Bool {
  Span { start, end } = aboard.trip.span
  aboard.at < duties.size
    and duties[aboard.at].schedule.span_of(aboard.trip.number) == aboard.trip.span
    and start < from <= end
    and every at, duty in duties {
      every trip: TripNumber {
        not duty.schedule.exceptions.has(trip)
          and if duty.schedule.span_of(trip) is some(span) {
            span.end <= start
              or end <= span.start
              or (at == aboard.at and trip == aboard.trip.number)
          }
      }
    }
}

// Where partners were back to back with no exceptions, `until_relieved` leaves no gap and no double
// coverage. Whoever is aboard stays there alone until the new crew change. Each day from then on
// has just the trips of the day that it was shifted from.
pub proof fn partners_stay_back_to_back(
  state: State,
  sent: JobEdit,
  days: Shift,
  shares: List<Share>,
  duties: List<Duty>,
  aboard: Outgoing,
  at: Size,
) {
  require sent.until_relieved, sent.wanted.change == :shift(days), at < duties.size
  require plan(state, sent) returns planned and identical(planned, shares)
  require state.duties_in(sent.job) returns in_job
    and chosen(in_job, sent.rotations) returns partners
    and identical(partners, duties)
  require is_alone_aboard(aboard, duties, sent.wanted.from)
  claim if state.schedule_of(duties[at].rotation) is some(was) {
    schedule_after(state, shares, duties[at].rotation) is some(now)
      and every trip: TripNumber, day: Int {
        if day >= aboard.trip.span.end + days {
          now.sails(trip, day) == was.sails(trip, day - days)
        } else if day >= aboard.trip.span.start {
          now.sails(trip, day) == (at == aboard.at and trip == aboard.trip.number)
        }
      }
  }

  (id, from) = (duties[at].rotation, sent.wanted.from)
  Span { start, end } = aboard.trip.span
  if plan_patterns(state, sent) returns shifts
      and plan_move(state, sent, shifts) returns move
      and state.schedule_of(id) is some(before)
      and schedule_after(state, shifts, id) is some(shifted) {
    prove sent.chooses(state, id)
    prove shifted.is_shift_of(before, from, days)
    prove identical(before, duties[at].schedule)
    shift = PlannedShift { base: sent.base, from, days, shares: shifts }
    if days != 0 {
      prove outgoing_among(duties, from) == aboard
      prove move is some(last)
        and last.rotation == duties[aboard.at].rotation
        and is_move_of(aboard.trip, last, state, shift)
    }

    prove from <= end + days
    prove (at == aboard.at) == (id == duties[aboard.at].rotation)
    if schedule_after(state, shares, id) is some(after) {
      prove if move is some(last) and at == aboard.at {
        identical(after, last.changed.schedule)
      } else {
        identical(after, shifted)
      }

      prove every trip: TripNumber, day: Int {
        is_outgoing = at == aboard.at and trip == aboard.trip.number
        after.sails(trip, day)
          == if is_outgoing { start <= day < end + days } else { shifted.sails(trip, day) }
      }

      // Every other trip was home before the outgoing one left, or is shifted with its end.
      prove every trip: TripNumber, day: Int {
        if day >= start and not (at == aboard.at and trip == aboard.trip.number) {
          shifted.sails(trip, day) == (day >= end + days and before.sails(trip, day - days))
        }
      } by {
        other_trip_stays_clear(before, shifted, from, days, aboard.trip.span, trip, day)
      }
    }
  }
}

proof fn other_trip_stays_clear(
  was: Schedule,
  shifted: Schedule,
  from: Int,
  days: Int,
  outgoing: Span,
  trip: TripNumber,
  day: Int,
) {
  require shifted.is_shift_of(was, from, days), not was.exceptions.has(trip)
  require outgoing.start < from,
    from <= outgoing.end,
    from <= outgoing.end + days,
    day >= outgoing.start
  require if was.span_of(trip) is some(span) {
    span.end <= outgoing.start or outgoing.end <= span.start
  }

  claim shifted.sails(trip, day) == (day >= outgoing.end + days and was.sails(trip, day - days))
}

// What a shift and its move do to the outgoing trip's rotation, which had the schedule `was`.
proof fn move_changes_one_trip(
  trip: Trip,
  move: Share,
  state: State,
  shift: PlannedShift,
  was: Schedule,
) {
  require is_move_of(trip, move, state, shift)
  require was.span_of(trip.number) == trip.span, trip.span.start < shift.from
  require schedule_after(state, shift.shares, move.rotation) is some(shifted)
    and shifted.is_shift_of(was, shift.from, shift.days)
    and every day: Day {
      if day < shift.from { shifted.is_at_sea(day) == was.is_at_sea(day) }
    }

  claim move.changed.schedule.keeps_all_but(trip.number, was)
  claim move.changed.accounts_for(was)
  claim every day: Day {
    if day < shift.from { move.changed.schedule.is_at_sea(day) == was.is_at_sea(day) }
  }
}
