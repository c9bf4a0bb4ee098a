// How a job's shift keeps the outgoing worker aboard until their relief arrives.
import ./coverage { Duty }
import ./days { CalendarDay, latest_day, Span }
import ./edits { TripEdit }
import ./pattern { Length, Shift, Trip }
import ./refusals { Reason }
import ./schedule { Changed, Exception, Schedule }
import ./state { Share, State }

// `at` is the position of the trip's rotation.
pub data Outgoing { at: Size, trip: Trip }

// Of the trips that leave before `from`, returns the last to come home. The duties are oldest
// first.
pub fn outgoing_among(duties: [Duty], from: CalendarDay) -> Outgoing? {
  var last: Outgoing? = none
  for at, duty in duties {
    trip = last_home(duty.schedule, from) else continue
    if last is some(older) and older.trip.span.end >= trip.span.end { continue }
    last = Outgoing { at, trip }
  }

  last
}

fn last_home(schedule: Schedule, from: CalendarDay) -> Trip? {
  schedule.trips_in(Span { start: 0, end: from }).max_by(trip => (trip.span.end, -trip.number))
}

// A job's shift that hasn't been saved yet.
pub data PlannedShift { base: Size, from: CalendarDay, days: Shift, shares: [Share] }

// Returns the move of the outgoing trip's last day, which is saved straight after the shift.
pub fn move_after(state: State, shift: PlannedShift, rotation: Str, trip: Trip) -> Share {
  span = relieved(trip.span, shift.days) else fail Reason.trip_length
  seen = state.as_of(rotation, shift.base) else panic("an unseen rotation refuses the shift")
  timeline = state.timeline(rotation, seen.revision)

  // An unseen rhythm may have renumbered the trip, so its exception is looked for on any.
  if timeline.now.exceptions.get(trip.number) is some(theirs)
      and not timeline.seen.has_exception(theirs) {
    fail Reason.merge(:trip_edited)
  }

  if min(trip.span.end, span.end) < shift.from { fail Reason.pattern(:changes_earlier_day) }

  (shifted, revisions) = match shift.shares.first_where(share => share.rotation == rotation) {
    some(own) => (own.changed.schedule, 2)
    none => (timeline.now, 1)
  }

  move = Exception { override: :moved(span), revision: state.next_revision() + shift.shares.size }
  schedule = shifted.with_exception(trip.number, move)
  if not state.has_room_for(rotation, schedule, revisions) { fail Reason.over_limits }
  if timeline.has_unseen_end_by(span.start) { fail Reason.merge(:pattern_edited) }
  Share {
    rotation,
    made: :trip(TripEdit { trip: trip.number, override: move.override }),
    changed: Changed { schedule, orphans: [] },
  }
}

// Moves a trip's last day. Returns none if no trip may have those dates.
fn relieved(was: Span, days: Shift) -> Span? {
  end = was.end + days
  if Length.of(end - was.start) is none or end - 1 > latest_day { return none }
  Span { ..was, end }
}
