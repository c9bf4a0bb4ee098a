// How a job's shift keeps the outgoing worker aboard until their relief arrives.
import ./coverage { Duty }
import ./days { CalendarDay, Span }
import ./pattern { Trip }
import ./schedule { Schedule }

// `at` is the position of the trip's rotation.
pub data Outgoing { at: Size, trip: Trip }

// Of the trips that leave before `from`, returns the last to come home. The duties are oldest
// first.
pub fn outgoing_among(duties: [Duty], from: CalendarDay) -> Outgoing? {
  var last: Outgoing? = none
  for at, duty in duties {
    trip = last_home(duty.schedule, from) else continue
    if last is some(older) and older.trip.span.end >= trip.span.end { continue }
    last = Outgoing { at, trip }
  }

  last
}

fn last_home(schedule: Schedule, from: CalendarDay) -> Trip? {
  schedule.trips_in(Span { start: 0, end: from }).max_by(trip => (trip.span.end, -trip.number))
}
