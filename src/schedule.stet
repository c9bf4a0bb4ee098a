// A pattern together with the exceptions to its trips.
import server/store
import ./days { Day, Span }
import ./pattern { Pattern, Trip, TripNumber }

// A moved trip has dates of its own, which no edit of the pattern shifts.
pub type Override = canceled | moved(Span)

// `revision` is the edit that made it, which has its author and their note.
pub data Exception { override: Override, revision: Int }

fn Exception.puts_at_sea(self, day: Int) -> Bool { @override is :moved(span) and span.has(day) }

pub type Schedule {
  pub readonly pattern: Pattern,
  pub readonly exceptions: Map<TripNumber, Exception>,
}
  // Every exception is attached to a trip.
  claim every trip, _ in @exceptions { @pattern.has(trip) }

pub Schedule is store.Row, Equal

pub fn Schedule.new(pattern: Pattern) -> Schedule { Schedule { pattern, exceptions: Map() } }

// What a schedule means: the pattern decides for a trip with no exception, and a moved trip is at
// sea on its own dates.
pub spec fn Schedule.sails(self, trip: TripNumber, day: Int) -> Bool {
  match @exceptions.get(trip)?.override {
    none => @pattern.sails(trip, day)
    some(:canceled) => false
    some(:moved(span)) => span.start <= day < span.end
  }
}

pub fn Schedule.is_at_sea(self, day: Day) -> Bool {
  claim result == any trip: TripNumber { @sails(trip, day) }

  if @pattern.trip_on(day) is some(trip) and not @exceptions.has(trip) { return true }
  @exceptions.any((_, exception) => exception.puts_at_sea(day))
}

// Returns the trips that really have a day at sea in the window, in the order that they start.
pub fn Schedule.trips_in(self, window: Span) -> List<Trip> {
  var trips = @pattern.trips_in(window).filter(trip => not @exceptions.has(trip.number))
  for number, exception in @exceptions {
    if exception.override is :moved(span) and span.overlaps(window) {
      trips.push(Trip { number, span })
    }
  }

  trips.sort_by(trip => (trip.span.start, trip.number))
  trips
}

// Gives a trip an exception, or with none, hands it back to the pattern.
pub fn Schedule.with_exception(self, trip: TripNumber, exception: Exception?) -> Schedule {
  require @pattern.has(trip)
  claim result.pattern == @pattern and result.exceptions.get(trip) == exception
  claim every other: TripNumber {
    other == trip or result.exceptions.get(other) == @exceptions.get(other)
  }

  var exceptions = @exceptions
  if exception is some(new) { exceptions[trip] = new } else { _ = exceptions.swap_remove(trip) }
  Schedule { pattern: @pattern, exceptions }
}
