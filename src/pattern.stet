// A repeating pattern of numbered trips, before any exceptions.
import server/store
import ./days { CalendarDay, Day, Span }

// A pattern that never ends has this many trips. Each takes a day or more, so they outlast the
// calendar.
pub const endless = 100_000

pub type TripNumber = Int where 1 <= it <= endless
pub type Length = Int where 1 <= it <= 365

pub data Rhythm { days_at_sea: Length, days_at_home: Length }

pub fn Rhythm.cycle(self) -> Int { @days_at_sea + @days_at_home }

// Consecutive trips in one rhythm. The first of them starts on `first_day`.
pub data Part { first_trip: TripNumber, last_trip: TripNumber, first_day: Day, rhythm: Rhythm }
  where first_trip <= last_trip

pub fn Part.has(self, trip: Int) -> Bool { @first_trip <= trip <= @last_trip }

fn Part.start_of(self, trip: TripNumber) -> Int {
  @first_day + (trip - @first_trip) * @rhythm.cycle()
}

fn Part.end_of(self, trip: TripNumber) -> Int { @start_of(trip) + @rhythm.days_at_sea }

fn Part.span_of(self, trip: TripNumber) -> Span {
  require @has(trip)

  Span { start: @start_of(trip), end: @end_of(trip) }
}

fn Part.precedes(self, later: Part) -> Bool {
  @last_trip < later.first_trip and @end_of(@last_trip) <= later.first_day
}

// What a part means: its trips come a cycle apart, and each begins with its days at sea.
spec fn Part.sails(self, trip: TripNumber, day: Int) -> Bool {
  start = @first_day + (trip - @first_trip) * (@rhythm.days_at_sea + @rhythm.days_at_home)
  @first_trip <= trip <= @last_trip and start <= day < start + @rhythm.days_at_sea
}

fn Part.trip_on(self, day: Day) -> TripNumber? {
  claim every trip: TripNumber { (result == trip) == @sails(trip, day) }

  if day < @first_day { return none }
  trip = @first_trip + (day - @first_day) / @rhythm.cycle()
  if trip <= @last_trip and day < @end_of(trip) { trip } else { none }
}

pub type Pattern { pub readonly parts: List<Part> }
  // Trips are numbered in the order of their dates, and never overlap.
  // allow(slow-guard): only our own store is read, and a saved pattern has few parts.
  claim every j in 0..@parts.size {
    every i in 0..j { @parts[i].precedes(@parts[j]) }
  }

pub Pattern is store.Row, Equal

pub fn Pattern.new(first_day: CalendarDay, rhythm: Rhythm, trips: TripNumber = endless) -> Pattern {
  Pattern { parts: [Part { first_trip: 1, last_trip: trips, first_day, rhythm }] }
}

// Whether the pattern has this trip at sea on this day.
pub spec fn Pattern.sails(self, trip: TripNumber, day: Int) -> Bool {
  any part in @parts { part.sails(trip, day) }
}

// Returns the trip that's at sea on this day, or none on a day at home.
pub fn Pattern.trip_on(self, day: Day) -> TripNumber? {
  claim every trip: TripNumber { (result == trip) == @sails(trip, day) }

  for part in @parts {
    if part.trip_on(day) is some(trip) { return trip }
  }

  none
}

pub fn Pattern.has(self, trip: Int) -> Bool { @parts.any(part => part.has(trip)) }

// Returns the trip's days at sea, or none if the pattern has no such trip.
pub fn Pattern.span_of(self, trip: TripNumber) -> Span? {
  claim (result is not none) == @has(trip)
  claim if result is some(span) {
    every day: Int { span.has(day) == @sails(trip, day) }
  }

  part = try @parts.first_where(each => each.has(trip))
  part.span_of(trip)
}

pub data Trip { number: TripNumber, span: Span }

// Returns the trips that have a day in the window, in order.
pub fn Pattern.trips_in(self, window: Span) -> List<Trip> {
  var trips = List<Trip>()
  for part in @parts {
    cycles_before = max(window.start - part.first_day, 0) / part.rhythm.cycle()
    for number in part.first_trip + cycles_before..=part.last_trip {
      span = part.span_of(number)
      if span.start >= window.end { break }
      if span.overlaps(window) { trips.push(Trip { number, span }) }
    }
  }

  trips
}
