// A repeating pattern of numbered trips, before any exceptions.
import server/store
import ./days { CalendarDay, Day, earliest_day, latest_day, Span }
import ./refusals { Refusal }

// A pattern that never ends has this many trips. Each takes a day or more, so they outlast the
// calendar.
pub const endless = 100_000

pub type TripNumber = Int where 1 <= it <= endless
pub type Length = Int where 1 <= it <= 365

pub data Rhythm { days_at_sea: Length, days_at_home: Length }

pub fn Rhythm.cycle(self) -> Int { @days_at_sea + @days_at_home }

// Consecutive trips in one rhythm. The first of them starts on `first_day`.
pub data Part { first_trip: TripNumber, last_trip: TripNumber, first_day: Day, rhythm: Rhythm }
  where first_trip <= last_trip

pub fn Part.has(self, trip: Int) -> Bool { @first_trip <= trip <= @last_trip }

fn Part.start_of(self, trip: TripNumber) -> Int {
  @first_day + (trip - @first_trip) * @rhythm.cycle()
}

fn Part.end_of(self, trip: TripNumber) -> Int { @start_of(trip) + @rhythm.days_at_sea }

fn Part.span_of(self, trip: TripNumber) -> Span {
  require @has(trip)

  Span { start: @start_of(trip), end: @end_of(trip) }
}

fn Part.precedes(self, later: Part) -> Bool {
  @last_trip < later.first_trip and @end_of(@last_trip) <= later.first_day
}

// What a part means: its trips come a cycle apart, and each begins with its days at sea.
spec fn Part.sails(self, trip: TripNumber, day: Int) -> Bool {
  start = @first_day + (trip - @first_trip) * (@rhythm.days_at_sea + @rhythm.days_at_home)
  @first_trip <= trip <= @last_trip and start <= day < start + @rhythm.days_at_sea
}

fn Part.trip_on(self, day: Size) -> TripNumber? {
  claim every trip: TripNumber { (result == trip) == @sails(trip, day) }

  if day < @first_day { return none }
  trip = @first_trip + (day - @first_day) / @rhythm.cycle()
  if trip <= @last_trip and day < @end_of(trip) { trip } else { none }
}

type DaysToEnd = Int where 1 <= it <= 1_000_000_000

pub type Pattern {
  pub readonly parts: List<Part>,

  // From the last trip's first day to the pattern's end. With none, it ends when that trip does.
  days_to_end: DaysToEnd? = none,
}
  // Trips are numbered in the order of their dates, and never overlap.
  // allow(slow-guard): only our own store is read, and a saved pattern has few parts.
  claim every j in 0..@parts.size {
    every i in 0..j { @parts[i].precedes(@parts[j]) }
  }

pub Pattern is store.Row, Equal

pub fn Pattern.new(first_day: CalendarDay, rhythm: Rhythm, trips: TripNumber = endless) -> Pattern {
  Pattern { parts: [Part { first_trip: 1, last_trip: trips, first_day, rhythm }] }
}

// Whether the pattern has this trip at sea on this day.
pub spec fn Pattern.sails(self, trip: TripNumber, day: Int) -> Bool {
  any part in @parts { part.sails(trip, day) }
}

// Returns the trip that's at sea on this day, or none on a day at home.
pub fn Pattern.trip_on(self, day: Size) -> TripNumber? {
  claim every trip: TripNumber { (result == trip) == @sails(trip, day) }

  for part in @parts {
    if part.trip_on(day) is some(trip) { return trip }
  }

  none
}

pub fn Pattern.has(self, trip: Int) -> Bool { @parts.any(part => part.has(trip)) }

// Returns the day from which no trip may start, or none if the pattern is endless or has no trips.
pub fn Pattern.end(self) -> Int? {
  claim every trip: TripNumber {
    if result is some(end) and @span_of(trip) is some(span) { span.start < end }
  }

  last = try @parts.last()
  if last.last_trip == endless { return none }
  last.start_of(last.last_trip) + (@days_to_end else last.rhythm.days_at_sea)
}

// Returns the trip's days at sea, or none if the pattern has no such trip.
pub fn Pattern.span_of(self, trip: TripNumber) -> Span? {
  claim (result is not none) == @has(trip)
  claim if result is some(span) {
    every day: Int { span.has(day) == @sails(trip, day) }
  }

  part = try @parts.first_where(each => each.has(trip))
  part.span_of(trip)
}

pub data Trip { number: TripNumber, span: Span }

// Returns the trips that have a day in the window, in order.
pub fn Pattern.trips_in(self, window: Span) -> List<Trip> {
  claim every trip in result {
    @span_of(trip.number) == trip.span and trip.span.overlaps(window)
  }

  claim every number: TripNumber {
    if @span_of(number) is some(span) and span.overlaps(window) {
      any trip in result { trip.number == number }
    }
  }

  claim every j in 0..result.size {
    every i in 0..j { result[i].number < result[j].number }
  }

  var trips = List<Trip>()
  for at, part in @parts {
    invariant every i in 0..at {
      every number: TripNumber {
        if @parts[i].meets(number, window) {
          any trip in trips { trip.number == number }
        }
      }
    }

    invariant every trip in trips {
      every i in at..@parts.size { trip.number < @parts[i].first_trip }
    }

    trips.append(part.trips_in(window))
  }

  trips
}

spec fn Part.meets(self, trip: TripNumber, window: Span) -> Bool {
  @has(trip) and @start_of(trip) < window.end and window.start < @end_of(trip)
}

fn Part.trips_in(self, window: Span) -> List<Trip> {
  claim every trip in result {
    @meets(trip.number, window) and @span_of(trip.number) == trip.span
  }

  claim every number: TripNumber {
    if @meets(number, window) {
      any trip in result { trip.number == number }
    }
  }

  claim every j in 0..result.size {
    every i in 0..j { result[i].number < result[j].number }
  }

  var trips = List<Trip>()
  cycles_before = max(window.start - @first_day, 0) / @rhythm.cycle()
  for number in @first_trip + cycles_before..@last_trip + 1 {
    invariant every earlier: TripNumber {
      if earlier < number and @meets(earlier, window) {
        any trip in trips { trip.number == earlier }
      }
    }

    invariant every trip in trips { trip.number < number }

    span = @span_of(number)
    if span.start >= window.end { break }
    if span.overlaps(window) { trips.push(Trip { number, span }) }
  }

  trips
}

// Returns the part's first trip that starts on or after this day.
fn Part.first_trip_from(self, from: CalendarDay) -> TripNumber {
  require @start_of(@last_trip) >= from
  claim @has(result) and @start_of(result) >= from
  claim result == @first_trip or @start_of(result - 1) < from

  if @first_day >= from { return @first_trip }
  @first_trip + (from - @first_day).ceil_div(@rhythm.cycle())
}

// Returns the first trip that starts on or after this day. An edit from that day reaches it and
// every later trip.
pub fn Pattern.first_trip_from(self, from: CalendarDay) -> TripNumber? {
  claim if result is some(first) { @has(first) }
  claim every trip: TripNumber {
    if @span_of(trip) is some(span) {
      (span.start >= from) == (result is some(first) and trip >= first)
    }
  }

  part = try @parts.first_where(each => each.start_of(each.last_trip) >= from)
  part.first_trip_from(from)
}

// Returns the last trip that starts before this day. An edit from that day stops just short of it.
pub fn Pattern.last_trip_before(self, from: CalendarDay) -> Trip? {
  claim if result is some(last) {
    @span_of(last.number) == last.span and last.span.start < from
  }

  claim every trip: TripNumber {
    if @span_of(trip) is some(span) and span.start < from {
      result is some(last) and (trip == last.number or span.end <= last.span.start)
    }
  }

  part = try @parts.last_where(each => each.first_day < from)
  number = min(part.first_trip + (from - 1 - part.first_day) / part.rhythm.cycle(), part.last_trip)
  Trip { number, span: part.span_of(number) }
}

// Returns the trips before `first`, and the rest.
fn Pattern.cut(self, first: TripNumber) -> (Pattern, Pattern) {
  require @has(first)
  claim result.1.parts.size > 0 and result.1.parts[0].first_trip == first
  claim every trip: TripNumber {
    result.0.has(trip) == (trip < first and @has(trip))
      and result.1.has(trip) == (trip >= first and @has(trip))
  }

  claim every trip: TripNumber, day: Int {
    result.0.sails(trip, day) == (trip < first and @sails(trip, day))
      and result.1.sails(trip, day) == (trip >= first and @sails(trip, day))
  }

  claim result.1.span_of(first) == @span_of(first)
  claim every rhythm: Rhythm {
    result.1.has_rhythm_from(rhythm, first) == @has_rhythm_from(rhythm, first)
  }

  claim result.1.end() == @end()
  claim @span_of(first)?.start == result.1.parts[0].first_day
  claim if result.0.parts.last() is some(last) {
    last.precedes(result.1.parts[0])
      and @span_of(last.last_trip)?.end == last.end_of(last.last_trip)
  }

  claim every day: Int {
    (any part in result.1.parts { part.first_trip > first and part.first_day > day })
      == any part in @parts { part.first_trip > first and part.first_day > day }
  }

  at = @parts.find_where(part => part.has(first)) else panic("the pattern has that trip")
  part = @parts[at]
  if part.first_trip == first {
    return (
      Pattern { parts: @parts[..at], days_to_end: none },
      Pattern { ..self, parts: @parts[at..] },
    )
  }

  head = Part { ..part, last_trip: first - 1 }
  tail = Part { ..part, first_trip: first, first_day: part.start_of(first) }
  (
    Pattern { parts: @parts[..at] + [head], days_to_end: none },
    Pattern { ..self, parts: [tail] + @parts[at + 1..] },
  )
}

// Returns the same trips, in a pattern that ends on this day.
pub fn Pattern.ending(self, end: Int) -> Pattern {
  require if @parts.last() is some(last) { last.start_of(last.last_trip) < end }

  Pattern { ..self, days_to_end: @parts.last().map(last => end - last.start_of(last.last_trip)) }
}

fn Pattern.followed_by(self, later: Pattern) -> Pattern {
  claim fails
    == (@parts.last() is some(last)
      and later.parts.first() is some(next)
      and not last.precedes(next))
  claim if fails reason { reason is :overlaps_previous_trip }
  claim if succeeds and later.parts.size > 0 { result.end() == later.end() }
  claim if succeeds {
    every trip: TripNumber { result.has(trip) == (@has(trip) or later.has(trip)) }
  }

  claim if succeeds {
    every trip: TripNumber, day: Int {
      result.sails(trip, day) == (@sails(trip, day) or later.sails(trip, day))
    }
  }

  if @parts.last() is some(last) and later.parts.first() is some(next) and not last.precedes(next) {
    fail Refusal.overlaps_previous_trip
  }

  Pattern { ..later, parts: @parts + later.parts }
}

fn Pattern.shifted(self, shift: Shift) -> Pattern {
  claim succeeds == every part in @parts { earliest_day <= part.first_day + shift <= latest_day }
  claim if fails reason { reason is :outside_calendar }
  claim if succeeds and @end() is some(end) { result.end() == end + shift }
  claim if succeeds and @parts.size > 0 {
    result.parts.size > 0
      and result.parts[0].first_trip == @parts[0].first_trip
      and result.parts[0].first_day == @parts[0].first_day + shift
  }

  claim if succeeds {
    every trip: TripNumber { result.has(trip) == @has(trip) }
  }

  claim if succeeds {
    every trip: TripNumber, day: Int { result.sails(trip, day) == @sails(trip, day - shift) }
  }

  if @parts.any(part => CalendarDay.of(part.first_day + shift) is none) {
    fail Refusal.outside_calendar
  }

  Pattern { ..self, parts: @parts.map(part => Part { ..part, first_day: part.first_day + shift }) }
}

spec fn Pattern.has_rhythm_from(self, rhythm: Rhythm, first: TripNumber) -> Bool {
  every part in @parts { part.last_trip < first or part.rhythm == rhythm }
}

spec fn Pattern.lasts_until(self, day: Int) -> Bool {
  end = @end() else return true
  day < end
}

// Whether the pattern starts no trip on or after this day, and no new rhythm could. One that has
// run out of trip numbers by then has no end to look at, but the calendar is too short for that.
pub spec fn Pattern.ends_by(self, day: Int) -> Bool {
  claim every trip: TripNumber {
    if result and @span_of(trip) is some(span) { span.start < day }
  }

  last = @parts.last() else return true
  if @end() is some(end) { end <= day } else { last.start_of(endless) < day }
}

// What a new rhythm from trip `first` means for that trip and later ones.
spec fn Pattern.sails_in_rhythm(
  self,
  rhythm: Rhythm,
  first: TripNumber,
  trip: TripNumber,
  day: Int,
) -> Bool {
  if @has_rhythm_from(rhythm, first) { return @sails(trip, day) }
  first_span = @span_of(first) else return false
  @sails_afresh(rhythm, first_span.start, trip - first, day)
}

// Whether a rhythm that's laid out from `first_day` has a trip after this many cycles, which starts
// before the pattern's end and is at sea on this day.
spec fn Pattern.sails_afresh(self, rhythm: Rhythm, first_day: Int, cycles: Int, day: Int) -> Bool {
  start = first_day + cycles * (rhythm.days_at_sea + rhythm.days_at_home)
  @lasts_until(start) and start <= day < start + rhythm.days_at_sea
}

// Lays a new rhythm from the first trip's first day.
fn Pattern.with_rhythm(self, rhythm: Rhythm) -> Pattern {
  require @parts.size > 0
  claim result.parts.size > 0
  claim result.parts[0].first_trip == @parts[0].first_trip
  claim result.parts[0].first_day == @parts[0].first_day
  claim result.end() == @end() or result.has(endless)
  claim every trip: TripNumber, day: Int {
    if trip >= @parts[0].first_trip {
      result.sails(trip, day) == @sails_in_rhythm(rhythm, @parts[0].first_trip, trip, day)
    }
  }

  // Restating the rhythm isn't a change, so it mustn't undo any shifts.
  if @parts.all(part => part.rhythm == rhythm) { return self }

  @laid_out(rhythm, @parts[0].first_day)
}

// Replaces every trip. If the pattern ends, the new one has the trips that start before its end.
fn Pattern.laid_out(self, rhythm: Rhythm, first_day: Day) -> Pattern {
  require @parts.size > 0
  require if @end() is some(end) { first_day < end }
  claim result.parts.size > 0
  claim result.parts[0].first_trip == @parts[0].first_trip
  claim result.parts[0].first_day == first_day
  claim result.end() == @end() or result.has(endless)
  claim every trip: TripNumber, day: Int {
    if trip >= @parts[0].first_trip {
      result.sails(trip, day) == @sails_afresh(rhythm, first_day, trip - @parts[0].first_trip, day)
    }
  }

  first = Part { ..@parts[0], first_day }
  open = Pattern { parts: [Part { ..first, last_trip: endless, rhythm }] }
  end = @end() else return open
  trips = (end - first.first_day).ceil_div(rhythm.cycle())
  prove every trip: TripNumber {
    (trip - first.first_trip < trips)
      == (first.first_day + (trip - first.first_trip) * rhythm.cycle() < end)
  }

  last_trip = first.first_trip + trips - 1
  if last_trip >= endless { return open }
  Pattern { parts: [Part { ..first, last_trip, rhythm }] }.ending(end)
}

// A number of days. A negative one makes trips earlier.
pub type Shift = Int where -365 <= it <= 365

// A turn is one partner's share of a job's rhythm. It's a new rhythm whose first trip starts on the
// given day.
pub type Change = split | shift(Shift) | rhythm(Rhythm) | end | turn(Rhythm, Int)

// Whether it's a turn that would be at sea on this day, if its pattern never ended.
pub spec fn Change.is_turn_on(self, day: Int) -> Bool {
  self is :turn(rhythm, start)
    and start <= day
    and (day - start) % rhythm.cycle() < rhythm.days_at_sea
}

// Why a change has to be refused, or none if it's valid.
pub spec fn Pattern.refusal(self, from: CalendarDay, change: Change) -> Refusal? {
  if change is :end { return none }
  first = @first_trip_from(from) else return :no_trips
  start = match change {
    :shift(days) => (try @span_of(first)).start + days
    :turn(_, first_day) => first_day
    :split | :rhythm(_) | :end => return none
  }

  leaves_calendar = not (earliest_day <= start <= latest_day)
    or (change is :shift(days) and any part in @parts {
      part.first_trip > first and part.first_day + days > latest_day
    })

  if leaves_calendar { return :outside_calendar }
  if start < from { return :changes_earlier_day }
  overlaps = any trip: TripNumber {
    trip < first and @span_of(trip) is some(span) and start < span.end
  }

  if overlaps { :overlaps_previous_trip } else { none }
}

// Changes every trip that starts on or after `from`.
pub fn Pattern.changed(self, from: CalendarDay, change: Change) -> Pattern {
  // A valid change is accepted, and any other is refused for the right reason.
  claim succeeds == (@refusal(from, change) is none)
  claim if fails reason { @refusal(from, change) == reason }

  // No earlier day changes, and no earlier trip does, even if it's still under way.
  claim if succeeds {
    every trip: TripNumber, day: Int {
      if day < from or not (@first_trip_from(from) is some(first) and trip >= first) {
        result.sails(trip, day) == @sails(trip, day)
      }
    }
  }

  // A split changes no trip.
  claim if succeeds and change is :split {
    every trip: TripNumber, day: Int { result.sails(trip, day) == @sails(trip, day) }
  }

  // A shift moves each trip that it reaches by just that much, and adds or drops none.
  claim if succeeds and change is :shift(shift) and @first_trip_from(from) is some(first) {
    every trip: TripNumber, day: Int {
      if trip >= first { result.sails(trip, day) == @sails(trip, day - shift) }
    }
  }

  claim if succeeds and change is :split | :shift(_) {
    every trip: TripNumber { result.has(trip) == @has(trip) }
  }

  // An end drops every trip that it reaches.
  claim if succeeds and change is :end and @first_trip_from(from) is some(first) {
    every trip: TripNumber {
      if trip >= first { not result.has(trip) }
    }
  }

  // A new rhythm starts with the first trip that it reaches.
  claim if succeeds and change is :rhythm(rhythm) and @first_trip_from(from) is some(first) {
    every trip: TripNumber, day: Int {
      if trip >= first {
        result.sails(trip, day) == @sails_in_rhythm(rhythm, first, trip, day)
      }
    }
  }

  // A turn lays those trips out afresh from its own day, whatever rhythm they had.
  claim if succeeds and change is :turn(rhythm, start) and @first_trip_from(from) is some(first) {
    every trip: TripNumber, day: Int {
      if trip >= first {
        result.sails(trip, day) == @sails_afresh(rhythm, start, trip - first, day)
      }
    }
  }

  // An end sets the pattern's end, unless it has an earlier one, and only a shift moves it. A
  // pattern may run out of trip numbers first, but only far past the calendar.
  claim if succeeds and change is :end { result.ends_by(from) }
  claim if succeeds and change is :end and result.parts.size > 0 and not result.has(endless) {
    result.end() == if @end() is some(end) and end < from { end } else { from }
  }

  claim if succeeds and @end() is some(end) {
    match change {
      :split => result.end() == end
      :shift(shift) => result.end() == end + shift
      :rhythm(_) => result.end() == end or result.has(endless)
      :turn(_, _) => result.end() == end or result.has(endless) or result.parts.is_empty()
      :end => from < end or @first_trip_from(from) is none
    }
  }

  first = @first_trip_from(from) else {
    if change is not :end { fail Refusal.no_trips }
    return @ending(min(@end() else from, from))
  }

  (earlier, onward) = @cut(first)
  prove every trip: TripNumber {
    if trip < first and @span_of(trip) is some(span) {
      earlier.parts.last() is some(last) and span.end <= last.end_of(last.last_trip)
    }
  } by {
    if @span_of(trip) is some(was) { last_part_ends_last(earlier, trip, was.end - 1) }
  }

  prove every part in onward.parts { part.first_day >= onward.parts[0].first_day }

  replacement = match change {
    :split => onward
    :shift(shift) => onward.shifted(shift)
    :rhythm(rhythm) => onward.with_rhythm(rhythm)
    :turn(rhythm, start) => {
      first_day = CalendarDay.of(start) else fail Refusal.outside_calendar
      if @end() is some(end) and end <= first_day { return earlier.ending(end) }
      onward.laid_out(rhythm, first_day)
    }
    :end => {
      prove if earlier.parts.last() is some(last) {
        start = last.start_of(last.last_trip)
        earlier.sails(last.last_trip, start)
          and not earlier.sails(last.last_trip, start - 1)
          and @span_of(last.last_trip)?.start == start
      }

      return earlier.ending(from)
    }
  }

  prove every part in replacement.parts { part.first_day >= replacement.parts[0].first_day }
  if replacement.parts.any(part => part.first_day < from) { fail Refusal.changes_earlier_day }
  earlier.followed_by(replacement)
}

// No change but a shift undoes an end. So a new rhythm sends nobody to sea after one.
pub proof fn keeps_its_end(
  before: Pattern,
  from: CalendarDay,
  change: Change,
  after: Pattern,
  end: CalendarDay,
) {
  require before.changed(from, change) returns changed and changed == after
  claim if change is not :shift(_) and before.ends_by(end) and not before.has(endless) {
    after.ends_by(end)
  }

  if after.parts.last() is some(last) and last.last_trip == endless {
    prove after.sails(endless, last.start_of(endless))
    prove not after.sails(endless, last.start_of(endless) - 1)
  }
}

// Whether this day is before the end that a pattern had, and its new trips haven't run out of
// numbers.
pub spec fn goes_on_until(day: Int, before: Pattern, after: Pattern) -> Bool {
  before.lasts_until(day) and not (after.span_of(endless) is some(last) and last.start < day)
}

// A partner is at sea on every day of their turns, until their pattern ends.
pub proof fn turn_is_taken(
  before: Pattern,
  from: CalendarDay,
  change: Change,
  after: Pattern,
  day: CalendarDay,
) {
  require before.changed(from, change) returns changed and changed == after
  claim if change.is_turn_on(day) and goes_on_until(day, before, after) {
    after.trip_on(day) is not none
  }

  if change is :turn(rhythm, start)
      and change.is_turn_on(day)
      and before.lasts_until(day)
      and before.first_trip_from(from) is some(first) {
    trip = first + (day - start) / rhythm.cycle()
    if trip <= endless {
      prove before.sails_afresh(rhythm, start, trip - first, day)
    } else {
      last_start = start + (endless - first) * rhythm.cycle()
      prove after.sails(endless, last_start)
    }
  }
}

proof fn last_part_ends_last(pattern: Pattern, trip: TripNumber, day: Int) {
  claim if pattern.sails(trip, day) {
    pattern.parts.last() is some(last) and day < last.end_of(last.last_trip)
  }
}
