// A pattern together with the exceptions to its trips.
import server/store
import ./days { CalendarDay, Day, Span }
import ./pattern { Change, endless, Pattern, Trip, TripNumber }
import ./refusals { Refusal }

// A moved trip has dates of its own, which no edit of the pattern shifts.
pub type Override = canceled | moved(Span)

// `revision` is the edit that made it, which has its author and their note. `repeats` are the later
// edits that asked for the same thing, and it belongs to their authors too.
pub data Exception { override: Override, revision: Int, repeats: List<Int> = [] }

pub fn Exception.is_from(self, revision: Int) -> Bool {
  @revision == revision or @repeats.has(revision)
}

// Returns every edit that asked for it, oldest first.
pub fn Exception.revisions(self) -> List<Int> { [@revision] + @repeats }

// Whether each of those passes a test. The store's rules use this, so that they don't rely on the
// list that exceptions are returned by.
pub fn Exception.all_revisions(self, passes: fn(Int) -> Bool) -> Bool {
  passes(@revision) and @repeats.all(made_at => passes(made_at))
}

// Whether `now` is still this exception, with all of its authors and perhaps more.
pub fn Exception.is_kept_in(self, now: read Exception?) -> Bool {
  now is some(kept)
    and kept.override == @override
    and kept.revision == @revision
    and @repeats.all(made_at => kept.repeats.has(made_at))
}

fn Exception.puts_at_sea(self, day: Int) -> Bool { @override is :moved(span) and span.has(day) }

pub type Schedule {
  pub readonly pattern: Pattern,
  pub readonly exceptions: Map<TripNumber, Exception>,
}
  // Every exception is attached to a trip.
  claim every trip, _ in @exceptions { @pattern.has(trip) }

pub Schedule is store.Row, Equal

pub fn Schedule.new(pattern: Pattern) -> Schedule { Schedule { pattern, exceptions: Map() } }

// What a schedule means: the pattern decides for a trip with no exception, and a moved trip is at
// sea on its own dates.
pub spec fn Schedule.sails(self, trip: TripNumber, day: Int) -> Bool {
  match @exceptions.get(trip)?.override {
    none => @pattern.sails(trip, day)
    some(:canceled) => false
    some(:moved(span)) => span.start <= day < span.end
  }
}

pub fn Schedule.is_at_sea(self, day: Day) -> Bool {
  claim result == any trip: TripNumber { @sails(trip, day) }

  if @pattern.trip_on(day) is some(trip) and not @exceptions.has(trip) { return true }
  @exceptions.any((_, exception) => exception.puts_at_sea(day))
}

// A trip's days at sea, or none if it's canceled or isn't in the pattern.
pub spec fn Schedule.span_of(self, trip: TripNumber) -> Span? {
  claim every day: Int {
    (result is some(span) and span.has(day)) == @sails(trip, day)
  }

  match @exceptions.get(trip)?.override {
    none => @pattern.span_of(trip)
    some(:canceled) => none
    some(:moved(span)) => span
  }
}

// Whether every trip that sails, moved or not, starts before this day.
pub spec fn Schedule.all_leave_before(self, day: Int) -> Bool {
  every trip: TripNumber {
    if @span_of(trip) is some(span) { span.start < day }
  }
}

// What it means for an end from this day to hold: no trip leaves on or after it, and only a move or
// a shift could change that. `Schedule.changed` claims that an end makes it so, and `merge` that it
// stays so.
pub spec fn Schedule.ends_by(self, day: Int) -> Bool {
  @pattern.ends_by(day) and @all_leave_before(day)
}

// Returns the trips that really have a day at sea in the window, in the order that they start.
pub fn Schedule.trips_in(self, window: Span) -> List<Trip> {
  // It lists each such trip once, with all of its days, and lists no other.
  claim every trip in result {
    @span_of(trip.number) == trip.span and trip.span.overlaps(window)
  }

  claim every number: TripNumber {
    if @span_of(number) is some(span) and span.overlaps(window) {
      any trip in result { trip.number == number }
    }
  }

  claim every j in 0..result.size {
    every i in 0..j {
      result[i].number != result[j].number and result[i].span.start <= result[j].span.start
    }
  }

  // So the days that people are shown are those that the rules about edits speak of.
  claim every day: Day {
    if window.has(day) { result.any(trip => trip.span.has(day)) == @is_at_sea(day) }
  }

  var trips = @pattern.trips_in(window).filter(trip => not @exceptions.has(trip.number))
  for number, exception in @exceptions {
    invariant every done: TripNumber {
      if not _rest.has(done) and @span_of(done) is some(span) and span.overlaps(window) {
        any trip in trips { trip.number == done }
      }
    }

    invariant every trip in trips { not _rest.has(trip.number) }
    invariant every j in 0..trips.size {
      every i in 0..j { trips[i].number != trips[j].number }
    }

    if exception.override is :moved(span) and span.overlaps(window) {
      trips.push(Trip { number, span })
    }
  }

  trips.sort_by(trip => (trip.span.start, trip.number))
  trips
}

// Counts each exception once for every edit that asked for it.
pub fn Schedule.count_with_repeats(self) -> Int {
  @exceptions.map((_, exception) => 1 + exception.repeats.size).sum()
}

// Whether it's on any trip.
pub fn Schedule.has_exception(self, exception: Exception) -> Bool {
  claim result == any trip: TripNumber { @exceptions.get(trip) == exception }

  @exceptions.any((_, other) => other == exception)
}

// Whether each exception in `was` is still on its trip, except perhaps for that of `edited`.
pub spec fn Schedule.keeps_all_but(self, edited: TripNumber, was: Schedule) -> Bool {
  every trip, exception in was.exceptions { trip == edited or @exceptions.get(trip) == exception }
}

// Gives a trip an exception, or with none, hands it back to the pattern.
pub fn Schedule.with_exception(self, trip: TripNumber, exception: Exception?) -> Schedule {
  require @pattern.has(trip)
  claim result.pattern == @pattern and result.exceptions.get(trip) == exception
  claim every other: TripNumber {
    other == trip or result.exceptions.get(other) == @exceptions.get(other)
  }

  var exceptions = @exceptions
  if exception is some(new) { exceptions[trip] = new } else { _ = exceptions.swap_remove(trip) }
  Schedule { pattern: @pattern, exceptions }
}

// Returns the same trips, with a pattern that ends on this day.
pub fn Schedule.ending(self, end: CalendarDay) -> Schedule {
  require @pattern.first_trip_from(end) is none
  claim result.has_trips_of(self)
  claim if @pattern.end() is not none { result.pattern.end() == end }

  Schedule { ..self, pattern: @pattern.ending(end) }
}

// Whether they're the same, except perhaps for the pattern's end.
pub spec fn Schedule.has_trips_of(self, other: Schedule) -> Bool {
  claim if result {
    (every trip: TripNumber { @pattern.span_of(trip) == other.pattern.span_of(trip) })
      and (every day: Int { @all_leave_before(day) == other.all_leave_before(day) })
      and (every trip: TripNumber, day: Int { @sails(trip, day) == other.sails(trip, day) })
      and every day: Day { @is_at_sea(day) == other.is_at_sea(day) }
  }

  claim every was: Schedule, from: Int, days: Int {
    if result and other.is_shift_of(was, from, days) { @is_shift_of(was, from, days) }
  }

  identical(@pattern.parts, other.pattern.parts) and identical(@exceptions, other.exceptions)
}

// Whether two trips, one from before a new rhythm and one from after it, count as the same trip.
// They have to share half the days of each, so that canceling a week can't cancel a month.
fn is_same_trip(was: Span, now: Span) -> Bool {
  spec shared = range_list(was.start, was.end).count(day => now.start <= day < now.end)
  claim result == (2 * shared >= was.end - was.start and 2 * shared >= now.end - now.start)

  proof count_shared_days(was.start, was.end, now)
  shared_days = min(was.end, now.end) - max(was.start, now.start)
  2 * shared_days >= max(was.length(), now.length())
}

// Returns the trip that `trip` became when `change` turned `before` into `after`, if any.
pub fn follow(trip: TripNumber, change: Change, before: Pattern, after: Pattern) -> TripNumber? {
  require before.has(trip)
  claim if result is some(next) { after.has(next) }
  claim if change is :split | :shift(_) {
    result == if after.has(trip) { some(trip) } else { none }
  }

  // Otherwise it goes by the dates, and finds a match whenever there is one.
  claim if change is :rhythm(_) | :turn(_, _) | :end and before.span_of(trip) is some(was) {
    if result is some(next) {
      after.span_of(next) is some(now) and is_same_trip(was, now)
    } else {
      every other: TripNumber {
        not (after.span_of(other) is some(now) and is_same_trip(was, now))
      }
    }
  }

  if change is :split | :shift(_) {
    return if after.has(trip) { trip } else { none }
  }

  // A trip that has half of the old one's days has one of its middle days.
  was = before.span_of(trip) else panic("the pattern has that trip")
  trip_matching(was, (was.start + was.end - 1) / 2, after)
    else trip_matching(was, (was.start + was.end) / 2, after)
}

fn trip_matching(was: Span, day: Size, pattern: Pattern) -> TripNumber? {
  trip = try pattern.trip_on(day)
  if is_same_trip(was, try pattern.span_of(trip)) { trip } else { none }
}

// An exception that came off its trip. `meant` is the dates that the pattern gave that trip.
pub data Orphan { exception: Exception, meant: Span }

// Returns the trip's exception as it would go back to its authors, or none if it has none.
pub fn Schedule.as_orphan(self, trip: TripNumber) -> Orphan? {
  claim result?.exception == @exceptions.get(trip)
  claim if result is some(orphan) { @pattern.span_of(trip) == orphan.meant }

  exception = try @exceptions.get(trip)
  Orphan { exception, meant: @pattern.span_of(trip) else panic("every exception has a trip") }
}

// The `orphans` go back to all of their authors. `replaced` is the exception that an edit of a trip
// replaced or removed, and goes back to all but that edit's own.
pub data Changed { schedule: Schedule, orphans: List<Orphan>, replaced: Orphan? = none }

// Whether each exception in `was` is still on its trip, or is the one that was replaced.
pub spec fn Changed.accounts_for(self, was: Schedule) -> Bool {
  every trip, exception in was.exceptions {
    exception.is_kept_in(@schedule.exceptions.get(trip)) or @replaced?.exception == exception
  }
}

spec fn Schedule.moves_with_pattern(self, trip: TripNumber, from: Int) -> Bool {
  not @exceptions.has(trip) and @pattern.span_of(trip) is some(span) and span.start >= from
}

// Whether it's `was` with the same exceptions, and with the other trips from a day onward shifted.
pub spec fn Schedule.is_shift_of(self, was: Schedule, from: Int, days: Int) -> Bool {
  (every trip: TripNumber { @exceptions.get(trip) == was.exceptions.get(trip) })
    and every trip: TripNumber, day: Int {
      @sails(trip, day)
        == was.sails(trip, if was.moves_with_pattern(trip, from) { day - days } else { day })
    }
}

// Whether a trip is gone from `after`, or has become one with another whose exception was placed
// there.
spec fn Schedule.has_no_place(
  self,
  trip: TripNumber,
  change: Change,
  after: Pattern,
  placed: Map<TripNumber, Exception>,
) -> Bool {
  require @pattern.has(trip)

  next = follow(trip, change, @pattern, after) else return true
  any other, exception in @exceptions {
    other != trip
      and follow(other, change, @pattern, after) == next
      and placed.get(next) == exception
  }
}

// The same, whichever of the two exceptions is placed.
spec fn Schedule.is_gone_or_shared(self, trip: TripNumber, change: Change, after: Pattern) -> Bool {
  require @pattern.has(trip)

  next = follow(trip, change, @pattern, after) else return true
  any other, _ in @exceptions {
    other != trip and follow(other, change, @pattern, after) == next
  }
}

// Whether an end from this day would keep the trip, though it was moved to start then or later.
fn Schedule.is_moved_past(self, trip: TripNumber, end: CalendarDay) -> Bool {
  claim result
    == (@span_of(trip) is some(span)
      and span.start >= end
      and not (@pattern.first_trip_from(end) is some(dropped) and trip >= dropped))

  @exceptions.get(trip)?.override is some(:moved(moved))
    and @pattern.span_of(trip) is some(planned)
    and planned.start < end <= moved.start
}

fn Schedule.lowest_moved_past(self, end: CalendarDay) -> TripNumber? {
  claim if result is some(lowest) { @is_moved_past(lowest, end) }
  claim every trip: TripNumber {
    if @is_moved_past(trip, end) { result is some(lowest) and lowest <= trip }
  }

  @exceptions.keys().filter(trip => @is_moved_past(trip, end)).min()
}

// Changes the pattern from a day onward, and reattaches each exception to the trip that it meant.
pub fn Schedule.changed(self, from: CalendarDay, change: Change) -> Changed {
  // An edit from a given date onward never changes an earlier day.
  claim if succeeds {
    every day: Day {
      if day < from { result.schedule.is_at_sea(day) == @is_at_sea(day) }
    }
  }

  // A canceled trip stays canceled when its pattern shifts, and a moved one keeps its dates.
  claim if succeeds and change is :shift(_) {
    result.orphans.is_empty() and every trip: TripNumber {
      result.schedule.exceptions.get(trip) == @exceptions.get(trip)
    }
  }

  // Every other trip that the shift reaches moves by just that much, and the rest stay.
  claim if succeeds and change is :shift(days) {
    every trip: TripNumber, day: Int {
      result.schedule.sails(trip, day)
        == @sails(trip, if @moves_with_pattern(trip, from) { day - days } else { day })
    }
  }

  // Splitting a pattern without changing it yields exactly the same days at sea.
  claim if succeeds and change is :split {
    result.orphans.is_empty()
      and every day: Day { result.schedule.is_at_sea(day) == @is_at_sea(day) }
  }

  // Just after an end, no trip leaves on or after its date. It counts even with no trips to drop.
  claim if succeeds and change is :end { result.schedule.ends_by(from) }
  claim if fails reason and change is :end { reason is not :no_trips }

  // No exception is lost. It's on the trip that its own became, or else it's an orphan.
  claim if succeeds {
    every trip, exception in @exceptions {
      (follow(trip, change, @pattern, result.schedule.pattern) is some(next)
          and result.schedule.exceptions.get(next) == exception)
        or result.orphans.any(orphan => orphan.exception == exception)
    }
  }

  // Nor is one made up or copied.
  claim if succeeds {
    result.schedule.exceptions.size + result.orphans.size == @exceptions.size
      and result.replaced is none
  }

  claim if succeeds {
    every next, exception in result.schedule.exceptions {
      any trip, original in @exceptions {
        original == exception and follow(trip, change, @pattern, result.schedule.pattern) == next
      }
    }
  }

  // It's an orphan only if its trip is gone or taken, and then it has the dates that it meant.
  claim if succeeds {
    every orphan in result.orphans {
      any trip, exception in @exceptions {
        orphan.exception == exception
          and @pattern.span_of(trip) == orphan.meant
          and @has_no_place(trip, change, result.schedule.pattern, result.schedule.exceptions)
      }
    }
  }

  // So however trips are matched, one whose dates haven't changed keeps its exception.
  claim if succeeds and change is :rhythm(_) | :turn(_, _) | :end {
    every trip, exception in @exceptions {
      every next: TripNumber {
        if result.schedule.pattern.span_of(next) == @pattern.span_of(trip) {
          result.schedule.exceptions.get(next) == exception
        }
      }
    }
  }

  // `Pattern.changed` says which trips each kind of change leaves.
  claim if succeeds { result.schedule.pattern == @pattern.changed(from, change) }

  // It's refused if the pattern refuses it. Otherwise it's refused only to keep a moved trip's
  // earlier days, or because a moved trip would sail after an end.
  spec late_trip = if change is :end { @lowest_moved_past(from) } else { none }
  claim if @pattern.refusal(from, change) is some(expected) { fails reason and reason == expected }
  claim if fails reason and reason is :trip_after_end(trip) { late_trip == trip }
  claim if fails reason
      and reason is not :trip_after_end(_)
      and @pattern.changed(from, change) returns after {
    reason is :changes_earlier_day
      and change is :rhythm(_) | :turn(_, _) | :end
      and any trip, exception in @exceptions {
        exception.override is :moved(span)
          and span.start < from
          and @is_gone_or_shared(trip, change, after)
      }
  }

  claim never panics

  pattern = @pattern.changed(from, change)
  if change is :split | :shift(_) {
    return Changed { schedule: Schedule { pattern, exceptions: @exceptions }, orphans: [] }
  }

  spec first: Int = @pattern.first_trip_from(from) else (endless + 1)
  prove every trip: TripNumber {
    if @pattern.has(trip) {
      keeps_side(trip, follow(trip, change, @pattern, pattern), first)
    }
  } by {
    earlier_trips_stay(trip, first, change, @pattern, pattern)
  }

  prove every trip, _ in @exceptions {
    every other, _ in @exceptions {
      every next: TripNumber {
        if pattern.span_of(next) == @pattern.span_of(trip) {
          (follow(other, change, @pattern, pattern) == next) == (other == trip)
        }
      }
    }
  } by {
    same_dates_same_trip(trip, other, next, change, @pattern, pattern)
  }

  changed = @reattached(change, pattern)

  // Dropping a trip that was moved to before `from` would change those days.
  if changed.orphans.any(
    orphan => orphan.exception.override is :moved(span) and span.start < from
  ) {
    fail Refusal.changes_earlier_day
  }

  if change is :end and @lowest_moved_past(from) is some(trip) { fail Refusal.trip_after_end(trip) }

  prove every trip: TripNumber {
    if trip < first {
      changed.schedule.exceptions.get(trip) == @exceptions.get(trip)
    }
  }

  prove every trip: TripNumber, day: Day {
    if day < from and @pattern.sails(trip, day) { trip < first }
  }

  prove every trip: TripNumber, day: Day {
    if day < from and trip < first { changed.schedule.sails(trip, day) == @sails(trip, day) }
  }

  prove every trip, exception in @exceptions {
    if exception.override is :moved(span) and span.start < from {
      follow(trip, change, @pattern, pattern) is some(next)
        and changed.schedule.exceptions.get(next) == exception
    }
  }

  changed
}

// Moves each exception to the trip that its own became in `pattern`, unless another got there
// first.
fn Schedule.reattached(self, change: Change, pattern: Pattern) -> Changed {
  claim result.schedule.pattern == pattern and result.replaced is none
  claim result.schedule.exceptions.size + result.orphans.size == @exceptions.size
  claim every next, exception in result.schedule.exceptions {
    any trip, original in @exceptions {
      original == exception and follow(trip, change, @pattern, pattern) == next
    }
  }

  claim every trip, exception in @exceptions {
    (follow(trip, change, @pattern, pattern) is some(next)
        and result.schedule.exceptions.get(next) == exception)
      or result.orphans.any(orphan => orphan.exception == exception)
  }

  claim every trip, _ in @exceptions {
    if follow(trip, change, @pattern, pattern) is some(next) {
      result.schedule.exceptions.has(next)
    }
  }

  claim every orphan in result.orphans {
    any trip, exception in @exceptions {
      orphan.exception == exception
        and @pattern.span_of(trip) == orphan.meant
        and @has_no_place(trip, change, result.schedule.pattern, result.schedule.exceptions)
    }
  }

  var exceptions = Map<TripNumber, Exception>(), orphans = List<Orphan>()
  for trip, exception in @exceptions {
    invariant every next, placed in exceptions {
      any done, original in @exceptions {
        not _rest.has(done)
          and original == placed
          and follow(done, change, @pattern, pattern) == next
      }
    }

    // Each trip that an exception has reached is taken. Without this, the proof needs a long
    // search.
    invariant every done, _ in @exceptions {
      if not _rest.has(done) and follow(done, change, @pattern, pattern) is some(next) {
        exceptions.has(next)
      }
    }

    invariant every orphan in orphans {
      any done, original in @exceptions {
        not _rest.has(done)
          and orphan.exception == original
          and @pattern.span_of(done) == orphan.meant
          and @has_no_place(done, change, pattern, exceptions)
      }
    }

    if follow(trip, change, @pattern, pattern) is some(next) and not exceptions.has(next) {
      spec placed = exceptions
      exceptions[next] = exception
      prove every done, _ in @exceptions {
        if @has_no_place(done, change, pattern, placed) {
          @has_no_place(done, change, pattern, exceptions)
        }
      }
    } else {
      meant = @pattern.span_of(trip) else panic("every exception has a trip")
      orphans.push(Orphan { exception, meant })
    }
  }

  Changed { schedule: Schedule { pattern, exceptions }, orphans }
}

// Only the pattern's own trips can be taken past a day, since a moved one keeps its dates.
pub proof fn moved_trips_stay_before(
  before: Schedule,
  from: CalendarDay,
  change: Change,
  after: Changed,
  day: CalendarDay,
) {
  require before.changed(from, change) returns changed and identical(changed, after)
  claim if before.all_leave_before(day) and after.schedule.pattern.first_trip_from(day) is none {
    after.schedule.all_leave_before(day)
  }

  if before.all_leave_before(day) {
    prove every trip, exception in before.exceptions {
      if exception.override is :moved(span) { before.span_of(trip) == span and span.start < day }
    }
  }
}

// A trip before `first` stays itself, and no other trip becomes one of those.
spec fn keeps_side(trip: TripNumber, next: TripNumber?, first: Int) -> Bool {
  if trip < first { next == trip } else { (next else first) >= first }
}

proof fn earlier_trips_stay(
  trip: TripNumber,
  first: Int,
  change: Change,
  before: Pattern,
  after: Pattern,
) {
  require change is :rhythm(_) | :turn(_, _) | :end
  require every earlier: TripNumber, day: Int {
    if earlier < first { after.sails(earlier, day) == before.sails(earlier, day) }
  }

  claim if before.has(trip) { keeps_side(trip, follow(trip, change, before, after), first) }

  if before.span_of(trip) is some(was) {
    if trip < first { same_days_same_span(trip, before, after) }

    if follow(trip, change, before, after) is some(next) and after.span_of(next) is some(now) {
      shared_day = max(was.start, now.start)
      prove before.trip_on(shared_day) == trip and after.trip_on(shared_day) == next
    }
  }
}

proof fn same_days_same_span(trip: TripNumber, a: Pattern, b: Pattern) {
  require a.has(trip), every day: Int { a.sails(trip, day) == b.sails(trip, day) }
  claim a.span_of(trip) == b.span_of(trip)

  if a.span_of(trip) is some(x) {
    prove x.has(x.start)
      and x.has(x.end - 1)
      and b.sails(trip, x.start)
      and b.sails(trip, x.end - 1)
  }
}

// Only `trip` becomes the trip that has its very dates.
proof fn same_dates_same_trip(
  trip: TripNumber,
  other: TripNumber,
  next: TripNumber,
  change: Change,
  before: Pattern,
  after: Pattern,
) {
  require change is :rhythm(_) | :turn(_, _) | :end
  require before.has(trip), before.has(other), after.span_of(next) == before.span_of(trip)
  claim (follow(other, change, before, after) == next) == (other == trip)

  trips_are_apart(before, trip, other)
}

proof fn trips_are_apart(pattern: Pattern, a: TripNumber, b: TripNumber) {
  claim if a != b and pattern.span_of(a) is some(x) and pattern.span_of(b) is some(y) {
    x.end <= y.start or y.end <= x.start
  }
}

proof fn count_shared_days(start: Int, end: Int, span: Span) {
  claim range_list(start, end).count(day => span.start <= day < span.end)
    == max(min(end, span.end) - max(start, span.start), 0)
}
