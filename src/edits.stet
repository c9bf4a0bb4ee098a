// Edits of a rotation, and how one is merged with those that its author hadn't seen.
import ./days { CalendarDay, Day, latest_day, Span }
import ./limits { is_small_enough }
import ./pattern { Change, endless, keeps_its_end, Pattern, Shift, TripNumber }
import ./refusals { Refusal }
import ./schedule {
  Changed, Exception, follow, moved_trips_stay_before, Orphan, Override, Schedule,
}

// With no override, it restores the trip to the pattern's dates.
pub data TripEdit { trip: TripNumber, override: Override? }

// An edit of the entire pattern is one from the calendar's first day.
pub data PatternEdit { from: CalendarDay, change: Change }

pub data Edit = trip(TripEdit) | pattern(PatternEdit)

// An edit of the pattern that has been made, and the pattern that it left.
pub data Step { made: PatternEdit, after: Pattern }

// A rotation as an edit's author saw it, the edits of its pattern since then, and as it is now.
pub data Timeline { seen: Schedule, unseen: List<Step>, now: Schedule }

// Makes an edit in today's schedule. `revision` is the number that it will be saved under.
pub fn merge(timeline: Timeline, wanted: Edit, revision: Int) -> Changed {
  // An edit of the pattern keeps or returns every exception.
  claim if succeeds and wanted is :pattern(_) {
    every _, exception in timeline.now.exceptions {
      result.schedule.has_exception(exception)
        or result.orphans.any(orphan => orphan.exception == exception)
    }
  }

  // However old its base is, an edit of the pattern does to the trips what `Schedule.changed` does.
  claim if succeeds and wanted is :pattern(made) {
    is_merge_of(made, timeline.now.changed(made.from, made.change), result)
  }

  claim if succeeds and wanted is :pattern(PatternEdit { from, change: :shift(days) }) {
    result.schedule.is_shift_of(timeline.now, from, days) and every day: Day {
      if day < from {
        result.schedule.is_at_sea(day) == timeline.now.is_at_sea(day)
      }
    }
  }

  // A shift moves the pattern's end with the trips, but neither off nor past an unseen end's date.
  claim if succeeds
      and wanted is :pattern(PatternEdit { change: :shift(days), .. })
      and timeline.now.pattern.end() is some(was) {
    result.schedule.pattern.end() is some(end)
      and if timeline.has_unseen_end_on(was) {
        end == was
      } else {
        (end == was + days or (was < end < was + days and timeline.has_unseen_end_on(end)))
          and every date in was..end { not timeline.has_unseen_end_on(date) }
      }
  }

  // Nobody undoes an end that they haven't seen. If it still holds, it holds afterward.
  claim if succeeds {
    every step in timeline.unseen {
      if step.made.change is :end and is_over_by(step.made.from, timeline.now.pattern) {
        is_over_by(step.made.from, result.schedule.pattern)
      }
    }
  }

  // Nor does any edit send the worker to sea after such an end, by whatever means.
  claim if succeeds {
    every step in timeline.unseen {
      if step.made.change is :end
          and is_over_by(step.made.from, timeline.now.pattern)
          and timeline.now.all_leave_before(step.made.from) {
        result.schedule.all_leave_before(step.made.from)
      }
    }
  }

  // An end holds through every edit, except a move or a shift by someone who has seen it.
  claim if succeeds and not timeline.now.pattern.has(endless) {
    every end: CalendarDay {
      if timeline.now.ends_by(end) and not timeline.may_pass(end, wanted) {
        result.schedule.ends_by(end)
      }
    }
  }

  // It's accepted if it's valid today and clashes with no unseen edit, and only then.
  claim if wanted is :pattern(made) and timeline.is_consistent() {
    succeeds
      == (not timeline.has_clash(made)
        and timeline.now.changed(made.from, made.change) returns valid
        and not timeline.outlasts_unseen_end(valid.schedule.pattern))
  }

  // An edit of a trip replaces no exception but the one that its author saw on that trip.
  claim if succeeds and wanted is :trip(made) {
    every trip, exception in timeline.now.exceptions {
      result.schedule.exceptions.get(trip) == exception
        or is_repeated(exception, result.schedule.exceptions.get(trip), revision)
        or timeline.seen.exceptions.get(made.trip) == exception
    }
  }

  // It leaves the pattern and every other trip alone.
  claim if succeeds and wanted is :trip(made) {
    result.schedule.pattern == timeline.now.pattern and every trip: TripNumber {
      timeline.fate_of(made.trip) == :became(trip)
        or result.schedule.exceptions.get(trip) == timeline.now.exceptions.get(trip)
    }
  }

  // So at most one trip changes.
  claim if succeeds and wanted is :trip(_) {
    any edited: TripNumber { result.schedule.keeps_all_but(edited, timeline.now) }
  }

  // It takes effect on the trip that its author meant, or else it goes back to them.
  claim if succeeds and wanted is :trip(made) {
    match timeline.fate_of(made.trip) {
      :became(trip) => result.orphans.is_empty()
        and result.schedule.exceptions.get(trip)?.override == made.override
      :dropped(meant) => made.override is some(override)
        and result.orphans == [Orphan { exception: Exception { override, revision }, meant }]
    }
  }

  // The exception is its author's. If others made the same one first, it stays theirs too.
  claim if succeeds and wanted is :trip(made) and timeline.fate_of(made.trip) is :became(trip) {
    if timeline.now.exceptions.get(trip) is some(theirs) and theirs.override == made.override {
      is_repeated(theirs, result.schedule.exceptions.get(trip), revision)
    } else {
      made.override is none or result.schedule.exceptions.get(trip)?.revision == revision
    }
  }

  // What it replaces or removes is set aside, with the trip's planned dates. A repeat sets nothing
  // aside.
  claim if succeeds and wanted is :trip(_) { result.accounts_for(timeline.now) }
  claim if succeeds and wanted is :trip(made) {
    if timeline.fate_of(made.trip) is :became(trip)
        and timeline.now.exceptions.get(trip)?.override != made.override {
      result.replaced == timeline.now.as_orphan(trip)
    } else {
      result.replaced is none
    }
  }

  // It's accepted if it's valid, and only then.
  claim if wanted is :trip(made) { succeeds == timeline.allows(made) }

  match wanted {
    :trip(made) => merge_trip_edit(timeline, made, revision)
    :pattern(made) => {
      changed = merge_pattern_edit(timeline, made)
      :shift(days) = made.change else return changed
      end = timeline.end_that_stops(days) else return changed
      Changed { ..changed, schedule: changed.schedule.ending(end) }
    }
  }
}

// Makes the edit as if it were the only one, unless it collides with an unseen edit or end.
fn merge_pattern_edit(timeline: Timeline, wanted: PatternEdit) -> Changed {
  claim if succeeds {
    timeline.now.changed(wanted.from, wanted.change) returns alone and identical(result, alone)
  }

  claim if timeline.is_consistent() {
    succeeds
      == (not timeline.has_clash(wanted)
        and timeline.now.changed(wanted.from, wanted.change) returns valid
        and not timeline.outlasts_unseen_end(valid.schedule.pattern))
  }

  claim if succeeds {
    every end: CalendarDay {
      if timeline.has_unseen_end_on(end) and is_over_by(end, timeline.now.pattern) {
        is_over_by(end, result.schedule.pattern)
          and if timeline.now.all_leave_before(end) { result.schedule.all_leave_before(end) }
      }
    }
  }

  claim if succeeds and wanted.change is not :shift(_) and not timeline.now.pattern.has(endless) {
    every end: CalendarDay {
      if timeline.now.ends_by(end) { result.schedule.ends_by(end) }
    }
  }

  claim if succeeds and wanted.change is :shift(days) and not timeline.now.pattern.has(endless) {
    timeline.now.pattern.end() is some(was) and result.schedule.pattern.end() == was + days
  }

  check_no_collision(timeline, wanted)
  changed = timeline.now.changed(wanted.from, wanted.change)
  if timeline.outlasts_unseen_end(changed.schedule.pattern) { fail Refusal.pattern_edited }

  prove every end: CalendarDay {
    if timeline.now.all_leave_before(end) and is_over_by(end, changed.schedule.pattern) {
      changed.schedule.all_leave_before(end)
    }
  } by {
    moved_trips_stay_before(timeline.now, wanted.from, wanted.change, changed, end)
  }

  prove every end: CalendarDay {
    if wanted.change is not :shift(_)
        and timeline.now.pattern.ends_by(end)
        and not timeline.now.pattern.has(endless) {
      changed.schedule.pattern.ends_by(end)
    }
  } by {
    keeps_its_end(timeline.now.pattern, wanted.from, wanted.change, changed.schedule.pattern, end)
  }

  changed
}

// Whether `merged` is what the edit makes `alone`, except that a shift may leave another end.
pub spec fn is_merge_of(made: PatternEdit, alone: Changed, merged: Changed) -> Bool {
  opaque

  identical(merged, alone)
    or (made.change is :shift(_)
      and merged.schedule.has_trips_of(alone.schedule)
      and identical(merged, Changed { ..alone, schedule: merged.schedule }))
}

// Returns the date of the first unseen end that a shift would take the pattern's end off or past.
fn Timeline.end_that_stops(self, days: Shift) -> CalendarDay? {
  claim if result is some(date) {
    @has_unseen_end_on(date)
      and @now.pattern.end() is some(was)
      and (date == was or was < date < was + days)
  }

  claim every date: Int {
    if @has_unseen_end_on(date)
        and @now.pattern.end() is some(was)
        and (date == was or was < date < was + days) {
      result is some(first) and first <= date
    }
  }

  end = try @now.pattern.end()
  dates =
    @unseen.filter_map(step => if step.made.change is :end { some(step.made.from) } else { none })
  dates.filter(date => date == end or end < date < end + days).min()
}

// Whether the edit is a move or a shift, and its author has seen every end from this day.
spec fn Timeline.may_pass(self, end: Int, wanted: Edit) -> Bool {
  is_move_or_shift = match wanted {
    :trip(made) => made.override is some(:moved(_))
    :pattern(made) => made.change is :shift(_)
  }

  is_move_or_shift and not @has_unseen_end_on(end)
}

spec fn Timeline.has_unseen_end_on(self, day: Int) -> Bool {
  any step in @unseen { step.made.change is :end and step.made.from == day }
}

// Whether `now` is the same exception as `was`, with one more edit that asked for it.
spec fn is_repeated(was: Exception, now: Exception?, revision: Int) -> Bool {
  now is some(kept)
    and kept.override == was.override
    and kept.revision == was.revision
    and kept.repeats == was.repeats + [revision]
}

spec fn Timeline.has_unseen_exception(self, seen_trip: TripNumber, trip: TripNumber) -> Bool {
  @now.exceptions.get(trip) is some(exception) and @seen.exceptions.get(seen_trip) != exception
}

// An edit of a trip is valid if its author saw that trip within the calendar, unless it restores
// one that's gone, disagrees with an exception that they haven't seen, or moves the trip past an
// end that they haven't seen.
spec fn Timeline.allows(self, made: TripEdit) -> Bool {
  @seen.pattern.span_of(made.trip) is some(planned)
    and planned.start <= latest_day
    and match @trip_after(@unseen.size, made.trip) {
      none => made.override is not none
      some(trip) => not @moves_past_unseen_end(made)
        and (not @has_unseen_exception(made.trip, trip)
          or @now.exceptions.get(trip)?.override == made.override)
    }
}

spec fn Timeline.moves_past_unseen_end(self, made: TripEdit) -> Bool {
  made.override is some(:moved(span))
    and any step in @unseen { step.made.change is :end and span.start >= step.made.from }
}

// What a trip had become after this many of the unseen edits.
spec fn Timeline.trip_after(self, steps: Int, seen_trip: TripNumber) -> TripNumber? {
  if steps <= 0 { return seen_trip }
  (step, trip) = (try @unseen.get(steps - 1), try @trip_after(steps - 1, seen_trip))
  before = if steps == 1 { @seen.pattern } else { @unseen[steps - 2].after }
  if before.has(trip) { follow(trip, step.made.change, before, step.after) } else { none }
}

// Where a trip is now, or the last dates that it had.
type Fate = became(TripNumber) | dropped(Span)

// Follows a trip through the unseen edits, as they'd have carried an exception on it.
fn Timeline.fate_of(self, seen_trip: TripNumber) -> Fate {
  require @seen.pattern.has(seen_trip)
  claim if @only_shifted() { result is :dropped(_) or result == :became(seen_trip) }
  claim match result {
    :became(trip) => @trip_after(@unseen.size, seen_trip) == trip
    :dropped(span) => @trip_after(@unseen.size, seen_trip) is none and any at in 0..@unseen.size {
      @trip_after(at + 1, seen_trip) is none
        and @trip_after(at, seen_trip) is some(last)
        and @pattern_before(at).span_of(last) == span
    }
  }

  var trip = seen_trip
  for at, step in @unseen {
    // The loop takes the steps of `trip_after`, and can stop at the first that drops the trip.
    invariant @trip_after(at, seen_trip) == trip

    proof dropped_stays_dropped(self, seen_trip, at + 1, @unseen.size)
    before = @pattern_before(at)
    span = before.span_of(trip) else panic("the trip has been followed this far")
    trip = follow(trip, step.made.change, before, step.after) else return :dropped(span)
  }

  :became(trip)
}

fn Timeline.pattern_before(self, step: Size) -> read Pattern {
  if step == 0 { @seen.pattern } else { @unseen[step - 1].after }
}

spec fn Timeline.only_shifted(self) -> Bool {
  every step in @unseen { step.made.change is :shift(_) | :split }
}

fn merge_trip_edit(timeline: Timeline, wanted: TripEdit, revision: Int) -> Changed {
  Timeline { seen, now, .. } = timeline
  planned = seen.pattern.span_of(wanted.trip) else fail Refusal.no_such_trip
  if planned.start > latest_day { fail Refusal.outside_calendar }

  new = wanted.override.map(override => Exception { override, revision })
  match timeline.fate_of(wanted.trip) {
    :dropped(meant) => {
      exception = new else fail Refusal.trip_gone
      Changed { schedule: now, orphans: [Orphan { exception, meant }] }
    }
    :became(trip) => {
      theirs = now.exceptions.get(trip)
      var replaced: Orphan? = none
      merged = if theirs is some(same) and same.override == wanted.override {
        some(Exception { ..same, repeats: same.repeats + [revision] })
      } else if theirs is none or theirs == seen.exceptions.get(wanted.trip) {
        replaced = now.as_orphan(trip)
        new
      } else {
        fail Refusal.trip_edited
      }

      schedule = now.with_exception(trip, merged)
      if wanted.override is some(:moved(span)) and timeline.has_unseen_end_by(span.start) {
        // The limits come before this refusal. `State.merged` sees to the one on revisions.
        fail if is_small_enough(schedule) { Refusal.moved_past_end } else { Refusal.over_limits }
      }

      Changed { schedule, orphans: [], replaced }
    }
  }
}

pub fn Timeline.has_unseen_end_by(self, day: Int) -> Bool {
  @unseen.any(step => step.made.change is :end and day >= step.made.from)
}

// A shift adds and drops no trips. `Pattern.changed` claims that of each one that it makes.
spec fn Step.is_consistent(self, before: Pattern) -> Bool {
  @made.change is not :shift(_) or every trip: TripNumber { @after.has(trip) == before.has(trip) }
}

spec fn Timeline.is_consistent(self) -> Bool {
  every at, step in @unseen { step.is_consistent(@pattern_before(at)) }
}

spec fn reaches(from: Int, pattern: Pattern, trip: TripNumber) -> Bool {
  pattern.span_of(trip) is some(span) and span.start >= from
}

// Whether all of the pattern's trips start before this day.
spec fn is_over_by(day: Int, pattern: Pattern) -> Bool {
  every trip: TripNumber { not reaches(day, pattern, trip) }
}

// Whether an edit from one day reaches every trip that an edit from another does.
spec fn reaches_all(from: Int, other: Int, pattern: Pattern) -> Bool {
  every trip: TripNumber {
    if reaches(other, pattern, trip) { reaches(from, pattern, trip) }
  }
}

spec fn Step.takes_trip_across(self, day: Int, before: Pattern) -> Bool {
  any trip: TripNumber { reaches(day, before, trip) != reaches(day, @after, trip) }
}

// Whether these are the dates of the last trip that an edit from this day doesn't reach.
spec fn is_last_before(from: Int, pattern: Pattern, span: Span) -> Bool {
  span.start < from
    and (any trip: TripNumber { pattern.span_of(trip) == span })
    and reaches_all(from, span.start + 1, pattern)
}

spec fn Step.changes_last_before(self, day: Int, before: Pattern) -> Bool {
  any span: Span {
    is_last_before(day, before, span) != is_last_before(day, @after, span)
  }
}

// Whether it's a turn that left its first trip starting on or after this day.
spec fn Step.is_turn_from(self, day: Int, before: Pattern) -> Bool {
  @made.change is :turn(_, _)
    and before.first_trip_from(@made.from) is some(first)
    and reaches(day, @after, first)
}

// The rule in NOTES.md, in terms of the trips that each edit reaches.
spec fn clashes(wanted: PatternEdit, unseen: Step, before: Pattern) -> Bool {
  covers_theirs = reaches_all(wanted.from, unseen.made.from, before)
  is_within_theirs = reaches_all(unseen.made.from, wanted.from, before)
  match unseen.made.change {
    :shift(_) => (wanted.change is not :split and unseen.takes_trip_across(wanted.from, before))
      or (wanted.change is :shift(_) and covers_theirs and is_within_theirs)
      or (wanted.change is :rhythm(_) and not is_within_theirs)
      or (wanted.change is :turn(_, _) and covers_theirs)
    :rhythm(_) | :turn(_, _) => (wanted.change is :rhythm(_) | :turn(_, _)
        and (covers_theirs or unseen.is_turn_from(wanted.from, before)))
      or (wanted.change is :shift(_) | :end and unseen.changes_last_before(wanted.from, before))
    :split | :end => false
  }
}

spec fn Timeline.has_clash(self, wanted: PatternEdit) -> Bool {
  any at, step in @unseen { clashes(wanted, step, @pattern_before(at)) }
}

fn check_no_collision(timeline: Timeline, wanted: PatternEdit) {
  claim if timeline.is_consistent() { fails == timeline.has_clash(wanted) }

  for at, step in timeline.unseen {
    if collides(wanted, step, timeline.pattern_before(at)) { fail Refusal.pattern_edited }
  }
}

// Whether making `wanted` after an edit that its author hasn't seen could undo that edit, or do
// something that neither of them meant.
fn collides(wanted: PatternEdit, unseen: Step, before: Pattern) -> Bool {
  claim if unseen.is_consistent(before) { result == clashes(wanted, unseen, before) }

  // An end collides only with an edit's result, which is for `outlasts_unseen_end` to judge.
  if unseen.made.change is :end { return false }
  mine = before.first_trip_from(wanted.from)
  theirs = before.first_trip_from(unseen.made.from) else panic("only an end may reach no trip")

  // If a trip was shifted across the date, the edit would reach other trips than were meant.
  has_crossed = unseen.after.first_trip_from(wanted.from) != mine
  prove if unseen.is_consistent(before) and unseen.made.change is :shift(_) {
    has_crossed == unseen.takes_trip_across(wanted.from, before)
  }

  match (wanted.change, unseen.made.change) {
    (:split, _) | (_, :split | :end) => false

    // Two shifts from the same trip are probably one decision, which mustn't be made twice.
    (:shift(_), :shift(_)) => has_crossed or mine == theirs
    (:end, :shift(_)) => has_crossed

    // A new rhythm replaces later shifts and rhythms.
    (:rhythm(_), :shift(_)) => has_crossed or (mine is some(first) and first < theirs)
    (:rhythm(_) | :turn(_, _), :rhythm(_)) => mine is some(first) and first <= theirs

    // A turn may change its first trip's start. So it would undo a shift from that trip too, and it
    // may have put that trip within a later rhythm's reach.
    (:turn(_, _), :shift(_)) => has_crossed or (mine is some(first) and first <= theirs)
    (:rhythm(_) | :turn(_, _), :turn(_, _)) => (mine is some(first) and first <= theirs)
      or (unseen.after.span_of(theirs) is some(given) and given.start >= wanted.from)

    // A new rhythm renumbers trips, so this goes by their dates.
    (:shift(_) | :end, :rhythm(_) | :turn(_, _)) =>
      unseen.after.last_trip_before(wanted.from)?.span != before.last_trip_before(wanted.from)?.span
  }
}

// Whether this pattern starts a trip on or after the date of an unseen end, when today's doesn't.
fn Timeline.outlasts_unseen_end(self, pattern: Pattern) -> Bool {
  claim result == any step in @unseen {
    step.made.change is :end
      and is_over_by(step.made.from, @now.pattern)
      and not is_over_by(step.made.from, pattern)
  }

  @unseen.any(step => {
    step.made.change is :end
      and @now.pattern.first_trip_from(step.made.from) is none
      and pattern.first_trip_from(step.made.from) is not none
  })
}

proof fn dropped_stays_dropped(timeline: Timeline, trip: TripNumber, steps: Int, later: Int) {
  require steps <= later
  claim if timeline.trip_after(steps, trip) is none { timeline.trip_after(later, trip) is none }
}

// Nobody undoes an edit that they haven't seen. If a new rhythm gets past an unseen shift, the
// first trip of that shift still leaves on the day that it was given. That of an unseen rhythm
// keeps all of its days.
pub proof fn late_rhythm_undoes_nothing(
  wanted: PatternEdit,
  unseen: PatternEdit,
  before: Pattern,
  after: Pattern,
  merged: Pattern,
) {
  require wanted.change is :rhythm(_) | :turn(_, _)
  require before.changed(unseen.from, unseen.change) returns theirs and theirs == after
  require after.changed(wanted.from, wanted.change) returns mine and mine == merged
  require not collides(wanted, Step { made: unseen, after }, before)
  claim if before.first_trip_from(unseen.from) is some(first)
      and after.span_of(first) is some(given) {
    match unseen.change {
      :shift(_) => merged.sails(first, given.start) and not merged.sails(first, given.start - 1)
      :rhythm(_) | :turn(_, _) => every day: Int { merged.sails(first, day) == given.has(day) }
      :split | :end => true
    }
  }

  if before.first_trip_from(unseen.from) is some(first)
      and after.span_of(first) is some(given)
      and before.span_of(first) is some(was) {
    prove given.has(given.start) and not given.has(given.start - 1)
    prove after.sails(first, given.start) and not after.sails(first, given.start - 1)
    if unseen.change is :rhythm(_) {
      prove was.start < wanted.from and was.has(was.start) and before.sails(first, was.start)
      prove after.sails(first, was.start) and given.has(was.start)
    }

    if unseen.change is :shift(_) {
      prove after.first_trip_from(wanted.from) is some(reached) and first <= reached
      prove if wanted.change is :turn(_, _) { after.first_trip_from(wanted.from) != first }
    }
  }
}

// An unseen rhythm hides no days from a late end or shift. If one gets past it, then the trips that
// it doesn't reach are at sea, from its date on, on just the days that its author knew of.
pub proof fn late_edit_misses_nothing(
  wanted: PatternEdit,
  unseen: Step,
  before: Pattern,
  day: Int,
) {
  require wanted.change is :end | :shift(_), unseen.made.change is :rhythm(_) | :turn(_, _)
  require before.first_trip_from(unseen.made.from) is not none
  require not collides(wanted, unseen, before), day >= wanted.from
  claim sails_unreached(wanted.from, unseen.after, day) == sails_unreached(wanted.from, before, day)
}

spec fn sails_unreached(from: Int, pattern: Pattern, day: Int) -> Bool {
  any trip: TripNumber {
    pattern.sails(trip, day) and not reaches(from, pattern, trip)
  }
}
