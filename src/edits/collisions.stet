// When an edit of the pattern collides with an unseen shift or rhythm.
part of edits

fn check_no_collision(timeline: Timeline, wanted: PatternEdit) {
  claim if timeline.is_consistent() { fails == timeline.has_clash(wanted) }

  for at, step in timeline.unseen {
    if collides(wanted, step, timeline.pattern_before(at)) { fail Refusal.pattern_edited }
  }
}

// Whether making `wanted` after an edit that its author hasn't seen could undo that edit, or do
// something that neither of them meant.
fn collides(wanted: PatternEdit, unseen: Step, before: Pattern) -> Bool {
  claim if unseen.is_consistent(before) { result == clashes(wanted, unseen, before) }

  match unseen.made.change {
    :shift(_) => collides_with_shift(wanted, unseen, before)
    :rhythm(_) | :turn(_, _) => collides_with_rhythm(wanted, unseen, before)

    // An end collides only with an edit's result, which is for `outlasts_unseen_end` to judge.
    :split | :end => false
  }
}

fn collides_with_shift(wanted: PatternEdit, unseen: Step, before: Pattern) -> Bool {
  (mine, theirs) = (before.first_trip_from(wanted.from), unseen.first_trip(before))

  // If a trip was shifted across the date, the edit would reach other trips than were meant.
  has_crossed = unseen.after.first_trip_from(wanted.from) != mine
  match wanted.change {
    :split => false
    :end => has_crossed

    // Two shifts from the same trip are probably one decision, which mustn't be made twice.
    :shift(_) => has_crossed or mine == theirs

    // A new rhythm replaces later shifts.
    :rhythm(_) => has_crossed or (mine is some(first) and first < theirs)

    // A turn may change its first trip's start, so it would undo a shift from that trip too.
    :turn(_, _) => has_crossed or (mine is some(first) and first <= theirs)
  }
}

fn collides_with_rhythm(wanted: PatternEdit, unseen: Step, before: Pattern) -> Bool {
  (mine, theirs) = (before.first_trip_from(wanted.from), unseen.first_trip(before))
  match wanted.change {
    :split => false

    // A new rhythm replaces later ones, and a turn may have put its first trip within its reach.
    :rhythm(_) | :turn(_, _) => (mine is some(first) and first <= theirs)
      or (unseen.made.change is :turn(_, _)
        and unseen.after.span_of(theirs) is some(given)
        and given.start >= wanted.from)

    // A new rhythm renumbers trips, so this goes by their dates.
    :shift(_) | :end =>
      unseen.after.last_trip_before(wanted.from)?.span != before.last_trip_before(wanted.from)?.span
  }
}

// Returns the first trip that the edit reached.
fn Step.first_trip(self, before: Pattern) -> TripNumber {
  before.first_trip_from(@made.from) else panic("only an end may reach no trip")
}

spec fn Timeline.has_clash(self, wanted: PatternEdit) -> Bool {
  any at, step in @unseen { clashes(wanted, step, @pattern_before(at)) }
}

// The rule in NOTES.md, in terms of the trips that each edit reaches.
spec fn clashes(wanted: PatternEdit, unseen: Step, before: Pattern) -> Bool {
  covers_theirs = reaches_all(wanted.from, unseen.made.from, before)
  is_within_theirs = reaches_all(unseen.made.from, wanted.from, before)
  match unseen.made.change {
    :shift(_) => (wanted.change is not :split and unseen.takes_trip_across(wanted.from, before))
      or (wanted.change is :shift(_) and covers_theirs and is_within_theirs)
      or (wanted.change is :rhythm(_) and not is_within_theirs)
      or (wanted.change is :turn(_, _) and covers_theirs)
    :rhythm(_) | :turn(_, _) => (wanted.change is :rhythm(_) | :turn(_, _)
        and (covers_theirs or unseen.is_turn_from(wanted.from, before)))
      or (wanted.change is :shift(_) | :end and unseen.changes_last_before(wanted.from, before))
    :split | :end => false
  }
}

spec fn reaches(from: Int, pattern: Pattern, trip: TripNumber) -> Bool {
  pattern.span_of(trip) is some(span) and span.start >= from
}

// Whether an edit from one day reaches every trip that an edit from another does.
spec fn reaches_all(from: Int, other: Int, pattern: Pattern) -> Bool {
  every trip: TripNumber {
    if reaches(other, pattern, trip) { reaches(from, pattern, trip) }
  }
}

spec fn Step.takes_trip_across(self, day: Int, before: Pattern) -> Bool {
  any trip: TripNumber { reaches(day, before, trip) != reaches(day, @after, trip) }
}

// Whether these are the dates of the last trip that an edit from this day doesn't reach.
spec fn is_last_before(from: Int, pattern: Pattern, span: Span) -> Bool {
  span.start < from
    and (any trip: TripNumber { pattern.span_of(trip) == span })
    and reaches_all(from, span.start + 1, pattern)
}

spec fn Step.changes_last_before(self, day: Int, before: Pattern) -> Bool {
  any span: Span {
    is_last_before(day, before, span) != is_last_before(day, @after, span)
  }
}

// Whether it's a turn that left its first trip starting on or after this day.
spec fn Step.is_turn_from(self, day: Int, before: Pattern) -> Bool {
  @made.change is :turn(_, _)
    and before.first_trip_from(@made.from) is some(first)
    and reaches(day, @after, first)
}

// A shift adds and drops no trips. `Pattern.changed` claims that of each one that it makes.
spec fn Step.is_consistent(self, before: Pattern) -> Bool {
  @made.change is not :shift(_) or every trip: TripNumber { @after.has(trip) == before.has(trip) }
}

spec fn Timeline.is_consistent(self) -> Bool {
  every at, step in @unseen { step.is_consistent(@pattern_before(at)) }
}

// Nobody undoes an edit that they haven't seen. If a new rhythm gets past an unseen shift, the
// first trip of that shift still leaves on the day that it was given. That of an unseen rhythm
// keeps all of its days.
pub proof fn late_rhythm_undoes_nothing(
  wanted: PatternEdit,
  unseen: PatternEdit,
  before: Pattern,
  after: Pattern,
  merged: Pattern,
) {
  require wanted.change is :rhythm(_) | :turn(_, _)
  require before.changed(unseen.from, unseen.change) returns theirs and theirs == after
  require after.changed(wanted.from, wanted.change) returns mine and mine == merged
  require not collides(wanted, Step { made: unseen, after }, before)
  claim if before.first_trip_from(unseen.from) is some(first)
      and after.span_of(first) is some(given) {
    match unseen.change {
      :shift(_) => merged.sails(first, given.start) and not merged.sails(first, given.start - 1)
      :rhythm(_) | :turn(_, _) => every day: Int { merged.sails(first, day) == given.has(day) }
      :split | :end => true
    }
  }

  if before.first_trip_from(unseen.from) is some(first)
      and after.span_of(first) is some(given)
      and before.span_of(first) is some(was) {
    prove given.has(given.start) and not given.has(given.start - 1)
    prove after.sails(first, given.start) and not after.sails(first, given.start - 1)
    if unseen.change is :rhythm(_) {
      prove was.start < wanted.from and was.has(was.start) and before.sails(first, was.start)
      prove after.sails(first, was.start) and given.has(was.start)
    }

    if unseen.change is :shift(_) {
      prove after.first_trip_from(wanted.from) is some(reached) and first <= reached
      prove if wanted.change is :turn(_, _) { after.first_trip_from(wanted.from) != first }
    }
  }
}

// An unseen rhythm hides no days from a late end or shift. If one gets past it, then the trips that
// it doesn't reach are at sea, from its date on, on just the days that its author knew of.
pub proof fn late_edit_misses_nothing(
  wanted: PatternEdit,
  unseen: Step,
  before: Pattern,
  day: Int,
) {
  require wanted.change is :end | :shift(_), unseen.made.change is :rhythm(_) | :turn(_, _)
  require before.first_trip_from(unseen.made.from) is not none
  require not collides(wanted, unseen, before), day >= wanted.from
  claim sails_unreached(wanted.from, unseen.after, day) == sails_unreached(wanted.from, before, day)
}

spec fn sails_unreached(from: Int, pattern: Pattern, day: Int) -> Bool {
  any trip: TripNumber {
    pattern.sails(trip, day) and not reaches(from, pattern, trip)
  }
}
