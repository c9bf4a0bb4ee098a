// How an edit of one trip finds the trip that its author meant, and what it does there.
part of edits

fn merge_trip_edit(timeline: Timeline, wanted: TripEdit, revision: Int) -> Changed {
  Timeline { seen, now, .. } = timeline
  planned = seen.pattern.span_of(wanted.trip) else fail Refusal.no_such_trip
  if planned.start > latest_day { fail Refusal.outside_calendar }

  new = wanted.override.map(override => Exception { override, revision })
  match timeline.fate_of(wanted.trip) {
    :dropped(meant) => {
      exception = new else fail Refusal.trip_gone
      Changed { schedule: now, orphans: [Orphan { exception, meant }] }
    }
    :became(trip) => {
      theirs = now.exceptions.get(trip)
      var replaced: Orphan? = none
      merged = if theirs is some(same) and same.override == wanted.override {
        some(Exception { ..same, repeats: same.repeats + [revision] })
      } else if theirs is none or theirs == seen.exceptions.get(wanted.trip) {
        replaced = now.as_orphan(trip)
        new
      } else {
        fail Refusal.trip_edited
      }

      schedule = now.with_exception(trip, merged)
      if wanted.override is some(:moved(span)) and timeline.has_unseen_end_by(span.start) {
        // The limits come before this refusal. `State.merged` sees to the one on revisions.
        fail if is_small_enough(schedule) { Refusal.moved_past_end } else { Refusal.over_limits }
      }

      Changed { schedule, orphans: [], replaced }
    }
  }
}

// An edit of a trip is valid if its author saw that trip within the calendar, unless it restores
// one that's gone, disagrees with an exception that they haven't seen, or moves the trip past an
// end that they haven't seen.
spec fn Timeline.allows(self, made: TripEdit) -> Bool {
  @seen.pattern.span_of(made.trip) is some(planned)
    and planned.start <= latest_day
    and match @trip_after(@unseen.size, made.trip) {
      none => made.override is not none
      some(trip) => not @moves_past_unseen_end(made)
        and (not @has_unseen_exception(made.trip, trip)
          or @now.exceptions.get(trip)?.override == made.override)
    }
}

spec fn Timeline.has_unseen_exception(self, seen_trip: TripNumber, trip: TripNumber) -> Bool {
  @now.exceptions.get(trip) is some(exception) and @seen.exceptions.get(seen_trip) != exception
}

// Whether `now` is the same exception as `was`, with one more edit that asked for it.
spec fn is_repeated(was: Exception, now: Exception?, revision: Int) -> Bool {
  now is some(kept)
    and kept.override == was.override
    and kept.revision == was.revision
    and kept.repeats == was.repeats + [revision]
}

// Where a trip is now, or the last dates that it had.
type Fate = became(TripNumber) | dropped(Span)

// Follows a trip through the unseen edits, as they'd have carried an exception on it.
fn Timeline.fate_of(self, seen_trip: TripNumber) -> Fate {
  require @seen.pattern.has(seen_trip)
  claim if @only_shifted() { result is :dropped(_) or result == :became(seen_trip) }
  claim match result {
    :became(trip) => @trip_after(@unseen.size, seen_trip) == trip
    :dropped(span) => @trip_after(@unseen.size, seen_trip) is none and any at in 0..@unseen.size {
      @trip_after(at + 1, seen_trip) is none
        and @trip_after(at, seen_trip) is some(last)
        and @pattern_before(at).span_of(last) == span
    }
  }

  var trip = seen_trip
  for at, step in @unseen {
    // The loop takes the steps of `trip_after`, and can stop at the first that drops the trip.
    invariant @trip_after(at, seen_trip) == trip

    proof dropped_stays_dropped(self, seen_trip, at + 1, @unseen.size)
    before = @pattern_before(at)
    span = before.span_of(trip) else panic("the trip has been followed this far")
    trip = follow(trip, step.made.change, before, step.after) else return :dropped(span)
  }

  :became(trip)
}

// What a trip had become after this many of the unseen edits.
spec fn Timeline.trip_after(self, steps: Int, seen_trip: TripNumber) -> TripNumber? {
  if steps <= 0 { return seen_trip }
  (step, trip) = (try @unseen.get(steps - 1), try @trip_after(steps - 1, seen_trip))
  before = if steps == 1 { @seen.pattern } else { @unseen[steps - 2].after }
  if before.has(trip) { follow(trip, step.made.change, before, step.after) } else { none }
}

spec fn Timeline.only_shifted(self) -> Bool {
  every step in @unseen { step.made.change is :shift(_) | :split }
}

proof fn dropped_stays_dropped(timeline: Timeline, trip: TripNumber, steps: Int, later: Int) {
  require steps <= later
  claim if timeline.trip_after(steps, trip) is none { timeline.trip_after(later, trip) is none }
}
