// Edits of a rotation, and how one is merged with those that its author hadn't seen.
import ./days { CalendarDay, Day, latest_day, Span }
import ./limits { is_small_enough }
import ./pattern { Change, endless, keeps_its_end, Pattern, Shift, TripNumber }
import ./refusals { Refusal }
import ./schedule {
  Changed, Exception, follow, moved_trips_stay_before, Orphan, Override, Schedule,
}

part edits/trips, edits/collisions, edits/ends

// With no override, it restores the trip to the pattern's dates.
pub data TripEdit { trip: TripNumber, override: Override? }

// An edit of the entire pattern is one from the calendar's first day.
pub data PatternEdit { from: CalendarDay, change: Change }

pub data Edit = trip(TripEdit) | pattern(PatternEdit)

// An edit of the pattern that has been made, and the pattern that it left.
pub data Step { made: PatternEdit, after: Pattern }

// A rotation as an edit's author saw it, the edits of its pattern since then, and as it is now.
pub data Timeline { seen: Schedule, unseen: List<Step>, now: Schedule }

// Makes an edit in today's schedule. `revision` is the number that it will be saved under.
pub fn merge(timeline: Timeline, wanted: Edit, revision: Int) -> Changed {
  // An edit of the pattern keeps or returns every exception.
  claim if succeeds and wanted is :pattern(_) {
    every _, exception in timeline.now.exceptions {
      result.schedule.has_exception(exception)
        or result.orphans.any(orphan => orphan.exception == exception)
    }
  }

  // However old its base is, an edit of the pattern does to the trips what `Schedule.changed` does.
  claim if succeeds and wanted is :pattern(made) {
    is_merge_of(made, timeline.now.changed(made.from, made.change), result)
  }

  claim if succeeds and wanted is :pattern(PatternEdit { from, change: :shift(days) }) {
    result.schedule.is_shift_of(timeline.now, from, days) and every day: Day {
      if day < from {
        result.schedule.is_at_sea(day) == timeline.now.is_at_sea(day)
      }
    }
  }

  // This is the rule about ends. An end holds through every edit, except a move or a shift by
  // someone who has seen it.
  claim every end: CalendarDay {
    if succeeds
        and timeline.now.ends_by(end)
        and not timeline.now.pattern.has(endless)
        and not timeline.may_pass(end, wanted) {
      result.schedule.ends_by(end)
    }
  } by {
    end_holds_alone(timeline.now, wanted, end)
  }

  // That says nothing once someone has moved a trip, or shifted the pattern's end, past an end's
  // date. Even then, whoever hasn't seen that end isn't the first to plan or send a trip past it.
  claim every end: CalendarDay {
    if succeeds
        and timeline.has_unseen_end_on(end)
        and plans_all_before(end, timeline.now.pattern) {
      plans_all_before(end, result.schedule.pattern)
        and if timeline.now.all_leave_before(end) { result.schedule.all_leave_before(end) }
    }
  } by {
    end_holds_alone(timeline.now, wanted, end)
  }

  // A shift moves the pattern's end with the trips, but neither off nor past an unseen end's date.
  claim if succeeds
      and wanted is :pattern(PatternEdit { change: :shift(days), .. })
      and timeline.now.pattern.end() is some(was) {
    result.schedule.pattern.end() is some(end)
      and if timeline.has_unseen_end_on(was) {
        end == was
      } else {
        (end == was + days or (was < end < was + days and timeline.has_unseen_end_on(end)))
          and every date in was..end { not timeline.has_unseen_end_on(date) }
      }
  }

  // It's accepted if it's valid today and clashes with no unseen edit, and only then.
  claim if wanted is :pattern(made) and timeline.is_consistent() {
    succeeds
      == (not timeline.has_clash(made)
        and timeline.now.changed(made.from, made.change) returns valid
        and not timeline.outlasts_unseen_end(valid.schedule.pattern))
  }

  // An edit of a trip replaces no exception but the one that its author saw on that trip.
  claim if succeeds and wanted is :trip(made) {
    every trip, exception in timeline.now.exceptions {
      result.schedule.exceptions.get(trip) == exception
        or is_repeated(exception, result.schedule.exceptions.get(trip), revision)
        or timeline.seen.exceptions.get(made.trip) == exception
    }
  }

  // It leaves the pattern and every other trip alone.
  claim if succeeds and wanted is :trip(made) {
    result.schedule.pattern == timeline.now.pattern and every trip: TripNumber {
      timeline.fate_of(made.trip) == :became(trip)
        or result.schedule.exceptions.get(trip) == timeline.now.exceptions.get(trip)
    }
  }

  // So at most one trip changes.
  claim if succeeds and wanted is :trip(_) {
    any edited: TripNumber { result.schedule.keeps_all_but(edited, timeline.now) }
  }

  // It takes effect on the trip that its author meant, or else it goes back to them.
  claim if succeeds and wanted is :trip(made) {
    match timeline.fate_of(made.trip) {
      :became(trip) => result.orphans.is_empty()
        and result.schedule.exceptions.get(trip)?.override == made.override
      :dropped(meant) => made.override is some(override)
        and result.orphans == [Orphan { exception: Exception { override, revision }, meant }]
    }
  }

  // The exception is its author's. If others made the same one first, it stays theirs too.
  claim if succeeds and wanted is :trip(made) and timeline.fate_of(made.trip) is :became(trip) {
    if timeline.now.exceptions.get(trip) is some(theirs) and theirs.override == made.override {
      is_repeated(theirs, result.schedule.exceptions.get(trip), revision)
    } else {
      made.override is none or result.schedule.exceptions.get(trip)?.revision == revision
    }
  }

  // What it replaces or removes is set aside, with the trip's planned dates. A repeat sets nothing
  // aside.
  claim if succeeds and wanted is :trip(_) { result.accounts_for(timeline.now) }
  claim if succeeds and wanted is :trip(made) {
    if timeline.fate_of(made.trip) is :became(trip)
        and timeline.now.exceptions.get(trip)?.override != made.override {
      result.replaced == timeline.now.as_orphan(trip)
    } else {
      result.replaced is none
    }
  }

  // It's accepted if it's valid, and only then.
  claim if wanted is :trip(made) { succeeds == timeline.allows(made) }

  match wanted {
    :trip(made) => merge_trip_edit(timeline, made, revision)
    :pattern(made) => merge_pattern_edit(timeline, made)
  }
}

// Makes the edit as if it were the only one, unless it collides with an unseen edit. An unseen end
// refuses it if a trip would get past that end, and may keep a shift from moving the pattern's end.
fn merge_pattern_edit(timeline: Timeline, wanted: PatternEdit) -> Changed {
  check_no_collision(timeline, wanted)
  alone = timeline.now.changed(wanted.from, wanted.change)
  if timeline.outlasts_unseen_end(alone.schedule.pattern) { fail Refusal.pattern_edited }

  if wanted.change is :shift(days) and timeline.end_that_stops(days) is some(end) {
    Changed { ..alone, schedule: alone.schedule.ending(end) }
  } else {
    alone
  }
}

// Whether `merged` is what the edit makes `alone`, except that a shift may leave another end.
pub spec fn is_merge_of(made: PatternEdit, alone: Changed, merged: Changed) -> Bool {
  opaque

  identical(merged, alone)
    or (made.change is :shift(_)
      and merged.schedule.has_trips_of(alone.schedule)
      and identical(merged, Changed { ..alone, schedule: merged.schedule }))
}

fn Timeline.pattern_before(self, step: Size) -> read Pattern {
  if step == 0 { @seen.pattern } else { @unseen[step - 1].after }
}
