// How an end holds against an edit whose author hasn't seen it.
part of edits

// Returns the date of each unseen end.
fn Timeline.unseen_ends(self) -> List<CalendarDay> {
  claim every day: CalendarDay { result.has(day) == @has_unseen_end_on(day) }

  @unseen.filter_map(step => if step.made.change is :end { some(step.made.from) } else { none })
}

// Whether a trip that's moved to start on this day would get past an unseen end.
pub fn Timeline.has_unseen_end_by(self, day: Int) -> Bool { @unseen_ends().any(end => end <= day) }

// Whether this pattern starts a trip on or after the date of an unseen end, when today's doesn't.
fn Timeline.outlasts_unseen_end(self, pattern: Pattern) -> Bool {
  claim result == any end: CalendarDay {
    @has_unseen_end_on(end)
      and plans_all_before(end, @now.pattern)
      and not plans_all_before(end, pattern)
  }

  @unseen_ends().any(end => not has_trip_from(end, @now.pattern) and has_trip_from(end, pattern))
}

fn has_trip_from(day: CalendarDay, pattern: Pattern) -> Bool {
  claim result == not plans_all_before(day, pattern)

  pattern.first_trip_from(day) is not none
}

// Returns the date of the first unseen end that a shift would take the pattern's end off or past.
fn Timeline.end_that_stops(self, days: Shift) -> CalendarDay? {
  claim if result is some(date) {
    @has_unseen_end_on(date)
      and @now.pattern.end() is some(was)
      and (date == was or was < date < was + days)
  }

  claim every date: Int {
    if @has_unseen_end_on(date)
        and @now.pattern.end() is some(was)
        and (date == was or was < date < was + days) {
      result is some(first) and first <= date
    }
  }

  end = try @now.pattern.end()
  @unseen_ends().filter(date => date == end or end < date < end + days).min()
}

spec fn Timeline.has_unseen_end_on(self, day: Int) -> Bool {
  any step in @unseen { step.made.change is :end and step.made.from == day }
}

// Whether the edit is a move or a shift, and its author has seen every end from this day.
spec fn Timeline.may_pass(self, end: Int, wanted: Edit) -> Bool {
  is_move_or_shift = match wanted {
    :trip(made) => made.override is some(:moved(_))
    :pattern(made) => made.change is :shift(_)
  }

  is_move_or_shift and not @has_unseen_end_on(end)
}

spec fn Timeline.moves_past_unseen_end(self, made: TripEdit) -> Bool {
  made.override is some(:moved(span))
    and any step in @unseen { step.made.change is :end and span.start >= step.made.from }
}

// Whether the pattern starts all of its trips before this day, wherever they've been moved to.
spec fn plans_all_before(day: Int, pattern: Pattern) -> Bool {
  every trip: TripNumber { not reaches(day, pattern, trip) }
}

// What an edit of the pattern does to an end, before any unseen end has its say.
proof fn end_holds_alone(was: Schedule, wanted: Edit, end: CalendarDay) {
  claim if wanted is :pattern(made) and was.changed(made.from, made.change) returns alone {
    if was.all_leave_before(end) and not has_trip_from(end, alone.schedule.pattern) {
      alone.schedule.all_leave_before(end)
    }
  }

  claim if wanted is :pattern(made) and was.changed(made.from, made.change) returns alone {
    if made.change is not :shift(_) and was.pattern.ends_by(end) and not was.pattern.has(endless) {
      alone.schedule.pattern.ends_by(end)
    }
  }

  if wanted is :pattern(made) and was.changed(made.from, made.change) returns alone {
    moved_trips_stay_before(was, made.from, made.change, alone, end)
    keeps_its_end(was.pattern, made.from, made.change, alone.schedule.pattern, end)
  }
}
