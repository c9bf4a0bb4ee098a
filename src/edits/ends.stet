// How an end holds against an edit whose author hasn't seen it.
part of edits

pub fn Timeline.has_unseen_end_by(self, day: Int) -> Bool {
  @unseen.any(step => step.made.change is :end and day >= step.made.from)
}

// Whether this pattern starts a trip on or after the date of an unseen end, when today's doesn't.
fn Timeline.outlasts_unseen_end(self, pattern: Pattern) -> Bool {
  claim result == any step in @unseen {
    step.made.change is :end
      and is_over_by(step.made.from, @now.pattern)
      and not is_over_by(step.made.from, pattern)
  }

  @unseen.any(step => {
    step.made.change is :end
      and @now.pattern.first_trip_from(step.made.from) is none
      and pattern.first_trip_from(step.made.from) is not none
  })
}

// Returns the date of the first unseen end that a shift would take the pattern's end off or past.
fn Timeline.end_that_stops(self, days: Shift) -> CalendarDay? {
  claim if result is some(date) {
    @has_unseen_end_on(date)
      and @now.pattern.end() is some(was)
      and (date == was or was < date < was + days)
  }

  claim every date: Int {
    if @has_unseen_end_on(date)
        and @now.pattern.end() is some(was)
        and (date == was or was < date < was + days) {
      result is some(first) and first <= date
    }
  }

  end = try @now.pattern.end()
  dates =
    @unseen.filter_map(step => if step.made.change is :end { some(step.made.from) } else { none })
  dates.filter(date => date == end or end < date < end + days).min()
}

spec fn Timeline.has_unseen_end_on(self, day: Int) -> Bool {
  any step in @unseen { step.made.change is :end and step.made.from == day }
}

// Whether the edit is a move or a shift, and its author has seen every end from this day.
spec fn Timeline.may_pass(self, end: Int, wanted: Edit) -> Bool {
  is_move_or_shift = match wanted {
    :trip(made) => made.override is some(:moved(_))
    :pattern(made) => made.change is :shift(_)
  }

  is_move_or_shift and not @has_unseen_end_on(end)
}

spec fn Timeline.moves_past_unseen_end(self, made: TripEdit) -> Bool {
  made.override is some(:moved(span))
    and any step in @unseen { step.made.change is :end and span.start >= step.made.from }
}

// Whether all of the pattern's trips start before this day.
spec fn is_over_by(day: Int, pattern: Pattern) -> Bool {
  every trip: TripNumber { not reaches(day, pattern, trip) }
}
