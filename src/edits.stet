// An edit of a rotation: of one trip, or of its pattern from a day onward.
import ./days { CalendarDay, latest_day, Span }
import ./pattern { Change, Pattern, Refusal, TripNumber }
import ./schedule { Changed, Exception, Override, Schedule }

// With no override, it restores the trip to the pattern's dates.
pub data TripEdit { trip: TripNumber, override: Override? }

// An edit of the entire pattern is one from the calendar's first day.
pub data PatternEdit { from: CalendarDay, change: Change }

pub data Edit = trip(TripEdit) | pattern(PatternEdit)

pub data NoSuchTrip {}

fn planned_span(pattern: Pattern, trip: TripNumber) -> Span {
  span = pattern.span_of(trip) else fail NoSuchTrip {}
  if span.start > latest_day { fail Refusal.outside_calendar }
  span
}

// `revision` is the number that this edit will be saved under.
pub fn apply(schedule: Schedule, wanted: Edit, revision: Int) -> Changed {
  match wanted {
    :pattern(PatternEdit { from, change }) => schedule.changed(from, change)
    :trip(TripEdit { trip, override }) => {
      _ = planned_span(schedule.pattern, trip)
      exception = override.map(new => Exception { override: new, revision })
      Changed { schedule: schedule.with_exception(trip, exception), orphans: [] }
    }
  }
}
