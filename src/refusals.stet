// Why a rotation refuses an edit, and what its author is told.
import error { Sentence }
import ./edits { MergeRefusal }
import ./pattern { Refusal }
import ./state { rotation_limits, State }

pub type Reason = merge(MergeRefusal) | pattern(Refusal) | over_limits | trip_length

// A rotation's limits come before two of the refusals. They come after the others, since the rules
// only see an edit that has been merged.
pub fn first_reason(state: State, rotation: Str, reason: Reason) -> Reason {
  match reason {
    :merge(:moved_past_end(schedule)) if not state.has_room_for(rotation, schedule) => :over_limits
    :pattern(:trip_after_end(_))
      if not state.has_room_for(rotation, state.current(rotation).schedule) => :over_limits
    else => reason
  }
}

// `opening` goes at the start of the message.
pub fn Reason.to_error(self, opening: Sentence = "") -> error.Error {
  Wording { status, code, message } = match self {
    :merge(refusal) => merge_wording(refusal)
    :pattern(refusal) => pattern_wording(refusal)
    :over_limits => Wording { message: "{rotation_limits}" }
    :trip_length => Wording {
      code: "trip_length",
      message: "the outgoing trip would have no days or over 365, or end after the year 2199",
    }
  }

  error.new(status, "{opening}{message}", code)
}

data Wording { status: u16 = 409, code: Sentence = "", message: Sentence }

fn merge_wording(refusal: MergeRefusal) -> Wording {
  match refusal {
    :no_such_trip => Wording {
      status: 400,
      code: "no_such_trip",
      message: "that revision has no such trip",
    }
    :trip_gone => Wording { code: "trip_gone", message: "that trip is no longer in the pattern" }
    :trip_edited => Wording {
      code: "trip_edited",
      message: "that trip was edited after your base revision",
    }
    :pattern_edited | :moved_past_end(_) => Wording {
      code: "pattern_edited",
      message: "this collides with an edit of the pattern after your base revision",
    }
  }
}

fn pattern_wording(refusal: Refusal) -> Wording {
  match refusal {
    :no_trips => Wording { code: "no_trips", message: "no trip starts on or after that date" }
    :changes_earlier_day => Wording {
      code: "changes_earlier_day",
      message: "that would change a day before its date, so choose another date",
    }
    :overlaps_previous_trip => Wording {
      code: "overlaps_previous_trip",
      message: "a trip would start before the previous one ends",
    }
    :outside_calendar => Wording {
      code: "outside_calendar",
      message: "a trip would start outside the years 2000 to 2199",
    }
    :trip_after_end(trip) => Wording {
      code: "trip_after_end",
      message: "trip {trip} was moved to start on or after that date, so cancel it or move it first",
    }
  }
}
