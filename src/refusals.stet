// Every reason for which an edit is refused, and the reply that each one gets.
import error { Sentence }

pub type Refusal =
  // An edit of the pattern isn't valid. The last is for an edit of a trip too.
  | no_trips
  | changes_earlier_day
  | overlaps_previous_trip
  | trip_after_end(trip: Int)
  | outside_calendar
  // An edit doesn't fit its base, or the edits since.
  | no_such_trip
  | trip_gone
  | trip_edited
  | pattern_edited
  | moved_past_end
  // A job's rhythm can't be shared, or `until_relieved` can't move its trip.
  | uneven_turns
  | trip_length
  // The rotation would be too large.
  | over_limits

// One rotation's refusal of a job's edit. `worker` is a name.
pub data RefusedBy { rotation: Text, worker: Text, reason: Refusal }

pub fn RefusedBy.to_error(self) -> error.Error {
  // Workers choose their own names, so one that isn't a plain word is quoted.
  @reason.to_error(error.any_text("rotation {@rotation} of {@worker}: "))
}

// `opening` goes at the start of the message.
pub fn Refusal.to_error(self, opening: Sentence = "") -> error.Error {
  Wording { status, code, message } = @wording()
  error.new(status, "{opening}{message}", code)
}

pub const rotation_limits: Literal =
  "A rotation can have at most 5,000 revisions, 500 exceptions and 100 parts."

data Wording { status: u16 = 409, code: Sentence, message: Sentence }

fn Refusal.wording(self) -> Wording {
  match self {
    :no_trips => Wording { code: "no_trips", message: "no trip starts on or after that date" }
    :changes_earlier_day => Wording {
      code: "changes_earlier_day",
      message: "that would change a day before its date, so choose another date",
    }
    :overlaps_previous_trip => Wording {
      code: "overlaps_previous_trip",
      message: "a trip would start before the previous one ends",
    }
    :trip_after_end(trip) => Wording {
      code: "trip_after_end",
      message: "trip {trip} was moved to start on or after that date, so cancel it or move it first",
    }
    :outside_calendar => Wording {
      code: "outside_calendar",
      message: "a trip would start outside the years 2000 to 2199",
    }
    :no_such_trip => Wording {
      status: 400,
      code: "no_such_trip",
      message: "that revision has no such trip",
    }
    :trip_gone => Wording { code: "trip_gone", message: "that trip is no longer in the pattern" }
    :trip_edited => Wording {
      code: "trip_edited",
      message: "that trip was edited after your base revision",
    }
    :pattern_edited | :moved_past_end => Wording {
      code: "pattern_edited",
      message: "this collides with an edit of the pattern after your base revision",
    }
    :uneven_turns => Wording {
      code: "uneven_turns",
      message: "the days at sea and at home must divide evenly among the partners, and a trip must last one share or up to two days more",
    }
    :trip_length => Wording {
      code: "trip_length",
      message: "the outgoing trip would have no days or over 365, or end after the year 2199",
    }

    // This is also what the store replies when a change breaks that rule in `State.rules`.
    :over_limits => Wording { code: "conflict", message: "{rotation_limits}" }
  }
}
