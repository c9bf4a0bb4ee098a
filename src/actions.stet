// Edits as the API reads and writes them.
import json { Json }
import ./dates { dates_of, span_between }
import ./days { CalendarDate, CalendarDay, date_of, day_of, earliest_day }
import ./edits { Edit, PatternEdit, TripEdit }
import ./pattern { Length, Rhythm, Shift, TripNumber }

pub data Action =
  | cancel(OneTrip)
  | move(NewDates)
  | restore(OneTrip)
  | shift(NewShift)
  | rhythm(NewRhythm)
  | split(FromDate)
  | end(FromDate)

pub Action is Json { tag = :member("type") }

pub data OneTrip { trip: TripNumber }
pub data NewDates { trip: TripNumber, first_day: CalendarDate, last_day: CalendarDate }
pub data FromDate { from: CalendarDate }

// Without `from`, these two edit the entire pattern.
pub data NewShift { from: CalendarDate?, days: Shift }
pub data NewRhythm { from: CalendarDate?, days_at_sea: Length, days_at_home: Length }

const longest_trip = 365

fn day_or_earliest(from: CalendarDate?) -> CalendarDay {
  from.map(date => day_of(date)) else earliest_day
}

// Fails with 400 if a moved trip's dates don't make sense.
pub fn Action.to_edit(self) -> Edit {
  match self {
    :cancel(OneTrip { trip }) => :trip(TripEdit { trip, override: :canceled })
    :restore(OneTrip { trip }) => :trip(TripEdit { trip, override: none })
    :move(NewDates { trip, first_day, last_day }) =>
      :trip(TripEdit { trip, override: :moved(span_between(first_day, last_day, longest_trip)) })
    :shift(NewShift { from, days }) =>
      :pattern(PatternEdit { from: day_or_earliest(from), change: :shift(days) })
    :rhythm(NewRhythm { from, days_at_sea, days_at_home }) => {
      rhythm = Rhythm { days_at_sea, days_at_home }
      :pattern(PatternEdit { from: day_or_earliest(from), change: :rhythm(rhythm) })
    }
    :split(FromDate { from }) => :pattern(PatternEdit { from: day_of(from), change: :split })
    :end(FromDate { from }) => :pattern(PatternEdit { from: day_of(from), change: :end })
  }
}

pub fn action_of(made: Edit) -> Action {
  match made {
    :trip(TripEdit { trip, override }) => match override {
      none => :restore(OneTrip { trip })
      some(:canceled) => :cancel(OneTrip { trip })
      some(:moved(span)) => {
        dates = dates_of(span)
        :move(NewDates { trip, first_day: dates.first_day, last_day: dates.last_day })
      }
    }
    :pattern(PatternEdit { from, change }) => {
      date: CalendarDate = date_of(from)
      unless_entire = if from == earliest_day { none } else { some(date) }
      match change {
        :split => :split(FromDate { from: date })
        :end => :end(FromDate { from: date })
        :shift(days) => :shift(NewShift { from: unless_entire, days })
        :rhythm(Rhythm { days_at_sea, days_at_home })
          | :turn(Rhythm { days_at_sea, days_at_home }, _) =>
            :rhythm(NewRhythm { from: unless_entire, days_at_sea, days_at_home })
      }
    }
  }
}

test "an edit is shown as it was sent" {
  sent = each(
    `{"type":"cancel","trip":2}`,
    `{"type":"restore","trip":2}`,
    `{"type":"move","trip":2,"first_day":"2199-12-31","last_day":"2199-12-31"}`,
    `{"type":"shift","days":-2}`,
    `{"type":"shift","from":"2027-03-01","days":2}`,
    `{"type":"rhythm","days_at_sea":21,"days_at_home":14}`,
    `{"type":"split","from":"2027-03-01"}`,
    `{"type":"end","from":"2000-01-01"}`,
  )
  expect json.encode(action_of(json.decode<Action>(sent).to_edit())) == sent
}
