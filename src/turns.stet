// How a job's new rhythm makes its partners take turns.
import ./days { CalendarDay }
import ./pattern { Change, Pattern, Rhythm }
import ./refusals { Refusal }

const longest_handover = 2

// Returns the change that each pattern makes, when a job's edit chooses these. They're oldest
// first.
pub fn changes_for(patterns: [Pattern], from: CalendarDay, wanted: Change) -> List<Change> {
  // Only a rhythm is refused, and only if the patterns that it reaches can't share it evenly.
  spec count = patterns.count(pattern => pattern.first_trip_from(from) is not none)
  claim fails == (wanted is :rhythm(new) and count > 0 and not is_even_among(count, new))

  // A pattern that takes no turn gets the change as it was sent.
  claim if succeeds {
    result.size == patterns.size and every at, pattern in patterns {
      if wanted is not :rhythm(_) or pattern.first_trip_from(from) is none { result[at] == wanted }
    }
  }

  // The first partner keeps their start, and each next one starts a step later.
  spec order = line_up(patterns, from)
  claim if succeeds and wanted is :rhythm(new) {
    every place, partner in order {
      result[partner.at] is :turn(given, start)
        and given == new
        and start == order[0].start + place * (new.cycle() / order.size)
    }
  }

  // So from the day on which any of them was to leave, it's always someone's turn.
  claim if succeeds and wanted is :rhythm(_) {
    every day: CalendarDay {
      if any pattern in patterns { has_left_by(day, pattern, from) } {
        any change in result { change.is_turn_on(day) }
      }
    }
  }

  var changes = List.filled(patterns.size, wanted)
  :rhythm(rhythm) = wanted else return changes
  partners = line_up(patterns, from)
  first = partners.first() else return changes
  step = step_of(rhythm, partners.size) else fail Refusal.uneven_turns
  for place, partner in partners {
    changes[partner.at] = :turn(rhythm, first.start + place * step)
  }

  prove every day: CalendarDay {
    if first.start <= day {
      any change in changes { change.is_turn_on(day) }
    }
  } by {
    place = (day - first.start) % rhythm.cycle() / step
    turn_has_day(day - first.start, step, partners.size, rhythm.cycle(), place)
    prove changes[partners[place].at].is_turn_on(day)
  }

  changes
}

// `at` is a pattern's position, and `start` is that of the first of its trips that the edit
// reaches.
data Partner { at: Size, start: Int }

// Returns the patterns in which an edit from this day reaches a trip, in the order of their turns.
fn line_up(patterns: [Pattern], from: CalendarDay) -> List<Partner> {
  claim result.size == patterns.count(pattern => pattern.first_trip_from(from) is not none)
  claim every partner in result {
    partner.at < patterns.size and first_start(patterns[partner.at], from) == partner.start
  }

  claim every at, pattern in patterns {
    if pattern.first_trip_from(from) is not none {
      any partner in result { partner.at == at }
    }
  }

  claim every j in 0..result.size {
    every i in 0..j {
      (a, b) = (result[i], result[j])
      a.start < b.start or (a.start == b.start and a.at < b.at)
    }
  }

  var partners = List<Partner>()
  for at, pattern in patterns {
    invariant every partner in partners { partner.at < at }
    invariant every j in 0..partners.size {
      every i in 0..j { partners[i].at != partners[j].at }
    }

    if first_start(pattern, from) is some(start) { partners.push(Partner { at, start }) }
  }

  partners.sort_by(partner => (partner.start, partner.at))
  partners
}

fn first_start(pattern: Pattern, from: CalendarDay) -> Int? {
  claim (result is none) == (pattern.first_trip_from(from) is none)
  claim if pattern.first_trip_from(from) is some(first) { pattern.span_of(first)?.start == result }

  pattern.span_of(try pattern.first_trip_from(from))?.start
}

// Whether the first trip that an edit from `from` reaches is planned to start by `day`.
pub spec fn has_left_by(day: Int, pattern: Pattern, from: CalendarDay) -> Bool {
  first_start(pattern, from) is some(start) and start <= day
}

spec fn is_even_among(partners: Int, rhythm: Rhythm) -> Bool {
  cycle = rhythm.days_at_sea + rhythm.days_at_home
  partners > 0 and cycle % partners == 0 and 0 <= rhythm.days_at_sea - cycle / partners <= 2
}

// Returns the days from one partner's start to the next's, or none if this many can't share the
// rhythm.
fn step_of(rhythm: Rhythm, partners: Int) -> Int? {
  require partners > 0

  step = rhythm.cycle() / partners
  is_even =
    step * partners == rhythm.cycle() and step <= rhythm.days_at_sea <= step + longest_handover
  if is_even { step } else { none }
}

proof fn turn_has_day(day: Int, step: Int, partners: Int, cycle: Int, place: Int) {
  require day >= 0, step > 0, partners > 0, cycle == step * partners, place == day % cycle / step
  claim 0 <= place < partners and place * step <= day and (day - place * step) % cycle < step
}
