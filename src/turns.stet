// How a job's new rhythm makes its partners take turns.
import ./days { CalendarDay }
import ./pattern { Change, Pattern, Rhythm }

pub data UnevenTurns {}

const longest_handover = 2

// Returns the change that each pattern makes, when a job's edit chooses these. They're oldest
// first.
pub fn changes_for(patterns: [Pattern], from: CalendarDay, wanted: Change) -> List<Change> {
  var changes = List.filled(patterns.size, wanted)
  :rhythm(rhythm) = wanted else return changes
  partners = line_up(patterns, from)
  first = partners.first() else return changes
  step = step_of(rhythm, partners.size) else fail UnevenTurns {}
  for place, partner in partners {
    changes[partner.at] = :turn(rhythm, first.start + place * step)
  }

  changes
}

// `at` is a pattern's position, and `start` is that of the first of its trips that the edit
// reaches.
data Partner { at: Size, start: Int }

// Returns the patterns in which an edit from this day reaches a trip, in the order of their turns.
fn line_up(patterns: [Pattern], from: CalendarDay) -> List<Partner> {
  var partners = List<Partner>()
  for at, pattern in patterns {
    if first_start(pattern, from) is some(start) { partners.push(Partner { at, start }) }
  }

  partners.sort_by(partner => (partner.start, partner.at))
  partners
}

fn first_start(pattern: Pattern, from: CalendarDay) -> Int? {
  pattern.span_of(try pattern.first_trip_from(from))?.start
}

// Returns the days from one partner's start to the next's, or none if this many can't share the
// rhythm.
fn step_of(rhythm: Rhythm, partners: Int) -> Int? {
  require partners > 0

  step = rhythm.cycle() / partners
  is_even =
    step * partners == rhythm.cycle() and step <= rhythm.days_at_sea <= step + longest_handover
  if is_even { step } else { none }
}
