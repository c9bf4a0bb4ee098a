import ./samples { day, rhythm, turn }

fn fortnights_from(first_days: [Int]) -> List<Pattern> {
  first_days.map(first_day => Pattern(day(first_day), rhythm(14, 14)))
}

test "partners go by their first trip that's reached, and the older wins a tie" {
  expect changes_for(fortnights_from([0, 14, -14]), day(1), :rhythm(rhythm(14, 28)))
    == [turn(14, 28, 42), turn(14, 28, 14), turn(14, 28, 28)]
}

test "a pattern that's over takes no turn" {
  (over, wanted) = (Pattern(day(0), rhythm(14, 14), trips: 1), Change.rhythm(rhythm(21, 21)))
  expect changes_for([over] + fortnights_from([0, 14]), day(1), wanted)
    == [wanted, turn(21, 21, 35), turn(21, 21, 14)]
  expect changes_for([over], day(1), wanted) == [wanted]
}

test "a trip lasts one whole step, or up to two days more" {
  pair = fortnights_from([0, 14])
  expect changes_for(pair, day(0), :rhythm(rhythm(23, 19)))[1] == turn(23, 19, 21)
  for uneven in [rhythm(24, 18), rhythm(20, 22), rhythm(22, 21)] {
    expect changes_for(pair, day(0), :rhythm(uneven)) fails :uneven_turns
  }
}

test "nobody takes turns alone" (wanted: Rhythm) {
  expect changes_for(fortnights_from([0]), day(0), :rhythm(wanted)) fails :uneven_turns
}
