import ../samples { day, medic, span }
import ../schedule { Override }

fn outgoing(at: Size, number: TripNumber, start: Int, end: Int) -> Outgoing {
  Outgoing { at, trip: Trip { number, span: span(start, end) } }
}

test "the outgoing trip leaves before the date, and not on it" {
  pair = [medic("ann", 0), medic("bo", 14)]
  expect outgoing_among(pair, day(0)) is none and outgoing_among([], day(0)) is none
  expect outgoing_among(pair, day(28)) == outgoing(1, 1, 14, 28)
  expect outgoing_among(pair, day(29)) == outgoing(0, 2, 28, 42)
}

test "the outgoing trip goes by the dates that workers see" {
  expect outgoing_among([medic("ann", 0), medic("bo", 14, [(1, :canceled)])], day(27))
    == outgoing(0, 1, 0, 14)
  expect outgoing_among([medic("ann", 0), medic("bo", 14, [(1, :moved(span(27, 40)))])], day(27))
    == outgoing(0, 1, 0, 14)

  // It's the last to come home, and not the last to leave.
  expect outgoing_among([medic("ann", 0, [(5, :moved(span(-3, 29)))]), medic("bo", 14)], day(27))
    == outgoing(0, 5, -3, 29)
}

test "a tie for the outgoing trip goes to the oldest rotation, and then the lowest trip" {
  expect outgoing_among([medic("ann", -28), medic("bo", 0)], day(5)) == outgoing(0, 2, 0, 14)

  start = each(20, 30)
  moved = Override.moved(span(start, 42))
  expect outgoing_among([medic("ann", 0, [(1, moved)])], day(35)) == outgoing(0, 1, start, 42)
  expect outgoing_among([medic("ann", 0, [(3, moved)])], day(35)) == outgoing(0, 2, 28, 42)
}
