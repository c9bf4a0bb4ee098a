import ./samples { one_trip, span }

fn medics_bookings(duties: [Duty]) -> List<(Text, Span)> {
  double_bookings(duties, "medic", span(0, 100)).map(booking => (booking.other_job, booking.span))
}

test "a double booking goes on from one trip to the next, in either job" {
  trips = [
    one_trip("medic", 0, 10),
    one_trip("medic", 10, 20),
    one_trip("cook", 5, 15),
    one_trip("cook", 12, 30),
  ]
  expect medics_bookings(trips) == [("cook", span(5, 20))]
}

test "two rotations in this job, or in two others, aren't this job's double booking" {
  expect medics_bookings([one_trip("medic", 0, 14), one_trip("medic", 7, 21)]) == []
  expect medics_bookings([
    one_trip("medic", 0, 7),
    one_trip("cook", 7, 21),
    one_trip("diver", 7, 21),
  ]) == []
}

test "double bookings are sorted by their first day within the window, and then by job" {
  trips = [
    one_trip("medic", -9, 14),
    one_trip("diver", -5, 3),
    one_trip("baker", 2, 4),
    one_trip("cook", -2, 9),
  ]
  expect medics_bookings(trips)
    == [("cook", span(0, 9)), ("diver", span(0, 3)), ("baker", span(2, 4))]
}
