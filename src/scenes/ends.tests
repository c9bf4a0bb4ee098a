// Ending a rotation or a job, and what later edits may do to that end.
import server/scenarios
import ./helpers {
  add_job, add_rotation, appoint, cancel, Crew, departures, end_from, expect_error,
  expect_refused_by, ids_in, log_in, move, restore, rhythm, send_edit, shift, sign_up, with_crew,
  with_rotation, with_server,
}

with scenarios

test "an end is refused while a trip that it keeps is moved to after its date" {
  with_rotation((cora, rotation) => {
    dev = appoint("dev")
    _ = send_edit(cora, rotation, 1, move(2, "02-05", "02-18"))
    for base in [1, 2] {
      refused = send_edit(dev, rotation, base, end_from("02-01"))
      expect_error(refused, 409, "trip_after_end")
      expect refused.text_at("message").contains("trip 2 ")
    }

    expect send_edit(dev, rotation, 2, cancel(2)).int_at("revision") == 3
    expect send_edit(dev, rotation, 3, end_from("02-01")).status() == 200
    expect departures(dev, rotation) == ["01-01"]
  })
}

test "an end names a trip that's moved to after its date, even if it has none to drop" {
  with_server(() => {
    (cora, dev, _) = (appoint("cora"), appoint("dev"), sign_up("ann"))
    rotation = add_rotation(cora, add_job(cora, "Medic"), "ann", "2027-01-01", trips: 2)
    _ = send_edit(cora, rotation, 1, move(2, "02-05", "02-18"))
    refused = send_edit(dev, rotation, 2, end_from("02-01"))
    expect_error(refused, 409, "trip_after_end")
    expect refused.text_at("message").contains("trip 2 ")

    _ = send_edit(cora, rotation, 2, restore(2))
    expect send_edit(dev, rotation, 3, end_from("02-01")).int_at("revision") == 4
  })
}

test "an end keeps a moved trip that leaves before its date, and returns one that it drops" {
  with_rotation((cora, rotation) => {
    _ = send_edit(cora, rotation, 1, move(2, "01-31", "02-13"))
    _ = send_edit(cora, rotation, 2, move(3, "03-01", "03-14"))
    expect send_edit(appoint("dev"), rotation, 3, end_from("02-01")).status() == 200
    expect departures(cora, rotation) == ["01-01", "01-31"]
    expect ids_in(cora.get("/me/returned"), "items") == [3]
  })
}

test "correcting a mistyped rhythm gives an ended pattern its own trips back" {
  mistyped = each(rhythm(140, 14), rhythm(14, 140))
  with_rotation((cora, rotation) => {
    _ = send_edit(cora, rotation, 1, end_from("03-01"))
    _ = send_edit(cora, rotation, 2, mistyped)
    _ = send_edit(cora, rotation, 3, rhythm(14, 14))
    expect departures(cora, rotation) == ["01-01", "01-29", "02-26"]
  })
}

test "the earlier of two ends holds through a new rhythm, even if it dropped no trip" {
  (dates, is_whole_job) = (each(["03-30", "03-10"], ["03-10", "03-30"]), each(true, false))
  with_crew(crew => {
    target = if is_whole_job { crew.job } else { crew.ann }
    revisions = dates.map(from => crew.send(target, end_from(from)).int_at("revision"))
    expect crew.send(target, rhythm(7, 7, "02-01")).status() == 200
    expect crew.trips(crew.ann).last() == "03-02 03-08"
    if is_whole_job { expect crew.trips(crew.bob).last() == "03-09 03-15" }
    expect revisions == if is_whole_job { [4, 6] } else { [3, 4] }
  })
}

test "a rotation with no trips left takes a job's end, and is skipped by its other edits" {
  with_crew(crew => {
    Crew { cora, job, ann, bob } = crew
    _ = crew.send(ann, end_from("01-01"))
    expect cora.get(ann).json_at("pattern") == "[]"

    expect crew.send(job, end_from("03-01")).int_at("revision") == 5
    expect crew.send(job, shift(2, "02-01")).int_at("revision") == 6
    expect crew.trips(bob) == ["02-18 03-03"]
    expect_error(crew.send(job, rhythm(7, 7, "02-01")), 409, "uneven_turns")
    expect log_in("ann").get("/me/changes?since=3&from=2027-01-01&to=2027-12-31").body
      == `{"revision":4,"items":[]}`
  })
}

test "a late end or shift is refused if an unseen rhythm took its trip to before its date" {
  with_rotation((cora, rotation) => {
    dev = appoint("dev")
    _ = send_edit(cora, rotation, 1, rhythm(14, 13))
    for late in [end_from("02-26"), shift(2, "02-26")] {
      expect_error(send_edit(dev, rotation, 1, late), 409, "pattern_edited")
    }

    expect send_edit(dev, rotation, 1, shift(2)).int_at("revision") == 3
    expect departures(dev, rotation)[..3] == ["01-03", "01-30", "02-26"]
  })
}

test "a late end is accepted if an unseen rhythm left the trips before its date alone" {
  with_rotation((cora, rotation) => {
    longer = rhythm(21, 21, "02-26")
    _ = send_edit(cora, rotation, 1, longer)
    end = end_from("02-26")
    expect send_edit(appoint("dev"), rotation, 1, end).status() == 200
    expect cora.get("{rotation}/trips?from=2027-01-20&to=2027-12-31").json_at("trips")
      == `[{"trip":2,"first_day":"2027-01-29","last_day":"2027-02-11"}]`
  })
}

test "a new rhythm starts no trip after an end that its author hadn't seen" {
  with_rotation((cora, rotation) => {
    _ = send_edit(cora, rotation, 1, end_from("02-01"))
    longer = rhythm(21, 14)
    expect send_edit(appoint("dev"), rotation, 1, longer).status() == 200
    expect departures(cora, rotation) == ["01-01"]
  })
}

test "only someone who has seen an end moves a trip past it" {
  with_rotation((cora, rotation) => {
    _ = send_edit(appoint("dev"), rotation, 1, end_from("02-01"))
    expect_error(send_edit(cora, rotation, 1, move(2, "02-01", "02-14")), 409, "pattern_edited")

    dropped = send_edit(cora, rotation, 1, move(3, "03-01", "03-14"))
    expect dropped.int_at("revision") == 3 and dropped.int_at("returned.0.id") == 3

    expect send_edit(cora, rotation, 3, move(2, "02-01", "02-14")).status() == 200
    expect departures(cora, rotation) == ["01-01", "02-01"]

    // Asking for what's already there doesn't make up for not having seen the end.
    expect_error(send_edit(cora, rotation, 1, move(2, "02-01", "02-14")), 409, "pattern_edited")
  })
}

test "a job's late shift doesn't get past an end that dropped none of a partner's trips" {
  with_crew(crew => {
    for from in ["03-30", "03-10"] { _ = crew.send(crew.job, end_from(from)) }
    late = send_edit(appoint("dev"), crew.job, 4, shift(10, "02-10"))
    expect_refused_by(late, crew.ann, "ann", "pattern_edited")
  })
}

test "a stand-in's late move or shift doesn't get past an end that came after her last trip" {
  late = each(move(1, "05-03", "05-16"), shift(20))
  with_crew(crew => {
    _ = crew.send(crew.bob, cancel(4))
    cyd = crew.add_cyd(trips: 1)
    ended = crew.send(crew.job, end_from("05-01"))
    expect_error(send_edit(appoint("dev"), cyd, 4, late), 409, "pattern_edited")
    expect ended.int_at("revision") == 7
  })
}

test "a shift moves a job's end only if its author has seen that end" {
  (base, bobs_last) = each((2, "03-19 03-25"), (4, "04-02 04-08"))
  with_crew(crew => {
    _ = crew.send(crew.job, end_from("03-30"))
    expect send_edit(appoint("dev"), crew.job, base, shift(10, "03-01")).status() == 200
    _ = crew.send(crew.job, rhythm(7, 7, "03-01"))
    expect crew.trips(crew.ann).last() == "03-26 04-01"
    expect crew.trips(crew.bob).last() == bobs_last
  })
}

test "a late shift backward leaves an unseen end where it is" {
  with_crew(crew => {
    _ = crew.send(crew.ann, end_from("03-30"))
    expect send_edit(appoint("dev"), crew.ann, 1, shift(-10, "02-18")).status() == 200
    _ = crew.send(crew.ann, rhythm(7, 7, "02-18"))
    expect crew.trips(crew.ann).last() == "03-20 03-26"
  })
}

test "a late shift moves an earlier end no further than an unseen one" {
  with_crew(crew => {
    _ = crew.send(crew.bob, cancel(4))
    cyd = crew.add_cyd(trips: 1)
    _ = crew.send(crew.job, end_from("05-01"))
    _ = send_edit(appoint("dev"), cyd, 4, shift(10))
    expect crew.trips(cyd) == ["04-23 05-06"]
    _ = crew.send(cyd, rhythm(2, 2))
    expect crew.trips(cyd) == ["04-23 04-24", "04-27 04-28"]
  })
}

test "an outgoing trip that starts after an unseen end isn't moved" {
  with_crew(crew => {
    _ = crew.send(crew.bob, end_from("02-17"))
    _ = crew.send(crew.bob, shift(1, "02-01"))
    expect_refused_by(crew.relieve(shift(2, "03-01"), base: 2), crew.bob, "bob", "pattern_edited")
    expect crew.relieve(shift(2, "03-01"), base: 3).int_at("revision") == 6
  })
}
