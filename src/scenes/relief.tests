// A job's shift with `until_relieved`.
import json
import tasks
import server/scenarios { wait }
import ./helpers {
  add_job, add_rotation, appoint, cancel, Crew, departures, early_march, edit_body, empty_report,
  end_from, expect_error, expect_refused_by, id_of, ids_in, move, restore, rhythm, send_edit, shift,
  sign_up, split_from, spring, stretches, with_crew,
}

with scenarios

const gap_in_march = `{"gaps":[{"first_day":"2027-03-02","last_day":"2027-03-03"}],"double_coverage":[],"short_rests":[],"double_booked":[]}`

test "the outgoing worker stays until relieved, by a move that can be restored" {
  with_crew(crew => {
    Crew { cora, ann, bob, .. } = crew
    expect crew.relieve(shift(2, "03-01")).body == `{"revision":5,"returned":[]}`
    expect crew.trips(bob)[..2] == ["02-16 03-03", "03-18 03-31"]
    expect crew.trips(ann)[0] == "03-04 03-17" and crew.report() == empty_report

    (listed, moved) = (crew.exceptions(bob), move(2, "02-16", "03-03"))
    expect listed.int_at("items.size") == 1
    expect listed.json_at("items.0.made_by")
      == "\{\"revision\":5,\"author\":\"cora\",\"action\":{moved},\"note\":\"weather\"}"
    edits = cora.get("{bob}/edits")
    expect [0, 1].map(i => edits.json_at("items.{i}.action")) == [moved, shift(2, "03-01")]

    _ = crew.send(bob, restore(2))
    expect crew.report() == gap_in_march
  })
}

test "a second delay keeps the outgoing worker aboard for longer" {
  with_crew(crew => {
    expect crew.relieve(shift(2, "03-01")).int_at("revision") == 5
    expect crew.relieve(shift(1, "03-03")).int_at("revision") == 8
    expect crew.trips(crew.bob)[0] == "02-16 03-04" and crew.trips(crew.ann)[0] == "03-05 03-18"
    expect crew.report() == empty_report
  })
}

test "an earlier relief brings the outgoing worker home early" {
  with_crew(crew => {
    _ = crew.relieve(shift(-2, "02-25"))
    expect stretches(crew.cora.get("{crew.bob}/trips?from=2027-02-16&to=2027-03-01"), "trips")
      == ["02-16 02-27"]
    expect crew.trips(crew.ann)[0] == "02-28 03-13" and crew.report() == empty_report
  })
}

test "a stand-in whom the shift skips stays until relieved" {
  with_crew(crew => {
    _ = crew.send(crew.bob, cancel(4))
    cyd = crew.add_cyd(trips: 1)
    expect crew.relieve(shift(2, "04-20")).int_at("revision") == 7
    expect crew.cora.get(cyd).int_at("revision") == 7 and crew.trips(cyd) == ["04-13 04-28"]
    expect departures(crew.cora, crew.ann).last() == "04-29" and crew.report() == empty_report
  })
}

test "a handover is kept when the relief is late" {
  with_crew(crew => {
    job = add_job(crew.cora, "Cook")
    rotations = [("cyd", "2027-01-05"), ("dee", "2027-01-19")].map(((worker, first_day)) => {
      _ = sign_up(worker)
      new = json.object()
        .put("worker", worker)
        .put("first_day", first_day)
        .put("days_at_sea", 15)
        .put("days_at_home", 13)
      "/rotations/{crew.cora.post("{job}/rotations", new.finish()).text_at("id")}"
    })

    sent = edit_body(4, shift(2, "03-01"), note: "weather", until_relieved: true)
    _ = crew.cora.post("{job}/edits", sent)
    expect crew.trips(rotations[1])[0] == "02-16 03-04"
    expect crew.cora.get("{job}/report?{early_march}").body
      == `{"gaps":[],"double_coverage":[{"first_day":"2027-03-04","last_day":"2027-03-04","workers":["cyd","dee"]}],"short_rests":[],"double_booked":[]}`
  })
}

test "there's no move with no outgoing trip, with no days, or unless it's asked for" {
  (action, until_relieved) = each(
    (shift(2, "01-01"), true),
    (Text(`{"type":"shift","from":"2000-01-01","days":2}`), true),
    (shift(0, "03-01"), true),
    (shift(2, "03-01"), false),
  )

  with_crew(crew => {
    Crew { cora, job, ann, bob } = crew
    sent = edit_body(2, action, note: "weather", until_relieved: until_relieved)
    expect cora.post("{job}/edits", sent).int_at("revision") == 4
    expect [ann, bob].all(rotation => crew.exceptions(rotation).int_at("items.size") == 0)
    if not until_relieved { expect crew.report() == gap_in_march }
  })
}

test "only a shift from a date takes until_relieved" {
  with_crew(crew => {
    for action in [split_from("03-01"), shift(2), rhythm(21, 21, "03-01"), end_from("03-01")] {
      expect crew.relieve(action).status() == 400 and crew.preview_relief(action).status() == 400
    }

    expect crew.revision() == 2
  })
}

test "only a job's edit takes until_relieved, and only its chosen rotations have an outgoing trip" {
  with_crew(crew => {
    Crew { cora, job, ann, bob } = crew
    delay = shift(2, "03-01")
    only_ann = edit_body(2, delay, rotations: [ann], until_relieved: true)
    expect_refused_by(cora.post("{job}/edits", only_ann), ann, "ann", "changes_earlier_day")
    expect cora.post("{bob}/edits", edit_body(2, delay, until_relieved: true)).status() == 400

    only_bob = edit_body(2, delay, rotations: [bob], until_relieved: true)
    expect cora.post("{job}/edits", only_bob).int_at("revision") == 4
    march = cora.get("{job}/report?from=2027-03-01&to=2027-03-31")
    expect stretches(march, "gaps") == ["03-16 03-17"]
    expect stretches(march, "double_coverage") == ["03-02 03-03", "03-30 03-31"]
  })
}

test "nobody is kept aboard for more than 365 days" {
  with_crew(crew => {
    for reply in [crew.relieve(shift(352, "03-01")), crew.preview_relief(shift(352, "03-01"))] {
      expect_refused_by(reply, crew.bob, "bob", "trip_length")
    }

    expect crew.revision() == 2
    expect crew.relieve(shift(351, "03-01")).status() == 200
  })
}

test "the outgoing trip's move can't be a rotation's 501st exception" {
  set_time_limit(120s)
  with_crew(crew => {
    Crew { cora, job, bob, .. } = crew
    for base in 2..502 { _ = send_edit(cora, bob, base, cancel(3)) }

    limits = "A rotation can have at most 5,000 revisions, 500 exceptions and 100 parts."
    for (refused, opening) in [
      (crew.send(bob, cancel(3)), Text("")),
      (crew.relieve(shift(2, "03-01")), "rotation {id_of(bob)} of bob: "),
    ] {
      expect_error(refused, 409, "conflict")
      expect refused.text_at("message") == opening + limits
    }

    expect crew.send(job, shift(2, "03-01")).int_at("revision") == 504
  })
}

test "the outgoing trip's move changes no day before the shift's date" {
  with_crew(crew => {
    // Bob would be at sea on February 28 again.
    _ = crew.send(crew.bob, move(2, "02-16", "02-27"))
    expect_refused_by(crew.relieve(shift(2, "03-01")), crew.bob, "bob", "changes_earlier_day")
    expect crew.preview_relief(shift(2, "02-28")).status() == 200
    expect crew.preview_relief(shift(0, "03-01")).status() == 200

    // He would lose February 26.
    expect_refused_by(crew.relieve(shift(-2, "02-27")), crew.bob, "bob", "changes_earlier_day")
    expect crew.preview_relief(shift(-2, "02-26")).status() == 200
    expect crew.revision() == 3
  })
}

test "the outgoing trip's move replaces only an exception that its author has seen" {
  with_crew(crew => {
    (bob, delay, longer) = (crew.bob, shift(2, "03-01"), move(2, "02-15", "03-01"))
    expect send_edit(appoint("dev"), bob, 2, longer).int_at("revision") == 3
    expect_refused_by(crew.relieve(delay, base: 2), bob, "bob", "trip_edited")

    expect send_edit(appoint("eve"), bob, 2, longer).int_at("revision") == 4
    expect_refused_by(crew.relieve(delay, base: 3), bob, "bob", "trip_edited")

    // An unseen exception to another trip is no obstacle.
    _ = crew.send(bob, cancel(3))
    saved = crew.relieve(delay, base: 4)
    expect saved.int_at("revision") == 8 and ids_in(saved, "returned") == [3, 4]
    expect crew.trips(bob)[..2] == ["02-15 03-03", "04-15 04-28"]
  })
}

test "a late shift finds the outgoing trip after an unseen rhythm has renumbered it" {
  with_crew(crew => {
    _ = crew.send(crew.bob, move(4, "04-12", "04-26"))
    _ = crew.send(crew.bob, rhythm(14, 28, "01-01"))
    expect crew.relieve(shift(2, "04-20"), base: 3).int_at("revision") == 7
    expect crew.exceptions(crew.bob).json_at("items.0.made_by.action") == move(3, "04-12", "04-28")
  })
}

test "the shift's refusals come before the move's" {
  with_crew(crew => {
    // Each would also leave Bob's trip with no days, or with too many.
    expect_refused_by(crew.relieve(shift(-14, "03-01")), crew.ann, "ann", "changes_earlier_day")
    _ = crew.send(crew.job, end_from("03-01"))
    expect_error(crew.relieve(shift(352, "03-01")), 409, "no_trips")
  })
}

test "the outgoing trip keeps a day, and ends within the calendar" {
  with_crew(crew => {
    Crew { cora, job, bob, .. } = crew
    _ = crew.send(job, end_from("03-01"))
    _ = add_rotation(cora, job, "ann", "2199-12-20", trips: 1)
    expect_refused_by(crew.relieve(shift(-14, "02-17")), bob, "bob", "trip_length")
    expect crew.preview_relief(shift(-13, "02-17")).status() == 200

    // This trip's last day is December 29.
    last = add_rotation(cora, job, "bob", "2199-12-16", trips: 1)
    delay = `{"type":"shift","from":"2199-12-17","days":3}`
    expect_refused_by(crew.relieve(delay), last, "bob", "trip_length")
    expect crew.relieve(delay.replace(":3", ":2")).status() == 200
  })
}

test "whatever fails, a shift and its move are saved together or not at all, and a retry edits once" {
  with_crew(crew => {
    keyed = crew.cora.with_header("idempotency-key", "k")
    reply = simulate(() => crew.relieve(shift(2, "03-01"), base: 2, sender: keyed))

    // An edit that got an error may still be on its way to the disk.
    if reply.end is not :status(200) { wait(1m) }
    revisions = [crew.ann, crew.bob].map(rotation => crew.cora.get(rotation).int_at("revision"))
    if reply.end is :status(200) or revisions != [1, 2] { expect revisions == [3, 5] }
    expect crew.report() == empty_report

    expect crew.relieve(shift(2, "03-01"), base: 2, sender: keyed).int_at("revision") == 5
    expect crew.revision() == 5 and crew.trips(crew.bob)[0] == "02-16 03-03"
  })
}

test "of edits that race for the outgoing trip, one is made, and nobody reads a gap" {
  with_crew(crew => {
    (dev, eve) = (appoint("dev"), appoint("eve"))
    replies = simulate(only: [], () => tasks.map_index(5, i => match i {
      0 => crew.relieve(shift(2, "03-01"), base: 2)
      1 => crew.relieve(shift(3, "03-01"), base: 2, sender: dev)
      2 => send_edit(eve, crew.bob, 2, move(2, "02-16", "03-05"))
      else => crew.cora.get("{crew.job}/report?{spring}")
    }))

    expect replies[..3].map(reply => reply.status()).sorted() == [200, 409, 409]
    for at, last_day in ["03-03", "03-04", "03-05"] {
      if replies[at].status() == 200 { expect crew.trips(crew.bob)[0] == "02-16 {last_day}" }
    }

    expect replies[3..].all(report => report.json_at("gaps") == "[]")
  })
}
