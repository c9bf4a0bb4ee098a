// Editing a job's rotations together.
import tasks
import server/scenarios { wait }
import ./helpers {
  add_job, add_rotation, appoint, cancel, Crew, departures, edit_body, end_from, expect_error,
  expect_refused_by, ids_in, log_in, move, rhythm, send_edit, shift, split_from, spring, with_crew,
}

with scenarios

test "a job's shift moves every partner, and a split skips one who has no trips left" {
  with_crew(crew => {
    Crew { cora, job, ann, bob } = crew
    _ = crew.send(bob, cancel(4))
    cyd = crew.add_cyd(trips: 1)
    expect send_edit(cora, job, 4, shift(2, "03-01"), note: "Flights").int_at("revision") == 7
    expect departures(cora, ann) == ["01-05", "02-02", "03-04", "04-01", "04-29"]
    expect departures(cora, bob) == ["01-19", "02-16", "03-18"]
    expect cora.get("{cyd}/trips?from=2027-01-01&to=2027-12-31").json_at("trips")
      == `[{"trip":1,"first_day":"2027-04-15","last_day":"2027-04-28"}]`
    expect crew.report()
      == `{"gaps":[{"first_day":"2027-03-02","last_day":"2027-03-03"}],"double_coverage":[],"short_rests":[],"double_booked":[]}`

    for at, rotation in [ann, bob, cyd] {
      listed = cora.get("{rotation}/edits")
      expect listed.int_at("items.0.revision") == 5 + at
      expect listed.json_at("items.0.action") == shift(2, "03-01")
      expect listed.text_at("items.0.author") == "cora"
        and listed.text_at("items.0.note") == "Flights"
    }

    expect crew.send(job, split_from("05-01")).int_at("revision") == 9
    expect cora.get(cyd).int_at("revision") == 7
  })
}

test "one partner's refusal refuses the job's edit" {
  with_crew(crew => {
    Crew { cora, job, ann, bob } = crew
    earlier = shift(-2, "03-15")
    for reply in [crew.send(job, earlier), crew.preview(cora, 2, earlier)] {
      expect_refused_by(reply, bob, "bob", "changes_earlier_day")
    }

    expect departures(cora, ann).has("03-30") and crew.revision() == 2

    _ = crew.send(bob, move(2, "03-03", "03-10"))
    expect_refused_by(crew.send(job, end_from("03-01")), bob, "bob", "trip_after_end")
    _ = crew.send(bob, cancel(2))
    expect crew.send(job, end_from("03-01")).int_at("revision") == 6
    expect crew.send(job, end_from("03-01")).int_at("revision") == 8
    expect_error(crew.send(job, shift(2, "03-01")), 409, "no_trips")
  })
}

test "the oldest rotation comes first, however they're listed" {
  with_crew(crew => {
    Crew { cora, job, ann, bob } = crew
    refused = cora.post("{job}/edits", edit_body(2, shift(-20, "03-01"), rotations: [bob, ann]))
    expect_refused_by(refused, ann, "ann", "changes_earlier_day")

    for (rotation, trip) in [(bob, 5), (ann, 5), (bob, 4)] { _ = crew.send(rotation, cancel(trip)) }
    ended = cora.post("{job}/edits", edit_body(5, end_from("03-01"), rotations: [bob, ann]))
    expect cora.get(ann).int_at("revision") == 6 and cora.get(bob).int_at("revision") == 7
    expect ids_in(ended, "returned") == [3, 4, 5]
    expect ended.json_at("returned") == cora.get("/me/returned").json_at("items")
  })
}

test "a job's late edit collides with each rotation's unseen edits" {
  with_crew(crew => {
    Crew { cora, job, bob, .. } = crew
    _ = crew.send(bob, shift(1, "03-01"))
    for late in [shift(2, "03-01"), rhythm(21, 21, "03-01")] {
      expect_refused_by(send_edit(cora, job, 2, late), bob, "bob", "pattern_edited")
    }

    expect_error(send_edit(cora, job, 2, rhythm(21, 14, "03-01")), 409, "uneven_turns")
    expect crew.revision() == 3
  })
}

test "a rotation that the author hasn't seen refuses, unless it's left out" {
  with_crew(crew => {
    Crew { cora, job, ann, bob } = crew
    (cyd, late) = (crew.add_cyd(), shift(2, "03-01"))
    expect_refused_by(send_edit(cora, job, 2, late), cyd, "cyd", "pattern_edited")
    expect cora.post("{job}/edits", edit_body(2, late, rotations: [ann, bob])).int_at("revision")
      == 5

    // The base needn't be a chosen rotation's.
    expect cora.post("{job}/edits", edit_body(4, late, rotations: [cyd])).int_at("revision") == 6
  })
}

test "a job's edit needs a coordinator, an edit of the pattern, and its own rotations and base" {
  with_crew(crew => {
    Crew { cora, job, ann, .. } = crew
    expect send_edit(log_in("ann"), job, 2, end_from("03-01")).status() == 403
    expect crew.preview(log_in("ann"), 2, end_from("03-01")).status() == 403
    expect send_edit(cora, "/jobs/none", 2, end_from("03-01")).status() == 404
    expect crew.send(job, cancel(1)).status() == 400

    cook = add_rotation(cora, add_job(cora, "Cook"), "ann", "2027-01-05")
    lists: List<List<Text>> = [[], [ann, ann], [ann, cook], ["none"]]
    for rotations in lists {
      expect cora.post("{job}/edits", edit_body(2, end_from("03-01"), rotations: rotations))
          .status()
        == 400
    }

    for base in [-1, 0, 3, 4, Int.max_value()] {
      expect_error(send_edit(cora, job, base, end_from("03-01")), 400, "no_such_revision")
    }

    expect crew.revision() == 2
  })
}

// This tries a crash, a power loss, a full disk and a failed sync at each write.
test "whatever fails, a job's edit is saved for both partners or neither, and a retry edits once" {
  with_crew(crew => {
    Crew { cora, job, ann, bob } = crew
    _ = crew.send(bob, cancel(3))
    keyed = cora.with_header("idempotency-key", "k")
    reply = simulate(() => send_edit(keyed, job, 3, rhythm(21, 21, "03-01")))

    // An edit that got an error may still be on its way to the disk.
    if reply.end is not :status(200) { wait(1m) }
    revisions = [ann, bob].map(rotation => cora.get(rotation).int_at("revision"))
    is_saved = reply.end is :status(200) or revisions != [1, 3]
    if is_saved { expect revisions == [4, 5] }
    expect cora.get("/me/returned").int_at("items.size") == if is_saved { 1 } else { 0 }

    expect send_edit(keyed, job, 3, rhythm(21, 21, "03-01")).int_at("revision") == 5
    expect crew.revision() == 5 and crew.trips(bob)[1] == "03-23 04-12"
  })
}

test "when two coordinators send a job one rhythm, it's made once, and nobody reads it half done" {
  with_crew(crew => {
    clients = [crew.cora, appoint("dev")]
    replies = simulate(only: [], () => tasks.map_index(5, i => {
      if i < 2 {
        return send_edit(clients[i], crew.job, 2, rhythm(21, 21, "03-01"))
      }

      crew.cora.get("{crew.job}/{if i == 2 { "rotations" } else { "report" }}?{spring}")
    }))

    expect replies[..2].map(reply => reply.status()).sorted() == [200, 409]
    expect replies[2].int_at("revision") is 2 | 4
    expect replies[3..].all(report => report.json_at("gaps") == "[]")
    expect crew.revision() == 4
  })
}
