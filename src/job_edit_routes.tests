// These tests run the real server. Their dates are in 2027.
import json
import tasks
import server/scenarios { TestClient, wait }
import ./scenes/helpers {
  add_job, add_rotation, appoint, cancel, Crew, departures, early_march, edit_body, empty_report,
  end_from, expect_error, expect_refused_by, id_of, ids_in, log_in, move, restore, rhythm,
  send_edit, shift, sign_up, split_from, spring, stretches, with_crew,
}

with scenarios

test "a job's shift moves every partner, and a split skips one who has no trips left" {
  with_crew(crew => {
    Crew { cora, job, ann, bob } = crew
    _ = crew.send(bob, cancel(4))
    cyd = crew.add_cyd(trips: 1)
    expect send_edit(cora, job, 4, shift(2, "03-01"), note: "Flights").int_at("revision") == 7
    expect departures(cora, ann) == ["01-05", "02-02", "03-04", "04-01", "04-29"]
    expect departures(cora, bob) == ["01-19", "02-16", "03-18"]
    expect cora.get("{cyd}/trips?from=2027-01-01&to=2027-12-31").json_at("trips")
      == `[{"trip":1,"first_day":"2027-04-15","last_day":"2027-04-28"}]`
    expect crew.report()
      == `{"gaps":[{"first_day":"2027-03-02","last_day":"2027-03-03"}],"double_coverage":[],"short_rests":[],"double_booked":[]}`

    for at, rotation in [ann, bob, cyd] {
      listed = cora.get("{rotation}/edits")
      expect listed.int_at("items.0.revision") == 5 + at
      expect listed.json_at("items.0.action") == shift(2, "03-01")
      expect listed.text_at("items.0.author") == "cora"
        and listed.text_at("items.0.note") == "Flights"
    }

    expect crew.send(job, split_from("05-01")).int_at("revision") == 9
    expect cora.get(cyd).int_at("revision") == 7
  })
}

test "one partner's refusal refuses the job's edit" {
  with_crew(crew => {
    Crew { cora, job, ann, bob } = crew
    earlier = shift(-2, "03-15")
    for reply in [crew.send(job, earlier), crew.preview(cora, 2, earlier)] {
      expect_refused_by(reply, bob, "bob", "changes_earlier_day")
    }

    expect departures(cora, ann).has("03-30") and crew.revision() == 2

    _ = crew.send(bob, move(2, "03-03", "03-10"))
    expect_refused_by(crew.send(job, end_from("03-01")), bob, "bob", "trip_after_end")
    _ = crew.send(bob, cancel(2))
    expect crew.send(job, end_from("03-01")).int_at("revision") == 6
    expect crew.send(job, end_from("03-01")).int_at("revision") == 8
    expect_error(crew.send(job, shift(2, "03-01")), 409, "no_trips")
  })
}

test "the oldest rotation comes first, however they're listed" {
  with_crew(crew => {
    Crew { cora, job, ann, bob } = crew
    refused = cora.post("{job}/edits", edit_body(2, shift(-20, "03-01"), rotations: [bob, ann]))
    expect_refused_by(refused, ann, "ann", "changes_earlier_day")

    for (rotation, trip) in [(bob, 5), (ann, 5), (bob, 4)] { _ = crew.send(rotation, cancel(trip)) }
    ended = cora.post("{job}/edits", edit_body(5, end_from("03-01"), rotations: [bob, ann]))
    expect cora.get(ann).int_at("revision") == 6 and cora.get(bob).int_at("revision") == 7
    expect ids_in(ended, "returned") == [3, 4, 5]
    expect ended.json_at("returned") == cora.get("/me/returned").json_at("items")
  })
}

test "a job's late edit collides with each rotation's unseen edits" {
  with_crew(crew => {
    Crew { cora, job, bob, .. } = crew
    _ = crew.send(bob, shift(1, "03-01"))
    for late in [shift(2, "03-01"), rhythm(21, 21, "03-01")] {
      expect_refused_by(send_edit(cora, job, 2, late), bob, "bob", "pattern_edited")
    }

    expect_error(send_edit(cora, job, 2, rhythm(21, 14, "03-01")), 409, "uneven_turns")
    expect crew.revision() == 3
  })
}

test "a rotation that the author hasn't seen refuses, unless it's left out" {
  with_crew(crew => {
    Crew { cora, job, ann, bob } = crew
    (cyd, late) = (crew.add_cyd(), shift(2, "03-01"))
    expect_refused_by(send_edit(cora, job, 2, late), cyd, "cyd", "pattern_edited")
    expect cora.post("{job}/edits", edit_body(2, late, rotations: [ann, bob])).int_at("revision")
      == 5

    // The base needn't be a chosen rotation's.
    expect cora.post("{job}/edits", edit_body(4, late, rotations: [cyd])).int_at("revision") == 6
  })
}

test "a job's edit needs a coordinator, an edit of the pattern, and its own rotations and base" {
  with_crew(crew => {
    Crew { cora, job, ann, .. } = crew
    expect send_edit(log_in("ann"), job, 2, end_from("03-01")).status() == 403
    expect crew.preview(log_in("ann"), 2, end_from("03-01")).status() == 403
    expect send_edit(cora, "/jobs/none", 2, end_from("03-01")).status() == 404
    expect crew.send(job, cancel(1)).status() == 400

    cook = add_rotation(cora, add_job(cora, "Cook"), "ann", "2027-01-05")
    lists: List<List<Text>> = [[], [ann, ann], [ann, cook], ["none"]]
    for rotations in lists {
      expect cora.post("{job}/edits", edit_body(2, end_from("03-01"), rotations: rotations))
          .status()
        == 400
    }

    for base in [-1, 0, 3, 4, Int.max_value()] {
      expect_error(send_edit(cora, job, base, end_from("03-01")), 400, "no_such_revision")
    }

    expect crew.revision() == 2
  })
}

test "a job's rhythm makes partners take turns, and a late cancel finds its trip" {
  with_crew(crew => {
    Crew { cora, job, ann, bob } = crew
    expect crew.send(job, rhythm(21, 21, "03-01")).int_at("revision") == 4
    expect crew.trips(ann) == ["03-02 03-22", "04-13 05-03", "05-25 06-14"]
    expect crew.trips(bob) == ["02-16 03-01", "03-23 04-12", "05-04 05-24"]
    expect crew.report() == empty_report
    expect cora.get("{bob}/edits").json_at("items.0.action") == rhythm(21, 21, "03-01")

    expect send_edit(cora, bob, 2, cancel(5)).int_at("returned.size") == 0
    expect crew.trips(bob) == ["02-16 03-01", "03-23 04-12"]
  })
}

test "the partner who was next to leave takes the first turn" {
  with_crew(crew => {
    _ = crew.send(crew.job, rhythm(21, 21, "03-10"))
    expect crew.trips(crew.ann)[..2] == ["03-02 03-15", "04-06 04-26"]
    expect crew.trips(crew.bob)[1] == "03-16 04-05"
  })
}

test "turns may overlap for a handover" {
  with_crew(crew => {
    _ = crew.send(crew.job, rhythm(22, 20, "03-01"))
    expect crew.trips(crew.ann)[0] == "03-02 03-23" and crew.trips(crew.bob)[1] == "03-23 04-13"
  })
}

test "restating a job's rhythm puts its partners back in step" {
  with_crew(crew => {
    Crew { cora, job, ann, bob } = crew
    years = [ann, bob].map(rotation => "{rotation}/trips?from=2027-01-01&to=2028-12-31")
    at_first = years.map(path => cora.get(path).json_at("trips"))
    _ = crew.send(bob, shift(3, "03-01"))
    _ = crew.send(ann, shift(1, "04-20"))
    expect crew.send(job, rhythm(14, 14, "03-01")).int_at("revision") == 6
    expect years.map(path => cora.get(path).json_at("trips")) == at_first
  })
}

test "a job's rhythm has to divide evenly among its partners" {
  with_crew(crew => {
    Crew { cora, job, ann, bob } = crew
    for uneven in [rhythm(21, 14, "03-01"), rhythm(14, 28, "03-01")] {
      expect_error(crew.send(job, uneven), 409, "uneven_turns")
    }

    cyd = crew.add_cyd()
    expect_error(crew.send(job, rhythm(21, 21, "03-01")), 409, "uneven_turns")
    expect cora.post("{job}/preview?{spring}", edit_body(3, rhythm(21, 21, "03-01"), rotations: [
      ann,
      bob,
    ])).status() == 200
    expect crew.send(job, rhythm(14, 28, "03-01")).int_at("revision") == 6
    expect crew.trips(ann)[..2] == ["03-02 03-15", "04-13 04-26"]
    expect crew.trips(bob)[1] == "03-16 03-29" and crew.trips(cyd)[0] == "03-30 04-12"
  })
}

test "a preview saves nothing, and shows what the edit then does" {
  with_crew(crew => {
    Crew { cora, job, ann, bob } = crew
    for trip in [3, 5] { _ = crew.send(bob, cancel(trip)) }

    // The preview mustn't use up the edit's key.
    dev = appoint("dev").with_header("idempotency-key", "k")
    shown = crew.preview(dev, 2, rhythm(21, 21, "03-01"))
    expect shown.int_at("returned.size") == 1
    expect shown.json_at("returned.0.made_by.action") == cancel(3)
    expect shown.json_at("report")
      == `{"gaps":[{"first_day":"2027-05-04","last_day":"2027-05-24"}],"double_coverage":[],"short_rests":[],"double_booked":[]}`
    expect stretches(shown, "changes.0.added") == ["03-16 03-22", "04-13 04-26"]
    expect stretches(shown, "changes.0.removed") == ["03-30 04-12", "05-04 05-10"]
    expect stretches(shown, "changes.1.added") == ["03-23 04-12"]
    expect stretches(shown, "changes.1.removed") == ["04-13 04-26"]
    expect crew.revision() == 4 and cora.get("/me/returned").int_at("items.size") == 0

    saved = send_edit(dev, job, 2, rhythm(21, 21, "03-01"))
    expect saved.int_at("revision") == 6 and saved.json_at("returned") == shown.json_at("returned")
    expect cora.get("/me/returned").json_at("items") == shown.json_at("returned")
    expect cora.get("{job}/report?{spring}").body == shown.json_at("report")
    for at, (worker, rotation, since) in [("ann", ann, 1), ("bob", bob, 4)] {
      expect shown.text_at("changes.{at}.worker") == worker
      expect shown.text_at("changes.{at}.rotation") == id_of(rotation)
      own = log_in(worker).get("/me/changes?{spring}&since={since}")
      for list in ["added", "removed"] {
        expect own.json_at("items.0.{list}") == shown.json_at("changes.{at}.{list}")
      }
    }
  })
}

test "a preview takes a report's dates, and lists only the rotations that change within them" {
  with_crew(crew => {
    Crew { cora, job, ann, bob } = crew
    shown = crew.preview(cora, 2, shift(1, "05-20"))
    expect shown.int_at("changes.size") == 1 and shown.text_at("changes.0.worker") == "ann"

    for dates in ["", "from=2027-01-02&to=2027-01-01", "from=2027-01-01&to=2029-01-01"] {
      expect cora.post("{job}/preview?{dates}", edit_body(2, end_from("03-01"), rotations: [
        ann,
        bob,
      ])).status() == 400
    }
  })
}

// This tries a crash, a power loss, a full disk and a failed sync at each write.
test "whatever fails, a job's edit is saved for both partners or neither, and a retry edits once" {
  with_crew(crew => {
    Crew { cora, job, ann, bob } = crew
    _ = crew.send(bob, cancel(3))
    keyed = cora.with_header("idempotency-key", "k")
    reply = simulate(() => send_edit(keyed, job, 3, rhythm(21, 21, "03-01")))

    // An edit that got an error may still be on its way to the disk.
    if reply.end is not :status(200) { wait(1m) }
    revisions = [ann, bob].map(rotation => cora.get(rotation).int_at("revision"))
    is_saved = reply.end is :status(200) or revisions != [1, 3]
    if is_saved { expect revisions == [4, 5] }
    expect cora.get("/me/returned").int_at("items.size") == if is_saved { 1 } else { 0 }

    expect send_edit(keyed, job, 3, rhythm(21, 21, "03-01")).int_at("revision") == 5
    expect crew.revision() == 5 and crew.trips(bob)[1] == "03-23 04-12"
  })
}

test "when two coordinators send a job one rhythm, it's made once, and nobody reads it half done" {
  with_crew(crew => {
    clients = [crew.cora, appoint("dev")]
    replies = simulate(only: [], () => tasks.map_index(5, i => {
      if i < 2 {
        return send_edit(clients[i], crew.job, 2, rhythm(21, 21, "03-01"))
      }

      crew.cora.get("{crew.job}/{if i == 2 { "rotations" } else { "report" }}?{spring}")
    }))

    expect replies[..2].map(reply => reply.status()).sorted() == [200, 409]
    expect replies[2].int_at("revision") is 2 | 4
    expect replies[3..].all(report => report.json_at("gaps") == "[]")
    expect crew.revision() == 4
  })
}

// There are few of each, so that edits often meet.
type Target = job | ann | bob
type DayOfMonth = Int where 1 <= it <= 31
type Days = Int where -5 <= it <= 16
type Step = Int where 3 <= it <= 30
type Few = Int where 0 <= it <= 3
data Move = cancel(Few) | shift(DayOfMonth, Days) | rhythm(DayOfMonth, Step, Few) | end(DayOfMonth)

fn action_for(move: Move) -> Text {
  match move {
    :cancel(trip) => cancel(trip + 2)
    :shift(from, days) => shift(days, "03-{from.zero_pad(2)}")
    :rhythm(from, step, handover) =>
      rhythm(step + handover, step - handover, "03-{from.zero_pad(2)}")
    :end(from) => end_from("05-{from.zero_pad(2)}")
  }
}

test "after any edits, a preview changes nothing and agrees with its edit" (
  moves: [(Target, Move, Few); 6],
  until_relieved: Bool,
) {
  set_time_limit(5m)
  with_crew(crew => {
    Crew { cora, job, ann, bob } = crew
    workers = ["ann", "bob"].map(name => log_in(name))

    // Ann's other job adds short rests and double bookings to the report.
    _ = add_rotation(cora, add_job(cora, "Cook"), "ann", "2027-03-25", trips: 2)
    for (target, move, lag) in moves {
      action = action_for(move)
      if target != :job {
        _ = crew.send(if target == :ann { ann } else { bob }, action)
      } else {
        is_relieved = until_relieved and move is :shift(_, _)
        sent =
          edit_body(crew.revision() - lag, action, note: "weather", until_relieved: is_relieved)
        expect_preview_agrees(crew, workers, sent)
      }
    }

    for (action, is_relieved) in [(rhythm(21, 21, "03-01"), false), (shift(2, "04-01"), true)] {
      sent = edit_body(crew.revision(), action, note: "weather", until_relieved: is_relieved)
      expect_preview_agrees(crew, workers, sent)
    }
  })
}

fn expect_preview_agrees(crew: Crew, workers: [TestClient], sent: Str) {
  before = crew.revision()
  seen = workers.map(worker => worker.get("/me/trips?{spring}").int_at("revision"))
  shown = crew.cora.post("{crew.job}/preview?{spring}", sent)
  expect crew.revision() == before

  saved = crew.cora.post("{crew.job}/edits", sent)
  expect saved.status() == shown.status()
  if saved.status() != 200 {
    expect saved.body == shown.body and crew.revision() == before
    return
  }

  expect saved.json_at("returned") == shown.json_at("returned")
  expect crew.cora.get("{crew.job}/report?{spring}").body == shown.json_at("report")
  var listed = 0
  for at, worker in workers {
    own = worker.get("/me/changes?{spring}&since={seen[at]}")
    if own.int_at("items.size") == 0 { continue }
    for field in ["rotation", "added", "removed"] {
      expect own.json_at("items.0.{field}") == shown.json_at("changes.{listed}.{field}")
    }

    listed += 1
  }

  expect shown.int_at("changes.size") == listed
}

// The rest are about `until_relieved`.

const gap_in_march = `{"gaps":[{"first_day":"2027-03-02","last_day":"2027-03-03"}],"double_coverage":[],"short_rests":[],"double_booked":[]}`

test "the outgoing worker stays until relieved, by a move that can be restored" {
  with_crew(crew => {
    Crew { cora, ann, bob, .. } = crew
    expect crew.relieve(shift(2, "03-01")).body == `{"revision":5,"returned":[]}`
    expect crew.trips(bob)[..2] == ["02-16 03-03", "03-18 03-31"]
    expect crew.trips(ann)[0] == "03-04 03-17" and crew.report() == empty_report

    (listed, moved) = (crew.exceptions(bob), move(2, "02-16", "03-03"))
    expect listed.int_at("items.size") == 1
    expect listed.json_at("items.0.made_by")
      == "\{\"revision\":5,\"author\":\"cora\",\"action\":{moved},\"note\":\"weather\"}"
    edits = cora.get("{bob}/edits")
    expect [0, 1].map(i => edits.json_at("items.{i}.action")) == [moved, shift(2, "03-01")]

    _ = crew.send(bob, restore(2))
    expect crew.report() == gap_in_march
  })
}

test "a preview shows both the shift and its move" {
  with_crew(crew => {
    shown = crew.preview_relief(shift(2, "03-01"))
    expect shown.json_at("report") == empty_report and shown.int_at("changes.size") == 2
    expect [0, 1].map(i => shown.text_at("changes.{i}.worker")) == ["ann", "bob"]
    expect [0, 1].map(i => stretches(shown, "changes.{i}.removed")) == [["03-02 03-03"], []]
    expect [0, 1].map(i => stretches(shown, "changes.{i}.added")) == [[], ["03-02 03-03"]]
    expect crew.revision() == 2
  })
}

test "a second delay keeps the outgoing worker aboard for longer" {
  with_crew(crew => {
    expect crew.relieve(shift(2, "03-01")).int_at("revision") == 5
    expect crew.relieve(shift(1, "03-03")).int_at("revision") == 8
    expect crew.trips(crew.bob)[0] == "02-16 03-04" and crew.trips(crew.ann)[0] == "03-05 03-18"
    expect crew.report() == empty_report
  })
}

test "an earlier relief brings the outgoing worker home early" {
  with_crew(crew => {
    _ = crew.relieve(shift(-2, "02-25"))
    expect stretches(crew.cora.get("{crew.bob}/trips?from=2027-02-16&to=2027-03-01"), "trips")
      == ["02-16 02-27"]
    expect crew.trips(crew.ann)[0] == "02-28 03-13" and crew.report() == empty_report
  })
}

test "a stand-in whom the shift skips stays until relieved" {
  with_crew(crew => {
    _ = crew.send(crew.bob, cancel(4))
    cyd = crew.add_cyd(trips: 1)
    expect crew.relieve(shift(2, "04-20")).int_at("revision") == 7
    expect crew.cora.get(cyd).int_at("revision") == 7 and crew.trips(cyd) == ["04-13 04-28"]
    expect departures(crew.cora, crew.ann).last() == "04-29" and crew.report() == empty_report
  })
}

test "a handover is kept when the relief is late" {
  with_crew(crew => {
    job = add_job(crew.cora, "Cook")
    rotations = [("cyd", "2027-01-05"), ("dee", "2027-01-19")].map(((worker, first_day)) => {
      _ = sign_up(worker)
      new = json.object()
        .put("worker", worker)
        .put("first_day", first_day)
        .put("days_at_sea", 15)
        .put("days_at_home", 13)
      "/rotations/{crew.cora.post("{job}/rotations", new.finish()).text_at("id")}"
    })

    sent = edit_body(4, shift(2, "03-01"), note: "weather", until_relieved: true)
    _ = crew.cora.post("{job}/edits", sent)
    expect crew.trips(rotations[1])[0] == "02-16 03-04"
    expect crew.cora.get("{job}/report?{early_march}").body
      == `{"gaps":[],"double_coverage":[{"first_day":"2027-03-04","last_day":"2027-03-04","workers":["cyd","dee"]}],"short_rests":[],"double_booked":[]}`
  })
}

test "there's no move with no outgoing trip, with no days, or unless it's asked for" {
  (action, until_relieved) = each(
    (shift(2, "01-01"), true),
    (Text(`{"type":"shift","from":"2000-01-01","days":2}`), true),
    (shift(0, "03-01"), true),
    (shift(2, "03-01"), false),
  )

  with_crew(crew => {
    Crew { cora, job, ann, bob } = crew
    sent = edit_body(2, action, note: "weather", until_relieved: until_relieved)
    expect cora.post("{job}/edits", sent).int_at("revision") == 4
    expect [ann, bob].all(rotation => crew.exceptions(rotation).int_at("items.size") == 0)
    if not until_relieved { expect crew.report() == gap_in_march }
  })
}

test "only a shift from a date takes until_relieved" {
  with_crew(crew => {
    for action in [split_from("03-01"), shift(2), rhythm(21, 21, "03-01"), end_from("03-01")] {
      expect crew.relieve(action).status() == 400 and crew.preview_relief(action).status() == 400
    }

    expect crew.revision() == 2
  })
}

test "nobody is kept aboard for more than 365 days" {
  with_crew(crew => {
    for reply in [crew.relieve(shift(352, "03-01")), crew.preview_relief(shift(352, "03-01"))] {
      expect_refused_by(reply, crew.bob, "bob", "trip_length")
    }

    expect crew.revision() == 2
    expect crew.relieve(shift(351, "03-01")).status() == 200
  })
}

test "the outgoing trip's move changes no day before the shift's date" {
  with_crew(crew => {
    // Bob would be at sea on February 28 again.
    _ = crew.send(crew.bob, move(2, "02-16", "02-27"))
    expect_refused_by(crew.relieve(shift(2, "03-01")), crew.bob, "bob", "changes_earlier_day")
    expect crew.preview_relief(shift(2, "02-28")).status() == 200
    expect crew.preview_relief(shift(0, "03-01")).status() == 200

    // He would lose February 26.
    expect_refused_by(crew.relieve(shift(-2, "02-27")), crew.bob, "bob", "changes_earlier_day")
    expect crew.preview_relief(shift(-2, "02-26")).status() == 200
    expect crew.revision() == 3
  })
}

test "the outgoing trip's move replaces only an exception that its author has seen" {
  with_crew(crew => {
    (bob, delay, longer) = (crew.bob, shift(2, "03-01"), move(2, "02-15", "03-01"))
    expect send_edit(appoint("dev"), bob, 2, longer).int_at("revision") == 3
    expect_refused_by(crew.relieve(delay, base: 2), bob, "bob", "trip_edited")

    expect send_edit(appoint("eve"), bob, 2, longer).int_at("revision") == 4
    expect_refused_by(crew.relieve(delay, base: 3), bob, "bob", "trip_edited")

    // An unseen exception to another trip is no obstacle.
    _ = crew.send(bob, cancel(3))
    saved = crew.relieve(delay, base: 4)
    expect saved.int_at("revision") == 8 and ids_in(saved, "returned") == [3, 4]
    expect crew.trips(bob)[..2] == ["02-15 03-03", "04-15 04-28"]
  })
}

test "a late shift finds the outgoing trip after an unseen rhythm has renumbered it" {
  with_crew(crew => {
    _ = crew.send(crew.bob, move(4, "04-12", "04-26"))
    _ = crew.send(crew.bob, rhythm(14, 28, "01-01"))
    expect crew.relieve(shift(2, "04-20"), base: 3).int_at("revision") == 7
    expect crew.exceptions(crew.bob).json_at("items.0.made_by.action") == move(3, "04-12", "04-28")
  })
}

test "the shift's refusals come before the move's" {
  with_crew(crew => {
    // Each would also leave Bob's trip with no days, or with too many.
    expect_refused_by(crew.relieve(shift(-14, "03-01")), crew.ann, "ann", "changes_earlier_day")
    _ = crew.send(crew.job, end_from("03-01"))
    expect_error(crew.relieve(shift(352, "03-01")), 409, "no_trips")
  })
}

test "the outgoing trip keeps a day, and ends within the calendar" {
  with_crew(crew => {
    Crew { cora, job, bob, .. } = crew
    _ = crew.send(job, end_from("03-01"))
    _ = add_rotation(cora, job, "ann", "2199-12-20", trips: 1)
    expect_refused_by(crew.relieve(shift(-14, "02-17")), bob, "bob", "trip_length")
    expect crew.preview_relief(shift(-13, "02-17")).status() == 200

    // This trip's last day is December 29.
    last = add_rotation(cora, job, "bob", "2199-12-16", trips: 1)
    delay = `{"type":"shift","from":"2199-12-17","days":3}`
    expect_refused_by(crew.relieve(delay), last, "bob", "trip_length")
    expect crew.relieve(delay.replace(":3", ":2")).status() == 200
  })
}

test "a preview lists a skipped rotation's move in that rotation's place" {
  with_crew(crew => {
    _ = crew.send(crew.ann, end_from("03-10"))
    shown = crew.preview_relief(shift(2, "03-10"), spring)
    expect [0, 1].map(i => shown.text_at("changes.{i}.worker")) == ["ann", "bob"]
    expect stretches(shown, "changes.0.added") == ["03-16 03-17"]
  })
}

test "whatever fails, a shift and its move are saved together or not at all, and a retry edits once" {
  with_crew(crew => {
    keyed = crew.cora.with_header("idempotency-key", "k")
    reply = simulate(() => crew.relieve(shift(2, "03-01"), base: 2, sender: keyed))

    // An edit that got an error may still be on its way to the disk.
    if reply.end is not :status(200) { wait(1m) }
    revisions = [crew.ann, crew.bob].map(rotation => crew.cora.get(rotation).int_at("revision"))
    if reply.end is :status(200) or revisions != [1, 2] { expect revisions == [3, 5] }
    expect crew.report() == empty_report

    expect crew.relieve(shift(2, "03-01"), base: 2, sender: keyed).int_at("revision") == 5
    expect crew.revision() == 5 and crew.trips(crew.bob)[0] == "02-16 03-03"
  })
}

test "of edits that race for the outgoing trip, one is made, and nobody reads a gap" {
  with_crew(crew => {
    (dev, eve) = (appoint("dev"), appoint("eve"))
    replies = simulate(only: [], () => tasks.map_index(5, i => match i {
      0 => crew.relieve(shift(2, "03-01"), base: 2)
      1 => crew.relieve(shift(3, "03-01"), base: 2, sender: dev)
      2 => send_edit(eve, crew.bob, 2, move(2, "02-16", "03-05"))
      else => crew.cora.get("{crew.job}/report?{spring}")
    }))

    expect replies[..3].map(reply => reply.status()).sorted() == [200, 409, 409]
    for at, last_day in ["03-03", "03-04", "03-05"] {
      if replies[at].status() == 200 { expect crew.trips(crew.bob)[0] == "02-16 {last_day}" }
    }

    expect replies[3..].all(report => report.json_at("gaps") == "[]")
  })
}
