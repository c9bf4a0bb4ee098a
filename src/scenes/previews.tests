// Previews of a job's edit.
import server/scenarios { TestClient }
import ./helpers {
  add_job, add_rotation, appoint, cancel, Crew, edit_body, empty_report, end_from, id_of, log_in,
  rhythm, send_edit, shift, spring, stretches, with_crew,
}

with scenarios

test "a preview saves nothing, and shows what the edit then does" {
  with_crew(crew => {
    Crew { cora, job, ann, bob } = crew
    for trip in [3, 5] { _ = crew.send(bob, cancel(trip)) }

    // The preview mustn't use up the edit's key.
    dev = appoint("dev").with_header("idempotency-key", "k")
    shown = crew.preview(dev, 2, rhythm(21, 21, "03-01"))
    expect shown.int_at("returned.size") == 1
    expect shown.json_at("returned.0.made_by.action") == cancel(3)
    expect shown.json_at("report")
      == `{"gaps":[{"first_day":"2027-05-04","last_day":"2027-05-24"}],"double_coverage":[],"short_rests":[],"double_booked":[]}`
    expect stretches(shown, "changes.0.added") == ["03-16 03-22", "04-13 04-26"]
    expect stretches(shown, "changes.0.removed") == ["03-30 04-12", "05-04 05-10"]
    expect stretches(shown, "changes.1.added") == ["03-23 04-12"]
    expect stretches(shown, "changes.1.removed") == ["04-13 04-26"]
    expect crew.revision() == 4 and cora.get("/me/returned").int_at("items.size") == 0

    saved = send_edit(dev, job, 2, rhythm(21, 21, "03-01"))
    expect saved.int_at("revision") == 6 and saved.json_at("returned") == shown.json_at("returned")
    expect cora.get("/me/returned").json_at("items") == shown.json_at("returned")
    expect cora.get("{job}/report?{spring}").body == shown.json_at("report")
    for at, (worker, rotation, since) in [("ann", ann, 1), ("bob", bob, 4)] {
      expect shown.text_at("changes.{at}.worker") == worker
      expect shown.text_at("changes.{at}.rotation") == id_of(rotation)
      own = log_in(worker).get("/me/changes?{spring}&since={since}")
      for list in ["added", "removed"] {
        expect own.json_at("items.0.{list}") == shown.json_at("changes.{at}.{list}")
      }
    }
  })
}

test "a preview takes a report's dates, and lists only the rotations that change within them" {
  with_crew(crew => {
    Crew { cora, job, ann, bob } = crew
    shown = crew.preview(cora, 2, shift(1, "05-20"))
    expect shown.int_at("changes.size") == 1 and shown.text_at("changes.0.worker") == "ann"

    for dates in ["", "from=2027-01-02&to=2027-01-01", "from=2027-01-01&to=2029-01-01"] {
      expect cora.post("{job}/preview?{dates}", edit_body(2, end_from("03-01"), rotations: [
        ann,
        bob,
      ])).status() == 400
    }
  })
}

test "a preview shows both the shift and its move" {
  with_crew(crew => {
    shown = crew.preview_relief(shift(2, "03-01"))
    expect shown.json_at("report") == empty_report and shown.int_at("changes.size") == 2
    expect [0, 1].map(i => shown.text_at("changes.{i}.worker")) == ["ann", "bob"]
    expect [0, 1].map(i => stretches(shown, "changes.{i}.removed")) == [["03-02 03-03"], []]
    expect [0, 1].map(i => stretches(shown, "changes.{i}.added")) == [[], ["03-02 03-03"]]
    expect crew.revision() == 2
  })
}

test "a preview lists a skipped rotation's move in that rotation's place" {
  with_crew(crew => {
    _ = crew.send(crew.ann, end_from("03-10"))
    shown = crew.preview_relief(shift(2, "03-10"), spring)
    expect [0, 1].map(i => shown.text_at("changes.{i}.worker")) == ["ann", "bob"]
    expect stretches(shown, "changes.0.added") == ["03-16 03-17"]
  })
}

// There are few of each, so that edits often meet.
type Target = job | ann | bob
type DayOfMonth = Int where 1 <= it <= 31
type Days = Int where -5 <= it <= 16
type Step = Int where 3 <= it <= 30
type Few = Int where 0 <= it <= 3

data DrawnEdit =
  | cancel(Few)
  | shift(DayOfMonth, Days)
  | rhythm(DayOfMonth, Step, Few)
  | end(DayOfMonth)

fn action_for(drawn: DrawnEdit) -> Text {
  match drawn {
    :cancel(trip) => cancel(trip + 2)
    :shift(from, days) => shift(days, "03-{from.zero_pad(2)}")
    :rhythm(from, step, handover) =>
      rhythm(step + handover, step - handover, "03-{from.zero_pad(2)}")
    :end(from) => end_from("05-{from.zero_pad(2)}")
  }
}

test "after any edits, a preview changes nothing and agrees with its edit" (
  edits: [(Target, DrawnEdit, Few); 6],
  until_relieved: Bool,
) {
  set_time_limit(5m)
  with_crew(crew => {
    Crew { cora, job, ann, bob } = crew
    workers = ["ann", "bob"].map(name => log_in(name))

    // Ann's other job adds short rests and double bookings to the report.
    _ = add_rotation(cora, add_job(cora, "Cook"), "ann", "2027-03-25", trips: 2)
    for (target, drawn, lag) in edits {
      action = action_for(drawn)
      if target != :job {
        _ = crew.send(if target == :ann { ann } else { bob }, action)
      } else {
        is_relieved = until_relieved and drawn is :shift(_, _)
        sent =
          edit_body(crew.revision() - lag, action, note: "weather", until_relieved: is_relieved)
        expect_preview_agrees(crew, workers, sent)
      }
    }

    for (action, is_relieved) in [(rhythm(21, 21, "03-01"), false), (shift(2, "04-01"), true)] {
      sent = edit_body(crew.revision(), action, note: "weather", until_relieved: is_relieved)
      expect_preview_agrees(crew, workers, sent)
    }
  })
}

fn expect_preview_agrees(crew: Crew, workers: [TestClient], sent: Str) {
  before = crew.revision()
  seen = workers.map(worker => worker.get("/me/trips?{spring}").int_at("revision"))
  shown = crew.cora.post("{crew.job}/preview?{spring}", sent)
  expect crew.revision() == before

  saved = crew.cora.post("{crew.job}/edits", sent)
  expect saved.status() == shown.status()
  if saved.status() != 200 {
    expect saved.body == shown.body and crew.revision() == before
    return
  }

  expect saved.json_at("returned") == shown.json_at("returned")
  expect crew.cora.get("{crew.job}/report?{spring}").body == shown.json_at("report")
  var listed = 0
  for at, worker in workers {
    own = worker.get("/me/changes?{spring}&since={seen[at]}")
    if own.int_at("items.size") == 0 { continue }
    for field in ["rotation", "added", "removed"] {
      expect own.json_at("items.0.{field}") == shown.json_at("changes.{listed}.{field}")
    }

    listed += 1
  }

  expect shown.int_at("changes.size") == listed
}
