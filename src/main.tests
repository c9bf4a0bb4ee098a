// These tests run the real server on a simulated network, disk and clock.
import json
import tasks
import server/access_test { Customer }
import server/request_search
import server/scenarios { TestClient, anonymous }
import server/two_worlds
import ./scenes/helpers {
  add_job, add_rotation, appoint, cancel, departures, edit_body, end_from, expect_error,
  fortnights_from, log_in, move, restore, rhythm, send_edit, set_role, shift, sign_up, split_from,
  with_rotation, with_server,
}

with scenarios

test "staff add a job, and nobody else does" {
  with_server(() => {
    medic = `{"name":"Medic","min_rest_days":7}`
    expect log_in("admin").post("/jobs", medic).text_at("name") == "Medic"
    expect log_in("admin").post("/jobs", `{"name":"","min_rest_days":7}`).status() == 400
    expect sign_up("ann").post("/jobs", medic).status() == 403
    expect anonymous().post("/jobs", medic).status() == 401
  })
}

test "only the admin appoints and dismisses coordinators" {
  with_server(() => {
    (cora, ann) = (appoint("cora"), sign_up("ann"))
    expect cora.get("/jobs").status() == 200
    for client in [cora, ann] {
      expect client.post("/roles", `{"name":"ann","role":"coordinator"}`).status() == 403
    }

    admin = log_in("admin")
    expect admin.post("/roles", `{"name":"nobody","role":"coordinator"}`).status() == 400
    expect admin.post("/roles", `{"name":"admin","role":"worker"}`).status() == 403
    expect admin.post("/roles", `{"name":"cora","role":"worker"}`).status() == 204
    expect cora.get("/jobs").status() == 403
  })
}

fn credentials(name: Str) -> Text {
  json.object().put("name", name).put("password", "a long password").finish()
}

test "a name with an @ can't sign up, and is told why" {
  with_server(() => {
    for name in ["dee@example.com", "dee@rig4"] {
      refused = anonymous().post("/join", credentials(name))
      expect refused.status() == 400
      expect refused.text_at("error") == "bad_name" and refused.text_at("message").contains("@")
      expect anonymous().post("/login", credentials(name)).status() == 401
    }

    (admin, _) = (log_in("admin"), sign_up("dee"))
    _ = add_rotation(admin, add_job(admin, "Medic"), "dee", "2027-01-05")
    set_role(admin, "dee", "coordinator")
  })
}

test "an account that already has an @ in its name still logs in" {
  scenarios.run(main, settings: ["ADMIN_NAME=dee@rig4", "ADMIN_PASSWORD=a long password"], () => {
    expect anonymous().post("/login", credentials("dee@rig4")).status() == 200
  })
}

// These are what a lookup might trim, fold or take for part of an address.
const name_parts: List<Text> = [
  "dee",
  "Rig4",
  "@",
  "＠",
  ".com",
  "+",
  " ",
  "/",
  "é",
  "e\u{301}",
  "İ",
  "ß",
]

test "whoever signs up can be given a rotation and a role, by the name in their reply" (
  drawn: [(u8, u8, u8); 20],
  any_name: Text,
) {
  set_time_limit(5m)
  names = drawn.map(((a, b, c)) => [a, b, c].map(at => name_parts[at % name_parts.size]).join(""))
  with_server(() => {
    admin = log_in("admin")
    job = add_job(admin, "Medic")
    for name in names + [any_name] {
      joined = anonymous().post("/join", credentials(name))
      if joined.status() != 200 {
        expect joined.text_at("error") is "bad_name" | "taken"
        continue
      }

      given = joined.text_at("name")
      expect admin.post("{job}/rotations", fortnights_from(given, "2027-01-05")).status() == 201
      set_role(admin, given, "coordinator")
    }
  })
}

test "jobs are listed in pages" {
  with_server(() => {
    cora = appoint("cora")
    _ = cora.post("/jobs", `{"name":"Medic","min_rest_days":7}`)
    _ = cora.post("/jobs", `{"name":"Cook","min_rest_days":7}`)

    first = cora.get("/jobs?limit=1")
    second = cora.get("/jobs?limit=1&cursor={first.text_at("next")}")
    expect first.text_at("items.0.name") == "Medic" and second.text_at("items.0.name") == "Cook"
    expect second.json_at("next") == "null"
  })
}

test "a rotation repeats from its first day" {
  with_server(() => {
    (cora, _) = (appoint("cora"), sign_up("ann"))
    job = add_job(cora, "Medic")
    rotation = add_rotation(cora, job, "ann", "2027-01-01")
    expect cora.get("{job}/rotations").text_at("items.0.worker") == "ann"
    expect cora.get(rotation).json_at("pattern")
      == `[{"first_trip":1,"last_trip":null,"first_day":"2027-01-01","days_at_sea":14,"days_at_home":14}]`
    expect departures(cora, rotation) == ["01-01", "01-29", "02-26", "03-26", "04-23"]
    expect cora.get("{rotation}/trips?from=2027-02-11&to=2027-02-25").json_at("trips")
      == `[{"trip":2,"first_day":"2027-01-29","last_day":"2027-02-11"}]`
  })
}

test "a rotation needs a job, a worker and dates that make sense" {
  with_server(() => {
    (cora, _) = (appoint("cora"), sign_up("ann"))
    job = add_job(cora, "Medic")
    expect cora.post("/jobs/none/rotations", fortnights_from("ann", "2027-01-01")).status() == 404
    for (worker, first_day) in [
      ("bo", "2027-01-01"),
      ("ann", "2027-02-30"),
      ("ann", "1999-12-31"),
    ] {
      expect cora.post("{job}/rotations", fortnights_from(worker, first_day)).status() == 400
    }

    rotation = add_rotation(cora, job, "ann", "2027-01-01")
    expect cora.get("{rotation}/trips?from=2027-01-01&to=2028-12-31").status() == 200
    expect cora.get("{rotation}/trips?from=2027-01-01&to=2029-01-01").status() == 400
    expect cora.get("{rotation}/trips?from=2027-01-02&to=2027-01-01").status() == 400
    expect cora.get("/rotations/none/trips?from=2027-01-01&to=2027-01-01").status() == 404
  })
}

test "a job's revision is the latest of its rotations', or 0" {
  with_server(() => {
    (cora, _) = (appoint("cora"), sign_up("ann"))
    (medic, cook) = (add_job(cora, "Medic"), add_job(cora, "Cook"))
    oldest = add_rotation(cora, medic, "ann", "2027-01-01")
    _ = add_rotation(cora, medic, "cora", "2027-01-15")
    expect cora.get("{cook}/rotations").body == `{"revision":0,"items":[]}`

    _ = send_edit(cora, oldest, 1, cancel(3))
    _ = add_rotation(cora, cook, "ann", "2027-01-15")
    expect cora.get("{medic}/rotations").int_at("revision") == 3
  })
}

test "a coordinator edits one trip, the trips from a date, or all of them" {
  with_rotation((cora, rotation) => {
    _ = send_edit(cora, rotation, 1, cancel(3), note: "Wedding")
    expect departures(cora, rotation) == ["01-01", "01-29", "03-26", "04-23"]
    _ = send_edit(cora, rotation, 2, shift(2, "02-01"))
    expect departures(cora, rotation) == ["01-01", "01-29", "03-28", "04-25"]
    _ = send_edit(cora, rotation, 3, shift(1))
    _ = send_edit(cora, rotation, 4, restore(3))
    expect departures(cora, rotation) == ["01-02", "01-30", "03-01", "03-29", "04-26"]

    history = cora.get("{rotation}/edits")
    expect history.int_at("items.size") == 5
    expect history.json_at("items.3.action") == cancel(3)
    expect history.text_at("items.3.author") == "cora"
      and history.text_at("items.3.note") == "Wedding"
  })
}

test "an edit that's refused says why, and saves nothing" {
  with_rotation((cora, rotation) => {
    _ = send_edit(cora, rotation, 1, end_from("04-01"))
    for (action, status, code) in [
      (shift(-1, "01-29"), 409, "changes_earlier_day"),
      (shift(-15, "01-02"), 409, "overlaps_previous_trip"),
      (split_from("04-01"), 409, "no_trips"),
      (cancel(5), 400, "no_such_trip"),
      (move(1, "01-02", "01-01"), 400, "bad_dates"),
    ] {
      expect_error(send_edit(cora, rotation, 2, action), status, code)
    }

    // A misspelled date mustn't turn into an edit of the entire pattern.
    expect send_edit(cora, rotation, 2, `{"type":"shift","form":"2027-02-01","days":1}`).status()
      == 400
    expect cora.get(rotation).int_at("revision") == 2
  })
}

test "an edit from an old revision is merged, refused or returned" {
  with_rotation((cora, rotation) => {
    dev = appoint("dev")
    _ = send_edit(dev, rotation, 1, shift(28))
    _ = send_edit(dev, rotation, 2, end_from("04-01"))

    // Cora still sees trip 2 on January 29, which is now the date of trip 1.
    expect send_edit(cora, rotation, 1, cancel(2)).int_at("returned.size") == 0
    expect departures(cora, rotation) == ["01-29", "03-26"]

    expect send_edit(cora, rotation, 1, cancel(4)).int_at("returned.size") == 1
    expect cora.get("/me/returned").json_at("items.0.made_by.action") == cancel(4)

    for (base, action, code) in [
      (3, restore(2), "trip_edited"),
      (1, restore(4), "trip_gone"),
      (1, shift(28), "pattern_edited"),
      (6, cancel(1), "no_such_revision"),
    ] {
      expect send_edit(dev, rotation, base, action).text_at("error") == code
    }
  })
}

test "taking back your own cancellation doesn't undo another's that you haven't seen" {
  with_rotation((cora, rotation) => {
    (dev, restore) = (appoint("dev"), restore(3))
    for author in [dev, cora] { _ = send_edit(author, rotation, 1, cancel(3)) }

    expect send_edit(dev, rotation, 2, restore).status() == 409
    expect not departures(cora, rotation).has("02-26")

    attached = dev.get("{rotation}/exceptions")
    expect attached.text_at("items.0.made_by.author") == "dev"
    expect attached.text_at("items.0.also_made_by.0.author") == "cora"
    expect send_edit(dev, rotation, 3, restore).status() == 200
    expect departures(cora, rotation).has("02-26")
  })
}

test "a job's report shows the gaps and double coverage that a shift leaves" {
  with_server(() => {
    (cora, _, _) = (appoint("cora"), sign_up("ann"), sign_up("bo"))
    job = add_job(cora, "Medic")
    _ = add_rotation(cora, job, "ann", "2027-01-01")
    partner = add_rotation(cora, job, "bo", "2027-01-15")
    _ = add_rotation(cora, add_job(cora, "Cook"), "cora", "2027-01-01")
    report = "{job}/report?from=2027-01-01&to=2027-02-10"
    expect cora.get(report).json_at("gaps") == "[]"
    expect cora.get(report).json_at("double_coverage") == "[]"

    _ = send_edit(cora, partner, 2, shift(2))
    expect cora.get(report).json_at("gaps")
      == `[{"first_day":"2027-01-15","last_day":"2027-01-16"}]`
    expect cora.get(report).json_at("double_coverage")
      == `[{"first_day":"2027-01-29","last_day":"2027-01-30","workers":["ann","bo"]}]`
    expect cora.get("/jobs/none/report?from=2027-01-01&to=2027-02-10").status() == 404
  })
}

test "a job's report shows a short rest, even after a trip in another job" {
  with_server(() => {
    (cora, _) = (appoint("cora"), sign_up("ann"))
    (medic, cook) = (add_job(cora, "Medic"), add_job(cora, "Cook"))
    _ = add_rotation(cora, cook, "ann", "2027-01-18")
    _ = add_rotation(cora, medic, "ann", "2027-01-01")
    _ = add_rotation(cora, cook, "cora", "2027-01-16")
    expect cora.get("{medic}/report?from=2027-01-01&to=2027-01-28").json_at("short_rests")
      == `[{"worker":"ann","departs":"2027-01-18","days_at_home":3}]`
  })
}

test "a job's report has each worker's short rests once, by that job's own minimum" {
  with_server(() => {
    (cora, _, _) = (appoint("cora"), sign_up("ann"), sign_up("bo"))
    job = "/jobs/{cora.post("/jobs", `{"name":"Diver","min_rest_days":15}`).text_at("id")}"
    _ = add_rotation(cora, job, "ann", "2027-01-01")
    _ = add_rotation(cora, job, "bo", "2027-01-15")
    _ = add_rotation(cora, job, "ann", "2028-01-01")

    report = cora.get("{job}/report?from=2027-01-01&to=2027-02-12")
    expect report.int_at("short_rests.size") == 2
    expect report.json_at("short_rests.0")
      == `{"worker":"ann","departs":"2027-01-29","days_at_home":14}`
    expect report.json_at("short_rests.1")
      == `{"worker":"bo","departs":"2027-02-12","days_at_home":14}`
  })
}

// An entry of `double_booked`. `other_job` is a path, and the days are in January 2027.
fn booked(worker: Str, other_job: Str, first_day: Int, last_day: Int) -> Text {
  json.object()
    .put("worker", worker)
    .put("other_job", other_job.trim_prefix("/jobs/"))
    .put("first_day", january(first_day))
    .put("last_day", january(last_day))
    .finish()
}

fn january(day: Int) -> Text { "2027-01-{day.zero_pad(2)}" }

fn double_booked(coordinator: TestClient, job: Str, from: Int, to: Int) -> Text {
  coordinator.get("{job}/report?from={january(from)}&to={january(to)}").json_at("double_booked")
}

test "both jobs' reports show a worker who is at sea in the two at once" {
  with_server(() => {
    (cora, _) = (appoint("cora"), sign_up("bob"))
    (medic, cook) = (add_job(cora, "Medic"), add_job(cora, "Cook"))
    _ = add_rotation(cora, medic, "bob", "2027-01-01")
    extra = add_rotation(cora, cook, "bob", "2027-01-10", trips: 1)
    for (job, other) in [(medic, cook), (cook, medic)] {
      expect double_booked(cora, job, 11, 20) == "[{booked("bob", other, 11, 14)}]"
      expect double_booked(cora, job, 1, 20) == "[{booked("bob", other, 10, 14)}]"
      expect double_booked(cora, job, 15, 20) == "[]"
    }

    _ = send_edit(cora, extra, 2, cancel(1))
    for job in [medic, cook] {
      for from in [1, 11, 15] { expect double_booked(cora, job, from, 20) == "[]" }
    }
  })
}

// There are few of each, so that trips often meet.
type Worker = ann | bo
type JobNumber = Int where 0 <= it <= 2
type Date = Int where 1 <= it <= 16
type Override = canceled | moved(Date, Date)

// A rotation that has one trip of 14 days, early in January.
data Booking { worker: Worker, job: JobNumber, first_day: Date, override: Override? }

fn Booking.is_at_sea(self, day: Int) -> Bool {
  match @override {
    none => @first_day <= day < @first_day + 14
    some(:canceled) => false
    some(:moved(a, b)) => min(a, b) <= day <= max(a, b)
  }
}

fn Booking.save(self, cora: TestClient, jobs: [Text]) {
  rotation = add_rotation(cora, jobs[@job], @worker.name, january(@first_day), trips: 1)
  action = match @override {
    none => return
    some(:canceled) => cancel(1)
    some(:moved(a, b)) => move(1, january(min(a, b))[5..], january(max(a, b))[5..])
  }

  expect send_edit(cora, rotation, cora.get(rotation).int_at("revision"), action).status() == 200
}

test "a report has just the days on which a worker is also at sea in another job" (
  bookings: [Booking; 8],
  from: Date,
  length: Date,
) {
  set_time_limit(5m)
  with_server(() => {
    (cora, _, _) = (appoint("cora"), sign_up("bo"), sign_up("ann"))
    jobs = ["Medic", "Cook", "Diver"].map(name => add_job(cora, name)).sorted()
    for booking in bookings { booking.save(cora, jobs) }

    to = from + length - 1
    var expected = List<Text>()
    for worker in Worker.all {
      own = bookings.filter(booking => booking.worker == worker)
      for first in from..=to {
        for other in 1..=2 {
          if first > from and is_in_both(own, other, first - 1) { continue }
          var end = first
          while end <= to and is_in_both(own, other, end) { end += 1 }
          if end > first {
            expected.push(booked(worker.name, jobs[other], first, end - 1))
          }
        }
      }
    }

    expect double_booked(cora, jobs[0], from, to) == "[{expected.join(",")}]"
  })
}

// Whether these are at sea in job 0 and in the other.
fn is_in_both(bookings: [Booking], other: Int, day: Int) -> Bool {
  [0, other].all(job => bookings.any(booking => booking.job == job and booking.is_at_sea(day)))
}

test "a worker fetches their own trips, and then only what has changed" {
  with_server(() => {
    (cora, ann, bo) = (appoint("cora"), sign_up("ann"), sign_up("bo"))
    (job, window) = (add_job(cora, "Medic"), "from=2027-01-01&to=2027-02-20")
    rotation = add_rotation(cora, job, "ann", "2027-01-01")
    _ = add_rotation(cora, job, "bo", "2027-01-15")

    trips = ann.get("/me/trips?{window}")
    expect trips.int_at("revision") == 1 and trips.int_at("items.size") == 1
    expect trips.text_at("items.0.job") == "Medic" and trips.int_at("items.0.trips.size") == 2
    expect ann.get("/me/changes?{window}").json_at("items.0.added")
      == trips.json_at("items.0.trips")

    // Edits that undo each other aren't a change.
    _ = send_edit(cora, rotation, 1, cancel(1))
    _ = send_edit(cora, rotation, 3, shift(2, "01-20"))
    _ = send_edit(cora, rotation, 4, restore(1))
    changes = ann.get("/me/changes?{window}&since=1")
    expect changes.int_at("revision") == 5
    expect changes.json_at("items.0.added")
      == `[{"first_day":"2027-02-12","last_day":"2027-02-13"}]`
    expect changes.json_at("items.0.removed")
      == `[{"first_day":"2027-01-29","last_day":"2027-01-30"}]`

    expect ann.get("/me/changes?{window}&since=5").body == `{"revision":5,"items":[]}`
    expect bo.get("/me/changes?{window}&since=2").body == `{"revision":2,"items":[]}`
    expect bo.get("/me/changes?{window}&since=5").status() == 400
    expect ann.get(rotation).status() == 403
  })
}

test "one revision marks a worker's place in all of their rotations" {
  with_server(() => {
    (cora, ann) = (appoint("cora"), sign_up("ann"))
    changes = "/me/changes?from=2027-01-01&to=2027-01-31&since="
    expect ann.get("{changes}0").body == `{"revision":0,"items":[]}`

    medic = add_rotation(cora, add_job(cora, "Medic"), "ann", "2027-01-01")
    _ = add_rotation(cora, add_job(cora, "Cook"), "ann", "2027-01-15")
    _ = send_edit(cora, medic, 1, cancel(1))
    expect ann.get("{changes}1").int_at("items.size") == 2

    latest = ann.get("{changes}2")
    expect latest.int_at("revision") == 3 and latest.int_at("items.size") == 1
    expect latest.json_at("items.0.removed")
      == `[{"first_day":"2027-01-01","last_day":"2027-01-14"}]`
  })
}

// With `only: []`, `simulate` has no faults, and tries the server's tasks in many orders.
test "coordinators who edit at the same time lose none of each other's work" {
  with_rotation((cora, rotation) => {
    edits = [
      (cora, cancel(2)),
      (appoint("dev"), shift(2)),
      (appoint("eve"), split_from("02-10")),
      (appoint("fay"), move(4, "03-20", "04-01")),
    ]

    replies = simulate(
      only: [],
      () => tasks.map(edits, ((client, action)) => send_edit(client, rotation, 1, action)),
    )
    expect replies.map(reply => reply.int_at("revision")).sorted() == [2, 3, 4, 5]
    expect departures(cora, rotation) == ["01-03", "02-28", "03-20", "04-25"]
  })
}

test "when two coordinators make the same shift at once, it's made once" {
  with_rotation((cora, rotation) => {
    clients = [cora, appoint("dev")]
    statuses = simulate(
      only: [],
      () => tasks.map(clients, client => send_edit(client, rotation, 1, shift(2)).status()),
    )
    expect statuses.sorted() == [200, 409]
    expect departures(cora, rotation)[0] == "01-03"
  })
}

test "a worker who asks during an edit hears of it exactly once" {
  with_rotation((cora, rotation) => {
    (ann, changes) = (log_in("ann"), "/me/changes?from=2027-01-01&to=2027-04-30&since=")
    replies = simulate(only: [], () => tasks.map_index(2, i => {
      if i == 0 { ann.get("{changes}1") } else { send_edit(cora, rotation, 1, cancel(2)) }
    }))

    next = ann.get("{changes}{replies[0].int_at("revision")}")
    expect replies[0].int_at("items.size") + next.int_at("items.size") == 1
  })
}

test "a worker's replies don't change when their partner's trips do" {
  with_server(() => {
    (cora, _, bo) = (appoint("cora"), sign_up("ann"), sign_up("bo"))
    job = add_job(cora, "Medic")
    _ = add_rotation(cora, job, "bo", "2027-01-15")
    window = "from=2027-01-01&to=2027-04-30"
    paths = ["/me/trips?{window}", "/me/changes?{window}", "/me/changes?{window}&since=1"]
    before = paths.map(path => bo.get(path).body)

    partner = add_rotation(cora, job, "ann", "2027-01-01")
    expect send_edit(cora, partner, 2, cancel(2)).status() == 200
    expect paths.map(path => bo.get(path).body) == before

    expect bo.post("/logout", "").status() == 204
    expect paths.all(path => bo.get(path).status() == 401)
  })
}

// The tests below find every route by themselves, including any that's added later.

// It's workers who are kept apart. This one's rotation has an exception, and has lost another.
fn set_up_worker(name: Str) -> Customer {
  (worker, coordinator) = (sign_up(name), appoint("{name}-boss"))
  job = add_job(coordinator, "Medic {name}")
  rotation = add_rotation(coordinator, job, name, "2027-01-01")
  first_revision = coordinator.get(rotation).int_at("revision")
  for action in [
    rhythm(14, 21),
    split_from("03-01"),
    restore(1),
    cancel(9),
    move(2, "01-20", "02-03"),
    shift(2, "02-10"),
    end_from("06-01"),
  ] {
    base = coordinator.get(rotation).int_at("revision")
    expect send_edit(coordinator, rotation, base, action, note: "About {name}").status() == 200
  }

  // Without an example, the searches take minutes to find an exception that can be dismissed.
  late = send_edit(coordinator, rotation, first_revision, cancel(20))
  expect coordinator.delete("/me/returned/{late.int_at("returned.0.id")}").status() == 204

  // A former coordinator leaves an exception for the admin.
  _ = send_edit(appoint("{name}-former"), rotation, first_revision, cancel(20))
  set_role(log_in("admin"), "{name}-former", "worker")

  window = "from=2027-01-01&to=2027-04-30"
  partner = add_rotation(coordinator, job, name, "2027-01-15")
  for route in ["preview?{window}", "edits"] {
    base = coordinator.get("{job}/rotations").int_at("revision")
    body = edit_body(base, shift(1, "02-20"), until_relieved: true)
    expect coordinator.post("{job}/{route}", body).status() == 200
  }

  for action in [
    rhythm(21, 21, "03-01"),
    shift(1, "03-01"),
    end_from("05-01"),

    // The access test repeats the last edit from its old base, and only a split never collides.
    split_from("04-01"),
  ] {
    base = coordinator.get("{job}/rotations").int_at("revision")
    body = edit_body(base, action, note: "", rotations: [rotation, partner], until_relieved: false)
    expect coordinator.post("{job}/preview?{window}", body).status() == 200

    // The search can't replay a list of ids, so only the last edit has one.
    saved = if action.contains("split") {
      coordinator.post("{job}/edits", body)
    } else {
      send_edit(coordinator, job, base, action)
    }

    expect saved.status() == 200
  }

  for path in ["{job}/report", "{rotation}/trips"] {
    expect coordinator.get("{path}?{window}").status() == 200
  }

  for path in ["/me/trips", "/me/changes"] { expect worker.get("{path}?{window}").status() == 200 }

  Customer {
    people: [worker],
    staff: [log_in("admin"), coordinator],
    staff_only: ["/jobs/*", "/rotations/*", "/me/returned/*", "/returned/*", "/roles"],
    refused: [(coordinator, "/returned/*")],
  }
}

test "no route lets a worker edit, or see another's dates" {
  set_time_limit(5m)
  access_test.run(with_server, set_up_worker)
}

test "no sequence of requests breaks a rule or panics" (seed: request_search.Seed) {
  set_time_limit(5m)
  request_search.run(with_server, seed, set_up_worker)
}

// This tries each id and date in the scene with every other, so keep the scene small: a call of
// `also_get` with one more date is enough to stop it finishing. It picks its own windows, around
// the simulated date of 2027-03-01.
test "Bo can't tell what Ann's dates are" {
  set_time_limit(5m)
  two_worlds.run(with_server, worlds => {
    (admin, ann, bo) = (log_in("admin"), sign_up("ann"), sign_up("bo"))
    job = add_job(admin, "Medic")
    _ = add_rotation(admin, job, "bo", "2027-01-01")
    rotation = add_rotation(admin, job, "ann", "2027-01-01")
    _ = worlds.secretly(owner: ann, outsiders: [bo], () => send_edit(admin, rotation, 2, shift(2)))
  })
}
