// A job's report of gaps, double coverage, short rests and double bookings.
import json
import server/scenarios { TestClient }
import ./helpers {
  add_job, add_rotation, appoint, cancel, move, send_edit, shift, sign_up, with_server,
}

with scenarios

test "a job's report shows the gaps and double coverage that a shift leaves" {
  with_server(() => {
    (cora, _, _) = (appoint("cora"), sign_up("ann"), sign_up("bo"))
    job = add_job(cora, "Medic")
    _ = add_rotation(cora, job, "ann", "2027-01-01")
    partner = add_rotation(cora, job, "bo", "2027-01-15")
    _ = add_rotation(cora, add_job(cora, "Cook"), "cora", "2027-01-01")
    report = "{job}/report?from=2027-01-01&to=2027-02-10"
    expect cora.get(report).json_at("gaps") == "[]"
    expect cora.get(report).json_at("double_coverage") == "[]"

    _ = send_edit(cora, partner, 2, shift(2))
    expect cora.get(report).json_at("gaps")
      == `[{"first_day":"2027-01-15","last_day":"2027-01-16"}]`
    expect cora.get(report).json_at("double_coverage")
      == `[{"first_day":"2027-01-29","last_day":"2027-01-30","workers":["ann","bo"]}]`
    expect cora.get("/jobs/none/report?from=2027-01-01&to=2027-02-10").status() == 404
  })
}

test "a job's report shows a short rest, even after a trip in another job" {
  with_server(() => {
    (cora, _) = (appoint("cora"), sign_up("ann"))
    (medic, cook) = (add_job(cora, "Medic"), add_job(cora, "Cook"))
    _ = add_rotation(cora, cook, "ann", "2027-01-18")
    _ = add_rotation(cora, medic, "ann", "2027-01-01")
    _ = add_rotation(cora, cook, "cora", "2027-01-16")
    expect cora.get("{medic}/report?from=2027-01-01&to=2027-01-28").json_at("short_rests")
      == `[{"worker":"ann","departs":"2027-01-18","days_at_home":3}]`
  })
}

test "a job's report has each worker's short rests once, by that job's own minimum" {
  with_server(() => {
    (cora, _, _) = (appoint("cora"), sign_up("ann"), sign_up("bo"))
    job = "/jobs/{cora.post("/jobs", `{"name":"Diver","min_rest_days":15}`).text_at("id")}"
    _ = add_rotation(cora, job, "ann", "2027-01-01")
    _ = add_rotation(cora, job, "bo", "2027-01-15")
    _ = add_rotation(cora, job, "ann", "2028-01-01")

    report = cora.get("{job}/report?from=2027-01-01&to=2027-02-12")
    expect report.int_at("short_rests.size") == 2
    expect report.json_at("short_rests.0")
      == `{"worker":"ann","departs":"2027-01-29","days_at_home":14}`
    expect report.json_at("short_rests.1")
      == `{"worker":"bo","departs":"2027-02-12","days_at_home":14}`
  })
}

// An entry of `double_booked`. `other_job` is a path, and the days are in January 2027.
fn booked(worker: Str, other_job: Str, first_day: Int, last_day: Int) -> Text {
  json.object()
    .put("worker", worker)
    .put("other_job", other_job.trim_prefix("/jobs/"))
    .put("first_day", january(first_day))
    .put("last_day", january(last_day))
    .finish()
}

fn january(day: Int) -> Text { "2027-01-{day.zero_pad(2)}" }

fn double_booked(coordinator: TestClient, job: Str, from: Int, to: Int) -> Text {
  coordinator.get("{job}/report?from={january(from)}&to={january(to)}").json_at("double_booked")
}

test "both jobs' reports show a worker who is at sea in the two at once" {
  with_server(() => {
    (cora, _) = (appoint("cora"), sign_up("bob"))
    (medic, cook) = (add_job(cora, "Medic"), add_job(cora, "Cook"))
    _ = add_rotation(cora, medic, "bob", "2027-01-01")
    extra = add_rotation(cora, cook, "bob", "2027-01-10", trips: 1)
    for (job, other) in [(medic, cook), (cook, medic)] {
      expect double_booked(cora, job, 11, 20) == "[{booked("bob", other, 11, 14)}]"
      expect double_booked(cora, job, 1, 20) == "[{booked("bob", other, 10, 14)}]"
      expect double_booked(cora, job, 15, 20) == "[]"
    }

    _ = send_edit(cora, extra, 2, cancel(1))
    for job in [medic, cook] {
      for from in [1, 11, 15] { expect double_booked(cora, job, from, 20) == "[]" }
    }
  })
}

// There are few of each, so that trips often meet.
type Worker = ann | bo
type JobNumber = Int where 0 <= it <= 2
type Date = Int where 1 <= it <= 16
type Override = canceled | moved(Date, Date)

// A rotation that has one trip of 14 days, early in January.
data Booking { worker: Worker, job: JobNumber, first_day: Date, override: Override? }

fn Booking.is_at_sea(self, day: Int) -> Bool {
  match @override {
    none => @first_day <= day < @first_day + 14
    some(:canceled) => false
    some(:moved(a, b)) => min(a, b) <= day <= max(a, b)
  }
}

fn Booking.save(self, cora: TestClient, jobs: [Text]) {
  rotation = add_rotation(cora, jobs[@job], @worker.name, january(@first_day), trips: 1)
  action = match @override {
    none => return
    some(:canceled) => cancel(1)
    some(:moved(a, b)) => move(1, january(min(a, b))[5..], january(max(a, b))[5..])
  }

  expect send_edit(cora, rotation, cora.get(rotation).int_at("revision"), action).status() == 200
}

test "a report has just the days on which a worker is also at sea in another job" (
  bookings: [Booking; 8],
  from: Date,
  length: Date,
) {
  set_time_limit(5m)
  with_server(() => {
    (cora, _, _) = (appoint("cora"), sign_up("bo"), sign_up("ann"))
    jobs = ["Medic", "Cook", "Diver"].map(name => add_job(cora, name)).sorted()
    for booking in bookings { booking.save(cora, jobs) }

    to = from + length - 1
    var expected = List<Text>()
    for worker in Worker.all {
      own = bookings.filter(booking => booking.worker == worker)
      for first in from..=to {
        for other in 1..=2 {
          if first > from and is_in_both(own, other, first - 1) { continue }
          var end = first
          while end <= to and is_in_both(own, other, end) { end += 1 }
          if end > first {
            expected.push(booked(worker.name, jobs[other], first, end - 1))
          }
        }
      }
    }

    expect double_booked(cora, jobs[0], from, to) == "[{expected.join(",")}]"
  })
}

// Whether these are at sea in job 0 and in the other.
fn is_in_both(bookings: [Booking], other: Int, day: Int) -> Bool {
  [0, other].all(job => bookings.any(booking => booking.job == job and booking.is_at_sea(day)))
}
