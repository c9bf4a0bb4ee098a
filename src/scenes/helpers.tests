// Helpers for the tests that run the real server on a simulated network, disk and clock. A date
// such as "03-01" is in 2027, and a job or a rotation goes by its path.
import json
import server/scenarios { Reply, TestClient, anonymous, as_user }
import ../main

pub fn with_server(scene: fn()) {
  scenarios.run(main.main, settings: ["ADMIN_NAME=admin", "ADMIN_PASSWORD=admin password"], scene)
}

pub fn sign_up(name: Str) -> TestClient {
  as_user(name).with_login(anonymous().post("/join", "name={name}&password={name}+password", :form))
}

pub fn appoint(name: Str) -> TestClient {
  coordinator = sign_up(name)
  set_role(log_in("admin"), name, "coordinator")
  coordinator
}

pub fn set_role(admin: TestClient, name: Str, role: Str) {
  body = json.object().put("name", name).put("role", role).finish()
  expect admin.post("/roles", body).status() == 204
}

pub fn log_in(name: Str) -> TestClient {
  as_user(name)
    .with_login(anonymous().post("/login", "name={name}&password={name}+password", :form))
}

// Returns the path of a new job.
pub fn add_job(coordinator: TestClient, name: Str) -> Text {
  job = json.object().put("name", name).put("min_rest_days", 7).finish()
  "/jobs/{coordinator.post("/jobs", job).text_at("id")}"
}

// Two weeks on and two weeks off.
pub fn fortnights_from(worker: Str, first_day: Str, trips: Int? = none) -> Text {
  body = json.object()
    .put("worker", worker)
    .put("first_day", first_day)
    .put("days_at_sea", 14)
    .put("days_at_home", 14)
  if trips is some(count) { body.put("trips", count).finish() } else { body.finish() }
}

// Returns the path of a new rotation.
pub fn add_rotation(
  coordinator: TestClient,
  job: Str,
  worker: Str,
  first_day: Str,
  trips: Int? = none,
) -> Text {
  reply = coordinator.post("{job}/rotations", fortnights_from(worker, first_day, trips))
  "/rotations/{reply.text_at("id")}"
}

// Cora is a coordinator, and Ann's rotation is at revision 1. Its trips start on January 1 and 29,
// February 26, March 26 and April 23.
pub fn with_rotation(scene: fn(TestClient, Str)) {
  with_server(() => {
    (cora, _) = (appoint("cora"), sign_up("ann"))
    scene(cora, add_rotation(cora, add_job(cora, "Medic"), "ann", "2027-01-01"))
  })
}

// Writing edits

pub fn cancel(trip: Int) -> Text { start_action("cancel").put("trip", trip).finish() }

pub fn restore(trip: Int) -> Text { start_action("restore").put("trip", trip).finish() }

pub fn move(trip: Int, first_day: Str, last_day: Str) -> Text {
  start_action("move")
    .put("trip", trip)
    .put("first_day", "2027-{first_day}")
    .put("last_day", "2027-{last_day}")
    .finish()
}

pub fn shift(days: Int, from: Str? = none) -> Text {
  start_action("shift", from).put("days", days).finish()
}

pub fn rhythm(days_at_sea: Int, days_at_home: Int, from: Str? = none) -> Text {
  start_action("rhythm", from)
    .put("days_at_sea", days_at_sea)
    .put("days_at_home", days_at_home)
    .finish()
}

pub fn split_from(from: Str) -> Text { start_action("split", from).finish() }

pub fn end_from(from: Str) -> Text { start_action("end", from).finish() }

fn start_action(kind: Str, from: Str? = none) -> json.Writer {
  action = json.object().text("type", kind)
  if from is some(date) { action.put("from", "2027-{date}") } else { action }
}

// The body of an edit or a preview. It has just the fields that are given.
pub fn edit_body(
  base: Int,
  action: Str,
  note: Str? = none,
  rotations: List<Text>? = none,
  until_relieved: Bool? = none,
) -> Text {
  var body = json.object().put("base", base).raw("action", action)
  if note is some(text) { body = body.text("note", text) }
  if rotations is some(paths) { body = body.put("rotations", paths.map(path => id_of(path))) }
  if until_relieved is some(is_set) { body = body.put("until_relieved", is_set) }
  body.finish()
}

pub fn id_of(rotation: Str) -> Text { rotation.trim_prefix("/rotations/") }

// Edits a job or a rotation.
pub fn send_edit(client: TestClient, path: Str, base: Int, action: Str, note: Str = "") -> Reply {
  client.post("{path}/edits", edit_body(base, action, note))
}

// Reading replies

// Returns the first day of each of the rotation's trips from January to April.
pub fn departures(coordinator: TestClient, rotation: Str) -> List<Text> {
  reply = coordinator.get("{rotation}/trips?from=2027-01-01&to=2027-04-30")
  List.filled_by(reply.int_at("trips.size"), i => Text(reply.text_at("trips.{i}.first_day")[5..]))
}

// Reads a list of stretches, each as "03-02 03-22".
pub fn stretches(reply: Reply, list: Str) -> List<Text> {
  List.filled_by(reply.int_at("{list}.size"), i => {
    ["first_day", "last_day"].map(end => Text(reply.text_at("{list}.{i}.{end}")[5..])).join(" ")
  })
}

// Reads the ids in a list of returned exceptions. Each is the revision that made its exception.
pub fn ids_in(reply: Reply, list: Str) -> List<Int> {
  List.filled_by(reply.int_at("{list}.size"), i => reply.int_at("{list}.{i}.id"))
}

pub fn expect_error(reply: Reply, status: Int, code: Str) {
  expect reply.status() == status
  expect reply.text_at("error") == code
}

pub fn expect_refused_by(reply: Reply, rotation: Str, worker: Str, code: Str) {
  expect_error(reply, 409, code)
  expect reply.text_at("message").starts_with("rotation {id_of(rotation)} of {worker}: ")
}

pub const empty_report = `{"gaps":[],"double_coverage":[],"short_rests":[],"double_booked":[]}`

// A job with two partners

// Cora is a coordinator. The rest are a job and its two rotations.
pub data Crew { cora: TestClient, job: Text, ann: Text, bob: Text }

// Ann has 14/14 from January 5 (revision 1), and Bob from January 19 (revision 2).
pub fn with_crew(scene: fn(Crew)) {
  with_server(() => {
    (cora, _, _) = (appoint("cora"), sign_up("ann"), sign_up("bob"))
    job = add_job(cora, "Medic")
    ann = add_rotation(cora, job, "ann", "2027-01-05")
    bob = add_rotation(cora, job, "bob", "2027-01-19")
    scene(Crew { cora, job, ann, bob })
  })
}

pub const spring = "from=2027-03-01&to=2027-05-31"
pub const early_march = "from=2027-03-01&to=2027-03-10"

pub fn Crew.add_cyd(self, trips: Int? = none) -> Text {
  _ = sign_up("cyd")
  add_rotation(@cora, @job, "cyd", "2027-04-13", trips)
}

pub fn Crew.revision(self) -> Int { @cora.get("{@job}/rotations").int_at("revision") }

// Cora edits the job or one rotation, from its latest revision.
pub fn Crew.send(self, path: Str, action: Str) -> Reply {
  base = if path == @job { @revision() } else { @cora.get(path).int_at("revision") }
  send_edit(@cora, path, base, action)
}

pub fn Crew.preview(self, client: TestClient, base: Int, action: Str) -> Reply {
  client.post("{@job}/preview?{spring}", edit_body(base, action))
}

// Edits the job with `until_relieved`. By default, Cora sends it from the latest revision.
pub fn Crew.relieve(self, action: Str, base: Int? = none, sender: TestClient? = none) -> Reply {
  sent = edit_body(base else @revision(), action, note: "weather", until_relieved: true)
  (sender else @cora).post("{@job}/edits", sent)
}

pub fn Crew.preview_relief(
  self,
  action: Str,
  dates: Str = early_march,
  sender: TestClient? = none,
) -> Reply {
  sent = edit_body(@revision(), action, note: "weather", until_relieved: true)
  (sender else @cora).post("{@job}/preview?{dates}", sent)
}

pub fn Crew.report(self) -> Text {
  @cora.get("{@job}/report?from=2027-01-05&to=2027-12-31").body
}

// Returns a rotation's trips from March to May.
pub fn Crew.trips(self, rotation: Str) -> List<Text> {
  stretches(@cora.get("{rotation}/trips?{spring}"), "trips")
}

pub fn Crew.exceptions(self, rotation: Str) -> Reply { @cora.get("{rotation}/exceptions") }
