// Helpers for the tests that run the real server on a simulated network, disk and clock.
import json
import server/scenarios { Reply, TestClient, anonymous, as_user }

pub const admin_settings: List<Text> = ["ADMIN_NAME=admin", "ADMIN_PASSWORD=admin password"]

pub fn sign_up(name: Str) -> TestClient {
  as_user(name).with_login(anonymous().post("/join", "name={name}&password={name}+password", :form))
}

pub fn appoint(name: Str) -> TestClient {
  coordinator = sign_up(name)
  set_role(log_in("admin"), name, "coordinator")
  coordinator
}

pub fn set_role(admin: TestClient, name: Str, role: Str) {
  body = json.object().put("name", name).put("role", role).finish()
  expect admin.post("/roles", body).status() == 204
}

pub fn log_in(name: Str) -> TestClient {
  as_user(name)
    .with_login(anonymous().post("/login", "name={name}&password={name}+password", :form))
}

// Returns the path of a new job.
pub fn add_job(coordinator: TestClient, name: Str) -> Text {
  job = json.object().put("name", name).put("min_rest_days", 7).finish()
  "/jobs/{coordinator.post("/jobs", job).text_at("id")}"
}

// Two weeks on and two weeks off.
pub fn fortnights_from(worker: Str, first_day: Str, trips: Int? = none) -> Text {
  body = json.object()
    .put("worker", worker)
    .put("first_day", first_day)
    .put("days_at_sea", 14)
    .put("days_at_home", 14)
  if trips is some(count) { body.put("trips", count).finish() } else { body.finish() }
}

// Returns the path of a new rotation.
pub fn add_rotation(
  coordinator: TestClient,
  job: Str,
  worker: Str,
  first_day: Str,
  trips: Int? = none,
) -> Text {
  reply = coordinator.post("{job}/rotations", fortnights_from(worker, first_day, trips))
  "/rotations/{reply.text_at("id")}"
}

// Returns the first day of each of the rotation's trips from January to April 2027, as "01-29".
pub fn departures(coordinator: TestClient, rotation: Str) -> List<Text> {
  reply = coordinator.get("{rotation}/trips?from=2027-01-01&to=2027-04-30")
  List.filled_by(reply.int_at("trips.size"), i => Text(reply.text_at("trips.{i}.first_day")[5..]))
}

// Returns the ids on a page of returned exceptions. Each is the revision that made its exception.
pub fn ids_in(page: Reply) -> List<Int> {
  List.filled_by(page.int_at("items.size"), i => page.int_at("items.{i}.id"))
}

pub fn send_edit(
  client: TestClient,
  rotation: Str,
  base: Int,
  action: Str,
  note: Str = "",
) -> Reply {
  client.post(
    "{rotation}/edits",
    "\{\"base\":{base},\"action\":{action},\"note\":{json.quote(note)}}",
  )
}
