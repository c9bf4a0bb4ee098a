// These tests run the real server on a simulated network, disk and clock.
import server/scenarios { anonymous }
import ./scenes {
  add_job, add_rotation, admin_settings, appoint, departures, fortnights_from, log_in, sign_up,
}

with scenarios

fn with_server(scene: fn()) { scenarios.run(main, settings: admin_settings, scene) }

test "staff add a job, and nobody else does" {
  with_server(() => {
    medic = `{"name":"Medic","min_rest_days":7}`
    expect log_in("admin").post("/jobs", medic).text_at("name") == "Medic"
    expect log_in("admin").post("/jobs", `{"name":"","min_rest_days":7}`).status() == 400
    expect sign_up("ann").post("/jobs", medic).status() == 403
    expect anonymous().post("/jobs", medic).status() == 401
  })
}

test "only the admin appoints and dismisses coordinators" {
  with_server(() => {
    (cora, ann) = (appoint("cora"), sign_up("ann"))
    expect cora.get("/jobs").status() == 200
    for client in [cora, ann] {
      expect client.post("/roles", `{"name":"ann","role":"coordinator"}`).status() == 403
    }

    admin = log_in("admin")
    expect admin.post("/roles", `{"name":"nobody","role":"coordinator"}`).status() == 400
    expect admin.post("/roles", `{"name":"admin","role":"worker"}`).status() == 403
    expect admin.post("/roles", `{"name":"cora","role":"worker"}`).status() == 204
    expect cora.get("/jobs").status() == 403
  })
}

test "jobs are listed in pages" {
  with_server(() => {
    cora = appoint("cora")
    _ = cora.post("/jobs", `{"name":"Medic","min_rest_days":7}`)
    _ = cora.post("/jobs", `{"name":"Cook","min_rest_days":7}`)

    first = cora.get("/jobs?limit=1")
    second = cora.get("/jobs?limit=1&cursor={first.text_at("next")}")
    expect first.text_at("items.0.name") == "Medic" and second.text_at("items.0.name") == "Cook"
    expect second.json_at("next") == "null"
  })
}

test "a rotation repeats from its first day" {
  with_server(() => {
    (cora, _) = (appoint("cora"), sign_up("ann"))
    job = add_job(cora, "Medic")
    rotation = add_rotation(cora, job, "ann", "2027-01-01")
    expect cora.get("{job}/rotations").text_at("items.0.worker") == "ann"
    expect cora.get(rotation).json_at("pattern")
      == `[{"first_trip":1,"last_trip":null,"first_day":"2027-01-01","days_at_sea":14,"days_at_home":14}]`
    expect departures(cora, rotation) == ["01-01", "01-29", "02-26", "03-26", "04-23"]
    expect cora.get("{rotation}/trips?from=2027-02-11&to=2027-02-25").json_at("trips")
      == `[{"trip":2,"first_day":"2027-01-29","last_day":"2027-02-11"}]`
  })
}

test "a rotation needs a job, a worker and dates that make sense" {
  with_server(() => {
    (cora, _) = (appoint("cora"), sign_up("ann"))
    job = add_job(cora, "Medic")
    expect cora.post("/jobs/none/rotations", fortnights_from("ann", "2027-01-01")).status() == 404
    for (worker, first_day) in [
      ("bo", "2027-01-01"),
      ("ann", "2027-02-30"),
      ("ann", "1999-12-31"),
    ] {
      expect cora.post("{job}/rotations", fortnights_from(worker, first_day)).status() == 400
    }

    rotation = add_rotation(cora, job, "ann", "2027-01-01")
    expect cora.get("{rotation}/trips?from=2027-01-01&to=2028-12-31").status() == 200
    expect cora.get("{rotation}/trips?from=2027-01-01&to=2029-01-01").status() == 400
    expect cora.get("{rotation}/trips?from=2027-01-02&to=2027-01-01").status() == 400
    expect cora.get("/rotations/none/trips?from=2027-01-01&to=2027-01-01").status() == 404
  })
}
