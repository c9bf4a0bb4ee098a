// Creating and listing jobs and their rotations.
import server/scenarios { anonymous }
import ./helpers {
  add_job, add_rotation, appoint, cancel, departures, fortnights_from, log_in, send_edit, sign_up,
  with_server,
}

with scenarios

test "staff add a job, and nobody else does" {
  with_server(() => {
    medic = `{"name":"Medic","min_rest_days":7}`
    expect log_in("admin").post("/jobs", medic).text_at("name") == "Medic"
    expect log_in("admin").post("/jobs", `{"name":"","min_rest_days":7}`).status() == 400
    expect sign_up("ann").post("/jobs", medic).status() == 403
    expect anonymous().post("/jobs", medic).status() == 401
  })
}

test "jobs are listed in pages" {
  with_server(() => {
    cora = appoint("cora")
    _ = cora.post("/jobs", `{"name":"Medic","min_rest_days":7}`)
    _ = cora.post("/jobs", `{"name":"Cook","min_rest_days":7}`)

    first = cora.get("/jobs?limit=1")
    second = cora.get("/jobs?limit=1&cursor={first.text_at("next")}")
    expect first.text_at("items.0.name") == "Medic" and second.text_at("items.0.name") == "Cook"
    expect second.json_at("next") == "null"
  })
}

test "a rotation repeats from its first day" {
  with_server(() => {
    (cora, _) = (appoint("cora"), sign_up("ann"))
    job = add_job(cora, "Medic")
    rotation = add_rotation(cora, job, "ann", "2027-01-01")
    expect cora.get("{job}/rotations").text_at("items.0.worker") == "ann"
    expect cora.get(rotation).json_at("pattern")
      == `[{"first_trip":1,"last_trip":null,"first_day":"2027-01-01","days_at_sea":14,"days_at_home":14}]`
    expect departures(cora, rotation) == ["01-01", "01-29", "02-26", "03-26", "04-23"]
    expect cora.get("{rotation}/trips?from=2027-02-11&to=2027-02-25").json_at("trips")
      == `[{"trip":2,"first_day":"2027-01-29","last_day":"2027-02-11"}]`
  })
}

test "a rotation needs a job, a worker and dates that make sense" {
  with_server(() => {
    (cora, _) = (appoint("cora"), sign_up("ann"))
    job = add_job(cora, "Medic")
    expect cora.post("/jobs/none/rotations", fortnights_from("ann", "2027-01-01")).status() == 404
    for (worker, first_day) in [
      ("bo", "2027-01-01"),
      ("ann", "2027-02-30"),
      ("ann", "1999-12-31"),
    ] {
      expect cora.post("{job}/rotations", fortnights_from(worker, first_day)).status() == 400
    }

    rotation = add_rotation(cora, job, "ann", "2027-01-01")
    expect cora.get("{rotation}/trips?from=2027-01-01&to=2028-12-31").status() == 200
    expect cora.get("{rotation}/trips?from=2027-01-01&to=2029-01-01").status() == 400
    expect cora.get("{rotation}/trips?from=2027-01-02&to=2027-01-01").status() == 400
    expect cora.get("/rotations/none/trips?from=2027-01-01&to=2027-01-01").status() == 404
  })
}

test "a job's revision is the latest of its rotations', or 0" {
  with_server(() => {
    (cora, _) = (appoint("cora"), sign_up("ann"))
    (medic, cook) = (add_job(cora, "Medic"), add_job(cora, "Cook"))
    oldest = add_rotation(cora, medic, "ann", "2027-01-01")
    _ = add_rotation(cora, medic, "cora", "2027-01-15")
    expect cora.get("{cook}/rotations").body == `{"revision":0,"items":[]}`

    _ = send_edit(cora, oldest, 1, cancel(3))
    _ = add_rotation(cora, cook, "ann", "2027-01-15")
    expect cora.get("{medic}/rotations").int_at("revision") == 3
  })
}
