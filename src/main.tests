// These tests run the real server on a simulated network, disk and clock.
import server/scenarios { anonymous }
import ./scenes { admin_settings, appoint, log_in, sign_up }

with scenarios

fn with_server(scene: fn()) { scenarios.run(main, settings: admin_settings, scene) }

test "staff add a job, and nobody else does" {
  with_server(() => {
    medic = `{"name":"Medic","min_rest_days":7}`
    expect log_in("admin").post("/jobs", medic).text_at("name") == "Medic"
    expect log_in("admin").post("/jobs", `{"name":"","min_rest_days":7}`).status() == 400
    expect sign_up("ann").post("/jobs", medic).status() == 403
    expect anonymous().post("/jobs", medic).status() == 401
  })
}

test "only the admin appoints and dismisses coordinators" {
  with_server(() => {
    (cora, ann) = (appoint("cora"), sign_up("ann"))
    expect cora.get("/jobs").status() == 200
    for client in [cora, ann] {
      expect client.post("/roles", `{"name":"ann","role":"coordinator"}`).status() == 403
    }

    admin = log_in("admin")
    expect admin.post("/roles", `{"name":"nobody","role":"coordinator"}`).status() == 400
    expect admin.post("/roles", `{"name":"admin","role":"worker"}`).status() == 403
    expect admin.post("/roles", `{"name":"cora","role":"worker"}`).status() == 204
    expect cora.get("/jobs").status() == 403
  })
}

test "jobs are listed in pages" {
  with_server(() => {
    cora = appoint("cora")
    _ = cora.post("/jobs", `{"name":"Medic","min_rest_days":7}`)
    _ = cora.post("/jobs", `{"name":"Cook","min_rest_days":7}`)

    first = cora.get("/jobs?limit=1")
    second = cora.get("/jobs?limit=1&cursor={first.text_at("next")}")
    expect first.text_at("items.0.name") == "Medic" and second.text_at("items.0.name") == "Cook"
    expect second.json_at("next") == "null"
  })
}
