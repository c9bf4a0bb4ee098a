// These tests run the real server on a simulated network, disk and clock.
import server/scenarios { anonymous }
import ./scenes { admin_settings, log_in, sign_up }

with scenarios

fn with_server(scene: fn()) { scenarios.run(main, settings: admin_settings, scene) }

test "staff add a job, and nobody else does" {
  with_server(() => {
    medic = `{"name":"Medic","min_rest_days":7}`
    expect log_in("admin").post("/jobs", medic).text_at("name") == "Medic"
    expect log_in("admin").post("/jobs", `{"name":"","min_rest_days":7}`).status() == 400
    expect sign_up("ann").post("/jobs", medic).status() == 403
    expect anonymous().post("/jobs", medic).status() == 401
  })
}
