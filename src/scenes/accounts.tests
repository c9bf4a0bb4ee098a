// Signing up, and appointing coordinators.
import json
import server/scenarios { anonymous }
import ../main
import ./helpers {
  add_job, add_rotation, appoint, fortnights_from, log_in, set_role, sign_up, with_server,
}

with scenarios

test "only the admin appoints and dismisses coordinators" {
  with_server(() => {
    (cora, ann) = (appoint("cora"), sign_up("ann"))
    expect cora.get("/jobs").status() == 200
    for client in [cora, ann] {
      expect client.post("/roles", `{"name":"ann","role":"coordinator"}`).status() == 403
    }

    admin = log_in("admin")
    expect admin.post("/roles", `{"name":"nobody","role":"coordinator"}`).status() == 400
    expect admin.post("/roles", `{"name":"admin","role":"worker"}`).status() == 403
    expect admin.post("/roles", `{"name":"cora","role":"worker"}`).status() == 204
    expect cora.get("/jobs").status() == 403
  })
}

fn credentials(name: Str) -> Text {
  json.object().put("name", name).put("password", "a long password").finish()
}

test "a name with an @ can't sign up, and is told why" {
  with_server(() => {
    for name in ["dee@example.com", "dee@rig4"] {
      refused = anonymous().post("/join", credentials(name))
      expect refused.status() == 400
      expect refused.text_at("error") == "bad_name" and refused.text_at("message").contains("@")
      expect anonymous().post("/login", credentials(name)).status() == 401
    }

    (admin, _) = (log_in("admin"), sign_up("dee"))
    _ = add_rotation(admin, add_job(admin, "Medic"), "dee", "2027-01-05")
    set_role(admin, "dee", "coordinator")
  })
}

test "an account that already has an @ in its name still logs in" {
  scenarios.run(
    main.main,
    settings: ["ADMIN_NAME=dee@rig4", "ADMIN_PASSWORD=a long password"],
    () => {
      expect anonymous().post("/login", credentials("dee@rig4")).status() == 200
    },
  )
}

// These are what a lookup might trim, fold or take for part of an address.
const name_parts: List<Text> = [
  "dee",
  "Rig4",
  "@",
  "＠",
  ".com",
  "+",
  " ",
  "/",
  "é",
  "e\u{301}",
  "İ",
  "ß",
]

test "whoever signs up can be given a rotation and a role, by the name in their reply" (
  drawn: [(u8, u8, u8); 20],
  any_name: Text,
) {
  set_time_limit(5m)
  names = drawn.map(((a, b, c)) => [a, b, c].map(at => name_parts[at % name_parts.size]).join(""))
  with_server(() => {
    admin = log_in("admin")
    job = add_job(admin, "Medic")
    for name in names + [any_name] {
      joined = anonymous().post("/join", credentials(name))
      if joined.status() != 200 {
        expect joined.text_at("error") is "bad_name" | "taken"
        continue
      }

      given = joined.text_at("name")
      expect admin.post("{job}/rotations", fortnights_from(given, "2027-01-05")).status() == 201
      set_role(admin, given, "coordinator")
    }
  })
}
