// These tests find every route by themselves, including any that's added later. The server's other
// tests are in scenes/, by subject.
import server/access_test { Customer }
import server/request_search
import server/scenarios
import server/two_worlds
import ./scenes/helpers {
  add_job, add_rotation, appoint, cancel, edit_body, end_from, log_in, move, restore, rhythm,
  send_edit, set_role, shift, sign_up, split_from, with_server,
}

with scenarios

// It's workers who are kept apart. This one's rotation has an exception, and has lost another.
fn set_up_worker(name: Str) -> Customer {
  (worker, coordinator) = (sign_up(name), appoint("{name}-boss"))
  job = add_job(coordinator, "Medic {name}")
  rotation = add_rotation(coordinator, job, name, "2027-01-01")
  first_revision = coordinator.get(rotation).int_at("revision")
  for action in [
    rhythm(14, 21),
    split_from("03-01"),
    restore(1),
    cancel(9),
    move(2, "01-20", "02-03"),
    shift(2, "02-10"),
    end_from("06-01"),
  ] {
    base = coordinator.get(rotation).int_at("revision")
    expect send_edit(coordinator, rotation, base, action, note: "About {name}").status() == 200
  }

  // Without an example, the searches take minutes to find an exception that can be dismissed.
  late = send_edit(coordinator, rotation, first_revision, cancel(20))
  expect coordinator.delete("/me/returned/{late.int_at("returned.0.id")}").status() == 204

  // A former coordinator leaves an exception for the admin.
  _ = send_edit(appoint("{name}-former"), rotation, first_revision, cancel(20))
  set_role(log_in("admin"), "{name}-former", "worker")

  window = "from=2027-01-01&to=2027-04-30"
  partner = add_rotation(coordinator, job, name, "2027-01-15")
  for route in ["preview?{window}", "edits"] {
    base = coordinator.get("{job}/rotations").int_at("revision")
    body = edit_body(base, shift(1, "02-20"), until_relieved: true)
    expect coordinator.post("{job}/{route}", body).status() == 200
  }

  for action in [
    rhythm(21, 21, "03-01"),
    shift(1, "03-01"),
    end_from("05-01"),

    // The access test repeats the last edit from its old base, and only a split never collides.
    split_from("04-01"),
  ] {
    base = coordinator.get("{job}/rotations").int_at("revision")
    body = edit_body(base, action, note: "", rotations: [rotation, partner], until_relieved: false)
    expect coordinator.post("{job}/preview?{window}", body).status() == 200

    // The search can't replay a list of ids, so only the last edit has one.
    saved = if action.contains("split") {
      coordinator.post("{job}/edits", body)
    } else {
      send_edit(coordinator, job, base, action)
    }

    expect saved.status() == 200
  }

  for path in ["{job}/report", "{rotation}/trips"] {
    expect coordinator.get("{path}?{window}").status() == 200
  }

  for path in ["/me/trips", "/me/changes"] { expect worker.get("{path}?{window}").status() == 200 }

  Customer {
    people: [worker],
    staff: [log_in("admin"), coordinator],
    staff_only: ["/jobs/*", "/rotations/*", "/me/returned/*", "/returned/*", "/roles"],
    refused: [(coordinator, "/returned/*")],
  }
}

test "no route lets a worker edit, or see another's dates" {
  set_time_limit(5m)
  access_test.run(with_server, set_up_worker)
}

test "no sequence of requests breaks a rule or panics" (seed: request_search.Seed) {
  set_time_limit(5m)
  request_search.run(with_server, seed, set_up_worker)
}

// This tries each id and date in the scene with every other, so keep the scene small: a call of
// `also_get` with one more date is enough to stop it finishing. It picks its own windows, around
// the simulated date of 2027-03-01.
test "Bo can't tell what Ann's dates are" {
  set_time_limit(5m)
  two_worlds.run(with_server, worlds => {
    (admin, ann, bo) = (log_in("admin"), sign_up("ann"), sign_up("bo"))
    job = add_job(admin, "Medic")
    _ = add_rotation(admin, job, "bo", "2027-01-01")
    rotation = add_rotation(admin, job, "ann", "2027-01-01")
    _ = worlds.secretly(owner: ann, outsiders: [bo], () => send_edit(admin, rotation, 2, shift(2)))
  })
}
