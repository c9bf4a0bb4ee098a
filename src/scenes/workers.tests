// What workers see of their own dates.
import tasks
import server/scenarios
import ./helpers {
  add_job, add_rotation, appoint, cancel, log_in, restore, send_edit, shift, sign_up, with_rotation,
  with_server,
}

with scenarios

test "a worker fetches their own trips, and then only what has changed" {
  with_server(() => {
    (cora, ann, bo) = (appoint("cora"), sign_up("ann"), sign_up("bo"))
    (job, window) = (add_job(cora, "Medic"), "from=2027-01-01&to=2027-02-20")
    rotation = add_rotation(cora, job, "ann", "2027-01-01")
    _ = add_rotation(cora, job, "bo", "2027-01-15")

    trips = ann.get("/me/trips?{window}")
    expect trips.int_at("revision") == 1 and trips.int_at("items.size") == 1
    expect trips.text_at("items.0.job") == "Medic" and trips.int_at("items.0.trips.size") == 2
    expect ann.get("/me/changes?{window}").json_at("items.0.added")
      == trips.json_at("items.0.trips")

    // Edits that undo each other aren't a change.
    _ = send_edit(cora, rotation, 1, cancel(1))
    _ = send_edit(cora, rotation, 3, shift(2, "01-20"))
    _ = send_edit(cora, rotation, 4, restore(1))
    changes = ann.get("/me/changes?{window}&since=1")
    expect changes.int_at("revision") == 5
    expect changes.json_at("items.0.added")
      == `[{"first_day":"2027-02-12","last_day":"2027-02-13"}]`
    expect changes.json_at("items.0.removed")
      == `[{"first_day":"2027-01-29","last_day":"2027-01-30"}]`

    expect ann.get("/me/changes?{window}&since=5").body == `{"revision":5,"items":[]}`
    expect bo.get("/me/changes?{window}&since=2").body == `{"revision":2,"items":[]}`
    expect bo.get("/me/changes?{window}&since=5").status() == 400
    expect ann.get(rotation).status() == 403
  })
}

test "one revision marks a worker's place in all of their rotations" {
  with_server(() => {
    (cora, ann) = (appoint("cora"), sign_up("ann"))
    changes = "/me/changes?from=2027-01-01&to=2027-01-31&since="
    expect ann.get("{changes}0").body == `{"revision":0,"items":[]}`

    medic = add_rotation(cora, add_job(cora, "Medic"), "ann", "2027-01-01")
    _ = add_rotation(cora, add_job(cora, "Cook"), "ann", "2027-01-15")
    _ = send_edit(cora, medic, 1, cancel(1))
    expect ann.get("{changes}1").int_at("items.size") == 2

    latest = ann.get("{changes}2")
    expect latest.int_at("revision") == 3 and latest.int_at("items.size") == 1
    expect latest.json_at("items.0.removed")
      == `[{"first_day":"2027-01-01","last_day":"2027-01-14"}]`
  })
}

test "a worker who asks during an edit hears of it exactly once" {
  with_rotation((cora, rotation) => {
    (ann, changes) = (log_in("ann"), "/me/changes?from=2027-01-01&to=2027-04-30&since=")
    replies = simulate(only: [], () => tasks.map_index(2, i => {
      if i == 0 { ann.get("{changes}1") } else { send_edit(cora, rotation, 1, cancel(2)) }
    }))

    next = ann.get("{changes}{replies[0].int_at("revision")}")
    expect replies[0].int_at("items.size") + next.int_at("items.size") == 1
  })
}

test "a worker's replies don't change when their partner's trips do" {
  with_server(() => {
    (cora, _, bo) = (appoint("cora"), sign_up("ann"), sign_up("bo"))
    job = add_job(cora, "Medic")
    _ = add_rotation(cora, job, "bo", "2027-01-15")
    window = "from=2027-01-01&to=2027-04-30"
    paths = ["/me/trips?{window}", "/me/changes?{window}", "/me/changes?{window}&since=1"]
    before = paths.map(path => bo.get(path).body)

    partner = add_rotation(cora, job, "ann", "2027-01-01")
    expect send_edit(cora, partner, 2, cancel(2)).status() == 200
    expect paths.map(path => bo.get(path).body) == before

    expect bo.post("/logout", "").status() == 204
    expect paths.all(path => bo.get(path).status() == 401)
  })
}
