// Exceptions that go back to their authors: when they do, and who reads and dismisses them.
import tasks
import server/scenarios { Reply, TestClient, anonymous, kill, start, wait }
import ./helpers {
  appoint, cancel, departures, end_from, ids_in, log_in, move, restore, rhythm, send_edit, set_role,
  shift, with_crew, with_rotation,
}

with scenarios

test "a new rhythm reattaches one exception, and sends another back to its author" {
  with_rotation((cora, rotation) => {
    dev = appoint("dev")
    _ = send_edit(cora, rotation, 1, cancel(3), note: "Wedding")
    _ = send_edit(cora, rotation, 2, cancel(4), note: "Course")
    reply = send_edit(dev, rotation, 3, rhythm(21, 21))
    expect reply.int_at("returned.size") == 1
      and reply.text_at("returned.0.made_by.author") == "cora"

    attached = dev.get("{rotation}/exceptions")
    expect attached.int_at("items.size") == 1 and attached.int_at("items.0.trip") == 3
    expect attached.text_at("items.0.made_by.note") == "Course"
    expect attached.json_at("items.0.planned")
      == `{"first_day":"2027-03-26","last_day":"2027-04-15"}`

    returned = cora.get("/me/returned")
    expect returned.json_at("items") == reply.json_at("returned")
    expect returned.text_at("items.0.made_by.note") == "Wedding"
      and returned.int_at("items.0.lost_at") == 4
    expect returned.json_at("items.0.planned")
      == `{"first_day":"2027-02-26","last_day":"2027-03-11"}`

    expect dev.get("/me/returned").int_at("items.size") == 0
    expect dev.delete("/me/returned/2").status() == 404
    expect cora.delete("/me/returned/2").status() == 204
    expect cora.get("/me/returned").int_at("items.size") == 0
  })
}

test "when two coordinators cancel one trip, both hear that it's lost" {
  coras_base = each(1, 2)
  with_rotation((cora, rotation) => {
    (dev, cancel) = (appoint("dev"), cancel(3))
    _ = send_edit(dev, rotation, 1, cancel, note: "Course")
    expect send_edit(cora, rotation, coras_base, cancel, note: "Wedding").status() == 200

    _ = send_edit(dev, rotation, 3, rhythm(21, 21))
    for (author, note) in [(dev, "Course"), (cora, "Wedding")] {
      returned = author.get("/me/returned")
      expect returned.int_at("items.size") == 1
      expect returned.text_at("items.0.made_by.note") == note
    }
  })
}

test "a move returns the cancel that it replaces, and taking back your own returns nothing" {
  with_crew(crew => {
    (cora, dev, ann) = (crew.cora, appoint("dev"), crew.ann)
    _ = send_edit(dev, ann, 1, cancel(3), note: "surgery")
    expect send_edit(cora, ann, 1, cancel(5)).int_at("revision") == 4

    moved = send_edit(cora, ann, 4, move(3, "03-03", "03-16"))
    expect ids_in(moved, "returned") == [3] and moved.int_at("returned.0.lost_at") == 5
    expect moved.text_at("returned.0.made_by.note") == "surgery"
    expect moved.json_at("returned.0.planned")
      == `{"first_day":"2027-03-02","last_day":"2027-03-15"}`

    for trip in [3, 5] {
      expect ids_in(crew.send(ann, restore(trip)), "returned") == []
    }

    expect dev.get("/me/returned").json_at("items") == moved.json_at("returned")
    expect cora.get("/me/returned").json_at("items") == "[]"
  })
}

test "a shared cancel goes back to each of its authors but the one who restores the trip" {
  (restorer, expected) = each(("cora", 5), ("dev", 3))
  with_crew(crew => {
    dev = appoint("dev")
    for (author, trip) in [(crew.cora, 3), (crew.cora, 4), (dev, 3)] {
      expect ids_in(send_edit(author, crew.ann, 1, cancel(trip)), "returned") == []
    }

    expect ids_in(send_edit(log_in(restorer), crew.ann, 5, restore(3)), "returned") == [expected]
  })
}

test "a retry gets its first reply, and doesn't return a dismissed exception again" {
  with_crew(crew => {
    dev = appoint("dev")
    for (author, base) in [(dev, 1), (dev, 3), (crew.cora, 4)] {
      _ = send_edit(author, crew.ann, base, move(3, "03-03", "03-16"))
    }

    keyed = crew.cora.with_header("idempotency-key", "k")
    canceled = send_edit(keyed, crew.ann, 5, cancel(3))
    expect canceled.int_at("revision") == 6 and ids_in(canceled, "returned") == [3, 4]
    expect dev.delete("/me/returned/3").status() == 204

    expect send_edit(keyed, crew.ann, 5, cancel(3)).body == canceled.body
    expect crew.revision() == 6 and ids_in(dev.get("/me/returned"), "items") == [4]
  })
}

test "an edit of one rotation lists what it returns by id" {
  with_crew(crew => {
    for (author, trip) in [(crew.cora, 3), (crew.cora, 4), (appoint("dev"), 3)] {
      _ = send_edit(author, crew.ann, 1, cancel(trip))
    }

    expect ids_in(crew.send(crew.ann, end_from("03-01")), "returned") == [3, 4, 5]
  })
}

test "a move that until_relieved replaces goes back to its author, as the preview says" {
  with_crew(crew => {
    (dev, delay) = (appoint("dev"), shift(2, "03-01"))
    _ = send_edit(dev, crew.bob, 2, move(2, "02-17", "03-01"))
    shown = crew.preview_relief(delay)
    expect ids_in(shown, "returned") == [3] and dev.get("/me/returned").json_at("items") == "[]"
    expect ids_in(crew.preview_relief(delay, sender: dev), "returned") == []

    saved = crew.relieve(delay)
    expect saved.int_at("revision") == 6 and crew.trips(crew.bob)[0] == "02-17 03-03"
    expect saved.json_at("returned") == shown.json_at("returned")
    expect saved.int_at("returned.0.lost_at") == 6
    expect saved.json_at("returned.0.planned")
      == `{"first_day":"2027-02-16","last_day":"2027-03-01"}`

    kill()
    start([])
    expect dev.get("/me/returned").json_at("items") == saved.json_at("returned")
  })
}

test "a replaced move has the dates that the shift has just planned for its trip" {
  with_crew(crew => {
    _ = send_edit(appoint("dev"), crew.ann, 1, move(3, "02-28", "03-15"))
    expect crew.relieve(shift(2, "03-01")).json_at("returned.0.planned")
      == `{"first_day":"2027-03-04","last_day":"2027-03-17"}`
  })
}

test "the admin looks after a former coordinator's returned exceptions, until she's back" {
  with_rotation((cora, rotation) => {
    (admin, dev) = (log_in("admin"), appoint("dev"))
    _ = send_edit(cora, rotation, 1, cancel(3))
    _ = send_edit(cora, rotation, 2, cancel(4))
    _ = send_edit(dev, rotation, 3, cancel(5))
    set_role(admin, "cora", "worker")
    ended = send_edit(dev, rotation, 4, end_from("02-01"))

    waiting = admin.get("/returned")
    expect ids_in(waiting, "items") == [2, 3]
    expect waiting.json_at("items.0") == ended.json_at("returned.0")
    for (client, status) in [(dev, 403), (cora, 403), (anonymous(), 401)] {
      expect client.get("/returned").status() == status
      expect client.delete("/returned/2").status() == status
    }

    expect admin.delete("/returned/2").status() == 204
    for id in ["4", "2", "1", "99", "-1", "x"] {
      expect admin.delete("/returned/{id}").status() == 404
    }

    kill()
    start([])
    set_role(admin, "cora", "coordinator")
    expect ids_in(cora.get("/me/returned"), "items") == [3]
      and ids_in(dev.get("/me/returned"), "items") == [4]
    expect admin.get("/returned").body == `{"items":[],"next":null}`
    expect admin.delete("/returned/3").status() == 404
  })
}

test "a former coordinator's cancel waits for the admin once its shifted trip is restored" {
  with_crew(crew => {
    admin = log_in("admin")
    _ = send_edit(appoint("dev"), crew.ann, 1, cancel(3))
    set_role(admin, "dev", "worker")
    _ = crew.send(crew.job, shift(2, "03-01"))

    restored = crew.send(crew.ann, restore(3))
    expect ids_in(restored, "returned") == [3] and restored.int_at("returned.0.lost_at") == 6
    expect restored.json_at("returned.0.made_by.action") == cancel(3)
    expect restored.json_at("returned.0.planned")
      == `{"first_day":"2027-03-04","last_day":"2027-03-17"}`
    expect admin.get("/returned").json_at("items") == restored.json_at("returned")
  })
}

type Author = cora | dev | admin

// The last two pick from all of the exceptions that were ever returned.
data Event =
  | loses_exception(Author)
  | changes_role(Author)
  | dismisses_as_own(Author, u8)
  | dismisses_as_admin(Author, u8)

// Reads a list of returned exceptions in pages of two.
fn all_ids(client: TestClient, path: Str) -> List<Int> {
  var ids = List<Int>(), cursor = ""
  loop {
    page = client.get("{path}?limit=2&cursor={cursor}")
    expect ids_in(page, "items").size <= 2
    ids += ids_in(page, "items")
    if page.json_at("next") == "null" { return ids }
    cursor = page.text_at("next")
  }
}

test "a returned exception is always in one person's list, and only they dismiss it" (
  events: [Event; 10],
) {
  set_time_limit(5m)
  with_rotation((cora, rotation) => {
    admin = log_in("admin")
    clients = [cora, appoint("dev"), admin]
    _ = send_edit(admin, rotation, 1, end_from("02-01"))

    var serves = [true; 3], made = List<Int>(), waiting = List<(Int, Author)>()
    opening = [Author.dev, :cora, :admin, :dev].map(author => Event.loses_exception(author))
    for event in opening + events {
      match event {
        :loses_exception(who) => if serves[Int(who)] {
          id = send_edit(clients[Int(who)], rotation, 1, cancel(3)).int_at("revision")
          made.push(id)
          waiting.push((id, who))
        }
        :changes_role(who) => if who != :admin {
          serves[Int(who)] = not serves[Int(who)]
          set_role(admin, who.name, if serves[Int(who)] { "coordinator" } else { "worker" })
        }
        :dismisses_as_own(who, pick) | :dismisses_as_admin(who, pick) => {
          id = made[pick % made.size]
          (path, may_ask, is_theirs) = if event is :dismisses_as_own(_, _) {
            ("/me/returned", serves[Int(who)], waiting.has((id, who)))
          } else {
            (
              "/returned",
              who == :admin,
              waiting.any(((other, author)) => other == id and not serves[Int(author)]),
            )
          }

          status = clients[Int(who)].delete("{path}/{id}").status()
          expect status == if not may_ask { 403 } else if is_theirs { 204 } else { 404 }
          if status == 204 { waiting.retain(((other, _)) => other != id) }
        }
      }

      for who in Author.all.filter(author => serves[Int(author)]) {
        own = waiting.filter(((_, author)) => author == who)
        expect all_ids(clients[Int(who)], "/me/returned") == own.map(((id, _)) => id)
      }

      left = waiting.filter(((_, author)) => not serves[Int(author)])
      expect all_ids(admin, "/returned") == left.map(((id, _)) => id)
    }
  })
}

test "the admin can't dismiss an exception once its author has it back" {
  with_rotation((cora, rotation) => {
    admin = log_in("admin")
    _ = send_edit(cora, rotation, 1, cancel(3))
    _ = send_edit(cora, rotation, 2, end_from("02-01"))
    set_role(admin, "cora", "worker")
    takers = simulate(only: [], () => tasks.map_index(3, i => {
      if i > 0 { return admin.delete("/returned/2").status() == 204 }
      set_role(admin, "cora", "coordinator")
      ids_in(cora.get("/me/returned"), "items") == [2]
    }))

    expect takers.count(has_it => has_it) == 1
    expect ids_in(cora.get("/me/returned"), "items").has(2) == takers[0]
  })
}

// `with_faults` runs an edit that returns an exception.
fn expect_all_or_nothing(with_faults: fn(TestClient, Str, Str) -> Reply) {
  with_rotation((cora, rotation) => {
    _ = send_edit(cora, rotation, 1, cancel(3))
    (keyed, end) = (cora.with_header("idempotency-key", "k"), end_from("02-01"))
    reply = with_faults(keyed, rotation, end)
    if reply.end is :status(200) { expect cora.get(rotation).int_at("revision") == 3 }

    // An edit that got an error may still be on its way to the disk, and could land between two
    // reads.
    wait(1m)
    is_saved = cora.get(rotation).int_at("revision") == 3
    expect cora.get("/me/returned").int_at("items.size") == if is_saved { 1 } else { 0 }
    expect cora.get("{rotation}/exceptions").int_at("items.size") == if is_saved { 0 } else { 1 }

    expect send_edit(keyed, rotation, 2, end).int_at("revision") == 3
    expect cora.get("/me/returned").int_at("items.size") == 1
    expect departures(cora, rotation) == ["01-01", "01-29"]
  })
}

// This tries a crash, a power loss, a full disk and a failed sync at each write.
test "whatever fails, an exception is on its trip or returned, and a retry edits once" {
  expect_all_or_nothing((cora, rotation, end) => simulate(() => send_edit(cora, rotation, 2, end)))
}

test "an edit that's saved after its request has failed is saved whole, and once" {
  expect_all_or_nothing(
    (cora, rotation, end) => simulate(
      replay: "task_panic(Disk.sync_yielding, 1), cancel(Disk.sync_yielding, 2), order(3407131530)",
      () => send_edit(cora, rotation, 2, end),
    )
  )
}
