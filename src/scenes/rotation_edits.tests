// Editing one rotation, from its latest revision or an old one.
import tasks
import server/scenarios
import ./helpers {
  appoint, cancel, Crew, departures, end_from, expect_error, move, restore, send_edit, shift,
  split_from, with_crew, with_rotation,
}

with scenarios

test "a coordinator edits one trip, the trips from a date, or all of them" {
  with_rotation((cora, rotation) => {
    _ = send_edit(cora, rotation, 1, cancel(3), note: "Wedding")
    expect departures(cora, rotation) == ["01-01", "01-29", "03-26", "04-23"]
    _ = send_edit(cora, rotation, 2, shift(2, "02-01"))
    expect departures(cora, rotation) == ["01-01", "01-29", "03-28", "04-25"]
    _ = send_edit(cora, rotation, 3, shift(1))
    _ = send_edit(cora, rotation, 4, restore(3))
    expect departures(cora, rotation) == ["01-02", "01-30", "03-01", "03-29", "04-26"]

    history = cora.get("{rotation}/edits")
    expect history.int_at("items.size") == 5
    expect history.json_at("items.3.action") == cancel(3)
    expect history.text_at("items.3.author") == "cora"
      and history.text_at("items.3.note") == "Wedding"
  })
}

test "a rotation's edits are listed in pages, newest first, with its share of a job's" {
  with_crew(crew => {
    Crew { cora, job, ann, .. } = crew
    _ = crew.send(ann, cancel(3))
    _ = crew.send(job, shift(2, "03-01"))

    first = cora.get("{ann}/edits?limit=2")
    expect first.int_at("items.size") == 2
    expect [0, 1].map(i => first.int_at("items.{i}.revision")) == [4, 3]

    second = cora.get("{ann}/edits?limit=2&cursor={first.text_at("next")}")
    expect second.int_at("items.size") == 1 and second.int_at("items.0.revision") == 1
    expect not second.json_at("items.0").contains("action") and second.json_at("next") == "null"

    for limit in [0, 201] { expect cora.get("{ann}/edits?limit={limit}").status() == 400 }
  })
}

test "an edit that's refused says why, and saves nothing" {
  with_rotation((cora, rotation) => {
    _ = send_edit(cora, rotation, 1, end_from("04-01"))
    for (action, status, code) in [
      (shift(-1, "01-29"), 409, "changes_earlier_day"),
      (shift(-15, "01-02"), 409, "overlaps_previous_trip"),
      (split_from("04-01"), 409, "no_trips"),
      (cancel(5), 400, "no_such_trip"),
      (move(1, "01-02", "01-01"), 400, "bad_dates"),
    ] {
      expect_error(send_edit(cora, rotation, 2, action), status, code)
    }

    // A misspelled date mustn't turn into an edit of the entire pattern.
    expect send_edit(cora, rotation, 2, `{"type":"shift","form":"2027-02-01","days":1}`).status()
      == 400
    expect cora.get(rotation).int_at("revision") == 2
  })
}

test "a note has at most 1,000 bytes, and a moved trip at most 365 days" {
  with_crew(crew => {
    Crew { cora, job, ann, .. } = crew
    for (path, base) in [(ann, 1), (job, 2)] {
      expect send_edit(cora, path, base, shift(1), note: "é".repeat(501)).status() == 400
    }

    too_long = `{"type":"move","trip":1,"first_day":"2027-01-01","last_day":"2028-01-01"}`
    expect_error(crew.send(ann, too_long), 400, "bad_dates")
    longest = send_edit(cora, ann, 1, move(1, "01-01", "12-31"), note: "é".repeat(500))
    expect longest.int_at("revision") == 3
  })
}

test "an edit from an old revision is merged, refused or returned" {
  with_rotation((cora, rotation) => {
    dev = appoint("dev")
    _ = send_edit(dev, rotation, 1, shift(28))
    _ = send_edit(dev, rotation, 2, end_from("04-01"))

    // Cora still sees trip 2 on January 29, which is now the date of trip 1.
    expect send_edit(cora, rotation, 1, cancel(2)).int_at("returned.size") == 0
    expect departures(cora, rotation) == ["01-29", "03-26"]

    expect send_edit(cora, rotation, 1, cancel(4)).int_at("returned.size") == 1
    expect cora.get("/me/returned").json_at("items.0.made_by.action") == cancel(4)

    for (base, action, code) in [
      (3, restore(2), "trip_edited"),
      (1, restore(4), "trip_gone"),
      (1, shift(28), "pattern_edited"),
      (6, cancel(1), "no_such_revision"),
    ] {
      expect send_edit(dev, rotation, base, action).text_at("error") == code
    }
  })
}

test "taking back your own cancellation doesn't undo another's that you haven't seen" {
  with_rotation((cora, rotation) => {
    (dev, restore) = (appoint("dev"), restore(3))
    for author in [dev, cora] { _ = send_edit(author, rotation, 1, cancel(3)) }

    expect send_edit(dev, rotation, 2, restore).status() == 409
    expect not departures(cora, rotation).has("02-26")

    attached = dev.get("{rotation}/exceptions")
    expect attached.text_at("items.0.made_by.author") == "dev"
    expect attached.text_at("items.0.also_made_by.0.author") == "cora"
    expect send_edit(dev, rotation, 3, restore).status() == 200
    expect departures(cora, rotation).has("02-26")
  })
}

// With `only: []`, `simulate` has no faults, and tries the server's tasks in many orders.
test "coordinators who edit at the same time lose none of each other's work" {
  with_rotation((cora, rotation) => {
    edits = [
      (cora, cancel(2)),
      (appoint("dev"), shift(2)),
      (appoint("eve"), split_from("02-10")),
      (appoint("fay"), move(4, "03-20", "04-01")),
    ]

    replies = simulate(
      only: [],
      () => tasks.map(edits, ((client, action)) => send_edit(client, rotation, 1, action)),
    )
    expect replies.map(reply => reply.int_at("revision")).sorted() == [2, 3, 4, 5]
    expect departures(cora, rotation) == ["01-03", "02-28", "03-20", "04-25"]
  })
}

test "when two coordinators make the same shift at once, it's made once" {
  with_rotation((cora, rotation) => {
    clients = [cora, appoint("dev")]
    statuses = simulate(
      only: [],
      () => tasks.map(clients, client => send_edit(client, rotation, 1, shift(2)).status()),
    )
    expect statuses.sorted() == [200, 409]
    expect departures(cora, rotation)[0] == "01-03"
  })
}
