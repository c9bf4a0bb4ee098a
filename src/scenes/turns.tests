// A job's rhythm, in which its partners take turns.
import server/scenarios
import ./helpers {
  cancel, Crew, edit_body, empty_report, expect_error, rhythm, send_edit, shift, spring, with_crew,
}

with scenarios

test "a job's rhythm makes partners take turns, and a late cancel finds its trip" {
  with_crew(crew => {
    Crew { cora, job, ann, bob } = crew
    expect crew.send(job, rhythm(21, 21, "03-01")).int_at("revision") == 4
    expect crew.trips(ann) == ["03-02 03-22", "04-13 05-03", "05-25 06-14"]
    expect crew.trips(bob) == ["02-16 03-01", "03-23 04-12", "05-04 05-24"]
    expect crew.report() == empty_report
    expect cora.get("{bob}/edits").json_at("items.0.action") == rhythm(21, 21, "03-01")

    expect send_edit(cora, bob, 2, cancel(5)).int_at("returned.size") == 0
    expect crew.trips(bob) == ["02-16 03-01", "03-23 04-12"]
  })
}

test "the partner who was next to leave takes the first turn" {
  with_crew(crew => {
    _ = crew.send(crew.job, rhythm(21, 21, "03-10"))
    expect crew.trips(crew.ann)[..2] == ["03-02 03-15", "04-06 04-26"]
    expect crew.trips(crew.bob)[1] == "03-16 04-05"
  })
}

test "turns may overlap for a handover" {
  with_crew(crew => {
    _ = crew.send(crew.job, rhythm(22, 20, "03-01"))
    expect crew.trips(crew.ann)[0] == "03-02 03-23" and crew.trips(crew.bob)[1] == "03-23 04-13"
  })
}

test "restating a job's rhythm puts its partners back in step" {
  with_crew(crew => {
    Crew { cora, job, ann, bob } = crew
    years = [ann, bob].map(rotation => "{rotation}/trips?from=2027-01-01&to=2028-12-31")
    at_first = years.map(path => cora.get(path).json_at("trips"))
    _ = crew.send(bob, shift(3, "03-01"))
    _ = crew.send(ann, shift(1, "04-20"))
    expect crew.send(job, rhythm(14, 14, "03-01")).int_at("revision") == 6
    expect years.map(path => cora.get(path).json_at("trips")) == at_first
  })
}

test "a job's rhythm has to divide evenly among its partners" {
  with_crew(crew => {
    Crew { cora, job, ann, bob } = crew
    for uneven in [rhythm(21, 14, "03-01"), rhythm(14, 28, "03-01")] {
      expect_error(crew.send(job, uneven), 409, "uneven_turns")
    }

    cyd = crew.add_cyd()
    expect_error(crew.send(job, rhythm(21, 21, "03-01")), 409, "uneven_turns")
    expect cora.post("{job}/preview?{spring}", edit_body(3, rhythm(21, 21, "03-01"), rotations: [
      ann,
      bob,
    ])).status() == 200
    expect crew.send(job, rhythm(14, 28, "03-01")).int_at("revision") == 6
    expect crew.trips(ann)[..2] == ["03-02 03-15", "04-13 04-26"]
    expect crew.trips(bob)[1] == "03-16 03-29" and crew.trips(cyd)[0] == "03-30 04-12"
  })
}
