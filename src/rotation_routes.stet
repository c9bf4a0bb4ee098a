// The routes that create rotations and show them to coordinators.
import error
import format
import json { Json }
import time
import server/http { Created, Reply, Request, Response, Staff }
import server/verbs { Verbs }
import ./dates { Dates, dates_of, Window }
import ./days { CalendarDate, date_of, day_of }
import ./pattern { endless, Length, Part, Pattern, Rhythm, TripNumber }
import ./schedule { Schedule }
import ./state { author_of, database, Person, Revision, Rotation, State }

pub fn add_routes(edit router: http.Router<Text>) {
  router.write("POST /jobs/:id/rotations", create)
  router.read("GET /jobs/:id/rotations", list)
  router.read("GET /rotations/:id", show)
  router.read("GET /rotations/:id/trips", list_trips)
}

data PartView {
  first_trip: Int,
  last_trip: Int?,
  first_day: time.Date,
  days_at_sea: Int,
  days_at_home: Int,
}

PartView is Json { writes_null = true }

fn part_view(part: Part) -> PartView {
  PartView {
    first_trip: part.first_trip,
    last_trip: if part.last_trip == endless { none } else { part.last_trip },
    first_day: date_of(part.first_day),
    days_at_sea: part.rhythm.days_at_sea,
    days_at_home: part.rhythm.days_at_home,
  }
}

data RotationView is Json {
  id: Text,
  job: Text,
  worker: Text,
  revision: Int,
  pattern: List<PartView>,
}

fn rotation_view(state: State, id: Str) -> RotationView {
  rotation = error.found(state.rotations.get(id))
  current = state.current(id)
  RotationView {
    id,
    job: rotation.job,
    worker: rotation.worker.name,
    revision: current.revision,
    pattern: current.schedule.pattern.parts.map(part => part_view(part)),
  }
}

data NewRotation is Json {
  worker: Text,
  first_day: CalendarDate,
  days_at_sea: Length,
  days_at_home: Length,
  trips: TripNumber = endless,
}

fn create(caller: Staff<Text>, request: Request, id: Str, new: NewRotation) -> Response {
  rhythm = Rhythm { days_at_sea: new.days_at_sea, days_at_home: new.days_at_home }
  schedule = Schedule(Pattern(day_of(new.first_day), rhythm, new.trips))
  database.write(request, caller, (state, tx) => {
    if not state.jobs.has(id) { fail error.not_found() }
    member = error.check_field("worker", tx.members.by_name(new.worker), "isn't anyone's name")
    rotation_id = tx.new_id()
    worker = Person { id: member.id, name: member.name }
    state.rotations.insert(rotation_id, Rotation { job: id, worker })
    _ = state.add_revision(rotation_id, Revision { author: author_of(tx), at: tx.now, schedule })
    Created(rotation_view(state, rotation_id)).respond()
  })
}

data RotationSummary is Json { id: Text, worker: Text }

// `revision` is the `base` for an edit of the job. It's 0 if the job has no rotations.
data RotationList is Json { revision: Int, items: List<RotationSummary> }

fn list(_: Staff<Text>, request: Request, id: Str) -> RotationList {
  database.read(request, state => {
    if not state.jobs.has(id) { fail error.not_found() }
    rotations = state.rotations.all_with_key(it => it.job, id).to_list()
    RotationList {
      revision: rotations.map(((key, _)) => state.current(key).revision).max() else 0,
      items: rotations.map(((key, rotation)) => RotationSummary {
        id: key,
        worker: rotation.worker.name,
      }),
    }
  })
}

fn show(_: Staff<Text>, request: Request, id: Str) -> RotationView {
  database.read(request, state => rotation_view(state, id))
}

data TripView is Json { trip: Int, dates: format.Flat<Dates> }
data TripList is Json { revision: Int, trips: List<TripView> }

fn list_trips(_: Staff<Text>, request: Request, id: Str, window: Window) -> TripList {
  span = window.span()
  database.read(request, state => {
    current = state.current(id)
    trips = current.schedule.trips_in(span)
    TripList {
      revision: current.revision,
      trips: trips.map(trip => TripView {
        trip: trip.number,
        dates: format.Flat(dates_of(trip.span)),
      }),
    }
  })
}
