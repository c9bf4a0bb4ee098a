// The routes that show workers their own dates. privacy.stet's proofs are about `own_trips` and
// `own_changes`, so a handler should only pass its inputs to one of those.
import error
import json { Json }
import server/http { Request, SignedIn }
import server/verbs { Verbs }
import ./changes { difference }
import ./dates { Dates, dates_of, Window }
import ./days { CalendarSpan }
import ./state { database, OwnRotation, State }

pub fn add_routes(edit router: http.Router<Text>) {
  router.read("GET /me/trips", list_trips)
  router.read("GET /me/changes", list_changes)
}

pub data OwnTrips { rotation: Text, job: Text, trips: List<Dates> }

// `revision` is the `since` of the worker's next request for changes.
pub data OwnTripList { revision: Int, items: List<OwnTrips> }
OwnTripList is Json

fn list_trips(caller: SignedIn<Text>, request: Request, window: Window) -> OwnTripList {
  span = window.span()
  database.read(request, state => own_trips(state, caller.id, span))
}

pub fn own_trips(state: State, worker: Str, window: CalendarSpan) -> OwnTripList {
  trip_list(state.seen_by(worker, since: 0), window)
}

fn trip_list(rotations: [OwnRotation], window: CalendarSpan) -> OwnTripList {
  items = rotations.map(rotation => OwnTrips {
    rotation: rotation.id,
    job: rotation.job,
    trips: rotation.now.schedule.trips_in(window).map(trip => dates_of(trip.span)),
  })

  OwnTripList { revision: last_revision(rotations), items }
}

// It's 0 for a worker who has no rotations.
fn last_revision(rotations: [OwnRotation]) -> Int {
  rotations.map(rotation => rotation.now.revision).max() else 0
}

// Without it, all of the worker's days are new to them.
data Since is http.Query { since: Size = 0 }

pub data OwnChanges { rotation: Text, job: Text, added: List<Dates>, removed: List<Dates> }
pub data OwnChangeList { revision: Int, items: List<OwnChanges> }
OwnChangeList is Json

fn list_changes(
  caller: SignedIn<Text>,
  request: Request,
  window: Window,
  query: Since,
) -> OwnChangeList {
  span = window.span()
  database.read(request, state => own_changes(state, caller.id, query.since, span))
}

pub fn own_changes(state: State, worker: Str, since: Size, window: CalendarSpan) -> OwnChangeList {
  change_list(state.seen_by(worker, since), since, window)
}

fn change_list(rotations: [OwnRotation], since: Size, window: CalendarSpan) -> OwnChangeList {
  revision = last_revision(rotations)
  if since > revision {
    fail error.bad_request("since is later than your last revision", code: "no_such_revision")
  }

  var items = List<OwnChanges>()
  for rotation in rotations {
    changed = difference(rotation.was?.schedule, rotation.now.schedule, window)
    if changed.is_empty() { continue }
    items.push(OwnChanges {
      rotation: rotation.id,
      job: rotation.job,
      added: changed.added.map(days => dates_of(days)),
      removed: changed.removed.map(days => dates_of(days)),
    })
  }

  OwnChangeList { revision, items }
}
