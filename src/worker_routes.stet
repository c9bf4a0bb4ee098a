// The routes that show workers their own dates.
import error
import json { Json }
import server/http { Request, SignedIn }
import server/verbs { Verbs }
import ./changes { difference }
import ./coverage { Duty }
import ./dates { Dates, dates_of, Window }
import ./state { database, State }

pub fn add_routes(edit router: http.Router<Text>) {
  router.read("GET /me/trips", list_trips)
  router.read("GET /me/changes", list_changes)
}

fn job_name(state: State, duty: Duty) -> Text {
  state.jobs.get(duty.job)?.name else panic("jobs are never removed")
}

data OwnTrips { rotation: Text, job: Text, trips: List<Dates> }

// `revision` is the `since` of the worker's next request for changes.
data OwnTripList is Json { revision: Int, items: List<OwnTrips> }

fn list_trips(caller: SignedIn<Text>, request: Request, window: Window) -> OwnTripList {
  span = window.span()
  database.read(request, state => {
    items = state.duties_of(caller.id).map(duty => OwnTrips {
      rotation: duty.rotation,
      job: job_name(state, duty),
      trips: duty.schedule.trips_in(span).map(trip => dates_of(trip.span)),
    })

    OwnTripList { revision: state.last_revision_of(caller.id), items }
  })
}

// Without it, all of the worker's days are new to them.
data Since is http.Query { since: Size = 0 }

data OwnChanges { rotation: Text, job: Text, added: List<Dates>, removed: List<Dates> }
data OwnChangeList is Json { revision: Int, items: List<OwnChanges> }

fn list_changes(
  caller: SignedIn<Text>,
  request: Request,
  window: Window,
  query: Since,
) -> OwnChangeList {
  span = window.span()
  database.read(request, state => {
    revision = state.last_revision_of(caller.id)
    if query.since > revision {
      fail error.bad_request("since is later than your last revision", code: "no_such_revision")
    }

    var items = List<OwnChanges>()
    for duty in state.duties_of(caller.id) {
      changed = difference(state.schedule_at(duty.rotation, query.since), duty.schedule, span)
      if changed.is_empty() { continue }
      items.push(OwnChanges {
        rotation: duty.rotation,
        job: job_name(state, duty),
        added: changed.added.map(days => dates_of(days)),
        removed: changed.removed.map(days => dates_of(days)),
      })
    }

    OwnChangeList { revision, items }
  })
}
