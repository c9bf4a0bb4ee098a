// The routes that show exceptions: those on a rotation's trips, and those that came back to their
// authors. The admin stands in for an author who is no longer a coordinator.
import error
import json { Json }
import server/http { Request, Response, Staff }
import server/verbs { HasRole, Verbs }
import ./actions { Action, action_of }
import ./dates { Dates, dates_of }
import ./paging { Page, PageQuery }
import ./state { admin_role, database, is_only_worker, Returned, State }

pub fn add_routes(edit router: http.Router<Text>) {
  router.read("GET /rotations/:id/exceptions", list_attached)
  router.read("GET /me/returned", list_returned)
  router.write("DELETE /me/returned/:id", dismiss)
  router.read("GET /returned", list_for_workers)
  router.write("DELETE /returned/:id", dismiss_for_worker)
}

// The edit that made an exception, as it was sent. Its trip may have another number by now.
pub data Origin { revision: Int, author: Text, action: Action, note: Text }

fn origin(state: State, rotation: Str, revision: Int) -> Origin {
  state.history.read((rotation, revision), row => {
    made = row.made_by else panic("an edit made the exception")
    Origin { revision, author: row.author.name, action: action_of(made), note: row.note }
  }) else panic("history is never removed")
}

// `planned` is the dates that the pattern gives the trip.
data AttachedView { trip: Int, planned: Dates, made_by: Origin, also_made_by: List<Origin> }
data AttachedList is Json { revision: Int, items: List<AttachedView> }

fn list_attached(_: Staff<Text>, request: Request, id: Str) -> AttachedList {
  database.read(request, state => {
    current = state.current(id)
    items = current.schedule.exceptions.map((trip, exception) => {
      planned = current.schedule.pattern.span_of(trip) else panic("every exception has a trip")
      AttachedView {
        trip,
        planned: dates_of(planned),
        made_by: origin(state, id, exception.revision),
        also_made_by: exception.repeats.map(revision => origin(state, id, revision)),
      }
    })

    AttachedList { revision: current.revision, items: items.sorted_by(item => item.trip) }
  })
}

// An exception that lost its trip, or that someone else replaced or removed. `planned` is the
// dates that the pattern gave that trip then, and `lost_at` is the revision that returned it.
pub data ReturnedView {
  id: Int,
  rotation: Text,
  worker: Text,
  planned: Dates,
  made_by: Origin,
  lost_at: Int,
}

pub ReturnedView is Json

pub fn returned_view(state: State, id: Int, returned: Returned) -> ReturnedView {
  rotation = state.rotations.get(returned.rotation) else panic("rotations are never removed")
  ReturnedView {
    id,
    rotation: returned.rotation,
    worker: rotation.worker.name,
    planned: dates_of(returned.meant),
    made_by: origin(state, returned.rotation, id),
    lost_at: returned.lost_at,
  }
}

fn list_returned(caller: Staff<Text>, request: Request, query: PageQuery) -> Page<ReturnedView> {
  database.read(request, state => {
    own = state.returned.all().under(caller.id)
    page = own.page(query.cursor, query.limit, ((_, id), row) => returned_view(state, id, row))
    Page { items: page.items, next: page.next }
  })
}

fn dismiss(caller: Staff<Text>, request: Request, id: Int) -> Response {
  database.write(request, caller, (state, tx) => {
    if not state.returned.has((tx.user_id, id)) { fail error.not_found() }
    state.returned.remove((tx.user_id, id))
    http.empty(204)
  })
}

type Admin = HasRole<Text, admin_role>

fn list_for_workers(_: Admin, request: Request, query: PageQuery) -> Page<ReturnedView> {
  members = database.members()
  database.read(request, state => {
    oldest_first = state.returned.all_by(it => it.id)
    page = oldest_first.page(query.cursor, query.limit, ((author, id), row) => {
      if is_only_worker(members, author) { some(returned_view(state, id, row)) } else { none }
    })

    Page { items: page.items, next: page.next }
  })
}

fn dismiss_for_worker(admin: Admin, request: Request, id: Int) -> Response {
  database.write(request, admin.caller, (state, tx) => {
    // The rules go by the role that the caller has when the change is made.
    if tx.role < admin_role { fail error.forbidden() }

    (author, _) = error.found(state.returned.all_with_key(it => it.id, id).keys().first())
    if not is_only_worker(tx.members, author) { fail error.not_found() }
    state.returned.remove((author, id))
    http.empty(204)
  })
}
