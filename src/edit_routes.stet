// The routes that edit a rotation, and that list its edits.
import error
import json { Json }
import server/http { Request, Response, Staff }
import server/verbs { Verbs }
import ./actions { Action, action_of }
import ./edits { MergeRefusal }
import ./exception_routes { returned_view, ReturnedView }
import ./paging { Page, PageQuery }
import ./pattern { Refusal }
import ./state { author_of, database, Note, rotation_limits, SentEdit }

pub fn add_routes(edit router: http.Router<Text>) {
  router.write("POST /rotations/:id/edits", make_edit)
  router.read("GET /rotations/:id/edits", list)
}

// `base` is the revision that the coordinator was looking at.
data NewEdit is Json { base: Int, action: Action, note: Note = "" }

data EditResult is Json { revision: Int, returned: List<ReturnedView> }

fn make_edit(caller: Staff<Text>, request: Request, id: Str, new: NewEdit) -> Response {
  wanted = new.action.to_edit()
  database.write(request, caller, (state, tx) => {
    sent = SentEdit { author: author_of(tx), at: tx.now, base: new.base, wanted, note: new.note }
    saved = state.save_edit(id, sent) catch e {
      fail match e {
        error.Error(failure) => failure

        // A rotation's limits come before these two refusals. They come after the others, since the
        // rules only see an edit that has been merged.
        MergeRefusal(:moved_past_end(schedule)) if not state.has_room_for(id, schedule) =>
          error.conflict("{rotation_limits}")
        Refusal(:trip_after_end(_)) if not state.has_room_for(id, state.current(id).schedule) =>
          error.conflict("{rotation_limits}")

        MergeRefusal(refusal) => merge_error(refusal)
        Refusal(refusal) => refusal_error(refusal)
      }
    }

    returned = saved.returned.map(((made_at, row)) => returned_view(state, made_at, row))
    http.json_of(200, EditResult { revision: saved.revision, returned })
  })
}

fn merge_error(refusal: MergeRefusal) -> error.Error {
  match refusal {
    :no_such_trip => error.bad_request("that revision has no such trip", code: "no_such_trip")
    :trip_gone => error.conflict("that trip is no longer in the pattern", code: "trip_gone")
    :trip_edited =>
      error.conflict("that trip was edited after your base revision", code: "trip_edited")
    :pattern_edited | :moved_past_end(_) => error.conflict(
      "this collides with an edit of the pattern after your base revision",
      code: "pattern_edited",
    )
  }
}

fn refusal_error(refusal: Refusal) -> error.Error {
  match refusal {
    :no_trips => error.conflict("no trip starts on or after that date", code: "no_trips")
    :changes_earlier_day => error.conflict(
      "that would change a day before its date, so choose another date",
      code: "changes_earlier_day",
    )
    :overlaps_previous_trip => error.conflict(
      "a trip would start before the previous one ends",
      code: "overlaps_previous_trip",
    )
    :outside_calendar =>
      error.conflict("a trip would start outside the years 2000 to 2199", code: "outside_calendar")
    :trip_after_end(trip) => error.conflict(
      "trip {trip} was moved to start on or after that date, so cancel it or move it first",
      code: "trip_after_end",
    )
  }
}

// The revision that created the rotation has no action.
data RevisionView is Json { revision: Int, author: Text, at: Moment, action: Action?, note: Text }

fn list(_: Staff<Text>, request: Request, id: Str, query: PageQuery) -> Page<RevisionView> {
  database.read(request, state => {
    if not state.rotations.has(id) { fail error.not_found() }
    newest_first = state.history.all().under(id).reversed()
    page = newest_first.page(query.cursor, query.limit, ((_, revision), row) => RevisionView {
      revision,
      author: row.author.name,
      at: row.at,
      action: row.made_by.map(made => action_of(made)),
      note: row.note,
    })

    Page { items: page.items, next: page.next }
  })
}
