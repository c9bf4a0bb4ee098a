// The routes that edit a rotation, and that list its edits.
import error
import json { Json }
import server/http { Request, Response, Staff }
import server/verbs { Verbs }
import ./actions { Action, action_of }
import ./exception_routes { returned_view, ReturnedView }
import ./paging { Page, PageQuery }
import ./refusals { Refusal }
import ./state { author_of, database, Note, SavedEdit, Stamp, State }

pub fn add_routes(edit router: http.Router<Text>) {
  router.write("POST /rotations/:id/edits", make_edit)
  router.read("GET /rotations/:id/edits", list)
}

// `base` is the revision that the coordinator was looking at.
data NewEdit is Json { base: Int, action: Action, note: Note = "" }

pub data EditResult { revision: Int, returned: List<ReturnedView> }
pub EditResult is Json

pub fn edit_result(state: State, saved: SavedEdit) -> EditResult {
  returned = saved.returned.map(((made_at, row)) => returned_view(state, made_at, row))
  EditResult { revision: saved.revision, returned }
}

fn make_edit(caller: Staff<Text>, request: Request, id: Str, new: NewEdit) -> Response {
  wanted = new.action.to_edit()
  database.write(request, caller, (state, tx) => {
    stamp = Stamp { author: author_of(tx), at: tx.now, note: new.note }
    saved = state.save_edit(id, new.base, wanted, stamp) catch Refusal(refusal) {
      fail refusal.to_error()
    }

    http.json_of(200, edit_result(state, saved))
  })
}

// The revision that created the rotation has no action.
data RevisionView is Json { revision: Int, author: Text, at: Moment, action: Action?, note: Text }

fn list(_: Staff<Text>, request: Request, id: Str, query: PageQuery) -> Page<RevisionView> {
  database.read(request, state => {
    if not state.rotations.has(id) { fail error.not_found() }
    newest_first = state.history.all().under(id).reversed()
    page = newest_first.page(query.cursor, query.limit, ((_, revision), row) => RevisionView {
      revision,
      author: row.author.name,
      at: row.at,
      action: row.made_by.map(made => action_of(made)),
      note: row.note,
    })

    Page { items: page.items, next: page.next }
  })
}
