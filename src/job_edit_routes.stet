// The routes that edit a job's rotations together, and that show what such an edit would do.
import error
import json { Json }
import server/http { Request, Response, Staff }
import server/verbs { Verbs }
import ./actions { Action, NewShift }
import ./changes { difference }
import ./dates { Dates, dates_of, Window }
import ./days { CalendarSpan }
import ./edit_routes { edit_result }
import ./exception_routes { ReturnedView }
import ./job_edits { JobEdit, plan }
import ./refusals { Refusal, RefusedBy }
import ./report_routes { Report, report_on }
import ./state { author_of, caller_in, database, Note, Share, Stamp, State }

pub fn add_routes(edit router: http.Router<Text>) {
  // One request does the work of up to 200 edits. Under the usual limits, the largest would pass
  // their previews and then be stopped.
  router.with(http.Options { cpu: 30s, memory: 1 << 30 }, group => {
    group.write("POST /jobs/:id/edits", make_edit)
    group.read("POST /jobs/:id/preview", preview)
  })
}

data NewJobEdit is Json {
  base: Int,
  action: Action,
  note: Note = "",
  rotations: List<Text>?,
  until_relieved: Bool = false,
}

fn NewJobEdit.to_edit(self, job: Str) -> JobEdit {
  :pattern(wanted) = @action.to_edit()
    else fail error.with_field(error.bad_request("must be a shift, rhythm, split or end"), "action")

  if @until_relieved and @action is not :shift(NewShift { from: some(_), .. }) {
    why = error.bad_request("may be true only for a shift from a date")
    fail error.with_field(why, "until_relieved")
  }

  JobEdit { job, base: @base, wanted, rotations: @rotations, until_relieved: @until_relieved }
}

fn make_edit(caller: Staff<Text>, request: Request, id: Str, new: NewJobEdit) -> Response {
  sent = new.to_edit(id)
  database.write(request, caller, (state, tx) => {
    shares = plan_or_refuse(state, sent)
    stamp = Stamp { author: author_of(tx), at: tx.now, note: new.note }
    saved = state.save_together(shares, stamp)
    http.json_of(200, edit_result(state, saved))
  })
}

data ChangedDays { rotation: Text, worker: Text, added: List<Dates>, removed: List<Dates> }
data Preview is Json { returned: List<ReturnedView>, report: Report, changes: List<ChangedDays> }

// It makes the edit itself, in a copy of the state that's then dropped, so the two can't disagree.
fn preview(
  caller: Staff<Text>,
  request: Request,
  id: Str,
  window: Window,
  new: NewJobEdit,
) -> Preview {
  (sent, span) = (new.to_edit(id), window.span())
  author = caller_in(database.members(), caller.id)
  stamp = Stamp { author, at: Clock.now(), note: new.note }
  database.read(request, state => {
    shares = plan_or_refuse(state, sent)
    var after = copy state

    // allow(lost-edit): a preview is a dry run.
    saved = after.save_together(shares, stamp)

    // The outgoing trip's move comes last, and may be its rotation's second share.
    var edited = shares.map(share => share.rotation).sorted()
    edited.dedup()
    Preview {
      returned: edit_result(after, saved).returned,
      report: report_on(after, id, span),
      changes: edited.filter_map(rotation => changed_days(state, after, rotation, span)),
    }
  })
}

// Returns none if none of the rotation's days in the window would change.
fn changed_days(before: State, after: State, id: Str, window: CalendarSpan) -> ChangedDays? {
  changed = difference(before.current(id).schedule, after.current(id).schedule, window)
  if changed.is_empty() { return none }
  rotation = before.rotations.get(id) else panic("rotations are never removed")
  ChangedDays {
    rotation: id,
    worker: rotation.worker.name,
    added: changed.added.map(span => dates_of(span)),
    removed: changed.removed.map(span => dates_of(span)),
  }
}

fn plan_or_refuse(state: State, sent: JobEdit) -> List<Share> {
  plan(state, sent) catch e {
    fail match e {
      error.Error(failure) => failure
      Refusal(refusal) => refusal.to_error()
      RefusedBy(refusal) => refusal.to_error()
    }
  }
}
