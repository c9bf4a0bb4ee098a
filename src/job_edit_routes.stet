// The route that edits a job's rotations together.
import error
import json { Json }
import server/http { Request, Response, Staff }
import server/verbs { Verbs }
import ./actions { Action }
import ./edit_routes { edit_result }
import ./job_edits { JobEdit, plan, RefusedBy }
import ./pattern { Refusal }
import ./refusals { Reason }
import ./state { author_of, database, Note, Share, State }
import ./turns { UnevenTurns }

pub fn add_routes(edit router: http.Router<Text>) {
  router.write("POST /jobs/:id/edits", make_edit)
}

data NewJobEdit is Json { base: Int, action: Action, note: Note = "", rotations: List<Text>? }

fn NewJobEdit.to_edit(self, job: Str) -> JobEdit {
  :pattern(wanted) = @action.to_edit()
    else fail error.with_field(error.bad_request("must be a shift, rhythm, split or end"), "action")

  JobEdit { job, base: @base, wanted, rotations: @rotations }
}

fn make_edit(caller: Staff<Text>, request: Request, id: Str, new: NewJobEdit) -> Response {
  sent = new.to_edit(id)
  database.write(request, caller, (state, tx) => {
    shares = plan_or_refuse(state, sent)
    saved = state.save_together(shares, author_of(tx), tx.now, new.note)
    http.json_of(200, edit_result(state, saved))
  })
}

fn plan_or_refuse(state: State, sent: JobEdit) -> List<Share> {
  plan(state, sent) catch e {
    fail match e {
      error.Error(failure) => failure
      Refusal(refusal) => Reason.pattern(refusal).to_error()
      UnevenTurns(_) => error.conflict(
        "the days at sea and at home must divide evenly among the partners, and a trip must last one share or up to two days more",
        code: "uneven_turns",
      )

      // Workers choose their own names, so one that isn't a plain word is quoted.
      RefusedBy(by) => by.reason.to_error(error.any_text("rotation {by.rotation} of {by.worker}: "))
    }
  }
}
