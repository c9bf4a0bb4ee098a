// The route that reports what's wrong with a job's rotations.
import error
import format
import json { Json }
import server/http { Request, Staff }
import server/verbs { Verbs }
import ./coverage { coverage_of }
import ./dates { Dates, dates_of, Window }
import ./state { database }

pub fn add_routes(edit router: http.Router<Text>) { router.read("GET /jobs/:id/report", report) }

data DoubleView { dates: format.Flat<Dates>, workers: List<Text> }
data Report is Json { gaps: List<Dates>, double_coverage: List<DoubleView> }

fn report(_: Staff<Text>, request: Request, id: Str, window: Window) -> Report {
  span = window.span()
  database.read(request, state => {
    if not state.jobs.has(id) { fail error.not_found() }
    coverage = coverage_of(state.duties_in(id), span)
    Report {
      gaps: coverage.gaps.map(gap => dates_of(gap)),
      double_coverage: coverage.doubles.map(run => DoubleView {
        dates: format.Flat(dates_of(run.span)),
        workers: run.value,
      }),
    }
  })
}
