// The route that reports what's wrong with a job's rotations.
import error
import format
import json { Json }
import time
import server/http { Request, Staff }
import server/verbs { Verbs }
import ./bookings { double_bookings }
import ./coverage { coverage_of }
import ./dates { Dates, dates_of, Window }
import ./days { CalendarSpan, date_of }
import ./rests { short_rests, ShortRest }
import ./state { database, State }

pub fn add_routes(edit router: http.Router<Text>) { router.read("GET /jobs/:id/report", report) }

pub data DoubleView { dates: format.Flat<Dates>, workers: List<Text> }
pub data RestView { worker: Text, departs: time.Date, days_at_home: Int }
pub data BookingView { worker: Text, other_job: Text, dates: format.Flat<Dates> }

pub data Report {
  gaps: List<Dates>,
  double_coverage: List<DoubleView>,
  short_rests: List<RestView>,
  double_booked: List<BookingView>,
}

pub Report is Json

fn report(_: Staff<Text>, request: Request, id: Str, window: Window) -> Report {
  span = window.span()
  database.read(request, state => report_on(state, id, span))
}

pub fn report_on(state: State, id: Str, span: CalendarSpan) -> Report {
  min_rest = error.found(state.jobs.get(id)).min_rest_days
  var rests = List<RestView>(), booked = List<BookingView>()
  for worker in state.workers_in(id) {
    duties = state.duties_of(worker.id)
    for ShortRest { departs, days_at_home } in short_rests(duties, id, min_rest, span) {
      rests.push(RestView { worker: worker.name, departs: date_of(departs), days_at_home })
    }

    booked += double_bookings(duties, id, span).map(booking => BookingView {
      worker: worker.name,
      other_job: booking.other_job,
      dates: format.Flat(dates_of(booking.span)),
    })
  }

  // The sort is stable, so each worker's bookings keep their order.
  booked.sort_by(booking => booking.worker[..])

  coverage = coverage_of(state.duties_in(id), span)
  Report {
    gaps: coverage.gaps.map(gap => dates_of(gap)),
    double_coverage: coverage.doubles.map(run => DoubleView {
      dates: format.Flat(dates_of(run.span)),
      workers: run.value,
    }),
    short_rests: rests,
    double_booked: booked,
  }
}
