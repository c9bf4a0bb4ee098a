// The routes for jobs.
import json { Json }
import server/http { Created, Reply, Request, Response, Staff }
import server/verbs { Verbs }
import ./paging { Page, PageQuery }
import ./rests { RestDays }
import ./state { database, Job, JobName }

pub fn add_routes(edit router: http.Router<Text>) {
  router.read("GET /jobs", list)
  router.write("POST /jobs", create)
}

data NewJob is Json { name: JobName, min_rest_days: RestDays }
data JobView is Json { id: Text, name: Text, min_rest_days: Int }

fn job_view(id: Str, job: Job) -> JobView {
  JobView { id, name: job.name, min_rest_days: job.min_rest_days }
}

fn create(caller: Staff<Text>, request: Request, new: NewJob) -> Response {
  database.write(request, caller, (state, tx) => {
    id = tx.new_id()
    job = Job { name: new.name, min_rest_days: new.min_rest_days }
    state.jobs.insert(id, job)
    Created(job_view(id, job)).respond()
  })
}

fn list(_: Staff<Text>, request: Request, query: PageQuery) -> Page<JobView> {
  database.read(request, state => {
    page = state.jobs.all().page(query.cursor, query.limit, (id, job) => job_view(id, job))
    Page { items: page.items, next: page.next }
  })
}
