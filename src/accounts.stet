// Signing up and logging in. Whoever signs up is a worker, until the admin appoints them.
import error
import json { Json }
import server/http { Anyone, NoLimit, Request, Response, SignedIn, Staff }
import server/members
import server/verbs { Verbs }
import ./state { admin_role, coordinator_role, database }

pub fn add_routes(edit router: http.Router<Text>) {
  router.write("POST /logout", log_out)
  router.write("POST /roles", set_role)

  // These hash a password, so they get a longer time limit.
  router.with(members.slow, group => {
    group.write("POST /join", join)
    group.write("POST /login", log_in)
  })
}

// server/members limits the rate of these two itself.
fn join(_: Anyone<NoLimit>, request: Request) -> Response {
  // `by_name` finds a name with an @ only once it's a confirmed address, and nothing confirms one.
  login = members.login_in(request, "name")
  error.check(
    not login.name.has('@'),
    "a name can't have an @, since an email address can't be given a rotation or a role",
    code: "bad_name",
  )

  members.sign_up_and_log_in(request, login, database, (_, new) => new.to_member().to_response())
}

fn log_in(_: Anyone<NoLimit>, request: Request) -> Response {
  members.log_in_by_name(request, database)
}

fn log_out(caller: SignedIn<Text>, request: Request) -> Response {
  members.log_out(request, caller, database)
}

table Role    | level: Int {
  worker      | 0
  coordinator | coordinator_role
}

data NewRole is Json { name: Text, role: Role }

fn set_role(caller: Staff<Text>, request: Request, new: NewRole) -> Response {
  database.write(request, caller, (_, tx) => {
    if tx.role < admin_role {
      fail error.forbidden("only the admin sets roles", code: "not_admin")
    }

    member = error.check_field("name", tx.members.by_name(new.name), "isn't anyone's name")
    members.set_role(edit tx, member.id, new.role.level, members.as_staff(caller), database)
    http.empty(204)
  })
}
