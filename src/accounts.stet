// Signing up, logging in and appointing curators. Every member is a contributor.
import error
import server/http { Anyone, NoLimit, Request, Response, SignedIn, Staff }
import server/members
import server/verbs { Verbs }
import ./roles
import ./state { database }

pub fn add_routes(edit router: http.Router<Text>) {
  router.write("POST /logout", log_out)
  router.write("PUT /curators/:id", appoint_curator)
  router.write("DELETE /curators/:id", dismiss_curator)

  // These hash a password, so they get a longer time limit.
  router.with(members.slow, group => {
    group.write("POST /join", join)
    group.write("POST /login", log_in)
  })
}

// server/members limits these two itself.
fn join(_: Anyone<NoLimit>, request: Request) -> Response {
  members.sign_up_by_name(request, database)
}

fn log_in(_: Anyone<NoLimit>, request: Request) -> Response {
  members.log_in_by_name(request, database)
}

fn log_out(caller: SignedIn<Text>, request: Request) -> Response {
  members.log_out(request, caller, database)
}

fn appoint_curator(caller: Staff<Text>, request: Request, id: Str) -> Response {
  set_role(caller, request, id, roles.curator)
}

fn dismiss_curator(caller: Staff<Text>, request: Request, id: Str) -> Response {
  set_role(caller, request, id, roles.contributor)
}

fn set_role(caller: Staff<Text>, request: Request, member_id: Str, role: Int) -> Response {
  database.write(request, caller, (_, tx) => {
    if tx.role < roles.admin {
      fail error.forbidden("only an admin can choose the curators")
    }

    members.set_role(edit tx, member_id, role, members.as_staff(caller), database)
    http.empty(204)
  })
}
