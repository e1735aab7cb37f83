// Signing up, logging in and out, and appointing operators.
import error
import json { Json }
import server/http { Anyone, NoLimit, Request, Response, SignedIn }
import server/members
import server/verbs { Verbs }
import ./access { Admin }
import ./paging { Paging }
import ./state { database }

pub fn add_routes(edit router: http.Router<Text>) {
  router.write("POST /logout", log_out)
  router.read("GET /members", list)
  router.write("PUT /members/:id/operator", appoint)
  router.write("DELETE /members/:id/operator", dismiss)

  // These hash a password, so they get a longer time limit.
  router.with(members.slow, group => {
    group.write("POST /join", join)
    group.write("POST /login", log_in)
  })
}

// server/members limits the rate of these two itself.
fn join(_: Anyone<NoLimit>, request: Request) -> Response {
  login = members.login_in(request, "name")

  // A letter of another alphabet could make this name look just like a member's.
  if not login.name.bytes.is_ascii() {
    fail error.bad_request("a name may only have ASCII characters", code: "bad_name")
  }

  members.sign_up_and_log_in(
    request,
    login,
    database,
    (_, member) => member.to_member().to_response(),
  )
}

fn log_in(_: Anyone<NoLimit>, request: Request) -> Response {
  members.log_in_by_name(request, database)
}

fn log_out(caller: SignedIn<Text>, request: Request) -> Response {
  members.log_out(request, caller, database)
}

data MemberView is Json { id: Text, name: Text, role: Int }
data MemberPage is Json { members: List<MemberView>, next: Text? }

fn list(_: Admin, paging: Paging) -> MemberPage {
  page = database.members().list(paging.from, paging.limit)
  views = page.items.map(it => MemberView { id: it.id, name: it.name, role: it.role })
  MemberPage { members: views, next: page.next }
}

fn appoint(admin: Admin, request: Request, id: Str) -> Response {
  set_role(admin, request, id, access.operator_role)
}

fn dismiss(admin: Admin, request: Request, id: Str) -> Response {
  set_role(admin, request, id, access.investigator_role)
}

fn set_role(admin: Admin, request: Request, id: Str, role: Int) -> Response {
  database.write(request, admin.caller, (_, tx) => {
    access.check_may_set_role(admin, id)
    _ = error.found(tx.members.get(id))
    members.set_role(edit tx, id, role, members.allowed_by_app(), database)
    http.empty(204)
  })
}
