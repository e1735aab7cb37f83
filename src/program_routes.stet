// The routes for programs.
import error
import server/http { Request, Response, SignedIn }
import server/verbs { Verbs }
import ./access { Admin }
import ./paging { Paging }
import ./program { Code, Program }
import ./replies { ChargePage, ProgramPage }
import ./state { database }
import ./statement { Statement }

pub fn add_routes(edit router: http.Router<Text>) {
  router.read("GET /programs", list)
  router.read("GET /programs/:code", show)
  router.read("GET /programs/:code/charges", list_charges)

  // allow(mass-assignment): an admin sets every field of a program, and charges aren't among them.
  router.with(http.Options { max_body: 1 << 20 }, group => group.write("PUT /programs/:code", save))
}

fn save(admin: Admin, request: Request, code: Code, program: Program) -> Response {
  database.write(request, admin.caller, (state, tx) => {
    access.check_role(tx, access.admin_role)
    for at, id in program.investigators {
      if tx.members.get(id) is none {
        fail error.bad_request("investigators[{at}] isn't a member's id", code: "unknown_member")
      }
    }

    status: u16 = if state.programs.has(code) { 200 } else { 201 }
    state.programs.put(code, program)
    http.json_of(status, program)
  })
}

// These only pass their inputs to replies.stet, where the proofs about privacy start.
fn show(caller: SignedIn<Text>, request: Request, code: Code) -> Statement {
  database.read(request, state => replies.program(state, caller, code))
}

fn list(caller: SignedIn<Text>, request: Request, paging: Paging) -> ProgramPage {
  database.read(request, state => replies.programs(state, caller, paging))
}

fn list_charges(
  caller: SignedIn<Text>,
  request: Request,
  code: Code,
  paging: Paging,
) -> ChargePage {
  database.read(request, state => replies.charges(state, caller, code, paging))
}
