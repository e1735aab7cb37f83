// The routes for programs.
import error
import server/http { Request, Response }
import server/verbs { Verbs }
import ./access { Admin }
import ./program { Code, Program }
import ./state { database }

pub fn add_routes(edit router: http.Router<Text>) {
  // allow(mass-assignment): an admin sets every field of a program, and charges aren't among them.
  router.with(http.Options { max_body: 1 << 20 }, group => group.write("PUT /programs/:code", save))
}

fn save(admin: Admin, request: Request, code: Code, program: Program) -> Response {
  database.write(request, admin.caller, (state, tx) => {
    for at, id in program.investigators {
      if tx.members.get(id) is none {
        fail error.bad_request("investigators[{at}] isn't a member's id", code: "unknown_member")
      }
    }

    status: u16 = if state.programs.has(code) { 200 } else { 201 }
    state.programs.put(code, program)
    http.json_of(status, program)
  })
}
