// Joining, logging in, and giving members their roles.
import error
import json { Json }
import server/http { Anyone, NoLimit, Request, Response, SignedIn }
import server/members
import server/verbs { Verbs }
import ./access { Coordinator, Role }
import ./paging { Listing, PageSize }
import ./state { database }

pub fn add_routes(edit router: http.Router<Text>) {
  router.write("POST /logout", log_out)
  router.read("GET /members", list)
  router.write("PUT /members/:name/role", set_role)

  // These hash a password, so they get a longer time limit.
  router.with(members.slow, group => {
    group.write("POST /join", join)
    group.write("POST /login", log_in)
  })
}

// server/members limits the rate of these two itself.
fn join(_: Anyone<NoLimit>, request: Request) -> Response {
  members.sign_up_by_name(request, database)
}

fn log_in(_: Anyone<NoLimit>, request: Request) -> Response {
  members.log_in_by_name(request, database)
}

fn log_out(caller: SignedIn<Text>, request: Request) -> Response {
  members.log_out(request, caller, database)
}

data MemberView is Json { name: Text, role: Role }
data MemberQuery is http.Query { from: Text = "", limit: PageSize = 100 }

fn list(_: Coordinator, query: MemberQuery) -> Listing<MemberView> {
  page = database.members().list(query.from, query.limit)
  Listing {
    items: page.items.map(member => MemberView {
      name: member.name,
      role: Role.of_rank(member.role),
    }),
    next: page.next,
  }
}

data NewRole is Json { role: Role }

// The library lets the caller change only members below them, and give no role above their own.
fn set_role(by: Coordinator, request: Request, name: Str, new: NewRole) -> Response {
  database.write(request, by, (_, tx) => {
    member = error.found(tx.members.by_name(name))
    members.set_role(edit tx, member.id, new.role.rank, members.as_staff(by), database)
    http.json_of(200, MemberView { name: member.name, role: new.role })
  })
}
