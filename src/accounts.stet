// Signing up, logging in and giving out roles. Accounts are never removed, since the catalog says
// who recorded what.
import error
import json { Json }
import server/http { Anyone, NoLimit, Request, Response, SignedIn, Staff }
import server/members
import server/verbs { Verbs }
import ./access { Role }
import ./state { database }

pub fn add_routes(edit router: http.Router<Text>) {
  router.write("POST /logout", log_out)
  router.read("GET /me", show_caller)
  router.write("PUT /members/:name/role", set_role)

  // These hash a password, so they get a longer time limit.
  router.with(members.slow, group => {
    group.write("POST /join", join)
    group.write("POST /login", log_in)
  })
}

// server/members limits the rate of these two itself.
fn join(_: Anyone<NoLimit>, request: Request) -> Response {
  members.sign_up_by_name(request, database)
}

fn log_in(_: Anyone<NoLimit>, request: Request) -> Response {
  members.log_in_by_name(request, database)
}

fn log_out(caller: SignedIn<Text>, request: Request) -> Response {
  members.log_out(request, caller, database)
}

data MemberView is Json { name: Text, role: Role }

fn show_caller(caller: SignedIn<Text>) -> MemberView {
  member = error.found(database.members().get(caller.id))
  MemberView { name: member.name, role: Role.of_rank(member.role) }
}

data NewRole is Json { role: Role }

fn set_role(admin: Staff<Text>, request: Request, name: Str, new: NewRole) -> Response {
  database.write(request, admin, (_, tx) => {
    // No name is verified here, so one that looks like an email address is found as any other is.
    member = error.found(tx.members.any_by_name(name))
    members.set_role(edit tx, member.id, new.role.rank, members.as_staff(admin), database)
    http.json_of(200, MemberView { name: member.name, role: new.role })
  })
}
