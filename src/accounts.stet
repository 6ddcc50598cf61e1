// Signing up, logging in, changing passwords and giving out roles. Accounts are never removed,
// since the catalog says who recorded what.
import error
import json { Json }
import unicode
import server/account
import server/http { Anyone, NoLimit, Request, Response, SignedIn, Staff }
import server/members
import server/verbs { Verbs }
import ./access { Role }
import ./state { database }

pub fn add_routes(edit router: http.Router<Text>) {
  router.write("POST /logout", log_out)
  router.read("GET /me", show_caller)
  router.write("PUT /members/:name/role", set_role)

  // These hash a password, so they get a longer time limit.
  router.with(members.slow, group => {
    group.write("POST /join", join)
    group.write("POST /login", log_in)
    group.write("POST /me/password", change_password)
  })
}

// server/members limits the rate of these two itself.
fn join(_: Anyone<NoLimit>, request: Request) -> Response {
  members.sign_up_by_name(request, database)
}

fn log_in(_: Anyone<NoLimit>, request: Request) -> Response {
  members.log_in_by_name(request, database)
}

fn log_out(caller: SignedIn<Text>, request: Request) -> Response {
  members.log_out(request, caller, database)
}

// server/members slows a guesser here too, and ends all of the caller's earlier sessions.
fn change_password(caller: SignedIn<Text>, request: Request) -> Response {
  old_password = account.password_in(request, "old_password")
  new_password = account.password_in(request, "new_password")
  if new_password_is_name(caller, request) {
    fail error.bad_request(
      "the password can't be the name that you sign in with",
      code: "bad_password",
    )
  }

  members.new_password(request, caller, old_password, new_password, database, (_, member) => {
    member.to_response()
  })
}

// This is the one rule of joining that server/members doesn't apply to a new password.
fn new_password_is_name(caller: SignedIn<Text>, request: Request) -> Bool {
  // A password may have a NUL, which `text_in` refuses, but a name can't.
  password = account.text_in(request, "new_password") catch _ { return false }
  member = error.found(database.members().get(caller.id))
  unicode.name_key(password) == unicode.name_key(member.name)
}

data MemberView is Json { name: Text, role: Role }

fn show_caller(caller: SignedIn<Text>) -> MemberView {
  member = error.found(database.members().get(caller.id))
  MemberView { name: member.name, role: Role.of_rank(member.role) }
}

data NewRole is Json { role: Role }

fn set_role(admin: Staff<Text>, request: Request, name: Str, new: NewRole) -> Response {
  database.write(request, admin, (_, tx) => {
    // No name is verified here, so one that looks like an email address is found as any other is.
    member = error.found(tx.members.any_by_name(name))
    if not access.may_set_role(tx, member.id) {
      fail error.forbidden("only another admin may change your role", code: "outranked")
    }

    // `members.as_staff` wouldn't cover another admin. If the caller was demoted while this request
    // waited, the store has already refused it.
    members.set_role(edit tx, member.id, new.role.rank, members.allowed_by_app(), database)
    http.json_of(200, MemberView { name: member.name, role: new.role })
  })
}
