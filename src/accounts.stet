// The owner's login. Nobody signs up, since the settings name the owner.
import json { Json }
import settings
import server/account { Password }
import server/http { Anyone, NoLimit, Request, Response, SignedIn }
import server/members
import server/rules
import server/verbs { Verbs }
import ./state { database, owner_role }

// Makes whoever OWNER_NAME names the only owner, and adds their account if it's new. Earlier owners
// are disabled and not removed, since the library never adds a name twice, and so a mistyped one
// couldn't be taken back.
pub fn appoint_owner() {
  name = settings.text("OWNER_NAME") else return check_one_owner()
  members.add_admin_from_env("OWNER_NAME", "OWNER_PASSWORD", database, role: owner_role)
  known = database.members()
  owner_id = known.by_name(name)?.id
  for member in known.list().items {
    is_owner = member.id == owner_id
    if is_owner == not member.disabled { continue }  // They're already as they should be.
    database.change(rules.no_caller(), (_, tx) => {
      tx.allow_when_full()
      if is_owner {
        members.enable(edit tx, member.id, members.allowed_by_app(), database)
      } else {
        members.disable(edit tx, member.id, members.allowed_by_app(), database)
      }
    })
  }
}

// Data from the first release may have several owners, and can't say which of them is meant.
fn check_one_owner() {
  if database.members().list().items.count(member => not member.disabled) > 1 {
    fail settings.invalid("OWNER_NAME", "the data has several owners, so set this to the right one")
  }
}

pub fn add_routes(edit router: http.Router<Text>) {
  router.write("POST /logout", log_out)

  // These hash a password, so they get a longer time limit.
  router.with(members.slow, group => {
    group.write("POST /login", log_in)
    group.write("POST /password", change_password)
  })
}

// server/members limits the rate of logins itself.
fn log_in(_: Anyone<NoLimit>, request: Request) -> Response {
  members.log_in_by_name(request, database)
}

fn log_out(caller: SignedIn<Text>, request: Request) -> Response {
  members.log_out(request, caller, database)
}

data PasswordChange is Json { password: Password, new_password: Password }

// This ends all of the owner's sessions, and the response has the token of a new one.
fn change_password(caller: SignedIn<Text>, request: Request, change: PasswordChange) -> Response {
  members.new_password(
    request,
    caller,
    change.password,
    change.new_password,
    database,
    (_, member) => member.to_response(),
  )
}
