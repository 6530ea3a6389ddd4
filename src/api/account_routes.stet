// Signing up, logging in, passwords, the list of people, and who is an administrator.
import error
import json { Json }
import settings
import unicode
import server/account
import server/http { Anyone, NoLimit, Request, Response, SignedIn, Staff }
import server/members
import server/rate
import server/saved_state { Draft }
import server/verbs { Verbs }
import /src/join_code { JoinCode }
import /src/name { Name }
import /src/people
import /src/state { admin_role, database }
import ./paging { Page, Wanted }

pub fn add_routes(edit router: http.Router<Text>) {
  // These hash a password, so they get a longer time limit.
  router.with(members.slow, group => {
    group.write("POST /join", join)
    group.write("POST /login", log_in)
    group.write("POST /password", replace_password)
  })

  router.write("POST /logout", log_out)
  router.read("GET /people", list_people)
  router.write("PUT /admins/:name", appoint_admin)
  router.write("DELETE /admins/:name", dismiss_admin)
}

// Adds the owner whom the settings name, unless an earlier start did. The owner outranks the other
// administrators, and so can dismiss them.
pub fn add_owner() {
  members.add_admin_from_env_with(
    "ADMIN_NAME",
    "ADMIN_PASSWORD",
    database,
    admin_role + 1,
    (Draft { state, .. }, owner) => {
      name = Name.of(owner.name) else fail error.other("ADMIN_NAME may only have a-z, 0-9, - and _")
      people.add(edit state, name, owner.id)
    },
  )
}

// `code` may be any JSON, since it's ignored unless a join code is set.
data Joining is Json { name: Name, password: account.Password, code: json.RawJson? }

// server/members limits the rate of sign-ups and logins itself.
fn join(_: Anyone<NoLimit>, request: Request, joining: Joining) -> Response {
  // This comes first, so that a stranger can't learn which names are taken.
  check_code(request, joining.code)
  login = members.Login(joining.name, joining.password)
  members.sign_up_and_log_in(request, login, database, (Draft { state, .. }, member) => {
    people.add(edit state, joining.name, member.id)
    member.to_member().to_response(201)
  })
}

// server/members never sees a wrong code, so this applies its limit to every try. A right code
// counts too, or a guesser who was past the limit could still tell it from a wrong one.
const hourly_sign_ups = members.Options {}.max_hourly_sign_ups_per_ip

const tries_to_join = rate.Rate {
  name: "tries_to_join",
  n: hourly_sign_ups,
  per: 1h,
  burst: hourly_sign_ups,
}

fn check_code(request: Request, sent: json.RawJson?) {
  code = settings.Given<JoinCode>.get()
  if code.is_set() { rate.enforce(tries_to_join, "{request.source()}") }
  offered = if sent is some(raw) { json.try_decode<Text>(raw.text()) } else { none }
  if not code.admits(offered) {
    fail error.forbidden("The join code is missing or wrong.", code: "bad_code")
  }
}

fn log_in(_: Anyone<NoLimit>, request: Request) -> Response {
  members.log_in_by_name(request, database)
}

fn log_out(caller: SignedIn<Text>, request: Request) -> Response {
  members.log_out(request, caller, database)
}

// The new one is plain text, since it has to be compared with the caller's name.
data PasswordChange is Json { old_password: account.Password, new_password: Text }

// server/members limits guesses at the old password, and ends the caller's sessions. It holds the
// new one to all of joining's rules but this one.
fn replace_password(caller: SignedIn<Text>, request: Request, change: PasswordChange) -> Response {
  if spells(change.new_password, people.name_of(database.state(), caller.id)) {
    fail error.bad_request("The password can't be your name.", code: "bad_password")
  }

  password = account.Password(change.new_password)
  members.new_password(request, caller, change.old_password, password, database, (_, member) => {
    member.to_response()
  })
}

// Like server/members, this ignores white space at either end, and case in any language.
fn spells(password: Str, name: Name) -> Bool {
  folded = unicode.fold_simple(unicode.trim(unicode.nfc(password)))
  folded.replace("ß", "ss").replace("İ", "i").replace("ı", "i") == name
}

fn list_people(_: SignedIn<Text>, request: Request, wanted: Wanted) -> Page<Name> {
  database.read(request, state => {
    Page.of(state.people.all().page<Name>(wanted.from, wanted.limit, (name, _) => name))
  })
}

fn appoint_admin(caller: Staff<Text>, request: Request, name: Name) -> Response {
  set_role(caller, request, name, admin_role)
}

fn dismiss_admin(caller: Staff<Text>, request: Request, name: Name) -> Response {
  set_role(caller, request, name, 0)
}

fn set_role(caller: Staff<Text>, request: Request, name: Name, role: Int) -> Response {
  database.write(request, caller, (state, tx) => {
    person = error.found(state.people.get(name))
    members.set_role(edit tx, person.account, role, members.as_staff(caller), database)
    http.empty(204)
  })
}
