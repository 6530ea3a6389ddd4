// Signing up, logging in, and the list of people.
import json { Json }
import server/account
import server/http { Anyone, NoLimit, Request, Response, SignedIn }
import server/members
import server/saved_state { Draft }
import server/verbs { Verbs }
import /src/name { Name }
import /src/people
import /src/state { database }
import ./paging { Page, Wanted }

pub fn add_routes(edit router: http.Router<Text>) {
  // These hash a password, so they get a longer time limit.
  router.with(members.slow, group => {
    group.write("POST /join", join)
    group.write("POST /login", log_in)
  })

  router.write("POST /logout", log_out)
  router.read("GET /people", list_people)
}

data Joining is Json { name: Name, password: account.Password }

// server/members limits the rate of sign-ups and logins itself.
fn join(_: Anyone<NoLimit>, request: Request, joining: Joining) -> Response {
  login = members.Login(joining.name, joining.password)
  members.sign_up_and_log_in(request, login, database, (Draft { state, .. }, member) => {
    people.add(edit state, joining.name, member.id)
    member.to_member().to_response(201)
  })
}

fn log_in(_: Anyone<NoLimit>, request: Request) -> Response {
  members.log_in_by_name(request, database)
}

fn log_out(caller: SignedIn<Text>, request: Request) -> Response {
  members.log_out(request, caller, database)
}

fn list_people(_: SignedIn<Text>, request: Request, wanted: Wanted) -> Page<Name> {
  database.read(request, state => {
    Page.of(state.people.all().page<Name>(wanted.from, wanted.limit, (name, _) => name))
  })
}
