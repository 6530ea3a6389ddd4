// The members of a private channel, which any of them may list and change.
import server/http { Request, Response, SignedIn }
import server/verbs { Verbs }
import /src/memberships
import /src/name { Name }
import /src/people
import /src/state { database }
import ./paging { Page, Wanted }
import ./retries

pub fn add_routes(edit router: http.Router<Text>) {
  router.read("GET /channels/:channel/members", list)
  router.write("PUT /channels/:channel/members/:who", add)
  router.write("DELETE /channels/:channel/members/:who", remove)
}

fn list(caller: SignedIn<Text>, request: Request, channel: Name, wanted: Wanted) -> Page<Name> {
  database.read(request, state => {
    memberships.check_member(state, people.name_of(state, caller.id), channel)
    rows = state.memberships.all().under(channel)
    Page.of(rows.page<Name>(wanted.from, wanted.limit, ((_, name), _) => name))
  })
}

fn add(caller: SignedIn<Text>, request: Request, channel: Name, who: Name) -> Response {
  retries.check_channel(caller, channel)
  database.write(request, caller, (state, tx) => {
    me = people.name_of(state, tx.user_id)
    memberships.add(edit state, me, channel, who)
    http.empty(204)
  })
}

fn remove(caller: SignedIn<Text>, request: Request, channel: Name, who: Name) -> Response {
  retries.check_channel(caller, channel)
  database.write(request, caller, (state, tx) => {
    me = people.name_of(state, tx.user_id)
    memberships.remove(edit state, me, channel, who)
    http.empty(204)
  })
}
