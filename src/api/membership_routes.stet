// The members of a private channel, which any of them may list and change.
import server/http { Request, Response, SignedIn }
import server/verbs { Verbs }
import /src/memberships
import /src/name { Name }
import /src/people
import /src/state { database }
import /src/sweeper
import ./paging { Page, Wanted }
import ./retries

pub fn add_routes(edit router: http.Router<Text>) {
  router.read("GET /channels/:channel/members", list)
  router.write("DELETE /channels/:channel/members/:who", remove)

  // This may have sweeps of any length to finish first, so it can't have a limit on its total time
  // or CPU. It holds nobody up, since it waits for the disk after each batch.
  router.any_cpu(unlimited => unlimited.with(http.Options { time_limit: forever }, group => {
    group.write("PUT /channels/:channel/members/:who", add)
  }))
}

fn list(caller: SignedIn<Text>, request: Request, channel: Name, wanted: Wanted) -> Page<Name> {
  database.read(request, state => {
    memberships.check_member(state, people.name_of(state, caller.id), channel)
    rows = state.memberships.all().under(channel)
    Page.of(rows.page<Name>(wanted.from, wanted.limit, ((_, name), _) => name))
  })
}

fn add(caller: SignedIn<Text>, request: Request, channel: Name, who: Name) -> Response {
  retries.check_channel(caller, channel)
  sweeper.write_when_swept(request, caller, channel, who, (state, tx) => {
    me = people.name_of(state, tx.user_id)
    memberships.add(edit state, me, channel, who)
    http.empty(204)
  })
}

fn remove(caller: SignedIn<Text>, request: Request, channel: Name, who: Name) -> Response {
  retries.check_channel(caller, channel)
  database.write(request, caller, (state, tx) => {
    me = people.name_of(state, tx.user_id)
    tx.allow_when_full()
    memberships.remove(edit state, me, channel, who, tx.now)
    http.empty(204)
  })
}
