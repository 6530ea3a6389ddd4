// The members of a private channel, which any of them may list and change.
import server/http { Request, Response, SignedIn }
import server/jobs
import server/rules
import server/saved_state { Tx }
import server/verbs { Verbs }
import /src/departures
import /src/memberships { Unswept }
import /src/name { Name }
import /src/people
import /src/state { database, State }
import ./paging { Page, Wanted }
import ./retries

pub fn add_routes(edit router: http.Router<Text>) {
  router.read("GET /channels/:channel/members", list)
  router.write("DELETE /channels/:channel/members/:who", remove)
  router.background(() => jobs.when_due(database, s => s.departures.times(it => it.sweep), sweep))

  // This may have sweeps of any length to finish first, so it can't have a limit on its total time
  // or CPU. It holds nobody up, since it waits for the disk after each batch.
  router.any_cpu(unlimited => unlimited.with(http.Options { time_limit: forever }, group => {
    group.write("PUT /channels/:channel/members/:who", add)
  }))
}

fn list(caller: SignedIn<Text>, request: Request, channel: Name, wanted: Wanted) -> Page<Name> {
  database.read(request, state => {
    memberships.check_member(state, people.name_of(state, caller.id), channel)
    rows = state.memberships.all().under(channel)
    Page.of(rows.page<Name>(wanted.from, wanted.limit, ((_, name), _) => name))
  })
}

// How `add`'s change says that it has to be tried again after some sweeping. It's never sent.
const too_early = 425

fn add(caller: SignedIn<Text>, request: Request, channel: Name, who: Name) -> Response {
  retries.check_channel(caller, channel)

  // More people may be removed during the sweeps, so this can take several rounds.
  loop {
    answer = database.write(request, caller, (state, tx) => {
      me = people.name_of(state, tx.user_id)
      memberships.add(edit state, me, channel, who) catch Unswept {} {
        tx.rollback()  // A request may only write again after this.
        return http.empty(too_early)
      }

      http.empty(204)
    })

    if answer.status != too_early { return answer }
    for person in memberships.returning(database.state(), channel, who) {
      finish_sweep(channel, person)
    }
  }
}

fn finish_sweep(channel: Name, person: Name) {
  while database.state().has_left(channel, person) {
    database.change(rules.no_caller(), (state, tx) => sweep(edit state, edit tx, (channel, person)))
  }
}

fn remove(caller: SignedIn<Text>, request: Request, channel: Name, who: Name) -> Response {
  retries.check_channel(caller, channel)
  database.write(request, caller, (state, tx) => {
    me = people.name_of(state, tx.user_id)
    tx.allow_when_full()
    memberships.remove(edit state, me, channel, who, tx.now)
    http.empty(204)
  })
}

fn sweep(edit state: State, edit _tx: Tx, key: (Name, Name)) {
  departures.sweep(edit state, key.0, key.1)
}
