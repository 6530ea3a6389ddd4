// Runs the sweeps of departures.stet, each as a change of its own: in the background as they fall
// due, or at once for people who are being added back.
import error
import server/http { Request, Response, SignedIn }
import server/jobs
import server/rules
import server/saved_state { Tx }
import ./departures
import ./name { Name }
import ./state { database, State }

// This goes on until the server stops.
pub fn run() {
  jobs.when_due(database, state => state.departures.times(it => it.sweep), sweep)
}

// Like `database.write`, for a change that adds `who` to a channel. If that's refused because some
// of them are still to be swept, this finishes their sweeps and tries again, however long it takes.
//
// The change is tried first, so that a retry or a bad request doesn't wait for any sweep. More
// people may be removed during the sweeps, so there can be several rounds.
pub fn write_when_swept(
  request: Request,
  caller: SignedIn<Text>,
  channel: Name,
  who: Name,
  change: saved_state.Edit<State, Response>,
) -> Response {
  loop {
    return database.write(request, caller, (state, tx) => {
      change(edit state, edit tx) catch e {
        if e.code == "unswept" { tx.rollback() }  // A request may only write again after this.
        fail e
      }
    }) catch error.Error { code: "unswept", .. } {
      for person in departures.returning(database.state(), channel, who) { finish(channel, person) }
      continue
    }
  }
}

fn finish(channel: Name, person: Name) {
  while database.state().has_left(channel, person) {
    database.change(rules.no_caller(), (state, tx) => sweep(edit state, edit tx, (channel, person)))
  }
}

fn sweep(edit state: State, edit _tx: Tx, key: (Name, Name)) {
  departures.sweep(edit state, key.0, key.1)
}
