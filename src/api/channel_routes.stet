// Creating and listing channels.
import json { Json }
import server/http { Created, Reply, Request, Response, SignedIn }
import server/verbs { Verbs }
import /src/channels
import /src/name { Name }
import /src/people
import /src/state { database }
import ./paging { Page, Wanted }

pub fn add_routes(edit router: http.Router<Text>) {
  router.read("GET /channels", list)
  router.write("POST /channels", create)
}

fn list(_: SignedIn<Text>, request: Request, wanted: Wanted) -> Page<Name> {
  database.read(request, state => {
    Page.of(state.channels.all().page<Name>(wanted.from, wanted.limit, (name, _) => name))
  })
}

data NewChannel is Json { name: Name }

fn create(caller: SignedIn<Text>, request: Request, new: NewChannel) -> Response {
  database.write(request, caller, (state, tx) => {
    me = people.name_of(state, tx.user_id)
    channels.create(edit state, me, new.name)
    Created(new).respond()
  })
}
