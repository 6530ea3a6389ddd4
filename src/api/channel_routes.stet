// Creating, listing and showing channels.
import json { Json }
import server/http { Created, Reply, Request, Response, SignedIn }
import server/verbs { Verbs }
import /src/channels
import /src/name { Name }
import /src/people
import /src/state { database }
import ./paging { Page, Wanted }

pub fn add_routes(edit router: http.Router<Text>) {
  router.read("GET /channels", list)
  router.write("POST /channels", create)
  router.read("GET /channels/:channel", show)
}

fn list(caller: SignedIn<Text>, request: Request, wanted: Wanted) -> Page<Name> {
  database.read(request, state => {
    me = people.name_of(state, caller.id)
    Page.of(channels.page_open_to(state, me, wanted.from, wanted.limit))
  })
}

data NewChannel { name: Name, private: Bool? }
NewChannel is Json { null_is_none = false }

fn create(caller: SignedIn<Text>, request: Request, new: NewChannel) -> Response {
  database.write(request, caller, (state, tx) => {
    me = people.name_of(state, tx.user_id)
    channels.create(edit state, me, new.name, new.private else false)
    Created(new).respond()
  })
}

data ChannelView is Json { name: Name, private: Bool }

fn show(caller: SignedIn<Text>, request: Request, channel: Name) -> ChannelView {
  database.read(request, state => {
    found = channels.find(state, people.name_of(state, caller.id), channel)
    ChannelView { name: channel, private: found.is_private }
  })
}
