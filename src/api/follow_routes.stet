// Following channels and threads.
import server/http { Request, Response, SignedIn }
import server/verbs { Verbs }
import /src/follows
import /src/name { Name }
import /src/people
import /src/state { database }
import ./address { Address }
import ./paging { Page, Wanted }
import ./retries

pub fn add_routes(edit router: http.Router<Text>) {
  router.write("PUT /channels/:place/follow", follow)
  router.write("DELETE /channels/:place/follow", unfollow)
  router.read("GET /channels/:place/followers", list_followers)
  router.read("GET /following", list_followed)
}

fn follow(caller: SignedIn<Text>, request: Request, place: Address) -> Response {
  retries.check_channel(caller, place.channel)
  database.write(request, caller, (state, tx) => {
    me = people.name_of(state, tx.user_id)
    follows.choose(edit state, me, place.find(state, me))
    http.empty(204)
  })
}

fn unfollow(caller: SignedIn<Text>, request: Request, place: Address) -> Response {
  retries.check_channel(caller, place.channel)
  database.write(request, caller, (state, tx) => {
    me = people.name_of(state, tx.user_id)
    follows.stop(edit state, me, place.find(state, me))
    http.empty(204)
  })
}

fn list_followers(
  caller: SignedIn<Text>,
  request: Request,
  place: Address,
  wanted: Wanted,
) -> Page<Name> {
  database.read(request, state => {
    me = people.name_of(state, caller.id)
    Page.of(follows.page_of_followers(state, place.find(state, me), wanted.from, wanted.limit))
  })
}

fn list_followed(caller: SignedIn<Text>, request: Request, wanted: Wanted) -> Page<Address> {
  database.read(request, state => {
    me = people.name_of(state, caller.id)
    page = follows.page_of_places(state, me, wanted.from, wanted.limit)
    Page { items: page.items.map(key => Address.of(key.0)), next: page.next }
  })
}
