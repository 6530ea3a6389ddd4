// Whom a message mentions, and which messages mention the caller.
import json { Json }
import server/http { Request, SignedIn }
import server/verbs { Verbs }
import /src/mentions
import /src/messages
import /src/name { Name }
import /src/people
import /src/state { database, MessageId }
import ./paging { Page, Wanted }
import ./views { MentionView, Reason }

pub fn add_routes(edit router: http.Router<Text>) {
  router.read("GET /messages/:id/mentions", list_addressees)
  router.read("GET /mentions", list_mine)
}

data Addressee is Json { name: Name, reason: Reason }

fn list_addressees(
  caller: SignedIn<Text>,
  request: Request,
  id: MessageId,
  wanted: Wanted,
) -> Page<Addressee> {
  database.read(request, state => {
    _ = messages.find(state, people.name_of(state, caller.id), id)
    page = mentions.page_in_message(state, id, wanted.from, wanted.limit)
    Page {
      items: page.items.map(((key, mention)) => Addressee {
        name: key.1,
        reason: Reason.of(mention),
      }),
      next: page.next,
    }
  })
}

fn list_mine(caller: SignedIn<Text>, request: Request, wanted: Wanted) -> Page<MentionView> {
  database.read(request, state => {
    me = people.name_of(state, caller.id)
    page = mentions.page_of_person(state, me, wanted.from, wanted.limit)
    Page {
      items: page.items.map(((key, mention)) => MentionView.of(state, key, mention)),
      next: page.next,
    }
  })
}
