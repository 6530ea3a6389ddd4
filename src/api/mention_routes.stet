// Whom a message mentions, and which messages mention the caller.
import json { Json }
import server/http { Request, SignedIn }
import server/verbs { Verbs }
import /src/messages
import /src/name { Name }
import /src/people
import /src/state { database, MessageId }
import ./paging { Page, Wanted }
import ./views { MentionView, Reason }

pub fn add_routes(edit router: http.Router<Text>) {
  router.read("GET /messages/:id/mentions", list_addressees)
  router.read("GET /mentions", list_mine)
}

data Addressee is Json { name: Name, reason: Reason }

fn list_addressees(
  caller: SignedIn<Text>,
  request: Request,
  id: MessageId,
  wanted: Wanted,
) -> Page<Addressee> {
  database.read(request, state => {
    _ = messages.find(state, people.name_of(state, caller.id), id)
    rows = state.mentions.all().under(id)
    Page.of(rows.page(wanted.from, wanted.limit, ((_, name), mention) => {
      Addressee { name, reason: Reason.of(mention) }
    }))
  })
}

fn list_mine(caller: SignedIn<Text>, request: Request, wanted: Wanted) -> Page<MentionView> {
  database.read(request, state => {
    me = people.name_of(state, caller.id)
    rows = state.mentions.all_by(it => it.by_person).under(me).reversed()
    Page.of(
      rows.page(wanted.from, wanted.limit, (key, mention) => MentionView.of(state, key, mention))
    )
  })
}
