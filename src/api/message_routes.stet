// Writing, reading, editing and deleting messages.
import format { Flat }
import json { Json }
import server/http { Created, Reply, Request, Response, SignedIn }
import server/verbs { Verbs }
import /src/mentions
import /src/messages
import /src/people
import /src/state { database, MessageId, MessageText }
import ./address { Address }
import ./paging { Page, Wanted }
import ./retries
import ./views { MessageView }

pub fn add_routes(edit router: http.Router<Text>) {
  router.read("GET /channels/:place/messages", list)
  router.write("POST /channels/:place/messages", post)
  router.read("GET /messages/:id", show)
  router.write("PATCH /messages/:id", rewrite)
  router.write("DELETE /messages/:id", delete)
}

fn list(
  caller: SignedIn<Text>,
  request: Request,
  place: Address,
  wanted: Wanted,
) -> Page<MessageView> {
  database.read(request, state => {
    me = people.name_of(state, caller.id)
    rows = state.messages.all_with_key(it => it.history, place.find(state, me)).reversed()
    Page.of(
      rows.page(wanted.from, wanted.limit, (id, message) => MessageView.of(state, me, id, message))
    )
  })
}

data NewMessage { text: MessageText, shares: MessageId? }
NewMessage is Json { null_is_none = false }

data Written is Json { text: MessageText }

// The answer to a post or an edit, which also tells its author how many outsiders it didn't
// mention.
data Receipt is Json { message: Flat<MessageView>, left_out: Int }

fn post(caller: SignedIn<Text>, request: Request, place: Address, new: NewMessage) -> Response {
  retries.check_channel(caller, place.channel)
  answer = database.write(request, caller, (state, tx) => {
    me = people.name_of(state, tx.user_id)
    found = place.find(state, me)
    left_out = mentions.count_left_out(state, found.channel, new.text)
    id = messages.post(edit state, me, found, new.text, tx.now, new.shares)
    view = MessageView.of(state, me, id, messages.find(state, me, id))
    Created(Receipt { message: Flat(view), left_out }).respond()
  })

  retries.refresh_shared(caller, answer)
}

fn show(caller: SignedIn<Text>, request: Request, id: MessageId) -> MessageView {
  database.read(request, state => {
    me = people.name_of(state, caller.id)
    MessageView.of(state, me, id, messages.find(state, me, id))
  })
}

fn rewrite(caller: SignedIn<Text>, request: Request, id: MessageId, written: Written) -> Response {
  retries.check_message(caller, id)
  answer = database.write(request, caller, (state, tx) => {
    me = people.name_of(state, tx.user_id)
    channel = messages.find(state, me, id).place.channel
    left_out = mentions.count_left_out(state, channel, written.text)
    messages.rewrite(edit state, me, id, written.text, tx.now)
    view = MessageView.of(state, me, id, messages.find(state, me, id))
    http.json_of(200, Receipt { message: Flat(view), left_out })
  })

  retries.refresh_shared(caller, answer)
}

fn delete(caller: SignedIn<Text>, request: Request, id: MessageId) -> Response {
  retries.check_message(caller, id)
  database.write(request, caller, (state, tx) => {
    me = people.name_of(state, tx.user_id)
    messages.delete(edit state, me, id)
    http.empty(204)
  })
}
