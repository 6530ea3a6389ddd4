// A write that's retried under its idempotency key gets its first answer, and its change isn't run.
// Its sender may have been removed from the channel since, so a route that writes there makes one
// of these checks before its change, as well as its own inside it.
import json
import server/http { Response, SignedIn }
import /src/channels
import /src/messages
import /src/name { Name }
import /src/people
import /src/state { database, MessageId }
import ./views { SharedView }

pub fn check_channel(caller: SignedIn<Text>, channel: Name) {
  state = database.state()
  _ = channels.find(state, people.name_of(state, caller.id), channel)
}

pub fn check_message(caller: SignedIn<Text>, id: MessageId) {
  state = database.state()
  _ = messages.find(state, people.name_of(state, caller.id), id)
}

// Takes the answer to a post or an edit. One that's replayed has `shared` as it was the first time,
// and the original may since have been edited, deleted or hidden from the caller.
pub fn refresh_shared(caller: SignedIn<Text>, take answer: Response) -> Response {
  if not answer.is_repeat { return answer }
  var body = json.decode<json.Tree>(answer.bytes() else panic("a stored answer has no secret"))
  state = database.state()
  me = people.name_of(state, caller.id)
  shared = SharedView.of(state, me, messages.find(state, me, body.at("id").int()))
  _ = body.put("shared", json.decode<json.Tree>(json.encode(shared)))
  http.json(answer.status, body.json()).as_repeat()
}
