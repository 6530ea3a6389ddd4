// A write that's retried under its idempotency key gets its first answer, and its change isn't run.
// Its sender may have been removed from the channel since, so a route that writes there makes one
// of these checks before its change, as well as its own inside it.
import server/http { SignedIn }
import /src/channels
import /src/messages
import /src/name { Name }
import /src/people
import /src/state { database, MessageId }

pub fn check_channel(caller: SignedIn<Text>, channel: Name) {
  state = database.state()
  _ = channels.find(state, people.name_of(state, caller.id), channel)
}

pub fn check_message(caller: SignedIn<Text>, id: MessageId) {
  state = database.state()
  _ = messages.find(state, people.name_of(state, caller.id), id)
}
