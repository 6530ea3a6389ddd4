// The rules on messages, including those that share another.
import server/saved_state { Tx }
import /src/channels { is_open_to }
import /src/name { Name }
import /src/state { State }

pub fn enforce(before: State, after: State, me: Name?, edit tx: Tx) {
  // Read marks have this rule too. Mentions and follows are left to `is_valid`, since one post may
  // make thousands.
  from_inside = after.messages.all_changes(before.messages, (_, _, now) => {
    message = now else return true
    is_open_to(before, message.place.channel, message.author)
  })

  kept_from_inside = tx.keeps_rule("an outsider writes nothing in a channel", from_inside)
  proved require kept_from_inside

  by_authors = after.messages.all_changes(before.messages, (_, was, now) => {
    now?.author == me and (was is none or was?.author == me)
  })

  kept_by_authors = tx.keeps_rule("only its author writes a message", by_authors)
  proved require kept_by_authors

  stays_put = after.messages.all_changes(before.messages, (_, was, now) => {
    was is none or (was?.text is not none and was?.place == now?.place)
  })

  kept_stays_put = tx.keeps_rule("a message stays in its place, and stays deleted", stays_put)
  proved require kept_stays_put

  shares_stay = after.messages.all_changes(before.messages, (_, was, now) => {
    was is none or was?.shares == now?.shares
  })

  kept_shares_stay = tx.keeps_rule("a message keeps what it shares", shares_stay)
  proved require kept_shares_stay

  shares_are_seen = after.messages.all_changes(before.messages, (_, was, now) => {
    if was is not none { return true }
    share = now else return true
    original = before.messages.get(share.shares else return true) else return false
    original.text is not none and is_open_to(before, original.place.channel, share.author)
  })

  kept_shares_are_seen = tx.keeps_rule("people share only what they can read", shares_are_seen)
  proved require kept_shares_are_seen
}
