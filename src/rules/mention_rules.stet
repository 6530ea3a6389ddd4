// The rules on mentions.
import server/saved_state { Tx }
import /src/markup { names_in }
import /src/mentions { added_names }
import /src/mentions_spec { is_untouched, mentions_fit_edit, mentions_fit_post }
import /src/name { Name }
import /src/reach { reach }
import /src/state { MessageId, State }

pub fn enforce(before: State, after: State, me: Name?, edit tx: Tx) {
  // Any change may sweep away the mentions of someone who has left the channel.
  mentions_fit = after.mentions.all_changes(before.mentions, ((id, person), _, now) => {
    message = after.messages.get(id) else return false
    if now is none and before.has_left(message.place.channel, person) { return true }
    message.author == me and person != me and (now is none or now?.place == message.place)
  })

  tx.guard_rule("a mention comes from its message's author, and is for someone else", mentions_fit)

  none_left = after.messages.all_changes(before.messages, (id, _, now) => {
    now?.text is not none or after.mentions.count_under(id) == 0
  })

  none_added = after.mentions.all_changes(before.mentions, ((id, _), _, now) => {
    now is none or after.messages.get(id)?.text is not none
  })

  kept_none_left = tx.keeps_rule("a deleted message mentions nobody", none_left and none_added)
  proved require kept_none_left

  // This never runs, and is proved of every route. A change leaves each message and its mentions
  // alone, apart from those of someone who has left the channel, or else makes them match.
  if not tx.skips_proof {
    proved require every id: MessageId {
      is_untouched(after, before, id)
        or if after.messages.row(id)?.text is some(text) {
          names = names_in(text)
          by_all = reach(after.listings, names)
          if before.messages.row(id)?.text is some(earlier) {
            by_added = reach(after.listings, added_names(names_in(earlier), names))
            mentions_fit_edit(after, before, id, names, by_all, by_added)
          } else {
            mentions_fit_post(after, before, id, by_all)
          }
        } else {
          every person: Name { after.mentions.row((id, person)) is none }
        }
    }
  }
}
