// The rules that keep every badge listed in `news`, so that `/badges` misses none.
import server/saved_state { Tx }
import /src/badges
import /src/name { Name }
import /src/state { Place, State }

pub fn enforce(before: State, after: State, edit tx: Tx) {
  // Only a message, a mention or a follow can give someone an item to read. A read mark can't,
  // because of the rule "a read mark never moves back" in read_mark_rules.stet.
  messages_are_noted = after.messages.all_changes(before.messages, (_, was, now) => {
    message = now else return true
    was is not none or after.follows.keys_in(:under(message.place)).all(((place, person)) => {
      person == message.author or is_listed_or_zero(after, person, place)
    })
  })

  mentions_are_noted = after.mentions.all_changes(before.mentions, ((_, person), _, now) => {
    mention = now else return true
    is_listed_or_zero(after, person, mention.place)
  })

  follows_are_noted = after.follows.all_changes(before.follows, ((place, person), _, now) => {
    now is none or is_listed_or_zero(after, person, place)
  })

  tx.guard_rule(
    "a new item to read has its badge listed",
    messages_are_noted and mentions_are_noted and follows_are_noted,
  )

  news_is_kept = after.news.all_changes(before.news, ((person, place), _, _) => {
    is_listed_or_zero(after, person, place)
  })

  tx.guard_rule("a badge is listed until it's zero", news_is_kept)
}

fn is_listed_or_zero(state: State, person: Name, place: Place) -> Bool {
  state.news.has((person, place)) or badges.badge(state, person, place).is_zero()
}
