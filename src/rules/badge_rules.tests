import /src/read_marks { Bookmark }
import /src/state { Follow, Mention }
import ./sample { broken_rule, general, message_by }

test "a new item to read has its badge listed" {
  is_noted = each(true, false)
  rule = if is_noted { "" } else { "a new item to read has its badge listed" }
  expect broken_rule("bo", state => {
    state.messages.insert(state.tick(), message_by("bo"))
    if is_noted { state.news.insert(("ann", general), Bookmark.blank()) }
  }) == rule

  expect broken_rule("ann", state => {
    state.mentions.insert((1, "cy"), Mention { place: general, tick: state.tick(), via: [] })
    if is_noted { state.news.insert(("cy", general), Bookmark.blank()) }
  }) == rule

  expect broken_rule("ann", state => {
    state.follows.insert((general, "cy"), Follow { since: 0, is_chosen: false })
    if is_noted { state.news.insert(("cy", general), Bookmark.blank()) }
  }) == rule
}

test "a badge that's zero needn't be listed" {
  expect broken_rule("ann", state => state.messages.insert(state.tick(), message_by("ann"))) == ""
  late = Follow { since: 2, is_chosen: false }
  expect broken_rule("ann", state => state.follows.insert((general, "cy"), late)) == ""
}

test "a badge is listed until it's zero" {
  rule = "a badge is listed until it's zero"
  expect broken_rule("bo", state => state.news.remove(("bo", general))) == ""
  expect broken_rule("root", state => state.news.remove(("root", general))) == rule
}
