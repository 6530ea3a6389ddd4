import /src/read_marks { Bookmark }
import /src/state { Place }
import ./sample { broken_rule, broken_rule_from, general, plans, sample }

test "an outsider marks nothing read in a channel" {
  by = each("bo", "root")
  rule = if by == "bo" { "" } else { "an outsider writes nothing in a channel" }
  expect broken_rule(by, state => state.read_marks.put((by, plans), 1)) == rule
}

test "people mark things read for themselves, and only what has happened" {
  expect broken_rule("bo", state => state.read_marks.put(("bo", general), 1)) == ""
  expect broken_rule("root", state => state.read_marks.put(("bo", general), 1))
    == "people mark things read for themselves"

  rule = "nothing is read before it has happened"
  expect broken_rule("bo", state => state.read_marks.put(("bo", general), 3)) == rule
  expect broken_rule("bo", state => { state.last_tick = 0 }) == rule
}

test "a read mark never moves back" {
  rule = "a read mark never moves back"
  expect broken_rule("ann", state => state.read_marks.put(("ann", general), 2)) == ""
  expect broken_rule("ann", state => state.read_marks.put(("ann", general), 0)) == rule
  expect broken_rule("ann", state => state.read_marks.remove(("ann", general))) == rule
}

test "a mark in `news` is held to the same rules, but anyone may move it to `read_marks`" {
  key: (Name, Place) = ("bo", general)
  expect broken_rule("bo", state => state.news.put(key, Bookmark.at(1))) == ""
  expect broken_rule("root", state => state.news.put(key, Bookmark.at(1)))
    == "people mark things read for themselves"
  expect broken_rule("bo", state => state.news.put(key, Bookmark.at(3)))
    == "nothing is read before it has happened"
  expect broken_rule("root", state => state.news.put(("root", plans), Bookmark.at(1)))
    == "an outsider writes nothing in a channel"

  var before = sample()
  before.news.put(key, Bookmark.at(1))
  expect broken_rule_from(before, "bo", state => state.news.remove(key))
    == "a read mark never moves back"
  expect broken_rule_from(before, "root", state => {
    state.news.remove(key)
    state.read_marks.put(key, 1)
  }) == ""
}
