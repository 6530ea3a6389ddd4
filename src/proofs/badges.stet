// Lemmas about counting.
part of badges

// No message is unread in two places, so the places' counts add up.
proof fn unread_adds_up(state: State, person: Name, places: [Place]) {
  require places.all_distinct(place => place)
  claim places.sum(place => all_unread(state, person, place).size())
    == unread_in(state, person, places).size()

  if places.last() is some(last) {
    spec rest = places[..places.size - 1]
    unread_adds_up(state, person, rest)
    sizes_add(
      unread_in(state, person, places),
      unread_in(state, person, rest),
      all_unread(state, person, last),
    )
  }
}

// If each key of `whole` is in just one of the two parts, their sizes add up to its own.
proof fn sizes_add<K: Key, V>(whole: SpecMap<K, V>, left: SpecMap<K, V>, right: SpecMap<K, V>) {
  require every key: K {
    Int(whole.has(key)) == Int(left.has(key)) + Int(right.has(key))
  }

  claim whole.size() == left.size() + right.size()
  decreases whole.size()

  if whole.keys().first() is some(key) {
    sizes_add(whole.without(key), left.without(key), right.without(key))
  }
}
