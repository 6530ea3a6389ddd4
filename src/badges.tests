// Takes long runs of random steps in the real code and in the plain model, and compares every
// badge, list, mention, reason and follower after each step.
import random
import server/saved_state
import ./follows
import ./groups
import ./messages
import ./model { Item, Model, Spot, team }
import ./people
import ./state { admin_role }

const group_names: List<Text> = ["g1", "g2", "g3", "g4"]
const now = Moment.epoch()

fn place_of(spot: Spot) -> Place { Place { channel: spot.0, root: spot.1 } }

// Two channels and their first few threads, so that steps often meet.
fn spots(model: Model) -> List<Spot> {
  threads = model.posts.filter(post => post.spot.1 == 0).map(post => post.thread)
  channels: List<Spot> = [("a", 0), ("b", 0)]
  channels + threads.first_items(3)
}

fn pick<T: Copy + Owned>(edit rng: random.Rng, choices: [T]) -> T {
  choices[rng.below(choices.size)]
}

// Returns a text, and the names that it really mentions.
fn compose(edit rng: random.Rng) -> (Text, List<Text>) {
  var text = "hi", names = List<Text>()
  for _ in 0..rng.below(4) {
    name = pick(edit rng, team + group_names)
    match rng.below(5) {
      0 => text.add("\n> @{name}\n")
      1 => text.add(" `@{name}`")
      else => {
        text.add(" @{name}")
        names.push(name)
      }
    }
  }

  (text, names)
}

fn take_step(edit rng: random.Rng, edit state: State, edit model: Model, me: Text) {
  spot = pick(edit rng, spots(model))
  (text, names) = compose(edit rng)
  (group, member) = (pick(edit rng, group_names), pick(edit rng, team + group_names))
  mine = model.posts.filter(post => post.author == me and not post.is_deleted).map(post => post.id)
  target = rng.choice(mine).map(id => (id, model.posts.count(post => post.id < id)))
  match rng.below(22) {
    0..=4 => {
      _ = messages.post(edit state, me, place_of(spot), text, now)
      model.post(me, spot, names)
    }
    5..=7 => if target is some((id, index)) {
      messages.rewrite(edit state, me, id, text, now)
      model.rewrite(index, names)
    }
    8 | 9 => if target is some((id, index)) {
      messages.delete(edit state, me, id)
      model.delete(index)
    }
    10 => {
      follows.choose(edit state, me, place_of(spot))
      model.follow(me, spot)
    }
    11 => {
      follows.stop(edit state, me, place_of(spot))
      model.unfollow(me, spot)
    }
    12 => {
      through = rng.below(model.tick + 1)
      mark_read(edit state, me, place_of(spot), through)
      model.read(me, spot, through)
    }
    // A name that's deleted comes back, as a group with nothing in it.
    _ if not model.groups.has(group) => {
      groups.create(edit state, group, now)
      model.groups.push(group)
    }
    13 => {
      groups.delete(edit state, group)
      model.delete_group(group)
    }
    14 => {
      groups.remove_member(edit state, group, member)
      model.listed.retain(pair => pair != (group, member))
    }
    else => if not (team + model.groups).has(member) {
      expect groups.add_member(edit state, group, member) fails error.Error { status: 404, .. }
    } else if model.paths([member]).any(path => path.has(group)) {
      expect groups.add_member(edit state, group, member) fails error.Error { code: "cycle", .. }
    } else {
      groups.add_member(edit state, group, member)
      model.listed.push_unique((group, member))
    }
  }
}

fn compare_badges(state: State, model: Model, person: Text) {
  var expected = List<(Place, Badge)>()
  for spot in spots(model).sorted() {
    place = place_of(spot)
    (unread, mentions) =
      (ids_of(model.unread, person, spot), ids_of(model.unread_mentions, person, spot))
    expect unread_page(state, person, place, "", 200).items.map(item => item.0) == unread
    expect unread_mentions(state, person, place).keys().map(key => key.0) == mentions
    if unread.size + mentions.size > 0 {
      expected.push((place, Badge { unread: unread.size, mentions: mentions.size }))
    }
  }

  expect all_badges(state, person) == expected
}

fn ids_of(items: [Item], person: Text, spot: Spot) -> List<Int> {
  items.filter(item => item.person == person and item.spot == spot).map(item => item.id)
}

fn compare(state: State, model: Model) {
  for person in team { compare_badges(state, model, person) }

  followers =
    model.followers.map<(Place, Name)>(follower => (place_of(follower.spot), follower.person))
  expect state.follows.all().keys() == followers.sorted()

  mentions =
    model.posts.flat_map(post => post.mentioned.keys().map<MentionKey>(person => (post.id, person)))
  expect state.mentions.all().keys() == mentions.sorted()
  for ((id, person), mention) in state.mentions.all().to_list() {
    is_unread = model.unread_mentions.any(item => item.person == person and item.id == id)
    expect is_mention_read(state, person, mention) == not is_unread
    expect model.posts.first_where(post => post.id == id)?.mentioned.get(person)
      == mention.via.map<Text>(group => group)
  }

  expect state.listings.all().keys().map<(Text, Text)>(key => key) == model.listed.sorted()
}

test "the service agrees with a plain model, and breaks no rule" (seed: u64) {
  set_time_limit(120s)
  var rng = random.new(seed), state = State {}, model = Model { groups: group_names }
  for person in team { people.add(edit state, person, "id-{person}") }
  for group in group_names { groups.create(edit state, group, now) }
  for _ in 0..110 {
    me = pick(edit rng, team)
    before = copy state
    take_step(edit rng, edit state, edit model, me)
    var tx = saved_state.fake_tx("id-{me}", now, admin_role)
    saved_state.run_rules(before, state, edit tx)
    expect tx.broken_rule is none
    compare(state, model)
  }
}
