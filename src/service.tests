// Compares the whole service, short of its routes, with the plain model. It takes long runs of
// random steps in both, and compares every badge, list, mention, reason and follower after each.
import error
import random
import server/saved_state
import ./badges { all_badges, Badge, is_mention_read, unread_mentions, unread_page }
import ./channels
import ./departures
import ./follows
import ./groups
import ./memberships
import ./mentions
import ./messages
import ./history { channel_names, group_names, next_step, pick, some_channels, spots }
import ./model { ids_of, Model, Spot, Step, team }
import ./name { Name }
import ./people
import ./read_marks
import ./state { Message, admin_role, MentionKey, Place, State }

const now = Moment.epoch()

fn place_of(spot: Spot) -> Place { Place { channel: spot.0, root: spot.1 } }

fn take_step(edit state: State, me: Text, step: Step) {
  if step is :post(spot, _, _) | :follow(spot) | :unfollow(spot) | :read(spot, _) {
    _ = channels.find(state, me, spot.0)
  }

  match step {
    :post(spot, written, shares) =>
      _ = messages.post(edit state, me, place_of(spot), written.text, now, shares)
    :rewrite(id, written) => messages.rewrite(edit state, me, id, written.text, now)
    :delete(id) => messages.delete(edit state, me, id)
    :follow(spot) => follows.choose(edit state, me, place_of(spot))
    :unfollow(spot) => follows.stop(edit state, me, place_of(spot))
    :read(spot, through) => read_marks.mark_read(edit state, me, place_of(spot), through)
    :create_group(group) => groups.create(edit state, group, now)
    :delete_group(group) => groups.delete(edit state, group)
    :add_member(group, member) => groups.add_member(edit state, group, member)
    :remove_member(group, member) => groups.remove_member(edit state, group, member)
    :add_to_channel(channel, who) => add_to_channel(edit state, me, channel, who)
    :remove_from_channel(channel, who) => memberships.remove(edit state, me, channel, who, now)
  }
}

// As in sweeper.stet, an addition that has to wait for some sweeps finishes them, and tries again.
fn add_to_channel(edit state: State, me: Name, channel: Name, who: Name) {
  memberships.add(edit state, me, channel, who) catch error.Error { code: "unswept", .. } {
    for person in departures.returning(state, channel, who) {
      while state.has_left(channel, person) { departures.sweep(edit state, channel, person) }
    }

    add_to_channel(edit state, me, channel, who)
  }
}

// Takes a step, and returns the status that it was refused with.
fn refusal_of(edit state: State, me: Text, step: Step) -> Int? {
  take_step(edit state, me, step) catch e { return e.status }
  none
}

// Returns the places where they have a badge.
fn compare_badges(state: State, model: Model, person: Text) -> List<Place> {
  var expected = List<(Place, Badge)>()
  for spot in spots(model).sorted().filter(spot => not model.is_outsider(person, spot.0)) {
    place = place_of(spot)
    (unread, mentioned) =
      (ids_of(model.unread, person, spot), ids_of(model.unread_mentions, person, spot))
    expect unread_page(state, person, place, "", 200).items.map(item => item.0) == unread
    expect unread_mentions(state, person, place).keys().map(key => key.0) == mentioned
    if unread.size + mentioned.size > 0 {
      expected.push((place, Badge { unread: unread.size, mentions: mentioned.size }))
    }
  }

  expect all_badges(state, person) == expected
  expected.map(((place, _)) => place)
}

// The places that `/badges` looks in for this person.
fn places_with_news(state: State, person: Text) -> List<Place> {
  places = state.news.keys_in(:under(person)).map(key => key.1)
  places.filter(place => not state.has_left(place.channel, person))
}

// The state once every sweep has finished.
fn swept(unswept: State) -> State {
  var state = copy unswept
  while state.departures.all().keys().first() is some((channel, person)) {
    departures.sweep(edit state, channel, person)
  }

  state
}

fn compare(state: State, model: Model) {
  for person in team {
    expect places_with_news(state, person) == compare_badges(state, model, person)
  }

  settled = swept(state)
  expect settled.news.size() == team.sum(person => all_badges(state, person).size)

  followers =
    model.followers.map<(Place, Name)>(follower => (place_of(follower.spot), follower.person))
  expect settled.follows.all().keys() == followers.sorted()

  mentioned =
    model.posts.flat_map(post => post.mentioned.keys().map<MentionKey>(person => (post.id, person)))
  expect settled.mentions.all().keys() == mentioned.sorted()
  for post in model.posts {
    expect mentions.count(state, post.id, post.spot.0) == post.mentioned.size
  }

  compare_mentions(settled, model)
  expect state.listings.all().keys().map<(Text, Text)>(key => key) == model.listed.sorted()
  for channel, members in model.members {
    expect state.memberships.keys_in(:under(channel)).map<Text>(key => key.1) == members.sorted()
  }
}

fn compare_mentions(settled: State, model: Model) {
  for ((id, person), mention) in settled.mentions.all().to_list() {
    is_unread = model.unread_mentions.any(item => item.person == person and item.id == id)
    expect is_mention_read(settled, person, mention) == not is_unread
    expect model.posts.first_where(post => post.id == id)?.mentioned.get(person)
      == mention.via.map<Text>(group => group)
  }
}

fn new_team(private: [Text]) -> (State, Model) {
  var state = State {}, model = Model { groups: group_names }
  for person in team { people.add(edit state, person, "id-{person}") }
  for group in group_names { groups.create(edit state, group, now) }
  for name in channel_names {
    channels.create(edit state, "ann", name, private.has(name))
    model.create_channel("ann", name, private.has(name))
  }

  (state, model)
}

test "the service agrees with a plain model, and breaks no rule" (seed: u64) {
  set_time_limit(120s)
  compare_history(seed, private: [])
}

test "the service agrees with the model as people come and go in private channels" (seed: u64) {
  set_time_limit(120s)
  compare_history(seed, private: some_channels(seed))
}

fn compare_history(seed: u64, private: [Text]) {
  var rng = random.new(seed), (state, model) = new_team(private)
  for _ in 0..130 {
    me = pick(edit rng, team)
    before = copy state
    step = next_step(edit rng, model, me)
    expect refusal_of(edit state, me, step) == model.take_step(me, step)
    expect_rules_hold(before, state, "id-{me}")

    // Sweeps are small and rare, so that many steps meet one that's half done.
    if rng.choice(state.departures.all().keys()) is some((channel, person)) and rng.below(4) == 0 {
      unswept = copy state
      departures.sweep(edit state, channel, person, limit: 1 + rng.below(2))
      expect_rules_hold(unswept, state, "")
    }

    compare(state, model)
  }
}

fn expect_rules_hold(before: State, after: State, user_id: Str) {
  var tx = saved_state.fake_tx(user_id, now, admin_role)
  saved_state.run_rules(before, after, edit tx)
  expect tx.broken_rule is none
}

// The model only chooses the steps here, so this doesn't rely on its rules for an edit.
test "after any history, an edit that keeps its names moves no badge and no follower" (seed: u64) {
  var rng = random.new(seed), (state, model) = new_team(each([], some_channels(seed)))
  for _ in 0..80 {
    me = pick(edit rng, team)
    step = next_step(edit rng, model, me)
    expect refusal_of(edit state, me, step) == model.take_step(me, step)
  }

  before = copy state
  for post in model.posts.filter(post => not post.is_deleted) {
    if model.is_outsider(post.author, post.spot.0) { continue }
    messages.rewrite(edit state, post.author, post.id, post.text.upper_ascii(), now)
  }

  for person in team {
    expect all_badges(state, person) == all_badges(before, person)
  }

  expect swept(state).follows.all().to_list() == swept(before).follows.all().to_list()
}

// Whatever then happens to the originals, too. This doesn't rely on the model's rules for a post.
test "a history gives the same badges and following with plain posts in place of its shares" (
  seed: u64,
) {
  set_time_limit(120s)
  var rng = random.new(seed), (state, model) = new_team(each([], some_channels(seed)))
  var plain = copy state
  for _ in 0..80 {
    me = pick(edit rng, team)
    step = next_step(edit rng, model, me)
    refusal = refusal_of(edit state, me, step)
    expect refusal == model.take_step(me, step)
    if refusal is not none { continue }

    take_step(
      edit plain,
      me,
      if step is :post(spot, text, _) { :post(spot, text, none) } else { step },
    )
    for person in team {
      expect all_badges(state, person) == all_badges(plain, person)
    }

    expect state.follows.all().to_list() == plain.follows.all().to_list()
    expect state.mentions.all().to_list() == plain.mentions.all().to_list()
  }

  expect state.messages.all().values().map(message => Message { ..message, shares: none })
    == plain.messages.all().values()
}

test "a history gives the same badges if memory is full for some of its reading" (seed: u64) {
  set_time_limit(120s)
  var rng = random.new(seed), (state, model) = new_team(each([], some_channels(seed)))
  for _ in 0..100 {
    me = pick(edit rng, team)
    before = copy state
    if rng.choice(places_with_news(state, me)) is some(place) and rng.below(3) == 0 {
      through = model.tick - rng.below(min(model.tick, 6))
      read_marks.mark_read_when_full(edit state, me, place, through)
      expect model.take_step(me, :read((place.channel, place.root), through)) is none
      expect state.read_marks.size() == before.read_marks.size()
    } else {
      step = next_step(edit rng, model, me)
      expect refusal_of(edit state, me, step) == model.take_step(me, step)
    }

    expect_rules_hold(before, state, "id-{me}")
    for person in team { _ = compare_badges(state, model, person) }
    compare_mentions(swept(state), model)
  }
}
