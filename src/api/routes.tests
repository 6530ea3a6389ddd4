// Takes random histories through the real server's routes, and compares its replies with the plain
// model. Lists are read a few items at a time, so most of them take several pages.
import json { Json }
import random
import server/scenarios { kill, Reply, start, TestClient }
import /src/history { channel_names, group_names, next_step, pick, some_channels, spots }
import /src/model { ids_of, Model, Post, Spot, Step, team }
import /src/scene {
  create_private, mark_as_read, named, share, signed_in, signed_up, with_server, written,
}

// These are written out again, so that a change to what the server sends is noticed.
data Page<Item: Owned> { items: List<Item>, next: Text? }
Page<Item: Json + Owned> is Json

data Message is Json {
  id: Int,
  place: Text,
  author: Text,
  text: Text?,
  replies: Int,
  mentioned: Int,
  shared: Shared?,
}

data Shared is Json { id: Int, place: Text, author: Text, text: Text }
data Reason is Json { kind: Text, via: List<Text> }
data Addressee is Json { name: Text, reason: Reason }
data Mention is Json { tick: Int, is_read: Bool, reason: Reason, message: Message }
data Badge is Json { place: Text, unread: Int, mentions: Int }
data Badges is Json { unread: Int, mentions: Int, as_of: Int, places: List<Badge> }

fn address(spot: Spot) -> Text {
  if spot.1 == 0 { spot.0 } else { "{spot.0}:{spot.1}" }
}

fn send(client: TestClient, admin: TestClient, step: Step) -> Reply {
  match step {
    :post(spot, body, some(original)) => share(client, address(spot), body.text, original)
    :post(spot, body, none) => client.post("/channels/{address(spot)}/messages", written(body.text))
    :rewrite(id, body) => client.patch("/messages/{id}", written(body.text))
    :delete(id) => client.delete("/messages/{id}")
    :follow(spot) => client.put("/channels/{address(spot)}/follow", "")
    :unfollow(spot) => client.delete("/channels/{address(spot)}/follow")
    :read(spot, through) => mark_as_read(client, address(spot), through)
    :create_group(group) => admin.post("/groups", named(group))
    :delete_group(group) => admin.delete("/groups/{group}")
    :add_member(group, member) => admin.put("/groups/{group}/members/{member}", "")
    :remove_member(group, member) => admin.delete("/groups/{group}/members/{member}")
    :add_to_channel(channel, who) => client.put("/channels/{channel}/members/{who}", "")
    :remove_from_channel(channel, who) => client.delete("/channels/{channel}/members/{who}")
  }
}

fn accepted_status(step: Step) -> Int {
  match step {
    :post(_, _, _) | :create_group(_) => 201
    :rewrite(_, _) | :read(_, _) => 200
    else => 204
  }
}

data Reader { name: Text, client: TestClient, page_size: Int }

// Returns a whole list. Every page but the last has to be full.
fn Reader.list<Item: Json + Owned>(self, path: Str) -> List<Item> {
  var items = List<Item>(), from = ""
  loop {
    reply = @client.get("{path}?limit={@page_size}&from={from}")
    Page { items: some_items, next } = take json.decode<Page<Item>>(reply.body)
    expect some_items.size == @page_size or (some_items.size < @page_size and next is none)
    items.append(some_items)
    from = next else return items
  }
}

fn message_of(model: Model, reader: Text, post: Post) -> Message {
  Message {
    id: post.id,
    place: address(post.spot),
    author: post.author,
    text: if post.is_deleted { none } else { post.text },
    replies: model.posts.count(reply => reply.spot.1 == post.id and not reply.is_deleted),
    mentioned: post.mentioned.size,
    shared: model.shared(reader, post).map(original => Shared {
      id: original.id,
      place: address(original.spot),
      author: original.author,
      text: original.text,
    }),
  }
}

fn reason_of(via: List<Text>) -> Reason {
  Reason { kind: if via.is_empty() { "direct" } else { "group" }, via }
}

// Every mention of this person, oldest first.
fn mentions_of(model: Model, person: Text) -> List<Mention> {
  model.posts
    .filter(post => post.mentioned.has(person))
    .map(post => Mention {
      tick: post.mentioned_at[person],
      is_read: not ids_of(model.unread_mentions, person, post.spot).has(post.id),
      reason: reason_of(post.mentioned[person]),
      message: message_of(model, person, post),
    })
    .sorted_by(mention => mention.tick)
}

fn badge_of(model: Model, person: Text, spot: Spot) -> Badge {
  Badge {
    place: address(spot),
    unread: ids_of(model.unread, person, spot).size,
    mentions: ids_of(model.unread_mentions, person, spot).size,
  }
}

fn Reader.compare_badges(self, model: Model) {
  badges = spots(model).sorted().map(spot => badge_of(model, @name, spot))
  expected = Badges {
    unread: model.unread.count(item => item.person == @name),
    mentions: model.unread_mentions.count(item => item.person == @name),
    as_of: model.tick,
    places: badges.filter(badge => badge.unread + badge.mentions > 0),
  }

  expect json.decode<Badges>(@client.get("/badges").body) == expected
}

fn Reader.compare_place(self, model: Model, spot: Spot) {
  path = "/channels/{address(spot)}"
  if model.is_outsider(@name, spot.0) {
    for list in ["messages", "unread", "unread-mentions", "followers"] {
      expect @client.get("{path}/{list}").status() == 404
    }

    return
  }

  if spot.1 == 0 and model.members.get(spot.0) is some(members) {
    expect @list<Text>("{path}/members") == members.sorted()
  }

  messages =
    model.posts.filter(post => post.spot == spot).map(post => message_of(model, @name, post))
  expect @list<Message>("{path}/messages") == messages.reversed()

  unread = ids_of(model.unread, @name, spot)
  expect @list<Message>("{path}/unread") == messages.filter(message => unread.has(message.id))

  mentions = mentions_of(model, @name).filter(mention => mention.message.place == address(spot))
  expect @list<Mention>("{path}/unread-mentions") == mentions.filter(mention => not mention.is_read)

  followers = model.followers.filter(follower => follower.spot == spot)
  expect @list<Text>("{path}/followers") == followers.map(follower => follower.person).sorted()
}

fn Reader.compare_own_lists(self, model: Model) {
  expect @list<Text>("/channels")
    == channel_names.filter(name => not model.is_outsider(@name, name))
  expect @list<Mention>("/mentions") == mentions_of(model, @name).reversed()

  followed = model.followers.filter(each_one => each_one.person == @name)
  expect @list<Text>("/following")
    == followed.map(follower => follower.spot).sorted().map(spot => address(spot))
}

fn Reader.compare_addressees(self, model: Model) {
  for post in model.posts.filter(post => not model.is_outsider(@name, post.spot.0)) {
    expected = post.mentioned.map((name, via) => Addressee { name, reason: reason_of(via) })
    expect @list<Addressee>("/messages/{post.id}/mentions") == expected
  }
}

test "the routes agree with a plain model, on every page and after a kill" (seed: u64)
    with scenarios {
  set_time_limit(5m)
  compare_history(seed, private: [])
}

test "the routes agree with the model as people come and go in private channels" (seed: u64)
    with scenarios {
  set_time_limit(5m)
  compare_history(seed, private: some_channels(seed))
}

fn compare_history(seed: u64, private: [Text]) {
  with_server(() => {
    var rng = random.new(seed), model = Model {}
    root = signed_in("root")
    readers =
      team.map(name => Reader { name, client: signed_up(name), page_size: 1 + rng.below(3) })
    for name in channel_names {
      if private.has(name) {
        create_private(readers[0].client, name)
      } else {
        expect readers[0].client.post("/channels", named(name)).status() == 201
      }

      model.create_channel(readers[0].name, name, private.has(name))
    }

    for _ in 0..100 {
      me = pick(edit rng, readers)
      step = next_step(edit rng, model, me.name)
      reply = send(me.client, root, step)
      expect reply.status() == (model.take_step(me.name, step) else accepted_status(step))
      if step is :read(spot, _) and reply.status() == 200 {
        expect json.decode<Badge>(reply.body) == badge_of(model, me.name, spot)
      }

      if step is :post(_, body, _) | :rewrite(_, body) and reply.status() < 300 {
        channel = reply.text_at("place").cut(':').0
        expect reply.int_at("left_out") == model.left_out(channel, body.names)
        post =
          model.posts.first_where(post => post.id == reply.int_at("id")) else panic("no such post")
        expect json.decode<Message>(reply.body) == message_of(model, me.name, post)
      }

      if step is :remove_from_channel(_, _) {
        for reader in readers { reader.compare_own_lists(model) }
        me.compare_addressees(model)
      }

      for reader in readers { reader.compare_badges(model) }
      pick(edit rng, readers).compare_place(model, pick(edit rng, spots(model)))
    }

    kill()
    start([])
    for reader in readers {
      reader.compare_addressees(model)
      reader.compare_badges(model)
      reader.compare_own_lists(model)
      for spot in spots(model) { reader.compare_place(model, spot) }
    }
  })
}
