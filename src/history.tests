// Draws the steps of a random history, including some that have to be refused. service.tests takes
// them on a plain State, and api/routes.tests takes them through the routes.
import random
import ./model { Model, Spot, Step, team, Written }

pub const channel_names: List<Text> = ["a", "b"]
pub const group_names: List<Text> = ["g1", "g2", "g3", "g4"]

// The channels that are private, in a history that has some.
pub fn some_channels(seed: u64) -> List<Text> {
  if seed % 2 == 0 { ["b"] } else { channel_names }
}

// The channels and their first few threads, so that steps often meet.
pub fn spots(model: Model) -> List<Spot> {
  threads = model.posts.filter(post => post.spot.1 == 0).map(post => post.thread)
  channel_names.map<Spot>(name => (name, 0)) + threads.first_items(3)
}

pub fn pick<T: Copy + Owned>(edit rng: random.Rng, choices: [T]) -> T {
  choices[rng.below(choices.size)]
}

// Returns a step for `me` to take.
pub fn next_step(edit rng: random.Rng, model: Model, me: Text) -> Step {
  spot = pick(edit rng, spots(model))
  (group, member) = (pick(edit rng, group_names), pick(edit rng, team + group_names))
  if not model.members.is_empty() {
    match rng.below(16) {
      0 | 1 => return :add_to_channel(spot.0, pick(edit rng, team))
      2 => return :add_to_channel(spot.0, member)
      3 => return :remove_from_channel(spot.0, pick(edit rng, team + [group]))
      else => {}
    }
  }

  match rng.below(28) {
    0..=4 => :post(spot, compose(edit rng), none)
    26 | 27 => :post(spot, compose(edit rng), pick_original(edit rng, model))
    5..=7 => :rewrite(pick_message(edit rng, model, me), compose(edit rng))
    8..=10 => retouch(edit rng, model, pick_message(edit rng, model, me))
    11 | 12 => :delete(pick_message(edit rng, model, me))
    13 => :follow(spot)
    14 => :unfollow(spot)
    15 => :read(spot, rng.below(model.tick + 2))
    _ if not model.groups.has(group) => :create_group(group)
    16 => :delete_group(group)
    17 => :remove_member(group, member)
    18 if rng.choice(model.listed) is some((outer, inner)) => :remove_member(outer, inner)
    else => :add_member(group, member)
  }
}

// An edit that keeps a message's names, in another order and case, and sometimes adds one.
fn retouch(edit rng: random.Rng, model: Model, id: Int) -> Step {
  var names = model.posts.filter(post => post.id == id).flat_map(post => post.names)
  if rng.below(3) == 0 { names.push(pick(edit rng, team + group_names)) }
  rng.shuffle(edit names)
  :rewrite(id, Written { text: "oh" + names.map(name => " @{name.upper_ascii()}").join(""), names })
}

// It's usually one that they may change. Otherwise it's any tick, which may be someone else's
// message, a deleted one or none at all.
fn pick_message(edit rng: random.Rng, model: Model, me: Text) -> Int {
  mine = model.posts.filter(post => post.author == me and not post.is_deleted).map(post => post.id)
  if mine.is_empty() or rng.below(6) == 0 {
    rng.below(model.tick + 2)
  } else {
    pick(edit rng, mine)
  }
}

// It's usually a message, which may be deleted or hidden from the sharer, and otherwise any tick.
fn pick_original(edit rng: random.Rng, model: Model) -> Int {
  if model.posts.is_empty() or rng.below(6) == 0 { return rng.below(model.tick + 2) }
  pick(edit rng, model.posts).id
}

fn compose(edit rng: random.Rng) -> Written {
  var text = "hi", names = List<Text>()
  for _ in 0..rng.below(4) {
    name = pick(edit rng, team + group_names)
    match rng.below(5) {
      0 => text.add("\n> @{name}\n")
      1 => text.add(" `@{name}`")
      else => {
        text.add(" @{name}")
        names.push(name)
      }
    }
  }

  Written { text, names }
}
