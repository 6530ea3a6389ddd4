// Draws the steps of a random history, including some that have to be refused. badges.tests takes
// them on a plain State, and api/routes.tests takes them through the routes.
import random
import ./model { Model, Spot, Step, team, Written }

pub const channel_names: List<Text> = ["a", "b"]
pub const group_names: List<Text> = ["g1", "g2", "g3", "g4"]

// The channels and their first few threads, so that steps often meet.
pub fn spots(model: Model) -> List<Spot> {
  threads = model.posts.filter(post => post.spot.1 == 0).map(post => post.thread)
  channel_names.map<Spot>(name => (name, 0)) + threads.first_items(3)
}

pub fn pick<T: Copy + Owned>(edit rng: random.Rng, choices: [T]) -> T {
  choices[rng.below(choices.size)]
}

// Returns a step for `me` to take.
pub fn next_step(edit rng: random.Rng, model: Model, me: Text) -> Step {
  spot = pick(edit rng, spots(model))
  (group, member) = (pick(edit rng, group_names), pick(edit rng, team + group_names))
  match rng.below(22) {
    0..=4 => :post(spot, compose(edit rng))
    5..=7 => :rewrite(pick_message(edit rng, model, me), compose(edit rng))
    8 | 9 => :delete(pick_message(edit rng, model, me))
    10 => :follow(spot)
    11 => :unfollow(spot)
    12 => :read(spot, rng.below(model.tick + 2))
    _ if not model.groups.has(group) => :create_group(group)
    13 => :delete_group(group)
    14 => :remove_member(group, member)
    else => :add_member(group, member)
  }
}

// It's usually one that they may change. Otherwise it's any tick, which may be someone else's
// message, a deleted one or none at all.
fn pick_message(edit rng: random.Rng, model: Model, me: Text) -> Int {
  mine = model.posts.filter(post => post.author == me and not post.is_deleted).map(post => post.id)
  if mine.is_empty() or rng.below(6) == 0 {
    rng.below(model.tick + 2)
  } else {
    pick(edit rng, mine)
  }
}

fn compose(edit rng: random.Rng) -> Written {
  var text = "hi", names = List<Text>()
  for _ in 0..rng.below(4) {
    name = pick(edit rng, team + group_names)
    match rng.below(5) {
      0 => text.add("\n> @{name}\n")
      1 => text.add(" `@{name}`")
      else => {
        text.add(" @{name}")
        names.push(name)
      }
    }
  }

  Written { text, names }
}
