// A slow, plain version of the service, written from README.md and NOTES.md. It calls none of the
// real code, and works the other way round: it hands each person every item to read, and takes the
// item back when it's read or withdrawn. history.tests draws steps to compare the two on.

pub const team: List<Text> = ["ann", "bo", "cy"]

// A channel, and the id of a thread's first message, or 0 for the channel itself.
pub type Spot = (Text, Int)

// A text, and the names that it really mentions.
pub data Written { text: Text, names: List<Text> }

pub type Step =
  | post(Spot, Written, Int?)  // with the id of what it shares
  | rewrite(Int, Written)
  | delete(Int)
  | follow(Spot)
  | unfollow(Spot)
  | read(Spot, Int)
  | create_group(Text)
  | delete_group(Text)
  | add_member(Text, Text)
  | remove_member(Text, Text)
  | add_to_channel(Text, Text)
  | remove_from_channel(Text, Text)

pub data Post {
  id: Int,
  spot: Spot,
  thread: Spot,
  author: Text,
  shares: Int?,
  text: Text = "",
  names: List<Text> = [],
  is_deleted: Bool = false,
  mentioned: Map<Text, List<Text>> = Map(),  // each person, with the groups that lead to them
  mentioned_at: Map<Text, Int> = Map(),      // the tick at which each was last added
}

// `held_by` has the posts that keep them in a thread.
pub data Follower { person: Text, spot: Spot, is_chosen: Bool, held_by: Set<Int> = Set() }
pub data Item { person: Text, spot: Spot, id: Int, tick: Int }

pub data Model {
  tick: Int = 0,
  groups: List<Text> = [],
  listed: List<(Text, Text)> = [],
  members: Map<Text, List<Text>> = Map(),  // of each channel that's private
  posts: List<Post> = [],
  followers: List<Follower> = [],
  unread: List<Item> = [],
  unread_mentions: List<Item> = [],
}

pub fn Model.create_channel(edit self, creator: Text, channel: Text, is_private: Bool) {
  if is_private { @members[channel] = [creator] }
  @follow(creator, (channel, 0))
}

pub fn Model.is_outsider(self, person: Text, channel: Text) -> Bool {
  @members.get(channel) is some(members) and not members.has(person)
}

pub fn Model.left_out(self, channel: Text, names: [Text]) -> Int {
  team.count(person => @is_outsider(person, channel) and @reason(names, person) is not none)
}

// The original that someone is shown along with a post.
pub fn Model.shared(self, reader: Text, post: Post) -> Post? {
  visible = @posts.filter(other => not other.is_deleted and not @is_outsider(reader, other.spot.0))
  if post.is_deleted { none } else { visible.first_where(other => other.id == post.shares) }
}

// Takes a step, unless it has to be refused, and returns the status that it's refused with.
pub fn Model.take_step(edit self, me: Text, step: Step) -> Int? {
  if @refusal(me, step) is some(status) { return status }
  match step {
    :post(spot, written, shares) => @post(me, spot, written, shares)
    :rewrite(id, written) => @rewrite(@index_of(id), written)
    :delete(id) => if not @posts[@index_of(id)].is_deleted { @delete(@index_of(id)) }
    :follow(spot) => @follow(me, spot)
    :unfollow(spot) => @unfollow(me, spot)
    :read(spot, through) => @read(me, spot, through)
    :create_group(group) => @groups.push(group)
    :delete_group(group) => @delete_group(group)
    :add_member(group, member) => @listed.push_unique((group, member))
    :remove_member(group, member) => @listed.retain(pair => pair != (group, member))
    :add_to_channel(channel, who) => @add_to_channel(channel, who)
    :remove_from_channel(channel, person) => @remove_from_channel(channel, person)
  }

  none
}

fn Model.refusal(self, me: Text, step: Step) -> Int? {
  match step {
    :rewrite(id, _) | :delete(id) => {
      post = @posts.first_where(post => post.id == id) else return 404
      if @is_outsider(me, post.spot.0) { return 404 }
      if post.author != me { return 403 }
      if post.is_deleted and step is :rewrite(_, _) { return 409 }
    }
    :post(spot, _, _) | :follow(spot) | :unfollow(spot) | :read(spot, _) => {
      if @is_outsider(me, spot.0) { return 404 }
      if step is :read(_, through) and through > @tick { return 400 }
      if step is :post(_, _, some(id)) {
        original = @posts.first_where(post => post.id == id) else return 404
        if @is_outsider(me, original.spot.0) { return 404 }
        if original.is_deleted { return 409 }
      }
    }
    :add_to_channel(channel, who) | :remove_from_channel(channel, who) => {
      members = @members.get(channel) else return 409
      if not members.has(me) { return 404 }
      if step is :add_to_channel(_, _) {
        return if (team + @groups).has(who) { none } else { 404 }
      }

      if not team.has(who) { return 404 }
      if members == [who] { return 409 }
    }
    :add_member(group, member) => {
      if not (team + @groups).has(member) { return 404 }
      if @paths([member]).any(path => path.has(group)) { return 409 }
    }
    else => {}
  }

  none
}

fn Model.index_of(self, id: Int) -> Int { @posts.count(post => post.id < id) }

// Every way down from one of `names`, each as the names along it, from the first to the last.
fn Model.paths(self, names: [Text]) -> List<List<Text>> {
  var paths = names.map<List<Text>>(name => [name]), done = 0
  while done < paths.size {
    path = copy paths[done]
    for (group, member) in @listed {
      if path.last() == group { paths.push(path + [member]) }
    }

    done += 1
  }

  paths
}

// The shortest way to a person wins, then the one that was written first, and then the alphabet.
fn Model.reason(self, names: [Text], person: Text) -> List<Text>? {
  ways = @paths(names).filter(path => path.last() == person).sorted()
  best = try ways.min_by(path => (path.size, names.find(path[0]) else panic("it starts at a name")))
  copy best[..best.size - 1]
}

fn Model.delete_group(edit self, group: Text) {
  @groups.retain(other => other != group)
  @listed.retain(((outer, inner)) => outer != group and inner != group)
}

fn Model.add_to_channel(edit self, channel: Text, who: Text) {
  for person in team {
    if @reason([who], person) is none or not @is_outsider(person, channel) { continue }
    @members[channel].push(person)
    @follow(person, (channel, 0))
  }
}

fn Model.remove_from_channel(edit self, channel: Text, person: Text) {
  @members[channel].retain(member => member != person)
  @followers.retain(each_one => (each_one.person, each_one.spot.0) != (person, channel))
  @unread.retain(item => (item.person, item.spot.0) != (person, channel))
  @unread_mentions.retain(item => (item.person, item.spot.0) != (person, channel))
  for edit post in @posts {
    if post.spot.0 == channel { post.mentioned.retain((name, _) => name != person) }
  }
}

fn Model.follow(edit self, person: Text, spot: Spot) {
  @followers.retain(each_one => (each_one.person, each_one.spot) != (person, spot))
  @followers.push(Follower { person, spot, is_chosen: true })
}

fn Model.unfollow(edit self, person: Text, spot: Spot) {
  @followers.retain(each_one => (each_one.person, each_one.spot) != (person, spot))
  @unread.retain(item => (item.person, item.spot) != (person, spot))
}

fn Model.read(edit self, person: Text, spot: Spot, through: Int) {
  @unread.retain(item => (item.person, item.spot) != (person, spot) or item.tick > through)
  @unread_mentions.retain(item => (item.person, item.spot) != (person, spot) or item.tick > through)
}

fn Model.post(edit self, author: Text, spot: Spot, written: Written, shares: Int?) {
  id = @tick + 1
  thread = if spot.1 == 0 { (spot.0, id) } else { spot }
  @posts.push(Post { id, spot, thread, author, shares })
  if spot.1 == 0 { @follow(author, spot) }
  @hold(author, thread, id)
  @rewrite(@posts.size - 1, written)
  for follower in @followers {
    if follower.spot == spot and follower.person != author {
      @unread.push(Item { person: follower.person, spot, id, tick: id })
    }
  }
}

fn Model.rewrite(edit self, index: Int, written: Written) {
  @tick += 1
  post = copy @posts[index]
  added = written.names.filter(name => not post.names.has(name))
  var mentioned = Map<Text, List<Text>>()
  for person in team.filter(
    person => person != post.author and not @is_outsider(person, post.spot.0)
  ) {
    match (post.mentioned.get(person), @reason(written.names, person)) {
      (none, some(best)) => if @reason(added, person) is not none { mentioned[person] = best }
      (some(_), some(best)) => mentioned[person] = best
      (some(via), none) => if via is [group, ..] and written.names.has(group) {
        mentioned[person] = via
      }
      (none, none) => {}
    }
  }

  for person in mentioned.keys().filter(person => not post.mentioned.has(person)) {
    @unread_mentions.push(Item { person, spot: post.spot, id: post.id, tick: @tick })
    @posts[index].mentioned_at[person] = @tick
    @hold(person, post.thread, post.id)
  }

  for person in post.mentioned.keys().filter(person => not mentioned.has(person)) {
    @unread_mentions.retain(item => (item.person, item.id) != (person, post.id))
    @let_go(person, post.thread, post.id)
  }

  @posts[index].text = written.text
  @posts[index].names = written.names
  @posts[index].mentioned = mentioned
}

fn Model.delete(edit self, index: Int) {
  post = copy @posts[index]
  @rewrite(index, Written { text: "", names: [] })
  @posts[index].is_deleted = true
  @unread.retain(item => item.id != post.id)
  @let_go(post.author, post.thread, post.id)
}

fn Model.find_follower(self, person: Text, spot: Spot) -> Int? {
  @followers.find_where(each_one => (each_one.person, each_one.spot) == (person, spot))
}

fn Model.hold(edit self, person: Text, thread: Spot, id: Int) {
  match @find_follower(person, thread) {
    some(at) => @followers[at].held_by.add(id)
    none =>
      @followers.push(Follower { person, spot: thread, is_chosen: false, held_by: Set.of([id]) })
  }
}

fn Model.let_go(edit self, person: Text, thread: Spot, id: Int) {
  at = @find_follower(person, thread) else return
  @followers[at].held_by.retain(other => other != id)
  if not @followers[at].is_chosen and @followers[at].held_by.is_empty() {
    @unfollow(person, thread)
  }
}

// The ids of the messages behind one of a person's counts in a place, oldest first.
pub fn ids_of(items: [Item], person: Text, spot: Spot) -> List<Int> {
  items.filter(item => item.person == person and item.spot == spot).map(item => item.id)
}
