// Who follows which topics, and since when. Times are the numbers that a State gives out.

import ./roster { Rank }

pub type Followers<Topic: Key + Copy> {
  by_topic: Map<Topic, Map<Rank, Int>>,  // When each of a topic's followers began to follow it.
  by_rank: Map<Rank, Set<Topic>>,
}

pub fn Followers.new() -> Followers<Topic> { Followers { by_topic: Map(), by_rank: Map() } }

// Returns when a subscription began to follow a topic, or none if it doesn't follow it.
pub fn Followers.since(self, rank: Rank, topic: Topic) -> Int? {
  members = try @by_topic.get(topic)
  try members.get(rank)
}

pub fn Followers.count(self, topic: Topic) -> Size { @by_topic.get(topic)?.size else 0 }

// Returns false if it follows the topic already, and then keeps the earlier time.
pub fn Followers.add(edit self, rank: Rank, topic: Topic, now: Int) -> Bool {
  from topic

  if not @by_rank.get_or_insert(rank, Set()).add(topic) { return false }
  @by_topic.get_or_insert(topic, Map())[rank] = now
  true
}

pub fn Followers.add_all(edit self, rank: Rank, topics: [Topic], now: Int) {
  from topics

  for topic in topics { _ = @add(rank, topic, now) }
}

// Returns false if it didn't follow the topic.
pub fn Followers.remove(edit self, rank: Rank, topic: Topic) -> Bool {
  edit topics = @by_rank.get(rank) else return false
  if not topics.swap_remove(topic) { return false }
  remove_member(edit @by_topic, rank, topic)
  true
}

// Leaves all of a subscription's topics.
pub inline fn Followers.forget(edit self, rank: Rank) {
  if @by_rank.is_empty() { return }  // This spares a program with no topics from hashing.
  topics = @by_rank.swap_remove(rank) else return
  for topic in topics { remove_member(edit @by_topic, rank, topic) }
}

fn remove_member<Topic: Key + Copy>(
  edit by_topic: Map<Topic, Map<Rank, Int>>,
  rank: Rank,
  topic: Topic,
) {
  edit members = by_topic.get(topic) else panic("a topic outlasts its followers")
  members.swap_remove(rank)
  if members.is_empty() { by_topic.swap_remove(topic) }
}

// Returns, in order and once each, those who have followed any of the topics since before a time.
pub fn Followers.of_any(self, topics: Set<Topic>, time: Int) -> List<Rank> {
  var ranks = List<Rank>()
  for topic in topics {
    members = @by_topic.get(topic) else continue
    for rank, since in members {
      if since < time { ranks.push(rank) }
    }
  }

  ranks.sort()
  ranks.dedup()
  ranks
}

// Returns whether `of_any` would include this one.
pub fn Followers.follows_any(self, rank: Rank, topics: Set<Topic>, time: Int) -> Bool {
  followed = @by_rank.get(rank) else return false

  // Either set may be huge, as when a blast hits every monster, so this goes through the smaller.
  if followed.size < topics.size {
    followed.any(topic => topics.has(topic) and @has_followed(rank, topic, time))
  } else {
    topics.any(topic => @has_followed(rank, topic, time))
  }
}

// Returns whether a subscription has followed a topic, without a break, since before a time.
pub fn Followers.has_followed(self, rank: Rank, topic: Topic, time: Int) -> Bool {
  @since(rank, topic) is some(since) and since < time
}
