// Who follows which topics, and since when. Times are the numbers that a State gives out.

import ./compact { CompactMap }
import ./roster { Rank }

// A follower, and a topic that it shares with an event. With these, a turn needn't look at the
// other topics of either.
pub data Invitation {
  rank: Rank,
  topic_index: Int,  // Where that topic is in the event's list.
}

Invitation is Ordered

pub type Followers<Topic: Key + Copy> {
  // When each of a topic's followers began to follow it.
  by_topic: Map<Topic, CompactMap<Rank, Int>>,
  by_rank: Map<Rank, CompactMap<Topic, ()>>,
}
  // The two maps agree, and a topic with no followers has no entry.
  claim every rank: Rank, topic: Topic {
    (time_in(@by_topic, rank, topic) is not none)
      == (@by_rank.get(rank) is some(topics) and topics.entries.has(topic))
  }

  claim every _, members in @by_topic { not members.entries.is_empty() }

pub fn Followers.new() -> Followers<Topic> {
  claim every rank: Rank, topic: Topic { result.since(rank, topic) is none }

  Followers { by_topic: Map(), by_rank: Map() }
}

// Returns when a subscription began to follow a topic, or none if it doesn't follow it.
pub fn Followers.since(self, rank: Rank, topic: Topic) -> Int? { time_in(@by_topic, rank, topic) }

fn time_in<Topic: Key + Copy>(
  by_topic: Map<Topic, CompactMap<Rank, Int>>,
  rank: Rank,
  topic: Topic,
) -> Int? {
  members = try by_topic.get(topic)
  try members.entries.get(rank)
}

pub fn Followers.count(self, topic: Topic) -> Size { @by_topic.get(topic)?.entries.size else 0 }

// Returns false if it follows the topic already, and then keeps the earlier time.
pub fn Followers.add(edit self, rank: Rank, topic: Topic, now: Int) -> Bool {
  from topic

  claim result == ((old self).since(rank, topic) is none)
  claim @since(rank, topic) == ((old self).since(rank, topic) else now)
  claim @keeps_others(old self, rank, topic)
  claim if not result { identical(self, old self) }
  claim never panics

  if not @by_rank.get_or_insert(rank, CompactMap.new()).add(topic, ()) { return false }
  @by_topic.get_or_insert(topic, CompactMap.new()).add(rank, now)
  true
}

pub fn Followers.add_all(edit self, rank: Rank, topics: [Topic], now: Int) {
  from topics

  claim @is_after_add_all(old self, rank, topics, now)
  claim never panics

  for i, topic in topics {
    invariant @is_after_add_all(old self, rank, topics[..i], now)

    _ = @add(rank, topic, now)
  }
}

pub spec fn Followers.is_after_add_all(
  self,
  before: Followers<Topic>,
  added: Rank,
  topics: [Topic],
  now: Int,
) -> Bool {
  every rank: Rank, topic: Topic {
    if rank == added and topics.has(topic) and before.since(rank, topic) is none {
      @since(rank, topic) == now
    } else {
      @since(rank, topic) == before.since(rank, topic)
    }
  }
}

// Returns false if it didn't follow the topic.
pub fn Followers.remove(edit self, rank: Rank, topic: Topic) -> Bool {
  claim result == ((old self).since(rank, topic) is not none)
  claim @since(rank, topic) is none
  claim @keeps_others(old self, rank, topic)
  claim never panics

  edit topics = @by_rank.get(rank) else return false
  if not topics.remove(topic) { return false }
  remove_member(edit @by_topic, rank, topic)
  true
}

// Leaves all of a subscription's topics.
pub inline fn Followers.forget(edit self, rank: Rank) {
  claim every other: Rank, topic: Topic {
    @since(other, topic) == if other == rank { none } else { (old self).since(other, topic) }
  }

  claim never panics

  if @by_rank.is_empty() { return }  // This spares a program with no topics from hashing.
  topics = @by_rank.swap_remove(rank) else return
  for topic, _ in topics.entries {
    invariant every _, members in @by_topic { not members.entries.is_empty() }
    invariant every other: Rank, followed: Topic {
      time_in(@by_topic, other, followed)
        == if other == rank and not _rest.has(followed) {
          none
        } else {
          time_in(old @by_topic, other, followed)
        }
    }

    remove_member(edit @by_topic, rank, topic)
  }
}

fn remove_member<Topic: Key + Copy>(
  edit by_topic: Map<Topic, CompactMap<Rank, Int>>,
  rank: Rank,
  topic: Topic,
) {
  edit members = by_topic.get(topic) else panic("a topic outlasts its followers")
  members.remove(rank)
  if members.entries.is_empty() { by_topic.swap_remove(topic) }
}

// Returns, in order, an invitation for each follower of each topic that has followed it since
// before a time.
pub fn Followers.invitations(self, topics: [Topic], time: Int) -> List<Invitation> {
  claim result.is_sorted()
  claim every invitation: Invitation { result.has(invitation) == @honors(invitation, topics, time) }
  claim never panics
  claim terminates

  var invited = List<Invitation>()
  for topic_index, topic in topics {
    invariant every found in invited { @honors(found, topics, time) }
    invariant every other: Invitation {
      if other.topic_index < topic_index and @honors(other, topics, time) { invited.has(other) }
    }

    members = @by_topic.get(topic) else continue
    spec before = invited
    for rank, since in members.entries {
      invariant every found in invited { @honors(found, topics, time) }
      invariant every found in before { invited.has(found) }
      invariant every other: Rank {
        if not _rest.has(other) and @has_followed(other, topic, time) {
          invited.has(Invitation { rank: other, topic_index })
        }
      }

      if since < time { invited.push(Invitation { rank, topic_index }) }
    }
  }

  invited.sort()
  invited
}

// Returns whether an invitation still stands, since its follower hasn't left that topic.
pub fn Followers.honors(self, invitation: Invitation, topics: [Topic], time: Int) -> Bool {
  topics.get(invitation.topic_index) is some(topic) and @has_followed(invitation.rank, topic, time)
}

// Returns whether a subscription has followed a topic, without a break, since before a time.
pub fn Followers.has_followed(self, rank: Rank, topic: Topic, time: Int) -> Bool {
  @since(rank, topic) is some(since) and since < time
}

pub spec fn Followers.has_followed_any(self, rank: Rank, topics: [Topic], time: Int) -> Bool {
  any topic: Topic { topics.has(topic) and @has_followed(rank, topic, time) }
}

spec fn Followers.keeps_others(
  self,
  before: Followers<Topic>,
  changed: Rank,
  changed_topic: Topic,
) -> Bool {
  every rank: Rank, topic: Topic {
    (rank == changed and topic == changed_topic) or @since(rank, topic) == before.since(rank, topic)
  }
}
