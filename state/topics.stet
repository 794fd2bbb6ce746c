// Following and leaving topics. followers.stet has the tables behind these.

part of state

pub fn State.is_following(self, subscription: Subscription, topic: Topic) -> Bool {
  claim if result {
    @is_subscribed(subscription) and not @is_general(subscription)
  }

  @followers.since(subscription.rank, topic) is not none
}

pub fn State.follower_count(self, topic: Topic) -> Size { @followers.count(topic) }

pub fn State.follow(edit self, subscription: Subscription, topic: Topic) -> Bool {
  from topic

  claim @is_after_follow(old self, subscription, topic, result)

  if not @subscribers.topical.has(subscription.rank) { return false }
  if not @followers.add(subscription.rank, topic, now: @next_number) { return false }
  @next_number = @next_number.checked_add(1) else out_of_numbers()
  true
}

pub spec fn State.is_after_follow(
  self,
  before: State<Event, Listener, Topic>,
  subscription: Subscription,
  topic: Topic,
  has_changed: Bool,
) -> Bool {
  can_follow = before.is_subscribed(subscription) and not before.is_general(subscription)
  has_changed == (can_follow and not before.is_following(subscription, topic))
    and @is_following(subscription, topic) == can_follow
    and @keeps_other_topics(before, subscription, topic)
    and identical(@subscribers, before.subscribers)
}

pub fn State.leave(edit self, subscription: Subscription, topic: Topic) -> Bool {
  claim @is_after_leave(old self, subscription, topic, result)
  claim never panics

  @followers.remove(subscription.rank, topic)
}

// It keeps just the turns that another topic brings it, and nobody else loses any.
pub spec fn State.is_after_leave(
  self,
  before: State<Event, Listener, Topic>,
  subscription: Subscription,
  topic: Topic,
  has_changed: Bool,
) -> Bool {
  has_changed == before.is_following(subscription, topic)
    and not @is_following(subscription, topic)
    and @keeps_other_topics(before, subscription, topic)
    and identical(@subscribers, before.subscribers)
    and every call: Call {
      if call.subscription == subscription and has_changed {
        @is_waiting(call)
          == any other: Topic { other != topic and before.is_waiting_on(call, other) }
      } else {
        @is_waiting(call) == before.is_waiting(call)
      }
    }
}

// Whether everyone follows the same topics, apart from the subscriptions that have ended.
pub spec fn State.keeps_topics(self, before: State<Event, Listener, Topic>) -> Bool {
  every subscription: Subscription, topic: Topic {
    @is_following(subscription, topic)
      == (before.is_following(subscription, topic) and @is_subscribed(subscription))
  }
}

spec fn State.keeps_other_topics(
  self,
  before: State<Event, Listener, Topic>,
  changed: Subscription,
  changed_topic: Topic,
) -> Bool {
  every other: Subscription, topic: Topic {
    (other == changed and topic == changed_topic)
      or @is_following(other, topic) == before.is_following(other, topic)
  }
}
