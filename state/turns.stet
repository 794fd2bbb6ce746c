// What claims mean by a turn, which is a listener's chance to hear an event. A turn is waiting
// until it's taken, passed or lost, and is due if its listener also wants the event. These say who
// should be called, apart from how state/search.stet finds them. Nothing here is compiled.

part of state

// Whether a call's turn has gone by.
spec fn State.is_past(self, call: Call) -> Bool {
  if call.round != @round() { return call.round < @round() }
  @last_called is some(rank) and call.subscription.rank <= rank
}

// Whether a call's turn is still to come, and its listener has been there for it since the
// emission: as a general listener, or as a follower of one of the event's topics.
pub spec fn State.is_waiting(self, call: Call) -> Bool {
  not @is_past(call)
    and call.round < @history.rounds.size
    and @is_subscribed(call.subscription)
    and if @is_general(call.subscription) {
      call.subscription.number() < @queue.at(call.round - @round()).audience
    } else {
      @queue.at(call.round - @round()).reaches(call.subscription.rank, @followers)
    }
}

// Whether a call's turn is still to come, its event has this topic, and its listener has followed
// that since the emission.
pub spec fn State.is_waiting_on(self, call: Call, topic: Topic) -> Bool {
  not @is_past(call)
    and call.round < @history.rounds.size
    and @queue.at(call.round - @round()).topics is some(topics)
    and topics.list.has(topic)
    and @followers.has_followed(
      call.subscription.rank,
      topic,
      @queue.at(call.round - @round()).audience,
    )
}

spec fn Queued.reaches(self, rank: Rank, followers: Followers<Topic>) -> Bool {
  @topics is some(topics) and followers.has_followed_any(rank, topics.list, @audience)
}

// Whether a call is waiting, and its listener wants the event.
pub spec fn State.is_due(self, call: Call, wants: fn(Listener, Event) -> Bool) -> Bool {
  @is_waiting(call)
    and @subscriber(call.subscription) is some(found)
    and found.listener is some(listener)
    and @queue.at(call.round - @round()).event is some(event)
    and wants(listener, event)
}

spec fn State.is_due_now(self, rank: Rank, wants: fn(Listener, Event) -> Bool) -> Bool {
  @is_due(Call { round: @round(), subscription: Subscription { rank } }, wants)
}

// Whether the event at a position in the queue has a delivery due.
spec fn State.has_due_at(self, position: Int, wants: fn(Listener, Event) -> Bool) -> Bool {
  any subscription: Subscription {
    @is_due(Call { round: @round() + position, subscription }, wants)
  }
}

// Whether a call is the first of those that are due.
pub spec fn State.is_next(self, call: Call, wants: fn(Listener, Event) -> Bool) -> Bool {
  @is_due(call, wants)
    and every other: Call { not (@is_due(other, wants) and other.precedes(call)) }
}

// Whether a listener has a turn at this event and wants it, supposing that its round hasn't begun.
spec fn Queued.is_due_to<Event: Owned, Topic: Key + Copy, Listener: Owned>(
  self,
  rank: Rank,
  subscribers: Roster<Subscriber<Listener>>,
  followers: Followers<Topic>,
  wants: fn(Listener, Event) -> Bool,
) -> Bool {
  (if subscribers.general.has(rank) { rank.number < @audience } else { @reaches(rank, followers) })
    and subscribers.get(rank)?.listener is some(listener)
    and @event is some(event)
    and wants(listener, event)
}

// Whether the same turns are waiting, apart from those of the subscriptions that have ended.
pub spec fn State.keeps_turns(self, before: State<Event, Listener, Topic>) -> Bool {
  every call: Call {
    @is_waiting(call) == (before.is_waiting(call) and @is_subscribed(call.subscription))
  }
}

// Whether the events that are still queued have the same turns, by the same topics. A turn is kept
// even if it isn't wanted now, since its listener may change.
pub spec fn State.keeps_later_turns(self, before: State<Event, Listener, Topic>) -> Bool {
  (every call: Call {
    if call.round >= @round() { @is_waiting(call) == before.is_waiting(call) }
  })
    and every call: Call, topic: Topic {
      if call.round >= @round() {
        @is_waiting_on(call, topic) == before.is_waiting_on(call, topic)
      }
    }
}

// Whether each topic still brings the same turns to those who still follow it, and no others. So a
// turn that's lost by a break never comes back.
pub spec fn State.keeps_topic_turns(self, before: State<Event, Listener, Topic>) -> Bool {
  every call: Call, topic: Topic {
    @is_waiting_on(call, topic)
      == (before.is_waiting_on(call, topic) and @is_following(call.subscription, topic))
  }
}
