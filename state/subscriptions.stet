// Subscribing and unsubscribing.

part of state

// Identifies one subscription. An emitter never gives out the same one twice, but nothing ties it
// to that emitter, so don't use it with another.
pub type Subscription { rank: Rank }

pub Subscription is Equal

// Two emitters can give out one number at different priorities, so this shows both.
Subscription is Shown {
  fn text(self) -> Text { "subscription {@rank.number} at priority {@rank.priority()}" }
}

spec fn Subscription.priority(self) -> Int { -1 - @rank.reversed_priority }

// This is higher than the numbers of all the subscriptions that were made before it.
spec fn Subscription.number(self) -> Int { @rank.number }

spec fn Subscription.precedes(self, other: Subscription) -> Bool {
  if @priority() != other.priority() { return @priority() > other.priority() }
  @number() < other.number()
}

type Subscriber<Listener: Owned> {
  listener: Listener?,  // This is none only while a Delivery holds the listener.
  once: Bool,
  scope: Scope?,
}

spec fn State.subscriber(self, subscription: Subscription) -> Subscriber<Listener>? {
  @subscribers.get(subscription.rank)
}

// Whether a subscription was made without a list of topics, and hasn't ended.
spec fn State.is_general(self, subscription: Subscription) -> Bool {
  @subscribers.general.has(subscription.rank)
}

// Whether a subscription is gone, and too old to be given out again.
pub spec fn State.has_ended(self, subscription: Subscription) -> Bool {
  subscription.number() < @next_number and not @is_subscribed(subscription)
}

// Other claims call the next three functions, so without claims of their own, a slip in one would
// change what those mean.

pub fn State.subscription_count(self) -> Size {
  claim result == @subscribers.general.entries().size + @subscribers.topical.size

  proof @subscribers.general.size_counts_entries()
  @subscribers.count()
}

pub fn State.is_subscribed(self, subscription: Subscription) -> Bool {
  claim result == (@subscriber(subscription) is not none)

  @subscribers.has(subscription.rank)
}

pub fn State.listener(self, subscription: Subscription) -> read Listener? {
  claim identical(result, @subscriber(subscription)?.listener)

  subscriber = try @subscribers.get(subscription.rank)
  try subscriber.listener
}

pub fn State.subscribe(
  edit self,
  take listener: Listener,
  priority: Int,
  once: Bool,
  scope: Scope?,
  topics: [Topic]?,
) -> Subscription {
  from topics
  require if scope is some(chosen) { @is_open(chosen) }

  claim @is_after_subscribe(old self, listener, priority, once, scope, topics, result)

  rank = Rank.new(priority, @next_number)
  @next_number = @next_number.checked_add(1) else out_of_numbers()
  @subscribers.add(rank, Subscriber { listener, once, scope }, is_topical: topics is not none)
  if topics is some(list) { @followers.add_all(rank, list, now: rank.number) }
  if scope is some(chosen) { @scopes[chosen].add(Subscription { rank }, ()) }
  if once {
    @history =
      proof_only(History { ..@history, one_shots: @history.one_shots + [Subscription { rank }] })
  }

  Subscription { rank }
}

pub spec fn State.is_after_subscribe(
  self,
  before: State<Event, Listener, Topic>,
  listener: Listener,
  priority: Int,
  once: Bool,
  scope: Scope?,
  topics: [Topic]?,
  added: Subscription,
) -> Bool {
  @adds_only(before, added)
    and before.goes_last_among(priority, added)
    and identical(@subscriber(added), some(Subscriber { listener, once, scope }))
    and once == @history.one_shots.has(added)
    and @is_general(added) == (topics is none)
    and every other: Subscription, topic: Topic {
      if other == added {
        @is_following(other, topic) == (topics is some(list) and list.has(topic))
      } else {
        @is_following(other, topic) == before.is_following(other, topic)
      }
    }
}

// Whether one subscription was added, which was never given out before, and the rest were left
// alone.
spec fn State.adds_only(self, before: State<Event, Listener, Topic>, added: Subscription) -> Bool {
  not before.is_subscribed(added)
    and not before.has_ended(added)
    and added.number() == before.next_number
    and @next_number == before.next_number + 1
    and @keeps_others(before, added)
}

// Whether a new subscription has this priority, and goes after all those that have it or a higher
// one, and before the rest.
spec fn State.goes_last_among(self, priority: Int, added: Subscription) -> Bool {
  added.priority() == priority and every other: Subscription {
    if @is_subscribed(other) { other.precedes(added) == (other.priority() >= priority) }
  }
}

pub fn State.unsubscribe(edit self, subscription: Subscription) -> Bool {
  claim @is_after_unsubscribe(old self, subscription, result)
  claim never panics

  subscriber = @subscribers.remove(subscription.rank) else return false
  @followers.forget(subscription.rank)
  if subscriber.scope is some(scope) {
    edit members = @scopes.get(scope) else panic("a scope outlasts its members")
    members.remove(subscription)
  }

  true
}

pub spec fn State.is_after_unsubscribe(
  self,
  before: State<Event, Listener, Topic>,
  subscription: Subscription,
  was_subscribed: Bool,
) -> Bool {
  was_subscribed == before.is_subscribed(subscription)
    and not @is_subscribed(subscription)
    and (if was_subscribed { @has_ended(subscription) })
    and @keeps_others(before, subscription)
}

spec fn State.keeps_others(
  self,
  before: State<Event, Listener, Topic>,
  changed: Subscription,
) -> Bool {
  every other: Subscription {
    other == changed or identical(@subscriber(other), before.subscriber(other))
  }
}

pub spec fn State.keeps_subscribers(self, before: State<Event, Listener, Topic>) -> Bool {
  identical(@subscribers, before.subscribers) and identical(@followers, before.followers)
}

// Whether all that had ended still has, and each subscription is still on the terms it was made on.
pub spec fn State.revives_nothing(self, before: State<Event, Listener, Topic>) -> Bool {
  (every scope: Scope {
    if before.has_scope_ended(scope) { @has_scope_ended(scope) }
  })
    and (every subscription: Subscription {
      if before.has_ended(subscription) { @has_ended(subscription) }
    })
    and every subscription: Subscription {
      if @subscriber(subscription) is some(now)
          and before.subscriber(subscription) is some(earlier) {
        now.scope == earlier.scope
          and now.once == earlier.once
          and @is_general(subscription) == before.is_general(subscription)
      }
    }
}
