// Lending a listener and an event to a handler, and taking them back.

part of state

// One call of a handler. It holds the listener and the event, so that the handler can use those
// while it edits the State.
pub data Delivery<Event: Owned, Listener: Owned> {
  subscription: Subscription,
  listener: Listener,
  event: Event,
}

// Whether a subscription's listener is away in a Delivery.
pub spec fn State.has_lent(self, subscription: Subscription) -> Bool {
  @subscriber(subscription) is some(found) and found.listener is none
}

// Starts the delivery that a search has just found. proved.stet shows that its checks can't fail.
pub fn State.begin_delivery(edit self, subscription: Subscription) -> Delivery<Event, Listener> {
  spec call = Call { round: old @round(), subscription }

  claim @is_after_begin_delivery(old self, call)
  claim result.subscription == subscription and (old self).is_subscribed(subscription)
  claim if (old self).holds_current_event() { identical(some(result.event), @current_event()) }
  claim identical(some(result.listener), (old self).subscriber(subscription)?.listener)

  audience = @queue.first()?.audience else panic("a search finds an event")
  has_had_turn = @last_called is some(rank) and subscription.rank <= rank
  if has_had_turn or subscription.rank.number >= audience { panic("a search finds a turn") }

  (listener, once) =
    lend_listener(edit @subscribers, subscription.rank) else panic("a search finds a listener")

  // This comes before the call, so that nothing the handler does can lead to a second one.
  if once { _ = @unsubscribe(subscription) }

  edit queued = @queue.first() else panic("unsubscribing keeps the queue")
  event = queued.event.take() else panic("deliveries don't overlap")
  @last_called = subscription.rank
  @history = proof_only(History { ..@history, calls: @history.calls + [call] })
  Delivery { subscription, listener, event }
}

// Whether the checks in `begin_delivery` would pass.
spec fn State.can_begin(self, subscription: Subscription) -> Bool {
  @queue.first() is some(queued)
    and queued.event is not none
    and is_between(subscription.rank, @last_called, none)
    and subscription.number() < queued.audience
    and @subscriber(subscription)?.listener is not none
}

// The call is recorded, its turn and the earlier ones are over, and a one-shot subscription has
// ended.
pub spec fn State.is_after_begin_delivery(
  self,
  before: State<Event, Listener, Topic>,
  call: Call,
) -> Bool {
  @history.calls == before.history.calls + [call]
    and @has_round_begun()
    and @is_subscribed(call.subscription) == (not @history.one_shots.has(call.subscription))
    and @is_subscribed(call.subscription) == (before.subscriber(call.subscription)?.once == false)
    and @keeps_others(before, call.subscription)
    and (every other: Call, topic: Topic {
      @is_waiting_on(other, topic)
        == (before.is_waiting_on(other, topic)
          and call.precedes(other)
          and @is_subscribed(other.subscription))
    })
    and every other: Call {
      @is_waiting(other)
        == (before.is_waiting(other)
          and call.precedes(other)
          and @is_subscribed(other.subscription))
    }
}

// Puts the event back, and the listener too unless its subscription has ended.
pub fn State.end_delivery(edit self, take delivery: Delivery<Event, Listener>) {
  claim @is_after_end_delivery(old self, old delivery.subscription, old delivery.listener)
  claim if identical(some(old delivery.event), @current_event()) { @holds_current_event() }

  if @last_called is none { panic("a delivery begins its round") }
  edit queued = @queue.first() else panic("a round outlasts its deliveries")
  queued.event = take delivery.event
  return_listener(edit @subscribers, delivery.subscription.rank, take delivery.listener)
}

pub spec fn State.is_after_end_delivery(
  self,
  before: State<Event, Listener, Topic>,
  subscription: Subscription,
  listener: Listener,
) -> Bool {
  @is_subscribed(subscription) == before.is_subscribed(subscription)
    and (if @subscriber(subscription) is some(found) { identical(found.listener, some(listener)) })
    and @keeps_others(before, subscription)
}

// Takes a subscription's listener, and returns it with whether it's a one-shot.
fn lend_listener<Listener: Owned>(
  edit subscribers: Roster<Subscriber<Listener>>,
  rank: Rank,
) -> (Listener, Bool)? {
  spec before = old subscribers

  claim if before.is_valid() { has_replaced_listener(subscribers, before, rank, none) }
  claim if before.is_valid() { identical(result?.0, before.get(rank)?.listener) }
  claim if before.is_valid() and result is some(lent) { lent.1 == before.get(rank)?.once }
  claim never panics

  edit subscriber = subscribers.get(rank) else return none
  (try subscriber.listener.take(), subscriber.once)
}

fn return_listener<Listener: Owned>(
  edit subscribers: Roster<Subscriber<Listener>>,
  rank: Rank,
  take listener: Listener,
) {
  claim if (old subscribers).is_valid() {
    has_replaced_listener(subscribers, old subscribers, rank, listener)
  }

  claim never panics

  if edit subscribers.get(rank) is some(subscriber) { subscriber.listener = listener }
}

spec fn has_replaced_listener<Listener: Owned>(
  after: Roster<Subscriber<Listener>>,
  before: Roster<Subscriber<Listener>>,
  rank: Rank,
  listener: Listener?,
) -> Bool {
  after.is_valid()
    and (if before.get(rank) is some(found) {
      identical(after.get(rank), some(Subscriber { ..found, listener }))
    })
    and every other: Rank {
      after.general.has(other) == before.general.has(other)
        and after.topical.has(other) == before.topical.has(other)
        and (other == rank or identical(after.get(other), before.get(other)))
    }
}
