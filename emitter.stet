// A typed event emitter. Events wait in a queue, and each one finishes its round of the listeners
// before the next begins, so all listeners see events in one order.

pub module

part dispatch, pause

must only panic explicitly

import sorted
import ./state { Bookmarks, Delivery, State }

pub type Subscription = state.Subscription
pub type Scope = state.Scope
pub type ScopeEnded = state.ScopeEnded

// How a dispatch with a limit ended. `:paused` means that another delivery is due.
pub type Outcome = finished | paused

// A program that uses no topics can leave out `Topic`.
pub type Emitter<Event: Owned, Listener: Owned, Topic: Key + Copy = ()> {
  internal readonly core: Core<Event, Listener, Topic>,
  internal bookmarks: Bookmarks = Bookmarks.new(),  // Where pauses got to.
}
  claim every pub method { identical(@core.wants, old @core.wants) }

  // Each list names the only calls that may change something. A dispatch is in all of them, since
  // its handler can make any call, and proved.stet says what it does.

  // Which listeners have been called, and that what has ended stays so.
  claim every pub method except [dispatch, dispatch_at_most] {
    @core.state.revives_nothing(old @core.state) and @core.state.keeps_calls(old @core.state)
  }

  // Which events are queued, and the turns that a topic brings to those who still follow it.
  claim every pub method except [emit, dispatch, dispatch_at_most] {
    @core.state.keeps_events(old @core.state) and @core.state.keeps_topic_turns(old @core.state)
  }

  // The turns of a subscription that hasn't ended.
  claim every pub method except [emit, leave, dispatch, dispatch_at_most] {
    @core.state.keeps_turns(old @core.state)
  }

  // The topics of a subscription that hasn't ended.
  claim every pub method except [
    subscribe,
    subscribe_in,
    follow,
    leave,
    dispatch,
    dispatch_at_most,
  ] { @core.state.keeps_topics(old @core.state) }

  // Which scopes are open.
  claim every pub method except [open_scope, end_scope, dispatch, dispatch_at_most] {
    @core.state.keeps_scopes(old @core.state)
  }

// What a handler may do to the emitter that's calling it. It has no `dispatch`, so rounds can't
// nest, and it's unique, so a handler can't keep a copy and rewind to it.
pub unique type Context<Event: Owned, Listener: Owned, Topic: Key + Copy = ()> {
  pub readonly subscription: Subscription,  // The subscription of the listener that's being called.
  internal readonly state: Box<State<Event, Listener, Topic>>,
  internal readonly event: ProofOnly<Event?>,  // The event that's being delivered.
}
  // The round doesn't move on while a handler runs, and no urgent event can pass it.
  claim @state.has_round_begun()
  claim @event is not none and identical(@event, @state.current_event())
  claim every other: Subscription {
    if @state.has_lent(other) { other == @subscription }
  }

  claim every pub method {
    @subscription == old @subscription and identical(@event, old @event)
  }

  // Each call leaves alone what the Emitter's call of that name does.
  claim every pub method {
    @state.revives_nothing(old @state) and @state.keeps_calls(old @state)
  }
  claim every pub method except [emit] {
    @state.keeps_events(old @state) and @state.keeps_topic_turns(old @state)
  }

  claim every pub method except [emit, leave] { @state.keeps_turns(old @state) }
  claim every pub method except [subscribe, subscribe_in, follow, leave] {
    @state.keeps_topics(old @state)
  }

  claim every pub method except [open_scope, end_scope] { @state.keeps_scopes(old @state) }

// Returns an emitter with no listeners. A listener gets only the events for which `wants` is true,
// and it's asked when that listener's turn comes.
pub fn Emitter.new(take wants: fn(Listener, Event) -> Bool) -> Emitter<Event, Listener, Topic> {
  claim identical(result.core.wants, wants) and result.core.state.is_new()

  Emitter { core: Core { wants, state: Box.of(State.new()) } }
}

// Adds a listener for the events that are emitted from now on. A higher priority is called first,
// and equal priorities are called in the order that they subscribed. With `once`, the subscription
// ends just before the listener's first call. With a list of `topics`, even an empty one, it's
// offered only the events on topics that it follows. With none it's general, and is offered all.
pub fn Emitter.subscribe(
  edit self,
  take listener: Listener,
  priority: Int = 0,
  once: Bool = false,
  topics: [Topic]? = none,
) -> ignorable Subscription {
  from topics

  claim @core.state.is_after_subscribe(
    old @core.state,
    listener,
    priority,
    once,
    none,
    topics,
    result,
  )
  claim never panics except [state.out_of_numbers, sorted.SortedMap.count_one_more]

  @core.state.subscribe(listener, priority, once, scope: none, topics)
}

// Ends a subscription at once, so its listener doesn't get even the events that are already queued.
// Returns false if it had already ended.
pub fn Emitter.unsubscribe(edit self, subscription: Subscription) -> ignorable Bool {
  claim @core.state.is_after_unsubscribe(old @core.state, subscription, result)
  claim never panics

  @core.state.unsubscribe(subscription)
}

pub fn Emitter.is_subscribed(self, subscription: Subscription) -> Bool {
  claim result == @core.state.is_subscribed(subscription)

  @core.state.is_subscribed(subscription)
}

// Returns how many subscriptions haven't ended.
pub fn Emitter.subscription_count(self) -> Size {
  claim result == @core.state.subscription_count()

  @core.state.subscription_count()
}

// Returns a subscription's listener, with any edits that handlers have made to it, or none if the
// subscription has ended.
pub fn Emitter.listener(self, subscription: Subscription) -> read Listener? {
  claim identical(result, @core.state.listener(subscription))

  @core.state.listener(subscription)
}

// Follows a topic, for the events that are emitted from now on. Returns false and changes nothing
// if the subscription already follows it, is general or has ended.
pub fn Emitter.follow(edit self, subscription: Subscription, topic: Topic) -> ignorable Bool {
  from topic

  claim @core.state.is_after_follow(old @core.state, subscription, topic, result)
  claim never panics except [state.out_of_numbers]

  @core.state.follow(subscription, topic)
}

// Leaves a topic at once, so the events that are already queued no longer come by it, even if it's
// followed again. The subscription outlasts its last topic. Returns false if it didn't follow it.
pub fn Emitter.leave(edit self, subscription: Subscription, topic: Topic) -> ignorable Bool {
  claim @core.state.is_after_leave(old @core.state, subscription, topic, result)
  claim never panics

  @core.state.leave(subscription, topic)
}

pub fn Emitter.is_following(self, subscription: Subscription, topic: Topic) -> Bool {
  claim result == @core.state.is_following(subscription, topic)

  @core.state.is_following(subscription, topic)
}

// Returns how many subscriptions follow a topic. General ones follow none.
pub fn Emitter.follower_count(self, topic: Topic) -> Size {
  claim result == @core.state.follower_count(topic)

  @core.state.follower_count(topic)
}

// Starts a group of subscriptions that can be ended together. It takes memory until it's ended.
pub fn Emitter.open_scope(edit self) -> Scope {
  claim @core.state.is_after_open_scope(old @core.state, result)
  claim never panics except [state.out_of_numbers]

  @core.state.open_scope()
}

// Works as `subscribe` does, but the subscription also ends when the scope does. If the scope has
// already ended, it fails and changes nothing.
pub fn Emitter.subscribe_in(
  edit self,
  scope: Scope,
  take listener: Listener,
  priority: Int = 0,
  once: Bool = false,
  topics: [Topic]? = none,
) -> ignorable Subscription fails ScopeEnded {
  from topics

  claim fails == not (old @core.state).is_open(scope)
  claim if fails {
    identical(@core.state, old @core.state)
  } else {
    @core.state.is_after_subscribe(old @core.state, listener, priority, once, scope, topics, result)
  }

  claim never panics except [state.out_of_numbers, sorted.SortedMap.count_one_more]

  @core.state.subscribe_in(scope, listener, priority, once, topics)
}

// Ends a scope and all of its subscriptions at once. Returns false if it had already ended.
pub fn Emitter.end_scope(edit self, scope: Scope) -> ignorable Bool {
  claim @core.state.is_after_end_scope(old @core.state, scope, result)
  claim never panics

  @core.state.end_scope(scope)
}

pub fn Emitter.is_open(self, scope: Scope) -> Bool {
  claim result == @core.state.is_open(scope)

  @core.state.is_open(scope)
}

// Adds an event to the queue, for the general listeners and the followers of any of its topics.
// Nobody hears it until a dispatch. It goes to the back, unless it's `urgent`. Then it waits only
// for a round that has begun, and for earlier urgent events.
pub fn Emitter.emit(edit self, take event: Event, topics: [Topic] = [], urgent: Bool = false) {
  from topics

  claim @core.state.is_after_emit(old @core.state, event, topics, urgent)
  claim never panics

  @core.state.emit(event, topics, urgent)
}

// Returns how many events are queued, including one that's partway through its round.
pub fn Emitter.queued_count(self) -> Size {
  claim result == @core.state.queued_count()

  @core.state.queued_count()
}

// Calls `handle` for each event and each listener that wants it, until the queue is empty. If
// `handle` fails, so does this. That delivery still counts and what it did stays done, so the next
// dispatch starts with the one after it.
pub fn Emitter.dispatch<Event: Owned, Listener: Owned, Topic: Key + Copy, E>(
  edit self,
  handle: fn(edit Listener, Event, edit Context<Event, Listener, Topic>) fails E,
) fails E {
  claim if succeeds { @queued_count() == 0 }

  while deliver_next(edit self, handle) {}
}

// Works as `dispatch` does, but calls `handle` at most `limit` times. It may pause midway through a
// round, and the next dispatch carries on exactly where it stopped. A pause keeps every event
// behind the last call, even one that nobody wants yet.
pub fn Emitter.dispatch_at_most<Event: Owned, Listener: Owned, Topic: Key + Copy, E>(
  edit self,
  limit: Size,
  handle: fn(edit Listener, Event, edit Context<Event, Listener, Topic>) fails E,
) -> Outcome fails E {
  claim Core.deliver.calls.size <= limit
  claim if succeeds and result is :paused { Core.deliver.calls.size == limit }
  claim if succeeds { (result is :finished) == (@queued_count() == 0) }
  claim if succeeds and result is :paused {
    any call: state.Call { @core.state.is_due(call, @core.wants) }
  }

  // A pause loses no event, even one that nobody wants yet.
  claim if succeeds and result is :paused { @core.state.keeps_unheard_events(old @core.state) }

  for _ in 0..limit {
    invariant @core.state.round() == (old @core.state).round() or @core.state.has_round_begun()

    if not deliver_next(edit self, handle) { return :finished }
  }

  if pause(edit self) { :paused } else { :finished }
}

// Adds an event to the back of the queue, so it waits for the rounds of all earlier ones. If it's
// `urgent`, it waits only for the rest of this round, and for earlier urgent events.
pub fn Context.emit(edit self, take event: Event, topics: [Topic] = [], urgent: Bool = false) {
  from topics

  claim @state.is_after_emit(old @state, event, topics, urgent)

  @state.emit(event, topics, urgent)
}

// The rest work as the Emitter's methods do, and take effect at once.

pub fn Context.subscribe(
  edit self,
  take listener: Listener,
  priority: Int = 0,
  once: Bool = false,
  topics: [Topic]? = none,
) -> ignorable Subscription {
  from topics

  claim @state.is_after_subscribe(old @state, listener, priority, once, none, topics, result)

  @state.subscribe(listener, priority, once, scope: none, topics)
}

pub fn Context.unsubscribe(edit self, subscription: Subscription) -> ignorable Bool {
  claim @state.is_after_unsubscribe(old @state, subscription, result)

  @state.unsubscribe(subscription)
}

pub fn Context.is_subscribed(self, subscription: Subscription) -> Bool {
  claim result == @state.is_subscribed(subscription)

  @state.is_subscribed(subscription)
}

pub fn Context.follow(edit self, subscription: Subscription, topic: Topic) -> ignorable Bool {
  from topic

  claim @state.is_after_follow(old @state, subscription, topic, result)

  @state.follow(subscription, topic)
}

pub fn Context.leave(edit self, subscription: Subscription, topic: Topic) -> ignorable Bool {
  claim @state.is_after_leave(old @state, subscription, topic, result)

  @state.leave(subscription, topic)
}

pub fn Context.is_following(self, subscription: Subscription, topic: Topic) -> Bool {
  claim result == @state.is_following(subscription, topic)

  @state.is_following(subscription, topic)
}

pub fn Context.follower_count(self, topic: Topic) -> Size {
  claim result == @state.follower_count(topic)

  @state.follower_count(topic)
}

pub fn Context.open_scope(edit self) -> Scope {
  claim @state.is_after_open_scope(old @state, result)

  @state.open_scope()
}

pub fn Context.subscribe_in(
  edit self,
  scope: Scope,
  take listener: Listener,
  priority: Int = 0,
  once: Bool = false,
  topics: [Topic]? = none,
) -> ignorable Subscription fails ScopeEnded {
  from topics

  claim fails == not (old @state).is_open(scope)
  claim if fails {
    identical(@state, old @state)
  } else {
    @state.is_after_subscribe(old @state, listener, priority, once, scope, topics, result)
  }

  @state.subscribe_in(scope, listener, priority, once, topics)
}

pub fn Context.end_scope(edit self, scope: Scope) -> ignorable Bool {
  claim @state.is_after_end_scope(old @state, scope, result)

  @state.end_scope(scope)
}

pub fn Context.is_open(self, scope: Scope) -> Bool {
  claim result == @state.is_open(scope)

  @state.is_open(scope)
}
