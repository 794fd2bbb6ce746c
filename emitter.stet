// A typed event emitter. Events wait in a queue, and each one finishes its round of the listeners
// before the next begins, so all listeners see events in one order.

pub module

must only panic explicitly

import sorted
import ./state { Bookmarks, Delivery, State }

pub type Subscription = state.Subscription
pub type Scope = state.Scope
pub type ScopeEnded = state.ScopeEnded

// How a dispatch with a limit ended. `:paused` means that another delivery is due.
pub type Outcome = finished | paused

// A program that uses no topics can leave out `Topic`.
pub type Emitter<Event: Owned, Listener: Owned, Topic: Key + Copy = ()> {
  internal readonly core: Core<Event, Listener, Topic>,
  internal bookmarks: Bookmarks = Bookmarks.new(),  // Where pauses got to.
}
  claim every pub method except [lend_core] { identical(@core.wants, old @core.wants) }

  // Each call keeps what the State's methods do. proved.stet has the claims for a dispatch.
  claim every pub method except [dispatch, dispatch_at_most, deliver_next, lend_core] {
    @core.state.revives_nothing(old @core.state) and @core.state.keeps_calls(old @core.state)
  }

  claim every pub method except [
    emit,
    dispatch,
    dispatch_at_most,
    deliver_next,
    lend_core,
    find_next_delivery,
    pause,
    find_any_delivery,
  ] {
    @core.state.keeps_events(old @core.state) and @core.state.keeps_topic_turns(old @core.state)
  }

  claim every pub method except [
    emit,
    leave,
    dispatch,
    dispatch_at_most,
    deliver_next,
    lend_core,
    find_next_delivery,
    pause,
    find_any_delivery,
  ] { @core.state.keeps_turns(old @core.state) }

  claim every pub method except [
    subscribe,
    subscribe_in,
    follow,
    leave,
    dispatch,
    dispatch_at_most,
    deliver_next,
    lend_core,
  ] { @core.state.keeps_topics(old @core.state) }

  claim every pub method except [
    open_scope,
    end_scope,
    dispatch,
    dispatch_at_most,
    deliver_next,
    lend_core,
  ] { @core.state.keeps_scopes(old @core.state) }

// All that a delivery can see. The bookmarks are outside it, so no delivery depends on where
// earlier dispatches paused.
internal type Core<Event: Owned, Listener: Owned, Topic: Key + Copy> {
  internal readonly wants: fn(Listener, Event) -> Bool,
  internal readonly state: Box<State<Event, Listener, Topic>>,

  // An empty State, which stands in while a handler has the real one. With the Boxes, that makes a
  // delivery swap two pointers. Moving a whole State, and making an empty one, is much slower.
  spare: Box<State<Event, Listener, Topic>>? = none,
}
  // Between deliveries, every subscription has its listener, and the queue has all its events.
  claim every subscription: Subscription { not @state.has_lent(subscription) }
  claim @state.holds_current_event()
  claim if @spare is some(empty) { empty.is_new() }

// What a handler may do to the emitter that's calling it. It has no `dispatch`, so rounds can't
// nest, and it's unique, so a handler can't keep a copy and rewind to it.
pub unique type Context<Event: Owned, Listener: Owned, Topic: Key + Copy = ()> {
  pub readonly subscription: Subscription,  // The subscription of the listener that's being called.
  internal readonly state: Box<State<Event, Listener, Topic>>,
  internal readonly event: ProofOnly<Event?>,  // The event that's being delivered.
}
  // The round doesn't move on while a handler runs, and no urgent event can pass it.
  claim @state.has_round_begun()
  claim @event is not none and identical(@event, @state.current_event())
  claim every other: Subscription {
    if @state.has_lent(other) { other == @subscription }
  }

  claim every pub method {
    @subscription == old @subscription and identical(@event, old @event)
  }

  // Each call keeps what the State's methods do.
  claim every pub method {
    @state.revives_nothing(old @state) and @state.keeps_calls(old @state)
  }
  claim every pub method except [emit] {
    @state.keeps_events(old @state) and @state.keeps_topic_turns(old @state)
  }

  claim every pub method except [emit, leave] { @state.keeps_turns(old @state) }
  claim every pub method except [subscribe, subscribe_in, follow, leave] {
    @state.keeps_topics(old @state)
  }

  claim every pub method except [open_scope, end_scope] { @state.keeps_scopes(old @state) }

// Returns an emitter with no listeners. A listener gets only the events for which `wants` is true,
// and it's asked when that listener's turn comes.
pub fn Emitter.new(take wants: fn(Listener, Event) -> Bool) -> Emitter<Event, Listener, Topic> {
  claim identical(result.core.wants, wants) and result.core.state.is_new()

  Emitter { core: Core { wants, state: Box.of(State.new()) } }
}

// Adds a listener for the events that are emitted from now on. A higher priority is called first,
// and equal priorities are called in the order that they subscribed. With `once`, the subscription
// ends just before the listener's first call. With a list of `topics`, even an empty one, it's
// offered only the events on topics that it follows. With none it's general, and is offered all.
pub fn Emitter.subscribe(
  edit self,
  take listener: Listener,
  priority: Int = 0,
  once: Bool = false,
  topics: [Topic]? = none,
) -> ignorable Subscription {
  from topics

  claim @core.state.is_after_subscribe(
    old @core.state,
    listener,
    priority,
    once,
    none,
    topics,
    result,
  )
  claim never panics except [state.out_of_numbers, sorted.SortedMap.count_one_more]

  @core.state.subscribe(listener, priority, once, scope: none, topics)
}

// Ends a subscription at once, so its listener doesn't get even the events that are already queued.
// Returns false if it had already ended.
pub fn Emitter.unsubscribe(edit self, subscription: Subscription) -> ignorable Bool {
  claim @core.state.is_after_unsubscribe(old @core.state, subscription, result)
  claim never panics

  @core.state.unsubscribe(subscription)
}

pub fn Emitter.is_subscribed(self, subscription: Subscription) -> Bool {
  claim result == @core.state.is_subscribed(subscription)

  @core.state.is_subscribed(subscription)
}

// Returns how many subscriptions haven't ended.
pub fn Emitter.subscription_count(self) -> Size {
  claim result == @core.state.subscription_count()

  @core.state.subscription_count()
}

// Returns a subscription's listener, with any edits that handlers have made to it, or none if the
// subscription has ended.
pub fn Emitter.listener(self, subscription: Subscription) -> read Listener? {
  claim identical(result, @core.state.listener(subscription))

  @core.state.listener(subscription)
}

// Follows a topic, for the events that are emitted from now on. Returns false and changes nothing
// if the subscription already follows it, is general or has ended.
pub fn Emitter.follow(edit self, subscription: Subscription, topic: Topic) -> ignorable Bool {
  from topic

  claim @core.state.is_after_follow(old @core.state, subscription, topic, result)
  claim never panics except [state.out_of_numbers]

  @core.state.follow(subscription, topic)
}

// Leaves a topic at once, so the events that are already queued no longer come by it, even if it's
// followed again. The subscription outlasts its last topic. Returns false if it didn't follow it.
pub fn Emitter.leave(edit self, subscription: Subscription, topic: Topic) -> ignorable Bool {
  claim @core.state.is_after_leave(old @core.state, subscription, topic, result)
  claim never panics

  @core.state.leave(subscription, topic)
}

pub fn Emitter.is_following(self, subscription: Subscription, topic: Topic) -> Bool {
  claim result == @core.state.is_following(subscription, topic)

  @core.state.is_following(subscription, topic)
}

// Returns how many subscriptions follow a topic. General ones follow none.
pub fn Emitter.follower_count(self, topic: Topic) -> Size {
  claim result == @core.state.follower_count(topic)

  @core.state.follower_count(topic)
}

// Starts a group of subscriptions that can be ended together. It takes memory until it's ended.
pub fn Emitter.open_scope(edit self) -> Scope {
  claim @core.state.is_after_open_scope(old @core.state, result)
  claim never panics except [state.out_of_numbers]

  @core.state.open_scope()
}

// Works as `subscribe` does, but the subscription also ends when the scope does. If the scope has
// already ended, it fails and changes nothing.
pub fn Emitter.subscribe_in(
  edit self,
  scope: Scope,
  take listener: Listener,
  priority: Int = 0,
  once: Bool = false,
  topics: [Topic]? = none,
) -> ignorable Subscription fails ScopeEnded {
  from topics

  claim fails == not (old @core.state).is_open(scope)
  claim if fails {
    identical(@core.state, old @core.state)
  } else {
    @core.state.is_after_subscribe(old @core.state, listener, priority, once, scope, topics, result)
  }

  claim never panics except [state.out_of_numbers, sorted.SortedMap.count_one_more]

  @core.state.subscribe_in(scope, listener, priority, once, topics)
}

// Ends a scope and all of its subscriptions at once. Returns false if it had already ended.
pub fn Emitter.end_scope(edit self, scope: Scope) -> ignorable Bool {
  claim @core.state.is_after_end_scope(old @core.state, scope, result)
  claim never panics

  @core.state.end_scope(scope)
}

pub fn Emitter.is_open(self, scope: Scope) -> Bool {
  claim result == @core.state.is_open(scope)

  @core.state.is_open(scope)
}

// Adds an event to the queue, for the general listeners and the followers of any of its topics.
// Nobody hears it until a dispatch. It goes to the back, unless it's `urgent`. Then it waits only
// for a round that has begun, and for earlier urgent events.
pub fn Emitter.emit(edit self, take event: Event, topics: [Topic] = [], urgent: Bool = false) {
  from topics

  claim @core.state.is_after_emit(old @core.state, event, topics, urgent)
  claim never panics

  @core.state.emit(event, topics, urgent)
}

// Returns how many events are queued, including one that's partway through its round.
pub fn Emitter.queued_count(self) -> Size {
  claim result == @core.state.queued_count()

  @core.state.queued_count()
}

// Calls `handle` for each event and each listener that wants it, until the queue is empty. If
// `handle` fails, so does this. That delivery still counts and what it did stays done, so the next
// dispatch starts with the one after it.
pub fn Emitter.dispatch<Event: Owned, Listener: Owned, Topic: Key + Copy, E>(
  edit self,
  handle: fn(edit Listener, Event, edit Context<Event, Listener, Topic>) fails E,
) fails E {
  claim if succeeds { @queued_count() == 0 }

  while @deliver_next(handle) {}
}

// Works as `dispatch` does, but calls `handle` at most `limit` times. It may pause midway through a
// round, and the next dispatch carries on exactly where it stopped. A pause keeps every event
// behind the last call, even one that nobody wants yet.
pub fn Emitter.dispatch_at_most<Event: Owned, Listener: Owned, Topic: Key + Copy, E>(
  edit self,
  limit: Size,
  handle: fn(edit Listener, Event, edit Context<Event, Listener, Topic>) fails E,
) -> Outcome fails E {
  claim Core.deliver.calls.size <= limit
  claim if succeeds and result is :paused { Core.deliver.calls.size == limit }
  claim if succeeds { (result is :finished) == (@queued_count() == 0) }
  claim if succeeds and result is :paused {
    any call: state.Call { @core.state.is_due(call, @core.wants) }
  }

  // A pause loses no event, even one that nobody wants yet.
  claim if succeeds and result is :paused { @core.state.keeps_unheard_events(old @core.state) }

  for _ in 0..limit {
    invariant @core.state.round() == (old @core.state).round() or @core.state.has_round_begun()

    if not @deliver_next(handle) { return :finished }
  }

  if @pause() { :paused } else { :finished }
}

// Makes the delivery that's due next, or returns false if there's none. Most of its claims are on
// `step`, in proved.stet, since they have to name what the handler saw.
internal fn Emitter.deliver_next<Event: Owned, Listener: Owned, Topic: Key + Copy, E>(
  edit self,
  handle: fn(edit Listener, Event, edit Context<Event, Listener, Topic>) fails E,
) -> Bool fails E {
  claim if succeeds and not result { @queued_count() == 0 }
  claim if succeeds and result { @core.state.has_round_begun() }
  claim Core.deliver.calls.size == if fails or result { 1 } else { 0 }

  subscription = @find_next_delivery() else return false
  @core.deliver(subscription, handle)
  true
}

// This is for proved.stet, which makes deliveries with nothing else in sight.
internal fn Emitter.lend_core(self) -> edit Core<Event, Listener, Topic> { @core }

// Returns who is to be called next, or none once the queue is empty. It starts with the same step
// as a pause, which is how proved.stet shows that a pause in between changes nothing.
internal fn Emitter.find_next_delivery(edit self) -> Subscription? {
  claim @core.state.is_after_search(old @core.state, @core.wants, result)
  claim (result is none) == (@queued_count() == 0)
  claim terminates
  claim never panics

  next = @core.continue_or_drop_round() else @core.drop_until_due()
  if next is none { @bookmarks = Bookmarks.new() }  // One may hold a long list of followers.
  next
}

// Returns whether another delivery is due. If so, it keeps every event that nobody has heard, since
// an urgent one may yet make a listener want it. If not, it empties the queue.
internal fn Emitter.pause(edit self) -> Bool {
  claim @core.state.is_after_search(old @core.state, @core.wants, none)
  claim result == (@queued_count() > 0)
  claim terminates
  claim never panics

  if @find_any_delivery() { return true }
  _ = @find_next_delivery()
  false
}

// Returns whether any delivery is due, which needn't be the next, and moves the bookmarks on. The
// only event that it may drop is a begun one whose round has nothing more due.
internal fn Emitter.find_any_delivery(edit self) -> Bool {
  spec before = old @core.state

  // Whatever the bookmarks say, the answer is right, and only a begun event can be dropped.
  claim result == any call: state.Call { before.is_due(call, @core.wants) }
  claim @core.state.is_after_search(before, @core.wants, none)
  claim @core.state.round() == before.round()
    or (before.has_round_begun() and @core.state.round() == before.round() + 1)
  claim terminates
  claim never panics

  if @core.state.look_on_in_round(@core.wants, edit @bookmarks) { return true }
  next = @core.continue_or_drop_round()
    else return @core.state.look_in_queue(@core.wants, edit @bookmarks)
  @core.state.mark_round(next, edit @bookmarks)
  true
}

// These aren't passed `wants`, so a proof can tell that two calls from one state are alike.
internal fn Core.continue_or_drop_round(edit self) -> Subscription? {
  @state.continue_or_drop_round(@wants)
}

internal fn Core.drop_until_due(edit self) -> Subscription? { @state.drop_until_due(@wants) }

internal fn Core.deliver<Event: Owned, Listener: Owned, Topic: Key + Copy, E>(
  edit self,
  subscription: Subscription,
  handle: fn(edit Listener, Event, edit Context<Event, Listener, Topic>) fails E,
) fails E {
  var (delivery, context) = @lend(subscription)
  handle(edit delivery.listener, delivery.event, edit context) catch e {
    @spare = replace(edit @state, take_back(context, delivery))
    fail e
  }

  // The event that goes back is still that of the current round.
  prove identical(context.event, some(delivery.event))
  prove identical(context.state.current_event(), some(delivery.event))
  @spare = replace(edit @state, take_back(context, delivery))
}

// Begins a delivery, and moves the state into its Context. With these lines in `deliver`, the
// `same as` claims in proved.stet wouldn't go through.
fn Core.lend(
  edit self,
  subscription: Subscription,
) -> (Delivery<Event, Listener>, Context<Event, Listener, Topic>) {
  claim result.0.subscription == subscription and result.1.subscription == subscription

  delivery = @state.begin_delivery(subscription)
  context = Context {
    subscription,
    state: replace(edit @state, @spare.take() else Box.of(State.new())),
    event: proof_only(some(delivery.event)),
  }

  (delivery, context)
}

// Returns the state that was lent to a handler, with the listener and the event back in it.
fn take_back<Event: Owned, Listener: Owned, Topic: Key + Copy>(
  take context: Context<Event, Listener, Topic>,
  take delivery: Delivery<Event, Listener>,
) -> Box<State<Event, Listener, Topic>> {
  if context.subscription != delivery.subscription {
    panic("a handler swapped its Context with another emitter's")
  }

  end_delivery(context, delivery)
}

// This is apart from that check so that it can claim never to panic, which shortens a long proof.
fn end_delivery<Event: Owned, Listener: Owned, Topic: Key + Copy>(
  take context: Context<Event, Listener, Topic>,
  take delivery: Delivery<Event, Listener>,
) -> Box<State<Event, Listener, Topic>> {
  claim never panics

  var returned = take context.state
  returned.end_delivery(delivery)
  returned
}

// Adds an event to the back of the queue, so it waits for the rounds of all earlier ones. If it's
// `urgent`, it waits only for the rest of this round, and for earlier urgent events.
pub fn Context.emit(edit self, take event: Event, topics: [Topic] = [], urgent: Bool = false) {
  from topics

  claim @state.is_after_emit(old @state, event, topics, urgent)

  @state.emit(event, topics, urgent)
}

// The rest work as the Emitter's methods do, and take effect at once.

pub fn Context.subscribe(
  edit self,
  take listener: Listener,
  priority: Int = 0,
  once: Bool = false,
  topics: [Topic]? = none,
) -> ignorable Subscription {
  from topics

  claim @state.is_after_subscribe(old @state, listener, priority, once, none, topics, result)

  @state.subscribe(listener, priority, once, scope: none, topics)
}

pub fn Context.unsubscribe(edit self, subscription: Subscription) -> ignorable Bool {
  claim @state.is_after_unsubscribe(old @state, subscription, result)

  @state.unsubscribe(subscription)
}

pub fn Context.is_subscribed(self, subscription: Subscription) -> Bool {
  claim result == @state.is_subscribed(subscription)

  @state.is_subscribed(subscription)
}

pub fn Context.follow(edit self, subscription: Subscription, topic: Topic) -> ignorable Bool {
  from topic

  claim @state.is_after_follow(old @state, subscription, topic, result)

  @state.follow(subscription, topic)
}

pub fn Context.leave(edit self, subscription: Subscription, topic: Topic) -> ignorable Bool {
  claim @state.is_after_leave(old @state, subscription, topic, result)

  @state.leave(subscription, topic)
}

pub fn Context.is_following(self, subscription: Subscription, topic: Topic) -> Bool {
  claim result == @state.is_following(subscription, topic)

  @state.is_following(subscription, topic)
}

pub fn Context.follower_count(self, topic: Topic) -> Size {
  claim result == @state.follower_count(topic)

  @state.follower_count(topic)
}

pub fn Context.open_scope(edit self) -> Scope {
  claim @state.is_after_open_scope(old @state, result)

  @state.open_scope()
}

pub fn Context.subscribe_in(
  edit self,
  scope: Scope,
  take listener: Listener,
  priority: Int = 0,
  once: Bool = false,
  topics: [Topic]? = none,
) -> ignorable Subscription fails ScopeEnded {
  from topics

  claim fails == not (old @state).is_open(scope)
  claim if fails {
    identical(@state, old @state)
  } else {
    @state.is_after_subscribe(old @state, listener, priority, once, scope, topics, result)
  }

  @state.subscribe_in(scope, listener, priority, once, topics)
}

pub fn Context.end_scope(edit self, scope: Scope) -> ignorable Bool {
  claim @state.is_after_end_scope(old @state, scope, result)

  @state.end_scope(scope)
}

pub fn Context.is_open(self, scope: Scope) -> Bool {
  claim result == @state.is_open(scope)

  @state.is_open(scope)
}
