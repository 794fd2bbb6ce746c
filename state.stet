// An emitter's subscriptions and queue, and the rule for which delivery comes next.
//
// What a method promises is written once, in an `is_after_` function below it, since the public
// calls in emitter.stet claim the same.

part pause
part state/subscriptions, state/scopes, state/topics
part state/history, state/turns

import sorted { SortedMap }
import ./compact { CompactMap }
import ./followers { Followers, Invitation }
import ./queue { Lane, Queue }
import ./roster { Rank, Roster }

type Queued<Event: Owned, Topic: Key + Copy> {
  event: Event?,  // This is none only while a Delivery holds the event.
  audience: Int,  // The next number when it was emitted. Those who joined since then miss it.
  topics: Box<List<Topic>>?,  // Each is listed once. The Box keeps an event with none small.
}

pub type State<Event: Owned, Listener: Owned, Topic: Key + Copy> {
  subscribers: Roster<Subscriber<Listener>>,
  followers: Followers<Topic>,
  next_number: Int,  // Subscribing or following takes a number, which serves as its time.
  scopes: Map<Scope, CompactMap<Subscription, ()>>,  // The members of each scope that hasn't ended.
  scopes_made: Int,
  queue: Queue<Queued<Event, Topic>>,  // An event stays at the front throughout its round.
  invited: List<Invitation>,  // Those that stood when that event reached the front, in order.
  last_called: Rank?,  // How far that round has got. A rank stays meaningful if its owner leaves.
  set_aside: List<Invitation>?,  // The `invited` of an event that lost the front to urgent ones.
  history: ProofOnly<History<Event>>,
}
  claim @subscribers.is_valid()
  claim @next_number >= 0
  claim every rank: Rank {
    if @subscribers.has(rank) { 0 <= rank.1 < @next_number }
  }

  claim every scope, _ in @scopes { scope.number < @scopes_made }

  // A scope lists exactly the subscriptions that were made in it and haven't ended.
  claim every rank: Rank {
    if @subscribers.get(rank) is some(found) and found.scope is some(scope) {
      @scopes.get(scope) is some(members) and members.entries.has(Subscription { rank })
    }
  }

  claim every scope, members in @scopes {
    every member, _ in members.entries {
      @subscribers.get(member.rank) is some(found) and found.scope == scope
    }
  }

  // Only a subscription with topics follows any, and only until it ends.
  claim every rank: Rank, topic: Topic {
    if @followers.since(rank, topic) is some(time) {
      @subscribers.topical.has(rank) and rank.1 <= time < @next_number
    }
  }

  // No follower with a turn is left out of the round, and no general listener is taken for one.
  claim @invited.is_sorted()
  claim every it in @invited { it.0.1 < @next_number and not @subscribers.general.has(it.0) }
  claim if @queue.first() is some(queued) { queued.is_covered_by(@invited, @followers) }
  claim if @set_aside is some(listed) {
    listed.is_sorted()
      and (every it in listed { it.0.1 < @next_number and not @subscribers.general.has(it.0) })
      and @queue.has_urgent()
      and @queue.get(@queue.urgent_end()) is some(passed)
      and passed.is_covered_by(listed, @followers)
  }

  // The queue holds the events of the last rounds, in order. The first is lent to each Delivery, so
  // it's the Emitter that claims to have that one back.
  claim @queue.count() <= @history.rounds.size
  claim every i in 1..@queue.count() { @holds_event(i) }
  claim @has_round_begun() or @holds_current_event()

  claim every pub method except [begin_delivery, end_delivery] {
    if (old self).holds_current_event() { @holds_current_event() }
  }

  // Rounds go in the order of emission, except that an urgent event may pass an ordinary one.
  claim every later in 0..@history.rounds.size {
    every earlier in 0..later { @history.rounds[earlier].may_precede(@history.rounds[later]) }
  }

  claim every emission in @history.rounds { emission.number < @history.rounds.size }

  // The urgent events are ahead of all the ordinary ones that are queued, except for one that a
  // listener has already heard.
  claim every round in @round()..@history.rounds.size {
    if round < @round_for(urgent: true) {
      @history.rounds[round].is_urgent or (round == @round() and @has_round_begun())
    } else {
      not @history.rounds[round].is_urgent
    }
  }

  // Only a delivery begins a round, so a pause's look at the next event doesn't.
  claim every pub method except [begin_delivery] {
    if @has_round_begun() { (old self).has_round_begun() and @round() == old @round() }
  }

  // Calls go by round, then by priority, and then by subscription order. So none is repeated, and
  // no two listeners can disagree about which of two events came first.
  claim every later in 0..@history.calls.size {
    every earlier in 0..later { @history.calls[earlier].precedes(@history.calls[later]) }
  }

  claim every call in @history.calls { @is_past(call) }
  claim if @queue.is_empty() { @last_called is none }
  claim if @has_round_begun() { @history.calls.last()?.round == @round() }

  // A one-shot listener is called at most once.
  claim every later in 0..@history.calls.size {
    every earlier in 0..later {
      if @history.calls[earlier].subscription == @history.calls[later].subscription {
        not @history.one_shots.has(@history.calls[later].subscription)
      }
    }
  }

  claim every call in @history.calls {
    if @history.one_shots.has(call.subscription) { not @is_subscribed(call.subscription) }
  }

  claim every call in @history.calls { call.subscription.number() < @next_number }
  claim every subscription in @history.one_shots { subscription.number() < @next_number }
  claim every rank: Rank {
    if @subscribers.get(rank) is some(found) {
      found.once == @history.one_shots.has(Subscription { rank })
    }
  }

  // Only an emission adds turns, and only a delivery, the end of a round, the end of a subscription
  // or leaving a topic takes any away.
  claim every i in 0..@queue.count() { @queue.at(i).audience <= @next_number }
  claim every pub method except [emit, continue_round, advance, begin_delivery, leave] {
    @keeps_turns(old self)
  }
  claim every pub method except [emit, continue_round, advance, begin_delivery] {
    @keeps_topic_turns(old self)
  }

  // No call rewrites the history, changes the queue, opens or ends a scope, or changes who follows
  // what, unless that's its job.
  claim every pub method except [begin_delivery] { @keeps_calls(old self) }
  claim every pub method except [emit] { identical(@history.rounds, old @history.rounds) }
  claim every pub method except [emit, continue_round, advance] { @keeps_events(old self) }
  claim every pub method except [open_scope, end_scope] { @keeps_scopes(old self) }
  claim every pub method except [subscribe, subscribe_in, follow, leave] { @keeps_topics(old self) }

  claim every pub method { @revives_nothing(old self) }

// One call of a handler. It holds the listener and the event, so that the handler can use those
// while it edits the State.
pub data Delivery<Event: Owned, Listener: Owned> {
  subscription: Subscription,
  listener: Listener,
  event: Event,
}

pub fn State.new() -> State<Event, Listener, Topic> {
  claim result.is_new()

  State {
    subscribers: Roster.new(),
    followers: Followers.new(),
    next_number: 0,
    scopes: Map(),
    scopes_made: 0,
    queue: Queue.new(),
    invited: [],
    last_called: none,
    set_aside: none,
    history: proof_only(History { rounds: [], one_shots: [], calls: [] }),
  }
}

pub spec fn State.is_new(self) -> Bool {
  (every subscription: Subscription { not @is_subscribed(subscription) })
    and (every scope: Scope { not @is_open(scope) })
    and @queue.is_empty()
    and @history.rounds.is_empty()
    and @history.calls.is_empty()
}

pub fn State.queued_count(self) -> Size {
  claim result == @history.rounds.size - @round()

  @queue.count()
}

// This has its own function so that a claim can allow this panic and no other.
pub fn out_of_numbers() -> never {
  panic("an emitter has made 2^63 subscriptions, follows or scopes")
}

pub fn State.emit(edit self, take event: Event, topics: [Topic], urgent: Bool) {
  from topics

  claim @is_after_emit(old self, event, topics, urgent)
  claim never panics

  @history = proof_only(@history.with_round(@round_for(urgent), event, urgent))
  distinct = if topics.is_empty() { none } else { some(Box.of(Set.of(topics).into_list())) }
  queued = Queued { event, audience: @next_number, topics: distinct }
  spec added = queued
  has_begun = @last_called is not none
  if @queue.is_empty() {
    @invited = queued.invitations(@followers)
  } else if urgent and not has_begun and not @queue.has_urgent() {
    // An event may lose the front many times, so its followers aren't listed again.
    @set_aside = replace(edit @invited, queued.invitations(@followers))
  }

  // If a round were interrupted, its listeners would disagree about which event came first.
  if urgent { @queue.push_urgent(queued, keeps_first: has_begun) } else { @queue.push(queued) }

  // The queue has changed just as the history did.
  spec place = old @round_for(urgent) - old @round()
  prove identical(@queue.at(place), added)
  prove every i in 0..place { identical(@queue.at(i), (old @queue).at(i)) }
  prove every i in place + 1..@queue.count() { identical(@queue.at(i), (old @queue).at(i - 1)) }
}

// The event takes its round, and those that it passes each move back by one, with the turns that
// they had. The general listeners get a turn, as does everyone who now follows one of its topics.
pub spec fn State.is_after_emit(
  self,
  before: State<Event, Listener, Topic>,
  event: Event,
  topics: [Topic],
  urgent: Bool,
) -> Bool {
  round = before.round_for(urgent)
  emission = Emission { event, is_urgent: urgent, number: before.history.rounds.size }
  @history.adds_round(before.history, round, emission)
    and @queue.count() == before.queue.count() + 1
    and identical(@subscribers, before.subscribers)
    and (every call: Call, topic: Topic {
      if call.round == round {
        @is_waiting_on(call, topic)
          == (topics.has(topic) and @is_following(call.subscription, topic))
      } else {
        @is_waiting_on(call, topic) == before.is_waiting_on(call.before_adding(round), topic)
      }
    })
    and every call: Call {
      if call.round == round {
        @is_waiting(call)
          == (@is_general(call.subscription)
            or any topic in topics { @is_following(call.subscription, topic) })
      } else {
        @is_waiting(call) == before.is_waiting(call.before_adding(round))
      }
    }
}

// Merges the followers of an event's topics. That's done once for each round, since an event may
// have too many topics to look at each for every delivery. Nobody can gain a turn afterward.
fn Queued.invitations(self, followers: Followers<Topic>) -> List<Invitation> {
  claim result.is_sorted()
  claim every invitation: Invitation { result.has(invitation) == @honors(invitation, followers) }

  topics = @topics else return []
  followers.invitations(topics, @audience)
}

fn Queued.honors(self, invitation: Invitation, followers: Followers<Topic>) -> Bool {
  @topics is some(topics) and followers.honors(invitation, topics, @audience)
}

// Returns who is due next in a round that has begun. If nobody is, it drops that round's event.
pub fn State.continue_round(edit self, wants: fn(Listener, Event) -> Bool) -> Subscription? {
  claim @is_after_search(old self, wants, result)
  claim if result is not none or not (old self).has_round_begun() {
    identical(self, old self)
  } else {
    @round() == old @round() + 1
  }

  claim (result is not none) == @has_round_begun()
  claim terminates
  claim never panics

  if @last_called is none { return none }
  if @next_in_round(wants) is some(rank) { return Subscription { rank } }
  @drop_first()
  none
}

// Drops the events that have nothing due, and returns who is due to hear the first that's left.
pub fn State.advance(edit self, wants: fn(Listener, Event) -> Bool) -> Subscription? {
  claim @is_after_search(old self, wants, result)
  claim (result is none) == @queue.is_empty()
  claim terminates
  claim never panics

  while not @queue.is_empty() {
    decreases @queue.count()

    if @next_in_round(wants) is some(rank) { return Subscription { rank } }
    @drop_first()
  }

  none
}

// No delivery is lost or made up, and one that's found is the first.
pub spec fn State.is_after_search(
  self,
  before: State<Event, Listener, Topic>,
  wants: fn(Listener, Event) -> Bool,
  found: Subscription?,
) -> Bool {
  (every call: Call { @is_due(call, wants) == before.is_due(call, wants) })
    and (if found is some(subscription) {
      @is_next(Call { round: @round(), subscription }, wants) and @can_begin(subscription)
    })
    and @round() >= before.round()
    and @keeps_later_turns(before)
    and @keeps_subscribers(before)
}

fn State.drop_first(edit self) {
  claim old @queue.is_empty() or @round() == old @round() + 1
  claim not @has_round_begun() and @holds_current_event()
  claim every i in 0..@queue.count() { identical(@queue.at(i), (old @queue).at(i + 1)) }
  claim never panics
  claim terminates

  spec before = self
  _ = @queue.pop()
  @last_called = none
  listed = if @queue.has_urgent() { none } else { @set_aside.take() }
  @invited = listed
    else if @queue.first() is some(next) { next.invitations(@followers) } else { [] }
  prove every i in 0..@queue.count() { before.holds_event(i + 1) and @holds_event(i) }
}

fn State.next_in_round(self, wants: fn(Listener, Event) -> Bool) -> Rank? {
  claim if result is some(rank) { @is_due_now(rank, wants) }
  claim every subscription: Subscription {
    if @is_due_now(subscription.rank, wants) { result is some(rank) and rank <= subscription.rank }
  }

  queued = try @queue.first()
  queued.next_due(@subscribers, @followers, wants, @invited, after: @last_called)?.0
}

// Returns the first listener after a rank that has a turn at this event, and wants it. It goes
// through the general listeners and the followers together, so nobody is asked ahead of its turn. A
// general listener needs no invitation, so it's returned with a position of 0.
fn Queued.next_due<Event: Owned, Topic: Key + Copy, Listener: Owned>(
  self,
  subscribers: Roster<Subscriber<Listener>>,
  followers: Followers<Topic>,
  wants: fn(Listener, Event) -> Bool,
  invited: [Invitation],
  after: Rank?,
) -> Invitation? {
  // What it finds is due whatever list it's given, and is the first if that leaves nobody out.
  spec is_listed = subscribers.is_valid()
    and invited.is_sorted()
    and @is_covered_by(invited, followers)
    and every it in invited { not subscribers.general.has(it.0) }

  claim if subscribers.is_valid() and result is some((rank, _)) {
    @is_due_to(rank, subscribers, followers, wants)
  }

  claim if subscribers.is_valid() and invited.is_sorted() and result is some((rank, _)) {
    is_between(rank, after, none)
  }

  claim every other: Rank {
    if is_listed
        and is_between(other, after, none)
        and @is_due_to(other, subscribers, followers, wants) {
      result is some((rank, _)) and rank <= other
    }
  }

  event = try @event  // An Emitter is proved to hold it, as it does every listener.
  var passed = after, has_declined = false
  start = if after is some(last) { invited.partition_point(it => it.0 <= last) } else { 0 }
  prove every i in 0..invited.size {
    if invited.is_sorted() { (i >= start) == is_between(invited[i].0, after, none) }
  }

  // A follower with a turn has an invitation that still stands, and it's in the list.
  prove every other: Rank {
    if @topics is some(topics) and @reaches(other, followers) {
      any position in 0..topics.size { @honors((other, position), followers) }
    }
  }

  prove every other: Rank {
    if is_listed and @reaches(other, followers) {
      any i in 0..invited.size { invited[i].0 == other and @honors(invited[i], followers) }
    }
  }

  for at in start..invited.size {
    invariant passed == if at == start { after } else { some(invited[at - 1].0) }
    invariant if has_declined {
      passed is some(rank) and not is_willing(subscribers.topical.get(rank), wants, event)
    }

    invariant every other: Rank {
      if is_listed
          and subscribers.general.has(other)
          and is_between(other, after, none)
          and @is_due_to(other, subscribers, followers, wants) {
        is_between(other, passed, none)
      }
    }

    invariant every i in start..at {
      not (@honors(invited[i], followers)
        and is_willing(subscribers.topical.get(invited[i].0), wants, event))
    }

    (rank, _) = invited[at]

    // No earlier follower is due, so a general listener that's found ahead of this one is first.
    prove every i in at..invited.size {
      if invited.is_sorted() { rank <= invited[i].0 }
    }

    prove every other: Rank {
      if is_listed
          and not subscribers.general.has(other)
          and is_between(other, after, none)
          and @is_due_to(other, subscribers, followers, wants) {
        rank <= other
      }
    }

    if rank != passed {
      general = first_willing(subscribers.general, wants, event, @audience, passed, rank)
      if general is some(found) { return (found, 0) }
      (passed, has_declined) = (rank, false)
    }

    // A follower may have several invitations, but it's asked only once.
    if has_declined or not @honors(invited[at], followers) { continue }
    if subscribers.topical.get(rank)?.listener is some(listener) and wants(listener, event) {
      return invited[at]
    }

    has_declined = true
  }

  (try first_willing(subscribers.general, wants, event, @audience, passed, none), 0)
}

spec fn is_willing<Event: Owned, Listener: Owned>(
  subscriber: Subscriber<Listener>?,
  wants: fn(Listener, Event) -> Bool,
  event: Event,
) -> Bool {
  subscriber?.listener is some(listener) and wants(listener, event)
}

// This is given only what it searches, since State's claims would swamp the proof of its loop.
inline fn first_willing<Event: Owned, Listener: Owned>(
  general: SortedMap<Rank, Subscriber<Listener>>,
  wants: fn(Listener, Event) -> Bool,
  event: Event,
  audience: Int,
  after: Rank?,
  before: Rank?,
) -> Rank? {
  claim if general.is_valid() and result is some(rank) {
    is_between(rank, after, before)
      and rank.1 < audience
      and general.get(rank)?.listener is some(listener)
      and wants(listener, event)
  }

  claim every other: Rank {
    if general.is_valid()
        and is_between(other, after, before)
        and other.1 < audience
        and general.get(other)?.listener is some(listener)
        and wants(listener, event) {
      result is some(rank) and rank <= other
    }
  }

  everyone = general.iter()
  later = if after is some(rank) { everyone.greater_than(rank) } else { everyone }
  between = if before is some(rank) { later.less_than(rank) } else { later }

  // Narrowing has left nobody out. A search from nothing may not find the proof without this.
  prove every other: Rank {
    if general.is_valid()
        and is_between(other, after, before)
        and general.get(other) is some(found) {
      any entry in between.entries() { entry.key == other and identical(entry.value, found) }
    }
  }

  for entry in between {
    if entry.key.1 < audience
        and entry.value.listener is some(listener)
        and wants(listener, event) {
      return entry.key
    }
  }

  none
}

// Starts the delivery that `advance` has just found. proved.stet shows that its checks can't fail.
pub fn State.begin_delivery(edit self, subscription: Subscription) -> Delivery<Event, Listener> {
  spec call = Call { round: old @round(), subscription }

  claim @is_after_begin_delivery(old self, call)
  claim result.subscription == subscription and (old self).is_subscribed(subscription)
  claim if (old self).holds_current_event() { identical(some(result.event), @current_event()) }
  claim identical(some(result.listener), (old self).subscriber(subscription)?.listener)

  audience = @queue.first()?.audience else panic("advance finds an event")
  has_had_turn = @last_called is some(rank) and subscription.rank <= rank
  if has_had_turn or subscription.rank.1 >= audience { panic("advance finds a turn") }

  (listener, once) =
    lend_listener(edit @subscribers, subscription.rank) else panic("advance finds a listener")

  // This comes before the call, so that nothing the handler does can lead to a second one.
  if once { _ = @unsubscribe(subscription) }

  edit queued = @queue.first() else panic("unsubscribing keeps the queue")
  event = queued.event.take() else panic("deliveries don't overlap")
  @last_called = subscription.rank
  @history = proof_only(History { ..@history, calls: @history.calls + [call] })
  Delivery { subscription, listener, event }
}

// Whether the checks in `begin_delivery` would pass.
spec fn State.can_begin(self, subscription: Subscription) -> Bool {
  @queue.first() is some(queued)
    and queued.event is not none
    and is_between(subscription.rank, @last_called, none)
    and subscription.number() < queued.audience
    and @subscriber(subscription)?.listener is not none
}

// The call is recorded, its turn and the earlier ones are over, and a one-shot subscription has
// ended.
pub spec fn State.is_after_begin_delivery(
  self,
  before: State<Event, Listener, Topic>,
  call: Call,
) -> Bool {
  @history.calls == before.history.calls + [call]
    and @has_round_begun()
    and @is_subscribed(call.subscription) == (not @history.one_shots.has(call.subscription))
    and @is_subscribed(call.subscription) == (before.subscriber(call.subscription)?.once == false)
    and @keeps_others(before, call.subscription)
    and (every other: Call, topic: Topic {
      @is_waiting_on(other, topic)
        == (before.is_waiting_on(other, topic)
          and call.precedes(other)
          and @is_subscribed(other.subscription))
    })
    and every other: Call {
      @is_waiting(other)
        == (before.is_waiting(other)
          and call.precedes(other)
          and @is_subscribed(other.subscription))
    }
}

// Puts the event back, and the listener too unless its subscription has ended.
pub fn State.end_delivery(edit self, take delivery: Delivery<Event, Listener>) {
  claim @is_after_end_delivery(old self, old delivery.subscription, old delivery.listener)
  claim if identical(some(old delivery.event), @current_event()) { @holds_current_event() }

  if @last_called is none { panic("a delivery begins its round") }
  edit queued = @queue.first() else panic("a round outlasts its deliveries")
  queued.event = take delivery.event
  return_listener(edit @subscribers, delivery.subscription.rank, take delivery.listener)
}

// Takes a subscription's listener, and returns it with whether it's a one-shot.
fn lend_listener<Listener: Owned>(
  edit subscribers: Roster<Subscriber<Listener>>,
  rank: Rank,
) -> (Listener, Bool)? {
  spec before = old subscribers

  claim if before.is_valid() { has_replaced_listener(subscribers, before, rank, none) }
  claim if before.is_valid() { identical(result?.0, before.get(rank)?.listener) }
  claim if before.is_valid() and result is some(lent) { lent.1 == before.get(rank)?.once }
  claim never panics

  edit subscriber = subscribers.get(rank) else return none
  (try subscriber.listener.take(), subscriber.once)
}

fn return_listener<Listener: Owned>(
  edit subscribers: Roster<Subscriber<Listener>>,
  rank: Rank,
  take listener: Listener,
) {
  claim if (old subscribers).is_valid() {
    has_replaced_listener(subscribers, old subscribers, rank, listener)
  }

  claim never panics

  if edit subscribers.get(rank) is some(subscriber) { subscriber.listener = listener }
}

spec fn has_replaced_listener<Listener: Owned>(
  after: Roster<Subscriber<Listener>>,
  before: Roster<Subscriber<Listener>>,
  rank: Rank,
  listener: Listener?,
) -> Bool {
  after.is_valid()
    and (if before.get(rank) is some(found) {
      identical(after.get(rank), some(Subscriber { ..found, listener }))
    })
    and every other: Rank {
      after.general.has(other) == before.general.has(other)
        and after.topical.has(other) == before.topical.has(other)
        and (other == rank or identical(after.get(other), before.get(other)))
    }
}

pub spec fn State.is_after_end_delivery(
  self,
  before: State<Event, Listener, Topic>,
  subscription: Subscription,
  listener: Listener,
) -> Bool {
  @is_subscribed(subscription) == before.is_subscribed(subscription)
    and (if @subscriber(subscription) is some(found) { identical(found.listener, some(listener)) })
    and @keeps_others(before, subscription)
}

// The event at the front of the queue, or none if the queue is empty.
pub spec fn State.current_event(self) -> Event? { @history.rounds.get(@round())?.event }

// Whether that event is at the front of the queue, and not away in a Delivery.
pub spec fn State.holds_current_event(self) -> Bool {
  if @queue.count() > 0 { @holds_event(0) }
}

spec fn State.holds_event(self, position: Int) -> Bool {
  @queue.get(position) is some(queued)
    and queued.event is some(event)
    and identical(some(event), @history.rounds.get(@round() + position)?.event)
}

spec fn Queued.is_covered_by(self, invited: [Invitation], followers: Followers<Topic>) -> Bool {
  every invitation: Invitation {
    if @honors(invitation, followers) { invited.has(invitation) }
  }
}

spec fn is_between(rank: Rank, after: Rank?, before: Rank?) -> Bool {
  (if after is some(low) { low < rank }) and (if before is some(high) { rank < high })
}

// Whether a subscription's listener is away in a Delivery.
pub spec fn State.has_lent(self, subscription: Subscription) -> Bool {
  @subscriber(subscription) is some(found) and found.listener is none
}

// Whether the same events are queued, since those always have the last rounds.
pub spec fn State.keeps_events(self, before: State<Event, Listener, Topic>) -> Bool {
  @queue.count() == before.queue.count() and identical(@history.rounds, before.history.rounds)
}
