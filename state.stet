// An emitter's subscriptions and queue, and what always holds of them. Each concern has its own
// part, with its calls and the words that claims use for it. What a call promises is written once,
// in an `is_after_` function below it, since the public calls in emitter.stet claim the same.

part state/subscriptions, state/scopes, state/topics
part state/events, state/search, state/round, state/bookmarks, state/delivery
part state/history, state/turns

import sorted { SortedMap }
import ./compact { CompactMap }
import ./followers { Followers, Invitation }
import ./queue { Lane, Queue }
import ./roster { Rank, Roster }

pub type State<Event: Owned, Listener: Owned, Topic: Key + Copy> {
  subscribers: Roster<Subscriber<Listener>>,
  followers: Followers<Topic>,
  next_number: Int,  // Subscribing or following takes a number, which serves as its time.
  scopes: Map<Scope, CompactMap<Subscription, ()>>,  // The members of each scope that hasn't ended.
  scopes_made: Int,
  queue: Queue<Queued<Event, Topic>>,  // An event stays at the front throughout its round.
  last_called: Rank?,  // How far that round has got. A rank stays meaningful if its owner leaves.
  history: ProofOnly<History<Event>>,
}
  // Subscriptions, scopes and topics, in the parts of those names.
  claim @subscribers.is_valid()
  claim @next_number >= 0
  claim every rank: Rank {
    if @subscribers.has(rank) { 0 <= rank.number < @next_number }
  }

  claim every scope, _ in @scopes { scope.number < @scopes_made }

  // A scope lists exactly the subscriptions that were made in it and haven't ended.
  claim every rank: Rank {
    if @subscribers.get(rank) is some(found) and found.scope is some(scope) {
      @scopes.get(scope) is some(members) and members.entries.has(Subscription { rank })
    }
  }

  claim every scope, members in @scopes {
    every member, _ in members.entries {
      @subscribers.get(member.rank) is some(found) and found.scope == scope
    }
  }

  // Only a subscription with topics follows any, and only until it ends.
  claim every rank: Rank, topic: Topic {
    if @followers.since(rank, topic) is some(time) {
      @subscribers.topical.has(rank) and rank.number <= time < @next_number
    }
  }

  // The queue, in the words of state/events.stet.
  //
  // The event at the front has its list of followers. No list leaves out a follower with a turn, or
  // takes a general listener for one.
  claim if @queue.first() is some(queued) { queued.invited() is not none }
  claim every i in 0..@queue.count() {
    if @queue.at(i).invited() is some(invited) {
      invited.is_sorted()
        and @queue.at(i).is_covered_by(invited, @followers)
        and every it in invited {
          it.rank.number < @next_number and not @subscribers.general.has(it.rank)
        }
    }
  }

  // Whoever joins from now on misses the events that are queued.
  claim every i in 0..@queue.count() { @queue.at(i).audience <= @next_number }

  // The queue holds the events of the last rounds, in order. The first is lent to each Delivery, so
  // it's the Emitter that claims to have that one back.
  claim @queue.count() <= @history.rounds.size
  claim every i in 1..@queue.count() { @holds_event(i) }
  claim @has_round_begun() or @holds_current_event()

  claim every pub method except [begin_delivery, end_delivery] {
    if (old self).holds_current_event() { @holds_current_event() }
  }

  // The order of rounds and calls, in the words of state/history.stet.
  //
  // Rounds go in the order of emission, except that an urgent event may pass an ordinary one.
  claim every later in 0..@history.rounds.size {
    every earlier in 0..later { @history.rounds[earlier].may_precede(@history.rounds[later]) }
  }

  claim every emission in @history.rounds { emission.number < @history.rounds.size }

  // The urgent events are ahead of all the ordinary ones that are queued, except for one that a
  // listener has already heard.
  claim every round in @round()..@history.rounds.size {
    if round < @round_for(urgent: true) {
      @history.rounds[round].is_urgent or (round == @round() and @has_round_begun())
    } else {
      not @history.rounds[round].is_urgent
    }
  }

  // Only a delivery begins a round, so a pause's look at the next event doesn't.
  claim every pub method except [begin_delivery] {
    if @has_round_begun() { (old self).has_round_begun() and @round() == old @round() }
  }

  // Calls go by round, then by priority, and then by subscription order. So none is repeated, and
  // no two listeners can disagree about which of two events came first.
  claim every later in 0..@history.calls.size {
    every earlier in 0..later { @history.calls[earlier].precedes(@history.calls[later]) }
  }

  claim every call in @history.calls { @is_past(call) }
  claim if @queue.is_empty() { @last_called is none }
  claim if @has_round_begun() { @history.calls.last()?.round == @round() }

  // A one-shot listener is called at most once.
  claim every later in 0..@history.calls.size {
    every earlier in 0..later {
      if @history.calls[earlier].subscription == @history.calls[later].subscription {
        not @history.one_shots.has(@history.calls[later].subscription)
      }
    }
  }

  claim every call in @history.calls {
    if @history.one_shots.has(call.subscription) { not @is_subscribed(call.subscription) }
  }

  claim every call in @history.calls { call.subscription.number() < @next_number }
  claim every subscription in @history.one_shots { subscription.number() < @next_number }
  claim every rank: Rank {
    if @subscribers.get(rank) is some(found) {
      found.once == @history.one_shots.has(Subscription { rank })
    }
  }

  // What each method leaves alone. A `keeps_` function is in the part for what it keeps.
  //
  // Only an emission adds turns, and only a delivery, the end of a round, the end of a subscription
  // or leaving a topic takes any away.
  claim every pub method except [
    emit,
    continue_or_drop_round,
    drop_until_due,
    begin_delivery,
    leave,
  ] { @keeps_turns(old self) }
  claim every pub method except [emit, continue_or_drop_round, drop_until_due, begin_delivery] {
    @keeps_topic_turns(old self)
  }

  // No call rewrites the history, changes the queue, opens or ends a scope, or changes who follows
  // what, unless that's its job.
  claim every pub method except [begin_delivery] { @keeps_calls(old self) }
  claim every pub method except [emit] { identical(@history.rounds, old @history.rounds) }
  claim every pub method except [emit, continue_or_drop_round, drop_until_due] {
    @keeps_events(old self)
  }
  claim every pub method except [open_scope, end_scope] { @keeps_scopes(old self) }
  claim every pub method except [subscribe, subscribe_in, follow, leave] { @keeps_topics(old self) }

  claim every pub method { @revives_nothing(old self) }

pub fn State.new() -> State<Event, Listener, Topic> {
  claim result.is_new()

  State {
    subscribers: Roster.new(),
    followers: Followers.new(),
    next_number: 0,
    scopes: Map(),
    scopes_made: 0,
    queue: Queue.new(),
    last_called: none,
    history: proof_only(History { rounds: [], one_shots: [], calls: [] }),
  }
}

pub spec fn State.is_new(self) -> Bool {
  (every subscription: Subscription { not @is_subscribed(subscription) })
    and (every scope: Scope { not @is_open(scope) })
    and @queue.is_empty()
    and @history.rounds.is_empty()
    and @history.calls.is_empty()
}

// This has its own function so that a claim can allow this panic and no other.
pub fn out_of_numbers() -> never {
  panic("an emitter has made 2^63 subscriptions, follows or scopes")
}
