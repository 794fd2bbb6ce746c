// The search for the next delivery, which drops each event that it finds nothing due at.

part of state

// Returns who is due next in a round that has begun. If nobody is, it drops that round's event.
pub fn State.continue_or_drop_round(
  edit self,
  wants: fn(Listener, Event) -> Bool,
) -> Subscription? {
  claim @is_after_search(old self, wants, result)
  claim if result is not none or not (old self).has_round_begun() {
    identical(self, old self)
  } else {
    @round() == old @round() + 1
  }

  claim (result is not none) == @has_round_begun()
  claim terminates
  claim never panics

  if @last_called is none { return none }
  if @next_in_round(wants) is some(rank) { return Subscription { rank } }
  @drop_first()
  none
}

// Drops the events that have nothing due, and returns who is due to hear the first that's left.
pub fn State.drop_until_due(edit self, wants: fn(Listener, Event) -> Bool) -> Subscription? {
  claim @is_after_search(old self, wants, result)
  claim (result is none) == @queue.is_empty()
  claim terminates
  claim never panics

  while not @queue.is_empty() {
    invariant @is_after_search(old self, wants, none)
    decreases @queue.count()

    if @next_in_round(wants) is some(rank) { return Subscription { rank } }
    @drop_first()
  }

  none
}

// No delivery is lost or made up, and one that's found is the first.
pub spec fn State.is_after_search(
  self,
  before: State<Event, Listener, Topic>,
  wants: fn(Listener, Event) -> Bool,
  found: Subscription?,
) -> Bool {
  (every call: Call { @is_due(call, wants) == before.is_due(call, wants) })
    and (if found is some(subscription) {
      @is_next(Call { round: @round(), subscription }, wants) and @can_begin(subscription)
    })
    and @round() >= before.round()
    and @keeps_later_turns(before)
    and @keeps_subscribers(before)
}

fn State.next_in_round(self, wants: fn(Listener, Event) -> Bool) -> Rank? {
  claim if result is some(rank) { @is_due_now(rank, wants) }
  claim every subscription: Subscription {
    if @is_due_now(subscription.rank, wants) { result is some(rank) and rank <= subscription.rank }
  }

  queued = try @queue.first()
  invited = queued.invited() else panic("the event at the front has its list")
  queued.next_due(@subscribers, @followers, wants, invited, after: @last_called)?.rank
}
