// The search for the next delivery, which drops each event that it finds nothing due at.

part of state

// Returns who is due next in a round that has begun. If nobody is, it drops that round's event.
pub fn State.continue_or_drop_round(
  edit self,
  wants: fn(Listener, Event) -> Bool,
) -> Subscription? {
  claim @is_after_search(old self, wants, result)
  claim if result is not none or not (old self).has_round_begun() {
    identical(self, old self)
  } else {
    @round() == old @round() + 1
  }

  claim (result is not none) == @has_round_begun()
  claim terminates
  claim never panics

  if @last_called is none { return none }
  if @next_in_round(wants) is some(rank) { return Subscription { rank } }
  @drop_first()
  none
}

// Drops the events that have nothing due, and returns who is due to hear the first that's left.
pub fn State.drop_until_due(edit self, wants: fn(Listener, Event) -> Bool) -> Subscription? {
  claim @is_after_search(old self, wants, result)
  claim (result is none) == @queue.is_empty()
  claim terminates
  claim never panics

  while not @queue.is_empty() {
    decreases @queue.count()

    if @next_in_round(wants) is some(rank) { return Subscription { rank } }
    @drop_first()
  }

  none
}

// No delivery is lost or made up, and one that's found is the first.
pub spec fn State.is_after_search(
  self,
  before: State<Event, Listener, Topic>,
  wants: fn(Listener, Event) -> Bool,
  found: Subscription?,
) -> Bool {
  (every call: Call { @is_due(call, wants) == before.is_due(call, wants) })
    and (if found is some(subscription) {
      @is_next(Call { round: @round(), subscription }, wants) and @can_begin(subscription)
    })
    and @round() >= before.round()
    and @keeps_later_turns(before)
    and @keeps_subscribers(before)
}

fn State.next_in_round(self, wants: fn(Listener, Event) -> Bool) -> Rank? {
  claim if result is some(rank) { @is_due_now(rank, wants) }
  claim every subscription: Subscription {
    if @is_due_now(subscription.rank, wants) { result is some(rank) and rank <= subscription.rank }
  }

  queued = try @queue.first()
  invited = queued.invited() else panic("the event at the front has its list")
  queued.next_due(@subscribers, @followers, wants, invited, after: @last_called)?.rank
}

// A turn that a search found due.
data Turn {
  rank: Rank,
  topic_index: Int? = none,  // That of the invitation by which a follower was found, if it's known.
}

// Returns the first turn after a rank whose listener wants this event. It goes
// through the general listeners and the followers together, so nobody is asked ahead of its turn.
fn Queued.next_due<Event: Owned, Topic: Key + Copy, Listener: Owned>(
  self,
  subscribers: Roster<Subscriber<Listener>>,
  followers: Followers<Topic>,
  wants: fn(Listener, Event) -> Bool,
  invited: [Invitation],
  after: Rank?,
) -> Turn? {
  // What it finds is due whatever list it's given, and is the first if that leaves nobody out.
  spec is_listed = subscribers.is_valid()
    and invited.is_sorted()
    and @is_covered_by(invited, followers)
    and every it in invited { not subscribers.general.has(it.rank) }

  claim if subscribers.is_valid() and result is some(Turn { rank, .. }) {
    @is_due_to(rank, subscribers, followers, wants)
  }

  claim if subscribers.is_valid() and invited.is_sorted() and result is some(Turn { rank, .. }) {
    is_between(rank, after, none)
  }

  claim every other: Rank {
    if is_listed
        and is_between(other, after, none)
        and @is_due_to(other, subscribers, followers, wants) {
      result is some(Turn { rank, .. }) and rank <= other
    }
  }

  event = try @event  // An Emitter is proved to hold it, as it does every listener.
  var passed = after, has_declined = false
  start = if after is some(last) { invited.partition_point(it => it.rank <= last) } else { 0 }
  prove every i in 0..invited.size {
    if invited.is_sorted() { (i >= start) == is_between(invited[i].rank, after, none) }
  }

  // A follower with a turn has an invitation that still stands, and it's in the list.
  prove every other: Rank {
    if @topics is some(topics) and @reaches(other, followers) {
      any topic_index in 0..topics.list.size {
        @honors(Invitation { rank: other, topic_index }, followers)
      }
    }
  }

  prove every other: Rank {
    if is_listed and @reaches(other, followers) {
      any i in 0..invited.size { invited[i].rank == other and @honors(invited[i], followers) }
    }
  }

  for at in start..invited.size {
    invariant passed == if at == start { after } else { some(invited[at - 1].rank) }
    invariant if has_declined {
      passed is some(rank) and not is_willing(subscribers.topical.get(rank), wants, event)
    }

    invariant every other: Rank {
      if is_listed
          and subscribers.general.has(other)
          and is_between(other, after, none)
          and @is_due_to(other, subscribers, followers, wants) {
        is_between(other, passed, none)
      }
    }

    invariant every i in start..at {
      not (@honors(invited[i], followers)
        and is_willing(subscribers.topical.get(invited[i].rank), wants, event))
    }

    Invitation { rank, topic_index } = invited[at]

    // No earlier follower is due, so a general listener that's found ahead of this one is first.
    prove every i in at..invited.size {
      if invited.is_sorted() { rank <= invited[i].rank }
    }

    prove every other: Rank {
      if is_listed
          and not subscribers.general.has(other)
          and is_between(other, after, none)
          and @is_due_to(other, subscribers, followers, wants) {
        rank <= other
      }
    }

    if rank != passed {
      general = first_willing(subscribers.general, wants, event, @audience, passed, rank)
      if general is some(found) { return Turn { rank: found } }
      (passed, has_declined) = (rank, false)
    }

    // A follower may have several invitations, but it's asked only once.
    if has_declined or not @honors(invited[at], followers) { continue }
    if subscribers.topical.get(rank)?.listener is some(listener) and wants(listener, event) {
      return Turn { rank, topic_index }
    }

    has_declined = true
  }

  Turn { rank: try first_willing(subscribers.general, wants, event, @audience, passed, none) }
}

// This is given only what it searches, since State's claims would swamp the proof of its loop.
inline fn first_willing<Event: Owned, Listener: Owned>(
  general: SortedMap<Rank, Subscriber<Listener>>,
  wants: fn(Listener, Event) -> Bool,
  event: Event,
  audience: Int,
  after: Rank?,
  before: Rank?,
) -> Rank? {
  claim if general.is_valid() and result is some(rank) {
    is_between(rank, after, before)
      and rank.number < audience
      and general.get(rank)?.listener is some(listener)
      and wants(listener, event)
  }

  claim every other: Rank {
    if general.is_valid()
        and is_between(other, after, before)
        and other.number < audience
        and general.get(other)?.listener is some(listener)
        and wants(listener, event) {
      result is some(rank) and rank <= other
    }
  }

  everyone = general.iter()
  later = if after is some(rank) { everyone.greater_than(rank) } else { everyone }
  between = if before is some(rank) { later.less_than(rank) } else { later }

  // Narrowing has left nobody out. A search from nothing may not find the proof without this.
  prove every other: Rank {
    if general.is_valid()
        and is_between(other, after, before)
        and general.get(other) is some(found) {
      any entry in between.entries() { entry.key == other and identical(entry.value, found) }
    }
  }

  for entry in between {
    if entry.key.number < audience
        and entry.value.listener is some(listener)
        and wants(listener, event) {
      return entry.key
    }
  }

  none
}

spec fn is_willing<Event: Owned, Listener: Owned>(
  subscriber: Subscriber<Listener>?,
  wants: fn(Listener, Event) -> Bool,
  event: Event,
) -> Bool {
  subscriber?.listener is some(listener) and wants(listener, event)
}

spec fn is_between(rank: Rank, after: Rank?, before: Rank?) -> Bool {
  (if after is some(low) { low < rank }) and (if before is some(high) { rank < high })
}
