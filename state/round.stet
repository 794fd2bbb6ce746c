// The search of one event's round, for the next listener that has a turn and wants the event.

part of state

// A turn that a search found due.
data Turn {
  rank: Rank,
  topic_index: Int? = none,  // That of the invitation by which a follower was found, if it's known.
}

// Returns the first turn after a rank whose listener wants this event. It goes through the general
// listeners and the followers together, so nobody is asked ahead of its turn.
fn Queued.next_due<Event: Owned, Topic: Key + Copy, Listener: Owned>(
  self,
  subscribers: Roster<Subscriber<Listener>>,
  followers: Followers<Topic>,
  wants: fn(Listener, Event) -> Bool,
  invited: [Invitation],
  after: Rank?,
) -> Turn? {
  // What it finds is due whatever list it's given, and is the first if that leaves nobody out.
  spec is_listed = @is_listed_in(invited, subscribers, followers)

  claim if subscribers.is_valid() and result is some(turn) {
    @is_due_to(turn.rank, subscribers, followers, wants)
      and (if invited.is_sorted() { is_between(turn.rank, after, none) })
  }

  claim every other: Rank {
    if is_listed
        and is_between(other, after, none)
        and @is_due_to(other, subscribers, followers, wants) {
      result is some(turn) and turn.rank <= other
    }
  }

  proof @lists_followers_in_order(invited, followers)

  event = try @event  // An Emitter is proved to hold it, as it does every listener.
  start = first_after(invited, after)
  var passed = after, has_declined = false
  for at in start..invited.size {
    invariant passed == if at == start { after } else { some(invited[at - 1].rank) }
    invariant if is_listed {
      @has_missed_nobody(subscribers, followers, wants, invited, after, at, passed, has_declined)
    }

    // Before each follower come the general listeners that are between it and the last one.
    Invitation { rank, topic_index } = invited[at]
    if rank != passed {
      general = first_willing(subscribers.general, wants, event, @audience, passed, rank)
      if general is some(found) { return Turn { rank: found } }
      (passed, has_declined) = (rank, false)
    }

    // A follower may have several invitations, but it's asked only once.
    if has_declined or not @honors(invited[at], followers) { continue }
    if subscribers.topical.get(rank)?.listener is some(listener) and wants(listener, event) {
      return Turn { rank, topic_index }
    }

    has_declined = true
  }

  Turn { rank: try first_willing(subscribers.general, wants, event, @audience, passed, none) }
}

// Returns where the invitations after a rank begin.
inline fn first_after(invited: [Invitation], after: Rank?) -> Size {
  claim result <= invited.size
  claim every i in 0..invited.size {
    if invited.is_sorted() { (i >= result) == is_between(invited[i].rank, after, none) }
  }

  last = after else return 0
  invited.partition_point(it => it.rank <= last)
}

// Returns the first general listener between two ranks that has a turn and wants the event. This is
// given only what it searches, since State's claims would swamp the proof of its loop.
inline fn first_willing<Event: Owned, Listener: Owned>(
  general: SortedMap<Rank, Subscriber<Listener>>,
  wants: fn(Listener, Event) -> Bool,
  event: Event,
  audience: Int,
  after: Rank?,
  before: Rank?,
) -> Rank? {
  claim if general.is_valid() and result is some(rank) {
    is_between(rank, after, before)
      and rank.number < audience
      and general.get(rank)?.listener is some(listener)
      and wants(listener, event)
  }

  claim every other: Rank {
    if general.is_valid()
        and is_between(other, after, before)
        and other.number < audience
        and general.get(other)?.listener is some(listener)
        and wants(listener, event) {
      result is some(rank) and rank <= other
    }
  }

  everyone = general.iter()
  later = if after is some(rank) { everyone.greater_than(rank) } else { everyone }
  between = if before is some(rank) { later.less_than(rank) } else { later }

  // Narrowing has left nobody out. A search from nothing may not find the proof without this.
  prove every other: Rank {
    if general.is_valid()
        and is_between(other, after, before)
        and general.get(other) is some(found) {
      any entry in between.entries() { entry.key == other and identical(entry.value, found) }
    }
  }

  for entry in between {
    if entry.key.number < audience
        and entry.value.listener is some(listener)
        and wants(listener, event) {
      return entry.key
    }
  }

  none
}

// The rest is for the proof of `next_due`.

spec fn is_between(rank: Rank, after: Rank?, before: Rank?) -> Bool {
  (if after is some(low) { low < rank }) and (if before is some(high) { rank < high })
}

// Whether a list is in order, has every follower with a turn, and has no general listener.
spec fn Queued.is_listed_in<Event: Owned, Topic: Key + Copy, Listener: Owned>(
  self,
  invited: [Invitation],
  subscribers: Roster<Subscriber<Listener>>,
  followers: Followers<Topic>,
) -> Bool {
  subscribers.is_valid()
    and invited.is_sorted()
    and @is_covered_by(invited, followers)
    and every it in invited { not subscribers.general.has(it.rank) }
}

// Whether everyone who is due is still ahead of a search that has got to `invited[at]`.
spec fn Queued.has_missed_nobody<Event: Owned, Topic: Key + Copy, Listener: Owned>(
  self,
  subscribers: Roster<Subscriber<Listener>>,
  followers: Followers<Topic>,
  wants: fn(Listener, Event) -> Bool,
  invited: [Invitation],
  after: Rank?,
  at: Int,
  passed: Rank?,
  has_declined: Bool,
) -> Bool {
  every other: Rank {
    if is_between(other, after, none) and @is_due_to(other, subscribers, followers, wants) {
      if subscribers.general.has(other) {
        is_between(other, passed, none)
      } else {
        not (has_declined and other == passed) and @is_invited_from(at, other, invited, followers)
      }
    }
  }
}

// Whether a follower has an invitation that still stands, at a position in the list or later.
spec fn Queued.is_invited_from(
  self,
  start: Int,
  rank: Rank,
  invited: [Invitation],
  followers: Followers<Topic>,
) -> Bool {
  any i in 0..invited.size {
    i >= start and invited[i].rank == rank and @honors(invited[i], followers)
  }
}

proof fn Queued.lists_followers_in_order(self, invited: [Invitation], followers: Followers<Topic>) {
  claim every later in 0..invited.size {
    every earlier in 0..later {
      if invited.is_sorted() { invited[earlier].rank <= invited[later].rank }
    }
  }

  claim every rank: Rank {
    if @is_covered_by(invited, followers) and @reaches(rank, followers) {
      @is_invited_from(0, rank, invited, followers)
    }
  }

  // A follower with a turn has an invitation that still stands.
  prove every rank: Rank {
    if @topics is some(topics) and @reaches(rank, followers) {
      any topic_index in 0..topics.list.size {
        @honors(Invitation { rank, topic_index }, followers)
      }
    }
  }
}
