// Where pauses got to, and how they look on from there. The `look_` functions move only bookmarks,
// and never drop an event.
//
// A pause has to know whether any delivery is due, and the next may be behind a crowd that isn't.
// So it leaves bookmarks, and a later pause starts at those. They only say where to look first: a
// delivery is checked before it counts, and only a look from the front can find that none is due.

part of state

// Urgent events arrive ahead of ordinary ones, and a round may begin ahead of either. So each has
// its own bookmark, and finding one of them due doesn't lose the others' places.
pub type Bookmarks {
  round: RoundBookmark? = none,
  urgent: LaneBookmark? = none,
  ordinary: LaneBookmark? = none,
}

// How far pauses have looked in a round that has begun.
type RoundBookmark {
  popped_count: Int,  // How many events had left the queue, which tells that round from later ones.
  turn: Turn,         // The turn that was last found due.
}
  claim @turn.rank.number >= 0

// How far pauses have looked down one lane of the queue.
type LaneBookmark {
  number: Int,         // The event's number in that lane. It may not have been emitted yet.
  turn: Turn? = none,  // The turn at that event which was last found due.

  // A stand-in for that event's list of followers, made while it was behind the front. A pause
  // can't give it to the event, since it mustn't change what a delivery sees.
  invited: List<Invitation>? = none,
}
  claim if @turn is some(turn) { turn.rank.number >= 0 }

pub fn Bookmarks.new() -> Bookmarks { Bookmarks {} }

// Returns whether it finds a turn due in a round that has begun, from that round's bookmark on.
pub fn State.look_on_in_round(
  self,
  wants: fn(Listener, Event) -> Bool,
  edit bookmarks: Bookmarks,
) -> Bool {
  claim if result { @has_due_at(0, wants) }
  claim terminates
  claim never panics

  RoundBookmark { popped_count, turn } = bookmarks.round else return false
  last = @last_called else return false
  if popped_count != @queue.popped_count() or turn.rank <= last { return false }
  queued = @queue.first() else panic("a round that has begun has its event")
  invited = queued.invited() else panic("the event at the front has its list")
  found = queued.next_due_from(@subscribers, @followers, wants, invited, turn) else return false
  bookmarks.round = RoundBookmark { popped_count, turn: found }
  true
}

// Leaves a bookmark at a subscription's turn in the round that has begun.
pub fn State.mark_round(self, subscription: Subscription, edit bookmarks: Bookmarks) {
  if not @is_subscribed(subscription) { panic("a turn that's due has a subscriber") }
  turn = Turn { rank: subscription.rank }
  bookmarks.round = RoundBookmark { popped_count: @queue.popped_count(), turn }
}

// Returns whether any queued event has a delivery due, when no round has begun.
pub fn State.look_in_queue(
  self,
  wants: fn(Listener, Event) -> Bool,
  edit bookmarks: Bookmarks,
) -> Bool {
  claim terminates
  claim never panics
  claim if not @has_round_begun() {
    result == any call: Call { @is_due(call, wants) }
  }

  if @queue.is_empty() { return false }
  if bookmarks.urgent is not none or bookmarks.ordinary is not none {
    if @look_in_lanes(wants, edit bookmarks) { return true }
    bookmarks = Bookmarks.new()  // A listener may have come to want an event that they were past.
  }

  @look_in_lanes(wants, edit bookmarks)
}

inline fn State.look_in_lanes(
  self,
  wants: fn(Listener, Event) -> Bool,
  edit bookmarks: Bookmarks,
) -> Bool {
  @look_in_lane(@queue.lane(urgent: true), wants, edit bookmarks.urgent)
    or @look_in_lane(@queue.lane(urgent: false), wants, edit bookmarks.ordinary)
}

// Moves a bookmark on to the next delivery that's due in its lane, or returns false at the end.
fn State.look_in_lane(
  self,
  lane: Lane,
  wants: fn(Listener, Event) -> Bool,
  edit saved: LaneBookmark?,
) -> Bool {
  require lane.start + lane.size <= @queue.count()

  claim if result and not @has_round_begun() {
    any call: Call { @is_due(call, wants) }
  }

  claim every call: Call {
    if old saved is none
        and 0 <= call.round - @round() - lane.start < lane.size
        and @is_due(call, wants) {
      result
    }
  }

  claim never panics
  claim terminates

  var bookmark = saved.take() else LaneBookmark { number: lane.first_number }
  if bookmark.number -% lane.first_number < 0 {
    bookmark = LaneBookmark { number: lane.first_number }
  }

  for index in bookmark.number -% lane.first_number..lane.size {
    invariant if old saved is none { bookmark.turn is none and bookmark.invited is none }

    if @look_at_event(lane.start + index, wants, edit bookmark) {
      saved = bookmark
      return true
    }

    bookmark = LaneBookmark { number: bookmark.number +% 1 }
  }

  saved = bookmark
  false
}

// Moves a bookmark on to the next turn that's due at its event, or returns false if there's none.
fn State.look_at_event(
  self,
  position: Int,
  wants: fn(Listener, Event) -> Bool,
  edit bookmark: LaneBookmark,
) -> Bool {
  require 0 <= position < @queue.count()

  claim if result and not @has_round_begun() { @has_due_at(position, wants) }
  claim every call: Call {
    if old bookmark.turn is none
        and old bookmark.invited is none
        and call.round == @round() + position
        and @is_due(call, wants) {
      result
    }
  }

  claim never panics
  claim terminates

  queued = @queue.get(position) else panic("a lane is part of the queue")

  // An event's own list may date from before urgent ones passed it, and hold a crowd that has gone
  // since. So behind the front, a pause makes a stand-in, and later ones keep to it.
  prefers_stand_in = position > 0 or bookmark.invited is not none
  invited = if queued.invited() is some(own) and (own.is_empty() or not prefers_stand_in) {
    own
  } else {
    if bookmark.invited is none { bookmark.invited = queued.invitations(@followers) }
    (bookmark.invited else panic("a list has just been made"))[..]
  }

  bookmark.turn = if bookmark.turn is some(turn) {
    queued.next_due_from(@subscribers, @followers, wants, invited, turn)
  } else {
    queued.next_due(@subscribers, @followers, wants, invited, after: none)
  }

  prove if bookmark.turn is some(Turn { rank, .. }) and not @has_round_begun() {
    @is_due(Call { round: @round() + position, subscription: Subscription { rank } }, wants)
  }

  bookmark.turn is not none
}

// Works as `next_due` does, but starts at a turn that was due before.
fn Queued.next_due_from<Event: Owned, Topic: Key + Copy, Listener: Owned>(
  self,
  subscribers: Roster<Subscriber<Listener>>,
  followers: Followers<Topic>,
  wants: fn(Listener, Event) -> Bool,
  invited: [Invitation],
  turn: Turn,
) -> Turn? {
  claim if subscribers.is_valid() and result is some(Turn { rank, .. }) {
    @is_due_to(rank, subscribers, followers, wants)
      and (if invited.is_sorted() { turn.rank <= rank })
  }

  rest = invited[invited.partition_point(it => turn.has_passed(it))..]
  @next_due(subscribers, followers, wants, rest, after: turn.rank.just_before())
}

// Returns whether the search that found this turn had gone past an invitation. A follower may have
// left many of an event's topics, and its next check needn't go through those again.
fn Turn.has_passed(self, invitation: Invitation) -> Bool {
  if invitation.rank != @rank { return invitation.rank < @rank }
  @topic_index is some(found) and invitation.topic_index < found
}
