// What a dispatch does when it reaches its limit.
//
// A pause has to know whether any delivery is due, and the next may be behind a crowd that isn't.
// So it leaves bookmarks, and a later pause looks on from there. They only say where to look first:
// a delivery is checked before it counts, and only a search from the front can find that none is
// due.

part of state

// Urgent events arrive ahead of ordinary ones, and a round may begin ahead of either. So each has
// its own bookmark, and finding one of them due doesn't lose the others' places.
pub type Bookmarks {
  round: (Int, Invitation)? = none,  // How many events had been dropped, and the turn that was due.
  urgent: Bookmark? = none,
  ordinary: Bookmark? = none,
}

// How far pauses have looked down one lane of the queue.
type Bookmark {
  number: Int,  // The event's number in that lane. It may not have been emitted yet.
  turn: Invitation? = none,  // The turn at that event which was last found due.
  invited: List<Invitation>? = none,  // Its followers, if they had to be listed ahead of its round.
}

pub fn Bookmarks.new() -> Bookmarks { Bookmarks {} }

// Returns whether another delivery is due. If so, it keeps every event that nobody has heard, since
// an urgent one may yet make a listener want it. If not, it empties the queue.
pub fn State.pause(
  edit self,
  wants: fn(Listener, Event) -> Bool,
  edit bookmarks: Bookmarks,
) -> Bool {
  if (@resume_round(wants, bookmarks) else @continue_round(wants)) is some(turn) {
    bookmarks.round = (@queue.popped_count(), turn)
    return true
  }

  if not @queue.is_empty() and @has_any_due(wants, edit bookmarks) { return true }
  bookmarks = Bookmarks.new()
  _ = @advance(wants)
  false
}

fn State.has_any_due(self, wants: fn(Listener, Event) -> Bool, edit bookmarks: Bookmarks) -> Bool {
  if bookmarks.urgent is not none or bookmarks.ordinary is not none {
    if @search_queue(wants, edit bookmarks) { return true }
    bookmarks = Bookmarks.new()  // A listener may have come to want an event that they were past.
  }

  @search_queue(wants, edit bookmarks)
}

// Looks on from the turn that was due at the last pause, if that's still ahead in this round.
fn State.resume_round(
  self,
  wants: fn(Listener, Event) -> Bool,
  bookmarks: Bookmarks,
) -> Invitation? {
  (round, turn) = try bookmarks.round
  if round != @queue.popped_count() or turn.0 <= try @last_called { return none }
  @resume_event(try @queue.first(), wants, @invited, turn)
}

fn State.search_queue(self, wants: fn(Listener, Event) -> Bool, edit bookmarks: Bookmarks) -> Bool {
  @search_lane(@queue.lane(urgent: true), wants, edit bookmarks.urgent)
    or @search_lane(@queue.lane(urgent: false), wants, edit bookmarks.ordinary)
}

// Moves a bookmark on to the next delivery that's due in its lane, or returns false at the end.
fn State.search_lane(
  self,
  lane: Lane,
  wants: fn(Listener, Event) -> Bool,
  edit saved: Bookmark?,
) -> Bool {
  var bookmark = saved.take() else Bookmark { number: lane.first_number }
  if bookmark.number -% lane.first_number < 0 { bookmark = Bookmark { number: lane.first_number } }
  for index in bookmark.number -% lane.first_number..lane.size {
    if @search_event(lane.start + index, wants, edit bookmark) {
      saved = bookmark
      return true
    }

    bookmark = Bookmark { number: bookmark.number +% 1 }
  }

  saved = bookmark
  false
}

fn State.search_event(
  self,
  position: Int,
  wants: fn(Listener, Event) -> Bool,
  edit bookmark: Bookmark,
) -> Bool {
  queued = @queue.get(position) else panic("a lane is part of the queue")
  if position > 0 and bookmark.invited is none { bookmark.invited = queued.invitations(@followers) }
  invited = if bookmark.invited is some(listed) { listed[..] } else { @invited[..] }
  bookmark.turn = if bookmark.turn is some(turn) {
    @resume_event(queued, wants, invited, turn)
  } else {
    queued.next_due(@subscribers, @followers, wants, invited, after: none)
  }

  bookmark.turn is not none
}

// Returns the first turn that's due at an event, counting from one that was due before.
fn State.resume_event(
  self,
  queued: Queued<Event, Topic>,
  wants: fn(Listener, Event) -> Bool,
  invited: [Invitation],
  turn: Invitation,
) -> Invitation? {
  rest = invited[invited.partition_point(it => it < turn)..]
  just_before = (turn.0.0, turn.0.1 - 1)
  queued.next_due(@subscribers, @followers, wants, rest, after: just_before)
}
