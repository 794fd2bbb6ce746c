// What a dispatch does when it reaches its limit. state/bookmarks.stet keeps that quick.

part of emitter

// Returns whether another delivery is due. If so, it keeps every event that nobody has heard, since
// an urgent one may yet make a listener want it. If not, it empties the queue.
internal fn pause<Event: Owned, Listener: Owned, Topic: Key + Copy>(
  edit emitter: Emitter<Event, Listener, Topic>,
) -> Bool {
  claim emitter.core.only_drops_events(old emitter.core)
  claim emitter.core.state.is_after_search(old emitter.core.state, emitter.core.wants, none)
  claim result == (emitter.queued_count() > 0)
  claim terminates
  claim never panics

  if find_any_delivery(edit emitter) { return true }
  _ = find_next_delivery(edit emitter)
  false
}

// Returns whether any delivery is due, which needn't be the next, and moves the bookmarks on. The
// only event that it may drop is a begun one whose round has nothing more due.
fn find_any_delivery<Event: Owned, Listener: Owned, Topic: Key + Copy>(
  edit emitter: Emitter<Event, Listener, Topic>,
) -> Bool {
  spec before = old emitter.core.state

  // Whatever the bookmarks say, the answer is right, and only a begun event can be dropped.
  claim result == any call: state.Call { before.is_due(call, emitter.core.wants) }
  claim emitter.core.only_drops_events(old emitter.core)
  claim emitter.core.state.is_after_search(before, emitter.core.wants, none)
  claim emitter.core.state.round() == before.round()
    or (before.has_round_begun() and emitter.core.state.round() == before.round() + 1)
  claim terminates
  claim never panics

  if emitter.core.state.look_on_in_round(emitter.core.wants, edit emitter.bookmarks) { return true }
  next = emitter.core.continue_or_drop_round()
    else return emitter.core.state.look_in_queue(emitter.core.wants, edit emitter.bookmarks)
  emitter.core.state.mark_round(next, edit emitter.bookmarks)
  true
}
