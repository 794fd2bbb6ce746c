// What a dispatch does when it reaches its limit.

part of state

// Returns whether another delivery is due. If so, it keeps every event that nobody has heard, since
// an urgent one may yet make a listener want it. If not, it empties the queue.
pub fn State.pause(edit self, wants: fn(Listener, Event) -> Bool) -> Bool {
  if @continue_round(wants) is not none or @next_in_round(wants) is not none { return true }
  for position in 1..@queue.count() {
    queued = @queue.get(position) else panic("the position is in the queue")
    invited = queued.invitations(@followers)
    if queued.next_due(@subscribers, @followers, wants, invited, after: none) is not none {
      return true
    }
  }

  while not @queue.is_empty() {
    decreases @queue.count()

    @drop_first()
  }

  false
}
