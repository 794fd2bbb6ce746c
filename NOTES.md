# Notes

## Open questions about the spec
None.

## Rules that must always hold
1. **Order of events.** Each round finishes before the next begins, so any two listeners see the events they share in the same order, whichever topics brought them. That's the order of emission, except that an urgent event goes ahead of the ordinary ones that are waiting. An event waits until its round begins, with its first call of a listener, and nothing interrupts that round, even after a pause or a failure.
2. **Order in a round.** A higher priority goes first, and equal priorities go in subscription order. General listeners and the followers of all the event's topics go together.
3. **Turns.** A listener has a turn at an event exactly when, from the emission until that turn and without a break, it has been a general listener or has followed one of the event's topics. It never has two. It's called at its turn if it wants the event then, and `wants` is never asked about a listener with no turn.
4. **Endings.** A listener is never called after it's unsubscribed or its scope has ended, even midway through a round, and a one-shot listener is called at most once. However a subscription ends, it leaves all its topics.
5. **Pauses.** A dispatch never makes more deliveries than its limit. A pause loses no event, and resuming gives the same sequence as never pausing. An urgent event that's emitted during a pause gives the same calls as if the handler of the last call had emitted it, or, with no call, as if that dispatch hadn't run.
6. **Time.**
   - Following, leaving and unsubscribing don't go through other listeners or the queue, and emitting doesn't go through the queue.
   - A round doesn't go past listeners that follow only other topics, except once for one that left after the event first reached the front of the queue. A turn takes no time for the topics that its follower and its event don't share, so the order of a list of topics doesn't matter to speed.
   - A pause may also go past a follower that left after a pause looked at its event. If that event is at the front now, it may go past any that left after it first got there. But each pause looks on from where the last one got to. So while a delivery that was due at one pause is still due, later ones don't keep going past the listeners and events ahead of it that have left, ended, declined or gone unwanted. Only when nothing is due from there on does a pause search afresh, and go past them again. Even then, followers that have left or ended cost nothing at an event that's behind the front.
7. **Memory.** A topic with no followers and no queued events takes no memory. What's kept for a topic, a subscription or a scope is in proportion to what it has now. Only tables that the whole emitter shares may keep their room.
