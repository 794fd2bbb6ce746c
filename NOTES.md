# Notes

## Open questions about the spec
None.

## Rules that must always hold
1. Any two listeners see the events they share in the same order, whichever topics brought them, with each round finished before the next begins. That's the order of emission, except as rule 11 says.
2. Within a round, a higher priority goes first, and equal priorities go in subscription order. General listeners and the followers of all the event's topics go together.
3. A general listener has a turn at an event exactly when it has been subscribed from the emission until that turn.
4. A listener with topics has a turn at an event exactly when it has followed at least one of that event's topics, without a break, from the emission until that turn.
5. A listener never has two turns at one event. It's called at its turn if it wants the event then, and `wants` is never asked about a listener with no turn.
6. A listener is never called after it's unsubscribed or its scope has ended, even midway through a round. However a subscription ends, it leaves all its topics.
7. A one-shot listener is called at most once.
8. A dispatch never makes more deliveries than its limit, and resuming gives the same sequence as never pausing, with topics too.
9. A round doesn't go past listeners that follow only other topics, except once for one that left after the event first reached the front of the queue. A pause may also go past one that left after the event reached the front or a pause first looked at it, but only as rule 15 allows. Following, leaving and unsubscribing don't go through other listeners or the queue, and emitting doesn't go through the queue.
10. A topic with no followers and no queued events takes no memory. The memory that's kept for a topic, a subscription or a scope is in proportion to what it has now. Only tables that the whole emitter shares may keep their room.
11. An urgent event is heard before the ordinary events that are waiting. An event is waiting until its round begins, with its first call of a listener.
12. Urgent events keep their order of emission among themselves, and so do ordinary ones.
13. A pause loses no event. An urgent event that's emitted during it gives the same calls as if the handler of the last call had emitted it, or, with no call, as if that dispatch hadn't run.
14. A turn takes no time for the topics that its follower and its event don't share, so the order of a list of topics doesn't matter to speed.
15. While a delivery that was due at one pause is still due, later pauses don't keep going past the listeners and events ahead of it that have left, ended, declined or gone unwanted. Each pause looks on from where the last one got to. Only when nothing is due from there on does it search afresh, and go past them again.

## Other rules
The owner has settled these:
- A new listener misses the events that are already queued, and a new follower misses those that are already queued on that topic.
- Subscribing in a scope that has ended fails.
- Using another emitter's subscription or scope, or swapping two handlers' Contexts, is the caller's mistake. It stays a limit that README.md documents.
- An urgent event never interrupts a round that has begun, even one that a pause or a failure stopped.
- A round may take time for each of its topics that each follower shares.
- A round may go past listeners that came too late for it, if they're general or follow one of its topics.
