# Notes

## Open questions about the spec
- **Does a new listener hear the events that are already queued?** The spec doesn't say. Here it doesn't: it hears only what's emitted after it subscribes. So who hears an event never depends on how long the queue was, or on where a dispatch paused.
- **What happens when a listener is subscribed in a scope that has ended?** The spec doesn't say. Here the call fails, since the listener would otherwise either outlive its scope or be dropped silently.
- **Should an emitter refuse a `Subscription` or a `Scope` that it didn't make?** Here it can't tell, so `b.unsubscribe(from_a)` may end one of b's own and return true. The same happens after going back to a snapshot, with one that was made since. To tell, `Emitter.new` would need an id from its caller or from `Random`, and so would each copy.
- **Should swapping two emitters' Contexts be ruled out?** Here a handler that does so in a nested dispatch panics if the two subscriptions are unequal, and otherwise the emitters silently trade their other listeners and events. A borrow in `Context` would make that a compile error, but would also refuse harmless helpers, such as one that edits two Contexts.
- **Is it all right that a round goes past every listener?** Here it passes even those that subscribed too late to hear it. So 100,000 queued events that each subscribe a listener take about 8 s to dispatch. Keeping newcomers in a second map would avoid that, at the cost of more state and slower subscribing.

## Rules that must always hold
1. Any two listeners see the events they share in the same order: the order of emission, with each round finished before the next begins.
2. Within a round, a higher priority goes first, and equal priorities go in subscription order.
3. A listener gets each event that it wants exactly once, as long as it was subscribed from the emission until its turn, and gets no others.
4. A listener is never called after it's unsubscribed or its scope has ended, even midway through a round.
5. A one-shot listener is called at most once.
6. A dispatch never makes more deliveries than its limit, and resuming gives the same sequence as never pausing.
