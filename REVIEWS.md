# Reviews

## 2027-01-06, at 1638ca7 (after urgent events)
I found one bug, of speed, and no delivery that README.md rules out.

### What I tried
All of it ran in a built program that imports the package.
- 30,000 random runs, with 1.3 million deliveries, against a model written for this review. They mixed urgent events, topics, scopes, one-shots, tied and extreme priorities, listeners that change what they want, failures, limits from 0 up, calls during pauses, and going back to a snapshot. All agreed. The model drops unwanted events at a pause, as README.md says.
- Events, listeners and topics that are `none` or `()`, a Subscription as a topic, and Text topics that are empty, look alike, hold a NUL or take 100 KB. All were right.
- Case 8 with a topic on every event (0.3 s), 500,000 one-shot followers with patterned priorities and topics (about 1 s), and 3 million scopes opened, used and ended (memory stayed flat).
- The gaps that README.md and NOTES.md name, with the results below. I didn't retry foreign handles or swapped Contexts, which the owner has settled.

### Bug: every pause goes past the followers who have left, which can take minutes
**Input.** Use an `Emitter<Int, Int, Int>` whose `wants` is `listener == event`. The hall is topic -1.
1. For each i in `0..200_000`, `subscribe(i, topics: [-1, i])`.
2. `emit(199_999, topics: [-1])`.
3. All but the last listener leave the hall.
4. For each i in `0..10_000`, as in a game's frames, `emit(i, topics: [i], urgent: true)` and then `dispatch_at_most(1, …)`, with a handler that does nothing.
5. Dispatch the rest.

**Right answer.** The 10,001 deliveries should take well under a second. Rule 9 in NOTES.md says that a round goes past a listener that has left only once, and the ticket for topics said that a round "mustn't go past listeners that follow only other topics". The same run takes 0.2 s without the pauses, or with step 3 before step 2.

**What it did.** It took 155 s, or 15 ms for each pause. The time grows as leavers × pauses: 3 s for 10,000 of each, and 13 s for 20,000. README.md's Costs mentions this search, but rule 9 makes no exception for it, and the owner hasn't settled one.

### For the owner to decide
1. **Should a pause be able to lose an event?** A sleeping guard wants everything but "noise", and wants that too once it has heard "wake". Emit "noise", "tick" and urgent "wake", and dispatch: it hears wake, noise, tick. Put `dispatch_at_most(0, …)` just before the urgent emit: that calls nobody and returns `:paused`, and the guard then hears only wake, tick. The pause looked ahead and dropped the noise. README.md says so under Urgent events, but SPEC.md and rule 8 say that resuming gives the same sequence as never pausing. The proof leaves out calls made during a pause.
2. **Should a pause ask the same listeners again?** Leave out step 3 of the bug, so that the crowd stays and declines the hall's event. Then 1,000 pauses take 24 s. Costs mentions this, and no rule forbids it.
3. **Should leaving a topic give its memory back?** Give each of 2,000 rooms one resident follower, and walk a crowd of 10,000 through them, by `leave` and `follow`, with no events. Those 12,000 subscriptions, following one topic each, take 1.5 GB, and 0.75 MB more for each further room. With no residents the run takes at most 13 MB. Likewise, 2,000 subscriptions that in turn follow 10,000 topics and leave them all take 1 GB, with no topic followed at the end. Rule 10 says that such topics take no memory, and Costs admits only that "the table of topics" keeps its room.

Already settled, but now measured: 100,000 queued events on one topic, each of which subscribes a new follower of that topic, take 8 s.
