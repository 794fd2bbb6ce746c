# Reviews

## 2027-01-06, at 1638ca7 (after urgent events)
I found one bug, of speed, and no delivery that README.md rules out.

### What I tried
All of it ran in a built program that imports the package.
- 30,000 random runs, with 1.3 million deliveries, against a model written for this review. They mixed urgent events, topics, scopes, one-shots, tied and extreme priorities, listeners that change what they want, failures, limits from 0 up, calls during pauses, and going back to a snapshot. All agreed. The model drops unwanted events at a pause, as README.md says.
- Events, listeners and topics that are `none` or `()`, a Subscription as a topic, and Text topics that are empty, look alike, hold a NUL or take 100 KB. All were right.
- Case 8 with a topic on every event (0.3 s), 500,000 one-shot followers with patterned priorities and topics (about 1 s), and 3 million scopes opened, used and ended (memory stayed flat).
- The gaps that README.md and NOTES.md name, with the results below. I didn't retry foreign handles or swapped Contexts, which the owner has settled.

### Bug: every pause goes past the followers who have left, which can take minutes
**Input.** Use an `Emitter<Int, Int, Int>` whose `wants` is `listener == event`. The hall is topic -1.
1. For each i in `0..200_000`, `subscribe(i, topics: [-1, i])`.
2. `emit(199_999, topics: [-1])`.
3. All but the last listener leave the hall.
4. For each i in `0..10_000`, as in a game's frames, `emit(i, topics: [i], urgent: true)` and then `dispatch_at_most(1, …)`, with a handler that does nothing.
5. Dispatch the rest.

**Right answer.** The 10,001 deliveries should take well under a second. Rule 9 in NOTES.md says that a round goes past a listener that has left only once, and the ticket for topics said that a round "mustn't go past listeners that follow only other topics". The same run takes 0.2 s without the pauses, or with step 3 before step 2.

**What it did.** It took 155 s, or 15 ms for each pause. The time grows as leavers × pauses: 3 s for 10,000 of each, and 13 s for 20,000. README.md's Costs mentions this search, but rule 9 makes no exception for it, and the owner hasn't settled one.

### For the owner to decide
1. **Should a pause be able to lose an event?** A sleeping guard wants everything but "noise", and wants that too once it has heard "wake". Emit "noise", "tick" and urgent "wake", and dispatch: it hears wake, noise, tick. Put `dispatch_at_most(0, …)` just before the urgent emit: that calls nobody and returns `:paused`, and the guard then hears only wake, tick. The pause looked ahead and dropped the noise. README.md says so under Urgent events, but SPEC.md and rule 8 say that resuming gives the same sequence as never pausing. The proof leaves out calls made during a pause.
2. **Should a pause ask the same listeners again?** Leave out step 3 of the bug, so that the crowd stays and declines the hall's event. Then 1,000 pauses take 24 s. Costs mentions this, and no rule forbids it.
3. **Should leaving a topic give its memory back?** Give each of 2,000 rooms one resident follower, and walk a crowd of 10,000 through them, by `leave` and `follow`, with no events. Those 12,000 subscriptions, following one topic each, take 1.5 GB, and 0.75 MB more for each further room. With no residents the run takes at most 13 MB. Likewise, 2,000 subscriptions that in turn follow 10,000 topics and leave them all take 1 GB, with no topic followed at the end. Rule 10 says that such topics take no memory, and Costs admits only that "the table of topics" keeps its room.

Already settled, but now measured: 100,000 queued events on one topic, each of which subscribes a new follower of that topic, take 8 s.

## 2027-01-07, at 7c661c7 (a second look at the same code)
I found one more bug, of speed, and no wrong delivery. The bug and the questions above are still open, and I didn't repeat their runs.

### What I tried
All of it ran in programs that import the package. Only the first line found anything.
- Events and followers that both have many topics, and share one of them or all.
- A million subscriptions, general or on one topic, cut down to four and then sent a million events. Two million that came and went in a scope of steady size. A follower that left all but one of a million topics. None slowed what came after.
- 250,000 topics each of tuples, records, recursive variants, long Texts and Lists that differ only in the middle, and Ints and i128s that differ only in their high bits (0.7 s at most). A borrowed Str and a Scope as a topic.
- An 8 MB listener and event through 200,000 pauses, with no slowdown, and 64 KB arrays as both.
- Cleanups, in 400,000 random steps that ended with 69,000 subscriptions. They mixed urgent events, pauses, refused `subscribe_in` calls and handlers that replace their listener. Each value was released once and on time. A handler's panic inside `tasks.isolated` also released each just once.
- Twenty tasks that emit and dispatch on one shared emitter. Handlers that wait, are canceled midway through a round and fail, with an urgent event queued. Emitters nested 1,000 deep, and a copy of those.
- A JavaScript build, which printed the same as a native one with priorities and topics around 2^53 and 2^63, and coped with a million events. A release of the README's topics example under `must only panic explicitly`.
- A handler that uses its own Emitter, and a Str topic that doesn't live long enough. The compiler refuses both.

### Bug: a delivery scans the event's topics, so their order can turn a second into minutes
**Input.** Use an `Emitter<Int, Int, Int>` whose `wants` is always true. Each player watches the world, which is topic -1, and k cells of its own. Each event concerns the world, and k cells that nobody watches. Let k be 2,000.
1. For each i in `0..2_000`, `subscribe(i, topics: [-1] + List.filled_by(k, j => (i + 1) * k + j))`.
2. For each i in `0..2_000`, `emit(i, topics: List.filled_by(k, j => j) + [-1])`.
3. Dispatch, with a handler that only counts.

**Right answer.** The 4 million deliveries should take about a second. They take 0.85 s if step 2 lists -1 first, with nothing else changed. README.md says that order in a list doesn't matter. Its Costs says that a round takes time in proportion to the number of its listeners, and that calling one "takes a lookup or a few, and no scan".

**What it did.** It made all 4 million calls, but took 106 s. There were no pauses or urgent events, and nobody left or came late. The time grows as deliveries × k. For 1,000 players and 1,000 events, it's 0.2 s with k = 10, 1.3 s with 100 and 14 s with 1,000, but under 0.2 s for each of those with -1 first. Listeners that decline cost as much. test/large_topics.stet has many topics on an event or on a follower, but never on both.

### For the owner to decide
1. **Should a round cost more when a follower shares many of the event's topics?** Let 1,000 listeners follow the same 100 topics, and emit 1,000 events on all of those. The million deliveries take 4.2 s, against 0.17 s with one topic, though each listener has just one turn. Costs speaks only of the number of followers, and no rule forbids it.

Already settled, but urgent events give another way to meet it: queue 100,000 of them, then subscribe 100,000 general listeners, and dispatch. Going past those who came too late takes 24 s.
