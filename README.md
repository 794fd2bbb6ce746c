# emitter
A typed event emitter with priorities, one-shot listeners, scopes, topics and urgent events. Events wait in a queue, and each one finishes its round of the listeners before the next begins. So all listeners see events in one order, even when they emit events themselves.

You bring an event type and a listener type, and two functions: one that says whether a listener wants an event, and one that handles it. Add the package with `stet add DIR local/emitter`, where DIR is this folder.

```stet
import local/emitter { Emitter }

type Event = typed(Text) | saved
type Plugin = logger | autosave | first_save_tip

table wants(plugin: Plugin, event: Event) -> Bool {
  :logger         | _         => true
  :autosave       | :typed(_) => true
  :first_save_tip | :saved    => true
  _               | _         => false
}

fn main() {
  var editor = Emitter<Event, Plugin>.new(wants)
  editor.subscribe(:logger)
  editor.subscribe(:autosave, priority: 10)
  editor.subscribe(:first_save_tip, once: true)

  editor.emit(:typed("Hello"))
  editor.dispatch((edit plugin, event, edit context) => {
    match plugin {
      :logger => Console.print("{event}")
      :autosave => context.emit(:saved)
      :first_save_tip => Console.print("Your work is saved as you type.")
    }
  })
}
```

Autosave goes first, but the logger still hears about the typing before the save:

```text
typed("Hello")
saved
Your work is saved as you type.
```

demo/main.stet is a longer program, with a scope, a listener that keeps state, and an endless cascade. Build it with `stet build demo/main.stet -o tmp/demo`, and run tmp/demo.

## Topics
Most events in a game concern one or two things. Give the emitter a third type, which may be anything that can be a Map's key, and it offers an event only to the listeners that follow its topics, and to the general ones.

```stet
import local/emitter { Emitter }

type Topic = monster(Text) | hall | cellar
type Listener = monster(Text) | narrator

fn wants(_listener: Listener, _event: Text) -> Bool { true }

fn main() {
  var game = Emitter<Text, Listener, Topic>.new(wants)
  game.subscribe(:narrator, priority: 10)  // It has no list of topics, so it's offered every event.
  orc = game.subscribe(:monster("orc"), topics: [:monster("orc"), :hall])
  game.subscribe(:monster("rat"), topics: [:monster("rat"), :cellar])

  // The orc walks down to the cellar.
  game.leave(orc, :hall)
  game.follow(orc, :cellar)

  game.emit("A bell rings in the hall.", topics: [:hall])
  game.emit("An arrow hits the orc.", topics: [:monster("orc")])
  game.emit("The rat knocks over a barrel.", topics: [:monster("rat"), :cellar])
  game.dispatch((edit listener, event, edit _context) => {
    match listener {
      :narrator => Console.print(event)
      :monster(name) => Console.print("  The {name} notices.")
    }
  })
}
```

The rat follows both topics of the last event, and still has one turn:

```text
A bell rings in the hall.
An arrow hits the orc.
  The orc notices.
The rat knocks over a barrel.
  The orc notices.
  The rat notices.
```

- A subscription that's made without a list is *general*. One that's made with a list, even an empty one, is offered only the events on topics that it follows. So an event with no topics reaches only general listeners. Order and repeats in a list don't matter.
- An event has one round, in which general listeners and followers go together, by priority and then in subscription order. `wants` still decides at each turn, and is never asked about a listener that has none.
- A follower has a turn if it has followed at least one of the event's topics, without a break, from the emission until that turn. So following counts only for later events, leaving takes effect at once, and following again doesn't bring back what was lost.
- Changing topics keeps a subscription's listener, scope and place in the order. It stays subscribed after it leaves its last topic, and leaves all of them when it ends.
- A handler's third parameter is then a `Context<Event, Listener, Topic>`.

## Urgent events
Some events can't wait behind a backlog. Emit one with `urgent: true`, and it goes ahead of the ordinary events that are waiting.

```stet
import local/emitter { Emitter }

type Event = attack(Text) | orc_died
type Listener = orc | narrator

fn wants(_listener: Listener, _event: Event) -> Bool { true }

fn main() {
  var game = Emitter<Event, Listener>.new(wants)
  game.subscribe(:orc, once: true)
  game.subscribe(:narrator)

  game.emit(:attack("An arrow"))
  game.emit(:attack("A spear"))
  game.dispatch((edit listener, event, edit context) => {
    match (listener, event) {
      (:orc, _) => context.emit(:orc_died, urgent: true)
      (:narrator, :attack(weapon)) => Console.print("{weapon} flies at the orc.")
      (:narrator, :orc_died) => Console.print("The orc dies.")
    }
  })
}
```

The arrow finishes its round, and then the death goes ahead of the spear:

```text
An arrow flies at the orc.
The orc dies.
A spear flies at the orc.
```

- Urgent events keep their order of emission among themselves, and so do ordinary ones. Ordinary events wait for as long as urgent ones keep coming.
- An urgent event never interrupts a round, or listeners would disagree about the order. Once an event has had its first call, the rest of its round goes first, even after a pause or a failure. One that nobody has heard yet is passed, even if it was due next when a dispatch paused.
- In every other way it's an event like the rest. It may have topics, counts as queued and waits for a dispatch, and its calls count toward a limit.
- Who came too late goes by when each event was emitted. So a new listener or follower may hear an urgent event, and still miss those that it passed.

## The calls
| Call | What it does |
|-|-|
| `emit(event, topics: [], urgent: false)` | Queues an event, at the back unless it's urgent. Nobody hears it until a dispatch. |
| `subscribe(listener, priority: 0, once: false, topics: none)` | Adds a listener, and returns its `Subscription`. A higher priority goes first, and equal ones go in subscription order. |
| `unsubscribe(subscription)` | Ends a subscription at once, even midway through a round. Returns false if it had already ended. |
| `follow(subscription, topic)` | Follows a topic. Returns false and changes nothing if the subscription already does, is general or has ended. |
| `leave(subscription, topic)` | Leaves a topic at once, even midway through a round. Returns false if the subscription didn't follow it. |
| `is_following(subscription, topic)`, `follower_count(topic)` | Say whether a subscription follows a topic, and how many do. General ones follow none. |
| `open_scope()` | Returns a `Scope`, which groups subscriptions. |
| `subscribe_in(scope, listener, …)` | Subscribes in a scope, or fails with `ScopeEnded`. |
| `end_scope(scope)` | Ends a scope and all of its subscriptions at once. Returns false if it had already ended. |
| `is_subscribed(subscription)`, `is_open(scope)` | Say whether one hasn't ended. |

A handler can make those calls on its `Context`, where `context.subscription` is its own. These are only on the `Emitter`:

| Call | What it does |
|-|-|
| `dispatch(handle)` | Calls `handle` for each event and each listener that wants it, until the queue is empty. |
| `dispatch_at_most(limit, handle)` | Does the same, for at most `limit` calls. Returns `:finished`, or `:paused` if another is due. The next dispatch carries on from there. |
| `listener(subscription)` | Returns the listener, or none if the subscription has ended. |
| `subscription_count()`, `queued_count()` | Count the subscriptions, and the queued events. |

- A listener hears only the events that are emitted after it subscribes.
- A handler can edit its listener, which keeps the change. `wants` is asked when a listener's turn comes, so it sees that change.
- A one-shot subscription ends just before its listener is called. An event that it doesn't want doesn't use it up.
- A dispatch that pauses keeps every event behind its last call, wanted yet or not, and they count as queued. It drops those ahead of that call, and a begun event whose round has nothing more due. So an urgent event that you emit during a pause gives the same calls as if the last handler had emitted it. With no delivery due, a dispatch finishes instead, and empties the queue.
- If a handler fails, so does the dispatch. That delivery counts and what it did stays done, and the next dispatch starts with the one after it.
- An event or a listener may have a cleanup, as an open file does. An event is dropped when a dispatch moves past its round, and a listener when its subscription has ended and it isn't being called.
- An emitter is a plain value, so you can copy it as a snapshot if its events and listeners can be copied.
- A `Subscription` or a `Scope` can be compared with `==`, be the key of a Map or a Set, and be printed, as in `subscription 3 at priority 0` or `scope 1`. It belongs to the emitter that made it, and another emitter may mistake it for one of its own. So may a snapshot that was taken before it was made, so when you go back to a snapshot, discard the ones made since.
- A handler may dispatch another emitter, but mustn't `swap` the two Contexts. That panics if their subscriptions are unequal, and otherwise mixes up the two emitters.

## Costs
Each event goes past every general listener and the followers of its own topics, even those that came too late to hear it, so a round takes time in proportion to their number. A delivery limit counts only the calls of your handler, and not that search. Subscriptions are kept in maps, so adding, ending or calling one takes a lookup or a few, and no scan. In test/large.stet, a listener that declines costs about 1 ns and a delivery under 0.1 µs. A million one-shot listeners are subscribed and called in just over a second.

An event's followers are listed and sorted when it first reaches the front of the queue, which may be during `emit`. That takes a lookup for each of its topics, and a follower is listed once for each topic that they share. So a round takes time and memory for each of its topics that each follower shares, but a turn takes none for those that they don't, and order in a list doesn't matter. A follower that leaves after it's listed is still checked, at what would have been its turn. Following or leaving takes a few lookups, and ending a subscription takes a few for each of its topics. In test/large_topics.stet, subscribing 200,000 monsters and sending each its own event takes about a quarter of a second.

The memory for a topic, a subscription or a scope goes by what it has now. Each gives back its spare room when it falls below a quarter of its peak, which adds little to the average cost of leaving. Nothing is kept for a topic with no followers and no queued events. The tables that the whole emitter shares, such as the queue and the table of topics, keep their room for later.

Urgent events have their own lane, so emitting one doesn't go through the queue. In test/large.stet, emitting and delivering a million events, half of them urgent, takes about a tenth of a second.

A pause has to find a delivery that's due, so it may go past unwanted events, listing their followers, and past listeners that decline or have left. The dispatch that makes the delivery goes past them again, but later pauses don't: they look on from where the last one got to, however many urgent events pass meanwhile. If nothing is due from there on, a pause has gone through the rest of the queue, and then searches afresh from the front. In test/large_pauses.stet, 10,000 pauses behind 200,000 listeners or events add about 10 ms.

## What's proved
A *turn* is a listener's chance to hear an event. If it wants the event then, your handler is called, which is a *delivery*. The next section gives the limits of these proofs.

Of the order of deliveries:
- They go by event, then by priority, and then in subscription order. So none is repeated, and any two listeners see the events they share in the same order.
- Events go in the order that they were emitted, except that an urgent one may pass an ordinary one. So each kind keeps its own order.
- A queued urgent event goes before every queued ordinary event that nobody has heard yet.
- An event gives a turn to exactly the general listeners and the followers of its topics, as they are when it's emitted. A follower keeps that turn for just as long as it follows one of those topics without a break, and nothing else gives anyone a turn.
- The next delivery is always the first remaining turn whose listener wants its event. So a turn is skipped only if it isn't wanted when a dispatch reaches it.
- Only a listener that's still subscribed is called, and a subscription or a scope that has ended never comes back.
- A one-shot listener is called at most once.

Of the calls that emit, subscribe, change topics and end things, on both an `Emitter` and a `Context`:
- `emit` always queues its event, after any whose round has begun. The events that it passes keep their order, and the same listeners have turns at them.
- `subscribe` and `subscribe_in` add the listener that you gave, last among its priority, following just the topics that you gave. `subscribe_in` fails exactly when its scope isn't open, and then changes nothing.
- Unsubscribing ends just that subscription, and ending a scope ends exactly the subscriptions that were made in it. Both return whether there was anything to end.
- `follow` and `leave` change just that one topic of that subscription, and return whether they did. `follow` never costs a listener a turn. A general or ended subscription follows nothing.
- None of them changes any other subscription, scope or queued event. `is_subscribed`, `is_open`, `is_following`, `listener`, `subscription_count` and `queued_count` report that same state.
- None of them panics, unless a count of subscriptions, follows or scopes overflows.
- A topic that nobody follows is removed from the table of topics.
- By the package's own count, a topic, a subscription or a scope keeps room for at most four times what it has now, or for eight.

Of a dispatch:
- It calls your handler exactly once for each delivery, with that delivery's listener, event and subscription.
- All that the handler does is kept, even if it then fails. That delivery counts and the dispatch fails, so the next one loses and repeats nothing.
- It never makes more deliveries than its limit, pauses only at that limit with another one due, and finishes only when the queue is empty.
- A pause drops no event behind the last call, whether or not anyone wants it yet, and the events that it keeps have the same turns as before.
- Pausing at any limits and then resuming makes the same deliveries in the same order as never pausing, provided that you don't change the emitter during the pauses. It leaves the same emitter too, except that after a failure it still notes where the pauses got to.
- The package's checks of its own state never fail during a dispatch. A delivery can only panic if your code does, or if a count of subscriptions, follows or scopes overflows.

## Where the proofs stop
- The package is generic, and its proofs are checked for the types that this repository uses. Those about your handler are checked for the one in proved.stet. It follows any finite script, and may emit ordinary and urgent events, subscribe, unsubscribe, follow and leave topics, open and end scopes, edit its listener or fail, in any order. It doesn't swap its `Context` with another emitter's.
- Nothing is proved about time or bytes: not that a dispatch with no limit ends, that one with a limit is quick, or that the room which is counted as given back is freed.
- Pausing is compared only with a dispatch that ends, and only up to its first failure.
- Nothing ties a `Subscription` or a `Scope` to its emitter.

## What's only tested
- Whole runs that mix pauses, failures and calls between dispatches. Each step of those is proved, and tests/model.tests compares generated runs with a plain model.
- That an urgent event during a pause gives the same calls as one from the last handler, and that a pause does drop a begun event with nothing more due. tests/model.tests draws runs of both.
- That `wants` isn't asked about a listener with no turn, what `follower_count` returns, and that unequal subscriptions and scopes print differently.
- Events and listeners that can't be copied, and copying an emitter.
- That those with a cleanup are released exactly once, and on time. tests/cleanup.tests checks generated runs of ordinary events, and an example with urgent ones.
- That the package works from another project. test/importer.sh runs tests/ and the examples above in one, and checks that the package leaves it nothing to prove.
- That it copes with a million listeners or events, in test/large.stet, and with 200,000 topics or followers, in test/large_topics.stet. Those print the times under Costs, but don't check them.
- That leaving gives memory back, in test/memory.stet, which has to stay under 50 MB.
- That pauses don't keep going past a crowd, in test/large_pauses.stet, and that a turn takes no time for unshared topics, in test/shared_topics.stet. Each run is timed against one that should cost about the same.
