# emitter
This package is a typed event emitter, for a game that connects its rules or an editor that notifies its plug-ins. Events wait in a queue, and each one finishes its *round* of the listeners before the next begins. So all listeners see events in one order, even when they emit events themselves.

## Getting started
Add the package with `stet add DIR local/emitter`, where DIR is this folder. You bring an event type, a listener type and two functions. One says whether a listener wants an event, and the other is a *handler*, which a dispatch calls with each event and each listener that wants it.

```stet
import local/emitter { Emitter }

type Event = typed(Text) | saved
type Plugin = logger | autosave | first_save_tip

table wants(plugin: Plugin, event: Event) -> Bool {
  :logger         | _         => true
  :autosave       | :typed(_) => true
  :first_save_tip | :saved    => true
  _               | _         => false
}

fn main() {
  var editor = Emitter<Event, Plugin>.new(wants)
  editor.subscribe(:logger)
  editor.subscribe(:autosave, priority: 10)
  editor.subscribe(:first_save_tip, once: true)

  editor.emit(:typed("Hello"))
  editor.dispatch((edit plugin, event, edit context) => {
    match plugin {
      :logger => Console.print("{event}")
      :autosave => context.emit(:saved)
      :first_save_tip => Console.print("Your work is saved as you type.")
    }
  })
}
```

Autosave goes first, but the logger still hears about the typing before the save:

```text
typed("Hello")
saved
Your work is saved as you type.
```

A handler can edit its listener, which keeps the change, and can emit, subscribe or unsubscribe through its `Context`. If it fails, so does the dispatch. What it did stays done, and the next dispatch starts with the call after that one.

demo/main.stet is a longer program, with a scope and a listener that keeps state. Run it with `stet run demo/main.stet`.

## A limit for each frame
Listeners can set each other off forever, so a game gives each frame's dispatch a limit on its calls. The dispatch pauses there, even midway through a round, and the next one carries on.

```stet
import local/emitter { Emitter }

fn wants(_listener: Text, _event: Int) -> Bool { true }

fn main() {
  var game = Emitter<Int, Text>.new(wants)
  game.subscribe("cave")
  game.subscribe("hero")
  game.emit(1)
  for frame in 1..=2 {
    outcome = game.dispatch_at_most(3, (edit listener, echo, edit context) => {
      Console.print("The {listener} hears echo {echo}.")
      if listener == "cave" { context.emit(echo + 1) }
    })

    if outcome is :paused { Console.print("Frame {frame} ends with more to do.") }
  }
}
```

```text
The cave hears echo 1.
The hero hears echo 1.
The cave hears echo 2.
Frame 1 ends with more to do.
The hero hears echo 2.
The cave hears echo 3.
The hero hears echo 3.
Frame 2 ends with more to do.
```

A pause keeps every event behind its last call, even one that nobody wants yet, and drops the event of that call if its round is over. If no more calls are due, the dispatch returns `:finished` instead, and empties the queue.

## Topics
Most events in a game concern only one or two things. Give the emitter a third type for topics, which may be anything that can be a Map's key. An event is then offered only to the listeners that follow one of its topics, and to the *general* ones, which subscribed with no list of topics.

```stet
import local/emitter { Emitter }

type Topic = monster(Text) | hall | cellar
type Listener = monster(Text) | narrator

fn wants(_listener: Listener, _event: Text) -> Bool { true }

fn main() {
  var game = Emitter<Text, Listener, Topic>.new(wants)
  game.subscribe(:narrator, priority: 10)  // It has no list of topics, so it's offered every event.
  orc = game.subscribe(:monster("orc"), topics: [:monster("orc"), :hall])
  game.subscribe(:monster("rat"), topics: [:monster("rat"), :cellar])

  // The orc walks down to the cellar.
  game.leave(orc, :hall)
  game.follow(orc, :cellar)

  game.emit("A bell rings in the hall.", topics: [:hall])
  game.emit("An arrow hits the orc.", topics: [:monster("orc")])
  game.emit("The rat knocks over a barrel.", topics: [:monster("rat"), :cellar])
  game.dispatch((edit listener, event, edit _context) => {
    match listener {
      :narrator => Console.print(event)
      :monster(name) => Console.print("  The {name} notices.")
    }
  })
}
```

The rat follows both topics of the last event, and still hears it once:

```text
A bell rings in the hall.
An arrow hits the orc.
  The orc notices.
The rat knocks over a barrel.
  The orc notices.
  The rat notices.
```

A follower is offered an event if it has followed one of that event's topics, without a break, from the emission until its turn. A listener with an empty list of topics, or one that has left them all, stays subscribed and hears nothing until it follows one. Order and repeats in a list don't matter. With topics, a handler's context is a `Context<Event, Listener, Topic>`.

## Urgent events
`game.emit(:orc_died, urgent: true)` puts an event ahead of the ordinary ones that nobody has heard yet, so those wait for as long as urgent ones keep coming. Each kind keeps its own order. An urgent event never interrupts a round that has begun, even after a pause or a failure. In every other way it's like the rest, and waits for a dispatch.

## The calls
| Call | What it does |
|-|-|
| `emit(event, topics: [], urgent: false)` | Queues an event. Nobody hears it until a dispatch. |
| `subscribe(listener, priority: 0, once: false, topics: none)` | Adds a listener, and returns its `Subscription`. A higher priority goes first, and equal ones go in subscription order, with or without topics. |
| `unsubscribe(subscription)` | Ends a subscription at once, even midway through a round. |
| `follow(subscription, topic)`, `leave(subscription, topic)` | Change a subscription's topics at once. A general or ended one can't follow any. |
| `open_scope()` | Returns a `Scope`, which groups subscriptions. |
| `subscribe_in(scope, listener, …)` | Subscribes in a scope, or fails with `ScopeEnded` if the scope has ended. |
| `end_scope(scope)` | Ends a scope and all of its subscriptions at once. |
| `is_subscribed(subscription)`, `is_open(scope)`, `is_following(subscription, topic)`, `follower_count(topic)` | Say how things stand. |

`unsubscribe`, `follow`, `leave` and `end_scope` return whether they changed anything. A handler can make all those calls on its `Context`, where `context.subscription` is its own. These are only on the `Emitter`:

| Call | What it does |
|-|-|
| `dispatch(handle)` | Calls the handler until the queue is empty. |
| `dispatch_at_most(limit, handle)` | Makes at most `limit` calls, and returns `:finished` or `:paused`. |
| `listener(subscription)` | Returns the listener, or none if the subscription has ended. |
| `subscription_count()`, `queued_count()` | Count the subscriptions, and the queued events. |

- A listener hears only the events that are emitted after it subscribes, urgent or not.
- `wants` is asked when a listener's turn comes, so it sees any edit that a handler has made.
- With `once`, a subscription ends just before its listener is called. An event that it doesn't want doesn't use it up.
- An event or a listener may have a cleanup, as an open file does. An event is released when a dispatch moves past its round, and a listener when its subscription has ended and it isn't being called.
- You can copy an emitter as a snapshot, if its events and listeners can be copied.
- You can compare or print a `Subscription` or a `Scope`, or use one as a key. Use it only with the emitter that made it, since another may mistake it for one of its own. So may an earlier snapshot, so when you go back to one, discard those made since.
- A handler may dispatch another emitter, but mustn't `swap` the two Contexts. That either panics or mixes up the emitters.

## Costs
- **Most calls are quick at any size.** Subscribing, following, leaving, unsubscribing and emitting take a few lookups for each topic involved, and ending a scope does that for each member. A call of your handler costs about 0.1 µs, and a million one-shot listeners are subscribed and called in about a second.
- **A round takes time for each general listener and each follower of its topics,** even those that don't want the event, came too late for it or left after it reached the front of the queue. A follower counts once for each topic that it shares with the event, in both time and memory. Other topics and their followers cost nothing, so use topics when you have many listeners.
- **An event's followers are gathered and sorted when it first reaches the front of the queue.** That may be during `emit`.
- **A limit counts calls, and not time.** A dispatch may go past any number of listeners and events to find its next call, or to learn at its limit whether one is due. Repeated pauses stay quick, since each looks on from where the last one got to. Only when nothing is due from there on does one look through the whole queue again. It then gathers the followers of each event behind the front afresh, so it spends no time on those that have gone.
- **A topic, a subscription or a scope takes memory for what it has now,** and gives back its spare room below a quarter of its peak. A topic with no followers and no queued events takes none, but a scope takes some until you end it. Tables that the whole emitter shares, such as the queue, keep their room for later.

## What's proved
- Calls go by event, then by priority, and then in subscription order. So none is repeated, and any two listeners see the events they share in the same order.
- Events go in the order that they were emitted, except that an urgent one goes before the ordinary ones that nobody has heard yet.
- An event is offered to exactly the listeners described above, and the next call always goes to the first of them that wants it.
- Only a listener that's still subscribed is called, a one-shot listener is called at most once, and a subscription or a scope that has ended never comes back.
- The calls that emit, subscribe, change topics and end things do what the table says, and change nothing else. The calls that read an emitter report that same state, apart from `follower_count`, which is only tested.
- Your handler gets the right listener, event and subscription. All that it does is kept, even if it then fails, and the next dispatch loses and repeats nothing.
- A dispatch never goes over its limit, pauses only there with another call due, and finishes only when the queue is empty. A pause drops no event behind the last call.
- Pausing and resuming makes the same calls in the same order as never pausing, if you don't change the emitter in between. That's proved for a dispatch that ends, up to its first failure.
- Those calls and a dispatch never panic unless your code does, or a count of subscriptions, follows or scopes overflows.
- A topic that nobody follows is removed from the table of topics. By the package's own count, a topic, a subscription or a scope keeps room for at most four times what it has now, or for eight.

The proofs are checked for the types that this repository uses. Those about your handler are checked for the one in proved.stet, which can make any changes that a `Context` allows, edit its listener or fail, but doesn't swap Contexts. Nothing is proved about time or bytes, or that a dispatch with no limit ends.

## What's only tested
- Whole runs that mix pauses, failures and calls between dispatches are compared with a plain model, in tests/model.tests. It also checks that an urgent event during a pause gives the same calls as one from the last handler, and that a pause drops an event whose round is over.
- Other tests in tests/ check that `wants` is asked only about listeners that are offered the event, and that cleanups run once and on time. They also cover snapshots, values that can't be copied, and printing.
- The scripts in test/ run a million listeners or events, and 200,000 topics. They check that memory is given back, and that repeated pauses, pauses behind a crowd that has gone, and unshared topics stay cheap. The times above are measured, but not checked.
- test/importer.sh runs the tests and the examples above from another project, and checks that the package leaves it nothing to prove.
