# emitter
A typed event emitter with priorities, one-shot listeners and scopes. Events wait in a queue, and each one finishes its round of the listeners before the next begins. So all listeners see events in one order, even when they emit events themselves.

You bring an event type and a listener type, and two functions: one that says whether a listener wants an event, and one that handles it. Add the package with `stet add DIR local/emitter`, where DIR is this folder.

```stet
import local/emitter { Emitter }

type Event = typed(Text) | saved
type Plugin = logger | autosave | first_save_tip

table wants(plugin: Plugin, event: Event) -> Bool {
  :logger         | _         => true
  :autosave       | :typed(_) => true
  :first_save_tip | :saved    => true
  _               | _         => false
}

fn main() {
  var editor = Emitter<Event, Plugin>.new(wants)
  editor.subscribe(:logger)
  editor.subscribe(:autosave, priority: 10)
  editor.subscribe(:first_save_tip, once: true)

  editor.emit(:typed("Hello"))
  editor.dispatch((edit plugin, event, edit context) => {
    match plugin {
      :logger => Console.print("{event}")
      :autosave => context.emit(:saved)
      :first_save_tip => Console.print("Your work is saved as you type.")
    }
  })
}
```

Autosave goes first, but the logger still hears about the typing before the save:

```text
typed("Hello")
saved
Your work is saved as you type.
```

demo/main.stet is a longer program, with a scope, a listener that keeps state, and an endless cascade. Build it with `stet build demo/main.stet -o tmp/demo`, and run tmp/demo.

## The calls
| Call | What it does |
|-|-|
| `emit(event)` | Queues an event. Nobody hears it until a dispatch. |
| `subscribe(listener, priority: 0, once: false)` | Adds a listener, and returns its `Subscription`. A higher priority goes first, and equal ones go in subscription order. |
| `unsubscribe(subscription)` | Ends a subscription at once, even midway through a round. Returns false if it had already ended. |
| `open_scope()` | Returns a `Scope`, which groups subscriptions. |
| `subscribe_in(scope, listener, …)` | Subscribes in a scope, or fails with `ScopeEnded`. |
| `end_scope(scope)` | Ends a scope and all of its subscriptions at once. Returns false if it had already ended. |
| `is_subscribed(subscription)`, `is_open(scope)` | Say whether one hasn't ended. |

A handler can make those calls on its `Context`, where `context.subscription` is its own. These are only on the `Emitter`:

| Call | What it does |
|-|-|
| `dispatch(handle)` | Calls `handle` for each event and each listener that wants it, until the queue is empty. |
| `dispatch_at_most(limit, handle)` | Does the same, for at most `limit` calls. Returns `:finished`, or `:paused` if another is due. The next dispatch carries on from there. |
| `listener(subscription)` | Returns the listener, or none if the subscription has ended. |
| `subscription_count()`, `queued_count()` | Count the subscriptions, and the queued events. |

- A listener hears only the events that are emitted after it subscribes.
- A handler can edit its listener, which keeps the change. `wants` is asked when a listener's turn comes, so it sees that change.
- A one-shot subscription ends just before its listener is called. An event that it doesn't want doesn't use it up.
- If a handler fails, so does the dispatch. That delivery counts and what it did stays done, and the next dispatch starts with the one after it.
- An event or a listener may have a cleanup, as an open file does. An event is dropped when a dispatch moves past its round, and a listener when its subscription has ended and it isn't being called.
- An emitter is a plain value, so you can copy it as a snapshot if its events and listeners can be copied.
- A `Subscription` or a `Scope` can be compared with `==`, be the key of a Map or a Set, and be printed, as in `subscription 3 at priority 0` or `scope 1`. It belongs to the emitter that made it, and another emitter may mistake it for one of its own. So may a snapshot that was taken before it was made, so when you go back to a snapshot, discard the ones made since.
- A handler may dispatch another emitter, but mustn't `swap` the two Contexts. That panics if their subscriptions are unequal, and otherwise mixes up the two emitters.

## Costs
Each event goes past every listener, even those that subscribed too late to hear it, so a round takes time in proportion to the number of listeners. A delivery limit counts only the calls of your handler, and not that search. Subscriptions are kept in a sorted map, so adding, ending or calling one takes a lookup or a few, and no scan. In test/large.stet, a listener that declines costs about 1 ns and a delivery under 0.1 µs. A million one-shot listeners are subscribed and called in just over a second.

## What's proved
Of the order of deliveries:
- They go in the order that the events were emitted, then by priority, and then in subscription order. So none is repeated, and any two listeners see the events they share in the same order.
- An event gives a turn to exactly the listeners that are subscribed when it's emitted. The next delivery is always the first remaining turn whose listener wants its event, so none is skipped.
- Only a listener that's still subscribed is called, and a subscription or a scope that has ended never comes back.
- A one-shot listener is called at most once.

Of the calls that emit, subscribe and end things, on both an `Emitter` and a `Context`:
- `emit` always queues its event, at the back.
- `subscribe` and `subscribe_in` add the listener that you gave, last among its priority. `subscribe_in` fails exactly when its scope isn't open, and then changes nothing.
- Unsubscribing ends just that subscription, and ending a scope ends exactly the subscriptions that were made in it. Both return whether there was anything to end.
- None of them changes any other subscription, scope or queued event. `is_subscribed`, `is_open`, `listener` and the counts report that same state.
- None of them panics, unless a count of subscriptions or scopes overflows.

Of a dispatch:
- It calls your handler exactly once for each delivery, with that delivery's listener, event and subscription.
- All that the handler does is kept, even if it then fails. That delivery counts and the dispatch fails, so the next one loses and repeats nothing.
- It never makes more deliveries than its limit, pauses only at that limit with another one due, and finishes only when the queue is empty.
- Pausing at any limits and then resuming makes the same calls in the same order as never pausing, and leaves the same emitter.
- The package's checks of its own state never fail during a dispatch. A delivery can only panic if your code does, or if a count of subscriptions or scopes overflows.

## Where the proofs stop
- The package is generic, and its proofs are checked for the types that this repository uses. Those about your handler are checked for the one in proved.stet. It follows any finite script, and may emit, subscribe, unsubscribe, open and end scopes, edit its listener or fail, in any order. It doesn't swap its `Context` with another emitter's.
- Nothing says that a dispatch with no limit ends, or that memory lasts.
- Pausing is compared with a dispatch that ends, up to its first failure, and with no other calls made during the pauses. The proof is a chain of `same as` claims, which leads from each of the two to one plain loop of deliveries.
- Nothing ties a `Subscription` or a `Scope` to its emitter.

## What's only tested
- Whole runs that mix pauses, failures and calls between dispatches. Each step of those is proved, and tests/model.tests compares generated runs with a plain model.
- Events and listeners that can't be copied, and copying an emitter.
- That those with a cleanup are released exactly once, and on time. tests/cleanup.tests checks generated runs.
- That the package works from another project. test/importer.sh runs tests/ and the example above in one, and checks that the package leaves it nothing to prove.
- That it copes with a million listeners or events, in test/large.stet. That prints the times under Costs, but doesn't check them.
