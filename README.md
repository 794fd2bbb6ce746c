# emitter
A typed event emitter with priorities, one-shot listeners and scopes. Events wait in a queue, and each one finishes its round of the listeners before the next begins. So all listeners see events in one order, even when they emit events themselves.

You bring an event type and a listener type, and two functions: one that says whether a listener wants an event, and one that handles it. Add the package with `stet add DIR local/emitter`, where DIR is this folder.

```stet
import local/emitter { Emitter }

type Event = typed(Text) | saved
type Plugin = logger | autosave | first_save_tip

table wants(plugin: Plugin, event: Event) -> Bool {
  :logger         | _         => true
  :autosave       | :typed(_) => true
  :first_save_tip | :saved    => true
  _               | _         => false
}

fn main() {
  var editor = Emitter<Event, Plugin>.new(wants)
  editor.subscribe(:logger)
  editor.subscribe(:autosave, priority: 10)
  editor.subscribe(:first_save_tip, once: true)

  editor.emit(:typed("Hello"))
  editor.dispatch((edit plugin, event, edit context) => {
    match plugin {
      :logger => Console.print("{event}")
      :autosave => context.emit(:saved)
      :first_save_tip => Console.print("Your work is saved as you type.")
    }
  })
}
```

Autosave goes first, but the logger still hears about the typing before the save:

```text
typed("Hello")
saved
Your work is saved as you type.
```

demo/main.stet is a longer program, with a scope, a listener that keeps state, and an endless cascade. Build it with `stet build demo/main.stet -o tmp/demo`, and run tmp/demo.

## The calls
| Call | What it does |
|-|-|
| `emit(event)` | Queues an event. Nobody hears it until a dispatch. |
| `subscribe(listener, priority: 0, once: false)` | Adds a listener, and returns its `Subscription`. A higher priority goes first, and equal ones go in subscription order. |
| `unsubscribe(subscription)` | Ends a subscription at once, even midway through a round. Returns false if it had already ended. |
| `open_scope()` | Returns a `Scope`, which groups subscriptions. |
| `subscribe_in(scope, listener, …)` | Subscribes in a scope, or fails with `ScopeEnded`. |
| `end_scope(scope)` | Ends a scope and all of its subscriptions at once. Returns false if it had already ended. |
| `is_subscribed(subscription)`, `is_open(scope)` | Say whether one hasn't ended. |

A handler can make those calls on its `Context`, where `context.subscription` is its own. These are only on the `Emitter`:

| Call | What it does |
|-|-|
| `dispatch(handle)` | Calls `handle` for each event and each listener that wants it, until the queue is empty. |
| `dispatch_at_most(limit, handle)` | Does the same, for at most `limit` calls. Returns `:finished`, or `:paused` if another is due. The next dispatch carries on from there. |
| `listener(subscription)` | Returns the listener, or none if the subscription has ended. |
| `subscription_count()`, `queued_count()` | Count the subscriptions, and the queued events. |

- A listener hears only the events that are emitted after it subscribes.
- A handler can edit its listener, which keeps the change. `wants` is asked when a listener's turn comes, so it sees that change.
- A one-shot subscription ends just before its listener is called. An event that it doesn't want doesn't use it up.
- If a handler fails, so does the dispatch. That delivery counts and what it did stays done, and the next dispatch starts with the one after it.
- An emitter is a plain value, so you can copy it as a snapshot if its events and listeners can be copied.
- A `Subscription` or a `Scope` can be compared with `==`, and be the key of a Map or a Set. It belongs to the emitter that made it, and another emitter may mistake it for one of its own.

## Costs
Each event asks `wants` of every listener, so a round takes time in proportion to the number of listeners. Subscriptions are kept in a sorted map, so adding, ending or calling one takes a lookup or a few, and no scan. In test/large.stet, a listener that declines costs about 1 ns and a delivery under 0.1 µs. A million one-shot listeners are subscribed and called in just over a second.

## What's proved
These are proved of the emitter's bookkeeping (state.stet), over a record of every delivery that it starts:
- Deliveries go in the order that the events were emitted, then by priority, and then in subscription order. So none is repeated, and any two listeners see the events they share in the same order.
- An event gives a turn to exactly the listeners that are subscribed when it's emitted. The next delivery is always the first remaining turn whose listener wants its event, so none is skipped.
- Only a listener that's still subscribed is called, and a subscription or a scope that has ended never comes back.
- Unsubscribing ends just that subscription, and ending a scope ends exactly the subscriptions that were made in it.
- A one-shot listener is called at most once.

And of dispatch: it never makes more deliveries than its limit, pauses only at that limit, and finishes only when the queue is empty.

The proofs are checked for the types in proved.stet, with a handler that may emit, subscribe, unsubscribe, open and end scopes, edit its listener or fail, in any order.

## What's only tested
- Pausing and resuming gives the same sequence as never pausing.
- A dispatch can be resumed after a handler fails, with nothing lost or repeated.
- The public calls are wired to that bookkeeping correctly: they pass their arguments on, and a dispatch calls your handler once for each delivery that's picked.

These are tested on generated runs, and against a plain model in tests/model.tests. The package also checks a few facts about its own state as it runs, and would panic if one were false.
