// Examples of the public interface. test/importer.sh also runs this folder's tests from another
// project, since some code that compiles inside the package doesn't for its users.

import emitter { Context, Emitter, Scope, ScopeEnded, Subscription }
import sim
import tasks
import ./helpers { heard, heard_at_most, heard_at_most_with, heard_with }

// In these tests an event is a number, and a listener is a name with the events that it wants.
data Named { name: Text, only: Int? = none }

Named is Shown {
  fn text(self) -> Text { @name }
}

type Bus = Emitter<Int, Named>

fn wants(listener: Named, event: Int) -> Bool { listener.only is none or listener.only == event }

fn named(name: Str) -> Named { Named { name } }

test "a higher priority goes first, and equal ones go in subscription order" {
  var bus = Bus.new(wants)
  bus.subscribe(named("c"))
  bus.subscribe(named("f"), priority: Int.min_value())
  bus.subscribe(named("b"), priority: 5)
  bus.subscribe(named("e"), priority: -1)
  bus.subscribe(named("d"))
  bus.subscribe(named("a"), priority: Int.max_value())
  bus.emit(1)
  expect heard(edit bus) == "a1 b1 c1 d1 e1 f1"
  expect heard(edit bus) == ""
}

test "a nested emission waits for the round, and for the events that were queued before it" {
  var bus = Bus.new(wants)
  bus.subscribe(named("a"))
  bus.subscribe(named("b"))
  bus.emit(1)
  bus.emit(2)
  log = heard_with(edit bus, (edit listener, event, edit context) => {
    if listener.name == "a" and event == 1 { context.emit(3) }
  })

  expect log == "a1 b1 a2 b2 a3 b3"
}

test "a listener gets only the events that it wants, and one that nobody wants is dropped" {
  var bus = Bus.new(wants)
  bus.subscribe(Named { name: "a", only: 3 })
  bus.subscribe(Named { name: "b", only: 1 })
  for event in 1..=4 { bus.emit(event) }
  expect bus.queued_count() == 4
  expect heard(edit bus) == "b1 a3"
  expect bus.queued_count() == 0
}

test "a listener misses the events that were emitted before it subscribed" {
  var bus = Bus.new(wants)
  bus.emit(1)
  bus.subscribe(named("a"))
  bus.emit(2)
  expect heard(edit bus) == "a2"
}

test "a handler's edit to its listener is kept, and can change what the listener wants" {
  var bus = Bus.new(wants)
  stepper = bus.subscribe(Named { name: "a", only: 1 })
  for event in 1..=4 { bus.emit(event) }
  bus.dispatch((edit listener, event, edit context) => {
    expect context.subscription == stepper
    listener = Named { name: "{listener.name}{event}", only: event + 2 }
  })

  expect bus.listener(stepper) == Named { name: "a13", only: 5 }
}

test "an unsubscribed listener misses even the events that were already queued" {
  var bus = Bus.new(wants)
  a = bus.subscribe(named("a"))
  bus.emit(1)
  expect bus.is_subscribed(a) and bus.unsubscribe(a)
  expect not bus.is_subscribed(a) and bus.listener(a) is none and bus.subscription_count() == 0
  expect heard(edit bus) == ""
}

test "an ended subscription isn't mistaken for a later one" {
  var bus = Bus.new(wants)
  first = bus.subscribe(named("a"))
  bus.unsubscribe(first)
  second = bus.subscribe(named("a"))
  expect not bus.unsubscribe(first)
  expect bus.is_subscribed(second)
}

test "unsubscribing midway through a round takes effect at once, and skips nobody else" {
  var bus = Bus.new(wants)
  subscriptions = ["a", "b", "c", "d"].map(name => bus.subscribe(named(name)))
  bus.emit(1)
  bus.emit(2)
  target = each(0..3)
  log = heard_with(edit bus, (edit listener, event, edit context) => {
    if listener.name == "b" and event == 1 {
      expect context.is_subscribed(subscriptions[target])
      expect context.unsubscribe(subscriptions[target])
      expect not context.is_subscribed(subscriptions[target])
    }
  })

  expect log == ["a1 b1 c1 d1 b2 c2 d2", "a1 b1 c1 d1 a2 c2 d2", "a1 b1 d1 a2 b2 d2"][target]
}

test "a listener that a handler subscribes hears only what's emitted after that" {
  var bus = Bus.new(wants)
  bus.subscribe(named("a"))
  bus.emit(1)
  bus.emit(2)
  log = heard_with(edit bus, (edit _listener, event, edit context) => {
    if event == 1 {
      context.emit(3)
      context.subscribe(named("late"), priority: -1)
      context.subscribe(named("early"), priority: 1)
      context.emit(4)
    }
  })

  expect log == "a1 a2 a3 early4 a4 late4"
}

test "a one-shot listener is called once, even if it emits the event again" {
  var bus = Bus.new(wants)
  bus.subscribe(named("a"), once: true)
  bus.subscribe(named("b"))
  bus.emit(1)
  log = heard_with(edit bus, (edit listener, event, edit context) => {
    if listener.name == "a" {
      expect not context.is_subscribed(context.subscription)
      context.emit(event)
    }
  })

  expect log == "a1 b1 b1"
  expect bus.subscription_count() == 1
}

test "a one-shot listener isn't used up by an event that it doesn't want" {
  var bus = Bus.new(wants)
  bus.subscribe(Named { name: "a", only: 2 }, once: true)
  for event in [1, 2, 2] { bus.emit(event) }
  expect heard(edit bus) == "a2"
}

test "a one-shot listener that subscribes again doesn't get the same event twice" {
  var bus = Bus.new(wants)
  bus.subscribe(named("a"), once: true)
  bus.emit(1)
  log = heard_with(edit bus, (edit listener, event, edit context) => {
    context.subscribe(named(listener.name), once: true)
    if event < 3 { context.emit(event + 1) }
  })

  expect log == "a1 a2 a3"
}

test "ending a scope ends its own subscriptions and no others" {
  var bus = Bus.new(wants)
  level = bus.open_scope()
  menu = bus.open_scope()
  bus.subscribe(named("a"))
  bus.subscribe_in(level, named("b"))
  bus.subscribe_in(menu, named("c"), priority: 1)
  bus.subscribe_in(level, named("d"), once: true)
  bus.emit(1)
  expect bus.end_scope(level) and not bus.end_scope(level)
  expect not bus.is_open(level) and bus.is_open(menu)
  expect heard(edit bus) == "c1 a1"
}

test "a handler can end its own scope midway through a round, and open another" {
  var bus = Bus.new(wants)
  level = bus.open_scope()
  bus.subscribe_in(level, named("a"))
  bus.subscribe_in(level, named("b"))
  bus.subscribe(named("c"))
  bus.emit(1)
  log = heard_with(edit bus, (edit listener, _, edit context) => {
    if listener.name == "a" {
      expect context.is_open(level)
      expect context.end_scope(level) and not context.is_open(level)
      expect context.subscribe_in(level, named("x")) fails ScopeEnded {}
      _ = context.subscribe_in(context.open_scope(), named("d")) catch _ { panic("it's open") }
      context.emit(2)
    }
  })

  expect log == "a1 c1 c2 d2"
}

test "a scope that has ended takes no more subscriptions, even once another has opened" {
  var bus = Bus.new(wants)
  ended = bus.open_scope()
  bus.end_scope(ended)
  _ = bus.open_scope()
  expect bus.subscribe_in(ended, named("a")) fails ScopeEnded {}
  expect bus.subscription_count() == 0
}

test "subscriptions and scopes can be compared, and used as keys" {
  var bus = Bus.new(wants)
  (level, menu) = (bus.open_scope(), bus.open_scope())
  (first, second) = (bus.subscribe_in(level, named("a")), bus.subscribe_in(menu, named("a")))
  expect level != menu and first != second

  members = Map<Scope, Subscription>.of_pairs([(level, first), (menu, second)])
  expect members.get(level) == first and members.get(menu) == second
  expect Set.of([first, second, first]).size == 2
}

type Notice = joined(Subscription) | opened(Scope)

test "an event that holds a subscription or a scope can be printed" {
  var bus = Bus.new(wants)
  notices = [Notice.joined(bus.subscribe(named("a"), priority: 5)), :opened(bus.open_scope())]
  expect "{notices}" == "[joined(subscription 0 at priority 5), opened(scope 0)]"
}

test "subscriptions and scopes print alike only if they're equal, even from two emitters" (
  priorities: List<Int>,
) {
  var notices = List<Notice>()
  for first in [0, Int.min_value(), Int.max_value()] {
    var bus = Bus.new(wants)
    for priority in [first] + priorities {
      notices.push(:joined(bus.subscribe(named("a"), priority)))
      notices.push(:opened(bus.open_scope()))
    }
  }

  expect Set.of(notices.map(notice => "{notice}")).size == Set.of(notices).size
}

// A cascade that never ends, since "a" emits the next number.
fn cascade(edit listener: Named, event: Int, edit context: Context<Int, Named>) {
  if listener.name == "a" { context.emit(event + 1) }
}

test "a limit pauses an endless cascade, even midway through a round" {
  var bus = Bus.new(wants)
  bus.subscribe(named("a"))
  bus.subscribe(named("b"))
  bus.emit(1)
  expect heard_at_most_with(edit bus, 0, cascade) == "(paused)"
  expect heard_at_most_with(edit bus, 3, cascade) == "a1 b1 a2 (paused)"
  expect bus.queued_count() == 2
  expect heard_at_most_with(edit bus, 3, cascade) == "b2 a3 b3 (paused)"
}

test "a dispatch has finished if nobody wants what's left, even at its limit" {
  var bus = Bus.new(wants)
  expect heard_at_most(edit bus, 0) == "(finished)"
  bus.subscribe(Named { name: "b", only: 1 })
  for event in [2, 1, 2] { bus.emit(event) }
  expect heard_at_most(edit bus, 1) == "b1 (finished)"
  expect bus.queued_count() == 0
}

test "changes during a pause work as they do in a handler" {
  var bus = Bus.new(wants)
  bus.subscribe(named("b"))
  next = bus.subscribe(named("c"), once: true)
  bus.subscribe(named("d"))
  bus.emit(1)
  expect heard_at_most(edit bus, 1) == "b1 (paused)"
  expect bus.unsubscribe(next)
  bus.subscribe(named("e"))
  bus.emit(2)
  expect heard_at_most(edit bus, 9) == "d1 b2 d2 e2 (finished)"
}

test "a copy of a paused emitter carries on by itself" {
  var bus = Bus.new(wants)
  bus.subscribe(named("a"))
  bus.subscribe(named("b"), once: true)
  bus.emit(1)
  expect heard_at_most_with(edit bus, 1, cascade) == "a1 (paused)"
  var snapshot = copy bus
  expect heard_at_most_with(edit bus, 3, cascade) == "b1 a2 a3 (paused)"
  expect heard_at_most_with(edit snapshot, 3, cascade) == "b1 a2 a3 (paused)"
}

data Broken { event: Int }

test "a handler's failure stops the dispatch, and the next one neither repeats nor loses anything" {
  var bus = Bus.new(wants)
  once = each(false, true)
  bus.subscribe(named("a"), once: once)
  bus.subscribe(named("b"))
  bus.emit(1)
  expect bus.dispatch((edit listener, event, edit context) => {
    listener.name = "edited"
    context.emit(2)
    fail Broken { event }
  }) fails Broken { event: 1 }

  expect heard(edit bus) == if once { "b1 b2" } else { "b1 edited2 b2" }
}

test "a failure passes through a dispatch with a limit" {
  var bus = Bus.new(wants)
  bus.subscribe(named("a"))
  bus.emit(1)
  bus.emit(2)
  expect bus.dispatch_at_most(5, (edit _listener, event, edit _context) => {
    fail Broken { event }
  }) fails Broken { event: 1 }

  expect heard(edit bus) == "a2"
}

test "a failure in a round's last call leaves its event queued, until a pause drops it" {
  var bus = Bus.new(wants)
  bus.subscribe(named("a"))
  bus.emit(1)
  bus.emit(2)
  expect bus.dispatch((edit _listener, event, edit _context) => {
    fail Broken { event }
  }) fails Broken { event: 1 }

  expect bus.queued_count() == 2
  expect heard_at_most(edit bus, 0) == "(paused)"
  expect bus.queued_count() == 1
  expect heard(edit bus) == "a2"
}

unique type Parcel { grams: Int }
unique type Scale { total: Int }

fn weighs(_scale: Scale, _parcel: Parcel) -> Bool { true }

test "events and listeners don't have to be copyable" {
  var bus = Emitter<Parcel, Scale>.new(weighs)
  scale = bus.subscribe(Scale { total: 0 })
  for grams in [3, 4] { bus.emit(Parcel { grams }) }
  bus.dispatch((edit listener, parcel, edit _context) => listener.total += parcel.grams)
  expect bus.listener(scale)?.total == 7
}

fn swap_contexts() {
  var outer = Bus.new(wants), inner = Bus.new(wants)
  outer.subscribe(named("a"))
  inner.subscribe(named("b"), priority: 1)
  outer.emit(1)
  inner.emit(2)
  outer.dispatch((edit _listener, _, edit context) => {
    inner.dispatch((edit _other, _, edit other_context) => swap(edit context, edit other_context))
  })
}

test "swapping the Contexts of unequal subscriptions panics, since it would lose their listeners" {
  sim.allow_panics(1)
  expect tasks.isolated(swap_contexts) fails tasks.StopReport { .. }
}
