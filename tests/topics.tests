// Examples of topics, through the public interface.

import emitter { Emitter, Scope, Subscription }
import ./helpers { heard, heard_at_most, heard_with }

// An event is a number. It's a mistake to ask a listener that's `:never_asked` what it wants.
type Taste = everything | even_numbers | never_asked
data Named { name: Text, taste: Taste }

Named is Shown {
  fn text(self) -> Text { @name }
}

type Bus = Emitter<Int, Named, Text>

fn wants(listener: Named, event: Int) -> Bool {
  match listener.taste {
    :everything => true
    :even_numbers => event % 2 == 0
    :never_asked => panic("{listener.name} has no turn at {event}")
  }
}

fn named(name: Str, taste: Taste = :everything) -> Named { Named { name, taste } }

// Subscribes A to F, and returns the subscriptions of A and D.
fn subscribe_six(edit bus: Bus) -> (Subscription, Subscription) {
  a = bus.subscribe(named("A"), topics: ["orc"])
  bus.subscribe(named("B"))
  bus.subscribe(named("C"), priority: 5, topics: ["hero", "orc"])
  d = bus.subscribe(named("D", :never_asked), priority: 9, topics: ["elf"])
  bus.subscribe(named("E"), topics: ["hero"])
  bus.subscribe(named("F", :never_asked), topics: [])
  (a, d)
}

test "general listeners and followers share one round, and nobody else is asked" {
  var bus = Bus.new(wants)
  _ = subscribe_six(edit bus)
  bus.emit(1, topics: ["hero", "orc", "hero"])
  bus.emit(2)
  expect heard(edit bus) == "C1 A1 B1 E1 B2"
}

test "a round with topics can pause after every call" {
  var bus = Bus.new(wants)
  _ = subscribe_six(edit bus)
  bus.emit(1, topics: ["hero", "orc", "hero"])
  for expected in ["C1 (paused)", "A1 (paused)", "B1 (paused)", "E1 (finished)"] {
    expect heard_at_most(edit bus, 1) == expected
  }
}

test "leaving during a pause takes a turn away, and following doesn't give one" {
  var bus = Bus.new(wants)
  (a, d) = subscribe_six(edit bus)
  bus.emit(1, topics: ["hero", "orc", "hero"])
  expect heard_at_most(edit bus, 1) == "C1 (paused)"
  expect bus.leave(a, "orc") and bus.follow(d, "hero")
  expect heard_at_most(edit bus, 1) == "B1 (paused)"
  expect heard_at_most(edit bus, 1) == "E1 (finished)"
}

test "following counts only for later events, and following again loses nothing" {
  var bus = Bus.new(wants)
  l = bus.subscribe(named("L"), topics: ["hall"])
  bus.emit(1, topics: ["hall"])
  bus.emit(2, topics: ["cellar"])
  bus.emit(3, topics: ["hall", "cellar"])
  expect bus.follow(l, "cellar") and not bus.follow(l, "hall")
  bus.emit(4, topics: ["cellar"])
  expect heard(edit bus) == "L1 L3 L4"
}

test "a break loses the queued events, but not the place in the order" {
  var bus = Bus.new(wants)
  l = bus.subscribe(named("L"), topics: ["hall"])
  bus.subscribe(named("M"), topics: ["hall"])
  bus.emit(1, topics: ["hall"])
  bus.emit(2, topics: ["hall", "cellar"])
  expect bus.follow(l, "cellar") and bus.leave(l, "hall") and bus.follow(l, "hall")
  bus.emit(3, topics: ["hall"])
  expect heard(edit bus) == "M1 M2 L3 M3"
}

test "a follower that leaves midway through a round keeps its turn only by another topic" {
  var bus = Bus.new(wants)
  g = bus.subscribe(named("G"), priority: 9)
  m = bus.subscribe(named("M"), topics: ["a", "b"])
  n = bus.subscribe(named("N"), topics: ["a"])
  bus.emit(1, topics: ["a", "b"])
  log = heard_with(edit bus, (edit listener, event, edit context) => {
    if listener.name == "G" and event == 1 {
      expect context.leave(m, "a") and context.leave(n, "a") and not context.follow(g, "a")
      context.emit(2, topics: ["a"])
      context.emit(3, topics: ["b"])
    }
  })

  expect log == "G1 M1 G2 G3 M3"
  expect bus.subscription_count() == 3
  expect bus.follower_count("a") == 0 and bus.follower_count("b") == 1
}

test "a one-shot has left its topics by the time that it's called" {
  var bus = Bus.new(wants)
  o = bus.subscribe(named("O", :even_numbers), once: true, topics: ["a", "c"])
  bus.emit(2, topics: ["b"])
  bus.emit(3, topics: ["a"])
  bus.emit(4, topics: ["a", "c"])
  bus.emit(6, topics: ["c"])
  log = heard_with(edit bus, (edit _listener, _, edit context) => {
    expect context.follower_count("a") == 0 and context.follower_count("c") == 0
    expect not context.follow(o, "b")
  })

  expect log == "O4"
}

test "ending a scope takes its subscriptions off their topics" {
  var bus = Bus.new(wants)
  scope = bus.open_scope()
  bus.subscribe_in(scope, named("P"), topics: ["a"])
  q = bus.subscribe_in(scope, named("Q"), topics: ["a"])
  bus.subscribe(named("R"), topics: ["a"])
  expect bus.follower_count("a") == 3
  expect bus.follow(q, "b") and bus.is_following(q, "b")
  bus.emit(1, topics: ["a", "b"])
  bus.end_scope(scope)
  expect heard(edit bus) == "R1"
  expect bus.follower_count("a") == 1 and bus.follower_count("b") == 0
  expect not bus.is_following(q, "b")
}

test "a general or ended subscription follows nothing, and can't follow or leave" {
  var bus = Bus.new(wants)
  ended = bus.subscribe(named("E"), topics: ["a"])
  bus.unsubscribe(ended)
  subscription = each(bus.subscribe(named("G")), ended)
  expect not bus.leave(subscription, "a") and not bus.follow(subscription, "a")
  expect not bus.is_following(subscription, "a") and bus.follower_count("a") == 0
}

test "a listener that leaves its last topic hears nothing until it follows another" {
  var bus = Bus.new(wants)
  scope = bus.open_scope()
  walker = bus.subscribe_in(scope, named("W"), topics: ["hall"])
  for event in 1..=2 { bus.emit(event, topics: ["hall"]) }
  log = heard_with(edit bus, (edit _listener, _, edit context) => {
    expect context.leave(context.subscription, "hall")
    expect not context.is_following(context.subscription, "hall")
    context.emit(3)
  })

  expect log == "W1" and bus.is_subscribed(walker)
  expect bus.follow(walker, "cellar")
  bus.emit(4, topics: ["cellar"])
  expect heard(edit bus) == "W4"
  expect bus.end_scope(scope) and not bus.is_subscribed(walker)
}

test "nobody is asked ahead of its turn, which an earlier handler may take away" {
  var bus = Bus.new(wants)
  if each(false, true) {
    bus.subscribe(named("A"))
  } else {
    bus.subscribe(named("A"), topics: ["a"])
  }

  later = [
    bus.subscribe(named("B", :never_asked), topics: ["b"]),
    bus.subscribe(named("C", :never_asked)),
  ]

  bus.emit(1, topics: ["b", "a"])
  log = heard_with(edit bus, (edit _listener, _, edit context) => {
    for subscription in later { context.unsubscribe(subscription) }
  })

  expect log == "A1"
}

test "ending a scope during a pause leaves nothing due, but not in a copy of the emitter" {
  var bus = Bus.new(wants)
  scope = bus.open_scope()
  for name in ["A", "B"] { bus.subscribe_in(scope, named(name), topics: ["hall"]) }
  bus.emit(1, topics: ["cellar"])
  bus.emit(2, topics: ["hall"])
  expect heard_at_most(edit bus, 0) == "(paused)" and bus.queued_count() == 2

  var snapshot = copy bus
  bus.end_scope(scope)
  expect heard_at_most(edit bus, 0) == "(finished)" and bus.queued_count() == 0
  expect heard_at_most(edit snapshot, 0) == "(paused)" and snapshot.queued_count() == 2
  expect heard(edit snapshot) == "A2 B2"
}

test "a follower stays due across pauses until it has had a break from each of the event's topics" {
  var bus = Bus.new(wants)
  bus.subscribe(named("A"))
  follower = bus.subscribe(named("B"), topics: ["a", "b", "c"])
  bus.emit(1, topics: ["a", "b", "c"])
  expect heard_at_most(edit bus, 1) == "A1 (paused)"
  for topic in ["a", "c"] {
    expect bus.leave(follower, topic)
    expect heard_at_most(edit bus, 0) == "(paused)"
  }

  var unbroken = copy bus
  expect heard(edit unbroken) == "B1"

  expect bus.leave(follower, "b") and bus.follow(follower, "b")
  expect heard_at_most(edit bus, 0) == "(finished)" and bus.queued_count() == 0
}

test "a topic and a scope that shrink to a few members keep their order, turns and membership" {
  var bus = Bus.new(wants)
  scope = bus.open_scope()
  crowd = List.filled_by(100, n => bus.subscribe_in(scope, named("{n}:"), topics: ["hall"]))
  bus.emit(1, topics: ["hall"])
  expect bus.leave(crowd[20], "hall")
  for n, member in crowd {
    if n is not 10 | 20 | 50 | 90 { bus.unsubscribe(member) }
  }

  expect bus.follow(crowd[20], "hall")
  bus.emit(2, topics: ["hall"])
  expect heard(edit bus) == "10:1 50:1 90:1 10:2 20:2 50:2 90:2"
  expect bus.end_scope(scope)
  expect bus.subscription_count() == 0 and bus.follower_count("hall") == 0
}

fn wants_all(_listener: Int, _event: Int) -> Bool { true }

// Returns whether a follower of one topic hears the event on it, and not the one on the other.
fn tells_apart<Topic: Key + Copy>(followed: Topic, other: Topic) -> Bool {
  var bus = Emitter<Int, Int, Topic>.new(wants_all), events = List<Int>()
  bus.subscribe(0, topics: [followed])
  bus.emit(1, topics: [other])
  bus.emit(2, topics: [followed])
  bus.dispatch((edit _listener, event, edit _context) => events.push(event))
  events == [2]
}

type Place = outside | room(Int, Text?)

test "a topic may be any key, even one that has no order or is borrowed" {
  var bus = Emitter.new(wants_all)
  expect tells_apart<Place>(:room(1, none), :outside)
  expect tells_apart<Str>("hall", "cellar")
  expect tells_apart<List<Int>>([1, 2], [2, 1])
  expect tells_apart<Scope>(bus.open_scope(), bus.open_scope())
}
