// Examples of topics, through the public interface. The numbered cases are the owner's.

import emitter { Context, Emitter, Scope, Subscription }

// An event is a number. It's a mistake to ask a listener that's `:never_asked` what it wants.
type Taste = everything | even_numbers | never_asked
data Named { name: Text, taste: Taste }

type Bus = Emitter<Int, Named, Text>

fn wants(listener: Named, event: Int) -> Bool {
  match listener.taste {
    :everything => true
    :even_numbers => event % 2 == 0
    :never_asked => panic("{listener.name} has no turn at {event}")
  }
}

fn named(name: Str, taste: Taste = :everything) -> Named { Named { name, taste } }

// Dispatches, and returns the deliveries, as in "A1 B1".
fn heard_with(edit bus: Bus, react: fn(Str, Int, edit Context<Int, Named, Text>)) -> Text {
  var log = List<Text>()
  bus.dispatch((edit listener, event, edit context) => {
    log.push("{listener.name}{event}")
    react(listener.name, event, edit context)
  })

  log.join(" ")
}

fn heard(edit bus: Bus) -> Text {
  heard_with(edit bus, (_, _, edit _context) => {})
}

fn hear_one(edit bus: Bus) -> Text {
  var log = ""
  outcome = bus.dispatch_at_most(1, (edit listener, event, edit _context) => {
    log.add("{listener.name}{event}")
  })

  "{log} ({outcome.name})"
}

// Subscribes A to F, and returns the subscriptions of A and D.
fn subscribe_six(edit bus: Bus) -> (Subscription, Subscription) {
  a = bus.subscribe(named("A"), topics: ["orc"])
  bus.subscribe(named("B"))
  bus.subscribe(named("C"), priority: 5, topics: ["hero", "orc"])
  d = bus.subscribe(named("D", :never_asked), priority: 9, topics: ["elf"])
  bus.subscribe(named("E"), topics: ["hero"])
  bus.subscribe(named("F", :never_asked), topics: [])
  (a, d)
}

test "case 1: general listeners and followers share one round, and nobody else is asked" {
  var bus = Bus.new(wants)
  _ = subscribe_six(edit bus)
  bus.emit(1, topics: ["hero", "orc", "hero"])
  bus.emit(2)
  expect heard(edit bus) == "C1 A1 B1 E1 B2"
}

test "case 2: a round with topics can pause after every call" {
  var bus = Bus.new(wants)
  _ = subscribe_six(edit bus)
  bus.emit(1, topics: ["hero", "orc", "hero"])
  for expected in ["C1 (paused)", "A1 (paused)", "B1 (paused)", "E1 (finished)"] {
    expect hear_one(edit bus) == expected
  }
}

test "case 7: ending a scope takes its subscriptions off their topics" {
  var bus = Bus.new(wants)
  scope = bus.open_scope()
  bus.subscribe_in(scope, named("P"), topics: ["a"])
  q = bus.subscribe_in(scope, named("Q"), topics: ["a", "b"])
  bus.subscribe(named("R"), topics: ["a"])
  expect bus.follower_count("a") == 3 and bus.is_following(q, "b")
  bus.emit(1, topics: ["a", "b"])
  bus.end_scope(scope)
  expect heard(edit bus) == "R1"
  expect bus.follower_count("a") == 1 and bus.follower_count("b") == 0
  expect not bus.is_following(q, "b")
}

test "nobody is asked ahead of its turn, which an earlier handler may take away" {
  var bus = Bus.new(wants)
  if each(false, true) {
    bus.subscribe(named("A"))
  } else {
    bus.subscribe(named("A"), topics: ["a"])
  }

  later = [
    bus.subscribe(named("B", :never_asked), topics: ["b"]),
    bus.subscribe(named("C", :never_asked)),
  ]

  bus.emit(1, topics: ["b", "a"])
  log = heard_with(edit bus, (_, _, edit context) => {
    for subscription in later { context.unsubscribe(subscription) }
  })

  expect log == "A1"
}

fn wants_all(_listener: Int, _event: Int) -> Bool { true }

// Returns whether a follower of one topic hears the event on it, and not the one on the other.
fn tells_apart<Topic: Key + Copy>(followed: Topic, other: Topic) -> Bool {
  var bus = Emitter<Int, Int, Topic>.new(wants_all), events = List<Int>()
  bus.subscribe(0, topics: [followed])
  bus.emit(1, topics: [other])
  bus.emit(2, topics: [followed])
  bus.dispatch((edit _listener, event, edit _context) => events.push(event))
  events == [2]
}

type Place = outside | room(Int, Text?)

test "a topic may be any key, even one that has no order or is borrowed" {
  var bus = Emitter.new(wants_all)
  expect tells_apart<Place>(:room(1, none), :outside)
  expect tells_apart<Str>("hall", "cellar")
  expect tells_apart<List<Int>>([1, 2], [2, 1])
  expect tells_apart<Scope>(bus.open_scope(), bus.open_scope())
}
