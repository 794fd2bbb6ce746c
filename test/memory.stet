// Checks that topics, subscriptions and scopes give memory back as they shrink.

import emitter { Emitter }
import random
import ./usage { run }

const limit_mb = 50
const places = 2000
const crowd = 10_000

type Bus = Emitter<Int, Int, Int>

fn wants_all(_listener: Int, _event: Int) -> Bool { true }

// Each room keeps one resident, so its topic stays in the table after the crowd has gone.
fn a_crowd_walks_through_rooms() -> Bool {
  var bus = Bus.new(wants_all)
  for room in 0..places { bus.subscribe(room, topics: [room]) }
  walkers = List.filled_by(crowd, n => bus.subscribe(n, topics: [0]))
  for room in 1..places {
    for walker in walkers {
      bus.leave(walker, room - 1)
      bus.follow(walker, room)
    }
  }

  List.filled_by(places, room => bus.follower_count(room))
    == List.filled(places - 1, 1) + [crowd + 1]
}

fn subscriptions_leave_many_topics() -> Bool {
  var bus = Bus.new(wants_all)
  for n in 0..places {
    subscription = bus.subscribe(n, topics: [])
    for topic in 0..crowd { bus.follow(subscription, topic) }
    for topic in 0..crowd { bus.leave(subscription, topic) }
  }

  bus.subscription_count() == places and bus.follower_count(0) == 0
}

fn open_scopes_lose_their_members() -> Bool {
  var bus = Bus.new(wants_all)
  for _ in 0..places {
    scope = bus.open_scope()
    members = List.filled_by(crowd, n => bus.subscribe_in(scope, n))
    for member in members { bus.unsubscribe(member) }
  }

  bus.subscription_count() == 0
}

// Each of many places fills up, and then loses all but a few of its crowd, in a way that's drawn. A
// place has a topic, a scope, and a watcher that follows a topic for each member of the crowd.
fn places_fill_and_empty() -> Bool {
  var bus = Bus.new(wants_all), rng = random.new(1), staying = 0
  for place in 0..500 {
    scope = bus.open_scope()
    watcher = bus.subscribe(place, topics: [])
    kept = rng.below(4)
    for n in 0..kept { bus.subscribe_in(scope, n, topics: [place]) }
    staying += kept + 1

    way = rng.below(4)
    visit = bus.open_scope()
    var visitors = List.filled_by(crowd / 2 + rng.below(crowd), n => {
      bus.follow(watcher, -1 - n)
      bus.subscribe_in(if way == 0 { visit } else { scope }, n, once: true, topics: [place])
    })

    for n in kept..visitors.size { bus.leave(watcher, -1 - n) }
    rng.shuffle(edit visitors)
    if way == 1 {
      bus.emit(0, topics: [place])
      bus.dispatch((edit _listener, _, edit _context) => {})
    } else if way != 0 {
      for visitor in visitors {
        if way == 2 { bus.leave(visitor, place) }
        bus.unsubscribe(visitor)
      }
    }

    bus.end_scope(visit)
  }

  bus.subscription_count() == staying
}

// Giving memory back mustn't cost much each time, whatever size a topic, a subscription or a scope
// hovers around. If it did, this would take many minutes.
fn sizes_go_up_and_down() -> Bool {
  var bus = Bus.new(wants_all)
  scope = bus.open_scope()
  watcher = bus.subscribe(0, topics: List.filled_by(20_000, n => n))
  members = List.filled_by(20_000, n => bus.subscribe_in(scope, n, topics: [-1]))
  for n, member in members {
    bus.unsubscribe(member)
    bus.leave(watcher, n)
    for _ in 0..100 {
      bus.unsubscribe(bus.subscribe_in(scope, n, topics: [-1]))
      bus.follow(watcher, n)
      bus.leave(watcher, n)
    }
  }

  bus.subscription_count() == 1 and bus.follower_count(-1) == 0
}

fn main() {
  run("10,000 followers walking through 2,000 rooms", () => a_crowd_walks_through_rooms(), limit_mb)
  run(
    "2,000 subscriptions leaving 10,000 topics each",
    () => subscriptions_leave_many_topics(),
    limit_mb,
  )
  run(
    "2,000 open scopes losing 10,000 members each",
    () => open_scopes_lose_their_members(),
    limit_mb,
  )
  run("500 places filling and emptying", () => places_fill_and_empty(), limit_mb)
  run("two million ups and downs", () => sizes_go_up_and_down(), limit_mb)
}
