// Runs topics at a size where any step that's quadratic would take minutes, and logs the times.

import emitter { Emitter }
import ./usage { run }

const monsters = 200_000
const logger = -1
const spawn = -2
const hall = -3

// A monster's listener and topic are its number, as is an event that's meant for it.
type Bus = Emitter<Int, Int, Int>

fn wants_all(_listener: Int, _event: Int) -> Bool { true }
fn wants_even(listener: Int, _event: Int) -> Bool { listener % 2 == 0 }

fn everyone() -> List<Int> { List.filled_by(monsters, n => n) }

fn drain(edit bus: Bus) -> Int {
  var calls = 0
  bus.dispatch((edit _listener, _, edit _context) => calls += 1)
  calls
}

// Each event goes to its monster, and then to the logger.
fn an_event_for_each() -> Bool {
  var bus = Bus.new(wants_all)
  for n in 0..monsters { bus.subscribe(n, topics: [n]) }
  bus.subscribe(logger)
  for n in 0..monsters { bus.emit(n, topics: [n]) }
  var calls = 0, is_in_order = true
  bus.dispatch((edit listener, event, edit _context) => {
    due = if calls % 2 == 0 { event } else { logger }
    is_in_order = is_in_order and event == calls / 2 and listener == due
    calls += 1
  })

  is_in_order and calls == 2 * monsters
}

// Each event subscribes a new monster, which the later rounds mustn't go past.
fn spawning() -> Bool {
  var bus = Bus.new(wants_all)
  bus.subscribe(spawn, topics: [spawn])
  for n in 0..100_000 { bus.emit(n, topics: [spawn]) }
  bus.dispatch((edit _listener, event, edit context) => context.subscribe(event, topics: [event]))
  bus.subscription_count() == 100_001 and bus.follower_count(99_999) == 1
}

// Those that decline are general, and come last, so each mustn't be passed more than once.
fn a_blast() -> Bool {
  var bus = Bus.new(wants_even)
  for n in 0..monsters { bus.subscribe(2 * n, priority: n * 7919 % 1000, topics: [n]) }
  for n in 0..monsters { bus.subscribe(2 * n + 1) }
  bus.emit(0, topics: everyone())
  drain(edit bus) == monsters
}

fn a_watcher_of_all() -> Bool {
  var bus = Bus.new(wants_all)
  watcher = bus.subscribe(logger, topics: everyone())
  for n in 0..monsters { bus.emit(n, topics: [n]) }
  drain(edit bus) == monsters and bus.unsubscribe(watcher) and bus.follower_count(0) == 0
}

// Each monster leaves a crowded hall when it hears the first of many events there.
fn leaving_a_crowd() -> Bool {
  var bus = Bus.new(wants_all)
  scope = bus.open_scope()
  for n in 0..monsters { bus.subscribe_in(scope, n, topics: [hall]) }
  for n in 0..monsters { bus.emit(n, topics: [hall]) }
  var moves = 0
  bus.dispatch((edit listener, _, edit context) => {
    own = context.subscription
    if context.leave(own, hall) and context.follow(own, listener) { moves += 1 }
    if listener % 2 == 0 { context.unsubscribe(own) }
  })

  moves == monsters and bus.end_scope(scope) and bus.follower_count(1) == 0
}

// An event for a crowded hall reaches the front at every pause, and an urgent one then passes it.
fn passing_a_crowd() -> Bool {
  var bus = Bus.new(wants_all)
  for n in 0..monsters { bus.subscribe(n, topics: [hall, n]) }
  bus.emit(hall, topics: [hall])
  var hits = 0
  for n in 0..monsters {
    bus.emit(n, topics: [n], urgent: true)
    _ = bus.dispatch_at_most(1, (edit listener, event, edit _context) => {
      if listener == n and event == n { hits += 1 }
    })
  }

  hits == monsters and drain(edit bus) == monsters
}

fn main() {
  run("an event for each of 200,000 monsters", () => an_event_for_each())
  run("100,000 events that each subscribe a listener", () => spawning())
  run("one event on 200,000 topics", () => a_blast())
  run("one follower of 200,000 topics", () => a_watcher_of_all())
  run("200,000 followers leaving one topic", () => leaving_a_crowd())
  run("200,000 urgent events passing one for 200,000 followers", () => passing_a_crowd())
}
