// Runs the package at a size where any step that's quadratic would take hours, and logs the times.

import emitter { Emitter }
import ./usage { run }

const size = 1_000_000

type Bus = Emitter<Int, Int>

fn wants_all(_listener: Int, _event: Int) -> Bool { true }
fn wants_own(listener: Int, event: Int) -> Bool { listener == event }

// Counts the deliveries, and pauses after each one.
fn drain(edit bus: Bus) -> Int {
  var calls = 0
  while bus.dispatch_at_most(1, (edit _listener, _, edit _context) => calls += 1) is :paused {}
  calls
}

fn one_shots() -> Bool {
  var bus = Bus.new(wants_all)
  for n in 0..size { bus.subscribe(n, priority: n * 7919 % 1000, once: true) }
  bus.emit(1)
  bus.emit(2)
  drain(edit bus) == size and bus.subscription_count() == 0
}

fn one_scope() -> Bool {
  var bus = Bus.new(wants_all)
  scope = bus.open_scope()
  outsider = bus.subscribe(-1)
  for n in 0..size { bus.subscribe_in(scope, n) }
  has_everyone = bus.subscription_count() == size + 1
  has_everyone
    and bus.end_scope(scope)
    and bus.subscription_count() == 1
    and bus.is_subscribed(outsider)
}

fn long_queue() -> Bool {
  var bus = Bus.new(wants_all)
  bus.subscribe(0)
  for n in 0..size { bus.emit(n) }
  drain(edit bus) == size
}

// One call of a handler queues all the events, which have to arrive in order.
fn burst_from_a_handler() -> Bool {
  var bus = Bus.new(wants_all)
  bus.subscribe(0)
  bus.emit(0)
  var next = 0, is_in_order = true
  bus.dispatch((edit _listener, event, edit context) => {
    is_in_order = is_in_order and event == next
    next += 1
    if event == 0 {
      for n in 1..size { context.emit(n) }
    }
  })

  is_in_order and next == size
}

// The even numbers are urgent, so they arrive in order, and then the odd ones do.
fn half_urgent() -> Bool {
  var bus = Bus.new(wants_all)
  bus.subscribe(0)
  for n in 1..=size { bus.emit(n, urgent: n % 2 == 0) }
  var heard = List<Int>()
  bus.dispatch((edit _listener, event, edit _context) => heard.push(event))
  heard == List.filled_by(size / 2, n => 2 * n + 2) + List.filled_by(size / 2, n => 2 * n + 1)
}

fn endless_cascade() -> Bool {
  var bus = Bus.new(wants_all)
  for n in 0..10 { bus.subscribe(n) }
  bus.emit(0)
  var latest = 0
  outcome = bus.dispatch_at_most(size, (edit listener, event, edit context) => {
    latest = event
    if listener == 0 { context.emit(event + 1) }
  })

  outcome is :paused and latest == size / 10 - 1
}

fn choosy_listeners() -> Bool {
  var bus = Bus.new(wants_own)
  for n in 0..1000 { bus.subscribe(n) }
  for n in 0..1000 { bus.emit(n) }
  var calls = 0
  bus.dispatch((edit _listener, _, edit _context) => calls += 1)
  calls == 1000
}

fn main() {
  run("a million one-shot listeners", () => one_shots())
  run("a million listeners in one scope", () => one_scope())
  run("a million queued events", () => long_queue())
  run("a million events from one handler", () => burst_from_a_handler())
  run("a million events, half of them urgent", () => half_urgent())
  run("a million deliveries of a cascade", () => endless_cascade())
  run("a thousand events past a thousand listeners", () => choosy_listeners())
}
