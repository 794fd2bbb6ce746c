// Checks that pauses don't keep going past a crowd that's ahead of a delivery which is still due.

import emitter { Emitter, Outcome }
import ./usage { compare }

const crowd = 200_000
const hall = -1

type Bus = Emitter<Int, Int, Int>

fn wants_own(listener: Int, event: Int) -> Bool { listener == event }

fn expect_dispatch(edit bus: Bus, limit: Size, listeners: [Int], outcome: Outcome) {
  var called = List<Int>()
  ended = bus.dispatch_at_most(limit, (edit listener, _, edit _context) => called.push(listener))
  if called != listeners or ended != outcome { panic("a large run gave the wrong result") }
}

type Crowd = leaves | declines | unsubscribes

// The owner's case 6. Only the last listener wants the event for the hall.
fn behind_listeners(others: Crowd, pauses: Int) -> Duration {
  start = usage.so_far().time
  var bus = Bus.new(wants_own)
  everyone = List.filled_by(crowd, n => bus.subscribe(n, topics: [hall, n]))
  bus.emit(crowd - 1, topics: [hall])
  for n in 0..crowd - 1 {
    match others {
      :leaves => bus.leave(everyone[n], hall)
      :declines => {}
      :unsubscribes => if n >= 10_000 { bus.unsubscribe(everyone[n]) }
    }
  }

  for n in 0..pauses {
    bus.emit(n, topics: [n], urgent: true)
    expect_dispatch(edit bus, 1, [n], :paused)
  }

  expect_dispatch(edit bus, 2, [crowd - 1], :finished)
  usage.so_far().time - start
}

// The owner's case 7.
fn behind_events(pauses: Int) -> Duration {
  start = usage.so_far().time
  var bus = Bus.new(wants_own)
  bus.subscribe(0)
  for _ in 0..crowd { bus.emit(1) }
  bus.emit(0)
  for _ in 0..pauses {
    bus.emit(0, urgent: true)
    expect_dispatch(edit bus, 1, [0], :paused)
    if bus.queued_count() != crowd + 1 { panic("a pause lost an event") }
  }

  expect_dispatch(edit bus, 2, [0], :finished)
  usage.so_far().time - start
}

fn main() {
  for others in Crowd.all {
    compare(
      "10,000 pauses behind a crowd that {others.name}",
      behind_listeners(others, pauses: 10_000),
      behind_listeners(others, pauses: 1),
    )
  }

  compare("10,000 pauses behind unwanted events", behind_events(10_000), behind_events(1))
}
