// Checks that pauses don't keep going past a crowd that's ahead of a delivery which is still due.

import emitter { Emitter, Outcome, Subscription }
import random
import ./usage { compare }

const crowd = 200_000
const hall = -1

type Bus = Emitter<Int, Int, Int>

fn wants_own(listener: Int, event: Int) -> Bool { listener == event }

fn expect_dispatch(edit bus: Bus, limit: Size, listeners: [Int], outcome: Outcome) {
  var called = List<Int>()
  ended = bus.dispatch_at_most(limit, (edit listener, _, edit _context) => called.push(listener))
  if called != listeners or ended != outcome { panic("a large run gave the wrong result") }
}

type Crowd = leaves | declines | unsubscribes

// Only the last listener wants the event for the hall, and an urgent one passes it in each frame.
fn behind_listeners(others: Crowd, pauses: Int) -> Duration {
  start = usage.so_far().time
  var bus = Bus.new(wants_own)
  everyone = List.filled_by(crowd, n => bus.subscribe(n, topics: [hall, n]))
  bus.emit(crowd - 1, topics: [hall])
  for n in 0..crowd - 1 {
    match others {
      :leaves => bus.leave(everyone[n], hall)
      :declines => {}
      :unsubscribes => if n >= 10_000 { bus.unsubscribe(everyone[n]) }
    }
  }

  for n in 0..pauses {
    bus.emit(n, topics: [n], urgent: true)
    expect_dispatch(edit bus, 1, [n], :paused)
  }

  expect_dispatch(edit bus, 2, [crowd - 1], :finished)
  usage.so_far().time - start
}

// Only the last event is wanted, and an urgent one passes them all in each frame.
fn behind_events(pauses: Int) -> Duration {
  start = usage.so_far().time
  var bus = Bus.new(wants_own)
  bus.subscribe(0)
  for _ in 0..crowd { bus.emit(1) }
  bus.emit(0)
  for _ in 0..pauses {
    bus.emit(0, urgent: true)
    expect_dispatch(edit bus, 1, [0], :paused)
    if bus.queued_count() != crowd + 1 { panic("a pause lost an event") }
  }

  expect_dispatch(edit bus, 2, [0], :finished)
  usage.so_far().time - start
}

// What's ahead of the deliveries that stay due, and where their event is.
type Obstacle = leavers | ended | decliners | general_decliners | unwanted_events
type Position = first | behind_another | urgent | begun

// What happens before a pause. The last four make calls, so they need an event that they can pass.
type Frame =
  | nothing
  | first_due_ends
  | unwanted_urgent
  | one_urgent
  | two_urgent
  | urgent_paused_midway
  | urgent_fails

data GaveUp {}

// Each of these is a listener, and the event that it wants. All but guards have their own topic.
const guard = 1
const scout = 2
const twin = 3
const unwanted = 4

// Returns an emitter with an event for some guards, behind a crowd.
fn blocked(obstacle: Obstacle, position: Position, guards: Int) -> (Bus, List<Subscription>) {
  var bus = Bus.new(wants_own)
  for listener in [scout, twin, twin] { bus.subscribe(listener, topics: [listener]) }
  if position is :begun { bus.subscribe(guard, topics: [hall]) }
  others = List.filled_by(
    if obstacle is :unwanted_events { 0 } else { crowd },
    _ => match obstacle {
      :leavers | :ended => bus.subscribe(guard, topics: [hall])
      :decliners | :unwanted_events => bus.subscribe(0, topics: [hall])
      :general_decliners => bus.subscribe(0)
    },
  )

  due = List.filled_by(guards, _ => bus.subscribe(guard, topics: [hall]))
  if position is :behind_another { bus.emit(unwanted) }
  if obstacle is :unwanted_events {
    for _ in 0..crowd { bus.emit(unwanted, urgent: position is :urgent) }
  }

  bus.emit(guard, topics: [hall], urgent: position is :urgent)
  expect_dispatch(edit bus, 0, [], :paused)
  for other in others {
    if obstacle is :leavers { bus.leave(other, hall) }
    if obstacle is :ended { bus.unsubscribe(other) }
  }

  if position is :begun { expect_dispatch(edit bus, 1, [guard], :paused) }
  (bus, due)
}

// Times frames that are drawn from those given. The last guard's delivery is due throughout.
fn drawn(obstacle: Obstacle, position: Position, frames: [Frame], count: Int) -> Duration {
  start = usage.so_far().time
  var (bus, due) = blocked(obstacle, position, guards: count + 1)
  var rng = random.new(1), ended = 0
  for _ in 0..count {
    match frames[rng.below(frames.size)] {
      :nothing => {}
      :first_due_ends => {
        bus.unsubscribe(due[ended])
        ended += 1
      }
      :unwanted_urgent => bus.emit(unwanted, topics: [scout], urgent: true)
      :one_urgent => {
        bus.emit(scout, topics: [scout], urgent: true)
        expect_dispatch(edit bus, 1, [scout], :paused)
      }
      :two_urgent => {
        for _ in 0..2 { bus.emit(scout, topics: [scout], urgent: true) }
        for _ in 0..2 { expect_dispatch(edit bus, 1, [scout], :paused) }
      }
      :urgent_paused_midway => {
        bus.emit(twin, topics: [twin], urgent: true)
        for _ in 0..2 { expect_dispatch(edit bus, 1, [twin], :paused) }
      }
      :urgent_fails => {
        bus.emit(scout, topics: [scout], urgent: true)
        bus.dispatch((edit _listener, _, edit _context) => fail GaveUp {}) catch GaveUp(_) {}
      }
    }

    expect_dispatch(edit bus, 0, [], :paused)
  }

  expect_dispatch(edit bus, count + 1, List.filled(due.size - ended, guard), :finished)
  usage.so_far().time - start
}

fn compare_drawn(obstacle: Obstacle, position: Position, frames: [Frame]) {
  compare(
    "{frames.size} kinds of frame, {obstacle.name}, {position.name}",
    drawn(obstacle, position, frames, count: 20_000),
    drawn(obstacle, position, frames, count: 1),
  )
}

fn main() {
  for others in Crowd.all {
    compare(
      "10,000 pauses behind a crowd that {others.name}",
      behind_listeners(others, pauses: 10_000),
      behind_listeners(others, pauses: 1),
    )
  }

  compare("10,000 pauses behind unwanted events", behind_events(10_000), behind_events(1))

  for obstacle in Obstacle.all {
    for position in Position.all {
      // Each new event would go past the general listeners, pause or no pause.
      if obstacle is :general_decliners {
        compare_drawn(obstacle, position, Frame.all[..2])
        continue
      }

      compare_drawn(obstacle, position, Frame.all[..3])
      if position is :first | :behind_another { compare_drawn(obstacle, position, Frame.all) }
    }
  }
}
