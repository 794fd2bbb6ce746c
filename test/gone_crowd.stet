// Checks that a crowd which has gone costs the frames nothing, while its event is behind another.
// A guard keeps changing which of two events he wants, so the pauses keep searching afresh.

import emitter { Emitter }
import random
import ./usage { compare }

const rooms: List<Text> = ["hall", "yard", "gate"]

type Event = alarm | noise | knock | bell
type Listener = guard(Event) | resident | bystander  // A guard wants that event, and every alarm.
type Bus = Emitter<Event, Listener, Text>

fn wants(listener: Listener, event: Event) -> Bool {
  match listener {
    :guard(awaited) => event == :alarm or event == awaited
    :resident => event == :bell
    :bystander => false
  }
}

// Dispatches, and stops the script unless that makes these calls and leaves this many events.
fn expect_dispatch(edit bus: Bus, limit: Size, calls: [(Listener, Event)], queued: Size) {
  var made = List<(Listener, Event)>()
  outcome = bus.dispatch_at_most(limit, (edit listener, event, edit _context) => {
    made.push((listener, event))
    if event == :alarm and listener is :guard(awaited) { listener = :guard(other_than(awaited)) }
  })

  if made != calls or bus.queued_count() != queued or (outcome is :paused) != (queued > 0) {
    panic("a large run gave the wrong result")
  }
}

fn other_than(awaited: Event) -> Event {
  if awaited == :knock { :bell } else { :knock }
}

// One that rejoins has lost its turn at the bell, but follows the bell's topics again.
type Exit = leaves | rejoins | unsubscribes | ends_scope | stays

// Whether the bell is at the front at once, gets there in a dispatch, or waits behind a noise.
type Arrival = at_once | in_dispatch | behind_noise

data Run {
  exit: Exit,
  crowd: Size = 200_000,
  topics: List<Text> = ["hall"],  // The bell's, and the crowd's.
  arrival: Arrival = :at_once,
  is_guard_last: Bool = false,
  has_resident: Bool = false,
  frames: Int = 2000,
  has_quiet_frames: Bool = false,  // Whether there's no noise when the guard gives up on the bell.
}

fn drawn(edit rng: random.Rng) -> Run {
  Run {
    exit: [Exit.leaves, :rejoins, :unsubscribes, :ends_scope][rng.below(4)],
    crowd: 20_000 + rng.below(30_000),
    topics: copy rooms[..1 + rng.below(rooms.size)],
    arrival: Arrival.all[rng.below(Arrival.all.size)],
    is_guard_last: rng.below(2) == 0,
    has_resident: rng.below(2) == 0,
    frames: 1 + rng.below(200),
    has_quiet_frames: rng.below(2) == 0,
  }
}

// Returns an emitter with the bell and the knock queued, and the crowd gone before or after those.
fn Run.set_up(self, goes_first: Bool) -> Bus {
  var bus = Bus.new(wants)
  awaited = if @arrival is :in_dispatch { Event.bell } else { :knock }
  bus.subscribe(:guard(awaited), priority: if @is_guard_last { -1 } else { 0 })
  scope = bus.open_scope()
  bystanders = List.filled_by(@crowd, _ => {
    if @exit is :ends_scope {
      bus.subscribe_in(scope, :bystander, topics: @topics)
    } else {
      bus.subscribe(:bystander, topics: @topics)
    }
  })

  if @has_resident { bus.subscribe(:resident, topics: ["hall"]) }

  // Latecomers take time, unless an event has no followers at all. So both runs keep one.
  if @exit is :rejoins { bus.subscribe(:bystander, topics: ["hall"]) }
  if not goes_first { @emit_events(edit bus) }
  match @exit {
    :leaves | :rejoins => for bystander in bystanders {
      for topic in @topics { bus.leave(bystander, topic) }
    }
    :unsubscribes => for bystander in bystanders { bus.unsubscribe(bystander) }
    :ends_scope => bus.end_scope(scope)
    :stays => {}
  }

  if goes_first { @emit_events(edit bus) }
  if @exit is :rejoins {
    for bystander in bystanders { bus.follow(bystander, "hall") }
  }

  bus
}

fn Run.emit_events(self, edit bus: Bus) {
  if @arrival is :in_dispatch { bus.emit(:alarm) }
  if @arrival is :behind_noise { bus.emit(:noise) }
  bus.emit(:bell, @topics)
  bus.emit(:knock)
  if @arrival is :in_dispatch {
    expect_dispatch(edit bus, 1, [(:guard(:bell), :alarm)], queued: 2)
  }
}

// Returns the time of the frames alone, and checks every answer.
fn Run.time_frames(self, goes_first: Bool) -> Duration {
  var bus = @set_up(goes_first), awaited = Event.knock
  ordinary = if @arrival is :behind_noise { 3 } else { 2 }
  start = usage.so_far().time
  for _ in 0..@frames {
    noises = if @has_quiet_frames and awaited == :bell { 0 } else { 1 }
    bus.emit(:alarm, urgent: true)
    for _ in 0..noises { bus.emit(:noise, urgent: true) }
    expect_dispatch(edit bus, 1, [(:guard(awaited), :alarm)], queued: noises + ordinary)
    awaited = other_than(awaited)
  }

  time = usage.so_far().time - start
  var calls: List<(Listener, Event)> = [(:guard(awaited), awaited)]
  is_guard_first = awaited == :bell and not @is_guard_last
  if @has_resident {
    calls.insert(if is_guard_first { 1 } else { 0 }, (:resident, :bell))
  }

  expect_dispatch(edit bus, calls.size + 1, calls, queued: 0)
  time
}

// Stops the script unless the frames are about as quick as if the crowd had gone before the bell.
// Going past it even once takes only a few milliseconds, so the margin is tight, with five tries.
fn Run.check(self) {
  for _ in 0..5 {
    baseline = @time_frames(goes_first: true)
    time = @time_frames(goes_first: false)
    Console.print("{self}: {time.micros()} µs, against {baseline.micros()} µs")
    if time <= baseline * 3 + 200us { return }
  }

  panic("those frames were too slow")
}

// With the crowd still there, every other frame may take as long as a round of the bell does.
fn check_crowd_that_stays() {
  run = Run { exit: :stays, frames: 100 }
  var bus = run.set_up(goes_first: false)
  start = usage.so_far().time
  for _ in 0..run.frames / 2 {
    expect_dispatch(edit bus, 2, [(:guard(:knock), :knock)], queued: 0)
    run.emit_events(edit bus)
  }

  rounds = usage.so_far().time - start
  compare("frames with a crowd that stays", run.time_frames(goes_first: false), rounds)
}

fn main() {
  Run { exit: :leaves }.check()
  Run { exit: :unsubscribes }.check()
  Run { exit: :ends_scope }.check()
  Run { exit: :leaves, frames: 2001 }.check()
  Run { exit: :leaves, has_resident: true }.check()
  check_crowd_that_stays()

  var rng = random.new(1)
  for _ in 0..60 { drawn(edit rng).check() }
}
