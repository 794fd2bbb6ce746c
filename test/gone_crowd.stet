// Checks that a crowd which has gone costs the frames nothing, while its event is behind another.
// A guard keeps changing which of two events he wants, so the pauses keep searching afresh.

import emitter { Emitter }
import ./usage { compare }

const crowd = 200_000

type Event = alarm | noise | knock | bell
type Listener = guard(Event) | resident | bystander  // A guard wants that event, and every alarm.
type Bus = Emitter<Event, Listener, Text>

fn wants(listener: Listener, event: Event) -> Bool {
  match listener {
    :guard(awaited) => event == :alarm or event == awaited
    :resident => event == :bell
    :bystander => false
  }
}

// Dispatches, and stops the script unless that makes these calls and leaves this many events.
fn expect_dispatch(edit bus: Bus, limit: Size, calls: [(Listener, Event)], queued: Size) {
  var made = List<(Listener, Event)>()
  outcome = bus.dispatch_at_most(limit, (edit listener, event, edit _context) => {
    made.push((listener, event))
    if event == :alarm and listener is :guard(awaited) { listener = :guard(other_than(awaited)) }
  })

  if made != calls or bus.queued_count() != queued or (outcome is :paused) != (queued > 0) {
    panic("a large run gave the wrong result")
  }
}

fn other_than(awaited: Event) -> Event {
  if awaited == :knock { :bell } else { :knock }
}

type Exit = leaves | unsubscribes | ends_scope | stays

data Run { exit: Exit, frames: Int = 2000, has_resident: Bool = false }

// Returns an emitter with the bell and the knock queued, and the crowd gone before or after those.
fn Run.set_up(self, goes_first: Bool) -> Bus {
  var bus = Bus.new(wants)
  bus.subscribe(:guard(:knock))
  scope = bus.open_scope()
  bystanders = List.filled_by(crowd, _ => {
    if @exit is :ends_scope {
      bus.subscribe_in(scope, :bystander, topics: ["hall"])
    } else {
      bus.subscribe(:bystander, topics: ["hall"])
    }
  })

  if @has_resident { bus.subscribe(:resident, topics: ["hall"]) }
  if not goes_first { emit_events(edit bus) }
  match @exit {
    :leaves => for bystander in bystanders { bus.leave(bystander, "hall") }
    :unsubscribes => for bystander in bystanders { bus.unsubscribe(bystander) }
    :ends_scope => bus.end_scope(scope)
    :stays => {}
  }

  if goes_first { emit_events(edit bus) }
  bus
}

fn emit_events(edit bus: Bus) {
  bus.emit(:bell, topics: ["hall"])
  bus.emit(:knock)
}

// Returns the time of the frames alone, and checks every answer.
fn Run.time_frames(self, goes_first: Bool) -> Duration {
  var bus = @set_up(goes_first), awaited = Event.knock
  start = usage.so_far().time
  for _ in 0..@frames {
    bus.emit(:alarm, urgent: true)
    bus.emit(:noise, urgent: true)
    expect_dispatch(edit bus, 1, [(:guard(awaited), :alarm)], queued: 3)
    awaited = other_than(awaited)
  }

  time = usage.so_far().time - start
  var calls = List<(Listener, Event)>()
  if awaited == :bell { calls.push((:guard(:bell), :bell)) }
  if @has_resident { calls.push((:resident, :bell)) }
  if awaited == :knock { calls.push((:guard(:knock), :knock)) }
  expect_dispatch(edit bus, calls.size + 1, calls, queued: 0)
  time
}

// Stops the script unless the frames are about as quick as if the crowd had gone before the bell.
// Going past it even once takes only a few milliseconds, so the margin is tight, with five tries.
fn Run.check(self) {
  baseline = @time_frames(goes_first: true)
  for _ in 0..5 {
    time = @time_frames(goes_first: false)
    Console.print("{self}: {time.micros()} µs, against {baseline.micros()} µs")
    if time <= baseline * 3 + 200us { return }
  }

  panic("those frames were too slow")
}

// With the crowd still there, every other frame may take as long as a round of the bell does.
fn check_crowd_that_stays() {
  run = Run { exit: :stays, frames: 100 }
  var bus = run.set_up(goes_first: false)
  start = usage.so_far().time
  for _ in 0..run.frames / 2 {
    expect_dispatch(edit bus, 2, [(:guard(:knock), :knock)], queued: 0)
    emit_events(edit bus)
  }

  rounds = usage.so_far().time - start
  compare("frames with a crowd that stays", run.time_frames(goes_first: false), rounds)
}

fn main() {
  Run { exit: :leaves }.check()
  Run { exit: :unsubscribes }.check()
  Run { exit: :ends_scope }.check()
  Run { exit: :leaves, frames: 2001 }.check()
  Run { exit: :leaves, has_resident: true }.check()
  check_crowd_that_stays()
}
