// Examples of what a pause keeps, through the public interface. The numbered cases are the owner's.

import emitter { Emitter }

type Event = noise | step | tick | wake
data Guard { is_awake: Bool = false }

type Bus = Emitter<Event, Guard, Text>

fn wants(guard: Guard, event: Event) -> Bool { guard.is_awake or event != :noise }

// Dispatches, and returns what was heard and what's left, as in "[step] paused, 2 queued".
fn heard(edit bus: Bus, limit: Size = 100) -> Text {
  var log = List<Text>()
  outcome = bus.dispatch_at_most(limit, (edit guard, event, edit _context) => {
    log.push(event.name)
    if event == :wake { guard.is_awake = true }
  })

  "[{log.join(" ")}] {outcome.name}, {bus.queued_count()} queued"
}

test "case 1: a pause with no call keeps an event that isn't wanted yet" {
  var bus = Bus.new(wants)
  bus.subscribe(Guard {})
  bus.emit(:noise)
  bus.emit(:tick)
  expect heard(edit bus, limit: 0) == "[] paused, 2 queued"
  bus.emit(:wake, urgent: true)
  expect heard(edit bus) == "[wake noise tick] finished, 0 queued"
}

test "case 2: a pause keeps the events behind its last call, and not those ahead of it" {
  var bus = Bus.new(wants)
  bus.subscribe(Guard {}, topics: ["hall"])
  for event in [Event.noise, :step, :noise, :tick] { bus.emit(event, topics: ["hall"]) }
  expect heard(edit bus, limit: 1) == "[step] paused, 2 queued"

  var undisturbed = copy bus
  expect heard(edit undisturbed) == "[tick] finished, 0 queued"

  bus.emit(:wake, topics: ["hall"], urgent: true)
  expect heard(edit bus) == "[wake noise tick] finished, 0 queued"
}

test "case 3: with nothing more due, a dispatch finishes at its limit and keeps nothing" {
  var bus = Bus.new(wants)
  bus.subscribe(Guard {})
  bus.emit(:step)
  bus.emit(:noise)
  expect heard(edit bus, limit: 1) == "[step] finished, 0 queued"
  bus.emit(:wake, urgent: true)
  expect heard(edit bus) == "[wake] finished, 0 queued"
}

test "a pause with no call drops a begun event once its round has nothing more due" {
  var bus = Bus.new(wants)
  bus.subscribe(Guard {})
  second = bus.subscribe(Guard {})
  for event in [Event.step, :noise, :tick] { bus.emit(event) }
  expect heard(edit bus, limit: 1) == "[step] paused, 3 queued"
  expect heard(edit bus, limit: 0) == "[] paused, 3 queued"
  bus.unsubscribe(second)
  expect heard(edit bus, limit: 0) == "[] paused, 2 queued"
}

test "a pause finds an event that has come to be wanted ahead of the one that was due" {
  var bus = Bus.new(wants)
  bus.subscribe(Guard {}, topics: ["hall"])
  porter = bus.subscribe(Guard {}, topics: ["gate"])
  bus.emit(:noise, topics: ["hall"])
  bus.emit(:tick, topics: ["gate"])
  expect heard(edit bus, limit: 0) == "[] paused, 2 queued"
  bus.leave(porter, "gate")
  bus.emit(:wake, topics: ["hall"], urgent: true)
  expect heard(edit bus, limit: 1) == "[wake] paused, 2 queued"
  expect heard(edit bus) == "[noise] finished, 0 queued"
}
