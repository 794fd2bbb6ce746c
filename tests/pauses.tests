// Examples of what a pause keeps, through the public interface.

import emitter { Context, Emitter }
import ./helpers { heard_at_most_with, heard_with }

type Event = noise | step | tick | wake
data Guard { is_awake: Bool = false }

// A delivery then reads as "G:noise".
Guard is Shown {
  fn text(self) -> Text { "G:" }
}

type Bus = Emitter<Event, Guard, Text>

fn wants(guard: Guard, event: Event) -> Bool { guard.is_awake or event != :noise }

fn wake_up(edit guard: Guard, event: Event, edit _context: Context<Event, Guard, Text>) {
  if event == :wake { guard.is_awake = true }
}

test "a pause with no call keeps an event that isn't wanted yet" {
  var bus = Bus.new(wants)
  bus.subscribe(Guard {})
  bus.emit(:noise)
  bus.emit(:tick)
  expect heard_at_most_with(edit bus, 0, wake_up) == "(paused)"
  expect bus.queued_count() == 2
  bus.emit(:wake, urgent: true)
  expect heard_at_most_with(edit bus, 100, wake_up) == "G:wake G:noise G:tick (finished)"
  expect bus.queued_count() == 0
}

test "a pause keeps the events behind its last call, and not those ahead of it" {
  var bus = Bus.new(wants)
  bus.subscribe(Guard {}, topics: ["hall"])
  for event in [Event.noise, :step, :noise, :tick] { bus.emit(event, topics: ["hall"]) }
  expect heard_at_most_with(edit bus, 1, wake_up) == "G:step (paused)"
  expect bus.queued_count() == 2

  var undisturbed = copy bus
  expect heard_at_most_with(edit undisturbed, 100, wake_up) == "G:tick (finished)"
  expect undisturbed.queued_count() == 0

  bus.emit(:wake, topics: ["hall"], urgent: true)
  expect heard_at_most_with(edit bus, 100, wake_up) == "G:wake G:noise G:tick (finished)"
  expect bus.queued_count() == 0
}

test "with nothing more due, a dispatch finishes at its limit and keeps nothing" {
  var bus = Bus.new(wants)
  bus.subscribe(Guard {})
  bus.emit(:step)
  bus.emit(:noise)
  expect heard_at_most_with(edit bus, 1, wake_up) == "G:step (finished)"
  expect bus.queued_count() == 0
  bus.emit(:wake, urgent: true)
  expect heard_at_most_with(edit bus, 100, wake_up) == "G:wake (finished)"
  expect bus.queued_count() == 0
}

test "a pause with no call drops a begun event once its round has nothing more due" {
  var bus = Bus.new(wants)
  bus.subscribe(Guard {})
  second = bus.subscribe(Guard {})
  for event in [Event.step, :noise, :tick] { bus.emit(event) }
  expect heard_at_most_with(edit bus, 1, wake_up) == "G:step (paused)"
  expect bus.queued_count() == 3
  expect heard_at_most_with(edit bus, 0, wake_up) == "(paused)"
  expect bus.queued_count() == 3
  bus.unsubscribe(second)
  expect heard_at_most_with(edit bus, 0, wake_up) == "(paused)"
  expect bus.queued_count() == 2
}

test "a pause finds an event that has come to be wanted ahead of the one that was due" {
  var bus = Bus.new(wants)
  bus.subscribe(Guard {}, topics: ["hall"])
  porter = bus.subscribe(Guard {}, topics: ["gate"])
  bus.emit(:noise, topics: ["hall"])
  bus.emit(:tick, topics: ["gate"])
  expect heard_at_most_with(edit bus, 0, wake_up) == "(paused)"
  expect bus.queued_count() == 2
  bus.leave(porter, "gate")
  bus.emit(:wake, topics: ["hall"], urgent: true)
  expect heard_at_most_with(edit bus, 1, wake_up) == "G:wake (paused)"
  expect bus.queued_count() == 2
  expect heard_at_most_with(edit bus, 100, wake_up) == "G:noise (finished)"
  expect bus.queued_count() == 0
}

test "an unwanted urgent event that a pause kept still has its round before a later urgent one" {
  var bus = Bus.new(wants)
  bus.subscribe(Guard {})
  bus.emit(:noise, urgent: true)
  bus.emit(:noise)
  bus.emit(:tick)
  expect heard_at_most_with(edit bus, 0, wake_up) == "(paused)"
  expect bus.queued_count() == 3
  bus.emit(:wake, urgent: true)
  expect heard_with(edit bus, wake_up) == "G:wake G:noise G:tick"
}
