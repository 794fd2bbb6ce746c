// Events and listeners that have to be released when they're dropped, as an open file does.

import emitter { Emitter }

type Entry = heard(Int) | event_released(Int) | listener_released(Int)

port Journal {
  note(entry: Entry)
}

type Notebook { entries: List<Entry> = [] }

Notebook is Journal {
  fn note(edit self, entry: Entry) { @entries.push(entry) }
}

with Journal = Notebook {}

// Each is numbered in the order that it's made.
unique type Event { number: Int } cleanup Journal.note(:event_released(number))
unique type Listener { number: Int } cleanup Journal.note(:listener_released(number))

type Bus = Emitter<Event, Listener>

fn wants(listener: Listener, event: Event) -> Bool { (listener.number + event.number) % 3 != 2 }

test "an event with a cleanup is released once every listener has heard it" {
  var bus = Bus.new(wants)
  bus.subscribe(Listener { number: 0 })
  bus.subscribe(Listener { number: 1 })
  bus.emit(Event { number: 0 })
  bus.dispatch((edit _listener, event, edit _context) => Journal.note(:heard(event.number)))
  expect Journal.entries == [:heard(0), :heard(0), :event_released(0)]
}
