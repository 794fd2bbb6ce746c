// Examples of urgent events, through the public interface.

import emitter { Emitter }
import ./helpers { heard, heard_at_most, heard_with }

type Bus = Emitter<Int, Text, Text>

data GaveUp {}

fn wants_all(_listener: Text, _event: Int) -> Bool { true }

fn with_listeners(names: [Str]) -> Bus {
  var bus = Bus.new(wants_all)
  for name in names { bus.subscribe(name) }
  bus
}

test "an urgent event is queued, waits for a dispatch, and then goes first" {
  var bus = with_listeners(["A"])
  bus.subscribe("B", priority: 5)
  bus.emit(1)
  bus.emit(2)
  bus.emit(3, urgent: true)
  expect bus.queued_count() == 3
  expect heard(edit bus) == "B3 A3 B1 A1 B2 A2"
}

test "each kind of event keeps its order" {
  var bus = with_listeners(["A"])
  for event in 1..=5 { bus.emit(event, urgent: event is 2 | 4 | 5) }
  expect heard(edit bus) == "A2 A4 A5 A1 A3"
}

test "an urgent event goes to its own followers, and so does one that it passes" {
  var bus = Bus.new(wants_all)
  bus.subscribe("H", topics: ["hall"])
  bus.subscribe("C", topics: ["cellar"])
  bus.subscribe("G")
  bus.emit(1, topics: ["hall"])
  bus.emit(2, topics: ["cellar"], urgent: true)
  bus.emit(3, urgent: true)
  expect heard(edit bus) == "C2 G2 G3 H1 G1"
}

test "who came too late goes by when each event was emitted" {
  var bus = Bus.new(wants_all)
  a = bus.subscribe("A", topics: ["hall"])
  bus.emit(1, topics: ["cellar"])
  bus.emit(2, topics: ["hall"])
  bus.follow(a, "cellar")
  bus.subscribe("B")
  bus.emit(3, topics: ["cellar"], urgent: true)
  expect heard(edit bus) == "A3 B3 A2"
}

test "an urgent event uses up a one-shot listener" {
  var bus = Bus.new(wants_all)
  bus.subscribe("O", once: true)
  bus.subscribe("A")
  bus.emit(1)
  bus.emit(2, urgent: true)
  expect heard(edit bus) == "O2 A2 A1"
}

test "urgent events from handlers keep their order, and pass the ordinary ones" {
  var bus = with_listeners(["A"])
  bus.emit(1)
  bus.emit(2)
  log = heard_with(edit bus, (edit _listener, event, edit context) => {
    if event == 1 {
      context.emit(3)
      context.emit(4, urgent: true)
      context.emit(5, urgent: true)
    }

    if event == 4 { context.emit(6, urgent: true) }
  })

  expect log == "A1 A4 A5 A6 A2 A3"
}

test "an urgent event's calls count toward a limit" {
  var bus = with_listeners(["A"])
  bus.emit(1)
  bus.emit(2, urgent: true)
  bus.emit(3, urgent: true)
  for expected in ["A2 (paused)", "A3 (paused)", "A1 (finished)"] {
    expect heard_at_most(edit bus, 1) == expected
  }
}

test "a handler's urgent event waits for the rest of the round" {
  var bus = with_listeners(["A", "B"])
  bus.subscribe("H", topics: ["hall"])
  bus.emit(1, topics: ["hall"])
  bus.emit(2)
  log = heard_with(edit bus, (edit listener, event, edit context) => {
    if listener == "A" and event == 1 { context.emit(3, urgent: true) }
  })

  expect log == "A1 B1 H1 A3 B3 A2 B2"
}

test "an urgent event waits for a round that was paused midway" {
  var bus = with_listeners(["A", "B"])
  bus.emit(1)
  bus.emit(2)
  expect heard_at_most(edit bus, 1) == "A1 (paused)"
  bus.emit(3, urgent: true)
  expect heard(edit bus) == "B1 A3 B3 A2 B2"
}

test "an urgent event waits for a round that a failure stopped midway" {
  var bus = with_listeners(["A", "B"])
  bus.emit(1)
  bus.emit(2)
  expect bus.dispatch((edit _listener, _, edit _context) => fail GaveUp {}) fails GaveUp {}
  bus.emit(3, urgent: true)
  expect heard(edit bus) == "B1 A3 B3 A2 B2"
}

test "in a pause between rounds, an urgent event passes the one that was due next" {
  var bus = with_listeners(["A"])
  bus.emit(1)
  bus.emit(2)
  expect heard_at_most(edit bus, 1) == "A1 (paused)"
  bus.emit(3, urgent: true)
  expect heard(edit bus) == "A3 A2"
}

test "an event that's passed twice loses the followers that leave meanwhile, and gains none" {
  var bus = Bus.new(wants_all)
  orc = bus.subscribe("O", topics: ["hall"])
  bus.subscribe("H", topics: ["hall"])
  rat = bus.subscribe("R", topics: ["cellar"])
  bus.emit(1, topics: ["hall"])
  bus.emit(2, topics: ["cellar"], urgent: true)
  expect heard_at_most(edit bus, 1) == "R2 (paused)"
  bus.emit(3, topics: ["cellar"], urgent: true)
  expect bus.leave(orc, "hall") and bus.follow(orc, "hall") and bus.follow(rat, "hall")
  bus.emit(4, topics: ["hall"])
  expect heard(edit bus) == "R3 H1 O4 H4 R4"
}
