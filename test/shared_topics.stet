// Checks that a turn takes no time for the topics that its follower and its event don't share.

import emitter { Emitter }

type Bus = Emitter<Int, Int, Int>

fn wants_all(_listener: Int, _event: Int) -> Bool { true }

// Dispatches, and returns how long that took.
fn time_to_drain(edit bus: Bus, expected_calls: Int) -> Duration {
  start = Clock.monotonic()
  var calls = 0
  bus.dispatch((edit _listener, _, edit _context) => calls += 1)
  if calls != expected_calls { panic("a large run gave the wrong result") }
  Clock.monotonic() - start
}

// The margin is for a busy machine. Going through the topics takes about a hundred times as long.
fn compare(name: Str, time: Duration, baseline: Duration) {
  Console.print("{name}: {time.ms()} ms, against {baseline.ms()} ms")
  if time > baseline * 10 + 500ms { panic("that run was too slow") }
}

// The owner's case 8. Events and followers have 2,001 topics each, and share only -1.
fn one_in_common(is_first: Bool) -> Duration {
  var bus = Bus.new(wants_all)
  for n in 0..2000 {
    bus.subscribe(n, topics: [-1] + List.filled_by(2000, i => 2000 * (n + 1) + i))
  }

  others = List.filled_by(2000, i => i)
  for n in 0..2000 {
    bus.emit(n, topics: if is_first { [-1] + others } else { others + [-1] })
  }

  time_to_drain(edit bus, 4_000_000)
}

fn main() {
  compare("the shared topic last", one_in_common(is_first: false), one_in_common(is_first: true))
}
