// Checks that a turn takes no time for the topics that its follower and its event don't share.

import emitter { Emitter }
import random
import ./usage { compare }

type Bus = Emitter<Int, Int, Int>

fn wants_all(_listener: Int, _event: Int) -> Bool { true }

// Dispatches, and returns how long that took.
fn time_to_drain(edit bus: Bus, expected_calls: Int) -> Duration {
  start = usage.so_far().time
  var calls = 0
  bus.dispatch((edit _listener, _, edit _context) => calls += 1)
  if calls != expected_calls { panic("a large run gave the wrong result") }
  usage.so_far().time - start
}

// Events and followers have 2,001 topics each, and share only -1.
fn one_in_common(is_first: Bool) -> Duration {
  var bus = Bus.new(wants_all)
  for n in 0..2000 {
    bus.subscribe(n, topics: [-1] + List.filled_by(2000, i => 2000 * (n + 1) + i))
  }

  others = List.filled_by(2000, i => i)
  topics = if is_first { [-1] + others } else { others + [-1] }
  for n in 0..2000 { bus.emit(n, topics) }
  time_to_drain(edit bus, 4_000_000)
}

fn wants_even(listener: Int, _event: Int) -> Bool { listener % 2 == 0 }

// Returns a list with the shared topics together at some place, among `count` others.
fn mixed(shared: [Int], first_other: Int, count: Int, edit rng: random.Rng) -> List<Int> {
  others = List.filled_by(count, i => first_other + i)
  at = [0, count / 2, count][rng.below(3)]
  others[..at] + shared + others[at..]
}

// Sends 500 events to 1,000 followers, half of whom decline. The seed picks how many topics they
// share, where each list has those, and which side has more others. In each round, some followers
// leave a shared topic before their turn, if they have another.
fn drawn(seed: Int, others: Int) -> Duration {
  var bus = Bus.new(wants_even), rng = random.new(seed)
  shared = List.filled_by(1 + rng.below(3), i => -1 - i)
  (on_event, on_follower) = [(others, others * 2), (others * 2, others)][rng.below(2)]
  followers = List.filled_by(1000, n => {
    bus.subscribe(n, topics: mixed(shared, 2 * others * (n + 1), on_follower, edit rng))
  })

  var time = 0s
  for n in 0..500 {
    bus.emit(n, topics: mixed(shared, 0, on_event, edit rng))
    if shared.size > 1 {
      topic = shared[rng.below(shared.size)]
      for follower in followers {
        bus.leave(follower, topic)
        bus.follow(follower, topic)
      }
    }

    time += time_to_drain(edit bus, 500)
  }

  time
}

// A follower leaves an event's topics one by one, with a pause after each, but keeps the last.
fn leaving_between_pauses(has_pauses: Bool) -> Duration {
  start = usage.so_far().time
  var bus = Bus.new(wants_all)
  topics = List.filled_by(100_000, i => i)
  follower = bus.subscribe(0, topics: topics)
  bus.emit(0, topics)
  for topic in topics[..topics.size - 1] {
    bus.leave(follower, topic)
    if has_pauses {
      _ = bus.dispatch_at_most(0, (edit _listener, _, edit _context) => {})
    }
  }

  _ = time_to_drain(edit bus, 1)
  usage.so_far().time - start
}

fn main() {
  compare("leaving between pauses", leaving_between_pauses(true), leaving_between_pauses(false))
  compare("the shared topic last", one_in_common(is_first: false), one_in_common(is_first: true))
  for seed in 0..6 {
    compare("drawn lists {seed}", drawn(seed, others: 1000), drawn(seed, others: 0))
  }
}
