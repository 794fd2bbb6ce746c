// Events and listeners that have to be released when they're dropped, as an open file does.

import emitter { Context, Emitter, Scope }

type Entry = heard(Int) | event_released(Int) | listener_released(Int)

port Journal {
  note(entry: Entry)
}

type Notebook { entries: List<Entry> = [] }

Notebook is Journal {
  fn note(edit self, entry: Entry) { @entries.push(entry) }
}

with Journal = Notebook {}

// Each is numbered in the order that it's made.
unique type Event { number: Int } cleanup Journal.note(:event_released(number))
unique type Listener { number: Int } cleanup Journal.note(:listener_released(number))

type Bus = Emitter<Event, Listener, Int>

fn wants(listener: Listener, event: Event) -> Bool { (listener.number + event.number) % 3 != 2 }

test "an event with a cleanup is released once every listener has heard it" {
  var bus = Bus.new(wants)
  bus.subscribe(Listener { number: 0 })
  bus.subscribe(Listener { number: 1 })
  bus.emit(Event { number: 0 })
  bus.dispatch((edit _listener, event, edit _context) => Journal.note(:heard(event.number)))
  expect Journal.entries == [:heard(0), :heard(0), :event_released(0)]
}

test "an urgent event is released after its own round, and one that it passes is kept for later" {
  var bus = Bus.new(wants)
  bus.subscribe(Listener { number: 0 })
  bus.emit(Event { number: 0 })
  bus.emit(Event { number: 1 })
  bus.emit(Event { number: 3 }, urgent: true)
  bus.dispatch((edit _listener, event, edit context) => {
    Journal.note(:heard(event.number))
    if event.number == 0 { context.emit(Event { number: 4 }, urgent: true) }
  })

  expect Journal.entries == [3, 0, 4, 1].flat_map(n => [Entry.heard(n), :event_released(n)])

  bus.emit(Event { number: 5 }, urgent: true)
  _ = take bus
  expect Journal.entries.count(entry => entry == :event_released(5)) == 1
}

fn wants_own(listener: Listener, event: Event) -> Bool { listener.number == event.number }

test "a pause releases no unwanted event, and the next dispatch releases each as it goes past" {
  var bus = Bus.new(wants_own)
  bus.subscribe(Listener { number: 2 })
  bus.emit(Event { number: 1 })
  bus.emit(Event { number: 2 })
  bus.emit(Event { number: 3 }, urgent: true)
  outcome = bus.dispatch_at_most(0, (edit _listener, event, edit _context) => {
    Journal.note(:heard(event.number))
  })

  expect outcome is :paused and Journal.entries.is_empty()
  bus.dispatch((edit _listener, event, edit _context) => Journal.note(:heard(event.number)))
  expect Journal.entries == [:event_released(3), :event_released(1), :heard(2), :event_released(2)]
}

type Action =
  | emit
  | emit_on_topic
  | subscribe(once: Bool)
  | subscribe_to_topic(once: Bool)
  | subscribe_in_scope
  | replace_scope
  | unsubscribe_self
  | give_up

// What's done before a dispatch, its limit, and what each call of its handler does.
data Run { actions: List<Action>, limit: u8?, reactions: List<List<Action>> }
data GaveUp {}

type User { scope: Scope, events_made: Int = 0, listeners_made: Int = 0, calls: Int = 0 }

fn User.next_event(edit self) -> Event {
  @events_made += 1
  Event { number: @events_made - 1 }
}

fn User.next_listener(edit self) -> Listener {
  @listeners_made += 1
  Listener { number: @listeners_made - 1 }
}

fn User.act(edit self, edit bus: Bus, action: Action) {
  match action {
    :emit => bus.emit(@next_event())
    :emit_on_topic => bus.emit(@next_event(), topics: [0])
    :subscribe(once) => bus.subscribe(@next_listener(), once: once)
    :subscribe_to_topic(once) => bus.subscribe(@next_listener(), once: once, topics: [0])
    :subscribe_in_scope => bus.subscribe_in(@scope, @next_listener())
    :replace_scope => {
      bus.end_scope(@scope)
      @scope = bus.open_scope()
    }
    :unsubscribe_self | :give_up => {}
  }
}

fn User.handle(edit self, event: Event, edit context: Context<Event, Listener, Int>, run: Run) {
  Journal.note(:heard(event.number))
  @calls += 1
  for action in run.reactions.get(@calls - 1) else return {
    match action {
      :emit => context.emit(@next_event())
      :emit_on_topic => context.emit(@next_event(), topics: [0])
      :subscribe(once) => context.subscribe(@next_listener(), once: once)
      :subscribe_to_topic(once) => context.subscribe(@next_listener(), once: once, topics: [0])
      :subscribe_in_scope => context.subscribe_in(@scope, @next_listener())
      :replace_scope => {
        context.end_scope(@scope)
        @scope = context.open_scope()
      }
      :unsubscribe_self => context.unsubscribe(context.subscription)
      :give_up => fail GaveUp {}
    }
  }
}

fn User.dispatch(edit self, edit bus: Bus, run: Run) {
  @calls = 0
  if run.limit is some(limit) {
    _ = bus.dispatch_at_most(Int(limit % 4), (edit _listener, event, edit context) => {
      @handle(event, edit context, run)
    })
  } else {
    bus.dispatch((edit _listener, event, edit context) => @handle(event, edit context, run))
  }
}

// Checks that events are heard only between the previous one's release and their own, and that
// nothing is released twice. Returns how many events and listeners have been released.
fn count_releases(entries: [Entry]) -> (Int, Int) {
  var events = 0, listeners = Set<Int>()
  for entry in entries {
    match entry {
      :heard(number) => expect number == events
      :event_released(number) => {
        expect number == events
        events += 1
      }
      :listener_released(number) => expect listeners.add(number)
    }
  }

  (events, listeners.size)
}

test "each event and listener is released once, when the emitter is done with it" (
  runs: List<Run>,
) {
  var bus = Bus.new(wants)
  var user = User { scope: bus.open_scope() }
  for run in runs {
    for action in [Action.subscribe_in_scope, :emit] + run.actions { user.act(edit bus, action) }
    user.dispatch(edit bus, run) catch GaveUp(_) {}

    (events, listeners) = count_releases(Journal.entries)
    expect events == user.events_made - bus.queued_count()
    expect listeners == user.listeners_made - bus.subscription_count()
  }

  // Dropping the emitter releases the rest, in no particular order.
  _ = take bus
  for number in 0..user.events_made {
    expect Journal.entries.count(entry => entry == :event_released(number)) == 1
  }

  for number in 0..user.listeners_made {
    expect Journal.entries.count(entry => entry == :listener_released(number)) == 1
  }
}
