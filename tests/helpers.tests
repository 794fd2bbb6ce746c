// Dispatches for the example tests. Each returns its deliveries as text, with the listener and then
// the event of each, as in "A1 B1".

import emitter { Context, Emitter }

pub fn heard<Event: Owned + Shown, Listener: Owned + Shown, Topic: Key + Copy>(
  edit bus: Emitter<Event, Listener, Topic>,
) -> Text {
  heard_with(edit bus, (edit _listener, _, edit _context) => {})
}

// Also calls `react` for each delivery.
pub fn heard_with<Event: Owned + Shown, Listener: Owned + Shown, Topic: Key + Copy>(
  edit bus: Emitter<Event, Listener, Topic>,
  react: fn(edit Listener, Event, edit Context<Event, Listener, Topic>),
) -> Text {
  var log = List<Text>()
  bus.dispatch((edit listener, event, edit context) => {
    log.push("{listener}{event}")
    react(edit listener, event, edit context)
  })

  log.join(" ")
}

// These two have a limit, and add how the dispatch ended, as in "A1 B1 (paused)".

pub fn heard_at_most<Event: Owned + Shown, Listener: Owned + Shown, Topic: Key + Copy>(
  edit bus: Emitter<Event, Listener, Topic>,
  limit: Size,
) -> Text {
  heard_at_most_with(edit bus, limit, (edit _listener, _, edit _context) => {})
}

pub fn heard_at_most_with<Event: Owned + Shown, Listener: Owned + Shown, Topic: Key + Copy>(
  edit bus: Emitter<Event, Listener, Topic>,
  limit: Size,
  react: fn(edit Listener, Event, edit Context<Event, Listener, Topic>),
) -> Text {
  var log = List<Text>()
  outcome = bus.dispatch_at_most(limit, (edit listener, event, edit context) => {
    log.push("{listener}{event}")
    react(edit listener, event, edit context)
  })

  log.push("({outcome.name})")
  log.join(" ")
}
