// One step of a dispatch: finding the next delivery, and lending the state to a handler for it.
//
// The steps here and in pause.stet aren't methods, so that the Emitter's claims about every method
// are about its public calls alone.

part of emitter

// All that a delivery can see. The bookmarks are outside it, so no delivery depends on where
// earlier dispatches paused.
internal type Core<Event: Owned, Listener: Owned, Topic: Key + Copy> {
  internal readonly wants: fn(Listener, Event) -> Bool,
  internal readonly state: Box<State<Event, Listener, Topic>>,

  // An empty State, which stands in while a handler has the real one. With the Boxes, that makes a
  // delivery swap two pointers. Moving a whole State, and making an empty one, is much slower.
  spare: Box<State<Event, Listener, Topic>>? = none,
}
  // Between deliveries, every subscription has its listener, and the queue has all its events.
  claim every subscription: Subscription { not @state.has_lent(subscription) }
  claim @state.holds_current_event()
  claim if @spare is some(empty) { empty.is_new() }

// Makes the delivery that's due next, or returns false if there's none. Most of its claims are on
// `step`, in proved.stet, since they have to name what the handler saw.
internal fn deliver_next<Event: Owned, Listener: Owned, Topic: Key + Copy, E>(
  edit emitter: Emitter<Event, Listener, Topic>,
  handle: fn(edit Listener, Event, edit Context<Event, Listener, Topic>) fails E,
) -> Bool fails E {
  claim identical(emitter.core.wants, old emitter.core.wants)
  claim if succeeds and not result { emitter.queued_count() == 0 }
  claim if succeeds and result { emitter.core.state.has_round_begun() }
  claim Core.deliver.calls.size == if fails or result { 1 } else { 0 }

  subscription = find_next_delivery(edit emitter) else return false
  emitter.core.deliver(subscription, handle)
  true
}

// Returns who is to be called next, or none once the queue is empty. It starts with the same step
// as a pause, which is how proved.stet shows that a pause in between changes nothing.
internal fn find_next_delivery<Event: Owned, Listener: Owned, Topic: Key + Copy>(
  edit emitter: Emitter<Event, Listener, Topic>,
) -> Subscription? {
  claim emitter.core.only_drops_events(old emitter.core)
  claim emitter.core.state.is_after_search(old emitter.core.state, emitter.core.wants, result)
  claim (result is none) == (emitter.queued_count() == 0)
  claim terminates
  claim never panics

  next = emitter.core.continue_or_drop_round() else emitter.core.drop_until_due()
  if next is none { emitter.bookmarks = Bookmarks.new() }  // One may hold a long list of followers.
  next
}

// What a search leaves alone, even as it drops events.
spec fn Core.only_drops_events(self, before: Core<Event, Listener, Topic>) -> Bool {
  identical(@wants, before.wants)
    and @state.revives_nothing(before.state)
    and @state.keeps_calls(before.state)
    and @state.keeps_topics(before.state)
    and @state.keeps_scopes(before.state)
}

// These two only pass `wants` on to the State. With no function for an argument, a proof can tell
// that two calls from one state are alike.
internal fn Core.continue_or_drop_round(edit self) -> Subscription? {
  @state.continue_or_drop_round(@wants)
}

internal fn Core.drop_until_due(edit self) -> Subscription? { @state.drop_until_due(@wants) }

internal fn Core.deliver<Event: Owned, Listener: Owned, Topic: Key + Copy, E>(
  edit self,
  subscription: Subscription,
  handle: fn(edit Listener, Event, edit Context<Event, Listener, Topic>) fails E,
) fails E {
  var (delivery, context) = @lend(subscription)
  handle(edit delivery.listener, delivery.event, edit context) catch e {
    @spare = replace(edit @state, take_back(context, delivery))
    fail e
  }

  // The event that goes back is still that of the current round.
  prove identical(context.event, some(delivery.event))
  prove identical(context.state.current_event(), some(delivery.event))
  @spare = replace(edit @state, take_back(context, delivery))
}

// Begins a delivery, and moves the state into its Context. With these lines in `deliver`, the
// `same as` claims in proved.stet wouldn't go through.
fn Core.lend(
  edit self,
  subscription: Subscription,
) -> (Delivery<Event, Listener>, Context<Event, Listener, Topic>) {
  claim result.0.subscription == subscription and result.1.subscription == subscription

  delivery = @state.begin_delivery(subscription)
  context = Context {
    subscription,
    state: replace(edit @state, @spare.take() else Box.of(State.new())),
    event: proof_only(some(delivery.event)),
  }

  (delivery, context)
}

// Returns the state that was lent to a handler, with the listener and the event back in it.
fn take_back<Event: Owned, Listener: Owned, Topic: Key + Copy>(
  take context: Context<Event, Listener, Topic>,
  take delivery: Delivery<Event, Listener>,
) -> Box<State<Event, Listener, Topic>> {
  if context.subscription != delivery.subscription {
    panic("a handler swapped its Context with another emitter's")
  }

  end_delivery(context, delivery)
}

// This is apart from that check so that it can claim never to panic, which shortens a long proof.
fn end_delivery<Event: Owned, Listener: Owned, Topic: Key + Copy>(
  take context: Context<Event, Listener, Topic>,
  take delivery: Delivery<Event, Listener>,
) -> Box<State<Event, Listener, Topic>> {
  claim never panics

  var returned = take context.state
  returned.end_delivery(delivery)
  returned
}

// This is for proved.stet, which makes deliveries with nothing else in sight.
internal fn lend_core<Event: Owned, Listener: Owned, Topic: Key + Copy>(
  emitter: Emitter<Event, Listener, Topic>,
) -> edit Core<Event, Listener, Topic> {
  emitter.core
}
