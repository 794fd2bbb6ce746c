// This file is only here for its proofs. A generic function is proved for the types and closures
// that it's given, so these give it a handler that can do anything that a Context allows.

import sorted
import ./emitter {
  Context, Core, Emitter, Outcome, Scope, Subscription, deliver_next, find_next_delivery, lend_core,
  pause,
}
import ./state { Call, State }

// A listener is the list of the events that it wants.
pub type Listener = List<Int>
pub type Topic = Int

pub type Action =
  | emit(event: Int, topics: List<Topic>, urgent: Bool)
  | subscribe(listener: Listener, priority: Int, once: Bool, topics: List<Topic>?)
  | subscribe_in(scope: Scope, listener: Listener, priority: Int, once: Bool, topics: List<Topic>?)
  | unsubscribe(Subscription)
  | follow(Subscription, Topic)
  | leave(Subscription, Topic)
  | open_scope
  | end_scope(Scope)
  | change_listener(Listener)
  | give_up

pub data GaveUp {}

fn wants(listener: Listener, event: Int) -> Bool { listener.has(event) }

pub type Bus = Emitter<Int, Listener, Topic>

pub fn new_emitter() -> Bus { Emitter.new(wants) }

// Each call of the handler uses up one list of actions. Returns false if it gives up.
fn act_out(
  edit script: List<List<Action>>,
  edit listener: Listener,
  edit context: Context<Int, Listener, Topic>,
) -> Bool {
  claim context.subscription == old context.subscription
  claim identical(context.event, old context.event)
  claim context.state.keeps_calls(old context.state)

  actions = script.pop() else return true
  for action in actions {
    match action {
      :emit(event, topics, urgent) => context.emit(event, topics, urgent)
      :subscribe(added, priority, once, topics) => context.subscribe(added, priority, once, topics)
      :subscribe_in(scope, added, priority, once, topics) => _ = context.subscribe_in(
        scope, added, priority, once, topics,
      ) catch _ {}
      :unsubscribe(subscription) => context.unsubscribe(subscription)
      :follow(subscription, topic) => context.follow(subscription, topic)
      :leave(subscription, topic) => context.leave(subscription, topic)
      :open_scope => _ = context.open_scope()
      :end_scope(scope) => context.end_scope(scope)
      :change_listener(changed) => listener = changed
      :give_up => return false
    }
  }

  true
}

// A handler that follows a script, and writes down each call that it gets.
pub data Handler { script: List<List<Action>>, visits: ProofOnly<List<Visit>> }

// What one call of the handler was given, and what it left.
pub spec data Visit {
  subscription: Subscription,
  event: Int,
  given: Loan,
  left: Loan,
  has_failed: Bool,
}

pub spec data Loan { listener: Listener, state: State<Int, Listener, Topic> }

fn Handler.handle(
  edit self,
  edit listener: Listener,
  event: Int,
  edit context: Context<Int, Listener, Topic>,
) {
  claim context.subscription == old context.subscription
  claim never panics except [state.out_of_numbers, sorted.SortedMap.count_one_more]

  spec given = Loan { listener, state: context.state }

  has_failed = not act_out(edit @script, edit listener, edit context)
  spec left = Loan { listener, state: context.state }
  spec visit = Visit { subscription: context.subscription, event, given, left, has_failed }
  @visits = proof_only(@visits + [visit])
  if has_failed { fail GaveUp {} }
}

// One step of a dispatch.
fn step(edit bus: Bus, edit handler: Handler) -> Bool {
  claim same as plain_step

  deliver_next(
    edit bus,
    (edit listener, event, edit context) => handler.handle(edit listener, event, edit context),
  )
}

// The delivery has a function of its own, which isn't passed a closure. So the proof about pauses
// can tell that two deliveries from one state are alike, without looking inside them.
fn plain_step(edit bus: Bus, edit handler: Handler) -> Bool {
  subscription = find_next_delivery(edit bus) else return false
  deliver(edit lend_core(edit bus), subscription, edit handler)
  true
}

fn deliver(
  edit core: Core<Int, Listener, Topic>,
  subscription: Subscription,
  edit handler: Handler,
) {
  core.deliver(
    subscription,
    (edit listener, event, edit context) => handler.handle(edit listener, event, edit context),
  )
}

// What a step does.
pub fn describe_step(edit bus: Bus, edit handler: Handler) -> Bool {
  spec before = old bus.core.state
  spec wanted = old bus.core.wants

  claim identical(bus.core.wants, wanted)

  // Only a full counter can make it panic, so the package's checks of its own state never fail.
  claim never panics except [state.out_of_numbers, sorted.SortedMap.count_one_more]

  // With nothing due, it only drops the events that nobody wants.
  claim if succeeds and not result {
    (every call: Call { not before.is_due(call, wanted) })
      and identical(handler, old handler)
      and bus.core.state.queued_count() == 0
      and bus.core.state.keeps_calls(before)
      and bus.core.state.keeps_subscribers(before)
      and bus.core.state.keeps_scopes(before)
      and bus.core.state.revives_nothing(before)
  }

  // Otherwise it records the first call that's due, and calls the handler exactly once, for that.
  claim if fails or result {
    bus.core.state.calls().last() is some(call)
      and handler.visits.last() is some(visit)
      and before.is_next(call, wanted)
      and bus.core.state.calls() == before.calls() + [call]
      and identical(handler.visits, old handler.visits + [visit])
      and visit.is_lent_from(before, call)
      and visit.is_kept_in(bus.core.state)
      and visit.has_failed == fails
  }

  step(edit bus, edit handler)
}

// Whether the handler got this call's listener and event, and an emitter with no other change.
spec fn Visit.is_lent_from(self, before: State<Int, Listener, Topic>, call: Call) -> Bool {
  @subscription == call.subscription
    and before.rounds().get(call.round)?.event == @event
    and before.listener(call.subscription) == @given.listener
    and @given.state.is_after_begin_delivery(before, call)
    and @given.state.rounds() == before.rounds()
    and @given.state.keeps_scopes(before)
    and @given.state.keeps_topics(before)
    and @given.state.revives_nothing(before)
}

// Whether all that the handler did was kept, even if it failed.
spec fn Visit.is_kept_in(self, after: State<Int, Listener, Topic>) -> Bool {
  after.is_after_end_delivery(@left.state, @subscription, @left.listener)
    and after.keeps_events(@left.state)
    and after.keeps_turns(@left.state)
    and after.keeps_topic_turns(@left.state)
    and after.keeps_scopes(@left.state)
    and after.keeps_topics(@left.state)
    and after.revives_nothing(@left.state)
}

// A dispatch is just those steps, until one finds nothing due.
pub fn dispatch(edit bus: Bus, edit handler: Handler) {
  claim same as all_steps

  bus.dispatch(
    (edit listener, event, edit context) => handler.handle(edit listener, event, edit context)
  )
}

fn all_steps(edit bus: Bus, edit handler: Handler) {
  claim same as plain_steps

  while step(edit bus, edit handler) {}
}

fn plain_steps(edit bus: Bus, edit handler: Handler) {
  loop {
    subscription = find_next_delivery(edit bus) else return
    deliver(edit lend_core(edit bus), subscription, edit handler)
  }
}

// With a limit, it takes at most that many.
pub fn dispatch_at_most(edit bus: Bus, limit: Size, edit handler: Handler) -> Outcome {
  claim same as some_steps

  bus.dispatch_at_most(
    limit,
    (edit listener, event, edit context) => handler.handle(edit listener, event, edit context),
  )
}

fn some_steps(edit bus: Bus, limit: Size, edit handler: Handler) -> Outcome {
  claim handler.visits.size <= old handler.visits.size + limit
  claim if succeeds and result is :paused { handler.visits.size == old handler.visits.size + limit }

  for done in 0..limit {
    invariant handler.visits.size == old handler.visits.size + done

    if not step(edit bus, edit handler) { return :finished }
  }

  if pause(edit bus) { :paused } else { :finished }
}

// Pausing at any limits and then resuming ends just as never pausing does: with the same calls of
// the handler in the same order, the same emitter, and the same failure if there's one. The proof
// is a chain, since only loops that are written here can have invariants about this handler. It
// leads to `plain_steps`, as the one from a plain `dispatch` does.
//
// A failure leaves the pauses' bookmarks, so each link puts the old ones back to compare the rest.
pub fn dispatch_with_pauses(edit bus: Bus, edit handler: Handler, limits: [Size]) {
  claim same as paused_steps

  bookmarks = copy bus.bookmarks
  {
    for limit in limits {
      if dispatch_at_most(edit bus, limit, edit handler) is :finished { return }
    }

    dispatch(edit bus, edit handler)
  } catch e {
    bus.bookmarks = bookmarks
    fail e
  }
}

fn paused_steps(edit bus: Bus, edit handler: Handler, limits: [Size]) {
  claim same as paused_plain_steps

  bookmarks = copy bus.bookmarks
  {
    for limit in limits {
      for _ in 0..limit {
        if not step(edit bus, edit handler) { return }
      }

      if not pause(edit bus) { return }
    }

    while step(edit bus, edit handler) {}
  } catch e {
    bus.bookmarks = bookmarks
    fail e
  }
}

// This and `plain_steps` write out each step, so that the proof sees both make the same delivery.
fn paused_plain_steps(edit bus: Bus, edit handler: Handler, limits: [Size]) {
  claim same as plain_steps

  bookmarks = copy bus.bookmarks
  spec var done = 0
  {
    for limit in limits {
      invariant identical(handler, plain_steps.after(done).handler)
      invariant is_level_with(bus, plain_steps.after(done).bus)
      invariant identical(bookmarks, plain_steps.after(done).bus.bookmarks)

      for _ in 0..limit {
        invariant identical(handler, plain_steps.after(done).handler)
        invariant is_level_with(bus, plain_steps.after(done).bus)
        invariant identical(bookmarks, plain_steps.after(done).bus.bookmarks)

        next = find_next_delivery(edit bus)
        prove after_find_next_delivery(plain_steps.after(done).bus) is some(ahead)
          and identical(ahead.0.core, bus.core)
          and ahead.1 == next
        subscription = next else return
        deliver(edit lend_core(edit bus), subscription, edit handler)
        spec done += 1
      }

      prove after_continue_or_drop_round(plain_steps.after(done).bus.core) is not none
      if not pause(edit bus) { return }
    }

    loop {
      invariant identical(handler, plain_steps.after(done).handler)
      invariant is_level_with(bus, plain_steps.after(done).bus)
      invariant identical(bookmarks, plain_steps.after(done).bus.bookmarks)

      next = find_next_delivery(edit bus)
      prove after_find_next_delivery(plain_steps.after(done).bus) is some(ahead)
        and identical(ahead.0.core, bus.core)
        and ahead.1 == next
      subscription = next else return
      deliver(edit lend_core(edit bus), subscription, edit handler)
      spec done += 1
    }
  } catch e {
    bus.bookmarks = bookmarks
    fail e
  }
}

// A pause may drop a finished round early. That makes no difference, because the next step would
// begin by dropping it.
spec fn is_level_with(bus: Bus, unpaused: Bus) -> Bool {
  identical(bus.core, unpaused.core)
    or (after_continue_or_drop_round(unpaused.core) is some(ahead)
      and ahead.1 is none
      and identical(bus.core, ahead.0))
}

// The result is optional so that a proof needn't show that this returns, which it couldn't, since
// listing a round's followers may run out of memory.
fn after_continue_or_drop_round(
  core: Core<Int, Listener, Topic>,
) -> (Core<Int, Listener, Topic>, Subscription?)? {
  var next = copy core
  due = next.continue_or_drop_round()
  (next, due)
}

fn after_find_next_delivery(bus: Bus) -> (Bus, Subscription?)? {
  var next = copy bus
  due = find_next_delivery(edit next)
  (next, due)
}
