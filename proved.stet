// This file is only here for its proofs. A generic function is proved for the types and closures
// that it's given, so these give it a handler that can do anything that a Context allows.

import ./emitter { Context, Emitter, Outcome, Scope, Subscription }

// A listener is the list of the events that it wants.
pub type Listener = List<Int>

pub type Action =
  | emit(Int)
  | subscribe(Listener, Int, Bool)
  | subscribe_in(Scope, Listener, Int, Bool)
  | unsubscribe(Subscription)
  | open_scope
  | end_scope(Scope)
  | change_listener(Listener)
  | give_up

pub data GaveUp {}

fn wants(listener: Listener, event: Int) -> Bool { listener.has(event) }

pub fn new_emitter() -> Emitter<Int, Listener> { Emitter.new(wants) }

// Each call of the handler uses up one list of actions.
fn follow(
  edit script: List<List<Action>>,
  edit listener: Listener,
  edit context: Context<Int, Listener>,
) {
  claim context.subscription == old context.subscription

  actions = script.pop() else return
  for action in actions {
    match action {
      :emit(event) => context.emit(event)
      :subscribe(added, priority, once) => context.subscribe(added, priority, once)
      :subscribe_in(scope, added, priority, once) =>
        context.subscribe_in(scope, added, priority, once)
      :unsubscribe(subscription) => context.unsubscribe(subscription)
      :open_scope => _ = context.open_scope()
      :end_scope(scope) => context.end_scope(scope)
      :change_listener(changed) => listener = changed
      :give_up => fail GaveUp {}
    }
  }
}

pub fn dispatch(edit bus: Emitter<Int, Listener>, edit script: List<List<Action>>) {
  bus.dispatch((edit listener, _, edit context) => follow(edit script, edit listener, edit context))
}

pub fn dispatch_at_most(
  edit bus: Emitter<Int, Listener>,
  limit: Size,
  edit script: List<List<Action>>,
) -> Outcome {
  bus.dispatch_at_most(
    limit,
    (edit listener, _, edit context) => follow(edit script, edit listener, edit context),
  )
}
