// The record of an emitter's rounds and calls, by which claims speak of order. A round is one
// event's trip past the listeners. Nothing here is compiled.

part of state

// All that has happened to an emitter.
spec data History<Event: Owned> {
  rounds: List<Emission<Event>>,  // Those that are over, and then those of the queued events.
  one_shots: List<Subscription>,
  calls: List<Call>,
}

// Its number is how many events were emitted before it.
pub spec data Emission<Event: Owned> { event: Event, is_urgent: Bool, number: Int }

spec fn Emission.may_precede(self, other: Emission<Event>) -> Bool {
  @number < other.number or (@is_urgent and not other.is_urgent)
}

spec fn History.with_round(self, round: Int, event: Event, is_urgent: Bool) -> History<Event> {
  emission = Emission { event, is_urgent, number: @rounds.size }
  History { ..self, rounds: @rounds[..round] + [emission] + @rounds[round..] }
}

// Whether just this round was added, and after every round that has had a call.
spec fn History.adds_round(
  self,
  before: History<Event>,
  round: Int,
  emission: Emission<Event>,
) -> Bool {
  identical(@rounds, before.rounds[..round] + [emission] + before.rounds[round..])
    and every call in before.calls { call.round < round }
}

// A call of one listener with one event. The round is that event's position in `rounds`.
pub spec data Call { round: Int, subscription: Subscription }

// The same turn, as it was numbered before a round was added.
spec fn Call.before_adding(self, added: Int) -> Call {
  Call { ..self, round: if @round > added { @round - 1 } else { @round } }
}

spec fn Call.precedes(self, other: Call) -> Bool {
  if @round != other.round { return @round < other.round }
  @subscription.precedes(other.subscription)
}

pub spec fn State.rounds(self) -> [Emission<Event>] { @history.rounds }

pub spec fn State.calls(self) -> [Call] { @history.calls }

// The round of the event at the front of the queue.
pub spec fn State.round(self) -> Int { @history.rounds.size - @queue.count() }

// Whether a listener has been called in that round.
pub spec fn State.has_round_begun(self) -> Bool { @last_called is not none }

// The round that a new event would take. State's claims about the order allow no other.
spec fn State.round_for(self, urgent: Bool) -> Int {
  if not urgent { return @history.rounds.size }
  @round() + max(@queue.urgent_end(), if @has_round_begun() { 1 } else { 0 })
}

pub spec fn State.keeps_calls(self, before: State<Event, Listener, Topic>) -> Bool {
  @history.calls == before.history.calls
}

// Whether every event that has left the queue since was that of the last call, or ahead of it.
pub spec fn State.keeps_unheard_events(self, before: State<Event, Listener, Topic>) -> Bool {
  @round() == before.round() or (@history.calls.last() is some(call) and @round() <= call.round + 1)
}
