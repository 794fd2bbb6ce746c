// Compares the package with a plain model, through its public interface.

import emitter { Context, Emitter, Scope, Subscription }
import random

// A listener wants the events of one color or of any, whatever their topics.
type Color = red | blue
type Topic = hall | cellar | attic
type Priority = Int where -1 <= it <= 1

// Events and listeners are numbered in the order that they're made.
data Event { number: Int, color: Color }
data Listener { number: Int, color: Color?, calls: Int = 0 }
data Call { listener: Int, event: Int, earlier_calls: Int }

// A u16 picks one of the subscriptions or scopes made so far, whether or not it has ended.
data Request { color: Color?, priority: Priority, once: Bool, scope: u16?, topics: List<Topic>? }

type Action =
  | emit(color: Color, topics: List<Topic>, is_urgent: Bool)
  | subscribe(Request)
  | unsubscribe(u16)
  | follow(u16, Topic)
  | leave(u16, Topic)
  | open_scope
  | end_scope(u16)

// What the handler does in one call. A listener that `switches` to a color wants just that one.
data Reaction { actions: List<Action>, is_failure: Bool, switches: Color? = none }
data Failure {}

// What a call returned, and whether its subscription or scope was live, or its topic followed,
// before and after.
data Answer { before: Bool, returned: Bool, after: Bool }

type Step = act(Action) | dispatch | dispatch_at_most(u8)

fn pick(choice: u16, count: Int) -> Int? {
  if count == 0 { none } else { Int(choice) % count }
}

// The model writes down every listener's turn as soon as an event is emitted, with the event's
// topics that it follows then. Leaving one crosses it off.
data Member {
  request: Request,
  scope: Int?,
  topics: Set<Topic>,
  is_live: Bool = true,
  calls: Int = 0,
}

data Turn { event: Event, is_urgent: Bool, member: Int, topics: Set<Topic> }

fn Member.follows(self, topic: Topic) -> Bool { @is_live and @topics.has(topic) }

data Model {
  members: List<Member> = [],
  is_open: List<Bool> = [],
  turns: Deque<Turn> = Deque(),
  queue: List<(Int, Bool)> = [],  // Each queued event's number, and whether it's urgent.
  events_made: Int = 0,
  log: List<Call> = [],
  answers: List<Answer> = [],
  counts: List<Int> = [],  // How many followed a topic, after each call of `follow` or `leave`.
}

fn Model.act(edit self, action: Action) {
  match action {
    :emit(color, topics, is_urgent) => {
      numbers = List.filled_by(@members.size, number => number)
      for member in numbers.sorted_by(number => -@members[number].request.priority) {
        followed = Set.of(topics).intersection(@members[member].topics)
        @turns.push_back(Turn {
          event: Event { number: @events_made, color },
          is_urgent,
          member,
          topics: followed,
        })
      }

      @queue.push((@events_made, is_urgent))
      @events_made += 1

      // The round that has begun goes first, and then the urgent events. The sort is stable.
      begun = @log.last()?.event
      @turns = Deque.of(
        @turns.into_list().sorted_by(turn => (turn.event.number != begun, not turn.is_urgent))
      )

      @queue.sort_by(queued => (queued.0 != begun, not queued.1))
    }
    :subscribe(request) => {
      scope = if request.scope is some(choice) { pick(choice, @is_open.size) } else { none }
      if scope is some(number) and not @is_open[number] { return }
      @members.push(Member { request, scope, topics: Set.of(request.topics else []) })
    }
    :unsubscribe(choice) => if pick(choice, @members.size) is some(number) {
      @answer(@members[number].is_live)
      @members[number].is_live = false
    }
    :follow(choice, topic) => if pick(choice, @members.size) is some(number) {
      edit member = @members[number]
      before = member.follows(topic)
      can_follow = member.is_live and member.request.topics is not none
      if can_follow { member.topics.add(topic) }
      @answers.push(Answer { before, returned: can_follow and not before, after: can_follow })
      @counts.push(@follower_count(topic))
    }
    :leave(choice, topic) => if pick(choice, @members.size) is some(number) {
      @answer(@members[number].follows(topic))
      @members[number].topics.swap_remove(topic)
      for i in 0..@turns.size {
        if @turns[i].member == number { @turns[i].topics.swap_remove(topic) }
      }

      @counts.push(@follower_count(topic))
    }
    :open_scope => @is_open.push(true)
    :end_scope(choice) => if pick(choice, @is_open.size) is some(number) {
      @answer(@is_open[number])
      @is_open[number] = false
      for edit member in @members {
        if member.scope == number { member.is_live = false }
      }
    }
  }
}

fn Model.answer(edit self, was_live: Bool) {
  @answers.push(Answer { before: was_live, returned: was_live, after: false })
}

fn Model.follower_count(self, topic: Topic) -> Int {
  @members.count(member => member.follows(topic))
}

fn Model.is_due(self, turn: Turn) -> Bool {
  member = @members[turn.member]
  member.is_live
    and (member.request.topics is none or not turn.topics.is_empty())
    and (member.request.color is none or member.request.color == turn.event.color)
}

fn Model.dispatch(edit self, limit: Int?, reactions: [Reaction]) -> Text {
  start = @log.size
  while @log.size - start != limit and @turns.pop_front() is some(turn) {
    if not @is_due(turn) { continue }
    while @queue[0].0 != turn.event.number { @queue.remove(0) }
    edit member = @members[turn.member]
    call = Call { listener: turn.member, event: turn.event.number, earlier_calls: member.calls }
    member.calls += 1
    if member.request.once { member.is_live = false }
    @log.push(call)

    reaction = reactions.get(@log.size - 1) else continue
    if reaction.switches is some(color) { @members[turn.member].request.color = color }
    for action in reaction.actions { @act(action) }
    if reaction.is_failure { return "failed" }
  }

  if not @turns.any(turn => @is_due(turn)) {
    @turns.clear()
    @queue.clear()
    return "finished"
  }

  // A pause drops only a begun event whose round has nothing more due.
  begun = @log.last()?.event
  if not @turns.any(turn => turn.event.number == begun and @is_due(turn)) {
    @turns.retain(turn => turn.event.number != begun)
    @queue.retain(queued => queued.0 != begun)
  }

  "paused"
}

// What a user of the real package keeps beside the emitter.
data User {
  subscriptions: List<Subscription> = [],
  scopes: List<Scope> = [],
  events_made: Int = 0,
  log: List<Call> = [],
  answers: List<Answer> = [],
  counts: List<Int> = [],  // How many followed a topic, after each call of `follow` or `leave`.
}

type Bus = Emitter<Event, Listener, Topic>

fn wants(listener: Listener, event: Event) -> Bool {
  (listener.color else event.color) == event.color
}

fn picked<T: Plain>(choice: u16?, items: [T]) -> T? { items[try pick(try choice, items.size)] }

fn User.next_event(edit self, color: Color) -> Event {
  @events_made += 1
  Event { number: @events_made - 1, color }
}

fn User.act(edit self, edit bus: Bus, action: Action) {
  match action {
    :emit(color, topics, urgent) => bus.emit(@next_event(color), topics, urgent)
    :subscribe(Request { color, priority, once, scope, topics }) => {
      listener = Listener { number: @subscriptions.size, color }
      @subscriptions.push(match picked(scope, @scopes) {
        some(chosen) => bus.subscribe_in(chosen, listener, priority, once, topics) catch _ {
          return
        }
        none => bus.subscribe(listener, priority, once, topics)
      })
    }
    :unsubscribe(choice) => if picked(choice, @subscriptions) is some(it) {
      before = bus.is_subscribed(it)
      returned = bus.unsubscribe(it)
      @answers.push(Answer { before, returned, after: bus.is_subscribed(it) })
    }
    :follow(choice, topic) => if picked(choice, @subscriptions) is some(it) {
      before = bus.is_following(it, topic)
      returned = bus.follow(it, topic)
      @answers.push(Answer { before, returned, after: bus.is_following(it, topic) })
      @counts.push(bus.follower_count(topic))
    }
    :leave(choice, topic) => if picked(choice, @subscriptions) is some(it) {
      before = bus.is_following(it, topic)
      returned = bus.leave(it, topic)
      @answers.push(Answer { before, returned, after: bus.is_following(it, topic) })
      @counts.push(bus.follower_count(topic))
    }
    :open_scope => @scopes.push(bus.open_scope())
    :end_scope(choice) => if picked(choice, @scopes) is some(scope) {
      before = bus.is_open(scope)
      returned = bus.end_scope(scope)
      @answers.push(Answer { before, returned, after: bus.is_open(scope) })
    }
  }
}

fn User.react(edit self, edit context: Context<Event, Listener, Topic>, action: Action) {
  match action {
    :emit(color, topics, urgent) => context.emit(@next_event(color), topics, urgent)
    :subscribe(Request { color, priority, once, scope, topics }) => {
      listener = Listener { number: @subscriptions.size, color }
      @subscriptions.push(match picked(scope, @scopes) {
        some(chosen) => context.subscribe_in(chosen, listener, priority, once, topics) catch _ {
          return
        }
        none => context.subscribe(listener, priority, once, topics)
      })
    }
    :unsubscribe(choice) => if picked(choice, @subscriptions) is some(it) {
      before = context.is_subscribed(it)
      returned = context.unsubscribe(it)
      @answers.push(Answer { before, returned, after: context.is_subscribed(it) })
    }
    :follow(choice, topic) => if picked(choice, @subscriptions) is some(it) {
      before = context.is_following(it, topic)
      returned = context.follow(it, topic)
      @answers.push(Answer { before, returned, after: context.is_following(it, topic) })
      @counts.push(context.follower_count(topic))
    }
    :leave(choice, topic) => if picked(choice, @subscriptions) is some(it) {
      before = context.is_following(it, topic)
      returned = context.leave(it, topic)
      @answers.push(Answer { before, returned, after: context.is_following(it, topic) })
      @counts.push(context.follower_count(topic))
    }
    :open_scope => @scopes.push(context.open_scope())
    :end_scope(choice) => if picked(choice, @scopes) is some(scope) {
      before = context.is_open(scope)
      returned = context.end_scope(scope)
      @answers.push(Answer { before, returned, after: context.is_open(scope) })
    }
  }
}

fn User.handle(
  edit self,
  edit listener: Listener,
  event: Event,
  edit context: Context<Event, Listener, Topic>,
  reactions: [Reaction],
) {
  if context.subscription != @subscriptions[listener.number] { panic("the wrong subscription") }
  @log.push(Call { listener: listener.number, event: event.number, earlier_calls: listener.calls })
  listener.calls += 1

  reaction = reactions.get(@log.size - 1) else return
  if reaction.switches is some(color) { listener.color = color }
  for action in reaction.actions { @react(edit context, action) }
  if reaction.is_failure { fail Failure {} }
}

fn User.dispatch(edit self, edit bus: Bus, limit: Size?, reactions: [Reaction]) -> Text {
  {
    if limit is some(count) {
      outcome = bus.dispatch_at_most(count, (edit listener, event, edit context) => {
        @handle(edit listener, event, edit context, reactions)
      })

      return outcome.name
    }

    bus.dispatch((edit listener, event, edit context) => {
      @handle(edit listener, event, edit context, reactions)
    })
  } catch Failure(_) {
    return "failed"
  }

  "finished"
}

// Takes the steps in both, and returns how many deliveries that made.
fn expect_agreement(steps: [Step], reactions: [Reaction]) -> Int {
  var bus = Bus.new(wants), user = User {}, model = Model {}
  for step in steps {
    match step {
      :act(action) => {
        user.act(edit bus, action)
        model.act(action)
      }
      :dispatch =>
        expect user.dispatch(edit bus, none, reactions) == model.dispatch(none, reactions)
      :dispatch_at_most(limit) => {
        expect user.dispatch(edit bus, Int(limit), reactions)
          == model.dispatch(Int(limit), reactions)
      }
    }

    expect bus.queued_count() == model.queue.size
    expect bus.subscription_count() == model.members.count(member => member.is_live)
    for topic in Topic.all {
      expect bus.follower_count(topic) == model.follower_count(topic)
    }
  }

  for topic in Topic.all {
    expect user.subscriptions.map(it => bus.is_following(it, topic))
      == model.members.map(it => it.follows(topic))
  }

  expect user.log == model.log
  expect user.answers == model.answers
  expect user.counts == model.counts
  expect user.subscriptions.map(it => bus.listener(it)?.calls)
    == model.members.map(it => if it.is_live { some(it.calls) } else { none })
  expect user.subscriptions.map(it => bus.is_subscribed(it)) == model.members.map(it => it.is_live)
  expect user.scopes.map(scope => bus.is_open(scope)) == model.is_open
  user.log.size
}

test "it agrees with the model" (steps: List<Step>, reactions: List<Reaction>) {
  _ = expect_agreement(steps + [Step.dispatch], reactions)
}

fn random_topics(edit rng: random.Rng) -> List<Topic> {
  List.filled_by(rng.below(4), _ => Topic.all[rng.below(3)])
}

fn random_request(edit rng: random.Rng, has_topics: Bool) -> Request {
  Request {
    color: [none, some(Color.red), some(Color.blue)][rng.below(3)],
    priority: rng.below(3) - 1,
    once: rng.below(4) == 0,
    scope: if rng.below(3) == 0 { u16(rng.below(65_536)) } else { none },
    topics: if has_topics and rng.below(4) > 0 { random_topics(edit rng) } else { none },
  }
}

fn random_emit(edit rng: random.Rng, has_topics: Bool) -> Action {
  topics = if has_topics { random_topics(edit rng) } else { [] }
  :emit(Color.all[rng.below(2)], topics, is_urgent: rng.below(4) == 0)
}

fn random_move(edit rng: random.Rng) -> Action {
  (choice, topic) = (u16(rng.below(65_536)), Topic.all[rng.below(3)])
  if rng.below(2) == 0 { :follow(choice, topic) } else { :leave(choice, topic) }
}

fn random_action(edit rng: random.Rng, has_topics: Bool) -> Action {
  match rng.below(if has_topics { 24 } else { 12 }) {
    0..=3 => random_emit(edit rng, has_topics)
    4..=7 => :subscribe(random_request(edit rng, has_topics))
    8 | 9 => :unsubscribe(u16(rng.below(65_536)))
    10 => :open_scope
    11 => :end_scope(u16(rng.below(65_536)))
    12..=15 => random_emit(edit rng, has_topics)
    else => random_move(edit rng)
  }
}

// Generated lists are short, so this makes busy runs. The larger has more listeners than fit in one
// of a SortedMap's blocks.
test "it agrees with the model over a long run" {
  var rng = random.new(each(0..4))
  has_topics = each(false, true)
  var steps = List.filled(4, Step.act(:open_scope))
  for _ in 0..each(10, 1200) {
    steps.push(:act(:subscribe(random_request(edit rng, has_topics))))
  }

  for _ in 0..100 {
    steps.push(:act(random_action(edit rng, has_topics)))
    steps.push(:dispatch_at_most(u8(rng.below(8))))
  }

  reactions = List.filled_by(200, _ => Reaction {
    actions: List.filled_by(rng.below(3), _ => random_action(edit rng, has_topics)),
    is_failure: rng.below(20) == 0,
  })

  expect expect_agreement(steps + List.filled(30, Step.dispatch), reactions) > 200
}

// With few listeners and a backlog of events, following and leaving often change who has a turn.
test "it agrees with the model while a few listeners move between topics" {
  var rng = random.new(each(0..100))
  var steps =
    List.filled_by(4, _ => Step.act(:subscribe(random_request(edit rng, has_topics: true))))
  for _ in 0..60 {
    steps.push(:act(random_emit(edit rng, has_topics: true)))
    steps.push(:act(random_move(edit rng)))
    steps.push(:dispatch_at_most(u8(rng.below(2))))
  }

  reactions =
    List.filled_by(100, _ => Reaction { actions: [random_move(edit rng)], is_failure: false })
  _ = expect_agreement(steps + [Step.dispatch], reactions)
}

// These listeners each want one color, and often switch, so many events are wanted only later.
fn fickle_listeners(edit rng: random.Rng) -> List<Action> {
  List.filled_by(1 + rng.below(3), _ => Action.subscribe(Request {
    ..random_request(edit rng, has_topics: true),
    color: Color.all[rng.below(2)],
    once: false,
  }))
}

fn fickle_reactions(edit rng: random.Rng, can_fail: Bool) -> List<Reaction> {
  List.filled_by(100, _ => Reaction {
    actions: List.filled_by(rng.below(2), _ => random_action(edit rng, has_topics: true)),
    is_failure: can_fail and rng.below(10) == 0,
    switches: Color.all[rng.below(2)],
  })
}

test "it agrees with the model while listeners change what they want between pauses" {
  var rng = random.new(each(0..200))
  var steps = fickle_listeners(edit rng).map(action => Step.act(action))
  for _ in 0..40 {
    for _ in 0..rng.below(4) { steps.push(:act(random_emit(edit rng, has_topics: true))) }
    if rng.below(3) == 0 { steps.push(:act(random_action(edit rng, has_topics: true))) }
    steps.push(:dispatch_at_most(u8(rng.below(2))))
  }

  _ = expect_agreement(steps + [Step.dispatch], fickle_reactions(edit rng, can_fail: true))
}

test "an urgent event during a pause gives the same calls as one from the last handler" {
  var rng = random.new(each(0..200))
  limit = each(0..4)
  var bus = Bus.new(wants), user = User {}
  for action in fickle_listeners(edit rng) { user.act(edit bus, action) }
  for _ in 0..12 { user.act(edit bus, random_emit(edit rng, has_topics: true)) }
  var reactions = fickle_reactions(edit rng, can_fail: false)
  urgent = Action.emit(Color.all[rng.below(2)], Topic.all.list(), is_urgent: true)

  var paused_bus = copy bus, paused_user = copy user
  if paused_user.dispatch(edit paused_bus, limit, reactions) != "paused" { return }
  paused_user.act(edit paused_bus, urgent)
  _ = paused_user.dispatch(edit paused_bus, none, reactions)

  if limit == 0 { user.act(edit bus, urgent) } else { reactions[limit - 1].actions.push(urgent) }
  _ = user.dispatch(edit bus, none, reactions)
  expect paused_user == user
}

test "pausing anywhere gives the same sequence as never pausing" (
  requests: List<Request>,
  actions: List<Action>,
  reactions: List<Reaction>,
  limits: List<u8>,
) {
  var bus = Bus.new(wants), user = User {}
  for request in requests { user.act(edit bus, :subscribe(request)) }
  for action in actions { user.act(edit bus, action) }
  user.act(edit bus, :emit(:red, [:hall, :attic], is_urgent: false))
  user.act(edit bus, :emit(:blue, [], is_urgent: false))

  var paused_bus = copy bus, paused_user = copy user
  for limit in limits {
    _ = paused_user.dispatch(edit paused_bus, Int(limit % 4), reactions)
  }

  while paused_user.dispatch(edit paused_bus, 1, reactions) != "finished" {}
  while user.dispatch(edit bus, none, reactions) != "finished" {}

  expect paused_user == user
}
