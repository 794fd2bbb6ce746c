// Queueing events, listing their followers, and dropping them when their rounds are over.

part of state

// Up to this many of an event's topics are quicker to compare with each other than to hash.
const few_topics = 8

type Queued<Event: Owned, Topic: Key + Copy> {
  event: Event?,  // This is none only while a Delivery holds the event.
  audience: Int,  // The next number when it was emitted. Those who joined since then miss it.
  topics: Box<EventTopics<Topic>>?,  // The Box keeps an event with none small.
}

type EventTopics<Topic: Key + Copy> {
  list: List<Topic>,                  // Each is listed once.
  invited: List<Invitation>? = none,  // Their followers, once the event has reached the front.
}

fn EventTopics.new(topics: [Topic]) -> EventTopics<Topic> {
  from topics

  claim every topic: Topic { result.list.has(topic) == topics.has(topic) }
  claim result.invited is none

  if topics.size <= few_topics and not has_repeats(topics) {
    EventTopics { list: copy topics }
  } else {
    EventTopics { list: Set.of(topics).into_list() }
  }
}

fn has_repeats<Topic: Key + Copy>(topics: [Topic]) -> Bool {
  for i in 1..topics.size {
    if topics[..i].has(topics[i]) { return true }
  }

  false
}

// Returns the invitations that the event keeps, or none if it has topics and no list yet.
fn Queued.invited(self) -> [Invitation]? {
  topics = @topics else return []
  (try topics.invited)[..]
}

// Merges the followers of an event's topics into a new list, since an event may have too many
// topics to look at each for every delivery. Nobody can gain a turn afterward.
fn Queued.invitations(self, followers: Followers<Topic>) -> List<Invitation> {
  claim result.is_sorted()
  claim every invitation: Invitation { result.has(invitation) == @honors(invitation, followers) }

  topics = @topics else return []
  followers.invitations(topics.list, @audience)
}

fn Queued.honors(self, invitation: Invitation, followers: Followers<Topic>) -> Bool {
  @topics is some(topics) and followers.honors(invitation, topics.list, @audience)
}

spec fn Queued.is_covered_by(self, invited: [Invitation], followers: Followers<Topic>) -> Bool {
  every invitation: Invitation {
    if @honors(invitation, followers) { invited.has(invitation) }
  }
}

// Other claims call this, so without a claim of its own, a slip in it would change what those mean.
pub fn State.queued_count(self) -> Size {
  claim result == @history.rounds.size - @round()

  @queue.count()
}

pub fn State.emit(edit self, take event: Event, topics: [Topic], urgent: Bool) {
  from topics

  claim @is_after_emit(old self, event, topics, urgent)
  claim never panics

  @history = proof_only(@history.with_round(@round_for(urgent), event, urgent))
  distinct = if topics.is_empty() { none } else { some(Box.of(EventTopics.new(topics))) }
  queued = Queued { event, audience: @next_number, topics: distinct }
  spec added = queued

  // If a round were interrupted, its listeners would disagree about which event came first.
  has_begun = @last_called is not none
  if urgent { @queue.push_urgent(queued, keeps_first: has_begun) } else { @queue.push(queued) }

  // The queue has changed just as the history did.
  spec place = old @round_for(urgent) - old @round()
  prove identical(@queue.at(place), added)
  prove every i in 0..place { identical(@queue.at(i), (old @queue).at(i)) }
  prove every i in place + 1..@queue.count() { identical(@queue.at(i), (old @queue).at(i - 1)) }

  invite_to_first(edit @queue, @followers)
}

// The event takes its round, and those that it passes each move back by one, with the turns that
// they had. The general listeners get a turn, as does everyone who now follows one of its topics.
pub spec fn State.is_after_emit(
  self,
  before: State<Event, Listener, Topic>,
  event: Event,
  topics: [Topic],
  urgent: Bool,
) -> Bool {
  round = before.round_for(urgent)
  emission = Emission { event, is_urgent: urgent, number: before.history.rounds.size }
  @history.adds_round(before.history, round, emission)
    and @queue.count() == before.queue.count() + 1
    and identical(@subscribers, before.subscribers)
    and (every call: Call, topic: Topic {
      if call.round == round {
        @is_waiting_on(call, topic)
          == (topics.has(topic) and @is_following(call.subscription, topic))
      } else {
        @is_waiting_on(call, topic) == before.is_waiting_on(call.before_adding(round), topic)
      }
    })
    and every call: Call {
      if call.round == round {
        @is_waiting(call)
          == (@is_general(call.subscription)
            or any topic in topics { @is_following(call.subscription, topic) })
      } else {
        @is_waiting(call) == before.is_waiting(call.before_adding(round))
      }
    }
}

fn State.drop_first(edit self) {
  claim old @queue.is_empty() or @round() == old @round() + 1
  claim not @has_round_begun() and @holds_current_event()
  claim every i in 0..@queue.count() { @queue.at(i).is_same_event((old @queue).at(i + 1)) }
  claim @keeps_later_turns(old self)
  claim never panics
  claim terminates

  spec before = self
  _ = @queue.pop()
  @last_called = none
  invite_to_first(edit @queue, @followers)
  prove every i in 0..@queue.count() { before.holds_event(i + 1) and @holds_event(i) }
}

// Gives the event at the front its list of followers, unless it has one. An event may lose the
// front to urgent ones many times, and keeps its list meanwhile.
fn invite_to_first<Event: Owned, Topic: Key + Copy>(
  edit queue: Queue<Queued<Event, Topic>>,
  followers: Followers<Topic>,
) {
  claim queue.count() == old queue.count() and queue.urgent_end() == old queue.urgent_end()
  claim every i in 1..queue.count() { identical(queue.at(i), (old queue).at(i)) }
  claim if queue.count() > 0 { queue.at(0).is_after_invite((old queue).at(0), followers) }
  claim never panics
  claim terminates

  edit first = queue.first() else return
  edit topics = first.topics else return
  if topics.invited is none {
    topics.invited = followers.invitations(topics.list, first.audience)
  }
}

spec fn Queued.is_after_invite(
  self,
  before: Queued<Event, Topic>,
  followers: Followers<Topic>,
) -> Bool {
  @is_same_event(before)
    and @invited() is some(invited)
    and if before.invited() is not none {
      identical(self, before)
    } else {
      invited.is_sorted() and every it: Invitation { invited.has(it) == @honors(it, followers) }
    }
}

// Whether two are alike, apart from a list of followers.
spec fn Queued.is_same_event(self, other: Queued<Event, Topic>) -> Bool {
  identical(@event, other.event)
    and @audience == other.audience
    and identical(@topics?.list, other.topics?.list)
}

// The event at the front of the queue, or none if the queue is empty.
pub spec fn State.current_event(self) -> Event? { @history.rounds.get(@round())?.event }

// Whether that event is at the front of the queue, and not away in a Delivery.
pub spec fn State.holds_current_event(self) -> Bool {
  if @queue.count() > 0 { @holds_event(0) }
}

spec fn State.holds_event(self, position: Int) -> Bool {
  @queue.get(position) is some(queued)
    and queued.event is some(event)
    and identical(some(event), @history.rounds.get(@round() + position)?.event)
}

// Whether the same events are queued, since those always have the last rounds.
pub spec fn State.keeps_events(self, before: State<Event, Listener, Topic>) -> Bool {
  @queue.count() == before.queue.count() and identical(@history.rounds, before.history.rounds)
}
