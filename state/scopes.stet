// Scopes, which group subscriptions so that they can be ended together.

part of state

// Identifies a group of subscriptions that end together. Use it only with the emitter that made it.
pub type Scope { number: Int }

pub Scope is Equal

Scope is Shown {
  fn text(self) -> Text { "scope {@number}" }
}

// A listener couldn't be subscribed, because its scope had already ended.
pub data ScopeEnded {}

ScopeEnded is Shown {
  fn text(self) -> Text { "can't subscribe in a scope that has ended" }
}

// Other claims call this, so without a claim of its own, a slip in it would change what those mean.
pub fn State.is_open(self, scope: Scope) -> Bool {
  claim result == (@scopes.get(scope) is not none)

  @scopes.has(scope)
}

spec fn State.has_scope_ended(self, scope: Scope) -> Bool {
  scope.number < @scopes_made and not @is_open(scope)
}

pub fn State.open_scope(edit self) -> Scope {
  claim @is_after_open_scope(old self, result)

  scope = Scope { number: @scopes_made }
  @scopes_made = @scopes_made.checked_add(1) else out_of_numbers()
  @scopes[scope] = CompactMap.new()
  scope
}

pub spec fn State.is_after_open_scope(
  self,
  before: State<Event, Listener, Topic>,
  scope: Scope,
) -> Bool {
  @is_open(scope)
    and not before.is_open(scope)
    and not before.has_scope_ended(scope)
    and @keeps_other_scopes(before, scope)
    and identical(@subscribers, before.subscribers)
}

pub fn State.subscribe_in(
  edit self,
  scope: Scope,
  take listener: Listener,
  priority: Int,
  once: Bool,
  topics: [Topic]?,
) -> Subscription fails ScopeEnded {
  from topics

  claim fails == not (old self).is_open(scope)
  claim if fails {
    identical(self, old self)
  } else {
    @is_after_subscribe(old self, listener, priority, once, scope, topics, result)
  }

  if not @is_open(scope) { fail ScopeEnded {} }
  @subscribe(listener, priority, once, scope, topics)
}

pub fn State.end_scope(edit self, scope: Scope) -> Bool {
  claim @is_after_end_scope(old self, scope, result)
  claim never panics

  members = @scopes.swap_remove(scope) else return false
  for member, _ in members.entries {
    invariant @subscribers.is_valid()
    invariant every other: Subscription {
      if members.entries.has(other) and not _rest.has(other) {
        not @subscribers.has(other.rank)
      } else {
        identical(@subscribers.get(other.rank), (old @subscribers).get(other.rank))
      }
    }

    invariant every other: Subscription, topic: Topic {
      if members.entries.has(other) and not _rest.has(other) {
        @followers.since(other.rank, topic) is none
      } else {
        @followers.since(other.rank, topic) == (old @followers).since(other.rank, topic)
      }
    }

    invariant every rank: Rank {
      if @subscribers.has(rank) {
        @subscribers.topical.has(rank) == (old @subscribers).topical.has(rank)
      }
    }

    _ = @subscribers.remove(member.rank)
    @followers.forget(member.rank)
  }

  true
}

pub spec fn State.is_after_end_scope(
  self,
  before: State<Event, Listener, Topic>,
  scope: Scope,
  was_open: Bool,
) -> Bool {
  was_open == before.is_open(scope)
    and not @is_open(scope)
    and (if was_open { @has_scope_ended(scope) })
    and @keeps_other_scopes(before, scope)
    and every subscription: Subscription {
      if before.subscriber(subscription) is some(found) and found.scope == scope {
        @has_ended(subscription)
      } else {
        identical(@subscriber(subscription), before.subscriber(subscription))
      }
    }
}

pub spec fn State.keeps_scopes(self, before: State<Event, Listener, Topic>) -> Bool {
  every scope: Scope { @is_open(scope) == before.is_open(scope) }
}

spec fn State.keeps_other_scopes(
  self,
  before: State<Event, Listener, Topic>,
  changed: Scope,
) -> Bool {
  every other: Scope { other == changed or @is_open(other) == before.is_open(other) }
}
