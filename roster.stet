// Keeps a value for each subscription. The general ones are kept apart from those with topics, so
// that a round can go through them without passing the others.

import sorted { SortedMap }

// A subscription's place in every round, lowest first. Ranks compare by their fields, in order.
pub data Rank {
  reversed_priority: Int,
  number: Int,  // This is higher than the numbers of all earlier subscriptions.
}

Rank is Ordered

pub fn Rank.new(priority: Int, number: Int) -> Rank {
  Rank { reversed_priority: -1 - priority, number }  // Unlike -priority, this can't overflow.
}

pub fn Rank.priority(self) -> Int { -1 - @reversed_priority }

// Returns the highest rank below this one, which nobody need have. A search that starts after it
// starts with this one.
pub fn Rank.just_before(self) -> Rank {
  number = @number.checked_sub(1) else panic("subscriptions are numbered from 0")
  Rank { ..self, number }
}

pub type Roster<Value: Owned> {
  pub readonly general: SortedMap<Rank, Value>,
  pub readonly topical: Map<Rank, Value>,  // These are only ever looked up, so they need no order.
}

pub spec fn Roster.is_valid(self) -> Bool {
  @general.is_valid() and every rank, _ in @topical { not @general.has(rank) }
}

pub fn Roster.new() -> Roster<Value> { Roster { general: SortedMap.new(), topical: Map() } }

pub fn Roster.count(self) -> Size { @general.size + @topical.size }

pub fn Roster.has(self, rank: Rank) -> Bool { @general.has(rank) or @topical.has(rank) }

pub fn Roster.get(self, rank: Rank) -> edit Value? {
  // The first test spares a program with no topics from hashing.
  if not @topical.is_empty() and @topical.has(rank) { return @topical.get(rank) }
  @general.get(rank)
}

// Adds a rank that isn't there yet.
pub inline fn Roster.add(edit self, rank: Rank, take value: Value, is_topical: Bool) {
  if is_topical { @topical[rank] = value } else { _ = @general.put(rank, value) }
}

pub inline fn Roster.remove(edit self, rank: Rank) -> Value? {
  @general.remove(rank) else @topical.swap_remove(rank)
}
