// A map whose memory goes by its size. A plain Map keeps room for the most that it ever held, which
// adds up when each of many topics, subscriptions or scopes has one.

// A small map keeps its room, so that one key coming and going doesn't allocate.
const least_room = 8

pub type CompactMap<K: Key + Copy, V: Plain> {
  pub readonly entries: Map<K, V>,
  room: Size,  // The most entries that it has had since it last gave back its spare memory.
}
  claim @entries.size <= @room <= max(4 * @entries.size, least_room)

pub fn CompactMap.new() -> CompactMap<K, V> { CompactMap { entries: Map(), room: 0 } }

// Returns false if it has the key already, and then keeps the earlier value.
pub fn CompactMap.add(edit self, key: K, value: V) -> ignorable Bool {
  from key

  size = @entries.size
  _ = @entries.position_or_insert(key, value)
  @room = max(@room, @entries.size)
  @entries.size > size
}

// Returns false if it didn't have the key.
pub fn CompactMap.remove(edit self, key: K) -> ignorable Bool {
  if @entries.swap_remove(key) is none { return false }

  // Three quarters of the entries have gone by then, and their removals pay for moving the rest.
  if @room > max(4 * @entries.size, least_room) {
    @entries.shrink_to_fit()
    @room = @entries.size
  }

  true
}
