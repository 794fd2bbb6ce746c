// A queue in which urgent items go ahead of ordinary ones. Each kind has a lane, so adding one
// doesn't go through the others.

pub type Queue<Item: Any> {
  ahead: Deque<Item>,  // The urgent items, after any first item that they weren't allowed to pass.
  behind: Deque<Item>,

  // How many of each kind have been pushed. These wrap, since only their differences matter.
  urgent_count: Int = 0,
  ordinary_count: Int = 0,
}

// A lane's positions. Its items have consecutive numbers, and keep them as others come and go.
pub data Lane { start: Size, size: Size, first_number: Int }

pub fn Queue.new() -> Queue<Item> { Queue { ahead: Deque(), behind: Deque() } }

pub fn Queue.count(self) -> Size { @ahead.size + @behind.size }

pub fn Queue.is_empty(self) -> Bool { @ahead.is_empty() and @behind.is_empty() }

pub fn Queue.first(self) -> edit Item? {
  if @ahead.is_empty() { return @behind.first() }
  @ahead.first()
}

pub fn Queue.pop(edit self) -> Item? {
  if @ahead.is_empty() { @behind.pop_front() } else { @ahead.pop_front() }
}

pub fn Queue.push(edit self, take item: Item) {
  @behind.push_back(item)
  @ordinary_count = @ordinary_count +% 1
}

// Adds an item after the urgent ones. With `keeps_first`, the first item stays first, whatever its
// kind.
pub fn Queue.push_urgent(edit self, take item: Item, keeps_first: Bool) {
  if keeps_first and @ahead.is_empty() {
    if @behind.pop_front() is some(first) { @ahead.push_back(first) }
  }

  @ahead.push_back(item)
  @urgent_count = @urgent_count +% 1
}

pub fn Queue.lane(self, urgent: Bool) -> Lane {
  if urgent {
    Lane { start: 0, size: @ahead.size, first_number: @urgent_count -% @ahead.size }
  } else {
    Lane { start: @ahead.size, size: @behind.size, first_number: @ordinary_count -% @behind.size }
  }
}

pub fn Queue.popped_count(self) -> Int { @urgent_count +% @ordinary_count -% @count() }

// Positions count through the two lanes as one sequence.
pub fn Queue.get(self, position: Int) -> edit Item? {
  if position < @ahead.size { return @ahead.get(position) }
  @behind.get(position - @ahead.size)
}

pub spec fn Queue.at(self, position: Int) -> Item {
  if position < @ahead.size { @ahead[position] } else { @behind[position - @ahead.size] }
}

// The position just after the last urgent item, or 0 if there's none.
pub spec fn Queue.urgent_end(self) -> Int { @ahead.size }
