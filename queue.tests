fn drained(take queue: Queue<Int>) -> List<Int> {
  var items = List<Int>()
  while queue.first() is some(first) {
    items.push(first)
    expect queue.pop() == items.last()
  }

  expect queue.is_empty() and queue.lane(urgent: true).size == 0
  items
}

test "urgent items go first, and each kind keeps its order" {
  var queue = Queue<Int>.new()
  queue.push(1)
  queue.push_urgent(2, keeps_first: false)
  queue.push(3)
  queue.push_urgent(4, keeps_first: false)
  expect queue.count() == 4 and queue.lane(urgent: true).size == 2
  expect drained(queue) == [2, 4, 1, 3]
}

test "a first item that's kept is the only one that isn't passed" {
  var queue = Queue<Int>.new()
  queue.push(1)
  queue.push(2)
  queue.push_urgent(3, keeps_first: true)
  queue.push_urgent(4, keeps_first: true)
  expect drained(queue) == [1, 3, 4, 2]
}

test "an item keeps its number in its lane while others come and go" {
  var queue = Queue<Int>.new()
  for item in 0..3 { queue.push(item) }
  queue.push_urgent(3, keeps_first: true)
  queue.push_urgent(4, keeps_first: true)
  expect queue.lane(urgent: false) == Lane { start: 3, size: 2, first_number: 1 }
  expect queue.get(3) == 1 and queue.popped_count() == 0

  expect queue.pop() == 0 and queue.pop() == 3
  expect queue.lane(urgent: true) == Lane { start: 0, size: 1, first_number: 1 }
  expect queue.lane(urgent: false) == Lane { start: 1, size: 2, first_number: 1 }
  expect queue.get(1) == 1 and queue.popped_count() == 2
}
