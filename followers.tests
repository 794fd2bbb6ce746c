const first: Rank = (-1, 0)
const second: Rank = (-1, 1)
const urgent: Rank = (-6, 2)

test "the followers of several topics come in order and once each, without latecomers" {
  var followers = Followers<Char>.new()
  for (rank, topic, time) in [
    (second, 'a', 1),
    (urgent, 'b', 2),
    (second, 'b', 3),
    (first, 'a', 4),
  ] {
    expect followers.add(rank, topic, time)
  }

  expect followers.of_any(Set.of(['a', 'b', 'c']), 5) == [urgent, first, second]
  expect followers.of_any(Set.of(['a', 'b', 'c']), 4) == [urgent, second]
  expect followers.of_any(Set.of(['b']), 3) == [urgent]

  (rank, time) = (each(first, second, urgent), each(0..6))
  topics = Set.of(['a', 'b', 'c'].first_items(each(0..4)))
  expect followers.follows_any(rank, topics, time) == followers.of_any(topics, time).has(rank)
}

test "following twice keeps the earlier time, and leaving loses it" {
  var followers = Followers<Char>.new()
  expect followers.add(first, 'a', 1) and not followers.add(first, 'a', 2)
  expect followers.since(first, 'a') == 1 and followers.count('a') == 1
  expect followers.remove(first, 'a') and not followers.remove(first, 'a')
  expect followers.since(first, 'a') is none and followers.count('a') == 0
  expect followers.add(first, 'a', 3) and followers.since(first, 'a') == 3
}

test "nothing is kept of a topic with no followers, or of a subscription that's forgotten" {
  var followers = Followers<Char>.new()
  for topic in ['a', 'b', 'c'] { expect followers.add(first, topic, 0) }
  expect followers.add(second, 'c', 1)
  expect followers.remove(first, 'a')
  expect not followers.by_topic.has('a')
  followers.forget(first)
  expect followers.by_topic.keys() == ['c'] and followers.by_rank.keys() == [second]
}
