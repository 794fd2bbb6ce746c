const first = Rank.new(priority: 0, number: 0)
const second = Rank.new(priority: 0, number: 1)
const high_priority = Rank.new(priority: 5, number: 2)

fn invitation(rank: Rank, topic_index: Int) -> Invitation { Invitation { rank, topic_index } }

test "the followers of several topics are invited in order, by each topic, without latecomers" {
  var followers = Followers<Char>.new()
  for (rank, topic, time) in [
    (second, 'a', 1),
    (high_priority, 'b', 2),
    (second, 'b', 3),
    (first, 'a', 4),
  ] {
    expect followers.add(rank, topic, time)
  }

  all = ['a', 'b', 'c']
  expect followers.invitations(all, 5) == [
    invitation(high_priority, 1),
    invitation(first, 0),
    invitation(second, 0),
    invitation(second, 1),
  ]
  expect followers.invitations(all, 4)
    == [invitation(high_priority, 1), invitation(second, 0), invitation(second, 1)]
  expect followers.invitations(['b'], 3) == [invitation(high_priority, 0)]

  offered = invitation(each(first, second, high_priority), each(0..3))
  time = each(0..6)
  topics = all.first_items(each(0..4))
  expect followers.honors(offered, topics, time) == followers.invitations(topics, time).has(offered)
}

test "following twice keeps the earlier time, and leaving loses it" {
  var followers = Followers<Char>.new()
  expect followers.add(first, 'a', 1) and not followers.add(first, 'a', 2)
  expect followers.since(first, 'a') == 1 and followers.count('a') == 1
  expect followers.remove(first, 'a') and not followers.remove(first, 'a')
  expect followers.since(first, 'a') is none and followers.count('a') == 0
  expect followers.add(first, 'a', 3) and followers.since(first, 'a') == 3
}

test "nothing is kept of a topic with no followers, or of a subscription that's forgotten" {
  var followers = Followers<Char>.new()
  for topic in ['a', 'b', 'c'] { expect followers.add(first, topic, 0) }
  expect followers.add(second, 'c', 1)
  expect followers.remove(first, 'a')
  expect not followers.by_topic.has('a')
  followers.forget(first)
  expect followers.by_topic.keys() == ['c'] and followers.by_rank.keys() == [second]
}
