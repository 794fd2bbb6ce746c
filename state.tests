fn wants_all(_listener: Int, _event: Int) -> Bool { true }

test "a long-lived scope doesn't keep the subscriptions that have ended" {
  var state = State<Int, Int, Char>.new()
  scope = state.open_scope()
  expect state.unsubscribe(state.subscribe_in(scope, 1, priority: 0, once: false, topics: none))
  one_shot = state.subscribe_in(scope, 2, priority: 0, once: true, topics: none)
  state.emit(0, [], urgent: false)
  expect state.drop_until_due(wants_all) == one_shot
  state.end_delivery(state.begin_delivery(one_shot))
  expect state.scopes[scope].entries.is_empty()
}

test "an event lists each of its topics once, whether it has few or many" {
  distinct = List.filled_by(each(1, 2, few_topics - 1, few_topics, few_topics + 1), i => i)
  repeats = distinct.last_items(each(0..3))
  expect EventTopics.new(distinct + repeats).list == distinct
}
