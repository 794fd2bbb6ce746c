fn wants_all(_listener: Int, _event: Int) -> Bool { true }

test "a long-lived scope doesn't keep the subscriptions that have ended" {
  var state = State<Int, Int, Char>.new()
  scope = state.open_scope()
  expect state.unsubscribe(state.subscribe_in(scope, 1, priority: 0, once: false, topics: none))
  one_shot = state.subscribe_in(scope, 2, priority: 0, once: true, topics: none)
  state.emit(0, [], urgent: false)
  expect state.drop_until_due(wants_all) == one_shot
  state.end_delivery(state.begin_delivery(one_shot))
  expect state.scopes[scope].entries.is_empty()
}
