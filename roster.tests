const first = Rank.new(priority: 0, number: 0)
const second = Rank.new(priority: 0, number: 1)

test "either kind of subscription can be found, edited and removed, but only one is general" {
  var roster = Roster<Text>.new()
  roster.add(first, "general", is_topical: false)
  roster.add(second, "topical", is_topical: true)
  expect roster.count() == 2 and roster.general.keys() == [first]

  rank = each(first, second)
  if edit roster.get(rank) is some(value) { value = "edited" }
  expect roster.has(rank) and roster.remove(rank) == "edited"
  expect not roster.has(rank) and roster.remove(rank) is none and roster.count() == 1
}

test "a rank keeps its priority, and has a place just before it that passes nobody" {
  priority = each(Int.min_value(), 0, Int.max_value() - 1)
  rank = Rank.new(priority, number: 0)
  expect rank.priority() == priority
  expect Rank.new(priority + 1, number: Int.max_value()) < rank.just_before() < rank
  expect Rank.new(priority, number: 1).just_before() == rank
}
