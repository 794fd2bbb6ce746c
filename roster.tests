test "either kind of subscription can be found, edited and removed, but only one is general" {
  var roster = Roster<Text>.new()
  roster.add((0, 0), "general", is_topical: false)
  roster.add((0, 1), "topical", is_topical: true)
  expect roster.count() == 2 and roster.general.keys() == [(0, 0)]

  rank = (0, each(0, 1))
  if edit roster.get(rank) is some(value) { value = "edited" }
  expect roster.has(rank) and roster.remove(rank) == "edited"
  expect not roster.has(rank) and roster.remove(rank) is none and roster.count() == 1
}
