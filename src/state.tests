import ./farm { farm_with }

test "the store's rule refuses to drop the numbers of a session that hasn't ended" {
  var farm = farm_with(["probe"])
  _ = farm.register("probe", "soil/1")
  before = copy farm.state.numbering
  farm.state.numbering.remove_session(SessionId(1))
  expect farm.state.numbering.has_kept_topics(before, _ => true)
  expect not farm.state.numbering.has_kept_topics(before, _ => false)

  expect farm.register("probe", "soil/2") == 1
  expect not farm.state.numbering.has_kept_topics(before, _ => true)
}
