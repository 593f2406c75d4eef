fn FormerDevices.lose(edit self, serial: Int) {
  // The date runs backwards, as it may when it's set.
  @remember("probe-{serial}", Departure { reason: :lost, at: Moment.from_seconds(-serial) }, 0)
}

test "the latest 20,000 are remembered, and one that's remembered again is the latest" {
  var former = FormerDevices()
  for serial in 0..20_000 { former.lose(serial) }
  former.lose(0)
  expect former.rows.size() == 20_000 and former.find("probe-1") is not none

  former.lose(20_000)
  expect former.rows.size() == 20_000 and former.find("probe-1") is none
  for serial in [0, 2, 20_000] { expect former.find("probe-{serial}") is not none }
}
