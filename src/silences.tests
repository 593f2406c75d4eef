test "a silence may run over by half, or by a tenth if it's long" {
  (declared, limit) = each((1s, 1.5s), (60s, 90s), (61s, 91s), (300s, 330s), (10h, 11h))
  start = Clock.monotonic()
  var silences = Silences()
  silences.restart(SessionId(1), declared, start)

  expect silences.overdue(start - 1h).is_empty()
  expect silences.overdue(start + limit).is_empty()
  expect silences.overdue(start + limit + 1ms) == [SessionId(1)]
}

test "a device that declares no limit is never overdue" {
  start = Clock.monotonic()
  var silences = Silences()
  silences.restart(SessionId(1), 1s, start)
  silences.restart(SessionId(1), none, start)
  expect silences.overdue(start + 9_000h).is_empty()
}
