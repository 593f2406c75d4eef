test "a silence may run over by half, or by a tenth if it's long" {
  (declared, limit) = each((1s, 1.5s), (60s, 90s), (61s, 91s), (300s, 330s), (10h, 11h))
  start = Clock.monotonic()
  var silences = Silences()
  silences.restart(SessionId(1), declared, start)

  expect silences.overdue(start - 1h).is_empty()
  expect silences.overdue(start + limit).is_empty()
  expect silences.overdue(start + limit + 1ms) == [SessionId(1)]
}

test "a device that declares no limit is never overdue" {
  start = Clock.monotonic()
  var silences = Silences()
  silences.restart(SessionId(1), 1s, start)
  silences.restart(SessionId(1), none, start)
  expect silences.overdue(start + 9_000h).is_empty()
}

fn expect_overdue_after(silences: Silences, end: MonotonicTime) {
  expect silences.overdue(end).is_empty()
  expect silences.overdue(end + 1ms) == [SessionId(1)]
}

test "any number of overflows give one extension, which is as long again and at least 30 s" {
  (declared, limit) =
    each((1s, 31.5s), (10s, 45s), (20s, 60s), (21s, 63s), (100s, 260s), (10h, 22h))
  start = Clock.monotonic()
  var silences = Silences()
  silences.restart(SessionId(1), declared, start)
  for at in [start, start + declared, start + limit].first_items(each(1, 2, 3)) {
    silences.note_overflow(at)
  }

  expect_overdue_after(silences, start + limit)
}

test "a silence that starts again has no extension, until the next overflow" {
  start = Clock.monotonic()
  var silences = Silences()
  silences.restart(SessionId(1), 10s, start)
  silences.note_overflow(start + 1s)
  silences.restart(SessionId(1), 10s, start + 1s, each(Cause.all))
  expect_overdue_after(silences, start + 16s)

  silences.note_overflow(start + 2s)
  expect_overdue_after(silences, start + 46s)
}

test "a short silence that the broker starts again lasts until a missed waking has been repeated" {
  start = Clock.monotonic()
  var silences = Silences()
  silences.restart(SessionId(1), 2s, start)
  silences.note_overflow(start + 1s)
  for at in [start + 2s, start + 3s] { silences.restart(SessionId(1), 2s, at, :broker) }
  expect_overdue_after(silences, start + 12s)

  silences.restart(SessionId(1), 2s, start + 4s, :device)
  expect_overdue_after(silences, start + 7s)
}
