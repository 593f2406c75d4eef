fn Backlog.add_burst(edit self, count: Int, size: Size) {
  for _ in 0..count { @add(size) }
}

test "a burst is taken for an overflow well before it would fill Linux's buffer" {
  // That was seen to hold 2,520 of the first size, 481 of the second and 31 of the third.
  (count, size) = each((500, 0), (240, 1_700), (10, 65_507))
  var backlog = Backlog()
  backlog.add_burst(count, size)
  backlog.clear()
  expect backlog.take_overflow()
  expect not backlog.take_overflow()
}

test "ordinary bursts don't add up to one, if the socket empties between them" {
  (count, size) = each((400, 30), (100, 1_033), (1, 65_507))
  var backlog = Backlog()
  for _ in 0..100 {
    backlog.add_burst(count, size)
    backlog.clear()
  }

  expect not backlog.take_overflow()
}
