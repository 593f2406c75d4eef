fn topic(name: Str) -> Topic { Topic.of(name) else panic("it's not a topic") }

const session = SessionId(1)

test "numbers wrap around without using the reserved ones" {
  var numbering = Numbering()
  numbering.counters.put(session, Counters { last_number: 0xfffd })
  expect ["a", "b", "c"].map(name => numbering.assign(session, topic(name))) == [0xfffe, 1, 2]
}

test "a number that's in use is skipped" {
  var numbering = Numbering()
  expect numbering.assign(session, topic("a")) == 1
  numbering.counters.put(session, Counters { last_number: 0xfffe })
  expect numbering.assign(session, topic("b")) == 2
}
