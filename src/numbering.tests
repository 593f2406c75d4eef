fn topic(name: Str) -> Topic { Topic.of(name) else panic("it's not a topic") }

const session = SessionId(1)

test "numbers wrap around without using the reserved ones" {
  var numbering = Numbering()
  numbering.counters.put(session, Counters { last_number: 0xfffd })
  expect ["a", "b", "c"].map(name => numbering.assign(session, topic(name))) == [0xfffe, 1, 2]
}

test "a number that's in use is skipped" {
  var numbering = Numbering()
  expect numbering.assign(session, topic("a")) == 1
  numbering.counters.put(session, Counters { last_number: 0xfffe })
  expect numbering.assign(session, topic("b")) == 2
}

test "a predefined number that a device uses doesn't count against it twice" {
  var numbering = Numbering()
  numbering.set_predefined(Map.of_pairs(List.filled_by(0xfffc, i => (u16(i + 3), topic("fixed")))))
  for number in [3, 4] {
    expect numbering.resolve(session, :predefined(u16(number))) == "fixed"
  }

  expect ["a", "b", "c"].map(name => numbering.assign(session, topic(name))) == [1, 2, none]
}
