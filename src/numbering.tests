fn topic(name: Str) -> Topic { Topic.of(name) else panic("it's not a topic") }

const session = SessionId(1)

test "numbers wrap around without using the reserved ones" {
  var numbering = Numbering()
  numbering.counters.put(session, Counters { last_number: 0xfffd })
  expect ["a", "b", "c"].map(name => numbering.assign(session, topic(name))) == [0xfffe, 1, 2]
}

test "a number that's in use is skipped" {
  var numbering = Numbering()
  expect numbering.assign(session, topic("a")) == 1
  numbering.counters.put(session, Counters { last_number: 0xfffe })
  expect numbering.assign(session, topic("b")) == 2
}

test "a predefined number that a device uses doesn't count against it twice" {
  var numbering = Numbering()
  numbering.set_predefined(Map.of_pairs(List.filled_by(0xfffc, i => (u16(i + 3), topic("fixed")))))
  for number in [3, 4] {
    expect numbering.resolve(session, :predefined(u16(number))) == "fixed"
  }

  expect ["a", "b", "c"].map(name => numbering.assign(session, topic(name))) == [1, 2, none]
}

// ## Generated files, judged by trying each number in turn

type Spot = u8 where it < 32

// These are the lowest and the highest numbers, so that a run can go round the end.
fn number_at(spot: Int) -> TopicNumber { u16((spot + 0xffee) % 0xfffe + 1) }

data Run { first: Spot, length: Spot }

test "a topic gets the next number that's neither predefined nor in use, as the file changes" (
  files: List<(List<Run>, Spot)>,
) {
  var numbering = Numbering(), used = Set<TopicNumber>()
  for (runs, last) in files {
    var predefined = Map<TopicNumber, Topic>()
    for run in runs.first_items(3) {
      for i in 0..run.length { predefined[number_at(run.first + i)] = topic("fixed") }
    }

    numbering.set_predefined(predefined)
    var next = number_at(last)
    numbering.continue_from(session, next)
    for _ in 0..3 {
      next = next % 0xfffe + 1
      while predefined.has(next) or used.has(next) { next = next % 0xfffe + 1 }
      expect numbering.assign(session, topic("t/{used.size}")) == next
      _ = used.add(next)
    }
  }
}
