table Level | text: Str {
  a         | "a"
  ab        | "ab"
  empty     | ""
  one       | "+"
  rest      | "#"
}

type Device = Int where 0 <= it < 3

fn name_of(levels: [Level]) -> Text { levels.first_items(4).map(level => level.text).join("/") }

fn all_topics() -> List<Topic> {
  var names: List<Text> = ["a", "ab", ""], longest = copy names
  for _ in 0..3 {
    longest = longest.flat_map(name => ["{name}/a", "{name}/ab", "{name}/"])
    names += longest
  }

  names.filter_map(name => Topic.of(name))
}

test "the index finds the same subscribers as trying every filter" (
  wanted: List<(Device, List<Level>, Qos)>,
) {
  var subscriptions = Subscriptions(), plain = Map<(Device, Text), Qos>()
  for (device, levels, qos) in wanted {
    filter = Filter.of(name_of(levels)) else continue
    subscriptions.add(SessionId(device), filter, qos)
    plain[(device, filter)] = qos
  }

  for topic in all_topics() {
    var expected = Map<SessionId, Qos>()
    for level in Qos.all {
      for (device, filter), qos in plain {
        if qos == level and topics.matches(filter, topic) { expected[SessionId(device)] = qos }
      }
    }

    expect subscriptions.subscribers(topic) == expected
  }
}

test "a session that has its fill of subscriptions can only change them" {
  var subscriptions = Subscriptions()
  for i in 0..max_per_session { subscriptions.add(SessionId(1), "{i}", :at_most_once) }

  expect not subscriptions.has_room_for(SessionId(1), "new")
  expect subscriptions.has_room_for(SessionId(1), "7")
  expect subscriptions.has_room_for(SessionId(2), "new")
}
