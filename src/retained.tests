import ./farm { Farm, farm_with, reading }
import ./packets { Packet, Publish, TopicNumber }

fn kept(number: TopicNumber, payload: Str) -> Packet {
  :publish(Publish { label: :number(number), payload: payload.bytes, retain: true })
}

fn retain(edit farm: Farm, topic: Str, payload: Str) {
  number = farm.register("probe", topic)
  expect farm.send("probe", kept(number, payload)).is_empty()
}

test "a new subscriber gets the last retained message, after it's told the number" {
  var farm = farm_with(["probe", "desk"])
  for payload in ["a", "b"] { retain(edit farm, "soil/1", payload) }
  expect farm.send("desk", :subscribe(1, :filter("soil/1"), :at_least_once))
    == [:subscribe_ack(1, 1, :at_least_once, :accepted), kept(1, "b")]

  retain(edit farm, "soil/1", "c")
  expect farm.inbox("desk") == [reading(1, "c")]
}

test "a wildcard subscriber is introduced to each retained topic that matches" {
  var farm = farm_with(["probe", "desk"])
  for topic in ["soil", "soil/1", "soil/2", "soiled"] { retain(edit farm, topic, "a") }
  retain(edit farm, "soil/2", "")

  expect farm.send("desk", :subscribe(1, :filter("soil/#"), :at_most_once))
    == [:subscribe_ack(0, 1, :at_most_once, :accepted), :register(1, 1, "soil")]
  expect farm.send("desk", :register_ack(1, 1, :accepted))
    == [kept(1, "a"), :register(2, 2, "soil/1")]
  expect farm.send("desk", :register_ack(2, 2, :accepted)) == [kept(2, "a")]
}

fn message_on(name: Str) -> Message {
  topic = topics.parse_topic(name) else panic("it's not a topic")
  Message { topic, payload: [1], qos: :at_most_once, retain: true }
}

test "once it's full, only the topics that it has can be retained" {
  var retained = Retained()
  for i in 0..max_topics { expect retained.keep(message_on("{i}")) }
  expect not retained.keep(message_on("new")) and retained.keep(message_on("7"))
}

table Level | text: Str {
  a         | "a"
  ab        | "ab"
  empty     | ""
  one       | "+"
  rest      | "#"
}

fn name_of(levels: [Level]) -> Text { levels.first_items(3).map(level => level.text).join("/") }

test "a filter finds the same messages as trying every topic" (levels: List<Level>) {
  filter = Filter.of(name_of(levels)) else return
  words = ["a", "ab", ""]
  pairs = words.flat_map(first => words.map(second => "{first}/{second}"))
  triples = pairs.flat_map(pair => words.map(third => "{pair}/{third}"))
  names = (pairs + triples + ["a", "ab"]).sorted()

  var retained = Retained()
  for name in names { expect retained.keep(message_on(name)) }
  expect retained.matching(filter)
    == names.filter(name => topics.matches(filter, name)).map(name => message_on(name))
}
