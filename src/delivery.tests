import ./farm { Farm, connect_packet, farm_with, reading }
import ./packets { Packet, Publish, Qos }

test "each subscriber gets a reading under its own number for the topic" {
  var farm = farm_with(["probe", "desk", "pump"])
  expect farm.subscribe("desk", "grain/1") == 1 and farm.subscribe("desk", "soil/1") == 2
  expect farm.subscribe("pump", "soil/1") == 1

  farm.publish("probe", "soil/1", "dry")
  expect farm.inbox("desk") == [reading(2, "dry")]
  expect farm.inbox("pump") == [reading(1, "dry")]

  _ = farm.send("pump", :unsubscribe(2, :filter("soil/1")))
  farm.publish("probe", "soil/1", "wet")
  expect farm.inbox("pump").is_empty()
}

test "a wildcard subscriber has to accept a topic's number before it's used" {
  var farm = farm_with(["probe", "desk"])
  _ = farm.subscribe("desk", "soil/+")
  for (topic, payload) in [("soil/1", "a"), ("soil/1", "b"), ("soil/2", "c")] {
    farm.publish("probe", topic, payload)
  }

  expect farm.inbox("desk") == [:register(1, 1, "soil/1")]
  expect farm.send("desk", :register_ack(1, 9, :accepted)).is_empty()
  expect farm.send("desk", :register_ack(9, 1, :accepted)).is_empty()
  expect farm.send("desk", :register_ack(1, 1, :accepted))
    == [reading(1, "a"), reading(1, "b"), :register(2, 2, "soil/2")]
  expect farm.send("desk", :register_ack(1, 1, :accepted)).is_empty()
  expect farm.send("desk", :register_ack(2, 2, :accepted)) == [reading(2, "c")]
}

test "a topic that a device registers during an introduction gets another number" {
  var farm = farm_with(["probe", "desk"])
  _ = farm.subscribe("desk", "#")
  farm.publish("probe", "soil/1", "a")
  expect farm.inbox("desk") == [:register(1, 1, "soil/1")]
  expect farm.register("desk", "pump/1") == 2
}

test "a topic that's refused is skipped until the device asks for it" {
  var farm = farm_with(["probe", "desk"])
  _ = farm.subscribe("desk", "#")
  for topic in ["soil/1", "soil/1", "soil/2"] { farm.publish("probe", topic, "a") }
  _ = farm.inbox("desk")
  expect farm.send("desk", :register_ack(1, 1, each(:invalid_topic, :not_supported)))
    == [:register(2, 2, "soil/2")]
  expect farm.send("desk", :register_ack(2, 2, :accepted)) == [reading(2, "a")]

  expect farm.subscribe("desk", "soil/1") == 1
  farm.publish("probe", "soil/1", "b")
  expect farm.inbox("desk") == [reading(1, "b")]
}

test "a device that may have forgotten a number is told the same one again" {
  var farm = farm_with(["probe", "desk"], is_clean: false)
  expect farm.subscribe("desk", "soil/1") == 1
  _ = farm.send("desk", each(connect_packet("desk", false), :publish_ack(1, 0, :invalid_topic)))

  farm.publish("probe", "soil/1", "a")
  expect farm.inbox("desk") == [:register(1, 1, "soil/1")]
}

test "an acceptance from before a device's restart doesn't count" {
  var farm = farm_with(["probe", "desk"], is_clean: false)
  _ = farm.subscribe("desk", "#")
  farm.publish("probe", "soil/1", "a")
  expect farm.inbox("desk") == [:register(1, 1, "soil/1")]

  expect farm.send("desk", connect_packet("desk", is_clean: false))
    == [:connect_ack(:accepted), :register(1, 2, "soil/1")]
  expect farm.send("desk", :register_ack(1, 1, :accepted)).is_empty()
}

test "a reading with an unknown number or too large a payload is refused" {
  var farm = farm_with(["probe"])
  expect farm.send("probe", reading(1, "a")) == [:publish_ack(1, 0, :invalid_topic)]
  farm.publish("probe", "soil/1", "a".repeat(1_024))
  expect farm.send("probe", reading(1, "a".repeat(1_025))) == [:publish_ack(1, 0, :not_supported)]

  farm.connect("probe")
  expect farm.send("probe", reading(1, "a")) == [:publish_ack(1, 0, :invalid_topic)]
}

// ## QoS 1 and 2

test "a subscriber gets one copy, at the lower of its best QoS and the publisher's" {
  var farm = farm_with(["probe", "desk", "pump"])
  _ = farm.subscribe("desk", "soil/1", :at_most_once)
  _ = farm.subscribe("desk", "soil/#", :exactly_once)
  _ = farm.subscribe("pump", "soil/1", :at_most_once)

  farm.publish("probe", "soil/1", "a", :at_least_once)
  expect farm.inbox("desk") == [reading(1, "a", :at_least_once, id: 1)]
  expect farm.inbox("pump") == [reading(1, "a")]
}

test "a message waits until the one before it is acknowledged" {
  var farm = farm_with(["probe", "desk"])
  _ = farm.subscribe("desk", "soil/1", :at_least_once)
  farm.publish("probe", "soil/1", "a", :at_least_once)
  farm.publish("probe", "soil/1", "b")

  expect farm.inbox("desk") == [reading(1, "a", :at_least_once, id: 1)]
  expect farm.send("desk", :publish_ack(1, 2, :accepted)).is_empty()
  expect farm.send("desk", :publish_ack(1, 1, :congestion)).is_empty()
  expect farm.send("desk", :publish_ack(1, 1, :accepted)) == [reading(1, "b")]
}

test "a QoS 2 message is passed on once, however often it's repeated" {
  var farm = farm_with(["probe", "desk"])
  _ = farm.subscribe("desk", "soil/1")
  packet = reading(farm.register("probe", "soil/1"), "a", :exactly_once, id: 5)
  for _ in 0..2 { expect farm.send("probe", packet) == [:publish_received(5)] }
  for _ in 0..2 {
    expect farm.send("probe", :publish_release(5)) == [:publish_complete(5)]
  }

  expect farm.inbox("desk") == [reading(1, "a")]

  farm.publish("probe", "soil/1", "b", :exactly_once)  // It has the same id.
  expect farm.inbox("desk") == [reading(1, "b")]
}

test "a new QoS 2 reading isn't taken for one that its device left unreleased as it restarted" {
  var farm = farm_with(["probe", "desk"], is_clean: false)
  _ = farm.subscribe("desk", "soil/1")
  _ = farm.send("probe", reading(farm.register("probe", "soil/1"), "dry", :exactly_once, id: 5))

  farm.connect("probe", is_clean: false)
  farm.publish("probe", "soil/1", "wet", :exactly_once)  // It has the same id.
  expect farm.inbox("desk") == [reading(1, "dry"), reading(1, "wet")]
}

test "a QoS 2 message that has been received is only released, even on a new connection" {
  var farm = farm_with(["probe", "desk"], is_clean: false)
  _ = farm.subscribe("desk", "soil/1", :exactly_once)
  for payload in ["a", "b"] { farm.publish("probe", "soil/1", payload, :exactly_once) }

  expect farm.inbox("desk") == [reading(1, "a", :exactly_once, id: 1)]
  expect farm.send("desk", :publish_complete(1)).is_empty()
  expect farm.send("desk", :publish_received(1)) == [:publish_release(1)]
  expect farm.send("desk", connect_packet("desk", is_clean: false))
    == [:connect_ack(:accepted), :publish_release(1)]
  expect farm.send("desk", :publish_complete(1)) == [:register(1, 2, "soil/1")]
}

test "an unacknowledged message follows its introduction again on a new connection" {
  var farm = farm_with(["probe", "desk"], is_clean: false)
  _ = farm.subscribe("desk", "soil/1", :at_least_once)
  farm.publish("probe", "soil/1", "a", :at_least_once)
  _ = farm.inbox("desk")

  expect farm.send("desk", connect_packet("desk", is_clean: false))
    == [:connect_ack(:accepted), :register(1, 2, "soil/1")]
  expect farm.send("desk", :register_ack(1, 2, :accepted))
    == [reading(1, "a", :at_least_once, id: 1, is_duplicate: true)]
}

test "a message that's refused for its number is introduced again at once, but only once" {
  var farm = farm_with(["probe", "desk"])
  _ = farm.subscribe("desk", "soil/1", :at_least_once)
  farm.publish("probe", "soil/1", "a", :at_least_once)
  _ = farm.inbox("desk")

  expect farm.send("desk", :publish_ack(1, 1, :invalid_topic)) == [:register(1, 2, "soil/1")]
  expect farm.send("desk", :register_ack(1, 2, :accepted))
    == [reading(1, "a", :at_least_once, id: 1, is_duplicate: true)]
  expect farm.send("desk", :publish_ack(1, 1, :invalid_topic)).is_empty()
}

test "a message that's refused for its short name is introduced, and doesn't hold up the next" {
  var farm = farm_with(["probe", "desk"])
  _ = farm.subscribe("desk", "#", :at_least_once)
  for topic in ["t1", "soil/1"] { farm.publish("probe", topic, "a", :at_least_once) }
  _ = farm.inbox("desk")

  expect farm.send("desk", :publish_ack(0x7431, 1, :invalid_topic)) == [:register(1, 2, "t1")]
  if each(true, false) {
    expect farm.send("desk", :register_ack(1, 2, :accepted))
      == [reading(1, "a", :at_least_once, id: 1, is_duplicate: true)]
    expect farm.send("desk", :publish_ack(1, 1, :accepted)) == [:register(2, 3, "soil/1")]
  } else {
    expect farm.send("desk", :register_ack(1, 2, :not_supported)) == [:register(2, 3, "soil/1")]
  }
}

test "a persistent session collects QoS 1 and 2 messages while it's offline" {
  var farm = farm_with(["probe", "desk"], is_clean: false)
  _ = farm.subscribe("desk", "soil/1", :at_least_once)
  _ = farm.send("desk", :disconnect(none))
  farm.publish("probe", "soil/1", "a")
  farm.publish("probe", "soil/1", "b", :at_least_once)

  expect farm.send("desk", connect_packet("desk", is_clean: false))
    == [:connect_ack(:accepted), :register(1, 1, "soil/1")]
  expect farm.send("desk", :register_ack(1, 1, :accepted))
    == [reading(1, "b", :at_least_once, id: 2)]
}

// ## Replacing what's held for a sleeping device

// The valve is asleep. It and the probe both know "wind" as 1.
fn farm_with_valve(qos: Qos = :at_most_once) -> Farm {
  var farm = farm_with(["probe", "valve"], is_clean: false)
  expect farm.subscribe("valve", "wind", qos) == 1 and farm.register("probe", "wind") == 1
  farm.sleep("valve")
  farm
}

test "an acknowledged reading isn't replaced for a subscriber at QoS 1 or 2" {
  qos = each(Qos.at_least_once, :exactly_once)
  var farm = farm_with_valve(qos)
  farm.publish("probe", "wind", "1", qos)
  farm.publish("probe", "wind", "2", each(Qos.all))
  expect farm.wake("valve") == [reading(1, "1", qos, id: 1)]
}

test "a reading that's held at QoS 0 is replaced, whichever side chose that" {
  (published, wanted) = each((Qos.at_most_once, Qos.at_least_once), (:exactly_once, :at_most_once))
  var farm = farm_with_valve(wanted)
  farm.publish("probe", "wind", "1", published)
  farm.publish("probe", "wind", "2", :at_least_once)
  expect farm.wake("valve")[0] == reading(1, "2", wanted, id: u16(wanted.level))
}

test "a short name is the same topic as a number for that name" {
  var farm = farm_with_valve()
  number = farm.subscribe("valve", "t1")
  farm.publish("probe", "t1", "1")
  _ = farm.send("stranger", :publish_unconnected(:short_name(['t', '1']), "2", false))
  expect farm.wake("valve") == [reading(number, "2"), :ping_response]
}

test "all that waited from before a sleep are replaced, but not the one that's under way" {
  var farm = farm_with(["probe", "valve"])
  _ = farm.subscribe("valve", "#")
  for i in 0..40 { farm.publish("probe", "wind", "{i}") }
  expect farm.inbox("valve") == [:register(1, 1, "wind")]
  farm.sleep("valve")
  farm.publish("probe", "wind", "now")

  expect farm.wake("valve") == [:register(1, 1, "wind")] and dropped(farm, "valve") == 0
  expect farm.send("valve", :register_ack(1, 1, :accepted))
    == [reading(1, "0"), reading(1, "now"), :ping_response]
}

fn retained(payload: Str) -> Packet {
  :publish(Publish { label: :number(1), payload: payload.bytes, retain: true })
}

test "a retained message replaces its own copies, but not a newer reading" {
  var farm = farm_with_valve()
  _ = farm.send("probe", retained("old"))
  _ = farm.subscribe("valve", "wind")
  expect farm.wake("valve") == [retained("old"), :ping_response]

  farm.publish("probe", "wind", "new")
  for _ in 0..2 { _ = farm.subscribe("valve", "wind") }
  expect farm.wake("valve") == [reading(1, "new"), retained("old"), :ping_response]
}

// ## Counting what's dropped

fn dropped(farm: Farm, device: Str) -> Int? {
  farm.state.outboxes.dropped(try farm.state.sessions.named(device))
}

test "a session's count of dropped messages is its own, and lasts as long as it does" {
  var farm = farm_with(["probe", "valve", "desk"], is_clean: false)
  for device in ["valve", "desk"] { _ = farm.subscribe(device, "soil/+") }
  farm.sleep("valve")
  _ = farm.send("desk", :disconnect(none))  // No quota makes it miss these, which are at QoS 0.
  for i in 0..20 { farm.publish("probe", "soil/{i}", "{i}") }
  expect ["probe", "valve", "desk"].map(device => dropped(farm, device)) == [0, 4, 0]

  is_clean = each(false, true)
  _ = farm.send("valve", connect_packet("valve", is_clean))
  expect dropped(farm, "valve") == if is_clean { 0 } else { 4 }
}

test "a message that there's no number for counts as dropped" {
  var farm = farm_with(["probe", "desk"])
  _ = farm.subscribe("desk", "#")
  farm.state.numbering.set_predefined(Map.of_pairs(List.filled_by(0xfffe, i => (u16(i + 1), "a"))))

  expect farm.send("probe", :publish_unconnected(:predefined(1), "dry", false)).is_empty()
  expect farm.inbox("desk").is_empty() and dropped(farm, "desk") == 1
}
