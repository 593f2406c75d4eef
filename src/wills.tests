import ./farm { Farm, connect_packet, farm_with, reading, will_topic }

// The desk knows "lost/a" as 1 and "lost/b" as 2. The probe's will is "bye", on "lost/a".
fn farm_with_will(is_clean: Bool = true) -> Farm {
  var farm = farm_with(["desk"])
  for topic in ["lost/a", "lost/b"] { _ = farm.subscribe("desk", topic) }

  expect farm.send("probe", connect_packet("probe", is_clean, has_will: true))
    == [:will_topic_request]
  expect farm.send("probe", :will_topic(will_topic("lost/a"))) == [:will_message_request]
  expect farm.send("probe", :will_message("bye")) == [:connect_ack(:accepted)]
  farm
}

test "a lost device's will is published once, and the device has to connect again" {
  var farm = farm_with_will(is_clean: each(true, false))
  session = farm.state.sessions.named("probe") else panic("it's connected")
  for _ in 0..2 { farm.handle(:overdue(session)) }

  expect farm.inbox("desk") == [reading(1, "bye")]
  expect farm.send("probe", :ping([])) == [:disconnect(none)]
}

test "a device that says goodbye isn't lost" {
  var farm = farm_with_will(is_clean: false)
  _ = farm.send("probe", :disconnect(none))
  farm.time_out("probe")
  expect farm.inbox("desk").is_empty()
}

test "connecting without a will keeps the old one, unless the session is clean" {
  var farm = farm_with_will()
  is_clean = each(true, false)
  farm.connect("probe", is_clean)
  farm.time_out("probe")
  expect farm.inbox("desk").size == if is_clean { 0 } else { 1 }
}

test "a device that dies while it replaces its will is announced with the old one" {
  var farm = farm_with_will()
  _ = farm.send("probe", connect_packet("probe", each(true, false), has_will: true))
  _ = farm.send("probe", :will_topic(will_topic("lost/b")))
  farm.time_out("probe")
  expect farm.inbox("desk") == [reading(1, "bye")]
}

test "each step of connecting may be repeated, but not skipped" {
  var farm = Farm()
  _ = farm.send("probe", connect_packet("probe", has_will: true))
  expect farm.send("probe", :will_message("bye")).is_empty()
  expect farm.send("probe", :register(0, 1, "soil/1")) == [:disconnect(none)]
  for _ in 0..2 {
    expect farm.send("probe", :will_topic(will_topic("a"))) == [:will_message_request]
  }

  for _ in 0..2 {
    expect farm.send("probe", :will_message("bye")) == [:connect_ack(:accepted)]
  }
}

test "an empty will topic means no will, and an invalid one is refused" {
  var farm = farm_with_will(is_clean: false)
  _ = farm.send("probe", connect_packet("probe", is_clean: false, has_will: true))
  for _ in 0..2 {
    expect farm.send("probe", :will_topic(none)) == [:connect_ack(:accepted)]
  }

  farm.time_out("probe")
  expect farm.inbox("desk").is_empty()

  _ = farm.send("probe", connect_packet("probe", has_will: true))
  expect farm.send("probe", :will_topic(will_topic("lost/#"))) == [:connect_ack(:not_supported)]
}

test "a will's topic and message can each be changed" {
  var farm = farm_with_will()
  expect farm.send("probe", :will_message_update("flat")) == [:will_message_response(:accepted)]
  expect farm.send("probe", :will_topic_update(will_topic("lost/b")))
    == [:will_topic_response(:accepted)]
  expect farm.send("probe", :will_topic_update(will_topic("+")))
    == [:will_topic_response(:not_supported)]
  farm.time_out("probe")
  expect farm.inbox("desk") == [reading(2, "flat")]
}

test "a will can be removed" {
  var farm = farm_with_will()
  expect farm.send("probe", :will_topic_update(none)) == [:will_topic_response(:accepted)]
  expect farm.send("probe", :will_message_update("x")) == [:will_message_response(:not_supported)]
  farm.time_out("probe")
  expect farm.inbox("desk").is_empty()
}

test "a will has the QoS and the retain flag that its device chose" {
  var farm = farm_with_will()
  chosen = WillTopic { name: "lost/c", qos: :at_least_once, retain: true }
  _ = farm.send("probe", :will_topic_update(chosen))
  farm.time_out("probe")

  replies = farm.send("desk", :subscribe(1, :filter("lost/c"), :exactly_once))
  [:subscribe_ack(3, _, _, _), :publish(will)] = replies[..] else panic("the desk got {replies}")
  expect will.payload == "bye" and will.qos is :at_least_once and will.retain
}
