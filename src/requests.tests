import ./farm { Farm, farm_with, reading }

test "each topic gets a number of its own, and the same one when it's registered again" {
  var farm = Farm()
  farm.connect("probe")
  expect farm.send("probe", :register(0, 7, "soil/1")) == [:register_ack(1, 7, :accepted)]
  expect farm.register("probe", "soil/2") == 2
  expect farm.register("probe", "soil/1") == 1
}

test "each device has its own numbering" {
  var farm = Farm()
  for device in ["probe", "bin"] { farm.connect(device) }
  expect farm.register("probe", "soil/1") == 1
  expect farm.register("bin", "grain/1") == 1
  expect farm.register("bin", "soil/1") == 2
}

test "numbers last as long as the session" {
  var farm = Farm()
  farm.connect("probe", is_clean: false)
  expect farm.register("probe", "a/1") == 1 and farm.register("probe", "a/2") == 2
  _ = farm.send("probe", :disconnect(none))
  farm.connect("probe", is_clean: false)
  expect farm.register("probe", "a/3") == 3 and farm.register("probe", "a/2") == 2
}

test "a clean session doesn't reuse the numbers of the one that it replaces" {
  var farm = Farm()
  farm.connect("probe")
  expect farm.register("probe", "a/1") == 1
  farm.connect("probe")
  expect farm.register("probe", "a/2") == 2 and farm.register("probe", "a/1") == 3
}

test "a name that isn't a topic is refused" {
  var farm = Farm()
  farm.connect("probe")
  expect farm.register("probe", "x".repeat(255)) == 1
  name = each<List<u8>>("", "a/+", "a/#", "a\0", [0xff], List.filled(256, u8('x')))
  expect farm.send("probe", :register(0, 1, name)) == [:register_ack(0, 1, :not_supported)]
}

test "a subscription to one topic is given its number, and a wildcard isn't given any" {
  var farm = Farm()
  farm.connect("desk")
  expect farm.subscribe("desk", "soil/+") == 0
  expect farm.subscribe("desk", "soil/1", :exactly_once) == 1
  expect farm.register("desk", "soil/1") == 1
}

test "an invalid filter is refused" {
  var farm = Farm()
  farm.connect("desk")
  expect farm.send("desk", :subscribe(4, :filter("a/#/b"), :at_least_once))
    == [:subscribe_ack(0, 4, :at_most_once, :not_supported)]
  expect farm.send("desk", :unsubscribe(5, :filter("a/#/b"))) == [:unsubscribe_ack(5)]
}

// ## Predefined numbers and short names

fn labeled(label: Label, payload: Str) -> Packet {
  :publish(Publish { label, payload: payload.bytes })
}

test "a predefined number needs no introduction, even on a later connection" {
  var farm = farm_with(["probe", "valve"], is_clean: false)
  farm.predefine("7 valve/1")
  expect farm.send("valve", :subscribe(1, :predefined(7), :at_most_once))
    == [:subscribe_ack(7, 1, :at_most_once, :accepted)]
  farm.connect("valve", is_clean: false)

  farm.publish("probe", "valve/1", "open")
  expect farm.inbox("valve") == [labeled(:predefined(7), "open")]

  _ = farm.send("valve", :unsubscribe(2, :predefined(7)))
  farm.publish("probe", "valve/1", "shut")
  expect farm.inbox("valve").is_empty()
}

test "a predefined number is neither assigned, nor sent to a device that hasn't used it" {
  var farm = farm_with(["probe", "desk"])
  farm.predefine("1 soil/1")
  _ = farm.subscribe("desk", "#")
  expect farm.send("probe", labeled(:predefined(1), "dry")).is_empty()
  expect farm.inbox("desk") == [:register(2, 1, "soil/1")]

  expect farm.send("probe", labeled(:number(1), "dry")) == [:publish_ack(1, 0, :invalid_topic)]
  expect farm.send("probe", labeled(:predefined(2), "dry")) == [:publish_ack(2, 0, :invalid_topic)]
}

test "changing the predefined topics doesn't change what a number means within a session" {
  var farm = farm_with(["probe", "desk"])
  farm.predefine("7 soil/old")
  expect farm.subscribe("desk", "soil/old") == 1 and farm.subscribe("desk", "soil/new") == 2
  expect farm.register("probe", "soil/own") == 1
  _ = farm.send("probe", labeled(:predefined(7), "a"))

  farm.predefine("1 soil/new\n7 soil/new")
  _ = farm.send("probe", labeled(:predefined(7), "b"))
  expect farm.send("probe", labeled(:predefined(1), "c")) == [:publish_ack(1, 0, :invalid_topic)]
  farm.connect("probe")
  _ = farm.send("probe", labeled(:predefined(7), "d"))
  expect farm.inbox("desk") == [reading(1, "a"), reading(1, "b"), reading(2, "d")]
}

test "a device that disowns a predefined number is introduced to the topic" {
  var farm = farm_with(["probe", "valve"])
  farm.predefine("7 valve/1")
  _ = farm.send("valve", :subscribe(1, :predefined(7), :at_most_once))
  _ = farm.send("valve", :publish_ack(7, 0, :invalid_topic))
  farm.publish("probe", "valve/1", "open")
  expect farm.inbox("valve") == [:register(1, 1, "valve/1")]
}

test "a two-byte topic is its own label" {
  var farm = farm_with(["probe", "desk"])
  expect farm.send("desk", :subscribe(1, :short_name(['t', '1']), :at_most_once))
    == [:subscribe_ack(0, 1, :at_most_once, :accepted)]
  farm.publish("probe", "t1", "9")
  expect farm.inbox("desk") == [labeled(:short_name(['t', '1']), "9")]

  expect farm.send("probe", labeled(:short_name(['/', '#']), "9"))
    == [:publish_ack(0x2f23, 0, :invalid_topic)]
}

test "a device with no session can publish under a predefined number or a short name" {
  var farm = farm_with(["desk"])
  farm.predefine("7 t1")
  _ = farm.subscribe("desk", "t1")
  for label in [Label.predefined(7), :short_name(['t', '1']), :predefined(8), :number(1)] {
    expect farm.send("probe", :publish_unconnected(label, "9", false)).is_empty()
  }

  expect farm.inbox("desk") == [reading(1, "9"), reading(1, "9")]
}
