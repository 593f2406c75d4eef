import ./farm { Farm }

test "each topic gets a number of its own, and the same one when it's registered again" {
  var farm = Farm()
  farm.connect("probe")
  expect farm.send("probe", :register(0, 7, "soil/1")) == [:register_ack(1, 7, :accepted)]
  expect farm.register("probe", "soil/2") == 2
  expect farm.register("probe", "soil/1") == 1
}

test "each device has its own numbering" {
  var farm = Farm()
  for device in ["probe", "bin"] { farm.connect(device) }
  expect farm.register("probe", "soil/1") == 1
  expect farm.register("bin", "grain/1") == 1
  expect farm.register("bin", "soil/1") == 2
}

test "numbers last as long as the session" {
  var farm = Farm()
  farm.connect("probe", is_clean: false)
  expect farm.register("probe", "a/1") == 1 and farm.register("probe", "a/2") == 2
  _ = farm.send("probe", :disconnect(none))
  farm.connect("probe", is_clean: false)
  expect farm.register("probe", "a/3") == 3 and farm.register("probe", "a/2") == 2
}

test "a clean session doesn't reuse the numbers of the one that it replaces" {
  var farm = Farm()
  farm.connect("probe")
  expect farm.register("probe", "a/1") == 1
  farm.connect("probe")
  expect farm.register("probe", "a/2") == 2 and farm.register("probe", "a/1") == 3
}

test "a name that isn't a topic is refused" {
  var farm = Farm()
  farm.connect("probe")
  expect farm.register("probe", "x".repeat(255)) == 1
  name = each<List<u8>>("", "a/+", "a/#", "a\0", [0xff], List.filled(256, u8('x')))
  expect farm.send("probe", :register(0, 1, name)) == [:register_ack(0, 1, :not_supported)]
}

test "a subscription to one topic is given its number, and a wildcard isn't given any" {
  var farm = Farm()
  farm.connect("desk")
  expect farm.subscribe("desk", "soil/+") == 0
  expect farm.subscribe("desk", "soil/1", :exactly_once) == 1
  expect farm.register("desk", "soil/1") == 1
}

test "an invalid filter is refused" {
  var farm = Farm()
  farm.connect("desk")
  expect farm.send("desk", :subscribe(4, :filter("a/#/b"), :at_least_once))
    == [:subscribe_ack(0, 4, :at_most_once, :not_supported)]
  expect farm.send("desk", :unsubscribe(5, :filter("a/#/b"))) == [:unsubscribe_ack(5)]
}
