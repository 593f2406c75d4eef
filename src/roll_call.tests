import ./farm { Farm, connect_packet, farm_with, will_topic }
import ./packets { Packet }

fn Farm.list(self, wanted: Status? = none) -> Text { list(@state, wanted, Clock.monotonic()) }

fn Farm.show(self, device: Str) -> Text? { show(@state, device, Clock.monotonic()) }

fn Farm.status(self, device: Str) -> Status? { find(@state, device, Clock.monotonic())?.status }

test "devices are listed in the byte order of their ids, with or without a session" {
  ids = ["B", "a", "a\0", "a\0b", "a\x01", "a b", "a!", "ab", "é"]
  var farm = farm_with(ids.reversed())
  for device in ["B", "a b", "ab"] { farm.time_out(device) }
  expect farm.list().lines().map(line => line.split(' ').get(1))
    == ["B", "a", "a%00", "a%00b", "a%01", "a%20b", "a!", "ab", "é"]
}

test "a device is joining until its will has arrived, and asleep while it collects" {
  var farm = farm_with(["desk"])
  _ = farm.send("valve", connect_packet("valve", has_will: true))
  expect farm.status("valve") == :joining
  _ = farm.send("valve", :will_topic(will_topic("lost/valve")))
  expect farm.status("valve") == :joining
  _ = farm.send("valve", :will_message("bye"))
  expect farm.status("valve") == :active

  _ = farm.subscribe("valve", "orders", :at_least_once)
  farm.sleep("valve")
  for order in ["open", "shut"] { farm.publish("desk", "orders", order, :at_least_once) }
  expect farm.wake("valve").size == 1
  expect farm.list(:asleep) == "device valve asleep silent=- since=- waiting=2 dropped=0\n"
}

test "a lost device keeps its messages, will and numbers only if its session is persistent" {
  is_clean = each(true, false)
  var farm = farm_with(["desk", "valve"], is_clean)
  _ = farm.send("valve", :will_topic_update(will_topic("lost valve")))
  _ = farm.subscribe("valve", "100%", :exactly_once)
  farm.publish("desk", "100%", "open", :at_least_once)
  farm.now = time.parse("2027-01-09T14:03:00.999Z") else panic("that's a time")
  farm.time_out("valve")

  line = "device valve lost silent=- since=2027-01-09T14:03:00Z"
  expect farm.show("valve")
    == if is_clean {
      "{line} waiting=0 dropped=0\n"
    } else {
      "{line} waiting=1 dropped=0\nwill lost%20valve\nsub 2 100%25\nnumber 1 100%25\n"
    }
}

test "a device whose will is refused has left, and isn't lost" {
  is_clean = each(true, false)
  var farm = farm_with(["probe"], is_clean)
  farm.time_out("probe")
  _ = farm.send("probe", connect_packet("probe", is_clean, has_will: true))
  expect farm.send("probe", :will_topic(will_topic("#"))) == [:connect_ack(:not_supported)]
  expect farm.status("probe") == if is_clean { none } else { :left }
}

test "an offline session that was saved with no departure has left" {
  var farm = Farm()
  _ = farm.state.sessions.start("old")
  expect farm.list() == "device old left silent=- since=- waiting=0 dropped=0\n"
}

test "a device's numbers are shown lowest first, without the predefined ones or another's" {
  var farm = farm_with(["probe", "desk"])
  farm.predefine("2 bin/1")
  _ = farm.send("probe", :subscribe(1, :predefined(2), :at_most_once))
  _ = farm.subscribe("desk", "other")
  for i in 0..300 { _ = farm.register("probe", "t{300 - i}") }

  shown = farm.show("probe") else panic("the probe is known")
  later = List.filled_by(299, i => "number {i + 3} t{299 - i}\n").join("")
  expect shown.cut('\n').1 == "sub 0 bin/1\nnumber 1 t300\n{later}"
}

test "a lost device can be retired, and retiring it again changes nothing" {
  var farm = farm_with(["old"], is_clean: each(true, false))
  _ = farm.subscribe("old", "x/1")
  farm.time_out("old")
  for _ in 0..2 {
    farm.now += 5s
    expect farm.retire("old") and not farm.retire("nobody")
    expect farm.show("old")
      == "device old retired silent=- since=1970-01-01T00:00:05Z waiting=0 dropped=0\n"
  }

  expect farm.list().is_empty()
  farm.connect("old", is_clean: false)
  expect farm.register("old", "y") == 2 and farm.list(:retired).is_empty()
}

// ## Generated runs, judged by a plain model of each device's state

type Who = north | south

type Step =
  | connect(is_clean: Bool, has_will: Bool)
  | send_will
  | sleep
  | wake
  | say_goodbye
  | subscribe
  | publish
  | overstay
  | retire

data Expected {
  status: Status,
  is_clean: Bool = false,
  since: Moment? = none,
  has_only_connected: Bool = false,  // It sent a CONNECT in its sleep, and nothing else since.
}

fn Expected.is_connected(self) -> Bool { @status is :joining | :active | :asleep }

fn expected_after(before: Expected?, step: Step, now: Moment) -> Expected? {
  if step is :connect(is_clean, has_will) {
    has_only_connected = before is some(it) and (it.status is :asleep or it.has_only_connected)
    return Expected {
      status: if has_will { :joining } else { :active },
      is_clean,
      has_only_connected,
    }
  }

  var was = try before
  if step is not :wake { was.has_only_connected = false }
  match step {
    :retire if was.status is not :retired => Expected { status: :retired, since: now }
    _ if not was.is_connected() => was
    :send_will if was.status is :joining => Expected { ..was, status: :active }
    :sleep => Expected { ..was, status: :asleep }
    :wake if was.status is :active and was.has_only_connected => Expected { ..was, status: :asleep }
    :say_goodbye => if was.is_clean { none } else { Expected { status: :left, since: now } }
    :overstay => Expected { status: :lost, since: now }
    else => was
  }
}

fn Farm.take_step(edit self, device: Str, step: Step) {
  packets: List<Packet> = match step {
    :connect(is_clean, has_will) => [connect_packet(device, is_clean, has_will)]
    :send_will => [:will_topic(will_topic("lost/{device}")), :will_message("bye")]
    :sleep => [:disconnect(600)]
    :wake => [:ping(device.bytes)]
    :say_goodbye => [:disconnect(none)]
    :subscribe => [:subscribe(1, :filter("#"), :at_least_once)]
    :publish => [:publish_unconnected(:predefined(9), "1", false)]
    :overstay => {
      if @state.sessions.named(device) is not none { @time_out(device) }
      []
    }
    :retire => {
      _ = @retire(device)
      []
    }
  }

  for packet in packets { _ = @send(device, packet) }
}

test "each device shows the state that its own history gives, whatever the other does" (
  steps: List<(Who, Step)>,
) {
  var farm = Farm(), expected: List<Expected?> = [none, none]
  farm.predefine("9 soil/1")
  for (who, step) in steps {
    other = if who is :north { "south" } else { "north" }
    before = farm.show(other)
    farm.now += 1s
    farm.take_step(who.name, step)
    expected[Int(who)] = expected_after(expected[Int(who)], step, farm.now)
    if step is :retire { expect farm.show(other) == before }

    for each in Who.all {
      shown = find(farm.state, each.name, Clock.monotonic())
      expect shown?.status == expected[Int(each)]?.status
      expect shown?.since == expected[Int(each)]?.since
    }

    expect farm.list().lines().size + farm.list(:retired).lines().size
      == expected.count(each => each is not none)
  }
}
