import ./farm { Farm, connect_packet, farm_with, reading }

test "a device that looks for a gateway is answered" {
  var farm = Farm()
  expect farm.send("probe", :search_gateway(1)) == [:gateway_info(1)]
}

test "a ping is answered only while the device is connected" {
  var farm = Farm()
  expect farm.send("probe", :ping([])) == [:disconnect(none)]
  farm.connect("probe", is_clean: each(true, false))
  expect farm.send("probe", :ping([])) == [:ping_response]
  expect farm.send("probe", :disconnect(none)) == [:disconnect(none)]
  expect farm.send("probe", :ping([])) == [:disconnect(none)]
}

test "the broker's own packets get no reply from a stranger's address" {
  var farm = Farm()
  packet = each<packets.Packet>(:disconnect(none), :gateway_info(1), :connect_ack(:accepted))
  expect farm.send("other broker", packet).is_empty()
}

test "a client id has to be text of 1 to 255 bytes" {
  var farm = Farm()
  farm.connect("x".repeat(255))
  client_id = each<List<u8>>([], [0xff], List.filled(256, u8('x')))
  request = Connect { client_id, keep_alive: 60, is_clean: true, has_will: false }
  expect farm.send("probe", :connect(request)) == [:connect_ack(:not_supported)]
}

test "a device that connects from a new address leaves the old one" {
  var farm = Farm()
  farm.connect("probe")
  expect farm.send("moved", connect_packet("probe", each(true, false))) == [:connect_ack(:accepted)]
  expect farm.send("probe", :ping([])) == [:disconnect(none)]
  expect farm.send("moved", :ping([])) == [:ping_response]
}

test "a full broker refuses new devices, but not the ones that it knows" {
  var farm = Farm()
  farm.connect("probe")
  for i in 1..sessions.max_sessions { _ = farm.state.sessions.start("other-{i}") }

  expect farm.send("late", connect_packet("late")) == [:connect_ack(:congestion)]
  farm.connect("probe")
}

// ## Devices that have gone

test "a persistent session records why and when it went offline, until its device connects" {
  var farm = farm_with(["probe"], is_clean: false)
  id = SessionId(1)
  farm.now += 5s
  reason = each<sessions.Reason>(:left, :lost)
  if reason is :lost { farm.time_out("probe") } else { _ = farm.send("probe", :disconnect(none)) }

  farm.now += 5s
  farm.time_out("probe")
  expect farm.state.sessions.get(id).departure == Departure { reason, at: Moment.from_seconds(5) }
  farm.connect("probe", is_clean: false)
  expect farm.state.sessions.get(id).departure is none
}

test "a clean device's numbers carry on after it's lost, and start again after a goodbye" {
  var farm = farm_with(["probe"])
  expect farm.register("probe", "soil/1") == 1
  for _ in 0..2 {
    farm.time_out("probe")
    farm.connect("probe")
  }

  expect farm.register("probe", "soil/2") == 2
  expect farm.send("probe", reading(1, "dry", :at_least_once, id: 3))
    == [:publish_ack(1, 3, :invalid_topic)]

  _ = farm.send("probe", :disconnect(none))
  farm.connect("probe")
  expect farm.register("probe", "soil/3") == 1
}

test "a lost clean device takes no place, and is still remembered if there's none for it" {
  var farm = farm_with(["probe"])
  farm.time_out("probe")
  for i in 0..sessions.max_sessions { expect farm.state.sessions.start("other-{i}") is not none }

  expect farm.send("probe", connect_packet("probe")) == [:connect_ack(:congestion)]
  expect farm.state.former.find("probe")?.departure.reason == :lost
}

// ## Sleep

// The valve is asleep, and knows "valve/1" as 1.
fn farm_with_sleeper() -> Farm {
  var farm = farm_with(["desk", "valve"])
  _ = farm.subscribe("valve", "valve/1", :at_least_once)
  _ = farm.subscribe("valve", "all/#")
  farm.sleep("valve")
  farm
}

test "a sleeping device's messages are held until it wakes, and then it's sent back to sleep" {
  var farm = farm_with_sleeper()
  expect farm.wake("valve") == [:ping_response]
  farm.publish("desk", "valve/1", "open", :at_least_once)
  farm.publish("desk", "all/time", "noon")
  expect farm.inbox("valve").is_empty()

  expect farm.wake("valve") == [reading(1, "open", :at_least_once, id: 1)]
  expect farm.send("valve", :publish_ack(1, 1, :accepted)) == [:register(2, 2, "all/time")]
  expect farm.send("valve", :register_ack(2, 2, :accepted)) == [reading(2, "noon"), :ping_response]

  farm.publish("desk", "all/time", "one")
  expect farm.inbox("valve").is_empty()
  expect farm.wake("valve") == [reading(2, "one"), :ping_response]
}

test "of readings that are all at QoS 0, a sleeping device is held the newest 16" {
  var farm = farm_with_sleeper()
  numbers = List.filled_by(20, i => farm.register("valve", "all/{i}"))
  for i in 0..20 { farm.publish("desk", "all/{i}", "{i}") }
  expect farm.wake("valve")
    == List.filled_by(16, i => reading(numbers[i + 4], "{i + 4}")) + [:ping_response]
}

test "a message that arrives while a device is collecting waits for its next waking" {
  var farm = farm_with_sleeper()
  farm.publish("desk", "valve/1", "open", :at_least_once)
  _ = farm.wake("valve")
  farm.publish("desk", "valve/1", "shut")

  expect farm.send("valve", :publish_ack(1, 1, :accepted)) == [:ping_response]
  expect farm.wake("valve") == [reading(1, "shut"), :ping_response]
}

test "a message that a device slept through is sent again when it next wakes" {
  var farm = farm_with_sleeper()
  farm.publish("desk", "valve/1", "open", :at_least_once)
  _ = farm.wake("valve")
  if each(true, false) { farm.sleep("valve") }
  expect farm.wake("valve") == [reading(1, "open", :at_least_once, id: 1, is_duplicate: true)]
}

test "a device can wake at a new address, even if another has taken its old one" {
  var farm = farm_with_sleeper()
  _ = farm.send("valve", connect_packet("newcomer"))
  farm.publish("desk", "valve/1", "open")

  expect farm.send("valve", :ping([])) == [:ping_response]
  expect farm.send("moved", :ping("valve")) == [reading(1, "open"), :ping_response]
}

test "a stranger that wakes at a device's address isn't sent that device's messages" {
  var farm = farm_with(["desk", "valve"])
  _ = farm.subscribe("valve", "valve/1")
  expect farm.send("valve", :ping("stranger")) == [:disconnect(none)]
  farm.publish("desk", "valve/1", "open")
  expect farm.inbox("valve").is_empty()
}

test "a device that's refused at another's address isn't sent the other's messages" {
  var farm = farm_with(["desk", "valve"])
  _ = farm.subscribe("valve", "valve/1")
  expect farm.send("valve", connect_packet("")) == [:connect_ack(:not_supported)]
  farm.publish("desk", "valve/1", "open")
  expect farm.inbox("valve").is_empty()
}

test "a sleeping device that connects again gets its held messages" {
  var farm = farm_with_sleeper()
  farm.publish("desk", "valve/1", "open")
  expect farm.send("valve", connect_packet("valve", is_clean: false))
    == [:connect_ack(:accepted), :register(1, 1, "valve/1")]
}

test "a sleep of no length is a goodbye, and a device that was lost has to connect again" {
  var farm = farm_with(["a", "b"], is_clean: each(true, false))
  expect farm.send("a", :disconnect(0)) == [:disconnect(none)]
  farm.sleep("b")
  farm.time_out("b")
  for device in ["a", "b"] { expect farm.wake(device) == [:disconnect(none)] }
}

// ## A CONNECT from a sleeping device

data Arrival { keep_alive: Seconds, is_clean: Bool, has_will: Bool, is_elsewhere: Bool }

type Sleep = u16 where it > 0

fn Arrival.address(self) -> Str {
  if @is_elsewhere { "moved" } else { "valve" }
}

fn Arrival.packet(self) -> packets.Packet {
  :connect(Connect {
    client_id: "valve",
    keep_alive: @keep_alive,
    is_clean: @is_clean,
    has_will: @has_will,
  })
}

fn allowance(farm: Farm) -> Duration? {
  farm.state.sessions.get(try farm.state.sessions.named("valve")).declared_silence()
}

// The valve wakes, accepts all that it's sent, and then has this long.
fn expect_sleep(edit farm: Farm, last: Arrival, sleep: Seconds) {
  var replies = farm.send(last.address(), :ping("valve"))
  while replies != [:ping_response] {
    replies = farm.send(last.address(), match replies[..] {
      [:register(number, id, _)] => :register_ack(number, id, :accepted)
      [:publish(publish)] => :publish_ack(publish.label.field(), publish.id, :accepted)
      else => panic("the valve got {replies}")
    })
  }

  expect allowance(farm) == Duration.from_seconds(sleep)
}

test "CONNECTs leave a device the longer of its sleep and the usual time, until another packet" (
  sleep: Sleep,
  is_collecting: Bool,
  arrivals: List<Arrival>,
  last: Arrival,
  wakes: Bool,
  other: packets.Packet,
) {
  var sleeper = farm_with_sleeper(), usual = farm_with(["valve"])
  _ = sleeper.send("valve", :disconnect(sleep))
  if is_collecting {
    sleeper.publish("desk", "valve/1", "open", :at_least_once)
    _ = sleeper.wake("valve")
  }

  for arrival in arrivals + [last] {
    reply = usual.send(arrival.address(), arrival.packet())[0]
    expect sleeper.send(arrival.address(), arrival.packet())[0] == reply
    expect allowance(sleeper)
      == allowance(usual).map(time => max(time, Duration.from_seconds(sleep)))
  }

  if wakes {
    // A device that's joining has to finish that first. Any other is asleep again.
    if not last.has_will {
      return expect_sleep(edit sleeper, last, max(sleep, last.keep_alive))
    }

    before = allowance(sleeper)
    reply = usual.send(last.address(), :ping("valve"))
    expect sleeper.send(last.address(), :ping("valve")) == reply
    expect allowance(sleeper) == before
  }

  // Any other packet ends that, even a ping with no client id.
  next: packets.Packet = if other is :connect(_) | :ping(_) { :ping([]) } else { other }
  _ = usual.send(last.address(), next)
  _ = sleeper.send(last.address(), next)
  expect allowance(sleeper) == allowance(usual)
}

test "a device that was lost after such a CONNECT isn't allowed its old sleep when it comes back" {
  var farm = farm_with_sleeper()
  farm.connect("valve", is_clean: false)
  expect allowance(farm) == 600s

  farm.time_out("valve")
  farm.connect("valve", is_clean: each(true, false))
  expect allowance(farm) == 60s
}
