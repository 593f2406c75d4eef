// What the scenes share. A scene runs the real main on a simulated network, disk and clock.
import time
import server/scenarios {
  close, connect_to, power_loss, set_disk_fault, start, udp_connect_to, wait, write_bytes,
  write_bytes_until,
}
import ../farm { connect_packet, reading, will_topic }
import ../main
import ../packets { Packet, Publish, Qos, Seconds, TopicNumber }

// ## Starting a scene

pub const admin_option: [Str] = ["--admin", "127.0.0.1:9000"]

// Each of the devices gets a UDP port of its own, and "admin" names a connection to the admin port.
pub fn with_broker(devices: [Str], options: [Str] = [], scene: fn()) {
  scenarios.run(
    main.main,
    settings: ["--listen", "127.0.0.1:8090", "--predefined", "topics"] + options,
    files: [("topics", "900 weather/wind")],
    () => {
      for device in devices { udp_connect_to(device, 8090) }
      connect_to("admin", 9000)
      scene()
    },
  )
}

// Adds a desk, which has a keep-alive of 0 and waits for any will under "lost/".
pub fn with_desk(devices: [Str], options: [Str] = [], scene: fn()) {
  with_broker(["desk"] + devices, options, () => {
    connect("desk", keep_alive: 0)
    subscribe("desk", "lost/#", :at_least_once)
    scene()
  })
}

pub fn with_admin(devices: [Str], scene: fn()) { with_desk(devices, admin_option, scene) }

// The probe has a keep-alive of a minute, and a will.
pub fn with_watched_probe(options: [Str] = [], scene: fn()) {
  with_desk(["probe"], options, () => {
    connect_watched("probe")
    scene()
  })
}

// The valve is asleep for an hour, and knows "valve/set" as 1. Its orders come from the mast.
pub fn with_valve_for_orders(qos: Qos, scene: fn()) {
  with_broker(["valve", "mast"], admin_option, () => {
    for device in ["valve", "mast"] { connect(device, is_clean: false) }
    subscribe("valve", "valve/set", qos)
    sleep_for("valve", 3_600)
    scene()
  })
}

// ## What a device does

// Sends a datagram, unless it's empty, and returns the next one that arrives in time.
pub fn exchange(device: Str, datagram: [u8], limit: Duration = 200ms) -> List<u8> {
  write_bytes(device, datagram, limit).bytes()
}

pub fn send(device: Str, packet: Packet) -> Packet? {
  packets.decode(exchange(device, packets.encode(packet)))
}

pub fn receive(device: Str, limit: Duration = 200ms) -> Packet? {
  packets.decode(exchange(device, [], limit))
}

pub fn receive_all(device: Str) -> List<Packet> {
  var arrived = List<Packet>()
  while receive(device) is some(packet) { arrived.push(packet) }
  arrived
}

// Any will is "bye", on the topic "lost/" and the device's name.
pub fn connect(
  device: Str,
  keep_alive: Seconds = 60,
  is_clean: Bool = true,
  has_will: Bool = false,
) {
  var reply = send(device, connect_packet(device, is_clean, has_will, keep_alive))
  if has_will {
    expect reply == :will_topic_request
    expect send(device, :will_topic(will_topic("lost/{device}"))) == :will_message_request
    reply = send(device, :will_message("bye"))
  }

  expect reply == :connect_ack(:accepted)
}

// Connects a device with a will, whose topic the desk then knows as 1.
pub fn connect_watched(device: Str, is_clean: Bool = true) {
  subscribe("desk", "lost/{device}")
  connect(device, is_clean: is_clean, has_will: true)
}

pub fn subscribe(device: Str, filter: Str, qos: Qos = :at_most_once) {
  expect send(device, :subscribe(1, :filter(filter.bytes), qos))
    is some(:subscribe_ack(_, 1, _, :accepted))
}

// The topic has to be the device's first.
pub fn publish(device: Str, topic: Str, payload: Str) {
  expect send(device, :register(0, 1, topic.bytes)) == :register_ack(1, 1, :accepted)
  expect send(device, reading(1, payload, :at_least_once, id: 2)) == :publish_ack(1, 2, :accepted)
}

// Publishes at QoS 0, on any topic.
pub fn report(device: Str, topic: Str, payload: Str) {
  reply = send(device, :register(0, 1, topic.bytes))
  some(:register_ack(number, 1, :accepted)) = reply else panic("{topic} was refused")
  expect send(device, reading(number, payload)) is none
}

// Expects the watched device's will once, within about a second of this long from now.
pub fn expect_will_after(silence: Duration) {
  expect receive("desk", silence - 1s) is none
  expect receive("desk", 2s) == reading(1, "bye")
  expect receive("desk", 100s) is none
}

// ## Sleeping and waking

pub fn sleep_for(device: Str, seconds: Seconds) {
  expect send(device, :disconnect(seconds)) == :disconnect(none)
}

// Wakes a device that has nothing to collect.
pub fn wake(device: Str) { expect send(device, :ping(device.bytes)) == :ping_response }

// A sleeping device, with the topics that it knows by number.
pub data Sleeper { name: Text, topics: Map<TopicNumber, Text> = Map() }

// It wakes, and accepts all that it gets up to a PINGRESP. Returns each topic and payload.
pub fn Sleeper.collect(edit self) -> List<Text> { @collect_after(:ping(@name.bytes)) }

// The same, for a device that's partway through a waking and sends this next.
pub fn Sleeper.collect_after(edit self, packet: Packet) -> List<Text> {
  var collected = List<Text>(), reply = send(@name, packet)
  while reply != :ping_response {
    reply = match reply else panic("{@name} wasn't sent back to sleep") {
      :register(number, id, name) => {
        @topics[number] = name.utf8_lossy()
        send(@name, :register_ack(number, id, :accepted))
      }
      :publish(Publish { label: :number(number), payload, qos, id, .. }) => {
        collected.push("{@topics[number]} {payload.utf8_lossy()}")
        if qos is :at_most_once {
          receive(@name)
        } else {
          send(@name, :publish_ack(number, id, :accepted))
        }
      }
      other => panic("{@name} got {other}")
    }
  }

  collected
}

// ## The admin port

// Sends a command, and returns its whole answer.
pub fn ask(command: Str, connection: Str = "admin") -> Text {
  write_bytes_until(connection, "{command}\n", 1s, reply => {
    reply.bytes().ends_with("ok\n") or reply.bytes().starts_with("error")
  })
    .bytes()
    .utf8_lossy()
}

// Returns what `list` gives for each device, up to its state.
pub fn roll(command: Str = "list") -> List<Text> {
  lines = ask(command).strip_suffix("ok\n") else panic("{command} failed")
  lines.lines().map(line => line.cut_text(" silent=").0.trim_prefix("device "))
}

// Expects just this device's line, with a `since` that's the right second.
pub fn expect_gone(answer: Str, device: Str, status: Str, at: Moment) {
  expect [at, at + 600ms].any(moment => {
    since = time.format(moment)[..19] + "Z"
    answer == "device {device} {status} silent=- since={since} waiting=0 dropped=0\nok\n"
  })
}

// Expects the device's line to end with these.
pub fn expect_counts(device: Str, counts: Str) {
  expect ask("show {device}").lines()[0].ends_with(" {counts}")
}

// The same for the last device that's listed as asleep.
pub fn expect_sleeper_counts(counts: Str) { expect ask("list asleep").ends_with(" {counts}\nok\n") }

// ## Trouble

pub fn crash_and_restart() {
  power_loss()
  close("admin")
  start([])
}

// Has a slow disk hold the broker up, and meanwhile sends it this many datagrams of junk.
pub fn hold_up(length: Duration, junk_count: Int = 0, junk_size: Size = 1) {
  :ok(socket) = Udp.connect("127.0.0.1", 8090) else panic("the scene has no socket")
  set_disk_fault(:slow(length))
  _ = Udp.write(socket, packets.encode(connect_packet("clerk")))
  wait(10ms)
  set_disk_fault(:ok)
  for _ in 0..junk_count { _ = Udp.write(socket, List.filled(junk_size, u8(0))) }
}

// Leaves the socket full for this long. The simulated one holds 256 datagrams of any size.
pub fn overflow(length: Duration = 1s) { hold_up(length, junk_count: 300, junk_size: 1_024) }
