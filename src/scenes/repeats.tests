// When a packet is sent again, to a device that missed it, was out of reach or was too busy.
import server/scenarios { kill, start, wait }
import ../farm { reading }
import ../packets { Packet, Qos }
import ./steps {
  Sleeper, admin_option, connect, exchange, expect_counts, expect_sleeper_counts, publish, receive,
  receive_all, send, sleep_for, subscribe, with_admin, with_broker, with_valve_for_orders,
}

with scenarios

test "a packet that isn't answered gets five quick repeats, and more once the device speaks" {
  with_broker(["probe", "desk"], () => {
    for device in ["probe", "desk"] { connect(device) }
    subscribe("desk", "#", :at_least_once)
    publish("probe", "soil/1", "dry")

    expect receive("desk") == :register(1, 1, "soil/1")
    expect receive("desk", 9s) is none
    for _ in 0..5 { expect receive("desk", 11s) == :register(1, 1, "soil/1") }
    expect receive("desk", 20s) is none

    expect send("desk", :ping([])) == :ping_response
    expect receive("desk", 1s) == :register(1, 1, "soil/1")
    expect send("desk", :register_ack(1, 1, :accepted)) == reading(1, "dry", :at_least_once, id: 2)
    expect receive("desk", 11s) == reading(1, "dry", :at_least_once, id: 2, is_duplicate: true)
    expect send("desk", :publish_ack(1, 2, :accepted)) is none
    expect receive("desk", 30s) is none
  })
}

// The desk has subscribed to "bin/1", and knows it as 1.
fn with_bin_and_desk(qos: Qos, scene: fn()) {
  with_broker(["bin", "desk"], admin_option, () => {
    for device in ["bin", "desk"] { connect(device, is_clean: false) }
    subscribe("desk", "bin/1", qos)
    scene()
  })
}

test "a message that's answered with \"not supported\" isn't repeated, or counted as dropped" {
  with_bin_and_desk(:at_least_once, () => {
    for payload in ["61", "75"] { publish("bin", "bin/1", payload) }
    expect receive("desk") == reading(1, "61", :at_least_once, id: 1)
    expect send("desk", :publish_ack(1, 1, :not_supported))
      == reading(1, "75", :at_least_once, id: 2)
    expect send("desk", :publish_ack(1, 2, :accepted)) is none
    expect_counts("desk", "waiting=0 dropped=0")
    expect receive("desk", 11s) is none
  })
}

test "a publisher's repeat at QoS 2 is only known among the latest 64 that it hasn't released" {
  with_bin_and_desk(:at_most_once, () => {
    expect send("bin", :register(0, 1, "bin/1")) == :register_ack(1, 1, :accepted)
    readings = List.filled_by(65, i => reading(1, "{i + 1}", :exactly_once, id: u16(i + 1)))
    for i, packet in readings { expect send("bin", packet) == :publish_received(u16(i + 1)) }
    expect receive_all("desk") == List.filled_by(65, i => reading(1, "{i + 1}"))

    expect send("bin", reading(1, "2", :exactly_once, id: 2, is_duplicate: true))
      == :publish_received(2)
    expect receive("desk") is none
    expect send("bin", reading(1, "1", :exactly_once, id: 1, is_duplicate: true))
      == :publish_received(1)
    expect receive_all("desk") == [reading(1, "1")]
  })
}

// ## Messages that wait through a restart

// The desk knows "soil/1" as 1, and hasn't spoken since the broker restarted, so "dry" is waiting.
fn with_message_after_restart(scene: fn()) {
  with_broker(["probe", "desk"], () => {
    for device in ["probe", "desk"] { connect(device) }
    subscribe("desk", "soil/1")
    kill()
    start([])

    publish("probe", "soil/1", "dry")
    scene()
  })
}

test "after a restart, messages wait until their subscriber speaks" {
  with_message_after_restart(() => {
    expect send("desk", :ping([])) == :ping_response
    expect receive("desk") == reading(1, "dry")
  })
}

test "if it speaks to go to sleep, they're held until it wakes" {
  with_message_after_restart(() => {
    sleep_for("desk", 600)
    expect receive("desk") is none
    expect send("desk", :ping("desk")) == reading(1, "dry")
  })
}

test "if it speaks to refuse their number, it's introduced first" {
  with_message_after_restart(() => {
    expect send("desk", :publish_ack(1, 0, :invalid_topic)) == :register(1, 1, "soil/1")
    expect send("desk", :register_ack(1, 1, :accepted)) == reading(1, "dry")
  })
}

test "a message that was under way at a restart is repeated at once, unless it's answered" {
  with_broker(["probe", "desk"], () => {
    for device in ["probe", "desk"] { connect(device) }
    subscribe("desk", "soil/1", :at_least_once)
    for payload in ["dry", "wet"] { publish("probe", "soil/1", payload) }
    expect receive("desk") == reading(1, "dry", :at_least_once, id: 1)
    kill()
    start([])

    if each(true, false) {
      expect send("desk", :ping([])) == :ping_response
      expect receive("desk") == reading(1, "dry", :at_least_once, id: 1, is_duplicate: true)
    }

    expect send("desk", :publish_ack(1, 1, :accepted)) == reading(1, "wet", :at_least_once, id: 2)
    expect receive("desk") is none
  })
}

test "a sleeper's QoS 2 order that it has received is only released after a crash" {
  with_valve_for_orders(:exactly_once, () => {
    expect send("mast", :register(0, 1, "valve/set")) == :register_ack(1, 1, :accepted)
    expect send("mast", reading(1, "close", :exactly_once, id: 2)) == :publish_received(2)
    expect send("mast", :publish_release(2)) == :publish_complete(2)
    expect send("valve", :ping("valve")) == reading(1, "close", :exactly_once, id: 1)
    expect send("valve", :publish_received(1)) == :publish_release(1)
    kill()
    start([])
    expect_counts("valve", "waiting=1 dropped=0")

    expect send("valve", :ping("valve")) == :publish_release(1)
    expect send("valve", :publish_complete(1)) == :ping_response
    expect_counts("valve", "waiting=0 dropped=0")
  })
}

// ## A listener whose link goes down

// The display has a keep-alive of 0, so it never speaks unless it's spoken to.
fn with_display(filter: Str, qos: Qos, scene: fn()) {
  with_broker(["bin", "display"], () => {
    for device in ["bin", "display"] { connect(device, keep_alive: 0) }
    subscribe("display", filter, qos)
    scene()
  })
}

// Expects the display to be sent this after each of these pauses, and nothing in between.
fn expect_repeats(packet: Packet, pauses: [Duration]) {
  for pause in pauses {
    expect receive("display", pause - 500ms) is none
    expect receive("display", 1s) == packet
  }
}

fn heat_again() -> Packet { reading(1, "61", :at_least_once, id: 1, is_duplicate: true) }

// The display has missed a reading and its five repeats.
fn with_missed_reading(scene: fn()) {
  with_display("bin/1/heat", :at_least_once, () => {
    publish("bin", "bin/1/heat", "61")
    expect receive("display") == reading(1, "61", :at_least_once, id: 1)
    expect_repeats(heat_again(), [10s; 5])
    scene()
  })
}

test "a listener that was out of reach for 65 s gets that reading and the next" {
  with_missed_reading(() => {
    expect receive("display", 16s) is none
    publish("bin", "bin/1/heat", "75")
    expect_repeats(heat_again(), [44s])
    expect send("display", :publish_ack(1, 1, :accepted)) == reading(1, "75", :at_least_once, id: 2)
  })
}

test "it's tried once a minute while its link stays down, and every 10 s once it's heard from" {
  with_missed_reading(() => {
    expect_repeats(heat_again(), [1m; 3])
    expect send("display", :ping([])) == :ping_response
    expect_repeats(heat_again(), [10s, 10s, 10s, 10s, 10s, 1m])
  })
}

test "a device that's collecting its messages gets five repeats, and no more until it speaks" {
  with_display("bin/1/heat", :at_least_once, () => {
    sleep_for("display", 3_600)
    publish("bin", "bin/1/heat", "61")
    expect send("display", :ping("display")) == reading(1, "61", :at_least_once, id: 1)
    expect_repeats(heat_again(), [10s; 5])

    expect receive("display", 5m) is none
    expect send("display", :ping("display")) == heat_again()
  })
}

type Outage = u8 where it >= 1  // in seconds
type Outages = List<Outage> where it.size <= 6

// The display misses all that it's sent for this long, and returns what comes next.
fn receive_after(outage: Duration) -> Packet {
  end = Clock.monotonic() + outage
  while Clock.monotonic() < end { _ = receive("display", end - Clock.monotonic()) }
  receive("display", if outage < 50s { 11s } else { 61s }) else panic("the display was forgotten")
}

// The link goes down before each packet of each exchange, and just after the display has answered.
fn listen_through(outages: [Outage], qos: Qos) {
  with_display("bin/#", qos, () => {
    expect send("bin", :register(0, 1, "bin/1/heat")) == :register_ack(1, 1, :accepted)
    var published: u16 = 0, is_delivered = true
    for outage in outages {
      if is_delivered {
        published += 1
        expect send("bin", reading(1, "{published}", qos, id: published)) is not none
      }

      answer: Packet = match receive_after(Duration.from_seconds(outage)) {
        :register(number, id, _) => :register_ack(number, id, :accepted)
        :publish(publish) if publish.payload == "{published}".bytes => if qos is :exactly_once {
          :publish_received(publish.id)
        } else {
          :publish_ack(1, publish.id, :accepted)
        }
        :publish_release(id) => :publish_complete(id)
        other => panic("the display got {other}")
      }

      is_delivered = answer is :publish_ack(_, _, _) | :publish_complete(_)
      _ = exchange("display", packets.encode(answer), 1ms)
    }
  })
}

test "after any outage, a listener is sent what it missed within a minute, or 10 s if it's short" (
  outages: Outages,
  is_exactly_once: Bool,
) {
  listen_through(outages, if is_exactly_once { :exactly_once } else { :at_least_once })
}

test "a reading that comes just after a late answer is repeated every 10 s too" {
  listen_through([1, each(45, 65), 1], :at_least_once)
}

// ## A device that says "congestion"

test "a valve that's too busy for an introduction gets its orders at its next waking" {
  with_admin(["valve", "mast"], () => {
    connect("mast", keep_alive: 0)
    connect("valve", is_clean: false)
    subscribe("valve", "valve/#", :at_least_once)
    sleep_for("valve", 3_600)
    publish("mast", "valve/set", "close")

    expect send("valve", :ping("valve")) == :register(1, 1, "valve/set")
    expect send("valve", :register_ack(1, 1, :congestion)) == :ping_response
    expect_sleeper_counts("waiting=1 dropped=0")
    publish("mast", "valve/set", "open")

    // It's asleep again, so neither a copy of its answer nor the timer gets it anything.
    expect send("valve", :register_ack(1, 1, :congestion)) is none
    expect receive("valve", 2m) is none
    kill()
    start([])

    var valve = Sleeper { name: "valve" }
    expect valve.collect() == ["valve/set close", "valve/set open"]
  })
}

test "a valve that's too busy for an order is kept awake, and gets it again after 10 s" {
  with_valve_for_orders(:at_least_once, () => {
    publish("mast", "valve/set", "close")
    expect send("valve", :ping("valve")) == reading(1, "close", :at_least_once, id: 1)
    expect send("valve", :publish_ack(1, 1, :congestion)) is none

    // Those two steps took 0.3 s of the 10.
    expect receive("valve", 9.6s) is none
    expect receive("valve", 1s) == reading(1, "close", :at_least_once, id: 1, is_duplicate: true)
    expect send("valve", :publish_ack(1, 1, :accepted)) == :ping_response
  })
}

// The display has been sent the introduction of "bin/1", and "61" waits for its answer.
fn with_introduction(scene: fn()) {
  with_display("bin/#", :at_least_once, () => {
    publish("bin", "bin/1", "61")
    expect receive("display") == :register(1, 1, "bin/1")
    scene()
  })
}

test "an active device that's too busy is introduced again 10 s after each time that it says so" {
  with_introduction(() => {
    wait(each(0s, 6s))
    if each(false, true) {
      kill()
      start([])
    }

    expect send("display", :register_ack(1, 1, :congestion)) is none
    publish("bin", "bin/1", "75")
    for _ in 0..7 {
      expect_repeats(:register(1, 1, "bin/1"), [10s])
      expect send("display", :register_ack(1, 1, :congestion)) is none
    }

    expect_repeats(:register(1, 1, "bin/1"), [10s])
    expect send("display", :register_ack(1, 1, :accepted))
      == reading(1, "61", :at_least_once, id: 2)
    expect send("display", :publish_ack(1, 2, :accepted)) == reading(1, "75", :at_least_once, id: 3)
  })
}

test "after a restart, even a stray \"congestion\" leaves the message under way to its timer" {
  with_introduction(() => {
    kill()
    start([])
    expect send("display", :register_ack(9, 9, :congestion)) is none
    expect_repeats(:register(1, 1, "bin/1"), [10s])
  })
}

test "but it holds nothing back if no message was under way" {
  with_message_after_restart(() => {
    expect send("desk", :register_ack(9, 9, :congestion)) == reading(1, "dry")
  })
}

test "the other codes refuse an introduction, and the device gets nothing on that topic" {
  with_introduction(() => {
    expect send("display", :register_ack(1, 1, each(:not_supported, :invalid_topic))) is none
    publish("bin", "bin/1", "75")
    expect receive("display", 2m) is none
  })
}
