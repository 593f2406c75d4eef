// Scenes in which the broker starts, stops and fails. The others are in scenes/, by subject.
import sim
import tasks
import server/scenarios {
  checkpoint, kill, power_loss, run_command, send_sigterm, set_disk_fault, start, udp_connect_to,
  wait,
}
import ./farm { reading }
import ./packets { Label, Packet, Publish }
import ./scenes/steps {
  admin_option, connect, exchange, publish, receive, receive_all, send, sleep_for, subscribe,
  with_broker,
}
import ./sessions { SessionId }

with scenarios

test "a device connects, and a datagram that isn't a packet gets no reply" {
  with_broker(["probe"], () => {
    expect exchange("probe", "GET / HTTP/1.1\r\n").is_empty()
    expect exchange("probe", [8, 0x04, 0x04, 1, 0, 60, 'p', '1']) == [3, 0x05, 0]
    expect exchange("probe", [6, 0x04, 0x04, 1, 0, 60]) == [3, 0x05, 3]
  })
}

test "the predefined topics come from their file" {
  with_broker(["bin", "desk"], () => {
    connect("desk")
    subscribe("desk", "weather/wind")
    expect send("bin", :publish_unconnected(:predefined(900), "full", false)) is none
    expect receive("desk") == reading(1, "full")
  })
}

test "a predefined file that repeats a number is refused, with its line" {
  scenarios.run(main, autostart: false, files: [("topics", "7 bin/1\n# spare\n7 bin/2\n")], () => {
    ended = run_command("--listen 127.0.0.1:8090 --admin 127.0.0.1:9000 --predefined topics")
    expect ended.exit_code == 2 and ended.stderr.contains("line 3 repeats a number")
  })
}

test "a second broker can't use a running one's data, and does it no harm" {
  with_broker(["probe"], admin_option, () => {
    connect("probe", is_clean: false)
    expect run_command("--listen 127.0.0.1:8091 --data data").exit_code == 3
    expect send("probe", :ping([])) == :ping_response
  })
}

test "devices that publish at once are all heard, each under its own topic" {
  probes = ["a", "b", "c"]
  with_broker(["a", "b", "c", "desk"], () => {
    connect("desk")
    for probe in probes { subscribe("desk", "soil/{probe}") }
    simulate(only: [], () => {
      _ = tasks.map(probes, probe => {
        connect(probe)
        publish(probe, "soil/{probe}", probe)
      })
    })

    arrived = List.filled_by(3, _ => receive("desk"))
    for i, probe in probes { expect arrived.has(reading(u16(i + 1), probe)) }
  })
}

test "a shutdown is prompt and clean" {
  with_broker([], () => {
    since = checkpoint()
    send_sigterm()
    expect since.exit_codes() == [0] and checkpoint().at - since.at < 1000
  })
}

// ## Crashes and a bad disk

test "a device keeps its session and its numbers through a power failure" {
  with_broker(["probe"], () => {
    connect("probe")
    expect send("probe", :register(0, 1, "soil/1")) == :register_ack(1, 1, :accepted)

    power_loss()
    start([])
    expect send("probe", :register(0, 2, "soil/2")) == :register_ack(2, 2, :accepted)
    expect send("probe", :register(0, 3, "soil/1")) == :register_ack(1, 3, :accepted)
  })
}

test "nothing is acknowledged while the disk is full, and it all works once there's room" {
  with_broker(["probe"], () => {
    connect("probe")
    set_disk_fault(:full)
    expect send("probe", :register(0, 1, "soil/1")) is none
    expect send("probe", :ping([])) == :ping_response

    set_disk_fault(:ok)
    wait(2s)
    publish("probe", "soil/2", "dry")
  })
}

test "the broker starts again on a full disk" {
  with_broker(["probe"], () => {
    connect("probe")
    kill()
    set_disk_fault(:full)
    start([])
    expect send("probe", :ping([])) == :ping_response
  })
}

test "a request that can't be saved doesn't fail the others that arrive with it" {
  with_broker(["probe", "bin", "desk"], () => {
    for device in ["probe", "bin", "desk"] { connect(device) }

    // The next two arrive while the broker waits for the disk, so it reads them together.
    set_disk_fault(:slow(1s))
    expect send("desk", :register(0, 1, "slow")) is none
    expect send("probe", :register(0, 1, "soil/1")) is none and send("bin", :ping([])) is none
    set_disk_fault(:full)

    expect receive("bin", 2s) == :ping_response
    expect receive("probe") is none
  })
}

// Repeats the packet until it's answered, as a device does.
fn insist(device: Str, packet: Packet) -> Packet {
  for _ in 0..5 {
    if packets.decode(exchange(device, packets.encode(packet), 10s)) is some(reply) { return reply }
  }

  panic("{packet} was never answered")
}

// This runs many times, with a crash, a power failure or a bad disk at each write in turn.
test "whatever fails, a number keeps its topic and a QoS 2 reading arrives once" {
  with_broker(["probe", "valve"], () => {
    for device in ["probe", "valve"] { connect(device) }
    subscribe("valve", "soil/#", :at_least_once)
    sleep_for("valve", 3_600)

    dry = reading(1, "dry", :exactly_once, id: 2)
    simulate(() => {
      if send("probe", :register(0, 1, "soil/1")) is not none { _ = send("probe", dry) }
    })

    // A slow disk may still be holding a reply up, which mustn't be taken for a later one.
    while receive("probe", 10s) is not none {}

    expect insist("probe", :register(0, 1, "soil/1")) == :register_ack(1, 1, :accepted)
    expect insist("probe", dry) == :publish_received(2)
    power_loss()
    start([])
    expect insist("probe", :register(0, 3, "soil/2")) == :register_ack(2, 3, :accepted)

    expect insist("valve", :ping("valve")) == :register(1, 1, "soil/1")
    expect send("valve", :register_ack(1, 1, :accepted)) == reading(1, "dry", :at_least_once, id: 2)
    expect send("valve", :publish_ack(1, 2, :accepted)) == :ping_response
  })
}

// ## Panics

// No packet is known to cause a panic. So this saves a subscription that has no session, as a bug
// might, and any message on its topic then panics partway through its change.
fn main_with_planted_bug() -> u8 {
  plant_bug() catch _ { return 9 }
  main()
}

fn plant_bug() {
  _serving = serving.begin()
  with saved_state.Store = database.open_in("data", store_options) {
    database.upkeep().run(() => {
      database.change(
        rules.no_caller(),
        (state, _) => state.subscriptions.add(SessionId(99), "zz", :at_most_once),
      )
    })
  }
}

fn with_planted_bug(devices: [Str], scene: fn()) {
  scenarios.run(main_with_planted_bug, settings: ["--listen", "127.0.0.1:8090"], () => {
    for device in devices { udp_connect_to(device, 8090) }
    scene()
  })
}

fn fatal_reading() -> Packet {
  label = Label.short_name(['z', 'z'])
  :publish(Publish { label, payload: "x", qos: :at_least_once, id: 2, retain: true })
}

test "a packet that panics gets no reply and changes nothing, and the broker carries on" {
  sim.allow_panics(1)
  with_planted_bug(["probe", "desk"], () => {
    for device in ["probe", "desk"] { connect(device) }
    since = checkpoint()
    expect send("probe", fatal_reading()) is none
    expect since.was_logged("a change failed") and since.exit_codes().is_empty()

    subscribe("desk", "#")
    expect receive("desk") is none  // The reading was retained before the panic, but that's undone.
    publish("probe", "soil/1", "dry")
    expect receive("desk") == :register(1, 1, "soil/1")
  })
}

test "the packets that arrive with one that panics each take effect once" {
  sim.allow_panics(2)  // in the batch, and then by itself
  with_planted_bug(["before", "fatal", "after", "desk"], () => {
    for device in ["before", "fatal", "after", "desk"] { connect(device) }
    subscribe("desk", "soil/1")
    for device in ["before", "after"] {
      expect send(device, :register(0, 1, "soil/1")) == :register_ack(1, 1, :accepted)
    }

    // The next three arrive while the broker waits for the disk, so it reads them together.
    set_disk_fault(:slow(1s))
    expect send("fatal", :register(0, 1, "slow")) is none
    expect send("before", reading(1, "a", :at_least_once, id: 2)) is none
    expect send("fatal", fatal_reading()) is none
    expect send("after", reading(1, "b", :at_least_once, id: 2)) is none
    set_disk_fault(:ok)
    wait(2s)

    expect receive_all("fatal") == [:register_ack(1, 1, :accepted)]
    for device in ["before", "after"] {
      expect receive_all(device) == [:publish_ack(1, 2, :accepted)]
    }

    expect receive_all("desk") == [reading(1, "a"), reading(1, "b")]
  })
}
