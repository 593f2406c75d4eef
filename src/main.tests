// These tests run the real main on a simulated network, disk and clock.
import sim
import tasks
import server/scenarios {
  checkpoint, close, connect_to, kill, move_clock, power_loss, send_sigterm, set_disk_fault, start,
  udp_connect_to, wait, write_bytes,
}
import ./farm { connect_packet, reading, will_topic }
import ./packets { Label, Packet, Publish, Target }
import ./scenes/steps {
  Sleeper, admin_option, ask, connect, crash_and_restart, exchange, expect_gone, overflow, publish,
  receive, receive_all, report, roll, send, sleep_for, subscribe, with_admin, with_broker,
}
import ./sessions { SessionId }

with scenarios

test "a device connects, and a datagram that isn't a packet gets no reply" {
  with_broker(["probe"], () => {
    expect exchange("probe", "GET / HTTP/1.1\r\n").is_empty()
    expect exchange("probe", [8, 0x04, 0x04, 1, 0, 60, 'p', '1']) == [3, 0x05, 0]
    expect exchange("probe", [6, 0x04, 0x04, 1, 0, 60]) == [3, 0x05, 3]
  })
}

test "a device keeps its session and its numbers through a power failure" {
  with_broker(["probe"], () => {
    connect("probe")
    expect send("probe", :register(0, 1, "soil/1")) == :register_ack(1, 1, :accepted)

    power_loss()
    start([])
    expect send("probe", :register(0, 2, "soil/2")) == :register_ack(2, 2, :accepted)
    expect send("probe", :register(0, 3, "soil/1")) == :register_ack(1, 3, :accepted)
  })
}

test "the predefined topics come from their file" {
  with_broker(["bin", "desk"], () => {
    connect("desk")
    subscribe("desk", "weather/wind")
    expect send("bin", :publish_unconnected(:predefined(900), "full", false)) is none
    expect receive("desk") == reading(1, "full")
  })
}

// ## The admin port

test "show gives a device's line, will, subscriptions and numbers" {
  with_admin(["probe"], () => {
    connect("probe", keep_alive: 600, has_will: true)
    expect send("probe", :register(0, 1, "soil/1")) == :register_ack(1, 1, :accepted)
    subscribe("probe", "cmd/all")
    subscribe("probe", "cmd/#", :at_least_once)
    wait(2.5s)
    move_clock(each(0s, -48h))
    expect ask("show probe") == """
      device probe active silent=2 since=- waiting=0 dropped=0
      will lost/probe
      sub 1 cmd/#
      sub 0 cmd/all
      number 1 soil/1
      number 2 cmd/all
      ok

      """
  })
}

test "any packet from a device makes it silent for 0 s, and a repeat to it doesn't" {
  with_admin(["probe"], () => {
    connect("probe", keep_alive: 600)
    publish("probe", "lost/sheep", "1")
    wait(12s)
    packet = each<Packet>(:ping([]), :publish_unconnected(:predefined(900), "full", false))
    _ = send("probe", packet)
    expect ask("list") == """
      device desk active silent=12 since=- waiting=1 dropped=0
      device probe active silent=0 since=- waiting=0 dropped=0
      ok

      """
  })
}

test "a device's counts of waiting and dropped messages outlast a crash" {
  with_admin(["valve", "mast"], () => {
    for device in ["valve", "mast"] { connect(device) }
    subscribe("valve", "weather/#")
    sleep_for("valve", 3_600)
    for i in 0..20 { report("mast", "weather/{i}", "{i}") }
    kill()
    start([])
    expect ask("list asleep") == "device valve asleep silent=- since=- waiting=16 dropped=4\nok\n"

    var valve = Sleeper { name: "valve" }
    expect valve.collect() == List.filled_by(16, i => "weather/{i + 4} {i + 4}")
    expect ask("list asleep") == "device valve asleep silent=0 since=- waiting=0 dropped=4\nok\n"
  })
}

test "a device that overstays is lost until it connects, and one that says goodbye has left" {
  with_admin(["a", "b", "c", "d"], () => {
    for device in ["c", "d"] { connect(device, keep_alive: 2, is_clean: device == "d") }
    c_left = Clock.now()
    for device in ["c", "d"] { expect send(device, :disconnect(none)) == :disconnect(none) }
    a_heard = Clock.now()
    connect("a", keep_alive: 2)
    connect("b", keep_alive: 2, is_clean: false, has_will: true)
    b_heard = Clock.now()

    while Clock.now() < b_heard + 2.8s {
      _ = write_bytes("admin", "list\nshow b\n", 100ms)
      expect receive("desk", 1ms) is none
    }

    // A timer can be two ticks late, since it's judged by when the last wait for datagrams began.
    expect receive("desk", 800ms) == :register(1, 1, "lost/b")
    expect send("desk", :register_ack(1, 1, :accepted)) == reading(1, "bye")
    expect receive("desk", 1s) is none
    expect roll() == ["a lost", "b lost", "c left", "desk active"]
    expect ask("show d") == "error unknown device\n"
    expect_gone(ask("show a"), "a", "lost", a_heard + 3s)
    expect_gone(ask("show b").replace("will lost/b\n", ""), "b", "lost", b_heard + 3s)
    expect_gone(ask("show c"), "c", "left", c_left)

    before = ask("list")
    crash_and_restart()
    expect ask("list").lines()[..3] == before.lines()[..3]
    expect send("a", :ping("a")) == :disconnect(none)
    expect roll("list lost") == ["a lost", "b lost"]
    connect("a", keep_alive: 2)
    expect roll("list lost") == ["b lost"]
  })
}

test "odd ids are escaped, and a failure leaves the connection open" {
  with_admin(["bin 7%", "é"], () => {
    for device in ["bin 7%", "é"] { connect(device) }
    expect roll() == ["bin%207%25 active", "desk active", "é active"]
    expect roll("show bin%207%25\r") == ["bin%207%25 active"]

    for command in ["show nobody", "retire nobody"] {
      expect ask(command) == "error unknown device\n"
    }

    for command in ["list sleepy", "LIST", "show", "show a b", "show a%2", ""] {
      expect ask(command) == "error bad command\n"
    }

    expect ask("list joining") == "ok\n"
  })
}

test "a line of over 1,024 bytes closes a connection, but silence and a bad command don't" {
  with_admin([], () => {
    expect ask("GET /\r") == "error bad command\n"
    wait(1h)
    expect write_bytes("admin", "list ", 1s).bytes().is_empty()
    wait(1h)
    expect ask("lost") == "ok\n"

    ending = each("\n", "\r\n")
    longest = "show " + "x".repeat(1_019)
    expect write_bytes("admin", longest + ending, 1s).bytes() == "error unknown device\n"
    reply = write_bytes("admin", "{longest}x{ending}list\n", 1s)
    expect reply.bytes() == "error bad command\n" and reply.is_closed()
  })
}

test "an HTTP request gets one error and is closed, and nothing in it is carried out" {
  with_admin(["valve"], () => {
    connect("valve", is_clean: false)
    sleep_for("valve", 3_600)
    connect_to("browser", 9000)
    if each(false, true) { expect ask("list lost", "browser") == "ok\n" }

    // It comes all at once, or its first line is split. That line may also be too long to read.
    path = each("/", "/".repeat(1_024))
    request = "POST {path} HTTP/1.1\r\nHost: farm\r\n\r\nretire valve\r\n"
    split = each(0, 9)
    expect write_bytes("browser", request[..split], 1s).bytes().is_empty()
    reply = write_bytes("browser", request[split..], 1s)
    expect reply.bytes() == "error bad command\n" and reply.is_closed()

    expect roll("list asleep") == ["valve asleep"]
    expect ask("show HTTP/1.1") == "error unknown device\n"
    expect ask("show a b") == "error bad command\n"
    expect ask("list retired") == "ok\n"
  })
}

test "a shutdown doesn't wait for an idle admin connection" {
  with_admin([], () => {
    expect roll() == ["desk active"]
    since = checkpoint()
    send_sigterm()
    expect since.exit_codes() == [0] and checkpoint().at - since.at < 1000
  })
}

// ## Retiring

test "a retired device isn't announced, and its old numbers are refused when it comes back" {
  with_admin(["old", "new"], () => {
    connect("old", is_clean: false, has_will: true)
    expect send("old", :register(0, 1, "x/1")) == :register_ack(1, 1, :accepted)
    expect send("old", :register(0, 2, "x/2")) == :register_ack(2, 2, :accepted)
    kept = Publish { label: :number(1), payload: "7", retain: true }
    expect send("old", :publish(kept)) is none
    sleep_for("old", 2)

    retired = Clock.now()
    expect ask("retire old") == "ok\n"
    if each(true, false) { crash_and_restart() }
    expect send("desk", :ping([])) == :ping_response
    expect receive("desk", 5s) is none and receive("old") is none
    expect roll() == ["desk active"]
    expect_gone(ask("list retired"), "old", "retired", retired)

    expect send("old", :ping("old")) == :disconnect(none)
    connect("old", is_clean: false)
    expect send("old", :register(0, 3, "y")) == :register_ack(3, 3, :accepted)
    expect send("old", reading(1, "8", :at_least_once, id: 4)) == :publish_ack(1, 4, :invalid_topic)
    connect("new")
    subscribe("new", "x/1")
    expect receive("new") == :publish(kept)
  })
}

test "a retirement that can't be saved changes nothing, and doesn't put off a will" {
  with_admin(["probe"], () => {
    connect("probe", keep_alive: 10, has_will: true)
    wait(10s)
    set_disk_fault(:full)
    expect ask("retire probe") == "error not saved\n"
    expect ask("retire nobody") == "error unknown device\n"
    expect roll() == ["desk active", "probe active"]

    set_disk_fault(:ok)
    expect receive("desk", 6s) == :register(1, 1, "lost/probe")
  })
}

test "a device's timers may run out while its retirement is being saved" {
  with_admin(["old", "probe"], () => {
    connect("old", keep_alive: 7, has_will: true)
    subscribe("old", "x/1", :at_least_once)
    connect("probe", keep_alive: 10, has_will: true)
    publish("probe", "x/1", "7")
    expect receive("old") == reading(1, "7", :at_least_once, id: 1)

    // Its message is due to be repeated at 10 s, and its will is due at 10.5 s.
    wait(9s)
    set_disk_fault(:slow(2s))
    connect_to("again", 9000)
    for connection in ["admin", "again"] {
      expect write_bytes(connection, "retire old\n", 200ms).bytes().is_empty()
    }

    set_disk_fault(:ok)
    for connection in ["admin", "again"] {
      expect write_bytes(connection, "", 3s).bytes() == "ok\n"
    }

    expect receive("old") is none
    expect receive("desk", 5s) == :register(1, 1, "lost/probe")
  })
}

// This runs many times, with the tasks in different orders.
test "devices and admin connections that act at once each see a whole change" {
  with_admin(["old", "probe"], () => {
    subscribe("desk", "x/1", :at_least_once)
    for device in ["old", "probe"] { connect(device, keep_alive: 2, has_will: device == "old") }
    subscribe("old", "x/1", :at_least_once)
    for connection in ["first", "second"] { connect_to(connection, 9000) }
    simulate(only: [], () => tasks.each_index(4, i => match i {
      0 => expect ask("retire old", "first") == "ok\n"
      1 => expect ask("retire old", "second") == "ok\n"
      2 => publish("probe", "x/1", "7")
      else => {
        shown = ask("show old")
        expect shown.contains(" retired ") == (shown.lines().size == 2)
      }
    }))

    expect receive("desk") == reading(1, "7", :at_least_once, id: 1)
    expect send("desk", :publish_ack(1, 1, :accepted)) is none
    expect receive("desk", 5s) is none
    expect roll("list retired") == ["old retired"]
  })
}

// This runs many times, with a crash, a power failure or a bad disk at each write in turn.
test "whatever fails, a device is retired once the broker has said so" {
  with_admin(["old"], () => {
    connect("old", keep_alive: 0, is_clean: false)
    answer = simulate(() => ask("retire old"))
    crash_and_restart()
    status = roll("show old")
    expect status == ["old retired"] or (status == ["old active"] and answer != "ok\n")
  })
}

// ## Generated runs with wills and a clock
// These are judged by the spec's words, and by what the desk sees. A will's topic is its device's
// two-letter name, and its payload says which connection it's from.

type Sensor = s1 | s2
type Length = u16 where 2 <= it <= 12  // in seconds

type Act =
  | connect(keep_alive: Length, is_clean: Bool)  // It connects, with a new will.
  | nap(Length)
  | wake
  | wake_elsewhere
  | wake_unheard  // The socket is full, so its ping is lost.
  | report
  | leave
  | get_order       // The desk sends it a message, so its next waking has something to collect.
  | wait_until_due  // Time passes, until the last moment of the silence that it declared.
  | wait_for(Length)
  | crash(down_for: Length)
  | retire
  | list_lost

type Acts = List<(Sensor, Act)> where it.size <= 24

// What a connected sensor has promised.
data Promise {
  will: Text,
  declared: Duration,
  heard: MonotonicTime,
  overflowed: MonotonicTime? = none,  // when the socket first did since then
}

fn Promise.renew(edit self, heard: MonotonicTime) {
  @heard = heard
  @overflowed = none
}

// These silences are all short enough for an extension to be 30 s.
fn Promise.earliest_will(self) -> MonotonicTime {
  due = @heard + @declared
  if @overflowed is some(at) and at <= due { due + 30s } else { due }
}

// The extra second is for the broker's tick, and for the time that a scene's steps take.
fn Promise.latest_will(self) -> MonotonicTime {
  @heard + @declared * 3 / 2 + (if @overflowed is none { 0s } else { 30s }) + 1s
}

type Watch {
  promises: Map<Sensor, Promise> = Map(),
  lost: Set<Sensor> = Set(),  // announced, and not connected or retired since
  has_moved: Set<Sensor> = Set(),
  connections: Int = 0,
}

fn Watch.address(self, sensor: Sensor) -> Text {
  if @has_moved.has(sensor) { "{sensor.name} moved" } else { sensor.name }
}

fn short_name(sensor: Sensor) -> Label { :short_name([sensor.name[0], sensor.name[1]]) }

// Judges each will that the desk gets in this time, and then expects that none is still owed.
fn Watch.listen(edit self, length: Duration = 0s) {
  end = Clock.monotonic() + length
  while receive("desk", max(end - Clock.monotonic(), 1ms)) is some(packet) {
    :publish(will) = packet else panic("the desk got {packet}")
    sensor = Sensor.all.first_where(each => will.label == short_name(each))
      else panic("the desk got {packet}")
    promise = @promises.swap_remove(sensor) else panic("{sensor} was announced, but had left")
    _ = @lost.add(sensor)
    expect will.payload == promise.will
    expect promise.earliest_will() < Clock.monotonic() < promise.latest_will()
  }

  for _, promise in @promises { expect Clock.monotonic() < promise.latest_will() }
}

// Returns the reply, after accepting any orders that come first.
fn Watch.ask(self, sensor: Sensor, packet: Packet) -> Packet? {
  var reply = send(@address(sensor), packet)
  while reply is some(:publish(_)) { reply = receive(@address(sensor)) }
  reply
}

// The sensor gets this reply, and its silence starts again, unless it has been announced.
fn Watch.speak(edit self, sensor: Sensor, packet: Packet, expected: Packet) {
  heard = Clock.monotonic()
  reply = @ask(sensor, packet)
  @listen()
  if edit @promises.get(sensor) is some(promise) {
    expect reply == expected
    promise.renew(heard)
  } else if packet is :disconnect(_) {
    expect reply is none
  } else {
    expect reply == :disconnect(none)
  }
}

fn Watch.forget(edit self, sensor: Sensor) {
  _ = @promises.swap_remove(sensor)
  _ = @lost.swap_remove(sensor)
}

// A will may go out while the answer is on its way, so that's heard before the answer is judged.
fn Watch.ask_admin(edit self, command: Str) -> Text {
  answer = ask(command)
  close("admin")
  @listen()
  answer
}

fn Watch.list_lost(edit self) {
  earlier = copy @lost
  answer = @ask_admin("list lost")
  listed = Set.of(Sensor.all.filter(sensor => answer.contains("device {sensor.name} lost")))
  expect listed.has_all(earlier) and @lost.has_all(listed)
}

fn Watch.connect(edit self, sensor: Sensor, keep_alive: u16, is_clean: Bool) {
  @connections += 1
  will = "bye {@connections}"
  request = connect_packet(sensor.name, is_clean, has_will: true, keep_alive)
  expect @ask(sensor, request) == :will_topic_request
  @listen()
  @forget(sensor)

  expect @ask(sensor, :will_topic(will_topic(sensor.name))) == :will_message_request
  expect @ask(sensor, :will_message(will.bytes)) == :connect_ack(:accepted)
  heard = Clock.monotonic()
  expect @ask(sensor, :subscribe(1, :short_name(order_topic(sensor)), :at_most_once))
    == :subscribe_ack(0, 1, :at_most_once, :accepted)
  @promises[sensor] = Promise { will, declared: Duration.from_seconds(keep_alive), heard }
}

fn Watch.wake_unheard(edit self, sensor: Sensor) {
  for _, edit promise in @promises {
    promise.overflowed = promise.overflowed else Clock.monotonic()
  }

  overflow(100ms)
  expect @ask(sensor, :ping([])) is none
}

fn order_topic(sensor: Sensor) -> [u8; 2] { ['o', sensor.name[1]] }

fn Watch.act(edit self, sensor: Sensor, act: Act) {
  match act {
    :connect(keep_alive, is_clean) => @connect(sensor, keep_alive, is_clean)
    :nap(seconds) => {
      @speak(sensor, :disconnect(seconds), :disconnect(none))
      if edit @promises.get(sensor) is some(promise) {
        promise.declared = Duration.from_seconds(seconds)
      }
    }
    :wake => @speak(sensor, :ping([]), :ping_response)
    :wake_elsewhere => {
      if not @has_moved.add(sensor) { _ = @has_moved.swap_remove(sensor) }
      @speak(sensor, :ping(sensor.name.bytes), :ping_response)
    }
    :wake_unheard => @wake_unheard(sensor)
    :report => {
      report = Publish { label: :short_name(['r', 'r']), payload: "1", qos: :at_least_once, id: 7 }
      @speak(sensor, :publish(report), :publish_ack(0x7272, 7, :accepted))
    }
    :leave => {
      @speak(sensor, :disconnect(none), :disconnect(none))
      _ = @promises.swap_remove(sensor)
    }
    :get_order => {
      label = Label.short_name(order_topic(sensor))
      _ = exchange("office", packets.encode(:publish_unconnected(label, "go", false)), 1ms)
    }
    :wait_until_due => if @promises.get(sensor) is some(promise) {
      @listen(promise.heard + promise.declared - Clock.monotonic())
    }
    :wait_for(seconds) => @listen(Duration.from_seconds(seconds))
    :crash(seconds) => {
      kill()
      @listen()
      wait(Duration.from_seconds(seconds))
      for _, edit promise in @promises { promise.renew(Clock.monotonic()) }
      start([])
      expect send("desk", :ping([])) == :ping_response
    }
    :retire => {
      is_known = @promises.has(sensor) or @lost.has(sensor)
      expect @ask_admin("retire {sensor.name}") == "ok\n" or not is_known
      @forget(sensor)
    }
    :list_lost => @list_lost()
  }

  @listen()
}

fn watch_sensors(acts: [(Sensor, Act)]) {
  with_broker(["desk", "office", "s1", "s2", "s1 moved", "s2 moved"], admin_option, () => {
    connect("desk", keep_alive: 0)
    for sensor in Sensor.all {
      target = Target.short_name([sensor.name[0], sensor.name[1]])
      expect send("desk", :subscribe(1, target, :at_most_once)) is some(:subscribe_ack(_, _, _, _))
    }

    var watch = Watch {}
    for sensor in Sensor.all { watch.act(sensor, :connect(10, sensor is :s1)) }
    for (sensor, act) in acts { watch.act(sensor, act) }
    watch.listen(20s)
    if watch.promises.any((_, promise) => promise.overflowed is not none) { watch.listen(30s) }
    expect watch.promises.is_empty()
    watch.list_lost()
  })
}

test "a will goes out once, never within the declared silence, and soon after it" (acts: Acts) {
  watch_sensors(acts)
}

test "a device that speaks at the last moment, in any way, is never announced" {
  sensor = each(Sensor.all)
  var acts = List<Act>()
  for act in [
    Act.nap(3),
    :wake,
    :wake_elsewhere,
    :report,
    :nap(9),
    :wake,
    :connect(4, false),
    :wake,
  ] {
    acts += [:get_order, :wait_until_due, act]
  }

  watch_sensors(acts.map(act => (sensor, act)))
}

// ## Failures

test "nothing is acknowledged while the disk is full, and it all works once there's room" {
  with_broker(["probe"], () => {
    connect("probe")
    set_disk_fault(:full)
    expect send("probe", :register(0, 1, "soil/1")) is none
    expect send("probe", :ping([])) == :ping_response

    set_disk_fault(:ok)
    wait(2s)
    publish("probe", "soil/2", "dry")
  })
}

test "the broker starts again on a full disk" {
  with_broker(["probe"], () => {
    connect("probe")
    kill()
    set_disk_fault(:full)
    start([])
    expect send("probe", :ping([])) == :ping_response
  })
}

test "a request that can't be saved doesn't fail the others that arrive with it" {
  with_broker(["probe", "bin", "desk"], () => {
    for device in ["probe", "bin", "desk"] { connect(device) }

    // The next two arrive while the broker waits for the disk, so it reads them together.
    set_disk_fault(:slow(1s))
    expect send("desk", :register(0, 1, "slow")) is none
    expect send("probe", :register(0, 1, "soil/1")) is none and send("bin", :ping([])) is none
    set_disk_fault(:full)

    expect receive("bin", 2s) == :ping_response
    expect receive("probe") is none
  })
}

test "devices that publish at once are all heard, each under its own topic" {
  probes = ["a", "b", "c"]
  with_broker(["a", "b", "c", "desk"], () => {
    connect("desk")
    for probe in probes { subscribe("desk", "soil/{probe}") }
    simulate(only: [], () => {
      _ = tasks.map(probes, probe => {
        connect(probe)
        publish(probe, "soil/{probe}", probe)
      })
    })

    arrived = List.filled_by(3, _ => receive("desk"))
    for i, probe in probes { expect arrived.has(reading(u16(i + 1), probe)) }
  })
}

// Repeats the packet until it's answered, as a device does.
fn insist(device: Str, packet: Packet) -> Packet {
  for _ in 0..5 {
    if packets.decode(exchange(device, packets.encode(packet), 10s)) is some(reply) { return reply }
  }

  panic("{packet} was never answered")
}

// This runs many times, with a crash, a power failure or a bad disk at each write in turn.
test "whatever fails, a number keeps its topic and a QoS 2 reading arrives once" {
  with_broker(["probe", "valve"], () => {
    for device in ["probe", "valve"] { connect(device) }
    subscribe("valve", "soil/#", :at_least_once)
    sleep_for("valve", 3_600)

    dry = reading(1, "dry", :exactly_once, id: 2)
    simulate(() => {
      if send("probe", :register(0, 1, "soil/1")) is not none { _ = send("probe", dry) }
    })

    // A slow disk may still be holding a reply up, which mustn't be taken for a later one.
    while receive("probe", 10s) is not none {}

    expect insist("probe", :register(0, 1, "soil/1")) == :register_ack(1, 1, :accepted)
    expect insist("probe", dry) == :publish_received(2)
    power_loss()
    start([])
    expect insist("probe", :register(0, 3, "soil/2")) == :register_ack(2, 3, :accepted)

    expect insist("valve", :ping("valve")) == :register(1, 1, "soil/1")
    expect send("valve", :register_ack(1, 1, :accepted)) == reading(1, "dry", :at_least_once, id: 2)
    expect send("valve", :publish_ack(1, 2, :accepted)) == :ping_response
  })
}

// ## Panics

// No packet is known to cause a panic. So this saves a subscription that has no session, as a bug
// might, and any message on its topic then panics partway through its change.
fn main_with_planted_bug() -> u8 {
  plant_bug() catch _ { return 9 }
  main()
}

fn plant_bug() {
  _serving = serving.begin()
  with saved_state.Store = database.open_in("data", store_options) {
    database.upkeep().run(() => {
      database.change(
        rules.no_caller(),
        (state, _) => state.subscriptions.add(SessionId(99), "zz", :at_most_once),
      )
    })
  }
}

fn with_planted_bug(devices: [Str], scene: fn()) {
  scenarios.run(main_with_planted_bug, settings: ["--listen", "127.0.0.1:8090"], () => {
    for device in devices { udp_connect_to(device, 8090) }
    scene()
  })
}

fn fatal_reading() -> Packet {
  label = Label.short_name(['z', 'z'])
  :publish(Publish { label, payload: "x", qos: :at_least_once, id: 2, retain: true })
}

test "a packet that panics gets no reply and changes nothing, and the broker carries on" {
  sim.allow_panics(1)
  with_planted_bug(["probe", "desk"], () => {
    for device in ["probe", "desk"] { connect(device) }
    since = checkpoint()
    expect send("probe", fatal_reading()) is none
    expect since.was_logged("a change failed") and since.exit_codes().is_empty()

    subscribe("desk", "#")
    expect receive("desk") is none  // The reading was retained before the panic, but that's undone.
    publish("probe", "soil/1", "dry")
    expect receive("desk") == :register(1, 1, "soil/1")
  })
}

test "the packets that arrive with one that panics each take effect once" {
  sim.allow_panics(2)  // in the batch, and then by itself
  with_planted_bug(["before", "fatal", "after", "desk"], () => {
    for device in ["before", "fatal", "after", "desk"] { connect(device) }
    subscribe("desk", "soil/1")
    for device in ["before", "after"] {
      expect send(device, :register(0, 1, "soil/1")) == :register_ack(1, 1, :accepted)
    }

    // The next three arrive while the broker waits for the disk, so it reads them together.
    set_disk_fault(:slow(1s))
    expect send("fatal", :register(0, 1, "slow")) is none
    expect send("before", reading(1, "a", :at_least_once, id: 2)) is none
    expect send("fatal", fatal_reading()) is none
    expect send("after", reading(1, "b", :at_least_once, id: 2)) is none
    set_disk_fault(:ok)
    wait(2s)

    expect receive_all("fatal") == [:register_ack(1, 1, :accepted)]
    for device in ["before", "after"] {
      expect receive_all(device) == [:publish_ack(1, 2, :accepted)]
    }

    expect receive_all("desk") == [reading(1, "a"), reading(1, "b")]
  })
}

test "a shutdown is prompt and clean" {
  with_broker([], () => {
    since = checkpoint()
    send_sigterm()
    expect since.exit_codes() == [0] and checkpoint().at - since.at < 1000
  })
}
