// Generated runs with wills and a clock. They're judged by the spec's words, and by what the desk
// sees. A will's topic is its device's two-letter name, and its payload says which connection it's
// from.
import server/scenarios { close, kill, start, wait }
import ../farm { connect_packet, will_topic }
import ../packets { Label, Packet, Publish, Target }
import ./steps { admin_option, ask, connect, exchange, overflow, receive, send, with_broker }

with scenarios

type Sensor = s1 | s2
type Length = u16 where 2 <= it <= 12  // in seconds

type Act =
  | connect(keep_alive: Length, is_clean: Bool)  // It connects, with a new will.
  | nap(Length)
  | wake
  | wake_elsewhere
  | wake_unheard  // The socket is full, so its ping is lost.
  | report
  | leave
  | get_order       // The desk sends it a message, so its next waking has something to collect.
  | wait_until_due  // Time passes, until the last moment of the silence that it declared.
  | wait_for(Length)
  | crash(down_for: Length)
  | retire
  | list_lost

type Acts = List<(Sensor, Act)> where it.size <= 24

// What a connected sensor has promised.
data Promise {
  will: Text,
  declared: Duration,
  heard: MonotonicTime,
  overflowed: MonotonicTime? = none,  // when the socket first did since then
}

fn Promise.renew(edit self, heard: MonotonicTime) {
  @heard = heard
  @overflowed = none
}

// These silences are all short enough for an extension to be 30 s.
fn Promise.earliest_will(self) -> MonotonicTime {
  due = @heard + @declared
  if @overflowed is some(at) and at <= due { due + 30s } else { due }
}

// The extra second is for the broker's tick, and for the time that a scene's steps take.
fn Promise.latest_will(self) -> MonotonicTime {
  @heard + @declared * 3 / 2 + (if @overflowed is none { 0s } else { 30s }) + 1s
}

type Watch {
  promises: Map<Sensor, Promise> = Map(),
  lost: Set<Sensor> = Set(),  // announced, and not connected or retired since
  has_moved: Set<Sensor> = Set(),
  connections: Int = 0,
}

fn Watch.address(self, sensor: Sensor) -> Text {
  if @has_moved.has(sensor) { "{sensor.name} moved" } else { sensor.name }
}

fn short_name(sensor: Sensor) -> Label { :short_name([sensor.name[0], sensor.name[1]]) }

// Judges each will that the desk gets in this time, and then expects that none is still owed.
fn Watch.listen(edit self, length: Duration = 0s) {
  end = Clock.monotonic() + length
  while receive("desk", max(end - Clock.monotonic(), 1ms)) is some(packet) {
    :publish(will) = packet else panic("the desk got {packet}")
    sensor = Sensor.all.first_where(each => will.label == short_name(each))
      else panic("the desk got {packet}")
    promise = @promises.swap_remove(sensor) else panic("{sensor} was announced, but had left")
    _ = @lost.add(sensor)
    expect will.payload == promise.will
    expect promise.earliest_will() < Clock.monotonic() < promise.latest_will()
  }

  for _, promise in @promises { expect Clock.monotonic() < promise.latest_will() }
}

// Returns the reply, after accepting any orders that come first.
fn Watch.ask(self, sensor: Sensor, packet: Packet) -> Packet? {
  var reply = send(@address(sensor), packet)
  while reply is some(:publish(_)) { reply = receive(@address(sensor)) }
  reply
}

// The sensor gets this reply, and its silence starts again, unless it has been announced.
fn Watch.speak(edit self, sensor: Sensor, packet: Packet, expected: Packet) {
  heard = Clock.monotonic()
  reply = @ask(sensor, packet)
  @listen()
  if edit @promises.get(sensor) is some(promise) {
    expect reply == expected
    promise.renew(heard)
  } else if packet is :disconnect(_) {
    expect reply is none
  } else {
    expect reply == :disconnect(none)
  }
}

fn Watch.forget(edit self, sensor: Sensor) {
  _ = @promises.swap_remove(sensor)
  _ = @lost.swap_remove(sensor)
}

// A will may go out while the answer is on its way, so that's heard before the answer is judged.
fn Watch.ask_admin(edit self, command: Str) -> Text {
  answer = ask(command)
  close("admin")
  @listen()
  answer
}

fn Watch.list_lost(edit self) {
  earlier = copy @lost
  answer = @ask_admin("list lost")
  listed = Set.of(Sensor.all.filter(sensor => answer.contains("device {sensor.name} lost")))
  expect listed.has_all(earlier) and @lost.has_all(listed)
}

fn Watch.connect(edit self, sensor: Sensor, keep_alive: u16, is_clean: Bool) {
  @connections += 1
  will = "bye {@connections}"
  request = connect_packet(sensor.name, is_clean, has_will: true, keep_alive)
  expect @ask(sensor, request) == :will_topic_request
  @listen()
  @forget(sensor)

  expect @ask(sensor, :will_topic(will_topic(sensor.name))) == :will_message_request
  expect @ask(sensor, :will_message(will.bytes)) == :connect_ack(:accepted)
  heard = Clock.monotonic()
  expect @ask(sensor, :subscribe(1, :short_name(order_topic(sensor)), :at_most_once))
    == :subscribe_ack(0, 1, :at_most_once, :accepted)
  @promises[sensor] = Promise { will, declared: Duration.from_seconds(keep_alive), heard }
}

fn Watch.wake_unheard(edit self, sensor: Sensor) {
  for _, edit promise in @promises {
    promise.overflowed = promise.overflowed else Clock.monotonic()
  }

  overflow(100ms)
  expect @ask(sensor, :ping([])) is none
}

fn order_topic(sensor: Sensor) -> [u8; 2] { ['o', sensor.name[1]] }

fn Watch.act(edit self, sensor: Sensor, act: Act) {
  match act {
    :connect(keep_alive, is_clean) => @connect(sensor, keep_alive, is_clean)
    :nap(seconds) => {
      @speak(sensor, :disconnect(seconds), :disconnect(none))
      if edit @promises.get(sensor) is some(promise) {
        promise.declared = Duration.from_seconds(seconds)
      }
    }
    :wake => @speak(sensor, :ping([]), :ping_response)
    :wake_elsewhere => {
      if not @has_moved.add(sensor) { _ = @has_moved.swap_remove(sensor) }
      @speak(sensor, :ping(sensor.name.bytes), :ping_response)
    }
    :wake_unheard => @wake_unheard(sensor)
    :report => {
      report = Publish { label: :short_name(['r', 'r']), payload: "1", qos: :at_least_once, id: 7 }
      @speak(sensor, :publish(report), :publish_ack(0x7272, 7, :accepted))
    }
    :leave => {
      @speak(sensor, :disconnect(none), :disconnect(none))
      _ = @promises.swap_remove(sensor)
    }
    :get_order => {
      label = Label.short_name(order_topic(sensor))
      _ = exchange("office", packets.encode(:publish_unconnected(label, "go", false)), 1ms)
    }
    :wait_until_due => if @promises.get(sensor) is some(promise) {
      @listen(promise.heard + promise.declared - Clock.monotonic())
    }
    :wait_for(seconds) => @listen(Duration.from_seconds(seconds))
    :crash(seconds) => {
      kill()
      @listen()
      wait(Duration.from_seconds(seconds))
      for _, edit promise in @promises { promise.renew(Clock.monotonic()) }
      start([])
      expect send("desk", :ping([])) == :ping_response
    }
    :retire => {
      is_known = @promises.has(sensor) or @lost.has(sensor)
      expect @ask_admin("retire {sensor.name}") == "ok\n" or not is_known
      @forget(sensor)
    }
    :list_lost => @list_lost()
  }

  @listen()
}

fn watch_sensors(acts: [(Sensor, Act)]) {
  with_broker(["desk", "office", "s1", "s2", "s1 moved", "s2 moved"], admin_option, () => {
    connect("desk", keep_alive: 0)
    for sensor in Sensor.all {
      target = Target.short_name([sensor.name[0], sensor.name[1]])
      expect send("desk", :subscribe(1, target, :at_most_once)) is some(:subscribe_ack(_, _, _, _))
    }

    var watch = Watch {}
    for sensor in Sensor.all { watch.act(sensor, :connect(10, sensor is :s1)) }
    for (sensor, act) in acts { watch.act(sensor, act) }
    watch.listen(20s)
    if watch.promises.any((_, promise) => promise.overflowed is not none) { watch.listen(30s) }
    expect watch.promises.is_empty()
    watch.list_lost()
  })
}

test "a will goes out once, never within the declared silence, and soon after it" (acts: Acts) {
  watch_sensors(acts)
}

test "a device that speaks at the last moment, in any way, is never announced" {
  sensor = each(Sensor.all)
  var acts = List<Act>()
  for act in [
    Act.nap(3),
    :wake,
    :wake_elsewhere,
    :report,
    :nap(9),
    :wake,
    :connect(4, false),
    :wake,
  ] {
    acts += [:get_order, :wait_until_due, act]
  }

  watch_sensors(acts.map(act => (sensor, act)))
}
