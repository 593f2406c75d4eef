// A CONNECT from a sleeping device, which may be a late copy of an earlier one.
import server/scenarios { kill, power_loss, start, wait }
import ../farm { connect_packet }
import ./steps {
  Sleeper, admin_option, ask, connect, connect_watched, expect_counts, expect_sleeper_counts,
  expect_will_after, publish, receive, roll, send, sleep_for, subscribe, wake, with_admin,
  with_valve_for_orders, with_watched_probe,
}

with scenarios

// ## How long it may stay silent

// The probe has a keep-alive of 2 s, and a copy of its CONNECT arrives 1 s into a sleep of 60 s.
fn with_late_connect(scene: fn()) {
  with_watched_probe(() => {
    connect("probe", keep_alive: 2, is_clean: false)
    sleep_for("probe", 60)
    wait(1s)
    connect("probe", keep_alive: 2, is_clean: false)
    scene()
  })
}

test "a CONNECT doesn't cut a sleep short, even if the broker then restarts" {
  with_late_connect(() => {
    if each(false, true) {
      expect receive("desk", 30s) is none
      power_loss()
      start([])
      expect send("desk", :ping([])) == :ping_response
    }

    expect_will_after(90s)
  })
}

test "a device that goes on to publish is held to its keep-alive" {
  with_late_connect(() => {
    publish("probe", "soil/1", "dry")
    expect_will_after(3s)
  })
}

test "a device that goes on waking after a late CONNECT is allowed its sleep each time" {
  with_watched_probe(admin_option, () => {
    connect("probe", keep_alive: 2, is_clean: false)
    sleep_for("probe", 10)
    connect("probe", keep_alive: 2, is_clean: false)
    for _ in 0..3 {
      expect receive("desk", 8s) is none
      wake("probe")
      expect roll() == ["desk active", "probe asleep"]
    }

    expect_will_after(15s)
  })
}

test "a clean CONNECT doesn't cut a sleep short, though its will never follows" {
  with_watched_probe(() => {
    sleep_for("probe", 600)
    expect send("probe", connect_packet("probe", has_will: true, keep_alive: 2))
      == :will_topic_request
    expect_will_after(660s)
  })
}

// ## Its wakings

// The device has a will and a keep-alive of 60 s, and a copy of its CONNECT arrives as it sleeps.
fn sleep_through_connect(device: Str, sleep: u16) {
  connect_watched(device, is_clean: false)
  subscribe(device, "{device}/set", :at_least_once)
  sleep_for(device, sleep)
  connect(device, is_clean: false)
}

test "a valve's wakings still collect its orders after a late CONNECT" {
  with_admin(["valve", "mast"], () => {
    connect("mast", keep_alive: 0)
    sleep_through_connect("valve", 75)
    first = Clock.monotonic() + 73s
    publish("mast", "valve/set", "close")
    if each(false, true) {
      kill()
      start([])
    }

    // It isn't listening to what it's sent meanwhile.
    while Clock.monotonic() < first { _ = receive("valve", first - Clock.monotonic()) }
    var valve = Sleeper { name: "valve" }
    expect valve.collect() == ["valve/set close"]
    expect_sleeper_counts("waiting=0 dropped=0")

    publish("mast", "valve/set", "open")
    expect receive("valve", 73s) is none
    expect valve.collect() == ["valve/set open"]
    expect send("desk", :ping([])) == :ping_response  // The broker may have restarted.
    expect_will_after(105s)
  })
}

test "a device that wakes after such a CONNECT sleeps for its keep-alive, if that's longer" {
  with_admin(["probe"], () => {
    sleep_through_connect("probe", 10)
    wake("probe")
    expect roll("list asleep") == ["probe asleep"]
    expect_will_after(90s)
  })
}

test "one that pings without its id first stays active" {
  with_admin(["probe"], () => {
    sleep_through_connect("probe", 10)
    expect send("probe", :ping([])) == :ping_response
    for _ in 0..3 {
      expect roll() == ["desk active", "probe active"]
      wake("probe")
    }
  })
}

// ## A CONNECT with flags

test "a clean CONNECT empties a sleeper's session, though it still goes back to sleep" {
  with_valve_for_orders(:at_least_once, () => {
    publish("mast", "valve/set", "close")
    connect("valve", is_clean: true)
    expect roll("show valve") == ["valve active"]
    expect_counts("valve", "waiting=0 dropped=0")

    wake("valve")
    expect receive("valve") is none
    expect ask("show valve") == "device valve asleep silent=0 since=- waiting=0 dropped=0\nok\n"
    expect send("valve", :register(0, 1, "valve/set")) == :register_ack(2, 1, :accepted)
  })
}
