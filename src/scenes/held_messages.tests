// What a sleeping device is held, and wakes to.
import server/scenarios { becomes_true, checkpoint, kill, start, wait }
import ../farm { reading }
import ./steps {
  Sleeper, connect, expect_counts, expect_sleeper_counts, publish, receive, receive_all, report,
  send, sleep_for, subscribe, with_admin, with_valve_for_orders,
}

with scenarios

// The valve is asleep, and knows only "valve/set", as 1.
fn with_sleeping_valve(scene: fn(edit Sleeper)) {
  with_admin(["valve", "mast", "stranger"], () => {
    connect("mast", keep_alive: 0)
    connect("valve", is_clean: false)
    subscribe("valve", "valve/set", :at_least_once)
    subscribe("valve", "weather/#")
    sleep_for("valve", 3_600)
    var valve = Sleeper { name: "valve", topics: Map.of_pairs([(1, "valve/set")]) }
    scene(edit valve)
  })
}

// ## The latest reading on each topic

test "a valve that sleeps through 60 readings wakes to its order and the last of them" {
  with_sleeping_valve(valve => {
    since = checkpoint()
    publish("mast", "valve/set", "close")
    for i in 1..=60 { report("mast", "weather/wind", "{i}") }
    expect_sleeper_counts("waiting=2 dropped=0")
    expect valve.collect() == ["valve/set close", "weather/wind 60"]
    expect not since.was_logged("there was no room for")
  })
}

test "a reading replaces just the one with its whole name, even after a crash, and goes last" {
  with_sleeping_valve(valve => {
    report("mast", "weather/wind", "w1")
    report("mast", "weather/rain", "r1")
    report("mast", "weather/wind/gust", "g1")
    kill()
    start([])
    report("mast", "weather/wind", "w2")
    expect_sleeper_counts("waiting=3 dropped=0")
    expect valve.collect() == ["weather/rain r1", "weather/wind/gust g1", "weather/wind w2"]
  })
}

test "replacing comes before the limit of 16" {
  with_sleeping_valve(valve => {
    for i in 1..=16 { report("mast", "weather/{i}", "old") }
    report("mast", "weather/1", "new")
    expect_sleeper_counts("waiting=16 dropped=0")
    report("mast", "weather/17", "last")
    expect_sleeper_counts("waiting=16 dropped=1")
    expect valve.collect()
      == List.filled_by(14, i => "weather/{i + 3} old") + ["weather/1 new", "weather/17 last"]
  })
}

test "a topic is the same whoever publishes on it, and under whatever number" {
  with_sleeping_valve(valve => {
    report("mast", "weather/wind", "5")
    expect send("stranger", :publish_unconnected(:predefined(900), "6", false)) is none
    expect valve.collect() == ["weather/wind 6"]
  })
}

test "what a device woke for isn't replaced, and later readings replace only each other" {
  with_sleeping_valve(valve => {
    publish("mast", "valve/set", "close")
    report("mast", "weather/wind", "1")
    expect send("valve", :ping("valve")) == reading(1, "close", :at_least_once, id: 1)
    for payload in ["2", "3"] { report("mast", "weather/wind", payload) }

    expect valve.collect_after(:publish_ack(1, 1, :accepted)) == ["weather/wind 1"]
    expect valve.collect() == ["weather/wind 3"]
    expect_sleeper_counts("waiting=0 dropped=0")
  })
}

test "an active device's readings aren't replaced while they wait" {
  with_sleeping_valve(valve => {
    subscribe("desk", "weather/#")
    for i in 1..=60 { report("mast", "weather/wind", "{i}") }
    expect receive_all("desk") == [:register(1, 1, "weather/wind"); 2]  // It's repeated at 10 s.

    expect send("desk", :register_ack(1, 1, :accepted)) == reading(1, "1")
    expect receive_all("desk") == List.filled_by(59, i => reading(1, "{i + 2}"))
    expect valve.collect() == ["weather/wind 60"]
  })
}

// ## What a sleeper's quota drops

fn weather(first: Int, last: Int, payload: Str) -> List<Text> {
  List.filled_by(last - first + 1, i => "weather/{first + i} {payload}")
}

test "new readings don't push out the order of a valve that missed its waking's first packet" {
  with_sleeping_valve(valve => {
    connect("stranger")
    report("mast", "weather/1", "old")
    publish("stranger", "valve/set", "close")
    for i in 2..=9 { report("mast", "weather/{i}", "old") }
    expect send("valve", :ping("valve")) == :register(2, 1, "weather/1")

    for i in 1..=9 { report("mast", "weather/{i}", "new") }
    expect_sleeper_counts("waiting=17 dropped=2")
    expect valve.collect()
      == ["weather/1 old", "valve/set close"] + weather(4, 9, "old") + weather(1, 9, "new")
  })
}

test "readings go before any order does, even the one that has just come" {
  with_sleeping_valve(valve => {
    publish("mast", "valve/set", "close")
    for i in 1..=16 { report("mast", "weather/{i}", "fair") }
    expect_sleeper_counts("waiting=16 dropped=1")
    expect valve.collect() == ["valve/set close"] + weather(2, 16, "fair")

    for i in 1..=17 { publish("mast", "valve/set", "{i}") }
    report("mast", "weather/1", "wet")
    expect_sleeper_counts("waiting=16 dropped=3")
    expect valve.collect() == List.filled_by(16, i => "valve/set {i + 2}")
  })
}

test "readings on topics that a valve has refused don't push out its order" {
  with_sleeping_valve(valve => {
    connect("valve", is_clean: false)
    for i in 1..=16 {
      report("mast", "weather/{i}", "fair")
      some(:register(number, id, _)) = receive("valve") else panic("it wasn't introduced")
      expect send("valve", :register_ack(number, id, :not_supported)) is none
    }

    sleep_for("valve", 3_600)
    connect("stranger")
    publish("stranger", "valve/set", "close")
    for i in 1..=16 { report("mast", "weather/{i}", "wet") }
    expect valve.collect() == ["valve/set close"]
  })
}

test "what's dropped is logged at once, and then added up for a minute" {
  with_valve_for_orders(:at_least_once, () => {
    since = checkpoint()
    for i in 1..=17 { publish("mast", "valve/set", "{i}") }
    expect becomes_true(500ms, () => since.was_logged("dropped 1 messages"))
    first = Clock.monotonic()

    wait(1s)
    for i in 18..=20 { publish("mast", "valve/set", "{i}") }
    wait(first + 59.5s - Clock.monotonic())
    expect since.log_lines().count(line => line.contains("dropped")) == 1
    wait(1s)
    expect since.log_lines().count(line => line.contains("dropped")) == 2
    expect since.was_logged("dropped 3 messages")
    expect_counts("valve", "waiting=16 dropped=4")
  })
}

// ## A fast sensor, and a long run of orders

fn publish_orders(count: Int) {
  for i in 1..=count { publish("mast", "valve/set", "{i}") }
}

fn orders(first: Int, last: Int) -> List<Text> {
  List.filled_by(last - first + 1, i => "valve/set {first + i}")
}

// These are "w1" to "w200". They're published at QoS 1, and the valve takes them at QoS 0.
fn publish_200_readings() {
  connect("stranger", keep_alive: 0)
  for i in 1..=200 { publish("stranger", "weather/1", "w{i}") }
}

test "a valve that's slow to collect 15 orders gets them all, and the last reading next time" {
  with_sleeping_valve(valve => {
    publish_orders(15)
    expect send("valve", :ping("valve")) == reading(1, "1", :at_least_once, id: 1)
    publish_200_readings()
    expect_sleeper_counts("waiting=16 dropped=0")

    expect valve.collect_after(:publish_ack(1, 1, :accepted)) == orders(2, 15)
    expect valve.collect() == ["weather/1 w200"]
  })
}

test "a valve that sleeps through 216 orders wakes to the last 16" {
  with_sleeping_valve(valve => {
    publish_orders(216)
    expect_sleeper_counts("waiting=16 dropped=200")
    expect valve.collect() == orders(201, 216)
  })
}

test "a valve that sleeps through 15 orders and 200 readings loses none of the orders" {
  with_sleeping_valve(valve => {
    publish_orders(15)
    publish_200_readings()
    expect_sleeper_counts("waiting=16 dropped=0")
    expect valve.collect() == orders(1, 15) + ["weather/1 w200"]
  })
}

test "the last reading that a valve woke for outlasts 200 more on its topic" {
  with_sleeping_valve(valve => {
    publish_orders(2)
    report("mast", "weather/1", "old")
    expect send("valve", :ping("valve")) == reading(1, "1", :at_least_once, id: 1)
    publish_200_readings()
    expect_sleeper_counts("waiting=4 dropped=0")

    expect valve.collect_after(:publish_ack(1, 1, :accepted)) == ["valve/set 2", "weather/1 old"]
    expect valve.collect() == ["weather/1 w200"]
  })
}
