// The roll call, and retiring a device.
import tasks
import server/scenarios {
  checkpoint, connect_to, kill, move_clock, send_sigterm, set_disk_fault, start, wait, write_bytes,
}
import ../farm { reading }
import ../packets { Packet, Publish }
import ./steps {
  Sleeper, ask, connect, crash_and_restart, expect_gone, publish, receive, report, roll, send,
  sleep_for, subscribe, with_admin,
}

with scenarios

// ## Commands and their answers

test "show gives a device's line, will, subscriptions and numbers" {
  with_admin(["probe"], () => {
    connect("probe", keep_alive: 600, has_will: true)
    expect send("probe", :register(0, 1, "soil/1")) == :register_ack(1, 1, :accepted)
    subscribe("probe", "cmd/all")
    subscribe("probe", "cmd/#", :at_least_once)
    wait(2.5s)
    move_clock(each(0s, -48h))
    expect ask("show probe") == """
      device probe active silent=2 since=- waiting=0 dropped=0
      will lost/probe
      sub 1 cmd/#
      sub 0 cmd/all
      number 1 soil/1
      number 2 cmd/all
      ok

      """
  })
}

test "any packet from a device makes it silent for 0 s, and a repeat to it doesn't" {
  with_admin(["probe"], () => {
    connect("probe", keep_alive: 600)
    publish("probe", "lost/sheep", "1")
    wait(12s)
    packet = each<Packet>(:ping([]), :publish_unconnected(:predefined(900), "full", false))
    _ = send("probe", packet)
    expect ask("list") == """
      device desk active silent=12 since=- waiting=1 dropped=0
      device probe active silent=0 since=- waiting=0 dropped=0
      ok

      """
  })
}

test "a device's counts of waiting and dropped messages outlast a crash" {
  with_admin(["valve", "mast"], () => {
    for device in ["valve", "mast"] { connect(device) }
    subscribe("valve", "weather/#")
    sleep_for("valve", 3_600)
    for i in 0..20 { report("mast", "weather/{i}", "{i}") }
    kill()
    start([])
    expect ask("list asleep") == "device valve asleep silent=- since=- waiting=16 dropped=4\nok\n"

    var valve = Sleeper { name: "valve" }
    expect valve.collect() == List.filled_by(16, i => "weather/{i + 4} {i + 4}")
    expect ask("list asleep") == "device valve asleep silent=0 since=- waiting=0 dropped=4\nok\n"
  })
}

test "a device that overstays is lost until it connects, and one that says goodbye has left" {
  with_admin(["a", "b", "c", "d"], () => {
    for device in ["c", "d"] { connect(device, keep_alive: 2, is_clean: device == "d") }
    c_left = Clock.now()
    for device in ["c", "d"] { expect send(device, :disconnect(none)) == :disconnect(none) }
    a_heard = Clock.now()
    connect("a", keep_alive: 2)
    connect("b", keep_alive: 2, is_clean: false, has_will: true)
    b_heard = Clock.now()

    while Clock.now() < b_heard + 2.8s {
      _ = write_bytes("admin", "list\nshow b\n", 100ms)
      expect receive("desk", 1ms) is none
    }

    // A timer can be two ticks late, since it's judged by when the last wait for datagrams began.
    expect receive("desk", 800ms) == :register(1, 1, "lost/b")
    expect send("desk", :register_ack(1, 1, :accepted)) == reading(1, "bye")
    expect receive("desk", 1s) is none
    expect roll() == ["a lost", "b lost", "c left", "desk active"]
    expect ask("show d") == "error unknown device\n"
    expect_gone(ask("show a"), "a", "lost", a_heard + 3s)
    expect_gone(ask("show b").replace("will lost/b\n", ""), "b", "lost", b_heard + 3s)
    expect_gone(ask("show c"), "c", "left", c_left)

    before = ask("list")
    crash_and_restart()
    expect ask("list").lines()[..3] == before.lines()[..3]
    expect send("a", :ping("a")) == :disconnect(none)
    expect roll("list lost") == ["a lost", "b lost"]
    connect("a", keep_alive: 2)
    expect roll("list lost") == ["b lost"]
  })
}

test "odd ids are escaped, and a failure leaves the connection open" {
  with_admin(["bin 7%", "é"], () => {
    for device in ["bin 7%", "é"] { connect(device) }
    expect roll() == ["bin%207%25 active", "desk active", "é active"]
    expect roll("show bin%207%25\r") == ["bin%207%25 active"]

    for command in ["show nobody", "retire nobody"] {
      expect ask(command) == "error unknown device\n"
    }

    for command in ["list sleepy", "LIST", "show", "show a b", "show a%2", ""] {
      expect ask(command) == "error bad command\n"
    }

    expect ask("list joining") == "ok\n"
  })
}

test "a line of over 1,024 bytes closes a connection, but silence and a bad command don't" {
  with_admin([], () => {
    expect ask("GET /\r") == "error bad command\n"
    wait(1h)
    expect write_bytes("admin", "list ", 1s).bytes().is_empty()
    wait(1h)
    expect ask("lost") == "ok\n"

    ending = each("\n", "\r\n")
    longest = "show " + "x".repeat(1_019)
    expect write_bytes("admin", longest + ending, 1s).bytes() == "error unknown device\n"
    reply = write_bytes("admin", "{longest}x{ending}list\n", 1s)
    expect reply.bytes() == "error bad command\n" and reply.is_closed()
  })
}

test "an HTTP request gets one error and is closed, and nothing in it is carried out" {
  with_admin(["valve"], () => {
    connect("valve", is_clean: false)
    sleep_for("valve", 3_600)
    connect_to("browser", 9000)
    if each(false, true) { expect ask("list lost", "browser") == "ok\n" }

    // It comes all at once, or its first line is split. That line may also be too long to read.
    path = each("/", "/".repeat(1_024))
    request = "POST {path} HTTP/1.1\r\nHost: farm\r\n\r\nretire valve\r\n"
    split = each(0, 9)
    expect write_bytes("browser", request[..split], 1s).bytes().is_empty()
    reply = write_bytes("browser", request[split..], 1s)
    expect reply.bytes() == "error bad command\n" and reply.is_closed()

    expect roll("list asleep") == ["valve asleep"]
    expect ask("show HTTP/1.1") == "error unknown device\n"
    expect ask("show a b") == "error bad command\n"
    expect ask("list retired") == "ok\n"
  })
}

test "a shutdown doesn't wait for an idle admin connection" {
  with_admin([], () => {
    expect roll() == ["desk active"]
    since = checkpoint()
    send_sigterm()
    expect since.exit_codes() == [0] and checkpoint().at - since.at < 1000
  })
}

// ## Retiring

test "a retired device isn't announced, and its old numbers are refused when it comes back" {
  with_admin(["old", "new"], () => {
    connect("old", is_clean: false, has_will: true)
    expect send("old", :register(0, 1, "x/1")) == :register_ack(1, 1, :accepted)
    expect send("old", :register(0, 2, "x/2")) == :register_ack(2, 2, :accepted)
    kept = Publish { label: :number(1), payload: "7", retain: true }
    expect send("old", :publish(kept)) is none
    sleep_for("old", 2)

    retired = Clock.now()
    expect ask("retire old") == "ok\n"
    if each(true, false) { crash_and_restart() }
    expect send("desk", :ping([])) == :ping_response
    expect receive("desk", 5s) is none and receive("old") is none
    expect roll() == ["desk active"]
    expect_gone(ask("list retired"), "old", "retired", retired)

    expect send("old", :ping("old")) == :disconnect(none)
    connect("old", is_clean: false)
    expect send("old", :register(0, 3, "y")) == :register_ack(3, 3, :accepted)
    expect send("old", reading(1, "8", :at_least_once, id: 4)) == :publish_ack(1, 4, :invalid_topic)
    connect("new")
    subscribe("new", "x/1")
    expect receive("new") == :publish(kept)
  })
}

test "a retirement that can't be saved changes nothing, and doesn't put off a will" {
  with_admin(["probe"], () => {
    connect("probe", keep_alive: 10, has_will: true)
    wait(10s)
    set_disk_fault(:full)
    expect ask("retire probe") == "error not saved\n"
    expect ask("retire nobody") == "error unknown device\n"
    expect roll() == ["desk active", "probe active"]

    set_disk_fault(:ok)
    expect receive("desk", 6s) == :register(1, 1, "lost/probe")
  })
}

test "a device's timers may run out while its retirement is being saved" {
  with_admin(["old", "probe"], () => {
    connect("old", keep_alive: 7, has_will: true)
    subscribe("old", "x/1", :at_least_once)
    connect("probe", keep_alive: 10, has_will: true)
    publish("probe", "x/1", "7")
    expect receive("old") == reading(1, "7", :at_least_once, id: 1)

    // Its message is due to be repeated at 10 s, and its will is due at 10.5 s.
    wait(9s)
    set_disk_fault(:slow(2s))
    connect_to("again", 9000)
    for connection in ["admin", "again"] {
      expect write_bytes(connection, "retire old\n", 200ms).bytes().is_empty()
    }

    set_disk_fault(:ok)
    for connection in ["admin", "again"] {
      expect write_bytes(connection, "", 3s).bytes() == "ok\n"
    }

    expect receive("old") is none
    expect receive("desk", 5s) == :register(1, 1, "lost/probe")
  })
}

// This runs many times, with the tasks in different orders.
test "devices and admin connections that act at once each see a whole change" {
  with_admin(["old", "probe"], () => {
    subscribe("desk", "x/1", :at_least_once)
    for device in ["old", "probe"] { connect(device, keep_alive: 2, has_will: device == "old") }
    subscribe("old", "x/1", :at_least_once)
    for connection in ["first", "second"] { connect_to(connection, 9000) }
    simulate(only: [], () => tasks.each_index(4, i => match i {
      0 => expect ask("retire old", "first") == "ok\n"
      1 => expect ask("retire old", "second") == "ok\n"
      2 => publish("probe", "x/1", "7")
      else => {
        shown = ask("show old")
        expect shown.contains(" retired ") == (shown.lines().size == 2)
      }
    }))

    expect receive("desk") == reading(1, "7", :at_least_once, id: 1)
    expect send("desk", :publish_ack(1, 1, :accepted)) is none
    expect receive("desk", 5s) is none
    expect roll("list retired") == ["old retired"]
  })
}

// This runs many times, with a crash, a power failure or a bad disk at each write in turn.
test "whatever fails, a device is retired once the broker has said so" {
  with_admin(["old"], () => {
    connect("old", keep_alive: 0, is_clean: false)
    answer = simulate(() => ask("retire old"))
    crash_and_restart()
    status = roll("show old")
    expect status == ["old retired"] or (status == ["old active"] and answer != "ok\n")
  })
}
