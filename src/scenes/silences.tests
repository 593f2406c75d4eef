// When a silent device is announced as lost, and when it mustn't be.
import server/scenarios { checkpoint, kill, move_clock, power_loss, set_disk_fault, start, wait }
import ../farm { connect_packet, reading }
import ./steps {
  connect, expect_will_after, hold_up, overflow, receive, roll, send, sleep_for, subscribe, wake,
  with_admin, with_broker, with_watched_probe,
}

with scenarios

test "a device is announced as lost once it's silent for half as long again as its keep-alive" {
  with_watched_probe(() => {
    expect receive("desk", 89s) is none
    expect send("probe", :ping([])) == :ping_response
    expect_will_after(90s)
  })
}

test "a device that never comes back after the broker's restart is announced too" {
  with_watched_probe(() => {
    kill()
    wait(1h)
    start([])
    expect send("desk", :ping([])) == :ping_response
    expect_will_after(90s)
  })
}

test "a device that wakes in time isn't announced, and one that oversleeps is" {
  with_watched_probe(() => {
    sleep_for("probe", 200)
    for _ in 0..3 {
      expect receive("desk", 200s) is none
      wake("probe")
    }

    expect_will_after(230s)
  })
}

test "a device that only reports at QoS -1 isn't announced, active or asleep" {
  with_watched_probe(() => {
    if each(true, false) { sleep_for("probe", 60) }
    for _ in 0..3 {
      expect receive("desk", 55s) is none
      expect send("probe", :publish_unconnected(:predefined(900), "full", false)) is none
    }

    expect_will_after(90s)
  })
}

test "a device that wakes while the broker is down gets a whole sleep to be heard again" {
  with_watched_probe(() => {
    sleep_for("probe", 200)
    wait(195s)
    power_loss()
    wait(10s)
    start([])

    expect send("desk", :ping([])) == :ping_response
    expect receive("desk", 200s) is none
    wake("probe")
  })
}

test "a device that's waiting for a lost packet after a short sleep isn't announced" {
  with_watched_probe(() => {
    subscribe("probe", "orders", :at_least_once)
    sleep_for("probe", 2)
    expect send("desk", :register(0, 1, "orders")) == :register_ack(2, 1, :accepted)
    _ = send("desk", reading(2, "go", :at_least_once, id: 2))

    expect send("probe", :ping("probe")) == reading(1, "go", :at_least_once, id: 1)
    expect receive("probe", 11s) == reading(1, "go", :at_least_once, id: 1, is_duplicate: true)
    expect send("probe", :publish_ack(1, 1, :accepted)) == :ping_response
    expect_will_after(3s)
  })
}

test "a device that dies while it's joining has its earlier will published after 90 s" {
  with_admin(["probe"], () => {
    subscribe("desk", "lost/probe")
    connect("probe", keep_alive: 2, is_clean: false, has_will: true)
    again = connect_packet("probe", is_clean: false, has_will: true, keep_alive: 2)
    expect send("probe", again) == :will_topic_request
    expect roll() == ["desk active", "probe joining"]
    expect_will_after(90s)
    expect roll() == ["desk active", "probe lost"]
  })
}

test "setting the date doesn't end a sleep" {
  with_watched_probe(() => {
    sleep_for("probe", 200)
    move_clock(each(48h, -48h))
    expect_will_after(230s)
  })
}

// ## A disk that's full or slow

test "a device whose waking couldn't be saved isn't announced" {
  with_watched_probe(() => {
    sleep_for("probe", 100)
    wait(99s)
    set_disk_fault(:full)
    expect send("probe", connect_packet("probe", is_clean: false)) is none

    set_disk_fault(:ok)
    expect receive("desk", 100s) is none
    wake("probe")
  })
}

test "a device that wakes while the disk holds the broker up isn't announced" {
  with_watched_probe(() => {
    sleep_for("probe", 2)
    wait(1s)
    set_disk_fault(:slow(each(3s, 20s)))
    expect send("desk", :register(0, 1, "slow")) is none
    expect send("probe", :ping("probe")) is none

    set_disk_fault(:ok)
    expect receive("probe", 30s) == :ping_response
    expect receive("desk") == :register_ack(2, 1, :accepted)
    expect_will_after(2.8s)
  })
}

// ## A socket that overflows

test "a device whose waking the broker had no room for isn't announced" {
  with_watched_probe(() => {
    sleep_for("probe", 10)
    wait(8s)
    overflow()
    expect send("probe", :ping("probe")) is none

    expect receive("probe", each(8s, 10s)) is none
    wake("probe")
    expect_will_after(15s)
  })
}

// A long pause and a failed save each start every silence again, which may leave one too short.
type Setback = brief_pause | long_pause | failed_save

test "one waking that's missed never gets a device announced, if it tries again in time" {
  (sleep, setback) = (each<u16>(1, 2, 6, 10, 40), each(Setback.all))
  length = Duration.from_seconds(sleep)
  with_watched_probe(() => {
    sleep_for("probe", sleep)
    wait(each(0s, length - 100ms))
    overflow(if setback is :long_pause { 6s } else { 200ms })
    next_try = Clock.monotonic() + each(10s, length)
    expect send("probe", :ping("probe")) is none
    if setback is :failed_save {
      wait(200ms)
      set_disk_fault(:full)
      expect send("desk", :register(0, 1, "unsaved")) is none
      set_disk_fault(:ok)
    }

    // During a long pause, a short sleep's next waking would be a second one that's missed.
    if setback is :long_pause { expect receive("desk", 6s) is none }
    expect receive("desk", max(next_try - Clock.monotonic(), 1ms)) is none
    wake("probe")
  })
}

test "a dead device is announced after one extension, however often the socket overflows" {
  with_watched_probe(() => {
    sleep_for("probe", 10)
    for _ in 0..5 {
      expect receive("desk", 8s) is none
      overflow()
    }

    expect_will_after(5s)
  })
}

test "an overflow during a long sleep doubles it, tolerance included" {
  with_watched_probe(() => {
    sleep_for("probe", 100)
    wait(50s)
    overflow()
    expect_will_after(210s)
  })
}

test "an overflow before a sleep began doesn't extend it" {
  with_watched_probe(() => {
    overflow()
    wait(each(2s, 61s))
    sleep_for("probe", 100)
    expect_will_after(130s)
  })
}

test "100 datagrams at once extend nothing, however often they come" {
  with_watched_probe(() => {
    since = checkpoint()
    sleep_for("probe", 100)
    end = Clock.monotonic() + 130s
    while Clock.monotonic() < end - 5s {
      hold_up(100ms, junk_count: 100, junk_size: 30)
      wait(1s)
    }

    expect_will_after(end - Clock.monotonic())
    expect not since.was_logged("overflow")
  })
}

test "a possible overflow is logged at most once a minute" {
  with_broker([], () => {
    since = checkpoint()
    for (pause, lines) in [(2s, 1), (55s, 1), (5s, 1), (2s, 2), (2s, 2)] {
      overflow()
      wait(pause)
      expect since.log_lines().count(line => line.contains("may have overflowed")) == lines
    }
  })
}
