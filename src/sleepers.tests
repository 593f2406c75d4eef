// Generated runs that compare what a device is held and sent with a plain list.
import random
import ./farm { Farm, connect_packet, farm_with }
import ./packets { MessageId, Packet, Qos }

type Step =
  | publish(topic: u8, is_acknowledged: Bool)
  | sleep
  | wake
  | answer  // It accepts the message that's under way.
  | connect
  | begin_joining
  | leave
  | time_out

type Mode = joining | active | asleep | collecting | gone

data Held { topic: u8, serial: Int, needs_answer: Bool, woke_for: Bool = false }

type Model {
  is_at_qos_1: Bool,
  mode: Mode = :active,
  has_only_connected: Bool = false,  // It sent a CONNECT in its sleep, and nothing else since.
  queue: List<Held> = [],
  under_way: Held? = none,
  dropped: Int = 0,
  sent: List<Int> = [],
}

fn Model.is_sleeping(self) -> Bool { @mode is :asleep | :collecting }

fn Model.hold(edit self, held: Held) {
  if @mode is :gone and not held.needs_answer { return }
  if @is_sleeping() {
    is_collecting = @mode is :collecting
    @queue.retain(each => {
      each.topic != held.topic or each.needs_answer or (is_collecting and each.woke_for)
    })
  }

  @queue.push(held)
  while @is_sleeping() and @queue.size > 16 {
    _ = @queue.remove(@queue.find_where(each => not each.needs_answer) else 0)
    @dropped += 1
  }

  if @under_way is none { @send() }
}

fn Model.send(edit self) {
  if @mode is not :active | :collecting { return }
  if @under_way is some(held) { return @sent.push(held.serial) }
  while @queue.first() is some(next) and (@mode is :active or next.woke_for) {
    held = @queue.remove(0)
    @sent.push(held.serial)
    if held.needs_answer {
      @under_way = held
      return
    }
  }

  if @mode is :collecting { @mode = :asleep }
}

fn Model.take_step(edit self, step: Step, serial: Int) {
  match step {
    :connect | :begin_joining => if @is_sleeping() { @has_only_connected = true }
    :sleep | :answer | :leave | :time_out => @has_only_connected = false
    :publish(_, _) | :wake => {}
  }

  match step {
    :publish(topic, is_acknowledged) =>
      @hold(Held { topic, serial, needs_answer: is_acknowledged and @is_at_qos_1 })
    :sleep => if @mode is not :gone { @mode = :asleep }
    :wake => if @is_sleeping() or (@has_only_connected and @mode is :active) {
      @mode = :collecting
      for edit held in @queue { held.woke_for = true }
      @send()
    }
    :answer => if @mode is not :gone and @under_way.take() is not none { @send() }
    :connect => {
      @mode = :active
      @send()
    }
    :begin_joining => @mode = :joining
    :leave | :time_out => @mode = :gone
  }
}

// Each topic has a short name, so none needs an introduction. Returns what the valve is sent.
fn take_step(edit farm: Farm, step: Step, serial: Int, last_id: MessageId) -> List<Packet> {
  match step {
    :publish(topic, is_acknowledged) => {
      name = "{Char('a' + topic / 16)}{Char('a' + topic % 16)}"
      qos: Qos = if is_acknowledged { :at_least_once } else { :at_most_once }
      farm.publish("probe", name, "{serial}", qos)
      farm.inbox("valve")
    }
    :sleep => farm.send("valve", :disconnect(600))
    :wake => farm.wake("valve")
    :answer => farm.send("valve", :publish_ack(0, last_id, :accepted))
    :connect => farm.send("valve", connect_packet("valve", is_clean: false))
    :begin_joining => farm.send("valve", connect_packet("valve", is_clean: false, has_will: true))
    :leave => farm.send("valve", :disconnect(none))
    :time_out => {
      farm.time_out("valve")
      farm.inbox("valve")
    }
  }
}

// Most of these are readings, so that the outbox fills.
fn long_run(seed: u64) -> List<Step> {
  var rng = random.new(seed), steps = List<Step>()
  topic_count = [2, 6, 24][rng.below(3)]
  acknowledged_in_4 = [1, 3][rng.below(2)]
  others: [Step] = [
    :sleep,
    :sleep,
    :sleep,
    :wake,
    :wake,
    :answer,
    :answer,
    :connect,
    :begin_joining,
    :leave,
    :time_out,
  ]
  for _ in 0..200 {
    steps.push(
      if rng.below(4) == 0 {
        others[rng.below(others.size)]
      } else {
        :publish(u8(rng.below(topic_count)), rng.below(4) < acknowledged_in_4)
      }
    )
  }

  steps
}

test "a device is held, sent and dropped just what a plain list says" (
  steps: List<Step>,
  seed: u64,
  is_at_qos_1: Bool,
) {
  var farm = farm_with(["probe", "valve"], is_clean: false)
  _ = farm.subscribe("valve", "#", if is_at_qos_1 { :at_least_once } else { :at_most_once })
  valve = farm.state.sessions.named("valve") else panic("it has just connected")

  var model = Model { is_at_qos_1 }, last_id: MessageId = 0
  for serial, step in steps + long_run(seed) {
    var sent = List<Int>()
    for packet in take_step(edit farm, step, serial, last_id) {
      :publish(publish) = packet else continue
      sent.push(publish.payload.to_int() else panic("each payload is a serial"))
      if publish.qos is :at_least_once { last_id = publish.id }
    }

    model.take_step(step, serial)
    expect sent == replace(edit model.sent, [])
    expect farm.state.outboxes.dropped(valve) == model.dropped
    expect farm.state.outboxes.undelivered(valve)
      == model.queue.size + if model.under_way is none { 0 } else { 1 }
  }
}
