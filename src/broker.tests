// Generated runs, judged only by what the devices can see.
import ./farm { Farm, connect_packet, farm_with, reading }
import ./packets { Label, MessageId, Publish, Qos, ReturnCode, TopicNumber }
import ./outboxes

table Name | topic: Str {
  soil     | "soil/1"
  grain    | "grain/1"
  rain     | "rain/1"
  short    | "t1"
}

table Wanted | filter: Str {
  all        | "#"
  some_level | "+/1"
  soil       | "soil/1"
  short      | "t1"
}

const predefined_number = 2
const predefined_topic = "rain/1"

// What the desk does, or what happens to it. The probe only publishes.
type Step =
  | publish(Name, Qos)
  | register(Name)
  | subscribe(Wanted, Qos)
  | use_predefined
  | restart(is_clean: Bool)
  | sleep
  | wake
  | leave
  | time_out
  | wait_for_retry
  | answer(ReturnCode)  // answers the oldest packet on its way to the desk
  | miss_packet         // that packet is lost
  | lose_answer         // it arrives, but the answer is lost
  | repeat_answer(u8)   // a copy of an earlier answer arrives late

// A device, as the protocol describes one.
type Desk {
  arriving: Deque<Packet> = Deque(),
  answers: List<Packet> = [],
  known: Map<TopicNumber, Text> = Map(),  // what it's been told since it last restarted
  session_numbers: Map<TopicNumber, Text> = Map(),
  unreleased: Set<MessageId> = Set(),
  received: List<Text> = [],
}

fn Desk.learn(edit self, number: TopicNumber, topic: Str) {
  expect number is not 0 | 0xffff and number != predefined_number
  expect @session_numbers.get_or_insert(number, topic) == topic  // Two topics never share a number.
  @known[number] = topic
}

fn Desk.topic_of(self, label: Label) -> Text? {
  match label {
    :number(number) => @known.get(number)
    :predefined(number) => if number == predefined_number { predefined_topic } else { none }
    :short_name(name) => name.utf8()
  }
}

// Each payload starts with its topic, so the desk can tell if it's been misled.
fn Desk.receive(edit self, publish: Publish) {
  payload = publish.payload.utf8_lossy()
  expect @topic_of(publish.label) == payload.cut(' ').0
  if publish.qos is not :exactly_once or @unreleased.add(publish.id) { @received.push(payload) }
}

// Reads the next packet, and returns its answer.
fn Desk.read(edit self, code: ReturnCode) -> Packet? {
  match try @arriving.pop_front() {
    :register(number, id, name) => {
      if code is :accepted { @learn(number, name.utf8_lossy()) }
      :register_ack(number, id, code)
    }
    :publish(publish) => {
      @receive(publish)
      if code is :accepted and publish.qos is :exactly_once { return :publish_received(publish.id) }
      :publish_ack(publish.label.field(), publish.id, code)
    }
    :publish_release(id) => {
      _ = @unreleased.swap_remove(id)
      :publish_complete(id)
    }
    else => none
  }
}

type Run { farm: Farm, desk: Desk = Desk {}, published: List<Text> = [] }

fn Run.new() -> Run {
  var farm = farm_with(["probe", "desk"], is_clean: false)
  farm.predefine("{predefined_number} {predefined_topic}")
  Run { farm }
}

// The reply to a request of the desk's own always arrives.
fn Run.send(edit self, packet: Packet, topic: Str = "") {
  for reply in @farm.send("desk", packet) {
    match reply {
      :register_ack(number, _, :accepted) => @desk.learn(number, topic)
      :subscribe_ack(number, _, _, :accepted) if number != 0 and topic != "" =>
        @desk.learn(number, topic)
      else => @desk.arriving.push_back(reply)
    }
  }
}

fn Run.take_step(edit self, step: Step) {
  session = @farm.state.sessions.named("desk")
  match step {
    :publish(name, qos) => {
      payload = "{name.topic} {@published.size}"
      @farm.publish("probe", name.topic, payload, qos)
      @published.push(payload)
    }
    :register(name) => @send(:register(0, 1, name.topic.bytes), name.topic)
    :subscribe(wanted, qos) =>
      @send(:subscribe(1, :filter(wanted.filter.bytes), qos), wanted.filter)
    :use_predefined => @send(:subscribe(1, :predefined(predefined_number), :at_least_once))
    :restart(is_clean) => {
      @desk.arriving = Deque()
      @desk.known = Map()
      if is_clean or session is none { @desk = Desk {} }
      @send(connect_packet("desk", is_clean))
    }
    :sleep => @send(:disconnect(600))
    :wake => @send(:ping("desk"))
    :leave => @send(:disconnect(none))
    :time_out => if session is some(id) { @farm.handle(:overdue(id)) }
    :wait_for_retry => if session is some(id) { @farm.handle(:unanswered(id)) }
    :answer(code) => @answer(code)
    :miss_packet => _ = @desk.arriving.pop_front()
    :lose_answer => _ = @desk.read(:accepted)
    :repeat_answer(index) => if not @desk.answers.is_empty() {
      @send(@desk.answers[index % @desk.answers.size])
    }
  }

  for packet in @farm.inbox("desk") { @desk.arriving.push_back(packet) }
}

fn Run.answer(edit self, code: ReturnCode) {
  answer = @desk.read(code) else return
  @desk.answers.push(answer)
  @send(answer)
}

// Lets all that's left get through.
fn Run.settle(edit self) {
  @take_step(:restart(false))
  while not @desk.arriving.is_empty() { @answer(:accepted) }
}

test "a device only gets numbers that it knows, and each keeps its topic" (
  steps: List<(Step, Bool)>,
) {
  var run = Run()
  run.take_step(:subscribe(:all, :at_least_once))
  for (step, is_prompt) in steps {
    run.take_step(step)
    if is_prompt {
      for _ in 0..4 { run.answer(:accepted) }
    }
  }

  run.settle()
}

// Returns false for a step that gives up messages, or asks for a lower QoS.
fn keeps_everything(step: Step) -> Bool {
  match step {
    :restart(is_clean) => not is_clean
    :answer(code) => code is :accepted
    :subscribe(_, _) | :use_predefined => false
    else => true
  }
}

test "at QoS 2, each reading arrives once and in order, whatever is lost" (
  steps: List<(Step, Bool)>,
) {
  var run = Run()
  run.take_step(:subscribe(:all, :exactly_once))
  for (step, publishes_too) in steps {
    has_room = run.published.size - run.desk.received.size < outboxes.few_messages
    if step is :publish(name, _) {
      if has_room { run.take_step(:publish(name, :exactly_once)) }
    } else if keeps_everything(step) {
      if has_room and publishes_too { run.take_step(:publish(:soil, :exactly_once)) }
      run.take_step(step)
    }
  }

  run.settle()
  expect run.desk.received == run.published
}

test "no run of packets stops the broker from serving the others" (
  sent: List<(Bool, Packet)>,
  noise: List<u8>,
) {
  var farm = farm_with(["probe", "desk", "a", "b"])
  for device in ["a", "b"] {
    _ = farm.subscribe(device, "noise/#", :exactly_once)
    _ = farm.register(device, "noise/{device}")
  }

  _ = packets.decode(noise)
  for (is_a, packet) in sent {
    for reply in farm.send(if is_a { "a" } else { "b" }, packet) {
      expect packets.decode(packets.encode(reply)) == reply
    }
  }

  for device in ["probe", "desk"] {
    _ = farm.inbox(device)
    farm.connect(device)
  }

  number = farm.subscribe("desk", "soil/1")
  farm.publish("probe", "soil/1", "dry")
  expect farm.inbox("desk") == [reading(number, "dry")]
}
