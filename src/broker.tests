// Generated runs, judged only by what the devices can see.
import random
import ./farm { Farm, connect_packet, farm_with, reading }
import ./packets { Label, MessageId, Publish, Qos, ReturnCode, TopicNumber }
import ./outboxes

table Name | topic: Str {
  soil     | "soil/1"
  grain    | "grain/1"
  rain     | "rain/1"
  short    | "t1"
}

table Wanted | filter: Str {
  everything | "#"
  some_level | "+/1"
  soil       | "soil/1"
  short      | "t1"
}

table selects(wanted: Wanted, name: Name) -> Bool {
  :everything | _                        => true
  :some_level | :soil or :grain or :rain => true
  :soil       | :soil                    => true
  :short      | :short                   => true
  _           | _                        => false
}

const predefined_number = 2
const predefined_topic = "rain/1"

// The subscribers, and the addresses that they move between. The probe stays put, and publishes.
type Who = desk | pump
type Address = north | south | east

// Whether the broker's reply reaches the device.
type Fate = arrives | lost

// What the subscribers' firmware can read in a message. Each can read a number that it's been told.
data Labels { predefined: Bool, short_names: Bool }

fn Labels.has(self, label: Label) -> Bool {
  match label {
    :number(_) => true
    :predefined(_) => @predefined
    :short_name(_) => @short_names
  }
}

// What a subscriber does, or what happens to it.
type Step =
  | publish(Name, Qos)
  | register(Name, Fate)
  | subscribe(Wanted, Qos, Fate)
  | use_predefined(Qos)
  | restart(is_clean: Bool)
  | move_and_restart(Address, is_clean: Bool)  // It takes the address from whoever is there.
  | move_and_wake(Address)
  | sleep
  | wake
  | leave
  | time_out
  | wait_for_retry
  | answer(ReturnCode)  // answers the oldest packet on its way to the device
  | miss_packet         // that packet is lost
  | lose_answer         // it arrives, but the answer is lost
  | repeat_answer(u8)   // a copy of an earlier answer arrives late

// A device, as the protocol describes one. All of this lasts for one session.
type Device {
  arriving: Deque<Packet> = Deque(),
  answers: List<Packet> = [],
  known: Map<TopicNumber, Text> = Map(),   // what it's been told since it last restarted
  missed: Map<TopicNumber, Text> = Map(),  // what it would have been told, but for a lost reply
  session_numbers: Map<TopicNumber, Text> = Map(),
  has_used_predefined: Bool = false,
  unreleased: Set<MessageId> = Set(),
  wanted: Set<Name> = Set(),
  owed: List<Text> = [],  // the readings that were published while it wanted them
  received: List<Text> = [],
}

fn Device.learn(edit self, number: TopicNumber, topic: Str, fate: Fate = :arrives) {
  expect number is not 0 | 0xffff and number != predefined_number
  expect @session_numbers.get_or_insert(number, topic) == topic  // Two topics never share a number.
  match fate {
    :arrives => @known[number] = topic
    :lost => @missed[number] = topic
  }
}

fn Device.topic_of(self, label: Label) -> Text? {
  match label {
    :number(number) => @known.get(number)
    :predefined(number) => if number == predefined_number and @has_used_predefined {
      predefined_topic
    } else {
      none
    }
    :short_name(name) => name.utf8()
  }
}

// Returns false if it doesn't know the number. Each payload starts with its topic, so the device
// can tell if it's been misled.
fn Device.receive(edit self, publish: Publish) -> Bool {
  payload = publish.payload.utf8_lossy()
  topic = @topic_of(publish.label) else {
    // The only excuse is that the reply which gave this number was lost.
    expect publish.label is :number(number) and @missed.get(number) == payload.cut(' ').0
    return false
  }

  expect topic == payload.cut(' ').0
  if publish.qos is :exactly_once and not @unreleased.add(publish.id) { return true }

  // It's one of this device's readings, and no older than the last.
  position = @owed.find(payload) else panic("it never asked for {payload}")
  if @received.last() is some(last) { expect @owed[..position + 1].has(last) }
  @received.push(payload)
  true
}

// Reads the next packet, and returns its answer.
fn Device.read(edit self, takes: Labels, code: ReturnCode) -> Packet? {
  match try @arriving.pop_front() {
    :register(number, id, name) => {
      if code is :accepted { @learn(number, name.utf8_lossy()) }
      :register_ack(number, id, code)
    }
    :publish(publish) => {
      if not takes.has(publish.label) or not @receive(publish) {
        return :publish_ack(publish.label.field(), publish.id, :invalid_topic)
      }

      if code is :accepted and publish.qos is :exactly_once { return :publish_received(publish.id) }
      :publish_ack(publish.label.field(), publish.id, code)
    }
    :publish_release(id) => {
      _ = @unreleased.swap_remove(id)
      :publish_complete(id)
    }
    else => none
  }
}

type Run {
  farm: Farm,
  devices: List<Device> = [Device {}, Device {}],
  addresses: List<Address?> = [none, none],  // A device whose address was taken has none.
  published: Int = 0,
  takes: Labels,
}

fn Run.new(takes: Labels) -> Run {
  var run = Run { farm: farm_with(["probe"]), takes }
  run.farm.predefine("{predefined_number} {predefined_topic}")
  run.move_home()
  run
}

// Each device restarts at an address of its own.
fn Run.move_home(edit self) {
  for who in Who.all {
    @take_step(who, :move_and_restart(Address.all[Int(who)], false))
  }
}

fn Run.move(edit self, who: Who, address: Address) {
  for edit each in @addresses {
    if each == address { each = none }
  }

  @addresses[Int(who)] = address
}

// Returns what comes back at once.
fn Run.exchange(edit self, who: Who, packet: Packet) -> List<Packet> {
  address = @addresses[Int(who)] else return []
  @farm.send(address.name, packet)
}

fn Run.send(edit self, who: Who, packet: Packet) {
  for reply in @exchange(who, packet) { @devices[Int(who)].arriving.push_back(reply) }
}

// Sends a REGISTER or a SUBSCRIBE, and returns whether it was accepted.
fn Run.ask(edit self, who: Who, packet: Packet, topic: Str?, fate: Fate) -> Bool {
  var is_accepted = false
  for reply in @exchange(who, packet) {
    edit device = @devices[Int(who)]
    if reply is :register_ack(number, _, :accepted) | :subscribe_ack(number, _, _, :accepted) {
      is_accepted = true
      if number != 0 and topic is some(name) { device.learn(number, name, fate) }
    } else {
      device.arriving.push_back(reply)
    }
  }

  is_accepted
}

fn Run.take_step(edit self, who: Who, step: Step) {
  session = @farm.state.sessions.named(who.name)
  match step {
    :publish(name, qos) => @publish(name, qos)
    :register(name, fate) => _ = @ask(who, :register(0, 1, name.topic.bytes), name.topic, fate)
    :subscribe(wanted, qos, fate) => if @ask(
      who,
      :subscribe(1, :filter(wanted.filter.bytes), qos),
      wanted.filter,
      fate,
    ) {
      @devices[Int(who)].wanted.extend(Name.all.filter(name => selects(wanted, name)))
    }
    :use_predefined(qos) => if @ask(
      who,
      :subscribe(1, :predefined(predefined_number), qos),
      none,
      :arrives,
    ) {
      @devices[Int(who)].has_used_predefined = true
      _ = @devices[Int(who)].wanted.add(:rain)
    }
    :restart(is_clean) => @restart(who, is_clean)
    :move_and_restart(address, is_clean) => {
      @move(who, address)
      @restart(who, is_clean)
    }
    :move_and_wake(address) => {
      @move(who, address)
      @send(who, :ping(who.name.bytes))
    }
    :sleep => @send(who, :disconnect(600))
    :wake => @send(who, :ping(who.name.bytes))
    :leave => @send(who, :disconnect(none))
    :time_out => if session is some(id) { @farm.handle(:overdue(id)) }
    :wait_for_retry => if session is some(id) { @farm.handle(:unanswered(id)) }
    :answer(code) => @answer(who, code)
    :miss_packet => _ = @devices[Int(who)].arriving.pop_front()
    :lose_answer => _ = @devices[Int(who)].read(@takes, :accepted)
    :repeat_answer(index) => {
      answers = copy @devices[Int(who)].answers
      if not answers.is_empty() { @send(who, answers[index % answers.size]) }
    }
  }

  @deliver()
}

// A packet goes to whoever is at its address, and none may go to one that a device has left.
fn Run.deliver(edit self) {
  for address in Address.all {
    for packet in @farm.inbox(address.name) {
      at = @addresses.find(address) else panic("{packet} went to {address}, where nobody is")
      @devices[at].arriving.push_back(packet)
    }
  }
}

fn Run.publish(edit self, name: Name, qos: Qos) {
  payload = "{name.topic} {@published}"
  @published += 1
  @farm.publish("probe", name.topic, payload, qos)
  for edit device in @devices {
    if device.wanted.has(name) { device.owed.push(payload) }
  }
}

fn Run.restart(edit self, who: Who, is_clean: Bool) {
  if @addresses[Int(who)] is none { return }

  has_session = @farm.state.sessions.named(who.name) is not none
  edit device = @devices[Int(who)]
  device = if is_clean or not has_session {
    Device {}
  } else {
    Device { ..device, arriving: Deque(), known: Map(), missed: Map() }
  }

  @send(who, connect_packet(who.name, is_clean))
}

fn Run.answer(edit self, who: Who, code: ReturnCode) {
  answer = @devices[Int(who)].read(@takes, code) else return
  @devices[Int(who)].answers.push(answer)
  @send(who, answer)
}

// Lets all that's left get through. A message that's refused a second time waits for its retry.
fn Run.settle(edit self) {
  @move_home()
  for who in Who.all {
    @answer_all(who)
    @take_step(who, :wait_for_retry)
    @answer_all(who)
  }
}

fn Run.answer_all(edit self, who: Who) {
  while not @devices[Int(who)].arriving.is_empty() { @answer(who, :accepted) }
}

// Takes 200 steps, which is far more than a generated list tends to have.
fn long_run(seed: u64, take_one: fn(Who, Step, Bool)) {
  var rng = random.new(seed)
  for _ in 0..200 {
    name = Name.all[rng.below(Name.all.size)]
    qos = Qos.all[rng.below(Qos.all.size)]
    fate = Fate.all[rng.below(Fate.all.size)]
    address = Address.all[rng.below(Address.all.size)]
    is_clean = rng.below(4) == 0
    choices: List<Step> = [
      :publish(name, qos),
      :publish(name, qos),
      :publish(name, qos),
      :register(name, fate),
      :subscribe(Wanted.all[rng.below(Wanted.all.size)], qos, fate),
      :use_predefined(qos),
      :restart(is_clean),
      :move_and_restart(address, is_clean),
      :move_and_wake(address),
      :sleep,
      :wake,
      :leave,
      :time_out,
      :wait_for_retry,
      :answer(:accepted),
      :answer(:accepted),
      :answer(ReturnCode.all[rng.below(ReturnCode.all.size)]),
      :miss_packet,
      :lose_answer,
      :repeat_answer(u8(rng.below(256))),
    ]
    take_one(Who.all[rng.below(2)], choices[rng.below(choices.size)], rng.below(2) == 0)
  }
}

fn Run.take_any_step(edit self, who: Who, step: Step, is_prompt: Bool) {
  @take_step(who, step)
  if not is_prompt { return }
  for _ in 0..4 {
    for each in Who.all { @answer(each, :accepted) }
  }
}

test "a device only gets numbers that it knows, and each keeps its topic" (
  steps: List<(Who, Step, Bool)>,
  seed: u64,
  takes: Labels,
) {
  var run = Run(takes)
  run.take_step(:desk, :subscribe(:everything, :at_least_once, :arrives))
  run.take_step(:pump, :subscribe(:some_level, :at_most_once, :arrives))
  for (who, step, is_prompt) in steps { run.take_any_step(who, step, is_prompt) }
  run.settle()

  long_run(seed, (who, step, is_prompt) => run.take_any_step(who, step, is_prompt))
  run.settle()
}

// Returns false for a step that gives up messages, or asks for a lower QoS.
fn keeps_everything(step: Step) -> Bool {
  match step {
    :restart(is_clean) | :move_and_restart(_, is_clean) => not is_clean
    :answer(code) => code is :accepted | :congestion
    :subscribe(_, qos, _) | :use_predefined(qos) => qos is :exactly_once
    else => true
  }
}

fn Run.take_lossless_step(edit self, who: Who, step: Step, publishes_too: Bool) {
  has_room = @devices.all(device => device.owed.size - device.received.size < outboxes.few_messages)
  if step is :publish(name, _) {
    if has_room { @take_step(who, :publish(name, :exactly_once)) }
  } else if keeps_everything(step) {
    if has_room and publishes_too { @take_step(who, :publish(:soil, :exactly_once)) }
    @take_step(who, step)
  }
}

test "at QoS 2, each reading arrives once and in order, whatever is lost, unreadable or put off" (
  steps: List<(Who, Step, Bool)>,
  seed: u64,
  takes: Labels,
) {
  var run = Run(takes)
  run.take_step(:desk, :subscribe(:everything, :exactly_once, :arrives))
  run.take_step(:pump, :subscribe(:soil, :exactly_once, :lost))
  for (who, step, publishes_too) in steps { run.take_lossless_step(who, step, publishes_too) }
  run.settle()

  long_run(seed, (who, step, publishes_too) => run.take_lossless_step(who, step, publishes_too))
  run.settle()
  expect run.devices[0].received.size == run.published
  for device in run.devices { expect device.received == device.owed }
}

fn expect_service_after(sent: [(Bool, Packet)]) {
  var farm = farm_with(["probe", "desk", "a", "b"])
  for device in ["a", "b"] {
    _ = farm.subscribe(device, "noise/#", :exactly_once)
    _ = farm.register(device, "noise/{device}")
  }

  for (is_a, packet) in sent {
    for reply in farm.send(if is_a { "a" } else { "b" }, packet) {
      expect packets.decode(packets.encode(reply)) == reply
    }
  }

  for device in ["probe", "desk"] {
    _ = farm.inbox(device)
    farm.connect(device)
  }

  // Anyone may have retained a message on this topic, and an empty one clears it.
  label = Label.number(farm.register("probe", "soil/1"))
  expect farm.send("probe", :publish(Publish { label, payload: [], retain: true })).is_empty()

  number = farm.subscribe("desk", "soil/1")
  farm.publish("probe", "soil/1", "dry")
  expect farm.inbox("desk") == [reading(number, "dry")]
}

test "no run of packets stops the broker from serving the others" (
  sent: List<(Bool, Packet)>,
  noise: List<u8>,
) {
  _ = packets.decode(noise)
  expect_service_after(sent)
}

test "nor does one that retains a message on their topic" {
  kept = Publish { label: :number(2), payload: [0], retain: true }
  expect_service_after([(true, :register(0, 0, "soil/1")), (true, :publish(kept))])
}

// ## A publisher that restarts

type Turn =
  | report  // It gives up on any reading that's under way, and sends a new one.
  | repeat(is_marked: Bool)
  | release
  | reconnect  // It remembers the reading that's under way.
  | restart    // It doesn't, and its message ids start over.

// Two readings may have the same topic or the same payload, but not both.
fn nth_reading(serial: Int) -> Publish {
  Publish { label: :short_name(['t', u8('0' + serial % 2)]), payload: "{serial / 2}".bytes }
}

test "each QoS 2 reading that's acknowledged is passed on once, though its device restarts" (
  turns: List<Turn>,
) {
  var farm = farm_with(["probe", "desk"], is_clean: false)
  _ = farm.subscribe("desk", "#")

  var reported = 0, id: MessageId = 0, under_way: Publish? = none
  for turn in turns {
    match turn {
      :report => {
        id += 1
        publish = Publish { ..nth_reading(reported), qos: :exactly_once, id }
        expect farm.send("probe", :publish(publish)) == [:publish_received(id)]
        reported += 1
        under_way = publish
      }
      :repeat(is_duplicate) => if under_way is some(publish) {
        expect farm.send("probe", :publish(Publish { ..publish, is_duplicate }))
          == [:publish_received(id)]
      }
      :release => {
        expect farm.send("probe", :publish_release(id)) == [:publish_complete(id)]
        under_way = none
      }
      :reconnect => farm.connect("probe", is_clean: false)
      :restart => {
        farm.connect("probe", is_clean: false)
        id = 0
        under_way = none
      }
    }
  }

  expect farm.inbox("desk") == List.filled_by(reported, i => Packet.publish(nth_reading(i)))
}
