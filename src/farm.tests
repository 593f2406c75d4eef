// A broker and its devices, for tests of the rules that need no network, disk or clock.
import net
import ./broker { Event }
import ./connections
import ./effects { Datagram, Effects }
import ./packets { Connect, MessageId, Packet, Publish, Qos, Seconds, TopicNumber, WillTopic }
import ./state { State }
import ./predefined

// Each name stands for an address, and by default it's the client id too.
pub type Farm {
  pub state: State = State {},
  pub now: Moment = Moment.epoch(),
  inboxes: Map<Text, List<Packet>> = Map(),
}

pub fn Farm.new() -> Farm { Farm {} }

fn Farm.peer(edit self, device: Str) -> net.Peer {
  _ = @inboxes.get_or_insert(device, [])
  position = @inboxes.keys().find(device) else panic("it was just added")
  net.fake_sender([10, 0, 0, 1], u16(position))
}

pub fn Farm.handle(edit self, event: Event) {
  var effects = Effects()
  broker.handle(edit @state, edit effects, event, @now)
  devices = @inboxes.keys()
  for datagram in effects.outgoing {
    endpoint = datagram.peer.endpoint() else panic("a fake sender has an address")
    @inboxes.get_or_insert(devices[endpoint.port], []).push(datagram.packet)
  }
}

// Returns what has arrived for the device since it last looked.
pub fn Farm.inbox(edit self, device: Str) -> List<Packet> {
  replace(edit @inboxes.get_or_insert(device, []), [])
}

// Sends a packet, and returns the device's inbox.
pub fn Farm.send(edit self, device: Str, packet: Packet) -> List<Packet> {
  peer = @peer(device)
  @handle(:received(Datagram { peer, packet }))
  @inbox(device)
}

pub fn connect_packet(
  client_id: Str,
  is_clean: Bool = true,
  has_will: Bool = false,
  keep_alive: Seconds = 60,
) -> Packet {
  :connect(Connect { client_id: client_id.bytes, keep_alive, is_clean, has_will })
}

pub fn Farm.connect(edit self, device: Str, is_clean: Bool = true) {
  expect @send(device, connect_packet(device, is_clean)) == [:connect_ack(:accepted)]
}

pub fn Farm.register(edit self, device: Str, topic: Str) -> TopicNumber {
  replies = @send(device, :register(0, 1, topic.bytes))
  [:register_ack(number, 1, :accepted)] = replies[..] else panic("{topic} got {replies}")
  number
}

// Returns the number in the reply.
pub fn Farm.subscribe(
  edit self,
  device: Str,
  filter: Str,
  qos: Qos = :at_most_once,
) -> TopicNumber {
  replies = @send(device, :subscribe(1, :filter(filter.bytes), qos))
  [:subscribe_ack(number, 1, granted, :accepted)] = replies[..] else panic("{filter} got {replies}")
  expect granted == qos
  number
}

pub fn farm_with(devices: [Str], is_clean: Bool = true) -> Farm {
  var farm = Farm()
  for device in devices { farm.connect(device, is_clean) }

  farm
}

pub fn reading(
  number: TopicNumber,
  payload: Str,
  qos: Qos = :at_most_once,
  id: MessageId = 0,
  is_duplicate: Bool = false,
) -> Packet {
  :publish(Publish { label: :number(number), payload: payload.bytes, qos, id, is_duplicate })
}

// Registers the topic, publishes to it, and completes the exchange.
pub fn Farm.publish(edit self, device: Str, topic: Str, payload: Str, qos: Qos = :at_most_once) {
  number = @register(device, topic)
  replies = @send(device, reading(number, payload, qos, id: 5))
  match qos {
    :at_most_once => expect replies.is_empty()
    :at_least_once => expect replies == [:publish_ack(number, 5, :accepted)]
    :exactly_once => {
      expect replies == [:publish_received(5)]
      expect @send(device, :publish_release(5)) == [:publish_complete(5)]
    }
  }
}

pub fn will_topic(name: Str) -> WillTopic {
  WillTopic { name: name.bytes, qos: :at_most_once, retain: false }
}

// Acts as if the device's timer had run out.
pub fn Farm.time_out(edit self, device: Str) {
  @handle(:overdue(@state.sessions.named(device) else panic("{device} has no session")))
}

pub fn Farm.retire(edit self, device: Str) -> Bool { connections.retire(edit @state, device, @now) }

pub fn Farm.sleep(edit self, device: Str) {
  expect @send(device, :disconnect(600)) == [:disconnect(none)]
}

pub fn Farm.wake(edit self, device: Str) -> List<Packet> { @send(device, :ping(device.bytes)) }

pub fn Farm.predefine(edit self, file: Str) {
  @state.numbering.set_predefined(predefined.parse(file))
}
