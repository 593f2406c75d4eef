// The packets of MQTT-SN 1.2, and how each is written in a datagram. Names are still plain bytes
// here, so that a bad one can be refused with a reply.
import cursor { Cursor }

const protocol_id = 1

pub type Seconds = u16
pub type MessageId = u16
pub type TopicNumber = u16

pub table ReturnCode | byte: u8 {
  accepted           | 0
  congestion         | 1
  invalid_topic      | 2
  not_supported      | 3
}

pub table Qos   | level: u8 {
  at_most_once  | 0
  at_least_once | 1
  exactly_once  | 2
}

// The three ways that two bytes can stand for a topic.
pub type Label = number(TopicNumber) | predefined(TopicNumber) | short_name([u8; 2])

// What a device subscribes to.
pub type Target = filter(List<u8>) | predefined(TopicNumber) | short_name([u8; 2])

pub data Connect { client_id: List<u8>, keep_alive: Seconds, is_clean: Bool, has_will: Bool }
pub data WillTopic { name: List<u8>, qos: Qos, retain: Bool }

pub data Publish {
  label: Label,
  payload: List<u8>,
  qos: Qos = :at_most_once,
  id: MessageId = 0,
  retain: Bool = false,
  is_duplicate: Bool = false,
}

pub type Packet =
  | search_gateway(radius: u8)
  | gateway_info(gateway_id: u8)
  | connect(Connect)
  | connect_ack(ReturnCode)
  | will_topic_request
  | will_topic(WillTopic?)
  | will_message_request
  | will_message(List<u8>)
  | register(number: TopicNumber, id: MessageId, name: List<u8>)
  | register_ack(number: TopicNumber, id: MessageId, code: ReturnCode)
  | publish(Publish)
  | publish_unconnected(label: Label, payload: List<u8>, retain: Bool)  // "QoS -1"
  | publish_ack(number: TopicNumber, id: MessageId, code: ReturnCode)
  | publish_received(MessageId)
  | publish_release(MessageId)
  | publish_complete(MessageId)
  | subscribe(id: MessageId, target: Target, qos: Qos)
  | subscribe_ack(number: TopicNumber, id: MessageId, qos: Qos, code: ReturnCode)
  | unsubscribe(id: MessageId, target: Target)
  | unsubscribe_ack(MessageId)
  | ping(client_id: List<u8>)
  | ping_response
  | disconnect(sleep: Seconds?)
  | will_topic_update(WillTopic?)
  | will_topic_response(ReturnCode)
  | will_message_update(List<u8>)
  | will_message_response(ReturnCode)

// The parts of a flags byte.
const duplicate_flag = u8(0x80)
const qos_bits = u8(0x60)
const qos_shift = 5
const retain_flag = u8(0x10)
const will_flag = u8(0x08)
const clean_flag = u8(0x04)
const label_bits = u8(0x03)

// Returns the label's two bytes, which an acknowledgment repeats.
pub fn Label.field(self) -> u16 {
  match self {
    :number(number) | :predefined(number) => number
    :short_name(name) => (u16(name[0]) << 8) | name[1]
  }
}

// ## Reading

type Malformed {}

// Returns none unless the datagram is exactly one well-formed packet.
pub fn decode(datagram: [u8]) -> Packet? {
  claim never panics

  decode_body(try body_of(datagram))
}

// Returns what follows the length, if the length is right.
fn body_of(datagram: [u8]) -> [u8]? {
  first = try datagram.first()
  if first != 1 {
    return if first == datagram.size { datagram[1..] } else { none }
  }

  if Int(try datagram.be16(1)) == datagram.size { datagram[3..] } else { none }
}

fn decode_body(body: [u8]) -> Packet? {
  var reader = cursor.new(body)
  packet = read_packet(edit reader) catch _ { return none }
  if reader.is_at_end() { packet } else { none }
}

fn read_packet(edit reader: Cursor) -> Packet {
  match reader.u8() {
    0x01 => :search_gateway(reader.u8())
    0x02 => :gateway_info(reader.u8())
    0x04 => :connect(read_connect(edit reader))
    0x05 => :connect_ack(read_code(edit reader))
    0x06 => :will_topic_request
    0x07 => :will_topic(read_will_topic(edit reader))
    0x08 => :will_message_request
    0x09 => :will_message(read_rest(edit reader))
    0x0a => :register(reader.be16(), reader.be16(), read_rest(edit reader))
    0x0b => :register_ack(reader.be16(), reader.be16(), read_code(edit reader))
    0x0c => read_publish(edit reader)
    0x0d => :publish_ack(reader.be16(), reader.be16(), read_code(edit reader))
    0x0e => :publish_complete(reader.be16())
    0x0f => :publish_received(reader.be16())
    0x10 => :publish_release(reader.be16())
    0x12 => {
      flags = reader.u8()
      :subscribe(reader.be16(), read_target(edit reader, flags), qos_in(flags))
    }
    0x13 => {
      qos = qos_in(reader.u8())
      :subscribe_ack(reader.be16(), reader.be16(), qos, read_code(edit reader))
    }
    0x14 => {
      flags = reader.u8()
      :unsubscribe(reader.be16(), read_target(edit reader, flags))
    }
    0x15 => :unsubscribe_ack(reader.be16())
    0x16 => :ping(read_rest(edit reader))
    0x17 => :ping_response
    0x18 => :disconnect(if reader.is_at_end() { none } else { reader.be16() })
    0x1a => :will_topic_update(read_will_topic(edit reader))
    0x1b => :will_topic_response(read_code(edit reader))
    0x1c => :will_message_update(read_rest(edit reader))
    0x1d => :will_message_response(read_code(edit reader))
    else => fail Malformed {}
  }
}

fn read_connect(edit reader: Cursor) -> Connect {
  flags = reader.u8()
  if reader.u8() != protocol_id { fail Malformed {} }
  Connect {
    keep_alive: reader.be16(),
    client_id: read_rest(edit reader),
    is_clean: (flags & clean_flag) != 0,
    has_will: (flags & will_flag) != 0,
  }
}

fn read_will_topic(edit reader: Cursor) -> WillTopic? {
  if reader.is_at_end() { return none }
  flags = reader.u8()
  WillTopic { name: read_rest(edit reader), qos: qos_in(flags), retain: (flags & retain_flag) != 0 }
}

fn read_publish(edit reader: Cursor) -> Packet {
  flags = reader.u8()
  label: Label = match flags & label_bits {
    0 => :number(reader.be16())
    1 => :predefined(reader.be16())
    2 => :short_name([reader.u8(), reader.u8()])
    else => fail Malformed {}
  }

  id = reader.be16()
  payload = read_rest(edit reader)
  retain = (flags & retain_flag) != 0
  if (flags & qos_bits) == qos_bits { return :publish_unconnected(label, payload, retain) }

  is_duplicate = (flags & duplicate_flag) != 0
  :publish(Publish { label, payload, qos: qos_in(flags), id, retain, is_duplicate })
}

fn read_target(edit reader: Cursor, flags: u8) -> Target {
  match flags & label_bits {
    0 => :filter(read_rest(edit reader))
    1 => :predefined(reader.be16())
    2 => :short_name([reader.u8(), reader.u8()])
    else => fail Malformed {}
  }
}

fn qos_in(flags: u8) -> Qos {
  claim every qos: Qos {
    if (flags & qos_bits) == qos_flags(qos) { succeeds and result == qos }
  }

  level = (flags & qos_bits) >> qos_shift
  Qos.all.first_where(qos => qos.level == level) else fail Malformed {}
}

fn read_code(edit reader: Cursor) -> ReturnCode {
  byte = reader.u8()
  ReturnCode.all.first_where(code => code.byte == byte) else fail Malformed {}
}

fn read_rest(edit reader: Cursor) -> List<u8> { reader.bytes(reader.remaining()) }

// ## Writing

// Whether its one field that has no fixed size leaves room for the rest in a datagram.
pub spec fn fits(packet: Packet) -> Bool {
  opaque
  match packet {
    :connect(Connect { client_id: bytes, .. })
      | :will_topic(some(WillTopic { name: bytes, .. }))
      | :will_topic_update(some(WillTopic { name: bytes, .. }))
      | :will_message(bytes)
      | :will_message_update(bytes)
      | :register(_, _, bytes)
      | :publish(Publish { payload: bytes, .. })
      | :publish_unconnected(_, bytes, _)
      | :subscribe(_, :filter(bytes), _)
      | :unsubscribe(_, :filter(bytes))
      | :ping(bytes) => bytes.size <= 65_000
    else => true
  }
}

pub fn encode(packet: Packet) -> List<u8> {
  proved require fits(packet)
  claim never panics
  claim body_of(result) is some(found) and found == type_and_fields(packet)

  body = type_and_fields(packet)

  // The length counts its own bytes. It takes three if it doesn't fit in one.
  if body.size < 255 { return concat([[u8(body.size + 1)], body]) }
  concat([[1], u16(body.size + 3).be_bytes(), body])
}

pub proof fn reads_back(packet: Packet) {
  require fits(packet)
  claim decode(encode(packet)) == packet

  body_reads_back(packet)
}

proof fn body_reads_back(packet: Packet) {
  claim decode_body(type_and_fields(packet)) == packet by { cases packet }

  match packet {
    :will_topic(some(topic)) | :will_topic_update(some(topic)) =>
      flags_read_back(false, topic.qos, topic.retain, 0)
    :publish(publish) => {
      flags_read_back(publish.is_duplicate, publish.qos, publish.retain, 0)
      flags_read_back(publish.is_duplicate, publish.qos, publish.retain, 1)
      flags_read_back(publish.is_duplicate, publish.qos, publish.retain, 2)
    }
    :subscribe(_, _, qos) => {
      flags_read_back(false, qos, false, 0)
      flags_read_back(false, qos, false, 1)
      flags_read_back(false, qos, false, 2)
    }
    else => {}
  }
}

proof fn flags_read_back(is_duplicate: Bool, qos: Qos, retain: Bool, kind: u8) {
  require kind <= 2

  spec flags =
    flag(is_duplicate, duplicate_flag) | qos_flags(qos) | flag(retain, retain_flag) | kind
  claim (flags & qos_bits) == qos_flags(qos)
    and (flags & qos_bits) != qos_bits
    and (flags & label_bits) == kind
    and ((flags & retain_flag) != 0) == retain
    and ((flags & duplicate_flag) != 0) == is_duplicate
}

fn type_and_fields(packet: Packet) -> List<u8> {
  match packet {
    :search_gateway(radius) => [0x01, radius]
    :gateway_info(gateway_id) => [0x02, gateway_id]
    :connect(connect) => {
      flags = flag(connect.has_will, will_flag) | flag(connect.is_clean, clean_flag)
      concat([[0x04, flags, protocol_id], connect.keep_alive.be_bytes(), connect.client_id])
    }
    :connect_ack(code) => [0x05, code.byte]
    :will_topic_request => [0x06]
    :will_topic(topic) => will_topic_body(0x07, topic)
    :will_message_request => [0x08]
    :will_message(payload) => concat([[0x09], payload])
    :register(number, id, name) => concat([[0x0a], number.be_bytes(), id.be_bytes(), name])
    :register_ack(number, id, code) => ack_body([0x0b], number, id, code)
    :publish(Publish { label, payload, qos, id, retain, is_duplicate }) => {
      flags = flag(is_duplicate, duplicate_flag) | qos_flags(qos) | flag(retain, retain_flag)
      publish_body(flags, label, id, payload)
    }
    :publish_unconnected(label, payload, retain) =>
      publish_body(qos_bits | flag(retain, retain_flag), label, 0, payload)
    :publish_ack(number, id, code) => ack_body([0x0d], number, id, code)
    :publish_complete(id) => concat([[0x0e], id.be_bytes()])
    :publish_received(id) => concat([[0x0f], id.be_bytes()])
    :publish_release(id) => concat([[0x10], id.be_bytes()])
    :subscribe(id, target, qos) => target_body(0x12, qos_flags(qos), id, target)
    :subscribe_ack(number, id, qos, code) => ack_body([0x13, qos_flags(qos)], number, id, code)
    :unsubscribe(id, target) => target_body(0x14, 0, id, target)
    :unsubscribe_ack(id) => concat([[0x15], id.be_bytes()])
    :ping(client_id) => concat([[0x16], client_id])
    :ping_response => [0x17]
    :disconnect(none) => [0x18]
    :disconnect(some(sleep)) => concat([[0x18], sleep.be_bytes()])
    :will_topic_update(topic) => will_topic_body(0x1a, topic)
    :will_topic_response(code) => [0x1b, code.byte]
    :will_message_update(payload) => concat([[0x1c], payload])
    :will_message_response(code) => [0x1d, code.byte]
  }
}

fn will_topic_body(packet_type: u8, topic: WillTopic?) -> List<u8> {
  WillTopic { name, qos, retain } = topic else return [packet_type]
  concat([[packet_type, qos_flags(qos) | flag(retain, retain_flag)], name])
}

fn ack_body(start: [u8], number: TopicNumber, id: MessageId, code: ReturnCode) -> List<u8> {
  concat([start, number.be_bytes(), id.be_bytes(), [code.byte]])
}

fn publish_body(flags: u8, label: Label, id: MessageId, payload: [u8]) -> List<u8> {
  kind: u8 = match label {
    :number(_) => 0
    :predefined(_) => 1
    :short_name(_) => 2
  }

  concat([[0x0c, flags | kind], label.field().be_bytes(), id.be_bytes(), payload])
}

fn target_body(packet_type: u8, flags: u8, id: MessageId, target: Target) -> List<u8> {
  match target {
    :filter(filter) => concat([[packet_type, flags], id.be_bytes(), filter])
    :predefined(number) => concat([[packet_type, flags | 1], id.be_bytes(), number.be_bytes()])
    :short_name(name) => concat([[packet_type, flags | 2], id.be_bytes(), name])
  }
}

fn qos_flags(qos: Qos) -> u8 { qos.level << qos_shift }

fn flag(is_set: Bool, bit: u8) -> u8 {
  if is_set { bit } else { 0 }
}
