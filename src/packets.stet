// The packets of MQTT-SN 1.2, and how each is written in a datagram.
import cursor { Cursor }

const protocol_id = 1

pub type Seconds = u16

pub table ReturnCode | byte: u8 {
  accepted           | 0
  congestion         | 1
  invalid_topic      | 2
  not_supported      | 3
}

pub data Connect { client_id: List<u8>, keep_alive: Seconds, is_clean: Bool, has_will: Bool }

pub type Packet = connect(Connect) | connect_ack(ReturnCode)

const will_flag = u8(0x08)
const clean_flag = u8(0x04)

// ## Reading

type Malformed {}

// Returns none unless the datagram is exactly one well-formed packet.
pub fn decode(datagram: [u8]) -> Packet? {
  var reader = cursor.new(datagram)
  packet = read_packet(edit reader) catch _ { return none }
  if reader.is_at_end() { packet } else { none }
}

fn read_packet(edit reader: Cursor) -> Packet {
  size = reader.remaining()
  first = reader.u8()
  length = if first == 1 { Int(reader.be16()) } else { Int(first) }
  if length != size { fail Malformed {} }

  match reader.u8() {
    0x04 => :connect(read_connect(edit reader))
    0x05 => :connect_ack(read_code(edit reader))
    else => fail Malformed {}
  }
}

fn read_connect(edit reader: Cursor) -> Connect {
  flags = reader.u8()
  if reader.u8() != protocol_id { fail Malformed {} }
  Connect {
    keep_alive: reader.be16(),
    client_id: read_rest(edit reader),
    is_clean: (flags & clean_flag) != 0,
    has_will: (flags & will_flag) != 0,
  }
}

fn read_code(edit reader: Cursor) -> ReturnCode {
  byte = reader.u8()
  ReturnCode.all.first_where(code => code.byte == byte) else fail Malformed {}
}

fn read_rest(edit reader: Cursor) -> List<u8> { reader.bytes(reader.remaining()) }

// ## Writing

pub fn encode(packet: Packet) -> List<u8> {
  body = type_and_fields(packet)

  // The length counts its own bytes. It takes three if it doesn't fit in one.
  if body.size < 255 { return concat([[u8(body.size + 1)], body]) }
  concat([[1], u16(body.size + 3).be_bytes(), body])
}

fn type_and_fields(packet: Packet) -> List<u8> {
  match packet {
    :connect(connect) => {
      flags = flag(connect.has_will, will_flag) | flag(connect.is_clean, clean_flag)
      concat([[0x04, flags, protocol_id], connect.keep_alive.be_bytes(), connect.client_id])
    }
    :connect_ack(code) => [0x05, code.byte]
  }
}

fn flag(is_set: Bool, bit: u8) -> u8 {
  if is_set { bit } else { 0 }
}
