// A message as the broker keeps it, under its topic's name. A number only means something within
// one session, so it's looked up as the message is sent.
import xxh
import ./packets { Qos }
import ./topics { Topic }

pub const max_payload_size = 1_024

pub type Payload = List<u8> where it.size <= max_payload_size

pub data Message { topic: Topic, payload: Payload, qos: Qos, retain: Bool }

// Tells messages apart by their topic and payload. Sessions save it, so it mustn't change.
pub fn Message.checksum(self) -> u64 { xxh.xxh64(@payload, seed: xxh.xxh64(@topic)) }

// Returns the message as it goes to a subscriber who asked for this QoS.
pub fn Message.limited_to(self, qos: Qos) -> Message {
  Message { ..self, qos: if qos.level < @qos.level { qos } else { @qos } }
}
