// A message as the broker keeps it, under its topic's name. A number only means something within
// one session, so it's looked up as the message is sent.
import xxh
import ./packets { Qos }
import ./topics { Topic }

pub const max_payload_size = 1_024

pub type Payload = List<u8> where it.size <= max_payload_size

pub data Message { topic: Topic, payload: Payload, qos: Qos, retain: Bool }

// Tells messages apart by their topic and payload. Sessions save it, so it mustn't change.
pub fn Message.checksum(self) -> u64 { xxh.xxh64(@payload, seed: xxh.xxh64(@topic)) }

// Whether a sleeping device that's given this message can do without one that it's being held.
pub fn Message.replaces(self, held: Message) -> Bool {
  // A message at QoS 1 or 2 has been acknowledged, so it has to arrive.
  if held.topic != @topic or held.qos is not :at_most_once { return false }

  // One that comes from the retained messages may be older than one that was just passed on.
  not @retain or held.retain or held.payload == @payload
}

// Returns the message as it goes to a subscriber who asked for this QoS.
pub fn Message.limited_to(self, qos: Qos) -> Message {
  Message { ..self, qos: if qos.level < @qos.level { qos } else { @qos } }
}
