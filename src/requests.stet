// What a connected device can ask for. Each function returns the reply.
import ./packets { MessageId, Packet }
import ./sessions { SessionId }
import ./state { State }
import ./topics

pub fn register(edit state: State, session: SessionId, id: MessageId, name: [u8]) -> Packet {
  topic = topics.parse_topic(name) else return :register_ack(0, id, :not_supported)
  number = state.numbering.give(session, topic) else return :register_ack(0, id, :congestion)
  :register_ack(number, id, :accepted)
}
