// A will is the parting message that a device prepares, in case it's lost.
import net
import ./connections
import ./effects { Effects }
import ./messages { Message, Payload }
import ./packets { ReturnCode, WillTopic }
import ./sessions { SessionId }
import ./state { State }
import ./topics

// ## While connecting
// The earlier will stays in force until the whole of the new one has arrived. If a reply is lost,
// the device repeats its packet, and gets the same reply again.

pub fn on_topic(
  edit state: State,
  edit effects: Effects,
  session: SessionId,
  peer: net.Peer,
  topic: WillTopic?,
  now: Moment,
) {
  if not state.sessions.get(session).phase.is_joining() {
    if topic is none { effects.send(peer, :connect_ack(:accepted)) }
    return
  }

  chosen = topic else {
    state.wills.remove(session)
    return connections.accept(edit state, edit effects, session, peer)
  }

  draft = will_for(chosen, []) else return refuse(edit state, edit effects, session, peer, now)
  state.sessions.set_phase(session, :awaiting_will_message(draft))
  effects.send(peer, :will_message_request)
}

pub fn on_message(
  edit state: State,
  edit effects: Effects,
  session: SessionId,
  peer: net.Peer,
  take bytes: List<u8>,
  now: Moment,
) {
  match state.sessions.get(session).phase {
    :awaiting_will_message(draft) => {
      payload = Payload.of(bytes) else return refuse(edit state, edit effects, session, peer, now)
      state.wills.put(session, Message { ..draft, payload })
      connections.accept(edit state, edit effects, session, peer)
    }
    :active => effects.send(peer, :connect_ack(:accepted))
    else => {}
  }
}

fn refuse(
  edit state: State,
  edit effects: Effects,
  session: SessionId,
  peer: net.Peer,
  now: Moment,
) {
  connections.leave(edit state, session, now)
  effects.send(peer, :connect_ack(:not_supported))
}

// ## Once connected

// With no topic, this removes the will.
pub fn update_topic(edit state: State, session: SessionId, topic: WillTopic?) -> ReturnCode {
  chosen = topic else {
    state.wills.remove(session)
    return :accepted
  }

  will = will_for(chosen, state.wills.get(session)?.payload else []) else return :not_supported
  state.wills.put(session, will)
  :accepted
}

pub fn update_message(edit state: State, session: SessionId, take bytes: List<u8>) -> ReturnCode {
  payload = Payload.of(bytes) else return :not_supported
  has_will = state.wills.update(session, will => { will.payload = payload })
  if has_will { :accepted } else { :not_supported }
}

fn will_for(chosen: WillTopic, payload: Payload) -> Message? {
  Message {
    topic: try topics.parse_topic(chosen.name),
    payload,
    qos: chosen.qos,
    retain: chosen.retain,
  }
}
