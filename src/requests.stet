// What a connected device can ask for. A function that returns a Packet returns the reply.
import net
import ./delivery
import ./effects { Effects }
import ./messages { Message, Payload }
import ./packets { Label, MessageId, Packet, Publish, Qos, ReturnCode, Target, TopicNumber }
import ./sessions { Session, SessionId }
import ./state { State }
import ./topics { Filter, Topic }

pub fn register(edit state: State, session: SessionId, id: MessageId, name: [u8]) -> Packet {
  claim if result is :register_ack(number, answered, :accepted) {
    answered == id
      and state.numbering.learns_only(old state.numbering, session, number)
      and state.numbering.stands_for(session, number, name)
  } else {
    state.numbering.learns_nothing(old state.numbering)
  }

  topic = topics.parse_topic(name) else return :register_ack(0, id, :not_supported)
  number = state.numbering.give(session, topic) else return :register_ack(0, id, :congestion)
  :register_ack(number, id, :accepted)
}

// ## Publishing

pub fn publish(
  edit state: State,
  edit effects: Effects,
  session: SessionId,
  peer: net.Peer,
  request: Publish,
) {
  // A reading that's accepted is passed on, unless it's a repeat at QoS 2.
  claim after message_in(_, _, _) returned accepted {
    delivery.publish(message: accepted) called
      or (request.qos is :exactly_once and Session.receive_once returned false)
  }

  claim if request.label is :predefined(number) {
    state.numbering.learns_only(old state.numbering, session, number)
  } else {
    state.numbering.learns_nothing(old state.numbering)
  }

  claim effects.extends(old effects)

  message = message_in(edit state, session, request) catch code {
    return effects.send(peer, :publish_ack(request.label.field(), request.id, code))
  }

  var is_new = true
  match request.qos {
    :at_most_once => {}
    :at_least_once => effects.send(peer, :publish_ack(request.label.field(), request.id, :accepted))
    :exactly_once => {
      is_new = state.sessions.update(session, sender => sender.receive_once(request.id, message))
      effects.send(peer, :publish_received(request.id))
    }
  }

  if is_new { delivery.publish(edit state, edit effects, message) }
}

pub fn release(edit state: State, session: SessionId, id: MessageId) -> Packet {
  state.sessions.update(session, sender => sender.unreleased.retain(each => each.id != id))
  :publish_complete(id)
}

fn message_in(edit state: State, session: SessionId, request: Publish) -> Message fails ReturnCode {
  claim if succeeds {
    result.payload == request.payload and result.qos == request.qos and match request.label {
      :number(number) | :predefined(number) =>
        state.numbering.topic_at(session, number) == result.topic
      :short_name(name) => result.topic.bytes == name[..]
    }
  }

  topic = state.numbering.resolve(session, request.label)
  payload = Payload.of(request.payload) else fail :not_supported
  Message { topic, payload, qos: request.qos, retain: request.retain }
}

// The sender has no session and isn't listening, so an invalid message is just dropped.
pub fn publish_unconnected(
  edit state: State,
  edit effects: Effects,
  label: Label,
  take bytes: List<u8>,
  retain: Bool,
) {
  topic = state.numbering.shared_topic(label) else return
  payload = Payload.of(bytes) else return
  delivery.publish(edit state, edit effects, Message { topic, payload, qos: :at_most_once, retain })
}

// ## Subscribing

pub fn subscribe(
  edit state: State,
  edit effects: Effects,
  session: SessionId,
  peer: net.Peer,
  id: MessageId,
  target: Target,
  qos: Qos,
) {
  claim if (old state).numbering.is_valid() {
    state.numbering.is_valid() and every other: SessionId, number: TopicNumber {
      if state.numbering.knows(other, number) and not (old state).numbering.knows(other, number) {
        other == session and match target {
          :filter(name) => effects.sends(peer, :subscribe_ack(number, id, qos, :accepted))
            and state.numbering.stands_for(session, number, name)
          :predefined(used) => used == number
          :short_name(_) => false
        }
      }
    }
  }

  claim effects.extends(old effects)

  (filter, number) = add_subscription(edit state, session, target, qos) catch code {
    return effects.send(peer, :subscribe_ack(0, id, :at_most_once, code))
  }

  effects.send(peer, :subscribe_ack(number, id, qos, :accepted))
  delivery.send_retained(edit state, edit effects, session, filter, qos)
}

// Returns the filter, and the number for the reply, which is 0 for a wildcard or a short name.
fn add_subscription(
  edit state: State,
  session: SessionId,
  target: Target,
  qos: Qos,
) -> (Filter, TopicNumber) fails ReturnCode {
  filter = filter_for(edit state, session, target)
  if not state.subscriptions.has_room_for(session, filter) { fail :congestion }

  number: TopicNumber = match (target, Topic.of(filter)) {
    (:filter(_), some(topic)) => state.numbering.give(session, topic) else fail :congestion
    (:predefined(agreed), _) => agreed
    else => 0
  }

  state.subscriptions.add(session, filter, qos)
  (filter, number)
}

// The reply can't carry a refusal, and nobody is subscribed to a target that's invalid.
pub fn unsubscribe(edit state: State, session: SessionId, id: MessageId, target: Target) -> Packet {
  filter = filter_for(edit state, session, target) catch _ { return :unsubscribe_ack(id) }
  state.subscriptions.remove(session, filter)
  :unsubscribe_ack(id)
}

fn filter_for(edit state: State, session: SessionId, target: Target) -> Filter fails ReturnCode {
  text: Text = match target {
    :filter(bytes) => return topics.parse_filter(bytes) else fail :not_supported
    :predefined(number) => state.numbering.resolve(session, :predefined(number))
    :short_name(name) => state.numbering.resolve(session, :short_name(name))
  }

  Filter.of(text) else panic("every topic is also a filter")
}
