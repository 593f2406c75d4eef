// Fans messages out to their subscribers, and introduces each topic to a device before its number
// is used.
import net
import ./effects { Effects }
import ./messages { Message }
import ./numbering { Numbering }
import ./outboxes { Flight, Outboxes, Quota }
import ./packets { Label, MessageId, Packet, Publish, Qos, ReturnCode, TopicNumber }
import ./sessions { SessionId }
import ./state { State }
import ./topics { Filter }

pub fn publish(edit state: State, edit effects: Effects, message: Message) {
  // Each subscriber is queued this message, under its own topic, and nobody else is.
  claim every session: SessionId, filter: Text {
    if (old state).subscriptions.qos_of(session, filter) is some(qos)
        and topics.selects(filter, message.topic) {
      any enqueue(_, _, receiver, queued) returned _ {
        receiver == session and queued.qos.level >= min(qos.level, message.qos.level)
      }
    }
  }

  claim before enqueue(_, _, session, queued) {
    queued.topic == message.topic and queued.payload == message.payload and any filter: Text {
      (old state).subscriptions.qos_of(session, filter) is not none
        and topics.selects(filter, message.topic)
    }
  }

  claim state.only_delivers(old state) and effects.extends(old effects)

  if message.retain and not state.retained.keep(message) { effects.dropped += 1 }

  live = Message { ..message, retain: false }
  for session, qos in state.subscriptions.subscribers(message.topic) {
    enqueue(edit state, edit effects, session, live.limited_to(qos))
    flush(edit state, edit effects, session)
  }
}

pub fn send_retained(
  edit state: State,
  edit effects: Effects,
  session: SessionId,
  filter: Filter,
  qos: Qos,
) {
  claim state.only_delivers(old state) and effects.extends(old effects)

  for message in state.retained.matching(filter) {
    enqueue(edit state, edit effects, session, message.limited_to(qos))
  }

  flush(edit state, edit effects, session)
}

// Whether the device is asleep, and isn't collecting the message at this position. The first is 1.
spec fn may_replace(state: State, session: SessionId, position: Int) -> Bool {
  match state.sessions.phase_of(session) {
    some(:asleep(_)) => position > 0
    some(:collecting(_, last_due)) => position > last_due
    else => false
  }
}

fn enqueue(edit state: State, edit effects: Effects, session: SessionId, take message: Message) {
  // A sleeping device's messages are held at any QoS.
  claim if (old state).sessions.sleep_of(session) is not none {
    Outboxes.push(session: session, message: old message, quota: Quota {
      room: 16,
      order: :qos_0_first,
    }) called
  } else if (old message).qos is not :at_most_once
      or (old state).sessions.phase_of(session) != :offline {
    Outboxes.push(session: session, message: old message, quota: Quota {
      room: 50_000,
      order: :any_qos,
    }) called
  }

  // **Only the latest.** Nothing that it could replace is still held at QoS 0 on its topic.
  claim every position: Int {
    if may_replace(old state, session, position)
        and not (old message).retain
        and position != state.outboxes.pushed
        and state.outboxes.held_at(session, position) is some(held) {
      held.topic != (old message).topic or held.qos is not :at_most_once
    }
  }

  // **Nothing else is lost,** unless it's counted as dropped. In particular, no message at QoS 1 or
  // 2 is, and a retained one doesn't take the place of another reading that was passed on.
  claim every other: SessionId, position: Int {
    if (old state).outboxes.held_at(other, position) is some(held)
        and state.outboxes.held_at(other, position) != held
        and effects.dropped == old effects.dropped {
      other == session
        and may_replace(old state, session, position)
        and held.topic == (old message).topic
        and held.qos is :at_most_once
        and if (old message).retain { held.retain or held.payload == (old message).payload }
        and state.outboxes.held_at(session, state.outboxes.pushed) == old message
    }
  }

  // **Orders come first.** A sleeping device that's left with a message at QoS 0 has lost no other.
  claim if (old state).sessions.sleep_of(session) is not none
      and state.outboxes.holds_qos_0(session) {
    state.outboxes.keeps_acknowledged((old state).outboxes, session)
      and ((old message).qos is :at_most_once
        or state.outboxes.held_at(session, state.outboxes.pushed) == old message)
  }

  claim every other: SessionId {
    state.outboxes.flight(other) == (old state).outboxes.flight(other)
  }

  // Replacing comes first, so a sleeping device only has one dropped if it's left with 16.
  claim if effects.dropped != old effects.dropped
      or state.outboxes.dropped(session) != (old state).outboxes.dropped(session) {
    state.outboxes.held_count(session) >= 16
  }

  quota = match state.sessions.get(session).phase {
    :offline if message.qos is :at_most_once => return
    :offline | :awaiting_will_topic | :awaiting_will_message(_) | :active => outboxes.usual_quota
    :asleep(_) => {
      state.outboxes.remove_replaced(session, message, last_due: 0)
      outboxes.sleeper_quota
    }
    :collecting(_, last_due) => {
      state.outboxes.remove_replaced(session, message, last_due)
      outboxes.sleeper_quota
    }
  }

  effects.queued += 1
  effects.dropped += state.outboxes.push(session, message, quota)
}

// ## Sending

// Sends what's waiting, unless the device still has to answer an earlier packet.
fn flush(edit state: State, edit effects: Effects, session: SessionId) {
  if not state.outboxes.is_busy(session) { resume(edit state, edit effects, session) }
}

// Sends the next packet of the message that's under way, even if that repeats the last one, and
// goes on through the outbox until a packet needs an answer.
pub fn resume(edit state: State, edit effects: Effects, session: SessionId) {
  // A message that awaits an answer is kept in its outbox.
  claim after send_step(_, _, _, _, _) returned step {
    if step is some(unfinished) { state.outboxes.flight(session) == unfinished }
  }

  claim if (old state).sessions.peer_of(session) is not none
      and (old state).sessions.phase_of(session) is some(:collecting(_, last_due))
      and last_due == (old state).outboxes.pushed {
    state.is_collecting_or_done(session)
  }

  claim before Effects.send_message(_, _, _, _, _, _, label, _, _) {
    if (old state).numbering.is_valid() and label is :number(number) | :predefined(number) {
      (old state).numbering.knows(session, number)
    }
  }

  claim state.only_delivers(old state) and effects.extends(old effects)

  peer = state.sessions.listening_at(session) else return
  phase = state.sessions.get(session).phase

  // Newer messages wait for the next waking, or a busy topic could keep a device from ever
  // sleeping.
  last_due = if phase is :collecting(_, position) { position } else { state.outboxes.pushed }
  while state.outboxes.take_next(session, last_due) is some(flight) {
    invariant state.numbering.learns_nothing(old state.numbering)

    if send_step(edit state, edit effects, session, peer, flight) is some(unfinished) {
      _ = effects.to_retry.add(session)
      return state.outboxes.set_flight(session, unfinished)
    }
  }

  end_waking(edit state, edit effects, session, peer)
}

// Sends what waited while an active device had no address, once its first packet has taken effect.
// `under_way` is what was being sent before that.
pub fn catch_up(
  edit state: State,
  edit effects: Effects,
  session: SessionId,
  first: Packet,
  under_way: Flight?,
) {
  // It may have spoken to say goodbye, or to go to sleep.
  if state.sessions.find(session)?.phase != :active { return }

  // Its packet may have moved the messages along already.
  if state.outboxes.flight(session) != under_way { return }

  // It may be too busy. As in `put_off`, that's left to the timer, even for a stray answer.
  if under_way is not none and first is :register_ack(_, _, :congestion) { return }

  resume(edit state, edit effects, session)
}

// Sends a device that's collecting its messages back to sleep.
fn end_waking(edit state: State, edit effects: Effects, session: SessionId, peer: net.Peer) {
  if state.sessions.get(session).phase is :collecting(sleep, _) {
    state.sessions.set_phase(session, :asleep(sleep))
    effects.send(peer, :ping_response)
  }
}

// This and the next two return the flight if it now awaits an answer, and none if it's over.
fn send_step(
  edit state: State,
  edit effects: Effects,
  session: SessionId,
  peer: net.Peer,
  flight: Flight,
) -> Flight? {
  proved require state.sessions.is_listening(session, peer)

  // A message stays under way unless it needs no answer, its topic is refused, or it's counted as
  // dropped.
  claim if result is some(unfinished) {
    unfinished.message == flight.message
  } else {
    (flight.message.qos is :at_most_once and Effects.send_message(message: flight.message) called)
      or Numbering.was_refused returned true
      or effects.dropped == old effects.dropped + 1
  }

  if flight.awaited is :completion(id) {
    effects.send(peer, :publish_release(id))
    return flight
  }

  // A refusal makes a number unknown. A short name has no such record, so the flight remembers.
  if state.numbering.label_for(session, flight.message.topic) is some(label)
      and not (label is :short_name(_) and flight.has_bounced) {
    return send_message(edit state, edit effects, session, peer, flight, label)
  }

  if state.numbering.was_refused(session, flight.message.topic) { return none }
  introduce(edit state, edit effects, session, peer, flight)
}

fn send_message(
  edit state: State,
  edit effects: Effects,
  session: SessionId,
  peer: net.Peer,
  flight: Flight,
  label: Label,
) -> Flight? {
  proved require state.numbering.is_known(session, label, flight.message.topic)
  proved require state.sessions.is_listening(session, peer)

  qos = flight.message.qos
  id = if qos is :at_most_once { 0 } else { flight.id else state.outboxes.new_id(session) }
  is_duplicate = flight.id is not none
  effects.send_message(
    state.sessions, state.numbering, session, peer, flight.message, label, id, is_duplicate,
  )
  if qos is :at_most_once { none } else { Flight { ..flight, awaited: :receipt(id), id } }
}

fn introduce(
  edit state: State,
  edit effects: Effects,
  session: SessionId,
  peer: net.Peer,
  flight: Flight,
) -> Flight? {
  proved require state.sessions.is_listening(session, peer)

  // An acceptance is only awaited for a number that has just been sent with its topic's name.
  claim if result is some(unfinished) {
    unfinished.awaited is :register_ack(number, id)
      and state.numbering.topic_at(session, number) == flight.message.topic
      and effects.sends(peer, :register(number, id, flight.message.topic.bytes))
  }

  topic = flight.message.topic
  number = state.numbering.assign(session, topic) else {
    effects.dropped += 1
    state.outboxes.note_dropped(session, 1)
    return none
  }

  id = if flight.awaited is :register_ack(_, sent) { sent } else { state.outboxes.new_id(session) }
  effects.send(peer, :register(number, id, topic.bytes))
  Flight { ..flight, awaited: :register_ack(number, id) }
}

// ## The device's answers
// One that isn't awaited is a late or repeated datagram, and is ignored.

// Every message is where it was, and no topic has been refused.
spec fn has_lost_nothing(state: State, before: State) -> Bool {
  identical(state.outboxes, before.outboxes) and identical(state.numbering, before.numbering)
}

pub fn on_register_ack(
  edit state: State,
  edit effects: Effects,
  session: SessionId,
  number: TopicNumber,
  id: MessageId,
  code: ReturnCode,
) {
  // Only accepting the introduction that's under way makes a number known.
  claim if code is :accepted
      and (old state).outboxes.flight(session)?.awaited == :register_ack(number, id) {
    state.numbering.learns_only(old state.numbering, session, number)
  } else {
    state.numbering.learns_nothing(old state.numbering)
  }

  claim if code is :congestion { has_lost_nothing(state, old state) }
  claim effects.extends(old effects)

  flight = state.outboxes.flight(session) else return
  if flight.awaited != :register_ack(number, id) { return }

  match code {
    :accepted => state.numbering.mark_given(session, number)
    :invalid_topic | :not_supported => state.numbering.mark_refused(session, number)
    :congestion => return put_off(edit state, edit effects, session)
  }

  resume(edit state, edit effects, session)
}

// Leaves the introduction under way, to be repeated by the timer or at the device's next waking.
fn put_off(edit state: State, edit effects: Effects, session: SessionId) {
  peer = state.sessions.listening_at(session) else return
  _ = effects.to_retry.add(session)
  end_waking(edit state, edit effects, session, peer)
}

pub fn on_publish_ack(
  edit state: State,
  edit effects: Effects,
  session: SessionId,
  number: TopicNumber,
  id: MessageId,
  code: ReturnCode,
) {
  claim if code is :invalid_topic and (old state).numbering.is_valid() {
    not state.numbering.knows(session, number)
  }

  claim if code is :congestion { has_lost_nothing(state, old state) }
  claim state.numbering.learns_nothing(old state.numbering)
  claim effects.extends(old effects)

  if code is :invalid_topic { state.numbering.mark_forgotten(session, number) }
  flight = state.outboxes.flight(session) else return
  if flight.awaited != :receipt(id) { return }

  match code {
    :accepted | :not_supported => state.outboxes.end_flight(session)

    // Only one retry is immediate, or a device that kept refusing would be answered without pause.
    :invalid_topic if not flight.has_bounced =>
      state.outboxes.set_flight(session, Flight { ..flight, has_bounced: true })
    :invalid_topic | :congestion => return  // It will be sent again later.
  }

  resume(edit state, edit effects, session)
}

pub fn on_publish_received(
  edit state: State,
  edit effects: Effects,
  session: SessionId,
  id: MessageId,
) {
  claim state.numbering.learns_nothing(old state.numbering)
  claim effects.extends(old effects)

  flight = state.outboxes.flight(session) else return
  if flight.id != id or flight.awaited is :completion(_) { return }

  state.outboxes.set_flight(session, Flight { ..flight, awaited: :completion(id) })
  resume(edit state, edit effects, session)
}

pub fn on_publish_complete(
  edit state: State,
  edit effects: Effects,
  session: SessionId,
  id: MessageId,
) {
  claim state.numbering.learns_nothing(old state.numbering)
  claim effects.extends(old effects)

  flight = state.outboxes.flight(session) else return
  if flight.awaited != :completion(id) { return }

  state.outboxes.end_flight(session)
  resume(edit state, edit effects, session)
}
