// Decides what each event does to the State. Nothing here waits or reads the clock.
import ./connections
import ./delivery
import ./effects { Datagram, Effects }
import ./numbering { Numbering }
import ./packets { Packet, TopicNumber }
import ./requests
import ./sessions { SessionId }
import ./state { State }
import ./wills

const gateway_id = 1

pub type Event = received(Datagram) | unanswered(SessionId) | overdue(SessionId)

// Whether this datagram, or the reply to it, shows that its sender knows the number.
spec fn teaches(
  datagram: Datagram,
  session: SessionId,
  number: TopicNumber,
  numbering: Numbering,
  effects: Effects,
) -> Bool {
  match datagram.packet {
    :register_ack(accepted, _, code) => accepted == number and code is :accepted
    :register(_, id, name) => numbering.stands_for(session, number, name)
      and effects.sends(datagram.peer, :register_ack(number, id, :accepted))
    :subscribe(id, :filter(name), qos) => numbering.stands_for(session, number, name)
      and effects.sends(datagram.peer, :subscribe_ack(number, id, qos, :accepted))
    :subscribe(_, :predefined(used), _) | :unsubscribe(_, :predefined(used)) => used == number
    :publish(publish) => publish.label == :predefined(number)
    else => false
  }
}

// The name that a packet gives for its sender, if it gives one.
spec fn client_id_in(packet: Packet) -> List<u8>? {
  match packet {
    :connect(request) => request.client_id
    :ping(client_id) if not client_id.is_empty() => client_id
    else => none
  }
}

spec fn payload_in(packet: Packet) -> List<u8>? {
  match packet {
    :publish(publish) => publish.payload
    :publish_unconnected(_, payload, _) => payload
    else => none
  }
}

// Every packet and timer comes through here, so these claims hold whatever happens. Each group of
// them begins with its rule in bold.
pub fn handle(edit state: State, edit effects: Effects, event: Event, now: Moment) {
  // **No unknown numbers.** A number only becomes known by a packet from its session's own device.
  claim if (old state).numbering.is_valid() {
    state.numbering.is_valid() and every session: SessionId, number: TopicNumber {
      if state.numbering.knows(session, number)
          and not (old state).numbering.knows(session, number) {
        event is :received(datagram)
          and sender_of(old state, datagram) == session
          and teaches(datagram, session, number, state.numbering, effects)
      }
    }
  }

  // Refusing a message for its number makes that unknown, and so does connecting again.
  claim if (old state).is_valid() and event is :received(datagram) {
    match datagram.packet {
      :publish_ack(number, _, :invalid_topic) => if sender_of(old state, datagram)
          is some(session) {
        not state.numbering.knows(session, number)
      }
      :connect(_) => every session: SessionId {
        if state.sessions.peer_of(session) == datagram.peer {
          state.numbering.knows_only_predefined(session)
        }
      }
      else => true
    }
  }

  // What a packet says takes effect before any message goes out. So none goes to a device that's
  // leaving or going to sleep, or under the number that it's refusing.
  claim before Effects.send_message(_, _, _, _, _, _, label, _, _) {
    if (old state).is_valid() and event is :received(datagram) {
      match datagram.packet {
        :disconnect(_) => false
        :publish_ack(number, _, :invalid_topic) =>
          label != :number(number) and label != :predefined(number)
        else => true
      }
    }
  }

  // **Busy isn't a refusal.** A topic only counts as refused when a device has said that it is.
  claim before Numbering.mark_refused(_, _, number) {
    event is :received(datagram)
      and datagram.packet is :register_ack(refused, _, :invalid_topic | :not_supported)
      and refused == number
  }

  // **Its own address.** A session only moves to where a packet from its device came from.
  claim if (old state).sessions.is_valid() {
    state.sessions.is_valid() and every session: SessionId {
      if state.sessions.peer_of(session) is some(peer)
          and (old state).sessions.peer_of(session) != peer {
        event is :received(datagram)
          and datagram.peer == peer
          and (datagram.packet is :connect(_) or sender_of(old state, datagram) == session)
      }
    }
  }

  // Once a device has given its name at an address, no other device's session is there.
  claim if (old state).sessions.is_valid()
      and event is :received(datagram)
      and client_id_in(datagram.packet) is some(name) {
    every session: SessionId {
      if state.sessions.peer_of(session) == datagram.peer { state.sessions.is_named(session, name) }
    }
  }

  // **Never lost early.** Whatever a packet says, the device at its address has been heard from.
  claim if (old state).sessions.is_valid() and event is :received(datagram) {
    every session: SessionId {
      if state.sessions.peer_of(session) == datagram.peer { effects.touched.has(session) }
    }
  }

  // Each packet in a session has its timer started again, and a sleep is as long as was asked.
  claim if event is :received(datagram)
      and datagram.packet is not :connect(_)
      and sender_of(old state, datagram) is some(session) {
    effects.touched.has(session)
      and if datagram.packet is :disconnect(some(sleep)) and sleep > 0 {
        state.sessions.sleep_of(session) == sleep
      }
  }

  // No sleep begins, ends or changes without its timer being set again.
  claim every session: SessionId {
    effects.touched.has(session)
      or state.sessions.sleep_of(session) == (old state).sessions.sleep_of(session)
  }

  // However many CONNECTs arrive, each device that was asleep is still allowed its whole sleep.
  claim if (old state).sessions.is_valid()
      and event is :received(datagram)
      and datagram.packet is :connect(_) {
    state.sessions.keeps_possible_sleeps_by_device(old state.sessions)
  }

  // **A waking collects.** A device that may have been asleep is then collecting, or else is asleep
  // with nothing left for it. Only one that's joining has to finish that first.
  claim if event is :received(datagram) and datagram.packet is :ping(name) {
    every session: SessionId {
      if (old state).sessions.is_named(session, name) and (old state).sessions.may_wake(session) {
        effects.touched.has(session) and state.is_collecting_or_done(session)
      }
    }
  }

  // It resumes a sleep that a CONNECT interrupted, and never shortens it. Every other sleep is as
  // long as before, including that of a device that was simply asleep.
  claim if event is :received(datagram) and datagram.packet is :ping(name) and not name.is_empty() {
    every session: SessionId {
      if (old state).sessions.is_named(session, name)
          and (old state).sessions.find(session) is some(was)
          and was.phase is :active
          and was.interrupted_sleep is some(sleep) {
        state.sessions.sleep_of(session) == max(sleep, was.keep_alive)
      } else {
        state.sessions.client_id_of(session) == (old state).sessions.client_id_of(session)
          and state.sessions.possible_sleep_of(session)
            == (old state).sessions.possible_sleep_of(session)
          and state.sessions.sleep_of(session) == (old state).sessions.sleep_of(session)
      }
    }
  }

  // **Announced once.** A will only goes out when its timer is overdue.
  claim before delivery.publish(_, _, message) {
    match event {
      :received(datagram) => payload_in(datagram.packet) == message.payload
      :unanswered(_) => false
      :overdue(session) => (old state).wills.row(session) == message
    }
  }

  // Each overdue timer is acted on, which leaves its device absent.
  claim if event is :overdue(session) { connections.announce_lost(id: session) called }

  // An absent device stays so until a CONNECT, so it can't be announced again.
  claim every session: SessionId {
    if state.sessions.is_present(session) and not (old state).sessions.is_present(session) {
      event is :received(datagram) and datagram.packet is :connect(_)
    }
  }

  // **Shown as lost.** A connected device is marked as lost when its timer is overdue.
  claim if event is :overdue(session)
      and (old state).sessions.find(session) is some(was)
      and was.phase is not :offline {
    state.sessions.is_lost(session) or state.former.reason_of(was.client_id) == :lost
  }

  // No device is at any other time.
  claim every session: SessionId {
    if state.sessions.is_lost(session) and not (old state).sessions.is_lost(session) {
      event == :overdue(session)
    }
  }

  // It stays so until that device connects.
  claim every session: SessionId {
    if (old state).sessions.is_lost(session)
        and not (old state).sessions.is_present(session)
        and not state.sessions.is_lost(session) {
      event is :received(datagram)
        and datagram.packet is :connect(request)
        and (old state).sessions.is_named(session, request.client_id)
    }
  }

  // The same goes for one whose session has ended, unless there's no more room to remember it.
  claim every name: Text {
    spec reason = state.former.reason_of(name)
    reason == (old state).former.reason_of(name) or match event {
      :received(datagram) =>
        reason is none and datagram.packet is :connect(request) and request.client_id == name.bytes
      :unanswered(_) => false
      :overdue(session) => (old state).sessions.is_named(session, name)
        or (reason is none and (old state).former.is_full())
    }
  }

  // One change handles many events, and none takes back what an earlier one has to send.
  claim effects.extends(old effects)

  match event {
    :received(datagram) => receive(edit state, edit effects, datagram, now)

    // Its device may have been retired since the timer ran out.
    :unanswered(session) => if state.sessions.find(session) is not none {
      delivery.resume(edit state, edit effects, session)
    }
    :overdue(session) => connections.announce_lost(edit state, edit effects, session, now)
  }
}

fn receive(edit state: State, edit effects: Effects, datagram: Datagram, now: Moment) {
  Datagram { peer, packet } = datagram
  if packet is :connect(request) {
    return connections.connect(edit state, edit effects, peer, request)
  }

  session = sender_of(state, datagram) else {
    state.sessions.vacate(peer)
    if is_request(packet) { effects.send(peer, :disconnect(none)) }  // It has to connect first.
    return serve_anyone(edit state, edit effects, datagram)
  }

  _ = effects.touched.add(session)
  is_newly_reachable = state.sessions.locate(session, peer)

  // The packet that follows a CONNECT shows whether the device is still in an earlier sleep.
  if waker_in(packet) is not none {
    state.sessions.put_back_to_sleep(session)
  } else {
    state.sessions.forget_interrupted_sleep(session)
  }

  phase = state.sessions.get(session).phase
  if phase.is_joining() and is_request(packet) {
    return effects.send(peer, :disconnect(none))  // It has to finish connecting first.
  }

  under_way = state.outboxes.flight(session)
  serve(edit state, edit effects, session, datagram, now)
  if is_newly_reachable and phase is :active {
    delivery.catch_up(edit state, edit effects, session, packet, under_way)
  }
}

// Returns the connected device that sent this. One that wakes says who it is, since its address may
// have changed while it slept.
fn sender_of(state: State, datagram: Datagram) -> SessionId? {
  claim if result is some(session) { state.sessions.is_present(session) }
  claim if datagram.packet is :ping(name) {
    every session: SessionId {
      if state.sessions.is_named(session, name) and state.sessions.sleep_of(session) is not none {
        result == session
      }
    }
  }

  claim if result is some(session) and datagram.packet is :ping(name) and not name.is_empty() {
    state.sessions.is_named(session, name)
  }

  claim if state.sessions.is_valid() and client_id_in(datagram.packet) is none {
    every session: SessionId {
      if state.sessions.peer_of(session) == datagram.peer { result == session }
    }
  }

  if waker_in(datagram.packet) is some(client_id) {
    session = try state.sessions.named(try client_id.utf8())
    return if state.sessions.get(session).phase is :offline { none } else { session }
  }

  state.sessions.at(datagram.peer)
}

// A waking is a ping that gives a client id. Returns that id, or none for any other packet.
fn waker_in(packet: Packet) -> [u8]? {
  if packet is :ping(client_id) and not client_id.is_empty() { client_id[..] } else { none }
}

// A stranger's other packets get no reply, so that two brokers can't be set to answer each other
// forever.
fn is_request(packet: Packet) -> Bool {
  packet is :register(_, _, _)
    | :publish(_)
    | :publish_release(_)
    | :subscribe(_, _, _)
    | :unsubscribe(_, _)
    | :ping(_)
    | :will_topic_update(_)
    | :will_message_update(_)
}

// Acts on a packet from a connected device.
fn serve(
  edit state: State,
  edit effects: Effects,
  session: SessionId,
  datagram: Datagram,
  now: Moment,
) {
  claim if (old state).numbering.is_valid()
      and datagram.packet is :publish_ack(number, _, :invalid_topic) {
    not state.numbering.knows(session, number)
  }

  claim state.sessions.keeps_sleeps_and_absences_except(old state.sessions, session)
  claim state.sessions.only_clears_loss_of(old state.sessions, session)
  claim if datagram.packet is :ping(_) {
    state.sessions.keeps_sleeps_and_absences(old state.sessions)
      and state.sessions.keeps_possible_sleeps_by_session(old state.sessions)
  }

  claim if datagram.packet is :ping(_)
      and (old state).sessions.peer_of(session) is not none
      and (old state).sessions.sleep_of(session) is not none {
    state.is_collecting_or_done(session)
  }

  claim if datagram.packet is :disconnect(some(sleep)) and sleep > 0 {
    state.sessions.sleep_of(session) == sleep
  }

  claim if datagram.packet is :disconnect(_) { state.sessions.phase_of(session) != :active }
  claim state.sessions.moves_nobody(old state.sessions)
  claim if (old state).numbering.is_valid() {
    state.numbering.is_valid() and every other: SessionId, number: TopicNumber {
      if state.numbering.knows(other, number) and not (old state).numbering.knows(other, number) {
        other == session and teaches(datagram, session, number, state.numbering, effects)
      }
    }
  }

  claim effects.extends(old effects)

  Datagram { peer, packet } = datagram
  match packet {
    :register(_, id, name) => effects.send(peer, requests.register(edit state, session, id, name))
    :publish(publish) => requests.publish(edit state, edit effects, session, peer, publish)
    :publish_release(id) => effects.send(peer, requests.release(edit state, session, id))
    :subscribe(id, target, qos) =>
      requests.subscribe(edit state, edit effects, session, peer, id, target, qos)
    :unsubscribe(id, target) =>
      effects.send(peer, requests.unsubscribe(edit state, session, id, target))
    :register_ack(number, id, code) =>
      delivery.on_register_ack(edit state, edit effects, session, number, id, code)
    :publish_ack(number, id, code) =>
      delivery.on_publish_ack(edit state, edit effects, session, number, id, code)
    :publish_received(id) => delivery.on_publish_received(edit state, edit effects, session, id)
    :publish_complete(id) => delivery.on_publish_complete(edit state, edit effects, session, id)
    :will_topic(topic) => wills.on_topic(edit state, edit effects, session, peer, topic, now)
    :will_message(bytes) => wills.on_message(edit state, edit effects, session, peer, bytes, now)
    :will_topic_update(topic) =>
      effects.send(peer, :will_topic_response(wills.update_topic(edit state, session, topic)))
    :will_message_update(bytes) =>
      effects.send(peer, :will_message_response(wills.update_message(edit state, session, bytes)))
    :ping(_) => connections.ping(edit state, edit effects, session, peer)
    :disconnect(sleep) => {
      connections.disconnect(edit state, session, sleep, now)
      effects.send(peer, :disconnect(none))
    }
    else => serve_anyone(edit state, edit effects, datagram)
  }
}

// Acts on a packet that needs no session.
fn serve_anyone(edit state: State, edit effects: Effects, datagram: Datagram) {
  match datagram.packet {
    :search_gateway(_) => effects.send(datagram.peer, :gateway_info(gateway_id))
    :publish_unconnected(label, payload, retain) =>
      requests.publish_unconnected(edit state, edit effects, label, payload, retain)
    else => {}
  }
}
