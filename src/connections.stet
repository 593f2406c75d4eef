// How a device comes and goes.
import net
import ./delivery
import ./effects { Effects }
import ./packets { Connect, ReturnCode, Seconds }
import ./sessions { ClientId, Departure, SessionId }
import ./state { State }

pub fn connect(edit state: State, edit effects: Effects, peer: net.Peer, request: Connect) {
  claim every id: SessionId {
    effects.touched.has(id) or state.sessions.sleep_of(id) == (old state).sessions.sleep_of(id)
  }

  claim if (old state).sessions.is_valid() {
    state.sessions.keeps_possible_sleeps_by_device(old state.sessions)
  }

  // Only the device that connects is at this address now. It may have forgotten its numbers, so it
  // starts with none but the predefined ones.
  claim if (old state).sessions.is_valid() {
    state.sessions.is_valid() and every id: SessionId {
      if state.sessions.peer_of(id) is some(now_at) {
        if now_at == peer {
          state.sessions.is_named(id, request.client_id) and effects.touched.has(id)
        } else {
          (old state).sessions.peer_of(id) == now_at
        }
      }
    }
  }

  claim if (old state).is_valid() {
    every id: SessionId {
      if state.sessions.peer_of(id) == peer { state.numbering.knows_only_predefined(id) }
    }
  }

  // It's no longer lost, and any other device that was still is.
  claim if (old state).sessions.is_valid() {
    every id: SessionId {
      if state.sessions.peer_of(id) == peer { not state.sessions.is_lost(id) }
    }
  }

  claim state.sessions.only_clears_loss_of_named(old state.sessions, request.client_id)
  claim state.former.forgets_only(old state.former, request.client_id)
  claim state.numbering.learns_nothing(old state.numbering)
  claim effects.extends(old effects)

  id = session_for(edit state, edit effects, request) catch code {
    state.sessions.vacate(peer)
    return effects.send(peer, :connect_ack(code))
  }

  _ = effects.touched.add(id)
  state.numbering.begin_connection(id)
  state.outboxes.begin_connection(id)
  _ = state.sessions.locate(id, peer)
  state.sessions.begin_connection(id, request.keep_alive, is_persistent: not request.is_clean)

  if not request.has_will { return accept(edit state, edit effects, id, peer) }
  state.sessions.set_phase(id, :awaiting_will_topic)
  effects.send(peer, :will_topic_request)
}

pub fn accept(edit state: State, edit effects: Effects, id: SessionId, peer: net.Peer) {
  claim state.sessions.keeps_sleeps_and_absences_except(old state.sessions, id)
  claim state.sessions.keeps_losses(old state.sessions)
  claim if (old state).sessions.has_noted_sleep(id) {
    state.sessions.keeps_possible_sleeps_by_session(old state.sessions)
  }

  claim state.sessions.moves_nobody(old state.sessions)
  claim state.numbering.learns_nothing(old state.numbering)
  claim effects.extends(old effects)

  state.sessions.set_phase(id, :active)
  effects.send(peer, :connect_ack(:accepted))
  delivery.resume(edit state, edit effects, id)
}

// Resumes the device's session, or starts one.
fn session_for(edit state: State, edit effects: Effects, request: Connect) -> SessionId
    fails ReturnCode {
  claim every id: SessionId {
    effects.touched.has(id) or state.sessions.sleep_of(id) == (old state).sessions.sleep_of(id)
  }

  claim state.sessions.moves_nobody(old state.sessions)
  claim if (old state).sessions.is_valid() {
    state.sessions.keeps_possible_sleeps_by_device(old state.sessions)
  }

  claim if succeeds and (old state).sessions.is_valid() {
    state.sessions.is_named(result, request.client_id)
  }

  claim state.sessions.only_clears_loss_of_named(old state.sessions, request.client_id)
  claim if succeeds and state.sessions.is_lost(result) {
    (old state).sessions.is_named(result, request.client_id)
  }

  claim state.former.forgets_only(old state.former, request.client_id)
  claim state.numbering.learns_nothing(old state.numbering)

  name = request.client_id.utf8() else fail :not_supported
  client_id = ClientId.of(name) else fail :not_supported
  previous = state.sessions.named(client_id) else {
    return start_session(edit state, client_id) else fail :congestion
  }

  if not request.is_clean { return previous }

  id = state.sessions.replace(previous)
  state.numbering.continue_from(id, state.numbering.last_number(previous))
  if request.has_will and state.wills.get(previous) is some(will) { state.wills.put(id, will) }
  state.end_session(previous)
  _ = effects.touched.add(previous)
  id
}

// Returns none if there's no room for another session.
fn start_session(edit state: State, client_id: ClientId) -> SessionId? {
  // The device is no longer lost or retired, unless it's refused.
  claim if result is none {
    identical(state.former, old state.former)
  } else {
    state.former.reason_of(client_id) is none
  }

  id = try state.sessions.start(client_id)
  if state.former.find(client_id) is some(device) {
    state.numbering.continue_from(id, device.last_number)
    state.former.forget(client_id)
  }

  id
}

// A ping from a sleeping device asks for its messages.
pub fn ping(edit state: State, edit effects: Effects, id: SessionId, peer: net.Peer) {
  claim state.only_delivers(old state) and effects.extends(old effects)
  claim if (old state).sessions.peer_of(id) is not none
      and (old state).sessions.sleep_of(id) is not none {
    state.is_collecting_or_done(id)
  }

  if state.sessions.get(id).phase.sleep() is some(sleep) and not state.outboxes.is_empty(id) {
    state.sessions.set_phase(id, :collecting(sleep, state.outboxes.pushed))
    return delivery.resume(edit state, edit effects, id)
  }

  effects.send(peer, :ping_response)
}

pub fn disconnect(edit state: State, id: SessionId, sleep: Seconds?, now: Moment) {
  if sleep is some(seconds) and seconds > 0 {
    state.sessions.set_phase(id, :asleep(seconds))
  } else {
    leave(edit state, id, now)
  }
}

// Does nothing if the session has ended, or its device has said goodbye.
pub fn announce_lost(edit state: State, edit effects: Effects, id: SessionId, now: Moment) {
  // **Once.** A connected device's will is published, and nothing else is. It's then absent.
  claim before delivery.publish(_, _, message) {
    (old state).sessions.is_present(id) and (old state).wills.row(id) == message
  }

  claim delivery.publish.calls.size <= 1
  claim if (old state).sessions.phase_of(id) is some(phase) and phase is not :offline {
    not state.sessions.is_present(id)
      and if (old state).wills.row(id) is not none { delivery.publish called }
  }

  // It's marked as lost, and no other device is.
  claim if (old state).sessions.find(id) is some(was) and was.phase is not :offline {
    state.former.adds_only(old state.former, was.client_id)
      and (state.sessions.is_lost(id) or state.former.reason_of(was.client_id) == :lost)
  } else {
    identical(state.former, old state.former) and state.sessions.keeps_losses(old state.sessions)
  }

  claim every other: SessionId {
    other == id or state.sessions.is_lost(other) == (old state).sessions.is_lost(other)
  }

  claim if state.sessions.is_present(id) { (old state).sessions.is_present(id) }
  claim state.sessions.keeps_sleeps_and_absences_except(old state.sessions, id)
    and effects.touched.has(id)
  claim state.sessions.moves_nobody(old state.sessions)
  claim state.numbering.learns_nothing(old state.numbering)
  claim effects.extends(old effects)

  _ = effects.touched.add(id)
  session = state.sessions.find(id) else return
  if session.phase is :offline { return }

  will = state.wills.get(id)
  departure = Departure { reason: :lost, at: now }
  if session.is_persistent {
    state.sessions.end_connection(id, departure)
  } else {
    state.end_and_remember(id, departure)
  }

  if will is some(message) { delivery.publish(edit state, edit effects, message) }
}

pub fn leave(edit state: State, id: SessionId, now: Moment) {
  if not state.sessions.get(id).is_persistent { return state.end_session(id) }
  state.sessions.end_connection(id, Departure { reason: :left, at: now })
}

// Returns false if the device isn't known. Its timer is left to run out, which then does nothing.
pub fn retire(edit state: State, client_id: Str, now: Moment) -> Bool {
  // **Nobody else pays.** Its own session is freed. No other gains or loses anything, so no will
  // has been published.
  claim every id: SessionId {
    if (old state).sessions.is_named(id, client_id) {
      result and state.has_freed(id)
    } else {
      state.keeps_session(old state, id)
    }
  }

  claim identical(state.retained, old state.retained)
  claim if result { state.former.reason_of(client_id) == :retired }
  claim if (old state).former.reason_of(client_id) is not none { result }
  claim state.former.adds_only(old state.former, client_id)
  claim if (old state).is_valid() { state.is_valid() }

  departure = Departure { reason: :retired, at: now }
  if state.sessions.named(client_id) is some(id) {
    state.end_and_remember(id, departure)
    return true
  }

  device = state.former.find(client_id) else return false
  if device.departure.reason is not :retired {
    state.former.remember(client_id, departure, device.last_number)
  }

  true
}
