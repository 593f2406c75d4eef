// How a device comes and goes.
import net
import ./delivery
import ./effects { Effects }
import ./packets { Connect, ReturnCode }
import ./sessions { ClientId, SessionId }
import ./state { State }

pub fn connect(edit state: State, edit effects: Effects, peer: net.Peer, request: Connect) {
  id = session_for(edit state, request) catch code { return effects.send(peer, :connect_ack(code)) }

  _ = effects.heard.add(id)
  state.numbering.begin_connection(id)
  state.outboxes.begin_connection(id)
  _ = state.sessions.locate(id, peer)
  state.sessions.update(id, session => {
    session.phase = :active
    session.keep_alive = request.keep_alive
    session.is_persistent = not request.is_clean
  })

  effects.send(peer, :connect_ack(:accepted))
  delivery.resume(edit state, edit effects, id)
}

// Resumes the device's session, or starts one.
fn session_for(edit state: State, request: Connect) -> SessionId fails ReturnCode {
  name = request.client_id.utf8() else fail :not_supported
  client_id = ClientId.of(name) else fail :not_supported
  previous = state.sessions.named(client_id) else {
    return state.sessions.start(client_id) else fail :congestion
  }

  if not request.is_clean { return previous }

  id = state.sessions.replace(previous)
  state.numbering.continue_from(id, previous)
  state.end_session(previous)
  id
}

pub fn go_offline(edit state: State, id: SessionId) {
  if not state.sessions.get(id).is_persistent { return state.end_session(id) }
  state.sessions.forget_address(id)
  state.sessions.update(id, session => { session.phase = :offline })
}
