// How a device comes and goes.
import net
import ./packets { Connect, Packet }
import ./sessions { ClientId, SessionId }
import ./state { State }

// Returns the reply.
pub fn connect(edit state: State, peer: net.Peer, request: Connect) -> Packet {
  name = request.client_id.utf8() else return :connect_ack(:not_supported)
  client_id = ClientId.of(name) else return :connect_ack(:not_supported)
  id = session_for(edit state, client_id, request) else return :connect_ack(:congestion)

  state.numbering.begin_connection(id)
  state.sessions.locate(id, peer)
  state.sessions.update(id, session => {
    session.keep_alive = request.keep_alive
    session.is_persistent = not request.is_clean
  })

  :connect_ack(:accepted)
}

// Resumes the device's session or starts one. Returns none if the broker is full.
fn session_for(edit state: State, client_id: ClientId, request: Connect) -> SessionId? {
  previous = state.sessions.named(client_id) else return state.sessions.start(client_id)
  if not request.is_clean { return previous }

  id = state.sessions.replace(previous)
  state.numbering.continue_from(id, previous)
  state.end_session(previous)
  id
}

pub fn go_offline(edit state: State, id: SessionId) {
  if not state.sessions.get(id).is_persistent { return state.end_session(id) }
  state.sessions.forget_address(id)
}
