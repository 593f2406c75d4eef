// Decides what each event does to the State. Nothing here waits or reads the clock.
import ./connections
import ./effects { Datagram, Effects }
import ./packets { Packet }
import ./requests
import ./sessions { SessionId }
import ./state { State }

const gateway_id = 1

pub type Event = received(Datagram)

pub fn handle(edit state: State, edit effects: Effects, event: Event) {
  match event {
    :received(datagram) => receive(edit state, edit effects, datagram)
  }
}

fn receive(edit state: State, edit effects: Effects, datagram: Datagram) {
  Datagram { peer, packet } = datagram
  match packet {
    :search_gateway(_) => return effects.send(peer, :gateway_info(gateway_id))
    :connect(request) => return effects.send(peer, connections.connect(edit state, peer, request))
    else => {}
  }

  session = sender_of(state, datagram) else {
    if is_request(packet) { effects.send(peer, :disconnect(none)) }  // It has to connect first.
    return
  }

  state.sessions.locate(session, peer)
  if answer(edit state, session, packet) is some(reply) { effects.send(peer, reply) }
}

// Returns the connected device that sent this.
fn sender_of(state: State, datagram: Datagram) -> SessionId? { state.sessions.at(datagram.peer) }

// A stranger's other packets get no reply, so that two brokers can't be set to answer each other
// forever.
fn is_request(packet: Packet) -> Bool {
  packet is :register(_, _, _)
    | :publish(_)
    | :publish_release(_)
    | :subscribe(_, _, _)
    | :unsubscribe(_, _)
    | :ping(_)
    | :will_topic_update(_)
    | :will_message_update(_)
}

// Acts on a packet from a connected device, and returns the reply.
fn answer(edit state: State, session: SessionId, packet: Packet) -> Packet? {
  match packet {
    :register(_, id, name) => requests.register(edit state, session, id, name)
    :subscribe(id, target, qos) => requests.subscribe(edit state, session, id, target, qos)
    :unsubscribe(id, target) => requests.unsubscribe(edit state, session, id, target)
    :ping(_) => :ping_response
    :disconnect(_) => {
      connections.go_offline(edit state, session)
      :disconnect(none)
    }
    else => none
  }
}
