// Decides what each event does to the State. Nothing here waits or reads the clock.
import ./connections
import ./effects { Datagram, Effects }
import ./state { State }

pub type Event = received(Datagram)

pub fn handle(edit state: State, edit effects: Effects, event: Event) {
  match event {
    :received(datagram) => receive(edit state, edit effects, datagram)
  }
}

fn receive(edit state: State, edit effects: Effects, datagram: Datagram) {
  Datagram { peer, packet } = datagram
  match packet {
    :connect(request) => effects.send(peer, connections.connect(edit state, peer, request))
    else => {}
  }
}
