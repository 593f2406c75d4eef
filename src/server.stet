// The loop around the broker's rules. Each turn reads the datagrams that have arrived, saves what
// they change, and only then replies, so a device is never told something that a crash could undo.
import net
import tasks
import server/rules
import ./broker { Event }
import ./effects { Datagram, Effects }
import ./packets
import ./state { database }

const max_datagram_size = 65_536
const max_batch_size = 1_024

// Returns when it's canceled, or when the socket fails.
pub fn serve(socket: net.Socket) {
  var buffer = List<u8>()
  while receive_batch(socket, edit buffer) is some(events) {
    effects = save(events) catch e {
      Log.line("can't save a change: {e}")
      continue
    }

    for datagram in effects.outgoing {
      // A datagram that can't be sent is as good as lost, which the protocol allows for.
      _ = Udp.reply(socket, datagram.peer, packets.encode(datagram.packet))
    }
  }
}

// Waits for a datagram, and returns it along with the others that are waiting, so that one write
// to the disk covers them all. Returns none if there will be no more.
fn receive_batch(socket: net.Socket, edit buffer: List<u8>) -> List<Event>? {
  var events = List<Event>()
  buffer.clear()
  var sender = match Udp.receive(socket, edit buffer, max_datagram_size) {
    :ok(_, peer) => peer
    :refused | :timed_out => return events
    :closed | :canceled | :malformed => return none
  }

  for count in 1..=max_batch_size {
    if packets.decode(buffer) is some(packet) {
      events.push(:received(Datagram { peer: sender, packet }))
    }

    if count == max_batch_size { break }
    buffer.clear()
    :ok(_, peer) = Udp.receive_now(socket, edit buffer, max_datagram_size) else break
    sender = peer
  }

  events
}

fn save(events: [Event]) -> Effects {
  database.change(rules.no_caller(), (state, _) => {
    var effects = Effects()
    for event in events { broker.handle(edit state, edit effects, event) }

    effects
  })
}
