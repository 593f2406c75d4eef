// What the server has to do once a change has been saved.
import net
import ./packets { Packet }

pub data Datagram { peer: net.Peer, packet: Packet }

pub type Effects { pub readonly outgoing: List<Datagram> = [] }

pub fn Effects.new() -> Effects { Effects {} }

pub fn Effects.send(edit self, peer: net.Peer, take packet: Packet) {
  @outgoing.push(Datagram { peer, packet })
}
