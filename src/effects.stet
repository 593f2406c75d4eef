// What the server has to do once a change has been saved.
import net
import ./packets { Packet }
import ./sessions { SessionId }

pub data Datagram { peer: net.Peer, packet: Packet }

pub type Effects {
  pub readonly outgoing: List<Datagram> = [],
  pub touched: Set<SessionId> = Set(),  // whose devices were heard from, or which have ended
  pub asked: Set<SessionId> = Set(),    // whose devices were sent one that needs an answer
  pub queued: Int = 0,                  // messages that were put in outboxes
  pub dropped: Int = 0,                 // messages that there was no room for
}

pub fn Effects.new() -> Effects { Effects {} }

pub fn Effects.send(edit self, peer: net.Peer, take packet: Packet) {
  @outgoing.push(Datagram { peer, packet })
}
