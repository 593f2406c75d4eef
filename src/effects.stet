// What the server has to do once a change has been saved.
import net
import ./messages { Message }
import ./numbering { Numbering }
import ./packets { Label, MessageId, Packet, Publish }
import ./sessions { SessionId, Sessions }

pub data Datagram { peer: net.Peer, packet: Packet }

pub type Effects {
  pub readonly outgoing: List<Datagram> = [],
  pub touched: Set<SessionId> = Set(),   // whose devices were heard from, or which have ended
  pub to_retry: Set<SessionId> = Set(),  // whose packet is to be repeated later, unless answered
  pub queued: Int = 0,                   // messages that were put in outboxes
  pub dropped: Int = 0,                  // messages that there was no room for
}
  // The replies are written outside any change, where a panic would stop the broker.
  claim every datagram in @outgoing { packets.fits(datagram.packet) }

pub fn Effects.new() -> Effects { Effects {} }

// Nothing has been taken back.
pub spec fn Effects.extends(self, before: Effects) -> Bool {
  (every datagram: Datagram {
    if before.outgoing.has(datagram) { @outgoing.has(datagram) }
  }) and @touched.has_all(before.touched)
}

pub spec fn Effects.sends(self, peer: net.Peer, packet: Packet) -> Bool {
  @outgoing.has(Datagram { peer, packet })
}

pub fn Effects.send(edit self, peer: net.Peer, take packet: Packet) {
  proved require packet is not :publish(_) | :publish_unconnected(_, _, _)
  proved require packets.fits(packet)
  claim @extends(old self) and @sends(peer, packet)

  @outgoing.push(Datagram { peer, packet })
}

// This is the only way to send a message. The sessions and the numbering are here for the proof.
pub fn Effects.send_message(
  edit self,
  sessions: Sessions,
  numbering: Numbering,
  session: SessionId,
  peer: net.Peer,
  message: Message,
  label: Label,
  id: MessageId,
  is_duplicate: Bool,
) {
  // **No unknown numbers.** A message only goes out under a label that the device has for its
  // topic.
  proved require numbering.is_known(session, label, message.topic)

  // It goes to that session's own address, and not while the device sleeps.
  proved require sessions.is_listening(session, peer)
  claim @extends(old self)
  claim @outgoing.last() is some(sent)
    and sent.peer == peer
    and sent.packet is :publish(publish)
    and publish.label == label
    and publish.payload == message.payload
    and publish.qos == message.qos

  Message { payload, qos, retain, .. } = message
  packet = Packet.publish(Publish { label, payload, qos, id, retain, is_duplicate })
  @outgoing.push(Datagram { peer, packet })
}
