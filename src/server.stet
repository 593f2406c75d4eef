// The loop around the broker's rules. Each turn reads the datagrams that have arrived, saves what
// they change, and only then replies, so a device is never told something that a crash could undo.
import net
import tasks
import server/rules
import ./broker { Event }
import ./effects { Datagram, Effects }
import ./packets
import ./retries { Retries }
import ./sessions { SessionId }
import ./silences { Silences }
import ./state { database }

const max_datagram_size = 65_536
const max_batch_size = 1_024

// How often the timers are looked at.
const tick = 250ms

type Server {
  socket: net.Socket,
  buffer: List<u8> = [],
  retries: Retries = Retries(),
  silences: Silences = Silences(),
  next_tick: MonotonicTime,
  heard_until: MonotonicTime,  // Every datagram that arrived before this has been read.
}

// Returns when it's canceled, or when the socket fails.
pub fn serve(take socket: net.Socket) {
  now = Clock.monotonic()
  var server = Server { socket, next_tick: now, heard_until: now }
  server.restart_silences(database.state().sessions.ids())
  while server.receive_batch() is some(events) {
    server.run(events)
    if Clock.monotonic() >= server.next_tick { server.check_timers() }
  }
}

// Returns the datagrams that arrive before the next tick, as soon as there are any. One write to
// the disk then covers them all. Returns none if there will be no more.
fn Server.receive_batch(edit self) -> List<Event>? {
  var events = List<Event>()
  began = Clock.monotonic()
  first = tasks.limit_waits(
    @next_tick - began,
    () => Udp.receive(@socket, edit @buffer, max_datagram_size),
  )
  match first {
    :ok(_, peer) => @parse_into(edit events, peer)
    :canceled if tasks.is_canceled() => return none
    :canceled | :timed_out | :refused => {}  // A wait with no time left counts as canceled.
    :closed | :malformed => return none
  }

  for _ in 1..max_batch_size {
    :ok(_, peer) = Udp.receive_now(@socket, edit @buffer, max_datagram_size) else {
      @heard_until = began
      break
    }

    @parse_into(edit events, peer)
  }

  events
}

// Empties the buffer. A datagram that isn't a packet gets no reply.
fn Server.parse_into(edit self, edit events: List<Event>, peer: net.Peer) {
  if packets.decode(@buffer) is some(packet) { events.push(:received(Datagram { peer, packet })) }
  @buffer.clear()
}

fn Server.check_timers(edit self) {
  now = Clock.monotonic()
  @next_tick = now + tick
  unanswered = @retries.take_due(now, session => database.state().outboxes.is_busy(session))
  @run(unanswered.map(session => Event.unanswered(session)))
  @run(@silences.overdue(@heard_until).map(session => Event.overdue(session)))
}

fn Server.restart_silences(edit self, sessions: [SessionId]) {
  now = Clock.monotonic()
  state = database.state()
  for id in sessions {
    @silences.restart(id, state.sessions.find(id)?.declared_silence(), now)
  }
}

fn Server.run(edit self, events: [Event]) {
  if events.is_empty() { return }
  effects = save(events) catch e { return Log.line("can't save a change: {e}") }

  for datagram in effects.outgoing {
    // A datagram that can't be sent is as good as lost, which the protocol allows for.
    _ = Udp.reply(@socket, datagram.peer, packets.encode(datagram.packet))
  }

  // A device times its silence from the reply, so the broker mustn't start any sooner.
  @restart_silences(effects.touched.keys())
  now = Clock.monotonic()
  for session in effects.touched { @retries.heard(session) }
  for session in effects.asked { @retries.asked(session, now) }
}

fn save(events: [Event]) -> Effects {
  database.change(rules.no_caller(), (state, _) => {
    var effects = Effects()
    for event in events { broker.handle(edit state, edit effects, event) }

    effects
  })
}
