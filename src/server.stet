// The loop around the broker's rules. Each turn reads the datagrams that have arrived, saves what
// they change, and only then replies, so a device is never told something that a crash could undo.
import error
import net
import tasks
import server/rules
import ./backlog { Backlog }
import ./broker { Event }
import ./effects { Datagram, Effects }
import ./packets
import ./retries { Retries }
import ./sessions { SessionId, Sessions }
import ./silences { Cause, Silences }
import ./state { State, database }

const max_datagram_size = 65_536
const max_batch_size = 1_024

// How often the timers are looked at.
const tick = 250ms

// If the broker falls this far behind, every silence starts again.
const max_stall = 5s

// A change takes no more events once it has queued this many messages, to bound its size.
const max_queued_per_change = 10_000

const report_interval = 1m

type Server {
  socket: net.Socket,
  buffer: List<u8> = [],
  backlog: Backlog = Backlog(),
  retries: Retries = Retries(),
  silences: Silences = Silences(),
  next_tick: MonotonicTime,
  heard_until: MonotonicTime,  // Every datagram that arrived before this has been read.

  // The timers can't be trusted, since a device's packet may have gone unheard.
  may_have_missed: Bool = true,
  unreported_drops: Int = 0,
  next_drop_report: MonotonicTime,
  next_overflow_report: MonotonicTime,
}

// Returns when it's canceled, or when the socket fails.
pub fn serve(take socket: net.Socket) {
  now = Clock.monotonic()
  var server = Server {
    socket,
    next_tick: now,
    heard_until: now,
    next_drop_report: now,
    next_overflow_report: now,
  }

  while server.receive_batch() is some(events) {
    server.run(events)

    // This comes second, since a device that was just heard from may have lost a later packet.
    if server.backlog.take_overflow() { server.note_overflow() }
    if Clock.monotonic() >= server.next_tick {
      server.check_timers()
      server.report_drops()
    }
  }
}

// Returns the datagrams that arrive before the next tick, as soon as there are any. One write to
// the disk then covers them all. Returns none if there will be no more.
fn Server.receive_batch(edit self) -> List<Event>? {
  claim if result is some(events) {
    every event in events { event is :received(_) }
  }

  var events = List<Event>()
  began = Clock.monotonic()
  first = tasks.limit_waits(
    @next_tick - began,
    () => Udp.receive(@socket, edit @buffer, max_datagram_size),
  )
  match first {
    :ok(_, peer) => @parse_into(edit events, peer)
    :canceled if tasks.is_canceled() => return none
    :canceled | :timed_out | :refused => {}  // A wait with no time left counts as canceled.
    :closed | :malformed => return none
  }

  for _ in 1..max_batch_size {
    :ok(_, peer) = Udp.receive_now(@socket, edit @buffer, max_datagram_size) else {
      if began - @heard_until > max_stall { @note_missed("the broker fell behind") }
      @heard_until = began
      @backlog.clear()
      break
    }

    @parse_into(edit events, peer)
  }

  events
}

// Empties the buffer. A datagram that isn't a packet gets no reply.
fn Server.parse_into(edit self, edit events: List<Event>, peer: net.Peer) {
  @backlog.add(@buffer.size)
  if packets.decode(@buffer) is some(packet) { events.push(:received(Datagram { peer, packet })) }
  @buffer.clear()
}

// ## Timers

fn Server.check_timers(edit self) {
  proved require not @backlog.may_have_overflowed

  // A device is only taken for lost if its timer is overdue, and no packet may have been missed.
  claim before Server.run(server, events) {
    every event in events {
      if event is :overdue(session) {
        not server.may_have_missed
          and last Silences.overdue(_, until) returned found
          and found.has(session)
          and until == server.heard_until
      }
    }
  }

  claim if old @may_have_missed {
    any Sessions.ids(_) returned all {
      any Server.restart_timers(_, ids, _) returned _ { ids == all }
    }
  }

  now = Clock.monotonic()
  @next_tick = now + tick
  unanswered = @retries.take_due(
    now,
    is_unanswered: session => database.state().outboxes.is_busy(session),
    is_active: session => database.state().sessions.find(session)?.phase == :active,
  )
  @run(unanswered.map(session => Event.unanswered(session)))

  if @may_have_missed {
    @restart_timers(database.state().sessions.ids(), :broker)
    @may_have_missed = false
  }

  @run(@silences.overdue(@heard_until).map(session => Event.overdue(session)))
}

// Starts these devices' silences again, and their counts of repeats.
fn Server.restart_timers(edit self, sessions: [SessionId], cause: Cause) {
  claim any Silences.restart_all(_, ids, _, _, _) returned _ { ids == sessions }

  now = Clock.monotonic()
  state = database.state()
  @silences.restart_all(sessions, state.sessions, now, cause)
  for id in sessions {
    @retries.heard(id, now, is_unanswered: state.outboxes.is_busy(id))
  }
}

// ## Drops, overflows and missed packets

fn Server.report_drops(edit self) {
  now = Clock.monotonic()
  if @unreported_drops > 0 and now >= @next_drop_report {
    Log.line("dropped {@unreported_drops} messages that there was no room for")
    @unreported_drops = 0
    @next_drop_report = now + report_interval
  }
}

fn Server.note_overflow(edit self) {
  now = Clock.monotonic()
  @silences.note_overflow(now)
  if now >= @next_overflow_report {
    Log.line("the socket may have overflowed, so every device's silence gets one extension")
    @next_overflow_report = now + report_interval
  }
}

// This logs at most one line each tick.
fn Server.note_missed(edit self, reason: LogLine) {
  if not @may_have_missed { Log.line("{reason}, so every device's silence starts again") }
  @may_have_missed = true
}

// ## Saving and replying

data Saved { event_count: Size, effects: Effects }
data NotSaved { reason: LogLine, had_no_effect: Bool }

fn Server.run(edit self, events: [Event]) {
  claim after save(_) returned saved { Server.carry_out(effects: saved.effects) called }
  claim if save failed _ or old @may_have_missed { @may_have_missed }

  var done = 0, batch_size = events.size
  while done < events.size {
    batch = events[done..].first_items(batch_size)
    saved = save(batch) catch e {
      @note_missed("a change failed ({e.reason})")

      // One event that can't be saved mustn't take the others with it, so try each by itself.
      if e.had_no_effect and batch.size > 1 { batch_size = 1 } else { done += batch.size }
      continue
    }

    @carry_out(saved.effects)
    done += saved.event_count
  }
}

// Handles the first of the events, and as many more as fit in one change.
fn handle_batch(edit state: State, events: [Event], date: Moment, now: MonotonicTime) -> Saved {
  claim if (old state).numbering.is_valid() { state.numbering.is_valid() }
  claim if (old state).sessions.is_valid() { state.sessions.is_valid() }
  claim broker.handle.calls.size == result.event_count and result.event_count >= min(events.size, 1)

  var effects = Effects(), event_count = 0
  while event_count < events.size and effects.queued < max_queued_per_change {
    broker.handle(edit state, edit effects, events[event_count], date)
    event_count += 1
  }

  for session in effects.touched { state.sessions.note_heard(session, now) }
  Saved { event_count, effects }
}

fn save(events: [Event]) -> Saved fails NotSaved {
  (date, now) = (Clock.now(), Clock.monotonic())
  tasks.isolated(() => {
    database.change(rules.no_caller(), (state, _) => handle_batch(edit state, events, date, now))
  }) catch e {
    fail match e {
      error.Error(failure) => NotSaved {
        reason: "{failure}",
        had_no_effect: failure.had_no_effect(),
      }
      tasks.StopReport(stop) => NotSaved { reason: "{stop}", had_no_effect: stop.in_change }
    }
  }
}

fn Server.carry_out(edit self, effects: Effects) {
  // Each device that was heard from has its timer started again, once its reply has been sent.
  claim any Server.restart_timers(_, ids, _) returned _ {
    every id in effects.touched { ids.has(id) }
  }

  claim before Udp.reply(_, _, _) { not Server.restart_timers called }

  for datagram in effects.outgoing {
    // A datagram that can't be sent is as good as lost, which the protocol allows for.
    _ = Udp.reply(@socket, datagram.peer, packets.encode(datagram.packet))
  }

  // A device times its silence from the reply, so the broker mustn't start any sooner.
  @restart_timers(effects.touched.keys(), :device)
  now = Clock.monotonic()
  for session in effects.to_retry { @retries.schedule(session, now) }

  @unreported_drops += effects.dropped
}
