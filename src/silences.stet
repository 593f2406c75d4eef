// How long each device has been silent, and which have overstayed. None of this is saved, since the
// broker can't hear a device while it's down.
import ./sessions { SessionId, Sessions }

// The protocol recommends 50% up to a minute, and 10% beyond that. The 30 s in between keeps a
// longer silence from ending sooner than a shorter one.
fn tolerance(declared: Duration) -> Duration { max(min(declared / 2, 30s), declared / 10) }

data Silence { since: MonotonicTime, declared: Duration } where declared >= 0s

fn Silence.is_overstayed(self, now: MonotonicTime) -> Bool {
  now > @since + @declared + tolerance(@declared)
}

pub type Silences { watched: Map<SessionId, Silence> = Map() }

pub fn Silences.new() -> Silences { Silences {} }

// Starts the device's silence afresh. With no declared length, it may last forever.
pub fn Silences.restart(edit self, session: SessionId, declared: Duration?, now: MonotonicTime) {
  claim @watched.get(session)?.declared == declared
  claim if @watched.get(session) is some(silence) { silence.since == now }
  claim every other: SessionId {
    other == session or @watched.get(other) == (old @watched).get(other)
  }

  match declared {
    some(length) => @watched[session] = Silence { since: now, declared: length }
    none => _ = @watched.swap_remove(session)
  }
}

// Treats these devices as just heard from.
pub fn Silences.restart_all(edit self, ids: [SessionId], sessions: Sessions, now: MonotonicTime) {
  claim every id in ids { @is_fresh(id, sessions, now) }
  claim every id: SessionId { ids.has(id) or @watched.get(id) == (old @watched).get(id) }

  for id in ids { @restart(id, sessions.find(id)?.declared_silence(), now) }
}

// Whether the timer began now, and allows what the device declared.
spec fn Silences.is_fresh(self, id: SessionId, sessions: Sessions, now: MonotonicTime) -> Bool {
  @watched.get(id)?.declared == sessions.find(id)?.declared_silence()
    and if @watched.get(id) is some(silence) { silence.since == now }
}

// Every datagram that arrived before `heard_until` has to have been handled, or a device that
// woke in time could be taken for lost.
pub fn Silences.overdue(self, heard_until: MonotonicTime) -> List<SessionId> {
  // **Never early.** A device that's still within the silence that it declared isn't overdue.
  claim every session in result {
    @watched.get(session) is some(silence) and heard_until > silence.since + silence.declared
  }

  // **Never forgotten.** One that has overstayed by more than half is.
  claim every session, silence in @watched {
    if heard_until > silence.since + silence.declared + silence.declared / 2 { result.has(session) }
  }

  var found = List<SessionId>()
  for session, silence in @watched {
    if silence.is_overstayed(heard_until) { found.push(session) }
  }

  found
}
