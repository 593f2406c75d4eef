// How long each device has been silent, and which have overstayed. None of this is saved, since the
// broker can't hear a device while it's down.
import ./sessions { SessionId, Sessions }

// The protocol recommends 50% up to a minute, and 10% beyond that. The 30 s in between keeps a
// longer silence from ending sooner than a shorter one.
fn tolerance(declared: Duration) -> Duration { max(min(declared / 2, 30s), declared / 10) }

const min_extension = 30s

// A device repeats a packet that isn't answered after 10 s. The extra second lets that arrive.
const repeat_time = 11s

// Whether the socket may have had no room for a device's packet since it was last heard from. Each
// case has the latest time that it may have.
type Overflow =
  | none_yet
  | during(MonotonicTime)  // this silence, which is then extended
  | before(MonotonicTime)  // the broker started this silence again for a reason of its own

data Silence { since: MonotonicTime, declared: Duration, overflow: Overflow }
  where declared >= 0s and if overflow is :before(at) { at <= since }

fn Silence.is_overstayed(self, now: MonotonicTime) -> Bool {
  allowed = @declared + tolerance(@declared)
  match @overflow {
    :none_yet => now > @since + allowed
    :during(_) => now > @since + allowed + max(allowed, min_extension)
    :before(at) => now > @since + allowed and now > at + repeat_time
  }
}

pub type Silences { watched: Map<SessionId, Silence> = Map() }

pub fn Silences.new() -> Silences { Silences {} }

// Why a silence starts again. The broker's own reasons are a restart, a failed save and a stall.
pub type Cause = device | broker

// Starts the device's silence afresh. With no declared length, it may last forever.
pub fn Silences.restart(
  edit self,
  session: SessionId,
  declared: Duration?,
  now: MonotonicTime,
  cause: Cause = :device,
) {
  claim @watched.get(session)?.declared == declared
  claim if @watched.get(session) is some(silence) {
    silence.since == now
      and silence.overflow is not :during(_)
      and if cause is :device { silence.overflow is :none_yet }
  }

  // Only hearing from the device ends the wait for its repeat.
  claim if cause is :broker
      and declared is not none
      and (old @watched).get(session)?.overflow is some(:during(at) | :before(at)) {
    @watched.get(session)?.overflow == :before(at)
  }

  claim every other: SessionId {
    other == session or @watched.get(other) == (old @watched).get(other)
  }

  overflow = @overflow_after(session, cause)
  match declared {
    some(length) => @watched[session] = Silence { since: now, declared: length, overflow }
    none => _ = @watched.swap_remove(session)
  }
}

// A new silence has no extension. But a device that hasn't been heard from may yet repeat a waking.
fn Silences.overflow_after(self, session: SessionId, cause: Cause) -> Overflow {
  if cause is :broker and @watched.get(session)?.overflow is some(:during(at) | :before(at)) {
    :before(at)
  } else {
    :none_yet
  }
}

pub fn Silences.restart_all(
  edit self,
  ids: [SessionId],
  sessions: Sessions,
  now: MonotonicTime,
  cause: Cause,
) {
  claim every id in ids { @is_fresh(id, sessions, now) }
  claim every id: SessionId { ids.has(id) or @watched.get(id) == (old @watched).get(id) }

  for id in ids {
    @restart(id, sessions.find(id)?.declared_silence(), now, cause)
  }
}

// Whether the timer began now, and allows what the device declared, with no extension.
spec fn Silences.is_fresh(self, id: SessionId, sessions: Sessions, now: MonotonicTime) -> Bool {
  @watched.get(id)?.declared == sessions.find(id)?.declared_silence()
    and if @watched.get(id) is some(silence) {
      silence.since == now and silence.overflow is not :during(_)
    }
}

// Gives every device its one extension, since the broker can't know whose datagram it missed.
pub fn Silences.note_overflow(edit self, now: MonotonicTime) {
  claim every id: SessionId {
    if (old @watched).get(id) is some(was) {
      @watched.get(id) == Silence { ..was, overflow: :during(now) }
    } else {
      not @watched.has(id)
    }
  }

  for _, edit silence in @watched { silence.overflow = :during(now) }
}

// Every datagram that arrived before `heard_until` has to have been handled, or a device that
// woke in time could be taken for lost.
pub fn Silences.overdue(self, heard_until: MonotonicTime) -> List<SessionId> {
  // **Never early.** A device that's still within the silence that it declared isn't overdue.
  claim every session in result {
    @watched.get(session) is some(silence) and heard_until > silence.since + silence.declared
  }

  // Nor is one whose waking may have been missed, until it could have repeated it or woken again.
  claim every session in result {
    @watched.get(session) is some(silence) and match silence.overflow {
      :none_yet => true
      :during(_) => heard_until > silence.since + silence.declared + max(silence.declared, 30s)
      :before(at) => heard_until > at + 10s
    }
  }

  // **Never forgotten.** One that has overstayed by more than half is. Overflows put that off by as
  // long again or 30 s at most, however many there are.
  claim every session, silence in @watched {
    spec allowed = silence.declared + silence.declared / 2
    spec delay = if silence.overflow is :none_yet { 0s } else { max(allowed, 30s) }
    if heard_until > silence.since + allowed + delay { result.has(session) }
  }

  var found = List<SessionId>()
  for session, silence in @watched {
    if silence.is_overstayed(heard_until) { found.push(session) }
  }

  found
}
