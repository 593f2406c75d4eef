// When to repeat a packet that a device hasn't answered.
import ./sessions { SessionId }

// These are within the ranges that the protocol recommends.
const quick_interval = 10s
const max_quick_repeats = 5

// After those, an active device is still tried this often, since it may never speak first.
const slow_interval = 1m

data Retry { sent: MonotonicTime, repeats: Int = 0 }

pub type Retries { pending: Map<SessionId, Retry> = Map() }

pub fn Retries.new() -> Retries { Retries {} }

// Times the next repeat from now, when a packet has just been sent or its device has put it off.
pub fn Retries.schedule(edit self, session: SessionId, now: MonotonicTime) {
  @pending.get_or_insert(session, Retry { sent: now }).sent = now
}

// Hearing from a device brings back the quick repeats, for this packet or its next.
pub fn Retries.heard(edit self, session: SessionId, now: MonotonicTime, is_unanswered: Bool) {
  if is_unanswered {
    @pending.get_or_insert(session, Retry { sent: now }).repeats = 0
  } else {
    _ = @pending.swap_remove(session)
  }
}

pub fn Retries.take_due(
  edit self,
  now: MonotonicTime,
  is_unanswered: fn(SessionId) -> Bool,
  is_active: fn(SessionId) -> Bool,
) -> List<SessionId> {
  @pending.retain((session, _) => is_unanswered(session))
  var due = List<SessionId>()
  for session, edit retry in @pending {
    is_due = if retry.repeats < max_quick_repeats {
      now >= retry.sent + quick_interval
    } else {
      now >= retry.sent + slow_interval and is_active(session)
    }

    if not is_due { continue }
    retry = Retry { sent: now, repeats: retry.repeats + 1 }
    due.push(session)
  }

  due
}
