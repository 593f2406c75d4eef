// When to repeat a packet that a device hasn't answered.
import ./sessions { SessionId }

// These are within the ranges that the protocol recommends.
pub const interval = 10s
pub const max_repeats = 5

data Retry { due: MonotonicTime, repeats: Int = 0 }

pub type Retries { pending: Map<SessionId, Retry> = Map() }

pub fn Retries.new() -> Retries { Retries {} }

pub fn Retries.asked(edit self, session: SessionId, now: MonotonicTime) {
  @pending.get_or_insert(session, Retry { due: now }).due = now + interval
}

// The broker stops repeating itself to a silent device, and starts again when it hears from it.
pub fn Retries.heard(edit self, session: SessionId, now: MonotonicTime) {
  @pending.get_or_insert(session, Retry { due: now + interval }).repeats = 0
}

pub fn Retries.take_due(
  edit self,
  now: MonotonicTime,
  is_unanswered: fn(SessionId) -> Bool,
) -> List<SessionId> {
  @pending.retain((session, _) => is_unanswered(session))
  var due = List<SessionId>()
  for session, edit retry in @pending {
    if now < retry.due or retry.repeats >= max_repeats { continue }
    retry = Retry { due: now + interval, repeats: retry.repeats + 1 }
    due.push(session)
  }

  due
}
