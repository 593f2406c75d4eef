// The messages that are on their way to each device. They go one at a time, so they stay in order.
import server/store
import ./messages { Message }
import ./packets { MessageId, TopicNumber }
import ./sessions { SessionId }

// Once this many messages are waiting in all, each outbox only gets room for a few.
const max_total_backlog = 500_000
pub const few_messages = 16

pub type Awaited =
  | nothing
  | register_ack(number: TopicNumber, id: MessageId)
  | receipt(MessageId)  // a PUBACK, or at QoS 2 a PUBREC
  | completion(MessageId)

// The message that's being sent, and how far it has got.
pub data Flight {
  message: Message,
  awaited: Awaited = :nothing,
  id: MessageId? = none,      // Once it has been sent, each repeat has to use the same id.
  has_bounced: Bool = false,  // The device has refused it for its number or short name.
}

// Which messages go when an outbox is over its limit. Either way, the oldest of them go first.
pub type DropOrder = any_qos | qos_0_first

// How many messages may wait in an outbox, and which go if there are more.
pub data Quota { room: Size, order: DropOrder }

pub const usual_quota = Quota { room: 50_000, order: :any_qos }
pub const sleeper_quota = Quota { room: few_messages, order: :qos_0_first }

// Which of a session's waiting messages to remove. The functions that take one are inline, so that
// a walk doesn't have to ask at each row which it is.
type Selection = at_qos_0 | replaced_by(newer: read Message, last_due: Int)

data LastId { id: MessageId }
data Drops { count: Int }  // the messages that quotas have cost a session

pub type Outboxes {
  waiting: store.Table<(SessionId, Int), Message> = store.Table(),
  flights: store.Table<SessionId, Flight> = store.Table(),
  last_ids: store.Table<SessionId, LastId> = store.Table(),
  drops: store.Table<SessionId, Drops> = store.Table(),
  pub readonly pushed: Int = 0,  // the position of the latest message, in any outbox
}

pub Outboxes is store.Tables

pub fn Outboxes.new() -> Outboxes { Outboxes {} }

// ## What the rules mean

// The message that's waiting at this position. A later message has a higher one.
pub spec fn Outboxes.held_at(self, session: SessionId, position: Int) -> Message? {
  @waiting.row((session, position))
}

pub spec fn Outboxes.held_count(self, session: SessionId) -> Int {
  @waiting.count_in(:under(session))
}

spec fn Outboxes.is_stale(self, session: SessionId, position: Int, newer: Message) -> Bool {
  @held_at(session, position) is some(held) and newer.replaces(held)
}

spec fn Outboxes.is_at_qos_0(self, session: SessionId, position: Int) -> Bool {
  @held_at(session, position)?.qos == :at_most_once
}

spec fn Selection.includes(self, position: Int, held: Message) -> Bool {
  match self {
    :at_qos_0 => held.qos is :at_most_once
    :replaced_by(newer, last_due) => position > last_due and newer.replaces(held)
  }
}

spec fn Outboxes.is_selected(self, session: SessionId, position: Int, which: Selection) -> Bool {
  @held_at(session, position) is some(held) and which.includes(position, held)
}

pub spec fn Outboxes.holds_qos_0(self, session: SessionId) -> Bool {
  any position: Int { @is_at_qos_0(session, position) }
}

// No waiting message at QoS 1 or 2 has gone.
pub spec fn Outboxes.keeps_acknowledged(self, before: Outboxes, session: SessionId) -> Bool {
  every position: Int {
    if before.held_at(session, position) is some(held) and held.qos is not :at_most_once {
      @held_at(session, position) == held
    }
  }
}

// What has gone is older than all that's left, unless it went first for being at QoS 0.
spec fn Outboxes.keeps_newest(
  self,
  before: Outboxes,
  session: SessionId,
  order: DropOrder,
) -> Bool {
  every gone: Int, kept: Int {
    if before.held_at(session, gone) is some(lost)
        and @held_at(session, gone) is none
        and @held_at(session, kept) is some(held) {
      gone < kept
        or (order is :qos_0_first and lost.qos is :at_most_once and held.qos is not :at_most_once)
    }
  }
}

// Only this session may have lost messages, and none has gained any.
spec fn Outboxes.only_loses(self, before: Outboxes, session: SessionId) -> Bool {
  every other: SessionId, position: Int {
    @held_at(other, position) == before.held_at(other, position)
      or (other == session and @held_at(other, position) is none)
  }
}

// ## Queueing

// Adds a message, and drops those that there's no room for. Returns how many it dropped.
pub fn Outboxes.push(edit self, session: SessionId, take message: Message, quota: Quota) -> Size {
  claim @pushed == old @pushed + 1 and identical(@flights, old @flights)

  // Nothing else is added, and no other device loses a message.
  claim every other: SessionId, position: Int {
    if other == session and position == @pushed {
      @held_at(other, position) is none or @held_at(other, position) == message
    } else {
      @held_at(other, position) == (old self).held_at(other, position)
        or (other == session and result > 0 and @held_at(other, position) is none)
    }
  }

  claim if result == 0 { @held_at(session, @pushed) == message }

  claim @keeps_newest(old self, session, quota.order)
  claim if quota.order is :qos_0_first and @holds_qos_0(session) {
    @keeps_acknowledged(old self, session)
      and (message.qos is :at_most_once or @held_at(session, @pushed) == message)
  }

  claim @held_count(session) == (old self).held_count(session) + 1 - result
  claim if result > 0 { @held_count(session) >= min(quota.room, 16) }
  claim @held_count(session) <= quota.room

  // Nothing is dropped while there's room.
  claim if (old self).held_count(session) < quota.room
      and ((old self).held_count(session) < 16 or old @waiting.size() < 500_000) {
    result == 0
  }

  Quota { room, order } = quota
  limit = if @waiting.size() >= max_total_backlog { min(room, few_messages) } else { room }
  @pushed += 1
  @waiting.insert((session, @pushed), message)

  excess = max(@waiting.count_under(session) - limit, 0)
  if excess == 0 { return 0 }

  at_qos_0 = if order is :qos_0_first {
    @remove_selected(session, :at_qos_0, most: excess)
  } else {
    0
  }

  @drop_oldest(session, excess - at_qos_0)
  @note_dropped(session, excess)
  excess
}

fn Outboxes.drop_oldest(edit self, session: SessionId, count: Size) {
  claim identical(self, Outboxes { ..old self, waiting: @waiting })
  claim @held_count(session) == (old self).held_count(session) - count
  claim if count == 0 { identical(@waiting, old @waiting) }
  claim @only_loses(old self, session) and @keeps_newest(old self, session, :any_qos)

  for dropped in 0..count {
    invariant @held_count(session) == (old self).held_count(session) - dropped

    (position, _) = @oldest(session) else panic("it has more than its limit")
    @waiting.remove((session, position))
  }
}

// Removes the waiting messages that `newer` replaces, of those after the position `last_due`. No
// quota cost them, so they don't count as dropped.
pub fn Outboxes.remove_replaced(edit self, session: SessionId, newer: Message, last_due: Int) {
  claim every other: SessionId, position: Int {
    if other == session and position > last_due and (old self).is_stale(session, position, newer) {
      @held_at(other, position) is none
    } else {
      @held_at(other, position) == (old self).held_at(other, position)
    }
  }

  claim identical(self, Outboxes { ..old self, waiting: @waiting })

  _ = @remove_selected(session, :replaced_by(newer, last_due), most: none)
}

// Removes the selected messages, oldest first and up to any limit. Returns how many it removed.
inline fn Outboxes.remove_selected(
  edit self,
  session: SessionId,
  which: Selection,
  most: Size?,
) -> Size {
  claim identical(self, Outboxes { ..old self, waiting: @waiting })
  claim @held_count(session) == (old self).held_count(session) - result
  claim if most is some(limit) { result <= limit }
  claim @only_loses(old self, session)

  // Only selected messages go. One only stays at the limit, and is newer than all that went.
  claim every at: Int {
    (old self).is_selected(session, at, which)
      or @held_at(session, at) == (old self).held_at(session, at)
  }

  claim every kept: Int {
    if @is_selected(session, kept, which) {
      most == result and every gone: Int {
        if @held_at(session, gone) != (old self).held_at(session, gone) { gone < kept }
      }
    }
  }

  positions = @oldest_selected(session, which, most)
  for done, position in positions {
    invariant @held_count(session) == (old self).held_count(session) - done
    invariant every other: SessionId, at: Int {
      if other == session and positions[..done].has(at) {
        @held_at(other, at) is none
      } else {
        @held_at(other, at) == (old self).held_at(other, at)
      }
    }

    @waiting.remove((session, position))
  }

  positions.size
}

// Returns the positions of the oldest selected messages, in order and up to any limit.
inline fn Outboxes.oldest_selected(
  self,
  session: SessionId,
  which: Selection,
  most: Size?,
) -> List<Int> {
  claim if most is some(limit) { result.size <= limit }
  claim every i in 0..result.size, j in 0..i { result[j] < result[i] }
  claim every position in result { @is_selected(session, position, which) }
  claim every at: Int {
    if @is_selected(session, at, which) and not result.has(at) {
      most == result.size and every position in result { position < at }
    }
  }

  var found = List<Int>()
  for row in @waiting.all().under(session) {
    invariant if most is some(limit) { found.size <= limit }
    invariant every i in 0..found.size, j in 0..i { found[j] < found[i] }
    invariant every position in found { @is_selected(session, position, which) }
    invariant every at: Int {
      if _rest.rows_left().get((session, at)) is not none {
        every position in found { position < at }
      } else {
        found.has(at) or not @is_selected(session, at, which)
      }
    }

    if most == found.size { break }

    // Every sleeper's rows are walked for each message that it's held. A row's key and its message
    // each take work to decode, so neither is read until it's needed.
    match which {
      :at_qos_0 => if row.read(held => held.qos is :at_most_once) { found.push(row.key().1) }
      :replaced_by(newer, last_due) => {
        (_, position) = row.key()
        if position > last_due and row.read(held => newer.replaces(held)) { found.push(position) }
      }
    }
  }

  found
}

pub fn Outboxes.note_dropped(edit self, session: SessionId, count: Size) {
  @drops.put(session, Drops { count: @dropped(session) + count })
}

pub fn Outboxes.dropped(self, session: SessionId) -> Int { @drops.get(session)?.count else 0 }

// Includes the message that's under way.
pub fn Outboxes.undelivered(self, session: SessionId) -> Int {
  @waiting.count_under(session) + if @is_busy(session) { 1 } else { 0 }
}

// Returns the first message that's waiting, and its position.
fn Outboxes.oldest(self, session: SessionId) -> (Int, Message)? {
  claim if result is some((position, message)) { @held_at(session, position) == message }
  claim every position: Int {
    if @held_at(session, position) is not none { result is some((first, _)) and first <= position }
  }

  [(key, message)] = @waiting.all().under(session).limit(1).to_list()[..] else return none
  (key.1, message)
}

pub fn Outboxes.flight(self, session: SessionId) -> Flight? { @flights.get(session) }

pub fn Outboxes.is_busy(self, session: SessionId) -> Bool { @flights.has(session) }

pub fn Outboxes.is_empty(self, session: SessionId) -> Bool {
  not @is_busy(session) and @waiting.count_under(session) == 0
}

// Removes and returns the message that's being sent, or else the oldest that's waiting, unless
// that's after the position `last_due`.
pub fn Outboxes.take_next(edit self, session: SessionId, last_due: Int) -> Flight? {
  // The message that's under way comes first, and the others in the order that they were queued.
  claim if (old self).flight(session) is some(flight) {
    result == flight and identical(@waiting, old @waiting)
  } else if result is some(next) {
    any taken: Int {
      taken <= last_due
        and (old self).held_at(session, taken) == next.message
        and @held_at(session, taken) is none
        and @waiting.differs_only_at(old @waiting, (session, taken))
        and every earlier: Int {
          if earlier < taken { @held_at(session, earlier) is none }
        }
    }
  } else {
    identical(@waiting, old @waiting) and every position: Int {
      if position <= last_due { @held_at(session, position) is none }
    }
  }

  if @flights.get(session) is some(flight) {
    @end_flight(session)
    return flight
  }

  (position, message) = try @oldest(session)
  if position > last_due { return none }
  @waiting.remove((session, position))
  Flight { message }
}

pub fn Outboxes.set_flight(edit self, session: SessionId, take flight: Flight) {
  @flights.put(session, flight)
}

pub fn Outboxes.end_flight(edit self, session: SessionId) { @flights.remove(session) }

// An introduction doesn't carry over to a new connection, and nor does a late reply to it.
pub fn Outboxes.begin_connection(edit self, session: SessionId) {
  if @flights.get(session) is some(flight) and flight.awaited is :register_ack(_, _) {
    @set_flight(session, Flight { ..flight, awaited: :nothing })
  }
}

// Ids go round from 1 to 0xffff, since 0 is for messages that need none.
pub fn Outboxes.new_id(edit self, session: SessionId) -> MessageId {
  id = (@last_ids.get(session)?.id else 0) % 0xffff + 1
  @last_ids.put(session, LastId { id })
  id
}

pub fn Outboxes.remove_session(edit self, session: SessionId) {
  _ = @waiting.remove_range(:under(session))
  @flights.remove(session)
  @last_ids.remove(session)
  @drops.remove(session)
}
