// The messages that are on their way to each device. They go one at a time, so they stay in order.
import server/store
import ./messages { Message }
import ./packets { MessageId, TopicNumber }
import ./sessions { SessionId }

pub const max_backlog = 50_000

// Once this many messages are waiting in all, each outbox only gets room for a few.
const max_total_backlog = 500_000
pub const few_messages = 16

pub type Awaited =
  | nothing
  | register_ack(number: TopicNumber, id: MessageId)
  | receipt(MessageId)  // a PUBACK, or at QoS 2 a PUBREC
  | completion(MessageId)

// The message that's being sent, and how far it has got.
pub data Flight {
  message: Message,
  awaited: Awaited = :nothing,
  id: MessageId? = none,      // Once it has been sent, each repeat has to use the same id.
  has_bounced: Bool = false,  // The device has refused it for an unknown number.
}

data LastId { id: MessageId }

pub type Outboxes {
  waiting: store.Table<(SessionId, Int), Message> = store.Table(),
  flights: store.Table<SessionId, Flight> = store.Table(),
  last_ids: store.Table<SessionId, LastId> = store.Table(),
  pub readonly pushed: Int = 0,  // the position of the latest message, in any outbox
}

pub Outboxes is store.Tables

pub fn Outboxes.new() -> Outboxes { Outboxes {} }

// Adds a message, and drops the oldest that there's no room for. Returns how many it dropped.
pub fn Outboxes.push(edit self, session: SessionId, take message: Message, room: Size) -> Size {
  limit = if @waiting.size() >= max_total_backlog { min(room, few_messages) } else { room }
  @pushed += 1
  @waiting.insert((session, @pushed), message)

  excess = @waiting.count_under(session) - limit
  if excess <= 0 { return 0 }
  @waiting.remove_range(:under(session), limit: excess).size
}

pub fn Outboxes.flight(self, session: SessionId) -> Flight? { @flights.get(session) }

pub fn Outboxes.is_busy(self, session: SessionId) -> Bool { @flights.has(session) }

pub fn Outboxes.is_empty(self, session: SessionId) -> Bool {
  not @is_busy(session) and @waiting.count_under(session) == 0
}

// Removes and returns the message that's being sent, or else the oldest that's waiting, unless
// that's after the position `last`.
pub fn Outboxes.take_next(edit self, session: SessionId, last: Int) -> Flight? {
  if @flights.get(session) is some(flight) {
    @end_flight(session)
    return flight
  }

  [(key, message)] = @waiting.all().under(session).limit(1).to_list()[..] else return none
  if key.1 > last { return none }
  @waiting.remove(key)
  Flight { message }
}

pub fn Outboxes.set_flight(edit self, session: SessionId, take flight: Flight) {
  @flights.put(session, flight)
}

pub fn Outboxes.end_flight(edit self, session: SessionId) { @flights.remove(session) }

// An introduction doesn't carry over to a new connection, and nor does a late reply to it.
pub fn Outboxes.begin_connection(edit self, session: SessionId) {
  if @flights.get(session) is some(flight) and flight.awaited is :register_ack(_, _) {
    @set_flight(session, Flight { ..flight, awaited: :nothing })
  }
}

// Ids go round from 1 to 0xffff, since 0 is for messages that need none.
pub fn Outboxes.new_id(edit self, session: SessionId) -> MessageId {
  id = (@last_ids.get(session)?.id else 0) % 0xffff + 1
  @last_ids.put(session, LastId { id })
  id
}

pub fn Outboxes.remove_session(edit self, session: SessionId) {
  _ = @waiting.remove_range(:under(session))
  @flights.remove(session)
  @last_ids.remove(session)
}
