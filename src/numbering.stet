// Each session's topic numbers, and which of them its device knows.
import server/store
import ./packets { Label, TopicNumber }
import ./sessions { SessionId }
import ./topics { Topic }

// The protocol reserves 0 and 0xffff.
pub const highest_number = 0xfffe
const max_entries = 2_000_000

// A device may forget its numbers when it restarts, so what it was told counts for one connection.
pub type Standing = untold | given(connection: Int) | declined(connection: Int)

pub data Entry { topic: Topic, standing: Standing }

data EntryIndexes { assigned: store.Index<(SessionId, Text)> }

EntryIndexes is store.Indexes<(SessionId, TopicNumber), Entry> {
  fn add_keys(edit self, key: (SessionId, TopicNumber), entry: Entry) {
    @assigned.add_unique((key.0, entry.topic))
  }
}

data Counters { connection: Int = 0, last_number: TopicNumber = 0 }

pub type Numbering {
  entries: store.Table<(SessionId, TopicNumber), Entry, store.InMemory, EntryIndexes> =
    store.Table(),
  counters: store.Table<SessionId, Counters> = store.Table(),
}

pub Numbering is store.Tables

pub fn Numbering.new() -> Numbering { Numbering {} }

fn Numbering.counters_of(self, session: SessionId) -> Counters {
  @counters.get(session) else Counters {}
}

fn Numbering.assigned(self, session: SessionId, topic: Topic) -> (TopicNumber, Entry)? {
  (key, entry) = try @entries.find(it => it.assigned, (session, topic))
  (key.1, entry)
}

// ## Using numbers

// Returns the topic that the device means by a label.
pub fn Numbering.topic_of(self, session: SessionId, label: Label) -> Topic? {
  :number(number) = label else return none
  @entries.get((session, number))?.topic
}

// Returns a label that the device knows the topic by, or none if it has to be introduced.
pub fn Numbering.label_for(self, session: SessionId, topic: Topic) -> Label? {
  (number, entry) = try @assigned(session, topic)
  if entry.standing == :given(@counters_of(session).connection) { :number(number) } else { none }
}

pub fn Numbering.was_declined(self, session: SessionId, topic: Topic) -> Bool {
  (_, entry) = @assigned(session, topic) else return false
  entry.standing == :declined(@counters_of(session).connection)
}

// ## Sessions

// Makes a clean session's numbers carry on from those of the session that it replaces. A late copy
// of a CONNECT can replace a session without its device knowing, and the numbers that the device
// still uses must then be refused, and not taken for other topics.
pub fn Numbering.continue_from(edit self, session: SessionId, previous: SessionId) {
  @counters.put(session, Counters { last_number: @counters_of(previous).last_number })
}

// The numbers keep their topics, but the device has to be told each one again.
pub fn Numbering.begin_connection(edit self, session: SessionId) {
  counters = @counters_of(session)
  @counters.put(session, Counters { ..counters, connection: counters.connection + 1 })
}

pub fn Numbering.remove_session(edit self, session: SessionId) {
  _ = @entries.remove_range(:under(session))
  @counters.remove(session)
}

// ## Giving numbers

// Returns the topic's number, which is new if it had none, or none if there are no more to give.
pub fn Numbering.assign(edit self, session: SessionId, topic: Topic) -> TopicNumber? {
  if @assigned(session, topic) is some((existing, _)) { return existing }

  number = try @free_number(session)
  @entries.insert((session, number), Entry { topic, standing: :untold })
  @counters.put(session, Counters { ..@counters_of(session), last_number: number })
  number
}

fn Numbering.free_number(self, session: SessionId) -> TopicNumber? {
  if @entries.size() >= max_entries or @entries.count_under(session) >= highest_number {
    return none
  }

  last = Int(@counters_of(session).last_number)
  for step in 0..highest_number {
    number = u16((last + step) % highest_number + 1)
    if not @entries.has((session, number)) { return number }
  }

  none
}

// Assigns a number for a reply that tells it to the device.
pub fn Numbering.give(edit self, session: SessionId, topic: Topic) -> TopicNumber? {
  number = try @assign(session, topic)
  @mark_given(session, number)
  number
}

pub fn Numbering.mark_given(edit self, session: SessionId, number: TopicNumber) {
  @set_standing(session, number, :given(@counters_of(session).connection))
}

pub fn Numbering.mark_declined(edit self, session: SessionId, number: TopicNumber) {
  @set_standing(session, number, :declined(@counters_of(session).connection))
}

// The device says that it doesn't know this number, which may be one that it was never given.
pub fn Numbering.mark_forgotten(edit self, session: SessionId, number: TopicNumber) {
  if @entries.get((session, number))?.standing is some(:given(_)) {
    @set_standing(session, number, :untold)
  }
}

fn Numbering.set_standing(edit self, session: SessionId, number: TopicNumber, standing: Standing) {
  entry = @entries.get((session, number)) else panic("only an assigned number has a standing")
  if entry.standing != standing { @entries.put((session, number), Entry { ..entry, standing }) }
}
