// Each session's topic numbers, and which of them its device knows.
import server/store
import ./packets { Label, ReturnCode, TopicNumber }
import ./sessions { SessionId }
import ./topics { Topic }

// The protocol reserves 0 and 0xffff.
pub const highest_number = 0xfffe
const max_entries = 2_000_000

// A device may forget its numbers when it restarts, so what it was told counts for one connection.
pub type Standing = untold | given(connection: Int) | refused(connection: Int)
pub Standing is store.Row { refused as "declined" }

// A predefined number joins a session's entries when its device first uses it. That shows that the
// device knows it, and keeps its meaning fixed even if the predefined topics are then changed.
pub data Entry { topic: Topic, standing: Standing = :untold, is_predefined: Bool = false }

data EntryIndexes {
  assigned: store.Index<(SessionId, Text)>,
  predefined: store.Index<(SessionId, Text)>,
  predefined_in: store.Index<SessionId>,
}

EntryIndexes is store.Indexes<(SessionId, TopicNumber), Entry> {
  fn add_keys(edit self, key: (SessionId, TopicNumber), entry: Entry) {
    if entry.is_predefined {
      @predefined.add((key.0, entry.topic))
      @predefined_in.add(key.0)
    } else {
      @assigned.add_unique((key.0, entry.topic))
    }
  }
}

data Predefined { topic: Topic }
data Counters { connection: Int = 0, last_number: TopicNumber = 0 }

pub type Numbering {
  entries: store.Table<(SessionId, TopicNumber), Entry, store.InMemory, EntryIndexes> =
    store.Table(),
  counters: store.Table<SessionId, Counters> = store.Table(),
  predefined: store.Table<TopicNumber, Predefined> = store.Table(),

  // For each predefined number, how many there are in a row from it on. Every start fills this in.
  run_lengths: store.Table<TopicNumber, Size, store.Unsaved> = store.Table(),
}

pub Numbering is store.Tables

pub fn Numbering.new() -> Numbering { Numbering {} }

fn Numbering.counters_of(self, session: SessionId) -> Counters {
  @counters.get(session) else Counters {}
}

fn Numbering.assigned(self, session: SessionId, topic: Topic) -> (TopicNumber, Entry)? {
  (key, entry) = try @entries.find(it => it.assigned, (session, topic))
  (key.1, entry)
}

// Only writes the rows that differ, so that the broker can start on a full disk.
pub fn Numbering.set_predefined(edit self, topics_by_number: Map<TopicNumber, Topic>) {
  claim @keeps_topics(old self)
  claim @learns_nothing(old self)

  for number in @predefined.all().keys() {
    if not topics_by_number.has(number) { @predefined.remove(number) }
  }

  for number, topic in topics_by_number {
    if @predefined.get(number)?.topic != topic { @predefined.put(number, Predefined { topic }) }
  }

  @run_lengths.clear()
  for number in @predefined.all().reversed().keys() {
    @run_lengths.put(number, 1 + (@run_lengths.get(number + 1) else 0))
  }
}

// ## What the rules mean

pub spec fn Numbering.topic_at(self, session: SessionId, number: TopicNumber) -> Topic? {
  @entries.row((session, number))?.topic
}

pub spec fn Numbering.stands_for(
  self,
  session: SessionId,
  number: TopicNumber,
  name: [u8],
) -> Bool {
  @topic_at(session, number) is some(topic) and topic.bytes == name
}

spec fn Numbering.connection(self, session: SessionId) -> Int {
  @counters.row(session)?.connection else 0
}

pub spec fn Numbering.is_predefined(self, session: SessionId, number: TopicNumber) -> Bool {
  @entries.row((session, number)) is some(entry) and entry.is_predefined
}

// Whether the session's device counts as knowing this number.
pub spec fn Numbering.knows(self, session: SessionId, number: TopicNumber) -> Bool {
  @entries.row((session, number)) is some(entry)
    and entry.standing is :given(connection)
    and (entry.is_predefined or connection == @connection(session))
}

// Whether the session's device can tell that this label stands for this topic.
pub spec fn Numbering.is_known(self, session: SessionId, label: Label, topic: Topic) -> Bool {
  match label {
    :number(number) | :predefined(number) => @knows(session, number)
      and @topic_at(session, number) == topic
      and @is_predefined(session, number) == (label is :predefined(_))
    :short_name(name) => topic.size == 2 and name[0] == topic[0] and name[1] == topic[1]
  }
}

// No number was given on a connection that's still to come.
pub spec fn Numbering.is_valid(self) -> Bool {
  every session: SessionId, number: TopicNumber {
    if @entries.row((session, number)) is some(entry) and entry.standing is :given(connection) {
      connection <= @connection(session)
    }
  }
}

// No number has become known, unless it's this one. Like the next, it also keeps a numbering valid.
pub spec fn Numbering.learns_only(
  self,
  before: Numbering,
  learner: SessionId,
  learned: TopicNumber,
) -> Bool {
  if before.is_valid() {
    @is_valid() and every session: SessionId, number: TopicNumber {
      if @knows(session, number) {
        before.knows(session, number) or (session == learner and number == learned)
      }
    }
  }
}

pub spec fn Numbering.learns_nothing(self, before: Numbering) -> Bool {
  if before.is_valid() {
    @is_valid() and every session: SessionId, number: TopicNumber {
      if @knows(session, number) {
        before.knows(session, number)
          and @is_predefined(session, number) == before.is_predefined(session, number)
      }
    }
  }
}

pub spec fn Numbering.knows_only_predefined(self, session: SessionId) -> Bool {
  every number: TopicNumber {
    if @knows(session, number) { @is_predefined(session, number) }
  }
}

// No number has lost its topic, or been given another.
pub spec fn Numbering.keeps_topics(self, before: Numbering) -> Bool {
  every session: SessionId, number: TopicNumber {
    if before.topic_at(session, number) is some(topic) { @topic_at(session, number) == topic }
  }
}

// The same, as a test that can run on a change. It lets a number go only when its session ends.
pub fn Numbering.has_kept_topics(
  self,
  before: Numbering,
  has_ended: fn(SessionId) -> Bool,
) -> Bool {
  @entries.all_changes(before.entries, (key, was, now) => {
    was is none or was?.topic == now?.topic or (now is none and has_ended(key.0))
  })
}

// ## Using numbers

// Returns the topic that a device means by a label, if it has no session.
pub fn Numbering.shared_topic(self, label: Label) -> Topic? {
  match label {
    :number(_) => none
    :predefined(number) => @predefined.get(number)?.topic
    :short_name(name) => topics.parse_topic(name)
  }
}

// Returns the topic that the session's device means by a label.
pub fn Numbering.resolve(edit self, session: SessionId, label: Label) -> Topic fails ReturnCode {
  claim @entries.size() <= max(old @entries.size(), 2_000_000)
  claim @keeps_topics(old self)
  claim if label is :predefined(number) {
    @learns_only(old self, session, number)
  } else {
    @learns_nothing(old self)
  }

  claim if succeeds and label is :number(number) | :predefined(number) {
    @topic_at(session, number) == result
  }

  claim if label is :number(_)
      and (any topic: Topic { (old self).is_known(session, label, topic) }) {
    succeeds
  }

  match label {
    :number(number) => {
      entry = @entries.get((session, number)) else fail :invalid_topic
      if entry.is_predefined { fail :invalid_topic }
      entry.topic
    }
    :predefined(number) => @agree_on(session, number)
    :short_name(_) => @shared_topic(label) else fail :invalid_topic
  }
}

fn Numbering.agree_on(edit self, session: SessionId, number: TopicNumber) -> Topic
    fails ReturnCode {
  if @entries.get((session, number)) is some(entry) {
    // The number may have been given to another topic before it was predefined.
    if not entry.is_predefined { fail :invalid_topic }
    if entry.standing is not :given(_) { @mark_given(session, number) }
    return entry.topic
  }

  Predefined { topic } = @predefined.get(number) else fail :invalid_topic
  if @entries.size() >= max_entries { fail :congestion }
  @entries.insert((session, number), Entry { topic, is_predefined: true })
  @mark_given(session, number)
  topic
}

// Returns a label that the device knows the topic by, or none if it has to be introduced.
pub fn Numbering.label_for(self, session: SessionId, topic: Topic) -> Label? {
  claim if result is some(label) { @is_known(session, label, topic) }

  if @assigned(session, topic) is some((number, entry))
      and entry.standing == :given(@counters_of(session).connection) {
    return :number(number)
  }

  // A predefined number is built into the device, so it outlasts a connection.
  for key in @entries.all_with_key(it => it.predefined, (session, topic)).keys() {
    if @entries.get(key)?.standing is some(:given(_)) { return :predefined(key.1) }
  }

  if topic.size == 2 { :short_name([topic[0], topic[1]]) } else { none }
}

pub fn Numbering.was_refused(self, session: SessionId, topic: Topic) -> Bool {
  (_, entry) = @assigned(session, topic) else return false
  entry.standing == :refused(@counters_of(session).connection)
}

// ## Sessions

// Returns the session's numbers and their topics, lowest first, without the predefined ones.
pub fn Numbering.assigned_in(self, session: SessionId) -> List<(TopicNumber, Topic)> {
  var found = List<(TopicNumber, Topic)>()
  for row in @entries.all().under(session) {
    Entry { topic, is_predefined, .. } = row.value()
    if not is_predefined { found.push((row.key().1, topic)) }
  }

  found
}

pub fn Numbering.last_number(self, session: SessionId) -> TopicNumber {
  @counters_of(session).last_number
}

// Makes a new session's numbers carry on from those of its device's last. A session can end without
// its device knowing, as by a late copy of a CONNECT, and the numbers that the device still uses
// must then be refused, and not taken for other topics.
pub fn Numbering.continue_from(edit self, session: SessionId, last_number: TopicNumber) {
  claim @keeps_topics(old self)
  claim @learns_nothing(old self)

  @counters.put(session, Counters { ..@counters_of(session), last_number })
}

// The numbers keep their topics, but the device has to be told each one again.
pub fn Numbering.begin_connection(edit self, session: SessionId) {
  claim @keeps_topics(old self)
  claim @learns_nothing(old self)
  claim if (old self).is_valid() { @knows_only_predefined(session) }

  counters = @counters_of(session)
  @counters.put(session, Counters { ..counters, connection: counters.connection + 1 })
}

pub fn Numbering.remove_session(edit self, session: SessionId) {
  claim every other: SessionId, number: TopicNumber {
    @topic_at(other, number)
      == if other == session { none } else { (old self).topic_at(other, number) }
  }

  claim every other: SessionId, number: TopicNumber {
    other == session or @knows(other, number) == (old self).knows(other, number)
  }

  claim @learns_nothing(old self)

  _ = @entries.remove_range(:under(session))
  @counters.remove(session)
}

// ## Giving numbers

// Returns the topic's number, which is new if it had none, or none if there are no more to give.
pub fn Numbering.assign(edit self, session: SessionId, topic: Topic) -> TopicNumber? {
  claim @entries.size() <= max(old @entries.size(), 2_000_000)
  claim @keeps_topics(old self)
  claim if result is some(number) { @topic_at(session, number) == topic }

  // Assigning a number doesn't make it known.
  claim @learns_nothing(old self)
  claim every other: SessionId, label: Label, name: Topic {
    @is_known(other, label, name) == (old self).is_known(other, label, name)
  }

  if @assigned(session, topic) is some((existing, _)) { return existing }

  number = try @free_number(session)
  @entries.insert((session, number), Entry { topic })
  @counters.put(session, Counters { ..@counters_of(session), last_number: number })
  number
}

fn Numbering.free_number(self, session: SessionId) -> TopicNumber? {
  claim if result is some(number) { 1 <= number <= 0xfffe and @topic_at(session, number) is none }
  claim if result is not none { @entries.size() < 2_000_000 }

  assigned = @entries.count_under(session) - @entries.count_by(it => it.predefined_in, session)
  taken = assigned + @predefined.size()
  if taken >= highest_number or @entries.size() >= max_entries { return none }

  last = Int(@counters_of(session).last_number)
  var step = 0
  while step < highest_number {
    number = u16((last + step) % highest_number + 1)
    if not @entries.has((session, number)) and not @predefined.has(number) { return number }

    // One message can need a number for every device, so a run is passed in one step.
    step += @run_lengths.get(number) else 1
  }

  none
}

// Assigns a number for a reply that tells it to the device.
pub fn Numbering.give(edit self, session: SessionId, topic: Topic) -> TopicNumber? {
  claim @keeps_topics(old self)
  claim if result is some(number) {
    @is_known(session, :number(number), topic) and @learns_only(old self, session, number)
  } else {
    @learns_nothing(old self)
  }

  number = try @assign(session, topic)
  @mark_given(session, number)
  number
}

pub fn Numbering.mark_given(edit self, session: SessionId, number: TopicNumber) {
  claim @keeps_topics(old self)
  claim @knows(session, number) and @learns_only(old self, session, number)

  @set_standing(session, number, :given(@counters_of(session).connection))
}

pub fn Numbering.mark_refused(edit self, session: SessionId, number: TopicNumber) {
  claim @keeps_topics(old self)
  claim not @knows(session, number) and @learns_nothing(old self)

  @set_standing(session, number, :refused(@counters_of(session).connection))
}

// The device says that it doesn't know this number, which may be one that it was never given.
pub fn Numbering.mark_forgotten(edit self, session: SessionId, number: TopicNumber) {
  claim @keeps_topics(old self)
  claim not @knows(session, number) and @learns_nothing(old self)

  if @entries.get((session, number))?.standing is some(:given(_)) {
    @set_standing(session, number, :untold)
  }
}

fn Numbering.set_standing(edit self, session: SessionId, number: TopicNumber, standing: Standing) {
  entry = @entries.get((session, number)) else panic("only an assigned number has a standing")
  if entry.standing != standing { @entries.put((session, number), Entry { ..entry, standing }) }
}
