// The last retained message on each topic, which a new subscriber gets first.
import server/store
import ./messages { Message }
import ./topics { Filter }

const max_topics = 50_000

pub type Retained { by_topic: store.Table<Text, Message> = store.Table() }

pub Retained is store.Tables

pub fn Retained.new() -> Retained { Retained {} }

// An empty message clears its topic. Returns false if there's no room for another topic.
pub fn Retained.keep(edit self, message: Message) -> Bool {
  if message.payload.is_empty() {
    @by_topic.remove(message.topic)
    return true
  }

  if @by_topic.size() >= max_topics and not @by_topic.has(message.topic) { return false }
  @by_topic.put(message.topic, message)
  true
}

pub fn Retained.matching(self, filter: Filter) -> List<Message> {
  wildcard_at = filter.bytes.find_where(byte => byte is '+' | '#') else {
    return if @by_topic.get(filter) is some(message) { [message] } else { [] }
  }

  // The last slash is left off, since "a/#" also matches "a".
  var found = List<Message>()
  for row in @by_topic.all().with_prefix(filter[..wildcard_at].trim_suffix("/")) {
    if topics.matches(filter, row.key()) { found.push(row.value()) }
  }

  found
}
