// Who is subscribed to what.
import server/store
import ./packets { Qos }
import ./sessions { SessionId }
import ./topics { Filter, Topic }

const max_per_session = 10_000
const max_subscriptions = 500_000

data Subscription { qos: Qos }

data SubscriptionIndexes { filter: store.Index<Text> }

SubscriptionIndexes is store.Indexes<(SessionId, Text), Subscription> {
  fn add_keys(edit self, key: (SessionId, Text), _subscription: Subscription) { @filter.add(key.1) }
}

pub type Subscriptions {
  rows: store.Table<(SessionId, Text), Subscription, store.InMemory, SubscriptionIndexes> =
    store.Table(),
}

pub Subscriptions is store.Tables

pub fn Subscriptions.new() -> Subscriptions { Subscriptions {} }

pub fn Subscriptions.has_room_for(self, session: SessionId, filter: Filter) -> Bool {
  @rows.has((session, filter))
    or (@rows.size() < max_subscriptions and @rows.count_under(session) < max_per_session)
}

pub fn Subscriptions.add(edit self, session: SessionId, filter: Filter, qos: Qos) {
  proved require @has_room_for(session, filter)

  @rows.put((session, filter), Subscription { qos })
}

pub fn Subscriptions.remove(edit self, session: SessionId, filter: Filter) {
  @rows.remove((session, filter))
}

pub fn Subscriptions.remove_session(edit self, session: SessionId) {
  _ = @rows.remove_range(:under(session))
}

// Returns each subscriber once, with the highest QoS among its filters that match.
pub fn Subscriptions.subscribers(self, topic: Topic) -> Map<SessionId, Qos> {
  var found = Map<SessionId, Qos>()
  for filter in @candidate_filters(topic) {
    for row in @rows.all_with_key(it => it.filter, filter) {
      qos = row.value().qos
      edit highest = found.get_or_insert(row.key().0, qos)
      if qos.level > highest.level { highest = qos }
    }
  }

  found
}

// Returns filters that match the topic, including all that are in use. It walks the sorted index as
// a tree of levels, so the filters on other branches cost nothing.
fn Subscriptions.candidate_filters(self, topic: Topic) -> List<Text> {
  var filters: List<Text> = ["#"], parents: List<Text> = [""]
  var branches = List<Text>()
  for level in topic.split('/') {
    branches = parents.flat_map(parent => ["{parent}{level}", "{parent}+"])
    parents = branches.map(branch => "{branch}/").filter(parent => @has_filter_under(parent))
    for parent in parents { filters.push("{parent}#") }
  }

  filters + branches
}

fn Subscriptions.has_filter_under(self, parent: Str) -> Bool {
  @rows.all_by(it => it.filter).with_prefix(parent).first() is not none
}
