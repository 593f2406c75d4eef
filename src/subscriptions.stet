// Who is subscribed to what.
part proofs/subscriptions

import server/store
import ./packets { Qos }
import ./sessions { SessionId }
import ./topics { Filter, Topic, levels_match, selects }

const max_per_session = 10_000
const max_subscriptions = 500_000

data Subscription { qos: Qos }

data SubscriptionIndexes { filter: store.Index<Text> }

SubscriptionIndexes is store.Indexes<(SessionId, Text), Subscription> {
  fn add_keys(edit self, key: (SessionId, Text), _subscription: Subscription) { @filter.add(key.1) }
}

pub type Subscriptions {
  rows: store.Table<(SessionId, Text), Subscription, store.InMemory, SubscriptionIndexes> =
    store.Table(),
}

pub Subscriptions is store.Tables

pub fn Subscriptions.new() -> Subscriptions { Subscriptions {} }

pub fn Subscriptions.has_room_for(self, session: SessionId, filter: Filter) -> Bool {
  @rows.has((session, filter))
    or (@rows.size() < max_subscriptions and @rows.count_under(session) < max_per_session)
}

pub fn Subscriptions.add(edit self, session: SessionId, filter: Filter, qos: Qos) {
  proved require @has_room_for(session, filter)
  claim @qos_of(session, filter) == qos
  claim @rows.size() <= max(old @rows.size(), 500_000)

  @rows.put((session, filter), Subscription { qos })
}

pub fn Subscriptions.remove(edit self, session: SessionId, filter: Filter) {
  @rows.remove((session, filter))
}

pub fn Subscriptions.remove_session(edit self, session: SessionId) {
  _ = @rows.remove_range(:under(session))
}

// Returns the session's filters in byte order, each with its QoS.
pub fn Subscriptions.of_session(self, session: SessionId) -> List<(Text, Qos)> {
  @rows.all().under(session).map(row => (row.key().1, row.value().qos))
}

pub spec fn Subscriptions.qos_of(self, session: SessionId, filter: Str) -> Qos? {
  @rows.row((session, filter))?.qos
}

pub spec fn grants(found: Map<SessionId, Qos>, session: SessionId, qos: Qos) -> Bool {
  found.get(session) is some(granted) and granted.level >= qos.level
}

// Returns each subscriber once, with the highest QoS among its filters that match.
pub fn Subscriptions.subscribers(self, topic: Topic) -> Map<SessionId, Qos> {
  claim every session, qos in result {
    any filter: Text { @qos_of(session, filter) == qos and selects(filter, topic) }
  }

  claim every session: SessionId, filter: Text {
    if @qos_of(session, filter) is some(qos) and selects(filter, topic) {
      grants(result, session, qos)
    }
  }

  var found = Map<SessionId, Qos>()
  for filter in @candidate_filters(topic) { @add_subscribers(edit found, filter) }
  found
}

fn Subscriptions.add_subscribers(self, edit found: Map<SessionId, Qos>, filter: Text) {
  claim every session, qos in found {
    (old found).get(session) == qos or @qos_of(session, filter) == qos
  }

  claim every session, qos in old found { grants(found, session, qos) }
  claim every session: SessionId {
    if @qos_of(session, filter) is some(qos) { grants(found, session, qos) }
  }

  for row in @rows.all_with_key(it => it.filter, filter) {
    invariant every session: SessionId {
      if @qos_of(session, filter) is some(qos) {
        grants(found, session, qos) or _rest.rows_left().get((session, filter)) is not none
      }
    }

    qos = row.value().qos
    edit highest = found.get_or_insert(row.key().0, qos)
    if qos.level > highest.level { highest = qos }
  }
}

// Returns filters that match the topic, including all that are in use. It walks the sorted index as
// a tree of levels, so the filters on other branches cost nothing.
fn Subscriptions.candidate_filters(self, topic: Topic) -> List<Text> {
  claim every filter in result { selects(filter, topic) }
  claim every session: SessionId, filter: Text {
    if @qos_of(session, filter) is not none and selects(filter, topic) { result.has(filter) }
  }

  var filters: List<Text> = ["#"], parents: List<Text> = [""]
  var branches = List<Text>()
  for level in topic.split('/') {
    invariant every later in _rest.remaining() { is_plain(later) }

    // All that's been found selects the topic.
    invariant is_sound(Walk { filters, parents, branches }, topic, _rest.remaining())

    // Each filter that selects it has been found, or lies under one of the parents.
    invariant @is_complete(Walk { filters, parents, branches }, topic, _rest.remaining())

    spec before = Walk { filters, parents, branches }
    branches = branches_of(parents, level)
    parents = @parents_in_use(branches)
    add_rests(edit filters, parents)
    proof @walks_down(before, Walk { filters, parents, branches }, topic, level, _rest.remaining())
  }

  proof @ends_at_leaves(Walk { filters, parents, branches }, topic)
  filters + branches
}

fn branches_of(parents: [Text], level: Str) -> List<Text> {
  claim are_branches(result, parents, level)

  parents.flat_map(parent => ["{parent}{level}", "{parent}+"])
}

fn Subscriptions.parents_in_use(self, branches: [Text]) -> List<Text> {
  claim @are_parents(result, branches)

  branches.map(branch => "{branch}/").filter(parent => @has_filter_under(parent))
}

fn add_rests(edit filters: List<Text>, parents: [Text]) {
  claim adds_rests(filters, old filters, parents)

  filters += parents.map(parent => "{parent}#")
}

fn Subscriptions.has_filter_under(self, parent: Str) -> Bool {
  claim every session: SessionId, filter: Text {
    if @qos_of(session, filter) is not none and filter.bytes.starts_with(parent) { result }
  }

  @rows.all_by(it => it.filter).with_prefix(parent).first() is not none
}
