// Why the walk in `candidate_filters` finds every filter in use that selects a topic, and no other.
// `left` is always the topic's levels that it hasn't reached.
part of subscriptions

spec data Walk { filters: List<Text>, parents: List<Text>, branches: List<Text> }

spec fn is_plain(level: [u8]) -> Bool { not level.has('/') and not level.has('#') }

spec fn has_text(texts: [Text], bytes: [u8]) -> Bool {
  any text in texts { text.bytes == bytes }
}

spec fn is_under(filter: [u8], parents: [Text]) -> Bool {
  any parent in parents { filter.starts_with(parent.bytes) }
}

// ## What holds at each level

// `parent` is whole levels, each with its slash, that match those of the topic before `left`.
spec fn leads_to(parent: [u8], topic: [u8], left: [List<u8>]) -> Bool {
  spans(parent, topic.parts('/'), left)
}

spec fn spans(parent: [u8], levels: [List<u8>], left: [List<u8>]) -> Bool {
  decreases levels.size

  (word, rest) = parent.cut('/')
  more = rest else return parent.is_empty() and levels == left
  level = levels.first() else return false
  word != ['#'] and (word == ['+'] or word == level) and spans(more, levels[1..], left)
}

spec fn is_sound(walk: Walk, topic: [u8], left: [List<u8>]) -> Bool {
  (every parent in walk.parents {
    leads_to(parent, topic, left) and has_text(walk.filters, parent.bytes + ['#'])
  })
    and (every filter in walk.filters { selects(filter, topic) })
    and if left.is_empty() {
      every branch in walk.branches { selects(branch, topic) }
    }
}

spec fn covers(walk: Walk, filter: [u8], left: [List<u8>]) -> Bool {
  has_text(walk.filters, filter)
    or is_under(filter, walk.parents)
    or (left.is_empty() and has_text(walk.branches, filter))
}

spec fn Subscriptions.is_complete(self, walk: Walk, topic: [u8], left: [List<u8>]) -> Bool {
  every session: SessionId, filter: Text {
    if @qos_of(session, filter) is not none and selects(filter, topic) {
      covers(walk, filter, left)
    }
  }
}

// ## What each step does

spec fn are_branches(branches: [Text], parents: [Text], level: [u8]) -> Bool {
  (every parent in parents {
    has_text(branches, parent.bytes + level) and has_text(branches, parent.bytes + ['+'])
  })
    and every branch in branches {
      any parent in parents {
        branch.bytes == parent.bytes + level or branch.bytes == parent.bytes + ['+']
      }
    }
}

spec fn Subscriptions.are_parents(self, parents: [Text], branches: [Text]) -> Bool {
  (every parent in parents {
    any branch in branches { parent.bytes == branch.bytes + ['/'] }
  })
    and every branch in branches {
      every session: SessionId, filter: Text {
        if @qos_of(session, filter) is not none and filter.bytes.starts_with(branch.bytes + ['/']) {
          is_under(filter, parents)
        }
      }
    }
}

spec fn adds_rests(filters: [Text], before: [Text], parents: [Text]) -> Bool {
  (every filter in before { filters.has(filter) })
    and (every parent in parents { has_text(filters, parent.bytes + ['#']) })
    and every filter in filters {
      before.has(filter) or any parent in parents { filter.bytes == parent.bytes + ['#'] }
    }
}

// ## The walk

proof fn Subscriptions.walks_down(
  self,
  before: Walk,
  after: Walk,
  topic: [u8],
  level: List<u8>,
  left: [List<u8>],
) {
  require is_plain(level),
    is_sound(before, topic, [level] + left),
    @is_complete(before, topic, [level] + left)
  require are_branches(after.branches, before.parents, level),
    @are_parents(after.parents, after.branches)
  require adds_rests(after.filters, before.filters, after.parents)
  claim is_sound(after, topic, left)
  claim @is_complete(after, topic, left)

  prove every parent in before.parents {
    is_good_branch(parent.bytes + level, topic, left)
      and is_good_branch(parent.bytes + ['+'], topic, left)
  } by {
    descends(parent, level, topic, level, left)
  }

  prove every parent in after.parents { selects(parent.bytes + ['#'], topic) } by {
    rest_matches(parent, topic, left)
  }

  prove every session: SessionId, filter: Text {
    if @qos_of(session, filter) is not none and selects(filter, topic) {
      covers(after, filter, left)
    }
  } by {
    if @qos_of(session, filter) is not none and selects(filter, topic) {
      still_covers(before, after, filter, topic, level, left)
    }
  }
}

proof fn still_covers(
  before: Walk,
  after: Walk,
  filter: [u8],
  topic: [u8],
  level: List<u8>,
  left: [List<u8>],
) {
  require selects(filter, topic),
    is_sound(before, topic, [level] + left),
    covers(before, filter, [level] + left)
  require are_branches(after.branches, before.parents, level),
    adds_rests(after.filters, before.filters, after.parents)
  require every branch in after.branches {
    if filter.starts_with(branch.bytes + ['/']) { is_under(filter, after.parents) }
  }

  claim covers(after, filter, left)

  if before.parents.first_where(parent => filter.starts_with(parent.bytes)) is some(parent) {
    goes_on(filter, parent, topic, [level] + left)
  }
}

proof fn Subscriptions.ends_at_leaves(self, walk: Walk, topic: [u8]) {
  require is_sound(walk, topic, []), @is_complete(walk, topic, [])
  claim every session: SessionId, filter: Text {
    if @qos_of(session, filter) is not none and selects(filter, topic) {
      walk.filters.has(filter) or walk.branches.has(filter)
    }
  }

  prove every filter: Text {
    every parent in walk.parents {
      if filter.bytes.starts_with(parent.bytes) and selects(filter, topic) {
        filter.bytes == parent.bytes + ['#']
      }
    }
  } by {
    if filter.bytes.starts_with(parent.bytes) and selects(filter, topic) {
      goes_on(filter, parent, topic, [])
    }
  }
}

// ## One filter, at one level

spec fn is_good_branch(branch: [u8], topic: [u8], left: [List<u8>]) -> Bool {
  leads_to(branch + ['/'], topic, left) and if left.is_empty() { selects(branch, topic) }
}

proof fn descends(parent: [u8], word: [u8], topic: [u8], level: List<u8>, left: [List<u8>]) {
  require leads_to(parent, topic, [level] + left), is_plain(level), word == level or word == ['+']
  claim is_good_branch(parent + word, topic, left)

  extends_span(parent, word, topic.parts('/'), level, left)
  skips_span(parent, word, topic.parts('/'), [level] + left)
}

proof fn extends_span(
  parent: [u8],
  word: [u8],
  levels: [List<u8>],
  level: List<u8>,
  left: [List<u8>],
) {
  require spans(parent, levels, [level] + left), is_plain(level), word == level or word == ['+']
  claim spans(parent + word + ['/'], levels, left)
  decreases levels.size

  (_, rest) = parent.cut('/')
  if rest is some(more) { extends_span(more, word, levels[1..], level, left) }
}

// Whether a filter that starts with `parent` matches depends only on its tail.
proof fn skips_span(parent: [u8], tail: [u8], levels: [List<u8>], left: [List<u8>]) {
  require spans(parent, levels, left)
  claim levels_match((parent + tail).parts('/'), levels) == levels_match(tail.parts('/'), left)
  decreases levels.size

  (_, rest) = parent.cut('/')
  if rest is some(more) { skips_span(more, tail, levels[1..], left) }
}

proof fn rest_matches(parent: [u8], topic: [u8], left: [List<u8>]) {
  require leads_to(parent, topic, left)
  claim selects(parent + ['#'], topic)

  // The parent's levels already match, so only the `#` is left to compare.
  skips_span(parent, ['#'], topic.parts('/'), left)
}

// A filter under `parent` that selects the topic either ends there with `#`, or goes on by a
// branch.
proof fn goes_on(filter: [u8], parent: [u8], topic: [u8], left: [List<u8>]) {
  require leads_to(parent, topic, left), filter.starts_with(parent), selects(filter, topic)
  claim filter == parent + ['#']
    or (left.first() is some(level)
      and (takes(filter, parent + level, left) or takes(filter, parent + ['+'], left)))

  // The parent's levels already match, so what follows them decides.
  tail = filter[parent.size..]
  skips_span(parent, tail, topic.parts('/'), left)
}

spec fn takes(filter: [u8], branch: [u8], left: [List<u8>]) -> Bool {
  filter.starts_with(branch + ['/']) or (filter == branch and left.size == 1)
}
