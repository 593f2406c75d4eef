// Topic names, such as "bin/7/moisture", and the filters that select them.

const max_size = 255

pub type Topic = Text where is_name(it) and not has_wildcard(it)

// A level that's `+` matches any one level, and a last level that's `#` matches any that are left.
pub type Filter = Text where is_name(it) and has_whole_wildcards(it)

fn is_name(text: Str) -> Bool { 1 <= text.size <= max_size and not text.has('\0') }

fn has_wildcard(text: Str) -> Bool { text.has('+') or text.has('#') }

fn has_whole_wildcards(text: Str) -> Bool {
  levels = text.split('/').list()
  for i, level in levels {
    is_wildcard = level == "+" or (level == "#" and i == levels.size - 1)
    if has_wildcard(level) and not is_wildcard { return false }
  }

  true
}

pub fn parse_topic(bytes: [u8]) -> Topic? { Topic.of(try bytes.utf8()) }

pub fn parse_filter(bytes: [u8]) -> Filter? { Filter.of(try bytes.utf8()) }

// The rule in section 4.7 of MQTT 3.1.1, a level at a time.
pub spec fn levels_match(wanted: [List<u8>], levels: [List<u8>]) -> Bool {
  first = wanted.first() else return levels.is_empty()
  if first == "#".bytes { return wanted.size == 1 }
  level = levels.first() else return false
  (first == "+".bytes or first == level) and levels_match(wanted[1..], levels[1..])
}

pub spec fn selects(filter: [u8], topic: [u8]) -> Bool {
  levels_match(filter.parts('/'), topic.parts('/'))
}

pub fn matches(filter: Str, topic: Str) -> Bool {
  claim result == selects(filter, topic)

  var wanted_levels = filter.split('/'), levels = topic.split('/')
  while wanted_levels.next() is some(wanted) {
    invariant levels_match(wanted_levels.remaining(), levels.remaining()) == selects(filter, topic)

    if wanted == "#" { return wanted_levels.next() is none }
    level = levels.next() else return false
    if wanted != "+" and wanted != level { return false }
  }

  levels.next() is none
}
