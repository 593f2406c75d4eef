// Topic names, such as "bin/7/moisture".

const max_topic_size = 255

pub type Topic = Text where is_topic(it)

fn is_topic(text: Str) -> Bool {
  1 <= text.size <= max_topic_size and not text.has('\0') and not has_wildcard(text)
}

fn has_wildcard(text: Str) -> Bool { text.has('+') or text.has('#') }

pub fn parse_topic(bytes: [u8]) -> Topic? { Topic.of(try bytes.utf8()) }
