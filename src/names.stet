// How a client id, a topic or a filter is written as one word on the admin port.

fn needs_escape(character: Char) -> Bool { character is '\0'..=' ' | '%' | '\x7f' }

pub fn escape(name: Str) -> Text {
  var word = ""
  for character in name.chars {
    if needs_escape(character) {
      word.add("%{Int(character).hex(2).upper_ascii()}")
    } else {
      word.push_char(character)
    }
  }

  word
}

// Returns none unless the word is just what `escape` writes for some name.
pub fn unescape(word: Str) -> Text? {
  name = try word.percent_decode()
  if escape(name) == word { name } else { none }
}
