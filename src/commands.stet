// The lines that the admin port takes.
import ./names
import ./roll_call { Status }

pub type Command = list(Status?) | show(client_id: Text) | retire(client_id: Text)

// Returns none for a bad command. The line has no ending.
pub fn parse(line: [u8]) -> Command? {
  match (try line.utf8()).split(' ').list()[..] {
    ["list"] => :list(none)
    ["list", status] => :list(try Status.from_name(status))
    ["show", id] => :show(try parse_id(id))
    ["retire", id] => :retire(try parse_id(id))
    else => none
  }
}

// Whether an HTTP request could begin with this line, which needn't be text.
pub fn is_http_request(line: [u8]) -> Bool {
  line.words().list()[..] is [_, _, version] and version.starts_with("HTTP/")
}

fn parse_id(word: Str) -> Text? {
  if word.is_empty() { none } else { names.unescape(word) }
}
