// The file of topic numbers that devices and the broker have agreed on beforehand. Each line is a
// number and its topic, as in "7 bin/3/moisture", or is blank, or is a comment that starts with #.
import ./numbering { highest_number }
import ./packets { TopicNumber }
import ./topics { Topic }

table Problem | message: Str {
  bad_number  | "doesn't start with a number from 1 to 65534"
  bad_topic   | "doesn't end with a valid topic"
  repeated    | "repeats a number"
}

pub data InvalidLine { line_number: Int, problem: Problem }

pub InvalidLine is Shown {
  fn text(self) -> Text { "line {@line_number} {@problem.message}" }
}

pub fn parse(file: [u8]) -> Map<TopicNumber, Topic> fails InvalidLine {
  var topics_by_number = Map<TopicNumber, Topic>()
  for index, line in file.split('\n').list() {
    content = line.trim()
    if content.is_empty() or content.starts_with("#") { continue }
    add_line(edit topics_by_number, content) catch problem {
      fail InvalidLine { line_number: index + 1, problem }
    }
  }

  topics_by_number
}

fn add_line(edit topics_by_number: Map<TopicNumber, Topic>, line: [u8]) fails Problem {
  (digits, name) = line.cut(' ')
  number = digits.parse_digits(10) else fail :bad_number
  if not 1 <= number <= highest_number { fail :bad_number }
  topic = topics.parse_topic((name else fail :bad_topic).trim()) else fail :bad_topic
  if topics_by_number.has(u16(number)) { fail :repeated }
  topics_by_number[u16(number)] = topic
}
