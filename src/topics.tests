test "a wildcard has to be a whole level, and # has to be the last" {
  for filter in ["#", "+", "a/+/b", "+/+/#", "/", "a//b"] { expect parse_filter(filter) == filter }
  for filter in ["", "a+", "a/#/b", "a#", "#/", "++", "a\0"] { expect parse_filter(filter) is none }
}

// These are the examples in section 4.7 of MQTT 3.1.1.
test "a filter matches whole levels" {
  expect matches("sport/tennis/player1/#", "sport/tennis/player1")
  expect matches("sport/tennis/player1/#", "sport/tennis/player1/score/wimbledon")
  expect matches("sport/tennis/+", "sport/tennis/player1")
  expect not matches("sport/tennis/+", "sport/tennis/player1/ranking")
  expect not matches("sport/+", "sport")
  expect matches("sport/+", "sport/")
  expect matches("+/+", "/finance") and matches("/+", "/finance") and not matches("+", "/finance")
  expect not matches("ACCOUNTS", "Accounts") and not matches("sport/#", "sports")
}
