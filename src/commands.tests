expect parse("list") == :list(none)
expect parse("list retired") == :list(:retired)
expect parse("show bin%207%25") == :show("bin 7%")
expect parse("retire bin%207%25") == :retire("bin 7%")
expect parse("retire") is none and parse("retire a b") is none

test "a command is in lower case, with one space between its words" {
  expect parse(each("", " list", "list ", "list  lost", "list\tlost", "list Lost", "show ")) is none
}

test "a line that isn't text is a bad command" { expect parse(concat(["show ", [0xff]])) is none }

test "an HTTP request begins with three words, and the last begins with HTTP/" {
  expect is_http_request(each("POST / HTTP/1.1", "PRI * HTTP/2.0", "a b HTTP/", " a  b\tHTTP/1 "))
  expect is_http_request(concat(["GET /", [0xff], " HTTP/1.0"]))
  expect not is_http_request(each("", "show HTTP/1.1", "show  HTTP/1.1", "a b c HTTP/1.1"))
  expect not is_http_request(each("a b http/1.1", "a b HTTP", "a b xHTTP/1.1", "a HTTP/1.1 b"))
}
