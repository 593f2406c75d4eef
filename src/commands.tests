expect parse("list") == :list(none)
expect parse("list retired") == :list(:retired)
expect parse("show bin%207%25") == :show("bin 7%")
expect parse("retire bin%207%25") == :retire("bin 7%")
expect parse("retire") is none and parse("retire a b") is none

test "a command is in lower case, with one space between its words" {
  expect parse(each("", " list", "list ", "list  lost", "list\tlost", "list Lost", "show ")) is none
}

test "a line that isn't text is a bad command" { expect parse(concat(["show ", [0xff]])) is none }
