expect escape("bin 7%") == "bin%207%25"
expect escape("\0\t\r\n\x1f\x7f") == "%00%09%0D%0A%1F%7F"
expect escape("é/+#!~\u{85}") == "é/+#!~\u{85}"

test "a name has no other spelling" {
  expect unescape(each("a%2", "a%", "a%0a", "%61", "%C3%A9", "%FF", "a b", "a\t")) is none
}

test "any name is written as one word, and reads back the same" (name: Text) {
  expect escape(name).bytes.all(byte => byte > ' ' and byte != 0x7f)
  expect unescape(escape(name)) == name
}
