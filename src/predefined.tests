test "a file has a number and a topic on each line" {
  found = parse("# The north field\r\n1 soil/1\r\n\n  65534   grain bin/2 ")
  expect found.size == 2 and found.get(1) == "soil/1" and found.get(65_534) == "grain bin/2"
}

test "a bad line is reported with its number" {
  (line, problem) = each<(Str, Problem)>(
    ("soil/1", :bad_number),
    ("0 a", :bad_number),
    ("65535 a", :bad_number),
    ("2", :bad_topic),
    ("2 a/#", :bad_topic),
    ("1 b", :repeated),
  )
  expect parse("1 a\n{line}") fails e and e == InvalidLine { line_number: 2, problem }
}
