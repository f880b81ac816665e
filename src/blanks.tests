fn kind(text: Str) -> Kind { json.decode<Kind>(text) }

test "an integer is in range and has one spelling" {
  size = kind(`{"type":"integer","min":-1,"max":10}`)
  expect size.accepts(each("-1", "0", "10"))
  for value in ["-2", "11", "010", "+1", "-0", " 1", "1.0", "", "99999999999999999999"] {
    expect not size.accepts(value)
  }
}

test "a choice is exactly one of its options" {
  mode = kind(`{"type":"choice","options":["--fast","a b"]}`)
  expect mode.accepts("--fast") and mode.accepts("a b")
  expect not mode.accepts(each("--FAST", "--fas", "a", ""))
}

test "a name can't be an option, a path or shell syntax" {
  expect Kind.name.accepts(each("nginx", "getty@tty1.service", "10.0.0.1"))
  for value in ["", "-rf", "..", ".ssh", "a/b", "a b", "a;b", "$a", "é", "a".repeat(256)] {
    expect not Kind.name.accepts(value)
  }
}

test "a path stays below its folder" {
  log = kind(`{"type":"path","under":"/var/log"}`)
  expect log.accepts("/var/log/a") and log.accepts("/var/log/nginx/.old..1")
  for rest in ["", "/", "/.", "/..", "/../../etc/shadow", "/a/", "//a", "in/a", "/*", "/a b"] {
    expect not log.accepts("/var/log{rest}")
  }

  expect not log.accepts(each("", "var/log/a", "/etc/var/log/a"))
}

test "a type that makes no sense isn't read" {
  for text in [
    `{"type":"integer","min":2,"max":1}`,
    `{"type":"choice","options":[]}`,
    `{"type":"choice","options":["a\nb"]}`,
    `{"type":"path","under":"/var/.."}`,
    `{"type":"path","under":"/"}`,
    `{"type":"anything"}`,
  ] {
    expect json.try_decode<Kind>(text) is none
  }
}

test "values are for exactly the blanks" {
  kinds: Map<Text, Kind> = Map.of_pairs([("unit", Kind.name)])
  check_values(kinds, Map.of_pairs([("unit", "a")]))
  expect check_values(kinds, Map()) fails BadValue.missing("unit")
  expect check_values(kinds, Map.of_pairs([("unit", "-a")])) fails BadValue.wrong_type("unit")
  expect check_values(kinds, Map.of_pairs([("unit", "a"), ("b", "b")])) fails BadValue.unknown("b")
}

test "a value is never split, or read as a template" (value: Text) {
  template = command_line.split_template(`/bin/mv {file} --to={file}.old`)
  expect fill(template, Map.of_pairs([("file", value)])) == ["/bin/mv", value, "--to={value}.old"]
}
