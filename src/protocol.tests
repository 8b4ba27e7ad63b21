expect parse("PUT acme ann resize  a.png ")
  == :command(:put(Owner { customer: "acme", user: "ann" }, "resize  a.png "))

test "a line that can't be parsed is told why" {
  for (line, rejection) in [
    ("", "unknown"),
    ("put acme ann x", "unknown"),
    ("PUT", "args"),
    ("PUT acme ann", "args"),
    ("PUT acme ann ", "bad"),
    ("PUT  ann x", "bad"),
    ("PUT acmé ann x", "bad"),
    ("PUT acme ann x\ry", "bad"),
    ("ACK 1", "args"),
    ("ACK 1 1 ", "args"),
    ("ACK 1 -1", "bad"),
    ("WEIGHT acme", "args"),
    ("WEIGHT acme 0", "bad"),
    ("WEIGHT acme ann 1001", "bad"),
    ("LIMIT acme", "args"),
    ("LIMIT acme ann 1 1", "args"),
    ("LIMIT acme -1", "bad"),
    ("LIMIT acme 1000001", "bad"),
    ("LIMIT acme none", "bad"),
    ("LIMIT acme ann 1000000", "none"),
    ("JOB 99999999999999999999", "bad"),
  ] {
    expect rejection_of(line) == rejection
  }

  expect rejection_of(concat(["PUT acme ann ", [u8(0xff)]])) == "bad"
}

test "names and payloads may be as long as their limits, and no longer" {
  (name, payload) = ("n".repeat(128), "p".repeat(65_536))
  longest = "PUT {name} {name} {payload}"
  expect rejection_of(longest) == "none" and longest.size == max_line_size
  expect rejection_of("PUT {name}n ann x") == "bad"
  expect rejection_of("PUT acme ann {payload}p") == "bad"
}

test "no line makes the parser panic" (line: List<u8>, arguments: Text) {
  _ = rejection_of(line)
  _ = rejection_of("PUT {arguments}")
}

fn rejection_of(line: [u8]) -> Text {
  _ = parse(line) catch e { return e.name }
  "none"
}
