test "a value is read from its own rule, wherever it stands there" {
  expect value(".panel", "fill") == "#0c0e1d" and value(".panel", "stroke") == "#1e2340"
  expect value("text.stall", "fill") == "#ffc24b" and value("text", "fill") == "#9aa3c4"
  expect font_size(".small") == 11.0
}
