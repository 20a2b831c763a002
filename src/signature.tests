test "one complete type is valid, single, and ends at its end" {
  signature = each("y", "v", "h", "ai", "aav", "(i)", "(i(sv)ay)", `a{sv}`, `a{oa{sa{sv}}}`)
  expect is_valid(signature) and is_single(signature)
  expect type_end("i{signature}as", 1) == 1 + signature.size
}

test "no types, or several, are valid but not single" {
  signature = each("", "ii", `sa{sv}as`, "(i)(i)")
  expect is_valid(signature) and not is_single(signature)
}

test "a malformed signature is refused" {
  signature = each(
    "a",
    "z",
    "r",
    "e",
    "m",
    "(",
    ")",
    "()",
    "(i",
    "i)",
    "(a)",
    "i\0",
    `{sv}`,
    `a{}`,
    `a{s}`,
    `a{sv`,
    `a{svv}`,
    `a{vs}`,
    `a{(i)s}`,
    `a{ais}`,
    `a({sv})`,
    `a{sv)`,
    `(i}`,
    `a{s{sv}}`,
  )
  expect not is_valid(signature) and not is_single(signature)
}

fn nested(open: Str, close: Str, levels: Size) -> Text {
  open.repeat(levels) + "y" + close.repeat(levels)
}

test "a signature has at most 255 codes, 32 nested arrays and 32 nested structs" {
  expect is_valid("y".repeat(255)) and not is_valid("y".repeat(256))
  expect is_single("({"y".repeat(253)})") and not is_single("({"y".repeat(254)})")

  (open, close) = each(("a", ""), ("(", ")"), ("a(", ")"), (`a{s`, `}`))
  expect is_single(nested(open, close, 32)) and not is_single(nested(open, close, 33))
}

test "a long type ends at its end, whatever it holds and whatever follows it" {
  member = each("y", "(y)", `a{sv}`, "((((((y))))))")
  after = each("", "y", "(y)".repeat(8))
  for count in 1..=220 / member.size {
    long = "a({member.repeat(count)})"
    expect type_end("i{long}{after}", 1) == 1 + long.size
  }
}
