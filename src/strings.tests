test "a NUL or a stray byte is found anywhere in a string of any size" {
  for size in 0..80 {
    expect is_string("x".repeat(size)) and is_string("x".repeat(size) + "é")
    for at in 0..size {
      for bad in [u8(0), 0x80, 0xff] {
        var text = List.filled(size, u8('x'))
        text[at] = bad
        expect not is_string(text)
      }
    }
  }
}

test "an object path is names between single slashes" {
  expect is_object_path(each("/", "/a", "/org/Example_1/9"))
  expect not is_object_path(each("", "a", "a/b", "//", "/a/", "/a//b", "/a-b", "/é", "/a\0"))
}
