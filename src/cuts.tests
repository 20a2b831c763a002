import ./parts { join }

test "the values between two cuts are one run" {
  values = Values.parse("yyyyy", [1, 2, 3, 4, 5])
  cuts = [Cut { kept: 2, added: [:byte(8)], fate: :dropped }, Cut { kept: none, added: [:byte(9)] }]
  spliced = join([apply(values, cuts)], [], :little)
  expect spliced.bytes == [1, 2, 8, 4, 5, 9] and spliced.signature == "yyyyyy"
  expect spliced.handled_bytes == 2 and spliced.stretches == 2
}

test "a container that's entered gets a new length or signature, and what follows it is kept" {
  values = Values.parse("vy", [2, 'a', 'y', 0, 2, 0, 0, 0, 1, 2, 3])
  first_dropped = [Cut { kept: 0, fate: :dropped }]
  shorter = [Cut { kept: 0, fate: :entered([Cut { kept: 0, fate: :entered(first_dropped) }]) }]
  expect join([apply(values, shorter)], [], :little).bytes == [2, 'a', 'y', 0, 1, 0, 0, 0, 2, 3]

  replaced = [Cut { kept: 0, fate: :entered([Cut { kept: 0, added: [:byte(7)], fate: :dropped }]) }]
  expect join([apply(values, replaced)], [], :little).bytes == [1, 'y', 0, 7, 3]
}
