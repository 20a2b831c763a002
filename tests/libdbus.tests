// These messages were written by libdbus, the format's reference implementation.

import codec
import splice { Message }

// A call with the body "desk".
const first = """
  6c01000109000000070000004700000001016f00050000002f6c616d70000000
  06017300100000006f72672e6578616d706c652e4c616d700000000000000000
  030173000300000053657400000000000801670001730000040000006465736b
  00
  """

// A call with the body [<uint16 2700>, <0.5>], {"on": true}.
const second = """
  6c0100012c000000070000004d00000001016f00050000002f6c616d70000000
  06017300100000006f72672e6578616d706c652e4c616d700000000000000000
  0301730003000000536574000000000008016700076176617b73627d00000000
  14000000017100008c0a016400000000000000000000e03f0c00000000000000
  020000006f6e000001000000
  """

// A call with both of those bodies, from the sender :1.42.
const both = """
  6c0100013c000000070000005e00000001016f00050000002f6c616d70000000
  06017300100000006f72672e6578616d706c652e4c616d700000000000000000
  0301730003000000536574000000000007017300050000003a312e3432000000
  0801670008736176617b73627d000000040000006465736b0000000018000000
  017100008c0a01640000000000000000000000000000e03f0c00000000000000
  020000006f6e000001000000
  """

test "a splice gives the bytes that libdbus writes for the combined values" {
  messages = [first, second, both].filter_map(hex => codec.from_hex(hex.replace("\n", "")))
  (head, tail) = (Message.parse(messages[0]), Message.parse(messages[1]))
  spliced = head.splice([:set(:sender, :string(":1.42"))], [:values(head.body), :values(tail.body)])
  expect spliced.bytes == messages[2]
}
