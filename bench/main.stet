// Times checking and splicing, beside a bare copy of the same bytes.
import extra/timing
import ../splice { Message, Part, Values, join }
import ./shapes { property }

// This is the shortest call. It has the path "/" and the member "M", and no body.
const shortest_call: List<u8> = concat([
  "l\x01\0\x01\0\0\0\0\x01\0\0\0\x1a\0\0\0",
  "\x01\x01o\0\x01\0\0\0/\0\0\0\0\0\0\0",
  "\x03\x01s\0\x01\0\0\0M\0\0\0\0\0\0\0",
])

fn properties() -> List<Part> {
  [
    property("Name", :string("Kitchen ceiling")),
    property("Level", :uint32(40)),
    property("Room", :object_path("/org/example/rooms/kitchen")),
  ]
}

fn time_small_call() {
  bytes = Message.parse(shortest_call)
    .splice(
      [
        :set(:path, :object_path("/org/example/lamps/12")),
        :set(:interface, :string("org.example.Lamp")),
        :set(:member, :string("Configure")),
        :set(:destination, :string("org.example.Lamps")),
      ],
      [:string("evening"), :array(`{sv}`, properties())],
    ).bytes
  message = Message.parse(bytes)
  calls = timing.inputs([bytes])
  senders = timing.inputs<Text>([":1.42"])
  var buffer = List<u8>()
  report = timing.run((edit bench) => {
    bench.time("check", calls, call => Message.parse(call).body.start())
    bench.time("set the sender", senders, sender => {
      buffer =
        message.splice([:set(:sender, :string(sender))], buffer: replace(edit buffer, [])).bytes
      buffer.size
    })

    bench.time("and the serial", senders, sender => {
      changes: [splice.Change; 2] = [:set(:sender, :string(sender)), :set_serial(8)]
      buffer = message.splice(changes, buffer: replace(edit buffer, [])).bytes
      buffer.size
    })

    bench.time("and join two bodies", senders, sender => {
      body = Part.values(message.body)
      message.splice([:set(:sender, :string(sender))], [body, body]).bytes.size
    })
  })

  Console.print("A call of {bytes.size} bytes\n{report.text()}")
}

// Times an array of about 60 MB, which repeats these elements.
fn time_large_array(element: Str, elements: [Part]) {
  row = join([:array(element, List.filled(1000, copy elements).flatten())])
  inside = Values.parse(row.signature, row.bytes).inside() else panic("it's an array")
  large =
    join([:array(element, List.filled(60_000_000 / row.bytes.size, Part.renumbered(inside, 0)))])
  values = Values.parse(large.signature, large.bytes)

  var buffer = List<u8>()
  once = timing.inputs([0])
  report = timing.run(timing.Options { rounds: 10 }, (edit bench) => {
    bench.time("bare copy", once, _ => {
      buffer.clear()
      buffer.extend(large.bytes)
      buffer.size
    })

    bench.time("check", once, _ => Values.parse(large.signature, large.bytes).start())
    for order in splice.Order.all {
      bench.time("move by 4, to {order} endian", once, _ => {
        buffer.truncate(4)
        buffer = join([:values(values)], replace(edit buffer, []), order).bytes
        buffer.size
      })
    }

    bench.time("move by 4, and renumber", once, _ => {
      buffer.truncate(4)
      buffer = join([:renumbered(values, 1)], replace(edit buffer, [])).bytes
      buffer.size
    })
  })

  Console.print("An array of {element}, of {large.bytes.size.with_commas()} bytes\n{report.text()}")
}

fn main() {
  time_small_call()
  time_large_array("u", [:uint32(1)])
  time_large_array("h", [:renumbered(Values.parse("h", [0, 0, 0, 0]), 0)])
  time_large_array("s", [:string("org.example.Lamp"), :string("hall")])
  time_large_array("v", [:variant(:uint32(1)), :variant(:structure([:byte(1), :uint32(2)]))])
  time_large_array(`{sv}`, properties())
}
