// Times tiny and unusual inputs, which the broker's traffic doesn't have.
import extra/timing
import ../splice { Change, Message, Part, Values, join }
import ./shapes { empty_message }

fn message(changes: [Change], body: [Part] = []) -> List<u8> {
  Message.parse(empty_message).splice(changes, body).bytes
}

fn repeated(element: Str, take part: Part) -> Part { :array(element, List.filled(10_000, part)) }

fn main() {
  long_path = "/org/freedesktop/systemd1/unit/sys_2ddevices_2dplatform_2dserial8250_2dtty_2dttyS1"
  long_type = "({"y".repeat(250)})"
  array_type = "a{long_type}"
  samples: List<(Str, List<u8>)> = [
    ("no fields", copy empty_message[..]),
    (
      "an empty reply",
      message([:set(:reply_serial, :uint32(7)), :set(:destination, :string(":1.9"))]),
    ),
    ("an unknown field", message([:set(:member, :string("Get")), :set(:other(77), :uint32(1))])),
    ("a long path", message([:set(:path, :object_path(long_path))], [:string("on")])),
    ("10,000 strings that aren't ASCII", message([], [repeated("s", :string("Büro in 東京"))])),
    ("10,000 small structs", message([], [repeated("(yu)", :structure([:byte(1), :uint32(2)]))])),
    ("10,000 arrays of a long type", message([], [repeated(array_type, :array(long_type, []))])),
  ]

  report = timing.run(timing.Options { rounds: 20 }, (edit bench) => {
    for (name, bytes) in samples {
      bench.time("stamp {name}", timing.inputs([bytes]), input => {
        Message.parse(input).splice([:set(:sender, :string(":1.42"))]).bytes.size
      })
    }

    number = timing.inputs<List<u8>>([[1, 0, 0, 0]])
    bench.time("move one number", number, input => {
      join([:values(Values.parse("u", input))]).bytes.size
    })

    structs = timing.inputs([samples[5].1])
    bench.time("visit 10,000 small structs", structs, input => {
      Message.parse(input).body.inside()?.items().count() else 0
    })
  })

  Console.print(report.text())
}
