// Times lookups and edits, beside parsing the same values.
import extra/timing
import ../splice { Edit, Part, Step, Values, join }
import ./shapes

// Times parsing, a lookup at the path, and replacing the value there.
fn time_path(name: Str, signature: [u8], bytes: [u8], path: [Step], part: Part) {
  values = Values.parse(signature, bytes)
  edits = [Edit.replace(copy path, part)]
  once = timing.inputs([0])
  var buffer = List<u8>()
  report = timing.run(timing.Options { rounds: 10 }, (edit bench) => {
    bench.time("parse", once, _ => Values.parse(signature, bytes).start())
    bench.time("look up", once, _ => values.lookup(path)?.start() else 0)
    bench.time("replace", once, _ => {
      buffer.clear()
      buffer = join([values.edited(edits)], replace(edit buffer, [])).bytes
      buffer.size
    })
  })

  Console.print("{name}, of {bytes.size.with_commas()} bytes\n{report.text()}")
}

fn time_devices() {
  reply = shapes.devices(_ => "00:11:22:33:44:55")
  path = shapes.address_path("/d/5000") + [:at(0)]
  time_path("10,000 devices", reply.signature, reply.bytes, path, :string("hidden"))

  (values, devices) = (Values.parse(reply.signature, reply.bytes), shapes.device_paths())
  edits = devices.map(device => Edit.remove(shapes.address_path(device)))
  report = timing.run(timing.Options { rounds: 10 }, (edit bench) => {
    bench.time("remove every address", timing.inputs([0]), _ => {
      join([values.edited(edits)]).bytes.size
    })
  })

  Console.print(report.text())
}

fn main() {
  entries = ["Name", "Address", "Room"].map(name => shapes.property(name, :string("Kitchen")))
  small = join([:array(`{sv}`, entries)])
  path: List<Step> = [:at(0), :key(:string("Address")), :at(0)]
  time_path("Three properties", small.signature, small.bytes, path, :string("hidden"))

  time_devices()
  time_path("Wrapped bytes", "av", shapes.wrapped_bytes(1), shapes.last_byte_path(), :byte(2))

  var array = List<u8>()
  array.put_le32(60_000_000)
  array.grow_by(60_000_000, 1)
  time_path("An array of bytes", "ay", array, [:at(0), :at(59_999_999)], :byte(2))
}
