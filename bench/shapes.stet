// Messages and large values that the benchmarks and the scripts in test/ share.
import ../splice { Edit, Part, Spliced, Step, Values, join }

// Its kind, 5, needs no fields.
pub const empty_message: [u8; 16] = ['l', 5, 0, 1, 0, 0, 0, 0, 1, 0, 0, 0, 0, 0, 0, 0]

pub fn property(name: Str, take value: Part) -> Part { :entry([:string(name), :variant(value)]) }

pub fn device_paths() -> List<Text> { List.filled_by(10_000, i => "/d/{i}") }

// An `a{oa{sa{sv}}}`, as an object manager replies with. `address_of` is given each device's index.
pub fn devices(address_of: fn(Size) -> Text?) -> Spliced {
  seen = Part.values(Values.parse("t", [1, 0, 0, 0, 0, 0, 0, 0]))
  paths = device_paths()
  addresses = List.filled_by(paths.size, i => address_of(i))
  var entries = List<Part>()
  for i, path in paths {
    var properties: List<Part> = [property("Name", :string("n")), property("Seen", seen)]
    if addresses[i] is some(address) { properties.insert(1, property("Address", :string(address))) }
    interface = Part.entry([:string("x.Device"), :array(`{sv}`, properties)])
    entries.push(:entry([:object_path(path), :array(`{sa{sv}}`, [interface])]))
  }

  join([:array(`{oa{sa{sv}}}`, entries)])
}

pub fn address_path(device: Str) -> List<Step> {
  [:at(0), :key(:object_path(device)), :key(:string("x.Device")), :key(:string("Address"))]
}

pub const byte_count = 15_000_000
const wrappings = 30

// An `av` that holds 60 MB of bytes, wrapped 30 times in a variant and another `av`. All of the
// bytes are 1 but the last.
pub fn wrapped_bytes(last: u8) -> List<u8> {
  var bytes = List<u8>()
  for level in reverse 1..=wrappings {
    bytes.put_le32(u32(4 * byte_count + 8 * level))
    bytes.extend([2, 'a', 'v', 0])
  }

  bytes.put_le32(4 * byte_count)
  for _ in 1..byte_count { bytes.extend([1, 'y', 0, 1]) }
  bytes.extend([1, 'y', 0, last])
  bytes
}

pub fn last_byte_path() -> List<Step> {
  List.filled(1 + 2 * wrappings, Step.at(0)) + [:at(byte_count - 1), :at(0)]
}
