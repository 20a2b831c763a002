// Looks up and edits the largest values, and checks that depth and the number of edits don't
// multiply the time.
import ../bench/shapes
import ../splice { Edit, Part, Problem, Step, Values, join }
import ./support/checks { array_limit, check, time_of }

fn problem_with(part: Part) -> Problem? {
  _ = join([part]) catch problem { return problem }
  none
}

fn check_devices() {
  address = "00:11:22:33:44:55"
  reply = shapes.devices(_ => address)
  values = Values.parse(reply.signature, reply.bytes)
  hide = Edit.replace(shapes.address_path("/d/5000") + [:at(0)], :string("hidden"))
  hidden = join([values.edited([hide])])
  expected = shapes.devices(i => if i == 5000 { "hidden" } else { address })
  check("one address is hidden", hidden.bytes == expected.bytes)
  check("seven runs are kept", 7 <= hidden.stretches <= 28)

  devices = shapes.device_paths()
  edits = devices.map(device => Edit.remove(shapes.address_path(device)))
  check(
    "every address is removed",
    join([values.edited(edits)]).bytes == shapes.devices(_ => none).bytes,
  )
  check("that's quick", time_of(() => join([values.edited(edits)]).bytes.size) < 500ms)
}

fn check_full_array() {
  var source = List<u8>()
  source.put_le32(array_limit)
  source.grow_by(array_limit, 7)
  full = Values.parse("ay", source)
  insert = Edit.insert([:at(0)], array_limit, :byte(7))
  check("a byte too many is refused", problem_with(full.edited([insert])) == :array_too_long)
  for position in [0, array_limit - 1] {
    edited = full.edited([copy insert, :remove([:at(0), :at(position)])])
    check("a removal makes room for it", join([edited]).bytes == source)
  }
}

// Reading the values again at each level would take 30 to 60 times as long as parsing them.
fn check_deep(what: Str, signature: Str, source: [u8], path: [Step], edits: [Edit]) {
  values = Values.parse(signature, source)
  limit = time_of(() => Values.parse(signature, source).bytes().size) * 8
  check("a lookup in {what} is quick", time_of(() => values.lookup(path)?.start() else 0) < limit)
  check("editing {what} is quick", time_of(() => join([values.edited(edits)]).bytes.size) < limit)
}

fn check_wrapped_arrays() {
  (source, path) = (shapes.wrapped_bytes(3), shapes.last_byte_path())
  values = Values.parse("av", source)
  edits = [Edit.replace(path, :byte(2))]
  check("the last byte is found", values.lookup(path)?.bytes() == [3])
  check("it's replaced", join([values.edited(edits)]).bytes == shapes.wrapped_bytes(2))
  check_deep("wrapped arrays", "av", source, path, edits)
}

// No array's length says where these end. Each level has an edit after the one that goes deeper.
fn check_wrapped_structs() {
  var tree = join([:variant(:byte(1))])
  for _ in 0..3 {
    branches = List.filled(200, Part.values(Values.parse("v", tree.bytes)))
    tree = join([:variant(:structure(branches))])
  }

  var part = Part.values(Values.parse("v", tree.bytes))
  var path: List<Step> = [:at(0)], edits = List<Edit>()
  for _ in 0..28 {
    part = :variant(:structure([part, :byte(1)]))
    edits.push(:replace(path + [:at(0), :at(1)], :byte(1)))
    path.extend([:at(0), :at(0)])
  }

  for _ in 0..3 { path.extend([:at(0), :at(199)]) }
  edits.push(:replace(path + [:at(0)], :byte(1)))
  source = join([part]).bytes
  check("the same bytes go back", join([Values.parse("v", source).edited(edits)]).bytes == source)
  check_deep("wrapped structs", "v", source, path, edits)
}

fn main() {
  check_devices()
  check_full_array()
  check_wrapped_arrays()
  check_wrapped_structs()
}
