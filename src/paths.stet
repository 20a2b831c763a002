// Finds a nested value by the steps that lead to it.

import ./cursor { Cursor }
import ./parts { Part }
import ./signature as signatures
import ./values { Values }
import ./wire { Fault, Problem }

pub type Step =
  // A position from 0, among the starting values or among what the last step's value holds.
  | at(Size)
  // One basic value. It follows a step to a dictionary, and picks the value that has this key.
  | key(Part)

pub fn lookup(values: Values, path: [Step]) -> Values? fails Problem {
  from values

  if path.is_empty() { return values }
  try_path(Cursor(values), path) catch fault { fail :bad_path(fault) }
}

fn try_path(take cursor: Cursor, path: [Step]) -> Values? fails Fault {
  from cursor

  proved require not path.is_empty()

  for index, step in path {
    if index > 0 { cursor = cursor.inside() else fail :not_a_container }
    match step {
      :at(position) => _ = cursor.skip(position)
      :key(part) => cursor = try value_for(encoded_key(part, cursor), cursor)
    }

    if cursor.is_done() { return none }
  }

  cursor.value()
}

// The bytes that the key would have among these entries, so that they can be compared.
pub fn encoded_key(part: Part, entries: Cursor) -> List<u8> fails Fault {
  claim if succeeds { entries.key_type() is not none }

  code = entries.key_type() else fail :no_dictionary
  key = parts.join([part], [], entries.order) catch _ { fail :bad_key }
  if key.signature.size != 1 or not signatures.is_basic(key.signature[0]) { fail :bad_key }
  if key.signature[0] != code { fail :no_dictionary }
  key.bytes
}

// Every entry is compared, since a receiver might take either of two with the same key.
fn value_for(key: [u8], take entries: Cursor) -> Cursor? fails Fault {
  from entries

  proved require entries.key_type() is not none

  var found: Cursor? = none
  while not entries.is_done() {
    // Passing an entry doesn't leave the dictionary.
    invariant entries.key_type() is not none
    decreases entries.place().bytes.size - entries.place().at

    if entries.next_key() == key {
      if found is not none { fail :repeated_key }
      found = entries.inside()
    }

    entries.step()
  }

  var members = try found
  _ = members.skip(1)
  members
}
