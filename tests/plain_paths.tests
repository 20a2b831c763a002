// Follows paths through plain values, in a slow and obvious way that's written from the rules in
// NOTES.md. It must never call any of the package's code.

import ./plain { Value, contents, signature_of }

pub type Step = at(Size) | key(Value)

// Where a path leads, as positions alone. A refusal has the name of its fault.
pub type Found = positions(List<Size>) | nowhere | refused(Text)

pub fn follow(values: [Value], path: [Step]) -> Found {
  var positions = List<Size>()
  for step in path {
    held = held_at(values, positions) else return :refused("not_a_container")
    match step {
      :at(position) => {
        if position >= held.size { return :nowhere }
        positions.push(position)
      }
      :key(key) => {
        if positions.is_empty() { return :refused("no_dictionary") }
        :array(element, entries) = value_at(values, positions) else return :refused("no_dictionary")
        if element[0] != '{' { return :refused("no_dictionary") }
        if contents(key) is not none { return :refused("bad_key") }
        if element[1] != signature_of([key])[0] { return :refused("no_dictionary") }
        if entries.count(entry => has_key(entry, key)) > 1 { return :refused("repeated_key") }
        positions.push(entries.find_where(entry => has_key(entry, key)) else return :nowhere)
        positions.push(1)
      }
    }
  }

  :positions(positions)
}

fn has_key(entry: Value, key: Value) -> Bool { entry is :entry([first, _]) and first == key }

// What the value at these positions holds, or the starting values if there are no positions.
pub fn held_at(values: [Value], positions: [Size]) -> List<Value>? {
  if positions.is_empty() { copy values } else { contents(value_at(values, positions)) }
}

pub fn value_at(values: [Value], positions: [Size]) -> Value {
  held = held_at(values, positions[..positions.size - 1]) else panic("it's a container")
  held[positions[positions.size - 1]]
}
