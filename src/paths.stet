// Finds a nested value by the steps that lead to it.

import ./cursor { Cursor }
import ./values { Values }
import ./wire { Problem }

pub type Step =
  // A position from 0, among the starting values or among what the last step's value holds.
  | at(Size)

pub fn lookup(values: Values, path: [Step]) -> Values? fails Problem {
  from values

  if path.is_empty() { return values }
  var cursor = Cursor(values)
  for index, step in path {
    if index > 0 {
      cursor = cursor.inside() else fail :bad_path(:not_a_container)
    }

    match step {
      :at(position) => _ = cursor.skip(position)
    }

    if cursor.is_done() { return none }
  }

  cursor.value()
}
