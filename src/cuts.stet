// Cuts some values into the runs that are kept, and rebuilds the containers around each cut.

import ./cursor { Cursor }
import ./parts { Edited, Part }
import ./values { Values }

// A change among some neighboring values. Whatever follows the last one is kept.
pub data Cut {
  kept: Int?,  // How many values come before it since the last cut, or none for all that are left.
  added: List<Part> = [],
  fate: Fate = :stays,  // What becomes of the value after those.
}

pub type Fate =
  | stays  // It begins the next run, if there is such a value.
  | dropped
  | entered(List<Cut>)

pub fn apply(values: Values, cuts: [Cut]) -> Part {
  if cuts.is_empty() { return :values(values) }
  var cursor = Cursor(values)
  :edited(Edited { parts: parts_for(edit cursor, cuts) })
}

fn parts_for(edit cursor: Cursor, cuts: [Cut]) -> List<Part> {
  var parts = List<Part>()
  for cut in cuts {
    if cursor.run(cut.kept) is some(run) { parts.push(:values(run)) }
    parts.extend(cut.added)
    if cut.fate is :stays { continue }
    if cursor.is_done() { does_not_fit() }
    if cut.fate is :entered(inner) {
      parts.push(rebuild(edit cursor, inner))
    } else {
      cursor.step()
    }
  }

  if cursor.run(none) is some(run) { parts.push(:values(run)) }
  parts
}

// Passes over the next value, and returns a new container in its place.
fn rebuild(edit cursor: Cursor, cuts: [Cut]) -> Part {
  proved require not cursor.is_done()

  outer = cursor.next_type()
  var inside = cursor.inside() else does_not_fit()
  members = parts_for(edit inside, cuts)
  cursor.leave(inside)
  match outer[0] {
    '(' => :structure(members)
    '{' => :entry(members)
    'a' => :array(outer[1..], members)
    else => :variant(:edited(Edited { parts: members }))
  }
}

fn does_not_fit() -> never {
  panic("cuts are only applied to the values that they were made for")
}
