// Cuts some values into the runs that are kept, and rebuilds the containers around each cut.

import ./cursor { Cursor }
import ./parts { Edited, Part }
import ./values { Values }

// A change among some neighboring values. Whatever follows the last one is kept.
pub data Cut {
  kept: Int?,  // How many values come before it since the last cut, or none for all that are left.
  added: List<Part> = [],
  fate: Fate = :stays,  // What becomes of the value after those.
}

pub type Fate =
  | stays  // It begins the next run, if there is such a value.
  | dropped
  | entered(List<Cut>)

// Edited values are opened up, so that only containers nest, and their limit bounds the stack.
pub fn Cut.add(edit self, take part: Part) {
  if part is :edited(edited) { @added.extend(edited.parts) } else { @added.push(part) }
}

// The offset, if there is one, is added to the descriptors that are kept.
pub fn apply(values: Values, cuts: [Cut], offset: u32? = none) -> Part {
  if cuts.is_empty() {
    return if offset is some(given) { :renumbered(values, given) } else { :values(values) }
  }

  var cursor = Cursor(values), numbering = Numbering { offset }
  :edited(Edited { parts: parts_for(edit cursor, cuts, edit numbering) })
}

// What's added to the descriptors in the next run, if they're renumbered.
type Numbering { offset: u32? }

// The runs count as one part under the rules for descriptors. So once one of them has held a
// descriptor, the rest are renumbered by 0, and can't clash with it.
fn Numbering.part_for(edit self, run: Values) -> Part {
  from run

  if @offset is some(offset) { return :renumbered(run, offset) }
  var search = Cursor(run)
  if search.finds_descriptor() { @offset = 0 }
  :values(run)
}

fn parts_for(edit cursor: Cursor, cuts: [Cut], edit numbering: Numbering) -> List<Part> {
  claim cursor.has_moved_on(old cursor)

  var parts = List<Part>()
  for cut in cuts {
    invariant cursor.has_moved_on(old cursor)

    if cursor.run(cut.kept) is some(run) { parts.push(numbering.part_for(run)) }
    parts.extend(cut.added)
    if cut.fate is :stays { continue }
    if cursor.is_done() { does_not_fit() }
    if cut.fate is :entered(inner) {
      parts.push(rebuild(edit cursor, inner, edit numbering))
    } else {
      cursor.step()
    }
  }

  if cursor.run(none) is some(run) { parts.push(numbering.part_for(run)) }
  parts
}

// Passes over the next value, and returns a new container in its place.
fn rebuild(edit cursor: Cursor, cuts: [Cut], edit numbering: Numbering) -> Part {
  proved require not cursor.is_done()
  claim cursor.has_moved_on(old cursor)

  outer = cursor.next_type()
  var inside = cursor.inside() else does_not_fit()
  members = parts_for(edit inside, cuts, edit numbering)
  cursor.leave(inside)
  match outer[0] {
    '(' => :structure(members)
    '{' => :entry(members)
    'a' => :array(outer[1..], members)
    else => :variant(:edited(Edited { parts: members }))
  }
}

fn does_not_fit() -> never {
  panic("cuts are only applied to the values that they were made for")
}
