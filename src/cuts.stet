// Cuts some values into the runs that are kept, and rebuilds the containers around each cut.

part proofs/cuts

import ./cursor { Cursor }
import ./parts { Edited, Part }
import ./values as checked { Values }
import ./definitions/cutting { Tally, tally }
import ./definitions/format
import ./definitions/joined { holders_in, part_holders }

// A change among some neighboring values. Whatever follows the last one is kept.
pub data Cut {
  kept: Int?,  // How many values come before it since the last cut, or none for all that are left.
  added: List<Part> = [],
  fate: Fate = :stays,  // What becomes of the value after those.
}

pub type Fate =
  | stays  // It begins the next run, if there is such a value.
  | dropped
  | entered(List<Cut>)

// Edited values are opened up, so that only containers nest, and their limit bounds the stack.
pub fn Cut.add(edit self, take part: Part) {
  if part is :edited(edited) { @added.extend(edited.parts) } else { @added.push(part) }
}

// The offset, if there is one, is added to the descriptors that are kept.
pub fn apply(values: Values, cuts: [Cut], offset: u32? = none) -> Part {
  claim cutting.is_cut(result, values, cuts, offset)
  claim part_holders(result) == tally(values.place(), cuts).all_holders(offset)

  if cuts.is_empty() {
    proof checked.place_is_true(values)
    return if offset is some(given) { :renumbered(values, given) } else { :values(values) }
  }

  var cursor = Cursor(values), numbering = Numbering { offset }
  :edited(Edited { parts: parts_for(edit cursor, cuts, edit numbering) })
}

// The runs count as one part under the rules for descriptors. So once one of them has held a
// descriptor, the rest are renumbered by 0, and can't clash with it.
type Numbering { offset: u32?, has_holder: Bool = false }

// Passes over up to this many values, or over all that are left, and returns them as one part.
fn keep(edit cursor: Cursor, count: Int?, edit numbering: Numbering) -> Part? {
  spec kept = (old cursor).place().run(count)
  claim cursor.place() == (old cursor).place().past(count) and cursor.has_moved_on(old cursor)
  claim (result is none) == kept.is_done()
  claim if result is some(part) { cutting.is_run(part, kept, numbering.offset) }
  claim numbering.has_counted(
    old numbering,
    if result is some(part) { part_holders(part) } else { 0 },
    Tally { kept: format.descriptor_count(kept.pieces()) },
  )

  run = try cursor.run(count)
  proof checked.place_is_true(run)
  if numbering.offset is not none or numbering.has_holder {
    return :renumbered(run, numbering.offset else 0)
  }

  var search = Cursor(run)
  numbering.has_holder = search.finds_descriptor()
  :values(run)
}

fn parts_for(edit cursor: Cursor, cuts: [Cut], edit numbering: Numbering) -> List<Part> {
  spec start = (old cursor).place()
  claim cursor.has_moved_on(old cursor)
  claim cutting.are_cut(result, start, cuts, numbering.offset)
  claim numbering.has_counted(old numbering, holders_in(result), tally(start, cuts))

  var parts = List<Part>()
  for done, cut in cuts {
    invariant cursor.place() == cutting.after_cuts(start, cuts[..done])
      and cursor.has_moved_on(old cursor)
    invariant cutting.make_cuts(parts, start, cuts[..done], numbering.offset)
    invariant numbering.has_counted(
      old numbering,
      holders_in(parts),
      cutting.tally_of_cuts(start, cuts[..done]),
    )

    spec before = parts
    spec place = cursor.place()
    if keep(edit cursor, cut.kept, edit numbering) is some(run) { parts.push(run) }
    spec with_run = parts
    proof holders_of_both(parts, cut.added)
    parts.extend(cut.added)
    if cut.fate is not :stays and cursor.is_done() { does_not_fit() }
    match cut.fate {
      :stays => {}
      :dropped => cursor.step()
      :entered(inner) => parts.push(rebuild(edit cursor, inner, edit numbering))
    }

    prove identical(parts[..before.size], before)
    prove identical(parts[before.size..][..with_run.size - before.size], with_run[before.size..])
    prove cutting.make_cut(parts[before.size..], place, cut, numbering.offset)
    prove identical(cuts[..done + 1][..done], cuts[..done])
  }

  if keep(edit cursor, none, edit numbering) is some(run) { parts.push(run) }
  parts
}

// Passes over the next value, and returns a new container in its place.
fn rebuild(edit cursor: Cursor, cuts: [Cut], edit numbering: Numbering) -> Part {
  spec place = (old cursor).place()
  proved require not cursor.is_done()
  claim cursor.place() == place.next() and cursor.has_moved_on(old cursor)
  claim cutting.is_rebuilt(result, place, cuts, numbering.offset)
  claim place.inside() is some(start)
    and numbering.has_counted(old numbering, part_holders(result), tally(start, cuts))

  outer = cursor.next_type()
  var inside = cursor.inside() else does_not_fit()
  members = parts_for(edit inside, cuts, edit numbering)
  cursor.leave(inside)
  match outer[0] {
    '(' => :structure(members)
    '{' => :entry(members)
    'a' => :array(outer[1..], members)
    else => :variant(:edited(Edited { parts: members }))
  }
}

fn does_not_fit() -> never {
  panic("cuts are only applied to the values that they were made for")
}
