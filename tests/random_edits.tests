// Compares random edits with the plain ones, and with the same containers built by hand.

import random { Rng }
import splice { Order, Part, Values, join }
import ./path_samples { Pool, keys_in }
import ./plain { Value, descriptors, encode, signature_of }
import ./plain_decoder
import ./plain_edits { Edit, Item, effects_of, items_of, run_values, values_of }
import ./plain_paths { follow, held_at, value_at }
import ./samples { filler }

fn random_edit(edit rng: Rng, values: [Value]) -> Edit {
  path = path_samples.path(edit rng, values, 0.03)
  found = if follow(values, path) is :positions(positions) { positions } else { [] }
  held = held_at(values, found) else []

  // What's already there is the likeliest to have a type that fits.
  var new = samples.values(edit rng)
  if rng.chance(0.6) { new = [:variant(new.first() else plain.string(""))] }
  if held is [:entry([present, value]), ..] and rng.chance(0.4) {
    key = path_samples.key(edit rng, signature_of([present])[0])
    :replace(path + [:key(key)], if rng.chance(0.7) { [value] } else { new })
  } else if rng.chance(0.4) {
    if not found.is_empty() and rng.chance(0.6) { new = [value_at(values, found)] }
    :replace(path, new)
  } else if rng.chance(0.5) or (held_at(values, found) is none and rng.chance(0.9)) {
    :remove(path)
  } else {
    if not held.is_empty() and rng.chance(0.7) { new = [held[rng.below(held.size)]] }
    :insert(path, if rng.chance(0.7) { rng.below(held.size + 2) } else { none }, new)
  }
}

// Most lists have no edit that's refused, and the others may have several.
fn random_edits(edit rng: Rng, values: [Value]) -> List<Edit> {
  var edits = List<Edit>()
  is_fair = rng.chance(0.7)
  for _ in 0..rng.between(1, 7) {
    edits.push(random_edit(edit rng, values))
    if is_fair and effects_of(values, edits) fails _ { _ = edits.pop() }
  }

  if not edits.is_empty() and rng.chance(0.1) { edits.push(copy edits[rng.below(edits.size)]) }
  edits
}

// All of the keys and the new values in an edit.
fn operands(change: Edit) -> List<List<Value>> {
  match change {
    :remove(path) => keys_in(path).map(key => [key])
    :replace(path, new) | :insert(path, _, new) => operands(:remove(path)) + [new]
  }
}

fn real_edit(change: Edit, pool: Pool) -> splice.Edit {
  from pool

  match change {
    :replace(path, new) => :replace(pool.steps(path), pool.part(new))
    :remove(path) => :remove(pool.steps(path))
    :insert(path, some(position), new) => :insert(pool.steps(path), position, pool.part(new))
    :insert(path, none, new) => :append(pool.steps(path), pool.part(new))
  }
}

// The runs and the new values among the items, at any depth.
fn all_of(items: [Item]) -> List<Item> {
  items.flat_map(item => if item is :rebuilt(_, inner) { all_of(inner) } else { [item] })
}

// Where a value starts within its eight bytes.
fn start_of(parsed: Values, container: [Size], position: Size) -> Size {
  var held = parsed
  for outer in container {
    held = held.items().get(outer)?.inside() else panic("it's a container")
  }

  (held.items().get(position) else panic("it holds that many")).start() % 8
}

// The pool has each run by itself, aligned as it was. A variant that doesn't hold exactly one part
// is given an empty struct, which is refused in the same way.
fn by_hand(items: [Item], values: [Value], parsed: Values, pool: Pool, offset: u32) -> List<Part> {
  from items, pool

  var parts = List<Part>()
  for item in items {
    match item {
      :run(container, start, end) => {
        run = pool.find(
          run_values(values, container, start, end),
          start_of(parsed, container, start),
          parsed.order,
        )
        parts.push(:renumbered(run, offset))
      }
      :new(new) => if not new.is_empty() { parts.push(pool.part(new)) }
      :added(key, new) => parts.push(:entry([pool.part([key]), pool.part(new)]))
      :rebuilt(outer, inner) => {
        members = by_hand(inner, values, parsed, pool, offset)
        parts.push(match outer {
          :array(element, _) => :array(element, members)
          :structure(_) => :structure(members)
          :entry(_) => :entry(members)
          else => :variant(if members is [only] { only } else { :structure([]) })
        })
      }
    }
  }

  parts
}

// How many `:values` parts hold a descriptor, with all of the runs as one unless they're
// renumbered.
fn holders(items: [Item], values: [Value], is_renumbered: Bool) -> Int {
  var kept = List<Value>(), count = 0
  for item in all_of(items) {
    match item {
      :run(container, start, end) => kept.extend(run_values(values, container, start, end))
      :new(new) => count += min(descriptors(new).size, 1)
      :added(key, new) => count += descriptors([key]).size + min(descriptors(new).size, 1)
      :rebuilt(_, _) => {}
    }
  }

  count + if is_renumbered { 0 } else { min(descriptors(kept).size, 1) }
}

// Tries some edits, and returns a word for how they ended.
fn try_edits(edit rng: Rng) -> Text {
  values = path_samples.values(edit rng)
  (signature, start, order) = (signature_of(values), rng.below(8), Order.all[rng.below(2)])
  source = encode(values, filler(start), order == :big)
  parsed = Values.parse(signature, source, start, order)

  edits = random_edits(edit rng, values)
  var pool = Pool(edit rng, edits.flat_map(change => operands(change)))
  offset: u32? = if rng.chance(0.3) { u32(rng.below(3)) } else { none }
  effects = effects_of(values, edits) catch refusal {
    expect parsed.edited(edits.map(change => real_edit(change, pool)), offset) fails :bad_edit(
      index, fault,
    )
      and index == refusal.index
      and fault.name == refusal.fault
    return refusal.fault
  }

  items = items_of(values, effects)
  for item in all_of(items) {
    :run(container, first, end) = item else continue
    pool.add(run_values(values, container, first, end), start_of(parsed, container, first), order)
  }

  edited = parsed.edited(edits.map(change => real_edit(change, pool)), offset)
  (before, new_order) = (filler(rng.below(8)), Order.all[rng.below(2)])
  if holders(items, values, offset is not none) > 1 {
    _ = join([edited], before, new_order) catch problem {
      if problem is :clashing_descriptors { return "clash" }
      expect join(by_hand(items, values, parsed, pool, offset else 0)) fails _
      return "wrong type"
    }

    panic("descriptors clashed, and weren't refused")
  }

  expected = join(
    by_hand(items, values, parsed, pool, offset else 0),
    before,
    new_order,
  ) catch why {
    expect join([edited], before, new_order) fails problem and problem == why
    return "wrong type"
  }

  spliced = join([edited], before, new_order)
  expect spliced == expected

  new_values = values_of(items, values, offset else 0)
  expect spliced.bytes == encode(new_values, before, new_order == :big)
  expect plain_decoder.decode(spliced.signature, spliced.bytes, before.size, new_order == :big)
    == new_values
  "joined"
}

test "edits give what the plain ones do, with the counts of containers built by hand" (seed: u64) {
  var rng = random.new(seed)
  for _ in 0..10 { _ = try_edits(edit rng) }
}

test "the random edits end in every way" {
  var rng = random.new(1)
  endings = List.filled_by(1000, _ => try_edits(edit rng))
  for ending in splice.Fault.all.map(fault => fault.name) + ["clash", "wrong type"] {
    expect endings.has(ending)
  }

  expect endings.count(ending => ending == "joined") > 200
}
