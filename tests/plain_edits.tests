// Edits plain values in a slow and obvious way, which is written from the rules in NOTES.md. It
// must never call any of the package's code.

import ./plain { Value, contents }
import ./plain_paths { Step, follow, held_at }

pub type Edit =
  | replace(List<Step>, List<Value>)
  | remove(List<Step>)
  | insert(List<Step>, Size?, List<Value>)  // With no position, the values go at the end.

// What an edit does, and the positions of the value or the container that it does that to.
pub data Effect { target: List<Size>, action: Action }

pub type Action =
  | swap(List<Value>)
  | insert(Size, List<Value>)
  | add(Size, Value, List<Value>)  // The dictionary's size, a key and what goes with it.

pub data Refusal { index: Size, fault: Text }

// Takes the edits one by one, and stops at the first that's refused.
pub fn effects_of(values: [Value], edits: [Edit]) -> List<Effect> fails Refusal {
  var effects = List<Effect>()
  for index, change in edits {
    effect = effect_of(values, change, index) else continue
    if effects.any(earlier => add_the_same_key(earlier, effect)) {
      fail Refusal { index, fault: "key_added_twice" }
    }

    if effects.any(earlier => covers(earlier, effect) or covers(effect, earlier)) {
      fail Refusal { index, fault: "overlap" }
    }

    effects.push(effect)
  }

  effects
}

fn add_the_same_key(a: Effect, b: Effect) -> Bool {
  a.target == b.target
    and a.action is :add(_, key, _)
    and b.action is :add(_, other, _)
    and key == other
}

fn covers(outer: Effect, inner: Effect) -> Bool {
  outer.action is :swap(_) and is_within(inner.target, outer.target)
}

fn is_within(inner: [Size], outer: [Size]) -> Bool { inner.first_items(outer.size) == outer }

fn locate(values: [Value], path: [Step], index: Size) -> List<Size>? fails Refusal {
  match follow(values, path) {
    :positions(positions) => positions
    :nowhere => none
    :refused(fault) => fail Refusal { index, fault }
  }
}

fn effect_of(values: [Value], change: Edit, index: Size) -> Effect? fails Refusal {
  nowhere = Refusal { index, fault: "leads_nowhere" }
  match change {
    :replace([], _) | :remove([]) => fail Refusal { index, fault: "empty_path" }
    :remove(path) => {
      var target = try locate(values, path, index)
      if path.last() is some(:key(_)) { _ = target.pop() }
      Effect { target, action: :swap([]) }
    }
    :replace(path, new) => {
      if locate(values, path, index) is some(target) {
        return Effect { target, action: :swap(new) }
      }

      :key(key) = path[path.size - 1] else fail nowhere
      target = locate(values, path[..path.size - 1], index) else fail nowhere
      Effect { target, action: :add((try held_at(values, target)).size, key, new) }
    }
    :insert(path, position, new) => {
      target = locate(values, path, index) else fail nowhere
      held = held_at(values, target) else fail Refusal { index, fault: "not_a_container" }
      if (position else 0) > held.size { fail nowhere }
      Effect { target, action: :insert(position else held.size, new) }
    }
  }
}

// The edited values, as they'd be put together by hand.
pub type Item =
  | run(List<Size>, Size, Size)  // Where a container is, and a range of the values that it holds.
  | new(List<Value>)
  | added(Value, List<Value>)
  | rebuilt(Value, List<Item>)  // A container as it was, and what it now holds.

pub fn items_of(held: [Value], effects: [Effect], container: [Size] = []) -> List<Item> {
  var items = List<Item>()
  for position in 0..=held.size {
    for effect in effects.filter(effect => effect.target == container) {
      match effect.action {
        :insert(at, new) if at == position => items.push(:new(new))
        :add(at, key, new) if at == position => items.push(:added(key, new))
        else => {}
      }
    }

    value = held.get(position) else break
    here: List<Size> = container + [position]
    within = effects.filter(effect => is_within(effect.target, here))
    if within is [only] and only.target == here and only.action is :swap(new) {
      items.push(:new(new))
    } else if not within.is_empty() {
      items.push(:rebuilt(value, items_of(contents(value) else [], within, here)))
    } else if items.last() is some(:run(_, start, _)) {
      items[items.size - 1] = :run(copy container, start, position + 1)
    } else {
      items.push(:run(copy container, position, position + 1))
    }
  }

  items
}

pub fn run_values(values: [Value], container: [Size], start: Size, end: Size) -> List<Value> {
  copy (held_at(values, container) else panic("it's a container"))[start..end]
}

// The values that the items stand for, if each variant among them holds just one.
pub fn values_of(items: [Item], values: [Value], offset: u32) -> List<Value> {
  items.flat_map(item => match item {
    :run(container, start, end) =>
      plain.renumbered(run_values(values, container, start, end), offset)
    :new(new) => new
    :added(key, new) => [Value.entry([key] + new)]
    :rebuilt(outer, inner) => {
      held = values_of(inner, values, offset)
      [
        match outer {
          :array(element, _) => Value.array(element, held)
          :structure(_) => :structure(held)
          :entry(_) => :entry(held)
          else => :variant(held[0])
        },
      ]
    }
  })
}
