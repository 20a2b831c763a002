// Makes random paths, and gives them to the package.

import random { Rng }
import splice
import ./plain { Value }
import ./plain_paths { Step, follow, held_at }

// Returns a path that most often leads to a value. A step is wrong with about this chance.
pub fn path(edit rng: Rng, values: [Value], slip: F64) -> List<Step> {
  var steps = List<Step>()
  while rng.chance(if steps.is_empty() { 0.95 } else { 0.75 }) {
    held = if follow(values, steps) is :positions(found) { held_at(values, found) } else { none }
    count = held?.size else 0
    if rng.chance(slip) {
      steps.push(:at(count + rng.below(2)))
    } else if count > 0 {
      steps.push(:at(rng.below(count)))
    }
  }

  steps
}

pub fn steps_of(path: [Step]) -> List<splice.Step> {
  path.map(step => match step {
    :at(position) => splice.Step.at(position)
  })
}
