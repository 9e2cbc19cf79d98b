// Checks that each name in a layout and its order means one thing.

import ./component { Component }
import ./problem { Problem }

pub fn check(layout: Component, order: [Text]) {
  var choices = Map<Str, read Component>()
  var pending: List<read Component> = [layout]
  while pending.pop() is some(component) {
    if component.kind is :choice(name, alternative_names) {
      if choices.get(name) is some(earlier) {
        // Copies narrow in step. Two different choices wouldn't, and a lookup has only one answer
        // for a name.
        if earlier != component { fail Problem.conflicting_choices(name) }
        continue
      }

      if Set.of(alternative_names).size < alternative_names.size {
        fail Problem.repeated_alternative(name)
      }

      choices[name] = component
    }

    for child in reverse component.children { pending.push(child) }
  }

  for name in order {
    if not choices.has(name) { fail Problem.unknown_choice(name) }
  }
}
