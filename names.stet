// Checks that each name in a layout and its order means one thing.

import ./component { Component }
import ./problem { Problem }

pub fn check(layout: Component, order: [Text]) {
  var choices = Map<Str, read Component>()
  add_choices(layout, edit choices)
  for name in order {
    if not choices.has(name) { fail Problem.unknown_choice(name) }
  }
}

fn add_choices(component: Component, edit choices: Map<Str, read Component>) {
  from component

  if component.kind is :choice(name, alternative_names) {
    if choices.get(name) is some(earlier) {
      // Copies narrow in step. Two different choices wouldn't, and a lookup has only one answer for
      // a name.
      if earlier != component { fail Problem.conflicting_choices(name) }
      return
    }

    if Set.of(alternative_names).size < alternative_names.size {
      fail Problem.repeated_alternative(name)
    }

    choices[name] = component
  }

  for child in component.children { add_choices(child, edit choices) }
}
