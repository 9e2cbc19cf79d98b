// Checks that each name in a layout and its order means one thing.

import ./component { Component }
import ./problem { Problem }
import ./terms/checked_names { is_checked, is_refused }
import ./terms/layouts { contains, has_choice, is_named, node_count }
import ./terms/validity { has_clear_names, has_problem }

pub fn check(layout: Component, order: [Text]) {
  claim succeeds == (has_clear_names(layout) and every name in order { has_choice(layout, name) })
  claim if fails problem { has_problem(layout, order, problem) }

  var choices = Map<Str, read Component>()
  add_choices(layout, edit choices)
  for name in order {
    if not choices.has(name) { fail Problem.unknown_choice(name) }
  }
}

fn add_choices(component: Component, edit choices: Map<Str, read Component>) {
  from component

  // A choice that's already there has been checked, unless this component is inside it.
  proved require every _, known in choices {
    node_count(known) > node_count(component) or is_checked(known, choices)
  }

  claim every name, known in old choices { choices.get(name) == known }
  claim every name, known in choices {
    (old choices).has(name) or (contains(component, known) and is_named(known, name))
  }

  claim if succeeds { is_checked(component, choices) }
  claim if succeeds {
    every name, known in choices { (old choices).has(name) or is_checked(known, choices) }
  }

  claim if fails problem {
    any part: Component {
      contains(component, part) and is_refused(part, choices, problem)
    }
  }

  if component.kind is :choice(name, alternative_names) {
    if choices.get(name) is some(earlier) {
      // Copies narrow in step. Two different choices wouldn't, and a lookup has only one answer for
      // a name.
      if earlier != component { fail Problem.conflicting_choices(name) }
      return
    }

    if Set.of(alternative_names).size < alternative_names.size {
      fail Problem.repeated_alternative(name)
    }

    choices[name] = component
  }

  spec before = choices
  for at, child in component.children {
    invariant every name, known in before { choices.get(name) == known }
    invariant every name, known in choices {
      before.has(name)
        or (contains(component, known) and is_named(known, name) and is_checked(known, choices))
    }

    invariant every done in 0..at { is_checked(component.children[done], choices) }

    prove every part: Component {
      if contains(child, part) { contains(component, part) }
    }

    add_choices(child, edit choices)
  }
}
