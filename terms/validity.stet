// Says which layouts have a table, and what it means to have each problem.

import ../component { Component }
import ../problem { Miscount, Problem }
import ./layouts { contains, has_choice, is_named }
import ./widths { richest_width }

// Each name means one thing, the order fits the choices, and every width fits in an Int.
pub spec fn is_valid(layout: Component, order: [Text]) -> Bool {
  has_clear_names(layout)
    and (every name in order { has_choice(layout, name) })
    and every part: Component {
      if contains(layout, part) { can_be_planned(part, order) }
    }
}

// Choices that share a name are copies, and a choice's alternatives have different names.
pub spec fn has_clear_names(layout: Component) -> Bool {
  every part: Component {
    if contains(layout, part) and part.kind is :choice(name, alternative_names) {
      are_distinct(alternative_names) and every other: Component {
        if contains(layout, other) and is_named(other, name) { other == part }
      }
    }
  }
}

pub spec fn can_be_planned(part: Component, order: [Text]) -> Bool {
  match part.kind {
    :content(_) | :stack => true
    :row(_) => richest_width(part) <= Int.max_value()
    :choice(name, _) => order.count(turn => turn == name) == part.children.size - 1
  }
}

// What a problem says of a layout is true.
pub spec fn has_problem(layout: Component, order: [Text], problem: Problem) -> Bool {
  if problem is :unknown_choice(name) { return order.has(name) and not has_choice(layout, name) }

  if problem is :conflicting_choices(name) {
    return any part: Component {
      contains(layout, part) and is_named(part, name) and any other: Component {
        contains(layout, other) and is_named(other, name) and other != part
      }
    }
  }

  any part: Component { contains(layout, part) and is_at_fault(part, order, problem) }
}

// The problem lies in this component itself.
pub spec fn is_at_fault(part: Component, order: [Text], problem: Problem) -> Bool {
  match problem {
    :no_alternatives(name) => is_named(part, name) and part.children.size == 0
    :repeated_alternative(name) => {
      part.kind is :choice(own, names) and own == name and not are_distinct(names)
    }
    :miscounted(Miscount { choice, expected, found }) => {
      is_named(part, choice)
        and expected == part.children.size - 1
        and found == order.count(turn => turn == choice)
        and found != expected
    }
    :too_wide => part.kind is :row(_) and richest_width(part) > Int.max_value()
    :conflicting_choices(_) | :unknown_choice(_) => false
  }
}

pub spec fn are_distinct(names: [Text]) -> Bool { names.all_distinct(name => name) }
