// Says what names.stet has found out, partway through a layout.

import ../component { Component }
import ../problem { Problem }
import ./layouts { contains }
import ./validity { are_distinct }

// Every choice in a component is the one that's recorded for its name, and repeats no alternative.
pub spec fn is_checked(component: Component, choices: Map<Str, read Component>) -> Bool {
  every part: Component {
    if contains(component, part) and part.kind is :choice(name, alternative_names) {
      choices.get(name) == part and are_distinct(alternative_names)
    }
  }
}

pub spec fn is_refused(
  part: Component,
  choices: Map<Str, read Component>,
  problem: Problem,
) -> Bool {
  part.kind is :choice(name, alternative_names) and match problem {
    :conflicting_choices(own) => own == name and choices.get(name) is some(known) and known != part
    :repeated_alternative(own) => own == name and not are_distinct(alternative_names)
    else => false
  }
}
