// Links a sparing table's picks to the arrangement that a caller reads out of it, as reading.stet
// does for a plan. None of this runs.

import ./arrangement { Arrangement, pick_in, setters_of, shows_child, width_of }
import ./choices { Choices }
import ./component { Component, Content }
import ./gauge { Gauge, is_gauge_of }
import ./lookups { Selection }
import ./picking { pick_for, width_with }
import ./plan { Plan }
import ./reading {
  draws_the_selection, is_selection_for, lists_all_shown, same_children, selected_width,
}
import ./validity { contains }

// An arrangement that gives every choice its pick, on screen or not, has the width of those picks.
pub proof fn draws_all_the_picks(
  shown: Arrangement,
  component: Component,
  choices: Choices,
  picks: [Size],
) {
  require every part: Component {
    if contains(component, part) and part.kind is :choice(name, _) {
      pick_in(shown, part) == pick_for(choices, picks, name)
    }
  }

  claim width_of(component, shown) == width_with(component, choices, picks)

  prove every child in component.children {
    width_of(child, shown) == width_with(child, choices, picks)
  } by {
    draws_all_the_picks(shown, child, choices, picks)
  }
}

// The gauge has the exact width of all that an arrangement puts on screen.
pub spec fn measures(gauge: Gauge, component: Component, shown: Arrangement) -> Bool {
  gauge.children.size == component.children.size
    and gauge.width == width_of(component, shown)
    and (component.kind is not :choice(_, _) or pick_in(shown, component) == gauge.pick)
    and every at, child in component.children {
      if shows_child(component, shown, at) { measures(gauge.children[at], child, shown) }
    }
}

// If the whole fits in an Int, then so does each part that's on screen.
pub proof fn gauge_is_exact(
  gauge: Gauge,
  shown: Arrangement,
  selection: Selection,
  plan: Plan,
  component: Component,
  order: [Text],
) {
  require is_selection_for(selection, plan, component, order)
  require lists_all_shown(shown, plan, selection)
  require selection is :spared(own, picks) and is_gauge_of(gauge, component, own.choices, picks)
  require selected_width(selection, plan, component) <= Int.max_value()
  claim measures(gauge, component, shown)

  same_children(shown, selection, plan, component, order)
  draws_the_selection(shown, selection, plan, component, order)
  prove every at, child in component.children {
    if shows_child(component, shown, at) { measures(gauge.children[at], child, shown) }
  } by {
    gauge_is_exact(gauge.children[at], shown, selection, plan.children[at], child, order)
  }
}

// What a child of a stack adds to the content that sets the stack's width.
pub spec fn setters_if_widest(child: Component, stack: Component, shown: Arrangement) -> [Content] {
  if width_of(child, shown) == width_of(stack, shown) { setters_of(child, shown) } else { [] }
}
