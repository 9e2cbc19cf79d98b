// Links a sparing table's picks to the arrangement that a caller reads out of it, as reading.stet
// does for a plan. None of this runs.

import ./arrangement { Arrangement, is_complete, is_on_screen, pick_in, shows_child, width_of }
import ./choices { Choices }
import ./component { Component }
import ./gauge { Gauge, is_gauge_of }
import ./picking { are_picks_for, pick_for, picks_form, shows_with, width_with }
import ./validity { contains, has_clear_names }

pub spec fn has_picks(
  shown: Arrangement,
  component: Component,
  choices: Choices,
  picks: [Size],
) -> Bool {
  every name: Text {
    every form: Text {
      if shows_with(component, choices, picks, name, form) { shown.get(name) == form }
    }
  }
}

// Whatever is shown was picked by some choice in the layout.
proof fn picked_by_a_part(
  component: Component,
  choices: Choices,
  picks: [Size],
  name: Text,
  form: Text,
) {
  require shows_with(component, choices, picks, name, form)
  claim any part: Component {
    contains(component, part) and picks_form(part, choices, picks, name, form)
  }

  if not picks_form(component, choices, picks, name, form) {
    child = component.children.first_where(child => shows_with(child, choices, picks, name, form))
      else return
    picked_by_a_part(child, choices, picks, name, form)
  }
}

// A name never stands for two alternatives at once.
pub proof fn one_pick_for_a_name(
  layout: Component,
  choices: Choices,
  picks: [Size],
  name: Text,
  form: Text,
  other_form: Text,
) {
  require has_clear_names(layout)
  require shows_with(layout, choices, picks, name, form),
    shows_with(layout, choices, picks, name, other_form)
  claim form == other_form

  picked_by_a_part(layout, choices, picks, name, form)
  picked_by_a_part(layout, choices, picks, name, other_form)
}

// A choice that's shown has the position that its pick says.
pub proof fn shown_as_picked(
  layout: Component,
  choices: Choices,
  picks: [Size],
  choice: Component,
  name: Text,
  form: Text,
) {
  require has_clear_names(layout),
    contains(layout, choice),
    shows_with(layout, choices, picks, name, form)
  claim if choice.kind is :choice(own, forms) and own == name {
    forms.find(form) == pick_for(choices, picks, name)
  }

  picked_by_a_part(layout, choices, picks, name, form)
}

// An arrangement that has these picks puts the same choices on screen, and has the same width.
pub proof fn draws_the_picks(
  shown: Arrangement,
  component: Component,
  choices: Choices,
  picks: [Size],
) {
  require are_picks_for(component, choices, picks),
    has_picks(shown, component, choices, picks),
    has_clear_names(component)
  claim is_complete(component, shown)
  claim width_of(component, shown) == width_with(component, choices, picks)

  same_children(shown, component, choices, picks)
  prove every at, child in component.children {
    if shows_child(component, shown, at) {
      is_complete(child, shown) and width_of(child, shown) == width_with(child, choices, picks)
    }
  } by {
    draws_the_picks(shown, child, choices, picks)
  }
}

pub proof fn same_on_screen(
  shown: Arrangement,
  component: Component,
  choices: Choices,
  picks: [Size],
  name: Text,
) {
  require are_picks_for(component, choices, picks),
    has_picks(shown, component, choices, picks),
    has_clear_names(component)
  claim is_on_screen(component, shown, name)
    == (shown.get(name) is some(form) and shows_with(component, choices, picks, name, form))

  same_children(shown, component, choices, picks)
  prove every at, child in component.children {
    if shows_child(component, shown, at) {
      is_on_screen(child, shown, name)
        == (shown.get(name) is some(form) and shows_with(child, choices, picks, name, form))
    }
  } by {
    same_on_screen(shown, child, choices, picks, name)
  }
}

// It goes into the same children as the picks do, and has their picks too.
proof fn same_children(shown: Arrangement, component: Component, choices: Choices, picks: [Size]) {
  require are_picks_for(component, choices, picks),
    has_picks(shown, component, choices, picks),
    has_clear_names(component)
  claim if component.kind is :choice(name, _) {
    pick_in(shown, component) == pick_for(choices, picks, name)
  }

  claim every at, child in component.children {
    if shows_child(component, shown, at) {
      has_picks(shown, child, choices, picks) and has_clear_names(child)
    }
  }

  if component.kind is :choice(name, forms) {
    prove shows_with(component, choices, picks, name, forms[pick_for(choices, picks, name)])
  }
}

// So does one that gives every choice its pick, whether it's on screen or not.
pub proof fn draws_all_the_picks(
  shown: Arrangement,
  component: Component,
  choices: Choices,
  picks: [Size],
) {
  require every part: Component {
    if contains(component, part) and part.kind is :choice(name, _) {
      pick_in(shown, part) == pick_for(choices, picks, name)
    }
  }

  claim width_of(component, shown) == width_with(component, choices, picks)

  prove every child in component.children {
    width_of(child, shown) == width_with(child, choices, picks)
  } by {
    draws_all_the_picks(shown, child, choices, picks)
  }
}

// The gauge has the exact width of all that an arrangement puts on screen.
pub spec fn measures(gauge: Gauge, component: Component, shown: Arrangement) -> Bool {
  gauge.children.size == component.children.size
    and gauge.width == width_of(component, shown)
    and (component.kind is not :choice(_, _) or pick_in(shown, component) == gauge.pick)
    and every at, child in component.children {
      if shows_child(component, shown, at) { measures(gauge.children[at], child, shown) }
    }
}

// If the whole fits in an Int, then so does each part that's on screen.
pub proof fn gauge_is_exact(
  gauge: Gauge,
  shown: Arrangement,
  component: Component,
  choices: Choices,
  picks: [Size],
) {
  require are_picks_for(component, choices, picks),
    has_picks(shown, component, choices, picks),
    has_clear_names(component)
  require is_gauge_of(gauge, component, choices, picks),
    width_with(component, choices, picks) <= Int.max_value()
  claim measures(gauge, component, shown)

  same_children(shown, component, choices, picks)
  prove every at, child in component.children {
    if shows_child(component, shown, at) { measures(gauge.children[at], child, shown) }
  } by {
    gauge_is_exact(gauge.children[at], shown, child, choices, picks)
  }
}
