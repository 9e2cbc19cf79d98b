// Says which of two arrangements the order prefers, for the claims to use. It's all in terms of the
// layout and of names. None of this runs.

import ./arrangement { Arrangement, is_complete, pick_in }
import ./component { Component }
import ./meaning { largest }
import ./picking { is_plain }
import ./validity { contains, has_choice, is_named }

// No choice is inside another.
pub spec fn is_flat(layout: Component) -> Bool {
  every part: Component {
    if contains(layout, part) and part.kind is :choice(_, _) {
      every child in part.children { is_plain(child) }
    }
  }
}

// The position of the alternative that an arrangement gives the choice of this name, or else 0.
pub spec fn position_in(shown: Arrangement, component: Component, name: Text) -> Int {
  claim 0 <= result <= Size.max_items()

  if is_named(component, name) { return pick_in(shown, component) else 0 }
  largest(component.children.map(child => position_in(shown, child, name)))
}

// The entry that names a choice for the nth time gives up its nth alternative.
pub spec fn concedes(shown: Arrangement, layout: Component, order: [Text], at: Int) -> Bool {
  if not (0 <= at < order.size) { return false }

  name = order[at]
  position_in(shown, layout, name) > order[..at].count(turn => turn == name)
}

// `one` does without the latest concession that only one of the two makes.
pub spec fn prefers(
  layout: Component,
  order: [Text],
  one: Arrangement,
  other: Arrangement,
) -> Bool {
  any latest in 0..order.size {
    concedes(other, layout, order, latest)
      and not concedes(one, layout, order, latest)
      and every later in latest + 1..order.size {
        concedes(one, layout, order, later) == concedes(other, layout, order, later)
      }
  }
}

// `position_in` lives up to its name.
pub proof fn finds_the_position(
  shown: Arrangement,
  component: Component,
  name: Text,
  position: Int,
) {
  require every part: Component {
    if contains(component, part) and is_named(part, name) { pick_in(shown, part) == position }
  }

  claim position_in(shown, component, name)
    == if has_choice(component, name) { position } else { 0 }

  prove every child in component.children {
    position_in(shown, child, name) == if has_choice(child, name) { position } else { 0 }
  } by {
    finds_the_position(shown, child, name, position)
  }
}

// If no choice is inside another, they're all on screen.
pub proof fn all_are_shown(shown: Arrangement, component: Component, choice: Component) {
  require is_flat(component), is_complete(component, shown)
  require contains(component, choice), choice.kind is :choice(_, _)
  claim pick_in(shown, choice) is not none

  if component == choice { return }
  at = component.children.find_where(child => contains(child, choice)) else return
  plain_has_no_choice(component.children[at], choice)
  all_are_shown(shown, component.children[at], choice)
}

proof fn plain_has_no_choice(component: Component, choice: Component) {
  require contains(component, choice), choice.kind is :choice(_, _)
  claim not is_plain(component)

  if component.children.first_where(child => contains(child, choice)) is some(child) {
    plain_has_no_choice(child, choice)
  }
}
