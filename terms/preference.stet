// Says which of two arrangements the order prefers. It's all in terms of the layout and of names.

import ../component { Component }
import ./arrangements { Arrangement, pick_in }
import ./layouts { is_named }
import ./widths { largest }

// The position of the alternative that an arrangement gives the choice of this name, or else 0.
pub spec fn position_in(shown: Arrangement, component: Component, name: Text) -> Int {
  claim 0 <= result <= Size.max_items()

  if is_named(component, name) { return pick_in(shown, component) else 0 }
  largest(component.children.map(child => position_in(shown, child, name)))
}

// The entry that names a choice for the nth time gives up its nth alternative.
pub spec fn concedes(shown: Arrangement, layout: Component, order: [Text], at: Int) -> Bool {
  if not (0 <= at < order.size) { return false }

  name = order[at]
  position_in(shown, layout, name) > order[..at].count(turn => turn == name)
}

// `one` does without the latest concession that only one of the two makes.
pub spec fn prefers(
  layout: Component,
  order: [Text],
  one: Arrangement,
  other: Arrangement,
) -> Bool {
  any latest in 0..order.size {
    concedes(other, layout, order, latest)
      and not concedes(one, layout, order, latest)
      and every later in latest + 1..order.size {
        concedes(one, layout, order, later) == concedes(other, layout, order, later)
      }
  }
}
