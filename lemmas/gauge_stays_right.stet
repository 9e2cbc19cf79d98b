// Shows that a gauge's widths are right when it's made, and after a pick changes.

import ../choices { Choices }
import ../component { Component, Kind }
import ../gauge { Gauge, resized }
import ../staircase { Width }
import ../terms/gauges { is_gauge_of, is_width_of, widths_of }
import ../terms/layouts { has_choice }
import ../terms/picks { width_with }
import ../terms/widths { largest, side_by_side }

// Stopping at the largest Int in each child gives the same as stopping there in their parent.
pub proof fn widths_add_up(
  component: Component,
  children: [Gauge],
  choices: Choices,
  picks: [Size],
) {
  require children.size == component.children.size
  require every at, child in children { is_gauge_of(child, component.children[at], choices, picks) }

  spec width = min(width_with(component, choices, picks), Int.max_value())
  claim if component.kind is :row(gap) {
    min(side_by_side(widths_of(children), gap), Int.max_value()) == width
  }

  claim if component.kind is :stack { largest(widths_of(children)) == width }

  exact = component.children.map(child => width_with(child, choices, picks))
  stored = widths_of(children)
  prove every at, own in stored { own == min(exact[at], Int.max_value()) }
}

pub proof fn resizing_adds_up(kind: Kind, width: Width, widths: [Int], at: Size, after: Width) {
  require is_width_of(width, kind, widths), at < widths.size, 0 <= widths[at] <= Int.max_value()
  require every own in widths { own >= 0 }
  claim if resized(kind, width, widths[at], after) is some(own) {
    is_width_of(own, kind, widths.with_item_at(at, after))
  }
}

// A choice makes no difference to a component that has no copy of it.
pub proof fn is_untouched(
  gauge: Gauge,
  component: Component,
  choices: Choices,
  picks: [Size],
  choice: Size,
  pick: Size,
) {
  require is_gauge_of(gauge, component, choices, picks), choice < picks.size
  require choice < choices.size, not has_choice(component, choices.key_at(choice))

  spec changed = picks.with_item_at(choice, pick)
  claim is_gauge_of(gauge, component, choices, changed)
  claim width_with(component, choices, changed) == width_with(component, choices, picks)

  prove every at, child in component.children {
    is_gauge_of(gauge.children[at], child, choices, changed)
      and width_with(child, choices, changed) == width_with(child, choices, picks)
  } by {
    is_untouched(gauge.children[at], child, choices, picks, choice, pick)
  }
}
