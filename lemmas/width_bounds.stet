// Shows that one width is no greater than another.

import ../choices { Choices }
import ../component { Component }
import ../plan { Plan }
import ../staircase { Stage, Width }
import ../terms/arrangements { Arrangement, is_complete, shows_child, width_of }
import ../terms/layouts { is_plain }
import ../terms/picks { are_picks_for, have_plain_widths, is_no_wider, width_with }
import ../terms/plans { widths_at }
import ../terms/widths { largest, least_width, richest_width, side_by_side }

pub proof fn start_is_no_wider(widths: [Int], gap: Width, count: Int) {
  require 0 <= count <= widths.size
  claim side_by_side(widths[..count], gap) <= side_by_side(widths, gap)
}

pub proof fn never_widens(children: [Plan], gap: Width, earlier: Stage, later: Stage) {
  require earlier <= later
  claim side_by_side(widths_at(children, later), gap)
    <= side_by_side(widths_at(children, earlier), gap)
  claim largest(widths_at(children, later)) <= largest(widths_at(children, earlier))
}

pub proof fn none_is_narrower(component: Component, shown: Arrangement) {
  require is_complete(component, shown)
  claim width_of(component, shown) >= least_width(component)

  prove every at, child in component.children {
    if shows_child(component, shown, at) { width_of(child, shown) >= least_width(child) }
  } by {
    none_is_narrower(child, shown)
  }
}

// `least_width` is as narrow as any picks get.
pub proof fn no_picks_are_narrower(component: Component, choices: Choices, picks: [Size]) {
  require are_picks_for(component, choices, picks)
  claim width_with(component, choices, picks) >= least_width(component)

  prove every child in component.children {
    width_with(child, choices, picks) >= least_width(child)
  } by {
    no_picks_are_narrower(child, choices, picks)
  }
}

// If no choice gets wider, the layout doesn't.
pub proof fn narrower_picks_fit(
  component: Component,
  choices: Choices,
  picks: [Size],
  other: [Size],
) {
  require have_plain_widths(choices, component), picks.size == other.size == choices.size
  require every number, pick in picks { is_no_wider(choices.value_at(number), pick, other[number]) }
  claim width_with(component, choices, picks) <= width_with(component, choices, other)

  prove every child in component.children {
    width_with(child, choices, picks) <= width_with(child, choices, other)
  } by {
    narrower_picks_fit(child, choices, picks, other)
  }

  prove every child in component.children {
    if is_plain(child) {
      width_with(child, choices, picks) == richest_width(child)
        and width_with(child, choices, other) == richest_width(child)
    }
  } by {
    plain_width(child, choices, picks)
  }
}

proof fn plain_width(component: Component, choices: Choices, picks: [Size]) {
  require is_plain(component)
  claim width_with(component, choices, picks) == richest_width(component)

  prove every child in component.children {
    width_with(child, choices, picks) == richest_width(child)
  } by {
    plain_width(child, choices, picks)
  }
}
