// Says what it means for a sparing table's ranges to be right, taken together.

import ../choices { Choices, Picks }
import ../component { Component }
import ../plan { Plan }
import ../sparing { Sparing }
import ../staircase { Stage, Width }
import ./picks { are_picks_for, is_no_poorer, picks_at_stage, width_with }
import ./searches { is_made_for }

// It's right so far, and reaches down to the ordinary plan's least width.
pub spec fn is_sparing_of(own: Sparing, plan: Plan, layout: Component, order: [Text]) -> Bool {
  is_sparing_so_far(own, plan, layout, order) and own.narrowest() == plan.stairs.last().width
}

// It's for this layout and order, starts where the ordinary plan does, and is never poorer.
pub spec fn is_sparing_so_far(own: Sparing, plan: Plan, layout: Component, order: [Text]) -> Bool {
  own.layout == layout
    and is_made_for(plan, layout, order, own.choices, own.concessions)
    and own.widths[0] == plan.width_at(0)
    and own.narrowest() >= plan.stairs.last().width
    and is_never_poorer_than(own, plan)
}

// Each range's picks are no poorer than the ordinary table's at its top width.
spec fn is_never_poorer_than(own: Sparing, plan: Plan) -> Bool {
  every at, picks in own.picks_by_range {
    is_no_poorer(picks, picks_at_stage(own.choices, top_stage(plan, own.widths, at)))
  }
}

// The ordinary plan's stage at the top width of a sparing range. The first range has no top width.
pub spec fn top_stage(plan: Plan, widths: [Width], at: Int) -> Stage {
  if 0 < at <= widths.size and widths[at - 1] > 0 {
    plan.stairs.for_width(widths[at - 1] - 1).stage
  } else {
    0
  }
}

// Each range's picks exist, and need just its width.
pub spec fn are_widths_of(
  widths: [Width],
  layout: Component,
  choices: Choices,
  picks_by_range: [Picks],
) -> Bool {
  widths.size == picks_by_range.size and every at, width in widths {
    are_picks_for(layout, choices, picks_by_range[at])
      and width == width_with(layout, choices, picks_by_range[at])
  }
}

pub spec fn only_get_poorer(picks_by_range: [Picks]) -> Bool {
  every later in 0..picks_by_range.size {
    every earlier in 0..later { is_no_poorer(picks_by_range[earlier], picks_by_range[later]) }
  }
}
