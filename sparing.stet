// Makes a sparing table, one range at a time. search.stet finds each range's picks.

import ./choices { Choices, Picks, choices_of, ordinary_picks }
import ./component { Component }
import ./concessions { Concession, concessions_of }
import ./lemmas/sparing_step_1 { ordinary_gets_poorer, ordinary_width }
import ./lemmas/width_bounds { no_picks_are_narrower }
import ./plan { Plan }
import ./routes { Route, routes_to }
import ./search { Search }
import ./staircase { Width }
import ./terms/gauges { are_routes_for }
import ./terms/plans { is_plan_of, stage_for }
import ./terms/searches { is_finished }
import ./terms/sparing_ranges {
  are_widths_of, is_sparing_of, is_sparing_so_far, only_get_poorer, top_stage,
}
import ./terms/tiling { only_get_narrower }
import ./terms/validity { has_clear_names, is_valid }

// The arrangements of a sparing table, widest first.
pub type Sparing {
  pub readonly layout: Component,
  pub readonly choices: Choices,
  pub readonly concessions: List<Concession>,

  // The picks of each range that fits, and the width that they need.
  pub readonly picks_by_range: List<Picks>,
  pub readonly widths: List<Width>,
}
  claim has_clear_names(@layout)
  claim only_get_narrower(@widths)
  claim are_widths_of(@widths, @layout, @choices, @picks_by_range)
  claim only_get_poorer(@picks_by_range)
  claim every at in 1..@widths.size {
    (above, top) = (@picks_by_range[at - 1], @widths[at - 1] - 1)
    search = Search { layout: @layout, choices: @choices, concessions: @concessions, above, top }
    is_finished(search, @picks_by_range[at])
  }

pub fn Sparing.new(layout: Component, order: [Text], plan: Plan) -> Sparing {
  proved require is_plan_of(plan, layout, order) and plan.stairs.last().stage <= order.size
  proved require is_valid(layout, order)
  claim is_sparing_of(result, plan, layout, order)

  choices = choices_of(plan, layout, proof_only(order))
  concessions = concessions_of(order, choices)
  routes = choices.keys().map(name => routes_to(layout, name))

  // The first range is the ordinary table's.
  proof ordinary_width(plan, layout, order, choices, 0)
  richest = ordinary_picks(choices, 0)
  var own = Sparing {
    layout,
    choices,
    concessions,
    picks_by_range: [richest],
    widths: [plan.width_at(0)],
  }

  while own.narrowest() > plan.stairs.last().width {
    decreases own.narrowest()

    own.add_range(plan, routes, proof_only(order))
  }

  own
}

pub fn Sparing.narrowest(self) -> Width { @widths[@widths.size - 1] }

// Adds the range just below the last one.
fn Sparing.add_range(edit self, plan: Plan, routes: [List<Route>], order: ProofOnly<List<Text>>) {
  proved require are_routes_for(routes, @layout, @choices)
  proved require is_sparing_so_far(self, plan, @layout, order)
  proved require @narrowest() > plan.stairs.last().width
  claim is_sparing_so_far(self, plan, old @layout, order) and @narrowest() < (old self).narrowest()
  claim identical(@choices, old @choices)

  last = @widths.size - 1
  search = @search_below(last)
  proof ordinary_gets_poorer(@choices, top_stage(plan, @widths, last), stage_for(plan, search.top))
  (picks, width) = search.find_picks(plan, routes, order)
  proof no_picks_are_narrower(@layout, @choices, picks)
  @picks_by_range.push(picks)
  @widths.push(width)
}

// Returns the search for the range just below the one at a position.
pub fn Sparing.search_below(self, at: Size) -> Search {
  proved require at < @widths.size and @widths[at] > 0

  Search {
    layout: @layout,
    choices: @choices,
    concessions: @concessions,
    above: @picks_by_range[at],
    top: @widths[at] - 1,
  }
}

// Returns the position of the first picks that fit in a width, or of the last if none do.
pub fn Sparing.position_for(self, width: Width) -> Size {
  claim result < @widths.size
  claim @widths[result] <= width or result == @widths.size - 1
  claim every earlier in 0..result { @widths[earlier] > width }

  min(@widths.partition_point(needed => needed > width), @widths.size - 1)
}
