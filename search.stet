// Finds the picks of one range of a sparing table, by the three steps in NOTES.md.

import ./choices { Choice, Choices, Picks, ordinary_picks }
import ./component { Component }
import ./concessions { Concession }
import ./gauge { Gauge }
import ./lemmas/sparing_step_1 { ordinary_picks_are_a_start }
import ./lemmas/sparing_step_2 { what_a_try_achieves }
import ./plan { Plan }
import ./routes { Route }
import ./staircase { Width }
import ./terms/gauges { are_routes_for }
import ./terms/picks { is_no_poorer, picks_at_stage, width_with }
import ./terms/plans { stage_for }
import ./terms/searches {
  can_search, could_take_back, has_to_stay, is_candidate, is_finished, is_made_for, is_underway,
}

// All that stays the same while a range's picks are being found.
pub data Search {
  layout: read Component,
  choices: read Choices,
  concessions: [Concession],
  above: [Size],  // The picks of the range above.
  top: Width,     // The range's top width, which the picks have to fit.
}

// Returns the range's picks, and the width that they need.
pub fn Search.find_picks(
  self,
  plan: Plan,
  routes: [List<Route>],
  order: ProofOnly<List<Text>>,
) -> (Picks, Width) {
  spec ordinary = picks_at_stage(@choices, stage_for(plan, @top))
  proved require is_made_for(plan, @layout, order, @choices, @concessions)
  proved require are_routes_for(routes, @layout, @choices)
  proved require plan.stairs.last().width <= @top < Int.max_value()
    and is_no_poorer(@above, ordinary)
  claim is_candidate(self, result.0) and is_finished(self, result.0)
  claim is_no_poorer(result.0, ordinary) and result.1 == width_with(@layout, @choices, result.0)

  // Step 1: start from the ordinary table's picks at the top width.
  proof ordinary_picks_are_a_start(self, plan, order)
  var picks = ordinary_picks(@choices, plan.stairs.for_width(@top).stage)
  var gauge = Gauge.new(@layout, @choices, picks)

  // Steps 2 and 3: take back what fits, until nothing more comes back. Taking one concession back
  // can make room for another, by putting a copy of its choice off screen.
  loop {
    decreases picks.sum()

    if not @take_back_what_fits(routes, edit picks, edit gauge) { return (picks, gauge.width) }
  }
}

// Step 2: goes through the order from last to first. Returns whether anything came back.
fn Search.take_back_what_fits(
  self,
  routes: [List<Route>],
  edit picks: Picks,
  edit gauge: Gauge,
) -> Bool {
  proved require can_search(self, routes) and is_underway(self, picks, gauge, @concessions.size)
  claim is_underway(self, picks, gauge, @concessions.size) and is_no_poorer(picks, old picks)
  claim if result { picks.sum() < (old picks).sum() } else { is_finished(self, picks) }

  var has_changed = false
  for at, concession in reverse @concessions {
    invariant is_underway(self, picks, gauge, at) and is_no_poorer(picks, old picks)
    invariant if has_changed { picks.sum() < (old picks).sum() } else { picks == old picks }
    invariant has_changed
      or every done in at..@concessions.size { has_to_stay(self, old picks, @concessions[done]) }

    Concession { choice, given_up } = concession
    is_up_for_taking_back = @above[choice] <= given_up < picks[choice]
    if is_up_for_taking_back and @try_to_take_back(at, routes, edit picks, edit gauge) {
      has_changed = true
    }
  }

  has_changed
}

// Takes back the concession `at` if the layout fits without it, and returns whether it did.
fn Search.try_to_take_back(
  self,
  at: Size,
  routes: [List<Route>],
  edit picks: Picks,
  edit gauge: Gauge,
) -> Bool {
  proved require can_search(self, routes) and is_underway(self, picks, gauge, at + 1)
  proved require at < @concessions.size and could_take_back(self, picks, @concessions[at])
  claim is_underway(self, picks, gauge, at) and is_no_poorer(picks, old picks)
  claim if result {
    picks.sum() < (old picks).sum()
  } else {
    picks == old picks and has_to_stay(self, picks, @concessions[at])
  }

  // A richer alternative that's narrower leaves more room for what comes earlier in the order.
  Concession { choice, given_up } = @concessions[at]
  pick = stand_in(@choices.value_at(choice), @above[choice], given_up)
  spec tried = picks.with_item_at(choice, pick)
  proof what_a_try_achieves(self, picks, at, pick)
  gauge.set_pick(@layout, routes[choice], choice, pick, proof_only(@choices), proof_only(picks))
  if gauge.width <= @top {
    picks[choice] = pick
    return true
  }

  // It doesn't fit, so the gauge goes back to how it was.
  prove tried.with_item_at(choice, picks[choice]) == picks
  gauge.set_pick(
    @layout,
    routes[choice],
    choice,
    picks[choice],
    proof_only(@choices),
    proof_only(tried),
  )
  false
}

// Returns the alternative to try when the one at `given_up` is up for taking back. If that's plain,
// it's the narrowest of the plain ones in `richest..=given_up`, and the richest if several tie.
fn stand_in(choice: Choice, richest: Size, given_up: Size) -> Size {
  proved require richest <= given_up < choice.plain_widths.size
  claim richest <= result <= given_up
  claim if choice.plain_widths[given_up] is none {
    result == given_up
  } else {
    choice.plain_widths[result] is some(narrowest) and every at in richest..=given_up {
      if choice.plain_widths[at] is some(width) { narrowest <= width }
    }
  }

  var narrowest = choice.plain_widths[given_up] else return given_up
  var best = given_up
  for at in reverse richest..given_up {
    invariant richest <= best <= given_up and choice.plain_widths[best] == narrowest

    if choice.plain_widths[at] is some(width) and width <= narrowest {
      (best, narrowest) = (at, width)
    }
  }

  best
}
