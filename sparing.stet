// Works out a sparing table's arrangements, by taking back from the ordinary table's each
// concession that isn't in the way.

import ./choices { Choices, Picks, choices_of, number_of, ordinary_picks }
import ./component { Component }
import ./gauge { Gauge }
import ./lemmas/sparing_step_1 {
  ordinary_gets_poorer, ordinary_picks_are_on_course, ordinary_width, turns_have_come,
}
import ./lemmas/sparing_step_2 {
  a_failed_try_keeps_course, richer_picks_exist, taking_back_keeps_course,
}
import ./lemmas/width_bounds { narrower_picks_fit, no_picks_are_narrower }
import ./plan { Plan }
import ./routes { Route, routes_to }
import ./staircase { Width }
import ./terms/gauges { is_gauge_of, reach_every_copy }
import ./terms/picks { are_picks_for, have_plain_widths, is_no_poorer, picks_at_stage, width_with }
import ./terms/plans { is_plan_of }
import ./terms/taking_back {
  are_concessions_of, are_widths_of, gives_up, has_to_stay, is_on_course, is_sparing_of,
  keeps_course, keeps_up_with, needs_every_change, only_get_poorer, top_stage,
}
import ./terms/tiling { only_get_narrower }
import ./terms/validity { has_clear_names, is_valid }

// The arrangements of a sparing table, widest first.
pub type Sparing {
  pub readonly layout: Component,
  pub readonly choices: Choices,

  // The picks of each range that fits, and the width that they need.
  pub readonly picks_by_range: List<Picks>,
  pub readonly widths: List<Width>,

  // The order's entries, for the claims alone.
  pub readonly concessions: ProofOnly<List<Concession>>,
}
  claim has_clear_names(@layout)
  claim only_get_narrower(@widths)
  claim are_widths_of(@widths, @layout, @choices, @picks_by_range)
  claim only_get_poorer(@picks_by_range)
  claim every at in 1..@picks_by_range.size {
    needs_every_change(
      @layout,
      @choices,
      @picks_by_range[at - 1],
      @picks_by_range[at],
      @widths[at - 1] - 1,
    )
  }
  claim keeps_course(@layout, @choices, @concessions, @picks_by_range, @widths)

// An entry of the order. It gives up the alternative at position `given_up` of a numbered choice.
pub data Concession { choice: Size, given_up: Size }

pub fn Sparing.new(layout: Component, order: [Text], plan: Plan) -> Sparing {
  proved require is_plan_of(plan, layout, order) and plan.stairs.last().stage <= order.size
  proved require is_valid(layout, order)
  claim is_sparing_of(result, plan, layout, order)

  choices = choices_of(plan, layout, proof_only(order))
  concessions = concessions_of(order, choices)
  routes = choices.keys().map(name => routes_to(layout, name))
  proof ordinary_width(plan, layout, order, choices, 0)
  var picks_by_range: List<Picks> = [ordinary_picks(choices, 0)]
  var widths: List<Width> = [plan.width_at(0)]
  while widths[widths.size - 1] > plan.stairs.last().width {
    decreases widths[widths.size - 1]
    invariant only_get_narrower(widths) and widths[0] == plan.width_at(0)
    invariant widths[widths.size - 1] >= plan.stairs.last().width
    invariant are_widths_of(widths, layout, choices, picks_by_range)
    invariant only_get_poorer(picks_by_range)
    invariant keeps_course(layout, choices, concessions, picks_by_range, widths)
    invariant keeps_up_with(plan, choices, widths, picks_by_range)
    invariant every at in 1..picks_by_range.size {
      needs_every_change(
        layout,
        choices,
        picks_by_range[at - 1],
        picks_by_range[at],
        widths[at - 1] - 1,
      )
    }

    top = widths[widths.size - 1] - 1
    above = picks_by_range[picks_by_range.size - 1]
    stage = plan.stairs.for_width(top).stage
    var picks = ordinary_picks(choices, stage)
    prove stage <= order.size
    proof ordinary_width(plan, layout, order, choices, stage)
    spec stage_above = top_stage(plan, widths, picks_by_range.size - 1)
    prove is_no_poorer(above, picks_at_stage(choices, stage_above))
    proof ordinary_gets_poorer(choices, stage_above, stage)
    proof turns_have_come(layout, order, choices, stage)
    prove is_no_poorer(above, picks)
    proof ordinary_picks_are_on_course(layout, order, choices, concessions, above, top, stage)
    width = take_back(layout, choices, routes, concessions, above, top, edit picks)
    proof no_picks_are_narrower(layout, choices, picks)
    widths.push(width)
    picks_by_range.push(picks)
  }

  Sparing { layout, choices, picks_by_range, widths, concessions: proof_only(concessions) }
}

fn concessions_of(order: [Text], choices: Choices) -> List<Concession> {
  proved require every name in order { choices.has(name) }
  claim are_concessions_of(result, order, choices)
  claim every number, entry in choices.entry_list() {
    every position in 0..order.count(turn => turn == entry.key) {
      gives_up(result, number, position)
    }
  }

  var concessions = List<Concession>()
  for at, name in order {
    invariant every number, entry in choices.entry_list() {
      every position in 0..order[..at].count(turn => turn == entry.key) {
        gives_up(concessions, number, position)
      }
    }

    given_up = order[..at].count(turn => turn == name)
    concessions.push(Concession { choice: number_of(choices, name), given_up })
  }

  concessions
}

// Takes back each concession that the layout can do without at the width `top`, unless the range
// above had made it too. Returns the width that the layout then needs.
fn take_back(
  layout: Component,
  choices: Choices,
  routes: [List<Route>],
  concessions: [Concession],
  above: Picks,
  top: Width,
  edit picks: Picks,
) -> Width {
  proved require have_plain_widths(choices, layout)
  proved require are_picks_for(layout, choices, picks) and is_no_poorer(above, picks)
  proved require width_with(layout, choices, picks) <= top < Int.max_value()
  proved require routes.size == choices.size == picks.size
    and every number, own in routes { reach_every_copy(own, layout, choices.key_at(number)) }

  proved require every number, pick in picks { pick < choices.value_at(number).plain_widths.size }
  proved require every concession in concessions { concession.choice < picks.size }
  proved require every number, pick in picks {
    every position in 0..pick { gives_up(concessions, number, position) }
  }

  proved require is_on_course(layout, choices, concessions, above, picks, top, concessions.size)
  claim is_on_course(layout, choices, concessions, above, picks, top, 0)
  claim is_no_poorer(above, picks) and is_no_poorer(picks, old picks)
  claim are_picks_for(layout, choices, picks)
  claim result == width_with(layout, choices, picks) <= top
  claim needs_every_change(layout, choices, above, picks, top)

  var gauge = Gauge.new(layout, choices, picks)

  // Taking one back can make room for another, by putting a copy of its choice off screen.
  var has_changed = true
  while has_changed {
    decreases picks.sum() + if has_changed { 1 } else { 0 }
    invariant is_no_poorer(above, picks) and is_no_poorer(picks, old picks)
    invariant is_gauge_of(gauge, layout, choices, picks) and gauge.width <= top
    invariant is_on_course(layout, choices, concessions, above, picks, top, concessions.size)

    has_changed = false
    spec before = picks
    for at, concession in reverse concessions {
      invariant is_no_poorer(above, picks) and is_no_poorer(picks, old picks)
      invariant is_gauge_of(gauge, layout, choices, picks) and gauge.width <= top
      invariant is_on_course(layout, choices, concessions, above, picks, top, at)
      invariant if has_changed { picks.sum() < before.sum() } else { picks == before }
      invariant has_changed or every done in at..concessions.size {
        has_to_stay(concessions[done], layout, choices, above, before, top)
      }

      Concession { choice, given_up } = concession
      if not (above[choice] <= given_up < picks[choice]) { continue }

      // A richer alternative that's narrower leaves more room for what comes earlier in the order.
      pick = choices.value_at(choice).stand_in(above[choice], given_up)
      spec tried = picks.with_item_at(choice, pick)
      proof richer_picks_exist(layout, choices, tried, old picks)
      prove tried.with_item_at(choice, picks[choice]) == picks
      gauge.set_pick(layout, routes[choice], choice, pick, proof_only(choices), proof_only(picks))
      if gauge.width <= top {
        // The choice is left as narrow as it can be without this concession.
        proof taking_back_keeps_course(layout, choices, concessions, above, picks, top, at, pick)
        picks[choice] = pick
        has_changed = true
      } else {
        proof a_failed_try_keeps_course(layout, choices, concessions, above, picks, top, at, pick)
        proof narrower_picks_fit(layout, choices, tried, picks.with_item_at(choice, given_up))
        gauge.set_pick(
          layout,
          routes[choice],
          choice,
          picks[choice],
          proof_only(choices),
          proof_only(tried),
        )
      }
    }
  }

  gauge.width
}

// Returns the position of the first picks that fit in a width, or of the last if none do.
pub fn Sparing.position_for(self, width: Width) -> Size {
  claim result < @widths.size
  claim @widths[result] <= width or result == @widths.size - 1
  claim every earlier in 0..result { @widths[earlier] > width }

  min(@widths.partition_point(needed => needed > width), @widths.size - 1)
}
