// Works out a sparing table's arrangements, by taking back from the ordinary table's each
// concession that isn't in the way.

import ./choices { Choices, Picks, choices_of, number_of, ordinary_picks }
import ./component { Component }
import ./gauge { Gauge, is_gauge_of }
import ./meaning { is_plan_of }
import ./picking {
  are_choices_of, are_picks_for, have_plain_widths, is_no_poorer, narrower_picks_fit,
  needs_every_change, no_picks_are_narrower, ordinary_width, picks_at_stage, richer_picks_exist,
  width_with,
}
import ./plan { Plan }
import ./preference {
  a_failed_try_keeps_course, is_on_course, ordinary_picks_are_on_course, taking_back_keeps_course,
}
import ./ranges { only_get_narrower }
import ./routes { Route, reach_every_copy, routes_to }
import ./staircase { Stage, Width }
import ./validity { has_choice, has_clear_names, is_valid }

// The arrangements of a sparing table, widest first.
pub type Sparing {
  pub readonly layout: Component,
  pub readonly choices: Choices,

  // The picks of each range that fits, and the width that they need.
  pub readonly picks_by_range: List<Picks>,
  pub readonly widths: List<Width>,

  // The order's entries, for the claims alone.
  pub readonly concessions: ProofOnly<List<Concession>>,
}
  claim has_clear_names(@layout)
  claim only_get_narrower(@widths)
  claim are_widths_of(@widths, @layout, @choices, @picks_by_range)
  claim only_get_poorer(@picks_by_range)
  claim every at in 1..@picks_by_range.size {
    needs_every_change(
      @layout,
      @choices,
      @picks_by_range[at - 1],
      @picks_by_range[at],
      @widths[at - 1] - 1,
    )
  }
  claim keeps_course(@layout, @choices, @concessions, @picks_by_range, @widths)

// An entry of the order. It gives up the alternative at position `given_up` of a numbered choice.
pub data Concession { choice: Size, given_up: Size }

pub fn Sparing.new(layout: Component, order: [Text], plan: Plan) -> Sparing {
  proved require is_plan_of(plan, layout, order) and plan.stairs.last().stage <= order.size
  proved require is_valid(layout, order)
  claim is_sparing_of(result, plan, layout, order)

  choices = choices_of(plan, layout, proof_only(order))
  concessions = concessions_of(order, choices)
  routes = choices.keys().map(name => routes_to(layout, name))
  proof ordinary_width(plan, layout, order, choices, 0)
  var picks_by_range: List<Picks> = [ordinary_picks(choices, 0)]
  var widths: List<Width> = [plan.width_at(0)]
  while widths[widths.size - 1] > plan.stairs.last().width {
    decreases widths[widths.size - 1]
    invariant only_get_narrower(widths) and widths[0] == plan.width_at(0)
    invariant widths[widths.size - 1] >= plan.stairs.last().width
    invariant are_widths_of(widths, layout, choices, picks_by_range)
    invariant only_get_poorer(picks_by_range)
    invariant keeps_course(layout, choices, concessions, picks_by_range, widths)
    invariant keeps_up_with(plan, choices, widths, picks_by_range)
    invariant every at in 1..picks_by_range.size {
      needs_every_change(
        layout,
        choices,
        picks_by_range[at - 1],
        picks_by_range[at],
        widths[at - 1] - 1,
      )
    }

    top = widths[widths.size - 1] - 1
    above = picks_by_range[picks_by_range.size - 1]
    stage = plan.stairs.for_width(top).stage
    var picks = ordinary_picks(choices, stage)
    prove stage <= order.size
    proof ordinary_width(plan, layout, order, choices, stage)
    spec stage_above = top_stage(plan, widths, picks_by_range.size - 1)
    prove is_no_poorer(above, picks_at_stage(choices, stage_above))
    proof ordinary_gets_poorer(choices, stage_above, stage)
    proof turns_have_come(layout, order, choices, stage)
    prove is_no_poorer(above, picks)
    proof ordinary_picks_are_on_course(layout, order, choices, concessions, above, top, stage)
    width = take_back(layout, choices, routes, concessions, above, top, edit picks)
    proof no_picks_are_narrower(layout, choices, picks)
    widths.push(width)
    picks_by_range.push(picks)
  }

  Sparing { layout, choices, picks_by_range, widths, concessions: proof_only(concessions) }
}

fn concessions_of(order: [Text], choices: Choices) -> List<Concession> {
  proved require every name in order { choices.has(name) }
  claim are_concessions_of(result, order, choices)
  claim every number, entry in choices.entry_list() {
    every position in 0..order.count(turn => turn == entry.key) {
      gives_up(result, number, position)
    }
  }

  var concessions = List<Concession>()
  for at, name in order {
    invariant every number, entry in choices.entry_list() {
      every position in 0..order[..at].count(turn => turn == entry.key) {
        gives_up(concessions, number, position)
      }
    }

    given_up = order[..at].count(turn => turn == name)
    concessions.push(Concession { choice: number_of(choices, name), given_up })
  }

  concessions
}

// Takes back each concession that the layout can do without at the width `top`, unless the range
// above had made it too. Returns the width that the layout then needs.
fn take_back(
  layout: Component,
  choices: Choices,
  routes: [List<Route>],
  concessions: [Concession],
  above: Picks,
  top: Width,
  edit picks: Picks,
) -> Width {
  proved require have_plain_widths(choices, layout)
  proved require are_picks_for(layout, choices, picks) and is_no_poorer(above, picks)
  proved require width_with(layout, choices, picks) <= top < Int.max_value()
  proved require routes.size == choices.size == picks.size
    and every number, own in routes { reach_every_copy(own, layout, choices.key_at(number)) }

  proved require every number, pick in picks { pick < choices.value_at(number).plain_widths.size }
  proved require every concession in concessions { concession.choice < picks.size }
  proved require every number, pick in picks {
    every position in 0..pick { gives_up(concessions, number, position) }
  }

  proved require is_on_course(layout, choices, concessions, above, picks, top, concessions.size)
  claim is_on_course(layout, choices, concessions, above, picks, top, 0)
  claim is_no_poorer(above, picks) and is_no_poorer(picks, old picks)
  claim are_picks_for(layout, choices, picks)
  claim result == width_with(layout, choices, picks) <= top
  claim needs_every_change(layout, choices, above, picks, top)

  var gauge = Gauge.new(layout, choices, picks)

  // Taking one back can make room for another, by putting a copy of its choice off screen.
  var has_changed = true
  while has_changed {
    decreases picks.sum() + if has_changed { 1 } else { 0 }
    invariant is_no_poorer(above, picks) and is_no_poorer(picks, old picks)
    invariant is_gauge_of(gauge, layout, choices, picks) and gauge.width <= top
    invariant is_on_course(layout, choices, concessions, above, picks, top, concessions.size)

    has_changed = false
    spec before = picks
    for at, concession in reverse concessions {
      invariant is_no_poorer(above, picks) and is_no_poorer(picks, old picks)
      invariant is_gauge_of(gauge, layout, choices, picks) and gauge.width <= top
      invariant is_on_course(layout, choices, concessions, above, picks, top, at)
      invariant if has_changed { picks.sum() < before.sum() } else { picks == before }
      invariant has_changed or every done in at..concessions.size {
        has_to_stay(concessions[done], layout, choices, above, before, top)
      }

      Concession { choice, given_up } = concession
      if not (above[choice] <= given_up < picks[choice]) { continue }

      // A richer alternative that's narrower leaves more room for what comes earlier in the order.
      pick = choices.value_at(choice).stand_in(above[choice], given_up)
      spec tried = picks.with_item_at(choice, pick)
      proof richer_picks_exist(layout, choices, tried, old picks)
      prove tried.with_item_at(choice, picks[choice]) == picks
      gauge.set_pick(layout, routes[choice], choice, pick, proof_only(choices), proof_only(picks))
      if gauge.width <= top {
        // The choice is left as narrow as it can be without this concession.
        proof taking_back_keeps_course(layout, choices, concessions, above, picks, top, at, pick)
        picks[choice] = pick
        has_changed = true
      } else {
        proof a_failed_try_keeps_course(layout, choices, concessions, above, picks, top, at, pick)
        proof narrower_picks_fit(layout, choices, tried, picks.with_item_at(choice, given_up))
        gauge.set_pick(
          layout,
          routes[choice],
          choice,
          picks[choice],
          proof_only(choices),
          proof_only(tried),
        )
      }
    }
  }

  gauge.width
}

// Returns the position of the first picks that fit in a width, or of the last if none do.
pub fn Sparing.position_for(self, width: Width) -> Size {
  claim result < @widths.size
  claim @widths[result] <= width or result == @widths.size - 1
  claim every earlier in 0..result { @widths[earlier] > width }

  min(@widths.partition_point(needed => needed > width), @widths.size - 1)
}

// Each range's picks exist, and need just its width.
pub spec fn are_widths_of(
  widths: [Width],
  layout: Component,
  choices: Choices,
  picks_by_range: [Picks],
) -> Bool {
  widths.size == picks_by_range.size and every at, width in widths {
    are_picks_for(layout, choices, picks_by_range[at])
      and width == width_with(layout, choices, picks_by_range[at])
  }
}

// Each concession names the choice that its entry of the order does, and the alternative whose turn
// that is.
pub spec fn are_concessions_of(concessions: [Concession], order: [Text], choices: Choices) -> Bool {
  concessions.size == order.size and every at, concession in concessions {
    choices.position(order[at]) == concession.choice
      and concession.given_up == order[..at].count(turn => turn == order[at])
  }
}

// If no choice is inside another, each arrangement makes only concessions that are forced.
pub spec fn keeps_course(
  layout: Component,
  choices: Choices,
  concessions: [Concession],
  picks_by_range: [Picks],
  widths: [Width],
) -> Bool {
  widths.size == picks_by_range.size and every at in 1..picks_by_range.size {
    top = widths[at - 1] - 1
    is_on_course(layout, choices, concessions, picks_by_range[at - 1], picks_by_range[at], top, 0)
  }
}

pub spec fn only_get_poorer(picks_by_range: [Picks]) -> Bool {
  every later in 0..picks_by_range.size {
    every earlier in 0..later { is_no_poorer(picks_by_range[earlier], picks_by_range[later]) }
  }
}

// It spans the same widths as the ordinary plan, and is never poorer.
pub spec fn is_sparing_of(own: Sparing, plan: Plan, layout: Component, order: [Text]) -> Bool {
  own.layout == layout
    and are_choices_of(own.choices, layout, order)
    and (every name, _ in own.choices { has_choice(layout, name) })
    and are_concessions_of(own.concessions, order, own.choices)
    and own.widths[0] == plan.width_at(0)
    and own.widths[own.widths.size - 1] == plan.stairs.last().width
    and keeps_up_with(plan, own.choices, own.widths, own.picks_by_range)
}

// Each arrangement is no poorer than the ordinary one at its top width.
pub spec fn keeps_up_with(
  plan: Plan,
  choices: Choices,
  widths: [Width],
  picks_by_range: [Picks],
) -> Bool {
  widths.size == picks_by_range.size and every at, picks in picks_by_range {
    is_no_poorer(picks, picks_at_stage(choices, top_stage(plan, widths, at)))
  }
}

// The ordinary plan's stage at the top width of a sparing range. The first range has no top width.
pub spec fn top_stage(plan: Plan, widths: [Width], at: Int) -> Stage {
  if 0 < at <= widths.size and widths[at - 1] > 0 {
    plan.stairs.for_width(widths[at - 1] - 1).stage
  } else {
    0
  }
}

spec fn gives_up(concessions: [Concession], number: Int, position: Int) -> Bool {
  any concession in concessions {
    concession.choice == number and concession.given_up == position
  }
}

// There's nothing to take back, or else the layout wouldn't fit.
spec fn has_to_stay(
  concession: Concession,
  layout: Component,
  choices: Choices,
  above: [Size],
  picks: [Size],
  top: Int,
) -> Bool {
  Concession { choice, given_up } = concession
  if choice < above.size and choice < picks.size and above[choice] <= given_up < picks[choice] {
    width_with(layout, choices, picks.with_item_at(choice, given_up)) > top
  } else {
    true
  }
}

pub proof fn ordinary_gets_poorer(choices: Choices, stage: Stage, later: Stage) {
  require stage <= later
  claim is_no_poorer(picks_at_stage(choices, stage), picks_at_stage(choices, later))
}

// The order has an entry for each alternative that the ordinary table has given up.
proof fn turns_have_come(layout: Component, order: [Text], choices: Choices, stage: Stage) {
  require are_choices_of(choices, layout, order), stage <= order.size
  require every name, _ in choices { has_choice(layout, name) }
  claim every entry in choices.entry_list() {
    entry.value.stairs.at(stage).pick <= order.count(turn => turn == entry.key)
  }

  prove every name, choice in choices {
    choice.stairs.at(stage).pick <= order[..stage].count(turn => turn == name)
  }
}
