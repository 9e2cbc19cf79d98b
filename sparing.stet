// Works out a sparing table's arrangements, by taking back from the ordinary table's each
// concession that isn't in the way.

import ./arrangement { Arrangement, is_complete, is_on_screen, setters_of, width_of }
import ./choices { Choices, Picks, add_alternatives, choices_of, number_of, ordinary_picks }
import ./component { Component, Content }
import ./drawing {
  draws_the_picks, gauge_is_exact, has_picks, measures, one_pick_for_a_name, same_on_screen,
}
import ./gauge { Gauge, is_gauge_of }
import ./meaning { is_plan_of }
import ./picking {
  are_choices_of, are_picks_for, have_plain_widths, is_no_poorer, needs_every_change,
  narrower_picks_fit, no_picks_are_narrower, ordinary_width, picks_at_stage, richer_picks_exist,
  shows_with, width_with,
}
import ./plan { Plan }
import ./preference {
  a_failed_try_keeps_course, is_on_course, ordinary_picks_are_on_course, taking_back_keeps_course,
}
import ./routes { Route, reach_every_copy, routes_to }
import ./staircase { Stage, Staircase, Step, Width }
import ./validity { has_choice, has_clear_names, is_valid }

// The arrangements of a sparing table, widest first.
pub type Sparing {
  pub readonly layout: Component,
  pub readonly choices: Choices,
  pub readonly arrangements: List<Picks>,

  // Has a step for each arrangement, whose stage is that arrangement's position.
  pub readonly stairs: Staircase,

  // The order's entries, for the claims alone.
  pub readonly concessions: ProofOnly<List<Concession>>,
}
  claim has_clear_names(@layout)
  claim are_steps_of(@stairs, @layout, @choices, @arrangements)
  claim only_get_poorer(@arrangements)
  claim every at in 1..@arrangements.size {
    needs_every_change(
      @layout,
      @choices,
      @arrangements[at - 1],
      @arrangements[at],
      @stairs.steps[at - 1].width - 1,
    )
  }
  claim keeps_course(@layout, @choices, @concessions, @arrangements, @stairs)

// An entry of the order. It gives up the alternative at position `given_up` of a numbered choice.
pub data Concession { choice: Size, given_up: Size }

pub fn Sparing.new(layout: Component, order: [Text], plan: Plan) -> Sparing {
  proved require is_plan_of(plan, layout, order) and plan.stairs.last().stage <= order.size
  proved require is_valid(layout, order)
  claim is_sparing_of(result, plan, layout, order)

  choices = choices_of(plan, layout, proof_only(order))
  concessions = concessions_of(order, choices)
  routes = choices.keys().map(name => routes_to(layout, name))
  proof ordinary_width(plan, layout, order, choices, 0)
  var arrangements: List<Picks> = [ordinary_picks(choices, 0)]
  var stairs = Staircase.new(plan.width_at(0))
  while stairs.last().width > plan.stairs.last().width {
    decreases stairs.last().width
    invariant stairs.last().pick == 0 and stairs.steps[0].width == plan.width_at(0)
    invariant stairs.last().width >= plan.stairs.last().width
    invariant are_steps_of(stairs, layout, choices, arrangements)
    invariant only_get_poorer(arrangements)
    invariant keeps_course(layout, choices, concessions, arrangements, stairs)
    invariant keeps_up_with(plan, choices, stairs, arrangements)
    invariant every at in 1..arrangements.size {
      needs_every_change(
        layout,
        choices,
        arrangements[at - 1],
        arrangements[at],
        stairs.steps[at - 1].width - 1,
      )
    }

    top = stairs.last().width - 1
    above = arrangements[arrangements.size - 1]
    stage = plan.stairs.for_width(top).stage
    var picks = ordinary_picks(choices, stage)
    prove stage <= order.size
    proof ordinary_width(plan, layout, order, choices, stage)
    spec stage_above = top_stage(plan, stairs, arrangements.size - 1)
    prove is_no_poorer(above, picks_at_stage(choices, stage_above))
    proof ordinary_gets_poorer(choices, stage_above, stage)
    proof turns_have_come(layout, order, choices, stage)
    prove is_no_poorer(above, picks)
    proof ordinary_picks_are_on_course(layout, order, choices, concessions, above, top, stage)
    width = take_back(layout, choices, routes, concessions, above, top, edit picks)
    proof no_picks_are_narrower(layout, choices, picks)
    stairs.descend(Step { stage: arrangements.size, width })
    arrangements.push(picks)
  }

  Sparing { layout, choices, arrangements, stairs, concessions: proof_only(concessions) }
}

fn concessions_of(order: [Text], choices: Choices) -> List<Concession> {
  proved require every name in order { choices.has(name) }
  claim are_concessions_of(result, order, choices)
  claim every number, entry in choices.entry_list() {
    every position in 0..order.count(turn => turn == entry.key) {
      gives_up(result, number, position)
    }
  }

  var concessions = List<Concession>()
  for at, name in order {
    invariant every number, entry in choices.entry_list() {
      every position in 0..order[..at].count(turn => turn == entry.key) {
        gives_up(concessions, number, position)
      }
    }

    given_up = order[..at].count(turn => turn == name)
    concessions.push(Concession { choice: number_of(choices, name), given_up })
  }

  concessions
}

// Takes back each concession that the layout can do without at the width `top`, unless the range
// above had made it too. Returns the width that the layout then needs.
fn take_back(
  layout: Component,
  choices: Choices,
  routes: [List<Route>],
  concessions: [Concession],
  above: Picks,
  top: Width,
  edit picks: Picks,
) -> Width {
  proved require have_plain_widths(choices, layout)
  proved require are_picks_for(layout, choices, picks) and is_no_poorer(above, picks)
  proved require width_with(layout, choices, picks) <= top < Int.max_value()
  proved require routes.size == choices.size == picks.size
    and every number, own in routes { reach_every_copy(own, layout, choices.key_at(number)) }

  proved require every number, pick in picks { pick < choices.value_at(number).plain_widths.size }
  proved require every concession in concessions { concession.choice < picks.size }
  proved require every number, pick in picks {
    every position in 0..pick { gives_up(concessions, number, position) }
  }

  proved require is_on_course(layout, choices, concessions, above, picks, top, concessions.size)
  claim is_on_course(layout, choices, concessions, above, picks, top, 0)
  claim is_no_poorer(above, picks) and is_no_poorer(picks, old picks)
  claim are_picks_for(layout, choices, picks)
  claim result == width_with(layout, choices, picks) <= top
  claim needs_every_change(layout, choices, above, picks, top)

  var gauge = Gauge.new(layout, choices, picks)

  // Taking one back can make room for another, by putting a copy of its choice off screen.
  var has_changed = true
  while has_changed {
    decreases picks.sum() + if has_changed { 1 } else { 0 }
    invariant is_no_poorer(above, picks) and is_no_poorer(picks, old picks)
    invariant is_gauge_of(gauge, layout, choices, picks) and gauge.width <= top
    invariant is_on_course(layout, choices, concessions, above, picks, top, concessions.size)

    has_changed = false
    spec before = picks
    for at, concession in reverse concessions {
      invariant is_no_poorer(above, picks) and is_no_poorer(picks, old picks)
      invariant is_gauge_of(gauge, layout, choices, picks) and gauge.width <= top
      invariant is_on_course(layout, choices, concessions, above, picks, top, at)
      invariant if has_changed { picks.sum() < before.sum() } else { picks == before }
      invariant has_changed or every done in at..concessions.size {
        has_to_stay(concessions[done], layout, choices, above, before, top)
      }

      Concession { choice, given_up } = concession
      if not (above[choice] <= given_up < picks[choice]) { continue }

      // A richer alternative that's narrower leaves more room for what comes earlier in the order.
      pick = choices.value_at(choice).stand_in(above[choice], given_up)
      spec tried = picks.with_item_at(choice, pick)
      proof richer_picks_exist(layout, choices, tried, old picks)
      prove tried.with_item_at(choice, picks[choice]) == picks
      gauge.set_pick(layout, routes[choice], choice, pick, proof_only(choices), proof_only(picks))
      if gauge.width <= top {
        // The choice is left as narrow as it can be without this concession.
        proof taking_back_keeps_course(layout, choices, concessions, above, picks, top, at, pick)
        picks[choice] = pick
        has_changed = true
      } else {
        proof a_failed_try_keeps_course(layout, choices, concessions, above, picks, top, at, pick)
        proof narrower_picks_fit(layout, choices, tried, picks.with_item_at(choice, given_up))
        gauge.set_pick(
          layout,
          routes[choice],
          choice,
          picks[choice],
          proof_only(choices),
          proof_only(tried),
        )
      }
    }
  }

  gauge.width
}

// Maps the name of each choice that an arrangement puts on screen to that of its alternative, in
// reading order.
pub fn Sparing.alternatives_in(self, stage: Stage) -> Map<Text, Text> {
  proved require stage < @arrangements.size
  claim is_complete(@layout, result)
  claim every name: Text { result.has(name) == is_on_screen(@layout, result, name) }
  claim width_of(@layout, result) == @stairs.steps[stage].width
  claim every name: Text {
    every form: Text {
      (result.get(name) == form) == shows_with(@layout, @choices, @arrangements[stage], name, form)
    }
  }

  picks = @arrangements[stage]
  var shown = Map<Text, Text>()
  add_alternatives(@layout, @choices, picks, edit shown)
  prove every name: Text {
    every form: Text {
      if shows_with(@layout, @choices, picks, name, form) { shown.get(name) == form }
    }
  } by {
    one_pick_for_a_name(@layout, @choices, picks, name, form, shown[name])
  }

  prove every name: Text { shown.has(name) == is_on_screen(@layout, shown, name) } by {
    same_on_screen(shown, @layout, @choices, picks, name)
  }

  proof draws_the_picks(shown, @layout, @choices, picks)
  shown
}

// Returns the content that sets an arrangement's width, in reading order.
pub fn Sparing.responsible_in(self, stage: Stage) -> List<Content> {
  proved require stage < @arrangements.size
  claim result == setters_of(@layout, @alternatives_in(stage))

  gauge = Gauge.new(@layout, @choices, @arrangements[stage])
  prove every shown: Arrangement {
    if has_picks(shown, @layout, @choices, @arrangements[stage]) { measures(gauge, @layout, shown) }
  } by {
    gauge_is_exact(gauge, shown, @layout, @choices, @arrangements[stage])
  }

  var found = List<Content>()
  gauge.add_responsible(@layout, edit found)
  found
}

// There's a step for each arrangement, with the width that it needs.
pub spec fn are_steps_of(
  stairs: Staircase,
  layout: Component,
  choices: Choices,
  arrangements: [Picks],
) -> Bool {
  stairs.steps.size == arrangements.size and every at, step in stairs.steps {
    step.stage == at
      and are_picks_for(layout, choices, arrangements[at])
      and step.width == width_with(layout, choices, arrangements[at])
  }
}

// Each concession names the choice that its entry of the order does, and the alternative whose turn
// that is.
pub spec fn are_concessions_of(concessions: [Concession], order: [Text], choices: Choices) -> Bool {
  concessions.size == order.size and every at, concession in concessions {
    choices.position(order[at]) == concession.choice
      and concession.given_up == order[..at].count(turn => turn == order[at])
  }
}

// If no choice is inside another, each arrangement makes only concessions that are forced.
pub spec fn keeps_course(
  layout: Component,
  choices: Choices,
  concessions: [Concession],
  arrangements: [Picks],
  stairs: Staircase,
) -> Bool {
  stairs.steps.size == arrangements.size and every at in 1..arrangements.size {
    top = stairs.steps[at - 1].width - 1
    is_on_course(layout, choices, concessions, arrangements[at - 1], arrangements[at], top, 0)
  }
}

pub spec fn only_get_poorer(arrangements: [Picks]) -> Bool {
  every later in 0..arrangements.size {
    every earlier in 0..later { is_no_poorer(arrangements[earlier], arrangements[later]) }
  }
}

// It spans the same widths as the ordinary plan, and is never poorer.
pub spec fn is_sparing_of(own: Sparing, plan: Plan, layout: Component, order: [Text]) -> Bool {
  own.layout == layout
    and are_choices_of(own.choices, layout, order)
    and (every name, _ in own.choices { has_choice(layout, name) })
    and are_concessions_of(own.concessions, order, own.choices)
    and own.stairs.steps[0].width == plan.width_at(0)
    and own.stairs.last().width == plan.stairs.last().width
    and keeps_up_with(plan, own.choices, own.stairs, own.arrangements)
}

// Each arrangement is no poorer than the ordinary one at its top width.
pub spec fn keeps_up_with(
  plan: Plan,
  choices: Choices,
  stairs: Staircase,
  arrangements: [Picks],
) -> Bool {
  stairs.steps.size == arrangements.size and every at, picks in arrangements {
    is_no_poorer(picks, picks_at_stage(choices, top_stage(plan, stairs, at)))
  }
}

// The ordinary plan's stage at the top width of a sparing range. The first range has no top width.
pub spec fn top_stage(plan: Plan, stairs: Staircase, at: Int) -> Stage {
  if 0 < at <= stairs.steps.size and stairs.steps[at - 1].width > 0 {
    plan.stairs.for_width(stairs.steps[at - 1].width - 1).stage
  } else {
    0
  }
}

spec fn gives_up(concessions: [Concession], number: Int, position: Int) -> Bool {
  any concession in concessions {
    concession.choice == number and concession.given_up == position
  }
}

// There's nothing to take back, or else the layout wouldn't fit.
spec fn has_to_stay(
  concession: Concession,
  layout: Component,
  choices: Choices,
  above: [Size],
  picks: [Size],
  top: Int,
) -> Bool {
  Concession { choice, given_up } = concession
  if choice < above.size and choice < picks.size and above[choice] <= given_up < picks[choice] {
    width_with(layout, choices, picks.with_item_at(choice, given_up)) > top
  } else {
    true
  }
}

pub proof fn ordinary_gets_poorer(choices: Choices, stage: Stage, later: Stage) {
  require stage <= later
  claim is_no_poorer(picks_at_stage(choices, stage), picks_at_stage(choices, later))
}

// The order has an entry for each alternative that the ordinary table has given up.
proof fn turns_have_come(layout: Component, order: [Text], choices: Choices, stage: Stage) {
  require are_choices_of(choices, layout, order), stage <= order.size
  require every name, _ in choices { has_choice(layout, name) }
  claim every entry in choices.entry_list() {
    entry.value.stairs.at(stage).pick <= order.count(turn => turn == entry.key)
  }

  prove every name, choice in choices {
    choice.stairs.at(stage).pick <= order[..stage].count(turn => turn == name)
  }
}
