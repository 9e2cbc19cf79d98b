// Says what a list of picks means, for the claims to use. None of this runs, and it's kept apart
// from the code that it judges.

import ./choices { Choice, Choices }
import ./component { Component }
import ./meaning { is_plan_of, largest, least_width, richest_width, shown_width, side_by_side }
import ./plan { Plan }
import ./reading { all_copies_agree }
import ./staircase { Stage, Staircase, Width }
import ./validity { contains }

// The position of the alternative that the choice of this name picks, or -1 if it has no pick.
pub spec fn pick_for(choices: Choices, picks: [Size], name: Text) -> Int {
  number = choices.position(name) else return -1
  if number < picks.size { picks[number] } else { -1 }
}

// Every choice, on screen or not, picks one of its own alternatives.
pub spec fn are_picks_for(component: Component, choices: Choices, picks: [Size]) -> Bool {
  if component.kind is :choice(name, _) {
    if not (0 <= pick_for(choices, picks, name) < component.children.size) { return false }
  }

  every child in component.children { are_picks_for(child, choices, picks) }
}

// The width that a component needs with these picks.
pub spec fn width_with(component: Component, choices: Choices, picks: [Size]) -> Int {
  claim result >= 0

  widths = component.children.map(child => width_with(child, choices, picks))
  match component.kind {
    :content(content) => content.min_width
    :row(gap) => side_by_side(widths, gap)
    :stack => largest(widths)
    :choice(name, _) => widths.get(pick_for(choices, picks, name)) else 0
  }
}

// No choice picks a poorer alternative in `picks` than it does in `other`.
pub spec fn is_no_poorer(picks: [Size], other: [Size]) -> Bool {
  picks.size == other.size and every number, pick in picks { pick <= other[number] }
}

// Putting any one choice back to what it has `above`, or to an alternative in between, would make
// the layout wider than `top`.
pub spec fn needs_every_change(
  layout: Component,
  choices: Choices,
  above: [Size],
  picks: [Size],
  top: Int,
) -> Bool {
  above.size == picks.size and every number, pick in picks {
    every richer in above[number]..pick {
      width_with(layout, choices, picks.with_item_at(number, richer)) > top
    }
  }
}

// Each choice in the layout is described under its name.
pub spec fn are_choices_of(choices: Choices, component: Component, order: [Text]) -> Bool {
  every part: Component {
    if contains(component, part) and part.kind is :choice(name, _) {
      choices.has(name) and describes(choices[name], part, order)
    }
  }
}

// It has the staircase that the ordinary plan gives the part, and the part's plain widths.
pub spec fn describes(choice: Choice, part: Component, order: [Text]) -> Bool {
  is_planned_as(part, order, choice.stairs) and are_plain_widths_of(choice.plain_widths, part)
}

// That much of it holds whatever the order.
pub spec fn have_plain_widths(choices: Choices, component: Component) -> Bool {
  every part: Component {
    if contains(component, part) and part.kind is :choice(name, _) {
      choices.has(name) and are_plain_widths_of(choices[name].plain_widths, part)
    }
  }
}

// It isn't a choice, and has none inside it.
pub spec fn is_plain(component: Component) -> Bool {
  component.kind is not :choice(_, _) and every child in component.children { is_plain(child) }
}

pub spec fn are_plain_widths_of(widths: [Width?], choice: Component) -> Bool {
  widths.size == choice.children.size and every at, child in choice.children {
    if is_plain(child) { widths[at] == richest_width(child) } else { widths[at] is none }
  }
}

pub spec fn is_planned_as(part: Component, order: [Text], stairs: Staircase) -> Bool {
  any own: Plan { is_plan_of(own, part, order) and own.stairs == stairs }
}

pub proof fn planned_in_turn(part: Component, order: [Text], stairs: Staircase, stage: Stage) {
  require is_planned_as(part, order, stairs), stage <= order.size
  claim if part.kind is :choice(name, _) {
    stairs.at(stage).pick <= order[..stage].count(turn => turn == name)
  }
}

// What the ordinary table picks at a stage.
pub spec fn picks_at_stage(choices: Choices, stage: Stage) -> [Size] {
  choices.entry_list().map(entry => entry.value.stairs.at(stage).pick)
}

// The ordinary table's picks need just the width that its plan says.
pub proof fn ordinary_width(
  plan: Plan,
  component: Component,
  order: [Text],
  choices: Choices,
  stage: Stage,
) {
  require is_plan_of(plan, component, order),
    are_choices_of(choices, component, order),
    stage <= order.size

  spec picks = picks_at_stage(choices, stage)
  claim are_picks_for(component, choices, picks)
  claim width_with(component, choices, picks) == shown_width(plan, stage)

  prove every at, child in component.children {
    are_picks_for(child, choices, picks)
      and width_with(child, choices, picks) == shown_width(plan.children[at], stage)
  } by {
    ordinary_width(plan.children[at], child, order, choices, stage)
  }

  if component.kind is :choice(name, _) { all_copies_agree(order, stage) }
}

// The alternative at `pick` is the one at `other`, or else both are plain and it's no wider.
pub spec fn is_no_wider(choice: Choice, pick: Size, other: Size) -> Bool {
  if pick == other { return true }
  if pick >= choice.plain_widths.size or other >= choice.plain_widths.size { return false }
  choice.plain_widths[pick] is some(width)
    and choice.plain_widths[other] is some(most)
    and width <= most
}

// If no choice gets wider, the layout doesn't.
pub proof fn narrower_picks_fit(
  component: Component,
  choices: Choices,
  picks: [Size],
  other: [Size],
) {
  require have_plain_widths(choices, component), picks.size == other.size == choices.size
  require every number, pick in picks { is_no_wider(choices.value_at(number), pick, other[number]) }
  claim width_with(component, choices, picks) <= width_with(component, choices, other)

  prove every child in component.children {
    width_with(child, choices, picks) <= width_with(child, choices, other)
  } by {
    narrower_picks_fit(child, choices, picks, other)
  }

  prove every child in component.children {
    if is_plain(child) {
      width_with(child, choices, picks) == richest_width(child)
        and width_with(child, choices, other) == richest_width(child)
    }
  } by {
    plain_width(child, choices, picks)
  }
}

proof fn plain_width(component: Component, choices: Choices, picks: [Size]) {
  require is_plain(component)
  claim width_with(component, choices, picks) == richest_width(component)

  prove every child in component.children {
    width_with(child, choices, picks) == richest_width(child)
  } by {
    plain_width(child, choices, picks)
  }
}

// `least_width` is as narrow as any picks get.
pub proof fn no_picks_are_narrower(component: Component, choices: Choices, picks: [Size]) {
  require are_picks_for(component, choices, picks)
  claim width_with(component, choices, picks) >= least_width(component)

  prove every child in component.children {
    width_with(child, choices, picks) >= least_width(child)
  } by {
    no_picks_are_narrower(child, choices, picks)
  }
}

pub proof fn richer_picks_exist(
  component: Component,
  choices: Choices,
  picks: [Size],
  other: [Size],
) {
  require are_picks_for(component, choices, other), is_no_poorer(picks, other)
  claim are_picks_for(component, choices, picks)

  prove every child in component.children { are_picks_for(child, choices, picks) } by {
    richer_picks_exist(child, choices, picks, other)
  }
}
