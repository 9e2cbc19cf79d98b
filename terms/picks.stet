// Says what a list of picks means, and what's known of the choices that it numbers.

import ../choices { Choice, Choices }
import ../component { Component }
import ../plan { Plan }
import ../staircase { Stage, Staircase, Width }
import ./layouts { contains, is_named, is_plain }
import ./plans { is_plan_of }
import ./widths { largest, richest_width, side_by_side }

// The position of the alternative that the choice of this name picks, or -1 if it has no pick.
pub spec fn pick_for(choices: Choices, picks: [Size], name: Text) -> Int {
  number = choices.position(name) else return -1
  if number < picks.size { picks[number] } else { -1 }
}

// Every choice, on screen or not, picks one of its own alternatives.
pub spec fn are_picks_for(component: Component, choices: Choices, picks: [Size]) -> Bool {
  if component.kind is :choice(name, _) {
    if not (0 <= pick_for(choices, picks, name) < component.children.size) { return false }
  }

  every child in component.children { are_picks_for(child, choices, picks) }
}

// The width that a component needs with these picks.
pub spec fn width_with(component: Component, choices: Choices, picks: [Size]) -> Int {
  claim result >= 0

  widths = component.children.map(child => width_with(child, choices, picks))
  match component.kind {
    :content(content) => content.min_width
    :row(gap) => side_by_side(widths, gap)
    :stack => largest(widths)
    :choice(name, _) => widths.get(pick_for(choices, picks, name)) else 0
  }
}

// No choice picks a poorer alternative in `picks` than it does in `other`.
pub spec fn is_no_poorer(picks: [Size], other: [Size]) -> Bool {
  picks.size == other.size and every number, pick in picks { pick <= other[number] }
}

// What the ordinary table picks at a stage.
pub spec fn picks_at_stage(choices: Choices, stage: Stage) -> [Size] {
  choices.entry_list().map(entry => entry.value.stairs.at(stage).pick)
}

// Each choice in the layout is described under its name.
pub spec fn are_choices_of(choices: Choices, component: Component, order: [Text]) -> Bool {
  every part: Component {
    if contains(component, part) and part.kind is :choice(name, _) {
      choices.has(name) and describes(choices[name], part, order)
    }
  }
}

pub spec fn is_found_in(component: Component, order: [Text], name: Text, choice: Choice) -> Bool {
  any part: Component {
    contains(component, part) and is_named(part, name) and describes(choice, part, order)
  }
}

// It has the staircase that the ordinary plan gives the part, and the part's plain widths.
pub spec fn describes(choice: Choice, part: Component, order: [Text]) -> Bool {
  is_planned_as(part, order, choice.stairs) and are_plain_widths_of(choice.plain_widths, part)
}

pub spec fn is_planned_as(part: Component, order: [Text], stairs: Staircase) -> Bool {
  any own: Plan { is_plan_of(own, part, order) and own.stairs == stairs }
}

// That much of it holds whatever the order.
pub spec fn have_plain_widths(choices: Choices, component: Component) -> Bool {
  every part: Component {
    if contains(component, part) and part.kind is :choice(name, _) {
      choices.has(name) and are_plain_widths_of(choices[name].plain_widths, part)
    }
  }
}

pub spec fn are_plain_widths_of(widths: [Width?], choice: Component) -> Bool {
  widths.size == choice.children.size and every at, child in choice.children {
    if is_plain(child) { widths[at] == richest_width(child) } else { widths[at] is none }
  }
}

// The alternative at `pick` is the one at `other`, or else both are plain and it's no wider.
pub spec fn is_no_wider(choice: Choice, pick: Size, other: Size) -> Bool {
  if pick == other { return true }
  if pick >= choice.plain_widths.size or other >= choice.plain_widths.size { return false }
  choice.plain_widths[pick] is some(width)
    and choice.plain_widths[other] is some(most)
    and width <= most
}

// No alternative of any choice holds a choice.
pub spec fn are_all_plain(choices: Choices) -> Bool {
  every number in 0..choices.size {
    every width in choices.value_at(number).plain_widths { width is not none }
  }
}
