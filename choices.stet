// Numbers a layout's choices, so that a list of positions can say how to arrange it.

import ./component { Component }
import ./plan { Plan }
import ./staircase { Stage, Staircase, Width }
import ./terms/layouts { contains, has_choice, is_plain }
import ./terms/picks { are_choices_of, is_found_in, picks_at_stage }
import ./terms/plans { is_plan_of }
import ./terms/validity { has_clear_names }

// A choice's staircase in the ordinary plan, and the width of each alternative that's plain, which
// means that it holds no choice.
pub data Choice { stairs: Staircase, plain_widths: List<Width?> }

// Each choice by its name, in reading order. A choice's number is its position here, so its copies
// share one.
pub type Choices = Map<Text, Choice>

// The position of the alternative that each choice picks, on screen or not, by the choice's number.
pub type Picks = List<Size>

pub fn choices_of(plan: Plan, layout: Component, order: ProofOnly<List<Text>>) -> Choices {
  proved require order.size <= Size.max_items()
    and is_plan_of(plan, layout, order)
    and has_clear_names(layout)
  claim are_choices_of(result, layout, order)
  claim every name, _ in result { has_choice(layout, name) }

  var choices = Choices()
  add_choices(plan, edit choices, layout, order)
  choices
}

fn add_choices(
  plan: Plan,
  edit choices: Choices,
  component: Component,
  order: ProofOnly<List<Text>>,
) {
  proved require order.size <= Size.max_items() and is_plan_of(plan, component, order)
  claim every name, choice in old choices { choices.get(name) == choice }
  claim every name, choice in choices {
    (old choices).has(name) or is_found_in(component, order, name, choice)
  }

  claim every part: Component {
    if contains(component, part) and part.kind is :choice(name, _) { choices.has(name) }
  }

  if plan.kind is :choice(name, _) and not choices.has(name) {
    plain_widths = List<Width?>.filled_by(plan.children.size, at => {
      if holds_a_choice(component.children[at]) { none } else { plan.children[at].width_at(0) }
    })

    choices[name] = Choice { stairs: plan.stairs, plain_widths }
  }

  spec before = choices
  for at, child in plan.children {
    invariant every name, choice in before { choices.get(name) == choice }

    invariant every done in 0..at {
      every part: Component {
        if contains(component.children[done], part) and part.kind is :choice(name, _) {
          choices.has(name)
        }
      }
    }

    add_choices(child, edit choices, component.children[at], order)
  }
}

fn holds_a_choice(component: Component) -> Bool {
  claim result == not is_plain(component)

  component.kind is :choice(_, _) or component.children.any(child => holds_a_choice(child))
}

pub fn number_of(choices: Choices, name: Str) -> Size {
  choices.position(name) else panic("every choice has a number")
}

// Returns what the ordinary table picks at a stage.
pub fn ordinary_picks(choices: Choices, stage: Stage) -> Picks {
  claim result == picks_at_stage(choices, stage)

  List.filled_by(choices.size, number => choices.value_at(number).stairs.at(stage).pick)
}
