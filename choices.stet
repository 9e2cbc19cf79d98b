// Numbers a layout's choices, so that a list of positions can say how to arrange it.

import ./component { Component }
import ./meaning { is_plan_of }
import ./picking { are_choices_of, are_picks_for, is_planned_as, picks_at_stage, shows_with }
import ./plan { Plan }
import ./staircase { Stage, Staircase }
import ./validity { contains, has_choice, has_clear_names, is_named }

// Each choice's staircase in the ordinary plan, by its name, in reading order. A choice's number is
// its position here, so its copies share one.
pub type Choices = Map<Text, Staircase>

// The position of the alternative that each choice picks, on screen or not, by the choice's number.
pub type Picks = List<Size>

pub fn choices_of(
  plan: Plan,
  layout: ProofOnly<Component>,
  order: ProofOnly<List<Text>>,
) -> Choices {
  proved require order.size <= Size.max_items()
    and is_plan_of(plan, layout, order)
    and has_clear_names(layout)
  claim are_choices_of(result, layout, order)
  claim every name, _ in result { has_choice(layout, name) }

  var choices = Choices()
  add_choices(plan, edit choices, layout, order)
  choices
}

fn add_choices(
  plan: Plan,
  edit choices: Choices,
  component: ProofOnly<Component>,
  order: ProofOnly<List<Text>>,
) {
  proved require order.size <= Size.max_items() and is_plan_of(plan, component, order)
  claim every name, stairs in old choices { choices.get(name) == stairs }
  claim every name, stairs in choices {
    (old choices).has(name) or is_found_in(component, order, name, stairs)
  }

  claim every part: Component {
    if contains(component, part) and part.kind is :choice(name, _) { choices.has(name) }
  }

  if plan.kind is :choice(name, _) and not choices.has(name) { choices[name] = plan.stairs }

  spec before = choices
  for at, child in plan.children {
    invariant every name, stairs in before { choices.get(name) == stairs }

    invariant every done in 0..at {
      every part: Component {
        if contains(component.children[done], part) and part.kind is :choice(name, _) {
          choices.has(name)
        }
      }
    }

    add_choices(child, edit choices, proof_only(component.children[at]), order)
  }
}

spec fn is_found_in(component: Component, order: [Text], name: Text, stairs: Staircase) -> Bool {
  any part: Component {
    contains(component, part) and is_named(part, name) and is_planned_as(part, order, stairs)
  }
}

pub fn number_of(choices: Choices, name: Str) -> Size {
  choices.position(name) else panic("every choice has a number")
}

// Returns what the ordinary table picks at a stage.
pub fn ordinary_picks(choices: Choices, stage: Stage) -> Picks {
  claim result == picks_at_stage(choices, stage)

  List.filled_by(choices.size, number => choices.value_at(number).at(stage).pick)
}

// Records the alternative that each choice on screen shows, in reading order.
pub fn add_alternatives(
  component: Component,
  choices: Choices,
  picks: Picks,
  edit shown: Map<Text, Text>,
) {
  proved require are_picks_for(component, choices, picks)
  claim every name, form in shown {
    (old shown).get(name) == form or shows_with(component, choices, picks, name, form)
  }

  claim every name, _ in old shown { shown.has(name) }
  claim every name: Text {
    every form: Text {
      if shows_with(component, choices, picks, name, form) { shown.has(name) }
    }
  }

  match component.kind {
    :content(_) | :row(_) | :stack => {
      for child in component.children { add_alternatives(child, choices, picks, edit shown) }
    }
    :choice(name, alternative_names) => {
      pick = picks[number_of(choices, name)]
      shown[name] = alternative_names[pick]
      add_alternatives(component.children[pick], choices, picks, edit shown)
    }
  }
}
