// Numbers a layout's choices, so that a list of positions can say how to arrange it.

import ./component { Component }
import ./plan { Plan }
import ./staircase { Stage, Staircase }

// Each choice's staircase in the ordinary plan, by its name, in reading order. A choice's number is
// its position here, so its copies share one.
pub type Choices = Map<Text, Staircase>

// The position of the alternative that each choice picks, on screen or not, by the choice's number.
pub type Picks = List<Size>

pub fn choices_of(plan: Plan) -> Choices {
  var choices = Choices()
  add_choices(plan, edit choices)
  choices
}

fn add_choices(plan: Plan, edit choices: Choices) {
  if plan.kind is :choice(name, _) and not choices.has(name) { choices[name] = plan.stairs }
  for child in plan.children { add_choices(child, edit choices) }
}

pub fn number_of(choices: Choices, name: Str) -> Size {
  choices.position(name) else panic("every choice has a number")
}

// Returns what the ordinary table picks at a stage.
pub fn ordinary_picks(choices: Choices, stage: Stage) -> Picks {
  List.filled_by(choices.size, number => choices.value_at(number).at(stage).pick)
}

// Records the alternative that each choice on screen shows, in reading order.
pub fn add_alternatives(
  component: Component,
  choices: Choices,
  picks: Picks,
  edit shown: Map<Text, Text>,
) {
  match component.kind {
    :content(_) | :row(_) | :stack => {
      for child in component.children { add_alternatives(child, choices, picks, edit shown) }
    }
    :choice(name, alternative_names) => {
      pick = picks[number_of(choices, name)]
      shown[name] = alternative_names[pick]
      add_alternatives(component.children[pick], choices, picks, edit shown)
    }
  }
}
