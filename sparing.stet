// Works out a sparing table's arrangements, by taking back from the ordinary table's each
// concession that isn't in the way.

import ./choices { Choices, Picks, add_alternatives, choices_of, number_of, ordinary_picks }
import ./component { Component, Content }
import ./gauge { Gauge }
import ./plan { Plan }
import ./staircase { Staircase, Step, Width }

// The arrangements of a sparing table, widest first.
pub type Sparing {
  pub readonly layout: Component,
  pub readonly choices: Choices,
  pub readonly arrangements: List<Picks>,

  // Has a step for each arrangement, whose stage is that arrangement's position.
  pub readonly stairs: Staircase,
}

// An entry of the order. It gives up the alternative at position `given_up` of a numbered choice.
data Concession { choice: Size, given_up: Size }

pub fn Sparing.new(layout: Component, order: [Text], plan: Plan) -> Sparing {
  choices = choices_of(plan)
  concessions = concessions_of(order, choices)
  var arrangements: List<Picks> = [ordinary_picks(choices, 0)]
  var stairs = Staircase.new(plan.width_at(0))
  while stairs.last().width > plan.stairs.last().width {
    top = stairs.last().width - 1
    above = arrangements[arrangements.size - 1]
    var picks = ordinary_picks(choices, plan.stairs.for_width(top).stage)
    width = take_back(layout, choices, concessions, above, top, edit picks)
    stairs.descend(Step { stage: arrangements.size, width })
    arrangements.push(picks)
  }

  Sparing { layout, choices, arrangements, stairs }
}

fn concessions_of(order: [Text], choices: Choices) -> List<Concession> {
  var concessions = List<Concession>()
  for at, name in order {
    given_up = order[..at].count(turn => turn == name)
    concessions.push(Concession { choice: number_of(choices, name), given_up })
  }

  concessions
}

// Takes back each concession that the layout can do without at the width `top`, unless the range
// above had made it too. Returns the width that the layout then needs.
fn take_back(
  layout: Component,
  choices: Choices,
  concessions: [Concession],
  above: Picks,
  top: Width,
  edit picks: Picks,
) -> Width {
  var gauge = Gauge.new(layout, choices, picks)

  // Taking one back can make room for another, by putting a copy of its choice off screen.
  var has_changed = true
  while has_changed {
    has_changed = false
    for concession in reverse concessions {
      Concession { choice, given_up } = concession
      if not (above[choice] <= given_up < picks[choice]) { continue }

      gauge.set_pick(layout, choice, given_up)
      if gauge.width <= top {
        picks[choice] = given_up
        has_changed = true
      } else {
        gauge.set_pick(layout, choice, picks[choice])
      }
    }
  }

  gauge.width
}

// Maps the name of each choice on screen at a width to that of its alternative, in reading order.
pub fn Sparing.alternatives_at(self, width: Width) -> Map<Text, Text> {
  var shown = Map<Text, Text>()
  add_alternatives(@layout, @choices, @picks_at(width), edit shown)
  shown
}

// Returns the content that sets the width of the arrangement at a width, in reading order.
pub fn Sparing.responsible_at(self, width: Width) -> List<Content> {
  var found = List<Content>()
  Gauge.new(@layout, @choices, @picks_at(width)).add_responsible(@layout, edit found)
  found
}

pub fn Sparing.picks_at(self, width: Width) -> Picks {
  @arrangements[@stairs.for_width(width).stage]
}
