// Shows that the copies of a choice pick alike in a plan.

import ../component { Component }
import ../plan { Plan }
import ../staircase { Stage }
import ../terms/layouts { node_count }
import ../terms/plans { is_best_pick, is_plan_of, shown_width, widths_at }

// Copies of a choice are planned apart, and still pick alike at every stage.
pub proof fn copies_agree(
  one: Plan,
  other: Plan,
  component: Component,
  order: [Text],
  stage: Stage,
) {
  require is_plan_of(one, component, order),
    is_plan_of(other, component, order),
    stage <= order.size
  decreases (node_count(component), stage)
  claim shown_width(one, stage) == shown_width(other, stage)
  claim if component.kind is :choice(_, _) {
    one.stairs.at(stage).pick == other.stairs.at(stage).pick
  }

  prove every at, child in component.children {
    shown_width(one.children[at], stage) == shown_width(other.children[at], stage)
  } by {
    copies_agree(one.children[at], other.children[at], child, order, stage)
  }

  prove one.children.map(child => shown_width(child, stage))
    == other.children.map(child => shown_width(child, stage))

  if component.kind is :choice(name, _) and stage > 0 {
    copies_agree(one, other, component, order, stage - 1)
    widths = widths_at(one.children, stage)
    least = widths_at(one.children, order.size)
    prove widths == widths_at(other.children, stage)
    prove least == widths_at(other.children, order.size)
    turns = order[..stage].count(turn => turn == name)
    before = one.stairs.at(stage - 1).pick
    prove is_best_pick(one.stairs.at(stage).pick, before, turns, widths, least)
    prove is_best_pick(other.stairs.at(stage).pick, before, turns, widths, least)
    prove one.stairs.at(stage).pick == other.stairs.at(stage).pick
  }
}

pub proof fn all_copies_agree(order: [Text], stage: Stage) {
  require stage <= order.size
  claim every part: Component {
    every one: Plan {
      every other: Plan {
        if is_plan_of(one, part, order)
            and is_plan_of(other, part, order)
            and part.kind is :choice(_, _) {
          one.stairs.at(stage).pick == other.stairs.at(stage).pick
        }
      }
    }
  } by {
    copies_agree(one, other, part, order, stage)
  }
}
