// Works out each component's staircase from those of its children, from the leaves upward.

import ./component { Component, Kind }
import ./lemmas/width_bounds { never_widens }
import ./measure { row_width, stack_width }
import ./problem { Miscount, Problem }
import ./staircase { Stage, Staircase, Step, Width }
import ./terms/layouts { contains, suits }
import ./terms/plans {
  is_best_pick, is_dead_end, is_plan_of, keeps_to_order, shown_width, takes_its_turns, widths_at,
}
import ./terms/validity { can_be_planned, is_at_fault }
import ./terms/widths { largest, least_width, richest_width, side_by_side, smallest }

// A component, with how it narrows.
pub type Plan {
  pub readonly kind: Kind,
  pub readonly children: List<Plan>,
  pub readonly stairs: Staircase,
}
  claim suits(@kind, @children.size)
  claim if @kind is :choice(_, _) { @stairs.last().pick < @children.size }

pub fn Plan.new(component: Component, order: [Text]) -> Plan {
  claim if succeeds { is_plan_of(result, component, order) }
  claim if succeeds { result.stairs.last().stage <= order.size }
  claim if succeeds {
    every part: Component {
      if contains(component, part) { can_be_planned(part, order) }
    }
  }

  claim if fails problem {
    any part: Component {
      contains(component, part) and is_at_fault(part, order, problem)
    }
  }

  var children = List<Plan>()
  for at, child in component.children {
    invariant children.size == at
    invariant every done, made in children { is_plan_of(made, component.children[done], order) }
    invariant every done in 0..at {
      every part: Component {
        if contains(component.children[done], part) { can_be_planned(part, order) }
      }
    }

    prove every part: Component {
      if contains(child, part) { contains(component, part) }
    }

    children.push(Plan.new(child, order))
  }

  prove contains(component, component)
  prove widths_at(children, 0) == component.children.map(child => richest_width(child))
  prove widths_at(children, order.size) == component.children.map(child => least_width(child))
  prove every stage in 0..=order.size {
    widths_at(children, stage) == children.map(child => shown_width(child, stage))
  }

  stairs = match component.kind {
    :content(content) => Staircase.new(content.min_width)
    :row(gap) => row_stairs(children, gap, order.size)
    :stack => stack_stairs(children, order.size)
    :choice(name, _) => choice_stairs(name, children, order)
  }

  plan = Plan { kind: component.kind, children, stairs }

  // These three steps keep the proof quick. The stored width is that of what's shown.
  prove every stage in 0..=order.size { plan.width_at(stage) == shown_width(plan, stage) }

  // At first, nothing has been given up.
  prove plan.width_at(0) == richest_width(component)

  // In the end, everything that saves width has been.
  prove plan.width_at(order.size) == least_width(component)
  plan
}

pub fn Plan.width_at(self, stage: Stage) -> Width { @stairs.at(stage).width }

fn row_stairs(children: [Plan], gap: Width, last_stage: Stage) -> Staircase {
  claim if side_by_side(widths_at(children, 0), gap) > Int.max_value() {
    fails :too_wide
  } else {
    succeeds
  }

  claim if succeeds { result.last().stage <= last_stage }
  claim if succeeds {
    every stage in 0..=last_stage {
      result.at(stage).width == side_by_side(widths_at(children, stage), gap)
    }
  }

  var stairs = Staircase.new(row_width_at(children, gap, 0))
  for stage in 1..last_stage + 1 {
    invariant stairs.last().stage < stage and stairs.last().pick == 0
    invariant every done in 0..stage {
      stairs.at(done).width == side_by_side(widths_at(children, done), gap)
    }

    proof never_widens(children, gap, 0, stage)
    proof never_widens(children, gap, stage - 1, stage)
    stairs.descend(Step { stage, width: row_width_at(children, gap, stage) })
  }

  stairs
}

fn row_width_at(children: [Plan], gap: Width, stage: Stage) -> Width {
  spec exact = side_by_side(widths_at(children, stage), gap)
  claim if exact > Int.max_value() { fails :too_wide } else { succeeds and result == exact }

  row_width(children, gap, child => child.width_at(stage)) else fail Problem.too_wide
}

fn stack_stairs(children: [Plan], last_stage: Stage) -> Staircase {
  claim result.last().stage <= last_stage
  claim every stage in 0..=last_stage {
    result.at(stage).width == largest(widths_at(children, stage))
  }

  var stairs = Staircase.new(stack_width_at(children, 0))
  for stage in 1..last_stage + 1 {
    invariant stairs.last().stage < stage and stairs.last().pick == 0

    proof never_widens(children, 0, stage - 1, stage)
    stairs.descend(Step { stage, width: stack_width_at(children, stage) })
  }

  stairs
}

fn stack_width_at(children: [Plan], stage: Stage) -> Width {
  claim result == largest(widths_at(children, stage))

  stack_width(children, child => child.width_at(stage))
}

fn choice_stairs(name: Str, alternatives: [Plan], order: [Text]) -> Staircase {
  spec named = order.count(turn => turn == name)
  claim succeeds == (named == alternatives.size - 1)
  claim if fails problem {
    if alternatives.is_empty() {
      problem is :no_alternatives(own) and own == name
    } else {
      problem is :miscounted(counts)
        and counts.choice == name
        and counts.expected == alternatives.size - 1
        and counts.found == named
    }
  }

  claim if succeeds { result.last().stage <= order.size }
  claim if succeeds { keeps_to_order(result, name, alternatives.size, order) }
  claim if succeeds { takes_its_turns(result, name, alternatives, order) }
  claim if succeeds {
    every stage in 0..=order.size {
      result.at(stage).width == alternatives[result.at(stage).pick].width_at(stage)
    }
  }

  claim if succeeds {
    result.at(order.size).width == smallest(widths_at(alternatives, order.size))
  }

  if alternatives.is_empty() { fail Problem.no_alternatives(name) }

  expected = alternatives.size - 1
  found = order.count(turn => turn == name)
  if found != expected {
    fail Problem.miscounted(Miscount { choice: name, expected, found })
  }

  // A choice never goes back, so going beyond this one would keep it from its narrowest form.
  furthest = last_narrowest(alternatives, order.size)
  spec least = widths_at(alternatives, order.size)
  prove every at in 0..alternatives.size { is_dead_end(at, least) == (at > furthest) }
  var stairs = Staircase.new(alternatives[0].width_at(0)), turns: Size = 0
  for at, turn in order {
    invariant turns == order[..at].count(each_turn => each_turn == name)
    invariant stairs.last().stage <= at and stairs.last().pick <= min(turns, furthest)
    invariant every done in 0..=at {
      stairs.at(done).pick <= furthest
        and stairs.at(done).pick <= order[..done].count(each_turn => each_turn == name)
    }

    invariant every done in 0..=at {
      stairs.at(done).width == alternatives[stairs.at(done).pick].width_at(done)
    }

    invariant stairs.last().width <= alternatives[min(turns, furthest)].width_at(at)
    invariant every done in 1..=at {
      is_best_pick(
        stairs.at(done).pick,
        stairs.at(done - 1).pick,
        order[..done].count(each_turn => each_turn == name),
        widths_at(alternatives, done),
        least,
      )
    }

    stage = at + 1
    if turn == name { turns += 1 }
    pick = first_narrowest(alternatives, stairs.last().pick, min(turns, furthest), stage)
    prove turns < alternatives.size
    prove is_best_pick(pick, stairs.at(at).pick, turns, widths_at(alternatives, stage), least)
    stairs.descend(Step { stage, width: alternatives[pick].width_at(stage), pick })
    prove stairs.at(stage).pick == pick
  }

  stairs
}

// Returns the position of the narrowest alternative, and of the poorest if several tie.
fn last_narrowest(alternatives: [Plan], stage: Stage) -> Size {
  require alternatives.size > 0
  claim result < alternatives.size
  claim every other in alternatives {
    alternatives[result].width_at(stage) <= other.width_at(stage)
  }

  claim every later in result + 1..alternatives.size {
    alternatives[result].width_at(stage) < alternatives[later].width_at(stage)
  }

  var best: Size = 0
  for at, alternative in alternatives {
    if alternative.width_at(stage) <= alternatives[best].width_at(stage) { best = at }
  }

  best
}

// Returns the position of the narrowest alternative in `first..=last`, and of the richest if
// several tie.
fn first_narrowest(alternatives: [Plan], first: Size, last: Size, stage: Stage) -> Size {
  require first <= last < alternatives.size
  claim first <= result <= last
  claim every at in first..=last {
    alternatives[result].width_at(stage) <= alternatives[at].width_at(stage)
  }

  claim every at in first..result {
    alternatives[result].width_at(stage) < alternatives[at].width_at(stage)
  }

  var best = first
  for at in first + 1..last + 1 {
    if alternatives[at].width_at(stage) < alternatives[best].width_at(stage) { best = at }
  }

  best
}
