// Works out each component's staircase from those of its children, from the leaves upward.

import ./component { Component, Kind }
import ./problem { Problem }
import ./staircase { Stage, Staircase, Step, Width }

// A component, with how it narrows.
pub data Plan { kind: Kind, children: List<Plan>, stairs: Staircase }

pub fn Plan.new(component: Component, last_stage: Stage) -> Plan {
  var children = List<Plan>()
  for child in component.children { children.push(Plan.new(child, last_stage)) }

  stairs = match component.kind {
    :content(content) => Staircase.new(content.min_width)
    :row(gap) => row_stairs(children, gap, last_stage)
    :stack => stack_stairs(children, last_stage)
  }

  Plan { kind: component.kind, children, stairs }
}

pub fn Plan.width_at(self, stage: Stage) -> Width { @stairs.at(stage).width }

fn row_stairs(children: [Plan], gap: Width, last_stage: Stage) -> Staircase {
  var stairs = Staircase.new(row_width(children, gap, 0))
  for stage in 1..=last_stage {
    stairs.descend(Step { stage, width: row_width(children, gap, stage) })
  }

  stairs
}

// A child with no width isn't there, so it gets no gap.
fn row_width(children: [Plan], gap: Width, stage: Stage) -> Width {
  var total: Width = 0
  for child in children {
    width = child.width_at(stage)
    if width == 0 { continue }
    start = total.checked_add(if total == 0 { 0 } else { gap }) else fail Problem.too_wide
    total = start.checked_add(width) else fail Problem.too_wide
  }

  total
}

fn stack_stairs(children: [Plan], last_stage: Stage) -> Staircase {
  var stairs = Staircase.new(stack_width(children, 0))
  for stage in 1..=last_stage {
    stairs.descend(Step { stage, width: stack_width(children, stage) })
  }

  stairs
}

fn stack_width(children: [Plan], stage: Stage) -> Width {
  var widest: Width = 0
  for child in children { widest = max(widest, child.width_at(stage)) }
  widest
}
