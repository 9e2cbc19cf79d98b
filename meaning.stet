// Says how wide things are, for the claims to use. None of this runs, and it's kept apart from the
// code that it judges.

import ./component { Component }
import ./plan { Plan }
import ./staircase { Stage, Staircase }

// The width of a row whose children have these widths. Those of width 0 get no gap.
pub spec fn side_by_side(widths: [Int], gap: Int) -> Int {
  max(widths.sum(width => if width > 0 { width + gap } else { 0 }) - gap, 0)
}

pub spec fn largest(widths: [Int]) -> Int {
  claim result >= 0 and every width in widths { width <= result }
  claim result == 0 or widths.has(result)

  last = widths.last() else return 0
  max(largest(widths[..widths.size - 1]), last)
}

pub spec fn smallest(widths: [Int]) -> Int {
  claim every width in widths { width >= result }
  claim widths.size == 0 or widths.has(result)

  last = widths.last() else return 0
  if widths.size == 1 { last } else { min(smallest(widths[..widths.size - 1]), last) }
}

// The least width of any combination of a component's alternatives, whatever the order.
pub spec fn least_width(component: Component) -> Int {
  widths = component.children.map(child => least_width(child))
  match component.kind {
    :content(content) => content.min_width
    :row(gap) => side_by_side(widths, gap)
    :stack => largest(widths)
    :choice(_, _) => smallest(widths)
  }
}

// The width of what a plan shows at a stage. It's measured from the content and from each choice's
// pick, and uses none of the widths that the plan has stored.
pub spec fn shown_width(plan: Plan, stage: Stage) -> Int {
  widths = plan.children.map(child => shown_width(child, stage))
  match plan.kind {
    :content(content) => content.min_width
    :row(gap) => side_by_side(widths, gap)
    :stack => largest(widths)
    :choice(_, _) => widths.get(plan.stairs.at(stage).pick) else 0
  }
}

// The plan has the component's own shape and content. At every stage, each of its choices shows an
// alternative that exists, and whose turn in the order has come.
pub spec fn is_plan_of(plan: Plan, component: Component, order: [Text]) -> Bool {
  if plan.kind != component.kind or plan.children.size != component.children.size { return false }
  if plan.kind is :choice(name, _)
      and not keeps_to_order(plan.stairs, name, plan.children.size, order) {
    return false
  }

  every at, child in plan.children { is_plan_of(child, component.children[at], order) }
}

pub spec fn keeps_to_order(stairs: Staircase, name: Str, alternatives: Int, order: [Text]) -> Bool {
  every stage in 0..=order.size {
    stairs.at(stage).pick < alternatives
      and stairs.at(stage).pick <= order[..stage].count(turn => turn == name)
  }
}

// The widths that the plans have stored for a stage.
pub spec fn widths_at(plans: [Plan], stage: Stage) -> [Int] {
  plans.map(plan => Int(plan.stairs.at(stage).width))
}

// `least_width` lives up to its name: whichever alternatives a plan picks, it's at least that wide.
pub proof fn nothing_is_narrower(plan: Plan, component: Component, order: [Text], stage: Stage) {
  require is_plan_of(plan, component, order), stage <= order.size
  claim shown_width(plan, stage) >= least_width(component)

  prove every at, child in plan.children {
    shown_width(child, stage) >= least_width(component.children[at])
  } by {
    nothing_is_narrower(child, component.children[at], order, stage)
  }
}
