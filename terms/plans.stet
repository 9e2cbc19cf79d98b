// Says what it means for a plan to follow the order, and what it shows at each stage.

import ../component { Component, Content }
import ../plan { Plan }
import ../staircase { Stage, Staircase, Width }
import ./widths { largest, least_width, richest_width, side_by_side, smallest }

// The plan has the component's own shape and content, and the widths that it has stored are right.
// Each of its choices gives things up when their turn in the order comes, and no sooner.
pub spec fn is_plan_of(plan: Plan, component: Component, order: [Text]) -> Bool {
  if plan.kind != component.kind or plan.children.size != component.children.size { return false }
  if plan.kind is :choice(name, _) {
    if not keeps_to_order(plan.stairs, name, plan.children.size, order) { return false }
    if not takes_its_turns(plan.stairs, name, plan.children, order) { return false }
  }

  (every stage in 0..=order.size { plan.stairs.at(stage).width == shown_width(plan, stage) })
    and plan.stairs.at(0).width == richest_width(component)
    and plan.stairs.at(order.size).width == least_width(component)
    and every at, child in plan.children { is_plan_of(child, component.children[at], order) }
}

// At every stage, a choice shows an alternative that exists, and whose turn has come.
pub spec fn keeps_to_order(stairs: Staircase, name: Str, alternatives: Int, order: [Text]) -> Bool {
  every stage in 0..=order.size {
    stairs.at(stage).pick < alternatives
      and stairs.at(stage).pick <= order[..stage].count(turn => turn == name)
  }
}

// After each entry of the order, a choice shows the best of the alternatives that are open to it.
pub spec fn takes_its_turns(stairs: Staircase, name: Str, forms: [Plan], order: [Text]) -> Bool {
  every stage in 1..=order.size {
    is_best_pick(
      stairs.at(stage).pick,
      stairs.at(stage - 1).pick,
      order[..stage].count(turn => turn == name),
      widths_at(forms, stage),
      widths_at(forms, order.size),
    )
  }
}

// An alternative is open if it's no richer than the one that was shown `before`, its turn has come,
// and it isn't a dead end. The best is the narrowest of those, and the richest if several tie.
pub spec fn is_best_pick(pick: Int, before: Int, turns: Int, widths: [Int], least: [Int]) -> Bool {
  0 <= before <= pick <= turns < widths.size
    and not is_dead_end(pick, least)
    and (every richer in before..pick { widths[richer] > widths[pick] })
    and every poorer in pick..=turns {
      is_dead_end(poorer, least) or widths[poorer] >= widths[pick]
    }
}

// From this alternative, the only way to the choice's least width is back to a richer one.
pub spec fn is_dead_end(position: Int, least: [Int]) -> Bool {
  every at, width in least { at < position or width > smallest(least) }
}

// How far the order has to be followed for the layout to fit a width, or to be as narrow as it
// gets.
pub spec fn stage_for(plan: Plan, width: Width) -> Stage { plan.stairs.for_width(width).stage }

// The width of what a plan shows at a stage. It's measured from the content and from each choice's
// pick, and uses none of the widths that the plan has stored.
pub spec fn shown_width(plan: Plan, stage: Stage) -> Int {
  widths = plan.children.map(child => shown_width(child, stage))
  match plan.kind {
    :content(content) => content.min_width
    :row(gap) => side_by_side(widths, gap)
    :stack => largest(widths)
    :choice(_, _) => widths.get(plan.stairs.at(stage).pick) else 0
  }
}

// The widths that the plans have stored for a stage.
pub spec fn widths_at(plans: [Plan], stage: Stage) -> [Int] {
  plans.map(plan => Int(plan.stairs.at(stage).width))
}

// The content that sets a plan's width at a stage, going by the widths that it has stored.
pub spec fn setters_at(plan: Plan, stage: Stage) -> [Content] {
  step = plan.stairs.at(stage)
  if step.width == 0 { return [] }

  match plan.kind {
    :content(content) => [content]
    :row(_) => plan.children.flat_map(child => setters_at(child, stage))
    :stack => plan.children.flat_map(child => if child.stairs.at(stage).width == step.width {
      setters_at(child, stage)
    } else {
      []
    })
    :choice(_, _) => setters_at(plan.children[step.pick], stage)
  }
}

// What `offers` says of a component, said of a plan.
pub spec fn plan_offers(plan: Plan, name: Text, form: Text) -> Bool {
  (plan.kind is :choice(own, forms) and own == name and forms.has(form))
    or any child in plan.children { plan_offers(child, name, form) }
}
