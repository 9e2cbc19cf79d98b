// Says how wide things are, for the claims to use. None of this runs, and it's kept apart from the
// code that it judges.

import ./component { Component }
import ./plan { Plan }
import ./staircase { Stage, Staircase }

// The width of a row whose children have these widths. Those of width 0 get no gap.
pub spec fn side_by_side(widths: [Int], gap: Int) -> Int {
  max(widths.sum(width => if width > 0 { width + gap } else { 0 }) - gap, 0)
}

pub spec fn largest(widths: [Int]) -> Int {
  claim result >= 0 and every width in widths { width <= result }
  claim result == 0 or widths.has(result)

  last = widths.last() else return 0
  max(largest(widths[..widths.size - 1]), last)
}

pub spec fn smallest(widths: [Int]) -> Int {
  claim every width in widths { width >= result }
  claim widths.size == 0 or widths.has(result)

  last = widths.last() else return 0
  if widths.size == 1 { last } else { min(smallest(widths[..widths.size - 1]), last) }
}

// The least width of any combination of a component's alternatives, whatever the order.
pub spec fn least_width(component: Component) -> Int {
  widths = component.children.map(child => least_width(child))
  match component.kind {
    :content(content) => content.min_width
    :row(gap) => side_by_side(widths, gap)
    :stack => largest(widths)
    :choice(_, _) => smallest(widths)
  }
}

// The width of a component with every choice on its first alternative.
pub spec fn richest_width(component: Component) -> Int {
  widths = component.children.map(child => richest_width(child))
  match component.kind {
    :content(content) => content.min_width
    :row(gap) => side_by_side(widths, gap)
    :stack => largest(widths)
    :choice(_, _) => widths.first() else 0
  }
}

// The width of what a plan shows at a stage. It's measured from the content and from each choice's
// pick, and uses none of the widths that the plan has stored.
pub spec fn shown_width(plan: Plan, stage: Stage) -> Int {
  widths = plan.children.map(child => shown_width(child, stage))
  match plan.kind {
    :content(content) => content.min_width
    :row(gap) => side_by_side(widths, gap)
    :stack => largest(widths)
    :choice(_, _) => widths.get(plan.stairs.at(stage).pick) else 0
  }
}

// The plan has the component's own shape and content, and the widths that it has stored are right.
// Each of its choices gives things up when their turn in the order comes, and no sooner.
pub spec fn is_plan_of(plan: Plan, component: Component, order: [Text]) -> Bool {
  if plan.kind != component.kind or plan.children.size != component.children.size { return false }
  if plan.kind is :choice(name, _) {
    if not keeps_to_order(plan.stairs, name, plan.children.size, order) { return false }
    if not takes_its_turns(plan.stairs, name, plan.children, order) { return false }
  }

  (every stage in 0..=order.size { plan.stairs.at(stage).width == shown_width(plan, stage) })
    and plan.stairs.at(0).width == richest_width(component)
    and plan.stairs.at(order.size).width == least_width(component)
    and every at, child in plan.children { is_plan_of(child, component.children[at], order) }
}

// At every stage, a choice shows an alternative that exists, and whose turn has come.
pub spec fn keeps_to_order(stairs: Staircase, name: Str, alternatives: Int, order: [Text]) -> Bool {
  every stage in 0..=order.size {
    stairs.at(stage).pick < alternatives
      and stairs.at(stage).pick <= order[..stage].count(turn => turn == name)
  }
}

// After each entry of the order, a choice shows the best of the alternatives that are open to it.
pub spec fn takes_its_turns(stairs: Staircase, name: Str, forms: [Plan], order: [Text]) -> Bool {
  every stage in 1..=order.size {
    is_best_pick(
      stairs.at(stage).pick,
      stairs.at(stage - 1).pick,
      order[..stage].count(turn => turn == name),
      widths_at(forms, stage),
      widths_at(forms, order.size),
    )
  }
}

// An alternative is open if it's no richer than the one that was shown `before`, its turn has come,
// and it isn't a dead end. The best is the narrowest of those, and the richest if several tie.
pub spec fn is_best_pick(pick: Int, before: Int, turns: Int, widths: [Int], least: [Int]) -> Bool {
  0 <= before <= pick <= turns < widths.size
    and not is_dead_end(pick, least)
    and (every richer in before..pick { widths[richer] > widths[pick] })
    and every poorer in pick..=turns {
      is_dead_end(poorer, least) or widths[poorer] >= widths[pick]
    }
}

// From this alternative, the only way to the choice's least width is back to a richer one.
pub spec fn is_dead_end(position: Int, least: [Int]) -> Bool {
  every at, width in least { at < position or width > smallest(least) }
}

// The widths that the plans have stored for a stage.
pub spec fn widths_at(plans: [Plan], stage: Stage) -> [Int] {
  plans.map(plan => Int(plan.stairs.at(stage).width))
}

// No concession is put off: an alternative that's narrower than any richer one can get is picked
// as soon as its turn has come.
pub proof fn no_saving_is_put_off(plan: Plan, choice: Component, order: [Text], stage: Stage) {
  require is_plan_of(plan, choice, order), 1 <= stage <= order.size
  claim if plan.kind is :choice(name, _) {
    due = order[..stage].count(turn => turn == name)
    plan.stairs.at(stage).pick == due or any richer in 0..due {
      least_width(choice.children[richer]) <= shown_width(plan.children[due], stage)
    }
  }

  :choice(name, _) = plan.kind else return
  due = order[..stage].count(turn => turn == name)
  least = widths_at(plan.children, order.size)
  widths = widths_at(plan.children, stage)
  pick = plan.stairs.at(stage).pick
  prove is_best_pick(pick, plan.stairs.at(stage - 1).pick, due, widths, least)
  prove every at in 0..least.size {
    least[at] == least_width(choice.children[at])
      and widths[at] == shown_width(plan.children[at], stage)
  }

  prove every at in 0..least.size { least[at] <= widths[at] }
  prove if every richer in 0..due { widths[due] < least[richer] } { not is_dead_end(due, least) }
}
