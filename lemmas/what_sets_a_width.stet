// Shows that both of the walks in lookups.stet find the content that sets a width, and that it's
// just the content which could move that width.

import ../component { Component, Content }
import ../gauge { Gauge }
import ../lookups { Selection }
import ../plan { Plan }
import ../staircase { Stage }
import ../terms/arrangements { Arrangement, setters_of, shows_child, width_if, width_of }
import ../terms/gauges { is_gauge_of, measures }
import ../terms/plans { is_plan_of, setters_at }
import ../terms/selections { is_selection_for, lists_all_shown, selected_width }
import ../terms/validity { has_clear_names }
import ../terms/widths { side_by_side }
import ./what_is_shown { draws_the_selection, same_children }

// That's the content that sets the width of the arrangement which a caller is given.
pub proof fn same_setters(
  shown: Arrangement,
  plan: Plan,
  component: Component,
  order: [Text],
  stage: Stage,
) {
  require is_plan_of(plan, component, order), stage <= order.size
  require lists_all_shown(shown, plan, :planned(stage)), has_clear_names(component)
  claim setters_of(component, shown) == setters_at(plan, stage)

  draws_the_selection(shown, :planned(stage), plan, component, order)
  same_children(shown, :planned(stage), plan, component, order)
  prove every at, child in component.children {
    if shows_child(component, shown, at) {
      setters_of(child, shown) == setters_at(plan.children[at], stage)
        and width_of(child, shown) == plan.children[at].stairs.at(stage).width
    }
  } by {
    draws_the_selection(shown, :planned(stage), plan.children[at], child, order)
    same_setters(shown, plan.children[at], child, order, stage)
  }

  if component.kind is not :choice(_, _) {
    setters_line_up(shown, plan, component, stage, plan.children.size)
  }
}

// If the children agree one by one, then so do the first `count` of them together.
proof fn setters_line_up(
  shown: Arrangement,
  plan: Plan,
  component: Component,
  stage: Stage,
  count: Int,
) {
  require 0 <= count <= plan.children.size == component.children.size
  require width_of(component, shown) == plan.stairs.at(stage).width
  require every at, child in component.children {
    setters_of(child, shown) == setters_at(plan.children[at], stage)
      and width_of(child, shown) == plan.children[at].stairs.at(stage).width
  }

  decreases count
  claim component.children[..count].flat_map(child => setters_of(child, shown))
    == plan.children[..count].flat_map(child => setters_at(child, stage))
  claim component.children[..count].flat_map(
    child => if width_of(child, shown) == width_of(component, shown) {
      setters_of(child, shown)
    } else {
      []
    }
  )
    == plan.children[..count].flat_map(
      child => if child.stairs.at(stage).width == plan.stairs.at(stage).width {
        setters_at(child, stage)
      } else {
        []
      }
    )

  if count > 0 { setters_line_up(shown, plan, component, stage, count - 1) }
}

// If the whole fits in an Int, then so does each part that's on screen.
pub proof fn gauge_is_exact(
  gauge: Gauge,
  shown: Arrangement,
  selection: Selection,
  plan: Plan,
  component: Component,
  order: [Text],
) {
  require is_selection_for(selection, plan, component, order)
  require lists_all_shown(shown, plan, selection)
  require selection is :spared(own, picks) and is_gauge_of(gauge, component, own.choices, picks)
  require selected_width(selection, plan, component) <= Int.max_value()
  claim measures(gauge, component, shown)

  same_children(shown, selection, plan, component, order)
  draws_the_selection(shown, selection, plan, component, order)
  prove every at, child in component.children {
    if shows_child(component, shown, at) { measures(gauge.children[at], child, shown) }
  } by {
    gauge_is_exact(gauge.children[at], shown, selection, plan.children[at], child, order)
  }
}

pub proof fn wider_content(component: Component, shown: Arrangement, changed: Content, to: Int) {
  require to > changed.min_width
  claim width_if(component, shown, changed, to) >= width_of(component, shown) >= 0
  claim if setters_of(component, shown).has(changed) {
    width_if(component, shown, changed, to) > width_of(component, shown)
  }

  prove every child in component.children {
    width_if(child, shown, changed, to) >= width_of(child, shown) >= 0
      and if setters_of(child, shown).has(changed) {
        width_if(child, shown, changed, to) > width_of(child, shown)
      }
  } by {
    wider_content(child, shown, changed, to)
  }

  before = component.children.map(child => width_of(child, shown))
  after = component.children.map(child => width_if(child, shown, changed, to))
  if component.kind is :row(gap)
      and component.children.find_where(child => setters_of(child, shown).has(changed))
        is some(at) {
    one_child_grows(before, after, gap, at)
  }
}

pub proof fn narrower_content(component: Component, shown: Arrangement, changed: Content, to: Int) {
  require 0 <= to <= changed.min_width
  claim 0 <= width_if(component, shown, changed, to) <= width_of(component, shown)
  claim setters_of(component, shown).has(changed)
    or width_if(component, shown, changed, to) == width_of(component, shown)

  prove every child in component.children {
    0 <= width_if(child, shown, changed, to) <= width_of(child, shown)
      and (setters_of(child, shown).has(changed)
        or width_if(child, shown, changed, to) == width_of(child, shown))
  } by {
    narrower_content(child, shown, changed, to)
  }
}

proof fn one_child_grows(before: [Int], after: [Int], gap: Int, grown: Int) {
  require before.size == after.size, gap >= 0, 0 <= grown < before.size
  require every at, width in before { 0 <= width <= after[at] }
  require 0 < before[grown] < after[grown]
  claim side_by_side(before, gap) < side_by_side(after, gap)
}
