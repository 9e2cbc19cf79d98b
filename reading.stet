// Links what a plan picks to the arrangement that a caller reads out of it. None of this runs.

import ./arrangement {
  Arrangement, is_complete, is_on_screen, pick_in, setters_of, shows_child, width_of,
}
import ./breakpoints { Table }
import ./component { Component, Content }
import ./lookups { Selection }
import ./meaning { is_best_pick, is_plan_of, shown_width, widths_at }
import ./picking { are_picks_for, pick_for, width_with }
import ./plan { Plan }
import ./staircase { Stage, Width }
import ./validity { contains, has_clear_names, node_count, offers }

// Copies of a choice are planned apart, and still pick alike at every stage.
pub proof fn copies_agree(
  one: Plan,
  other: Plan,
  component: Component,
  order: [Text],
  stage: Stage,
) {
  require is_plan_of(one, component, order),
    is_plan_of(other, component, order),
    stage <= order.size
  decreases (node_count(component), stage)
  claim shown_width(one, stage) == shown_width(other, stage)
  claim if component.kind is :choice(_, _) {
    one.stairs.at(stage).pick == other.stairs.at(stage).pick
  }

  prove every at, child in component.children {
    shown_width(one.children[at], stage) == shown_width(other.children[at], stage)
  } by {
    copies_agree(one.children[at], other.children[at], child, order, stage)
  }

  prove one.children.map(child => shown_width(child, stage))
    == other.children.map(child => shown_width(child, stage))

  if component.kind is :choice(name, _) and stage > 0 {
    copies_agree(one, other, component, order, stage - 1)
    widths = widths_at(one.children, stage)
    least = widths_at(one.children, order.size)
    prove widths == widths_at(other.children, stage)
    prove least == widths_at(other.children, order.size)
    turns = order[..stage].count(turn => turn == name)
    before = one.stairs.at(stage - 1).pick
    prove is_best_pick(one.stairs.at(stage).pick, before, turns, widths, least)
    prove is_best_pick(other.stairs.at(stage).pick, before, turns, widths, least)
    prove one.stairs.at(stage).pick == other.stairs.at(stage).pick
  }
}

pub proof fn all_copies_agree(order: [Text], stage: Stage) {
  require stage <= order.size
  claim every part: Component {
    every one: Plan {
      every other: Plan {
        if is_plan_of(one, part, order)
            and is_plan_of(other, part, order)
            and part.kind is :choice(_, _) {
          one.stairs.at(stage).pick == other.stairs.at(stage).pick
        }
      }
    }
  } by {
    copies_agree(one, other, part, order, stage)
  }
}

// The content that sets a plan's width at a stage, going by the widths that it has stored.
pub spec fn setters_at(plan: Plan, stage: Stage) -> [Content] {
  step = plan.stairs.at(stage)
  if step.width == 0 { return [] }

  match plan.kind {
    :content(content) => [content]
    :row(_) => plan.children.flat_map(child => setters_at(child, stage))
    :stack => plan.children.flat_map(child => if child.stairs.at(stage).width == step.width {
      setters_at(child, stage)
    } else {
      []
    })
    :choice(_, _) => setters_at(plan.children[step.pick], stage)
  }
}

// That's the content that sets the width of the arrangement which a caller is given.
pub proof fn same_setters(
  shown: Arrangement,
  plan: Plan,
  component: Component,
  order: [Text],
  stage: Stage,
) {
  require is_plan_of(plan, component, order), stage <= order.size
  require lists_all_shown(shown, plan, :planned(stage)), has_clear_names(component)
  claim setters_of(component, shown) == setters_at(plan, stage)

  draws_the_selection(shown, :planned(stage), plan, component, order)
  same_children(shown, :planned(stage), plan, component, order)
  prove every at, child in component.children {
    if shows_child(component, shown, at) {
      setters_of(child, shown) == setters_at(plan.children[at], stage)
        and width_of(child, shown) == plan.children[at].stairs.at(stage).width
    }
  } by {
    draws_the_selection(shown, :planned(stage), plan.children[at], child, order)
    same_setters(shown, plan.children[at], child, order, stage)
  }

  if component.kind is not :choice(_, _) {
    setters_line_up(shown, plan, component, stage, plan.children.size)
  }
}

// If the children agree one by one, then so do the first `count` of them together.
proof fn setters_line_up(
  shown: Arrangement,
  plan: Plan,
  component: Component,
  stage: Stage,
  count: Int,
) {
  require 0 <= count <= plan.children.size == component.children.size
  require width_of(component, shown) == plan.stairs.at(stage).width
  require every at, child in component.children {
    setters_of(child, shown) == setters_at(plan.children[at], stage)
      and width_of(child, shown) == plan.children[at].stairs.at(stage).width
  }

  decreases count
  claim component.children[..count].flat_map(child => setters_of(child, shown))
    == plan.children[..count].flat_map(child => setters_at(child, stage))
  claim component.children[..count].flat_map(
    child => if width_of(child, shown) == width_of(component, shown) {
      setters_of(child, shown)
    } else {
      []
    }
  )
    == plan.children[..count].flat_map(
      child => if child.stairs.at(stage).width == plan.stairs.at(stage).width {
        setters_at(child, stage)
      } else {
        []
      }
    )

  if count > 0 { setters_line_up(shown, plan, component, stage, count - 1) }
}

// What `offers` says of a component, said of a plan.
pub spec fn plan_offers(plan: Plan, name: Text, form: Text) -> Bool {
  (plan.kind is :choice(own, forms) and own == name and forms.has(form))
    or any child in plan.children { plan_offers(child, name, form) }
}

pub proof fn same_offers(plan: Plan, component: Component, order: [Text], name: Text, form: Text) {
  require is_plan_of(plan, component, order)
  claim plan_offers(plan, name, form) == offers(component, name, form)

  prove every at, child in plan.children {
    plan_offers(child, name, form) == offers(component.children[at], name, form)
  } by {
    same_offers(child, component.children[at], order, name, form)
  }
}

// The position of the alternative that a selection gives the choice with this plan.
pub spec fn selected_pick(selection: Selection, plan: Plan) -> Int {
  :choice(name, _) = plan.kind else return -1
  match selection {
    :planned(stage) => plan.stairs.at(stage).pick
    :spared(own, picks) => pick_for(own.choices, picks, name)
  }
}

// The width that a component, which has this plan, needs with a selection.
pub spec fn selected_width(selection: Selection, plan: Plan, component: Component) -> Int {
  match selection {
    :planned(stage) => shown_width(plan, stage)
    :spared(own, picks) => width_with(component, own.choices, picks)
  }
}

// Every choice in the plan, on screen or not, picks one of its own alternatives.
pub spec fn has_every_pick(selection: Selection, plan: Plan) -> Bool {
  (plan.kind is not :choice(_, _) or 0 <= selected_pick(selection, plan) < plan.children.size)
    and every child in plan.children { has_every_pick(selection, child) }
}

// The plan and the selection are both for this component and order, whose names are clear.
pub spec fn is_selection_for(
  selection: Selection,
  plan: Plan,
  component: Component,
  order: [Text],
) -> Bool {
  is_plan_of(plan, component, order) and has_clear_names(component) and match selection {
    :planned(stage) => stage <= order.size
    :spared(own, picks) => are_picks_for(component, own.choices, picks)
  }
}

// A choice of this name is on screen, and has picked the alternative named `form`.
pub spec fn shows(plan: Plan, selection: Selection, name: Text, form: Text) -> Bool {
  picks_form(plan, selection, name, form) or any at, child in plan.children {
    (plan.kind is not :choice(_, _) or selected_pick(selection, plan) == at)
      and shows(child, selection, name, form)
  }
}

// The same, of the plan's own root.
pub spec fn picks_form(plan: Plan, selection: Selection, name: Text, form: Text) -> Bool {
  plan.kind is :choice(own, forms)
    and own == name
    and forms.get(selected_pick(selection, plan)) == form
}

// The arrangement lists all that the selection shows.
pub spec fn lists_all_shown(shown: Arrangement, plan: Plan, selection: Selection) -> Bool {
  every name: Text {
    every form: Text {
      if shows(plan, selection, name, form) { shown.get(name) == form }
    }
  }
}

pub proof fn every_pick_exists(
  selection: Selection,
  plan: Plan,
  component: Component,
  order: [Text],
) {
  require is_selection_for(selection, plan, component, order)
  claim has_every_pick(selection, plan)

  prove every at, child in plan.children { has_every_pick(selection, child) } by {
    every_pick_exists(selection, child, component.children[at], order)
  }
}

// Whatever is shown was picked by the plan of some choice in the layout.
pub proof fn shown_by_a_part(
  selection: Selection,
  plan: Plan,
  component: Component,
  order: [Text],
  name: Text,
  form: Text,
) {
  require is_plan_of(plan, component, order), shows(plan, selection, name, form)
  claim any part: Component {
    contains(component, part) and any own: Plan {
      is_plan_of(own, part, order) and picks_form(own, selection, name, form)
    }
  }

  if not picks_form(plan, selection, name, form) {
    at = plan.children.find_where(child => shows(child, selection, name, form)) else return
    shown_by_a_part(selection, plan.children[at], component.children[at], order, name, form)
  }
}

// A name never stands for two alternatives at once.
pub proof fn one_form_for_a_name(
  selection: Selection,
  plan: Plan,
  layout: Component,
  order: [Text],
  name: Text,
  form: Text,
  other_form: Text,
) {
  require is_selection_for(selection, plan, layout, order)
  require shows(plan, selection, name, form), shows(plan, selection, name, other_form)
  claim form == other_form

  shown_by_a_part(selection, plan, layout, order, name, form)
  shown_by_a_part(selection, plan, layout, order, name, other_form)
  if selection is :planned(stage) { all_copies_agree(order, stage) }
}

// An arrangement that lists all that a selection shows draws just that: it has the same choices on
// screen, and the same width.
pub proof fn draws_the_selection(
  shown: Arrangement,
  selection: Selection,
  plan: Plan,
  component: Component,
  order: [Text],
) {
  require is_selection_for(selection, plan, component, order)
  require lists_all_shown(shown, plan, selection)
  claim is_complete(component, shown)
  claim width_of(component, shown) == selected_width(selection, plan, component)

  same_children(shown, selection, plan, component, order)
  prove every at, child in component.children {
    if shows_child(component, shown, at) {
      is_complete(child, shown)
        and width_of(child, shown) == selected_width(selection, plan.children[at], child)
    }
  } by {
    draws_the_selection(shown, selection, plan.children[at], child, order)
  }

  if component.kind is not :choice(_, _) and selection is :planned(stage) {
    prove component.children.map(child => width_of(child, shown))
      == plan.children.map(child => shown_width(child, stage))
  }
}

pub proof fn same_on_screen(
  shown: Arrangement,
  selection: Selection,
  plan: Plan,
  component: Component,
  order: [Text],
  name: Text,
) {
  require is_selection_for(selection, plan, component, order)
  require lists_all_shown(shown, plan, selection)
  claim is_on_screen(component, shown, name)
    == (shown.get(name) is some(form) and shows(plan, selection, name, form))

  same_children(shown, selection, plan, component, order)
  prove every at, child in component.children {
    if shows_child(component, shown, at) {
      is_on_screen(child, shown, name)
        == (shown.get(name) is some(form) and shows(plan.children[at], selection, name, form))
    }
  } by {
    same_on_screen(shown, selection, plan.children[at], child, order, name)
  }
}

// It goes into the same children as the selection does, and lists all that they show too.
pub proof fn same_children(
  shown: Arrangement,
  selection: Selection,
  plan: Plan,
  component: Component,
  order: [Text],
) {
  require is_selection_for(selection, plan, component, order)
  require lists_all_shown(shown, plan, selection)
  claim if component.kind is :choice(_, _) {
    pick_in(shown, component) == selected_pick(selection, plan)
  }

  claim every at, child in component.children {
    if shows_child(component, shown, at) {
      lists_all_shown(shown, plan.children[at], selection)
        and is_selection_for(selection, plan.children[at], child, order)
    }
  }

  if component.kind is :choice(name, forms) {
    prove shows(plan, selection, name, forms[selected_pick(selection, plan)])
  }
}

// The selection gives a choice this pick, whichever plan of that choice it's asked about.
pub spec fn is_selected(selection: Selection, choice: Component, order: [Text], pick: Int) -> Bool {
  (any own: Plan { is_plan_of(own, choice, order) }) and every own: Plan {
    if is_plan_of(own, choice, order) { selected_pick(selection, own) == pick }
  }
}

// A choice that's shown has the position that's selected for it, whichever copies are on screen.
proof fn shown_as_selected(
  shown: Arrangement,
  selection: Selection,
  plan: Plan,
  layout: Component,
  order: [Text],
  choice: Component,
) {
  require is_selection_for(selection, plan, layout, order), contains(layout, choice)
  require every name, form in shown { shows(plan, selection, name, form) }
  claim if pick_in(shown, choice) is some(pick) { is_selected(selection, choice, order, pick) }

  :choice(name, _) = choice.kind else return
  form = shown.get(name) else return
  shown_by_a_part(selection, plan, layout, order, name, form)
  if selection is :planned(stage) { all_copies_agree(order, stage) }
}

// So that's true of what a table tells its caller.
pub proof fn shows_its_selection(table: Table, choice: Component, width: Width) {
  require contains(table.layout, choice)

  spec selection = table.selection_at(width)
  claim if table.alternatives_at(width) returns shown and pick_in(shown, choice) is some(pick) {
    is_selected(selection, choice, table.order, pick)
  }

  shown_as_selected(
    table.alternatives_at(width),
    selection,
    table.plan,
    table.layout,
    table.order,
    choice,
  )
}
