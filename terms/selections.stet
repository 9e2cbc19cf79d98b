// Says what a selection puts on screen, for either kind of table.

import ../breakpoints { Table }
import ../component { Component }
import ../lookups { Selection }
import ../plan { Plan }
import ../staircase { Width }
import ./arrangements { Arrangement }
import ./picks { are_picks_for, pick_for, width_with }
import ./plans { is_plan_of, shown_width }
import ./validity { has_clear_names }

// The position of the alternative that a selection gives the choice with this plan.
pub spec fn selected_pick(selection: Selection, plan: Plan) -> Int {
  :choice(name, _) = plan.kind else return -1
  match selection {
    :planned(stage) => plan.stairs.at(stage).pick
    :spared(own, picks) => pick_for(own.choices, picks, name)
  }
}

// The selection gives a choice this pick, whichever plan of that choice it's asked about.
pub spec fn is_selected(selection: Selection, choice: Component, order: [Text], pick: Int) -> Bool {
  (any own: Plan { is_plan_of(own, choice, order) }) and every own: Plan {
    if is_plan_of(own, choice, order) { selected_pick(selection, own) == pick }
  }
}

// The width that a component, which has this plan, needs with a selection.
pub spec fn selected_width(selection: Selection, plan: Plan, component: Component) -> Int {
  match selection {
    :planned(stage) => shown_width(plan, stage)
    :spared(own, picks) => width_with(component, own.choices, picks)
  }
}

// Every choice in the plan, on screen or not, picks one of its own alternatives.
pub spec fn has_every_pick(selection: Selection, plan: Plan) -> Bool {
  (plan.kind is not :choice(_, _) or 0 <= selected_pick(selection, plan) < plan.children.size)
    and every child in plan.children { has_every_pick(selection, child) }
}

// The plan and the selection are both for this component and order, whose names are clear.
pub spec fn is_selection_for(
  selection: Selection,
  plan: Plan,
  component: Component,
  order: [Text],
) -> Bool {
  is_plan_of(plan, component, order) and has_clear_names(component) and match selection {
    :planned(stage) => stage <= order.size
    :spared(own, picks) => are_picks_for(component, own.choices, picks)
  }
}

// A choice of this name is on screen, and has picked the alternative named `form`.
pub spec fn shows(plan: Plan, selection: Selection, name: Text, form: Text) -> Bool {
  picks_form(plan, selection, name, form) or any at, child in plan.children {
    (plan.kind is not :choice(_, _) or selected_pick(selection, plan) == at)
      and shows(child, selection, name, form)
  }
}

// The same, of the plan's own root.
pub spec fn picks_form(plan: Plan, selection: Selection, name: Text, form: Text) -> Bool {
  plan.kind is :choice(own, forms)
    and own == name
    and forms.get(selected_pick(selection, plan)) == form
}

// At a width, a choice of this name is on screen, and has picked the alternative named `form`.
pub spec fn shows_at(table: Table, width: Width, name: Text, form: Text) -> Bool {
  shows(table.plan, table.selection_at(width), name, form)
}

// The arrangement lists all that the selection shows.
pub spec fn lists_all_shown(shown: Arrangement, plan: Plan, selection: Selection) -> Bool {
  every name: Text {
    every form: Text {
      if shows(plan, selection, name, form) { shown.get(name) == form }
    }
  }
}

// The position of the alternative that a sparing table gives a choice at a width, on screen or not.
pub spec fn sparing_pick(table: Table, choice: Component, width: Width) -> Int {
  :choice(name, _) = choice.kind else return -1
  own = table.spared else return -1
  pick_for(own.choices, own.picks_by_range[own.position_for(width)], name)
}
