// Shows that the arrangement which a caller is given is the one that the table selected.

import ../breakpoints { Table }
import ../choices { Choices }
import ../component { Component }
import ../lookups { Selection }
import ../plan { Plan }
import ../staircase { Width }
import ../terms/arrangements {
  Arrangement, is_complete, is_on_screen, pick_in, shows_child, width_of,
}
import ../terms/layouts { contains, offers }
import ../terms/picks { pick_for, width_with }
import ../terms/plans { is_plan_of, plan_offers, shown_width }
import ../terms/selections {
  has_every_pick, is_selected, is_selection_for, lists_all_shown, picks_form, selected_pick,
  selected_width, shows,
}
import ./copies_agree { all_copies_agree }

pub proof fn every_pick_exists(
  selection: Selection,
  plan: Plan,
  component: Component,
  order: [Text],
) {
  require is_selection_for(selection, plan, component, order)
  claim has_every_pick(selection, plan)

  prove every at, child in plan.children { has_every_pick(selection, child) } by {
    every_pick_exists(selection, child, component.children[at], order)
  }
}

// Whatever is shown was picked by the plan of some choice in the layout.
pub proof fn shown_by_a_part(
  selection: Selection,
  plan: Plan,
  component: Component,
  order: [Text],
  name: Text,
  form: Text,
) {
  require is_plan_of(plan, component, order), shows(plan, selection, name, form)
  claim any part: Component {
    contains(component, part) and any own: Plan {
      is_plan_of(own, part, order) and picks_form(own, selection, name, form)
    }
  }

  if not picks_form(plan, selection, name, form) {
    at = plan.children.find_where(child => shows(child, selection, name, form)) else return
    shown_by_a_part(selection, plan.children[at], component.children[at], order, name, form)
  }
}

// A name never stands for two alternatives at once.
pub proof fn one_form_for_a_name(
  selection: Selection,
  plan: Plan,
  layout: Component,
  order: [Text],
  name: Text,
  form: Text,
  other_form: Text,
) {
  require is_selection_for(selection, plan, layout, order)
  require shows(plan, selection, name, form), shows(plan, selection, name, other_form)
  claim form == other_form

  shown_by_a_part(selection, plan, layout, order, name, form)
  shown_by_a_part(selection, plan, layout, order, name, other_form)
  if selection is :planned(stage) { all_copies_agree(order, stage) }
}

// A choice that's shown has the position that's selected for it, whichever copies are on screen.
proof fn shown_as_selected(
  shown: Arrangement,
  selection: Selection,
  plan: Plan,
  layout: Component,
  order: [Text],
  choice: Component,
) {
  require is_selection_for(selection, plan, layout, order), contains(layout, choice)
  require every name, form in shown { shows(plan, selection, name, form) }
  claim if pick_in(shown, choice) is some(pick) { is_selected(selection, choice, order, pick) }

  :choice(name, _) = choice.kind else return
  form = shown.get(name) else return
  shown_by_a_part(selection, plan, layout, order, name, form)
  if selection is :planned(stage) { all_copies_agree(order, stage) }
}

// So that's true of what a table tells its caller.
pub proof fn shows_its_selection(table: Table, choice: Component, width: Width) {
  require contains(table.layout, choice)

  spec selection = table.selection_at(width)
  claim if table.alternatives_at(width) returns shown and pick_in(shown, choice) is some(pick) {
    is_selected(selection, choice, table.order, pick)
  }

  shown_as_selected(
    table.alternatives_at(width),
    selection,
    table.plan,
    table.layout,
    table.order,
    choice,
  )
}

// An arrangement that lists all that a selection shows gives each choice on screen an alternative,
// and has the selection's width.
pub proof fn draws_the_selection(
  shown: Arrangement,
  selection: Selection,
  plan: Plan,
  component: Component,
  order: [Text],
) {
  require is_selection_for(selection, plan, component, order)
  require lists_all_shown(shown, plan, selection)
  claim is_complete(component, shown)
  claim width_of(component, shown) == selected_width(selection, plan, component)

  same_children(shown, selection, plan, component, order)
  prove every at, child in component.children {
    if shows_child(component, shown, at) {
      is_complete(child, shown)
        and width_of(child, shown) == selected_width(selection, plan.children[at], child)
    }
  } by {
    draws_the_selection(shown, selection, plan.children[at], child, order)
  }

  if component.kind is not :choice(_, _) and selection is :planned(stage) {
    prove component.children.map(child => width_of(child, shown))
      == plan.children.map(child => shown_width(child, stage))
  }
}

// It has the same choices on screen.
pub proof fn same_on_screen(
  shown: Arrangement,
  selection: Selection,
  plan: Plan,
  component: Component,
  order: [Text],
  name: Text,
) {
  require is_selection_for(selection, plan, component, order)
  require lists_all_shown(shown, plan, selection)
  claim is_on_screen(component, shown, name)
    == (shown.get(name) is some(form) and shows(plan, selection, name, form))

  same_children(shown, selection, plan, component, order)
  prove every at, child in component.children {
    if shows_child(component, shown, at) {
      is_on_screen(child, shown, name)
        == (shown.get(name) is some(form) and shows(plan.children[at], selection, name, form))
    }
  } by {
    same_on_screen(shown, selection, plan.children[at], child, order, name)
  }
}

// It goes into the same children as the selection does, and lists all that they show too.
pub proof fn same_children(
  shown: Arrangement,
  selection: Selection,
  plan: Plan,
  component: Component,
  order: [Text],
) {
  require is_selection_for(selection, plan, component, order)
  require lists_all_shown(shown, plan, selection)
  claim if component.kind is :choice(_, _) {
    pick_in(shown, component) == selected_pick(selection, plan)
  }

  claim every at, child in component.children {
    if shows_child(component, shown, at) {
      lists_all_shown(shown, plan.children[at], selection)
        and is_selection_for(selection, plan.children[at], child, order)
    }
  }

  if component.kind is :choice(name, forms) {
    prove shows(plan, selection, name, forms[selected_pick(selection, plan)])
  }
}

// An arrangement that gives every choice its pick, on screen or not, has the width of those picks.
pub proof fn draws_all_the_picks(
  shown: Arrangement,
  component: Component,
  choices: Choices,
  picks: [Size],
) {
  require every part: Component {
    if contains(component, part) and part.kind is :choice(name, _) {
      pick_in(shown, part) == pick_for(choices, picks, name)
    }
  }

  claim width_of(component, shown) == width_with(component, choices, picks)

  prove every child in component.children {
    width_of(child, shown) == width_with(child, choices, picks)
  } by {
    draws_all_the_picks(shown, child, choices, picks)
  }
}

pub proof fn same_offers(plan: Plan, component: Component, order: [Text], name: Text, form: Text) {
  require is_plan_of(plan, component, order)
  claim plan_offers(plan, name, form) == offers(component, name, form)

  prove every at, child in plan.children {
    plan_offers(child, name, form) == offers(component.children[at], name, form)
  } by {
    same_offers(child, component.children[at], order, name, form)
  }
}
