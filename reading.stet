// Links what a plan picks to the arrangement that a caller reads out of it. None of this runs.

import ./arrangement {
  Arrangement, is_complete, is_on_screen, pick_in, setters_of, shows_child, width_of,
}
import ./component { Component, Content }
import ./meaning { is_best_pick, is_plan_of, shown_width, widths_at }
import ./plan { Plan }
import ./staircase { Stage }
import ./validity { contains, has_clear_names, node_count, offers }

// At a stage, a choice of this name is on screen, and has picked the alternative named `form`.
pub spec fn shows(plan: Plan, stage: Stage, name: Text, form: Text) -> Bool {
  picks(plan, stage, name, form) or any at, child in plan.children {
    (plan.kind is not :choice(_, _) or plan.stairs.at(stage).pick == at)
      and shows(child, stage, name, form)
  }
}

// The same, of the plan's own root.
pub spec fn picks(plan: Plan, stage: Stage, name: Text, form: Text) -> Bool {
  plan.kind is :choice(own, alternative_names)
    and own == name
    and alternative_names.get(plan.stairs.at(stage).pick) == form
}

pub spec fn has_picks_of(shown: Arrangement, plan: Plan, stage: Stage) -> Bool {
  every name: Text {
    every form: Text {
      if shows(plan, stage, name, form) { shown.get(name) == form }
    }
  }
}

// Copies of a choice are planned apart, and still pick alike at every stage.
pub proof fn copies_agree(
  one: Plan,
  other: Plan,
  component: Component,
  order: [Text],
  stage: Stage,
) {
  require is_plan_of(one, component, order),
    is_plan_of(other, component, order),
    stage <= order.size
  decreases (node_count(component), stage)
  claim shown_width(one, stage) == shown_width(other, stage)
  claim if component.kind is :choice(_, _) {
    one.stairs.at(stage).pick == other.stairs.at(stage).pick
  }

  prove every at, child in component.children {
    shown_width(one.children[at], stage) == shown_width(other.children[at], stage)
  } by {
    copies_agree(one.children[at], other.children[at], child, order, stage)
  }

  prove one.children.map(child => shown_width(child, stage))
    == other.children.map(child => shown_width(child, stage))

  if component.kind is :choice(name, _) and stage > 0 {
    copies_agree(one, other, component, order, stage - 1)
    widths = widths_at(one.children, stage)
    least = widths_at(one.children, order.size)
    prove widths == widths_at(other.children, stage)
    prove least == widths_at(other.children, order.size)
    turns = order[..stage].count(turn => turn == name)
    before = one.stairs.at(stage - 1).pick
    prove is_best_pick(one.stairs.at(stage).pick, before, turns, widths, least)
    prove is_best_pick(other.stairs.at(stage).pick, before, turns, widths, least)
    prove one.stairs.at(stage).pick == other.stairs.at(stage).pick
  }
}

// Whatever is shown was picked by the plan of some choice in the layout.
pub proof fn shown_by_a_part(
  plan: Plan,
  component: Component,
  order: [Text],
  stage: Stage,
  name: Text,
  form: Text,
) {
  require is_plan_of(plan, component, order), shows(plan, stage, name, form)
  claim any part: Component {
    contains(component, part) and any own: Plan {
      is_plan_of(own, part, order) and picks(own, stage, name, form)
    }
  }

  if not picks(plan, stage, name, form) {
    at = plan.children.find_where(child => shows(child, stage, name, form)) else return
    shown_by_a_part(plan.children[at], component.children[at], order, stage, name, form)
  }
}

// A name never stands for two alternatives at once.
pub proof fn one_form_for_a_name(
  plan: Plan,
  layout: Component,
  order: [Text],
  stage: Stage,
  name: Text,
  form: Text,
  other_form: Text,
) {
  require is_plan_of(plan, layout, order), has_clear_names(layout), stage <= order.size
  require shows(plan, stage, name, form), shows(plan, stage, name, other_form)
  claim form == other_form

  shown_by_a_part(plan, layout, order, stage, name, form)
  shown_by_a_part(plan, layout, order, stage, name, other_form)
  all_copies_agree(order, stage)
}

// What a choice shows at a later stage is no richer, whichever of its copies are on screen.
pub proof fn never_goes_back(
  plan: Plan,
  layout: Component,
  order: [Text],
  choice: Component,
  stage: Stage,
  later: Stage,
) {
  require is_plan_of(plan, layout, order),
    has_clear_names(layout),
    contains(layout, choice),
    stage <= later <= order.size
  claim if choice.kind is :choice(name, forms) {
    every before, form in forms {
      every after, later_form in forms {
        if shows(plan, stage, name, form) and shows(plan, later, name, later_form) {
          before <= after
        }
      }
    }
  }

  :choice(name, forms) = choice.kind else return
  all_copies_agree(order, stage)
  prove every before, form in forms {
    every after, later_form in forms {
      if shows(plan, stage, name, form) and shows(plan, later, name, later_form) { before <= after }
    }
  } by {
    shown_by_a_part(plan, layout, order, stage, name, form)
    shown_by_a_part(plan, layout, order, later, name, later_form)
  }
}

pub proof fn all_copies_agree(order: [Text], stage: Stage) {
  require stage <= order.size
  claim every part: Component {
    every one: Plan {
      every other: Plan {
        if is_plan_of(one, part, order)
            and is_plan_of(other, part, order)
            and part.kind is :choice(_, _) {
          one.stairs.at(stage).pick == other.stairs.at(stage).pick
        }
      }
    }
  } by {
    copies_agree(one, other, part, order, stage)
  }
}

// An arrangement that has a plan's picks draws what the plan shows: it has the same choices on
// screen, and the same width.
pub proof fn draws_the_plan(
  shown: Arrangement,
  plan: Plan,
  component: Component,
  order: [Text],
  stage: Stage,
) {
  require is_plan_of(plan, component, order), stage <= order.size
  require has_picks_of(shown, plan, stage), has_clear_names(component)
  claim is_complete(component, shown)
  claim width_of(component, shown) == shown_width(plan, stage)
  claim every name: Text {
    is_on_screen(component, shown, name) == any form: Text { shows(plan, stage, name, form) }
  }

  same_children(shown, plan, component, order, stage)
  prove every at, child in component.children {
    if shows_child(component, shown, at) {
      is_complete(child, shown)
        and width_of(child, shown) == shown_width(plan.children[at], stage)
        and every name: Text {
          is_on_screen(child, shown, name)
            == any form: Text { shows(plan.children[at], stage, name, form) }
        }
    }
  } by {
    draws_the_plan(shown, plan.children[at], child, order, stage)
  }

  if component.kind is :choice(name, alternative_names) {
    prove shows(plan, stage, name, alternative_names[plan.stairs.at(stage).pick])
  } else {
    prove component.children.map(child => width_of(child, shown))
      == plan.children.map(child => shown_width(child, stage))
  }
}

// It goes into the same children as the plan does, and has their picks too.
proof fn same_children(
  shown: Arrangement,
  plan: Plan,
  component: Component,
  order: [Text],
  stage: Stage,
) {
  require is_plan_of(plan, component, order), stage <= order.size
  require has_picks_of(shown, plan, stage), has_clear_names(component)
  claim if component.kind is :choice(_, _) {
    pick_in(shown, component) == plan.stairs.at(stage).pick
  }

  claim every at, child in component.children {
    if shows_child(component, shown, at) {
      has_picks_of(shown, plan.children[at], stage) and has_clear_names(child)
    }
  }

  if component.kind is :choice(name, alternative_names) {
    prove shows(plan, stage, name, alternative_names[plan.stairs.at(stage).pick])
  }
}

// The content that sets a plan's width at a stage, going by the widths that it has stored.
pub spec fn setters_at(plan: Plan, stage: Stage) -> [Content] {
  step = plan.stairs.at(stage)
  if step.width == 0 { return [] }

  match plan.kind {
    :content(content) => [content]
    :row(_) => plan.children.flat_map(child => setters_at(child, stage))
    :stack => plan.children.flat_map(child => if child.stairs.at(stage).width == step.width {
      setters_at(child, stage)
    } else {
      []
    })
    :choice(_, _) => setters_at(plan.children[step.pick], stage)
  }
}

// That's the content that sets the width of the arrangement which a caller is given.
pub proof fn same_setters(
  shown: Arrangement,
  plan: Plan,
  component: Component,
  order: [Text],
  stage: Stage,
) {
  require is_plan_of(plan, component, order), stage <= order.size
  require has_picks_of(shown, plan, stage), has_clear_names(component)
  claim setters_of(component, shown) == setters_at(plan, stage)

  draws_the_plan(shown, plan, component, order, stage)
  same_children(shown, plan, component, order, stage)
  prove every at, child in component.children {
    if shows_child(component, shown, at) {
      setters_of(child, shown) == setters_at(plan.children[at], stage)
        and width_of(child, shown) == plan.children[at].stairs.at(stage).width
    }
  } by {
    draws_the_plan(shown, plan.children[at], child, order, stage)
    same_setters(shown, plan.children[at], child, order, stage)
  }
}

// What `offers` says of a component, said of a plan.
pub spec fn plan_offers(plan: Plan, name: Text, form: Text) -> Bool {
  (plan.kind is :choice(own, forms) and own == name and forms.has(form))
    or any child in plan.children { plan_offers(child, name, form) }
}

pub proof fn same_offers(plan: Plan, component: Component, order: [Text], name: Text, form: Text) {
  require is_plan_of(plan, component, order)
  claim plan_offers(plan, name, form) == offers(component, name, form)

  prove every at, child in plan.children {
    plan_offers(child, name, form) == offers(component.children[at], name, form)
  } by {
    same_offers(child, component.children[at], order, name, form)
  }
}
