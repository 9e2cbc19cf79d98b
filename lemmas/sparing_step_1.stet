// Shows that the ordinary table's picks are a sound start for a sparing range.

import ../choices { Choice, Choices }
import ../component { Component }
import ../concessions { Concession }
import ../plan { Plan }
import ../search { Search }
import ../staircase { Stage, Staircase }
import ../terms/layouts { contains, has_choice, is_named, is_plain }
import ../terms/picks {
  are_all_plain, are_choices_of, are_picks_for, is_no_poorer, is_no_wider, is_planned_as,
  picks_at_stage, width_with,
}
import ../terms/plans { is_best_pick, is_plan_of, shown_width, stage_for, widths_at }
import ../terms/searches { are_forced_from, is_candidate, is_made_for, is_open }
import ../terms/turns { are_concessions_of, makes }
import ../terms/validity { is_valid }
import ../terms/widths { richest_width }
import ./copies_agree { all_copies_agree }

pub proof fn ordinary_picks_are_a_start(search: Search, plan: Plan, order: [Text]) {
  spec stage = stage_for(plan, search.top)
  spec picks = picks_at_stage(search.choices, stage)

  require is_made_for(plan, search.layout, order, search.choices, search.concessions)
  require plan.stairs.last().width <= search.top, is_no_poorer(search.above, picks)

  claim is_candidate(search, picks) and are_forced_from(search, picks, search.concessions.size)

  prove stage <= order.size
  ordinary_width(plan, search.layout, order, search.choices, stage)
  turns_have_come(search.layout, order, search.choices, stage)
  ordinary_picks_leave_room(search, order, stage)
}

// The ordinary table's picks need just the width that its plan says.
pub proof fn ordinary_width(
  plan: Plan,
  component: Component,
  order: [Text],
  choices: Choices,
  stage: Stage,
) {
  require is_plan_of(plan, component, order),
    are_choices_of(choices, component, order),
    stage <= order.size

  spec picks = picks_at_stage(choices, stage)
  claim are_picks_for(component, choices, picks)
  claim width_with(component, choices, picks) == shown_width(plan, stage)

  prove every at, child in component.children {
    are_picks_for(child, choices, picks)
      and width_with(child, choices, picks) == shown_width(plan.children[at], stage)
  } by {
    ordinary_width(plan.children[at], child, order, choices, stage)
  }

  if component.kind is :choice(name, _) { all_copies_agree(order, stage) }
}

pub proof fn ordinary_gets_poorer(choices: Choices, stage: Stage, later: Stage) {
  require stage <= later
  claim is_no_poorer(picks_at_stage(choices, stage), picks_at_stage(choices, later))
}

pub proof fn planned_in_turn(part: Component, order: [Text], stairs: Staircase, stage: Stage) {
  require is_planned_as(part, order, stairs), stage <= order.size
  claim if part.kind is :choice(name, _) {
    stairs.at(stage).pick <= order[..stage].count(turn => turn == name)
  }
}

// The order has an entry for each alternative that the ordinary table has given up.
proof fn turns_have_come(layout: Component, order: [Text], choices: Choices, stage: Stage) {
  require are_choices_of(choices, layout, order), stage <= order.size
  require every name, _ in choices { has_choice(layout, name) }
  claim every entry in choices.entry_list() {
    entry.value.stairs.at(stage).pick <= order.count(turn => turn == entry.key)
  }

  prove every name, choice in choices {
    choice.stairs.at(stage).pick <= order[..stage].count(turn => turn == name)
  }
}

// Before step 2 has tried anything, the ordinary picks leave as much room as any rival could.
proof fn ordinary_picks_leave_room(search: Search, order: [Text], stage: Stage) {
  spec layout = search.layout
  spec choices = search.choices
  spec concessions = search.concessions

  require is_valid(layout, order), are_choices_of(choices, layout, order), stage <= order.size
  require every name, _ in choices { has_choice(layout, name) }
  require are_concessions_of(concessions, order, choices), order.size <= Size.max_items()

  spec picks = picks_at_stage(choices, stage)
  claim are_forced_from(search, picks, concessions.size)

  if not are_all_plain(choices) { return }
  prove every name, choice in choices { is_narrowest_in_turn(choice, name, order, stage) } by {
    ordinary_pick_is_narrowest(layout, order, choices, stage, name)
  }

  prove every at, concession in concessions {
    if at >= stage { not makes(picks, concession) }
  } by {
    name = order[at]
    prove is_narrowest_in_turn(choices[name], name, order, stage)
  }

  prove every at in 0..stage {
    every number, entry in choices.entry_list() {
      every pick: Size {
        if is_open(search, picks, at, number, pick) {
          is_no_wider(entry.value, picks[number], pick)
        }
      }
    }
  } by {
    name = entry.key
    turns = order[..stage].count(turn => turn == name)
    if pick > turns { next_turn_exists(order, choices, concessions, stage, name) }
  }
}

// The ordinary pick is the narrowest of the alternatives whose turn has come, and each gets a turn.
spec fn is_narrowest_in_turn(choice: Choice, name: Text, order: [Text], stage: Stage) -> Bool {
  if stage > order.size { return false }

  turns = order[..stage].count(turn => turn == name)
  order.count(turn => turn == name) == choice.plain_widths.size - 1
    and choice.stairs.at(stage).pick <= turns
    and every pick: Size {
      if pick <= turns { is_no_wider(choice, choice.stairs.at(stage).pick, pick) }
    }
}

proof fn turns_only_grow(order: [Text], name: Text, stage: Stage, later: Stage) {
  require stage <= later <= order.size
  claim order[..stage].count(turn => turn == name) <= order[..later].count(turn => turn == name)
}

proof fn next_turn_exists(
  order: [Text],
  choices: Choices,
  concessions: [Concession],
  stage: Stage,
  name: Text,
) {
  require are_concessions_of(concessions, order, choices), stage <= order.size <= Size.max_items()

  spec turns = order[..stage].count(turn => turn == name)

  require turns < order.count(turn => turn == name)
  decreases order.size - stage

  claim any later, concession in concessions {
    later >= stage and choices.position(name) == concession.choice and concession.given_up == turns
  }

  if order[stage] != name {
    next_turn_exists(order, choices, concessions, stage + 1, name)
  }
}

proof fn ordinary_pick_is_narrowest(
  layout: Component,
  order: [Text],
  choices: Choices,
  stage: Stage,
  name: Text,
) {
  require is_valid(layout, order), are_choices_of(choices, layout, order), stage <= order.size
  require are_all_plain(choices), choices.has(name), has_choice(layout, name)
  claim is_narrowest_in_turn(choices[name], name, order, stage)

  choice = choices[name]
  prove every part: Component {
    every own: Plan {
      if contains(layout, part)
          and is_named(part, name)
          and is_plan_of(own, part, order)
          and own.stairs == choice.stairs {
        is_narrowest_in_turn(choice, name, order, stage)
      }
    }
  } by {
    prove every at, child in part.children {
      is_plain(child) and choice.plain_widths[at] == richest_width(child)
    }

    planned_pick_is_narrowest(own, part, order, name, stage)
    turns_only_grow(order, name, stage, order.size)
  }
}

proof fn planned_pick_is_narrowest(
  plan: Plan,
  choice: Component,
  order: [Text],
  name: Text,
  stage: Stage,
) {
  require is_plan_of(plan, choice, order), is_named(choice, name), stage <= order.size
  require every child in choice.children { is_plain(child) }
  decreases stage

  spec pick = plan.stairs.at(stage).pick
  spec turns = order[..stage].count(turn => turn == name)
  claim pick <= turns and pick < choice.children.size
  claim every at, child in choice.children {
    if at <= turns { richest_width(choice.children[pick]) <= richest_width(child) }
  }

  if stage == 0 { return }
  planned_pick_is_narrowest(plan, choice, order, name, stage - 1)
  widths = widths_at(plan.children, stage)
  least = widths_at(plan.children, order.size)
  prove every at, child in choice.children {
    widths[at] == richest_width(child) and least[at] == richest_width(child)
  } by {
    plain_never_narrows(plan.children[at], child, order, stage)
  }

  before = plan.stairs.at(stage - 1).pick
  prove is_best_pick(pick, before, turns, widths, least)

  // A dead end comes after the narrowest alternative of all, so the pick is no wider than it
  // either.
  prove every at in 0..=turns { widths[pick] <= widths[at] }
}

proof fn plain_never_narrows(plan: Plan, component: Component, order: [Text], stage: Stage) {
  require is_plan_of(plan, component, order), is_plain(component), stage <= order.size
  claim plan.stairs.at(stage).width == richest_width(component)

  prove every at, child in component.children {
    shown_width(plan.children[at], stage) == richest_width(child)
  } by {
    plain_never_narrows(plan.children[at], child, order, stage)
  }
}
