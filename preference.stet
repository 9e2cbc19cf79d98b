// Shows that taking concessions back, from the last to the first, finds the arrangement that the
// order prefers, if no choice is inside another. None of this runs.

import ./arrangement { Arrangement, pick_in, width_of }
import ./choices { Choice, Choices, Picks }
import ./component { Component }
import ./drawing { draws_all_the_picks }
import ./meaning { is_best_pick, is_plan_of, richest_width, shown_width, widths_at }
import ./picking {
  are_choices_of, have_plain_widths, is_no_wider, is_plain, narrower_picks_fit, pick_for,
  picks_at_stage, width_with,
}
import ./plan { Plan }
import ./ranking { concedes, finds_the_position, is_flat, position_in, prefers }
import ./sparing { Concession, are_concessions_of }
import ./staircase { Stage }
import ./validity { contains, has_choice, has_clear_names, is_named, is_valid }

// No alternative of any choice holds a choice.
pub spec fn are_all_plain(choices: Choices) -> Bool {
  every number in 0..choices.size {
    every width in choices.value_at(number).plain_widths { width is not none }
  }
}

pub spec fn makes(picks: [Size], concession: Concession) -> Bool {
  concession.choice < picks.size and picks[concession.choice] > concession.given_up
}

// Another arrangement could give the numbered choice this `pick`, and be no richer than `above`,
// without making a concession after the one `at` that `picks` doesn't make.
pub spec fn is_open(
  choices: Choices,
  concessions: [Concession],
  above: [Size],
  picks: [Size],
  at: Int,
  number: Int,
  pick: Int,
) -> Bool {
  0 <= number < min(choices.size, above.size)
    and above[number] <= pick < choices.value_at(number).plain_widths.size
    and every later, concession in concessions {
      if later > at and concession.choice == number and pick > concession.given_up {
        makes(picks, concession)
      }
    }
}

// Each choice is as narrow as any pick that's open to it.
spec fn are_narrowest(
  choices: Choices,
  concessions: [Concession],
  above: [Size],
  picks: [Size],
  at: Int,
) -> Bool {
  every number, own in picks {
    every pick: Size {
      if is_open(choices, concessions, above, picks, at, number, pick) {
        is_no_wider(choices.value_at(number), own, pick)
      }
    }
  }
}

// The rival does without the concession `at`, and has only picks that are open.
pub spec fn is_rival(
  choices: Choices,
  concessions: [Concession],
  above: [Size],
  picks: [Size],
  at: Int,
  rival: [Size],
) -> Bool {
  0 <= at < concessions.size
    and not makes(rival, concessions[at])
    and rival.size == picks.size
    and every number, pick in rival {
      is_open(choices, concessions, above, picks, at, number, pick)
    }
}

// Nothing fits without the concession `at`, unless it makes a later one in its place.
pub spec fn is_forced(
  layout: Component,
  choices: Choices,
  concessions: [Concession],
  above: [Size],
  picks: [Size],
  top: Int,
  at: Int,
) -> Bool {
  every rival: Picks {
    if is_rival(choices, concessions, above, picks, at, rival) {
      width_with(layout, choices, rival) > top
    }
  }
}

// Each concession that's made is forced. Or else it's one of the `untried` at the start of the
// order, and the picks leave as much room for its try as any rival could.
pub spec fn is_on_course(
  layout: Component,
  choices: Choices,
  concessions: [Concession],
  above: [Size],
  picks: [Size],
  top: Int,
  untried: Int,
) -> Bool {
  opaque

  not are_all_plain(choices) or every at, concession in concessions {
    not makes(picks, concession)
      or is_forced(layout, choices, concessions, above, picks, top, at)
      or (at < untried and are_narrowest(choices, concessions, above, picks, at))
  }
}

// The alternative at `pick` is no wider than any that does without a concession.
pub spec fn stands_in(choices: Choices, above: [Size], concession: Concession, pick: Size) -> Bool {
  Concession { choice, given_up } = concession
  choice < min(choices.size, above.size)
    and pick <= given_up
    and (not are_all_plain(choices) or every other: Size {
      if above[choice] <= other <= given_up { is_no_wider(choices.value_at(choice), pick, other) }
    })
}

pub proof fn taking_back_keeps_course(
  layout: Component,
  choices: Choices,
  concessions: [Concession],
  above: Picks,
  picks: Picks,
  top: Int,
  at: Size,
  pick: Size,
) {
  require at < concessions.size, makes(picks, concessions[at])
  require stands_in(choices, above, concessions[at], pick)
  require is_on_course(layout, choices, concessions, above, picks, top, at + 1)

  spec tried = picks.with_item_at(concessions[at].choice, pick)
  claim is_on_course(layout, choices, concessions, above, tried, top, at)

  // Richer picks have fewer rivals, so what was forced still is.
  prove every own in 0..concessions.size {
    if is_forced(layout, choices, concessions, above, picks, top, own) {
      is_forced(layout, choices, concessions, above, tried, top, own)
    }
  }
}

pub proof fn a_failed_try_keeps_course(
  layout: Component,
  choices: Choices,
  concessions: [Concession],
  above: Picks,
  picks: Picks,
  top: Int,
  at: Size,
  pick: Size,
) {
  require have_plain_widths(choices, layout), picks.size == choices.size
  require at < concessions.size, makes(picks, concessions[at])
  require stands_in(choices, above, concessions[at], pick)
  require is_on_course(layout, choices, concessions, above, picks, top, at + 1)

  spec tried = picks.with_item_at(concessions[at].choice, pick)

  require width_with(layout, choices, tried) > top

  claim is_on_course(layout, choices, concessions, above, picks, top, at)

  if not are_all_plain(choices) or not are_narrowest(choices, concessions, above, picks, at) {
    return
  }

  prove every rival: Picks {
    if is_rival(choices, concessions, above, picks, at, rival) {
      width_with(layout, choices, rival) > top
    }
  } by {
    narrower_picks_fit(layout, choices, tried, rival)
  }
}

pub proof fn ordinary_picks_are_on_course(
  layout: Component,
  order: [Text],
  choices: Choices,
  concessions: [Concession],
  above: Picks,
  top: Int,
  stage: Stage,
) {
  require is_valid(layout, order), are_choices_of(choices, layout, order), stage <= order.size
  require every name, _ in choices { has_choice(layout, name) }
  require are_concessions_of(concessions, order, choices), order.size <= Size.max_items()

  spec picks = picks_at_stage(choices, stage)
  claim is_on_course(layout, choices, concessions, above, picks, top, concessions.size)

  if not are_all_plain(choices) { return }
  prove every name, choice in choices { is_narrowest_in_turn(choice, name, order, stage) } by {
    ordinary_pick_is_narrowest(layout, order, choices, stage, name)
  }

  prove every at, concession in concessions {
    if at >= stage { not makes(picks, concession) }
  } by {
    name = order[at]
    prove is_narrowest_in_turn(choices[name], name, order, stage)
  }

  prove every at in 0..stage {
    every number, entry in choices.entry_list() {
      every pick: Size {
        if is_open(choices, concessions, above, picks, at, number, pick) {
          is_no_wider(entry.value, picks[number], pick)
        }
      }
    }
  } by {
    name = entry.key
    turns = order[..stage].count(turn => turn == name)
    if pick > turns { next_turn_exists(order, choices, concessions, stage, name) }
  }
}

// The ordinary pick is the narrowest of the alternatives whose turn has come, and each gets a turn.
spec fn is_narrowest_in_turn(choice: Choice, name: Text, order: [Text], stage: Stage) -> Bool {
  if stage > order.size { return false }

  turns = order[..stage].count(turn => turn == name)
  order.count(turn => turn == name) == choice.plain_widths.size - 1
    and choice.stairs.at(stage).pick <= turns
    and every pick: Size {
      if pick <= turns { is_no_wider(choice, choice.stairs.at(stage).pick, pick) }
    }
}

proof fn turns_only_grow(order: [Text], name: Text, stage: Stage, later: Stage) {
  require stage <= later <= order.size
  claim order[..stage].count(turn => turn == name) <= order[..later].count(turn => turn == name)
}

proof fn next_turn_exists(
  order: [Text],
  choices: Choices,
  concessions: [Concession],
  stage: Stage,
  name: Text,
) {
  require are_concessions_of(concessions, order, choices), stage <= order.size <= Size.max_items()

  spec turns = order[..stage].count(turn => turn == name)

  require turns < order.count(turn => turn == name)
  decreases order.size - stage

  claim any later, concession in concessions {
    later >= stage and choices.position(name) == concession.choice and concession.given_up == turns
  }

  if order[stage] != name {
    next_turn_exists(order, choices, concessions, stage + 1, name)
  }
}

proof fn ordinary_pick_is_narrowest(
  layout: Component,
  order: [Text],
  choices: Choices,
  stage: Stage,
  name: Text,
) {
  require is_valid(layout, order), are_choices_of(choices, layout, order), stage <= order.size
  require are_all_plain(choices), choices.has(name), has_choice(layout, name)
  claim is_narrowest_in_turn(choices[name], name, order, stage)

  choice = choices[name]
  prove every part: Component {
    every own: Plan {
      if contains(layout, part)
          and is_named(part, name)
          and is_plan_of(own, part, order)
          and own.stairs == choice.stairs {
        is_narrowest_in_turn(choice, name, order, stage)
      }
    }
  } by {
    prove every at, child in part.children {
      is_plain(child) and choice.plain_widths[at] == richest_width(child)
    }

    planned_pick_is_narrowest(own, part, order, name, stage)
    turns_only_grow(order, name, stage, order.size)
  }
}

proof fn planned_pick_is_narrowest(
  plan: Plan,
  choice: Component,
  order: [Text],
  name: Text,
  stage: Stage,
) {
  require is_plan_of(plan, choice, order), is_named(choice, name), stage <= order.size
  require every child in choice.children { is_plain(child) }
  decreases stage

  spec pick = plan.stairs.at(stage).pick
  spec turns = order[..stage].count(turn => turn == name)
  claim pick <= turns and pick < choice.children.size
  claim every at, child in choice.children {
    if at <= turns { richest_width(choice.children[pick]) <= richest_width(child) }
  }

  if stage == 0 { return }
  planned_pick_is_narrowest(plan, choice, order, name, stage - 1)
  widths = widths_at(plan.children, stage)
  least = widths_at(plan.children, order.size)
  prove every at, child in choice.children {
    widths[at] == richest_width(child) and least[at] == richest_width(child)
  } by {
    plain_never_narrows(plan.children[at], child, order, stage)
  }

  before = plan.stairs.at(stage - 1).pick
  prove is_best_pick(pick, before, turns, widths, least)

  // A dead end comes after the narrowest alternative of all, so the pick is no wider than it
  // either.
  prove every at in 0..=turns { widths[pick] <= widths[at] }
}

proof fn plain_never_narrows(plan: Plan, component: Component, order: [Text], stage: Stage) {
  require is_plan_of(plan, component, order), is_plain(component), stage <= order.size
  claim plan.stairs.at(stage).width == richest_width(component)

  prove every at, child in component.children {
    shown_width(plan.children[at], stage) == richest_width(child)
  } by {
    plain_never_narrows(plan.children[at], child, order, stage)
  }
}

// If each concession that's made is forced, the order prefers no other arrangement that fits.
pub proof fn no_rival_is_preferred(
  layout: Component,
  order: [Text],
  choices: Choices,
  concessions: [Concession],
  above: Picks,
  picks: Picks,
  top: Int,
  shown: Arrangement,
  rival: Arrangement,
) {
  require is_flat(layout), has_clear_names(layout), have_plain_widths(choices, layout)
  require every name, _ in choices { has_choice(layout, name) }
  require are_concessions_of(concessions, order, choices), above.size == picks.size == choices.size
  require is_on_course(layout, choices, concessions, above, picks, top, 0)
  require width_of(layout, rival) <= top
  require every part: Component {
    if contains(layout, part) and part.kind is :choice(name, _) {
      pick_in(shown, part) == pick_for(choices, picks, name)
        and pick_in(rival, part) is some(pick)
        and pick >= pick_for(choices, above, name)
    }
  }

  claim not prefers(layout, order, rival, shown)

  others = positions_in(rival, layout, choices)
  prove every part: Component {
    if contains(layout, part) and part.kind is :choice(name, _) {
      pick_in(rival, part) == position_in(rival, layout, name)
        and pick_in(shown, part) == position_in(shown, layout, name)
    }
  } by {
    if part.kind is :choice(name, _) {
      finds_the_position(rival, layout, name, pick_in(rival, part) else 0)
      finds_the_position(shown, layout, name, pick_in(shown, part) else 0)
    }
  }

  draws_all_the_picks(rival, layout, choices, others)
  prove every number, entry in choices.entry_list() {
    picks[number] == position_in(shown, layout, entry.key)
      and above[number] <= others[number] < entry.value.plain_widths.size
      and every width in entry.value.plain_widths { width is not none }
  } by {
    prove has_choice(layout, entry.key)
  }

  prove every at, concession in concessions {
    concedes(shown, layout, order, at) == makes(picks, concession)
      and concedes(rival, layout, order, at) == makes(others, concession)
  }

  prove every at in 0..concessions.size {
    if makes(picks, concessions[at]) {
      not is_rival(choices, concessions, above, picks, at, others)
    }
  }
}

spec fn positions_in(shown: Arrangement, layout: Component, choices: Choices) -> [Size] {
  choices.entry_list().map(entry => Size(position_in(shown, layout, entry.key)))
}
