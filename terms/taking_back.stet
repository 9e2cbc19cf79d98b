// Says what a sparing table's steps have to achieve, and what holds on the way.

import ../choices { Choices, Picks }
import ../component { Component }
import ../plan { Plan }
import ../sparing { Concession, Sparing }
import ../staircase { Stage, Width }
import ./layouts { has_choice }
import ./picks {
  are_choices_of, are_picks_for, is_no_poorer, is_no_wider, picks_at_stage, width_with,
}

// It spans the same widths as the ordinary plan, and is never poorer.
pub spec fn is_sparing_of(own: Sparing, plan: Plan, layout: Component, order: [Text]) -> Bool {
  own.layout == layout
    and are_choices_of(own.choices, layout, order)
    and (every name, _ in own.choices { has_choice(layout, name) })
    and are_concessions_of(own.concessions, order, own.choices)
    and own.widths[0] == plan.width_at(0)
    and own.widths[own.widths.size - 1] == plan.stairs.last().width
    and keeps_up_with(plan, own.choices, own.widths, own.picks_by_range)
}

// Each arrangement is no poorer than the ordinary one at its top width.
pub spec fn keeps_up_with(
  plan: Plan,
  choices: Choices,
  widths: [Width],
  picks_by_range: [Picks],
) -> Bool {
  widths.size == picks_by_range.size and every at, picks in picks_by_range {
    is_no_poorer(picks, picks_at_stage(choices, top_stage(plan, widths, at)))
  }
}

// The ordinary plan's stage at the top width of a sparing range. The first range has no top width.
pub spec fn top_stage(plan: Plan, widths: [Width], at: Int) -> Stage {
  if 0 < at <= widths.size and widths[at - 1] > 0 {
    plan.stairs.for_width(widths[at - 1] - 1).stage
  } else {
    0
  }
}

// Each range's picks exist, and need just its width.
pub spec fn are_widths_of(
  widths: [Width],
  layout: Component,
  choices: Choices,
  picks_by_range: [Picks],
) -> Bool {
  widths.size == picks_by_range.size and every at, width in widths {
    are_picks_for(layout, choices, picks_by_range[at])
      and width == width_with(layout, choices, picks_by_range[at])
  }
}

pub spec fn only_get_poorer(picks_by_range: [Picks]) -> Bool {
  every later in 0..picks_by_range.size {
    every earlier in 0..later { is_no_poorer(picks_by_range[earlier], picks_by_range[later]) }
  }
}

// Each concession names the choice that its entry of the order does, and the alternative whose turn
// that is.
pub spec fn are_concessions_of(concessions: [Concession], order: [Text], choices: Choices) -> Bool {
  concessions.size == order.size and every at, concession in concessions {
    choices.position(order[at]) == concession.choice
      and concession.given_up == order[..at].count(turn => turn == order[at])
  }
}

pub spec fn gives_up(concessions: [Concession], number: Int, position: Int) -> Bool {
  any concession in concessions {
    concession.choice == number and concession.given_up == position
  }
}

// Putting any one choice back to what it has `above`, or to an alternative in between, would make
// the layout wider than `top`.
pub spec fn needs_every_change(
  layout: Component,
  choices: Choices,
  above: [Size],
  picks: [Size],
  top: Int,
) -> Bool {
  above.size == picks.size and every number, pick in picks {
    every richer in above[number]..pick {
      width_with(layout, choices, picks.with_item_at(number, richer)) > top
    }
  }
}

// There's nothing to take back, or else the layout wouldn't fit.
pub spec fn has_to_stay(
  concession: Concession,
  layout: Component,
  choices: Choices,
  above: [Size],
  picks: [Size],
  top: Int,
) -> Bool {
  Concession { choice, given_up } = concession
  if choice < above.size and choice < picks.size and above[choice] <= given_up < picks[choice] {
    width_with(layout, choices, picks.with_item_at(choice, given_up)) > top
  } else {
    true
  }
}

// If no choice is inside another, each arrangement makes only concessions that are forced.
pub spec fn keeps_course(
  layout: Component,
  choices: Choices,
  concessions: [Concession],
  picks_by_range: [Picks],
  widths: [Width],
) -> Bool {
  widths.size == picks_by_range.size and every at in 1..picks_by_range.size {
    top = widths[at - 1] - 1
    is_on_course(layout, choices, concessions, picks_by_range[at - 1], picks_by_range[at], top, 0)
  }
}

// No alternative of any choice holds a choice.
pub spec fn are_all_plain(choices: Choices) -> Bool {
  every number in 0..choices.size {
    every width in choices.value_at(number).plain_widths { width is not none }
  }
}

pub spec fn makes(picks: [Size], concession: Concession) -> Bool {
  concession.choice < picks.size and picks[concession.choice] > concession.given_up
}

// Another arrangement could give the numbered choice this `pick`, and be no richer than `above`,
// without making a concession after the one `at` that `picks` doesn't make.
pub spec fn is_open(
  choices: Choices,
  concessions: [Concession],
  above: [Size],
  picks: [Size],
  at: Int,
  number: Int,
  pick: Int,
) -> Bool {
  0 <= number < min(choices.size, above.size)
    and above[number] <= pick < choices.value_at(number).plain_widths.size
    and every later, concession in concessions {
      if later > at and concession.choice == number and pick > concession.given_up {
        makes(picks, concession)
      }
    }
}

// Each choice is as narrow as any pick that's open to it.
pub spec fn are_narrowest(
  choices: Choices,
  concessions: [Concession],
  above: [Size],
  picks: [Size],
  at: Int,
) -> Bool {
  every number, own in picks {
    every pick: Size {
      if is_open(choices, concessions, above, picks, at, number, pick) {
        is_no_wider(choices.value_at(number), own, pick)
      }
    }
  }
}

// The rival does without the concession `at`, and has only picks that are open.
pub spec fn is_rival(
  choices: Choices,
  concessions: [Concession],
  above: [Size],
  picks: [Size],
  at: Int,
  rival: [Size],
) -> Bool {
  0 <= at < concessions.size
    and not makes(rival, concessions[at])
    and rival.size == picks.size
    and every number, pick in rival {
      is_open(choices, concessions, above, picks, at, number, pick)
    }
}

// Nothing fits without the concession `at`, unless it makes a later one in its place.
pub spec fn is_forced(
  layout: Component,
  choices: Choices,
  concessions: [Concession],
  above: [Size],
  picks: [Size],
  top: Int,
  at: Int,
) -> Bool {
  every rival: Picks {
    if is_rival(choices, concessions, above, picks, at, rival) {
      width_with(layout, choices, rival) > top
    }
  }
}

// Each concession that's made is forced. Or else it's one of the `untried` at the start of the
// order, and the picks leave as much room for its try as any rival could.
pub spec fn is_on_course(
  layout: Component,
  choices: Choices,
  concessions: [Concession],
  above: [Size],
  picks: [Size],
  top: Int,
  untried: Int,
) -> Bool {
  opaque

  not are_all_plain(choices) or every at, concession in concessions {
    not makes(picks, concession)
      or is_forced(layout, choices, concessions, above, picks, top, at)
      or (at < untried and are_narrowest(choices, concessions, above, picks, at))
  }
}

// The alternative at `pick` is no wider than any that does without a concession.
pub spec fn stands_in(choices: Choices, above: [Size], concession: Concession, pick: Size) -> Bool {
  Concession { choice, given_up } = concession
  choice < min(choices.size, above.size)
    and pick <= given_up
    and (not are_all_plain(choices) or every other: Size {
      if above[choice] <= other <= given_up { is_no_wider(choices.value_at(choice), pick, other) }
    })
}
