// Shows what a try at taking back a concession achieves, whether or not it fits.

import ../choices { Choices, Picks }
import ../component { Component }
import ../sparing { Concession }
import ../terms/picks { are_picks_for, have_plain_widths, is_no_poorer, width_with }
import ../terms/taking_back {
  are_all_plain, are_narrowest, is_forced, is_on_course, is_rival, makes, stands_in,
}
import ./width_bounds { narrower_picks_fit }

pub proof fn richer_picks_exist(
  component: Component,
  choices: Choices,
  picks: [Size],
  other: [Size],
) {
  require are_picks_for(component, choices, other), is_no_poorer(picks, other)
  claim are_picks_for(component, choices, picks)

  prove every child in component.children { are_picks_for(child, choices, picks) } by {
    richer_picks_exist(child, choices, picks, other)
  }
}

pub proof fn taking_back_keeps_course(
  layout: Component,
  choices: Choices,
  concessions: [Concession],
  above: Picks,
  picks: Picks,
  top: Int,
  at: Size,
  pick: Size,
) {
  require at < concessions.size, makes(picks, concessions[at])
  require stands_in(choices, above, concessions[at], pick)
  require is_on_course(layout, choices, concessions, above, picks, top, at + 1)

  spec tried = picks.with_item_at(concessions[at].choice, pick)
  claim is_on_course(layout, choices, concessions, above, tried, top, at)

  // Richer picks have fewer rivals, so what was forced still is.
  prove every own in 0..concessions.size {
    if is_forced(layout, choices, concessions, above, picks, top, own) {
      is_forced(layout, choices, concessions, above, tried, top, own)
    }
  }
}

pub proof fn a_failed_try_keeps_course(
  layout: Component,
  choices: Choices,
  concessions: [Concession],
  above: Picks,
  picks: Picks,
  top: Int,
  at: Size,
  pick: Size,
) {
  require have_plain_widths(choices, layout), picks.size == choices.size
  require at < concessions.size, makes(picks, concessions[at])
  require stands_in(choices, above, concessions[at], pick)
  require is_on_course(layout, choices, concessions, above, picks, top, at + 1)

  spec tried = picks.with_item_at(concessions[at].choice, pick)

  require width_with(layout, choices, tried) > top

  claim is_on_course(layout, choices, concessions, above, picks, top, at)

  if not are_all_plain(choices) or not are_narrowest(choices, concessions, above, picks, at) {
    return
  }

  prove every rival: Picks {
    if is_rival(choices, concessions, above, picks, at, rival) {
      width_with(layout, choices, rival) > top
    }
  } by {
    narrower_picks_fit(layout, choices, tried, rival)
  }
}
