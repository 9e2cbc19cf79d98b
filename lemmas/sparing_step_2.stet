// Shows what a try at taking back a concession achieves, whether or not it fits.

import ../choices { Choices, Picks }
import ../component { Component }
import ../search { Search }
import ../terms/picks { are_all_plain, are_picks_for, have_plain_widths, is_no_poorer }
import ../terms/searches {
  are_forced_from, are_narrowest, could_take_back, fits, has_to_stay, is_candidate, is_forced,
  is_rival, stands_in,
}
import ../terms/turns { makes }
import ./width_bounds { narrower_picks_fit }

pub proof fn what_a_try_achieves(search: Search, picks: Picks, at: Size, pick: Size) {
  require have_plain_widths(search.choices, search.layout), is_candidate(search, picks)
  require at < search.concessions.size, could_take_back(search, picks, search.concessions[at])
  require stands_in(search, search.concessions[at], pick), are_forced_from(search, picks, at + 1)

  spec concession = search.concessions[at]
  spec tried = picks.with_item_at(concession.choice, pick)
  claim are_picks_for(search.layout, search.choices, tried)
  claim if fits(search, tried) {
    is_candidate(search, tried) and are_forced_from(search, tried, at)
  } else {
    has_to_stay(search, picks, concession) and are_forced_from(search, picks, at)
  }

  richer_picks_exist(search.layout, search.choices, tried, picks)
  if fits(search, tried) {
    // Taking a concession back never undoes the reason for a later one.
    what_was_forced_still_is(search, picks, at, pick)
  } else {
    a_failed_try_is_forced(search, picks, at, pick)
    narrower_picks_fit(
      search.layout,
      search.choices,
      tried,
      picks.with_item_at(concession.choice, concession.given_up),
    )
  }
}

// The choice is left as narrow as it can be without this concession.
proof fn what_was_forced_still_is(search: Search, picks: Picks, at: Size, pick: Size) {
  require at < search.concessions.size, makes(picks, search.concessions[at])
  require stands_in(search, search.concessions[at], pick), are_forced_from(search, picks, at + 1)

  spec tried = picks.with_item_at(search.concessions[at].choice, pick)
  claim are_forced_from(search, tried, at)

  // Richer picks have fewer rivals.
  prove every own in 0..search.concessions.size {
    if is_forced(search, picks, own) { is_forced(search, tried, own) }
  }
}

// No rival is narrower than what was tried, so none fits either.
proof fn a_failed_try_is_forced(search: Search, picks: Picks, at: Size, pick: Size) {
  require have_plain_widths(search.choices, search.layout), picks.size == search.choices.size
  require at < search.concessions.size, makes(picks, search.concessions[at])
  require stands_in(search, search.concessions[at], pick), are_forced_from(search, picks, at + 1)

  spec tried = picks.with_item_at(search.concessions[at].choice, pick)

  require not fits(search, tried)

  claim are_forced_from(search, picks, at)

  if not are_all_plain(search.choices) or not are_narrowest(search, picks, at) { return }

  prove every rival: Picks {
    if is_rival(search, picks, at, rival) { not fits(search, rival) }
  } by {
    narrower_picks_fit(search.layout, search.choices, tried, rival)
  }
}

proof fn richer_picks_exist(component: Component, choices: Choices, picks: [Size], other: [Size]) {
  require are_picks_for(component, choices, other), is_no_poorer(picks, other)
  claim are_picks_for(component, choices, picks)

  prove every child in component.children { are_picks_for(child, choices, picks) } by {
    richer_picks_exist(child, choices, picks, other)
  }
}
