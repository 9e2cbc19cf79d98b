// Says what the search for one sparing range has to achieve, and then what holds on the way.

import ../choices { Choices, Picks }
import ../component { Component }
import ../concessions { Concession }
import ../gauge { Gauge }
import ../plan { Plan }
import ../routes { Route }
import ../search { Search }
import ./gauges { are_routes_for, is_gauge_of }
import ./layouts { has_choice }
import ./picks {
  are_all_plain, are_choices_of, are_picks_for, have_plain_widths, is_no_poorer, is_no_wider,
  width_with,
}
import ./plans { is_plan_of }
import ./turns { are_concessions_of, cover_every_turn, gives_up, makes }
import ./validity { is_valid }

// Every change from the range above is needed, and every concession that's left is forced.
pub spec fn is_finished(search: Search, picks: [Size]) -> Bool {
  needs_every_change(search, picks) and are_forced_from(search, picks, 0)
}

// Putting any one choice back to what it has in the range above, or to an alternative in between,
// would make the layout wider than the top width.
pub spec fn needs_every_change(search: Search, picks: [Size]) -> Bool {
  search.above.size == picks.size and every number, pick in picks {
    every richer in search.above[number]..pick {
      not fits(search, picks.with_item_at(number, richer))
    }
  }
}

pub spec fn fits(search: Search, picks: [Size]) -> Bool {
  width_with(search.layout, search.choices, picks) <= search.top
}

// Each concession that the picks make is forced, from the one at position `first` on. For an
// earlier one that isn't, they leave as much room for its try as any rival could. This says nothing
// if a choice is inside another.
pub spec fn are_forced_from(search: Search, picks: [Size], first: Int) -> Bool {
  opaque

  not are_all_plain(search.choices) or every at, concession in search.concessions {
    not makes(picks, concession)
      or is_forced(search, picks, at)
      or (at < first and are_narrowest(search, picks, at))
  }
}

// Nothing fits without the concession `at`, unless it makes a later one in its place.
pub spec fn is_forced(search: Search, picks: [Size], at: Int) -> Bool {
  every rival: Picks {
    if is_rival(search, picks, at, rival) { not fits(search, rival) }
  }
}

// The rival does without the concession `at`, and has only picks that are open.
pub spec fn is_rival(search: Search, picks: [Size], at: Int, rival: [Size]) -> Bool {
  0 <= at < search.concessions.size
    and not makes(rival, search.concessions[at])
    and rival.size == picks.size
    and every number, pick in rival { is_open(search, picks, at, number, pick) }
}

// Another arrangement could give the numbered choice this `pick`, and be no richer than the range
// above, without making a concession after the one `at` that `picks` doesn't make.
pub spec fn is_open(search: Search, picks: [Size], at: Int, number: Int, pick: Int) -> Bool {
  0 <= number < min(search.choices.size, search.above.size)
    and search.above[number] <= pick < search.choices.value_at(number).plain_widths.size
    and every later, concession in search.concessions {
      if later > at and concession.choice == number and pick > concession.given_up {
        makes(picks, concession)
      }
    }
}

// Each choice is as narrow as any pick that's open to it.
pub spec fn are_narrowest(search: Search, picks: [Size], at: Int) -> Bool {
  every number, own in picks {
    every pick: Size {
      if is_open(search, picks, at, number, pick) {
        is_no_wider(search.choices.value_at(number), own, pick)
      }
    }
  }
}

// The plan, the choices and the concessions were all made for this valid layout and order.
pub spec fn is_made_for(
  plan: Plan,
  layout: Component,
  order: [Text],
  choices: Choices,
  concessions: [Concession],
) -> Bool {
  order.size <= Size.max_items()
    and is_valid(layout, order)
    and is_plan_of(plan, layout, order)
    and plan.stairs.last().stage <= order.size
    and are_choices_of(choices, layout, order)
    and (every name, _ in choices { has_choice(layout, name) })
    and are_concessions_of(concessions, order, choices)
    and cover_every_turn(concessions, order, choices)
}

// That's as much of it as step 2 needs. A gauge can't tell the largest Int from a greater width.
pub spec fn can_search(search: Search, routes: [List<Route>]) -> Bool {
  have_plain_widths(search.choices, search.layout)
    and are_routes_for(routes, search.layout, search.choices)
    and search.top < Int.max_value()
    and every concession in search.concessions { concession.choice < search.choices.size }
}

// The picks exist, fit the top width, and are no richer than the range above. Each alternative that
// they've given up has a concession.
pub spec fn is_candidate(search: Search, picks: [Size]) -> Bool {
  picks.size == search.choices.size
    and are_picks_for(search.layout, search.choices, picks)
    and fits(search, picks)
    and is_no_poorer(search.above, picks)
    and every number, pick in picks {
      pick < search.choices.value_at(number).plain_widths.size
        and every position in 0..pick { gives_up(search.concessions, number, position) }
    }
}

// Step 2 has tried the concessions from position `first` on, and the gauge is that of the picks.
pub spec fn is_underway(search: Search, picks: [Size], gauge: Gauge, first: Int) -> Bool {
  is_candidate(search, picks)
    and is_gauge_of(gauge, search.layout, search.choices, picks)
    and are_forced_from(search, picks, first)
}

// The picks make this concession, and the range above didn't.
pub spec fn could_take_back(search: Search, picks: [Size], concession: Concession) -> Bool {
  Concession { choice, given_up } = concession
  choice < min(search.above.size, picks.size) and search.above[choice] <= given_up < picks[choice]
}

// There's nothing to take back, or else the layout wouldn't fit.
pub spec fn has_to_stay(search: Search, picks: [Size], concession: Concession) -> Bool {
  not could_take_back(search, picks, concession)
    or not fits(search, picks.with_item_at(concession.choice, concession.given_up))
}

// The alternative at `pick` does without a concession, and is no wider than the one that it gave
// up. If no choice is inside another, it's no wider than any that does without it.
pub spec fn stands_in(search: Search, concession: Concession, pick: Size) -> Bool {
  Concession { choice, given_up } = concession
  choice < min(search.choices.size, search.above.size)
    and search.above[choice] <= pick <= given_up
    and is_no_wider(search.choices.value_at(choice), pick, given_up)
    and (not are_all_plain(search.choices) or every other: Size {
      if search.above[choice] <= other <= given_up {
        is_no_wider(search.choices.value_at(choice), pick, other)
      }
    })
}
