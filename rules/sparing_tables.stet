// The rules in NOTES.md that are about sparing tables alone, as they hold for what a caller is
// given.

import ../breakpoints { Table }
import ../component { Component }
import ../lemmas/copies_agree { all_copies_agree, copies_agree }
import ../lemmas/forced_is_preferred { no_rival_is_preferred, shows_all_its_picks }
import ../lemmas/sparing_step_1 { ordinary_gets_poorer, planned_in_turn }
import ../lemmas/what_is_shown { draws_all_the_picks, shows_its_selection }
import ../plan { Plan }
import ../staircase { Width }
import ../terms/arrangements { Arrangement, pick_in, width_of }
import ../terms/layouts { contains, is_flat }
import ../terms/picks { is_no_poorer, picks_at_stage }
import ../terms/plans { is_plan_of, stage_for }
import ../terms/preference { prefers }
import ../terms/searches { are_forced_from, needs_every_change }
import ../terms/selections { sparing_pick }
import ../terms/sparing_ranges { top_stage }

spec fn are_both_kinds(sparing: Table, ordinary: Table) -> Bool {
  sparing.spared is not none
    and ordinary.spared is none
    and sparing.layout == ordinary.layout
    and sparing.order == ordinary.order
}

// The two kinds have the same first range, and overflow at just the same widths.
pub proof fn both_span_the_same_widths(sparing: Table, ordinary: Table, width: Width) {
  require are_both_kinds(sparing, ordinary)
  claim sparing.ranges[0] == ordinary.ranges[0]
  claim sparing.range_at(width).overflows == ordinary.range_at(width).overflows
}

// A sparing table never shows a poorer alternative than the ordinary table does.
pub proof fn sparing_shows_nothing_poorer(
  sparing: Table,
  ordinary: Table,
  choice: Component,
  width: Width,
) {
  require are_both_kinds(sparing, ordinary), contains(sparing.layout, choice)
  claim if pick_in(sparing.alternatives_at(width), choice) is some(kept)
      and pick_in(ordinary.alternatives_at(width), choice) is some(usual) {
    kept <= usual
  }

  shows_its_picks(sparing, choice, width)
  shows_its_selection(ordinary, choice, width)
  sparing_picks_nothing_poorer(sparing, ordinary, choice, width)
}

// That holds of the ordinary plan's pick for a choice that's off screen too. So nothing is given up
// whose turn hasn't come in the part of the order that the width demands.
pub proof fn sparing_picks_nothing_poorer(
  sparing: Table,
  ordinary: Table,
  choice: Component,
  width: Width,
) {
  require are_both_kinds(sparing, ordinary), contains(sparing.layout, choice)

  spec stage = stage_for(ordinary.plan, width)
  claim every usual: Plan {
    if is_plan_of(usual, choice, ordinary.order) {
      sparing_pick(sparing, choice, width) <= usual.stairs.at(stage).pick
    }
  }

  claim if choice.kind is :choice(name, _) {
    sparing_pick(sparing, choice, width) <= ordinary.order[..stage].count(turn => turn == name)
  }

  :choice(name, _) = choice.kind else return
  own = sparing.spared else return
  copies_agree(sparing.plan, ordinary.plan, ordinary.layout, ordinary.order, stage)

  at = own.position_for(width)
  at_top = top_stage(sparing.plan, own.widths, at)
  prove is_no_poorer(own.picks_by_range[at], picks_at_stage(own.choices, at_top))
  ordinary_gets_poorer(own.choices, at_top, stage)
  planned_in_turn(choice, ordinary.order, own.choices[name].stairs, stage)
  all_copies_agree(ordinary.order, stage)
}

// That's the alternative that it shows, if the choice is on screen.
pub proof fn shows_its_picks(table: Table, choice: Component, width: Width) {
  require table.spared is not none, contains(table.layout, choice)
  claim if pick_in(table.alternatives_at(width), choice) is some(pick) {
    pick == sparing_pick(table, choice, width)
  }

  shows_its_selection(table, choice, width)
}

// Every change is needed. If one choice were put back to what it had one unit wider, or to an
// alternative in between, and the others stayed as they are, the layout wouldn't fit.
pub proof fn every_change_is_needed(
  table: Table,
  top: Width,
  choice: Component,
  put_back: Arrangement,
) {
  require table.spared is not none, contains(table.layout, choice), top < Int.max_value()
  require pick_in(put_back, choice) is some(richer)
    and sparing_pick(table, choice, top + 1) <= richer < sparing_pick(table, choice, top)
  require every other: Component {
    if contains(table.layout, other) and other.kind is :choice(_, _) and other != choice {
      pick_in(put_back, other) == sparing_pick(table, other, top)
    }
  }

  claim width_of(table.layout, put_back) > top

  :choice(name, _) = choice.kind else return
  own = table.spared else return
  richer = pick_in(put_back, choice) else return
  number = own.choices.position(name) else return
  at = own.position_for(top)
  prove at == own.position_for(top + 1) + 1 and own.widths[at - 1] == top + 1
  picks = own.picks_by_range[at]
  prove needs_every_change(own.search_below(at - 1), picks)
  draws_all_the_picks(put_back, table.layout, own.choices, picks.with_item_at(number, richer))
}

// Where no choice is inside another, a range below the first shows what my order prefers. It
// prefers no `rival` that fits the range's top width and has no choice richer than the range above.
pub proof fn the_order_gets_its_way(
  table: Table,
  top: Width,
  shown: Arrangement,
  wider: Arrangement,
  rival: Arrangement,
) {
  require table.spared is not none, is_flat(table.layout), top < Int.max_value()
  require table.range_at(top).max_width == top, not table.range_at(top).overflows
  require shown == table.alternatives_at(top), wider == table.alternatives_at(top + 1)
  require width_of(table.layout, rival) <= top
  require every choice: Component {
    if contains(table.layout, choice) and choice.kind is :choice(_, _) {
      pick_in(rival, choice) is some(pick) and pick >= (pick_in(wider, choice) else 0)
    }
  }

  claim not prefers(table.layout, table.order, rival, shown)

  own = table.spared else return
  at = own.position_for(top)
  prove at == own.position_for(top + 1) + 1 and own.widths[at - 1] == top + 1
  (search, picks) = (own.search_below(at - 1), own.picks_by_range[at])
  prove are_forced_from(search, picks, 0)
  shows_all_its_picks(table, top, shown)
  shows_all_its_picks(table, top + 1, wider)
  no_rival_is_preferred(search, table.order, picks, shown, rival)
}
