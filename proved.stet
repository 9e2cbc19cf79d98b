// The rules in NOTES.md, as they hold for what a caller is given by any table.

import ./arrangement { Arrangement, is_complete, pick_in, shows_child, width_of }
import ./breakpoints { Table, Width }
import ./component { Component }
import ./meaning { least_width }
import ./reading { never_goes_back }
import ./validity { contains }

// What I'm told to show fits, unless its range is marked as overflowing.
pub proof fn what_is_shown_fits(table: Table, width: Width) {
  claim table.range_at(width).overflows
    == (width_of(table.layout, table.alternatives_at(width)) > width)
}

// One arrangement serves a whole range.
pub proof fn a_range_has_one_arrangement(table: Table, one: Width, other: Width) {
  require table.range_at(one) == table.range_at(other)
  claim table.alternatives_at(one) == table.alternatives_at(other)
}

// A width is marked as overflowing only if no combination of my alternatives fits it.
pub proof fn nothing_fits_an_overflow(table: Table, width: Width, any_way: Arrangement) {
  require table.range_at(width).overflows, is_complete(table.layout, any_way)
  claim width_of(table.layout, any_way) > width

  none_is_narrower(table.layout, any_way)
}

// Narrowing never brings back a richer alternative, even if a choice was off screen in between.
pub proof fn narrowing_restores_nothing(
  table: Table,
  choice: Component,
  narrow: Width,
  wide: Width,
) {
  require contains(table.layout, choice), narrow <= wide
  claim if pick_in(table.alternatives_at(wide), choice) is some(before)
      and pick_in(table.alternatives_at(narrow), choice) is some(after) {
    after >= before
  }

  never_goes_back(
    table.plan,
    table.layout,
    table.order,
    choice,
    table.stage_for(wide),
    table.stage_for(narrow),
  )
}

// The layout switches only when what it's showing stops fitting, and to something that fits.
pub proof fn every_switch_saves_width(table: Table, width: Width) {
  require width > 0, table.alternatives_at(width - 1) != table.alternatives_at(width)
  claim width_of(table.layout, table.alternatives_at(width)) == width
  claim width_of(table.layout, table.alternatives_at(width - 1)) < width
}

proof fn none_is_narrower(component: Component, shown: Arrangement) {
  require is_complete(component, shown)
  claim width_of(component, shown) >= least_width(component)

  prove every at, child in component.children {
    if shows_child(component, shown, at) { width_of(child, shown) >= least_width(child) }
  } by {
    none_is_narrower(child, shown)
  }
}
