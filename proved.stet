// The rules in NOTES.md, as they hold for what a caller is given by any table.

import ./arrangement { Arrangement, is_complete, pick_in, setters_of, shows_child, width_of }
import ./breakpoints { Table, Width }
import ./component { Component, Content }
import ./meaning { least_width }
import ./picking { is_no_poorer }
import ./reading { never_goes_back }
import ./resizing { narrower_content, wider_content, width_if }
import ./sparing_rules { shows_its_picks }
import ./validity { contains }

// Every width is in exactly one range, and that's the one that `range_at` finds.
pub proof fn a_width_has_one_range(table: Table, width: Width) {
  claim table.ranges.has(table.range_at(width))
  claim every range in table.ranges { range.has(width) == (range == table.range_at(width)) }
}

// What I'm told to show fits, unless its range is marked as overflowing.
pub proof fn what_is_shown_fits(table: Table, width: Width) {
  claim table.range_at(width).overflows
    == (width_of(table.layout, table.alternatives_at(width)) > width)
}

// One arrangement serves a whole range.
pub proof fn a_range_has_one_arrangement(table: Table, one: Width, other: Width) {
  require table.range_at(one) == table.range_at(other)
  claim table.alternatives_at(one) == table.alternatives_at(other)
}

// A width is marked as overflowing only if no combination of my alternatives fits it.
pub proof fn nothing_fits_an_overflow(table: Table, width: Width, any_way: Arrangement) {
  require table.range_at(width).overflows, is_complete(table.layout, any_way)
  claim width_of(table.layout, any_way) > width

  none_is_narrower(table.layout, any_way)
}

// Narrowing never brings back a richer alternative, even if a choice was off screen in between.
pub proof fn narrowing_restores_nothing(
  table: Table,
  choice: Component,
  narrow: Width,
  wide: Width,
) {
  require contains(table.layout, choice), narrow <= wide
  claim if pick_in(table.alternatives_at(wide), choice) is some(before)
      and pick_in(table.alternatives_at(narrow), choice) is some(after) {
    after >= before
  }

  if table.spared is some(own) {
    (earlier, later) = (table.stage_for(wide), table.stage_for(narrow))
    prove is_no_poorer(own.arrangements[earlier], own.arrangements[later])
    shows_its_picks(table, choice, wide)
    shows_its_picks(table, choice, narrow)
  } else {
    never_goes_back(
      table.plan,
      table.layout,
      table.order,
      choice,
      table.stage_for(wide),
      table.stage_for(narrow),
    )
  }
}

// The layout switches only when what it's showing stops fitting, and to something that fits.
pub proof fn every_switch_saves_width(table: Table, width: Width) {
  require width > 0, table.alternatives_at(width - 1) != table.alternatives_at(width)
  claim width_of(table.layout, table.alternatives_at(width)) == width
  claim width_of(table.layout, table.alternatives_at(width - 1)) < width
}

// No content is blamed wrongly: making what's named any wider would raise the threshold.
pub proof fn named_content_matters(table: Table, width: Width, content: Content, wider: Width) {
  require table.responsible_at(width).has(content), wider > content.min_width
  claim width_if(table.layout, table.alternatives_at(width), content, wider)
    > table.range_at(width).needed_width

  prove every shown: Arrangement {
    if setters_of(table.layout, shown).has(content) {
      width_if(table.layout, shown, content, wider) > width_of(table.layout, shown)
    }
  } by {
    wider_content(table.layout, shown, content, wider)
  }
}

// No cause is missed: shortening content that isn't named, even to nothing, wouldn't lower it.
pub proof fn other_content_does_not(table: Table, width: Width, content: Content, narrower: Width) {
  require not table.responsible_at(width).has(content), narrower <= content.min_width
  claim width_if(table.layout, table.alternatives_at(width), content, narrower)
    == table.range_at(width).needed_width

  prove every shown: Arrangement {
    setters_of(table.layout, shown).has(content)
      or width_if(table.layout, shown, content, narrower) == width_of(table.layout, shown)
  } by {
    narrower_content(table.layout, shown, content, narrower)
  }
}

proof fn none_is_narrower(component: Component, shown: Arrangement) {
  require is_complete(component, shown)
  claim width_of(component, shown) >= least_width(component)

  prove every at, child in component.children {
    if shows_child(component, shown, at) { width_of(child, shown) >= least_width(child) }
  } by {
    none_is_narrower(child, shown)
  }
}
