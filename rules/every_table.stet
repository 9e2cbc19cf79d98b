// The rules in NOTES.md, as they hold for what a caller is given by either kind of table.

import ../breakpoints { Table }
import ../component { Component, Content }
import ../lemmas/what_is_shown { shows_its_selection }
import ../lemmas/what_sets_a_width { narrower_content, wider_content }
import ../lemmas/width_bounds { none_is_narrower }
import ../staircase { Width }
import ../terms/arrangements { Arrangement, is_complete, pick_in, setters_of, width_if, width_of }
import ../terms/layouts { contains }
import ../terms/picks { is_no_poorer }
import ../terms/widths { least_width }

// Every width is in exactly one range, and that's the one that `range_at` finds.
pub proof fn a_width_has_one_range(table: Table, width: Width) {
  claim table.ranges.has(table.range_at(width))
  claim every range in table.ranges { range.has(width) == (range == table.range_at(width)) }
}

// One arrangement serves a whole range.
pub proof fn a_range_has_one_arrangement(table: Table, one: Width, other: Width) {
  require table.range_at(one) == table.range_at(other)
  claim table.alternatives_at(one) == table.alternatives_at(other)
}

// What I'm told to show fits, unless its range is marked as overflowing.
pub proof fn what_is_shown_fits(table: Table, width: Width) {
  claim table.range_at(width).overflows
    == (width_of(table.layout, table.alternatives_at(width)) > width)
}

// The widths that overflow are just those below the narrowest combination of my alternatives.
pub proof fn overflow_ends_at_the_least_width(table: Table, width: Width) {
  claim table.range_at(width).overflows == (least_width(table.layout) > width)
}

// A width is marked as overflowing only if no combination of my alternatives fits it.
pub proof fn nothing_fits_an_overflow(table: Table, width: Width, any_way: Arrangement) {
  require table.range_at(width).overflows, is_complete(table.layout, any_way)
  claim width_of(table.layout, any_way) > width

  none_is_narrower(table.layout, any_way)
}

// Narrowing never brings back a richer alternative, even if a choice was off screen in between.
pub proof fn narrowing_restores_nothing(
  table: Table,
  choice: Component,
  narrow: Width,
  wide: Width,
) {
  require contains(table.layout, choice), narrow <= wide
  claim if pick_in(table.alternatives_at(wide), choice) is some(before)
      and pick_in(table.alternatives_at(narrow), choice) is some(after) {
    after >= before
  }

  shows_its_selection(table, choice, wide)
  shows_its_selection(table, choice, narrow)
  if table.spared is some(own) {
    (earlier, later) = (own.position_for(wide), own.position_for(narrow))
    prove is_no_poorer(own.picks_by_range[earlier], own.picks_by_range[later])
  }
}

// The layout switches only when what it's showing stops fitting, and to something that fits.
pub proof fn every_switch_saves_width(table: Table, width: Width) {
  require width > 0, table.alternatives_at(width - 1) != table.alternatives_at(width)
  claim width_of(table.layout, table.alternatives_at(width)) == width
  claim width_of(table.layout, table.alternatives_at(width - 1)) < width
}

// Each breakpoint is where the wider arrangement stops fitting, and switching there saves width.
pub proof fn every_breakpoint_is_needed(table: Table) {
  claim every at in 1..table.ranges.size {
    wider = table.ranges[at - 1]
    narrower = table.ranges[at]
    wider.min_width == wider.needed_width
      and (narrower.overflows or narrower.needed_width < wider.needed_width)
  }
}

// No content is blamed wrongly: making what's named any wider would raise the threshold.
pub proof fn named_content_matters(table: Table, width: Width, content: Content, wider: Width) {
  require table.responsible_at(width).has(content), wider > content.min_width
  claim width_if(table.layout, table.alternatives_at(width), content, wider)
    > table.range_at(width).needed_width

  prove every shown: Arrangement {
    if setters_of(table.layout, shown).has(content) {
      width_if(table.layout, shown, content, wider) > width_of(table.layout, shown)
    }
  } by {
    wider_content(table.layout, shown, content, wider)
  }
}

// No cause is missed: shortening content that isn't named, even to nothing, wouldn't lower it.
pub proof fn other_content_does_not(table: Table, width: Width, content: Content, narrower: Width) {
  require not table.responsible_at(width).has(content), narrower <= content.min_width
  claim width_if(table.layout, table.alternatives_at(width), content, narrower)
    == table.range_at(width).needed_width

  prove every shown: Arrangement {
    setters_of(table.layout, shown).has(content)
      or width_if(table.layout, shown, content, narrower) == width_of(table.layout, shown)
  } by {
    narrower_content(table.layout, shown, content, narrower)
  }
}
