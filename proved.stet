// The rules in NOTES.md, as they hold for what a caller is given by any table.

import ./arrangement { Arrangement, is_complete, pick_in, setters_of, shows_child, width_of }
import ./breakpoints { Table }
import ./component { Component, Content }
import ./meaning { least_width, shown_width }
import ./picking { is_no_poorer }
import ./ranges { Range }
import ./reading { shows_its_selection }
import ./resizing { narrower_content, wider_content, width_if }
import ./sparing_rules
import ./staircase { Width }
import ./validity { contains }

// Every width is in exactly one range, and that's the one that `range_at` finds.
pub proof fn a_width_has_one_range(table: Table, width: Width) {
  claim table.ranges.has(table.range_at(width))
  claim every range in table.ranges { range.has(width) == (range == table.range_at(width)) }
}

// What I'm told to show fits, unless its range is marked as overflowing.
pub proof fn what_is_shown_fits(table: Table, width: Width) {
  claim table.range_at(width).overflows
    == (width_of(table.layout, table.alternatives_at(width)) > width)
}

// One arrangement serves a whole range.
pub proof fn a_range_has_one_arrangement(table: Table, one: Width, other: Width) {
  require table.range_at(one) == table.range_at(other)
  claim table.alternatives_at(one) == table.alternatives_at(other)
}

// The widths that overflow are just those below the narrowest combination of my alternatives.
pub proof fn overflow_ends_at_the_least_width(table: Table, width: Width) {
  claim table.range_at(width).overflows == (least_width(table.layout) > width)
}

// A width is marked as overflowing only if no combination of my alternatives fits it.
pub proof fn nothing_fits_an_overflow(table: Table, width: Width, any_way: Arrangement) {
  require table.range_at(width).overflows, is_complete(table.layout, any_way)
  claim width_of(table.layout, any_way) > width

  none_is_narrower(table.layout, any_way)
}

// Narrowing never brings back a richer alternative, even if a choice was off screen in between.
pub proof fn narrowing_restores_nothing(
  table: Table,
  choice: Component,
  narrow: Width,
  wide: Width,
) {
  require contains(table.layout, choice), narrow <= wide
  claim if pick_in(table.alternatives_at(wide), choice) is some(before)
      and pick_in(table.alternatives_at(narrow), choice) is some(after) {
    after >= before
  }

  shows_its_selection(table, choice, wide)
  shows_its_selection(table, choice, narrow)
  if table.spared is some(own) {
    (earlier, later) = (own.position_for(wide), own.position_for(narrow))
    prove is_no_poorer(own.picks_by_range[earlier], own.picks_by_range[later])
  }
}

// The layout switches only when what it's showing stops fitting, and to something that fits.
pub proof fn every_switch_saves_width(table: Table, width: Width) {
  require width > 0, table.alternatives_at(width - 1) != table.alternatives_at(width)
  claim width_of(table.layout, table.alternatives_at(width)) == width
  claim width_of(table.layout, table.alternatives_at(width - 1)) < width
}

// Each breakpoint is where the wider arrangement stops fitting, and switching there saves width.
pub proof fn every_breakpoint_is_needed(table: Table) {
  claim every at in 1..table.ranges.size {
    wider = table.ranges[at - 1]
    narrower = table.ranges[at]
    wider.min_width == wider.needed_width
      and (narrower.overflows or narrower.needed_width < wider.needed_width)
  }
}

// An ordinary table shows one stage of the order throughout a range. It follows the order no
// further than the width demands, since every earlier stage is too wide.
pub proof fn the_order_stops_when_it_fits(table: Table, width: Width) {
  require table.spared is none

  spec stage = table.stage_for(width)
  claim stage <= table.order.size and stage == table.stage_for(table.range_at(width).min_width)
  claim table.range_at(width).needed_width == shown_width(table.plan, stage)
  claim every earlier in 0..stage { shown_width(table.plan, earlier) > width }
}

// No breakpoint is lost: wherever the order has got to, a range begins at the width it needs.
pub proof fn every_stage_has_a_range(table: Table) {
  require table.spared is none
  claim every stage in 0..=table.order.size {
    table.ranges.any(range => {
      not range.overflows and range.min_width == shown_width(table.plan, stage)
    })
  }
}

// No content is blamed wrongly: making what's named any wider would raise the threshold.
pub proof fn named_content_matters(table: Table, width: Width, content: Content, wider: Width) {
  require table.responsible_at(width).has(content), wider > content.min_width
  claim width_if(table.layout, table.alternatives_at(width), content, wider)
    > table.range_at(width).needed_width

  prove every shown: Arrangement {
    if setters_of(table.layout, shown).has(content) {
      width_if(table.layout, shown, content, wider) > width_of(table.layout, shown)
    }
  } by {
    wider_content(table.layout, shown, content, wider)
  }
}

// No cause is missed: shortening content that isn't named, even to nothing, wouldn't lower it.
pub proof fn other_content_does_not(table: Table, width: Width, content: Content, narrower: Width) {
  require not table.responsible_at(width).has(content), narrower <= content.min_width
  claim width_if(table.layout, table.alternatives_at(width), content, narrower)
    == table.range_at(width).needed_width

  prove every shown: Arrangement {
    setters_of(table.layout, shown).has(content)
      or width_if(table.layout, shown, content, narrower) == width_of(table.layout, shown)
  } by {
    narrower_content(table.layout, shown, content, narrower)
  }
}

// With a margin of 0, the range to show is the one that the width is in.
pub proof fn no_margin_keeps_nothing(table: Table, showing: Range, width: Width) {
  claim table.range_to_show(showing, width, 0) == table.range_at(width)
}

// Asking again, with the answer, gives the same answer.
pub proof fn asking_again_changes_nothing(
  table: Table,
  showing: Range,
  width: Width,
  margin: Width,
) {
  spec answer = table.range_to_show(showing, width, margin)
  claim table.range_to_show(answer, width, margin) == answer
}

// Read at its lowest width, the range to show fits the real width, unless it's marked as
// overflowing. It's marked at just the widths that the table marks, whatever the margin.
pub proof fn what_is_kept_fits(table: Table, showing: Range, width: Width, margin: Width) {
  spec answer = table.range_to_show(showing, width, margin)
  claim answer.overflows
    == (width_of(table.layout, table.alternatives_at(answer.min_width)) > width)
  claim answer.overflows == table.range_at(width).overflows
}

// If each answer is passed to the next lookup, with the same margin, narrowing never leads to a
// wider range, and so never brings back a richer alternative.
pub proof fn narrowing_shows_no_wider_range(
  table: Table,
  showing: Range,
  wide: Width,
  narrow: Width,
  margin: Width,
) {
  require narrow <= wide

  spec before = table.range_to_show(showing, wide, margin)
  claim table.range_to_show(before, narrow, margin).min_width <= before.min_width
}

// There's no flicker. Once the width has gone from `wide` down to `narrow`, by no more than the
// margin, no width in between changes the alternatives, even if nothing fits there. If the layout
// does fit at `narrow`, the range doesn't change either.
pub proof fn a_wobble_settles(
  table: Table,
  showing: Range,
  wide: Width,
  narrow: Width,
  margin: Width,
) {
  require narrow <= wide <= narrow + margin

  spec settled = table.range_to_show(table.range_to_show(showing, wide, margin), narrow, margin)
  claim every width in narrow..=wide {
    answer = table.range_to_show(settled, width, margin)
    table.alternatives_at(answer.min_width) == table.alternatives_at(settled.min_width)
      and (answer == settled or table.range_at(narrow).overflows)
  }

  // One such width makes no difference to the next, so that holds however long the wobble goes on.
  claim every width in narrow..=wide {
    every next in narrow..=wide {
      table.range_to_show(table.range_to_show(settled, width, margin), next, margin)
        == table.range_to_show(settled, next, margin)
    }
  }
}

proof fn none_is_narrower(component: Component, shown: Arrangement) {
  require is_complete(component, shown)
  claim width_of(component, shown) >= least_width(component)

  prove every at, child in component.children {
    if shows_child(component, shown, at) { width_of(child, shown) >= least_width(child) }
  } by {
    none_is_narrower(child, shown)
  }
}
