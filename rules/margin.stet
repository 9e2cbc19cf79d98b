// The rules in NOTES.md for `range_to_show`, on either kind of table.

import ../breakpoints { Table }
import ../ranges { Range }
import ../staircase { Width }
import ../terms/arrangements { width_of }

// With a margin of 0, the range to show is the one that the width is in.
pub proof fn no_margin_keeps_nothing(table: Table, showing: Range, width: Width) {
  claim table.range_to_show(showing, width, 0) == table.range_at(width)
}

// Asking again, with the answer, gives the same answer.
pub proof fn asking_again_changes_nothing(
  table: Table,
  showing: Range,
  width: Width,
  margin: Width,
) {
  spec answer = table.range_to_show(showing, width, margin)
  claim table.range_to_show(answer, width, margin) == answer
}

// Read at its lowest width, the range to show fits the real width, unless it's marked as
// overflowing. It's marked at just the widths that the table marks, whatever the margin.
pub proof fn what_is_kept_fits(table: Table, showing: Range, width: Width, margin: Width) {
  spec answer = table.range_to_show(showing, width, margin)
  claim answer.overflows
    == (width_of(table.layout, table.alternatives_at(answer.min_width)) > width)
  claim answer.overflows == table.range_at(width).overflows
}

// If each answer is passed to the next lookup, with the same margin, narrowing never leads to a
// wider range, and so never brings back a richer alternative.
pub proof fn narrowing_shows_no_wider_range(
  table: Table,
  showing: Range,
  wide: Width,
  narrow: Width,
  margin: Width,
) {
  require narrow <= wide

  spec before = table.range_to_show(showing, wide, margin)
  claim table.range_to_show(before, narrow, margin).min_width <= before.min_width
}

// There's no flicker. Once the width has gone from `wide` down to `narrow`, by no more than the
// margin, no width in between changes the alternatives, even if nothing fits there. If the layout
// does fit at `narrow`, the range doesn't change either.
pub proof fn a_wobble_settles(
  table: Table,
  showing: Range,
  wide: Width,
  narrow: Width,
  margin: Width,
) {
  require narrow <= wide <= narrow + margin

  spec settled = table.range_to_show(table.range_to_show(showing, wide, margin), narrow, margin)
  claim every width in narrow..=wide {
    answer = table.range_to_show(settled, width, margin)
    table.alternatives_at(answer.min_width) == table.alternatives_at(settled.min_width)
      and (answer == settled or table.range_at(narrow).overflows)
  }

  // One such width makes no difference to the next, so that holds however long the wobble goes on.
  claim every width in narrow..=wide {
    every next in narrow..=wide {
      table.range_to_show(table.range_to_show(settled, width, margin), next, margin)
        == table.range_to_show(settled, next, margin)
    }
  }
}
