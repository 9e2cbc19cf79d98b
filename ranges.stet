// Turns the widths that a table's arrangements need into its ranges.

import ./staircase { Width }
import ./terms/tiling { are_ranges_of, is_tiling, only_get_narrower }

// The widths from `min_width` to `max_width`, both included, which all get one arrangement. The
// widest range has no `max_width`. The arrangement needs `needed_width`, which is `min_width`
// unless the range overflows.
pub data Range { min_width: Width, max_width: Width?, needed_width: Width, overflows: Bool }

pub fn Range.has(self, width: Width) -> Bool { @min_width <= width <= (@max_width else width) }

// Returns a range for each width that an arrangement needs, and then one for any widths that are
// too narrow for the last.
pub fn ranges_of(widths: [Width]) -> List<Range> {
  proved require only_get_narrower(widths)
  claim is_tiling(result)
  claim are_ranges_of(result, widths)

  var ranges = List<Range>()
  for at, width in widths {
    max_width: Width? = if at == 0 { none } else { widths[at - 1] - 1 }
    ranges.push(Range { min_width: width, max_width, needed_width: width, overflows: false })
  }

  least = widths[widths.size - 1]
  if least > 0 {
    ranges.push(Range { min_width: 0, max_width: least - 1, needed_width: least, overflows: true })
  }

  ranges
}
