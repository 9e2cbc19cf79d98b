// Turns the widths that a table's arrangements need into its ranges.

import ./staircase { Width }

// The widths from `min_width` to `max_width`, both included, which all get one arrangement. The
// widest range has no `max_width`. The arrangement needs `needed_width`, which is `min_width`
// unless the range overflows.
pub data Range { min_width: Width, max_width: Width?, needed_width: Width, overflows: Bool }

pub fn Range.has(self, width: Width) -> Bool { @min_width <= width <= (@max_width else width) }

// Returns a range for each width that an arrangement needs, and then one for any widths that are
// too narrow for the last.
pub fn ranges_of(widths: [Width]) -> List<Range> {
  proved require only_get_narrower(widths)
  claim is_tiling(result)
  claim are_ranges_of(result, widths)

  var ranges = List<Range>()
  for at, width in widths {
    max_width: Width? = if at == 0 { none } else { widths[at - 1] - 1 }
    ranges.push(Range { min_width: width, max_width, needed_width: width, overflows: false })
  }

  least = widths[widths.size - 1]
  if least > 0 {
    ranges.push(Range { min_width: 0, max_width: least - 1, needed_width: least, overflows: true })
  }

  ranges
}

// There's at least one, and each is less than all before it.
pub spec fn only_get_narrower(widths: [Width]) -> Bool {
  widths.size > 0 and every later in 0..widths.size {
    every earlier in 0..later { widths[earlier] > widths[later] }
  }
}

// Each of the widths begins a range, and one more range overflows unless the last of them is 0.
pub spec fn are_ranges_of(ranges: [Range], widths: [Width]) -> Bool {
  widths.size > 0
    and ranges.size == widths.size + (if widths[widths.size - 1] > 0 { 1 } else { 0 })
    and every at, range in ranges {
      range.overflows == (at == widths.size)
        and range.needed_width == widths[min(at, widths.size - 1)]
        and range.min_width == if range.overflows { 0 } else { range.needed_width }
    }
}

// The ranges go down to 0 from no limit, and each ends just where the one before it begins.
pub spec fn is_tiling(ranges: [Range]) -> Bool {
  ranges.size > 0
    and ranges[0].max_width is none
    and ranges[ranges.size - 1].min_width == 0
    and (every at in 1..ranges.size {
      ranges[at].max_width is some(most) and most + 1 == ranges[at - 1].min_width
    })
    and every later in 0..ranges.size {
      every earlier in 0..later { ranges[earlier].min_width > ranges[later].min_width }
    }
}
