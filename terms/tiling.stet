// Says what it means for a table's ranges to be right.

import ../ranges { Range }
import ../staircase { Width }

// The ranges go down to 0 from no limit, and each ends just where the one before it begins.
pub spec fn is_tiling(ranges: [Range]) -> Bool {
  ranges.size > 0
    and ranges[0].max_width is none
    and ranges[ranges.size - 1].min_width == 0
    and (every at in 1..ranges.size {
      ranges[at].max_width is some(most) and most + 1 == ranges[at - 1].min_width
    })
    and every later in 0..ranges.size {
      every earlier in 0..later { ranges[earlier].min_width > ranges[later].min_width }
    }
}

// Each of the widths begins a range, and one more range overflows unless the last of them is 0.
pub spec fn are_ranges_of(ranges: [Range], widths: [Width]) -> Bool {
  widths.size > 0
    and ranges.size == widths.size + (if widths[widths.size - 1] > 0 { 1 } else { 0 })
    and every at, range in ranges {
      range.overflows == (at == widths.size)
        and range.needed_width == widths[min(at, widths.size - 1)]
        and range.min_width == if range.overflows { 0 } else { range.needed_width }
    }
}

// There's at least one, and each is less than all before it.
pub spec fn only_get_narrower(widths: [Width]) -> Bool {
  widths.size > 0 and every later in 0..widths.size {
    every earlier in 0..later { widths[earlier] > widths[later] }
  }
}
