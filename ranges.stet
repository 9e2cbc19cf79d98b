// Turns the whole layout's staircase into ranges of widths.

import ./staircase { Staircase, Width }

// The widths from `min_width` to `max_width`, both included, which all get one arrangement. The
// widest range has no `max_width`. The arrangement needs `needed_width`, which is `min_width`
// unless the range overflows.
pub data Range { min_width: Width, max_width: Width?, needed_width: Width, overflows: Bool }

pub fn Range.has(self, width: Width) -> Bool { @min_width <= width <= (@max_width else width) }

// Returns a range for each step, widest first, and then one for any widths that are too narrow for
// the last step.
pub fn ranges_of(stairs: Staircase) -> List<Range> {
  claim is_tiling(result)
  claim are_ranges_of(result, stairs)

  var ranges = List<Range>()
  for at, step in stairs.steps {
    max_width: Width? = if at == 0 { none } else { stairs.steps[at - 1].width - 1 }
    ranges.push(Range {
      min_width: step.width,
      max_width,
      needed_width: step.width,
      overflows: false,
    })
  }

  least = stairs.last().width
  if least > 0 {
    ranges.push(Range { min_width: 0, max_width: least - 1, needed_width: least, overflows: true })
  }

  ranges
}

pub spec fn are_ranges_of(ranges: [Range], stairs: Staircase) -> Bool {
  ranges.size == stairs.steps.size + (if stairs.last().width > 0 { 1 } else { 0 })
    and every at, range in ranges {
      range.overflows == (at == stairs.steps.size)
        and range.needed_width == stairs.steps[min(at, stairs.steps.size - 1)].width
        and range.min_width == if range.overflows { 0 } else { range.needed_width }
    }
}

// The ranges go down to 0 from no limit, and each ends just where the one before it begins.
pub spec fn is_tiling(ranges: [Range]) -> Bool {
  ranges.size > 0
    and ranges[0].max_width is none
    and ranges[ranges.size - 1].min_width == 0
    and (every at in 1..ranges.size {
      ranges[at].max_width is some(most) and most + 1 == ranges[at - 1].min_width
    })
    and every later in 0..ranges.size {
      every earlier in 0..later { ranges[earlier].min_width > ranges[later].min_width }
    }
}
