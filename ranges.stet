// Turns the whole layout's staircase into ranges of widths.

import ./staircase { Staircase, Width }

// The widths from `min_width` to `max_width`, both included, which all get one arrangement. The
// widest range has no `max_width`. The arrangement needs `needed_width`, which is `min_width`
// unless the range overflows.
pub data Range { min_width: Width, max_width: Width?, needed_width: Width, overflows: Bool }

pub fn Range.has(self, width: Width) -> Bool {
  @min_width <= width and (@max_width is none or (@max_width is some(most) and width <= most))
}

// Returns a range for each step, widest first, and then one for any widths that are too narrow for
// the last step.
pub fn ranges_of(stairs: Staircase) -> List<Range> {
  var ranges = List<Range>()
  for at, step in stairs.steps {
    max_width: Width? = if at == 0 { none } else { stairs.steps[at - 1].width - 1 }
    ranges.push(Range {
      min_width: step.width,
      max_width,
      needed_width: step.width,
      overflows: false,
    })
  }

  least = stairs.last().width
  if least > 0 {
    ranges.push(Range { min_width: 0, max_width: least - 1, needed_width: least, overflows: true })
  }

  ranges
}
