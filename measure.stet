// Measures a row or a stack from its children, for a plan and for a gauge alike.

import ./lemmas/width_bounds { start_is_no_wider }
import ./staircase { Width }
import ./terms/widths { largest, side_by_side }

// Returns none if the row is too wide for an Int.
pub fn row_width<T>(children: [T], gap: Width, measure: pure fn(T) -> Width) -> Width? {
  spec widths = children.map(child => Int(measure(child)))
  spec exact = side_by_side(widths, gap)
  claim if exact > Int.max_value() { result is none } else { result == exact }

  var total: Width = 0
  for at, child in children {
    invariant total == side_by_side(widths[..at], gap)

    // A row is at least as wide as its first few children, so if they overflow, it does.
    proof start_is_no_wider(widths, gap, at + 1)
    width = measure(child)

    // A child with no width isn't there, so it gets no gap.
    if width == 0 { continue }
    start = try total.checked_add(if total == 0 { 0 } else { gap })
    total = try start.checked_add(width)
  }

  total
}

pub fn stack_width<T>(children: [T], measure: pure fn(T) -> Width) -> Width {
  claim result == largest(children.map(child => Int(measure(child))))

  var widest: Width = 0
  for child in children { widest = max(widest, measure(child)) }

  widest
}
