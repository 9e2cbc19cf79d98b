// Says how wide rows and stacks are, and how wide and narrow a layout can get.

import ../component { Component }

// The width of a row whose children have these widths. Those of width 0 get no gap.
pub spec fn side_by_side(widths: [Int], gap: Int) -> Int {
  max(widths.sum(width => if width > 0 { width + gap } else { 0 }) - gap, 0)
}

pub spec fn largest(widths: [Int]) -> Int {
  claim result >= 0 and every width in widths { width <= result }
  claim result == 0 or widths.has(result)

  last = widths.last() else return 0
  max(largest(widths[..widths.size - 1]), last)
}

pub spec fn smallest(widths: [Int]) -> Int {
  claim every width in widths { width >= result }
  claim widths.size == 0 or widths.has(result)

  last = widths.last() else return 0
  if widths.size == 1 { last } else { min(smallest(widths[..widths.size - 1]), last) }
}

// The least width of any combination of a component's alternatives, whatever the order.
pub spec fn least_width(component: Component) -> Int {
  widths = component.children.map(child => least_width(child))
  match component.kind {
    :content(content) => content.min_width
    :row(gap) => side_by_side(widths, gap)
    :stack => largest(widths)
    :choice(_, _) => smallest(widths)
  }
}

// The width of a component with every choice on its first alternative.
pub spec fn richest_width(component: Component) -> Int {
  widths = component.children.map(child => richest_width(child))
  match component.kind {
    :content(content) => content.min_width
    :row(gap) => side_by_side(widths, gap)
    :stack => largest(widths)
    :choice(_, _) => widths.first() else 0
  }
}
