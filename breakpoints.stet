// Works out the exact widths at which a layout has to switch arrangements, from the minimum widths
// of its content.

pub module

import ./component as tree
import ./plan { Plan }
import ./problem
import ./ranges as spans
import ./staircase

pub type Width = staircase.Width
pub type Component = tree.Component
pub type Content = tree.Content
pub type Range = spans.Range
pub type Problem = problem.Problem

// Describes something that can't get narrower than `min_width`, such as a label or a picture.
pub fn content(name: Str, min_width: Width) -> Component {
  Component.new(:content(Content { name, min_width }), [])
}

// Puts components side by side, with `gap` between neighbors. One whose width is 0 counts as
// absent, and gets no gap.
pub fn row(take children: List<Component>, gap: Width = 0) -> Component {
  Component.new(:row(gap), children)
}

// Puts components one above another, so that it's as wide as the widest.
pub fn stack(take children: List<Component>) -> Component { Component.new(:stack, children) }

// Says how to arrange one layout at every width. Its `ranges` go from the widest to the narrowest.
pub type Table { plan: Plan, pub readonly ranges: List<Range> }

pub fn Table.new(layout: Component) -> Table fails Problem {
  plan = Plan.new(layout, 0)
  ranges = spans.ranges_of(plan.stairs)
  Table { plan, ranges }
}

// Returns the range that a width is in.
pub fn Table.range_at(self, width: Width) -> Range {
  @ranges[@ranges.partition_point(range => range.min_width > width)]
}
