// What several of the tests use to make a table, and to say what they expect of it.

import breakpoints { Component, Range, Table, Width }

pub type TableKind = ordinary | sparing

pub fn TableKind.table(self, layout: Component, order: [Text]) -> Table {
  match self {
    :ordinary => Table(layout, order)
    :sparing => Table.sparing(layout, order)
  }
}

pub fn fits(min_width: Width, max_width: Width?) -> Range {
  Range { min_width, max_width, needed_width: min_width, overflows: false }
}

pub fn overflows_below(needed_width: Width) -> Range {
  Range { min_width: 0, max_width: needed_width - 1, needed_width, overflows: true }
}

// Returns a line for each range, such as "150 to 199: a=short b=long".
pub fn outline(table: Table) -> List<Text> {
  table.ranges.map(range => {
    end: Text = if range.max_width is some(most) { "to {most}" } else { "and up" }
    shown = table.alternatives_at(range.min_width).map((name, form) => "{name}={form}")
    "{range.min_width} {end}: {shown.join(" ")}{if range.overflows { ", overflows" } else { "" }}"
  })
}
