// The time limit that the scripts hold a sparing table to.

import breakpoints { Component, Table }

// Makes a sparing table, and panics if that takes two seconds or more.
pub fn make_in_time(title: Str, layout: Component, order: [Text]) -> Table {
  start = Clock.monotonic()
  table = Table.sparing(layout, order)
  took = Clock.monotonic() - start
  Console.print("{title}: {table.ranges.size} ranges in {took}")
  if took >= 2s { panic("{title}: too slow") }
  table
}
