// Checks how rows and stacks are measured.

import breakpoints { Table, content, row, stack }
import ../helpers { fits, overflows_below }

test "a row adds up its children and gaps, and a stack takes the widest" {
  header = row([content("logo", 120), content("search", 200), content("cart", 40)], gap: 10)
  expect Table(header, []).ranges == [fits(380, none), overflows_below(380)]
  expect Table(stack([header, content("text", 300)]), []).range_at(999).needed_width == 380
  expect Table(stack([header, content("text", 500)]), []).range_at(999).needed_width == 500
}

test "a component with no width gets no gap" {
  empty = each(row([], gap: 7), stack([]), content("spacer", 0))
  layout = row([empty, content("a", 5), empty, content("b", 5), empty], gap: 10)
  expect Table(layout, []).range_at(0).needed_width == 20
}

test "a layout with no width never overflows" {
  expect Table(row([]), []).ranges == [fits(0, none)]
}

test "a layout fits at exactly its width" {
  table = Table(content("logo", 120), [])
  expect table.range_at(each(120, 121, Int.max_value())) == fits(120, none)
  expect table.range_at(each(0, 119)) == overflows_below(120)
}

test "a row can be as wide as the largest Int, and no wider" {
  halves = [content("a", Int.max_value() - 3), content("b", 1)]
  expect Table(row(halves, gap: 2), []).range_at(0) == overflows_below(Int.max_value())
  expect Table(row(halves, gap: each(3, 4, Int.max_value())), []) fails :too_wide
}
