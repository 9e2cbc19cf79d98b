// Checks `range_to_show` on layouts that were worked out by hand.

import breakpoints { Component, Range, Table, Width, alternative, choice, content, row, stack }
import ../helpers { TableKind, fits, overflows_below }
import ../parts { label }

// The header in README.md. Its ranges begin at 720, 510, 150 and 0.
fn header(kind: TableKind = :ordinary) -> Table {
  search = choice("search", [
    alternative("field", content("search field", 200)),
    alternative("hidden", row([])),
  ])

  layout = row([content("logo", 100), label("menu", 400, 40), search], gap: 10)
  kind.table(layout, ["search", "menu"])
}

// Its widest ranges begin at 884, 832 and 636.
fn sparing_page() -> Table {
  top = row([content("logo", 140), label("menu", 420, 44), label("search", 240, 44)], gap: 16)
  page = stack([top, label("body", 884, 320), label("footer", 362, 110)])
  Table.sparing(page, ["footer", "search", "menu", "body"])
}

const overflow = overflows_below(150)

test "a range is kept at its own widths, and up to the margin above them" {
  showing = fits(510, 719)
  expect header().range_to_show(showing, each(510, 600, 719, 720, 735), 16) == showing
  expect header().range_to_show(showing, 736, 16) == fits(720, none)
}

test "a scrollbar that comes and goes doesn't bring the search back" {
  table = header()
  var showing = each(fits(510, 719), fits(720, none))
  for width in [712, 727, 712, 727] {
    showing = table.range_to_show(showing, width, 16)
    expect showing == fits(510, 719)
    expect table.alternatives_at(showing.min_width).get("search") == "hidden"
  }

  expect table.range_at(727) == fits(720, none)
}

test "the margin counts only from the range that's showing" {
  showing = fits(150, 509)
  expect header().range_to_show(showing, 525, 16) == showing
  expect header().range_to_show(showing, 526, 16) == fits(510, 719)
  expect header().range_to_show(showing, 725, 16) == fits(720, none)
}

test "the widest range is kept at any greater width, and left for any narrower range" {
  showing = fits(720, none)
  expect header().range_to_show(showing, 5_000, 16) == showing
  expect header().range_to_show(showing, 600, 16) == fits(510, 719)
  expect header().range_to_show(showing, 100, 16) == overflow
}

test "with a margin of 0, it switches at the breakpoint" {
  expect header().range_to_show(fits(510, 719), 720, 0) == fits(720, none)
  expect header().range_to_show(fits(720, none), 719, 0) == fits(510, 719)
}

test "a sparing table's range can be kept past the whole of the next one" {
  showing = fits(636, 831)
  expect sparing_page().range_to_show(showing, each(850, 891), 60) == showing
  expect sparing_page().range_to_show(showing, 892, 60) == fits(884, none)
}

test "a range that this table doesn't have is never kept" {
  foreign = sparing_page().range_at(636)
  expect header().range_to_show(foreign, 700, 16) == fits(510, 719)
  expect header().range_to_show(foreign, 840, 16) == fits(720, none)

  // Each of these differs from one of the header's in a single field.
  own = fits(510, 719)
  similar = each(
    Range { ..own, min_width: 511 },
    Range { ..own, max_width: 718 },
    Range { ..own, max_width: none },
    Range { ..own, needed_width: 509 },
    Range { ..own, overflows: true },
  )

  expect header().range_to_show(similar, 600, 16) == own
  expect header().range_to_show(similar, 725, 16) == fits(720, none)
}

test "the margin and the width can be the largest Int" {
  showing = fits(150, 509)
  expect header().range_to_show(showing, Int.max_value(), Int.max_value()) == showing
  expect header().range_to_show(showing, Int.max_value(), Int.max_value() - 510) == fits(720, none)
}

test "the margin doesn't keep an arrangement that has stopped fitting" {
  margin = each(16, Int.max_value())
  expect header().range_to_show(fits(720, none), each(719, 704), margin) == fits(510, 719)
  expect header().range_to_show(fits(150, 509), each(149, 134), margin) == overflow
  expect sparing_page().range_to_show(fits(884, none), 883, margin) == fits(832, 883)
}

test "the margin doesn't keep an overflow once the layout fits" {
  margin = each(16, Int.max_value())
  expect header().range_to_show(overflow, each(0, 149), margin) == overflow
  expect header().range_to_show(overflow, each(150, 165), margin) == fits(150, 509)
}

// Both kinds have ranges that begin at 556, 196, 188 and 0. The last concession saves less than a
// scrollbar takes.
fn help_bar(kind: TableKind) -> Table {
  layout = row([content("logo", 100), label("menu", 400, 40), label("help", 36, 28)], gap: 10)
  kind.table(layout, ["menu", "help"])
}

const bar_overflow = overflows_below(188)

test "a scrollbar that takes the width into the overflow doesn't bring help's word back" {
  table = help_bar(each(TableKind.all))
  expect table.ranges == [fits(556, none), fits(196, 555), fits(188, 195), bar_overflow]

  var showing = fits(196, 555)
  for width in [182, 197, 182, 197] {
    showing = table.range_to_show(showing, width, 16)
    expect showing == if width == 182 { bar_overflow } else { fits(188, 195) }
    expect table.alternatives_at(showing.min_width).get("help") == "short"
  }
}

test "the overflowing range is answered as the range just above it would be" {
  table = help_bar(each(TableKind.all))
  expect table.range_to_show(bar_overflow, 187, 16) == bar_overflow
  expect table.range_to_show(bar_overflow, each(188, 211), 16) == fits(188, 195)
  expect table.range_to_show(bar_overflow, 212, 16) == fits(196, 555)
  expect table.range_to_show(bar_overflow, 600, 16) == fits(556, none)
  expect table.range_to_show(bar_overflow, 195, 0) == fits(188, 195)
  expect table.range_to_show(bar_overflow, 196, 0) == fits(196, 555)
  expect table.range_to_show(bar_overflow, Int.max_value(), Int.max_value()) == fits(188, 195)
}

test "another table's overflowing range keeps nothing" {
  table = help_bar(each(TableKind.all))
  expect table.range_to_show(header().range_at(0), 197, 16) == fits(196, 555)
}

test "another table's overflowing range counts as this one's just if they're equal" {
  table = header(each(TableKind.all))
  expect table.ranges == [fits(720, none), fits(510, 719), fits(150, 509), overflow]

  same = Table(content("logo", 150), []).range_at(0)
  expect same == overflow
  expect table.range_to_show(same, 149, 16) == overflow
  expect table.range_to_show(same, 525, 16) == fits(150, 509)
  expect table.range_to_show(same, 526, 16) == fits(510, 719)

  similar = Table(content("logo", 151), []).range_at(0)
  expect table.range_to_show(similar, 525, 16) == fits(510, 719)
}

test "with no choices, the margin keeps neither range" {
  table = each(TableKind.all).table(content("logo", 120), [])
  expect table.range_to_show(overflows_below(120), 119, 16) == overflows_below(120)
  expect table.range_to_show(overflows_below(120), each(120, 5_000), 16) == fits(120, none)
  expect table.range_to_show(fits(120, none), 119, 16) == overflows_below(120)
}
