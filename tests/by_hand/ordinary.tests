// Checks what an ordinary table gives up, and when.

import breakpoints { Table, alternative, choice, content, row, stack }
import ../helpers { fits, outline, overflows_below }
import ../parts { label }

test "things are given up in the order that's asked for" {
  layout = row([label("a", 100, 10), label("b", 200, 20)])
  expect outline(Table(layout, ["a", "b"])) == [
    "300 and up: a=long b=long",
    "210 to 299: a=short b=long",
    "30 to 209: a=short b=short",
    "0 to 29: a=short b=short, overflows",
  ]
  expect outline(Table(layout, ["b", "a"])) == [
    "300 and up: a=long b=long",
    "120 to 299: a=long b=short",
    "30 to 119: a=short b=short",
    "0 to 29: a=short b=short, overflows",
  ]
}

test "the layout switches one unit below the width that it needs" {
  table = Table(label("a", 100, 10), ["a"])
  expect table.ranges == [fits(100, none), fits(10, 99), overflows_below(10)]
  expect table.alternatives_at(each(100, Int.max_value())).get("a") == "long"
  expect table.alternatives_at(each(99, 10, 9, 0)).get("a") == "short"
}

test "concessions that only help together share a breakpoint" {
  layout = stack([label("a", 100, 10), label("b", 100, 20)])
  expect outline(Table(layout, ["a", "b"])) == [
    "100 and up: a=long b=long",
    "20 to 99: a=short b=short",
    "0 to 19: a=short b=short, overflows",
  ]
}

test "a concession that saves the layout nothing waits for the next breakpoint, if there is one" {
  layout = stack([label("header", 800, 400), label("footer", 300, 100)])
  expect outline(Table(layout, ["footer", "header"])) == [
    "800 and up: header=long footer=long",
    "400 to 799: header=short footer=short",
    "0 to 399: header=short footer=short, overflows",
  ]
  expect outline(Table(layout, ["header", "footer"])) == [
    "800 and up: header=long footer=long",
    "400 to 799: header=short footer=long",
    "0 to 399: header=short footer=long, overflows",
  ]
}

test "a short label that's no shorter in translation is never used" {
  layout = row([label("a", 100, each(100, 150)), label("b", 200, 50)])
  expect outline(Table(layout, ["a", "b"])) == [
    "300 and up: a=long b=long",
    "150 to 299: a=long b=short",
    "0 to 149: a=long b=short, overflows",
  ]
}

test "a wide alternative in the middle is passed over" {
  search = choice("s", [
    alternative("field", content("field", 100)),
    alternative("button", content("button", 120)),
    alternative("hidden", row([])),
  ])

  expect outline(Table(search, ["s", "s"])) == ["100 and up: s=field", "0 to 99: s=hidden"]
}

test "a component that's in two alternatives stays as poor as it was" {
  parts = [content("logo", 100), label("menu", 300, 50)]
  header = choice("header", [alternative("row", row(parts)), alternative("stack", stack(parts))])
  expect outline(Table(header, ["menu", "header"])) == [
    "400 and up: header=row menu=long",
    "150 to 399: header=row menu=short",
    "100 to 149: header=stack menu=short",
    "0 to 99: header=stack menu=short, overflows",
  ]

  expect outline(Table(header, ["header", "menu"])) == [
    "400 and up: header=row menu=long",
    "300 to 399: header=stack menu=long",
    "100 to 299: header=stack menu=short",
    "0 to 99: header=stack menu=short, overflows",
  ]
}

test "an alternative that would be a dead end is passed over" {
  // From the list, the only way to fit in 80 would be to go back to the bar.
  nav = choice("nav", [
    alternative("bar", label("a", 300, 80)),
    alternative("list", content("list", 150)),
  ])

  expect outline(Table(nav, ["nav", "a"])) == [
    "300 and up: nav=bar a=long",
    "80 to 299: nav=bar a=short",
    "0 to 79: nav=bar a=short, overflows",
  ]
}

test "a dead end is passed over even if the rest of the layout leaves room for it" {
  buy = label("buy", 260, 80)
  product = choice("product", [
    alternative("beside", row([content("thumbnail", 60), buy])),
    alternative("above", stack([content("photo", 240), buy])),
  ])

  // "above" with the long label needs 260, so it would fit wherever the chart does.
  page = stack([content("chart", 300), product])
  expect outline(Table(page, ["product", "buy"])) == [
    "320 and up: product=beside buy=long",
    "300 to 319: product=beside buy=short",
    "0 to 299: product=beside buy=short, overflows",
  ]

  expect Table(page, ["product", "buy"]).unused() == [("product", "above")]
}

test "a poorer alternative is taken once a later concession makes it narrower" {
  nav = choice("nav", [
    alternative("bar", content("b", 100)),
    alternative("list", label("a", 150, 80)),
  ])
  expect outline(Table(nav, ["nav", "a"]))
    == ["100 and up: nav=bar", "80 to 99: nav=list a=short", "0 to 79: nav=list a=short, overflows"]
}

test "copies of a choice switch together, on one turn" {
  expect outline(Table(row([label("a", 9, 1), label("a", 9, 1)]), ["a"]))
    == ["18 and up: a=long", "2 to 17: a=short", "0 to 1: a=short, overflows"]
}
