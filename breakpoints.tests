import ./tests/helpers { fits, outline, overflows_below }
import ./tests/parts { label }

test "a row adds up its children and gaps, and a stack takes the widest" {
  header = row([content("logo", 120), content("search", 200), content("cart", 40)], gap: 10)
  expect Table(header, []).ranges == [fits(380, none), overflows_below(380)]
  expect Table(stack([header, content("text", 300)]), []).range_at(999).needed_width == 380
  expect Table(stack([header, content("text", 500)]), []).range_at(999).needed_width == 500
}

test "a component with no width gets no gap" {
  empty = each(row([], gap: 7), stack([]), content("spacer", 0))
  layout = row([empty, content("a", 5), empty, content("b", 5), empty], gap: 10)
  expect Table(layout, []).range_at(0).needed_width == 20
}

test "a layout with no width never overflows" {
  expect Table(row([]), []).ranges == [fits(0, none)]
}

test "a layout fits at exactly its width" {
  table = Table(content("logo", 120), [])
  expect table.range_at(each(120, 121, Int.max_value())) == fits(120, none)
  expect table.range_at(each(0, 119)) == overflows_below(120)
}

test "a row can be as wide as the largest Int, and no wider" {
  halves = [content("a", Int.max_value() - 3), content("b", 1)]
  expect Table(row(halves, gap: 2), []).range_at(0) == overflows_below(Int.max_value())
  expect Table(row(halves, gap: each(3, 4, Int.max_value())), []) fails :too_wide
}

test "things are given up in the order that's asked for" {
  layout = row([label("a", 100, 10), label("b", 200, 20)])
  expect outline(Table(layout, ["a", "b"])) == [
    "300 and up: a=long b=long",
    "210 to 299: a=short b=long",
    "30 to 209: a=short b=short",
    "0 to 29: a=short b=short, overflows",
  ]
  expect outline(Table(layout, ["b", "a"])) == [
    "300 and up: a=long b=long",
    "120 to 299: a=long b=short",
    "30 to 119: a=short b=short",
    "0 to 29: a=short b=short, overflows",
  ]
}

test "the layout switches one unit below the width that it needs" {
  table = Table(label("a", 100, 10), ["a"])
  expect table.ranges == [fits(100, none), fits(10, 99), overflows_below(10)]
  expect table.alternatives_at(each(100, Int.max_value())).get("a") == "long"
  expect table.alternatives_at(each(99, 10, 9, 0)).get("a") == "short"
}

test "concessions that only help together share a breakpoint" {
  layout = stack([label("a", 100, 10), label("b", 100, 20)])
  expect outline(Table(layout, ["a", "b"])) == [
    "100 and up: a=long b=long",
    "20 to 99: a=short b=short",
    "0 to 19: a=short b=short, overflows",
  ]
}

test "a concession that saves the layout nothing waits for the next breakpoint, if there is one" {
  layout = stack([label("header", 800, 400), label("footer", 300, 100)])
  expect outline(Table(layout, ["footer", "header"])) == [
    "800 and up: header=long footer=long",
    "400 to 799: header=short footer=short",
    "0 to 399: header=short footer=short, overflows",
  ]
  expect outline(Table(layout, ["header", "footer"])) == [
    "800 and up: header=long footer=long",
    "400 to 799: header=short footer=long",
    "0 to 399: header=short footer=long, overflows",
  ]
}

test "a short label that's no shorter in translation is never used" {
  layout = row([label("a", 100, each(100, 150)), label("b", 200, 50)])
  expect outline(Table(layout, ["a", "b"])) == [
    "300 and up: a=long b=long",
    "150 to 299: a=long b=short",
    "0 to 149: a=long b=short, overflows",
  ]
}

test "a wide alternative in the middle is passed over" {
  search = choice("s", [
    alternative("field", content("field", 100)),
    alternative("button", content("button", 120)),
    alternative("hidden", row([])),
  ])

  expect outline(Table(search, ["s", "s"])) == ["100 and up: s=field", "0 to 99: s=hidden"]
}

test "a component that's in two alternatives stays as poor as it was" {
  parts = [content("logo", 100), label("menu", 300, 50)]
  header = choice("header", [alternative("row", row(parts)), alternative("stack", stack(parts))])
  expect outline(Table(header, ["menu", "header"])) == [
    "400 and up: header=row menu=long",
    "150 to 399: header=row menu=short",
    "100 to 149: header=stack menu=short",
    "0 to 99: header=stack menu=short, overflows",
  ]

  expect outline(Table(header, ["header", "menu"])) == [
    "400 and up: header=row menu=long",
    "300 to 399: header=stack menu=long",
    "100 to 299: header=stack menu=short",
    "0 to 99: header=stack menu=short, overflows",
  ]
}

test "a choice that's off screen isn't listed" {
  nav = choice("nav", [
    alternative("bar", label("a", 90, 60)),
    alternative("icon", content("i", 9)),
  ])
  expect outline(Table(nav, ["a", "nav"])) == [
    "90 and up: nav=bar a=long",
    "60 to 89: nav=bar a=short",
    "9 to 59: nav=icon",
    "0 to 8: nav=icon, overflows",
  ]
}

test "an alternative that would be a dead end is passed over" {
  // From the list, the only way to fit in 80 would be to go back to the bar.
  nav = choice("nav", [
    alternative("bar", label("a", 300, 80)),
    alternative("list", content("list", 150)),
  ])

  expect outline(Table(nav, ["nav", "a"])) == [
    "300 and up: nav=bar a=long",
    "80 to 299: nav=bar a=short",
    "0 to 79: nav=bar a=short, overflows",
  ]
}

test "a dead end is passed over even if the rest of the layout leaves room for it" {
  buy = label("buy", 260, 80)
  product = choice("product", [
    alternative("beside", row([content("thumbnail", 60), buy])),
    alternative("above", stack([content("photo", 240), buy])),
  ])

  // "above" with the long label needs 260, so it would fit wherever the chart does.
  page = stack([content("chart", 300), product])
  expect outline(Table(page, ["product", "buy"])) == [
    "320 and up: product=beside buy=long",
    "300 to 319: product=beside buy=short",
    "0 to 299: product=beside buy=short, overflows",
  ]

  expect Table(page, ["product", "buy"]).unused() == [("product", "above")]
}

test "a poorer alternative is taken once a later concession makes it narrower" {
  nav = choice("nav", [
    alternative("bar", content("b", 100)),
    alternative("list", label("a", 150, 80)),
  ])
  expect outline(Table(nav, ["nav", "a"]))
    == ["100 and up: nav=bar", "80 to 99: nav=list a=short", "0 to 79: nav=list a=short, overflows"]
}

test "a choice needs an alternative, and a turn for each one but the last" {
  expect Table(choice("a", []), []) fails :no_alternatives("a")
  expect outline(Table(choice("a", [alternative("only", row([]))]), [])) == ["0 and up: a=only"]
  expect Table(label("a", 2, 1), []) fails :miscounted(Miscount {
    choice: "a",
    expected: 1,
    found: 0,
  })

  expect Table(label("a", 2, 1), ["a", "a"]) fails :miscounted(Miscount {
    expected: 1,
    found: 2,
    ..,
  })
}

test "a name has to mean one thing" {
  twice = choice("a", [alternative("x", content("one", 2)), alternative("x", content("two", 1))])
  expect Table(twice, ["a"]) fails :repeated_alternative("a")
  expect Table(row([label("a", 9, 1), label("a", 9, 2)]), ["a"]) fails :conflicting_choices("a")
  nested = choice("a", [alternative("long", label("a", 2, 1)), alternative("short", row([]))])
  expect Table(nested, ["a"]) fails :conflicting_choices("a")
  expect Table(label("a", 2, 1), ["a", "long a"]) fails :unknown_choice("long a")
}

test "copies of a choice switch together, on one turn" {
  expect outline(Table(row([label("a", 9, 1), label("a", 9, 1)]), ["a"]))
    == ["18 and up: a=long", "2 to 17: a=short", "0 to 1: a=short, overflows"]
}

fn responsible(table: Table, width: Width) -> Text {
  table.responsible_at(width).map(found => "{found.name} {found.min_width}").join(", ")
}

test "each threshold names the content that sets it" {
  header = row([content("logo", 100), label("menu", 400, 40), content("spacer", 0)], gap: 10)
  table = Table(stack([header, content("photo", 320)]), ["menu"])
  expect table.ranges == [fits(510, none), fits(320, 509), overflows_below(320)]
  expect responsible(table, 510) == "logo 100, long menu 400"
  expect responsible(table, each(509, 320, 319)) == "photo 320"
}

test "everything that ties for widest in a stack is responsible" {
  halves = row([content("left", 25), content("right", 25)])
  table = Table(stack([content("a", 50), content("b", 49), halves]), [])
  expect responsible(table, 50) == "a 50, left 25, right 25"
}

test "a row that's one unit short of the widest isn't responsible" {
  pair = row([content("a", 4), content("a", 4)], gap: 1)
  expect responsible(Table(stack([pair, content("b", 10)]), []), 10) == "b 10"
}

test "content that's on screen twice is named twice, in reading order" {
  menu = label("menu", 9, 1)
  layout = stack([row([menu, content("rule", 2), menu]), content("rule", 20)])
  expect responsible(Table(layout, ["menu"]), 20) == "long menu 9, rule 2, long menu 9, rule 20"
}

test "alternatives that no width shows are reported" {
  expect Table(label("a", 100, 10), ["a"]).unused().is_empty()
  nav = choice("nav", [alternative("bar", row([])), alternative("list", label("b", 2, 1))])
  table = Table(row([label("a", 100, 150), nav, nav]), ["a", "nav", "b"])
  expect table.unused() == [("a", "short"), ("nav", "list"), ("b", "long"), ("b", "short")]
}
