// Checks `alternatives_at`, `responsible_at` and `unused`.

import breakpoints { Table, Width, alternative, choice, content, row, stack }
import ../helpers { TableKind, fits, outline, overflows_below }
import ../parts { label }

test "a choice that's off screen isn't listed" {
  nav = choice("nav", [
    alternative("bar", label("a", 90, 60)),
    alternative("icon", content("i", 9)),
  ])
  expect outline(Table(nav, ["a", "nav"])) == [
    "90 and up: nav=bar a=long",
    "60 to 89: nav=bar a=short",
    "9 to 59: nav=icon",
    "0 to 8: nav=icon, overflows",
  ]
}

test "a shared choice is listed where its first copy on screen is" {
  link = label("link", 100, 40)
  nav = choice("nav", [alternative("bar", link), alternative("hidden", row([]))])
  layout = row([nav, label("cart", 60, 20), link])
  table = each(TableKind.all).table(layout, ["nav", "cart", "link"])
  expect table.ranges
    == [fits(260, none), fits(160, 259), fits(120, 159), fits(60, 119), overflows_below(60)]
  expect table.alternatives_at(260).keys() == ["nav", "link", "cart"]
  expect table.alternatives_at(259).keys() == ["nav", "cart", "link"]
}

test "a choice with one alternative is listed at every width, and is never unused" {
  card = choice("card", [alternative("only", label("label", 100, 40))])
  table = Table.sparing(stack([card, label("banner", 200, 20)]), ["label", "banner"])
  expect outline(table) == [
    "200 and up: card=only label=long banner=long",
    "100 to 199: card=only label=long banner=short",
    "40 to 99: card=only label=short banner=short",
    "0 to 39: card=only label=short banner=short, overflows",
  ]

  expect table.unused() == []
}

fn responsible(table: Table, width: Width) -> Text {
  table.responsible_at(width).map(found => "{found.name} {found.min_width}").join(", ")
}

test "each threshold names the content that sets it" {
  header = row([content("logo", 100), label("menu", 400, 40), content("spacer", 0)], gap: 10)
  table = Table(stack([header, content("photo", 320)]), ["menu"])
  expect table.ranges == [fits(510, none), fits(320, 509), overflows_below(320)]
  expect responsible(table, 510) == "logo 100, long menu 400"
  expect responsible(table, each(509, 320, 319)) == "photo 320"
}

test "everything that ties for widest in a stack is responsible" {
  halves = row([content("left", 25), content("right", 25)])
  table = Table(stack([content("a", 50), content("b", 49), halves]), [])
  expect responsible(table, 50) == "a 50, left 25, right 25"
}

test "a row that's one unit short of the widest isn't responsible" {
  pair = row([content("a", 4), content("a", 4)], gap: 1)
  expect responsible(Table(stack([pair, content("b", 10)]), []), 10) == "b 10"
}

test "content that's on screen twice is named twice, in reading order" {
  menu = label("menu", 9, 1)
  layout = stack([row([menu, content("rule", 2), menu]), content("rule", 20)])
  expect responsible(Table(layout, ["menu"]), 20) == "long menu 9, rule 2, long menu 9, rule 20"
}

test "a sparing table names each copy and each tie, in the overflow too" {
  text = label("label", 100, 40)
  pair = row([text, content("rule", 20), text])
  layout = stack([pair, label("banner", 400, 100), content("photo", 100)])
  table = Table.sparing(layout, ["label", "banner"])
  expect table.ranges == [fits(400, none), fits(220, 399), fits(100, 219), overflows_below(100)]
  expect responsible(table, 220) == "long label 100, rule 20, long label 100"
  expect responsible(table, each(100, 0))
    == "short label 40, rule 20, short label 40, short banner 100, photo 100"
}

test "alternatives that no width shows are reported" {
  expect Table(label("a", 100, 10), ["a"]).unused().is_empty()
  nav = choice("nav", [alternative("bar", row([])), alternative("list", label("b", 2, 1))])
  table = Table(row([label("a", 100, 150), nav, nav]), ["a", "nav", "b"])
  expect table.unused() == [("a", "short"), ("nav", "list"), ("b", "long"), ("b", "short")]
}
