// Checks sparing tables on layouts that were worked out by hand.

import breakpoints {
  Component, Miscount, Range, Table, Width, alternative, choice, content, row, stack,
}
import ../helpers { fits, outline }
import ../parts { forms, label }

fn tag(name: Str, full: Width, brief: Width, icon: Width) -> Component {
  choice(name, [
    alternative("full", content("full {name}", full)),
    alternative("brief", content("brief {name}", brief)),
    alternative("icon", content("{name} icon", icon)),
  ])
}

test "the header and footer stay as they are when the body stops fitting" {
  header = row([content("logo", 140), label("menu", 420, 44), label("search", 240, 44)], gap: 16)
  page = stack([header, label("body", 884, 320), label("footer", 362, 110)])
  order: List<Text> = ["footer", "search", "menu", "body"]
  table = Table.sparing(page, order)
  expect outline(table) == [
    "884 and up: menu=long search=long body=long footer=long",
    "832 to 883: menu=long search=long body=short footer=long",
    "636 to 831: menu=long search=short body=short footer=long",
    "362 to 635: menu=short search=short body=short footer=long",
    "320 to 361: menu=short search=short body=short footer=short",
    "0 to 319: menu=short search=short body=short footer=short, overflows",
  ]

  expect table.responsible_at(832).map(cause => cause.name) == ["logo", "long menu", "long search"]
  expect table.responsible_at(362).map(cause => cause.name) == ["long footer"]
  expect outline(Table(page, order)) == [
    "884 and up: menu=long search=long body=long footer=long",
    "320 to 883: menu=short search=short body=short footer=short",
    "0 to 319: menu=short search=short body=short footer=short, overflows",
  ]
}

test "if either of two concessions would do, the one that's earlier in the order is made" {
  layout = stack([row([label("a", 100, 50), label("b", 100, 50)]), label("x", 200, 100)])
  expect outline(Table.sparing(layout, ["a", "b", "x"])) == [
    "200 and up: a=long b=long x=long",
    "150 to 199: a=short b=long x=short",
    "100 to 149: a=short b=short x=short",
    "0 to 99: a=short b=short x=short, overflows",
  ]
}

test "concessions that only help together wait for each other" {
  layout = row([stack([label("a", 100, 50), label("b", 100, 50)]), label("x", 100, 50)])
  expect outline(Table.sparing(layout, ["a", "x", "b"])) == [
    "200 and up: a=long b=long x=long",
    "150 to 199: a=long b=long x=short",
    "100 to 149: a=short b=short x=short",
    "0 to 99: a=short b=short x=short, overflows",
  ]
}

test "a concession that's never needed is unused, and isn't made in the overflow" {
  parts = [content("photo", 200), label("buy", 150, 60)]
  product =
    choice("product", [alternative("beside", row(parts)), alternative("above", stack(parts))])
  layout = stack([label("banner", 500, 100), product])
  order: List<Text> = ["product", "buy", "banner"]
  table = Table.sparing(layout, order)
  expect outline(table) == [
    "500 and up: banner=long product=beside buy=long",
    "350 to 499: banner=short product=beside buy=long",
    "200 to 349: banner=short product=above buy=long",
    "0 to 199: banner=short product=above buy=long, overflows",
  ]

  expect table.unused() == [("buy", "short")]
  expect Table(layout, order).unused() == []
}

test "copies of a choice are taken back together" {
  text = label("label", 100, 40)
  layout = stack([row([content("logo", 200), text]), text, label("banner", 400, 100)])
  expect outline(Table.sparing(layout, ["label", "banner"])) == [
    "400 and up: label=long banner=long",
    "300 to 399: label=long banner=short",
    "240 to 299: label=short banner=short",
    "0 to 239: label=short banner=short, overflows",
  ]
}

test "an alternative is taken back past one that doesn't fit" {
  layout = stack([tag("tag", 100, 120, 30), label("banner", 110, 20)])
  table = Table.sparing(layout, ["tag", "tag", "banner"])
  expect outline(table) == [
    "110 and up: tag=full banner=long",
    "100 to 109: tag=full banner=short",
    "30 to 99: tag=icon banner=short",
    "0 to 29: tag=icon banner=short, overflows",
  ]

  expect table.unused() == [("tag", "brief")]
}

test "taking one concession back can make room for another, in a second round" {
  text = label("label", 120, 20)
  hint = choice("hint", [alternative("text", content("hint", 100)), alternative("echo", text)])
  layout = stack([row([hint, text]), label("banner", 230, 10)])
  expect outline(Table.sparing(layout, ["hint", "label", "banner"])) == [
    "230 and up: hint=text label=long banner=long",
    "220 to 229: hint=text label=long banner=short",
    "120 to 219: hint=text label=short banner=short",
    "40 to 119: hint=echo label=short banner=short",
    "0 to 39: hint=echo label=short banner=short, overflows",
  ]
}

test "with no choices it's the ordinary table, and it's refused as that is" {
  expect Table.sparing(row([]), []).ranges == [fits(0, none)]
  expect Table.sparing(content("logo", 140), []).ranges == Table(content("logo", 140), []).ranges
  expect Table.sparing(label("menu", 420, 44), []) fails :miscounted(Miscount {
    choice: "menu",
    expected: 1,
    found: 0,
  })
}

test "an alternative that the ordinary table passes over can be shown" {
  link = label("link", 150, 80)
  nav = choice("nav", [
    alternative("bar", content("bar", 100)),
    alternative("list", link),
    alternative("icon", content("icon", 30)),
  ])

  layout = stack([nav, link])
  order: List<Text> = ["nav", "nav", "link"]
  expect Table(layout, order).unused().has(("nav", "list"))
  expect outline(Table.sparing(layout, order)) == [
    "150 and up: nav=bar link=long",
    "100 to 149: nav=bar link=short",
    "80 to 99: nav=list link=short",
    "0 to 79: nav=list link=short, overflows",
  ]
}

test "taking back an alternative that's too wide for an Int just doesn't fit" {
  pair = row([tag("a", 100, Int.max_value(), 10), tag("b", 100, Int.max_value(), 10)], gap: 1)
  layout = stack([pair, label("banner", Int.max_value(), 0)])
  expect outline(Table.sparing(layout, ["a", "b", "a", "b", "banner"])) == [
    "{Int.max_value()} and up: a=full b=full banner=long",
    "201 to {Int.max_value() - 1}: a=full b=full banner=short",
    "111 to 200: a=icon b=full banner=short",
    "21 to 110: a=icon b=icon banner=short",
    "0 to 20: a=icon b=icon banner=short, overflows",
  ]
}

fn shop(buy: Component) -> Component {
  stack([row([forms("help", [90, 30]), buy, forms("menu", [400, 40])]), forms("body", [800, 100])])
}

test "a short label that's longer in translation doesn't overrule the order" {
  longer: Width = each(250, 700)
  page = shop(forms("buy", [160, longer, 40]))
  table = Table.sparing(page, ["help", "buy", "menu", "buy", "body"])
  expect outline(table) == [
    "800 and up: help=90 buy=160 menu=400 body=800",
    "650 to 799: help=90 buy=160 menu=400 body=100",
    "590 to 649: help=30 buy=160 menu=400 body=100",
    "230 to 589: help=30 buy=160 menu=40 body=100",
    "110 to 229: help=30 buy=40 menu=40 body=100",
    "0 to 109: help=30 buy=40 menu=40 body=100, overflows",
  ]

  expect table.unused() == [("buy", "{longer}")]
}

test "an alternative that holds a choice isn't tried in place of a plain one" {
  card = choice("card", [
    alternative("label", forms("label", [103, 56])),
    alternative("73", content("card", 73)),
    alternative("32", content("card", 32)),
  ])

  page = stack([forms("banner", [110, 20]), card])
  table = Table.sparing(page, ["card", "label", "card", "banner"])
  expect outline(table) == [
    "110 and up: banner=110 card=label label=103",
    "103 to 109: banner=20 card=label label=103",
    "73 to 102: banner=20 card=73",
    "32 to 72: banner=20 card=32",
    "0 to 31: banner=20 card=32, overflows",
  ]

  expect table.unused() == [("label", "56")]
}

test "an alternative that holds a choice is tried as it is, so the order may not get its way" {
  buy = choice("buy", [
    alternative("160", content("buy", 160)),
    alternative("offer", row([forms("offer", [250])])),
    alternative("40", content("buy", 40)),
  ])

  table = Table.sparing(shop(buy), ["help", "buy", "menu", "buy", "body"])
  expect outline(table)[1..4] == [
    "650 to 799: help=90 buy=160 menu=400 body=100",
    "290 to 649: help=90 buy=160 menu=40 body=100",
    "230 to 289: help=30 buy=160 menu=40 body=100",
  ]
}

test "a plain alternative is compared with richer ones beyond one that holds a choice" {
  buy = choice("buy", [
    alternative("160", content("buy", 160)),
    alternative("offer", forms("offer", [700])),
    alternative("250", content("buy", 250)),
    alternative("40", content("buy", 40)),
  ])

  table = Table.sparing(shop(buy), ["help", "buy", "buy", "menu", "buy", "body"])
  expect outline(table)[1..4] == [
    "650 to 799: help=90 buy=160 menu=400 body=100",
    "590 to 649: help=30 buy=160 menu=400 body=100",
    "230 to 589: help=30 buy=160 menu=40 body=100",
  ]
}

test "a layout that narrows to nothing never overflows, and its last range can be kept" {
  layout = stack([label("menu", 300, 0), label("banner", 500, 0)])
  table = Table.sparing(layout, ["menu", "banner"])
  expect outline(table) == [
    "500 and up: menu=long banner=long",
    "300 to 499: menu=long banner=short",
    "0 to 299: menu=short banner=short",
  ]

  expect table.responsible_at(0) == []
  expect table.range_to_show(fits(0, 299), 315, 16) == fits(0, 299)
  expect table.range_to_show(fits(0, 299), 316, 16) == fits(300, 499)
}
