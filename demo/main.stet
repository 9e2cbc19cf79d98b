// Prints both kinds of table for one shop's page, in English and in German.

import breakpoints { Component, Table, alternative, choice, content, row, stack }
import unicode

data Wording { language: Str, links: List<Str>, search: Str, buy: Str, buy_short: Str }

// A real program would ask its font for the width.
fn label(text: Str) -> Component { content(text, 9 * text.char_count() + 24) }

fn page(wording: Wording) -> Component {
  menu = choice("menu", [
    alternative("links", row(wording.links.map(link => label(link)), gap: 8)),
    alternative("icon", content("menu icon", 44)),
  ])

  search = choice("search", [
    alternative("field", row([content("search field", 160), label(wording.search)])),
    alternative("icon", content("search icon", 44)),
    alternative("hidden", row([])),
  ])

  buy = choice("buy", [
    alternative("long", label(wording.buy)),
    alternative("short", label(wording.buy_short)),
  ])

  details = [content("photo", 240), row([content("price", 90), buy], gap: 12)]
  product = choice("product", [
    alternative("beside", row(details, gap: 24)),
    alternative("above", stack(details)),
  ])

  stack([row([content("logo", 140), menu, search], gap: 16), product])
}

fn print_breakpoints(wording: Wording) {
  order: List<Text> = ["search", "menu", "product", "buy", "search"]
  print_table("{wording.language}, ordinary", Table(page(wording), order))
  Console.print("")
  print_table("{wording.language}, sparing", Table.sparing(page(wording), order))
}

fn print_table(title: Str, table: Table) {
  var lines: List<List<Text>> = [["Widths", "Shows", "Set by"]]
  for range in table.ranges {
    end: Text = if range.max_width is some(most) { "to {most}" } else { "and up" }
    shown = table.alternatives_at(range.min_width).map((name, picked) => "{name}={picked}")
    causes = table.responsible_at(range.min_width).map(cause => cause.name)
    shows: Text = if range.overflows { "overflows" } else { shown.join(" ") }
    lines.push(["{range.min_width} {end}", shows, causes.join(", ")])
  }

  Console.print("{title}\n{unicode.format_table(lines, []).trim_end()}")
  for (name, unused) in table.unused() { Console.print("Never shown: {name}={unused}") }
}

fn main() {
  print_breakpoints(Wording {
    language: "English",
    links: ["Home", "Offers", "Help"],
    search: "Search",
    buy: "Add to basket",
    buy_short: "Buy",
  })

  Console.print("")
  print_breakpoints(Wording {
    language: "German",
    links: ["Startseite", "Sonderangebote", "Hilfe"],
    search: "Suchen",
    buy: "In den Warenkorb",
    buy_short: "Kostenpflichtig bestellen",
  })
}
