// Makes sparing tables for pages of 300 choices among plain content, and checks that each takes
// under two seconds.

import breakpoints { Component, Range, Table, Width, alternative, choice, content, row, stack }
import /tests/parts { forms }
import ./timing { make_in_time }

fn section(number: Int) -> Component {
  forms("s{number}", [1200 + number, 900 + number, 600 + number, 300 + number])
}

fn pieces(width: Width) -> List<Component> { List.filled(20, content("piece", width)) }

// The order is done with each section before it starts on the next.
fn turns(sections: Int) -> List<Text> { List.filled_by(3 * sections, at => "s{at / 3}") }

fn check_ranges(table: Table, count: Int, widest: Width, narrowest: Width) {
  if table.ranges.size != count { panic("the wrong number of ranges") }
  if table.ranges[0].min_width != widest { panic("the wrong first range") }
  if table.ranges[count - 1] != (Range {
    min_width: 0,
    max_width: narrowest - 1,
    needed_width: narrowest,
    overflows: true,
  }) {
    panic("the wrong widths overflow")
  }
}

fn long_article() {
  parts = List.filled_by(300, number => [section(number)] + pieces(200))
  table = make_in_time("an article", stack(parts.flat_map(part => part)), turns(300))
  check_ranges(table, 902, 1499, 599)
}

fn list_with_a_badge() {
  badge = forms("badge", [20, 10])
  rows = List.filled_by(299, number => row([section(number)] + pieces(10) + [badge]))
  table = make_in_time("a list", stack(rows), turns(299) + ["badge"])
  check_ranges(table, 900, 1718, 808)
  for range in table.ranges {
    is_small = table.alternatives_at(range.min_width)["badge"] == "10"
    if is_small != (range.min_width <= 817) { panic("the wrong badge at {range.min_width}") }
  }

  if table.range_at(817).max_width != 817 { panic("the badge changes at the wrong width") }
}

type Outline = stack | row

// Where each section's 20 pieces of plain content go.
type Pieces = between_rows | in_rows | in_alternatives

// Where each section's copy of the shared choice goes.
type Badge = absent | between_rows | in_rows

fn page(outline: Outline, plain: Pieces, shared: Badge) -> Component {
  badge = forms("badge", [40, 30, 20, 10])
  var parts = List<Component>()
  for number in 0..298 {
    own = choice("s{number}", List.filled_by(4, form => {
      text = content("text", 300 * (4 - form) + number)
      extra = pieces(10).first_items(if plain is :in_alternatives { 5 } else { 0 })
      alternative("form {form}", row([text] + extra))
    }))

    var cells: List<Component> = [own]
    if shared is :in_rows { cells.insert(0, badge) }
    if plain is :in_rows { cells.append(pieces(10)) }
    parts.push(row(cells, gap: 1))
    if shared is :between_rows { parts.push(badge) }
    if plain is :between_rows { parts.append(pieces(10)) }
  }

  above_a_body(outline, parts)
}

// The body is the widest part and the last in the order, so there's the most to take back.
fn above_a_body(outline: Outline, parts: List<Component>) -> Component {
  whole = match outline {
    :stack => stack(parts)
    :row => row(parts, gap: 1)
  }

  stack([whole, forms("body", [1_000_000, 0])])
}

// Tries every way to combine them, with the shared choice at either end of the order.
fn every_kind_of_page() {
  for outline in Outline.all {
    for plain in Pieces.all {
      for shared in Badge.all {
        badge: List<Text> = if shared is :absent { [] } else { ["badge", "badge", "badge"] }
        for order in Set.of([badge + turns(298), turns(298) + badge]) {
          title = "a {outline}, pieces {plain}, badge {shared}, {order[0]} first"
          table = make_in_time(title, page(outline, plain, shared), order + ["body"])
          if table.ranges.size < 3 * 298 { panic("{title}: too few ranges to be a hard case") }
        }
      }
    }
  }
}

// Half of the sections get narrower as their concessions are taken back. Each alternative holds a
// choice, so it's tried as it is.
fn pages_with_longer_short_labels() {
  badge = forms("badge", [2, 1])
  parts = List
    .filled_by(298, number => {
      widths: [Width; 4] = if number < 150 {
        [1200 + number, 900 + number, 600 + number, 300 + number]
      } else {
        [10, 20, 30, 5]
      }

      alternatives =
        widths.map(width => alternative("{width}", row([content("text", width), badge])))
      [choice("s{number}", alternatives)] + pieces(1)
    })
    .flat_map(part => part)

  for outline in Outline.all {
    _ = make_in_time(
      "a {outline} with longer labels",
      above_a_body(outline, parts),
      turns(298) + ["badge", "body"],
    )
  }
}

fn main() {
  long_article()
  list_with_a_badge()
  every_kind_of_page()
  pages_with_longer_short_labels()
}
