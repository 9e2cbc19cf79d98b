// Makes sparing tables for 300 choices, and checks that each takes under two seconds.

import breakpoints { Component, Table, alternative, choice, content, row, stack }
import ./timing { make_in_time }

const count = 300

// Each alternative is a row of four pieces. No two of any sections' alternatives are equally wide,
// and those of later sections are wider.
fn section(number: Int, forms: Int) -> Component {
  choice("section {number}", List.filled_by(forms, form => {
    widths = [count * (forms - form), number, 1, 1]
    alternative("form {form}", row(widths.map(width => content("piece", width))))
  }))
}

// The order is done with each section before it starts on the next.
fn check(title: Str, layout: Component, forms: Int) {
  order = List.filled_by(count * (forms - 1), at => "section {at / (forms - 1)}")
  table = make_in_time(title, layout, order)
  if table.ranges[table.ranges.size - 1] != Table(layout, order).range_at(0) {
    panic("{title}: the wrong widths overflow")
  }

  // In these layouts, no two concessions have to be made together.
  if table.ranges.size != order.size + 2 { panic("{title}: the wrong number of ranges") }
  if not table.unused().is_empty() { panic("{title}: something is unused") }
}

fn main() {
  for forms in [2, 3, 4] {
    sections = List.filled_by(count, number => section(number, forms))
    check("a row, {forms} alternatives", row(sections), forms)

    // A stack is the hard case, since nearly the whole order is taken back at each breakpoint.
    check("a stack, {forms} alternatives", stack(sections), forms)
  }

  var deep = stack([])
  for number in 0..count { deep = stack([deep, section(number, 2)]) }
  check("nested stacks, 2 alternatives", deep, 2)
}
