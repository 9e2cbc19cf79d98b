// Makes the tables of layouts that are far larger than a real page, and checks their thresholds.

import breakpoints { Component, Table, alternative, choice, content, row, stack }

const count = 3_000

fn button(number: Int) -> Component {
  choice("button {number}", [
    alternative("label", content("label {number}", 100)),
    alternative("icon", content("icon {number}", 40)),
  ])
}

// Each layout is a row of all the buttons, however it's nested, so each icon saves 60.
fn check(title: Str, layout: Component) {
  start = Clock.monotonic()
  table = Table(layout, List.filled_by(count, number => "button {number}"))
  built = Clock.monotonic()
  if table.ranges.size != count + 2 { panic("{title}: {table.ranges.size} ranges") }
  for icons in 0..=count {
    if table.ranges[icons].min_width != 100 * count - 60 * icons { panic("{title}: range {icons}") }
  }

  middle = 70 * count
  icons = table.alternatives_at(middle).count((_, shown) => shown == "icon")
  if icons != count / 2 { panic("{title}: {icons} icons") }
  if table.responsible_at(middle).size != count { panic("{title}: the wrong content is named") }
  if not table.unused().is_empty() { panic("{title}: something is unused") }
  Console.print("{title}: built in {built - start}, read in {Clock.monotonic() - built}")
}

fn main() {
  check("flat", row(List.filled_by(count, number => button(number))))

  var deep = button(0)
  for number in 1..count { deep = stack([row([deep, button(number)])]) }
  check("deep", deep)
}
