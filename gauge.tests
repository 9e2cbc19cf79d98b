import ./breakpoints { content, row, stack }
import ./routes { routes_to }
import ./tests/numbered { numbered, page }
import ./tests/parts { forms, label }

test "picks that the order never leads to can be measured" {
  (layout, choices) = page()
  expect Gauge.new(layout, choices, [1, 0, 0]).width == 160
}

test "changing a pick gives what measuring afresh does" {
  (layout, choices) = page()
  var picks: Picks = [each(0, 1), each(0, 1), each(0, 1)]
  var gauge = Gauge.new(layout, choices, picks)
  changed = each(0..3)
  pick = 1 - picks[changed]
  routes = routes_to(layout, choices.key_at(changed))
  gauge.set_pick(layout, routes, changed, pick, proof_only(choices), proof_only(picks))
  picks[changed] = pick
  expect gauge == Gauge.new(layout, choices, picks)
}

test "so does changing one from or to no width, or the largest" {
  part = forms("part", [0, 5, Int.max_value()])
  parts = List.filled(each(1, 2), part) + [content("other", each(0, 3, 9))]
  layout = each(row(parts), row(parts, gap: 2), stack(parts))
  choices = numbered(layout, ["part", "part"])
  (before, after) = (each(0..3), each(0..3))
  picks: Picks = [before]
  var gauge = Gauge.new(layout, choices, picks)
  routes = routes_to(layout, "part")
  gauge.set_pick(layout, routes, 0, after, proof_only(choices), proof_only(picks))
  expect gauge == Gauge.new(layout, choices, [after])
}

test "a row that's too wide for an Int counts as the largest Int" {
  layout = row([label("a", 1, Int.max_value()), label("b", 1, Int.max_value())], gap: 1)
  choices = numbered(layout, ["a", "b"])
  expect Gauge.new(layout, choices, each([0, 1], [1, 1])).width == Int.max_value()
}
