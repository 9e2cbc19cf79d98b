import ./breakpoints { alternative, choice, content, row, stack }
import ./choices { add_alternatives, choices_of, ordinary_picks }
import ./plan { Plan }
import ./routes { routes_to }
import ./tests/parts { forms, label }

fn numbered(layout: Component, order: List<Text>) -> Choices {
  choices_of(Plan.new(layout, order), layout, proof_only(order))
}

// It has a choice inside another, a copy of that one, and a child with no width.
fn page() -> (Component, Choices) {
  link = label("link", 100, 40)
  nav = choice("nav", [alternative("bar", link), alternative("hidden", row([]))])
  layout = stack([row([content("logo", 50), nav, link], gap: 10), label("banner", 160, 90)])
  (layout, numbered(layout, ["banner", "link", "nav"]))
}

test "choices are numbered in reading order, and copies share a number" {
  (_, choices) = page()
  expect choices.keys() == ["nav", "link", "banner"]
  expect ordinary_picks(choices, 0) == [0, 0, 0]
  expect ordinary_picks(choices, 2) == [0, 1, 1]
}

test "routes lead to each copy of a choice, and nowhere else" {
  (layout, _) = page()
  in_nav = Route { at: 1, onward: [Route { at: 0, onward: [] }] }
  expect routes_to(layout, "link")
    == [Route { at: 0, onward: [in_nav, Route { at: 2, onward: [] }] }]
  expect routes_to(layout, "banner") == [Route { at: 1, onward: [] }]
}

test "picks that the order never leads to can be measured and read" {
  (layout, choices) = page()
  gauge = Gauge.new(layout, choices, [1, 0, 0])
  expect gauge.width == 160

  var found = List<Content>(), shown = Map<Text, Text>()
  gauge.add_responsible(layout, edit found)
  expect found.map(cause => cause.name) == ["logo", "long link", "long banner"]
  add_alternatives(layout, choices, [1, 0, 0], edit shown)
  expect shown.into_list() == [("nav", "hidden"), ("link", "long"), ("banner", "long")]
}

test "changing a pick gives what measuring afresh does" {
  (layout, choices) = page()
  var picks: Picks = [each(0, 1), each(0, 1), each(0, 1)]
  var gauge = Gauge.new(layout, choices, picks)
  changed = each(0..3)
  pick = 1 - picks[changed]
  routes = routes_to(layout, choices.key_at(changed))
  gauge.set_pick(layout, routes, changed, pick, proof_only(choices), proof_only(picks))
  picks[changed] = pick
  expect gauge == Gauge.new(layout, choices, picks)
}

test "so does changing one from or to no width, or the largest" {
  part = forms("part", [0, 5, Int.max_value()])
  parts = List.filled(each(1, 2), part) + [content("other", each(0, 3, 9))]
  layout = each(row(parts), row(parts, gap: 2), stack(parts))
  choices = numbered(layout, ["part", "part"])
  (before, after) = (each(0..3), each(0..3))
  picks: Picks = [before]
  var gauge = Gauge.new(layout, choices, picks)
  routes = routes_to(layout, "part")
  gauge.set_pick(layout, routes, 0, after, proof_only(choices), proof_only(picks))
  expect gauge == Gauge.new(layout, choices, [after])
}

test "a row that's too wide for an Int counts as the largest Int" {
  layout = row([label("a", 1, Int.max_value()), label("b", 1, Int.max_value())], gap: 1)
  choices = numbered(layout, ["a", "b"])
  expect Gauge.new(layout, choices, each([0, 1], [1, 1])).width == Int.max_value()
}
