import ./tests/numbered { page }

test "choices are numbered in reading order, and copies share a number" {
  (_, choices) = page()
  expect choices.keys() == ["nav", "link", "banner"]
  expect ordinary_picks(choices, 0) == [0, 0, 0]
  expect ordinary_picks(choices, 2) == [0, 1, 1]
}

test "picks that the order never leads to can be read" {
  (layout, choices) = page()
  var shown = Map<Text, Text>()
  add_alternatives(layout, choices, [1, 0, 0], edit shown)
  expect shown.into_list() == [("nav", "hidden"), ("link", "long"), ("banner", "long")]
}
