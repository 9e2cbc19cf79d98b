import ./tests/numbered { page }

test "choices are numbered in reading order, and copies share a number" {
  (_, choices) = page()
  expect choices.keys() == ["nav", "link", "banner"]
  expect ordinary_picks(choices, 0) == [0, 0, 0]
  expect ordinary_picks(choices, 2) == [0, 1, 1]
}
