import ./tests/numbered { page }

test "routes lead to each copy of a choice, and nowhere else" {
  (layout, _) = page()
  in_nav = Route { at: 1, onward: [Route { at: 0, onward: [] }] }
  expect routes_to(layout, "link")
    == [Route { at: 0, onward: [in_nav, Route { at: 2, onward: [] }] }]
  expect routes_to(layout, "banner") == [Route { at: 1, onward: [] }]
}
