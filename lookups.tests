import ./tests/numbered { page, page_order }

test "picks that the order never leads to can be read" {
  (layout, _) = page()
  plan = Plan.new(layout, page_order)
  own = Sparing.new(layout, page_order, plan)
  picks: Picks = [1, 0, 0]
  var shown = Map<Text, Text>()
  Selection.spared(own, picks).add_alternatives(plan, edit shown)
  expect shown.into_list() == [("nav", "hidden"), ("link", "long"), ("banner", "long")]
}
