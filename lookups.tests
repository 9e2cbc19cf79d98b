import ./tests/numbered { page, page_order }

test "picks that the order never leads to can be read" {
  (layout, _) = page()
  plan = Plan.new(layout, page_order)
  own = Sparing.new(layout, page_order, plan)
  picks: Picks = [1, 0, 0]
  var shown = Map<Text, Text>()
  selection = Selection.spared(own, picks)
  selection.add_alternatives(plan, edit shown)
  expect shown.into_list() == [("nav", "hidden"), ("link", "long"), ("banner", "long")]

  found = selection.responsible(plan, proof_only(layout), proof_only(page_order))
  expect found.map(cause => cause.name) == ["logo", "long link", "long banner"]
}
