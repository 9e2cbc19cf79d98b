test "a problem's message names the choice at fault" {
  expect "{Problem.no_alternatives("menu")}" == `the choice "menu" has no alternatives`
  expect "{Problem.repeated_alternative("menu")}"
    == `the choice "menu" has two alternatives with one name`
  expect "{Problem.conflicting_choices("menu")}" == `two different choices are named "menu"`
  expect "{Problem.unknown_choice("mneu")}"
    == `the order names "mneu", which isn't a choice in the layout`
  expect "{Problem.miscounted(Miscount { choice: "menu", expected: 1, found: 0 })}"
    == `the order has to name "menu" 1 time, once for each alternative that can be given up, and not 0`
  expect "{Problem.too_wide}" == "a row is wider than 9223372036854775807"
}
