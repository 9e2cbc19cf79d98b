test "a step stays in force until the next one" {
  var stairs = Staircase.new(300)
  stairs.descend(Step { stage: 2, width: 200, pick: 1 })
  stairs.descend(Step { stage: 5, width: 40, pick: 2 })
  expect [0, 1, 2, 4, 5, 99].map(stage => stairs.at(stage).width) == [300, 300, 200, 200, 40, 40]
  expect stairs.last().pick == 2
}

test "a step that saves no width is left out" {
  var stairs = Staircase.new(300)
  stairs.descend(Step { stage: 1, width: each(300, 301), pick: 1 })
  expect stairs.steps == [Step { stage: 0, width: 300 }]
}
