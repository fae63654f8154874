import ./ford { camp, ford, island, low_stone }

test "a turned map has its own par, and turning it again brings back the ordinary one" {
  ordinary = Puzzle.solve(ford()) else panic("the ford can be crossed")
  turned = ordinary.turned() else panic("the low stone is dry")
  expect ordinary.par() == 6 and turned.best.route == [camp, low_stone, island, low_stone, camp]
  expect turned.turned()?.best.valley == ordinary.best.valley
}

// She only has time to go straight there and back, over the low stone.
test "a map that can't be finished with its gates turned has no turned version" {
  dry = Puzzle.solve(ford(flood_minute: 5).turned()) else panic("the low stone is dry")
  expect dry.par() == 4 and dry.turned() is none
}
