test "the squares are listed once each, in reading order" {
  all = squares()
  expect all.size == 60
  for at in 1..all.size { expect all[at - 1].comes_before(all[at]) }
}

test "the fence stops a step" {
  corner = Square { column: 0, row: 0 }
  expect corner.toward(:up) is none and corner.toward(:left) is none
  expect corner.steps() == [corner, Square { column: 0, row: 1 }, Square { column: 1, row: 0 }]
  expect Square { column: 9, row: 5 }.steps().size == 3
  expect Square { column: 4, row: 3 }.steps().size == 5
}

test "a grid keeps a value for each square" (changed: Square) {
  var grid = Grid.filled(0)
  grid.at(changed) = 7
  expect squares().filter(square => grid.at(square) == 7) == [changed]
}
