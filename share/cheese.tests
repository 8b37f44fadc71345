test "a sale loses a point for each step that it's early or late" {
  expect points(7, 7) == 10
  expect points(4, 7) == 7
  expect points(9, 7) == 8
}

test "a sale never earns less than nothing" {
  expect points(3, 12) == 1
  expect points(each(0, 1, 2), 12) == 0
  expect points(each(13, 14, 500), 3) == 0
}

test "a cheese that's far past its best earns nothing" {
  brie = Cheese { seat: 0, variety: :brie }
  expect Sale { cheese: brie, age: 21, best_age: 12 }.points() == 1
  expect Sale { cheese: brie, age: each(22, 23, 141), best_age: 12 }.points() == 0
}
