test "a plant can pour its last drop, but no more" {
  var plant = Plant()
  plant.brew()
  plant.pour(3)
  expect plant.largest_offer() == 2
  expect plant.pour(3) fails NotEnoughNectar {}
  plant.pour(2)
  expect plant.nectar == 0
  expect plant.pour(1) fails NotEnoughNectar {}
  plant.pour(0)
}

test "a plant grows by its droppings, and by the nectar that its pitcher can't hold" {
  var plant = Plant()
  plant.brew()
  expect plant.growth() == 0
  plant.brew()
  plant.brew()
  expect (plant.nectar, plant.spare, plant.growth()) == (9, 6, 6)
  plant.catch_dropping()
  expect plant.growth() == 12
}
