test "the verdict places the player among the neighbors" {
  expect verdict([9, 8, 8]) == "You grew 9 mm. You are the tallest pitcher on the ridge!"
  expect verdict([9, 9, 8]) == "You grew 9 mm. You tie for tallest on the ridge."
  expect verdict([9, 9, 10]) == "You grew 9 mm. One neighbor has outgrown you."
  expect verdict([9, 10, 10]) == "You grew 9 mm. You are in the shade of both your neighbors."
}
