import ./habit { candidates }

test "no two candidates are described alike" {
  words = candidates.map(habit => "{label(habit.pattern)}: {description(habit.pattern)}")
  expect Set.of(words).size == candidates.size
}

test "a diagram has a line for each state" {
  expect diagram(Habit(:patient(3, 1))) == [
    "[A] offer 3   paid -> A   dashed -> B",
    "[B] offer 3   paid -> A   dashed -> C",
    "[C] offer 1   paid -> A   dashed -> C",
  ]
}
