import ./habit { Reply }
import ./helpers { record }

test "an offer is judged by the replies before it" {
  tit_for_tat = Habit(:tit_for_tat(3, 0))
  expect mispredictions(tit_for_tat, []) == 0
  expect mispredictions(tit_for_tat, record("3+ 3- 0+ 3-")) == 0
  expect mispredictions(tit_for_tat, record("3- 3+ 3+ 1- 0-")) == 2
}

test "the simpler model wins a tie" {
  expect best_fit([]).pattern == :steady(0)
  expect best_fit(record("2+ 2+ 2+")).pattern == :steady(2)
  expect best_fit(record("2+ 2- 0+")).pattern == :tit_for_tat(2, 0)
}

test "fewer mispredictions beat simplicity" {
  expect best_fit(record("2+ 2- 2+ 2- 2- 0+")).pattern == :patient(2, 0)
  expect best_fit(record("3+ 3- 1+ 1+ 1+")).pattern == :grudging(3, 1)
}

test "one slip doesn't overturn a long record" {
  expect best_fit(record("3- 0+ 3+ 1+ 3- 0+ 3+")).pattern == :tit_for_tat(3, 0)
}

test "a plant that keeps to a candidate habit is never misjudged on its record" (
  index: u8,
  replies: List<Reply>,
) {
  truth = candidates[Int(index) % candidates.size]
  var visits = List<Visit>()
  for reply in replies {
    visits.push(Visit { offer: truth.next_offer(visits), reply })
  }

  adopted = best_fit(visits)
  for at, visit in visits { expect adopted.next_offer(visits[..at]) == visit.offer }
  expect adopted.states.size <= truth.states.size
}

test "a wider margin keeps more models in doubt" {
  visits = record("2- 0+ 2+ 2- 0- 0+ 2+")
  expect plausible(visits, 0).map(habit => habit.pattern) == [Habit(:tit_for_tat(2, 0)).pattern]
  expect plausible(visits, 1).has(Habit(:sulky(2, 0)))
  expect not plausible(visits, 1).has(Habit(:steady(2)))
}
