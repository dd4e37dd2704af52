// How a shrew chooses a model of a plant from the visits that it has recorded there.
import ./habit { Habit, Visit, candidates, state_reached }

// How many of the recorded offers aren't what the habit gives after the visits before them.
pub spec fn wrong_offers(habit: Habit, visits: [Visit]) -> Int {
  claim 0 <= result <= visits.size

  last = visits.last() else return 0
  earlier = visits[..visits.size - 1]
  predicted = habit.states[state_reached(habit, earlier)].offer
  wrong_offers(habit, earlier) + if predicted == last.offer { 0 } else { 1 }
}

pub fn mispredictions(habit: Habit, visits: [Visit]) -> Size {
  claim result == wrong_offers(habit, visits)

  var current: Size = 0, misses: Size = 0
  for at, visit in visits {
    invariant current == state_reached(habit, visits[..at])

    state = habit.states[current]
    if state.offer != visit.offer { misses += 1 }
    current = state.next(visit.reply)
  }

  misses
}

// It's a candidate, no other mispredicts fewer offers, and none that ties with it is simpler.
pub spec fn is_best_fit(adopted: Habit, visits: [Visit]) -> Bool {
  misses = wrong_offers(adopted, visits)
  candidates.has(adopted) and every other in candidates {
    misses < wrong_offers(other, visits)
      or (misses == wrong_offers(other, visits) and adopted.states.size <= other.states.size)
  }
}

spec fn fits_better(one: Habit, other: Habit, visits: [Visit]) -> Bool {
  if wrong_offers(one, visits) == wrong_offers(other, visits) {
    one.states.size < other.states.size
  } else {
    wrong_offers(one, visits) < wrong_offers(other, visits)
  }
}

// The position of the best of the candidates up to `last`. Where both counts tie, it's the earlier.
spec fn best_up_to(visits: [Visit], last: Int) -> Int {
  claim 0 <= result < candidates.size
  claim if 0 <= last < candidates.size {
    result <= last
      and every at in 0..result { fits_better(candidates[result], candidates[at], visits) }
      and every at in 0..=last { not fits_better(candidates[at], candidates[result], visits) }
  }

  if last <= 0 or last >= candidates.size { return 0 }
  best = best_up_to(visits, last - 1)
  if fits_better(candidates[last], candidates[best], visits) { last } else { best }
}

// The one theory that a record leads to.
pub spec fn theory_of(visits: [Visit]) -> Habit {
  candidates[best_up_to(visits, candidates.size - 1)]
}

pub fn best_fit(visits: [Visit]) -> Habit {
  claim is_best_fit(result, visits)
  claim result == theory_of(visits)

  candidates.min_by(habit => (mispredictions(habit, visits), habit.states.size)) else never
}

// A shrew has to form its theory before it replies, so the last reply mustn't matter to it.
pub proof fn last_reply_is_ignored(earlier: [Visit], one: Visit, other: Visit) {
  require one.offer == other.offer
  claim every habit in candidates {
    wrong_offers(habit, earlier + [one]) == wrong_offers(habit, earlier + [other])
  }

  claim theory_of(earlier + [one]) == theory_of(earlier + [other])
}

pub spec fn is_plausible(habit: Habit, visits: [Visit], margin: Int) -> Bool {
  wrong_offers(habit, visits) <= wrong_offers(theory_of(visits), visits) + margin
}

// The candidates that mispredict at most `margin` more offers than the best one, which is included.
pub fn plausible(visits: [Visit], margin: Size) -> List<Habit> {
  claim result == candidates.filter(habit => is_plausible(habit, visits, margin))

  fewest = mispredictions(best_fit(visits), visits)
  candidates.filter(habit => mispredictions(habit, visits) - fewest <= margin)
}
