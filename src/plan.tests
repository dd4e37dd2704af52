import ./habit { Pattern, Visit }

fn fresh(patterns: [Pattern]) -> List<Belief> {
  patterns.map(pattern => Belief { habit: Habit(pattern), state: 0 })
}

test "a shrew pays only where that buys it more than it costs" {
  var steady = Planner(fresh([:steady(3)]), 1)
  expect steady.best_reply(0, 5) == :dash

  var strict = Planner(fresh([:tit_for_tat(2, 1)]), 1)
  expect strict.best_reply(0, 5) == :pay
  expect strict.best_reply(0, 1) == :dash

  var costly = Planner(fresh([:tit_for_tat(2, 1)]), 3)
  expect costly.best_reply(0, 5) == :dash
}

test "a shrew cheats a patient plant every other time" {
  var planner = Planner(fresh([:patient(3, 0)]), 1)
  expect planner.gain(0, :dash, 6) == 6 * 6 - 2
}

test "a shrew cheats a plant if a neighbor will feed it afterward" {
  var alone = Planner(fresh([:grudging(3, 0)]), 3)
  expect alone.best_reply(0, 4) == :pay

  var spoiled = Planner(fresh([:grudging(3, 0), :steady(2)]), 3)
  expect spoiled.best_reply(0, 4) == :dash
}

test "a shrew goes to the better plant" {
  var planner = Planner(fresh([:steady(1), :tit_for_tat(3, 0), :steady(2)]), 1)
  expect planner.best_plants(4) == [1]
}

// Plays out every sequence of visits that starts with this one, and returns the best total.
fn brute_force(
  habits: [Habit],
  records: [List<Visit>],
  plant: Int,
  reply: Reply,
  visits: Int,
  cost: Int,
) -> Int {
  offer = habits[plant].next_offer(records[plant])
  gain = 2 * offer - if reply == :pay { cost } else { 0 }
  if visits == 1 { return gain }

  var later = copy records, totals = List<Int>()
  later[plant].push(Visit { offer, reply })
  for next in 0..habits.size {
    totals.push(brute_force(habits, later, next, :pay, visits - 1, cost))
    totals.push(brute_force(habits, later, next, :dash, visits - 1, cost))
  }

  gain + (totals.max() else panic("there are plants"))
}

type Few = Int where 1 <= it <= 4

test "the plan is as good as the best of every possible run of visits" (
  plants: [(Pattern, [Reply; 2]); 3],
  visits: Few,
  cost: Few,
) {
  habits = plants.map(plant => Habit(plant.0))
  records = plants.map(plant => plant.1.map(reply => Visit { offer: 0, reply }))
  beliefs = List.filled_by(3, at => Belief {
    habit: habits[at],
    state: habits[at].state_after(records[at]),
  })

  var planner = Planner(beliefs, cost), best = List<Int>()
  for plant in 0..3 {
    paying = brute_force(habits, records, plant, :pay, visits, cost)
    dashing = brute_force(habits, records, plant, :dash, visits, cost)
    expect planner.gain(plant, :pay, visits) == paying
    expect planner.gain(plant, :dash, visits) == dashing
    expect (planner.best_reply(plant, visits) == :pay) == (paying > dashing)
    best.push(max(paying, dashing))
  }

  chosen = planner.best_plants(visits)
  for plant in 0..3 { expect chosen.has(plant) == (best[plant] == best.max()) }
}
