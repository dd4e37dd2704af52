import ./habit { candidates }
import ./plant { NotEnoughNectar }

// Plays a whole season. The player's offers are cut down to what it has.
fn play(seed: u64, strategy: fn(Season, Trip) -> Offer) -> Season {
  var season = Season(seed)
  while not season.is_last_day() {
    for trip in season.dawn() {
      offer = if trip.plant == player {
        min(strategy(season, trip), season.plants[player].largest_offer())
      } else {
        season.neighbor_offer(trip)
      }

      _ = season.serve(trip, offer)
    }
  }

  season
}

fn play_as(seed: u64, pattern: Pattern) -> Season {
  play(seed, (season, trip) => Habit(pattern).next_offer(season.shrews[trip.shrew].record(player)))
}

test "every shrew makes one visit a day" {
  season = play_as(1, :tit_for_tat(2, 0))
  expect season.day == 20
  expect season.shrews.all(shrew => shrew.diary.size == 20)
}

test "a seed repeats its season, and another seed doesn't" {
  expect play_as(1, :patient(3, 1)).shrews == play_as(1, :patient(3, 1)).shrews
  expect play_as(1, :patient(3, 1)).shrews != play_as(2, :patient(3, 1)).shrews
}

test "shrews at one pitcher on one day share its nectar" {
  var season = Season(1)
  _ = season.dawn()
  _ = season.serve(Trip { shrew: 0, plant: player }, 3)
  expect season.serve(Trip { shrew: 1, plant: player }, 3) fails NotEnoughNectar {}
  expect season.shrews[1].diary.is_empty()
  expect season.serve(Trip { shrew: 1, plant: player }, 2).visit.offer == 2
}

test "a neighbor that runs low gives what's left" {
  var season = Season { ..Season(1), neighbor_habits: [Habit(:steady(3)), Habit(:steady(3))] }
  _ = season.dawn()
  offers = List.filled_by(3, shrew => {
    trip = Trip { shrew, plant: 1 }
    season.serve(trip, season.neighbor_offer(trip)).visit.offer
  })

  expect offers == [3, 2, 0]
}

// The game would be dull if doing nothing, or doing the same for everyone, were the way to win.
test "rewarding payment grows a plant more than hoarding, lavishing or holding grudges" {
  other: Pattern = each(:steady(0), :steady(3), :grudging(3, 0))
  var lead = 0
  for seed in 0..6 {
    lead += play_as(u64(seed), :tit_for_tat(3, 1)).plants[player].growth()
    lead -= play_as(u64(seed), other).plants[player].growth()
  }

  expect lead > 0
}

test "a neighbor punishes only the shrew that cheated it" {
  var season = Season { ..Season(1), neighbor_habits: [Habit(:steady(1)), Habit(:grudging(2, 0))] }
  for _ in 0..19 {
    for trip in season.dawn() { _ = season.serve(Trip { ..trip, plant: player }, 0) }
  }

  _ = season.dawn()

  // Nobody pays on the last day.
  expect season.serve(Trip { shrew: 0, plant: 2 }, 2).visit.reply == :dash
  expect season.neighbor_offer(Trip { shrew: 0, plant: 2 }) == 0
  expect season.neighbor_offer(Trip { shrew: 1, plant: 2 }) == 2
  expect season.neighbor_offer(Trip { shrew: 0, plant: 1 }) == 1
}

test "one neighbor is shrewd and the other flawed, and either may be which" {
  var shrewd_plants = Set<Int>()
  for seed in 0..50 {
    season = Season(u64(seed))
    shrewd = if shrewd_patterns.has(season.neighbor_habit(1).pattern) { 1 } else { 2 }
    expect shrewd_patterns.has(season.neighbor_habit(shrewd).pattern)
    expect flawed_patterns.has(season.neighbor_habit(3 - shrewd).pattern)
    shrewd_plants.add(shrewd)
  }

  expect shrewd_plants.size == 2
}

// Players replay a season by its number. The spec doesn't fix the shrews' own numbers, so this only
// records what they lead to today, and fails when a change of them alters the seasons.
test "numbered seasons grow each plant as much as they used to" {
  var totals = [0; 3]
  for seed in 0..40 {
    season = play_as(u64(seed), candidates[seed * 2 + 10].pattern)
    for id, plant in season.plants { totals[id] += plant.growth() }
  }

  expect totals == [4186, 5125, 5089]
}
