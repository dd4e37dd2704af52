import random
import ./habit { Pattern }
import ./helpers { record }

// A shrew that has made these visits to plant 0, after finding the other two dry.
fn shrew_after(character: Character, visits: Str) -> Shrew {
  var diary = List<Entry>()
  for plant, text in [visits, "0+ 0+ 0- 0-", "0+ 0+ 0- 0-"] {
    diary = record(text).map(visit => Entry { plant, visit, is_test: false }) + diary
  }

  Shrew { character, diary }
}

// How the shrew answers the offer at plant 0, for each of 100 seeds.
fn answers(shrew: Shrew, offer: Offer, days_left: DaysLeft) -> List<Entry> {
  List.filled_by(100, seed => {
    var visitor = copy shrew, rng = random.new(seed)
    visitor.drink(0, offer, days_left, edit rng)
  })
}

// Lets the shrew live for 30 days among plants that never run out of nectar.
fn live_among(character: Character, patterns: [Pattern; 3], seed: Int) -> Shrew {
  var shrew = Shrew(character), rng = random.new(seed)
  for days_left in reverse 1..31 {
    plant = shrew.choose_plant(days_left, edit rng)
    offer = Habit(patterns[plant]).next_offer(shrew.record(plant))
    _ = shrew.drink(plant, offer, days_left, edit rng)
  }

  shrew
}

test "a shrew tries every plant first, and never forgets one for long" {
  character = each(Character.all)
  shrew = live_among(character, [:steady(0), :steady(3), :steady(1)], 1)
  expect shrew.diary[..3].map(entry => entry.plant).sorted() == [0, 1, 2]
  for start in 0..30 - character.absence - 2 {
    expect shrew.diary[start..start + character.absence + 2].any(entry => entry.plant == 0)
  }
}

test "a shrew stays away from a dry plant for four to seven days" {
  shrew = live_among(each(Character.all), [:steady(3), :steady(0), :steady(0)], 1)
  days = List.filled_by(shrew.diary.size, day => day).filter(day => shrew.diary[day].plant == 1)
  expect days.size >= 3
  for at in 1..days.size { expect 4 <= days[at] - days[at - 1] - 1 <= 7 }
}

test "a shrew finds the best plant, and learns that it has to pay there" {
  shrew = live_among(each(Character.all), [:steady(0), :tit_for_tat(3, 0), :steady(0)], each(0..3))
  expect shrew.theory(1).pattern == :tit_for_tat(3, 0)
  expect shrew.record(1).size >= 15
  expect shrew.record(1).count(visit => visit.reply == :pay) >= 10
}

test "a shrew that has never seen a dash punished mostly dashes" {
  entries = answers(shrew_after(:tansy, "3- 3- 3- 3- 3- 3- 3+ 3+"), 3, 10)
  expect entries.all(entry => entry.visit.reply == :dash and not entry.is_test)
}

test "a shrew that's in doubt sometimes tests whether a dash is forgiven" {
  entries = answers(shrew_after(:tansy, "3- 0+ 3+"), 3, 10)
  expect entries.all(entry => entry.is_test == (entry.visit.reply == :dash))
  expect 15 <= entries.count(entry => entry.is_test) <= 45
}

test "a shrew that's sure of its theory doesn't test it" {
  entries = answers(shrew_after(:burr, "3- 0+ 3+ 3- 0- 0+ 3+"), 3, 10)
  expect entries.all(entry => entry.visit.reply == :pay and not entry.is_test)
}

test "the offer at hand counts toward the reply" {
  shrew = shrew_after(:burr, "3-")
  expect answers(shrew, 3, 10).all(entry => entry.is_test == (entry.visit.reply == :pay))
  expect answers(shrew, 0, 10).all(entry => entry.is_test == (entry.visit.reply == :dash))
}

test "nobody pays on the last day" {
  entries = answers(shrew_after(each(Character.all), "3- 0+ 3+"), 3, 1)
  expect entries.all(entry => entry.visit.reply == :dash)
}

test "a shrew's scheme takes all that its theory lets it get away with" {
  expect shrew_after(:tansy, "2- 2-").scheme(0, 4) == record("2- 2- 2- 2-")
  expect shrew_after(:tansy, "3- 0+ 3-").scheme(0, 4) == record("0+ 3+ 3+ 3+")
  expect shrew_after(:tansy, "3- 3+ 3- 3- 0+ 3+").scheme(0, 4) == record("3- 3+ 3- 3+")
}

test "a shrew sometimes pays at its very first meeting" {
  entries = answers(Shrew(each(Character.all)), 3, 20)
  expect 25 <= entries.count(entry => entry.visit.reply == :pay) <= 90
}

// A planner for the shrew's present theories, with each plant as the given shrew's visits left it.
fn planner_for(theorist: Shrew, visitor: Shrew) -> Planner {
  beliefs = List.filled_by(3, plant => {
    habit = theorist.theory(plant)
    Belief { state: habit.state_after(visitor.record(plant)), habit }
  })

  Planner(beliefs, theorist.character.cost)
}

test "whatever it's offered, a shrew follows its best plan unless it's exploring or testing" (
  character: Character,
  offers: [Offer; 20],
  seed: u8,
) {
  var shrew = Shrew(character), rng = random.new(seed), last_seen = [-99; 3]
  for day, offer in offers {
    before = copy shrew
    horizon = min(character.foresight, 20 - day)
    plant = shrew.choose_plant(20 - day, edit rng)
    if last_seen.any(seen => day - seen > character.absence) {
      expect day - last_seen[plant] > character.absence
    } else {
      var setting_out = planner_for(before, before)
      expect setting_out.best_plants(horizon).has(plant)
    }

    entry = shrew.drink(plant, offer, 20 - day, edit rng)
    var on_the_rim = planner_for(shrew, before)
    expect (entry.visit.reply == on_the_rim.best_reply(plant, horizon)) == not entry.is_test
    last_seen[plant] = day
  }
}

test "every shrew sometimes dashes to test a plant's patience" {
  entries = answers(shrew_after(each(Character.all), "3- 0+ 3+"), 3, 10)
  expect entries.any(entry => entry.is_test and entry.visit.reply == :dash)
  expect entries.count(entry => entry.is_test) < 50
}
