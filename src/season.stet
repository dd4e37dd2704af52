// One season on the ridge: three plants, four shrews, and a visit by each shrew on each day.
import random { Rng }
import ./habit { Habit, Offer, Pattern, offer_after }
import ./plant { Plant, season_days }
import ./shrew {
  Character, DaysLeft, Entry, Intent, PlantId, Shrew, is_as_intended, is_right_plant,
  is_right_reply, nobody_pays_on_the_last_day, plant_count,
}

pub const player: PlantId = 0
pub const neighbors: [PlantId; 2] = [1, 2]

pub const shrew_count = 4
pub type ShrewId = Int where 0 <= it < shrew_count

// One neighbor is a shrewd trader, so that there's a race. The other has a flaw for shrews to find.
const shrewd_patterns: List<Pattern> = [
  :tit_for_tat(2, 0),
  :tit_for_tat(3, 0),
  :tit_for_tat(3, 1),
  :judging(3, 2, 0),
]

const flawed_patterns: List<Pattern> = [
  :steady(1),
  :wary(2, 0),
  :sulky(2, 0),
  :patient(2, 0),
  :slow_to_forgive(3, 0),
  :two_strikes(3, 1),
  :ladder(2, 1, 0),
]

pub data Trip { shrew: ShrewId, plant: PlantId }

spec fn drunk_at(diary: [Entry], plant: PlantId) -> Int {
  diary.sum(entry => if entry.plant == plant { entry.visit.offer } else { 0 })
}

spec fn paid_at(diary: [Entry], plant: PlantId) -> Int {
  diary.count(entry => entry.plant == plant and entry.visit.reply == :pay)
}

// `day` is 0 until the first dawn.
pub type Season {
  pub readonly day: Size = 0,
  pub readonly plants: [Plant; plant_count],
  pub readonly shrews: [Shrew; shrew_count],
  neighbor_habits: List<Habit>,
  rng: Rng,
}
  claim @day <= season_days and @neighbor_habits.size == plant_count - 1
  // A shrew's name says where to find it.
  claim every id in 0..shrew_count { Int(@shrews[id].character) == id }
  // Each plant has brewed once for each day, no more and no less.
  claim every plant in @plants { plant.days == @day }
  // Each shrew has made one visit on each earlier day, and at most one today.
  claim every shrew in @shrews { @day - 1 <= shrew.diary.size <= @day }
  // The shrews drank just what each plant poured, and it has just the droppings that they paid.
  claim every plant in 0..plant_count {
    @plants[plant].poured == @shrews.sum(shrew => drunk_at(shrew.diary, plant))
      and @plants[plant].droppings == @shrews.sum(shrew => paid_at(shrew.diary, plant))
  }

// Growth as the shrews' diaries would have it: 6 mm for each dropping that they paid, and 1 mm for
// each of the 5 drops a day that they didn't drink and that isn't in the pitcher.
pub proof fn growth_is_earned(season: Season, plant: PlantId) {
  claim season.plants[plant].growth()
    == 6 * season.shrews.sum(shrew => paid_at(shrew.diary, plant))
      + 5 * season.day
      - season.shrews.sum(shrew => drunk_at(shrew.diary, plant))
      - season.plants[plant].nectar
}

pub fn Season.new(seed: u64) -> Season {
  claim result.day == 0
  claim every shrew in result.shrews { shrew.diary.is_empty() }

  var rng = random.new(seed)
  var patterns = rng.sample(shrewd_patterns, 1) + rng.sample(flawed_patterns, 1)
  rng.shuffle(edit patterns)
  Season {
    plants: [Plant(); plant_count],
    shrews: [Shrew(:pip), Shrew(:tansy), Shrew(:burr), Shrew(:moss)],
    neighbor_habits: patterns.map(pattern => Habit(pattern)),
    rng,
  }
}

pub fn Season.is_last_day(self) -> Bool { @day == season_days }

pub spec fn has_visited_today(season: Season, shrew: ShrewId) -> Bool {
  season.shrews[shrew].diary.size == season.day
}

pub spec fn is_day_done(season: Season) -> Bool {
  every shrew in 0..shrew_count { has_visited_today(season, shrew) }
}

// Starts the next day, and returns its trips in the order that they happen.
pub fn Season.dawn(edit self) -> List<Trip> {
  require not @is_last_day()
  proved require is_day_done(self)
  claim every shrew in 0..shrew_count { result.count(trip => trip.shrew == shrew) == 1 }
  claim every trip in result {
    is_right_plant(@shrews[trip.shrew], season_days - @day + 1, trip.plant)
  }

  claim @day == old @day + 1
  claim @neighbor_habits == old @neighbor_habits
  claim @shrews == old @shrews  // Shrews learn nothing overnight.

  // Each plant brews 5 drops. It keeps what fits in its 9, and grows by the rest.
  claim every id in 0..plant_count {
    @plants[id].nectar == min(old @plants[id].nectar + 5, 9)
      and @plants[id].growth()
        == (old @plants[id]).growth() + max(old @plants[id].nectar + 5 - 9, 0)
  }

  @day += 1
  for edit plant in @plants { plant.brew() }

  days_left = @days_left()
  var trips = List<Trip>()
  for id, shrew in @shrews {
    trips.push(Trip { shrew: id, plant: shrew.choose_plant(days_left, edit @rng) })
  }

  @rng.shuffle(edit trips)
  trips
}

pub fn Season.neighbor_habit(self, plant: PlantId) -> Habit {
  require plant != player

  @neighbor_habits[plant - 1]
}

// A neighbor follows its habit with each shrew separately, as far as its nectar goes.
pub fn Season.neighbor_offer(self, trip: Trip) -> Offer {
  require trip.plant != player
  claim result <= @plants[trip.plant].nectar
  claim result == min(
    offer_after(@neighbor_habit(trip.plant), @shrews[trip.shrew].record(trip.plant)),
    @plants[trip.plant].nectar,
  )

  wanted = @neighbor_habit(trip.plant).next_offer(@shrews[trip.shrew].record(trip.plant))
  min(wanted, @plants[trip.plant].largest_offer())
}

// What the visitor would make of this offer, if it were served now.
pub fn Season.intent(self, trip: Trip, offer: Offer) -> Intent {
  @shrews[trip.shrew].intent(trip.plant, offer, @days_left())
}

pub fn Season.serve(edit self, trip: Trip, offer: Offer) -> Entry {
  proved require not has_visited_today(self, trip.shrew)

  // An offer is refused just if the plant can't afford it, and then nothing happens.
  claim fails == (offer > old @plants[trip.plant].nectar)
  claim if fails { identical(self, old self) }

  // The visitor remembers the visit as it happened, and no other shrew hears of it.
  claim if succeeds {
    result.plant == trip.plant
      and result.visit.offer == offer
      and @shrews[trip.shrew].diary == old @shrews[trip.shrew].diary + [result]
  }

  claim every other in 0..shrew_count {
    if other != trip.shrew { @shrews[other] == old @shrews[other] }
  }

  claim if succeeds {
    is_right_reply(old @shrews[trip.shrew], season_days - @day + 1, result)
  }

  // It does what a study would have shown for this offer.
  claim if succeeds {
    is_as_intended((old self).intent(trip, offer), @shrews[trip.shrew], result)
  }

  claim @shrews[trip.shrew].character == old @shrews[trip.shrew].character

  // It costs the host just its offer, and grows it just by a dropping. Nothing else moves.
  claim if succeeds {
    @plants[trip.plant].nectar == old @plants[trip.plant].nectar - offer
      and @plants[trip.plant].growth()
        == (old @plants[trip.plant]).growth() + if result.visit.reply == :pay { 6 } else { 0 }
  }

  claim every other in 0..plant_count {
    if other != trip.plant { @plants[other] == old @plants[other] }
  }

  claim @day == old @day and @neighbor_habits == old @neighbor_habits

  // The heights are final from day 20's dawn, so leaving on that day can't change the verdict.
  claim if @day == 20 {
    every id in 0..plant_count { @plants[id].growth() == (old @plants[id]).growth() }
  }

  days_left = @days_left()
  @plants[trip.plant].pour(offer)
  entry = @shrews[trip.shrew].drink(trip.plant, offer, days_left, edit @rng)
  proof if days_left == 1 { nobody_pays_on_the_last_day(old @shrews[trip.shrew], entry) }
  if entry.visit.reply == :pay { @plants[trip.plant].catch_dropping() }
  entry
}

fn Season.days_left(self) -> DaysLeft { season_days - @day + 1 }
