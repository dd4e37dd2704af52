// A plant's nectar and growth. The player and the neighbors all live by these rules.
import ./habit { Offer, max_offer }

pub const season_days = 20
pub const drops_per_day = 5
pub const capacity = 9
pub const mm_per_dropping = 6

pub type NotEnoughNectar {}

// `spare` counts the drops that didn't fit in the pitcher, and went to the leaves instead.
pub type Plant {
  pub readonly nectar: Size = 0,
  pub readonly days: Size = 0,
  pub readonly poured: Size = 0,
  pub readonly spare: Size = 0,
  pub readonly droppings: Size = 0,
}
  claim @nectar <= capacity and @days <= season_days
  // Every drop that was brewed is in the pitcher, in a shrew or in the leaves, and no others are.
  claim @nectar + @poured + @spare == drops_per_day * @days

pub fn Plant.new() -> Plant { Plant {} }

pub fn Plant.brew(edit self) {
  require @days < season_days
  claim @nectar == min(old @nectar + drops_per_day, capacity) and @days == old @days + 1
  claim @poured == old @poured and @droppings == old @droppings

  overflow = max(@nectar + drops_per_day - capacity, 0)
  @nectar += drops_per_day - overflow
  @spare += overflow
  @days += 1
}

pub fn Plant.largest_offer(self) -> Offer { min(@nectar, max_offer) }

pub fn Plant.pour(edit self, offer: Offer) {
  claim fails == (offer > old @nectar)
  claim if fails { self == old self }
  claim if succeeds {
    self == Plant { ..old self, nectar: old @nectar - offer, poured: old @poured + offer }
  }

  if offer > @nectar { fail NotEnoughNectar {} }
  @nectar -= offer
  @poured += offer
}

pub fn Plant.catch_dropping(edit self) { @droppings += 1 }

// In millimeters. A spare drop is worth one.
pub fn Plant.growth(self) -> Int {
  claim result == 6 * @droppings + @spare

  @droppings * mm_per_dropping + @spare
}
