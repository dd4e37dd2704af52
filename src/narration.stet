// What the player is told during the season.
import ./habit { Offer, Visit, max_offer }
import ./plant { Plant, capacity, drops_per_day, mm_per_dropping, season_days }
import ./season { Season, player }
import ./shrew { Character, Entry, PlantId, Shrew, plant_count }
import ./wording { drops, name_column, plant_name, shorthand }

pub const lonely_day = "  Nobody comes to your pitcher today."
pub const cannot_afford = "    You don't have that much nectar."
pub const not_understood = "    Type a number from 0 to {max_offer}, or help, or quit."

data Manner { sketch: Str, paying: Str, dashing: Str }

table manner(character: Character) -> Manner {
  :pip   => Manner { sketch: "young and hasty", paying: "squats", dashing: "bolts" }
  :tansy => Manner { sketch: "a born schemer", paying: "deigns to sit", dashing: "slinks off" }
  :burr  => Manner { sketch: "terrified of eagles", paying: "dares to sit", dashing: "flees" }
  :moss  => Manner { sketch: "old and trusting", paying: "settles down", dashing: "ambles off" }
}

pub fn opening(seed: u64) -> Text {
  """
    NECTAR FOR DROPPINGS (season {seed})

    You are a pitcher plant on a ridge too cold for insects. Four tree shrews live
    here. They want your nectar, you need their droppings, and they take notes.

    {rules()}
    """
}

pub fn rules() -> Text {
  """
    - Outgrow your neighbors, {plant_name(1)} and {plant_name(2)}, in {season_days} days.
    - Offer each visitor 0 to {max_offer} drops. It drinks, and then pays or dashes off.
    - A dropping grows you {mm_per_dropping} mm. But eagles hunt here, so a shrew hates to sit, and
      pays when it thinks that this will get it more nectar later.
    - You brew {drops_per_day} drops a day and hold {capacity}. Each drop that won't fit grows you 1 mm.
    - Shrews don't gossip. Each knows only how you have treated it.
    - In a record, 2+ means that it drank 2 and paid, and 2- that it dashed.
    - Type study to read a visitor's mind, or study NAME. You get one shrew a day.
    - Type notes to see every visit so far, shrew by shrew.
    - Type theories to see what the shrews that you have studied think of you.
    - Type help to see this again, or quit to end the season early.
    """
}

pub fn morning(season: Season) -> Text {
  growths = season.plants.map(plant => plant.growth())
  standings = List.filled_by(growths.size, id => "{plant_name(id)} {growths[id]} mm").join(", ")
  "Day {season.day} of {season_days}. {standings}."
}

pub fn elsewhere(shrew: Shrew, entry: Entry) -> Text {
  reply = match entry.visit.reply {
    :pay => "pays"
    :dash => "dashes"
  }

  "  {shrew.character.title} gets {drops(entry.visit.offer)} from {plant_name(entry.plant)}, and {reply}."
}

// Every visit so far, in a line for each shrew at each plant.
pub fn notes(season: Season) -> List<Text> {
  season.shrews.flat_map(shrew => List.filled_by(plant_count, plant => record_line(shrew, plant)))
}

fn record_line(shrew: Shrew, plant: PlantId) -> Text {
  name = if plant == player { shrew.character.title } else { "" }
  record = shrew.record(plant)
  visits = if record.is_empty() { "none" } else { shorthand(record) }
  "    {name_column(name)}{name_column(plant_name(plant))}{visits}"
}

pub fn arrival(shrew: Shrew) -> Text {
  record = shrew.record(player)
  name = shrew.character.title
  if record.is_empty() {
    return "* {name}, {manner(shrew.character).sketch}, finds your pitcher."
  }

  "* {name} is back. Record: {shorthand(record)}"
}

pub fn prompt(plant: Plant) -> Text {
  choices = if plant.nectar == 0 { "only 0" } else { "0-{plant.largest_offer()}" }
  "    You have {drops(plant.nectar)}. Your offer? ({choices})"
}

pub fn already_studied(character: Character) -> Text {
  "    You have already studied {character.title} today."
}

// `shrew` is the visitor before it saw the offer.
pub fn departure(shrew: Shrew, visit: Visit) -> Text {
  drink = if visit.offer == 0 { "licks a dry lid" } else { "laps up {drops(visit.offer)}" }
  exit = match visit.reply {
    :pay => "{manner(shrew.character).paying}. A dropping! +{mm_per_dropping} mm"
    :dash => "{manner(shrew.character).dashing}. No dropping."
  }

  "    {shrew.character.title} {drink}{surprise(shrew, visit.offer)} and {exit}"
}

pub fn was_testing(shrew: Shrew) -> Text { "    {shrew.character.title} was testing you." }

// A shrew can't hide it when its theory is wrong, so the player gets this clue without a study.
fn surprise(shrew: Shrew, offer: Offer) -> Str {
  record = shrew.record(player)
  expected = shrew.theory(player).next_offer(record)
  if record.is_empty() or offer == expected { return "" }

  if offer > expected { ", looks delighted," } else { ", looks put out," }
}
