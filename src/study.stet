// The lines of a study: what a shrew believes, and what the visitor would make of each offer.
import ./habit { Offer, offer_after }
import ./portrait { description, label }
import ./season { Season, Trip, player }
import ./shrew { Shrew }
import ./theory { mispredictions, wrong_offers }
import ./wording { drops, neighbors_line }

// What the shrew believes now, in the report's words.
pub fn beliefs(shrew: Shrew) -> List<Text> {
  spec title = shrew.character.title
  spec visits = shrew.record(player)
  spec best = shrew.theory(player)
  spec words = label(best.pattern).upper_ascii()
  claim if visits.is_empty() {
    result == ["    {title} has no theory of you yet.", "      {neighbors_line(shrew)}"]
  } else {
    result == [
      "    {title} thinks you are {words}, and expects {drops(offer_after(best, visits))}.",
      "      Theory     {description(best.pattern)} ({wrong_offers(best, visits)} wrong)",
      "      {neighbors_line(shrew)}",
    ]
  }

  name = shrew.character.title
  record = shrew.record(player)
  neighbors = "      {neighbors_line(shrew)}"
  if record.is_empty() { return ["    {name} has no theory of you yet.", neighbors] }

  adopted = shrew.theory(player)
  nickname = label(adopted.pattern).upper_ascii()
  [
    "    {name} thinks you are {nickname}, and expects {drops(adopted.next_offer(record))}.",
    "      Theory     {description(adopted.pattern)} ({mispredictions(adopted, record)} wrong)",
    neighbors,
  ]
}

// What the visitor would make of each offer that the player can afford.
pub fn plans(season: Season, trip: Trip) -> List<Text> {
  claim result.size == 1 + min(season.plants[player].nectar, 3) + 1
  claim every offer in 0..result.size - 1 { result[1 + offer] == row(season, trip, offer) }

  rows =
    List.filled_by(season.plants[player].largest_offer() + 1, offer => row(season, trip, offer))
  ["      Offer  Plan  New theory"] + rows
}

fn row(season: Season, trip: Trip, offer: Offer) -> Text {
  spec shrew = season.shrews[trip.shrew]
  spec intended = season.intent(trip, offer)
  spec start = "      {offer}      {if intended.reply == :pay { "pay   " } else { "dash  " }}"
  claim if shrew.record(player).is_empty() or intended.theory != shrew.theory(player) {
    result == "{start}{description(intended.theory.pattern)}"
  } else {
    result == "{start}the same"
  }

  visitor = season.shrews[trip.shrew]
  intent = season.intent(trip, offer)

  // A stranger plans by a theory too, but it has no Theory line for "the same" to point to.
  is_same = not visitor.record(player).is_empty() and intent.theory == visitor.theory(player)
  words: Text = if is_same { "the same" } else { description(intent.theory.pattern) }
  "      {offer}      {if intent.reply == :pay { "pay   " } else { "dash  " }}{words}"
}
