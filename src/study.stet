// What the player sees in a shrew's mind.
import ./habit { Offer }
import ./narration { drops }
import ./portrait { description, label }
import ./report { comparison }
import ./season { Season, Trip, player }
import ./shrew { Shrew }
import ./theory { mispredictions }

// What the shrew believes now, in the report's words.
pub fn beliefs(shrew: Shrew) -> List<Text> {
  name = shrew.character.title
  record = shrew.record(player)
  neighbors = "    {comparison(shrew)}"
  if record.is_empty() { return ["    {name} has no theory of you yet.", neighbors] }

  adopted = shrew.theory(player)
  nickname = label(adopted.pattern).upper_ascii()
  [
    "    {name} thinks you are {nickname}, and expects {drops(adopted.next_offer(record))}.",
    "      Theory     {description(adopted.pattern)} ({mispredictions(adopted, record)} wrong)",
    neighbors,
  ]
}

// What the visitor would make of each offer that the player can afford.
pub fn plans(season: Season, trip: Trip) -> List<Text> {
  rows =
    List.filled_by(season.plants[player].largest_offer() + 1, offer => row(season, trip, offer))
  ["      Offer  Plan  New theory"] + rows
}

fn row(season: Season, trip: Trip, offer: Offer) -> Text {
  visitor = season.shrews[trip.shrew]
  intent = season.intent(trip, offer)

  // A stranger plans by a theory too, but it has no Theory line for "the same" to point to.
  is_same = not visitor.record(player).is_empty() and intent.theory == visitor.theory(player)
  words: Text = if is_same { "the same" } else { description(intent.theory.pattern) }
  "      {offer}      {intent.reply.name.pad_end(6)}{words}"
}
