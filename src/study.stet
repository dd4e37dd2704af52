// What the player sees in a shrew's mind.
import ./habit { Offer, Visit, offer_after }
import ./narration { drops }
import ./portrait { description, label }
import ./report { comparison }
import ./season { Season, Trip, player, shrew_count }
import ./shrew { Character, Shrew }
import ./theory { mispredictions, theory_of, wrong_offers }

// Each shrew as it was when the player last saw into its mind, or none if it was never studied.
pub type Glimpses = [Shrew?; shrew_count]

// The later one remembers all the visits to the player that the earlier did, and perhaps more.
pub spec fn is_continued(earlier: Shrew, later: Shrew) -> Bool {
  known = earlier.record(player)
  record = later.record(player)
  known.size <= record.size and record[..known.size] == known
}

// What the shrew believes now, in the report's words.
pub fn beliefs(shrew: Shrew) -> List<Text> {
  spec title = shrew.character.title
  spec visits = shrew.record(player)
  spec best = shrew.theory(player)
  spec words = label(best.pattern).upper_ascii()
  claim if visits.is_empty() {
    result == ["    {title} has no theory of you yet.", "    {comparison(shrew)}"]
  } else {
    result == [
      "    {title} thinks you are {words}, and expects {drops(offer_after(best, visits))}.",
      "      Theory     {description(best.pattern)} ({wrong_offers(best, visits)} wrong)",
      "    {comparison(shrew)}",
    ]
  }

  name = shrew.character.title
  record = shrew.record(player)
  neighbors = "    {comparison(shrew)}"
  if record.is_empty() { return ["    {name} has no theory of you yet.", neighbors] }

  adopted = shrew.theory(player)
  nickname = label(adopted.pattern).upper_ascii()
  [
    "    {name} thinks you are {nickname}, and expects {drops(adopted.next_offer(record))}.",
    "      Theory     {description(adopted.pattern)} ({mispredictions(adopted, record)} wrong)",
    neighbors,
  ]
}

// What the visitor would make of each offer that the player can afford.
pub fn plans(season: Season, trip: Trip) -> List<Text> {
  claim result.size == 1 + min(season.plants[player].nectar, 3) + 1
  claim every offer in 0..result.size - 1 { result[1 + offer] == row(season, trip, offer) }

  rows =
    List.filled_by(season.plants[player].largest_offer() + 1, offer => row(season, trip, offer))
  ["      Offer  Plan  New theory"] + rows
}

fn row(season: Season, trip: Trip, offer: Offer) -> Text {
  spec shrew = season.shrews[trip.shrew]
  spec intended = season.intent(trip, offer)
  spec start = "      {offer}      {if intended.reply == :pay { "pay   " } else { "dash  " }}"
  claim if shrew.record(player).is_empty() or intended.theory != shrew.theory(player) {
    result == "{start}{description(intended.theory.pattern)}"
  } else {
    result == "{start}the same"
  }

  visitor = season.shrews[trip.shrew]
  intent = season.intent(trip, offer)

  // A stranger plans by a theory too, but it has no Theory line for "the same" to point to.
  is_same = not visitor.record(player).is_empty() and intent.theory == visitor.theory(player)
  words: Text = if is_same { "the same" } else { description(intent.theory.pattern) }
  "      {offer}      {if intent.reply == :pay { "pay   " } else { "dash  " }}{words}"
}

// The list's entry for this shrew gives no theory, or the one that it holds now, or else an older
// one with a note of how many visits ago it held that.
pub spec fn is_honest(entry: Text, shrew: Shrew) -> Bool {
  heading = "    {shrew.character.title.pad_end(7)}"
  record = shrew.record(player)
  entry == "{heading}not studied" or any size in 0..=record.size {
    entry == "{heading}{told_of(record[..size], record.size - size)}"
  }
}

// The words for the theory that these visits led to, if the shrew has made `since` more.
spec fn told_of(visits: [Visit], since: Int) -> Text {
  if visits.is_empty() and since == 0 { return "no theory of you yet" }

  pattern = theory_of(visits).pattern
  words: Text = if visits.is_empty() {
    "had no theory of you"
  } else {
    "{label(pattern)}: {description(pattern)}"
  }

  match since {
    0 => words
    1 => "{words}\n           (before its last visit to you)"
    else => "{words}\n           (before its last {since} visits to you)"
  }
}

// An entry for each shrew, given how many times each has visited the player. It isn't given the
// season, so it can't show a mind that has since changed.
pub fn theories(glimpses: Glimpses, visit_counts: [Size]) -> List<Text> {
  require visit_counts.size == shrew_count
  claim result == [
    "    Pip    {gist(glimpses[0], visit_counts[0])}",
    "    Tansy  {gist(glimpses[1], visit_counts[1])}",
    "    Burr   {gist(glimpses[2], visit_counts[2])}",
    "    Moss   {gist(glimpses[3], visit_counts[3])}",
  ]

  Character.all.map(character => {
    id = Int(character)
    "    {character.title.pad_end(7)}{gist(glimpses[id], visit_counts[id])}"
  })
}

// An entry is honest if its glimpse is of the shrew's own past, and its count is up to date.
pub proof fn entry_is_honest(glimpses: Glimpses, visit_counts: [Size], shrew: Shrew) {
  id = Int(shrew.character)
  record = shrew.record(player)

  require visit_counts.size == shrew_count and visit_counts[id] == record.size
  require if glimpses[id] is some(seen) { is_continued(seen, shrew) }

  claim is_honest(theories(glimpses, visit_counts)[id], shrew)

  if glimpses[id] is some(seen) {
    size = seen.record(player).size
    prove gist(glimpses[id], visit_counts[id]) == told_of(record[..size], record.size - size)
  }
}

fn gist(glimpse: Shrew?, visit_count: Size) -> Text {
  claim match glimpse {
    none => result == "not studied"
    some(seen) => result == told_of(seen.record(player), visit_count - seen.record(player).size)
  }

  shrew = glimpse else return "not studied"
  record = shrew.record(player)
  since = visit_count - record.size
  if record.is_empty() {
    return if since == 0 { "no theory of you yet" } else { "had no theory of you{age_note(since)}" }
  }

  pattern = shrew.theory(player).pattern
  "{label(pattern)}: {description(pattern)}{age_note(since)}"
}

// A note goes on a line of its own, below the theory.
fn age_note(visits_since: Int) -> Text {
  if visits_since == 0 { return "" }

  visits = if visits_since == 1 { "visit" } else { "{visits_since} visits" }
  "\n           (before its last {visits} to you)"
}
