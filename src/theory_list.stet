// The list that `theories` prints. It has an entry for each shrew: a line for the theory that the
// player last saw, and an age line below it if the shrew has visited the player since.
import ./habit { Visit }
import ./portrait { caption, description, label }
import ./season { player, shrew_count }
import ./shrew { Character, Shrew }
import ./theory { best_fit, theory_of }
import ./wording { name_column }

// Each shrew as it was when the player last saw into its mind, or none if it was never studied.
pub type Glimpses = [Shrew?; shrew_count]

// `visit_counts` says how many times each shrew has visited the player. The list isn't given the
// season, so it can't show a mind that has since changed.
pub fn lines(glimpses: Glimpses, visit_counts: [Size]) -> List<Text> {
  require visit_counts.size == shrew_count
  claim result
    == entry(:pip, glimpses[0], visit_counts[0])
      + entry(:tansy, glimpses[1], visit_counts[1])
      + entry(:burr, glimpses[2], visit_counts[2])
      + entry(:moss, glimpses[3], visit_counts[3])

  Character.all.flat_map(character => {
    entry(character, glimpses[Int(character)], visit_counts[Int(character)])
  })
}

pub fn entry(character: Character, glimpse: Shrew?, visit_count: Size) -> List<Text> {
  claim match glimpse {
    none => result == ["{heading(character)}not studied"]
    some(seen) =>
      result == due_entry(character, seen.record(player), visit_count - seen.record(player).size)
  }

  shrew = glimpse else return [theory_line(character, "not studied")]
  record = shrew.record(player)
  visits_since = visit_count - record.size
  first = theory_line(character, theory_in_words(record, visits_since))
  if visits_since == 0 { [first] } else { [first, age_line(visits_since)] }
}

fn theory_line(character: Character, words: Str) -> Text {
  claim result == "{heading(character)}{words}"

  line(character.title, words)
}

fn theory_in_words(record: [Visit], visits_since: Int) -> Text {
  claim result == due_words(record, visits_since)

  if record.is_empty() {
    return if visits_since == 0 { "no theory of you yet" } else { "had no theory of you" }
  }

  caption(best_fit(record).pattern)
}

fn age_line(visits_since: Int) -> Text {
  claim result == due_age_line(visits_since)

  visits = if visits_since == 1 { "visit" } else { "{visits_since} visits" }
  line("", "(before its last {visits} to you)")
}

fn line(name: Str, words: Str) -> Text { "    {name_column(name)}{words}" }

// The rest is for claims. It spells an entry out again, so that one slip can't change both.

spec fn heading(character: Character) -> Str {
  match character {
    :pip => "    Pip    "
    :tansy => "    Tansy  "
    :burr => "    Burr   "
    :moss => "    Moss   "
  }
}

// The words that are due for the theory that these visits led to, after `since` more.
spec fn due_words(visits: [Visit], since: Int) -> Text {
  if visits.is_empty() and since == 0 { return "no theory of you yet" }
  if visits.is_empty() { return "had no theory of you" }

  pattern = theory_of(visits).pattern
  "{label(pattern)}: {description(pattern)}"
}

spec fn due_age_line(since: Int) -> Text {
  if since == 1 { return "           (before its last visit to you)" }

  "           (before its last {since} visits to you)"
}

spec fn due_entry(character: Character, visits: [Visit], since: Int) -> [Text] {
  first = "{heading(character)}{due_words(visits, since)}"
  if since == 0 { [first] } else { [first, due_age_line(since)] }
}

// The shrew's entry gives no theory, or the one that it holds now, or else an older one with an age
// line that says how many visits ago it held that.
pub spec fn is_honest(listed: [Text], shrew: Shrew) -> Bool {
  record = shrew.record(player)
  listed == ["{heading(shrew.character)}not studied"] or any size in 0..=record.size {
    listed == due_entry(shrew.character, record[..size], record.size - size)
  }
}

// The visits to the player that the glimpse remembers are the first of those that the shrew does.
pub spec fn is_from_past_of(glimpse: Shrew, shrew: Shrew) -> Bool {
  known = glimpse.record(player)
  record = shrew.record(player)
  known.size <= record.size and record[..known.size] == known
}

// An entry is honest if its glimpse is of the shrew's own past, and its count is up to date.
pub proof fn entry_is_honest(glimpse: Shrew?, shrew: Shrew) {
  record = shrew.record(player)

  require if glimpse is some(seen) { is_from_past_of(seen, shrew) }

  claim is_honest(entry(shrew.character, glimpse, record.size), shrew)
}
