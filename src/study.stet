// What the player sees in a shrew's mind.
import ./narration { drops }
import ./portrait { description, label }
import ./report { comparison }
import ./season { player }
import ./shrew { Shrew }
import ./theory { mispredictions }

// What the shrew believes now, in the report's words.
pub fn beliefs(shrew: Shrew) -> List<Text> {
  name = shrew.character.title
  record = shrew.record(player)
  neighbors = "    {comparison(shrew)}"
  if record.is_empty() { return ["    {name} has no theory of you yet.", neighbors] }

  adopted = shrew.theory(player)
  nickname = label(adopted.pattern).upper_ascii()
  [
    "    {name} thinks you are {nickname}, and expects {drops(adopted.next_offer(record))}.",
    "      Theory     {description(adopted.pattern)} ({mispredictions(adopted, record)} wrong)",
    neighbors,
  ]
}
