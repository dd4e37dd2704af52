// Words and layout that the days, the studies, the list of theories and the report have in common.
import ./habit { Visit }
import ./portrait { label }
import ./season { neighbors }
import ./shrew { PlantId, Shrew }

// The longest name of a shrew or a plant, and two spaces.
const name_width = 7

pub table plant_name(plant: PlantId) -> Str {
  0    => "You"
  1    => "Rajah"
  else => "Lowii"
}

pub fn drops(count: Int) -> Text { count.with_noun("drop", "drops") }

// Such as "3+ 3- 0+".
pub fn shorthand(visits: [Visit]) -> Text {
  visits.map(visit => "{visit.offer}{match visit.reply { :pay => "+"; :dash => "-" }}").join(" ")
}

// A name, padded so that what follows it lines up. An empty one leaves the column blank.
pub fn name_column(name: Str) -> Text { name.pad_end(name_width) }

// What the shrew makes of the neighbors. The caller indents it.
pub fn neighbors_line(shrew: Shrew) -> Text {
  claim result == "Neighbors  Rajah is {impression(shrew, 1)}, and Lowii is {impression(shrew, 2)}"

  views = neighbors.map(id => "{plant_name(id)} is {impression(shrew, id)}")
  "Neighbors  {views.join(", and ")}"
}

fn impression(shrew: Shrew, plant: PlantId) -> Str {
  claim if not shrew.record(plant).is_empty() { result == label(shrew.theory(plant).pattern) }

  if shrew.record(plant).is_empty() { "a stranger" } else { label(shrew.theory(plant).pattern) }
}
