// What the player is told at the season's end.
import unicode
import ./habit { Habit }
import ./portrait { caption, description, diagram, label }
import ./season { Season, neighbors, player }
import ./shrew { PlantId, Shrew, plant_count }
import ./theory { mispredictions }
import ./wording { neighbors_line, plant_name, shorthand }

const scheme_length = 6

// The verdict that the player is due for these heights.
spec fn standing_among(own: Int, rajah: Int, lowii: Int) -> Str {
  if own > max(rajah, lowii) {
    "You are the tallest pitcher on the ridge!"
  } else if own == max(rajah, lowii) {
    "You tie for tallest on the ridge."
  } else if own >= min(rajah, lowii) {
    "One neighbor has outgrown you."
  } else {
    "You are in the shade of both your neighbors."
  }
}

pub fn lines(season: Season) -> List<Text> {
  // After three lines of heading come the shrews' opinions, whole and in order.
  claim (
    opinion(season.shrews[0])
      + [""]
      + opinion(season.shrews[1])
      + [""]
      + opinion(season.shrews[2])
      + [""]
      + opinion(season.shrews[3])
  ).is_prefix_of(result[3..])

  claim result.has("  {summary(1, season.neighbor_habit(1))}")
  claim result.has("  {summary(2, season.neighbor_habit(2))}")

  // The last line has a verdict just if the season reached day 20.
  spec own = season.plants[player].growth()
  spec standing = standing_among(own, season.plants[1].growth(), season.plants[2].growth())
  claim if season.day == 20 {
    result.last() == "You grew {own} mm. {standing}"
  } else {
    result.last() == "You grew {own} mm. The season was cut short, so there is no winner."
  }

  // The table is made from the same heights, each beside its own plant's name.
  claim before unicode.format_table(rows, _) {
    rows.size == 1 + plant_count and every id in 0..plant_count {
      rows[1 + id].first() == "{plant_name(id)}"
        and rows[1 + id].last() == "{season.plants[id].growth()} mm"
    }
  }

  var lines: List<Text> = ["", "THE SEASON ENDS ON DAY {season.day}", ""]
  for shrew in season.shrews { lines.append(opinion(shrew) + [""]) }

  lines.push("What your neighbors really offered, while their nectar lasted:")
  for id in neighbors { lines.push("  {summary(id, season.neighbor_habit(id))}") }

  lines.push("")
  for line in growth_table(season).lines() { lines.push(line) }
  lines + ["", last_line(season)]
}

fn summary(plant: PlantId, habit: Habit) -> Text {
  "{plant_name(plant)} is {caption(habit.pattern)}."
}

fn opinion(shrew: Shrew) -> List<Text> {
  spec has_met = not shrew.record(player).is_empty()
  spec best = shrew.theory(player)
  spec nickname = label(best.pattern).upper_ascii()

  // The nickname, the words and the diagram are all of the proved theory of the player.
  claim if has_met {
    result[0] == "{shrew.character.title} thinks you are {nickname}."
  }

  claim if has_met { result[1] == "  Theory     {description(best.pattern)}" }
  claim if has_met {
    every at, row in diagram(best) { result[2 + at] == "               {row}" }
  }

  claim if has_met { result.last() == "  {neighbors_line(shrew)}" }

  name = shrew.character.title
  if shrew.record(player).is_empty() { return ["{name} never drank from you, and has no theory."] }

  adopted = shrew.theory(player)
  var lines: List<Text> = [
    "{name} thinks you are {label(adopted.pattern).upper_ascii()}.",
    "  Theory     {description(adopted.pattern)}",
  ]
  for line in diagram(adopted) { lines.push("               {line}") }

  lines.append(evidence(shrew, adopted))
  scheme = shorthand(shrew.scheme(player, scheme_length))
  lines + [tests(shrew), "  Scheme     {scheme}  (if it had only you)", "  {neighbors_line(shrew)}"]
}

// The record, above what the theory says that each offer should have been.
fn evidence(shrew: Shrew, adopted: Habit) -> List<Text> {
  record = shrew.record(player)
  predictions = List.filled_by(record.size, at => {
    predicted = adopted.next_offer(record[..at])
    "{predicted}{if predicted == record[at].offer { " " } else { "!" }}"
  })

  [
    "  Record     {shorthand(record)}",
    "  Predicted  {predictions.join(" ")}  ({mispredictions(adopted, record)} wrong)",
  ]
}

fn tests(shrew: Shrew) -> Text {
  trials = shrew.diary.filter(entry => entry.plant == player and entry.is_test)
  dashes = trials.count(entry => entry.visit.reply == :dash)
  payments = trials.size - dashes

  var parts = List<Text>()
  if dashes > 0 {
    parts.push("{dashes.with_noun("dash", "dashes")} to test your patience")
  }

  if payments > 0 {
    parts.push("{payments.with_noun("dropping", "droppings")} to test your gratitude")
  }

  "  Tests      {if parts.is_empty() { "none" } else { parts.join(", ") }}"
}

fn growth_table(season: Season) -> Text {
  var rows: List<List<Text>> = [["", "visits", "drops given", "droppings", "spare drops", "growth"]]
  for id, plant in season.plants {
    visits = season.shrews.sum(shrew => shrew.record(id).size)
    rows.push([
      "{plant_name(id)}",
      "{visits}",
      "{plant.poured}",
      "{plant.droppings}",
      "{plant.spare}",
      "{plant.growth()} mm",
    ])
  }

  unicode.format_table(rows, [:left, :right, :right, :right, :right, :right])
}

fn last_line(season: Season) -> Text {
  growths = season.plants.map(plant => plant.growth())
  if season.is_last_day() { return verdict(growths) }

  "You grew {growths[player]} mm. The season was cut short, so there is no winner."
}

fn verdict(growths: [Int]) -> Text {
  require growths.size == plant_count

  own = growths[player]
  taller = growths.count(growth => growth > own)
  standing = if taller == plant_count - 1 {
    "You are in the shade of both your neighbors."
  } else if taller > 0 {
    "One neighbor has outgrown you."
  } else if growths.count(growth => growth == own) > 1 {
    "You tie for tallest on the ridge."
  } else {
    "You are the tallest pitcher on the ridge!"
  }

  "You grew {own} mm. {standing}"
}
