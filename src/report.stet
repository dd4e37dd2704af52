// What the player is told at the season's end.
import unicode
import ./narration { plant_name }
import ./season { Season, player }
import ./shrew { plant_count }

pub fn lines(season: Season) -> List<Text> {
  var lines: List<Text> = ["", "THE SEASON ENDS ON DAY {season.day}", ""]
  for line in growth_table(season).lines() { lines.push(line) }
  lines + ["", verdict(season.plants.map(plant => plant.growth()))]
}

fn growth_table(season: Season) -> Text {
  var rows: List<List<Text>> = [["", "visits", "drops given", "droppings", "spare drops", "growth"]]
  for id, plant in season.plants {
    visits = season.shrews.sum(shrew => shrew.record(id).size)
    rows.push([
      "{plant_name(id)}",
      "{visits}",
      "{plant.poured}",
      "{plant.droppings}",
      "{plant.spare}",
      "{plant.growth()} mm",
    ])
  }

  unicode.format_table(rows, [:left, :right, :right, :right, :right, :right])
}

fn verdict(growths: [Int]) -> Text {
  own = growths[player]
  taller = growths.count(growth => growth > own)
  standing = if taller == plant_count - 1 {
    "You are in the shade of both your neighbors."
  } else if taller > 0 {
    "One neighbor has outgrown you."
  } else if growths.count(growth => growth == own) > 1 {
    "You tie for tallest on the ridge."
  } else {
    "You are the tallest pitcher on the ridge!"
  }

  "You grew {own} mm. {standing}"
}
