// How a season ends, and the verdict that it gets.
import server/scenarios
import ./runs { until_day_19, until_day_20 }
import ./script { ending, no_winner, play, with_tool }

// The player follows the script and then leaves, in each of the ways that there are.
fn expect_ending(seed: u64, script: Str, day: Int, heights: [Int], last_line: Str) {
  printed = play(seed, script)
  for leaving in ["quit", "q"] { expect play(seed, "{script},{leaving}") == printed }

  lines = ending(printed).lines()
  expect lines[0] == " ON DAY {day}"
  for id, height in heights { expect lines.last_items(5)[id].ends_with(" {height} mm") }
  expect lines.last() == last_line
}

test "a season ends after its last day, or when the player leaves" with scenarios {
  with_tool(() => {
    expect ending(play(7, "1".repeat(80))).starts_with(" ON DAY 20\n")
    expect ending(play(7, "")).starts_with(" ON DAY 1\n")
    expect play(7, "3, QUIT ,33") == play(7, "3")
  })
}

test "the report counts what was given and gained" with scenarios {
  with_tool(() => {
    expect ending(play(7, "33330222003")).contains("""
             visits  drops given  droppings  spare drops  growth
      You        11           21          5           20   50 mm
      Rajah      19           39          9            9   63 mm
      Lowii       7            0          2           41   53 mm

      You grew 50 mm. The season was cut short, so there is no winner.
      """)
  })
}

test "a season that's cut short has no winner, if the player is ahead, level or behind"
    with scenarios {
  with_tool(() => {
    expect_ending(7, "3", 2, [6, 1, 1], "You grew 6 mm. {no_winner}")
    expect_ending(7, "", 1, [0, 0, 0], "You grew 0 mm. {no_winner}")
    expect_ending(1, "0000", 8, [31, 47, 44], "You grew 31 mm. {no_winner}")
  })
}

test "leaving on day 19 gets no verdict, and leaving on day 20 gets the final one" with scenarios {
  won = "You grew 131 mm. You are the tallest pitcher on the ridge!"
  with_tool(() => {
    expect_ending(0, until_day_19, 19, [124, 100, 106], "You grew 124 mm. {no_winner}")
    expect_ending(0, until_day_20, 20, [131, 108, 108], won)

    // This answers the last prompt too.
    expect_ending(0, "{until_day_20},0", 20, [131, 108, 108], won)
  })
}

// The last visit to this player is on day 18, so the line after its offer is never read.
test "a quit that's still waiting when the season ends has no effect" with scenarios {
  lost = "You grew 103 mm. You are in the shade of both your neighbors."
  with_tool(() => expect_ending(1, "0".repeat(13), 20, [103, 179, 107], lost))
}

test "a player who is level with the taller neighbor ties" with scenarios {
  script =
    "2323130122230112333,study,33,study,3,study moss,23,study pip,3,theories,323,theories,2313"
  with_tool(() => {
    printed = play(2, script)
    for nickname in ["A SULKER", "PATIENT", "A HAGGLER"] {
      expect ending(printed).contains(" thinks you are {nickname}.\n")
    }

    expect printed.ends_with("""
      You        32           71         14           27  111 mm
      Rajah      34           75         15           21  111 mm
      Lowii      14           10          2           81   93 mm

      You grew 111 mm. You tie for tallest on the ridge.

      """)
  })
}

test "a player who is level with the shorter neighbor has been outgrown by one" with scenarios {
  script = "322231212110203,study pip,3,study moss,theories,321,study,notes,303"
  with_tool(() => {
    printed = play(184, script)
    for nickname in ["NEARLY A SAINT", "SLOW TO FORGIVE"] {
      expect ending(printed).contains(" thinks you are {nickname}.\n")
    }

    expect printed.ends_with("""
      You        22           40          9           54  108 mm
      Rajah      13           13          5           78  108 mm
      Lowii      45           85         30           15  195 mm

      You grew 108 mm. One neighbor has outgrown you.

      """)
  })
}
