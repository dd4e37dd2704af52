// What a game tells the player from day to day.
import server/scenarios
import ./runs { until_day_8 }
import ./script { ending, play, with_tool }

test "the rules are told at the start and on request, with the game's real numbers" with scenarios {
  rule = each(
    "Rajah and Lowii, in 20 days.",
    "Offer each visitor 0 to 3 drops.",
    "A dropping grows you 6 mm.",
    "You brew 5 drops a day and hold 9. Each drop that won't fit grows you 1 mm.",
    "dashed.\n- Type study to read a visitor's mind, or study NAME. You get one shrew a day.\n",
    "- Type notes to see every visit so far, shrew by shrew.\n- Type theories ",
    "- Type theories to see what the shrews that you have studied think of you.\n- Type help ",
  )
  with_tool(() => {
    expect play(7, "").count(rule) == 1
    expect play(7, "help").count(rule) == 2
    expect play(7, "oops").count(rule) == 1
  })
}

test "the first days of a season" with scenarios {
  with_tool(() => {
    expect play(7, "333").contains("""
      Day 2 of 20. You 6 mm, Rajah 1 mm, Lowii 1 mm.
        Tansy gets 3 drops from Rajah, and dashes.
      * Burr, terrified of eagles, finds your pitcher.
          You have 7 drops. Your offer? (0-3)
          Burr laps up 3 drops and flees. No dropping.
        Moss gets 3 drops from Rajah, and dashes.
      """)
  })
}

test "a returning shrew shows its record, and its surprise" with scenarios {
  with_tool(() => {
    expect play(7, "33330").contains("""
      * Pip is back. Record: 3-
          You have 8 drops. Your offer? (0-3)
          Pip licks a dry lid, looks put out, and bolts. No dropping.
      """)
  })
}

test "an offer that the plant can't afford is refused, and costs nothing" with scenarios {
  with_tool(() => {
    // The occasional 0 gets the player past each run of refusals.
    lavish = play(7, "3333333330".repeat(20))
    lines = lavish.lines()
    var accepted = ""
    for at, line in lines {
      if line.contains("You don't have that much nectar.") {
        expect not lines[at - 1].contains("(0-3)") and lines[at + 1] == lines[at - 1]
      }

      if line.contains("laps up 3") { accepted.add("3") }
      if line.contains("licks a dry lid") { accepted.add("0") }
    }

    expect lavish.contains("You don't have that much nectar.")
    expect ending(play(7, accepted)) == ending(lavish)
  })
}

test "the notes have every visit so far, shrew by shrew" with scenarios {
  with_tool(() => {
    expect play(7, "{until_day_8},3,notes").contains("""
      * Burr is back. Record: 3- 1+ 3+ 3+
          You have 7 drops. Your offer? (0-3)
          Pip    You    3- 1-
                 Rajah  3- 1- 1+ 3-
                 Lowii  0- 0-
          Tansy  You    3- 1+ 3+ 0+
                 Rajah  3- 1-
                 Lowii  0- 0+
          Burr   You    3- 1+ 3+ 3+
                 Rajah  3- 1-
                 Lowii  0- 0+
          Moss   You    3+ 3+ 3+ 2+ 3-
                 Rajah  3- 1-
                 Lowii  0-
          You have 7 drops. Your offer? (0-3)
      """)
  })
}
