// Games in which the player studies a shrew.
import server/scenarios
import ./runs { until_day_8, until_moss_tests, until_tansy_tests }
import ./script { no_winner, play, with_tool }

test "a study of a stranger has a theory for every offer, and its test is owned up to"
    with scenarios {
  with_tool(() => {
    expect play(7, "study,3,quit").contains("""
      * Moss, old and trusting, finds your pitcher.
          You have 5 drops. Your offer? (0-3)
          Moss has no theory of you yet.
            Neighbors  Rajah is a stranger, and Lowii is a stranger
            Offer  Plan  New theory
            0      dash  always 0, paid or not
            1      dash  always 1, paid or not
            2      dash  always 2, paid or not
            3      dash  always 3, paid or not
          You have 5 drops. Your offer? (0-3)
          Moss laps up 3 drops and settles down. A dropping! +6 mm
          Moss was testing you.
        Tansy gets 0 drops from Lowii, and dashes.
      """)
  })
}

test "there's a row for each offer that the plant can afford, and a refusal doesn't hide a test"
    with scenarios {
  with_tool(() => {
    printed = play(7, "{until_moss_tests},study,32,study,0,study tansy,3")
    expect printed.contains("""
      * Moss is back. Record: 3+ 3+ 3+
          You have 2 drops. Your offer? (0-2)
          Moss thinks you are A PUSHOVER, and expects 3 drops.
            Theory     always 3, paid or not (0 wrong)
            Neighbors  Rajah is firm but fair, and Lowii is a miser
            Offer  Plan  New theory
            0      dash  the same
            1      dash  the same
            2      dash  the same
          You have 2 drops. Your offer? (0-2)
          You don't have that much nectar.
          You have 2 drops. Your offer? (0-2)
          Moss laps up 2 drops, looks put out, and settles down. A dropping! +6 mm
          Moss was testing you.
      """)
    expect printed.ends_with("You grew 63 mm. {no_winner}\n")
  })
}

test "a shrew expects what its theory says, even of an empty pitcher" with scenarios {
  with_tool(() => {
    printed = play(7, "{until_tansy_tests},study,0,study,3,notes")
    expect printed.contains("""
      * Tansy is back. Record: 3- 1+ 3+
          You have 0 drops. Your offer? (only 0)
          Tansy thinks you are FIRM BUT FAIR, and expects 3 drops.
            Theory     3, but 1 after each dash (0 wrong)
            Neighbors  Rajah is firm but fair, and Lowii is a miser
            Offer  Plan  New theory
            0      dash  3 and 0 by turns, paid or not
          You have 0 drops. Your offer? (only 0)
          Tansy licks a dry lid, looks put out, and deigns to sit. A dropping! +6 mm
          Tansy was testing you.
      """)
    expect printed.ends_with("You grew 63 mm. {no_winner}\n")
  })
}

test "on the last day a study shows a dash for every offer" with scenarios {
  with_tool(() => {
    // These offers lead to Tansy's visit on day 20.
    printed = play(7, "{until_day_8},33310320133133313313333,study,131")
    expect printed.contains("""
          Tansy thinks you are FIRM BUT FAIR, and expects 1 drop.
            Theory     3, but 1 after each dash (1 wrong)
            Neighbors  Rajah is firm but fair, and Lowii is wary
            Offer  Plan  New theory
            0      dash  the same
            1      dash  the same
            2      dash  the same
            3      dash  the same
      """)
    expect printed.ends_with("You grew 167 mm. You are the tallest pitcher on the ridge!\n")
  })
}

test "a player who studies all season sees each theory before it's taken up" with scenarios {
  script = "study,333,study,3,study,131,study,01,study,1,study,2,study,1,study,33,study,"
    + "1331,study,032,study,0,study,3,study,0,study,13,study,1,study,0,study,13,study,3"
  with_tool(() => {
    printed = play(0, script)
    expect printed.contains("""
      * Moss is back. Record: 3+ 3- 0+ 1+ 2+
          You have 9 drops. Your offer? (0-3)
          Moss thinks you are FIRM BUT FAIR, and expects 3 drops.
            Theory     3, but 0 after each dash (2 wrong)
            Neighbors  Rajah is wary, and Lowii is firm but fair
            Offer  Plan  New theory
            0      dash  3 until the first dash, and then 0 for good
            1      dash  3 until the first dash, and then 1 for good
            2      dash  3 until the first dash, and then 2 for good
            3      pay   the same
          You have 9 drops. Your offer? (0-3)
          Moss laps up 3 drops and settles down. A dropping! +6 mm
      """)
    expect printed.count(" was testing you.") == 1
    expect printed.ends_with("You grew 140 mm. You are the tallest pitcher on the ridge!\n")
  })
}

test "a test is only owned up to if the plans were seen at that visit" with scenarios {
  // Moss and then Tansy come on one day, and each is testing.
  with_tool(() => {
    expect play(7, "{until_moss_tests},study moss,20").contains("Moss was testing you.")
    expect play(7, "{until_moss_tests},2,study tansy,0").contains("Tansy was testing you.")
    expect not play(7, "{until_moss_tests},notes,20").contains("was testing")
    expect not play(7, "{until_moss_tests},study tansy,20").contains("was testing")
    expect not play(7, "{until_moss_tests},study pip,study,2,study,0").contains("was testing")
  })
}

test "a shrew that's elsewhere can be studied, and then no other until the next day"
    with scenarios {
  with_tool(() => {
    printed = play(7, "{until_day_8},study tansy,study,3,study pip")
    expect printed.contains("""
      * Moss is back. Record: 3+ 3+ 3+ 2+
          You have 5 drops. Your offer? (0-3)
          Tansy thinks you are A METRONOME, and expects 3 drops.
            Theory     3 and 0 by turns, paid or not (1 wrong)
            Neighbors  Rajah is firm but fair, and Lowii is a miser
          You have 5 drops. Your offer? (0-3)
          You have already studied Tansy today.
          You have 5 drops. Your offer? (0-3)
      """)
    expect printed.contains("    Pip thinks you are FIRM BUT FAIR, and expects 1 drop.")
  })
}

test "the day's shrew can be studied again, before its reply and after it" with scenarios {
  with_tool(() => {
    printed = play(7, "notes,3, STUDY ,study,3,study,study burr,notes,3")
    expect printed.count("    Burr has no theory of you yet.") == 2
    expect printed.contains("""
      * Pip, young and hasty, finds your pitcher.
          You have 4 drops. Your offer? (0-3)
          You have already studied Burr today.
          You have 4 drops. Your offer? (0-3)
          Burr thinks you are A PUSHOVER, and expects 3 drops.
            Theory     always 3, paid or not (0 wrong)
            Neighbors  Rajah is a stranger, and Lowii is a miser
      """)
    expect printed.ends_with("You grew 6 mm. {no_winner}\n")
  })
}

test "a typo doesn't use up the day's study, and the day's shrew may come later" with scenarios {
  typos = "study Rajah,study pip moss,studypip,notes pip,s"
  refusal =
    "    Type a number from 0 to 3, or help, or quit.\n    You have 7 drops. Your offer? (0-3)\n"
  with_tool(() => {
    printed = play(7, "3,{typos},Study  PIP,study,3,study,help,3")
    expect printed.contains(
      refusal.repeat(5) + """
            Pip has no theory of you yet.
              Neighbors  Rajah is a stranger, and Lowii is a miser
            You have 7 drops. Your offer? (0-3)
            You have already studied Pip today.
            You have 7 drops. Your offer? (0-3)
            Burr laps up 3 drops and flees. No dropping.
          Moss gets 3 drops from Rajah, and dashes.
        * Pip, young and hasty, finds your pitcher.
            You have 4 drops. Your offer? (0-3)
            Pip has no theory of you yet.
              Neighbors  Rajah is a stranger, and Lowii is a miser
              Offer  Plan  New theory
              0      dash  always 0, paid or not
              1      dash  always 1, paid or not
              2      dash  always 2, paid or not
              3      dash  always 3, paid or not
        """
    )
    expect printed.ends_with("You grew 6 mm. {no_winner}\n")
  })
}
