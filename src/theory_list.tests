// Games in which the player asks for the list of theories.
import server/scenarios
import ./runs { until_moss_tests, until_tansy_tests, until_three_visitors }
import ./script { no_winner, play, with_tool }
import ./spectator { Regular }

const pushover = "a pushover: always 3, paid or not"
const firm = "firm but fair: 3, but 1 after each dash"
const last_visit = "(before its last visit to you)"

// What each list of theories in a game says of one shrew, with any age line on the same line.
fn listed(printed: Str, shrew: Regular) -> List<Text> {
  lines = printed.replace("\n           (", " (").lines().map(line => "{line}")
  var entries = List<Text>()
  for at, line in lines {
    if line.starts_with("    Pip    ") and lines[at + 1].starts_with("    Tansy  ") {
      entries.push(lines[at + Int(shrew)][11..])
    }
  }

  entries
}

test "the list starts empty, and a stranger that's studied has no theory yet" with scenarios {
  with_tool(() => {
    printed = play(7, "theories,study,theories")
    expect listed(printed, :moss) == ["not studied", "no theory of you yet"]
    expect printed.contains("""
          You have 5 drops. Your offer? (0-3)
          Pip    not studied
          Tansy  not studied
          Burr   not studied
          Moss   no theory of you yet
          You have 5 drops. Your offer? (0-3)
      """)
  })
}

test "a typo gets no list, and a study that's refused doesn't count" with scenarios {
  typos = "theory,theories pip,t"
  with_tool(() => {
    printed = play(7, "3,{typos}, THEORIES ,study moss,study,Theories,notes,help,theories")
    expect printed.count("    Type a number from 0 to 3, or help, or quit.") == 3
    expect printed.contains("    You have already studied Moss today.")
    expect listed(printed, :burr) == ["not studied", "not studied", "not studied"]
    expect listed(printed, :moss) == ["not studied", pushover, pushover]
  })
}

test "the list keeps earlier days' studies, and doesn't use up today's" with scenarios {
  with_tool(() => {
    printed = play(7, "3,study moss,33,study burr,theories,3,theories,study tansy,theories")
    expect listed(printed, :pip) == ["not studied", "not studied", "not studied"]
    expect listed(printed, :tansy) == ["not studied", "not studied", pushover]
    expect listed(printed, :burr) == [pushover, pushover, pushover]
    expect listed(printed, :moss) == [pushover, pushover, pushover]
  })
}

test "a later study replaces an earlier one in the list" with scenarios {
  with_tool(() => {
    expect play(7, "study,333,study moss,3,study,1,study pip,theories").contains("""
          Pip    firm but fair: 3, but 1 after each dash
          Tansy  not studied
          Burr   not studied
          Moss   a pushover: always 3, paid or not
      """)
  })
}

test "on the last day the list has all four shrews, if each has been studied" with scenarios {
  // The first offers lead to day 17, and then one shrew is studied each day.
  script = "323310111330133013103003232,"
    + "study pip,3,study moss,1,study tansy,1,study burr,theories,3330"
  with_tool(() => {
    printed = play(186, script)
    expect printed.contains("""
          Pip    firm but fair: 2, but 1 after each dash
          Tansy  quick to judge: 2 at first, 3 after a payment, 1 after a dash
          Burr   firm but fair: 3, but 1 after each dash
          Moss   a metronome: 3 and 0 by turns, paid or not
      """)
    expect printed.ends_with("You grew 160 mm. You are the tallest pitcher on the ridge!\n")
  })
}

test "the list shows no plans, so a test isn't owned up to" with scenarios {
  with_tool(() => {
    // Tansy is testing when it gets the 0.
    printed = play(7, "{until_tansy_tests},theories,0,study tansy,theories")
    expect not printed.contains("was testing")
    expect listed(printed, :tansy) == ["not studied", "a metronome: 3 and 0 by turns, paid or not"]
  })
}

test "the list is up to date on the day's shrew, and keeps what it has shown" with scenarios {
  with_tool(() => {
    // Tansy is studied at the first of day 5's three prompts, and comes at the second.
    printed = play(7, "{until_three_visitors},study tansy,1,theories,1,theories,3,theories")
    expect listed(printed, :tansy) == [pushover, firm, firm]
  })
}

test "the list doesn't show that a second shrew has changed its mind" with scenarios {
  with_tool(() => {
    // Pip is studied on day 3, and changes its mind on day 4. Burr is day 5's shrew.
    printed = play(7, "333,study pip,31,theories,study,theories,113,study pip,theories")
    expect listed(printed, :pip) == ["{pushover} {last_visit}", "{pushover} {last_visit}", firm]
  })
}

test "the list keeps the theory that an offer led to just if the plans showed it" with scenarios {
  with_tool(() => {
    // Moss is studied on day 1 and Pip on day 2, before either has drunk. Only Moss showed plans.
    printed = play(7, "study,3,study pip,33,theories")
    expect listed(printed, :moss) == [pushover]
    expect listed(printed, :pip) == ["had no theory of you {last_visit}"]
  })
}

test "a stranger that has since drunk isn't listed as having no theory yet" with scenarios {
  old_entry =
    "    Pip    had no theory of you\n           (before its last visit to you)\n    Tansy  "
  with_tool(() => {
    // At the second list Pip is back, but its visit doesn't count until the offer is poured.
    expect play(7, "study pip,333,theories,3,theories").count(old_entry) == 2
  })
}

test "a theory from before a shrew's last visit has an age line, until it's studied again"
    with scenarios {
  with_tool(() => {
    // Moss is studied on day 2, and changes its mind when it gets the 0 on day 5.
    printed = play(7, "3,study moss,3333330,theories,study moss,theories")
    expect printed.contains("""
          Burr   not studied
          Moss   a pushover: always 3, paid or not
                 (before its last visit to you)
          You have 8 drops. Your offer? (0-3)
          Moss thinks you are ALL BAIT, and expects 0 drops.
      """)
    expect printed.contains("""
          Burr   not studied
          Moss   all bait: 3 to a stranger, and 0 ever after
          You have 8 drops. Your offer? (0-3)
      """)
  })
}

test "an age line counts each offer that's poured, and no refusal or visit to a neighbor"
    with scenarios {
  script =
    "3,study moss,333111,theories,3,study tansy,33,study moss,theories,333,theories,2,theories"
  with_tool(() => {
    // Moss is waiting at the first three lists, and the last 3 is refused.
    printed = play(7, script)
    expect listed(printed, :moss) == [
      pushover,
      "{pushover} {last_visit}",
      "{pushover} (before its last 2 visits to you)",
      "{pushover} (before its last 3 visits to you)",
    ]
    expect listed(printed, :tansy) == ["not studied", firm, firm, firm]
  })
}

test "a refused offer doesn't age the list, or free the day's study" with scenarios {
  with_tool(() => {
    printed = play(7, "{until_moss_tests},study,3,theories,study tansy,2,theories,0,theories")
    expect printed.contains("    You don't have that much nectar.")
    expect printed.contains("    You have already studied Moss today.")
    expect listed(printed, :moss) == [pushover, pushover, pushover]
    expect printed.ends_with("You grew 63 mm. {no_winner}\n")
  })
}

test "a visit gets no age line if its theory was shown in the plans, or in that day's list"
    with scenarios {
  with_tool(() => {
    expect listed(play(7, "3333,study,1,theories"), :pip) == [firm]

    // Tansy is studied on day 5 before it comes, and the last list in each game is on day 6.
    expect listed(play(7, "{until_three_visitors},study tansy,11,theories,3,theories"), :tansy)
      == [firm, firm]
    expect listed(play(7, "{until_three_visitors},study tansy,113,theories"), :tansy)
      == ["{pushover} {last_visit}"]
  })
}

test "the list has eight lines when every theory is old" with scenarios {
  // Each shrew is studied on one of the first four days, and the list is from the last prompt.
  script = "study burr,3,study moss,33,study pip,3,study tansy,"
    + "11133333203331032013313331331333313,theories,1"
  with_tool(() => {
    printed = play(7, script)
    expect printed.contains("""
          Pip    a pushover: always 3, paid or not
                 (before its last 8 visits to you)
          Tansy  a pushover: always 3, paid or not
                 (before its last 8 visits to you)
          Burr   had no theory of you
                 (before its last 13 visits to you)
          Moss   a pushover: always 3, paid or not
                 (before its last 7 visits to you)
      """)
    expect printed.ends_with("You grew 167 mm. You are the tallest pitcher on the ridge!\n")
  })
}
