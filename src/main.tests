// These tests run the real main on a simulated machine.
import server/scenarios { becomes_true, run_command, start_command }
import ./habit { Offer }
import ./script { ending, keystrokes, play, transcript, with_tool }
import ./spectator { Regular }

test "the first days of a season" with scenarios {
  with_tool(() => {
    expect play(7, "333").contains("""
      Day 2 of 20. You 6 mm, Rajah 1 mm, Lowii 1 mm.
        Tansy gets 3 drops from Rajah, and dashes.
      * Burr, terrified of eagles, finds your pitcher.
          You have 7 drops. Your offer? (0-3)
          Burr laps up 3 drops and flees. No dropping.
        Moss gets 3 drops from Rajah, and dashes.
      """)
  })
}

test "a returning shrew shows its record, and its surprise" with scenarios {
  with_tool(() => {
    expect play(7, "33330").contains("""
      * Pip is back. Record: 3-
          You have 8 drops. Your offer? (0-3)
          Pip licks a dry lid, looks put out, and bolts. No dropping.
      """)
  })
}

test "the report counts what was given and gained" with scenarios {
  with_tool(() => {
    expect ending(play(7, "33330222003")).contains("""
             visits  drops given  droppings  spare drops  growth
      You        11           21          5           20   50 mm
      Rajah      19           39          9            9   63 mm
      Lowii       7            0          2           41   53 mm

      You grew 50 mm. The season was cut short, so there is no winner.
      """)
  })
}

test "a season ends after its last day, or when the player leaves" with scenarios {
  with_tool(() => {
    expect ending(play(7, "1".repeat(80))).starts_with(" ON DAY 20\n")
    expect ending(play(7, "")).starts_with(" ON DAY 1\n")
    expect play(7, "3, QUIT ,33") == play(7, "3")
  })
}

// The player follows the script and then leaves, in each of the ways that there are.
fn expect_ending(seed: u64, script: Str, day: Int, heights: [Int], last_line: Str) {
  printed = play(seed, script)
  for leaving in ["quit", "q"] { expect play(seed, "{script},{leaving}") == printed }

  lines = ending(printed).lines()
  expect lines[0] == " ON DAY {day}"
  for id, height in heights { expect lines.last_items(5)[id].ends_with(" {height} mm") }
  expect lines.last() == last_line
}

const no_winner = "The season was cut short, so there is no winner."

test "a season that's cut short has no winner, if the player is ahead, level or behind"
    with scenarios {
  with_tool(() => {
    expect_ending(7, "3", 2, [6, 1, 1], "You grew 6 mm. {no_winner}")
    expect_ending(7, "", 1, [0, 0, 0], "You grew 0 mm. {no_winner}")
    expect_ending(1, "0000", 8, [31, 47, 44], "You grew 31 mm. {no_winner}")
  })
}

test "leaving on day 19 gets no verdict, and leaving on day 20 gets the final one" with scenarios {
  offers = "3333131113313313313203313333"
  won = "You grew 131 mm. You are the tallest pitcher on the ridge!"
  with_tool(() => {
    expect_ending(0, offers, 19, [124, 100, 106], "You grew 124 mm. {no_winner}")
    expect_ending(0, offers + "13", 20, [131, 108, 108], won)

    // This answers the last prompt too.
    expect_ending(0, offers + "130", 20, [131, 108, 108], won)
  })
}

// The last visit to this player is on day 18, so the line after its offer is never read.
test "a quit that's still waiting when the season ends has no effect" with scenarios {
  lost = "You grew 103 mm. You are in the shade of both your neighbors."
  with_tool(() => expect_ending(1, "0".repeat(13), 20, [103, 179, 107], lost))
}

test "a typo or a call for help costs nothing" with scenarios {
  typo = each("", "4", "-1", "1 2", "two", "99999999999999999999999", "é", "help")
  with_tool(() => {
    expect ending(transcript(7, "{typo}\n3\r\n{typo}\n 2 \n1")) == ending(play(7, "321"))
  })
}

test "the rules are told at the start and on request, with the game's real numbers" with scenarios {
  rule = each(
    "Rajah and Lowii, in 20 days.",
    "Offer each visitor 0 to 3 drops.",
    "A dropping grows you 6 mm.",
    "You brew 5 drops a day and hold 9. Each drop that won't fit grows you 1 mm.",
    "dashed.\n- Type study to read a visitor's mind, or study NAME. You get one shrew a day.\n",
    "- Type notes to see every visit so far, shrew by shrew.\n- Type theories ",
    "- Type theories to see what the shrews that you have studied think of you.\n- Type help ",
  )
  with_tool(() => {
    expect play(7, "").count(rule) == 1
    expect play(7, "help").count(rule) == 2
    expect play(7, "oops").count(rule) == 1
  })
}

test "any bytes at all are survived" (input: List<u8>) with scenarios {
  with_tool(() => { expect transcript(7, input).contains("You grew") })
}

test "an offer that the plant can't afford is refused, and costs nothing" with scenarios {
  with_tool(() => {
    // The occasional 0 gets the player past each run of refusals.
    lavish = play(7, "3333333330".repeat(20))
    lines = lavish.lines()
    var accepted = ""
    for at, line in lines {
      if line.contains("You don't have that much nectar.") {
        expect not lines[at - 1].contains("(0-3)") and lines[at + 1] == lines[at - 1]
      }

      if line.contains("laps up 3") { accepted.add("3") }
      if line.contains("licks a dry lid") { accepted.add("0") }
    }

    expect lavish.contains("You don't have that much nectar.")
    expect ending(play(7, accepted)) == ending(lavish)
  })
}

test "each prompt is printed before its answer is read" with scenarios {
  with_tool(() => {
    game = start_command("--seed 7")
    expect becomes_true(1s, () => game.stdout().ends_with("You have 5 drops. Your offer? (0-3)\n"))
    game.type_text("3\n")
    expect becomes_true(1s, () => game.stdout().ends_with("You have 7 drops. Your offer? (0-3)\n"))
    game.type_text("quit\n")
    expect game.wait_for_exit(1s) == 0
  })
}

test "a season that's drawn by chance can be replayed by its number" with scenarios {
  with_tool(() => {
    first = run_command("", input: keystrokes("203")).stdout
    seed = first.lines()[0].trim_prefix("NECTAR FOR DROPPINGS (season ").trim_suffix(")")
    expect run_command("--seed {seed}", input: keystrokes("203")).stdout == first
    expect run_command("").stdout.lines()[0] != first.lines()[0]
    expect run_command("--seed soon").exit_code == 2
  })
}

fn as_script(offers: [Offer]) -> Text { offers.map(offer => "{offer}").join("") }

// Enough offers for a whole season, since each round ends with one that any plant can afford.
fn all_season(round: Str) -> Text { "{round}0".repeat(80) }

// These are fixed so that every run has long records, empty pitchers and days with no visitor.
test "a spectator agrees with every line of a whole season" with scenarios {
  round = each("", "321", "11322", "333333333333")
  seed = each(0..3)
  with_tool(() => { _ = play(u64(seed), all_season(round)) })
}

test "a spectator agrees with any whole season, in which every shrew comes" (
  seed: u8,
  round: [Offer; 6],
) with scenarios {
  with_tool(() => {
    report = ending(play(seed, all_season(as_script(round))))
    expect report.starts_with(" ON DAY 20\n") and report.count(" thinks you are ") == 4
  })
}

test "a spectator agrees with any season, wherever the input ends" (seed: u64, offers: List<Offer>)
    with scenarios {
  with_tool(() => { _ = play(seed, as_script(offers)) })
}

test "the notes have every visit so far, shrew by shrew" with scenarios {
  with_tool(() => {
    expect play(7, "333311133333203,notes").contains("""
      * Burr is back. Record: 3- 1+ 3+ 3+
          You have 7 drops. Your offer? (0-3)
          Pip    You    3- 1-
                 Rajah  3- 1- 1+ 3-
                 Lowii  0- 0-
          Tansy  You    3- 1+ 3+ 0+
                 Rajah  3- 1-
                 Lowii  0- 0+
          Burr   You    3- 1+ 3+ 3+
                 Rajah  3- 1-
                 Lowii  0- 0+
          Moss   You    3+ 3+ 3+ 2+ 3-
                 Rajah  3- 1-
                 Lowii  0-
          You have 7 drops. Your offer? (0-3)
      """)
  })
}

test "a shrew that's elsewhere can be studied, and then no other until the next day"
    with scenarios {
  with_tool(() => {
    printed = play(7, "33331113333320,study tansy,study,3,study pip")
    expect printed.contains("""
      * Moss is back. Record: 3+ 3+ 3+ 2+
          You have 5 drops. Your offer? (0-3)
          Tansy thinks you are A METRONOME, and expects 3 drops.
            Theory     3 and 0 by turns, paid or not (1 wrong)
            Neighbors  Rajah is firm but fair, and Lowii is a miser
          You have 5 drops. Your offer? (0-3)
          You have already studied Tansy today.
          You have 5 drops. Your offer? (0-3)
      """)
    expect printed.contains("    Pip thinks you are FIRM BUT FAIR, and expects 1 drop.")
  })
}

test "a study of a stranger has a theory for every offer, and its test is owned up to"
    with scenarios {
  with_tool(() => {
    expect play(7, "study,3,quit").contains("""
      * Moss, old and trusting, finds your pitcher.
          You have 5 drops. Your offer? (0-3)
          Moss has no theory of you yet.
            Neighbors  Rajah is a stranger, and Lowii is a stranger
            Offer  Plan  New theory
            0      dash  always 0, paid or not
            1      dash  always 1, paid or not
            2      dash  always 2, paid or not
            3      dash  always 3, paid or not
          You have 5 drops. Your offer? (0-3)
          Moss laps up 3 drops and settles down. A dropping! +6 mm
          Moss was testing you.
        Tansy gets 0 drops from Lowii, and dashes.
      """)
  })
}

test "a test is only owned up to if the plans were seen at that visit" with scenarios {
  // At the last two of these prompts Moss and then Tansy come, on one day, and each is testing.
  earlier = "333311133333"
  with_tool(() => {
    expect play(7, "{earlier},study moss,20").contains("Moss was testing you.")
    expect play(7, "{earlier},2,study tansy,0").contains("Tansy was testing you.")
    expect not play(7, "{earlier},notes,20").contains("was testing")
    expect not play(7, "{earlier},study tansy,20").contains("was testing")
    expect not play(7, "{earlier},study pip,study,2,study,0").contains("was testing")
  })
}

// What's left of a game without the prompts, and all else that's indented like them. That still has
// every morning, every neighbor's visit, each record that a visitor comes with, and the report.
fn outline(printed: Str) -> Text {
  (days, _) = printed.cut_text("THE SEASON ENDS")
  days.lines().filter(line => not line.starts_with("    ")).join("\n") + ending(printed)
}

// The spectator agrees with the game, and it's the season that the offers alone would have given.
fn expect_true_and_harmless(seed: u64, script: Str) {
  offers = script.split(',').filter(part => part.parse_digits(10) is not none).join(",")
  expect outline(play(seed, script)) == outline(transcript(seed, keystrokes(offers)))
}

// A line of a script, in a form that can be drawn at random.
type Request = offer(Offer) | study(Regular?) | notes | theories

fn Request.line(self) -> Text {
  match self {
    :offer(offer) => "{offer}"
    :study(none) => "study"
    :study(some(shrew)) => "study {shrew.title}"
    :notes => "notes"
    :theories => "theories"
  }
}

test "whatever the player looks at is true, and changes nothing" (seed: u64, typed: List<Request>)
    with scenarios {
  with_tool(() => expect_true_and_harmless(seed, typed.map(request => request.line()).join(",")))
}

test "looking before every offer of a whole season is true, and changes nothing" with scenarios {
  // Whichever study comes first takes the day's one shrew.
  looks = each("study,study pip,notes", "study burr,study", "theories,study,theories")
  round = each("321", "333313")
  seed = each(0..2)
  script = all_season(round).char_list().map(offer => "{looks},{offer}").join(",")
  with_tool(() => expect_true_and_harmless(u64(seed), script))
}

// Which of the player's offers it is. A season has about 40.
type Turn = Int where 0 <= it < 40

// Drawn requests are mostly few and busy. Here the studies are far apart, so the list gets old.
test "the list is true at every prompt of a whole season, whenever each shrew was studied" (
  seed: u64,
  round: [Offer; 3],
  study_times: [Turn; 4],
) with scenarios {
  var script = ""
  for turn, offer in all_season(as_script(round)).char_list() {
    for shrew in Regular.all {
      if study_times[Int(shrew)] == turn { script.add("study {shrew.title},") }
    }

    script.add("theories,{offer},")
  }

  with_tool(() => { _ = play(seed, script) })
}

test "the day's shrew can be studied again, before its reply and after it" with scenarios {
  with_tool(() => {
    printed = play(7, "notes,3, STUDY ,study,3,study,study burr,notes,3")
    expect printed.count("    Burr has no theory of you yet.") == 2
    expect printed.contains("""
      * Pip, young and hasty, finds your pitcher.
          You have 4 drops. Your offer? (0-3)
          You have already studied Burr today.
          You have 4 drops. Your offer? (0-3)
          Burr thinks you are A PUSHOVER, and expects 3 drops.
            Theory     always 3, paid or not (0 wrong)
            Neighbors  Rajah is a stranger, and Lowii is a miser
      """)
    expect printed.ends_with("You grew 6 mm. {no_winner}\n")
  })
}

test "a typo doesn't use up the day's study, and the day's shrew may come later" with scenarios {
  typos = "study Rajah,study pip moss,studypip,notes pip,s"
  refusal =
    "    Type a number from 0 to 3, or help, or quit.\n    You have 7 drops. Your offer? (0-3)\n"
  with_tool(() => {
    printed = play(7, "3,{typos},Study  PIP,study,3,study,help,3")
    expect printed.contains(
      refusal.repeat(5) + """
            Pip has no theory of you yet.
              Neighbors  Rajah is a stranger, and Lowii is a miser
            You have 7 drops. Your offer? (0-3)
            You have already studied Pip today.
            You have 7 drops. Your offer? (0-3)
            Burr laps up 3 drops and flees. No dropping.
          Moss gets 3 drops from Rajah, and dashes.
        * Pip, young and hasty, finds your pitcher.
            You have 4 drops. Your offer? (0-3)
            Pip has no theory of you yet.
              Neighbors  Rajah is a stranger, and Lowii is a miser
              Offer  Plan  New theory
              0      dash  always 0, paid or not
              1      dash  always 1, paid or not
              2      dash  always 2, paid or not
              3      dash  always 3, paid or not
        """
    )
    expect printed.ends_with("You grew 6 mm. {no_winner}\n")
  })
}

test "there's a row for each offer that the plant can afford, and a refusal doesn't hide a test"
    with scenarios {
  with_tool(() => {
    printed = play(7, "333311133333,study,32,study,0,study tansy,3")
    expect printed.contains("""
      * Moss is back. Record: 3+ 3+ 3+
          You have 2 drops. Your offer? (0-2)
          Moss thinks you are A PUSHOVER, and expects 3 drops.
            Theory     always 3, paid or not (0 wrong)
            Neighbors  Rajah is firm but fair, and Lowii is a miser
            Offer  Plan  New theory
            0      dash  the same
            1      dash  the same
            2      dash  the same
          You have 2 drops. Your offer? (0-2)
          You don't have that much nectar.
          You have 2 drops. Your offer? (0-2)
          Moss laps up 2 drops, looks put out, and settles down. A dropping! +6 mm
          Moss was testing you.
      """)
    expect printed.ends_with("You grew 63 mm. {no_winner}\n")
  })
}

test "a shrew expects what its theory says, even of an empty pitcher" with scenarios {
  with_tool(() => {
    printed = play(7, "3333111333332,study,0,study,3,notes")
    expect printed.contains("""
      * Tansy is back. Record: 3- 1+ 3+
          You have 0 drops. Your offer? (only 0)
          Tansy thinks you are FIRM BUT FAIR, and expects 3 drops.
            Theory     3, but 1 after each dash (0 wrong)
            Neighbors  Rajah is firm but fair, and Lowii is a miser
            Offer  Plan  New theory
            0      dash  3 and 0 by turns, paid or not
          You have 0 drops. Your offer? (only 0)
          Tansy licks a dry lid, looks put out, and deigns to sit. A dropping! +6 mm
          Tansy was testing you.
      """)
    expect printed.ends_with("You grew 63 mm. {no_winner}\n")
  })
}

test "a player who studies all season sees each theory before it's taken up" with scenarios {
  script = "study,333,study,3,study,131,study,01,study,1,study,2,study,1,study,33,study,"
    + "1331,study,032,study,0,study,3,study,0,study,13,study,1,study,0,study,13,study,3"
  with_tool(() => {
    printed = play(0, script)
    expect printed.contains("""
      * Moss is back. Record: 3+ 3- 0+ 1+ 2+
          You have 9 drops. Your offer? (0-3)
          Moss thinks you are FIRM BUT FAIR, and expects 3 drops.
            Theory     3, but 0 after each dash (2 wrong)
            Neighbors  Rajah is wary, and Lowii is firm but fair
            Offer  Plan  New theory
            0      dash  3 until the first dash, and then 0 for good
            1      dash  3 until the first dash, and then 1 for good
            2      dash  3 until the first dash, and then 2 for good
            3      pay   the same
          You have 9 drops. Your offer? (0-3)
          Moss laps up 3 drops and settles down. A dropping! +6 mm
      """)
    expect printed.count(" was testing you.") == 1
    expect printed.ends_with("You grew 140 mm. You are the tallest pitcher on the ridge!\n")
  })
}

test "on the last day a study shows a dash for every offer" with scenarios {
  with_tool(() => {
    printed = play(7, "3333111333332033310320133133313313333,study,131")
    expect printed.contains("""
          Tansy thinks you are FIRM BUT FAIR, and expects 1 drop.
            Theory     3, but 1 after each dash (1 wrong)
            Neighbors  Rajah is firm but fair, and Lowii is wary
            Offer  Plan  New theory
            0      dash  the same
            1      dash  the same
            2      dash  the same
            3      dash  the same
      """)
    expect printed.ends_with("You grew 167 mm. You are the tallest pitcher on the ridge!\n")
  })
}

// What each list of theories in a game says of one shrew, with any note on the same line.
fn listed(printed: Str, shrew: Regular) -> List<Text> {
  lines = printed.replace("\n           (", " (").lines().map(line => "{line}")
  var entries = List<Text>()
  for at, line in lines {
    if line.starts_with("    Pip    ") and lines[at + 1].starts_with("    Tansy  ") {
      entries.push(lines[at + Int(shrew)][11..])
    }
  }

  entries
}

const pushover = "a pushover: always 3, paid or not"
const firm = "firm but fair: 3, but 1 after each dash"
const last_visit = "(before its last visit to you)"

test "the list doesn't show that a second shrew has changed its mind" with scenarios {
  with_tool(() => {
    // Pip is studied on day 3, and changes its mind on day 4. Burr is day 5's shrew.
    printed = play(7, "333,study pip,31,theories,study,theories,113,study pip,theories")
    expect listed(printed, :pip) == ["{pushover} {last_visit}", "{pushover} {last_visit}", firm]
  })
}

test "the list keeps the theory that an offer led to just if the plans showed it" with scenarios {
  with_tool(() => {
    // Moss is studied on day 1 and Pip on day 2, before either has drunk. Only Moss showed plans.
    printed = play(7, "study,3,study pip,33,theories")
    expect listed(printed, :moss) == [pushover]
    expect listed(printed, :pip) == ["had no theory of you {last_visit}"]
  })
}

test "the list is up to date on the day's shrew, and keeps what it has shown" with scenarios {
  with_tool(() => {
    // Tansy is studied at the first of day 5's three prompts, and comes at the second.
    printed = play(7, "33331,study tansy,1,theories,1,theories,3,theories")
    expect listed(printed, :tansy) == [pushover, firm, firm]
  })
}

test "the list starts empty, and a stranger that's studied has no theory yet" with scenarios {
  with_tool(() => {
    printed = play(7, "theories,study,theories")
    expect listed(printed, :moss) == ["not studied", "no theory of you yet"]
    expect printed.contains("""
          You have 5 drops. Your offer? (0-3)
          Pip    not studied
          Tansy  not studied
          Burr   not studied
          Moss   no theory of you yet
          You have 5 drops. Your offer? (0-3)
      """)
  })
}

test "a typo gets no list, and a study that's refused doesn't count" with scenarios {
  typos = "theory,theories pip,t"
  with_tool(() => {
    printed = play(7, "3,{typos}, THEORIES ,study moss,study,Theories,notes,help,theories")
    expect printed.count("    Type a number from 0 to 3, or help, or quit.") == 3
    expect printed.contains("    You have already studied Moss today.")
    expect listed(printed, :burr) == ["not studied", "not studied", "not studied"]
    expect listed(printed, :moss) == ["not studied", pushover, pushover]
  })
}

test "the list keeps earlier days' studies, and doesn't use up today's" with scenarios {
  with_tool(() => {
    printed = play(7, "3,study moss,33,study burr,theories,3,theories,study tansy,theories")
    expect listed(printed, :pip) == ["not studied", "not studied", "not studied"]
    expect listed(printed, :tansy) == ["not studied", "not studied", pushover]
    expect listed(printed, :burr) == [pushover, pushover, pushover]
    expect listed(printed, :moss) == [pushover, pushover, pushover]
  })
}

test "a later study replaces an earlier one in the list" with scenarios {
  with_tool(() => {
    expect play(7, "study,333,study moss,3,study,1,study pip,theories").contains("""
          Pip    firm but fair: 3, but 1 after each dash
          Tansy  not studied
          Burr   not studied
          Moss   a pushover: always 3, paid or not
      """)
  })
}

test "the list shows no plans, so a test isn't owned up to" with scenarios {
  with_tool(() => {
    // Tansy is testing when it gets the 0.
    printed = play(7, "3333111333332,theories,0,study tansy,theories")
    expect not printed.contains("was testing")
    expect listed(printed, :tansy) == ["not studied", "a metronome: 3 and 0 by turns, paid or not"]
  })
}

test "on the last day the list has all four shrews, if each has been studied" with scenarios {
  script = "323310111330133013103003232,"
    + "study pip,3,study moss,1,study tansy,1,study burr,theories,3330"
  with_tool(() => {
    printed = play(186, script)
    expect printed.contains("""
          Pip    firm but fair: 2, but 1 after each dash
          Tansy  quick to judge: 2 at first, 3 after a payment, 1 after a dash
          Burr   firm but fair: 3, but 1 after each dash
          Moss   a metronome: 3 and 0 by turns, paid or not
      """)
    expect printed.ends_with("You grew 160 mm. You are the tallest pitcher on the ridge!\n")
  })
}

test "a stranger that has since drunk isn't listed as having no theory yet" with scenarios {
  old_entry =
    "    Pip    had no theory of you\n           (before its last visit to you)\n    Tansy  "
  with_tool(() => {
    // At the second list Pip is back, but its visit doesn't count until the offer is poured.
    expect play(7, "study pip,333,theories,3,theories").count(old_entry) == 2
  })
}

test "a theory from before a shrew's last visit has a note, until it's studied again"
    with scenarios {
  with_tool(() => {
    printed = play(7, "3,study moss,3333330,theories,study moss,theories")
    expect printed.contains("""
          Burr   not studied
          Moss   a pushover: always 3, paid or not
                 (before its last visit to you)
          You have 8 drops. Your offer? (0-3)
          Moss thinks you are ALL BAIT, and expects 0 drops.
      """)
    expect printed.contains("""
          Burr   not studied
          Moss   all bait: 3 to a stranger, and 0 ever after
          You have 8 drops. Your offer? (0-3)
      """)
  })
}

test "a note counts each offer that's poured, and no refusal or visit to a neighbor"
    with scenarios {
  script =
    "3,study moss,333111,theories,3,study tansy,33,study moss,theories,333,theories," + "2,theories"
  with_tool(() => {
    // Moss is waiting at the first three lists, and the last 3 is refused.
    printed = play(7, script)
    expect listed(printed, :moss) == [
      pushover,
      "{pushover} {last_visit}",
      "{pushover} (before its last 2 visits to you)",
      "{pushover} (before its last 3 visits to you)",
    ]
    expect listed(printed, :tansy) == ["not studied", firm, firm, firm]
  })
}

test "a visit gets no note if its theory was shown in the plans, or in that day's list"
    with scenarios {
  with_tool(() => {
    expect listed(play(7, "3333,study,1,theories"), :pip) == [firm]

    // Tansy is studied on day 5 before it comes, and the last list in each game is on day 6.
    expect listed(play(7, "33331,study tansy,11,theories,3,theories"), :tansy) == [firm, firm]
    expect listed(play(7, "33331,study tansy,113,theories"), :tansy) == ["{pushover} {last_visit}"]
  })
}

test "the list has eight lines when every theory is old" with scenarios {
  script = "study burr,3,study moss,33,study pip,3,study tansy,"
    + "11133333203331032013313331331333313,theories,1"
  with_tool(() => {
    printed = play(7, script)
    expect printed.contains("""
          Pip    a pushover: always 3, paid or not
                 (before its last 8 visits to you)
          Tansy  a pushover: always 3, paid or not
                 (before its last 8 visits to you)
          Burr   had no theory of you
                 (before its last 13 visits to you)
          Moss   a pushover: always 3, paid or not
                 (before its last 7 visits to you)
      """)
    expect printed.ends_with("You grew 167 mm. You are the tallest pitcher on the ridge!\n")
  })
}

test "a player who is level with the taller neighbor ties" with scenarios {
  script =
    "2323130122230112333,study,33,study,3,study moss,23,study pip,3,theories,323,theories,2313"
  with_tool(() => {
    printed = play(2, script)
    for nickname in ["A SULKER", "PATIENT", "A HAGGLER"] {
      expect ending(printed).contains(" thinks you are {nickname}.\n")
    }

    expect printed.ends_with("""
      You        32           71         14           27  111 mm
      Rajah      34           75         15           21  111 mm
      Lowii      14           10          2           81   93 mm

      You grew 111 mm. You tie for tallest on the ridge.

      """)
  })
}

test "a player who is level with the shorter neighbor has been outgrown by one" with scenarios {
  script = "322231212110203,study pip,3,study moss,theories,321,study,notes,303"
  with_tool(() => {
    printed = play(184, script)
    for nickname in ["NEARLY A SAINT", "SLOW TO FORGIVE"] {
      expect ending(printed).contains(" thinks you are {nickname}.\n")
    }

    expect printed.ends_with("""
      You        22           40          9           54  108 mm
      Rajah      13           13          5           78  108 mm
      Lowii      45           85         30           15  195 mm

      You grew 108 mm. One neighbor has outgrown you.

      """)
  })
}

test "a refused offer doesn't age the list, or free the day's study" with scenarios {
  with_tool(() => {
    printed = play(7, "333311133333,study,3,theories,study tansy,2,theories,0,theories")
    expect printed.contains("    You don't have that much nectar.")
    expect printed.contains("    You have already studied Moss today.")
    expect listed(printed, :moss) == [pushover, pushover, pushover]
    expect printed.ends_with("You grew 63 mm. {no_winner}\n")
  })
}

test "a line may end with CR LF, and the last one with nothing" with scenarios {
  with_tool(() => {
    printed = transcript(7, "\r\n4\r\n-1\r\n1 2\r\nH\r\n?\r\n02\r\n\t3 \r\n1")
    expect printed == play(7, " ,4,-1,1 2,help,help,231")
    expect printed.count("    Type a number from 0 to 3, or help, or quit.") == 4
    expect printed.ends_with("You grew 6 mm. {no_winner}\n")
  })
}

test "the largest seed has a season" with scenarios {
  with_tool(() => {
    printed = play(18446744073709551615, "2,study,10")
    expect printed.starts_with("NECTAR FOR DROPPINGS (season 18446744073709551615)\n")
    expect printed.ends_with("You grew 3 mm. {no_winner}\n")
  })
}

test "a seed that's too large, or isn't a number, starts no game" with scenarios {
  (seed, complaint) = each(("18446744073709551616", "range"), ("soon", "integer"))
  with_tool(() => {
    outcome = run_command("--seed {seed}", input: "3\n")
    expect outcome.exit_code == 2 and outcome.stdout == "" and outcome.stderr.contains(complaint)
  })
}

test "--help lists the options, and starts no game" with scenarios {
  with_tool(() => {
    outcome = run_command("--help", input: "3\n")
    expect outcome.exit_code == 0
    expect outcome.stdout == """
      usage: nectar [options]
      Nectar for Droppings: trade with tree shrews who study your habits.
        --seed N  replay the season that has this number
        -h, --help

      """
  })
}
