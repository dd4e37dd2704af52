// These tests run the real main on a simulated machine.
import server/scenarios { becomes_true, run_command, start_command }
import ./habit { Offer }
import ./spectator { Regular, Request }

fn with_tool(scene: fn()) { scenarios.run(main, autostart: false, scene) }

// What a season prints when the player types this.
fn transcript(input: [u8], seed: u64 = 7) -> Text {
  outcome = run_command("--seed {seed}", input: input)
  expect outcome.exit_code == 0 and outcome.stderr == ""
  outcome.stdout
}

fn ending(transcript: Str) -> Text {
  (_, rest) = transcript.cut_text("THE SEASON ENDS")
  rest else panic("every game has a report")
}

test "the first days of a season" with scenarios {
  with_tool(() => {
    expect transcript("3\n3\n3\n").contains("""
      Day 2 of 20. You 6 mm, Rajah 1 mm, Lowii 1 mm.
        Tansy gets 3 drops from Rajah, and dashes.
      * Burr, terrified of eagles, finds your pitcher.
          You have 7 drops. Your offer? (0-3)
          Burr laps up 3 drops and flees. No dropping.
        Moss gets 3 drops from Rajah, and dashes.
      """)
  })
}

test "a returning shrew shows its record, and its surprise" with scenarios {
  with_tool(() => {
    expect transcript("3\n3\n3\n3\n0\n").contains("""
      * Pip is back. Record: 3-
          You have 8 drops. Your offer? (0-3)
          Pip licks a dry lid, looks put out, and bolts. No dropping.
      """)
  })
}

test "the report counts what was given and gained" with scenarios {
  with_tool(() => {
    expect ending(transcript("3\n3\n3\n3\n0\n2\n2\n2\n0\n0\n3\n")).contains("""
             visits  drops given  droppings  spare drops  growth
      You        11           21          5           20   50 mm
      Rajah      19           39          9            9   63 mm
      Lowii       7            0          2           41   53 mm

      You grew 50 mm. The season was cut short, so there is no winner.
      """)
  })
}

test "a season ends after its last day, or when the player leaves" with scenarios {
  with_tool(() => {
    expect ending(transcript("1\n".repeat(80))).starts_with(" ON DAY 20\n")
    expect ending(transcript("")).starts_with(" ON DAY 1\n")
    expect transcript("3\n QUIT \n3\n3\n") == transcript("3\n")
  })
}

// Each digit is an offer, on a line of its own.
fn offer_lines(digits: Str) -> Text { digits.char_list().map(digit => "{digit}\n").join("") }

// The player makes these offers and then leaves, in each of the ways that there are.
fn expect_ending(seed: u64, offers: Str, day: Int, heights: [Int], last_line: Str) {
  printed = transcript(offer_lines(offers), seed)
  for leaving in ["quit\n", "q\n"] {
    expect transcript(offer_lines(offers) + leaving, seed) == printed
  }

  lines = ending(printed).lines()
  expect lines[0] == " ON DAY {day}"
  for id, height in heights { expect lines.last_items(5)[id].ends_with(" {height} mm") }
  expect lines.last() == last_line
  spectator.watch(printed, offers.bytes.map(digit => Request.offer(Offer(digit - '0'))))
}

const no_winner = "The season was cut short, so there is no winner."

test "a season that's cut short has no winner, if the player is ahead, level or behind"
    with scenarios {
  with_tool(() => {
    expect_ending(7, "3", 2, [6, 1, 1], "You grew 6 mm. {no_winner}")
    expect_ending(7, "", 1, [0, 0, 0], "You grew 0 mm. {no_winner}")
    expect_ending(1, "0000", 8, [31, 47, 44], "You grew 31 mm. {no_winner}")
  })
}

test "leaving on day 19 gets no verdict, and leaving on day 20 gets the final one" with scenarios {
  offers = "3333131113313313313203313333"
  won = "You grew 131 mm. You are the tallest pitcher on the ridge!"
  with_tool(() => {
    expect_ending(0, offers, 19, [124, 100, 106], "You grew 124 mm. {no_winner}")
    expect_ending(0, offers + "13", 20, [131, 108, 108], won)

    // This answers the last prompt too.
    expect_ending(0, offers + "130", 20, [131, 108, 108], won)
  })
}

// The last visit to this player is on day 18, so the line after its offer is never read.
test "a quit that's still waiting when the season ends has no effect" with scenarios {
  lost = "You grew 103 mm. You are in the shade of both your neighbors."
  with_tool(() => expect_ending(1, "0".repeat(13), 20, [103, 179, 107], lost))
}

test "a typo or a call for help costs nothing" with scenarios {
  typo = each("", "4", "-1", "1 2", "two", "99999999999999999999999", "é", "help")
  with_tool(() => {
    expect ending(transcript("{typo}\n3\r\n{typo}\n 2 \n1")) == ending(transcript("3\n2\n1\n"))
  })
}

test "the rules are told at the start and on request, with the game's real numbers" with scenarios {
  rule = each(
    "Rajah and Lowii, in 20 days.",
    "Offer each visitor 0 to 3 drops.",
    "A dropping grows you 6 mm.",
    "You brew 5 drops a day and hold 9. Each drop that won't fit grows you 1 mm.",
    "dashed.\n- Type study to read a visitor's mind, or study NAME. You get one shrew a day.\n",
    "- Type notes to see every visit so far, shrew by shrew.\n- Type theories ",
    "- Type theories to see what the shrews that you have studied think of you.\n- Type help ",
  )
  with_tool(() => {
    expect transcript("").count(rule) == 1
    expect transcript("help\n").count(rule) == 2
    expect transcript("oops\n").count(rule) == 1
  })
}

test "any bytes at all are survived" (input: List<u8>) with scenarios {
  with_tool(() => { expect transcript(input).contains("You grew") })
}

test "an offer that the plant can't afford is refused, and costs nothing" with scenarios {
  with_tool(() => {
    // The occasional 0 gets the player past each run of refusals.
    lavish = transcript("3\n3\n3\n3\n3\n3\n3\n3\n3\n0\n".repeat(20))
    lines = lavish.lines()
    var accepted = ""
    for at, line in lines {
      if line.contains("You don't have that much nectar.") {
        expect not lines[at - 1].contains("(0-3)") and lines[at + 1] == lines[at - 1]
      }

      if line.contains("laps up 3") { accepted.add("3\n") }
      if line.contains("licks a dry lid") { accepted.add("0\n") }
    }

    expect lavish.contains("You don't have that much nectar.")
    expect ending(transcript(accepted)) == ending(lavish)
  })
}

test "each prompt is printed before its answer is read" with scenarios {
  with_tool(() => {
    game = start_command("--seed 7")
    expect becomes_true(1s, () => game.stdout().ends_with("You have 5 drops. Your offer? (0-3)\n"))
    game.type_text("3\n")
    expect becomes_true(1s, () => game.stdout().ends_with("You have 7 drops. Your offer? (0-3)\n"))
    game.type_text("quit\n")
    expect game.wait_for_exit(1s) == 0
  })
}

test "a season that's drawn by chance can be replayed by its number" with scenarios {
  with_tool(() => {
    first = run_command("", input: "2\n0\n3\n").stdout
    seed = first.lines()[0].trim_prefix("NECTAR FOR DROPPINGS (season ").trim_suffix(")")
    expect run_command("--seed {seed}", input: "2\n0\n3\n").stdout == first
    expect run_command("").stdout.lines()[0] != first.lines()[0]
    expect run_command("--seed soon").exit_code == 2
  })
}

type Typed = Int where 0 <= it <= 3

test "the report agrees with what the player saw happen" (seed: u8, offers: [Typed; 6])
    with scenarios {
  with_tool(() => {
    input = (offers.map(offer => "{offer}\n").join("") + "0\n").repeat(80)
    lines = run_command("--seed {seed}", input: input).stdout.lines()
    var droppings = 0, poured = 0
    for name in ["Pip", "Tansy", "Burr", "Moss"] {
      var record = "  Record    "
      for line in lines {
        told = line.strip_prefix("    {name} ") else continue
        drunk = if told.strip_prefix("laps up ") is some(rest) { Int(rest[0] - '0') } else { 0 }
        paid = told.contains("A dropping!")
        record.add(" {drunk}{if paid { "+" } else { "-" }}")
        poured += drunk
        if paid { droppings += 1 }
      }

      heading = lines.find_where(line => line.starts_with("{name} thinks")) else panic("no theory")
      expect lines[heading..].first_where(line => line.starts_with("  Record")) == record
    }

    row = lines.first_where(line => line.starts_with("You   ")) else panic("no table")
    [_, _, given, gained, spare, growth, _] = row.words().list() else panic("a short row")
    expect given == "{poured}" and gained == "{droppings}"
    leaves = spare.to_int() else panic("not a number")
    expect growth == "{6 * droppings + leaves}"
    expect 0 <= 20 * 5 - poured - leaves <= 9
  })
}

// Returns what the game printed, once the spectator has agreed with it.
fn watch_requests(seed: u64, typed: [Request]) -> Text {
  printed = transcript(typed.map(request => request.line()).join(""), seed)
  spectator.watch(printed, typed)
  printed
}

fn watch_game(seed: u64, typed: [Offer]) {
  _ = watch_requests(seed, typed.map(offer => Request.offer(offer)))
}

// Enough offers for a whole season, since each round ends with one that any plant can afford.
fn all_season(round: [Offer]) -> List<Offer> { List.filled(80, round + [0]).join([]) }

// These are fixed so that every run has long records, empty pitchers and days with no visitor.
test "a spectator agrees with every line of a whole season" with scenarios {
  rounds: List<List<Offer>> = [[], [3, 2, 1], [1, 1, 3, 2, 2], List.filled(12, 3)]
  round = each(rounds)
  seed = each(0..3)
  with_tool(() => watch_game(u64(seed), all_season(round)))
}

test "a spectator agrees with any season, wherever the input ends" (seed: u64, typed: List<Offer>)
    with scenarios {
  with_tool(() => watch_game(seed, typed))
}

test "the notes have every visit so far, shrew by shrew" with scenarios {
  with_tool(() => {
    expect transcript(offer_lines("333311133333203") + "notes\n").contains("""
      * Burr is back. Record: 3- 1+ 3+ 3+
          You have 7 drops. Your offer? (0-3)
          Pip    You    3- 1-
                 Rajah  3- 1- 1+ 3-
                 Lowii  0- 0-
          Tansy  You    3- 1+ 3+ 0+
                 Rajah  3- 1-
                 Lowii  0- 0+
          Burr   You    3- 1+ 3+ 3+
                 Rajah  3- 1-
                 Lowii  0- 0+
          Moss   You    3+ 3+ 3+ 2+ 3-
                 Rajah  3- 1-
                 Lowii  0-
          You have 7 drops. Your offer? (0-3)
      """)
  })
}

test "a shrew that's elsewhere can be studied, and then no other until the next day"
    with scenarios {
  with_tool(() => {
    printed = transcript(offer_lines("33331113333320") + "study tansy\nstudy\n3\nstudy pip\n")
    expect printed.contains("""
      * Moss is back. Record: 3+ 3+ 3+ 2+
          You have 5 drops. Your offer? (0-3)
          Tansy thinks you are A METRONOME, and expects 3 drops.
            Theory     3 and 0 by turns, paid or not (1 wrong)
            Neighbors  Rajah is firm but fair, and Lowii is a miser
          You have 5 drops. Your offer? (0-3)
          You have already studied Tansy today.
          You have 5 drops. Your offer? (0-3)
      """)
    expect printed.contains("    Pip thinks you are FIRM BUT FAIR, and expects 1 drop.")
  })
}

test "a study of a stranger has a theory for every offer, and its test is owned up to"
    with scenarios {
  with_tool(() => {
    expect transcript("study\n3\nquit\n").contains("""
      * Moss, old and trusting, finds your pitcher.
          You have 5 drops. Your offer? (0-3)
          Moss has no theory of you yet.
            Neighbors  Rajah is a stranger, and Lowii is a stranger
            Offer  Plan  New theory
            0      dash  always 0, paid or not
            1      dash  always 1, paid or not
            2      dash  always 2, paid or not
            3      dash  always 3, paid or not
          You have 5 drops. Your offer? (0-3)
          Moss laps up 3 drops and settles down. A dropping! +6 mm
          Moss was testing you.
        Tansy gets 0 drops from Lowii, and dashes.
      """)
  })
}

test "a test is only owned up to if the plans were seen at that visit" with scenarios {
  // At the last two of these prompts Moss and then Tansy come, on one day, and each is testing.
  earlier = offer_lines("333311133333")
  with_tool(() => {
    expect transcript(earlier + "study moss\n2\n0\n").contains("Moss was testing you.")
    expect transcript(earlier + "2\nstudy tansy\n0\n").contains("Tansy was testing you.")
    expect not transcript(earlier + "notes\n2\n0\n").contains("was testing")
    expect not transcript(earlier + "study tansy\n2\n0\n").contains("was testing")
    expect not transcript(earlier + "study pip\nstudy\n2\nstudy\n0\n").contains("was testing")
  })
}

// What's left of a game without the prompts, and all else that's indented like them. That still has
// every morning, every neighbor's visit, each record that a visitor comes with, and the report.
fn outline(printed: Str) -> Text {
  (days, _) = printed.cut_text("THE SEASON ENDS")
  days.lines().filter(line => not line.starts_with("    ")).join("\n") + ending(printed)
}

// The spectator agrees with the game, and it's the season that the offers alone would have given.
fn expect_true_and_harmless(seed: u64, typed: [Request]) {
  offers = typed.filter(request => request is :offer(_)).map(request => request.line()).join("")
  expect outline(watch_requests(seed, typed)) == outline(transcript(offers, seed))
}

test "whatever the player looks at is true, and changes nothing" (seed: u64, typed: List<Request>)
    with scenarios {
  with_tool(() => expect_true_and_harmless(seed, typed))
}

test "looking before every offer of a whole season is true, and changes nothing" with scenarios {
  // Whichever study comes first takes the day's one shrew.
  looks: List<Request> = each(
    [:study(none), :study(:pip), :notes],
    [:study(:burr), :study(none)],
    [:theories, :study(none), :theories],
  )
  round: List<Offer> = each([3, 2, 1], [3, 3, 3, 3, 1, 3])
  seed = each(0..2)
  typed = all_season(round).flat_map(offer => looks + [:offer(offer)])
  with_tool(() => expect_true_and_harmless(u64(seed), typed))
}

// Which of the player's offers it is. A season has about 40.
type Turn = Int where 0 <= it < 40

// Drawn requests are mostly few and busy. Here the studies are far apart, so the list gets old.
test "the list is true at every prompt of a whole season, whenever each shrew was studied" (
  seed: u64,
  round: [Offer; 3],
  study_times: [Turn; 4],
) with scenarios {
  var typed = List<Request>()
  for turn, offer in all_season(round) {
    for shrew in Regular.all {
      if study_times[Int(shrew)] == turn { typed.push(:study(shrew)) }
    }

    typed.append([:theories, :offer(offer)])
  }

  with_tool(() => { _ = watch_requests(seed, typed) })
}

// Plays the commands, which have commas between them. A run of digits is an offer for each digit.
fn watch_commands(seed: u64, commands: Str) -> Text {
  var input = "", typed = List<Request>()
  for command in commands.split(',') {
    match command.lower_ascii().words().list() {
      ["notes"] => typed.push(:notes)
      ["theories"] => typed.push(:theories)
      ["study"] => typed.push(:study(none))
      ["study", name] => typed.push(:study(Regular.from_name(name) else panic("no such shrew")))
      else => for digit in command.bytes { typed.push(:offer(Offer(digit - '0'))) }
    }

    input.add(if command[0].is_digit() { offer_lines(command) } else { "{command}\n" })
  }

  printed = transcript(input, seed)
  spectator.watch(printed, typed)
  printed
}

test "the day's shrew can be studied again, before its reply and after it" with scenarios {
  with_tool(() => {
    printed = watch_commands(7, "notes,3, STUDY ,study,3,study,study burr,notes,3")
    expect printed.count("    Burr has no theory of you yet.") == 2
    expect printed.contains("""
      * Pip, young and hasty, finds your pitcher.
          You have 4 drops. Your offer? (0-3)
          You have already studied Burr today.
          You have 4 drops. Your offer? (0-3)
          Burr thinks you are A PUSHOVER, and expects 3 drops.
            Theory     always 3, paid or not (0 wrong)
            Neighbors  Rajah is a stranger, and Lowii is a miser
      """)
    expect printed.ends_with("You grew 6 mm. {no_winner}\n")
  })
}

test "a typo doesn't use up the day's study, and the day's shrew may come later" with scenarios {
  typos = "study Rajah\nstudy pip moss\nstudypip\nnotes pip\ns\n"
  refusal =
    "    Type a number from 0 to 3, or help, or quit.\n    You have 7 drops. Your offer? (0-3)\n"
  with_tool(() => {
    printed = transcript("3\n{typos}Study  PIP\nstudy\n3\nstudy\nhelp\n3\n")
    expect printed.contains(
      refusal.repeat(5) + """
            Pip has no theory of you yet.
              Neighbors  Rajah is a stranger, and Lowii is a miser
            You have 7 drops. Your offer? (0-3)
            You have already studied Pip today.
            You have 7 drops. Your offer? (0-3)
            Burr laps up 3 drops and flees. No dropping.
          Moss gets 3 drops from Rajah, and dashes.
        * Pip, young and hasty, finds your pitcher.
            You have 4 drops. Your offer? (0-3)
            Pip has no theory of you yet.
              Neighbors  Rajah is a stranger, and Lowii is a miser
              Offer  Plan  New theory
              0      dash  always 0, paid or not
              1      dash  always 1, paid or not
              2      dash  always 2, paid or not
              3      dash  always 3, paid or not
        """
    )
    expect printed.ends_with("You grew 6 mm. {no_winner}\n")
  })
}

test "there's a row for each offer that the plant can afford, and a refusal doesn't hide a test"
    with scenarios {
  with_tool(() => {
    printed = watch_commands(7, "333311133333,study,32,study,0,study tansy,3")
    expect printed.contains("""
      * Moss is back. Record: 3+ 3+ 3+
          You have 2 drops. Your offer? (0-2)
          Moss thinks you are A PUSHOVER, and expects 3 drops.
            Theory     always 3, paid or not (0 wrong)
            Neighbors  Rajah is firm but fair, and Lowii is a miser
            Offer  Plan  New theory
            0      dash  the same
            1      dash  the same
            2      dash  the same
          You have 2 drops. Your offer? (0-2)
          You don't have that much nectar.
          You have 2 drops. Your offer? (0-2)
          Moss laps up 2 drops, looks put out, and settles down. A dropping! +6 mm
          Moss was testing you.
      """)
    expect printed.ends_with("You grew 63 mm. {no_winner}\n")
  })
}

test "a shrew expects what its theory says, even of an empty pitcher" with scenarios {
  with_tool(() => {
    printed = watch_commands(7, "3333111333332,study,0,study,3,notes")
    expect printed.contains("""
      * Tansy is back. Record: 3- 1+ 3+
          You have 0 drops. Your offer? (only 0)
          Tansy thinks you are FIRM BUT FAIR, and expects 3 drops.
            Theory     3, but 1 after each dash (0 wrong)
            Neighbors  Rajah is firm but fair, and Lowii is a miser
            Offer  Plan  New theory
            0      dash  3 and 0 by turns, paid or not
          You have 0 drops. Your offer? (only 0)
          Tansy licks a dry lid, looks put out, and deigns to sit. A dropping! +6 mm
          Tansy was testing you.
      """)
    expect printed.ends_with("You grew 63 mm. {no_winner}\n")
  })
}

test "a player who studies all season sees each theory before it's taken up" with scenarios {
  commands = "study,333,study,3,study,131,study,01,study,1,study,2,study,1,study,33,study,"
    + "1331,study,032,study,0,study,3,study,0,study,13,study,1,study,0,study,13,study,3"
  with_tool(() => {
    printed = watch_commands(0, commands)
    expect printed.contains("""
      * Moss is back. Record: 3+ 3- 0+ 1+ 2+
          You have 9 drops. Your offer? (0-3)
          Moss thinks you are FIRM BUT FAIR, and expects 3 drops.
            Theory     3, but 0 after each dash (2 wrong)
            Neighbors  Rajah is wary, and Lowii is firm but fair
            Offer  Plan  New theory
            0      dash  3 until the first dash, and then 0 for good
            1      dash  3 until the first dash, and then 1 for good
            2      dash  3 until the first dash, and then 2 for good
            3      pay   the same
          You have 9 drops. Your offer? (0-3)
          Moss laps up 3 drops and settles down. A dropping! +6 mm
      """)
    expect printed.count(" was testing you.") == 1
    expect printed.ends_with("You grew 140 mm. You are the tallest pitcher on the ridge!\n")
  })
}

test "on the last day a study shows a dash for every offer" with scenarios {
  with_tool(() => {
    printed = watch_commands(7, "3333111333332033310320133133313313333,study,131")
    expect printed.contains("""
          Tansy thinks you are FIRM BUT FAIR, and expects 1 drop.
            Theory     3, but 1 after each dash (1 wrong)
            Neighbors  Rajah is firm but fair, and Lowii is wary
            Offer  Plan  New theory
            0      dash  the same
            1      dash  the same
            2      dash  the same
            3      dash  the same
      """)
    expect printed.ends_with("You grew 167 mm. You are the tallest pitcher on the ridge!\n")
  })
}

// What each list of theories in a game says of one shrew, with any note on the same line.
fn listed(printed: Str, shrew: Regular) -> List<Text> {
  lines = printed.replace("\n           (", " (").lines().map(line => "{line}")
  var entries = List<Text>()
  for at, line in lines {
    if line.starts_with("    Pip    ") and lines[at + 1].starts_with("    Tansy  ") {
      entries.push(lines[at + Int(shrew)][11..])
    }
  }

  entries
}

const pushover = "a pushover: always 3, paid or not"
const firm = "firm but fair: 3, but 1 after each dash"
const last_visit = "(before its last visit to you)"

test "the list doesn't show that a second shrew has changed its mind" with scenarios {
  with_tool(() => {
    // Pip is studied on day 3, and changes its mind on day 4. Burr is day 5's shrew.
    printed = watch_commands(7, "333,study pip,31,theories,study,theories,113,study pip,theories")
    expect listed(printed, :pip) == ["{pushover} {last_visit}", "{pushover} {last_visit}", firm]
  })
}

test "the list keeps the theory that an offer led to just if the plans showed it" with scenarios {
  with_tool(() => {
    // Moss is studied on day 1 and Pip on day 2, before either has drunk. Only Moss showed plans.
    printed = watch_commands(7, "study,3,study pip,33,theories")
    expect listed(printed, :moss) == [pushover]
    expect listed(printed, :pip) == ["had no theory of you {last_visit}"]
  })
}

test "the list is up to date on the day's shrew, and keeps what it has shown" with scenarios {
  with_tool(() => {
    // Tansy is studied at the first of day 5's three prompts, and comes at the second.
    printed = watch_commands(7, "33331,study tansy,1,theories,1,theories,3,theories")
    expect listed(printed, :tansy) == [pushover, firm, firm]
  })
}

test "the list starts empty, and a stranger that's studied has no theory yet" with scenarios {
  with_tool(() => {
    printed = watch_commands(7, "theories,study,theories")
    expect listed(printed, :moss) == ["not studied", "no theory of you yet"]
    expect printed.contains("""
          You have 5 drops. Your offer? (0-3)
          Pip    not studied
          Tansy  not studied
          Burr   not studied
          Moss   no theory of you yet
          You have 5 drops. Your offer? (0-3)
      """)
  })
}

test "a typo gets no list, and a study that's refused doesn't count" with scenarios {
  typos = "theory\ntheories pip\nt\n"
  with_tool(() => {
    printed =
      transcript("3\n{typos} THEORIES \nstudy moss\nstudy\nTheories\nnotes\nhelp\ntheories\n")
    expect printed.count("    Type a number from 0 to 3, or help, or quit.") == 3
    expect printed.contains("    You have already studied Moss today.")
    expect listed(printed, :burr) == ["not studied", "not studied", "not studied"]
    expect listed(printed, :moss) == ["not studied", pushover, pushover]
  })
}

test "the list keeps earlier days' studies, and doesn't use up today's" with scenarios {
  with_tool(() => {
    printed =
      watch_commands(7, "3,study moss,33,study burr,theories,3,theories,study tansy,theories")
    expect listed(printed, :pip) == ["not studied", "not studied", "not studied"]
    expect listed(printed, :tansy) == ["not studied", "not studied", pushover]
    expect listed(printed, :burr) == [pushover, pushover, pushover]
    expect listed(printed, :moss) == [pushover, pushover, pushover]
  })
}

test "a later study replaces an earlier one in the list" with scenarios {
  with_tool(() => {
    expect watch_commands(7, "study,333,study moss,3,study,1,study pip,theories").contains("""
          Pip    firm but fair: 3, but 1 after each dash
          Tansy  not studied
          Burr   not studied
          Moss   a pushover: always 3, paid or not
      """)
  })
}

test "the list shows no plans, so a test isn't owned up to" with scenarios {
  with_tool(() => {
    // Tansy is testing when it gets the 0.
    printed = watch_commands(7, "3333111333332,theories,0,study tansy,theories")
    expect not printed.contains("was testing")
    expect listed(printed, :tansy) == ["not studied", "a metronome: 3 and 0 by turns, paid or not"]
  })
}

test "on the last day the list has all four shrews, if each has been studied" with scenarios {
  commands = "323310111330133013103003232,"
    + "study pip,3,study moss,1,study tansy,1,study burr,theories,3330"
  with_tool(() => {
    printed = watch_commands(186, commands)
    expect printed.contains("""
          Pip    firm but fair: 2, but 1 after each dash
          Tansy  quick to judge: 2 at first, 3 after a payment, 1 after a dash
          Burr   firm but fair: 3, but 1 after each dash
          Moss   a metronome: 3 and 0 by turns, paid or not
      """)
    expect printed.ends_with("You grew 160 mm. You are the tallest pitcher on the ridge!\n")
  })
}

test "a stranger that has since drunk isn't listed as having no theory yet" with scenarios {
  old_entry =
    "    Pip    had no theory of you\n           (before its last visit to you)\n    Tansy  "
  with_tool(() => {
    // At the second list Pip is back, but its visit doesn't count until the offer is poured.
    expect watch_commands(7, "study pip,333,theories,3,theories").count(old_entry) == 2
  })
}

test "a theory from before a shrew's last visit has a note, until it's studied again"
    with scenarios {
  with_tool(() => {
    printed = watch_commands(7, "3,study moss,3333330,theories,study moss,theories")
    expect printed.contains("""
          Burr   not studied
          Moss   a pushover: always 3, paid or not
                 (before its last visit to you)
          You have 8 drops. Your offer? (0-3)
          Moss thinks you are ALL BAIT, and expects 0 drops.
      """)
    expect printed.contains("""
          Burr   not studied
          Moss   all bait: 3 to a stranger, and 0 ever after
          You have 8 drops. Your offer? (0-3)
      """)
  })
}

test "a note counts each offer that's poured, and no refusal or visit to a neighbor"
    with scenarios {
  commands =
    "3,study moss,333111,theories,3,study tansy,33,study moss,theories,333,theories," + "2,theories"
  with_tool(() => {
    // Moss is waiting at the first three lists, and the last 3 is refused.
    printed = watch_commands(7, commands)
    expect listed(printed, :moss) == [
      pushover,
      "{pushover} {last_visit}",
      "{pushover} (before its last 2 visits to you)",
      "{pushover} (before its last 3 visits to you)",
    ]
    expect listed(printed, :tansy) == ["not studied", firm, firm, firm]
  })
}

test "a visit gets no note if its theory was shown in the plans, or in that day's list"
    with scenarios {
  with_tool(() => {
    expect listed(watch_commands(7, "3333,study,1,theories"), :pip) == [firm]

    // Tansy is studied on day 5 before it comes, and the last list in each game is on day 6.
    expect listed(watch_commands(7, "33331,study tansy,11,theories,3,theories"), :tansy)
      == [firm, firm]
    expect listed(watch_commands(7, "33331,study tansy,113,theories"), :tansy)
      == ["{pushover} {last_visit}"]
  })
}

test "the list has eight lines when every theory is old" with scenarios {
  commands = "study burr,3,study moss,33,study pip,3,study tansy,"
    + "11133333203331032013313331331333313,theories,1"
  with_tool(() => {
    printed = watch_commands(7, commands)
    expect printed.contains("""
          Pip    a pushover: always 3, paid or not
                 (before its last 8 visits to you)
          Tansy  a pushover: always 3, paid or not
                 (before its last 8 visits to you)
          Burr   had no theory of you
                 (before its last 13 visits to you)
          Moss   a pushover: always 3, paid or not
                 (before its last 7 visits to you)
      """)
    expect printed.ends_with("You grew 167 mm. You are the tallest pitcher on the ridge!\n")
  })
}

test "a player who is level with the taller neighbor ties" with scenarios {
  commands =
    "2323130122230112333,study,33,study,3,study moss,23,study pip,3,theories,323,theories,2313"
  with_tool(() => {
    printed = watch_commands(2, commands)
    for nickname in ["A SULKER", "PATIENT", "A HAGGLER"] {
      expect ending(printed).contains(" thinks you are {nickname}.\n")
    }

    expect printed.ends_with("""
      You        32           71         14           27  111 mm
      Rajah      34           75         15           21  111 mm
      Lowii      14           10          2           81   93 mm

      You grew 111 mm. You tie for tallest on the ridge.

      """)
  })
}

test "a player who is level with the shorter neighbor has been outgrown by one" with scenarios {
  commands = "322231212110203,study pip,3,study moss,theories,321,study,notes,303"
  with_tool(() => {
    printed = watch_commands(184, commands)
    for nickname in ["NEARLY A SAINT", "SLOW TO FORGIVE"] {
      expect ending(printed).contains(" thinks you are {nickname}.\n")
    }

    expect printed.ends_with("""
      You        22           40          9           54  108 mm
      Rajah      13           13          5           78  108 mm
      Lowii      45           85         30           15  195 mm

      You grew 108 mm. One neighbor has outgrown you.

      """)
  })
}

test "a refused offer doesn't age the list, or free the day's study" with scenarios {
  with_tool(() => {
    printed = watch_commands(7, "333311133333,study,3,theories,study tansy,2,theories,0,theories")
    expect printed.contains("    You don't have that much nectar.")
    expect printed.contains("    You have already studied Moss today.")
    expect listed(printed, :moss) == [pushover, pushover, pushover]
    expect printed.ends_with("You grew 63 mm. {no_winner}\n")
  })
}

test "a line may end with CR LF, and the last one with nothing" with scenarios {
  with_tool(() => {
    printed = transcript("\r\n4\r\n-1\r\n1 2\r\nH\r\n?\r\n02\r\n\t3 \r\n1")
    expect printed == transcript("\n4\n-1\n1 2\nhelp\nhelp\n2\n3\n1\n")
    expect printed.count("    Type a number from 0 to 3, or help, or quit.") == 4
    expect printed.ends_with("You grew 6 mm. {no_winner}\n")
  })
}

test "the largest seed has a season" with scenarios {
  with_tool(() => {
    printed = watch_commands(18446744073709551615, "2,study,10")
    expect printed.starts_with("NECTAR FOR DROPPINGS (season 18446744073709551615)\n")
    expect printed.ends_with("You grew 3 mm. {no_winner}\n")
  })
}

test "a seed that's too large, or isn't a number, starts no game" with scenarios {
  (seed, complaint) = each(("18446744073709551616", "range"), ("soon", "integer"))
  with_tool(() => {
    outcome = run_command("--seed {seed}", input: "3\n")
    expect outcome.exit_code == 2 and outcome.stdout == "" and outcome.stderr.contains(complaint)
  })
}

test "--help lists the options, and starts no game" with scenarios {
  with_tool(() => {
    outcome = run_command("--help", input: "3\n")
    expect outcome.exit_code == 0
    expect outcome.stdout == """
      usage: nectar [options]
      Nectar for Droppings: trade with tree shrews who study your habits.
        --seed N  replay the season that has this number
        -h, --help

      """
  })
}
