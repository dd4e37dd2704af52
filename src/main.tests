// The command's options, and how it reads its input.
import server/scenarios { becomes_true, run_command, start_command }
import ./script { ending, keystrokes, no_winner, play, transcript, with_tool }

test "--help lists the options, and starts no game" with scenarios {
  with_tool(() => {
    outcome = run_command("--help", input: "3\n")
    expect outcome.exit_code == 0
    expect outcome.stdout == """
      usage: nectar [options]
      Nectar for Droppings: trade with tree shrews who study your habits.
        --seed N  replay the season that has this number
        -h, --help

      """
  })
}

test "a season that's drawn by chance can be replayed by its number" with scenarios {
  with_tool(() => {
    first = run_command("", input: keystrokes("203")).stdout
    seed = first.lines()[0].trim_prefix("NECTAR FOR DROPPINGS (season ").trim_suffix(")")
    expect run_command("--seed {seed}", input: keystrokes("203")).stdout == first
    expect run_command("").stdout.lines()[0] != first.lines()[0]
    expect run_command("--seed soon").exit_code == 2
  })
}

test "the largest seed has a season" with scenarios {
  with_tool(() => {
    printed = play(18446744073709551615, "2,study,10")
    expect printed.starts_with("NECTAR FOR DROPPINGS (season 18446744073709551615)\n")
    expect printed.ends_with("You grew 3 mm. {no_winner}\n")
  })
}

test "a seed that's too large, or isn't a number, starts no game" with scenarios {
  (seed, complaint) = each(("18446744073709551616", "range"), ("soon", "integer"))
  with_tool(() => {
    outcome = run_command("--seed {seed}", input: "3\n")
    expect outcome.exit_code == 2 and outcome.stdout == "" and outcome.stderr.contains(complaint)
  })
}

test "each prompt is printed before its answer is read" with scenarios {
  with_tool(() => {
    game = start_command("--seed 7")
    expect becomes_true(1s, () => game.stdout().ends_with("You have 5 drops. Your offer? (0-3)\n"))
    game.type_text("3\n")
    expect becomes_true(1s, () => game.stdout().ends_with("You have 7 drops. Your offer? (0-3)\n"))
    game.type_text("quit\n")
    expect game.wait_for_exit(1s) == 0
  })
}

test "a line may end with CR LF, and the last one with nothing" with scenarios {
  with_tool(() => {
    printed = transcript(7, "\r\n4\r\n-1\r\n1 2\r\nH\r\n?\r\n02\r\n\t3 \r\n1")
    expect printed == play(7, " ,4,-1,1 2,help,help,231")
    expect printed.count("    Type a number from 0 to 3, or help, or quit.") == 4
    expect printed.ends_with("You grew 6 mm. {no_winner}\n")
  })
}

test "a typo or a call for help costs nothing" with scenarios {
  typo = each("", "4", "-1", "1 2", "two", "99999999999999999999999", "é", "help")
  with_tool(() => {
    expect ending(transcript(7, "{typo}\n3\r\n{typo}\n 2 \n1")) == ending(play(7, "321"))
  })
}

test "any bytes at all are survived" (input: List<u8>) with scenarios {
  with_tool(() => { expect transcript(7, input).contains("You grew") })
}

const readme: Str = embed "../README.md"

test "the example in README.md runs as shown" with scenarios {
  with_tool(() => {
    expect readme.contains(`    printf '%s\n' study 3 theories quit | tmp/main --seed 7`)
    printed = play(7, "study,3,theories,quit")
    indented = printed.lines().map(line => if line.is_empty() { "" } else { "    {line}" })
    expect readme.contains("It prints this:\n\n{indented.join("\n")}\n\n## ")
  })
}
