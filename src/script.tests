// How a test plays a game. A script is what the player types, with a comma between lines, as in
// "3,study moss,331,theories". A run of the digits 0 to 3 stands for an offer of each in turn.
import server/scenarios { run_command }
import ./main
import ./spectator

// Inside the scene, the real main can be run on a simulated machine.
pub fn with_tool(scene: fn()) { scenarios.run(main.main, autostart: false, scene) }

// Returns what the game printed, once the spectator has agreed with every line of it.
pub fn play(seed: u64, script: Str) -> Text {
  input = keystrokes(script)
  printed = transcript(seed, input)
  spectator.watch(printed, input)
  printed
}

pub fn keystrokes(script: Str) -> Text {
  var input = ""
  for part in script.split(',') {
    if part.bytes.all(byte => byte is '0'..='3') {
      for digit in part.chars { input.add("{digit}\n") }
    } else {
      input.add("{part}\n")
    }
  }

  input
}

expect keystrokes("") == ""
expect keystrokes("30, Study pip,4,,1") == "3\n0\n Study pip\n4\n1\n"

// What a game prints for these very bytes, with no spectator.
pub fn transcript(seed: u64, input: [u8]) -> Text {
  outcome = run_command("--seed {seed}", input: input)
  expect outcome.exit_code == 0 and outcome.stderr == ""
  outcome.stdout
}

pub fn ending(printed: Str) -> Text {
  (_, rest) = printed.cut_text("THE SEASON ENDS")
  rest else panic("every game has a report")
}

pub const no_winner = "The season was cut short, so there is no winner."
