import system { FakeStdin }
import ./runs { until_day_19, until_day_20 }
import ./script { keystrokes }

test parse_command {
  "0"              => :offer(0)
  " 3\t"           => :offer(3)
  "02"             => :offer(2)
  "Help"           => :help
  " QUIT "         => :quit
  "4"              => none
  "256"            => none
  "-0"             => none
  "1.5"            => none
  "2 2"            => none
  "quite"          => none
  " Notes "        => :notes
  "note"           => none
  "notes pip"      => none
  " THEORIES\t"    => :theories
  "theory"         => none
  "theories pip"   => none
  "t"              => none
  " STUDY "        => :study(none)
  "study pip"      => :study(:pip)
  "Study  TANSY"   => :study(:tansy)
  " study\tburr "  => :study(:burr)
  "study Moss"     => :study(:moss)
  "study Rajah"    => none
  "study you"      => none
  "study p"        => none
  "study 0"        => none
  "study pip moss" => none
  "studypip"       => none
  "studyé"         => none
  "pip"            => none
}

// A slip of the finger mustn't pour nectar or end the season.
test "no line of two bytes is taken for a command, unless it spells one" {
  for first in 0..=255 {
    for second in 0..=255 {
      line = [u8(first), u8(second)]
      expected: Command? = match line.trim() {
        ['0'] | ['0', '0'] => :offer(0)
        ['1'] | ['0', '1'] => :offer(1)
        ['2'] | ['0', '2'] => :offer(2)
        ['3'] | ['0', '3'] => :offer(3)
        ['h' | 'H' | '?'] => :help
        ['q' | 'Q'] => :quit
        else => none
      }

      expect parse_command(line) == expected
    }
  }
}

test "a command with anything after it is a typo, however far along the line that is" {
  command = each("0", "3", "q", "quit", "help", "notes", "theories", "study", "study pip")
  gap = " ".repeat(each(1, 100, 100_000))
  expect parse_command("{gap}{command}{gap}") == parse_command(command)
  expect parse_command("{command}{gap}x") is none
}

test "a read that fails is an error, and not the player leaving" with Stdin = FakeStdin.new("") {
  Stdin.read_into.answer_next(:failed(:denied))
  expect play(7) fails io.Error { reason: :denied, .. }
}

// Fails where the input around it would end.
type BreakingStdin {}

BreakingStdin is Stdin {
  fn read_into(self, edit into: [u8]) -> Stdin.read_into {
    answer = Stdin.read_into(edit into)
    if answer is :closed { :failed(:denied) } else { answer }
  }

  forward read, open_file, stat_file
}

// Plays season 0 by this script, and then a read fails.
fn play_until_input_breaks(script: Str) {
  with Stdin = FakeStdin.new(keystrokes(script)) {
    with Stdin = BreakingStdin {} { expect play(0) fails io.Error { reason: :denied, .. } }
  }
}

test "a read that fails on day 19 gets no report" {
  play_until_input_breaks(until_day_19)
  expect Console.print.calls.any(call => call.args.t.starts_with("Day 19 "))
  expect Console.print.calls.last()?.args.t == "    You have 9 drops. Your offer? (0-3)"
}

test "a read that fails on day 20 is still an error, but the verdict comes first" {
  play_until_input_breaks(until_day_20)
  expect Console.print.calls.last()?.args.t
    == "You grew 131 mm. You are the tallest pitcher on the ridge!"
}
