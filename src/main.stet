// nectar [--seed N]
must only panic explicitly

import cli
import io
import ./game

// Nectar for Droppings: trade with tree shrews who study your habits.
data Options {
  seed: u64?,  // replay the season that has this number
}

Options is cli.Cli { seed as "--seed N" }

// A season that's drawn by chance gets a number that's short enough to type again.
const drawn_seeds = 1_000_000

fn main() -> u8 {
  options = cli.read<Options>("nectar") catch e { return cli.report(e) }
  game.play(options.seed else u64(Random.below(drawn_seeds))) catch e {
    return io.report(1, "nectar: {e}")
  }

  0
}
