// Times whole games, each from a new round to a win. The player always guesses a secret that's
// still possible, chosen at random.

import cli
import random

import slippery { Round }

// Times games against the slippery host.
data Options {
  pegs: Int = 6,     // pegs in a code
  colors: Int = 10,  // colors to choose from
  games: Size = 48,  // games to play
}

Options is cli.Cli

fn main() -> u8 {
  options = cli.read<Options>("bench") catch e { return cli.report(e) }
  var rng = random.new(1), guesses = 0
  start = Clock.monotonic()
  for _ in 0..options.games {
    var round = Round.new(options.pegs, options.colors)
    while not round.is_won() {
      _ = round.guess(round.reveal_secret(rng.below(round.remaining())))
    }

    guesses += round.turns.size
  }

  Console.print("{options.games} games, {guesses} guesses, {Clock.monotonic() - start}")
  0
}
