// Times whole games, each from a new round to a win. The player opens with any code, and then
// guesses a secret that's still possible, apart from one time in four when it's any code again.
//
// What it prints depends on every reply and count, so two builds can be compared by their output.

import cli
import random

import slippery { Color, Round }

// Times games against the slippery host.
data Options {
  pegs: Int = 6,        // pegs in a code
  colors: Int = 10,     // colors to choose from
  games: Size = 5_000,  // games to play
  strictness: Int?,     // play varied rounds this strict, with seeds from 0
}

Options is cli.Cli

fn next_guess(round: Round, edit rng: random.Rng) -> List<Color> {
  if round.turns.is_empty() or rng.below(4) == 0 {
    List.filled_by(round.pegs(), _ => Color(rng.below(round.colors())))
  } else {
    round.reveal_secret(rng.below(round.remaining()))
  }
}

fn main() -> u8 {
  options = cli.read<Options>("bench") catch e { return cli.report(e) }
  var rng = random.new(1), guesses = 0, exact = 0, misplaced = 0, remaining = 0
  start = Clock.monotonic()
  for game in 0..options.games {
    var round = if options.strictness is some(strictness) {
      Round.varied(options.pegs, options.colors, u64(game), strictness)
    } else {
      Round.new(options.pegs, options.colors)
    }

    while not round.is_won() {
      reply = round.guess(next_guess(round, edit rng))
      exact += reply.exact
      misplaced += reply.misplaced
      remaining += round.remaining()
    }

    guesses += round.turns.size
  }

  Log.line("took {Clock.monotonic() - start}")
  Console.print("{options.games} games, {guesses} guesses")
  Console.print("In all: {exact} exact, {misplaced} misplaced, {remaining} remaining")
  0
}
