// Keeps many rounds that are down to few secrets, and fails if they hold more memory than those
// secrets need, however many they once had.

import random
import tasks

import slippery { Round }

import ../guesses { next_guess }

const boards = [(6, 10), (22, 2), (13, 3), (8, 8), (5, 24), (3, 130)]
const rounds = 300

// What one guess may use while it runs, and what a round may hold besides its secrets.
const working_bytes = 4 << 20
const round_bytes = 16 << 10

fn played_down_to(most: Size, take round: Round, edit rng: random.Rng) -> Round {
  while round.remaining() > most { _ = round.guess(next_guess(round, edit rng)) }
  round
}

fn keep_rounds(
  most: Size,
  start: fn(u64) -> Round fails slippery.BoardError | slippery.StrictnessError,
) {
  memory = working_bytes + rounds * (round_bytes + 8 * most)
  _ = tasks.isolated(limits: tasks.Limits { memory }, () => {
    var rng = random.new(1)
    List.filled_by(rounds, at => played_down_to(most, start(u64(at)), edit rng)).size
  })
}

fn main() {
  for (pegs, colors) in boards {
    for most in [1, 30, 1000] {
      Console.print("{pegs} pegs and {colors} colors, down to {most}")
      keep_rounds(most, _ => Round.new(pegs, colors))

      // At a strictness of 0, one reply can take a round from millions of secrets to a few.
      keep_rounds(most, seed => Round.varied(pegs, colors, seed, 0))
    }
  }
}
