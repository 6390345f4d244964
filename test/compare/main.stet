// Plays the package and the plain host side by side, and panics if they differ. The other tests run
// vector code a lane at a time, so this is the one that checks the real instructions.

import random

import slippery { Round }

import ../guesses { next_guess }
import ../plain
import ../reading { preview_of, secrets_of }

// The board of 24 colors has two batches of tails.
const boards = [(6, 10), (5, 8), (4, 6), (17, 2), (10, 3), (4, 24), (3, 40), (2, 256), (1, 65)]

fn compare_game(take round: Round, take host: plain.Host, edit rng: random.Rng) {
  while not round.is_won() {
    guess = next_guess(round, edit rng, any_chance: 0.3)
    was_last_secret = host.secrets == [guess]
    if preview_of(round, guess) != plain.preview(host.secrets, guess) {
      panic("the previews differ")
    }

    reply = round.guess(guess)
    if (reply.exact, reply.misplaced) != host.guess(guess) { panic("the replies differ") }

    secrets = secrets_of(round)
    if secrets != host.secrets { panic("the secrets differ") }
    if round.remaining() != secrets.size { panic("the count is wrong") }
    for _ in 0..100 {
      index = rng.below(secrets.size)
      if round.reveal_secret(index) != secrets[index] { panic("a revealed secret differs") }
    }

    if round.is_won() != was_last_secret { panic("the win came at the wrong time") }
  }
}

fn main() {
  var rng = random.new(1)
  for (pegs, colors) in boards {
    for _ in 0..4 {
      compare_game(Round.new(pegs, colors), plain.Host.new(pegs, colors), edit rng)
    }

    Console.print("{pegs} pegs and {colors} colors: the hosts agree")
  }

  for (pegs, colors) in boards {
    for strictness in [0, 50, 100] {
      seed = rng.next()
      round = Round.varied(pegs, colors, seed, strictness)
      compare_game(round, plain.Host.varied(pegs, colors, seed, strictness), edit rng)
    }

    Console.print("{pegs} pegs and {colors} colors: the varied hosts agree")
  }
}
