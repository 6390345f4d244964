// Plays on the largest boards, of up to 2^32 secrets each. They're too large for the plain host, so
// their groups are counted by hand for a guess of one color, and by halves for whole games.

import cli
import random

import slippery { Color, Reply, Round }

import ../counting
import ../guesses { next_guess }
import ../plain
import ../reading { preview_of }

// Checks games on the largest boards.
data Options {
  stripes: Bool = false,  // play the striped guesses, which take the most memory known
  varied: Bool = false,   // play varied rounds, and preview each guess
}

Options is cli.Cli

fn check_opening(pegs: Int, colors: Int, exact: Size, remaining: Size) -> Round {
  var round = Round.new(pegs, colors)
  if round.remaining() != 1 << 32 { panic("the round starts with the wrong count") }
  if round.reveal_secret(round.remaining() - 1) != List.filled(pegs, Color(colors - 1)) {
    panic("the last secret is wrong")
  }

  reply = round.guess(List.filled(pegs, Color(0)))
  if reply != (Reply { exact, misplaced: 0 }) { panic("the reply is wrong") }
  if round.remaining() != remaining { panic("the count is wrong") }
  round
}

// Where the sizes of a guess's groups come from. The count by halves takes many minutes on some
// games, so those are only checked against the round's own previews.
type Counter = by_halves | by_previews

// A round, and what its replies are checked against. An ordinary one has no dice.
data Game {
  round: Round,
  dice: plain.Dice? = none,
  counter: Counter = :by_halves,
  turns: List<counting.Turn> = [],
}

fn Game.varied(pegs: Int, colors: Int, seed: u64, strictness: Int, counter: Counter) -> Game {
  round = Round.varied(pegs, colors, seed, strictness)
  Game { round, dice: plain.Dice.new(seed, strictness), counter }
}

// Plays one guess, and panics unless the reply and the count are those of the group that the dice
// draw, or else of the largest.
fn Game.check_guess(edit self, guess: [Color]) {
  sizes = match @counter {
    :by_halves => counting.group_sizes(@round.colors(), @turns, guess)
    :by_previews => Map.of_pairs(preview_of(@round, guess))
  }

  if sizes.values().sum() != @round.remaining() { panic("the groups don't add up") }

  ranked = sizes.keys().sorted_by(reply => (-sizes[reply], reply))
  var expected = ranked.first() else panic("no secret fits")
  if edit @dice is some(dice) {
    expected = dice.draw(sizes, guess.size)
    if preview_of(@round, guess) != ranked.map(reply => (reply, sizes[reply])) {
      panic("the preview is wrong")
    }
  }

  reply = @round.guess(guess)
  if (reply.exact, reply.misplaced) != expected { panic("the reply is wrong") }
  if @round.remaining() != sizes[expected] { panic("the count is wrong") }
  if @round.is_won() != (sizes.keys() == [(guess.size, 0)]) {
    panic("the win came at the wrong time")
  }

  @turns.push(counting.Turn { guess, reply: expected })

  // The last index is only in reach if the set has as many secrets as the tally said.
  check_fits(@round.reveal_secret(@round.remaining() - 1), @turns)
}

fn check_fits(secret: [Color], turns: [counting.Turn]) {
  if turns.any(turn => plain.score(secret, turn.guess) != turn.reply) {
    panic("a secret doesn't fit")
  }
}

// The count is known to be right, so as many different secrets that fit are all the survivors.
fn check_survivors(round: Round, turns: [counting.Turn]) {
  var count = 0, last = List<Color>()
  round.each_secret(secret => {
    if secret <= last { panic("the secrets are out of order") }
    if count % 1009 == 0 and round.reveal_secret(count) != secret {
      panic("a revealed secret differs")
    }

    check_fits(secret, turns)
    (count, last) = (count + 1, copy secret)
  })

  if count != round.remaining() { panic("the secrets aren't as many as the count") }
}

// Plays to a win, with one guess in four that needn't fit.
fn check_game(take game: Game, edit rng: random.Rng) {
  while not game.round.is_won() {
    game.check_guess(next_guess(game.round, edit rng))
    if game.round.remaining() <= 100_000 { check_survivors(game.round, game.turns) }
  }

  (pegs, colors) = (game.round.pegs(), game.round.colors())
  Console.print("{pegs} pegs and {colors} colors: won in {game.turns.size} guesses")
}

// Each of these guesses differs from every other at half of its pegs. That cuts the grid into far
// more parts than random guesses do, and leaves millions of secrets to be listed.
fn check_stripes() {
  var game = Game { round: Round.new(32, 2) }
  for turn in 0..12 {
    game.check_guess(List.filled_by(32, peg => Color(u64(peg & turn).count_ones() % 2)))
  }

  check_survivors(game.round, game.turns)
  Console.print("the striped guesses leave {game.round.remaining()} secrets")
}

fn check_boards() {
  _ = check_opening(32, 2, exact: 16, remaining: 601_080_390)  // 32 choose 16
  _ = check_opening(4, 256, exact: 0, remaining: 255.pow(4))

  // Each secret that's revealed is checked against every reply.
  var round = check_opening(8, 16, exact: 0, remaining: 15.pow(8))
  while not round.is_won() { _ = round.guess(round.reveal_secret(round.remaining() / 2)) }

  var rng = random.new(1)
  for (pegs, colors) in [(32, 2), (20, 3), (4, 256)] {
    check_game(Game { round: Round.new(pegs, colors) }, edit rng)
  }

  Console.print("the largest boards work")
}

fn check_varied() {
  var openings = Set<(Int, Int, Int)>()
  for seed in 1..=8 {
    var round = Round.varied(32, 2, u64(seed), 90)
    reply = round.guess([0; 32])
    openings.add((reply.exact, reply.misplaced, round.remaining()))
  }

  if openings.keys().sorted()
      != [(15, 0, 565_722_720), (16, 0, 601_080_390), (17, 0, 565_722_720)] {
    panic("the openings at a strictness of 90 are wrong")
  }

  var rng = random.new(1)
  for (pegs, colors, strictness) in [(32, 2, 0), (20, 3, 50), (4, 256, 100)] {
    check_game(Game.varied(pegs, colors, rng.next(), strictness, :by_halves), edit rng)
  }

  for (pegs, colors) in [(4, 256), (8, 16)] {
    check_game(Game.varied(pegs, colors, rng.next(), strictness: 0, :by_previews), edit rng)
  }
}

fn main() -> u8 {
  options = cli.read<Options>("largest") catch e { return cli.report(e) }
  if options.stripes {
    check_stripes()
  } else if options.varied {
    check_varied()
  } else {
    check_boards()
  }

  0
}
