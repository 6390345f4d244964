// Undoes guesses on the largest boards, and fails if that takes too much memory.

import cli
import random
import tasks

import slippery { Color, Reply, Round }

import ../guesses { next_guess }

// Checks the memory that undoing needs.
data Options {
  slow: Bool = false,  // play the boards whose games take longest
}

Options is cli.Cli

// Each guess rules out four more of the 256 colors.
fn check_sixty_guesses() {
  var round = Round.new(4, 256)
  for turn in 0..60 {
    reply = round.guess(List.filled_by(4, peg => Color(4 * turn + peg)))
    if reply != (Reply { exact: 0, misplaced: 0 }) { panic("the reply is wrong") }
  }

  if round.remaining() != 65_536 { panic("the count is wrong") }
  for remaining in [160_000, 331_776, 614_656] {
    _ = round.undo()
    if round.remaining() != remaining { panic("the count is wrong after an undo") }
  }

  if round.score() != 57 { panic("the score is wrong") }
}

fn fits_in(
  memory: Int,
  work: concurrent fn() fails slippery.BoardError | slippery.CodeError | slippery.RoundOver,
) -> Bool {
  tasks.isolated(
    limits: tasks.Limits { memory },
    () => work(),
  ) catch tasks.StopReport { reason: :memory, .. } {
    return false
  }

  true
}

fn play(take round: Round) {
  var rng = random.new(1)
  while not round.is_won() { _ = round.guess(next_guess(round, edit rng)) }
}

// Plays the same game, but takes back its first two guesses and its last, and makes each again.
fn play_with_undos(take round: Round) {
  var rng = random.new(1)
  while not round.is_won() {
    (guess, remaining) = (next_guess(round, edit rng), round.remaining())
    reply = round.guess(guess)
    if round.turns.size <= 2 or round.is_won() {
      _ = round.undo()
      if round.remaining() != remaining { panic("the count is wrong after an undo") }
      if round.guess(guess) != reply { panic("the reply has changed") }
    }
  }
}

// Finds an amount of memory that's too little for a game, and gives it twice that to undo as well.
fn check_peak(start: Round) {
  var too_little = 1_000_000
  while not fits_in(too_little * 3 / 2, () => play(start)) { too_little = too_little * 3 / 2 }

  if not fits_in(2 * too_little, () => play_with_undos(start)) {
    panic("undoing more than doubled a game's memory")
  }

  Console.print(
    "{start.pegs()} pegs and {start.colors()} colors: over {too_little / 1_000_000} MB without undo, and under twice that with it"
  )
}

fn check_board(pegs: Int, colors: Int) {
  check_peak(Round.new(pegs, colors))
  check_peak(Round.varied(pegs, colors, seed: 20270107, strictness: 0))
}

fn main() -> u8 {
  options = cli.read<Options>("undo") catch e { return cli.report(e) }
  if options.slow {
    check_board(20, 3)
    check_board(32, 2)
    return 0
  }

  check_board(8, 16)
  check_board(4, 256)
  if not fits_in(300_000_000, () => check_sixty_guesses()) {
    panic("sixty guesses took over 300 MB")
  }

  Console.print("sixty guesses and three undos fit in 300 MB")
  0
}
