// Undoes guesses on the largest boards, and fails if that takes too much memory.

import tasks

import slippery { Color, Reply, Round }

// A game that undoes its guesses as README.md says to.
type Game { round: Round, past: List<Round> = [] }

fn Game.guess(edit self, code: [Color]) -> Reply {
  @past.push(@round)
  @round.guess(code)
}

fn Game.undo(edit self) {
  if @past.pop() is some(earlier) { @round = earlier }
}

// Each guess rules out four more of the 256 colors.
fn check_sixty_guesses() {
  var game = Game { round: Round.new(4, 256) }
  for turn in 0..60 {
    reply = game.guess(List.filled_by(4, peg => Color(4 * turn + peg)))
    if reply != (Reply { exact: 0, misplaced: 0 }) { panic("the reply is wrong") }
  }

  if game.round.remaining() != 65_536 { panic("the count is wrong") }
  for remaining in [160_000, 331_776, 614_656] {
    game.undo()
    if game.round.remaining() != remaining { panic("the count is wrong after an undo") }
  }

  if game.round.score() != 57 { panic("the score is wrong") }
}

fn main() {
  tasks.isolated(limits: tasks.Limits { memory: 300_000_000 }, () => check_sixty_guesses())
  Console.print("sixty guesses and three undos fit in 300 MB")
}
