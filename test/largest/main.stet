// Plays on the largest boards, of 2^32 secrets each. They're too large for the plain host, so the
// guess is of one color, whose groups can be counted by hand.

import slippery { Color, Reply, Round }

fn check_opening(pegs: Int, colors: Int, exact: Size, remaining: Size) -> Round {
  var round = Round.new(pegs, colors)
  if round.remaining() != 1 << 32 { panic("the round starts with the wrong count") }
  if round.reveal_secret(round.remaining() - 1) != List.filled(pegs, Color(colors - 1)) {
    panic("the last secret is wrong")
  }

  reply = round.guess(List.filled(pegs, Color(0)))
  if reply != (Reply { exact, misplaced: 0 }) { panic("the reply is wrong") }
  if round.remaining() != remaining { panic("the count is wrong") }
  round
}

fn main() {
  _ = check_opening(32, 2, exact: 16, remaining: 601_080_390)  // 32 choose 16
  _ = check_opening(4, 256, exact: 0, remaining: 255.pow(4))

  // Each secret that's revealed is checked against every reply.
  var round = check_opening(8, 16, exact: 0, remaining: 15.pow(8))
  while not round.is_won() { _ = round.guess(round.reveal_secret(round.remaining() / 2)) }
  Console.print("the largest boards work")
}
