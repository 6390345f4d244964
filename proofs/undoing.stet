// Why playing a round's guesses again gives the same turns, which is how it undoes one.

part of slippery

// Whether the plain host would accept this turn's guess after the earlier ones, and give its reply.
spec fn can_follow(board: Board, variation: Variation?, earlier: [Turn], next: Turn) -> Bool {
  opaque
  fitting = fitting_codes(board, earlier)
  codes.is_code(next.guess, board.pegs, board.colors)
    and not (earlier.last() is some(last) and last.reply.exact == board.pegs)
    and earlier.size <= 1 << 56
    and policy_after(variation, earlier.size).gives(fitting, next.guess, next.reply)
}

spec fn is_history(board: Board, variation: Variation?, turns: [Turn]) -> Bool {
  opaque
  every at, turn in turns { can_follow(board, variation, turns[..at], turn) }
}

proof fn history_grows(board: Board, variation: Variation?, turns: [Turn], next: Turn) {
  require is_history(board, variation, turns), turns.size <= 1 << 56
  require codes.is_code(next.guess, board.pegs, board.colors)
  require not (turns.last() is some(last) and last.reply.exact == board.pegs)
  require policy_after(variation, turns.size)
    .gives(fitting_codes(board, turns), next.guess, next.reply)

  claim is_history(board, variation, turns + [next])
}

// Each guess of a history is accepted in its place.
proof fn is_accepted(board: Board, variation: Variation?, turns: [Turn], at: Int) {
  require is_history(board, variation, turns), 0 <= at < turns.size

  claim codes.is_code(turns[at].guess, board.pegs, board.colors)
  claim at == 0 or turns[at - 1].reply.exact != board.pegs
}

// And it can only get the reply that it got.
proof fn same_turn(board: Board, variation: Variation?, turns: [Turn], at: Int, again: Turn) {
  require is_history(board, variation, turns), 0 <= at < turns.size
  require is_history(board, variation, turns[..at] + [again]), again.guess == turns[at].guess

  claim again == turns[at]

  fitting = fitting_codes(board, turns[..at])
  prove (turns[..at] + [again])[..at] == turns[..at] and (turns[..at] + [again])[at] == again
  unfold can_follow(board, variation, turns[..at], again)
  policy.one_reply(policy_after(variation, at), fitting, again.guess, again.reply, turns[at].reply)
}
