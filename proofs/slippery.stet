// What follows for a round from the plain host's reply.

part of slippery

proof fn fits_once(board: Board, turns: [Turn], guess: [Color]) {
  spec fitting = fitting_codes(board, turns)

  require codes.is_code(guess, board.pegs, board.colors)

  claim fitting.count(secret => secret == guess) <= 1

  all = all_codes(board.pegs, board.colors)
  codes.listed_once(guess, board.pegs, board.colors)
  prove fitting.count(secret => secret == guess) <= all.count(secret => secret == guess)
}

proof fn after_reply(board: Board, turns: [Turn], policy: Policy, next: Turn) {
  spec (guess, exact, misplaced) = (next.guess, next.reply.exact, next.reply.misplaced)
  spec before = fitting_codes(board, turns)
  spec after = before.filter(secret => gives(secret, guess, exact, misplaced))

  require codes.is_code(guess, board.pegs, board.colors), policy.gives(before, guess, next.reply)

  claim after == fitting_codes(board, turns + [next]) and after.size > 0
  claim (exact == guess.size) == (before == [guess])
  claim every turn in turns {
    if turn.guess == guess { turn.reply == next.reply }
  }

  claim if before.has(guess) { exact == guess.size or after.size < before.size }

  all = all_codes(board.pegs, board.colors)
  codes.all_codes_has_each(board.pegs, board.colors)
  fits_once(board, turns, guess)
  unfold policy.gives(before, guess, next.reply)
  match policy {
    :largest => rules.never_concedes_early(before, guess, exact, misplaced)
    :drawn(draw) =>
      rules.allowed_never_concedes_early(before, guess, draw.strictness, exact, misplaced)
  }

  prove rules.group_size(before, guess, exact, misplaced) > 0
  prove every secret in all {
    gives_every_reply(secret, turns + [next])
      == (gives_every_reply(secret, turns) and gives(secret, guess, exact, misplaced))
  } by {
    prove (turns + [next])[turns.size] == next
    prove every at, turn in turns { (turns + [next])[at] == turn }
  }

  sums.filter_twice(
    all,
    secret => gives_every_reply(secret, turns),
    secret => gives(secret, guess, exact, misplaced),
    secret => gives_every_reply(secret, turns + [next]),
  )
  filter_is(before, secret => gives(secret, guess, exact, misplaced))
  prove gives_every_reply(after[0], turns) and gives(after[0], guess, exact, misplaced)
  rules.exact_within_matched(guess, guess)
}
