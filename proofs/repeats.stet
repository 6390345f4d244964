// Why a round finds every repeat, and why its earlier reply is the one that the plain host gives.

part of slippery

// Whether there's an entry for each different guess, in order, with its index and its reply.
spec fn lists_charged(entries: [MapEntry<Int, Reply>], board: Board, turns: [Turn]) -> Bool {
  opaque
  guesses = different_guesses(turns)
  entries.size == guesses.size and every at, guess in guesses {
    codes.is_code(guess, board.pegs, board.colors)
      and entries[at].key == codes.number_of(guess, board.colors)
      and turns.has(Turn { guess, reply: entries[at].value })
  }
}

// A player pays for every code that they've guessed, never twice, and for nothing else.
pub proof fn charged_once(turns: [Turn], code: [Color]) {
  claim different_guesses(turns).count(guess => guess == code) == Int(was_guessed(code, turns))

  if turns.size > 0 { charged_once(turns[..turns.size - 1], code) }
}

// A code's index is among the entries just when it was guessed, since no two codes share one.
proof fn finds_repeats(
  entries: [MapEntry<Int, Reply>],
  board: Board,
  turns: [Turn],
  code: [Color],
) {
  spec is_on_board = codes.is_code(code, board.pegs, board.colors)
  spec index = codes.number_of(code, board.colors)

  require lists_charged(entries, board, turns)

  claim entries.size == different_guesses(turns).size
  claim was_guessed(code, turns) == (is_on_board and any entry in entries { entry.key == index })
  claim every at, entry in entries {
    if is_on_board and entry.key == index {
      different_guesses(turns)[at] == code and turns.has(Turn { guess: code, reply: entry.value })
    }
  }

  charged_once(turns, code)
  if is_on_board {
    codes.number_round_trip(code, board.colors)
    prove every at, guess in different_guesses(turns) {
      (entries[at].key == index) == (guess == code)
    } by {
      codes.number_round_trip(guess, board.colors)
    }
  }
}

proof fn repeat_is_listed(
  entries: [MapEntry<Int, Reply>],
  board: Board,
  turns: [Turn],
  next: Turn,
) {
  require lists_charged(entries, board, turns), was_guessed(next.guess, turns)

  claim lists_charged(entries, board, turns + [next])
}

proof fn charge_is_listed(
  entries: [MapEntry<Int, Reply>],
  board: Board,
  turns: [Turn],
  index: Int,
  next: Turn,
) {
  require lists_charged(entries, board, turns), not was_guessed(next.guess, turns)
  require codes.is_code(next.guess, board.pegs, board.colors)
  require index == codes.number_of(next.guess, board.colors)

  spec entry = MapEntry { key: index, value: next.reply }

  claim lists_charged(entries + [entry], board, turns + [next])
}

// Every secret that remains gives a turn's reply to its guess.
proof fn one_group(board: Board, turns: [Turn], turn: Turn) {
  spec fitting = fitting_codes(board, turns)
  spec (guess, exact, misplaced) = (turn.guess, turn.reply.exact, turn.reply.misplaced)

  require turns.has(turn)

  claim every secret in fitting { gives(secret, guess, exact, misplaced) }
  claim rules.group_size(fitting, guess, exact, misplaced) == fitting.size
}

// So either host would give that reply again, and keep them all.
proof fn after_repeat(board: Board, turns: [Turn], policy: Policy, turn: Turn) {
  spec fitting = fitting_codes(board, turns)
  spec (guess, exact, misplaced) = (turn.guess, turn.reply.exact, turn.reply.misplaced)

  require turns.has(turn), fitting.size > 0, codes.is_code(guess, board.pegs, board.colors)

  claim policy.gives(fitting, guess, turn.reply)
  claim fitting.filter(secret => gives(secret, guess, exact, misplaced)) == fitting

  fits_once(board, turns, guess)
  rules.only_reply_is_best(fitting, guess, exact, misplaced)
  if policy is :drawn(draw) {
    rules.only_reply_is_drawn(fitting, guess, draw.strictness, draw.number, exact, misplaced)
  }
}
