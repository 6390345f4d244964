// The game's rules, as the claims state them. None of this is compiled, so it's as plain as it can
// be, and it calls none of the code that it judges.

part proofs/rules

import ./board { Color }

// The pegs at which a secret has the guess's color.
pub spec fn exact_pegs(secret: [Color], guess: [Color]) -> Int {
  range_list(0, min(secret.size, guess.size)).count(peg => secret[peg] == guess[peg])
}

pub spec fn pegs_of(code: [Color], color: Int) -> Int { code.count(each => each == color) }

// The pegs that are exact or misplaced. Each color has as many as the code with fewer of it.
pub spec fn matched_pegs(secret: [Color], guess: [Color]) -> Int {
  opaque
  range_list(0, 256).sum(color => min(pegs_of(secret, color), pegs_of(guess, color)))
}

// Whether a secret gives this reply to a guess.
pub spec fn gives(secret: [Color], guess: [Color], exact: Int, misplaced: Int) -> Bool {
  exact_pegs(secret, guess) == exact and matched_pegs(secret, guess) == exact + misplaced
}

pub spec fn group_size(secrets: [List<Color>], guess: [Color], exact: Int, misplaced: Int) -> Int {
  secrets.count(secret => gives(secret, guess, exact, misplaced))
}

// Whether the plain host gives this reply. No other would leave more of its secrets, and any that
// would leave as many has more exact pegs, or as many exact and more misplaced.
pub spec fn is_best_reply(
  secrets: [List<Color>],
  guess: [Color],
  exact: Int,
  misplaced: Int,
) -> Bool {
  size = group_size(secrets, guess, exact, misplaced)
  size > 0 and every other_exact in 0..=guess.size {
    every other_misplaced in 0..=guess.size {
      other_size = group_size(secrets, guess, other_exact, other_misplaced)
      other_size < size
        or (other_size == size
          and (exact < other_exact or (exact == other_exact and misplaced <= other_misplaced)))
    }
  }
}

// Such a host admits defeat when the guess is its last secret, and never before.
pub proof fn never_concedes_early(
  secrets: [List<Color>],
  guess: [Color],
  exact: Int,
  misplaced: Int,
) {
  require every secret in secrets { secret.size == guess.size }
  require secrets.count(secret => secret == guess) <= 1
  require is_best_reply(secrets, guess, exact, misplaced)

  claim (exact == guess.size) == (secrets == [guess])

  prove every secret in secrets {
    (exact_pegs(secret, guess) == guess.size) == (secret == guess)
  } by {
    exact_within_matched(secret, guess)
  }

  if exact == guess.size {
    prove group_size(secrets, guess, exact, misplaced) <= secrets.count(secret => secret == guess)
    prove every secret in secrets { secret == guess } by {
      (other_exact, other_matched) = (exact_pegs(secret, guess), matched_pegs(secret, guess))
      exact_within_matched(secret, guess)
      prove gives(secret, guess, other_exact, other_matched - other_exact)
      prove group_size(secrets, guess, other_exact, other_matched - other_exact) > 0
    }

    prove secrets.count(secret => secret == guess) == secrets.size == 1
  }
}

// Whether a varied host may give this reply. Its group isn't empty, and holds at least strictness
// percent of any other. It only admits defeat when the guess is the last secret.
pub spec fn is_allowed_reply(
  secrets: [List<Color>],
  guess: [Color],
  strictness: Int,
  exact: Int,
  misplaced: Int,
) -> Bool {
  opaque
  size = group_size(secrets, guess, exact, misplaced)
  size > 0 and (exact != guess.size or secrets == [guess]) and every other_exact in 0..=guess.size {
    every other_misplaced in 0..=guess.size {
      100 * size >= strictness * group_size(secrets, guess, other_exact, other_misplaced)
    }
  }
}

// So it too admits defeat when the guess is its last secret, and never before.
pub proof fn allowed_never_concedes_early(
  secrets: [List<Color>],
  guess: [Color],
  strictness: Int,
  exact: Int,
  misplaced: Int,
) {
  require is_allowed_reply(secrets, guess, strictness, exact, misplaced)

  claim group_size(secrets, guess, exact, misplaced) > 0
  claim (exact == guess.size) == (secrets == [guess])

  unfold is_allowed_reply(secrets, guess, strictness, exact, misplaced)
  exact_within_matched(guess, guess)
}

// The secrets whose replies are allowed, and have fewer exact pegs than this one, or as many exact
// and fewer misplaced.
pub spec fn allowed_before(
  secrets: [List<Color>],
  guess: [Color],
  strictness: Int,
  exact: Int,
  misplaced: Int,
) -> Int {
  secrets.count(secret => {
    its_exact = exact_pegs(secret, guess)
    its_misplaced = matched_pegs(secret, guess) - its_exact
    is_allowed_reply(secrets, guess, strictness, its_exact, its_misplaced)
      and (its_exact < exact or (its_exact == exact and its_misplaced < misplaced))
  })
}

// Whether a varied host gives this reply when it draws this number. Each secret whose reply is
// allowed has one place, in the order of the replies, and the number's remainder picks a place.
pub spec fn is_drawn_reply(
  secrets: [List<Color>],
  guess: [Color],
  strictness: Int,
  number: Int,
  exact: Int,
  misplaced: Int,
) -> Bool {
  places = allowed_before(secrets, guess, strictness, guess.size + 1, 0)
  first = allowed_before(secrets, guess, strictness, exact, misplaced)
  is_allowed_reply(secrets, guess, strictness, exact, misplaced)
    and places > 0
    and first <= number % places < first + group_size(secrets, guess, exact, misplaced)
}

// One number never stands for two replies.
pub proof fn one_reply_is_drawn(
  secrets: [List<Color>],
  guess: [Color],
  strictness: Int,
  number: Int,
  exact: Int,
  misplaced: Int,
  other_exact: Int,
  other_misplaced: Int,
) {
  require is_drawn_reply(secrets, guess, strictness, number, exact, misplaced)
  require is_drawn_reply(secrets, guess, strictness, number, other_exact, other_misplaced)

  claim exact == other_exact and misplaced == other_misplaced

  places_are_apart(secrets, guess, strictness, exact, misplaced, other_exact, other_misplaced)
  places_are_apart(secrets, guess, strictness, other_exact, other_misplaced, exact, misplaced)
}

// Misplaced pegs mean what a player takes them to: the guess can be put in an order that makes all
// of the matched pegs exact, and no order makes more.
pub proof fn matched_is_best_order(secret: [Color], guess: [Color]) {
  require secret.size == guess.size

  claim is_permutation(best_order(secret, guess), guess)
  claim exact_pegs(secret, best_order(secret, guess)) == matched_pegs(secret, guess)
  claim every order: List<Color> {
    if is_permutation(order, guess) { exact_pegs(secret, order) <= matched_pegs(secret, guess) }
  } by {
    matched_in_any_order(secret, order, guess)
    exact_within_matched(secret, order)
  }

  best_order_is_best(secret, guess)
}
