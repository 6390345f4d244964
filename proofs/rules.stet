// Lemmas about the game's rules.

part of rules

// One more peg of a secret is matched if the guess has more of its color.
pub proof fn matched_with_peg(secret: [Color], color: Color, guess: [Color]) {
  claim matched_pegs(secret + [color], guess)
    == matched_pegs(secret, guess) + Int(pegs_of(secret, color) < pegs_of(guess, color))

  unfold matched_pegs(secret + [color], guess)
  unfold matched_pegs(secret, guess)
  sum_differs_at(
    range_list(0, 256),
    color,
    each => min(pegs_of(secret + [color], each), pegs_of(guess, each)),
    each => min(pegs_of(secret, each), pegs_of(guess, each)),
  )
}

pub proof fn matched_both_ways(secret: [Color], guess: [Color]) {
  claim matched_pegs(secret, guess) == matched_pegs(guess, secret)

  unfold matched_pegs(secret, guess)
  unfold matched_pegs(guess, secret)
}

pub proof fn matched_within_size(secret: [Color], guess: [Color]) {
  claim 0 <= matched_pegs(secret, guess) <= secret.size

  if secret.last() is some(last) {
    matched_within_size(secret[..secret.size - 1], guess)
    matched_with_peg(secret[..secret.size - 1], last, guess)
    prove secret[..secret.size - 1] + [last] == secret
  } else {
    unfold matched_pegs(secret, guess)
    sum_bounds(
      range_list(0, 256),
      color => min(pegs_of(secret, color), pegs_of(guess, color)),
      0,
      0,
    )
  }
}

// A peg of each is added at once.
proof fn matched_with_pair(secret: [Color], a: Color, guess: [Color], b: Color) {
  claim matched_pegs(secret + [a], guess + [b]) >= matched_pegs(secret, guess) + Int(a == b)
  claim if a == b {
    matched_pegs(secret + [a], guess + [b]) == matched_pegs(secret, guess) + 1
  }

  matched_with_peg(secret, a, guess + [b])
  matched_with_peg(guess, b, secret)
  matched_both_ways(secret, guess + [b])
  matched_both_ways(secret, guess)
}

// Exact pegs add up over the two halves of a code.
pub proof fn exact_by_halves(head: [Color], tail: [Color], first: [Color], second: [Color]) {
  require head.size == first.size, tail.size == second.size

  claim exact_pegs(head + tail, first + second)
    == exact_pegs(head, first) + exact_pegs(tail, second)

  (secret, guess) = (head + tail, first + second)
  prove every n in 0..=tail.size {
    range_list(0, head.size + n).count(peg => secret[peg] == guess[peg])
      == exact_pegs(head, first) + range_list(0, n).count(peg => tail[peg] == second[peg])
  }
}

pub proof fn exact_within_matched(secret: [Color], guess: [Color]) {
  require secret.size == guess.size

  claim 0 <= exact_pegs(secret, guess) <= matched_pegs(secret, guess) <= guess.size
  claim (exact_pegs(secret, guess) == guess.size) == (secret == guess)

  matched_within_size(secret, guess)
  if secret.size > 0 {
    last = secret.size - 1
    exact_within_matched(secret[..last], guess[..last])
    matched_with_pair(secret[..last], secret[last], guess[..last], guess[last])
    exact_by_halves(secret[..last], [secret[last]], guess[..last], [guess[last]])
    prove secret[..last] + [secret[last]] == secret and guess[..last] + [guess[last]] == guess
  }
}

pub proof fn group_is_possible(secrets: [List<Color>], guess: [Color], exact: Int, misplaced: Int) {
  require every secret in secrets { secret.size == guess.size }

  claim if group_size(secrets, guess, exact, misplaced) > 0 {
    0 <= exact and 0 <= misplaced and exact + misplaced <= guess.size
  }

  if secrets.first_where(secret => gives(secret, guess, exact, misplaced)) is some(secret) {
    exact_within_matched(secret, guess)
  }
}

// A reply that every secret gives is the one that an ordinary host gives.
pub proof fn only_reply_is_best(
  secrets: [List<Color>],
  guess: [Color],
  exact: Int,
  misplaced: Int,
) {
  require secrets.size > 0, every secret in secrets { gives(secret, guess, exact, misplaced) }

  claim is_best_reply(secrets, guess, exact, misplaced)
}

// A varied host gives it too, whatever it draws.
pub proof fn only_reply_is_drawn(
  secrets: [List<Color>],
  guess: [Color],
  strictness: Int,
  number: Int,
  exact: Int,
  misplaced: Int,
) {
  require secrets.size > 0, 0 <= strictness <= 100, number >= 0
  require every secret in secrets {
    secret.size == guess.size and gives(secret, guess, exact, misplaced)
  }

  require secrets.count(secret => secret == guess) <= 1

  claim is_drawn_reply(secrets, guess, strictness, number, exact, misplaced)

  never_concedes_early(secrets, guess, exact, misplaced)
  prove is_allowed_reply(secrets, guess, strictness, exact, misplaced)
  prove allowed_before(secrets, guess, strictness, exact, misplaced) == 0
}

// An allowed reply's places end before those of any later reply begin.
proof fn places_are_apart(
  secrets: [List<Color>],
  guess: [Color],
  strictness: Int,
  exact: Int,
  misplaced: Int,
  later_exact: Int,
  later_misplaced: Int,
) {
  require is_allowed_reply(secrets, guess, strictness, exact, misplaced)

  spec end = allowed_before(secrets, guess, strictness, exact, misplaced + 1)

  claim end
    == allowed_before(secrets, guess, strictness, exact, misplaced)
      + group_size(secrets, guess, exact, misplaced)
  claim if exact < later_exact or (exact == later_exact and misplaced < later_misplaced) {
    end <= allowed_before(secrets, guess, strictness, later_exact, later_misplaced)
  }
}

// Only the number of pegs of each color matters to a match.
pub proof fn matched_by_colors(a: [Color], b: [Color], guess: [Color]) {
  require every color in 0..256 { pegs_of(a, color) == pegs_of(b, color) }

  claim matched_pegs(a, guess) == matched_pegs(b, guess)

  unfold matched_pegs(a, guess)
  unfold matched_pegs(b, guess)
}

proof fn matched_in_any_order(secret: [Color], order: [Color], guess: [Color]) {
  claim if is_permutation(order, guess) {
    matched_pegs(secret, order) == matched_pegs(secret, guess)
  }

  if is_permutation(order, guess) {
    matched_by_colors(order, guess, secret)
    matched_both_ways(secret, order)
    matched_both_ways(secret, guess)
  }
}

// The guess's peg that goes opposite a secret's last one: one of its color, or else one to spare.
spec fn partner(secret: [Color], guess: [Color]) -> Int {
  require secret.size == guess.size > 0

  claim 0 <= result < guess.size

  guess.find_where(color => color == secret[secret.size - 1])
    else guess.find_where(color => pegs_of(guess, color) > pegs_of(secret, color))
    else 0
}

spec fn best_order(secret: [Color], guess: [Color]) -> [Color] {
  require secret.size == guess.size
  decreases guess.size

  claim result.size == guess.size

  if guess.size == 0 { return [] }
  peg = partner(secret, guess)
  best_order(secret[..secret.size - 1], guess.without(peg)) + [guess[peg]]
}

// A guess that has no peg to spare is matched in full.
proof fn matched_in_full(secret: [Color], guess: [Color]) {
  require every color in guess { pegs_of(guess, color) <= pegs_of(secret, color) }

  claim matched_pegs(guess, secret) == guess.size

  matched_within_size(guess, secret)
  if guess.last() is some(last) {
    prove guess[..guess.size - 1] + [last] == guess
    matched_in_full(secret, guess[..guess.size - 1])
    matched_with_peg(guess[..guess.size - 1], last, secret)
  }
}

proof fn best_order_is_best(secret: [Color], guess: [Color]) {
  require secret.size == guess.size
  decreases guess.size

  claim is_permutation(best_order(secret, guess), guess)
  claim exact_pegs(secret, best_order(secret, guess)) == matched_pegs(secret, guess)

  matched_within_size(secret, guess)
  if guess.size > 0 {
    (start, last) = (secret[..secret.size - 1], secret[secret.size - 1])
    peg = partner(secret, guess)
    (others, color) = (guess.without(peg), guess[peg])
    prove start + [last] == secret
    prove is_permutation(others + [color], guess)
    best_order_is_best(start, others)
    exact_by_halves(start, [last], best_order(start, others), [color])
    matched_in_any_order(secret, others + [color], guess)
    matched_with_pair(start, last, others, color)
    if color != last {
      prove pegs_of(guess, last) == 0
      matched_with_peg(start, last, guess)
      matched_both_ways(start, guess)
      matched_within_size(start, guess)
      if every each in guess { pegs_of(guess, each) <= pegs_of(secret, each) } {
        matched_in_full(start, guess)
      }

      prove pegs_of(guess, color) > pegs_of(secret, color)
      prove pegs_of(others, color) >= pegs_of(start, color)
      matched_in_any_order(start, others + [color], guess)
      matched_with_peg(others, color, start)
      matched_both_ways(start, others + [color])
      matched_both_ways(start, others)
    }
  }
}
