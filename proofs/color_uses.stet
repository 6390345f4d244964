// Why a guess's list of colors is enough to count a secret's matched pegs.

part of color_uses

// Only the guess's own colors can be matched.
pub proof fn matched_by_uses(uses: [ColorUse], guess: [Color], secret: [Color]) {
  require lists_colors(uses, guess)

  claim matched_pegs(secret, guess) == uses.sum(use => min(pegs_of(secret, use.color), use.count))

  unfold lists_colors(uses, guess)
  unfold matched_pegs(secret, guess)
  sums.sum_by_key(
    uses,
    _ => true,
    use => use.color,
    256,
    color => min(pegs_of(secret, color), pegs_of(guess, color)),
  )
  sum_same(
    range_list(0, 256),
    color => uses.count(use => use.color == color)
      * min(pegs_of(secret, color), pegs_of(guess, color)),
    color => min(pegs_of(secret, color), pegs_of(guess, color)),
  )
}

pub proof fn uses_within_code(uses: [ColorUse], guess: [Color], code: [Color]) {
  require lists_colors(uses, guess)

  claim uses.sum(use => pegs_of(code, use.color)) <= code.size
  claim uses.sum(use => use.count) == guess.size

  unfold lists_colors(uses, guess)
  sums.sum_by_key(uses, _ => true, use => use.color, 256, color => pegs_of(code, color))
  sums.count_by_key(code, color => color, 256)
  sum_le(
    range_list(0, 256),
    color => uses.count(use => use.color == color) * pegs_of(code, color),
    color => pegs_of(code, color),
  )
  matched_by_uses(uses, guess, guess)
  rules.exact_within_matched(guess, guess)
}

pub proof fn use_is_in_guess(uses: [ColorUse], guess: [Color], at: Int) {
  require lists_colors(uses, guess), 0 <= at < uses.size

  claim guess.has(uses[at].color) and uses[at].count > 0

  unfold lists_colors(uses, guess)
  prove uses.count(use => use.color == uses[at].color) > 0
}

pub proof fn uses_within_colors(uses: [ColorUse], guess: [Color], colors: Int) {
  require lists_colors(uses, guess), 0 <= colors <= 256, every color in guess { color < colors }

  claim uses.size <= colors

  unfold lists_colors(uses, guess)
  prove every at, use in uses { use.color < colors } by { use_is_in_guess(uses, guess, at) }
  sums.count_by_key(uses, use => use.color, colors)
  sum_bounds(range_list(0, colors), color => uses.count(use => use.color == color), 0, 1)
}
