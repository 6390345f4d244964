// Lemmas about a roster's scores and its order.

part of roster

spec fn score_of(secret: [Color], guess: [Color]) -> Int {
  exact_pegs(secret, guess) * 256 + matched_pegs(secret, guess)
}

proof fn score_has_both(secret: [Color], guess: [Color], score: u16) {
  require secret.size == guess.size <= 32, score == score_of(secret, guess)

  claim score >> 8 == exact_pegs(secret, guess)
    and score & 0xff == matched_pegs(secret, guess) <= guess.size

  rules.exact_within_matched(secret, guess)
}

spec fn matched_so_far(secret: [Color], uses: [ColorUse]) -> Int {
  uses.sum(use => min(pegs_of(secret, use.color), use.count))
}

// A code is exact against one color at each peg that has it.
proof fn exact_against_color(secret: [Color], color: Color) {
  claim exact_pegs(secret, repeated_byte(color, secret.size)) == pegs_of(secret, color)

  sums.count_side_by_side(
    range_list(0, secret.size),
    peg => secret.get(peg) == color,
    secret,
    each => each == color,
  )
}

spec fn has_counted(tally: Tally, secrets: [List<Color>], guess: [Color]) -> Bool {
  tally.pegs == guess.size and every exact in 0..=tally.pegs {
    every matched in 0..=tally.pegs {
      tally.at(exact, matched) == group_size(secrets, guess, exact, matched - exact)
    }
  }
}

proof fn zero_is_packed(packing: Packing) {
  claim packing.is_packed(0)

  code_lists.first_code(repeated_byte(0, packing.pegs), packing.base())
  packs_any_code(packing, repeated_byte(0, packing.pegs))
}

// Whether packed codes rise along a list. Those in dictionary order do.
pub spec fn is_rising(secrets: [List<Color>], packing: Packing) -> Bool {
  every later in 0..secrets.size {
    every earlier in 0..later {
      packing.packed(secrets[earlier]) < packing.packed(secrets[later])
    }
  }
}

pub proof fn some_codes_rise(packing: Packing, is_kept: fn([Color]) -> Bool) {
  spec all = code_lists.all_codes(packing.pegs, packing.colors)

  claim is_rising(all.filter(code => is_kept(code)), packing)

  code_lists.all_codes_has_each(packing.pegs, packing.colors)
  prove every later in 0..all.size {
    every earlier in 0..later { packing.packed(all[earlier]) < packing.packed(all[later]) }
  } by {
    code_lists.all_codes_in_order(packing.pegs, packing.colors, earlier, later)
    code_lists.numbers_rise(all[earlier], all[later], packing.base())
  }
}

// Sorting packed secrets puts them in dictionary order.
proof fn sorts_secrets(packing: Packing, listed: [u64], in_order: [u64], secrets: [List<Color>]) {
  require is_permutation(in_order, listed),
    every i in 1..in_order.size { in_order[i - 1] <= in_order[i] }
  require every packed in listed { packing.is_packed(packed) }
  require is_permutation(listed.map(packed => packing.unpacked(packed)), secrets),
    is_rising(secrets, packing)

  claim in_order.map(packed => packing.unpacked(packed)) == secrets

  unpacked = in_order.map(packed => packing.unpacked(packed))
  permutation_map(in_order, listed, packed => packing.unpacked(packed))
  permutation_transitive(unpacked, listed.map(packed => packing.unpacked(packed)), secrets)
  prove every at, secret in unpacked { packing.packed(secret) == in_order[at] }
  permutation_sorted(unpacked, secrets, (a, b) => packing.packed(a) < packing.packed(b))
}
