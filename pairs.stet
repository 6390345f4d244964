// Which bundles of heads go with which bundles of tails, as the claims describe it. None of this is
// compiled.

import ./board { Color }
import ./codes { all_codes }
import ./half { Half, Row, batch_rows, lanes, order_of, size_of }
import ./matches { Mask, batch_lanes, has_lane }
import ./proofs/sums

// For each batch of tails, the pairs have a mask for each of this many bundles of heads.
pub spec fn pair_mask(pairs: [Mask], heads: Int, batch: Int, head: Int) -> Mask {
  pairs.get(batch * heads + head) else [0; batch_rows]
}

pub spec fn is_paired(pairs: [Mask], heads: Int, head: Int, tail: Int) -> Bool {
  tail >= 0 and has_lane(pair_mask(pairs, heads, tail / batch_lanes, head), tail % batch_lanes)
}

// How many of these tails a bundle of heads is paired with.
pub spec fn partner_count(tails: [Row], pairs: [Mask], heads: Int, head: Int) -> Int {
  opaque

  claim result >= 0

  range_list(0, tails.size * lanes)
    .sum(tail => if is_paired(pairs, heads, head, tail) { size_of(tails, tail) } else { 0 })
}

// Whether a secret is one of some heads and one of some tails, whose bundles go together.
pub spec fn is_pair(
  heads: Half,
  tails: Half,
  head_bits: fn(Int) -> u8,
  tail_bits: fn(Int) -> u8,
  go_together: fn(Int, Int) -> Bool,
  secret: [Color],
) -> Bool {
  if secret.size < heads.pegs { return false }
  (head, tail) = (secret[..heads.pegs], secret[heads.pegs..])
  has_bit(head_bits(heads.bundle_of(head)), order_of(head))
    and has_bit(tail_bits(tails.bundle_of(tail)), order_of(tail))
    and go_together(heads.bundle_of(head), tails.bundle_of(tail))
}

// Such secrets can be counted from the sizes of the bundles, without visiting them.
pub proof fn count_by_bundles(
  heads: Half,
  tails: Half,
  head_bits: fn(Int) -> u8,
  tail_bits: fn(Int) -> u8,
  go_together: fn(Int, Int) -> Bool,
  partners: fn(Int) -> Int,
) {
  require heads.colors == tails.colors
  require every head in 0..heads.rows * lanes {
    every order in 0..8 {
      if has_bit(head_bits(head), order) { heads.is_used(head, order) }
    }
  }

  require every tail in 0..tails.rows * lanes {
    every order in 0..8 {
      if has_bit(tail_bits(tail), order) { tails.is_used(tail, order) }
    }
  }

  require every head in 0..heads.rows * lanes {
    partners(head) == range_list(0, tails.rows * lanes)
      .sum(tail => if go_together(head, tail) { tail_bits(tail).count_ones() } else { 0 })
  }

  claim all_codes(heads.pegs + tails.pegs, heads.colors)
      .count(secret => is_pair(heads, tails, head_bits, tail_bits, go_together, secret))
    == range_list(0, heads.rows * lanes).sum(head => head_bits(head).count_ones() * partners(head))

  (all_heads, all_tails) =
    (all_codes(heads.pegs, heads.colors), all_codes(tails.pegs, heads.colors))
  codes.all_codes_has_each(heads.pegs, heads.colors)
  sums.count_as_sum(
    all_codes(heads.pegs + tails.pegs, heads.colors),
    secret => is_pair(heads, tails, head_bits, tail_bits, go_together, secret),
    secret => Int(is_pair(heads, tails, head_bits, tail_bits, go_together, secret)),
  )
  codes.sum_by_halves(
    heads.pegs,
    tails.pegs,
    heads.colors,
    secret => Int(is_pair(heads, tails, head_bits, tail_bits, go_together, secret)),
  )
  half.sum_by_bundles(heads, head_bits, partners)
  prove every head in all_heads {
    all_tails.sum(
      tail => Int(is_pair(heads, tails, head_bits, tail_bits, go_together, head + tail))
    )
      == if has_bit(head_bits(heads.bundle_of(head)), order_of(head)) {
        partners(heads.bundle_of(head))
      } else {
        0
      }
  } by {
    bundle = heads.bundle_of(head)
    half.has_each_code_once(heads, head, bundle, order_of(head))
    prove every tail in all_tails {
      (head + tail)[..heads.pegs] == head and (head + tail)[heads.pegs..] == tail
    }

    if has_bit(head_bits(bundle), order_of(head)) {
      half.sum_by_bundles(tails, tail_bits, tail => Int(go_together(bundle, tail)))
      sum_same(
        all_tails,
        tail => Int(is_pair(heads, tails, head_bits, tail_bits, go_together, head + tail)),
        tail => if has_bit(tail_bits(tails.bundle_of(tail)), order_of(tail)) {
          Int(go_together(bundle, tails.bundle_of(tail)))
        } else {
          0
        },
      )
      sum_same(
        range_list(0, tails.rows * lanes),
        tail => tail_bits(tail).count_ones() * Int(go_together(bundle, tail)),
        tail => if go_together(bundle, tail) { tail_bits(tail).count_ones() } else { 0 },
      )
    } else {
      sum_bounds(
        all_tails,
        tail => Int(is_pair(heads, tails, head_bits, tail_bits, go_together, head + tail)),
        0,
        0,
      )
    }
  }

  sum_same(
    all_heads,
    head => all_tails.sum(
      tail => Int(is_pair(heads, tails, head_bits, tail_bits, go_together, head + tail))
    ),
    head => if has_bit(head_bits(heads.bundle_of(head)), order_of(head)) {
      partners(heads.bundle_of(head))
    } else {
      0
    },
  )
}
