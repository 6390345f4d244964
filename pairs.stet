// Which bundles of heads go with which bundles of tails, as the claims describe it. None of this is
// compiled.

import ./half { Row, batch_rows, lanes, size_of }
import ./matches { Mask, batch_lanes, has_lane }

// For each batch of tails, the pairs have a mask for each of this many bundles of heads.
pub spec fn pair_mask(pairs: [Mask], heads: Int, batch: Int, head: Int) -> Mask {
  pairs.get(batch * heads + head) else [0; batch_rows]
}

pub spec fn is_paired(pairs: [Mask], heads: Int, head: Int, tail: Int) -> Bool {
  tail >= 0 and has_lane(pair_mask(pairs, heads, tail / batch_lanes, head), tail % batch_lanes)
}

// How many of these tails a bundle of heads is paired with.
pub spec fn partner_count(tails: [Row], pairs: [Mask], heads: Int, head: Int) -> Int {
  opaque

  claim result >= 0

  range_list(0, tails.size * lanes)
    .sum(tail => if is_paired(pairs, heads, head, tail) { size_of(tails, tail) } else { 0 })
}
