import random

import ./board { Board }
import ./helpers { codes_by_bundle, group }
import ./packing { Packing }
import ./test/guesses { Palette }
import ./test/plain

// Returns a set with about this share of a half's codes.
fn some_codes(half: Half, share: F64, edit rng: random.Rng) -> List<Row> {
  var members = half.all()
  for edit row in members {
    for edit bits in row {
      for bit in 0..8 {
        if not rng.chance(share) { bits &= ~(u8(1) << bit) }
      }
    }
  }

  members
}

test "any heads, tails and pairs are tallied as the plain version groups them" (seed: u64) {
  var rng = random.new(seed)

  // With many heads, counters fill up. With many tails, there are several batches.
  shapes = [(1, 1, 256), (3, 3, 10), (3, 3, 12), (3, 2, 14), (2, 2, 30), (10, 9, 2), (5, 4, 4)]
  (head_pegs, tail_pegs, colors) = shapes[rng.below(shapes.size)]
  packing = Packing.new(Board.new(head_pegs + tail_pegs, colors))
  (heads, tails) = (Half.new(head_pegs, colors), Half.new(tail_pegs, colors))
  (head_share, tail_share) = if rng.chance(0.5) { (1.0, 0.01) } else { (0.03, 0.3) }
  head_set = some_codes(heads, head_share, edit rng)
  tail_set = some_codes(tails, tail_share, edit rng)
  pairs = List.filled_by(heads.rows * lanes * tails.rows / batch_rows, _ => {
    [rng.next() | rng.next(), rng.next(), u64.max_value(), rng.next()]
  })

  guess = Palette.new(most: 8, colors, edit rng).code(packing.pegs, edit rng)
  scores = Scores.new(heads, tails, guess)
  var census = Census.new(heads, tails, scores)
  for exact in 0..=head_pegs by 2 { census.count(scores, exact, head_set, tail_set, pairs) }

  var expected = Map<plain.Reply, Int>(), secret = copy guess
  head_codes = codes_by_bundle(heads, packing, head_set)
  for tail, tail_codes in codes_by_bundle(tails, packing, tail_set) {
    (batch, r) = (tail / lanes / batch_rows, tail / lanes % batch_rows)
    for tail_code in tail_codes {
      for head, codes in head_codes {
        if (pairs[batch * head_codes.size + head][r] >> (tail % lanes)) & 1 == 0 { continue }
        for head_code in codes {
          packing.unpack(packing.shift(head_code, tail_pegs) | tail_code, edit secret)
          expected.increment(plain.score(secret, guess))
        }
      }
    }
  }

  expect census.tally.groups(packing.pegs + 1)
    == expected.keys()
      .sorted()
      .map(((exact, misplaced)) => { group(exact, misplaced, expected[(exact, misplaced)]) })
}
