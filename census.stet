// Tallies the replies of every pair of a head and a tail, without visiting the pairs.
//
// It counts, for each bundle of tails, the heads that give it each score. That's done in bytes, for
// a batch of 256 bundles at once, and in three stages:
// 1. Heads with the same exact pegs and the same rest are added together.
// 2. Each of those sums is shared out by how many pegs the tails match of that rest.
// 3. Each share is multiplied by the number of tails in each bundle, and goes into the tally.
// A sum that would outgrow its bytes is passed on to the next stage early.

import ./board { Color }
import ./half { Half, Row, Sizes, batch_rows, lanes }
import ./matches { Mask, Matches }
import ./reply { Tally }

// One guess, scored against every head and every tail.
pub data Scores { heads_by_exact: List<Row>, tails_by_exact: List<Row>, matches: Matches }

pub fn Scores.new(heads: Half, tails: Half, guess: [Color]) -> Scores {
  Scores {
    heads_by_exact: heads.by_exact(guess),
    tails_by_exact: tails.by_exact(guess),
    matches: Matches.new(heads, tails, guess),
  }
}

// A number of heads for each bundle of a batch of tails. None of them is more than the limit.
type Counter { counts: [Row; batch_rows], limit: u8 }

inline fn Counter.of(heads: u8) -> Counter {
  Counter { counts: [[heads; lanes]; batch_rows], limit: heads }
}

inline fn Counter.has_room(self, more: u8) -> Bool { @limit <= 255 - more }

// Adds the other's counts for the bundles that are in the mask.
inline fn Counter.add(edit self, other: Counter, mask: Mask) {
  @limit += other.limit
  for r in 0..batch_rows {
    bits = mask[r]
    edit counts = @counts[r]
    for k in 0..lanes {
      counts[k] = if (bits >> k) & 1 != 0 { counts[k] + other.counts[r][k] } else { counts[k] }
    }
  }
}

// A number of tails for each bundle of a batch.
type Weights = [Sizes; batch_rows]

// The counters are all 0 between calls.
pub type Census {
  by_rest: List<Counter>,
  by_matched: List<Counter>,
  weights: List<Weights>,  // The present batch's tails, by their exact pegs.
  pub readonly tally: Tally,
}

pub fn Census.new(heads: Half, tails: Half, scores: Scores) -> Census {
  pegs = heads.pegs + tails.pegs
  Census {
    by_rest: List.filled(scores.matches.by_head.size, Counter.of(0)),
    by_matched: List.filled(pegs + 1, Counter.of(0)),
    weights: List.filled(tails.pegs + 1, [[i8(0); lanes]; batch_rows]),
    tally: Tally.new(pegs),
  }
}

// Tallies each secret that's one of these heads and one of these tails, if their bundles are
// paired. For each batch of tails, pairs has a mask for each bundle of heads.
pub simd fn Census.count(edit self, scores: Scores, heads: [Row], tails: [Row], pairs: [Mask]) {
  for batch in 0..tails.size / batch_rows {
    for exact, edit weights in @weights {
      for r in 0..batch_rows {
        row = batch * batch_rows + r
        weights[r] = half.count_common(tails[row], scores.tails_by_exact[exact * tails.size + row])
      }
    }

    for exact in 0..scores.heads_by_exact.size / heads.size {
      for row, members in heads {
        common = half.count_common(members, scores.heads_by_exact[exact * heads.size + row])
        var sizes = [u8(0); lanes]
        for k in 0..lanes { sizes[k] = u8(common[k]) }
        rest_of = scores.matches.rest_of[row * lanes..][..lanes]
        paired = pairs[(batch * heads.size + row) * lanes..][..lanes]
        half.each_bit(half.occupied(sizes), lane => {
          rest = rest_of[lane]
          if not @by_rest[rest].has_room(sizes[lane]) {
            @share_out(scores.matches, batch, exact, rest)
          }

          @by_rest[rest].add(Counter.of(sizes[lane]), paired[lane])
        })
      }

      for rest in 0..@by_rest.size {
        if @by_rest[rest].limit > 0 { @share_out(scores.matches, batch, exact, rest) }
      }

      for matched in 0..@by_matched.size {
        if @by_matched[matched].limit > 0 { @record(exact, matched) }
      }
    }
  }
}

// Empties a counter of stage 1 into stage 2.
inline fn Census.share_out(edit self, matches: Matches, batch: Size, head_exact: Size, rest: Size) {
  counter = replace(edit @by_rest[rest], Counter.of(0))
  for by_tail, mask in matches.tails(batch, rest) {
    matched = Int(matches.by_head[rest]) + by_tail
    if not @by_matched[matched].has_room(counter.limit) { @record(head_exact, matched) }
    @by_matched[matched].add(counter, mask)
  }
}

// Empties a counter of stage 2 into the tally.
inline fn Census.record(edit self, head_exact: Size, matched: Size) {
  counter = replace(edit @by_matched[matched], Counter.of(0))

  // No secret has more pegs exact than matched.
  for tail_exact, weights in @weights.first_items(matched - head_exact + 1) {
    @tally.add(head_exact + tail_exact, matched, dot(counter.counts, weights))
  }
}

inline fn dot(counts: [Row; batch_rows], weights: Weights) -> Int {
  var sums = [i32(0); lanes / 4]
  for r in 0..batch_rows {
    products = half.dot(counts[r], weights[r])
    for k in 0..lanes / 4 { sums[k] += products[k] }
  }

  var sum = i32(0)
  for k in 0..lanes / 4 { sum += sums[k] }
  sum
}
