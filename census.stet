// Tallies the replies of every pair of a head and a tail, without visiting the pairs.
//
// It counts, for each bundle of tails, the heads that give it each score. That's done in bytes, for
// a batch of 256 bundles at once, and in three stages:
// 1. Heads that leave the same rest are put in a bucket, and added together.
// 2. Each bucket's sum is shared out by how many pegs the tails match of that rest.
// 3. Each share is multiplied by the number of tails in each bundle, and goes into the tally.
//
// Most bundles have heads with no exact peg and heads with one. So each pass takes two numbers of
// exact pegs, which are called its layers, and reads a bundle's pairs once for both.

import masks

import ./board { Color }
import ./half { Half, Row, Sizes, batch_rows, lanes }
import ./matches { Mask, Matches, batch_lanes }
import ./reply { Tally }

// One guess, scored against every head and every tail.
pub type Scores {
  pub readonly heads_by_exact: List<Row>,
  pub readonly tails_by_exact: List<Row>,
  pub readonly matches: Matches,
}
  claim @matches.of_heads.is_by_exact(@heads_by_exact, @matches.guess[..@matches.of_heads.pegs])
  claim @matches.of_tails.is_by_exact(@tails_by_exact, @matches.guess[@matches.of_heads.pegs..])

pub spec fn Scores.is_for(self, heads: Half, tails: Half) -> Bool {
  identical(@matches.of_heads, heads) and identical(@matches.of_tails, tails)
}

pub fn Scores.new(heads: Half, tails: Half, guess: [Color]) -> Scores {
  claim result.is_for(heads, tails) and result.matches.guess == guess

  Scores {
    heads_by_exact: heads.by_exact(guess[..heads.pegs]),
    tails_by_exact: tails.by_exact(guess[heads.pegs..]),
    // allow(slow-guard): a guess has at most 32 pegs.
    matches: Matches.new(heads, tails, guess),
  }
}

// A number of heads for each bundle of a batch of tails: four rows for each of the two layers.
type Counts = [Row; 2 * batch_rows]

// The limit is why adding to a counter needs no guard on each lane.
type Counter { counts: Counts, limit: u8 }
  where every r in 0..2 * batch_rows {
    every k in 0..lanes { counts[r][k] <= limit }
  }

// Adds the other's counts for the bundles that are in the mask. Their bound has to come from a
// type: a `require` on each lane would be tested as it runs, in a program that imports this
// package.
inline fn Counter.add(edit self, other: Counter, mask: Mask) {
  require @limit <= 255 - other.limit

  // These are written out because the `where` isn't proved across a loop, and would then be tested.
  @counts[0] = add_masked(@counts[0], other.counts[0], mask[0])
  @counts[4] = add_masked(@counts[4], other.counts[4], mask[0])
  @counts[1] = add_masked(@counts[1], other.counts[1], mask[1])
  @counts[5] = add_masked(@counts[5], other.counts[5], mask[1])
  @counts[2] = add_masked(@counts[2], other.counts[2], mask[2])
  @counts[6] = add_masked(@counts[6], other.counts[6], mask[2])
  @counts[3] = add_masked(@counts[3], other.counts[3], mask[3])
  @counts[7] = add_masked(@counts[7], other.counts[7], mask[3])
  @limit += other.limit
}

// Assigning an empty counter would call a function to copy it, and so spill the caller's vectors.
inline fn Counter.clear(edit self) {
  for r in 0..2 * batch_rows { @counts[r] = [0; lanes] }

  @limit = 0
}

inline fn add_masked(a: Row, b: Row, bits: u64) -> Row {
  claim every k in 0..lanes { result[k] <= Int(a[k]) + b[k] }

  var sums = a
  for k in 0..lanes {
    sums[k] = if (bits >> k) & 1 != 0 { a[k] + b[k] } else { a[k] }
  }

  sums
}

inline fn Counter.empty() -> Counter { Counter { counts: [[0; lanes]; 2 * batch_rows], limit: 0 } }

// Returns a counter with one number of heads throughout each layer.
inline fn Counter.of(low: u8, high: u8) -> Counter {
  (lows, highs) = ([low; lanes], [high; lanes])
  Counter { counts: [lows, lows, lows, lows, highs, highs, highs, highs], limit: max(low, high) }
}

// A number of tails for each bundle of a batch.
type Weights = [Sizes; batch_rows]

// A bundle has at most six heads, so a full bucket's sum fits in a byte.
const bucket_room = 32

// A batch of bundles of heads, and how many heads each has in the two layers of this pass.
type Block { first_bundle: Size, low_exact: Size, sizes: [[u8; batch_lanes]; 2] }

// The buckets and the shares are empty between calls.
pub type Census {
  buckets: List<[u8; bucket_room]>,  // For each rest, some bundles of the block.
  bucket_sizes: List<u8>,
  shares: List<Counter>,   // For each batch of tails, and each number of matched pegs.
  weights: List<Weights>,  // For each batch of tails, and each number of exact pegs.
  pub readonly tally: Tally,
}

pub fn Census.new(heads: Half, tails: Half, scores: Scores) -> Census {
  pegs = heads.pegs + tails.pegs
  rests = scores.matches.by_head.size
  batches = tails.rows / batch_rows
  Census {
    buckets: List.filled(rests, [u8(0); bucket_room]),
    bucket_sizes: List.filled(rests.round_up(lanes), u8(0)),
    shares: List.filled(batches * (pegs + 1), Counter.empty()),
    weights: List.filled(batches * (tails.pegs + 1), [[i8(0); lanes]; batch_rows]),
    tally: Tally.new(pegs),
  }
}

// Tallies each secret that's one of these heads and one of these tails, if their bundles are
// paired, and the head has low_exact exact pegs or one more. For each batch of tails, pairs has a
// mask for each bundle of heads.
pub simd fn Census.count(
  edit self,
  scores: Scores,
  low_exact: Size,
  heads: [Row],
  tails: [Row],
  pairs: [Mask],
) {
  matches = scores.matches
  width = matches.tail_pegs + 1
  for batch in 0..matches.batches {
    for exact, edit weights in @weights[batch * width..][..width] {
      for r in 0..batch_rows {
        row = batch * batch_rows + r
        weights[r] = half.count_common(tails[row], scores.tails_by_exact[exact * tails.size + row])
      }
    }
  }

  layers = scores.heads_by_exact[low_exact * heads.size..]
  var block = Block { first_bundle: 0, low_exact, sizes: [[0; batch_lanes]; 2] }
  for first_row in 0..heads.size by batch_rows {
    block.first_bundle = first_row * lanes
    for r in 0..batch_rows {
      row = first_row + r
      low = half.count_common(heads[row], layers[row])

      // There's no high layer if every peg of the low one is exact.
      high = half.count_common(heads[row], layers.get(heads.size + row) else [0; lanes])
      for k in 0..lanes { block.sizes[0][r * lanes + k] = u8(low[k]) }
      for k in 0..lanes { block.sizes[1][r * lanes + k] = u8(high[k]) }

      var waiting = masks.bitmask_x64(k => (low[k] | high[k]) != 0)
      rest_of = matches.rest_of[row * lanes..][..lanes]
      while @fill_buckets(u8(r * lanes), rest_of, edit waiting) is some(full) {
        @drain(full, block, matches, pairs)
      }
    }

    for first in 0..@bucket_sizes.size by lanes {
      sizes = @bucket_sizes[first..][..lanes]
      used = masks.bitmask_x64(k => sizes[k] != 0)
      half.each_bit(used, k => @drain(first + k, block, matches, pairs))
    }
  }

  for batch in 0..matches.batches {
    for matched in low_exact..=@tally.pegs {
      edit share = @shares[batch * (@tally.pegs + 1) + matched]
      if share.limit > 0 {
        record(edit share, @weights[batch * width..][..width], low_exact, matched, edit @tally)
      }
    }
  }
}

// Moves a row's waiting bundles into their buckets, until it meets a bucket that's full. It then
// returns that bucket's rest.
inline fn Census.fill_buckets(edit self, first: u8, rest_of: [u16], edit waiting: u64) -> Size? {
  while waiting != 0 {
    decreases waiting

    lane = masks.first_set_bit(waiting)
    rest = rest_of[lane]
    size = @bucket_sizes[rest]
    if size >= bucket_room { return Int(rest) }
    @buckets[rest][size] = first | u8(lane)
    @bucket_sizes[rest] = size + 1
    waiting = masks.clear_first_set_bit(waiting)
  }

  none
}

// Adds up one bucket, and shares out the sum.
inline fn Census.drain(edit self, rest: Size, block: Block, matches: Matches, pairs: [Mask]) {
  bundles = @buckets[rest][..@bucket_sizes[rest]]
  by_head = Int(matches.by_head[rest])
  for batch in 0..matches.batches {
    paired = pairs[batch * matches.rest_of.size + block.first_bundle..][..batch_lanes]
    var sum = Counter.empty()
    for bundle in bundles {
      sum.add(Counter.of(block.sizes[0][bundle], block.sizes[1][bundle]), paired[bundle])
    }

    by_tail = matches.tails(batch, rest)
    for more, edit share in @shares[batch * (@tally.pegs + 1) + by_head..][..by_tail.size] {
      if share.limit > 255 - sum.limit {
        weights = @weights[batch * by_tail.size..][..by_tail.size]
        record(edit share, weights, block.low_exact, by_head + more, edit @tally)
      }

      share.add(sum, by_tail[more])
    }
  }

  @bucket_sizes[rest] = 0
}

// Empties a share into the tally.
inline fn record(
  edit share: Counter,
  weights: [Weights],
  low_exact: Size,
  matched: Size,
  edit tally: Tally,
) {
  // Each sum takes the low layer with one set of tails, and the high layer, whose heads have one
  // more exact peg, with the set before. No secret has more pegs exact than matched.
  for more in 0..=min(weights.size, matched - low_exact) {
    var sums = [i32(0); lanes / 4]
    for layer in 0..2 {
      sizes = weights.get(more - layer) else continue
      for r in 0..batch_rows {
        products = half.dot(share.counts[layer * batch_rows + r], sizes[r])
        for k in 0..lanes / 4 { sums[k] += products[k] }
      }
    }

    tally.add(low_exact + more, matched, total(sums))
  }

  share.clear()
}

inline fn total(sums: [i32; lanes / 4]) -> Int {
  var sum = i32(0)
  for k in 0..lanes / 4 { sum += sums[k] }
  sum
}
