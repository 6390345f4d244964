// Tallies the replies of every pair of a head and a tail, without visiting the pairs.
//
// It counts, for each bundle of tails, the heads that give it each score. That's done in bytes, for
// a batch of 256 bundles at once, and in three stages:
// 1. Heads that leave the same rest are put in a bucket, and added together.
// 2. Each bucket's sum is shared out by how many pegs the tails match of that rest.
// 3. Each share is multiplied by the number of tails in each bundle, and goes into the tally.
//
// Most bundles have heads with no exact peg and heads with one. So each pass takes two numbers of
// exact pegs, which are called its layers, and reads a bundle's pairs once for both.

part proofs/census, proofs/census_bounds, proofs/census_secrets, proofs/census_steps

import masks

import ./board { Color, max_secrets }
import ./codes { all_codes, is_code }
import ./half { Half, Row, Sizes, Sums, batch_rows, lane_of, lanes, row_dot, total_of }
import ./matches { Mask, Matches, batch_lanes, has_lane }
import ./pairs { count_by_bundles, is_pair, is_paired, pair_mask }
import ./proofs/sums
import ./rules { exact_pegs, gives }
import ./tally { Tally }

// One guess, scored against every head and every tail.
pub type Scores {
  pub readonly heads_by_exact: List<Row>,
  pub readonly tails_by_exact: List<Row>,
  pub readonly matches: Matches,
}
  claim @matches.of_heads.is_by_exact(@heads_by_exact, @matches.guess[..@matches.of_heads.pegs])
  claim @matches.of_tails.is_by_exact(@tails_by_exact, @matches.guess[@matches.of_heads.pegs..])

pub spec fn Scores.is_for(self, heads: Half, tails: Half) -> Bool {
  identical(@matches.of_heads, heads) and identical(@matches.of_tails, tails)
}

internal fn Scores.new(heads: Half, tails: Half, guess: [Color]) -> Scores {
  proved require is_code(guess, heads.pegs + tails.pegs, heads.colors)
  proved require heads.colors.power(guess.size) <= 1 << 32

  claim result.is_for(heads, tails) and result.matches.guess == guess
  claim never panics
  claim terminates

  Scores {
    heads_by_exact: heads.by_exact(guess[..heads.pegs]),
    tails_by_exact: tails.by_exact(guess[heads.pegs..]),
    // allow(slow-guard): a guess has at most 32 pegs.
    matches: Matches.new(heads, tails, guess),
  }
}

// A number of heads for each bundle of a batch of tails: four rows for each of the two layers.
type Counts = [Row; 2 * batch_rows]

// The limit is why adding to a counter needs no guard on each lane.
type Counter { counts: Counts, limit: u8 }
  where every r in 0..2 * batch_rows {
    every k in 0..lanes { counts[r][k] <= limit }
  }

// Adds the other's counts for the bundles that are in the mask. Their bound has to come from a
// type: a `require` on each lane would be tested as it runs, in a program that imports this
// package.
inline fn Counter.add(edit self, other: Counter, mask: Mask) {
  require @limit <= 255 - other.limit

  claim is_sum(@counts, old @counts, other.counts, mask)
  claim @limit == old @limit + other.limit

  // These are written out because the `where` isn't proved across a loop, and would then be tested.
  @counts[0] = add_masked(@counts[0], other.counts[0], mask[0])
  @counts[4] = add_masked(@counts[4], other.counts[4], mask[0])
  @counts[1] = add_masked(@counts[1], other.counts[1], mask[1])
  @counts[5] = add_masked(@counts[5], other.counts[5], mask[1])
  @counts[2] = add_masked(@counts[2], other.counts[2], mask[2])
  @counts[6] = add_masked(@counts[6], other.counts[6], mask[2])
  @counts[3] = add_masked(@counts[3], other.counts[3], mask[3])
  @counts[7] = add_masked(@counts[7], other.counts[7], mask[3])
  @limit += other.limit
}

// Assigning an empty counter would call a function to copy it, and so spill the caller's vectors.
inline fn Counter.clear(edit self) {
  claim @limit == 0

  for r in 0..2 * batch_rows { @counts[r] = [0; lanes] }

  @limit = 0
}

inline fn add_masked(a: Row, b: Row, bits: u64) -> Row {
  claim every k in 0..lanes { result[k] <= Int(a[k]) + b[k] }
  claim every k in 0..lanes {
    result[k] == a[k] + if has_bit(bits, k) { b[k] } else { 0 }
  }

  var added = a
  for k in 0..lanes {
    added[k] = if (bits >> k) & 1 != 0 { a[k] + b[k] } else { a[k] }
  }

  added
}

inline fn Counter.empty() -> Counter { Counter { counts: [[0; lanes]; 2 * batch_rows], limit: 0 } }

// Returns a counter with one number of heads throughout each layer.
inline fn Counter.of(low: u8, high: u8) -> Counter {
  claim every lane in 0..batch_lanes {
    count_at(result.counts, 0, lane) == low and count_at(result.counts, 1, lane) == high
  }

  claim result.limit == max(low, high)

  (lows, highs) = ([low; lanes], [high; lanes])
  Counter { counts: [lows, lows, lows, lows, highs, highs, highs, highs], limit: max(low, high) }
}

// A number of tails for each bundle of a batch.
type Weights = [Sizes; batch_rows]

// A bundle has at most six heads, so a full bucket's sum fits in a byte.
const bucket_room = 32

// A batch of bundles of heads, and how many heads each has in the two layers of this pass.
type Block { first_bundle: Size, low_exact: Size, sizes: [[u8; batch_lanes]; 2] }

// The buckets and the shares are empty between calls.
pub type Census {
  buckets: List<[u8; bucket_room]>,  // For each rest, some bundles of the block.
  bucket_sizes: List<u8>,
  shares: List<Counter>,   // For each batch of tails, and each number of matched pegs.
  weights: List<Weights>,  // For each batch of tails, and each number of exact pegs.
  pub readonly tally: Tally,
}

// What one call of `count` is given, and the tally that it adds to.
pub spec data Pass {
  scores: Scores,
  low: Int,
  heads: List<Row>,
  tails: List<Row>,
  pairs: List<Mask>,
  before: Tally,
}

spec fn Pass.pegs(self) -> Int { @scores.matches.guess.size }

// Whether a secret is one of those that a pass tallies.
pub spec fn Pass.has(self, secret: [Color]) -> Bool {
  (heads, tails) = (@scores.matches.of_heads, @scores.matches.of_tails)
  if secret.size < heads.pegs { return false }
  (head, tail) = (secret[..heads.pegs], secret[heads.pegs..])
  heads.has(@heads, head)
    and tails.has(@tails, tail)
    and is_paired(@pairs, @heads.size * lanes, heads.bundle_of(head), tails.bundle_of(tail))
    and @low <= exact_pegs(head, @scores.matches.guess[..heads.pegs]) <= @low + 1
}

pub spec fn Pass.group_size(self, exact: Int, matched: Int) -> Int {
  all_codes(@pegs(), @scores.matches.of_heads.colors)
    .count(secret => @has(secret) and gives(secret, @scores.matches.guess, exact, matched - exact))
}

pub spec fn Pass.ends_with(self, tally: Tally) -> Bool {
  tally.pegs == @pegs() and every exact in 0..=@pegs() {
    every matched in 0..=@pegs() {
      tally.at(exact, matched) == @before.at(exact, matched) + @group_size(exact, matched)
    }
  }
}

spec fn Census.is_sized_for(self, scores: Scores) -> Bool {
  matches = scores.matches
  @tally.pegs == matches.guess.size
    and @buckets.size == matches.by_head.size <= @bucket_sizes.size
    and @bucket_sizes.size % lanes == 0
    and @shares.size == matches.batches * (@tally.pegs + 1)
    and @weights.size == matches.batches * (matches.tail_pegs + 1)
}

// Whether nothing is left over that could reach the tally in a pass for this many exact pegs.
pub spec fn Census.is_ready(self, scores: Scores, low_exact: Int) -> Bool {
  @is_sized_for(scores)
    and (every size in @bucket_sizes { size == 0 })
    and are_empty(@shares, @tally.pegs, scores.matches.batches, low_exact)
}

internal fn Census.new(heads: Half, tails: Half, scores: Scores) -> Census {
  proved require scores.is_for(heads, tails)

  claim result.is_ready(scores, 0)
  claim every exact in 0..=result.tally.pegs {
    every matched in 0..=result.tally.pegs { result.tally.at(exact, matched) == 0 }
  }

  claim never panics
  claim terminates

  pegs = heads.pegs + tails.pegs
  rests = scores.matches.by_head.size
  batches = tails.rows / batch_rows
  prove every batch in 0..batches {
    every matched in 0..=pegs { 0 <= batch * (pegs + 1) + matched < batches * (pegs + 1) }
  } by {
    sums.table_index(batch, matched, pegs + 1, batches)
  }

  Census {
    buckets: List.filled(rests, [u8(0); bucket_room]),
    bucket_sizes: List.filled(rests.round_up(lanes), u8(0)),
    shares: List.filled(batches * (pegs + 1), Counter.empty()),
    weights: List.filled(batches * (tails.pegs + 1), [[i8(0); lanes]; batch_rows]),
    tally: Tally.new(pegs),
  }
}

// Tallies each secret that's one of these heads and one of these tails, if their bundles are
// paired, and the head has low_exact exact pegs or one more. For each batch of tails, pairs has a
// mask for each bundle of heads.
internal simd fn Census.count(
  edit self,
  scores: Scores,
  low_exact: Size,
  heads: [Row],
  tails: [Row],
  pairs: [Mask],
) {
  proved require @is_ready(scores, low_exact) and low_exact <= scores.matches.of_heads.pegs
  proved require scores.matches.of_heads.is_set(heads) and scores.matches.of_tails.is_set(tails)
  proved require scores.matches.of_heads.colors == scores.matches.of_tails.colors
  proved require pairs.size == scores.matches.batches * scores.matches.rest_of.size
  proved require scores.matches.of_heads.colors.power(@tally.pegs) <= max_secrets
    and @tally.is_within(max_secrets)

  spec pass = Pass { scores, low: low_exact, heads, tails, pairs, before: old @tally }

  claim @is_ready(scores, low_exact) and pass.ends_with(@tally)
  claim never panics
  claim terminates

  matches = scores.matches
  weigh(edit @weights, scores, tails, proof_only(pass))
  proof start_pass(self, pass)

  proof unfold matches.of_heads.is_by_exact(
    scores.heads_by_exact,
    matches.guess[..matches.of_heads.pegs],
  )
  proof scaling_keeps_order(low_exact, matches.of_heads.pegs + 1, heads.size)
  layers = scores.heads_by_exact[low_exact * heads.size..]
  var block = Block { first_bundle: 0, low_exact, sizes: [[0; batch_lanes]; 2] }
  for first_row in 0..heads.size by batch_rows {
    invariant first_row % batch_rows == 0 and block.low_exact == low_exact
    invariant @has_shared_out(pass, first_row * lanes)

    block.first_bundle = first_row * lanes
    proof start_block(self, pass, block)
    for r in 0..batch_rows {
      invariant block.first_bundle == first_row * lanes
      invariant @has_reached(Progress { pass, block, filled: r * lanes }, 0)

      row = first_row + r
      low = half.count_common(heads[row], layers[row])

      // There's no high layer if every peg of the low one is exact.
      high = half.count_common(heads[row], layers.get(heads.size + row) else [0; lanes])
      prove every k in 0..lanes {
        low[k] == pass.head_count(row * lanes + k, 0)
          and high[k] == pass.head_count(row * lanes + k, 1)
      } by {
        heads_in_layers(pass, row, k)
      }

      spec before = Progress { pass, block, filled: r * lanes }
      block.fill_row(r, low, high, proof_only(pass))
      var waiting = masks.bitmask_x64(k => (low[k] | high[k]) != 0)
      spec progress = Progress { pass, block, filled: (r + 1) * lanes }
      proof start_row(self, before, progress, waiting)

      rest_of = matches.rest_of[row * lanes..][..lanes]
      while @fill_buckets(u8(r * lanes), rest_of, edit waiting, proof_only(progress))
          is some(full) {
        decreases (waiting, Int(@is_blocked(rest_of, waiting)))
        invariant @has_reached(progress, waiting)

        @drain(full, block, matches, pairs, proof_only(progress), proof_only(waiting))
      }
    }

    @drain_all(block, matches, pairs, proof_only(Progress { pass, block, filled: batch_lanes }))
  }

  @record_all(matches, low_exact, proof_only(pass))
  proof finish_pass(self, pass)
}

// Counts the tails of each bundle by their exact pegs.
inline fn weigh(edit all_weights: [Weights], scores: Scores, tails: [Row], pass: ProofOnly<Pass>) {
  proved require pass.has_tails(scores, tails)
  proved require all_weights.size == scores.matches.batches * (scores.matches.tail_pegs + 1)

  claim pass.has_all_weights(all_weights, scores.matches.batches)
  claim never panics

  width = scores.matches.tail_pegs + 1
  for batch in 0..scores.matches.batches {
    invariant pass.has_all_weights(all_weights, batch)

    spec before = all_weights
    proof scaling_keeps_order(batch, scores.matches.batches, width)
    weigh_batch(edit all_weights[batch * width..][..width], batch, scores, tails, pass)
    prove every exact in 0..width {
      all_weights[batch * width + exact] == all_weights[batch * width..][..width][exact]
    }

    prove every done in 0..batch {
      every exact in 0..width {
        all_weights.get(done * width + exact) == before.get(done * width + exact)
      }
    } by {
      sums.table_index(done, exact, width, batch)
    }
  }
}

inline fn weigh_batch(
  edit by_exact: [Weights],
  batch: Size,
  scores: Scores,
  tails: [Row],
  pass: ProofOnly<Pass>,
) {
  proved require pass.has_tails(scores, tails) and by_exact.size == scores.matches.tail_pegs + 1
  proved require batch < scores.matches.batches

  claim pass.has_batch_weights(by_exact, batch)
  claim never panics

  for exact, edit weights in by_exact {
    invariant every done in 0..exact { pass.has_weights(by_exact[done], batch, done) }

    for r in 0..batch_rows {
      invariant every lane in 0..r * lanes {
        weights[lane / lanes][lane % lanes] == pass.tail_count(batch * batch_lanes + lane, exact)
      }

      row = batch * batch_rows + r
      proof unfold scores.matches.of_tails.is_by_exact(
        scores.tails_by_exact,
        scores.matches.guess[scores.matches.of_heads.pegs..],
      )
      proof sums.table_index(exact, row, tails.size, by_exact.size)
      weights[r] = half.count_common(tails[row], scores.tails_by_exact[exact * tails.size + row])
      prove every k in 0..lanes { weights[r][k] == pass.tail_count(row * lanes + k, exact) } by {
        unfold pass.tail_count(row * lanes + k, exact)
      }
    }

    prove pass.has_weights(weights, batch, exact)
  }
}

inline fn Block.fill_row(edit self, r: Size, low: Sizes, high: Sizes, pass: ProofOnly<Pass>) {
  proved require r < batch_rows and @is_filled(pass, r * lanes)
  proved require every k in 0..lanes {
    low[k] == pass.head_count(@first_bundle + r * lanes + k, 0)
      and high[k] == pass.head_count(@first_bundle + r * lanes + k, 1)
  }

  claim @first_bundle == old @first_bundle and @is_filled(pass, (r + 1) * lanes)

  for k in 0..lanes { @sizes[0][r * lanes + k] = u8(low[k]) }
  for k in 0..lanes { @sizes[1][r * lanes + k] = u8(high[k]) }
}

// Moves a row's waiting bundles into their buckets, until it meets a bucket that's full. It then
// returns that bucket's rest.
inline fn Census.fill_buckets(
  edit self,
  first: u8,
  rest_of: [u16],
  edit waiting: u64,
  progress: ProofOnly<Progress>,
) -> Size? {
  proved require @has_reached(progress, waiting) and progress.ends_in_row(first, rest_of)

  claim @has_reached(progress, waiting)
  claim if result is some(full) { @bucket(full).size > 0 } else { waiting == 0 }
  claim if result is some(full) {
    waiting != 0
      and full == rest_of[masks.first_set_bit(waiting)]
      and (waiting < old waiting
        or (waiting == old waiting and (old self).is_blocked(rest_of, waiting)))
  }

  claim never panics

  while waiting != 0 {
    decreases waiting
    invariant waiting < old waiting
      or (waiting == old waiting and @bucket_sizes == old @bucket_sizes)
    invariant @has_reached(progress, waiting)

    spec (before, was_waiting) = (self, waiting)
    lane = masks.first_set_bit(waiting)
    rest = rest_of[lane]
    size = @bucket_sizes[rest]
    if size >= bucket_room { return Int(rest) }
    @buckets[rest][size] = first | u8(lane)
    @bucket_sizes[rest] = size + 1
    waiting = masks.clear_first_set_bit(waiting)
    prove first | u8(lane) == first + lane
    prove @bucket(rest) == before.bucket(rest) + [first | u8(lane)]
    proof into_bucket(before, self, progress, was_waiting, waiting, first | u8(lane), rest)
  }

  none
}

inline fn Census.drain_all(
  edit self,
  block: Block,
  matches: Matches,
  pairs: [Mask],
  progress: ProofOnly<Progress>,
) {
  proved require @has_reached(progress, 0) and progress.is_at(block, matches, pairs)

  claim @has_shared_out(progress.pass, block.first_bundle + progress.filled)
  claim never panics

  for first in 0..@bucket_sizes.size by lanes {
    invariant @has_reached(progress, 0) and @bucket_sizes.size == old @bucket_sizes.size
    invariant first % lanes == 0
      and every rest, size in @bucket_sizes { rest >= first or size == 0 }

    sizes = @bucket_sizes[first..][..lanes]
    var used = masks.bitmask_x64(k => sizes[k] != 0)
    while used != 0 {
      decreases used
      invariant @has_reached(progress, 0) and @bucket_sizes.size == old @bucket_sizes.size
      invariant every rest, size in @bucket_sizes {
        rest >= first + lanes or (size != 0) == has_bit(used, rest - first)
      }

      @drain(first + masks.first_set_bit(used), block, matches, pairs, progress, proof_only(0))
      used = masks.clear_first_set_bit(used)
    }
  }

  proof finish_block(self, progress)
}

// Adds up one bucket, and shares out the sum.
inline fn Census.drain(
  edit self,
  rest: Size,
  block: Block,
  matches: Matches,
  pairs: [Mask],
  progress: ProofOnly<Progress>,
  waiting: ProofOnly<u64>,
) {
  proved require @has_reached(progress, waiting) and progress.is_at(block, matches, pairs)
  proved require @bucket(rest).size > 0

  claim @has_reached(progress, waiting)
  claim @bucket_sizes == (old @bucket_sizes).with_item_at(rest, 0)
  claim never panics

  spec pass = progress.pass
  bundles = @buckets[rest][..@bucket_sizes[rest]]
  prove bundles == @bucket(rest)
  by_head = Int(matches.by_head[rest])
  prove by_head <= matches.of_heads.pegs by {
    rules.matched_within_size(
      matches.of_heads.code_at(block.first_bundle + bundles[0], 0),
      matches.guess,
    )
  }

  for batch in 0..matches.batches {
    invariant @has_drained(old self, pass, block.first_bundle, rest, batch)

    proof scaling_keeps_order(batch, matches.batches, matches.rest_of.size)
    proof scaling_keeps_order(batch, matches.batches, @tally.pegs + 1)
    proof small_while_draining(old self, self, progress, waiting, rest, batch)
    paired = pairs[batch * matches.rest_of.size + block.first_bundle..][..batch_lanes]
    sum = add_up(bundles, block, paired, proof_only(pass), proof_only(batch))
    by_tail = matches.tails(batch, rest)
    weights = @weights[batch * by_tail.size..][..by_tail.size]
    start = batch * (@tally.pegs + 1) + by_head
    spec before = self
    proof batch_has_weights(pass, @weights, batch)
    share_out(
      edit @shares[start..][..by_tail.size],
      sum,
      by_tail,
      weights,
      block.low_exact,
      by_head,
      edit @tally,
      proof_only(pass),
      proof_only(batch),
    )
    proof batch_is_drained(
      old self,
      before,
      self,
      pass,
      block.first_bundle,
      rest,
      batch,
      sum.counts,
      by_tail,
    )
  }

  spec drained = self
  @bucket_sizes[rest] = 0
  proof bucket_is_drained(old self, drained, self, progress, waiting, rest)
}

// Returns how many of these bundles' heads each bundle of a batch of tails is paired with.
inline fn add_up(
  bundles: [u8],
  block: Block,
  paired: [Mask],
  pass: ProofOnly<Pass>,
  batch: ProofOnly<Size>,
) -> Counter {
  proved require every bundle in bundles {
    block.has_bundle(pass, bundle)
      and paired.get(bundle)
        == pair_mask(pass.pairs, pass.heads.size * lanes, batch, block.first_bundle + bundle)
  }

  proved require pass.has_sets() and bundles.size <= bucket_room

  claim pass.is_bucket_sum(result.counts, block.first_bundle, bundles, batch)
  claim never panics

  var sum = Counter.empty()
  for at, bundle in bundles {
    invariant pass.is_bucket_sum(sum.counts, block.first_bundle, bundles[..at], batch)
    invariant sum.limit <= 6 * at

    spec before = sum.counts
    proof at_most_six_heads(pass, block.first_bundle + bundle)
    more = Counter.of(block.sizes[0][bundle], block.sizes[1][bundle])
    sum.add(more, paired[bundle])
    proof unfold is_sum(sum.counts, before, more.counts, paired[bundle])
    prove every lane in 0..batch_lanes {
      has_lane(paired[bundle], lane) == is_paired(
        pass.pairs,
        pass.heads.size * lanes,
        block.first_bundle + bundle,
        batch * batch_lanes + lane,
      )
    }
  }

  sum
}

// Adds a sum to the share for each number of pegs that the tails can match.
inline fn share_out(
  edit shares: [Counter],
  sum: Counter,
  by_tail: [Mask],
  weights: [Weights],
  low_exact: Size,
  by_head: Size,
  edit tally: Tally,
  pass: ProofOnly<Pass>,
  batch: ProofOnly<Size>,
) {
  proved require pass.has_batch_weights(weights, batch) and pass.low == low_exact
  proved require shares.size == by_tail.size and by_head + shares.size <= tally.pegs + 1
  proved require tally.is_within(2 * max_secrets)

  claim pass.is_shared(
    sum.counts,
    by_tail,
    by_head,
    batch,
    shares.size,
    old shares,
    shares,
    old tally,
    tally,
  )
  claim never panics

  for more, edit share in shares {
    invariant pass.is_shared(
      sum.counts,
      by_tail,
      by_head,
      batch,
      more,
      old shares,
      shares,
      old tally,
      tally,
    )

    spec (before, tally_before) = (shares, tally)
    top_up(
      edit share,
      sum,
      by_tail[more],
      weights,
      low_exact,
      by_head + more,
      edit tally,
      pass,
      batch,
    )
    proof one_more_share(
      pass,
      sum.counts,
      by_tail,
      by_head,
      batch,
      more,
      old shares,
      before,
      shares,
      old tally,
      tally_before,
      tally,
    )
  }
}

// Adds to one share, and first empties it if it could overflow.
inline fn top_up(
  edit share: Counter,
  sum: Counter,
  mask: Mask,
  weights: [Weights],
  low_exact: Size,
  matched: Size,
  edit tally: Tally,
  pass: ProofOnly<Pass>,
  batch: ProofOnly<Size>,
) {
  proved require pass.has_batch_weights(weights, batch)
    and pass.low == low_exact
    and matched <= tally.pegs
  proved require every exact in 0..=tally.pegs { tally.at(exact, matched) <= 2 * max_secrets }

  claim pass.is_topped_up(
    sum.counts,
    mask,
    matched,
    batch,
    old share.counts,
    share.counts,
    old tally,
    tally,
  )
  claim never panics

  if share.limit > 255 - sum.limit {
    record(edit share, weights, low_exact, matched, edit tally, pass, batch)
  }

  spec before = share.counts
  share.add(sum, mask)
  prove every exact in 0..=tally.pegs {
    pass.worth(share.counts, batch, exact)
      == pass.worth(before, batch, exact) + pass.masked_worth(sum.counts, mask, batch, exact)
  } by {
    worth_adds_up(pass, share.counts, before, sum.counts, mask, batch, exact)
  }
}

inline fn Census.record_all(edit self, matches: Matches, low_exact: Size, pass: ProofOnly<Pass>) {
  proved require @has_shared_out(pass, pass.heads.size * lanes)
  proved require identical(pass.scores.matches, matches) and pass.low == low_exact

  claim @has_shared_out(pass, pass.heads.size * lanes)
  claim are_empty(@shares, @tally.pegs, matches.batches, low_exact)
  claim never panics

  width = matches.tail_pegs + 1
  for batch in 0..matches.batches {
    invariant @has_shared_out(pass, pass.heads.size * lanes)
    invariant are_empty(@shares, @tally.pegs, batch, low_exact)

    for matched in low_exact..@tally.pegs + 1 {
      invariant @has_shared_out(pass, pass.heads.size * lanes)
      invariant are_empty(@shares, @tally.pegs, batch, low_exact)
      invariant every done in low_exact..matched {
        @shares.get(batch * (@tally.pegs + 1) + done) is some(share) and share.limit == 0
      }

      spec before = self
      proof batch_has_weights(pass, @weights, batch)
      proof sums.table_index(batch, matched, @tally.pegs + 1, matches.batches)
      proof small_between_blocks(self, pass)
      edit share = @shares[batch * (@tally.pegs + 1) + matched]
      if share.limit > 0 {
        record(
          edit share,
          @weights[batch * width..][..width],
          low_exact,
          matched,
          edit @tally,
          pass,
          proof_only(batch),
        )
        proof share_is_recorded(before, self, pass, batch, matched)
      }
    }
  }
}

// Empties a share into the tally.
inline fn record(
  edit share: Counter,
  weights: [Weights],
  low_exact: Size,
  matched: Size,
  edit tally: Tally,
  pass: ProofOnly<Pass>,
  batch: ProofOnly<Size>,
) {
  proved require pass.has_batch_weights(weights, batch)
    and pass.low == low_exact
    and matched <= tally.pegs
  proved require every exact in 0..=tally.pegs { tally.at(exact, matched) <= 2 * max_secrets }

  claim share.limit == 0
  claim every exact in 0..=tally.pegs { pass.worth(share.counts, batch, exact) == 0 } by {
    worth_nothing(pass, share, batch, exact)
  }

  claim pass.is_recorded(old share.counts, batch, matched, matched + 1, old tally, tally)
  claim never panics

  prove every exact in 0..=tally.pegs {
    0 <= exact - low_exact <= weights.size or pass.worth(share.counts, batch, exact) == 0
  } by {
    worth_by_layers(pass, share.counts, weights, batch, exact)
  }

  prove every exact, each in weights { are_sizes(each) } by {
    weights_are_sizes(pass, each, batch, exact)
  }

  // Each sum takes the low layer with one set of tails, and the high layer, whose heads have one
  // more exact peg, with the set before. No secret has more pegs exact than matched.
  for more in 0..min(weights.size, matched - low_exact) + 1 {
    invariant pass.is_recorded(share.counts, batch, matched, low_exact + more, old tally, tally)

    proof worth_by_layers(pass, share.counts, weights, batch, low_exact + more)
    tally.add(low_exact + more, matched, times_weights(share.counts, weights, more))
  }

  share.clear()
}

inline fn times_weights(counts: Counts, weights: [Weights], more: Size) -> Int {
  proved require every each in weights { are_sizes(each) }

  spec low = layer_dot(counts, 0, weights, more, batch_rows)
  spec high = layer_dot(counts, 1, weights, more - 1, batch_rows)

  claim result == low + high
  claim 0 <= result <= 1 << 20
  claim never panics

  var totals = [i32(0); lanes / 4]
  proof half.no_total()
  for layer in 0..2 {
    invariant total_of(totals) == if layer == 0 { 0 } else if layer == 1 { low } else { low + high }
    invariant half.are_within(totals, layer * batch_rows)

    sizes = weights.get(more - layer) else continue
    spec before = total_of(totals)
    for r in 0..batch_rows {
      invariant total_of(totals) == before + layer_dot(counts, layer, weights, more - layer, r)
      invariant half.are_within(totals, layer * batch_rows + r)

      half.add_dot(
        edit totals,
        counts[layer * batch_rows + r],
        sizes[r],
        proof_only(layer * batch_rows + r),
      )
    }
  }

  total(totals)
}

inline fn total(totals: Sums) -> Int {
  proved require half.are_within(totals, 8)

  claim result == total_of(totals)
  claim 0 <= result <= 1 << 20
  claim never panics

  var sum = i32(0)
  for k in 0..lanes / 4 {
    invariant sum == range_list(0, k).sum(done => totals[done])
    invariant 0 <= sum <= k * 65_536

    sum += totals[k]
  }

  sum
}
