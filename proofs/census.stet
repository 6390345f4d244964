// What the heads in a bucket or a share are worth to the tally.

part of census

// How many codes of one bundle of a set have this many exact pegs.
spec fn with_exact(half: Half, set: [Row], by_exact: [Row], exact: Int, bundle: Int) -> u8 {
  if 0 <= exact <= half.pegs {
    lane_of(set, bundle) & lane_of(half.layer(by_exact, exact), bundle)
  } else {
    0
  }
}

spec fn Pass.head_count(self, head: Int, layer: Int) -> Int {
  opaque

  claim 0 <= result <= 8

  with_exact(@scores.matches.of_heads, @heads, @scores.heads_by_exact, @low + layer, head)
    .count_ones()
}

spec fn Pass.tail_count(self, tail: Int, exact: Int) -> Int {
  opaque

  claim 0 <= result <= 8
  claim if exact < 0 or exact > @scores.matches.tail_pegs { result == 0 }

  with_exact(@scores.matches.of_tails, @tails, @scores.tails_by_exact, exact, tail).count_ones()
}

spec fn Pass.goes_with(self, head: Int, tail: Int, matched: Int) -> Bool {
  is_paired(@pairs, @heads.size * lanes, head, tail)
    and @scores.matches.matched(head, tail) == matched
}

// The secrets with this many exact pegs that some heads of each layer make with a bundle of tails.
spec fn Pass.times_tails(self, low: Int, high: Int, tail: Int, exact: Int) -> Int {
  claim if low >= 0 and high >= 0 { result >= 0 }

  low * @tail_count(tail, exact - @low) + high * @tail_count(tail, exact - @low - 1)
}

spec fn Pass.pair_gain(self, head: Int, tail: Int, exact: Int, matched: Int) -> Int {
  claim result >= 0

  if @goes_with(head, tail, matched) {
    @times_tails(@head_count(head, 0), @head_count(head, 1), tail, exact)
  } else {
    0
  }
}

spec fn Pass.batch_gain(self, head: Int, batch: Int, exact: Int, matched: Int) -> Int {
  opaque

  claim result >= 0

  range_list(0, batch_lanes)
    .sum(lane => @pair_gain(head, batch * batch_lanes + lane, exact, matched))
}

// What a bundle of heads adds to one group.
spec fn Pass.gain(self, head: Int, exact: Int, matched: Int) -> Int {
  opaque

  claim result >= 0

  range_list(0, @scores.matches.batches).sum(batch => @batch_gain(head, batch, exact, matched))
}

spec fn Pass.gains(self, heads: Int, exact: Int, matched: Int) -> Int {
  range_list(0, heads).sum(head => @gain(head, exact, matched))
}

// Stage 3: what a share is worth to a group.

spec fn count_at(counts: Counts, layer: Int, lane: Int) -> Int {
  if 0 <= layer < 2 and 0 <= lane < batch_lanes {
    counts[layer * batch_rows + lane / lanes][lane % lanes]
  } else {
    0
  }
}

spec fn Pass.masked_worth(self, counts: Counts, mask: Mask, batch: Int, exact: Int) -> Int {
  opaque
  range_list(0, batch_lanes).sum(lane => if has_lane(mask, lane) {
    @times_tails(
      count_at(counts, 0, lane),
      count_at(counts, 1, lane),
      batch * batch_lanes + lane,
      exact,
    )
  } else {
    0
  })
}

spec fn Pass.worth(self, counts: Counts, batch: Int, exact: Int) -> Int {
  opaque

  claim result >= 0

  range_list(0, batch_lanes).sum(
    lane => @times_tails(
      count_at(counts, 0, lane),
      count_at(counts, 1, lane),
      batch * batch_lanes + lane,
      exact,
    )
  )
}

spec fn Pass.has_weights(self, weights: Weights, batch: Int, exact: Int) -> Bool {
  opaque
  every lane in 0..batch_lanes {
    weights[lane / lanes][lane % lanes] == @tail_count(batch * batch_lanes + lane, exact)
  }
}

spec fn Pass.has_batch_weights(self, weights: [Weights], batch: Int) -> Bool {
  weights.size == @scores.matches.tail_pegs + 1
    and every exact, each in weights { @has_weights(each, batch, exact) }
}

spec fn Pass.has_all_weights(self, weights: [Weights], batches: Int) -> Bool {
  width = @scores.matches.tail_pegs + 1
  every batch in 0..batches {
    every exact in 0..width {
      weights.get(batch * width + exact) is some(each) and @has_weights(each, batch, exact)
    }
  }
}

proof fn batch_has_weights(pass: Pass, weights: [Weights], batch: Int) {
  spec width = pass.scores.matches.tail_pegs + 1

  require pass.has_all_weights(weights, pass.scores.matches.batches),
    0 <= batch < pass.scores.matches.batches

  claim 0 <= batch * width
    and batch * width + width <= weights.size
    and pass.has_batch_weights(weights[batch * width..][..width], batch)

  prove weights.get(batch * width + (width - 1)) is not none
}

// The first few rows of one layer of a share, each times its weights.
spec fn layer_dot(counts: Counts, layer: Int, weights: [Weights], exact: Int, rows: Int) -> Int {
  if not (0 <= layer < 2) { return 0 }
  sizes = weights.get(exact) else return 0
  range_list(0, min(rows, batch_rows)).sum(r => row_dot(counts[layer * batch_rows + r], sizes[r]))
}

// One lane of one layer of a share, times its weight. It's opaque, since a search for a fact about
// sums gets lost in the product.
spec fn Pass.lane_worth(
  self,
  counts: Counts,
  layer: Int,
  batch: Int,
  exact: Int,
  lane: Int,
) -> Int {
  opaque
  count_at(counts, layer, lane) * @tail_count(batch * batch_lanes + lane, exact)
}

proof fn row_dot_is(
  pass: Pass,
  counts: Counts,
  layer: Int,
  sizes: Weights,
  batch: Int,
  exact: Int,
  row: Int,
) {
  require pass.has_weights(sizes, batch, exact), 0 <= layer < 2, 0 <= row < batch_rows

  claim row_dot(counts[layer * batch_rows + row], sizes[row])
    == range_list(0, lanes).sum(k => pass.lane_worth(counts, layer, batch, exact, row * lanes + k))

  unfold row_dot(counts[layer * batch_rows + row], sizes[row])
  prove every k in 0..lanes {
    pass.lane_worth(counts, layer, batch, exact, row * lanes + k)
      == counts[layer * batch_rows + row][k] * sizes[row][k]
  } by {
    unfold pass.has_weights(sizes, batch, exact)
    prove count_at(counts, layer, row * lanes + k) == counts[layer * batch_rows + row][k]
      and pass.tail_count(batch * batch_lanes + (row * lanes + k), exact) == sizes[row][k]
    unfold pass.lane_worth(counts, layer, batch, exact, row * lanes + k)
  }
}

proof fn layer_dot_is(
  pass: Pass,
  counts: Counts,
  layer: Int,
  weights: [Weights],
  batch: Int,
  exact: Int,
) {
  require pass.has_batch_weights(weights, batch), 0 <= layer < 2

  claim layer_dot(counts, layer, weights, exact, batch_rows)
    == range_list(0, batch_lanes).sum(lane => pass.lane_worth(counts, layer, batch, exact, lane))

  if weights.get(exact) is some(sizes) {
    prove layer_dot(counts, layer, weights, exact, batch_rows)
      == range_list(0, batch_rows).sum(r => row_dot(counts[layer * batch_rows + r], sizes[r]))
    sums.sum_by_rows(batch_rows, lanes, lane => pass.lane_worth(counts, layer, batch, exact, lane))
    prove every r in 0..batch_rows {
      row_dot(counts[layer * batch_rows + r], sizes[r]) == range_list(0, lanes)
        .sum(k => pass.lane_worth(counts, layer, batch, exact, r * lanes + k))
    } by {
      row_dot_is(pass, counts, layer, sizes, batch, exact, r)
    }

    sum_same(
      range_list(0, batch_rows),
      r => row_dot(counts[layer * batch_rows + r], sizes[r]),
      r => range_list(0, lanes)
        .sum(k => pass.lane_worth(counts, layer, batch, exact, r * lanes + k)),
    )
  } else {
    prove every lane in 0..batch_lanes {
      pass.lane_worth(counts, layer, batch, exact, lane) == 0
    } by {
      unfold pass.lane_worth(counts, layer, batch, exact, lane)
    }

    sum_bounds(
      range_list(0, batch_lanes),
      lane => pass.lane_worth(counts, layer, batch, exact, lane),
      0,
      0,
    )
  }
}

proof fn worth_by_layers(pass: Pass, counts: Counts, weights: [Weights], batch: Int, exact: Int) {
  require pass.has_batch_weights(weights, batch)

  claim pass.worth(counts, batch, exact)
    == layer_dot(counts, 0, weights, exact - pass.low, batch_rows)
      + layer_dot(counts, 1, weights, exact - pass.low - 1, batch_rows)

  layer_dot_is(pass, counts, 0, weights, batch, exact - pass.low)
  layer_dot_is(pass, counts, 1, weights, batch, exact - pass.low - 1)
  unfold pass.worth(counts, batch, exact)
  sums.sum_of_two(
    batch_lanes,
    lane => pass.lane_worth(counts, 0, batch, exact - pass.low, lane),
    lane => pass.lane_worth(counts, 1, batch, exact - pass.low - 1, lane),
    lane => pass.times_tails(
      count_at(counts, 0, lane),
      count_at(counts, 1, lane),
      batch * batch_lanes + lane,
      exact,
    ),
  )
}

proof fn worth_nothing(pass: Pass, share: Counter, batch: Int, exact: Int) {
  claim if share.limit == 0 or exact < pass.low { pass.worth(share.counts, batch, exact) == 0 }

  if share.limit == 0 or exact < pass.low {
    unfold pass.worth(share.counts, batch, exact)
    prove every lane in 0..batch_lanes {
      share.limit > 0 or count_at(share.counts, 0, lane) == count_at(share.counts, 1, lane) == 0
    }

    sum_bounds(
      range_list(0, batch_lanes),
      lane => pass.times_tails(
        count_at(share.counts, 0, lane),
        count_at(share.counts, 1, lane),
        batch * batch_lanes + lane,
        exact,
      ),
      0,
      0,
    )
  }
}

// Stage 2: sharing out a bucket's sum.

spec fn is_sum(after: Counts, before: Counts, more: Counts, mask: Mask) -> Bool {
  opaque
  every layer in 0..2 {
    every lane in 0..batch_lanes {
      count_at(after, layer, lane)
        == count_at(before, layer, lane)
          + if has_lane(mask, lane) { count_at(more, layer, lane) } else { 0 }
    }
  }
}

proof fn worth_adds_up(
  pass: Pass,
  after: Counts,
  before: Counts,
  more: Counts,
  mask: Mask,
  batch: Int,
  exact: Int,
) {
  require is_sum(after, before, more, mask)

  claim pass.worth(after, batch, exact)
    == pass.worth(before, batch, exact) + pass.masked_worth(more, mask, batch, exact)

  unfold is_sum(after, before, more, mask)
  unfold pass.worth(after, batch, exact)
  unfold pass.worth(before, batch, exact)
  unfold pass.masked_worth(more, mask, batch, exact)
  sums.sum_of_two(
    batch_lanes,
    lane => pass.times_tails(
      count_at(before, 0, lane),
      count_at(before, 1, lane),
      batch * batch_lanes + lane,
      exact,
    ),
    lane => if has_lane(mask, lane) {
      pass.times_tails(
        count_at(more, 0, lane),
        count_at(more, 1, lane),
        batch * batch_lanes + lane,
        exact,
      )
    } else {
      0
    },
    lane => pass.times_tails(
      count_at(after, 0, lane),
      count_at(after, 1, lane),
      batch * batch_lanes + lane,
      exact,
    ),
  )
}

// What a run of shares, of which the first is for this many matched pegs, is worth to a group.
spec fn Pass.owed(
  self,
  shares: [Counter],
  first: Int,
  batch: Int,
  exact: Int,
  matched: Int,
) -> Int {
  if shares.get(matched - first) is some(share) { @worth(share.counts, batch, exact) } else { 0 }
}

spec fn Pass.batch_owed(self, shares: [Counter], batch: Int, exact: Int, matched: Int) -> Int {
  @owed(shares, -(batch * (@pegs() + 1)), batch, exact, matched)
}

spec fn Pass.all_owed(self, shares: [Counter], exact: Int, matched: Int) -> Int {
  opaque

  claim result >= 0

  range_list(0, @scores.matches.batches).sum(batch => @batch_owed(shares, batch, exact, matched))
}

proof fn one_batch_changed(
  pass: Pass,
  before: [Counter],
  after: [Counter],
  batch: Int,
  exact: Int,
  matched: Int,
) {
  spec width = pass.pegs() + 1

  require 0 <= batch < pass.scores.matches.batches, 0 <= matched < width, before.size == after.size
  require every at in 0..before.size {
    batch * width <= at < batch * width + width or identical(after[at], before[at])
  }

  claim pass.all_owed(after, exact, matched) - pass.batch_owed(after, batch, exact, matched)
    == pass.all_owed(before, exact, matched) - pass.batch_owed(before, batch, exact, matched)

  unfold pass.all_owed(after, exact, matched)
  unfold pass.all_owed(before, exact, matched)
  prove every other in 0..pass.scores.matches.batches {
    other == batch
      or pass.batch_owed(after, other, exact, matched)
        == pass.batch_owed(before, other, exact, matched)
  } by {
    scaling_keeps_order(other, batch, width)
  }

  sum_differs_at(
    range_list(0, pass.scores.matches.batches),
    batch,
    each => pass.batch_owed(after, each, exact, matched),
    each => pass.batch_owed(before, each, exact, matched),
  )
}

// Whether the shares for this many matched pegs or more are empty, in the first few batches.
spec fn are_empty(shares: [Counter], pegs: Int, batches: Int, low: Int) -> Bool {
  every batch in 0..batches {
    every matched in low..=pegs {
      shares.get(batch * (pegs + 1) + matched) is some(share) and share.limit == 0
    }
  }
}

proof fn nothing_owed(pass: Pass, shares: [Counter], exact: Int, matched: Int) {
  require are_empty(shares, pass.pegs(), pass.scores.matches.batches, pass.low),
    exact <= matched <= pass.pegs()

  claim pass.all_owed(shares, exact, matched) == 0

  unfold pass.all_owed(shares, exact, matched)
  prove every batch in 0..pass.scores.matches.batches {
    pass.batch_owed(shares, batch, exact, matched) == 0
  } by {
    if shares.get(batch * (pass.pegs() + 1) + matched) is some(share) {
      worth_nothing(pass, share, batch, exact)
    }
  }

  sum_bounds(
    range_list(0, pass.scores.matches.batches),
    batch => pass.batch_owed(shares, batch, exact, matched),
    0,
    0,
  )
}

// Stage 1: the buckets.

spec fn Pass.paired_heads(self, first: Int, bundles: [u8], layer: Int, tail: Int) -> Int {
  bundles.sum(bundle => if is_paired(@pairs, @heads.size * lanes, first + bundle, tail) {
    @head_count(first + bundle, layer)
  } else {
    0
  })
}

spec fn Pass.is_bucket_sum(self, counts: Counts, first: Int, bundles: [u8], batch: Int) -> Bool {
  every layer in 0..2 {
    every lane in 0..batch_lanes {
      count_at(counts, layer, lane)
        == @paired_heads(first, bundles, layer, batch * batch_lanes + lane)
    }
  }
}

spec fn Pass.bucket_batch_gain(
  self,
  first: Int,
  bundles: [u8],
  batch: Int,
  exact: Int,
  matched: Int,
) -> Int {
  claim result >= 0

  bundles.sum(bundle => @batch_gain(first + bundle, batch, exact, matched))
}

spec fn Pass.bucket_gain(self, first: Int, bundles: [u8], exact: Int, matched: Int) -> Int {
  claim result >= 0

  bundles.sum(bundle => @gain(first + bundle, exact, matched))
}

spec fn Pass.all_leave(self, first: Int, bundles: [u8], rest: Int) -> Bool {
  every bundle in bundles {
    @scores.matches.rest_of.get(first + bundle) is some(left) and left == rest
  }
}

spec fn share_mask(matches: Matches, batch: Int, rest: Int, matched: Int) -> Mask {
  more = matched - (matches.by_head.get(rest) else 0)
  if 0 <= more <= matches.tail_pegs { matches.mask(batch, rest, more) } else { [0; batch_rows] }
}

proof fn lane_of_bucket(
  pass: Pass,
  first: Int,
  bundles: [u8],
  rest: Int,
  batch: Int,
  lane: Int,
  exact: Int,
  matched: Int,
) {
  require pass.all_leave(first, bundles, rest),
    0 <= batch < pass.scores.matches.batches,
    0 <= lane < batch_lanes

  spec tail = batch * batch_lanes + lane

  claim bundles.sum(bundle => pass.pair_gain(first + bundle, tail, exact, matched))
    == if has_lane(share_mask(pass.scores.matches, batch, rest, matched), lane) {
      pass.times_tails(
        pass.paired_heads(first, bundles, 0, tail),
        pass.paired_heads(first, bundles, 1, tail),
        tail,
        exact,
      )
    } else {
      0
    }

  if bundles.last() is some(last) {
    lane_of_bucket(pass, first, bundles[..bundles.size - 1], rest, batch, lane, exact, matched)
    matches.scores_pair(
      pass.scores.matches,
      first + last,
      batch,
      lane,
      matched - pass.scores.matches.by_head[rest],
    )
    prove has_lane(share_mask(pass.scores.matches, batch, rest, matched), lane)
      == (pass.scores.matches.matched(first + last, tail) == matched)
  }
}

// The tails that match one bundle of a bucket so many times match them all so many times.
proof fn share_of_bucket(
  pass: Pass,
  counts: Counts,
  first: Int,
  bundles: [u8],
  rest: Int,
  batch: Int,
  exact: Int,
  matched: Int,
) {
  require pass.all_leave(first, bundles, rest), 0 <= batch < pass.scores.matches.batches
  require pass.is_bucket_sum(counts, first, bundles, batch)

  spec mask = share_mask(pass.scores.matches, batch, rest, matched)

  claim pass.masked_worth(counts, mask, batch, exact)
    == pass.bucket_batch_gain(first, bundles, batch, exact, matched)

  unfold pass.masked_worth(counts, mask, batch, exact)
  prove every lane in 0..batch_lanes {
    bundles.sum(
      bundle => pass.pair_gain(first + bundle, batch * batch_lanes + lane, exact, matched)
    )
      == if has_lane(mask, lane) {
        pass.times_tails(
          count_at(counts, 0, lane),
          count_at(counts, 1, lane),
          batch * batch_lanes + lane,
          exact,
        )
      } else {
        0
      }
  } by {
    lane_of_bucket(pass, first, bundles, rest, batch, lane, exact, matched)
  }

  prove every bundle in bundles {
    pass.batch_gain(first + bundle, batch, exact, matched) == range_list(0, batch_lanes)
      .sum(lane => pass.pair_gain(first + bundle, batch * batch_lanes + lane, exact, matched))
  } by {
    unfold pass.batch_gain(first + bundle, batch, exact, matched)
  }

  sum_by_rows_or_columns(
    bundles,
    range_list(0, batch_lanes),
    (bundle, lane) => pass.pair_gain(first + bundle, batch * batch_lanes + lane, exact, matched),
    bundle => pass.batch_gain(first + bundle, batch, exact, matched),
    lane => if has_lane(mask, lane) {
      pass.times_tails(
        count_at(counts, 0, lane),
        count_at(counts, 1, lane),
        batch * batch_lanes + lane,
        exact,
      )
    } else {
      0
    },
  )
}

proof fn no_lanes(pass: Pass, counts: Counts, batch: Int, exact: Int) {
  claim pass.masked_worth(counts, [0; batch_rows], batch, exact) == 0

  unfold pass.masked_worth(counts, [0; batch_rows], batch, exact)
  sum_bounds(
    range_list(0, batch_lanes),
    lane => if has_lane([0; batch_rows], lane) {
      pass.times_tails(
        count_at(counts, 0, lane),
        count_at(counts, 1, lane),
        batch * batch_lanes + lane,
        exact,
      )
    } else {
      0
    },
    0,
    0,
  )
}

proof fn bucket_by_batches(pass: Pass, first: Int, bundles: [u8], exact: Int, matched: Int) {
  claim range_list(0, pass.scores.matches.batches)
      .sum(batch => pass.bucket_batch_gain(first, bundles, batch, exact, matched))
    == pass.bucket_gain(first, bundles, exact, matched)

  prove every bundle in bundles {
    pass.gain(first + bundle, exact, matched) == range_list(0, pass.scores.matches.batches)
      .sum(batch => pass.batch_gain(first + bundle, batch, exact, matched))
  } by {
    unfold pass.gain(first + bundle, exact, matched)
  }

  sum_by_rows_or_columns(
    bundles,
    range_list(0, pass.scores.matches.batches),
    (bundle, batch) => pass.batch_gain(first + bundle, batch, exact, matched),
    bundle => pass.gain(first + bundle, exact, matched),
    batch => pass.bucket_batch_gain(first, bundles, batch, exact, matched),
  )
}

spec fn Census.bucket(self, rest: Int) -> [u8] {
  if @buckets.get(rest) is some(bundles) {
    bundles[..min(@bucket_sizes.get(rest) else 0, bucket_room)]
  } else {
    []
  }
}

spec fn Census.in_buckets(self, pass: Pass, first: Int, exact: Int, matched: Int) -> Int {
  opaque

  claim result >= 0

  range_list(0, @buckets.size).sum(rest => pass.bucket_gain(first, @bucket(rest), exact, matched))
}

proof fn one_bucket_changed(
  pass: Pass,
  before: Census,
  after: Census,
  first: Int,
  rest: Int,
  exact: Int,
  matched: Int,
) {
  require 0 <= rest < before.buckets.size == after.buckets.size
  require every other in 0..before.buckets.size {
    other == rest or after.bucket(other) == before.bucket(other)
  }

  claim after.in_buckets(pass, first, exact, matched)
      - pass.bucket_gain(first, after.bucket(rest), exact, matched)
    == before.in_buckets(pass, first, exact, matched)
      - pass.bucket_gain(first, before.bucket(rest), exact, matched)

  unfold after.in_buckets(pass, first, exact, matched)
  unfold before.in_buckets(pass, first, exact, matched)
  sum_differs_at(
    range_list(0, before.buckets.size),
    rest,
    each => pass.bucket_gain(first, after.bucket(each), exact, matched),
    each => pass.bucket_gain(first, before.bucket(each), exact, matched),
  )
}

proof fn empty_buckets(pass: Pass, census: Census, first: Int, exact: Int, matched: Int) {
  require every size in census.bucket_sizes { size == 0 }

  claim census.in_buckets(pass, first, exact, matched) == 0

  unfold census.in_buckets(pass, first, exact, matched)
  sum_bounds(
    range_list(0, census.buckets.size),
    rest => pass.bucket_gain(first, census.bucket(rest), exact, matched),
    0,
    0,
  )
}

// Whether each bucket has bundles that leave its rest, from among the block's first few.
spec fn Census.has_buckets(self, pass: Pass, first: Int, filled: Int) -> Bool {
  (every rest, size in @bucket_sizes {
    size <= bucket_room and (size == 0 or rest < @buckets.size)
  })
    and every rest in 0..@buckets.size {
      pass.all_leave(first, @bucket(rest), rest)
        and every bundle in @bucket(rest) { bundle < filled }
    }
}

spec fn Block.has_bundle(self, pass: Pass, bundle: Int) -> Bool {
  0 <= bundle < batch_lanes
    and @sizes[0][bundle] == pass.head_count(@first_bundle + bundle, 0)
    and @sizes[1][bundle] == pass.head_count(@first_bundle + bundle, 1)
}

spec fn Block.is_filled(self, pass: Pass, filled: Int) -> Bool {
  @low_exact == pass.low
    and filled <= batch_lanes
    and every bundle in 0..filled { @has_bundle(pass, bundle) }
}

spec fn Pass.waiting_gain(self, first: Int, waiting: u64, exact: Int, matched: Int) -> Int {
  opaque

  claim result >= 0

  range_list(0, lanes)
    .sum(k => if has_bit(waiting, k) { @gain(first + k, exact, matched) } else { 0 })
}

proof fn one_stops_waiting(
  pass: Pass,
  first: Int,
  before: u64,
  after: u64,
  lane: Int,
  exact: Int,
  matched: Int,
) {
  require has_bit(before, lane),
    every k in 0..lanes { has_bit(after, k) == (has_bit(before, k) and k != lane) }

  claim pass.waiting_gain(first, before, exact, matched)
    == pass.waiting_gain(first, after, exact, matched) + pass.gain(first + lane, exact, matched)

  unfold pass.waiting_gain(first, before, exact, matched)
  unfold pass.waiting_gain(first, after, exact, matched)
  sum_differs_at(
    range_list(0, lanes),
    lane,
    k => if has_bit(before, k) { pass.gain(first + k, exact, matched) } else { 0 },
    k => if has_bit(after, k) { pass.gain(first + k, exact, matched) } else { 0 },
  )
}

proof fn none_waiting(pass: Pass, first: Int, exact: Int, matched: Int) {
  claim pass.waiting_gain(first, 0, exact, matched) == 0

  unfold pass.waiting_gain(first, 0, exact, matched)
  sum_bounds(
    range_list(0, lanes),
    k => if has_bit(0, k) { pass.gain(first + k, exact, matched) } else { 0 },
    0,
    0,
  )
}

proof fn no_heads_no_gain(pass: Pass, head: Int, exact: Int, matched: Int) {
  require pass.head_count(head, 0) == 0, pass.head_count(head, 1) == 0

  claim pass.gain(head, exact, matched) == 0

  unfold pass.gain(head, exact, matched)
  prove every batch in 0..pass.scores.matches.batches {
    pass.batch_gain(head, batch, exact, matched) == 0
  } by {
    unfold pass.batch_gain(head, batch, exact, matched)
    sum_bounds(
      range_list(0, batch_lanes),
      lane => pass.pair_gain(head, batch * batch_lanes + lane, exact, matched),
      0,
      0,
    )
  }

  sum_bounds(
    range_list(0, pass.scores.matches.batches),
    batch => pass.batch_gain(head, batch, exact, matched),
    0,
    0,
  )
}

proof fn heads_in_layers(pass: Pass, row: Int, k: Int) {
  spec (heads, layers) = (pass.scores.matches.of_heads, pass.scores.heads_by_exact)

  require pass.heads.size == heads.rows,
    0 <= pass.low <= heads.pegs,
    0 <= row < heads.rows,
    0 <= k < lanes

  claim pass.head_count(row * lanes + k, 0)
    == (pass.heads[row][k]
      & (layers.get(pass.low * heads.rows + row) else [0; lanes])[k]).count_ones()
  claim pass.head_count(row * lanes + k, 1)
    == (pass.heads[row][k]
      & (layers.get(pass.low * heads.rows + heads.rows + row) else [0; lanes])[k]).count_ones()

  unfold pass.head_count(row * lanes + k, 0)
  unfold pass.head_count(row * lanes + k, 1)
  unfold heads.is_by_exact(layers, pass.scores.matches.guess[..heads.pegs])
}

// Only the bundles that have some heads need to wait for a bucket.
proof fn row_is_waiting(pass: Pass, first: Int, waiting: u64, exact: Int, matched: Int) {
  require first >= 0
  require every k in 0..lanes {
    has_bit(waiting, k) or pass.head_count(first + k, 0) == pass.head_count(first + k, 1) == 0
  }

  claim pass.gains(first + lanes, exact, matched)
    == pass.gains(first, exact, matched) + pass.waiting_gain(first, waiting, exact, matched)

  unfold pass.waiting_gain(first, waiting, exact, matched)
  sums.sum_of_more(first, lanes, head => pass.gain(head, exact, matched))
  prove every k in 0..lanes {
    has_bit(waiting, k) or pass.gain(first + k, exact, matched) == 0
  } by {
    if not has_bit(waiting, k) { no_heads_no_gain(pass, first + k, exact, matched) }
  }
}
