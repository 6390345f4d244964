// Why no counter of the census overflows.

part of census

spec fn Pass.is_sound(self) -> Bool {
  @has_sets()
    and @pairs.size == @scores.matches.batches * @scores.matches.rest_of.size
    and @scores.matches.of_heads.colors.power(@pegs()) <= max_secrets
    and @before.pegs == @pegs()
    and @before.is_within(max_secrets)
}

proof fn at_most_six_heads(pass: Pass, head: Int) {
  require pass.has_sets()

  claim pass.head_count(head, 0) <= 6 and pass.head_count(head, 1) <= 6

  half.set_is_small(pass.scores.matches.of_heads, pass.heads, head)
  unfold pass.head_count(head, 0)
  unfold pass.head_count(head, 1)
}

spec fn are_sizes(weights: Weights) -> Bool {
  every row in weights {
    every size in row { 0 <= size <= 8 }
  }
}

proof fn weights_are_sizes(pass: Pass, weights: Weights, batch: Int, exact: Int) {
  require pass.has_weights(weights, batch, exact)

  claim are_sizes(weights)

  unfold pass.has_weights(weights, batch, exact)
  prove every r in 0..batch_rows {
    every k in 0..lanes { 0 <= weights[r][k] <= 8 }
  } by {
    prove weights[(r * lanes + k) / lanes][(r * lanes + k) % lanes]
      == pass.tail_count(batch * batch_lanes + (r * lanes + k), exact)
  }
}

// Some of the heads can't add more to a group than there are codes.
proof fn gains_are_small(pass: Pass, heads: Int, exact: Int, matched: Int) {
  require pass.is_sound(), heads <= pass.heads.size * lanes

  claim exact > matched or pass.gains(heads, exact, matched) <= max_secrets

  gains_are_secrets(pass, exact, matched)
  sums.sum_grows(heads, pass.heads.size * lanes, head => pass.gain(head, exact, matched))
}

proof fn small_between_blocks(census: Census, pass: Pass) {
  require census.has_shared_out(pass, pass.heads.size * lanes)

  claim census.tally.is_within(2 * max_secrets)

  prove every exact in 0..=pass.pegs() {
    every matched in 0..=pass.pegs() { census.tally.at(exact, matched) <= 2 * max_secrets }
  } by {
    gains_are_small(pass, pass.heads.size * lanes, exact, matched)
    prove census.tally.at(exact, matched) <= census.shared_out(pass, exact, matched)
  }
}

proof fn small_while_draining(
  start: Census,
  census: Census,
  progress: Progress,
  waiting: u64,
  rest: Int,
  batches: Int,
) {
  spec (pass, first) = (progress.pass, progress.block.first_bundle)

  require start.has_reached(progress, waiting), first + batch_lanes <= pass.heads.size * lanes
  require census.has_drained(start, pass, first, rest, batches),
    0 <= rest < start.buckets.size,
    batches <= pass.scores.matches.batches

  claim census.tally.is_within(2 * max_secrets)

  unfold start.is_balanced(pass, first, first + progress.filled, waiting)
  prove every exact in 0..=pass.pegs() {
    every matched in 0..=pass.pegs() { census.tally.at(exact, matched) <= 2 * max_secrets }
  } by {
    gains_are_small(pass, first + progress.filled, exact, matched)
    bucket_within_all(start, pass, first, rest, batches, exact, matched)
    prove census.tally.at(exact, matched)
      <= census.shared_out(pass, exact, matched)
      <= start.held(pass, first, exact, matched)
  }
}

proof fn bucket_within_all(
  census: Census,
  pass: Pass,
  first: Int,
  rest: Int,
  batches: Int,
  exact: Int,
  matched: Int,
) {
  require 0 <= rest < census.buckets.size, batches <= pass.scores.matches.batches

  claim range_list(0, batches)
      .sum(batch => pass.bucket_batch_gain(first, census.bucket(rest), batch, exact, matched))
    <= census.in_buckets(pass, first, exact, matched)

  unfold census.in_buckets(pass, first, exact, matched)
  bucket_by_batches(pass, first, census.bucket(rest), exact, matched)
  sums.sum_grows(
    batches,
    pass.scores.matches.batches,
    batch => pass.bucket_batch_gain(first, census.bucket(rest), batch, exact, matched),
  )
  sums.term_within_sum(
    census.buckets.size,
    rest,
    each => pass.bucket_gain(first, census.bucket(each), exact, matched),
  )
}

// Whether the next waiting bundle's bucket is full.
spec fn Census.is_blocked(self, rest_of: [u16], waiting: u64) -> Bool {
  rest_of.get(masks.first_set_bit(waiting)) is some(rest)
    and (@bucket_sizes.get(rest) else 0) >= bucket_room
}
