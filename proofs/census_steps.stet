// Why the census counts each pair once.
//
// On its way to the tally, a bundle of heads waits in a bucket, and then in some shares. The proof
// adds up all three for each reply, and shows that no step changes that sum, apart from taking in
// new heads.

part of census

// What has reached the tally or the shares.
spec fn Census.shared_out(self, pass: Pass, exact: Int, matched: Int) -> Int {
  @tally.at(exact, matched)
    + if exact <= matched { pass.all_owed(@shares, exact, matched) } else { 0 }
}

// That, and what's in the buckets.
spec fn Census.held(self, pass: Pass, first: Int, exact: Int, matched: Int) -> Int {
  @shared_out(pass, exact, matched)
    + if exact <= matched { @in_buckets(pass, first, exact, matched) } else { 0 }
}

spec fn Census.is_in(self, pass: Pass) -> Bool {
  pass.is_sound()
    and @is_sized_for(pass.scores)
    and pass.has_all_weights(@weights, pass.scores.matches.batches)
}

spec fn Pass.has_tails(self, scores: Scores, tails: [Row]) -> Bool {
  identical(@scores, scores) and @tails == tails and tails.size == scores.matches.of_tails.rows
}

// Whether a share has been added to the tally, for the groups with fewer exact pegs than `below`.
spec fn Pass.is_recorded(
  self,
  counts: Counts,
  batch: Int,
  pegs: Int,
  below: Int,
  before: Tally,
  after: Tally,
) -> Bool {
  after.pegs == before.pegs and every exact in 0..=after.pegs {
    every matched in 0..=after.pegs {
      after.at(exact, matched)
        == before.at(exact, matched)
          + if matched == pegs and exact < below { @worth(counts, batch, exact) } else { 0 }
    }
  }
}

// Whether a sum has gone into the first few of a run of shares, or on from them to the tally.
spec fn Pass.is_shared(
  self,
  sum: Counts,
  by_tail: [Mask],
  by_head: Int,
  batch: Int,
  done: Int,
  before: [Counter],
  after: [Counter],
  tally_before: Tally,
  tally: Tally,
) -> Bool {
  tally.pegs == tally_before.pegs
    and done <= by_tail.size
    and by_tail.size == before.size == after.size
    and every exact in 0..=tally.pegs {
      every matched in 0..=tally.pegs {
        more = matched - by_head
        tally.at(exact, matched) - tally_before.at(exact, matched)
          == if exact <= matched and 0 <= more < done {
            @masked_worth(sum, by_tail[more], batch, exact)
              + @worth(before[more].counts, batch, exact)
              - @worth(after[more].counts, batch, exact)
          } else {
            0
          }
      }
    }
}

spec fn Pass.is_topped_up(
  self,
  sum: Counts,
  mask: Mask,
  pegs: Int,
  batch: Int,
  before: Counts,
  after: Counts,
  tally_before: Tally,
  tally: Tally,
) -> Bool {
  tally.pegs == tally_before.pegs and every exact in 0..=tally.pegs {
    every matched in 0..=tally.pegs {
      tally.at(exact, matched) - tally_before.at(exact, matched)
        == if exact <= matched == pegs {
          @masked_worth(sum, mask, batch, exact)
            + @worth(before, batch, exact)
            - @worth(after, batch, exact)
        } else {
          0
        }
    }
  }
}

proof fn one_more_share(
  pass: Pass,
  sum: Counts,
  by_tail: [Mask],
  by_head: Int,
  batch: Int,
  more: Int,
  start: [Counter],
  before: [Counter],
  after: [Counter],
  tally_start: Tally,
  tally_before: Tally,
  tally: Tally,
) {
  require pass.is_shared(
    sum, by_tail, by_head, batch, more, start, before, tally_start, tally_before,
  )
  require 0 <= more < start.size == after.size,
    every done in 0..more { after[done].counts == before[done].counts }
  require pass.is_topped_up(
    sum,
    by_tail[more],
    by_head + more,
    batch,
    start[more].counts,
    after[more].counts,
    tally_before,
    tally,
  )

  claim pass.is_shared(sum, by_tail, by_head, batch, more + 1, start, after, tally_start, tally)
}

// Between blocks, the buckets are empty, and this many bundles of heads have gone on from them.
spec fn Census.has_shared_out(self, pass: Pass, heads: Int) -> Bool {
  @is_in(pass) and (every size in @bucket_sizes { size == 0 }) and every exact in 0..=pass.pegs() {
    every matched in 0..=pass.pegs() {
      @shared_out(pass, exact, matched)
        == pass.before.at(exact, matched)
          + if exact <= matched { pass.gains(heads, exact, matched) } else { 0 }
    }
  }
}

// A pass that has filled in this many bundles of a block.
spec data Progress { pass: Pass, block: Block, filled: Int }

spec fn Progress.is_at(self, block: Block, matches: Matches, pairs: [Mask]) -> Bool {
  identical(@block, block)
    and identical(@pass.scores.matches, matches)
    and @pass.pairs == pairs
    and block.first_bundle + batch_lanes <= matches.rest_of.size == @pass.heads.size * lanes
}

spec fn Progress.ends_in_row(self, first: Int, rest_of: [u16]) -> Bool {
  all = @pass.scores.matches.rest_of
  first >= 0
    and first % lanes == 0
    and @filled == first + lanes
    and @block.first_bundle + @filled <= all.size
    and rest_of == all[@block.first_bundle + first..][..lanes]
}

// Each of those bundles is held, unless it's in the last row and is still waiting.
spec fn Census.has_reached(self, progress: Progress, waiting: u64) -> Bool {
  (pass, first) = (progress.pass, progress.block.first_bundle)
  @is_in(pass)
    and progress.block.is_filled(pass, progress.filled)
    and @has_buckets(pass, first, progress.filled)
    and @is_balanced(pass, first, first + progress.filled, waiting)
}

spec fn Census.is_balanced(self, pass: Pass, first: Int, end: Int, waiting: u64) -> Bool {
  opaque
  every exact in 0..=pass.pegs() {
    every matched in 0..=pass.pegs() {
      @held(pass, first, exact, matched)
        == pass.before.at(exact, matched)
          + if exact <= matched {
            pass.gains(end, exact, matched)
              - pass.waiting_gain(end - lanes, waiting, exact, matched)
          } else {
            0
          }
    }
  }
}

// Whether a bucket has been shared out for the first few batches, though it's not yet been emptied.
spec fn Census.has_drained(
  self,
  start: Census,
  pass: Pass,
  first: Int,
  rest: Int,
  batches: Int,
) -> Bool {
  identical(self, Census { ..start, shares: @shares, tally: @tally })
    and @is_sized_for(pass.scores)
    and every exact in 0..=pass.pegs() {
      every matched in 0..=pass.pegs() {
        @shared_out(pass, exact, matched)
          == start.shared_out(pass, exact, matched)
            + if exact <= matched {
              range_list(0, batches).sum(
                batch => pass.bucket_batch_gain(first, start.bucket(rest), batch, exact, matched)
              )
            } else {
              0
            }
      }
    }
}

proof fn start_pass(census: Census, pass: Pass) {
  require census.is_in(pass),
    census.is_ready(pass.scores, pass.low),
    identical(census.tally, pass.before)

  claim census.has_shared_out(pass, 0)

  prove every exact in 0..=pass.pegs() {
    every matched in 0..=pass.pegs() {
      census.shared_out(pass, exact, matched) == census.tally.at(exact, matched)
    }
  } by {
    if exact <= matched { nothing_owed(pass, census.shares, exact, matched) }
  }
}

proof fn finish_pass(census: Census, pass: Pass) {
  require pass.has_sets()
  require census.has_shared_out(pass, pass.heads.size * lanes),
    census.is_ready(pass.scores, pass.low)

  claim pass.ends_with(census.tally)

  prove every exact in 0..=pass.pegs() {
    every matched in 0..=pass.pegs() {
      pass.group_size(exact, matched)
        == if exact <= matched { pass.gains(pass.heads.size * lanes, exact, matched) } else { 0 }
    }
  } by {
    gains_are_secrets(pass, exact, matched)
  }

  prove every exact in 0..=pass.pegs() {
    every matched in 0..=pass.pegs() {
      census.shared_out(pass, exact, matched) == census.tally.at(exact, matched)
    }
  } by {
    if exact <= matched { nothing_owed(pass, census.shares, exact, matched) }
  }
}

proof fn balanced_when_empty(census: Census, pass: Pass, first: Int, end: Int) {
  require census.is_in(pass), every size in census.bucket_sizes { size == 0 }

  claim census.is_balanced(pass, first, end, 0) == census.has_shared_out(pass, end)

  unfold census.is_balanced(pass, first, end, 0)
  prove every exact in 0..=pass.pegs() {
    every matched in 0..=pass.pegs() {
      census.held(pass, first, exact, matched) == census.shared_out(pass, exact, matched)
        and pass.waiting_gain(end - lanes, 0, exact, matched) == 0
    }
  } by {
    empty_buckets(pass, census, first, exact, matched)
    none_waiting(pass, end - lanes, exact, matched)
  }
}

proof fn start_block(census: Census, pass: Pass, block: Block) {
  require census.has_shared_out(pass, block.first_bundle), block.low_exact == pass.low

  claim census.has_reached(Progress { pass, block, filled: 0 }, 0)

  balanced_when_empty(census, pass, block.first_bundle, block.first_bundle)
}

proof fn finish_block(census: Census, progress: Progress) {
  require census.has_reached(progress, 0), every size in census.bucket_sizes { size == 0 }

  claim census.has_shared_out(progress.pass, progress.block.first_bundle + progress.filled)

  balanced_when_empty(
    census,
    progress.pass,
    progress.block.first_bundle,
    progress.block.first_bundle + progress.filled,
  )
}

proof fn start_row(census: Census, before: Progress, after: Progress, waiting: u64) {
  spec (pass, first) = (before.pass, before.block.first_bundle)
  spec start = first + before.filled

  require census.has_reached(before, 0),
    identical(after.pass, pass),
    after.block.first_bundle == first
  require before.filled >= 0,
    after.filled == before.filled + lanes,
    after.block.is_filled(pass, after.filled)
  require every k in 0..lanes {
    has_bit(waiting, k) or pass.head_count(start + k, 0) == pass.head_count(start + k, 1) == 0
  }

  claim census.has_reached(after, waiting)

  unfold census.is_balanced(pass, first, start, 0)
  unfold census.is_balanced(pass, first, start + lanes, waiting)
  prove every exact in 0..=pass.pegs() {
    every matched in 0..=pass.pegs() {
      pass.gains(start + lanes, exact, matched) - pass.waiting_gain(start, waiting, exact, matched)
        == pass.gains(start, exact, matched) - pass.waiting_gain(start - lanes, 0, exact, matched)
    }
  } by {
    row_is_waiting(pass, start, waiting, exact, matched)
    none_waiting(pass, start - lanes, exact, matched)
  }
}

proof fn into_bucket(
  before: Census,
  after: Census,
  progress: Progress,
  was_waiting: u64,
  waiting: u64,
  bundle: u8,
  rest: Int,
) {
  spec (pass, first) = (progress.pass, progress.block.first_bundle)
  spec lane = bundle + lanes - progress.filled

  require before.has_reached(progress, was_waiting), has_bit(was_waiting, lane)
  require every k in 0..lanes {
    has_bit(waiting, k) == (has_bit(was_waiting, k) and k != lane)
  }

  require identical(after, Census {
    ..before,
    buckets: after.buckets,
    bucket_sizes: after.bucket_sizes,
  })

  require after.is_sized_for(pass.scores), 0 <= rest < after.buckets.size
  require every each, size in after.bucket_sizes {
    size <= bucket_room and (size == 0 or each < after.buckets.size)
  }

  require pass.scores.matches.rest_of.get(first + bundle) is some(left) and left == rest
  require after.bucket(rest) == before.bucket(rest) + [bundle]
  require every other in 0..after.buckets.size {
    other == rest or after.bucket(other) == before.bucket(other)
  }

  claim after.has_reached(progress, waiting)

  start = first + progress.filled - lanes
  unfold before.is_balanced(pass, first, start + lanes, was_waiting)
  unfold after.is_balanced(pass, first, start + lanes, waiting)
  prove every exact in 0..=pass.pegs() {
    every matched in 0..=pass.pegs() {
      after.in_buckets(pass, first, exact, matched)
          + pass.waiting_gain(start, waiting, exact, matched)
        == before.in_buckets(pass, first, exact, matched)
          + pass.waiting_gain(start, was_waiting, exact, matched)
    }
  } by {
    one_bucket_changed(pass, before, after, first, rest, exact, matched)
    one_stops_waiting(pass, start, was_waiting, waiting, lane, exact, matched)
  }
}

proof fn batch_is_drained(
  start: Census,
  before: Census,
  after: Census,
  pass: Pass,
  first: Int,
  rest: Int,
  batch: Int,
  sum: Counts,
  by_tail: [Mask],
) {
  spec scored = pass.scores.matches
  spec by_head = Int(scored.by_head.get(rest) else 0)
  spec from = batch * (pass.pegs() + 1) + by_head

  require before.has_drained(start, pass, first, rest, batch), 0 <= batch < scored.batches
  require identical(after, Census { ..before, shares: after.shares, tally: after.tally })
  require pass.all_leave(first, start.bucket(rest), rest),
    pass.is_bucket_sum(sum, first, start.bucket(rest), batch)
  require by_tail.size == scored.tail_pegs + 1,
    every more, mask in by_tail { mask == scored.mask(batch, rest, more) }
  require by_head + scored.tail_pegs <= pass.pegs(),
    0 <= from,
    from + by_tail.size <= before.shares.size == after.shares.size
  require every at in 0..before.shares.size {
    from <= at < from + by_tail.size or identical(after.shares[at], before.shares[at])
  }

  require pass.is_shared(
    sum,
    by_tail,
    by_head,
    batch,
    by_tail.size,
    before.shares[from..][..by_tail.size],
    after.shares[from..][..by_tail.size],
    before.tally,
    after.tally,
  )

  claim after.has_drained(start, pass, first, rest, batch + 1)

  prove every exact in 0..=pass.pegs() {
    every matched in 0..=pass.pegs() {
      after.shared_out(pass, exact, matched)
        == before.shared_out(pass, exact, matched)
          + if exact <= matched {
            pass.bucket_batch_gain(first, start.bucket(rest), batch, exact, matched)
          } else {
            0
          }
    }
  } by {
    one_batch_changed(pass, before.shares, after.shares, batch, exact, matched)
    share_of_bucket(pass, sum, first, start.bucket(rest), rest, batch, exact, matched)
    no_lanes(pass, sum, batch, exact)
    more = matched - by_head
    if 0 <= more < by_tail.size {
      prove identical(after.shares[from..][..by_tail.size][more], after.shares[from + more])
      prove identical(before.shares[from..][..by_tail.size][more], before.shares[from + more])
    }
  }
}

proof fn bucket_is_drained(
  start: Census,
  drained: Census,
  after: Census,
  progress: Progress,
  waiting: u64,
  rest: Int,
) {
  spec (pass, first) = (progress.pass, progress.block.first_bundle)

  require start.has_reached(progress, waiting), 0 <= rest < start.buckets.size
  require drained.has_drained(start, pass, first, rest, pass.scores.matches.batches)
  require identical(after, Census { ..drained, bucket_sizes: after.bucket_sizes })
  require after.bucket_sizes == start.bucket_sizes.with_item_at(rest, 0)

  claim after.has_reached(progress, waiting)

  unfold start.is_balanced(pass, first, first + progress.filled, waiting)
  unfold after.is_balanced(pass, first, first + progress.filled, waiting)
  prove after.bucket(rest).size == 0
  prove every other in 0..start.buckets.size {
    other == rest or after.bucket(other) == start.bucket(other)
  }

  prove every exact in 0..=pass.pegs() {
    every matched in 0..=pass.pegs() {
      after.held(pass, first, exact, matched) == start.held(pass, first, exact, matched)
    }
  } by {
    bucket_by_batches(pass, first, start.bucket(rest), exact, matched)
    one_bucket_changed(pass, start, after, first, rest, exact, matched)
  }
}

proof fn share_is_recorded(before: Census, after: Census, pass: Pass, batch: Int, pegs: Int) {
  spec at = batch * (pass.pegs() + 1) + pegs

  require before.has_shared_out(pass, pass.heads.size * lanes),
    0 <= batch < pass.scores.matches.batches
  require identical(after, Census { ..before, shares: after.shares, tally: after.tally })
  require 0 <= pegs <= pass.pegs(),
    0 <= at < before.shares.size == after.shares.size,
    after.shares[at].limit == 0
  require every other in 0..before.shares.size {
    other == at or identical(after.shares[other], before.shares[other])
  }

  require pass.is_recorded(
    before.shares[at].counts,
    batch,
    pegs,
    pegs + 1,
    before.tally,
    after.tally,
  )

  claim after.has_shared_out(pass, pass.heads.size * lanes)

  prove every exact in 0..=pass.pegs() {
    every matched in 0..=pass.pegs() {
      after.shared_out(pass, exact, matched) == before.shared_out(pass, exact, matched)
    }
  } by {
    one_batch_changed(pass, before.shares, after.shares, batch, exact, matched)
    worth_nothing(pass, after.shares[at], batch, exact)
  }
}
