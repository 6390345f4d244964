// Scores one guess against 64 secrets at a time, with a secret in each lane of a vector.
//
// A peg is "matched" if it's exact or misplaced. Each color matches as many pegs as the smaller of
// its count in the guess and its count in the secret. Counts add up over a secret's head and tail,
// so the tails are counted once for each guess, and then used with every head.
//
// No count here can be more than max_pegs. The lanes add with +% only because a test for overflow
// would cost several times as much as the sum.

import ./board { Color, max_pegs }

pub const lanes = 64

// A byte for each secret of a batch.
pub type Row = [u8; lanes]

pub type Scorer {
  guess: List<Color>,
  colors: List<Color>,  // The guess's colors, without repeats.
  color_counts: [u8; max_pegs],  // How often the guess has each of those.
  tail_exact: List<Row>,  // For each batch, its tails' exact pegs.
  tail_counts: List<Row>,  // For each batch, a row for each of colors: how often its tails have it.
}

// unmatched is what the head leaves of the scorer's color_counts, for a tail to match.
pub type HeadScore { pub readonly exact: u8, pub readonly matched: u8, unmatched: [u8; max_pegs] }

pub data Scores { exact: Row, matched: Row }

// For each batch, tail_colors has a row for each peg of the tail.
pub fn Scorer.new(guess: [Color], tail_pegs: Size, tail_colors: [Row]) -> Scorer {
  require 1 <= tail_pegs <= guess.size <= max_pegs

  var colors = List<Color>(), color_counts = [u8(0); max_pegs]
  for color in guess { colors.push_unique(color) }
  for slot, color in colors { color_counts[slot] = u8(guess.count(each => each == color)) }

  var scorer = Scorer { guess, colors, color_counts, tail_exact: [], tail_counts: [] }
  for batch in tail_colors.chunks(tail_pegs) { scorer.count_tails(batch) }
  scorer
}

simd fn Scorer.count_tails(edit self, batch: [Row]) {
  var exact = [u8(0); lanes]
  for peg, color in @guess.last_items(batch.size) { count_equal(batch[peg], color, edit exact) }
  @tail_exact.push(exact)

  for color in @colors {
    var count = [u8(0); lanes]
    for row in batch { count_equal(row, color, edit count) }
    @tail_counts.push(count)
  }
}

inline fn count_equal(row: Row, color: Color, edit count: Row) {
  for k in 0..lanes { count[k] = count[k] +% u8(row[k] == color) }
}

pub fn Scorer.score_head(self, head: [Color]) -> HeadScore {
  var score = HeadScore { exact: 0, matched: 0, unmatched: @color_counts }
  for peg, color in head {
    if color == @guess[peg] { score.exact += 1 }
    if @colors.find(color) is some(slot) and score.unmatched[slot] > 0 {
      score.unmatched[slot] -= 1
      score.matched += 1
    }
  }

  score
}

// Scores the secrets that have this head and a tail from this batch. Call it from a simd function.
pub inline fn Scorer.score_batch(self, head: HeadScore, batch: Size) -> Scores {
  var exact = @tail_exact[batch], matched = [head.matched; lanes]
  for k in 0..lanes { exact[k] = exact[k] +% head.exact }

  for slot, count in @tail_counts[batch * @colors.size..][..@colors.size] {
    unmatched = head.unmatched[slot]
    for k in 0..lanes { matched[k] = matched[k] +% min(count[k], unmatched) }
  }

  Scores { exact, matched }
}
