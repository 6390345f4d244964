// Why narrowing a grid keeps just the secrets that give the reply.

part of grid

// Both halves of a secret have a place, which is all that the vector code knows of it.
proof fn halves_have_places(grid: Grid, secret: [Color]) {
  require is_code(secret, grid.packing.pegs, grid.packing.colors)

  spec (head, tail) = (secret[..grid.heads.pegs], secret[grid.heads.pegs..])

  claim head + tail == secret
  claim grid.heads.is_used(grid.heads.bundle_of(head), order_of(head))
    and grid.heads.code_at(grid.heads.bundle_of(head), order_of(head)) == head
  claim grid.tails.is_used(grid.tails.bundle_of(tail), order_of(tail))
    and grid.tails.code_at(grid.tails.bundle_of(tail), order_of(tail)) == tail

  half.has_each_code_once(grid.heads, head, grid.heads.bundle_of(head), order_of(head))
  half.has_each_code_once(grid.tails, tail, grid.tails.bundle_of(tail), order_of(tail))
}

spec fn wanted_mask(matches: Matches, matched: Int, batch: Int, rest: Int) -> Mask {
  more = matched - (matches.by_head.get(rest) else 0)
  if 0 <= more <= matches.tail_pegs { matches.mask(batch, rest, more) } else { [0; batch_rows] }
}

spec fn both(a: Mask, b: Mask) -> Mask { [a[0] & b[0], a[1] & b[1], a[2] & b[2], a[3] & b[3]] }

// What `keep_matched` leaves at one index of the pairs.
spec fn kept_mask(before: [Mask], matches: Matches, matched: Int, batch: Int, head: Int) -> Mask {
  both(
    pair_mask(before, matches.rest_of.size, batch, head),
    wanted_mask(matches, matched, batch, matches.rest_of.get(head) else 0),
  )
}

proof fn kept_mask_has(before: [Mask], scored: Matches, matched: Int, head: Int, tail: Int) {
  require 0 <= head < scored.rest_of.size, 0 <= tail < scored.batches * batch_lanes

  claim has_lane(kept_mask(before, scored, matched, tail / batch_lanes, head), tail % batch_lanes)
    == (is_paired(before, scored.rest_of.size, head, tail)
      and scored.matched(head, tail) == matched)

  matches.scores_pair(
    scored,
    head,
    tail / batch_lanes,
    tail % batch_lanes,
    matched - scored.by_head[scored.rest_of[head]],
  )
}

// The sizes of a batch's bundles, as binary digits.
spec fn has_digits(digits: [Mask; 3], r: Int, members: Row) -> Bool {
  opaque
  0 <= r < batch_rows and every k in 0..lanes {
    Int(has_bit(digits[0][r], k))
        + 2 * Int(has_bit(digits[1][r], k))
        + 4 * Int(has_bit(digits[2][r], k))
      == members[k].count_ones()
  }
}

spec fn ones_so_far(a: Mask, b: Mask, rows: Int) -> Int {
  (if rows > 0 { (a[0] & b[0]).count_ones() } else { 0 })
    + (if rows > 1 { (a[1] & b[1]).count_ones() } else { 0 })
    + (if rows > 2 { (a[2] & b[2]).count_ones() } else { 0 })
    + (if rows > 3 { (a[3] & b[3]).count_ones() } else { 0 })
}

spec fn row_count(bits: u64, digits: [Mask; 3], r: Int) -> Int {
  require 0 <= r < batch_rows

  (bits & digits[0][r]).count_ones()
    + 2 * (bits & digits[1][r]).count_ones()
    + 4 * (bits & digits[2][r]).count_ones()
}

spec fn mask_count(mask: Mask, digits: [Mask; 3]) -> Int {
  row_count(mask[0], digits, 0)
    + row_count(mask[1], digits, 1)
    + row_count(mask[2], digits, 2)
    + row_count(mask[3], digits, 3)
}

proof fn row_count_is(bits: u64, digits: [Mask; 3], r: Int, members: Row) {
  require has_digits(digits, r, members), 0 <= r < batch_rows

  claim row_count(bits, digits, r)
    == range_list(0, lanes).sum(k => if has_bit(bits, k) { members[k].count_ones() } else { 0 })

  unfold has_digits(digits, r, members)
  (ones, twos, fours) = (bits & digits[0][r], bits & digits[1][r], bits & digits[2][r])
  sums.ones_are_bits(ones)
  sums.ones_are_bits(twos)
  sums.ones_are_bits(fours)
  prove every k in 0..lanes {
    Int(has_bit(ones, k)) + 2 * Int(has_bit(twos, k)) + 4 * Int(has_bit(fours, k))
      == if has_bit(bits, k) { members[k].count_ones() } else { 0 }
  }

  sums.sum_by_digits(
    lanes,
    k => has_bit(ones, k),
    k => has_bit(twos, k),
    k => has_bit(fours, k),
    k => if has_bit(bits, k) and 0 <= k < lanes { members[k].count_ones() } else { 0 },
  )
}

// The tails of one batch that a mask has.
spec fn batch_count(mask: Mask, tails: [Row], batch: Int) -> Int {
  opaque
  range_list(0, batch_lanes)
    .sum(lane => if has_lane(mask, lane) { size_of(tails, batch * batch_lanes + lane) } else { 0 })
}

proof fn mask_count_is(mask: Mask, digits: [Mask; 3], tails: [Row], batch: Int) {
  require batch >= 0, (batch + 1) * batch_rows <= tails.size
  require every r in 0..batch_rows { has_digits(digits, r, tails[batch * batch_rows + r]) }

  claim mask_count(mask, digits) == batch_count(mask, tails, batch)

  unfold batch_count(mask, tails, batch)
  sums.sum_by_rows(batch_rows, lanes, lane => if has_lane(mask, lane) {
    size_of(tails, batch * batch_lanes + lane)
  } else {
    0
  })

  prove every r in 0..batch_rows {
    row_count(mask[r], digits, r)
      == range_list(0, lanes).sum(k => if has_lane(mask, r * lanes + k) {
        size_of(tails, batch * batch_lanes + (r * lanes + k))
      } else {
        0
      })
  } by {
    row_count_is(mask[r], digits, r, tails[batch * batch_rows + r])
  }

  sums.sum_of_four(r => range_list(0, lanes).sum(k => if has_lane(mask, r * lanes + k) {
    size_of(tails, batch * batch_lanes + (r * lanes + k))
  } else {
    0
  }))
}

// A bundle's partners in the first few batches.
spec fn partners_so_far(tails: [Row], pairs: [Mask], heads: Int, head: Int, batches: Int) -> Int {
  range_list(0, batches)
    .sum(batch => batch_count(pair_mask(pairs, heads, batch, head), tails, batch))
}

proof fn partners_by_batch(tails: [Row], pairs: [Mask], heads: Int, head: Int) {
  require tails.size % batch_rows == 0

  claim partners_so_far(tails, pairs, heads, head, tails.size / batch_rows)
    == partner_count(tails, pairs, heads, head)

  unfold partner_count(tails, pairs, heads, head)
  sums.sum_by_rows(
    tails.size / batch_rows,
    batch_lanes,
    tail => if is_paired(pairs, heads, head, tail) { size_of(tails, tail) } else { 0 },
  )
  prove every batch in 0..tails.size / batch_rows {
    batch_count(pair_mask(pairs, heads, batch, head), tails, batch)
      == range_list(0, batch_lanes)
        .sum(lane => if is_paired(pairs, heads, head, batch * batch_lanes + lane) {
          size_of(tails, batch * batch_lanes + lane)
        } else {
          0
        })
  } by {
    unfold batch_count(pair_mask(pairs, heads, batch, head), tails, batch)
  }
}

proof fn has_a_partner(tails: [Row], pairs: [Mask], heads: Int, head: Int, tail: Int, order: Int) {
  claim if has_bit(lane_of(tails, tail), order) and is_paired(pairs, heads, head, tail) {
    partner_count(tails, pairs, heads, head) > 0
  }

  if has_bit(lane_of(tails, tail), order) and is_paired(pairs, heads, head, tail) {
    unfold partner_count(tails, pairs, heads, head)
    prove size_of(tails, tail) > 0
    sums.term_within_sum(tails.size * lanes, tail, each => if is_paired(pairs, heads, head, each) {
      size_of(tails, each)
    } else {
      0
    })
  }
}

// Whether a set has the codes that are in both of two others.
spec fn is_common(set: [Row], a: [Row], b: [Row]) -> Bool {
  set.size == a.size and every bundle in 0..a.size * lanes {
    lane_of(set, bundle) == lane_of(a, bundle) & lane_of(b, bundle)
  }
}

// Whether these are the heads that have a partner.
spec fn are_partnered(kept: [Row], heads: [Row], tails: [Row], pairs: [Mask]) -> Bool {
  kept.size == heads.size and every head in 0..heads.size * lanes {
    lane_of(kept, head)
      == if partner_count(tails, pairs, heads.size * lanes, head) == 0 {
        0
      } else {
        lane_of(heads, head)
      }
  }
}

spec fn is_piece(piece: Part?, heads: [Row], tails: [Row], pairs: [Mask]) -> Bool {
  if piece is some(part) {
    are_partnered(part.heads, heads, tails, pairs)
      and part.tails == tails
      and part.is_indexed(pairs)
  } else {
    every head in 0..heads.size * lanes {
      lane_of(heads, head) == 0 or partner_count(tails, pairs, heads.size * lanes, head) == 0
    }
  }
}

spec fn head_exact(heads: Half, guess: [Color], bundle: Int, order: Int) -> Int {
  exact_pegs(heads.code_at(bundle, order), guess.first_items(heads.pegs))
}

// How far `keep_exact` has got: the old parts before one are shared out, and so are that one's
// heads with fewer exact pegs than some number.
spec fn has_shared(
  grid: Grid,
  done: [Part],
  part: Part?,
  fewer: Int,
  guess: [Color],
  exact: Int,
) -> Bool {
  opaque
  (every piece in grid.parts { piece.is_indexed(grid.pairs) })
    and (every bundle in 0..grid.heads.bundles {
      every order in 0..6 {
        parts_with_head(grid.parts, bundle, order)
          <= parts_with_head(done, bundle, order) + Int(
            part is some(next)
              and has_bit(lane_of(next.heads, bundle), order)
              and head_exact(grid.heads, guess, bundle, order) < fewer
          )
      }
    })
    and every secret in grid.all_codes() {
      if grid.is_paired_code(secret) {
        parts_with(grid.parts, grid.heads, grid.tails, secret)
          == if exact_pegs(secret, guess) == exact {
            parts_with(done, grid.heads, grid.tails, secret) + Int(
              part is some(next)
                and next.has(grid.heads, grid.tails, secret)
                and exact_pegs(
                  secret.first_items(grid.heads.pegs),
                  guess.first_items(grid.heads.pegs),
                ) < fewer
            )
          } else {
            0
          }
      }
    }
}

proof fn exact_of_halves(grid: Grid, secret: [Color], guess: [Color]) {
  require secret.size == guess.size == grid.packing.pegs

  spec cut = grid.heads.pegs

  claim exact_pegs(secret, guess)
    == exact_pegs(secret[..cut], guess[..cut]) + exact_pegs(secret[cut..], guess[cut..])
  claim 0 <= exact_pegs(secret[..cut], guess[..cut]) <= cut
    and 0 <= exact_pegs(secret[cut..], guess[cut..]) <= grid.tails.pegs

  prove secret[..cut] + secret[cut..] == secret and guess[..cut] + guess[cut..] == guess
  rules.exact_by_halves(secret[..cut], secret[cut..], guess[..cut], guess[cut..])
}

proof fn start_part(grid: Grid, done: [Part], part: Part, guess: [Color], exact: Int) {
  require guess.size == grid.packing.pegs, has_shared(grid, done, none, 0, guess, exact)

  claim has_shared(grid, done, part, max(exact - grid.tails.pegs, 0), guess, exact)

  unfold has_shared(grid, done, none, 0, guess, exact)
  unfold has_shared(grid, done, part, max(exact - grid.tails.pegs, 0), guess, exact)
  prove every secret in grid.all_codes() {
    if exact_pegs(secret, guess) == exact {
      exact_pegs(secret.first_items(grid.heads.pegs), guess.first_items(grid.heads.pegs))
        >= max(exact - grid.tails.pegs, 0)
    }
  } by {
    exact_of_halves(grid, secret, guess)
  }
}

proof fn finish_part(grid: Grid, done: [Part], part: Part, fewer: Int, guess: [Color], exact: Int) {
  require guess.size == grid.packing.pegs, has_shared(grid, done, part, fewer, guess, exact)
  require fewer > min(exact, grid.heads.pegs)

  claim has_shared(grid, done + [part], none, 0, guess, exact)

  unfold has_shared(grid, done, part, fewer, guess, exact)
  unfold has_shared(grid, done + [part], none, 0, guess, exact)
  prove every secret in grid.all_codes() {
    if exact_pegs(secret, guess) == exact {
      exact_pegs(secret.first_items(grid.heads.pegs), guess.first_items(grid.heads.pegs)) < fewer
    }
  } by {
    exact_of_halves(grid, secret, guess)
  }
}

// What's known of one piece of a part, whose heads have in_head exact pegs.
spec fn is_cut(
  grid: Grid,
  part: Part,
  scores: Scores,
  exact: Int,
  in_head: Int,
  heads: [Row],
  tails: [Row],
  piece: Part?,
) -> Bool {
  scores.is_for(grid.heads, grid.tails)
    and grid.heads.is_set(part.heads)
    and grid.tails.is_set(part.tails)
    and 0 <= in_head <= grid.heads.pegs
    and 0 <= exact - in_head <= grid.tails.pegs
    and is_common(heads, part.heads, grid.heads.layer(scores.heads_by_exact, in_head))
    and is_common(tails, part.tails, grid.tails.layer(scores.tails_by_exact, exact - in_head))
    and is_piece(piece, heads, tails, grid.pairs)
}

proof fn piece_has_head(
  grid: Grid,
  part: Part,
  scores: Scores,
  exact: Int,
  in_head: Int,
  heads: [Row],
  tails: [Row],
  piece: Part?,
  bundle: Int,
  order: Int,
) {
  require is_cut(grid, part, scores, exact, in_head, heads, tails, piece)

  claim if piece is some(cut) and has_bit(lane_of(cut.heads, bundle), order) {
    has_bit(lane_of(part.heads, bundle), order)
      and head_exact(grid.heads, scores.matches.guess, bundle, order) == in_head
  }

  unfold grid.heads.is_by_exact(scores.heads_by_exact, scores.matches.guess[..grid.heads.pegs])
  if piece is some(cut) and has_bit(lane_of(cut.heads, bundle), order) {
    prove has_bit(lane_of(heads, bundle), order)
    prove has_bit(lane_of(part.heads, bundle), order) and order < 8
    prove has_bit(lane_of(grid.heads.layer(scores.heads_by_exact, in_head), bundle), order)
  }
}

proof fn piece_has_secret(
  grid: Grid,
  part: Part,
  scores: Scores,
  exact: Int,
  in_head: Int,
  heads: [Row],
  tails: [Row],
  piece: Part?,
  secret: [Color],
) {
  require is_cut(grid, part, scores, exact, in_head, heads, tails, piece)
  require is_code(secret, grid.packing.pegs, grid.packing.colors), grid.is_paired_code(secret)

  spec (guess, cut_at) = (scores.matches.guess, grid.heads.pegs)

  claim (piece is some(cut) and cut.has(grid.heads, grid.tails, secret))
    == (part.has(grid.heads, grid.tails, secret)
      and exact_pegs(secret, guess) == exact
      and exact_pegs(secret[..cut_at], guess[..cut_at]) == in_head)

  (head, tail) = (secret[..cut_at], secret[cut_at..])
  halves_have_places(grid, secret)
  exact_of_halves(grid, secret, guess)
  half.layer_has(grid.heads, scores.heads_by_exact, guess[..cut_at], in_head, head)
  half.layer_has(grid.tails, scores.tails_by_exact, guess[cut_at..], exact - in_head, tail)
  prove grid.heads.has(heads, head)
    == (grid.heads.has(part.heads, head) and exact_pegs(head, guess[..cut_at]) == in_head)
  prove grid.tails.has(tails, tail)
    == (grid.tails.has(part.tails, tail) and exact_pegs(tail, guess[cut_at..]) == exact - in_head)
  has_a_partner(
    tails,
    grid.pairs,
    heads.size * lanes,
    grid.heads.bundle_of(head),
    grid.tails.bundle_of(tail),
    order_of(tail),
  )
}

proof fn piece_fits(
  grid: Grid,
  parts: [Part],
  at: Int,
  scores: Scores,
  exact: Int,
  in_head: Int,
  heads: [Row],
  tails: [Row],
  piece: Part?,
) {
  require 0 <= at < parts.size, are_parts(parts, grid.heads, grid.tails)
  require is_cut(grid, parts[at], scores, exact, in_head, heads, tails, piece)
  require has_shared(grid, parts[..at], parts[at], in_head, scores.matches.guess, exact)

  claim if piece is some(cut) { are_parts(grid.parts + [cut], grid.heads, grid.tails) }

  unfold has_shared(grid, parts[..at], parts[at], in_head, scores.matches.guess, exact)
  if piece is some(cut) {
    prove every bundle in 0..grid.heads.rows * lanes {
      every order in 0..8 {
        if has_bit(lane_of(cut.heads, bundle), order) {
          has_bit(lane_of(parts[at].heads, bundle), order)
            and parts_with_head(grid.parts, bundle, order) == 0
        }
      }
    } by {
      piece_has_head(grid, parts[at], scores, exact, in_head, heads, tails, piece, bundle, order)
      prove parts_with_head(parts[..at + 1], bundle, order) <= parts_with_head(parts, bundle, order)
    }

    prove grid.heads.is_set(cut.heads) and grid.tails.is_set(cut.tails)
  }
}

proof fn add_piece(
  grid: Grid,
  after: Grid,
  done: [Part],
  part: Part,
  scores: Scores,
  exact: Int,
  in_head: Int,
  heads: [Row],
  tails: [Row],
  piece: Part?,
) {
  require is_cut(grid, part, scores, exact, in_head, heads, tails, piece)
  require has_shared(grid, done, part, in_head, scores.matches.guess, exact)
  require after.has_layout_of(grid), after.pairs == grid.pairs
  require identical(after.parts, if piece is some(cut) { grid.parts + [cut] } else { grid.parts })

  claim has_shared(after, done, part, in_head + 1, scores.matches.guess, exact)

  guess = scores.matches.guess
  unfold has_shared(grid, done, part, in_head, guess, exact)
  unfold has_shared(after, done, part, in_head + 1, guess, exact)
  prove every bundle in 0..grid.heads.bundles {
    every order in 0..6 {
      parts_with_head(after.parts, bundle, order)
        <= parts_with_head(grid.parts, bundle, order) + Int(
          has_bit(lane_of(part.heads, bundle), order)
            and head_exact(grid.heads, guess, bundle, order) == in_head
        )
    }
  } by {
    piece_has_head(grid, part, scores, exact, in_head, heads, tails, piece, bundle, order)
  }

  prove every secret in grid.all_codes() {
    if grid.is_paired_code(secret) {
      parts_with(after.parts, grid.heads, grid.tails, secret)
        == parts_with(grid.parts, grid.heads, grid.tails, secret) + Int(
          part.has(grid.heads, grid.tails, secret)
            and exact_pegs(secret, guess) == exact
            and exact_pegs(secret.first_items(grid.heads.pegs), guess.first_items(grid.heads.pegs))
              == in_head
        )
    }
  } by {
    codes.all_codes_has_each(grid.packing.pegs, grid.packing.colors)
    if grid.is_paired_code(secret) {
      piece_has_secret(grid, part, scores, exact, in_head, heads, tails, piece, secret)
    }
  }
}
