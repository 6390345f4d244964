// Counts the pegs of one guess that each head and tail match together, for 256 tails at a time.
//
// The head takes its matches first. What it leaves of the guess is called its rest, and the tail's
// matches depend only on that. A guess of six pegs has at most 64 rests, so the tails are scored
// once for each rest, and not for each head.

part proofs/matches

import masks

import ./board { Color, PegCount, max_pegs }
import ./codes { is_code }
import ./color_uses { ColorUse, ColorUses, lists_colors }
import ./half { Half, batch_rows, lanes }
import ./proofs/sums
import ./rules { matched_pegs, pegs_of }

// A bit for each bundle in a batch of tails.
pub type Mask = [u64; batch_rows]

pub const full_mask: Mask = [u64.max_value(); batch_rows]

pub const batch_lanes = batch_rows * lanes

pub spec fn has_lane(mask: Mask, lane: Int) -> Bool {
  0 <= lane < batch_lanes and has_bit(mask[lane / lanes], lane % lanes)
}

// A rest is numbered with a digit for each color of the guess: how many pegs of it are left.
pub type Matches {
  pub readonly rest_of: List<u16>,  // For each bundle of heads.
  pub readonly by_head: List<u8>,   // For each rest, the pegs that the head matched.
  pub readonly tail_pegs: Size,
  pub readonly batches: Size,
  by_tail: List<Mask>,  // For each batch, rest and number of pegs, the tails that match so many.
  pub readonly of_heads: ProofOnly<Half>,
  pub readonly of_tails: ProofOnly<Half>,
  pub readonly guess: ProofOnly<List<Color>>,
}
  claim @guess.size == @of_heads.pegs + @of_tails.pegs and @tail_pegs == @of_tails.pegs
  claim @rest_of.size == @of_heads.rows * lanes and @batches * batch_rows == @of_tails.rows
  claim @by_tail.size == @batches * @by_head.size * (@tail_pegs + 1)
  claim @by_head.size <= 768
  claim every head, rest in @rest_of {
    rest < @by_head.size and @by_head[rest] == matched_pegs(@of_heads.code_at(head, 0), @guess)
  }
  claim @scores_every_pair()

// The pegs that any head of one bundle and any tail of another match together.
pub spec fn Matches.matched(self, head: Int, tail: Int) -> Int {
  matched_pegs(@of_heads.code_at(head, 0) + @of_tails.code_at(tail, 0), @guess)
}

pub spec fn Matches.mask(self, batch: Int, rest: Int, more: Int) -> Mask {
  @by_tail.get((batch * @by_head.size + rest) * (@tail_pegs + 1) + more) else [0; batch_rows]
}

// Whether each tail is in just one mask of each head's rest: the one for the pegs that it adds.
spec fn Matches.scores_every_pair(self) -> Bool {
  opaque
  every head, rest in @rest_of {
    every tail in 0..@batches * batch_lanes {
      added = @matched(head, tail) - matched_pegs(@of_heads.code_at(head, 0), @guess)
      0 <= added <= @tail_pegs and every more in 0..=@tail_pegs {
        has_lane(@mask(tail / batch_lanes, rest, more), tail % batch_lanes) == (more == added)
      }
    }
  }
}

// A secret matches as many pegs as its two bundles do.
pub proof fn matched_by_bundles(matches: Matches, head: [Color], tail: [Color]) {
  spec (heads, tails) = (matches.of_heads, matches.of_tails)

  require is_code(head, heads.pegs, heads.colors), is_code(tail, tails.pegs, tails.colors)

  claim matched_pegs(head + tail, matches.guess)
    == matches.matched(heads.bundle_of(head), tails.bundle_of(tail))

  half.has_each_code_once(heads, head, heads.bundle_of(head), half.order_of(head))
  half.has_each_code_once(tails, tail, tails.bundle_of(tail), half.order_of(tail))
  half.has_one_set_of_colors(heads, heads.bundle_of(head), half.order_of(head))
  half.has_one_set_of_colors(tails, tails.bundle_of(tail), half.order_of(tail))
  rules.matched_by_colors(
    head + tail,
    heads.code_at(heads.bundle_of(head), 0) + tails.code_at(tails.bundle_of(tail), 0),
    matches.guess,
  )
}

// What `scores_every_pair` says of one pair of bundles, for other modules' proofs.
pub proof fn scores_pair(matches: Matches, head: Int, batch: Int, lane: Int, more: Int) {
  require 0 <= head < matches.rest_of.size, 0 <= batch < matches.batches, 0 <= lane < batch_lanes

  spec rest = matches.rest_of[head]
  spec added = matches.matched(head, batch * batch_lanes + lane) - matches.by_head[rest]

  claim 0 <= added <= matches.tail_pegs
  claim if 0 <= more <= matches.tail_pegs {
    has_lane(matches.mask(batch, rest, more), lane) == (more == added)
  }

  unfold matches.scores_every_pair()
  sums.table_index(batch, lane, batch_lanes, matches.batches)
}

internal simd fn Matches.new(heads: Half, tails: Half, guess: [Color]) -> Matches {
  require guess.size == heads.pegs + tails.pegs and guess.all(color => color < heads.colors)
  proved require heads.colors.power(guess.size) <= 1 << 32

  claim identical(result.of_heads, heads)
    and identical(result.of_tails, tails)
    and result.guess == guess
  claim never panics
  claim terminates

  colors = ColorUses.new(guess)
  uses = colors.list()
  proof at_most_768_rests(uses, guess, heads.colors)
  var rests = 1
  for at, use in uses {
    invariant rests == rest_count(uses[..at])

    proof one_more_peg(uses, at, 0, guess)
    rests *= Int(use.count) + 1
  }

  var rest_of = List<u16>()
  rest_of.reserve(heads.rows * lanes)
  for row in 0..heads.rows {
    invariant rest_of.size == row * lanes
    invariant every head, rest in rest_of { rest == rest_number(uses, heads.code_at(head, 0)) }

    rest_of.extend(number_rests(heads, row, uses))
  }

  proof color_uses.uses_within_code(uses, guess, guess)
  by_head = match_heads(uses, rests, guess.size)
  batches = tails.rows / batch_rows
  proof scaling_keeps_order(rests, 768, tails.pegs + 1)
  per_batch = rests * (tails.pegs + 1)
  prove tails.pegs < per_batch <= 768 * 17 and batches * per_batch <= batches * (768 * 17)
  var by_tail = List.filled(batches * per_batch, [u64(0); batch_rows])
  for batch in 0..batches {
    invariant by_tail.size == batches * per_batch
    invariant every done in 0..batch { has_batch(by_tail, per_batch, tails, done, uses) }
    invariant every entry in batch * per_batch..by_tail.size { by_tail[entry] == [0; batch_rows] }

    spec before = by_tail
    proof scaling_keeps_order(batch, batches, per_batch)
    match_tails(
      tails,
      batch,
      uses,
      edit by_tail[batch * per_batch..][..per_batch],
      proof_only(guess),
    )
    prove every entry in 0..per_batch {
      by_tail[batch * per_batch + entry] == by_tail[batch * per_batch..][..per_batch][entry]
    }

    prove has_batch(by_tail, per_batch, tails, batch, uses)
    prove every done in 0..batch {
      every entry in 0..per_batch {
        by_tail.get(done * per_batch + entry) == before.get(done * per_batch + entry)
      }
    } by {
      sums.table_index(done, entry, per_batch, batch)
    }
  }

  prove every head, rest in rest_of {
    rest < rests and by_head[rest] == matched_pegs(heads.code_at(head, 0), guess)
  } by {
    head_then_tail(uses, guess, heads.code_at(head, 0), [])
  }

  prove every head, rest in rest_of {
    every tail in 0..batches * batch_lanes {
      every more in 0..=tails.pegs {
        added = matched_pegs(heads.code_at(head, 0) + tails.code_at(tail, 0), guess)
          - matched_pegs(heads.code_at(head, 0), guess)
        0 <= added <= tails.pegs
          and has_lane(
            by_tail.get((tail / batch_lanes * rests + rest) * (tails.pegs + 1) + more)
              else [0; batch_rows],
            tail % batch_lanes,
          ) == (more == added)
      }
    }
  } by {
    head_then_tail(uses, guess, heads.code_at(head, 0), tails.code_at(tail, 0))
    pair_is_scored(by_tail, uses, guess, heads.code_at(head, 0), tails, tail, more)
  }

  Matches {
    rest_of,
    by_head,
    tail_pegs: tails.pegs,
    batches,
    by_tail,
    of_heads: proof_only(heads),
    of_tails: proof_only(tails),
    guess: proof_only(guess),
  }
}

// Returns, for each rest, the pegs that a head must have matched to leave it.
inline fn match_heads(uses: [ColorUse], rests: Size, pegs: PegCount) -> List<u8> {
  proved require has_few_rests(uses) and rests == rest_count(uses)
  proved require uses.sum(use => use.count) == pegs

  claim result.size == rests
  claim every rest, matched in result { matched == pegs - rest_size(uses, rest) }
  claim never panics
  claim terminates

  var by_head = List<u8>()
  by_head.reserve(rests)
  by_head.push(u8(pegs))
  for at, use in uses {
    invariant by_head.size == rest_count(uses[..at])
    invariant every rest, matched in by_head { matched == pegs - rest_size(uses[..at], rest) }

    place = by_head.size
    proof one_more_peg(uses, at, 0, [])
    prove place + place * use.count == rest_count(uses[..at + 1]) <= rests
    prove every rest in 0..place {
      rest_size(uses[..at + 1], rest) == rest_size(uses[..at], rest)
    } by {
      one_more_peg(uses, at, rest, [])
    }

    for smaller in 0..place * use.count {
      invariant by_head.size == place + smaller
      invariant every rest, matched in by_head { matched == pegs - rest_size(uses[..at + 1], rest) }

      proof one_more_peg(uses, at, place + smaller, [])
      proof rest_size_within(uses, at + 1, place + smaller)
      by_head.push(by_head[smaller] - 1)
    }
  }

  by_head
}

// What a digit of a rest's number is worth. The most rests that a guess can have is 768, with ten
// pegs of nine colors.
type RestPlace = u16 where it <= 768

// Returns the number of the rest that each bundle of one row leaves.
inline fn number_rests(heads: Half, row: Size, uses: [ColorUse]) -> [u16; lanes] {
  proved require row < heads.rows and has_few_rests(uses)

  claim every k in 0..lanes {
    result[k] == rest_number(uses, heads.code_at(row * lanes + k, 0))
  }

  claim never panics
  claim terminates

  var numbers = [u16(0); lanes], place: RestPlace = 1
  for at, use in uses {
    invariant place == rest_count(uses[..at])
    invariant every k in 0..lanes {
      numbers[k] == rest_number(uses[..at], heads.code_at(row * lanes + k, 0))
    }

    prove uses[..at + 1][..at] == uses[..at]
    counts = heads.count_color(row, use.color)
    var left = [u8(0); lanes]
    for k in 0..lanes { left[k] = use.count - min(counts[k], use.count) }
    prove every k in 0..lanes { left[k] == left_by(heads.code_at(row * lanes + k, 0), use) }
    prove every k in 0..lanes {
      0 <= left[k] * place <= numbers[k] + left[k] * place < rest_count(uses[..at + 1])
    } by {
      rest_of_head(uses[..at + 1], heads.code_at(row * lanes + k, 0), [])
    }

    prove place * (use.count + 1) == rest_count(uses[..at + 1]) <= 768
    for k in 0..lanes { numbers[k] += u16(left[k]) * place }
    place *= u16(use.count) + 1
  }

  numbers
}

// Returns, for each color of the guess, the tails that have one peg of it or more, two or more, and
// so on.
inline fn tails_having(tails: Half, batch: Size, uses: [ColorUse]) -> [Mask; max_pegs] {
  proved require (batch + 1) * batch_rows <= tails.rows and uses.sum(use => use.count) <= max_pegs

  claim has_masks(result, max_pegs, tails, batch, uses, uses.size)
  claim never panics
  claim terminates

  var having = [[u64(0); batch_rows]; max_pegs], peg = 0
  for at, use in uses {
    invariant peg == first_peg(uses, at) >= 0 and has_masks(having, peg, tails, batch, uses, at)

    prove first_peg(uses, at) + use.count == first_peg(uses, at + 1) <= max_pegs
    var counts = [[u8(0); lanes]; batch_rows]
    for r in 0..batch_rows {
      invariant every lane in 0..r * lanes {
        counts[lane / lanes][lane % lanes] == pegs_of(tail_at(tails, batch, lane), use.color)
      }

      counts[r] = tails.count_color(batch * batch_rows + r, use.color)
    }

    for fewer in 0..use.count {
      invariant peg == first_peg(uses, at) + fewer
        and has_masks(having, first_peg(uses, at), tails, batch, uses, at)
      invariant every done in 0..fewer {
        first_peg(uses, at) + done < max_pegs
          and has_more_than(having[first_peg(uses, at) + done], tails, batch, use.color, done)
      }

      spec before = having
      for r in 0..batch_rows {
        invariant every other in 0..max_pegs { other == peg or having[other] == before[other] }
        invariant every lane in 0..r * lanes {
          peg < max_pegs
            and has_lane(having[peg], lane) == (counts[lane / lanes][lane % lanes] > fewer)
        }

        having[peg][r] = masks.bitmask_x64(k => counts[r][k] > fewer)
      }

      prove peg < max_pegs and has_more_than(having[peg], tails, batch, use.color, fewer)
      peg += 1
    }
  }

  having
}

// Fills in one batch's masks, working out each rest's from those of a rest with one peg fewer.
inline fn match_tails(
  tails: Half,
  batch: Size,
  uses: [ColorUse],
  edit table: [Mask],
  guess: ProofOnly<List<Color>>,
) {
  proved require lists_colors(uses, guess) and table.size > tails.pegs
  proved require every mask in table { mask == [0; batch_rows] }
  proved require (batch + 1) * batch_rows <= tails.rows and guess.size <= max_pegs
  proved require has_few_rests(uses) and table.size == rest_count(uses) * (tails.pegs + 1)

  claim has_entries(table, rest_count(uses) * (tails.pegs + 1), tails, batch, uses)
  claim never panics
  claim terminates

  proof color_uses.uses_within_code(uses, guess, guess)
  having = tails_having(tails, batch, uses)
  table[0] = full_mask
  proof first_entries(table, tails, batch, uses[..0])
  var done = tails.pegs + 1, next = 0
  for color, use in uses {
    invariant done == rest_count(uses[..color]) * (tails.pegs + 1)
      and next == first_peg(uses, color)
    invariant has_entries(table, done, tails, batch, uses[..color])

    step = done
    proof one_more_peg(uses, color, 0, [])
    prove step * (use.count + 1) <= table.size by {
      scaling_keeps_order(rest_count(uses[..color + 1]), rest_count(uses), tails.pegs + 1)
    }

    prove next + use.count == first_peg(uses, color + 1) <= max_pegs
    prove every entry in 0..done {
      is_entry(table[entry], tails, batch, uses[..color + 1], entry)
    } by {
      entry_stays(table[entry], tails, batch, uses, color, entry)
    }

    for fewer, enough in having[next..][..use.count] {
      invariant done == step * (fewer + 1)
        and has_entries(table, done, tails, batch, uses[..color + 1])

      proof scaling_keeps_order(fewer + 2, use.count + 1, step)
      prove has_more_than(having[first_peg(uses, color) + fewer], tails, batch, use.color, fewer)

      // With one more peg of the color left, the tails that have enough of it match one more.
      // No tail matches more pegs than it has, so nothing moves from one rest into the next.
      var moving = [u64(0); batch_rows]
      for at in done..done + step {
        invariant has_entries(table, at, tails, batch, uses[..color + 1])
        invariant is_carry(
          moving,
          enough,
          tails,
          batch,
          uses[..color + 1],
          at - step - 1,
          at == done,
        )

        spec moved = moving
        before = table[at - step]
        var after = moving
        for r in 0..batch_rows {
          after[r] |= before[r] & ~enough[r]
          moving[r] = before[r] & enough[r]
        }

        proof next_entry(
          tails, batch, uses, guess, color, fewer, at, step, enough, before, moved, after, moving,
        )
        table[at] = after
      }

      done += step
    }

    next += use.count
  }
}

// Returns a batch's tails by how many pegs of this rest they match, from 0 to all of theirs.
internal inline fn Matches.tails(self, batch: Size, rest: Size) -> [Mask] {
  proved require batch < @batches and rest < @by_head.size

  claim result.size == @tail_pegs + 1
  claim every more in 0..=@tail_pegs { result[more] == @mask(batch, rest, more) }
  claim never panics

  width = @tail_pegs + 1
  proof sums.table_index(batch, rest, @by_head.size, @batches)
  proof sums.table_index(batch * @by_head.size + rest, @tail_pegs, width, @batches * @by_head.size)
  @by_tail[(batch * @by_head.size + rest) * width..][..width]
}
