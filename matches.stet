// Counts the pegs of one guess that each head and tail match together, for 256 tails at a time.
//
// The head takes its matches first. What it leaves of the guess is called its rest, and the tail's
// matches depend only on that. A guess of six pegs has at most 64 rests, so the tails are scored
// once for each rest, and not for each head.

import masks

import ./board { Color, max_pegs }
import ./half { Half, batch_rows, lanes }
import ./reply { ColorUse, ColorUses }

// A bit for each bundle in a batch of tails.
pub type Mask = [u64; batch_rows]

pub const full_mask: Mask = [u64.max_value(); batch_rows]

// A rest is numbered with a digit for each color of the guess: how many pegs of it are left.
pub type Matches {
  pub readonly rest_of: List<u16>,  // For each bundle of heads.
  pub readonly by_head: List<u8>,   // For each rest, the pegs that the head matched.
  pub readonly tail_pegs: Size,
  pub readonly batches: Size,
  by_tail: List<Mask>,  // For each batch, rest and number of pegs, the tails that match so many.
}

pub simd fn Matches.new(heads: Half, tails: Half, guess: [Color]) -> Matches {
  require guess.size == heads.pegs + tails.pegs and guess.all(color => color < heads.colors)

  colors = ColorUses.new(guess)
  uses = colors.list()
  var rests = 1
  for use in uses { rests *= Int(use.count) + 1 }

  var rest_of = List<u16>()
  rest_of.reserve(heads.rows * lanes)
  for row in 0..heads.rows { rest_of.extend(number_rests(heads, row, uses)) }

  var by_head = List.filled(rests, u8(guess.size)), known = 1
  for use in uses {
    end = known * (Int(use.count) + 1)
    for rest in known..end { by_head[rest] = by_head[rest - known] - 1 }
    known = end
  }

  batches = tails.rows / batch_rows
  per_batch = rests * (tails.pegs + 1)
  var by_tail = List.filled(batches * per_batch, [u64(0); batch_rows])
  for batch in 0..batches {
    match_tails(tails, batch, uses, edit by_tail[batch * per_batch..][..per_batch])
  }

  Matches { rest_of, by_head, tail_pegs: tails.pegs, batches, by_tail }
}

// What a digit of a rest's number is worth. The most rests that a guess can have is 768, with ten
// pegs of nine colors.
type RestPlace = u16 where it <= 768

// Returns the number of the rest that each bundle of one row leaves.
inline fn number_rests(heads: Half, row: Size, uses: [ColorUse]) -> [u16; lanes] {
  var numbers = [u16(0); lanes], place: RestPlace = 1
  for use in uses {
    counts = heads.count_color(row, use.color)
    var left = [u8(0); lanes]
    for k in 0..lanes { left[k] = use.count - min(counts[k], use.count) }
    for k in 0..lanes { numbers[k] += u16(left[k]) * place }
    place *= u16(use.count) + 1
  }

  numbers
}

// Fills in one batch's masks, working out each rest's from those of a rest with one peg fewer.
inline fn match_tails(tails: Half, batch: Size, uses: [ColorUse], edit table: [Mask]) {
  // For each color of the guess, the tails that have one peg of it or more, two or more, and so on.
  var having = [[u64(0); batch_rows]; max_pegs], peg = 0
  for use in uses {
    var counts = [[u8(0); lanes]; batch_rows]
    for r in 0..batch_rows {
      counts[r] = tails.count_color(batch * batch_rows + r, use.color)
    }

    for fewer in 0..use.count {
      for r in 0..batch_rows {
        having[peg][r] = masks.bitmask_x64(k => counts[r][k] > fewer)
      }

      peg += 1
    }
  }

  table[0] = full_mask
  var done = tails.pegs + 1, next = 0
  for use in uses {
    step = done
    for enough in having[next..][..use.count] {
      // With one more peg of the color left, the tails that have enough of it match one more.
      // No tail matches more pegs than it has, so nothing moves from one rest into the next.
      var moving = [u64(0); batch_rows]
      for at in done..done + step {
        before = table[at - step]
        var after = moving
        for r in 0..batch_rows {
          after[r] |= before[r] & ~enough[r]
          moving[r] = before[r] & enough[r]
        }

        table[at] = after
      }

      done += step
    }

    next += use.count
  }
}

// Returns a batch's tails by how many pegs of this rest they match, from 0 to all of theirs.
pub inline fn Matches.tails(self, batch: Size, rest: Size) -> [Mask] {
  width = @tail_pegs + 1
  @by_tail[(batch * @by_head.size + rest) * width..][..width]
}
