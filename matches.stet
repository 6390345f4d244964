// Counts the pegs of one guess that each head and tail match together, for 256 tails at a time.
//
// The head takes its matches first. What it leaves of the guess is called its rest, and the tail's
// matches depend only on that. A guess of six pegs has at most 64 rests, so the tails are scored
// once for each rest, and not for each head.

import masks

import ./board { Color }
import ./half { Half, batch_rows, lanes }
import ./reply { ColorUses }

// A bit for each bundle in a batch of tails.
pub type Mask = [u64; batch_rows]

pub const full_mask: Mask = [u64.max_value(); batch_rows]

// A rest is numbered with a digit for each color of the guess: how many pegs of it are left.
pub type Matches {
  pub readonly rest_of: List<u16>,  // For each bundle of heads.
  pub readonly by_head: List<u8>,   // For each rest, the pegs that the head matched.
  pub readonly tail_pegs: Size,
  pub readonly batches: Size,
  by_tail: List<Mask>,  // For each batch, rest and number of pegs, the tails that match so many.
}

pub simd fn Matches.new(heads: Half, tails: Half, guess: [Color]) -> Matches {
  colors = ColorUses.new(guess)
  uses = colors.list()
  var rests = 1
  for use in uses { rests *= Int(use.count) + 1 }

  width = tails.pegs + 1
  batches = tails.rows / batch_rows
  var rest_of = List.filled(heads.rows * lanes, u16(0))
  var by_head = List.filled(rests, u8(guess.size))
  var by_tail = List.filled(batches * rests * width, [u64(0); batch_rows])
  for batch in 0..batches { by_tail[batch * rests * width] = full_mask }

  // The rests below this have only the colors that were handled so far.
  var known = 1
  for use in uses {
    for row in 0..heads.rows {
      counts = heads.count_color(row, use.color)
      edit numbers = rest_of[row * lanes..][..lanes]
      (most, digit) = (use.count, u16(known))
      for k in 0..lanes { numbers[k] += u16(most - min(counts[k], most)) * digit }
    }

    end = known * (Int(use.count) + 1)
    for rest in known..end { by_head[rest] = by_head[rest - known] - 1 }

    for batch in 0..batches {
      var counts = [[u8(0); lanes]; batch_rows]
      for r in 0..batch_rows {
        counts[r] = tails.count_color(batch * batch_rows + r, use.color)
      }

      edit table = by_tail[batch * rests * width..][..end * width]
      for left in 1..=use.count {
        var enough = full_mask
        for r in 0..batch_rows { enough[r] = masks.bitmask_x64(k => counts[r][k] >= left) }

        // With one more peg of the color left, the tails that have enough of it match one more.
        // No tail matches more pegs than it has, so nothing moves from one rest into the next.
        var moving = [u64(0); batch_rows]
        for at in Int(left) * known * width..(Int(left) + 1) * known * width {
          before = table[at - known * width]
          var after = moving
          for r in 0..batch_rows {
            after[r] |= before[r] & ~enough[r]
            moving[r] = before[r] & enough[r]
          }

          table[at] = after
        }
      }
    }

    known = end
  }

  Matches { rest_of, by_head, tail_pegs: tails.pegs, batches, by_tail }
}

// Returns a batch's tails by how many pegs of this rest they match, from 0 to all of theirs.
pub inline fn Matches.tails(self, batch: Size, rest: Size) -> [Mask] {
  width = @tail_pegs + 1
  @by_tail[(batch * @by_head.size + rest) * width..][..width]
}
