// Finds a secret by its position in dictionary order, one half at a time.

import masks

import ./board { Color }
import ./half { Half, Row, lanes }

// Some codes from one row of a half. Each stands for a number of secrets, which is the same for a
// whole bundle, and is split into two bytes for the dot product instruction.
pub type Candidates {
  members: Row,
  low_weights: Row,
  high_weights: Row,
  pub readonly row: Size,
  pub readonly part: Size,  // This is only for the caller, to tell where they came from.
}

pub inline fn Candidates.new(
  part: Size,
  row: Size,
  members: Row,
  weight: fn(masks.Lane64) -> u16,
) -> Candidates {
  var low_weights = [u8(0); lanes], high_weights = [u8(0); lanes]
  for k in 0..lanes { low_weights[k] = u8(weight(k) & 0xff) }
  for k in 0..lanes { high_weights[k] = u8(weight(k) >> 8) }
  Candidates { members, low_weights, high_weights, row, part }
}

// The part and bundle of the code that was found, and the position among its own secrets.
pub data Found { part: Size, bundle: Size, index: Size }

// Finds the code that the secret at this index has for this half, and writes it out.
pub simd fn find(
  codes: Half,
  take candidates: List<Candidates>,
  index: Size,
  edit code: [Color],
) -> Found {
  var to_skip = index
  for peg in 0..codes.pegs {
    // The peg's color is from low to high, and skipped counts the secrets with a lower one.
    var low = 0, high = codes.colors - 1, skipped = 0
    while low < high {
      middle = Color((low + high) / 2)
      count = count_up_to(codes, candidates, peg, middle)
      if to_skip < count { high = middle } else { (low, skipped) = (Int(middle) + 1, count) }
    }

    to_skip -= skipped
    found = Color(low)
    code[peg] = found
    for edit each in candidates {
      kept = codes.codes_where(each.row, peg, color => color == found)
      for k in 0..lanes { each.members[k] &= kept[k] }
    }
  }

  last = candidates.first_where(each => half.occupied(each.members) != 0)
    else panic("the index is below the number of secrets")
  bundle = last.row * lanes + masks.first_set_bit(half.occupied(last.members))
  Found { part: last.part, bundle, index: to_skip }
}

// Counts the secrets whose color at this peg is at most this one.
inline fn count_up_to(codes: Half, candidates: [Candidates], peg: Size, most: Color) -> Int {
  var sums = [0; lanes / 8]
  for each in candidates {
    kept = codes.codes_where(each.row, peg, color => color <= most)
    sizes = half.count_common(each.members, kept)
    (lows, highs) = (half.dot(each.low_weights, sizes), half.dot(each.high_weights, sizes))
    for k in 0..lanes / 8 {
      sums[k] += Int(lows[k] + 256 * highs[k]) + Int(lows[k + 8] + 256 * highs[k + 8])
    }
  }

  var sum = 0
  for k in 0..lanes / 8 { sum += sums[k] }
  sum
}
