// Finds a secret by its position in dictionary order, one half at a time.

import masks

import ./board { Color }
import ./half { Half, Row, lanes }

// Some codes from one row of a half. Each stands for a number of secrets, which is the same for a
// whole bundle, and is split into two bytes for the dot product instruction.
type Codes { members: Row, low_weights: Row, high_weights: Row }

// Where some codes came from. The part is only for the caller.
data Origin { part: Size, row: Size }

// The codes that a secret's half could be. These are two lists so that the rows stay aligned.
pub type Candidates { codes: List<Codes>, origins: List<Origin> }

pub inline fn Candidates.new(room: Size) -> Candidates {
  var candidates = Candidates { codes: [], origins: [] }
  candidates.codes.reserve(room)
  candidates.origins.reserve(room)
  candidates
}

pub inline fn Candidates.add(
  edit self,
  part: Size,
  row: Size,
  members: Row,
  weight: fn(masks.Lane64) -> u16,
) {
  if half.occupied(members) == 0 { return }

  var low_weights = [u8(0); lanes], high_weights = [u8(0); lanes]
  for k in 0..lanes { low_weights[k] = u8(weight(k) & 0xff) }
  for k in 0..lanes { high_weights[k] = u8(weight(k) >> 8) }
  @codes.push(Codes { members, low_weights, high_weights })
  @origins.push(Origin { part, row })
}

// The part and bundle of the code that was found, and the position among its own secrets.
pub data Found { part: Size, bundle: Size, index: Size }

// Finds the code that the secret at this index has for this half, and writes it out.
pub simd fn Candidates.find(take self, among: Half, index: Size, edit code: [Color]) -> Found {
  var to_skip = index
  for peg in 0..among.pegs {
    // The peg's color is from low to high, and skipped counts the secrets with a lower one.
    var low = 0, high = among.colors - 1, skipped = 0
    while low < high {
      middle = Color((low + high) / 2)
      count = @count_up_to(among, peg, middle)
      if to_skip < count { high = middle } else { (low, skipped) = (Int(middle) + 1, count) }
    }

    to_skip -= skipped
    found = Color(low)
    code[peg] = found
    for at, edit codes in @codes {
      kept = among.codes_where(@origins[at].row, peg, color => color == found)
      for k in 0..lanes { codes.members[k] &= kept[k] }
    }
  }

  at = @codes.find_where(codes => half.occupied(codes.members) != 0)
    else panic("the index is below the number of secrets")
  lane = masks.first_set_bit(half.occupied(@codes[at].members))
  Found { part: @origins[at].part, bundle: @origins[at].row * lanes + lane, index: to_skip }
}

// Counts the secrets whose color at this peg is at most this one.
inline fn Candidates.count_up_to(self, among: Half, peg: Size, most: Color) -> Int {
  var count = 0

  // The sums of eight rows can't overflow 32 bits, so they need no guard.
  for first in 0..@codes.size by 8 {
    var lows = [i32(0); lanes / 4], highs = [i32(0); lanes / 4]
    for at, codes in @codes[first..].first_items(8) {
      kept = among.codes_where(@origins[first + at].row, peg, color => color <= most)
      sizes = half.count_common(codes.members, kept)
      half.add_dot(edit lows, codes.low_weights, sizes)
      half.add_dot(edit highs, codes.high_weights, sizes)
    }

    var sum = i32(0)
    for k in 0..lanes / 4 { sum += lows[k] + 256 * highs[k] }
    count += sum
  }

  count
}
