// Finds a secret by its position in dictionary order, one half at a time.

part proofs/search

import masks

import ./board { Color, max_secrets }
import ./codes { is_code, number_of }
import ./half { Half, Row, Sizes, Sums, lanes, order_of, row_dot, total_of }
import ./proofs/sums

// Some codes from one row of a half. Each stands for a number of secrets, which is the same for a
// whole bundle, and is split into two bytes for the dot product instruction.
type Codes { members: Row, low_weights: Row, high_weights: Row }

// Where some codes came from. The part is only for the caller.
data Origin { part: Size, row: Size }

// The codes that a secret's half could be. These are two lists so that the rows stay aligned.
pub type Candidates { codes: List<Codes>, origins: List<Origin> }
  claim @codes.size == @origins.size

pub spec fn is_row_of(members: Row, row: Int, among: Half) -> Bool {
  0 <= row < among.rows and every k in 0..lanes {
    every order in 0..8 {
      if has_bit(members[k], order) { among.is_used(row * lanes + k, order) }
    }
  }
}

pub spec fn is_in_row(members: Row, row: Int, among: Half, code: [Color]) -> Bool {
  bundle = among.bundle_of(code)
  bundle >= 0 and bundle / lanes == row and has_bit(members[bundle % lanes], order_of(code))
}

pub spec fn Candidates.is_of(self, among: Half) -> Bool {
  every at, entry in @codes { is_row_of(entry.members, @origins[at].row, among) }
}

pub spec fn Candidates.has_in(self, part: Int, among: Half, code: [Color]) -> Bool {
  any at, origin in @origins { origin.part == part and @holds(at, among, code) }
}

// The number of secrets that a code stands for.
pub spec fn Candidates.weight_of(self, among: Half, code: [Color]) -> Int {
  opaque

  claim @codes.size > 0 or result == 0
  claim result >= 0

  range_list(0, @codes.size).sum(at => @entry_weight(at, among, code))
}

pub spec fn Candidates.weight_before(self, among: Half, code: [Color]) -> Int {
  among.all_codes().sum(each => if number_of(each, among.colors) < number_of(code, among.colors) {
    @weight_of(among, each)
  } else {
    0
  })
}

pub spec fn Candidates.total(self, among: Half) -> Int {
  among.all_codes().sum(code => @weight_of(among, code))
}

pub spec fn Candidates.is_empty(self) -> Bool { @codes.size == 0 }

pub inline fn Candidates.new(room: Size) -> Candidates {
  claim result.is_empty()

  var candidates = Candidates { codes: [], origins: [] }
  candidates.codes.reserve(room)
  candidates.origins.reserve(room)
  candidates
}

internal inline fn Candidates.add(
  edit self,
  part: Size,
  row: Size,
  members: Row,
  weights: [u16],
  among: ProofOnly<Half>,
) {
  require weights.size == lanes

  proved require @is_of(among) and is_row_of(members, row, among)

  claim @is_of(among)
  claim every code in among.all_codes() {
    is_added = is_in_row(members, row, among, code)
    @weight_of(among, code)
        == (old self).weight_of(among, code)
          + (if is_added { weights[among.bundle_of(code) % lanes] } else { 0 })
      and every each: Size {
        @has_in(each, among, code)
          == ((old self).has_in(each, among, code) or (each == part and is_added))
      }
  } by {
    if @codes.size > old @codes.size { entry_is_added(old self, self, among, code) }
  }

  claim never panics

  if half.occupied(members) == 0 { return }

  var low_weights = [u8(0); lanes], high_weights = [u8(0); lanes]
  for k in 0..lanes { low_weights[k] = u8(weights[k] & 0xff) }
  for k in 0..lanes { high_weights[k] = u8(weights[k] >> 8) }
  prove every k in 0..lanes { low_weights[k] + 256 * high_weights[k] == weights[k] }
  @codes.push(Codes { members, low_weights, high_weights })
  @origins.push(Origin { part, row })
}

// The part and bundle of the code that was found, and the position among its own secrets.
pub data Found { part: Size, bundle: Size, index: Size }

// Finds the code that the secret at this index has for this half, and writes it out.
internal simd fn Candidates.find(take self, among: Half, index: Size, edit code: [Color]) -> Found {
  proved require @is_of(among) and index < @total(among) and code.size == among.pegs
  proved require @total(among) <= max_secrets

  claim is_code(code, among.pegs, among.colors) and @has_in(result.part, among, code)
  claim result.bundle == among.bundle_of(code)
  claim index == @weight_before(among, code) + result.index
    and result.index < @weight_of(among, code)
  claim never panics
  claim terminates

  spec start = self
  proof none_narrowed(self, among)
  var to_skip = index
  for peg in 0..among.pegs {
    spec lead = number_of(code[..peg], among.colors)

    invariant is_code(code[..peg], peg, among.colors) and @is_narrowed(start, among, peg, lead)
    invariant 0 <= to_skip < start.with_lead(among, peg, lead)
      and index == start.before_lead(among, peg, lead) + to_skip

    proof narrowed_is_of(self, start, among, peg, lead)
    proof every_color(self, start, among, peg, lead)
    proof lead_within_total(start, among, peg, lead)
    (found, skipped) = @find_color(among, peg, to_skip)
    spec (known, known_lead) = (code[..peg], lead)
    proof peg_is_found(self, start, among, peg, lead, found)
    to_skip -= skipped
    @keep_color(among, peg, found, proof_only(start), proof_only(known))
    code[peg] = found
    prove code[..peg + 1][..peg] == known
      and number_of(code[..peg + 1], among.colors) == known_lead * among.colors + found
  }

  prove code[..among.pegs] == code
  proof code_is_found(start, among, code)
  proof some_code_is_left(self, start, among, code)
  at = @codes.find_where(entry => half.occupied(entry.members) != 0)
    else panic("the index is below the number of secrets")
  lane = masks.first_set_bit(half.occupied(@codes[at].members))
  proof only_code_left(self, start, among, code, at, lane)
  Found { part: @origins[at].part, bundle: @origins[at].row * lanes + lane, index: to_skip }
}

// Returns the color that the secret at this index has at a peg, and how many have a lower one.
inline fn Candidates.find_color(self, among: Half, peg: Size, index: Int) -> (Color, Int) {
  proved require @is_of(among) and peg < among.pegs
  proved require @up_to(among, peg, -1) == 0 <= index < @up_to(among, peg, among.colors - 1)
  proved require @up_to(among, peg, among.colors - 1) <= max_secrets

  claim result.0 < among.colors and result.1 == @up_to(among, peg, result.0 - 1)
  claim result.1 <= index < @up_to(among, peg, result.0)
  claim never panics
  claim terminates

  var low = 0, high = among.colors - 1, skipped = 0
  while low < high {
    decreases high - low
    invariant 0 <= low <= high < among.colors
      and skipped == @up_to(among, peg, low - 1) <= index < @up_to(among, peg, high)

    middle = Color((low + high) / 2)
    count = @count_up_to(among, peg, middle)
    if index < count { high = middle } else { (low, skipped) = (Int(middle) + 1, count) }
  }

  (Color(low), skipped)
}

inline fn Candidates.keep_color(
  edit self,
  among: Half,
  peg: Size,
  found: Color,
  start: ProofOnly<Candidates>,
  known: ProofOnly<List<Color>>,
) {
  spec lead = number_of(known, among.colors)

  proved require start.is_of(among) and @is_narrowed(start, among, peg, lead)
  proved require peg < among.pegs and found < among.colors

  claim @is_narrowed(start, among, peg + 1, lead * among.colors + found)
  claim never panics

  for at, edit entry in @codes {
    invariant every done in 0..at {
      is_cut_down(
        @codes[done],
        start.codes[done],
        @origins[done].row,
        among,
        peg + 1,
        lead * among.colors + found,
      )
    }

    spec before = entry
    kept = among.codes_where(@origins[at].row, peg, color => color == found)
    for k in 0..lanes { entry.members[k] &= kept[k] }
    proof cut_further(
      before,
      entry,
      start.codes[at],
      @origins[at].row,
      among,
      peg,
      lead,
      found,
      kept,
    )
  }
}

// Counts the secrets whose color at this peg is at most this one.
inline fn Candidates.count_up_to(self, among: Half, peg: Size, most: Color) -> Int {
  proved require @is_of(among) and peg < among.pegs
  proved require most < among.colors and @up_to(among, peg, among.colors - 1) <= max_secrets

  claim result == @up_to(among, peg, most) by { entries_add_up(self, among, peg, most) }
  claim never panics

  var count = 0

  // The sums of eight rows fit in 32 bits.
  for first in 0..@codes.size by 8 {
    invariant count == @entries_up_to(first, among, peg, most)

    proof entries_within_all(self, first, among, peg, most)
    var lows = [i32(0); lanes / 4], highs = [i32(0); lanes / 4]
    proof half.no_total()
    for at, entry in @codes[first..].first_items(8) {
      invariant count + total_of(lows) + 256 * total_of(highs)
        == @entries_up_to(first + at, among, peg, most)
      invariant half.are_within(lows, at) and half.are_within(highs, at)

      kept = among.codes_where(@origins[first + at].row, peg, color => color <= most)
      sizes = half.count_common(entry.members, kept)
      proof entry_is_counted(
        self,
        first + at,
        entry,
        @origins[first + at].row,
        among,
        peg,
        most,
        kept,
        sizes,
      )
      half.add_dot(edit lows, entry.low_weights, sizes, proof_only(at))
      half.add_dot(edit highs, entry.high_weights, sizes, proof_only(at))
    }

    count += join_bytes(lows, highs)
  }

  count
}

inline fn join_bytes(lows: Sums, highs: Sums) -> Int {
  proved require half.are_within(lows, 8) and half.are_within(highs, 8)

  claim result == total_of(lows) + 256 * total_of(highs)
  claim 0 <= result < 1 << 31
  claim never panics

  var sum = i32(0)
  for k in 0..lanes / 4 {
    invariant sum
      == range_list(0, k).sum(done => lows[done]) + 256 * range_list(0, k).sum(done => highs[done])
    invariant 0 <= sum <= k << 24

    sum += lows[k] + 256 * highs[k]
  }

  sum
}
