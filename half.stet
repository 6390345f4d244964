// Every code for one half of a secret's pegs, in bundles, with a bundle in each lane of a vector.
//
// The codes of a bundle differ only in the order of their last three pegs. So they have the same
// colors, and match as many pegs of any guess. Three pegs of ten colors make 220 bundles.
//
// A set of these codes is a list of rows, in which a bundle's byte has a bit for each order.

part proofs/half, proofs/half_sets

import masks

import ./board { Color, ColorCount }
import ./codes { code_of, is_code, number_of }
import ./packing { Packing, joins, start_fits }
import ./proofs/sums
import ./rules { exact_pegs, pegs_of }

pub const lanes = 64

// A byte for each of 64 bundles.
pub type Row = [u8; lanes]

// A set's byte for one bundle.
pub spec fn lane_of(set: [Row], bundle: Int) -> u8 {
  if 0 <= bundle < set.size * lanes { set[bundle / lanes][bundle % lanes] } else { 0 }
}

pub spec fn size_of(set: [Row], bundle: Int) -> Int { lane_of(set, bundle).count_ones() }

// Returns a bit for each lane that isn't 0.
pub inline fn occupied(row: Row) -> u64 {
  claim every k in 0..lanes { has_bit(result, k) == (row[k] != 0) }

  masks.bitmask_x64(k => row[k] != 0)
}

// A number of codes for each of 64 bundles. They're signed, as the dot product instruction asks.
pub type Sizes = [i8; lanes]

// Returns how many codes of each bundle are in both rows.
pub inline fn count_common(a: Row, b: Row) -> Sizes {
  claim every k in 0..lanes { result[k] == (a[k] & b[k]).count_ones() }

  var sizes = [i8(0); lanes]
  for k in 0..lanes { sizes[k] = i8((a[k] & b[k]).count_ones()) }
  sizes
}

// A sum for each four lanes.
pub type Sums = [i32; lanes / 4]

pub spec fn row_dot(counts: Row, sizes: Sizes) -> Int {
  opaque
  range_list(0, lanes).sum(k => counts[k] * sizes[k])
}

pub spec fn total_of(totals: Sums) -> Int {
  opaque
  range_list(0, lanes / 4).sum(k => totals[k])
}

// Multiplies each lane's count by its size, and adds up the products of each four lanes.
inline fn dot(counts: Row, sizes: Sizes) -> Sums {
  claim every k in 0..lanes / 4 { result[k] == four_products(counts, sizes, k) }

  var products = [i32(0); lanes / 4]
  for k in 0..lanes / 4 {
    products[k] = i32(counts[4 * k]) * i32(sizes[4 * k])
      + i32(counts[4 * k + 1]) * i32(sizes[4 * k + 1])
      + i32(counts[4 * k + 2]) * i32(sizes[4 * k + 2])
      + i32(counts[4 * k + 3]) * i32(sizes[4 * k + 3])
  }

  products
}

// Whether the sums are no more than this many rows could have made them.
pub spec fn are_within(totals: Sums, rows: Int) -> Bool {
  every k in 0..lanes / 4 { 0 <= totals[k] <= rows * 4 * 255 * 8 }
}

internal inline fn add_dot(edit totals: Sums, counts: Row, sizes: Sizes, rows: ProofOnly<Size>) {
  proved require rows < 8 and are_within(totals, rows)
  proved require every size in sizes { 0 <= size <= 8 }

  claim total_of(totals) == total_of(old totals) + row_dot(counts, sizes)
  claim are_within(totals, rows + 1)
  claim never panics

  products = dot(counts, sizes)
  prove every k in 0..lanes / 4 { 0 <= products[k] <= 4 * 255 * 8 }
  for k in 0..lanes / 4 { totals[k] += products[k] }
  proof dot_is_added(old totals, totals, counts, sizes)
}

// The rows of a half are padded to a multiple of this, so that loops can take several at once.
pub const batch_rows = 4

// A bundle's last three colors are stored in rising order, and the places that they're stored in
// are called slots. An order gives the slot for each of the last three pegs. A half of two pegs
// has only the first two orders, and a half of one peg has only the first.
const orders: [[u8; 3]; 6] = [[0, 1, 2], [0, 2, 1], [1, 0, 2], [1, 2, 0], [2, 0, 1], [2, 1, 0]]

const all_orders = orders_where(_ => true)

// For each of the last three pegs and each slot, the orders in which the peg has the slot's color.
const orders_placing = [orders_by_slot(0), orders_by_slot(1), orders_by_slot(2)]

// For slots 0 and 1, the orders in which that slot comes before the next.
const orders_keeping = [
  orders_where(order => peg_of(order, 0) < peg_of(order, 1)),
  orders_where(order => peg_of(order, 1) < peg_of(order, 2)),
]

fn orders_by_slot(peg: Size) -> [u8; 3] {
  var by_slot = [u8(0); 3]
  for bit, order in orders { by_slot[order[peg]] |= u8(1) << bit }
  by_slot
}

fn peg_of(order: [u8; 3], slot: Int) -> Size {
  order.find_where(each => each == slot) else panic("an order uses every slot")
}

fn orders_where(test: fn([u8; 3]) -> Bool) -> u8 {
  var bits = u8(0)
  for bit, order in orders { bits |= u8(test(order)) << bit }
  bits
}

pub type HalfPegs = Int where 1 <= it <= 16

// The pegs before the last three are fixed: all of a bundle's codes have the same color at each.
// A half of fewer than three pegs has color 0 in its first slots, which no code reads.
pub type Half {
  pub readonly pegs: HalfPegs,
  pub readonly colors: ColorCount,
  pub readonly rows: Size,
  pub readonly bundles: Size,
  slots: List<[Row; 3]>,  // For each row, the colors in each slot.
  fixed: List<Row>,       // For each row, the colors at each fixed peg.
}
  claim @rows % batch_rows == 0 and 0 < @bundles <= @rows * lanes
  claim @slots.size == @rows and @fixed.size == @rows * @fixed_count()
  claim @rows <= 1 << 19
  claim @is_laid_out()

spec fn Half.fixed_count(self) -> Int { max(@pegs - 3, 0) }

spec fn slot_at(slots: [[Row; 3]], bundle: Int, slot: Int) -> Color {
  if 0 <= bundle < slots.size * lanes and 0 <= slot < 3 {
    slots[bundle / lanes][slot][bundle % lanes]
  } else {
    0
  }
}

spec fn fixed_at(fixed: [Row], fixed_pegs: Int, bundle: Int, peg: Int) -> Color {
  if bundle >= 0 and fixed.get(bundle / lanes * fixed_pegs + peg) is some(row) {
    row[bundle % lanes]
  } else {
    0
  }
}

pub spec fn Half.color_at(self, bundle: Int, order: Int, peg: Int) -> Color {
  if peg < @fixed_count() { return fixed_at(@fixed, @fixed_count(), bundle, peg) }
  if 0 <= order < 6 and peg < @pegs {
    slot_at(@slots, bundle, orders[order][peg + 3 - @pegs])
  } else {
    0
  }
}

// The code that one order of one bundle stands for.
pub spec fn Half.code_at(self, bundle: Int, order: Int) -> [Color] {
  opaque

  claim result.size == @pegs
  claim every peg in 0..@pegs { result[peg] == @color_at(bundle, order, peg) }

  range_list(0, @pegs).map(peg => @color_at(bundle, order, peg))
}

// Whether a set may have this order of this bundle. The others are padding, or repeat a code.
pub spec fn Half.is_used(self, bundle: Int, order: Int) -> Bool {
  0 <= bundle < @bundles
    and 0 <= order < (if @pegs >= 3 { 6 } else { @pegs })
    and (slot_at(@slots, bundle, 0) != slot_at(@slots, bundle, 1)
      or has_bit(orders_keeping[0], order))
    and (slot_at(@slots, bundle, 1) != slot_at(@slots, bundle, 2)
      or has_bit(orders_keeping[1], order))
}

// Where a code is kept.
pub spec fn Half.bundle_of(self, code: [Color]) -> Int {
  opaque
  end = sorted_end(code)
  number_of(code.first_items(@fixed_count()), @colors) * triple_count(@pegs, @colors)
    + rank(@pegs, @colors, end.0, end.1, end.2)
}

pub spec fn order_of(code: [Color]) -> Int {
  opaque
  (x, y, z) = (end_peg(code, 0), end_peg(code, 1), end_peg(code, 2))
  2 * (Int(y < x) + Int(z < x)) + Int(z < y)
}

pub spec fn Half.all_codes(self) -> [List<Color>] { codes.all_codes(@pegs, @colors) }

pub spec fn Half.is_set(self, set: [Row]) -> Bool {
  set.size == @rows and every bundle in 0..@rows * lanes {
    every order in 0..8 {
      if has_bit(lane_of(set, bundle), order) { @is_used(bundle, order) }
    }
  }
}

pub spec fn Half.has(self, set: [Row], code: [Color]) -> Bool {
  has_bit(lane_of(set, @bundle_of(code)), order_of(code))
}

// A half has each code in just one place, and has nothing else.
pub proof fn has_each_code_once(half: Half, code: [Color], bundle: Int, order: Int) {
  claim (half.is_used(bundle, order) and half.code_at(bundle, order) == code)
    == (is_code(code, half.pegs, half.colors)
      and half.bundle_of(code) == bundle
      and order_of(code) == order)

  if half.is_used(bundle, order) { place_round_trip(half, bundle, order) }
  if is_code(code, half.pegs, half.colors) { code_round_trip(half, code) }
}

internal fn Half.new(pegs: HalfPegs, colors: ColorCount) -> Half {
  proved require colors.power(pegs) <= 1 << 24

  claim result.pegs == pegs and result.colors == colors
  claim never panics
  claim terminates

  fixed_pegs = max(pegs - 3, 0)
  triples = count_triples(pegs, colors)
  proof bundles_within_codes(pegs, colors)

  // This isn't `pow`, whose guard a program that says `must not panic` can't rule out.
  prefixes = colors.checked_pow(fixed_pegs) else never
  bundles = prefixes * triples
  rows = bundles.ceil_div(lanes).round_up(batch_rows)
  slots = lay_out_slots(pegs, colors, prefixes, rows)
  fixed = lay_out_fixed(fixed_pegs, colors, triples, bundles, rows)
  Half { pegs, colors, rows, bundles, slots, fixed }
}

// Counts the ways of coloring the slots.
inline fn count_triples(pegs: HalfPegs, colors: ColorCount) -> Size {
  claim result == triple_count(pegs, colors) >= 1

  proof triple_count_is(pegs, colors)
  if pegs == 1 { return colors }
  pairs = colors * (colors + 1)
  if pegs == 2 { pairs / 2 } else { pairs * (colors + 2) / 6 }
}

inline fn lay_out_slots(
  pegs: HalfPegs,
  colors: ColorCount,
  prefixes: Size,
  rows: Size,
) -> List<[Row; 3]> {
  proved require prefixes * triple_count(pegs, colors) <= rows * lanes <= 1 << 25

  claim result.size == rows
  claim every bundle in 0..prefixes * triple_count(pegs, colors) {
    has_triple(result, bundle, pegs, colors)
  }

  claim never panics

  spec triples = triple_count(pegs, colors)
  proof unfold triple_count(pegs, colors)
  var slots = List.filled(rows, [[Color(0); lanes]; 3]), bundle: Size = 0
  for prefix in 0..prefixes {
    invariant slots.size == rows and bundle == prefix * triples
    invariant every done in 0..bundle { has_triple(slots, done, pegs, colors) }

    for first in 0..if pegs >= 3 { colors } else { 1 } {
      invariant slots.size == rows
        and bundle == prefix * triples + before_first(pegs, colors, first)
      invariant every done in 0..bundle { has_triple(slots, done, pegs, colors) }

      for second in first..if pegs >= 2 { colors } else { 1 } {
        invariant slots.size == rows
          and bundle == prefix * triples + rank(pegs, colors, first, second, second)
        invariant every done in 0..bundle { has_triple(slots, done, pegs, colors) }

        for third in second..colors {
          invariant slots.size == rows
            and bundle == prefix * triples + rank(pegs, colors, first, second, third)
          invariant every done in 0..bundle { has_triple(slots, done, pegs, colors) }

          proof rank_in_range(pegs, colors, first, second, third)
          proof sums.table_index(
            prefix,
            rank(pegs, colors, first, second, third),
            triples,
            prefixes,
          )
          spec before = slots
          edit row = slots[bundle / lanes]
          row[0][bundle % lanes] = Color(first)
          row[1][bundle % lanes] = Color(second)
          row[2][bundle % lanes] = Color(third)
          prove every done in 0..bundle {
            slot_at(slots, done, 0) == slot_at(before, done, 0)
              and slot_at(slots, done, 1) == slot_at(before, done, 1)
              and slot_at(slots, done, 2) == slot_at(before, done, 2)
          }

          prove has_triple(slots, bundle, pegs, colors)
          bundle += 1
        }
      }
    }
  }

  slots
}

inline fn lay_out_fixed(
  fixed_pegs: Size,
  colors: ColorCount,
  triples: Size,
  bundles: Size,
  rows: Size,
) -> List<Row> {
  proved require triples >= 1 and bundles == triples * colors.power(fixed_pegs)
  proved require bundles <= rows * lanes <= 1 << 25 and fixed_pegs <= 13

  claim result.size == rows * fixed_pegs
  claim every peg in 0..fixed_pegs {
    has_digits(result, fixed_pegs, peg, bundles, triples, colors)
  }

  claim never panics

  var fixed = List.filled(rows * fixed_pegs, [Color(0); lanes]), run = triples
  for peg in reverse 0..fixed_pegs {
    invariant fixed.size == rows * fixed_pegs and run == triples * colors.power(fixed_pegs - peg)
    invariant every later in peg..fixed_pegs {
      has_digits(fixed, fixed_pegs, later, bundles, triples, colors)
    }

    proof run_divides(triples, colors, fixed_pegs, peg)
    for start in 0..bundles by run {
      invariant fixed.size == rows * fixed_pegs
      invariant every later in peg + 1..fixed_pegs {
        has_digits(fixed, fixed_pegs, later, bundles, triples, colors)
      }

      invariant every done in 0..start {
        fixed_at(fixed, fixed_pegs, done, peg) == digit(done, run, colors)
      }

      color = Color(start / run % colors)
      prove start % run == 0
      prove start + run <= bundles by {
        scaling_keeps_order(start / run, colors.power(peg + 1), run)
      }

      for at in start..start + run {
        invariant fixed.size == rows * fixed_pegs
        invariant every later in peg + 1..fixed_pegs {
          has_digits(fixed, fixed_pegs, later, bundles, triples, colors)
        }

        invariant every done in 0..at {
          fixed_at(fixed, fixed_pegs, done, peg) == digit(done, run, colors)
        }

        prove digit(at, run, colors) == color by {
          unfold digit(at, run, colors)
          division_is_unique(at, run, start / run, at - start)
        }

        spec before = fixed
        proof sums.table_index(at / lanes, peg, fixed_pegs, rows)
        fixed[at / lanes * fixed_pegs + peg][at % lanes] = color
        proof fixed_written(before, fixed, fixed_pegs, at, peg, color)
      }
    }

    run *= colors
  }

  fixed
}

inline fn Half.fixed_pegs(self) -> Size { max(@pegs - 3, 0) }

// Whether a byte has all of a bundle's codes, and no other bits.
pub spec fn Half.is_whole(self, bits: u8, bundle: Int) -> Bool {
  every order in 0..8 { has_bit(bits, order) == @is_used(bundle, order) }
}

// Returns the set of all of the half's codes.
pub simd fn Half.all(self) -> List<Row> {
  claim result.size == @rows
  claim every bundle in 0..@rows * lanes { @is_whole(lane_of(result, bundle), bundle) }
  claim never panics
  claim terminates

  usable = if @pegs >= 3 { all_orders } else if @pegs == 2 { orders_placing[0][0] } else { 1 }
  var members = List.filled(@rows, [u8(0); lanes])
  for row, edit bits in members {
    invariant every done in 0..row {
      every k in 0..lanes { @is_whole(members[done][k], done * lanes + k) }
    }

    filled = u8((@bundles - row * lanes).clamp(0, lanes))
    for k in 0..lanes {
      bits[k] = if u8(k) < filled { usable } else { 0 }
    }

    // Swapping two slots of one color makes no new code.
    for slot, distinct in orders_keeping {
      (left, right) = (@slots[row][slot], @slots[row][slot + 1])
      for k in 0..lanes {
        bits[k] = if left[k] == right[k] { bits[k] & distinct } else { bits[k] }
      }
    }

    prove every k in 0..lanes { bits[k] == @whole(row * lanes + k) }
    prove every k in 0..lanes { @is_whole(bits[k], row * lanes + k) } by {
      whole_is_used(self, row * lanes + k)
    }
  }

  members
}

// Returns the codes of one row whose color at this peg of the half passes the test.
internal inline fn Half.codes_where(self, row: Size, peg: Size, test: fn(Color) -> Bool) -> Row {
  proved require row < @rows and peg < @pegs

  claim if peg < @pegs {
    every k in 0..lanes {
      every order in 0..8 {
        has_bit(result[k], order) == (order < 6 and test(@color_at(row * lanes + k, order, peg)))
      }
    }
  }

  claim never panics

  var bits = [u8(0); lanes]
  if peg < @fixed_pegs() {
    proof sums.table_index(row, peg, @fixed_pegs(), @rows)
    colors = @fixed[row * @fixed_pegs() + peg]
    for k in 0..lanes {
      bits[k] = if test(colors[k]) { all_orders } else { 0 }
    }
  } else {
    (colors, placing) = (@slots[row], orders_placing[peg + 3 - @pegs])
    for slot in 0..3 {
      for k in 0..lanes {
        bits[k] |= if test(colors[slot][k]) { placing[slot] } else { 0 }
      }
    }
  }

  bits
}

// One of several sets that are stored one after another.
pub spec fn Half.layer(self, sets: [Row], number: Int) -> [Row] {
  opaque

  claim result.size == @rows
  claim every row in 0..@rows {
    result[row] == (sets.get(number * @rows + row) else [0; lanes])
  }

  range_list(0, @rows).map(row => sets.get(number * @rows + row) else [0; lanes])
}

pub spec fn Half.is_by_exact(self, sets: [Row], guess: [Color]) -> Bool {
  opaque
  sets.size == (@pegs + 1) * @rows and every exact in 0..=@pegs {
    every bundle in 0..@rows * lanes {
      every order in 0..6 {
        has_bit(lane_of(@layer(sets, exact), bundle), order)
          == (exact_pegs(@code_at(bundle, order), guess) == exact)
      }
    }
  }
}

// Sorts the half's codes by their exact pegs against the same half of a guess. The result has a set
// of codes for each number from 0 to the half's pegs, one after another.
pub simd fn Half.by_exact(self, guess: [Color]) -> List<Row> {
  require guess.size == @pegs

  claim @is_by_exact(result, guess)
  claim never panics
  claim terminates

  var sets = List.filled((@pegs + 1) * @rows, [u8(0); lanes])
  for row in 0..@rows {
    invariant @has_sorted(sets, guess, row)

    spec others = sets
    proof start_row(self, others, guess, row)
    sets[row] = [all_orders; lanes]
    prove @differs_in_row(sets, others, row)
    for peg, wanted in guess {
      invariant @differs_in_row(sets, others, row)
      invariant every exact in 0..=@pegs {
        @is_exact_row(@row_in(sets, exact, row), guess, row, peg, exact)
      }

      hits = @codes_where(row, peg, color => color == wanted)

      // A code that's exact at this peg moves up to the next set.
      var moving = [u8(0); lanes]
      for exact in 0..=peg + 1 {
        invariant @differs_in_row(sets, others, row)
        invariant every each in 0..=@pegs {
          @is_exact_row(
            @row_in(sets, each, row),
            guess,
            row,
            if each < exact { peg + 1 } else { peg },
            each,
          )
        }

        invariant @is_moving(moving, guess, row, peg, exact)

        spec (before, moved) = (sets, moving)
        proof sums.table_index(exact, row, @rows, @pegs + 1)
        edit set = sets[exact * @rows + row]
        for k in 0..lanes {
          (set[k], moving[k]) = (set[k] & ~hits[k] | moving[k], set[k] & hits[k])
        }

        proof {
          move_up(
            self,
            guess,
            row,
            peg,
            exact,
            hits,
            before[exact * @rows + row],
            moved,
            sets[exact * @rows + row],
            moving,
          )
          row_written(self, before, sets, others, exact, row)
        }
      }

      prove every exact in peg + 2..=@pegs {
        @is_exact_row(@row_in(sets, exact, row), guess, row, peg + 1, exact)
      } by {
        stays_empty(self, guess, row, peg, exact, @row_in(sets, exact, row))
      }
    }

    proof finish_row(self, sets, others, guess, row)
  }

  proof finish_sorting(self, sets, guess)
  sets
}

// Returns how many pegs of this color each bundle of one row has.
internal inline fn Half.count_color(self, row: Size, color: Color) -> Row {
  proved require row < @rows

  claim every k in 0..lanes { result[k] == pegs_of(@code_at(row * lanes + k, 0), color) }
  claim never panics

  var counts = [u8(0); lanes]
  for slot in 0..3 {
    invariant every k in 0..lanes { counts[k] == @in_slots(row * lanes + k, color, slot) }

    (colors, is_used) = (@slots[row][slot], u8(slot + @pegs >= 3))
    prove every k in 0..lanes { colors[k] == slot_at(@slots, row * lanes + k, slot) }
    for k in 0..lanes {
      counts[k] += if colors[k] == color { is_used } else { 0 }
    }
  }

  for peg in 0..@fixed_pegs() {
    invariant every k in 0..lanes { counts[k] <= 3 + peg }
    invariant every k in 0..lanes {
      counts[k] == @in_slots(row * lanes + k, color, 3) + @in_fixed(row * lanes + k, color, peg)
    }

    proof sums.table_index(row, peg, @fixed_pegs(), @rows)
    colors = @fixed[row * @fixed_pegs() + peg]
    for k in 0..lanes { counts[k] += u8(colors[k] == color) }
  }

  prove every k in 0..lanes { counts[k] == pegs_of(@code_at(row * lanes + k, 0), color) } by {
    colors_of_bundle(self, row * lanes + k, 0, color)
  }

  counts
}

// A bundle's codes all have the same colors.
pub proof fn has_one_set_of_colors(half: Half, bundle: Int, order: Int) {
  require half.is_used(bundle, order)

  claim every color in 0..256 {
    pegs_of(half.code_at(bundle, order), color) == pegs_of(half.code_at(bundle, 0), color)
  } by {
    colors_of_bundle(half, bundle, order, color)
    colors_of_bundle(half, bundle, 0, color)
  }
}

// Returns one order of one bundle, packed as a code of the half's length.
pub inline fn Half.code(self, packing: Packing, bundle: Size, order: Size) -> u64 {
  require bundle < @bundles and order < 6 and packing.colors == @colors and packing.pegs >= @pegs

  claim if @is_used(bundle, order) { result == packing.packed(@code_at(bundle, order)) }
  claim never panics

  (row, lane) = (bundle / lanes, bundle % lanes)
  proof prefix_of_bundle(self, bundle, order)
  var packed = u64(0)
  for slot in orders[order] { packed = packing.append(packed, @slots[row][slot][lane]) }
  prove packed == @packed_end(packing, bundle, order)
  proof if @is_used(bundle, order) { code_in_two(self, packing, bundle, order) }
  if @fixed_pegs() == 0 { return packed }

  prefix = @prefix(packing, bundle)
  proof fixed_is_code(self, bundle)
  proof start_fits(packing, @fixed_colors(bundle, @fixed_pegs()), 3)
  proof if @is_used(bundle, order) { joins(packing, prefix, packed, 3) }
  packing.shift(prefix, 3) | packed
}

// Returns a bundle's fixed pegs, packed.
fn Half.prefix(self, packing: Packing, bundle: Size) -> u64 {
  require bundle < @bundles and packing.colors == @colors and packing.pegs >= @pegs

  spec code = @fixed_colors(bundle, @fixed_count())

  claim result == packing.packed(code)
  claim never panics

  (row, lane) = (bundle / lanes, bundle % lanes)
  proof fixed_is_code(self, bundle)
  proof scaling_keeps_order(row, @rows, @fixed_pegs())
  var packed = u64(0)
  for peg, colors in @fixed.chunk(row, @fixed_pegs()) {
    invariant packed == packing.packed(code[..peg])

    prove code[peg] == colors[lane] and code[..peg + 1][..peg] == code[..peg]
    proof start_fits(packing, code[..peg], 1)
    packed = packing.append(packed, colors[lane])
  }

  packed
}
