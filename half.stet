// Every code for one half of a secret's pegs, in bundles, with a bundle in each lane of a vector.
//
// The codes of a bundle differ only in the order of their last three pegs. So they have the same
// colors, and match as many pegs of any guess. Three pegs of ten colors make 220 bundles.
//
// A set of these codes is a list of rows, in which a bundle's byte has a bit for each order.

import masks

import ./board { Color, ColorCount }
import ./packing { Packing }

pub const lanes = 64

// A byte for each of 64 bundles.
pub type Row = [u8; lanes]

// Returns a bit for each lane that isn't 0.
pub inline fn occupied(row: Row) -> u64 { masks.bitmask_x64(k => row[k] != 0) }

// A number of codes for each of 64 bundles. They're signed, as the dot product instruction asks.
pub type Sizes = [i8; lanes]

// Returns how many codes of each bundle are in both rows.
pub inline fn count_common(a: Row, b: Row) -> Sizes {
  var sizes = [i8(0); lanes]
  for k in 0..lanes { sizes[k] = i8((a[k] & b[k]).count_ones()) }
  sizes
}

// Multiplies each lane's count by its size, and adds up the products of each four lanes.
pub inline fn dot(counts: Row, sizes: Sizes) -> [i32; lanes / 4] {
  var sums = [i32(0); lanes / 4]
  for k in 0..lanes / 4 {
    sums[k] = i32(counts[4 * k]) * i32(sizes[4 * k])
      + i32(counts[4 * k + 1]) * i32(sizes[4 * k + 1])
      + i32(counts[4 * k + 2]) * i32(sizes[4 * k + 2])
      + i32(counts[4 * k + 3]) * i32(sizes[4 * k + 3])
  }

  sums
}

// Calls visit with the lane of each bit that's set, from the lowest.
pub inline fn each_bit(bits: u64, visit: fn(masks.Lane64)) {
  var left = bits
  while left != 0 {
    decreases left

    visit(masks.first_set_bit(left))
    left = masks.clear_first_set_bit(left)
  }
}

// The rows of a half are padded to a multiple of this, so that loops can take several at once.
pub const batch_rows = 4

// A bundle's last three colors are stored in rising order, and the places that they're stored in
// are called slots. An order gives the slot for each of the last three pegs. A half of two pegs
// has only the first two orders, and a half of one peg has only the first.
const orders: [[u8; 3]; 6] = [[0, 1, 2], [0, 2, 1], [1, 0, 2], [1, 2, 0], [2, 0, 1], [2, 1, 0]]

const all_orders = orders_where(_ => true)

// For each of the last three pegs and each slot, the orders in which the peg has the slot's color.
const orders_placing = [orders_by_slot(0), orders_by_slot(1), orders_by_slot(2)]

// For slots 0 and 1, the orders in which that slot comes before the next.
const orders_keeping = [
  orders_where(order => peg_of(order, 0) < peg_of(order, 1)),
  orders_where(order => peg_of(order, 1) < peg_of(order, 2)),
]

fn orders_by_slot(peg: Size) -> [u8; 3] {
  var by_slot = [u8(0); 3]
  for bit, order in orders { by_slot[order[peg]] |= u8(1) << bit }
  by_slot
}

fn peg_of(order: [u8; 3], slot: Int) -> Size {
  order.find_where(each => each == slot) else panic("an order uses every slot")
}

fn orders_where(test: fn([u8; 3]) -> Bool) -> u8 {
  var bits = u8(0)
  for bit, order in orders { bits |= u8(test(order)) << bit }
  bits
}

pub type HalfPegs = Int where 1 <= it <= 16

// The pegs before the last three are fixed: all of a bundle's codes have the same color at each.
// A half of fewer than three pegs has color 0 in its first slots, which no code reads.
pub type Half {
  pub readonly pegs: HalfPegs,
  pub readonly colors: ColorCount,
  pub readonly rows: Size,
  pub readonly bundles: Size,
  slots: List<[Row; 3]>,  // For each row, the colors in each slot.
  fixed: List<Row>,       // For each row, the colors at each fixed peg.
}

pub fn Half.new(pegs: HalfPegs, colors: ColorCount) -> Half {
  fixed_pegs = max(pegs - 3, 0)
  var triples = 1
  for slot in 0..pegs - fixed_pegs { triples = triples * (colors + slot) / (slot + 1) }

  prefixes = colors.pow(fixed_pegs)
  rows = (prefixes * triples).ceil_div(lanes).round_up(batch_rows)
  var slots = List.filled(rows, [[Color(0); lanes]; 3]), bundle: Size = 0
  for _ in 0..prefixes {
    for first in 0..if pegs >= 3 { colors } else { 1 } {
      for second in first..if pegs >= 2 { colors } else { 1 } {
        for third in second..colors {
          edit row = slots[bundle / lanes]
          row[0][bundle % lanes] = Color(first)
          row[1][bundle % lanes] = Color(second)
          row[2][bundle % lanes] = Color(third)
          bundle += 1
        }
      }
    }
  }

  var fixed = List.filled(rows * fixed_pegs, [Color(0); lanes]), run = triples
  for peg in reverse 0..fixed_pegs {
    for start in 0..bundle by run {
      color = Color(start / run % colors)
      for at in start..start + run { fixed[at / lanes * fixed_pegs + peg][at % lanes] = color }
    }

    run *= colors
  }

  Half { pegs, colors, rows, bundles: bundle, slots, fixed }
}

inline fn Half.fixed_pegs(self) -> Size { max(@pegs - 3, 0) }

// Returns the set of all of the half's codes.
pub simd fn Half.all(self) -> List<Row> {
  usable = if @pegs >= 3 { all_orders } else if @pegs == 2 { orders_placing[0][0] } else { 1 }
  var members = List.filled(@rows, [u8(0); lanes])
  for row, edit bits in members {
    filled = u8((@bundles - row * lanes).clamp(0, lanes))
    for k in 0..lanes {
      bits[k] = if u8(k) < filled { usable } else { 0 }
    }

    // Swapping two slots of one color makes no new code.
    for slot, distinct in orders_keeping {
      (left, right) = (@slots[row][slot], @slots[row][slot + 1])
      for k in 0..lanes {
        bits[k] = if left[k] == right[k] { bits[k] & distinct } else { bits[k] }
      }
    }
  }

  members
}

// Returns the codes of one row whose color at this peg of the half passes the test.
pub inline fn Half.codes_where(self, row: Size, peg: Size, test: fn(Color) -> Bool) -> Row {
  var bits = [u8(0); lanes]
  if peg < @fixed_pegs() {
    colors = @fixed[row * @fixed_pegs() + peg]
    for k in 0..lanes {
      bits[k] = if test(colors[k]) { all_orders } else { 0 }
    }
  } else {
    (colors, placing) = (@slots[row], orders_placing[peg + 3 - @pegs])
    for slot in 0..3 {
      for k in 0..lanes {
        bits[k] |= if test(colors[slot][k]) { placing[slot] } else { 0 }
      }
    }
  }

  bits
}

// Sorts the half's codes by their exact pegs against the same half of a guess. The result has a set
// of codes for each number from 0 to the half's pegs, one after another.
pub simd fn Half.by_exact(self, guess: [Color]) -> List<Row> {
  require guess.size == @pegs

  var sets = List.filled((@pegs + 1) * @rows, [u8(0); lanes])
  for row in 0..@rows {
    sets[row] = [all_orders; lanes]
    for peg, wanted in guess {
      hits = @codes_where(row, peg, color => color == wanted)

      // A code that's exact at this peg moves up to the next set.
      var moving = [u8(0); lanes]
      for exact in 0..=peg + 1 {
        edit set = sets[exact * @rows + row]
        for k in 0..lanes {
          (set[k], moving[k]) = (set[k] & ~hits[k] | moving[k], set[k] & hits[k])
        }
      }
    }
  }

  sets
}

// Returns how many pegs of this color each bundle of one row has.
pub inline fn Half.count_color(self, row: Size, color: Color) -> Row {
  var counts = [u8(0); lanes]
  for slot in 0..3 {
    (colors, is_used) = (@slots[row][slot], u8(slot + @pegs >= 3))
    for k in 0..lanes {
      counts[k] += if colors[k] == color { is_used } else { 0 }
    }
  }

  for peg in 0..@fixed_pegs() {
    colors = @fixed[row * @fixed_pegs() + peg]
    for k in 0..lanes { counts[k] += u8(colors[k] == color) }
  }

  counts
}

// Returns one order of one bundle, packed as a code of the half's length.
pub inline fn Half.code(self, packing: Packing, bundle: Size, order: Size) -> u64 {
  (row, lane) = (bundle / lanes, bundle % lanes)
  var packed = u64(0)
  for slot in orders[order] { packed = packing.append(packed, @slots[row][slot][lane]) }
  if @fixed_pegs() == 0 { packed } else { packing.shift(@prefix(packing, row, lane), 3) | packed }
}

// Returns a bundle's fixed pegs, packed.
fn Half.prefix(self, packing: Packing, row: Size, lane: Size) -> u64 {
  var packed = u64(0)
  for colors in @fixed.chunk(row, @fixed_pegs()) { packed = packing.append(packed, colors[lane]) }
  packed
}
