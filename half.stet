// Every code for one half of a secret's pegs, in bundles, with a bundle in each lane of a vector.
//
// The codes of a bundle differ only in the order of their last three pegs. So they have the same
// colors, and match as many pegs of any guess. Three pegs of ten colors make 220 bundles.
//
// A set of these codes is a list of rows, in which a bundle's byte has a bit for each order.

import masks

import ./board { Color, ColorCount }
import ./packing { Packing }

pub const lanes = 64

// A byte for each of 64 bundles.
pub type Row = [u8; lanes]

// Returns a bit for each lane that isn't 0.
pub inline fn occupied(row: Row) -> u64 { masks.bitmask_x64(k => row[k] != 0) }

// A number of codes for each of 64 bundles. They're signed, as the dot product instruction asks.
pub type Sizes = [i8; lanes]

// Returns how many codes of each bundle are in both rows.
pub inline fn count_common(a: Row, b: Row) -> Sizes {
  var sizes = [i8(0); lanes]
  for k in 0..lanes { sizes[k] = i8((a[k] & b[k]).count_ones()) }
  sizes
}

// Multiplies each lane's count by its size, and adds up the products of each four lanes.
pub inline fn dot(counts: Row, sizes: Sizes) -> [i32; lanes / 4] {
  var sums = [i32(0); lanes / 4]
  for k in 0..lanes / 4 {
    sums[k] = i32(counts[4 * k]) * i32(sizes[4 * k])
      + i32(counts[4 * k + 1]) * i32(sizes[4 * k + 1])
      + i32(counts[4 * k + 2]) * i32(sizes[4 * k + 2])
      + i32(counts[4 * k + 3]) * i32(sizes[4 * k + 3])
  }

  sums
}

// Calls visit with the lane of each bit that's set, from the lowest.
pub inline fn each_bit(bits: u64, visit: fn(masks.Lane64)) {
  var left = bits
  while left != 0 {
    decreases left

    visit(masks.first_set_bit(left))
    left = masks.clear_first_set_bit(left)
  }
}

// The rows of a half are padded to a multiple of this, so that loops can take several at once.
pub const batch_rows = 4

// A bundle's last three colors are stored in rising order, and the places that they're stored in
// are called slots. An order gives the slot for each of the last three pegs. A half of two pegs
// has only the first two orders, and a half of one peg has only the first.
const orders: [[u8; 3]; 6] = [[0, 1, 2], [0, 2, 1], [1, 0, 2], [1, 2, 0], [2, 0, 1], [2, 1, 0]]

const all_orders = orders_where(_ => true)

// For each of the last three pegs and each slot, the orders in which the peg has the slot's color.
const orders_placing: List<List<u8>> = List.filled_by(3, peg => {
  List.filled_by(3, slot => orders_where(order => order[peg] == slot))
})

// For slots 0 and 1, the orders in which that slot comes before the next.
const orders_keeping: List<u8> = List.filled_by(2, slot => {
  orders_where(order => (order.find(u8(slot)) else 0) < (order.find(u8(slot + 1)) else 0))
})

fn orders_where(test: fn([u8; 3]) -> Bool) -> u8 {
  var bits = u8(0)
  for bit, order in orders { bits |= u8(test(order)) << bit }
  bits
}

pub type HalfPegs = Int where 1 <= it <= 16

pub type Half {
  pub readonly first_peg: Size,  // Where the half starts in a whole code.
  pub readonly pegs: HalfPegs,
  pub readonly rows: Size,
  pub readonly colors: ColorCount,
  bundles: Size,
  planes: List<Row>,  // For each peg, the color of each bundle's first code.
}

pub fn Half.new(first_peg: Size, pegs: HalfPegs, colors: ColorCount) -> Half {
  fixed_pegs = max(pegs - 3, 0)
  var bundles = 1
  for slot in 0..pegs - fixed_pegs { bundles = bundles * (colors + slot) / (slot + 1) }
  bundles *= colors.pow(fixed_pegs)

  rows = bundles.ceil_div(lanes).round_up(batch_rows)
  var planes = List.filled(pegs * rows, [Color(0); lanes]), code = [Color(0); 16], bundle = 0
  loop {
    for last in Int(code[pegs - 1])..colors {
      code[pegs - 1] = Color(last)
      for peg in 0..pegs {
        planes[peg * rows + bundle / lanes][bundle % lanes] = code[peg]
      }

      bundle += 1
    }

    // Counts on to the next code whose slots are in rising order.
    raised = code[..pegs].find_last_where(color => color < colors - 1) else break
    code[raised] += 1
    for peg in raised + 1..pegs {
      code[peg] = if raised < fixed_pegs { 0 } else { code[raised] }
    }
  }

  Half { first_peg, pegs, rows, colors, bundles, planes }
}

// The peg that slot 0 is stored at. It's negative if the half is too short to have that slot.
fn Half.first_slot(self) -> Int { @pegs - 3 }

// Returns the set of all of the half's codes.
pub simd fn Half.all(self) -> List<Row> {
  usable = if @pegs >= 3 { all_orders } else if @pegs == 2 { orders_placing[0][0] } else { 1 }
  var members = List.filled(@rows, [u8(0); lanes])
  for row, edit bits in members {
    filled = u8((@bundles - row * lanes).clamp(0, lanes))
    for k in 0..lanes {
      bits[k] = if u8(k) < filled { usable } else { 0 }
    }

    // Swapping two slots of one color makes no new code.
    for peg in max(@first_slot(), 0)..@pegs - 1 {
      (left, right) = (@planes[peg * @rows + row], @planes[(peg + 1) * @rows + row])
      distinct = orders_keeping[peg - @first_slot()]
      for k in 0..lanes {
        bits[k] = if left[k] == right[k] { bits[k] & distinct } else { bits[k] }
      }
    }
  }

  members
}

// Returns the codes of one row whose color at this peg of the half passes the test.
pub inline fn Half.codes_where(self, row: Size, peg: Size, test: fn(Color) -> Bool) -> Row {
  var bits = [u8(0); lanes]
  if peg < @first_slot() {
    colors = @planes[peg * @rows + row]
    for k in 0..lanes {
      bits[k] = if test(colors[k]) { all_orders } else { 0 }
    }
  } else {
    for stored in max(@first_slot(), 0)..@pegs {
      colors = @planes[stored * @rows + row]
      placing = orders_placing[peg - @first_slot()][stored - @first_slot()]
      for k in 0..lanes {
        bits[k] |= if test(colors[k]) { placing } else { 0 }
      }
    }
  }

  bits
}

// Sorts the half's codes by their exact pegs against a whole guess. The result has a set of codes
// for each number from 0 to the half's pegs, one after another.
pub simd fn Half.by_exact(self, guess: [Color]) -> List<Row> {
  var sets = List.filled((@pegs + 1) * @rows, [u8(0); lanes])
  for row in 0..@rows {
    sets[row] = [all_orders; lanes]
    for peg in 0..@pegs {
      wanted = guess[@first_peg + peg]
      hits = @codes_where(row, peg, color => color == wanted)

      // A code that's exact at this peg moves up to the next set.
      var moving = [u8(0); lanes]
      for exact in 0..=peg + 1 {
        edit set = sets[exact * @rows + row]
        for k in 0..lanes {
          (set[k], moving[k]) = (set[k] & ~hits[k] | moving[k], set[k] & hits[k])
        }
      }
    }
  }

  sets
}

// Returns how many pegs of this color each bundle of one row has.
pub inline fn Half.count_color(self, row: Size, color: Color) -> Row {
  var counts = [u8(0); lanes]
  for peg in 0..@pegs {
    colors = @planes[peg * @rows + row]
    for k in 0..lanes { counts[k] += u8(colors[k] == color) }
  }

  counts
}

// Adds one bundle's members to a list, each packed as its part of a whole code.
pub fn Half.push_codes(self, packing: Packing, bundle: Size, members: u8, edit codes: List<u64>) {
  for bit, order in orders {
    if (members >> bit) & 1 == 0 { continue }

    var packed = u64(0)
    for peg in 0..@pegs {
      stored = if peg < @first_slot() { peg } else { @first_slot() + order[peg - @first_slot()] }
      color = @planes[stored * @rows + bundle / lanes][bundle % lanes]
      packed |= packing.place(color, @first_peg + peg)
    }

    codes.push(packed)
  }
}
